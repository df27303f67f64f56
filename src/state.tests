// These tests break each rule in `State.rules` on purpose. The routes never do, so nothing else
// would notice if a rule were weakened or removed.
import ./checklist { NewSpecimen }
import ./moves
import ./regroup

fn rosa(reference: Barcode) -> Name {
  Name {
    spelling: "Rosa",
    citation: "",
    published: :year(1800),
    reference,
    is_eligible: true,
    registered: 0,
  }
}

// Returns the first rule that an edit breaks, or "". Before it, species 1 has the specimens a and b
// and is named Rosa after a, and species 2 has c. Species 1 was drawn at revision 3, and is
// disputed by regrouping 1.
fn broken_by(make_edit: fn(edit State), role: Int = curator_role) -> Text {
  broken_after(_ => {}, make_edit, role)
}

// The same, for an edit that follows an earlier one.
fn broken_after(
  prepare: fn(edit State),
  make_edit: fn(edit State),
  role: Int = curator_role,
) -> Text {
  var before = State {}
  _ = checklist.found_species(edit before, [
    NewSpecimen { barcode: "a" },
    NewSpecimen { barcode: "b" },
  ])
  _ = checklist.found_species(edit before, [NewSpecimen { barcode: "c" }])
  checklist.register_name(edit before, rosa("a"))
  drawn = Drawing { regrouping: 1, revision: 3 }
  before.species.put(1, Species { name: "Rosa", drawn, grouped: drawn, disputes: [1] })

  before.regroupings.insert(1, opinion(1, base: 0, status: :rival))
  prepare(edit before)

  var after = copy before, tx = saved_state.fake_tx("ann", Moment.epoch(), role)
  make_edit(edit after)
  saved_state.run_rules(before, after, edit tx)
  if tx.broken_rule is some(rule) { "{rule.text()}" } else { "" }
}

fn move(edit state: State, barcode: Str, species: Int) {
  state.specimens.put(barcode, Specimen { ..state.specimen(barcode), species })
}

test "every specimen stays in an accepted species" {
  expect broken_by(_ => {}) == ""
  expect broken_by(state => state.specimens.remove("b")).contains("a specimen is never lost")
  expect broken_by(state => move(edit state, "b", 9)).contains("put in an accepted species")
  expect broken_by(state => state.species.remove(2)).contains("stays accepted")
}

test "a name keeps a reference specimen" {
  expect broken_by(state => state.names.remove("rosa")).contains("a name is never lost")
  expect broken_by(state => state.names.put("rosa", rosa("z"))).contains("has a reference specimen")
}

test "a name isn't registered again in another spelling" {
  (spelling, broken) =
    each(("Rosa x alba", ""), ("Rosa × alba", "a name isn't registered again in another spelling"))
  hybrid = Name { ..rosa("a"), spelling: "Rosa ×alba", is_eligible: false }
  expect broken_after(
    state => checklist.register_name(edit state, hybrid),
    state => state.names.insert(spaced_form(spelling), Name { ..hybrid, spelling }),
  ) == broken
}

test "a name only takes a spelling that already reached it" {
  rule = "a name only takes a spelling that already reached it"
  (spelling, broken) = each(("ROSA × alba", ""), ("Rosa x alba", rule), ("ROSA", rule))
  hybrid = Name { ..rosa("a"), spelling: "Rosa ×alba", is_eligible: false }
  expect broken_after(
    state => checklist.register_name(edit state, hybrid),
    state => state.names.put(spaced_form(hybrid.spelling), Name { ..hybrid, spelling }),
  ) == broken
}

test "a species' name can't go stale" {
  expect broken_by(state => state.species.put(1, Species {})).contains("has priority")
  expect broken_by(state => state.names.put("rosa", rosa("c"))).contains("has priority")
  expect broken_by(state => move(edit state, "a", 2)).contains("has priority")
}

test "only the curator corrects a name or records an exception" {
  exception = priority.Exception {
    reason: "",
    curator: "ann",
    recorded_at: Moment.epoch(),
    revision: 9,
  }

  (role, broken) =
    each((curator_role, ""), (0, "only the curator corrects a name or records an exception"))
  expect broken_by(state => state.names.put("rosa", rosa("b")), role) == broken
  expect broken_by(
    state => checklist.register_name(edit state, Name { ..rosa("c"), spelling: "Acer", exception }),
    role,
  ) == broken
}

test "a former species keeps the list of its specimens" {
  expect broken_by(state => {
    _ = regroup.redraw(edit state, [["b"]], by: 1)
    _ = state.former_species.update(1, former => former.specimens = ["a"])
  }).contains("keeps the list")
}

test "a name remembers every specimen that went by it" {
  expect broken_by(state => state.name_uses.remove(("rosa", "b"))).contains("remembers")
  expect broken_by(state => move(edit state, "c", 1)).contains("remembers")
}

test "a name only forgets as the curator says that it was mistaken" {
  expect broken_by(state => move_rosa(edit state, "c")) == ""
  expect broken_by(state => move_rosa(edit state, "c"), role: 0).contains("only the curator")

  // It still has to know the specimens that go by it now.
  expect broken_by(state => {
    move_rosa(edit state, "c")
    state.name_uses.remove(("rosa", "c"))
  }).contains("remembers")

  // c has gone by Rosa too. Neither a plain correction nor another name's mistake may erase that.
  (spelling, was_mistaken, may_forget) =
    each(("Rosa", true, true), ("Rosa", false, false), ("Acer", true, false))
  reference: Barcode = each("a", "b")
  broken = broken_after(
    state => {
      state.note_use("Rosa", ["c"])
      checklist.register_name(edit state, Name { ..rosa("b"), spelling: "Acer", registered: 1 })
    },
    state => {
      checklist.revise_name(edit state, spelling, was_mistaken, name => {
        name = Name { ..name, citation: "L.", reference }
      })

      state.name_uses.remove(("rosa", "c"))
    },
  )

  expect if may_forget { broken == "" } else { broken.contains("remembers") }
}

fn move_rosa(edit state: State, reference: Barcode) {
  checklist.revise_name(edit state, "Rosa", was_mistaken: true, name => name.reference = reference)
}

// Splits b from species 1, whatever the regrouping that's recorded says.
fn force_split(edit state: State, base: Int, status: Status) {
  by = state.regroupings.size() + 1
  _ = regroup.redraw(edit state, [["b"]], by)
  state.regroupings.insert(by, opinion(by, base, status))
}

fn opinion(id: Int, base: Int, status: Status) -> Regrouping {
  Regrouping {
    author: "ann",
    author_id: "ann",
    submitted_at: Moment.epoch(),
    note: "",
    base,
    groups: [["b"]],
    status,
    dispute: id,
    merged_revision: if status is :merged { 4 } else { none },
  }
}

// Returns regrouping 2, which was merged, and has one move.
fn moving(barcode: Barcode, anchor: Barcode, base: Int) -> Regrouping {
  Regrouping {
    ..opinion(2, base, :merged),
    groups: [],
    moves: [Move { specimens: [barcode], anchor }],
  }
}

fn record(edit state: State, regrouping: Regrouping) {
  moves.note_made(edit state, regrouping.moves, Drawing { regrouping: 2, revision: state.revision })
  state.regroupings.insert(2, regrouping)
}

// Makes a move at revision 4, whether or not it would be merged. The anchor's is then species 3.
fn force_move(edit state: State, barcode: Barcode, anchor: Barcode, base: Int) {
  regrouping = moving(barcode, anchor, base)
  groups = moves.groups_after(state, regrouping.moves)
  _ = regroup.redraw(edit state, groups, by: 2, :kept_from(moves.targets(state, regrouping.moves)))
  record(edit state, regrouping)
}

test "a species is only ended by someone who has seen it, and may" {
  expect broken_by(state => force_split(edit state, 3, :merged)) == ""
  expect broken_by(state => force_split(edit state, 2, :merged)).contains("has seen it")
  expect broken_by(state => force_split(edit state, 3, :rival)).contains("has seen it")
  expect broken_by(state => force_split(edit state, 3, :merged), role: 0).contains("has seen it")

  // Nobody has seen a revision that hasn't been made, and an old regrouping can't be used again.
  expect broken_by(state => force_split(edit state, 4, :merged)).contains("has seen it")
  expect broken_after(
    state => state.regroupings.insert(2, opinion(2, 3, :merged)),
    state => _ = regroup.redraw(edit state, [["b"]], by: 2),
  ).contains("has seen it")
}

test "a move only changes what groups drew, or what's disputed, if its sender may" {
  (barcode, anchor) = each(("b", "c"), ("c", "b"))
  expect broken_by(state => force_move(edit state, barcode, anchor, 2)).contains("has seen it")
  expect broken_by(state => force_move(edit state, barcode, anchor, 3), role: 0)
    .contains("has seen it")
  expect broken_after(
    state => _ = state.species.update(1, it => it.grouped = none),
    state => force_move(edit state, barcode, anchor, 2),
  ) == ""
}

test "a move is only crossed by someone who has seen it" {
  crossed = "a move is only crossed by someone who has seen it"

  // Each has what an earlier move listed and what it moved, and then a new move.
  (listed, moved, barcode, anchor, base, broken) = each(
    ("b", "z", "b", "c", 2, crossed),
    ("b", "z", "b", "c", 3, ""),
    ("b", "b", "b", "a", 2, ""),
    ("c", "c", "b", "c", 2, crossed),
    ("c", "c", "b", "c", 3, ""),
    ("c", "z", "b", "c", 2, ""),
  )

  expect broken_after(
    state => {
      _ = state.species.update(1, it => it.grouped = none)
      state.last_listed.put(listed, Drawing { regrouping: 1, revision: 3 })
      state.last_moved.put(moved, Drawing { regrouping: 1, revision: 3 })
    },
    state => force_move(edit state, barcode, anchor, base),
  ) == broken
}

test "a specimen only moves from a species that ends to a new one" {
  expect broken_by(state => move(edit state, "b", 2)).contains("only moves")
  expect broken_by(state => {
    state.species.insert(3, Species { ..state.accepted_species(1), name: none })
    move(edit state, "b", 3)
  }).contains("only moves")

  // Species 2 is ended as it should be, but its specimen joins species 1.
  expect broken_by(state => {
    state.former_species.insert(2, FormerSpecies { name: none, specimens: ["c"], ended_by: 2 })
    state.regroupings.insert(2, opinion(2, 0, :merged))
    state.species.remove(2)
    move(edit state, "c", 1)
    state.note_use("Rosa", ["c"])
  }).contains("only moves")
}

test "the revision never goes back" {
  expect broken_by(state => state.revision -= 1).contains("never goes back")
}

// Splits b off as species 3, which leaves a in species 4, and then edits one of those.
fn split_and_edit(edit state: State, id: Int, change: fn(edit Species)) {
  force_split(edit state, 3, :merged)
  expect state.species.update(id, species => change(edit species))
}

test "a regrouping marks what it draws or disputes" {
  stale = each(Drawing { regrouping: 2, revision: 3 }, Drawing { regrouping: 1, revision: 4 })
  expect broken_by(state => split_and_edit(edit state, 3, it => it.drawn = stale)).contains("marks")

  expect broken_by(state => split_and_edit(edit state, 3, it => it.grouped = stale))
    .contains("marks")

  // The mark has to be later than any base that was given out before it.
  expect broken_by(state => {
    split_and_edit(edit state, 3, it => it.drawn = Drawing { regrouping: 2, revision: 3 })
    state.revision = 3
    expect state.regroupings.update(2, it => it.merged_revision = 3)
  }).contains("marks")

  // The group that's recorded wasn't put together.
  expect broken_by(state => {
    _ = regroup.redraw(edit state, [["a"], ["b"]], by: 2)
    state.regroupings.insert(2, Regrouping { ..opinion(2, 3, :merged), groups: [["a", "b"]] })
  }).contains("marks")

  // Nor did the specimen that's recorded as moved join its anchor.
  expect broken_by(state => {
    _ = regroup.redraw(edit state, [["b"]], by: 2)
    record(edit state, moving("b", "c", base: 3))
  }).contains("marks")

  rival = opinion(2, 0, :rival)
  expect broken_by(state => raise(edit state, rival)) == ""
  expect broken_by(state => raise(edit state, Regrouping { ..rival, groups: [["c"]] }))
    .contains("marks")

  // It isn't enough that another rival disputes the species.
  expect broken_by(state => state.regroupings.insert(2, rival)).contains("marks")
}

test "a move marks its specimens, its anchor and their species" {
  expect broken_by(state => force_move(edit state, "b", "c", 3)) == ""

  omission = each(0..4)
  expect broken_by(state => {
    force_move(edit state, "b", "c", 3)
    match omission {
      0 => state.last_listed.remove("b")
      1 => state.last_listed.remove("c")
      2 => state.last_moved.remove("b")
      else => _ = state.species.update(3, it => it.drawn = Drawing { regrouping: 1, revision: 4 })
    }
  }).contains("marks")
}

// Keeps this as regrouping 2, and gives species 1 the dispute of that number.
fn raise(edit state: State, rival: Regrouping) {
  state.regroupings.insert(2, rival)
  expect state.species.update(1, species => species.disputes.push(2))
}

test "a new rival's dispute is its own" {
  rival = Regrouping { ..opinion(2, 0, :rival), dispute: each(unattributed_dispute, 1, 3) }
  expect broken_by(state => raise(edit state, rival)).contains("its own")
}

fn weaken(edit species: Species, how: Int) {
  match how {
    0 => species.disputes = []
    1 => species.drawn = none
    else => species.drawn = Drawing { regrouping: 1, revision: 2 }
  }
}

test "a specimen stays as protected as it was" {
  how = each(0..3)
  expect broken_by(state => _ = state.species.update(1, it => weaken(edit it, how)))
    .contains("as protected")
  expect broken_by(state => split_and_edit(edit state, 4, it => weaken(edit it, how)))
    .contains("as protected")
  expect broken_by(state => split_and_edit(edit state, 3, it => it.disputes = []))
    .contains("as protected")
}

test "a specimen stays as protected against moves as it was" {
  older = each(none, some(Drawing { regrouping: 1, revision: 2 }))
  expect broken_by(state => _ = state.species.update(1, it => it.grouped = older))
    .contains("against moves")
  expect broken_by(state => split_and_edit(edit state, 4, it => it.grouped = older))
    .contains("against moves")
  expect broken_by(state => {
    force_move(edit state, "c", "a", 3)
    _ = state.species.update(3, it => it.grouped = older)
  }).contains("against moves")

  is_listing = each(true, false)
  expect broken_after(
    state => force_move(edit state, "b", "c", 3),
    state => {
      edit marks = if is_listing { state.last_listed } else { state.last_moved }
      if older is some(mark) { marks.put("b", mark) } else { marks.remove("b") }
    },
  ).contains("against moves")
}

test "a species keeps each of its disputes until that one's rival is settled" {
  (status, broken) =
    each((Status.rival, "a specimen stays as protected as it was"), (Status.rejected, ""))
  expect broken_after(
    state => raise(edit state, opinion(2, 0, status)),
    state => _ = state.species.update(1, it => it.disputes = [1]),
  ) == broken
}

test "a rival opinion is kept until the curator settles it, once" {
  expect broken_by(state => state.regroupings.put(1, opinion(1, 0, :rejected))) == ""
  expect broken_by(state => state.regroupings.put(1, opinion(1, 0, :rejected)), role: 0)
    .contains("settles")
  expect broken_by(state => state.regroupings.put(1, opinion(1, 0, :merged))).contains("settles")
  expect broken_by(state => state.regroupings.put(2, opinion(2, 0, :accepted))).contains("settles")
  expect broken_by(state => state.regroupings.remove(1)).contains("settles")
}

test "a regrouping has its sender's account, and the revision that it made" {
  merged = opinion(2, 3, :merged)
  wrong = each(
    Regrouping { ..merged, author_id: "bob" },
    Regrouping { ..merged, author_id: none },
    Regrouping { ..merged, merged_revision: 5 },
    Regrouping { ..merged, merged_revision: none },
  )

  expect broken_by(state => {
    _ = regroup.redraw(edit state, [["b"]], by: 2)
    state.regroupings.insert(2, wrong)
  }).contains("its sender's account")
}

test "an opinion stays as it was sent" {
  rejected = opinion(1, 0, :rejected)
  rewritten = each(
    Regrouping { ..rejected, groups: [["a"]] },
    Regrouping { ..rejected, moves: [Move { specimens: ["b"], anchor: "c" }] },
    Regrouping { ..rejected, base: 1 },
    Regrouping { ..rejected, author: "bob" },
    Regrouping { ..rejected, author_id: "bob" },
    Regrouping { ..rejected, submitted_at: Moment.epoch() + 1s },
    Regrouping { ..rejected, note: "withdrawn" },
    Regrouping { ..rejected, dispute: 2 },
  )

  expect broken_by(state => state.regroupings.put(1, rewritten)).contains("as it was sent")
}
