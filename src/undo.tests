// Undo, tried on generated histories. These tests ask what happens to the species and to people's
// work, and know nothing of how a clash is found.
import ./checklist { NewSpecimen }
import ./histories {
  Pick, Picks, Step, barcodes, grouping, is_merged, moving, picked, revision_seen, species_around,
}

type Action = move(Pick, Pick) | group(Picks) | file(beside: Pick?) | other_change | undo(Pick)
type History = List<Step<Action>> where it.size <= 10

const by_curator = Request {
  account: "cora",
  name: "cora",
  is_curator: true,
  sent_at: Moment.epoch(),
  note: "",
}

// The checklist just before a regrouping was merged, and just after.
data Merge { id: Int, before: State, after: State }

// Returns the undo's id, or none if it's refused.
fn try_undo(edit state: State, id: Int) -> Int? {
  submit(edit state, id, by_curator) catch error.Error { status: 404 | 409, .. } { return none }
}

// Files the next of s0, s1 and so on, in another specimen's species or else in a new one.
fn file(edit state: State, beside: Pick?) {
  batch = [NewSpecimen { barcode: "s{state.specimens.size()}" }]
  if beside is some(pick) {
    checklist.file_specimens(edit state, state.specimen(picked(state, pick)).species, batch)
  } else {
    _ = checklist.found_species(edit state, batch)
  }
}

// Returns the id of the regrouping that the step submitted, if any.
fn act_as_curator(edit state: State, step: Step<Action>) -> Int? {
  base = revision_seen(state, step.behind % 4)
  regrouping = match step.action {
    :move(one, anchor) => try moving(state, [(one, anchor)], base)
    :group(picks) => grouping(state, picks, base)
    :file(beside) => {
      file(edit state, beside)
      return none
    }
    :other_change => {
      state.revision += 1  // as when a name is corrected, which leaves no trace of when
      return none
    }
    :undo(pick) => return try_undo(edit state, state.regroupings.size() - pick % 3)
  }

  opinions.submit(edit state, regrouping, by_curator: true)
}

// Begins with three species of two specimens each.
fn play(history: History) -> (State, List<Merge>) {
  var state = State {}, merges = List<Merge>()
  for first in [0, 2, 4] {
    file(edit state, beside: none)
    file(edit state, beside: first)
  }

  for step in history {
    before = copy state
    id = act_as_curator(edit state, step) else continue
    if is_merged(state, id) { merges.push(Merge { id, before, after: copy state }) }
  }

  (state, merges)
}

test "an undo brings back just what was superseded, and nothing that was done since is lost" (
  history: History,
) {
  (state, merges) = play(history)
  for at, Merge { id, before, after } in merges {
    var undone = copy state
    undo = try_undo(edit undone, id) else continue
    expect undone.regroupings.get(id) == state.regroupings.get(id)
    if undone.regroupings.get(undo)?.status == some(:rival) {
      expect at < merges.size - 1
      expect barcodes(state).all(it => species_around(undone, it) == species_around(state, it))
      continue
    }

    for barcode in barcodes(before) {
      was_superseded = not after.species.has(before.specimen(barcode).species)
      expected = species_around(if was_superseded { before } else { state }, barcode)
      expect species_around(undone, barcode).filter(it => before.specimens.has(it))
        == expected.filter(it => before.specimens.has(it))
    }

    for later in merges[at + 1..] {
      regrouping = state.regroupings.get(later.id) else panic("it was saved")
      expect regrouping.listed().all(it => species_around(undone, it) == species_around(state, it))
    }
  }
}

// Returns the undo as it was recorded, or else the code that it was refused with.
fn answer_to_undo(state: State, id: Int) -> (Regrouping?, Text) {
  var undone = copy state
  undo = submit(edit undone, id, by_curator) catch error.Error(e) { return (none, e.client_code()) }
  (undone.regroupings.get(undo), "")
}

fn State.has_mark_of(self, id: Int) -> Bool {
  @species.all().values().any(it => it.drawn?.regrouping == id or it.grouped?.regrouping == id)
    or barcodes(self).any(it => {
      @last_listed.get(it)?.regrouping == id or @last_moved.get(it)?.regrouping == id
    })
}

fn check_undos_without_revisions(history: History) {
  (state, merges) = play(history)
  for Merge { id, .. } in merges {
    var older = copy state
    expect older.regroupings.update(id, it => it.merged_revision = none)
    if state.has_mark_of(id) {
      expect answer_to_undo(older, id) == answer_to_undo(state, id)
    } else {
      expect answer_to_undo(older, id).1 == "too_old"
    }
  }
}

test "a regrouping that was saved without its revision is undone alike, while it has a mark" (
  history: History,
) {
  check_undos_without_revisions(history)
}

test "any one mark gives a regrouping's revision, wherever it's left" {
  actions: List<Action> = match each(0..4) {
    0 => [:move(2, 0), :move(2, 4), :move(0, 4)]  // `drawn`, on s1 alone
    1 => [:group([0]), :move(2, 0), :group([0])]  // `grouped`, on s2 alone
    2 => [:move(2, 0), :move(2, 1)]               // `last_listed`, on s0
    else => [:move(2, 0), :move(0, 2)]            // `last_moved`, on s2
  }

  check_undos_without_revisions(actions.map(action => Step { action, behind: 0 }))
}
