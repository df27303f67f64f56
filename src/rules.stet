// The rules that every change to the stored data has to follow. A change that breaks one saves
// nothing.
part of state

// A specimen's row names one species, so this says that each is in exactly one accepted species.
pub spec fn State.places_every_specimen(self) -> Bool {
  every barcode: Text {
    if @specimens.row(barcode) is some(specimen) { @species.row(specimen.species) is not none }
  }
}

pub proof fn a_new_checklist_places_every_specimen() { claim State {}.places_every_specimen() }

pub spec fn State.keeps_specimens_of(self, earlier: State) -> Bool {
  every barcode: Text {
    if earlier.specimens.row(barcode) is not none { @specimens.row(barcode) is not none }
  }
}

pub State is saved_state.Stored {
  keeps_members = true

  fn rules(before: State, after: State, edit tx: Tx) {
    // This lists every field, so that whoever adds one is brought here to give it rules.
    State {
      specimens: _,
      species: _,
      former_species: _,
      names: _,
      name_uses: _,
      regroupings,
      last_listed: _,
      last_moved: _,
      revision: _,
      last_species_id: _,
    } = after

    transfers = transfers_between(before, after)
    guard_names(before, after, transfers, edit tx)
    guard_species(before, after, transfers, edit tx)
    guard_regroupings(before, after, edit tx)
    guard_unseen_work(before, after, edit tx)
    guard_protection(before, after, transfers, edit tx)

    if not tx.skips_proof {
      proved require if before.places_every_specimen() { after.places_every_specimen() }
      proved require after.keeps_specimens_of(before)
      proved require if before.is_valid() { after.follows(before) }
      proved require if before.is_valid() {
        after.overrules_nobody(before, tx.role >= curator_role)
      }

      proved require if identical(regroupings, before.regroupings) {
        after.has_move_marks_of(before)
      }
    }
  }
}

// Names are kept, only the curator changes one, and each species goes by the right one.
fn guard_names(before: State, after: State, transfers: Set<Transfer>, edit tx: Tx) {
  State { specimens, species, names, name_uses, .. } = after
  is_curator = tx.role >= curator_role

  all_have_references = names.all_changes(before.names, (_, _, name) => {
    name is some(kept) and specimens.has(kept.reference)
  })

  kept_all_have_references =
    tx.keeps_rule("a name is never lost, and has a reference specimen", all_have_references)
  proved require kept_all_have_references

  names_are_new = names.all_changes(before.names, (_, old_name, new_name) => {
    (none, some(added)) = (old_name, new_name) else return true
    names.count_by(it => it.plain_form, plain_form(added.spelling)) == 1
  })

  tx.guard_rule("a name isn't registered again in another spelling", names_are_new)

  respellings_reach = names.all_changes(before.names, (key, old_name, new_name) => {
    (some(_), some(kept)) = (old_name, new_name) else return true
    before.find_name(kept.spelling) == key
  })

  tx.guard_rule("a name only takes a spelling that already reached it", respellings_reach)

  names_are_only_added = names.all_changes(before.names, (_, old_name, new_name) => {
    old_name is none and new_name?.exception is none
  })

  kept_names_curated = tx.keeps_rule(
    "only the curator corrects a name or records an exception",
    is_curator or names_are_only_added,
  )

  proved require kept_names_curated

  touched = touched_species(before, after, transfers)
  names_are_right = touched.all(id => {
    kept = species.get(id) else return true
    kept.name == after.name_for(after.members(id))
  })

  tx.guard_rule("a species goes by the name that has priority in it", names_are_right)

  uses_are_noted = touched.all(id => {
    key = after.key_spelled(species.get(id)?.name else return true) else return false
    after.members(id).all(barcode => name_uses.has((key, barcode)))
  })

  mistaken = names_called_mistaken(before, after)
  uses_are_kept = name_uses.all_changes(before.name_uses, ((key, _), _, new_row) => {
    new_row is not none or mistaken.has(key)
  })

  tx.guard_rule(
    "a name remembers every specimen that went by it, unless it's said to be mistaken",
    uses_are_noted and uses_are_kept,
  )
}

fn names_called_mistaken(before: State, after: State) -> Set<Text> {
  var keys = Set<Text>()
  _ = after.names.all_changes(before.names, (key, old_row, new_row) => {
    if old_row?.times_mistaken != new_row?.times_mistaken { keys.add(key) }
    true
  })

  keys
}

// Returns the species that a change edited, or that gained or lost a specimen or had a name edited.
fn touched_species(before: State, after: State, transfers: Set<Transfer>) -> Set<Int> {
  var touched = Set<Int>()
  _ = after.species.all_changes(before.species, (id, _, _) => {
    touched.add(id)
    true
  })

  for transfer in transfers {
    touched.add(transfer.target)
    if transfer.source is some(id) { touched.add(id) }
  }

  _ = after.names.all_changes(before.names, (_, old_row, new_row) => {
    references = [old_row, new_row].filter_map(row => row?.reference)
    touched.extend(references.filter_map(barcode => after.specimens.get(barcode)?.species))
    true
  })

  touched
}

// Every specimen is in an accepted species, and a species' id always means the same group.
fn guard_species(before: State, after: State, transfers: Set<Transfer>, edit tx: Tx) {
  State { specimens, species, former_species, .. } = after

  all_are_placed = specimens.all_changes(before.specimens, (_, _, specimen) => {
    specimen is some(kept) and species.has(kept.species)
  })

  tx.guard_rule("a specimen is never lost, and is put in an accepted species", all_are_placed)

  none_is_stranded =
    species.all_changes(before.species, (id, _, _) => { species.has(id) or after.size_of(id) == 0 })

  tx.guard_rule("a species stays accepted while it has a specimen", none_is_stranded)

  ends_are_recorded = species.all_changes(before.species, (id, _, _) => {
    species.has(id) or former_species.get(id)?.specimens == before.members(id)
  })

  history_is_kept = former_species.all_old_rows(before.former_species, _ => false)
  tx.guard_rule(
    "a former species keeps the list of its specimens",
    ends_are_recorded and history_is_kept,
  )

  // With this, no change to a group gets round the rule on who may end a species.
  groups_are_fixed = transfers.all(transfer => {
    source = transfer.source else return true
    not species.has(source) and not before.species.has(transfer.target)
  })

  tx.guard_rule("a specimen only moves from a species that ends to a new one", groups_are_fixed)
}

// A regrouping's record is true and stays as it was, until the curator settles a rival.
fn guard_regroupings(before: State, after: State, edit tx: Tx) {
  State { regroupings, revision, .. } = after
  is_curator = tx.role >= curator_role

  is_settled_once = regroupings.all_changes(before.regroupings, (_, old_row, new_row) => {
    match (old_row?.status, new_row?.status) {
      (none, some(:merged | :rival)) => true
      (some(:rival), some(:accepted | :rejected)) => is_curator
      else => false
    }
  })

  kept_settled_once =
    tx.keeps_rule("a rival opinion is kept until the curator settles it, once", is_settled_once)
  proved require kept_settled_once

  opinions_are_fixed = regroupings.all_changes(before.regroupings, (_, old_row, new_row) => {
    sent = old_row else return true
    new_row is some(kept)
      and kept.groups == sent.groups
      and kept.moves == sent.moves
      and kept.base == sent.base
      and kept.author == sent.author
      and kept.author_id == sent.author_id
      and kept.submitted_at == sent.submitted_at
      and kept.note == sent.note
      and kept.dispute == sent.dispute
  })

  kept_opinions_fixed = tx.keeps_rule("an opinion stays as it was sent", opinions_are_fixed)
  proved require kept_opinions_fixed

  disputes_are_own = regroupings.all_changes(before.regroupings, (id, old_row, new_row) => {
    old_row is not none or new_row?.dispute == id
  })

  kept_disputes_own = tx.keeps_rule("a new rival's dispute is its own", disputes_are_own)
  proved require kept_disputes_own

  origins_are_noted = regroupings.all_changes(before.regroupings, (_, old_row, new_row) => {
    (none, some(added)) = (old_row, new_row) else return true
    added.author_id == tx.user_id
      and (added.status is not :merged or added.merged_revision == revision)
  })

  kept_origins_noted = tx.keeps_rule(
    "a regrouping has its sender's account, and the revision that it made",
    origins_are_noted,
  )
  proved require kept_origins_noted
}

// A regrouping doesn't overrule work that its sender hadn't seen. Revisions say what they had.
fn guard_unseen_work(before: State, after: State, edit tx: Tx) {
  State { species, former_species, regroupings, revision, .. } = after
  is_curator = tx.role >= curator_role

  kept_revision = tx.keeps_rule("the revision never goes back", revision >= before.revision)
  proved require kept_revision

  nothing_is_overruled = species.all_changes(before.species, (id, old_species, new_species) => {
    ended = old_species else return true
    if new_species is not none { return true }
    ended_by = former_species.get(id)?.ended_by else return false

    // `get` would copy the regrouping's groups once for each species that it ends.
    if before.regroupings.read(ended_by, it => it.status is not :rival) == true { return false }
    regroupings.read(ended_by, regrouping => {
      seen = regrouping.decision?.seen else regrouping.base
      mark = if regrouping.moves.is_empty() { ended.drawn } else { ended.grouped }
      regrouping.status is :merged | :accepted
        and seen <= before.revision
        and before.may_change(ended, mark, seen, is_curator)
    }) else false
  })

  tx.guard_rule("a species is only ended by someone who has seen it, and may", nothing_is_overruled)

  no_move_is_overruled = regroupings.all_changes(before.regroupings, (_, _, new_row) => {
    regrouping = new_row else return true
    seen = regrouping.decision?.seen else regrouping.base
    regrouping.status is :rival | :rejected
      or regrouping.moves.all(move => respects_unseen_moves(before, move, seen))
  })

  tx.guard_rule("a move is only crossed by someone who has seen it", no_move_is_overruled)
}

fn respects_unseen_moves(state: State, move: Move, seen: Int) -> Bool {
  target = state.specimen(move.anchor).species
  crossing = move.barcodes().filter(barcode => state.specimen(barcode).species != target)
  crossing.is_empty()
    or (not is_unseen(state.last_moved.get(move.anchor), seen)
      and not crossing.any(barcode => is_unseen(state.last_listed.get(barcode), seen)))
}

// A regrouping leaves its marks or raises its dispute, and those stay with the specimens.
fn guard_protection(before: State, after: State, transfers: Set<Transfer>, edit tx: Tx) {
  State { species, regroupings, last_listed, last_moved, revision, .. } = after

  work_is_protected = regroupings.all_changes(before.regroupings, (id, _, new_row) => {
    regrouping = new_row else return true
    drawing = Drawing { regrouping: id, revision }
    match regrouping.status {
      :merged | :accepted => revision > before.revision
        and regrouping.groups.all(group => is_drawn(after, group, drawing))
        and regrouping.moves.all(move => is_made(after, move, drawing))
      :rival => after.species_of(regrouping.listed())
        .any(source => species.get(source)?.disputes.has(id) == true)
      :rejected => true
    }
  })

  tx.guard_rule("a regrouping marks what it draws or disputes", work_is_protected)

  protection_is_kept = species.all_changes(before.species, (_, old_row, new_row) => {
    keeps_protection(after, old_row, new_row)
  })

  protection_is_handed_on = transfers.all(transfer => {
    keeps_protection(
      after,
      before.species.get(transfer.source else return true),
      species.get(transfer.target),
    )
  })

  tx.guard_rule(
    "a specimen stays as protected as it was",
    protection_is_kept and protection_is_handed_on,
  )

  // A specimen that a move takes elsewhere leaves this mark behind. Any other keeps it.
  groupings_are_kept = species.all_changes(before.species, (id, old_row, new_row) => {
    mark = old_row?.grouped else return true
    if new_row is some(kept) { return is_as_recent(kept.grouped, mark) }
    before.members(id).all(barcode => {
      last_moved.get(barcode)?.revision == revision
        or is_as_recent(species.get(after.specimen(barcode).species)?.grouped, mark)
    })
  })

  moves_are_kept = last_listed.all_changes(
    before.last_listed,
    (_, was, now) => is_as_recent(now, was),
  ) and last_moved.all_changes(before.last_moved, (_, was, now) => is_as_recent(now, was))
  tx.guard_rule(
    "a specimen stays as protected against moves as it was",
    groupings_are_kept and moves_are_kept,
  )
}

// Returns whether these specimens are all in one species, which has that mark.
fn is_drawn(state: State, group: [Text], drawing: Drawing) -> Bool {
  state.species_of(group) is [id]
    and state.species.get(id) is some(species)
    and species.drawn == drawing
    and species.grouped == drawing
}

// Returns whether a move's specimens are with its anchor, and they all have that mark.
fn is_made(state: State, move: Move, drawing: Drawing) -> Bool {
  state.species_of(move.listed()) is [id]
    and state.species.get(id)?.drawn == drawing
    and move.listed().all(barcode => state.last_listed.get(barcode) == drawing)
    and move.barcodes().all(barcode => state.last_moved.get(barcode) == drawing)
}

fn is_as_recent(later: Drawing?, earlier: Drawing?) -> Bool {
  first = earlier else return true
  later is some(second) and second.revision >= first.revision
}

fn keeps_protection(after: State, earlier: Species?, later: Species?) -> Bool {
  (some(was), some(now)) = (earlier, later) else return true
  is_as_recent(now.drawn, was.drawn)
    and was.disputes.all(dispute => now.disputes.has(dispute) or not after.lasts(dispute))
}

// Some specimens went to species `target`. They have no `source` if they're new.
data Transfer { source: Int?, target: Int }

// A pass over the changed specimens is slow in a large regrouping, so several rules share this one.
fn transfers_between(before: State, after: State) -> Set<Transfer> {
  var transfers = Set<Transfer>()
  _ = after.specimens.all_changes(before.specimens, (_, old_row, new_row) => {
    if new_row is some(now) and old_row?.species != now.species {
      transfers.add(Transfer { source: old_row?.species, target: now.species })
    }

    true
  })

  transfers
}
