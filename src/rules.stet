// The rules that every change to the stored data has to follow. A change that breaks one saves
// nothing.
part of state

// A specimen's row names one species, so this says that each is in exactly one accepted species.
pub spec fn State.places_every_specimen(self) -> Bool {
  every barcode: Text {
    if @specimens.row(barcode) is some(specimen) { @species.row(specimen.species) is not none }
  }
}

pub proof fn a_new_checklist_places_every_specimen() { claim State {}.places_every_specimen() }

pub spec fn State.keeps_specimens_of(self, earlier: State) -> Bool {
  every barcode: Text {
    if earlier.specimens.row(barcode) is not none { @specimens.row(barcode) is not none }
  }
}

pub State is saved_state.Stored {
  keeps_members = true

  fn rules(before: State, after: State, edit tx: Tx) {
    State {
      specimens,
      species,
      former_species,
      names,
      name_uses,
      regroupings,
      revision: _,
      last_species_id: _,
    } = after

    is_curator = tx.role >= curator_role

    all_are_placed = specimens.all_changes(before.specimens, (_, _, specimen) => {
      specimen is some(kept) and species.has(kept.species)
    })

    tx.guard_rule("a specimen is never lost, and is put in an accepted species", all_are_placed)

    none_is_stranded = species.all_changes(before.species, (id, _, _) => {
      species.has(id) or after.size_of(id) == 0
    })

    tx.guard_rule("a species stays accepted while it has a specimen", none_is_stranded)

    ends_are_recorded = species.all_changes(before.species, (id, _, _) => {
      species.has(id) or former_species.get(id)?.specimens == before.members(id)
    })

    history_is_kept = former_species.all_old_rows(before.former_species, _ => false)
    tx.guard_rule(
      "a former species keeps the list of its specimens",
      ends_are_recorded and history_is_kept,
    )

    nothing_is_overruled = species.all_changes(before.species, (id, old_species, new_species) => {
      ended = old_species else return true
      if new_species is not none { return true }
      ended_by = former_species.get(id)?.ended_by else return false

      // `get` would copy the regrouping's groups once for each species that it ends.
      regroupings.read(ended_by, regrouping => {
        seen = regrouping.decision?.seen else regrouping.base
        regrouping.status is :merged | :accepted and ended.may_be_changed(seen, is_curator)
      }) else false
    })

    tx.guard_rule(
      "a species is only ended by someone who has seen it, and may",
      nothing_is_overruled,
    )

    is_settled_once = regroupings.all_changes(before.regroupings, (_, old_row, new_row) => {
      match (old_row?.status, new_row?.status) {
        (none, some(:merged | :rival)) => true
        (some(:rival), some(:accepted | :rejected)) => is_curator
        else => false
      }
    })

    kept_settled_once =
      tx.keeps_rule("a rival opinion is kept until the curator settles it, once", is_settled_once)
    proved require kept_settled_once

    all_have_references = names.all_changes(before.names, (_, _, name) => {
      name is some(kept) and specimens.has(kept.reference)
    })

    kept_all_have_references =
      tx.keeps_rule("a name is never lost, and has a reference specimen", all_have_references)
    proved require kept_all_have_references

    names_are_only_added = names.all_changes(before.names, (_, old_name, new_name) => {
      old_name is none and new_name?.exception is none
    })

    tx.guard_rule(
      "only the curator corrects a name or records an exception",
      is_curator or names_are_only_added,
    )

    touched = touched_species(before, after)
    names_are_right = touched.all(id => {
      kept = species.get(id) else return true
      kept.name == after.name_for(after.members(id))
    })

    tx.guard_rule("a species goes by the name that has priority in it", names_are_right)

    uses_are_noted = touched.all(id => {
      key = key_of(species.get(id)?.name else return true)
      after.members(id).all(barcode => name_uses.has((key, barcode)))
    })

    uses_are_kept = name_uses.all_old_rows(before.name_uses, _ => false)
    tx.guard_rule(
      "a name remembers every specimen that went by it",
      uses_are_noted and uses_are_kept,
    )

    if not tx.skips_proof {
      proved require if before.places_every_specimen() { after.places_every_specimen() }
      proved require after.keeps_specimens_of(before)
    }
  }
}

// Returns the species that a change edited, or that gained or lost a specimen or had a name edited.
fn touched_species(before: State, after: State) -> Set<Int> {
  var touched = Set<Int>()
  _ = after.species.all_changes(before.species, (id, _, _) => {
    touched.add(id)
    true
  })

  _ = after.specimens.all_changes(before.specimens, (_, old_row, new_row) => {
    if old_row?.species != new_row?.species {
      touched.extend([old_row, new_row].filter_map(row => row?.species))
    }

    true
  })

  _ = after.names.all_changes(before.names, (_, old_row, new_row) => {
    references = [old_row, new_row].filter_map(row => row?.reference)
    touched.extend(references.filter_map(barcode => after.specimens.get(barcode)?.species))
    true
  })

  touched
}
