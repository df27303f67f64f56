// The changes that botanists make to specimens and names. Each leaves every species with the name
// that has priority in it.
part checklist_specs

import error
import json { Json }
import ./priority { Name }
import ./state {
  Barcode, keys_stay_right, max_species_size, NewSpelling, plain_form, Remark,
  same_names_same_winner, spaced_form, Species, Specimen, State, stays_named,
}

pub data NewSpecimen is Json { barcode: Barcode, details: Remark = "", label: NewSpelling? = none }

// Files specimens as a species of their own, and returns its id.
pub fn found_species(edit state: State, batch: [NewSpecimen]) -> Int {
  claim if succeeds and (old state).is_valid() { state.follows(old state) }

  spec before = state
  state.last_species_id += 1
  id = state.last_species_id
  state.species.insert(id, Species {})
  proof stays_named(before, state)
  file_specimens(edit state, id, batch)
  id
}

pub fn file_specimens(edit state: State, id: Int, batch: [NewSpecimen]) {
  claim if succeeds and (old state).is_valid() { state.follows(old state) }

  if state.former_species.has(id) {
    fail error.conflict("That species has been regrouped.", code: "superseded")
  }

  if not state.species.has(id) { fail error.not_found() }
  check_species_size(state.size_of(id) + batch.size)

  state.revision += 1
  for at, new in batch {
    invariant every barcode: Text {
      state.specimens.row(barcode) == (old state).specimens.row(barcode)
        or ((old state).specimens.row(barcode) is none
          and state.holds(id, barcode)
          and batch.any(listed => listed.barcode == barcode))
    }

    if state.specimens.has(new.barcode) {
      taken = error.conflict("That barcode is in use.", code: "barcode_taken")
      fail error.with_field(taken, "specimens[{at}].barcode")
    }

    state.specimens.insert(new.barcode, Specimen {
      species: id,
      details: new.details,
      filed: state.revision,
      label: new.label,
    })
  }

  state.note_use(state.accepted_species(id).name, batch.map<Text>(new => new.barcode))
  proof stays_named(old state, state)

  // No name needs working out again, since none can have had a new specimen as its reference.
  prove if (old state).is_valid() {
    every other: Int { state.has_same_names(old state, other) }
  }

  prove if (old state).is_valid() {
    every other: Int { other == id or state.leaves_alone(old state, other) }
  }

  spec name = state.species.row(id)?.name
  prove if (old state).is_valid() { state.goes_by(id, name) } by {
    same_names_same_winner(old state, state, id, name)
  }

  prove if (old state).is_valid() { state.is_named(id) }
  prove every new in batch { state.holds(id, new.barcode) }
  prove if (old state).is_valid() { state.notes_true_uses(old state) }
}

pub fn check_species_size(size: Int) {
  if size > max_species_size {
    fail error.conflict("A species may have up to {max_species_size} specimens.", code: "too_large")
  }
}

pub fn register_name(edit state: State, take name: Name) {
  claim if succeeds and (old state).is_valid() { state.follows(old state) }

  claim if succeeds {
    key = spaced_form((old name).spelling)
    not (old state).has_name(plain_form((old name).spelling))
      and (old state).names.row(key) is none
      and state.names.row(key) == some(old name)
      and state.names.differs_only_at(old state.names, key)
  }

  if state.find_name(name.spelling) is not none {
    fail error.conflict("That name is registered already.", code: "name_taken")
  }

  if not state.specimens.has(name.reference) { fail unknown_specimen("reference") }

  state.revision += 1
  id = state.specimen(name.reference).species
  state.names.insert(spaced_form(name.spelling), name)
  proof if (old state).has_right_keys() {
    keys_stay_right(old state, state, spaced_form((old name).spelling), old name)
  }

  proof stays_named(old state, state)
  prove every other: Int { other == id or state.leaves_alone(old state, other) }
  recompute_name(edit state, id)
}

// The curator corrects a name's spelling or facts, or records or withdraws its exception.
// `was_mistaken` means that specimens have gone by the name through a slip, so its history has to
// begin again.
pub fn revise_name(edit state: State, spelling: Str, was_mistaken: Bool, revise: fn(edit Name)) {
  claim if succeeds and (old state).is_valid() { state.follows(old state) }
  claim if not was_mistaken { state.keeps_uses_of(old state) }
  claim if succeeds and was_mistaken and (old state).is_valid() {
    (old state).find_name(spelling) is some(key) and begins_again(old state, state, key)
  }

  claim if succeeds and (old state).is_valid() { reach_the_same(old state, state) }

  claim identical(state.specimens, old state.specimens)
  claim if succeeds
      and (old state).is_valid()
      and only_respells(old state, state)
      and has_no_ties(old state) {
    keeps_standings(old state, state)
  }

  key = error.found(state.find_name(spelling))
  var name = state.name(key)
  old_species = state.specimen(name.reference).species
  revise(edit name)
  if state.find_name(name.spelling) != key {
    fail error.with_field(error.bad_request("must be another spelling of the same name"), "name")
  }

  if not state.specimens.has(name.reference) { fail unknown_specimen("reference") }
  if name.exception is not none and not name.is_eligible {
    fail error.conflict("Only an eligible name can have an exception.", code: "ineligible")
  }

  if was_mistaken {
    name.times_mistaken += 1
    forget_uses(edit state, key)
  }

  spec forgotten = state
  state.revision += 1
  new_species = state.specimen(name.reference).species
  spec revised = name
  state.names.put(key, name)
  proof if (old state).has_right_keys() { keys_stay_right(old state, state, key, revised) }
  proof stays_named(forgotten, state)
  prove every other: Int {
    other == old_species or other == new_species or state.leaves_alone(forgotten, other)
  }

  recompute_name(edit state, old_species)
  if new_species != old_species { recompute_name(edit state, new_species) }
  prove if (old state).is_valid() { state.names_every_species() }
  prove state.notes_true_uses(forgotten)
  prove if (old state).is_valid() { state.follows(old state) }
  proof if (old state).is_valid() {
    spellings_reach_the_same(old state, state, key, revised)
    if only_respells(old state, state) and has_no_ties(old state) {
      respelling_keeps_standings(old state, state)
    }
  }
}

// The species that holds this name's reference specimen has to have its name recomputed afterward.
fn forget_uses(edit state: State, key: Text) {
  claim identical(state, State { ..old state, name_uses: state.name_uses })
  claim every use: (Text, Text) {
    (state.name_uses.row(use) is not none)
      == ((old state).name_uses.row(use) is not none and use.0 != key)
  }

  claim if (old state).has_right_keys() and state.names.row(key) is some(name) {
    every id: Int {
      if (old state).is_named(id) and not state.holds(id, name.reference) { state.is_named(id) }
    }
  }

  _ = state.name_uses.remove_range(:under(key))
}

fn recompute_name(edit state: State, id: Int) {
  claim identical(state, State { ..old state, species: state.species, name_uses: state.name_uses })
  claim state.is_named(id)
  claim every other: Int {
    if (old state).is_named(other) { state.is_named(other) }
  }

  claim state.notes_true_uses(old state)

  members = state.members(id)
  name = state.name_for(members)
  state.note_use(name, members)
  state.species.put(id, Species { ..state.accepted_species(id), name })
}

pub fn unknown_specimen(field: Str) -> error.Error {
  error.with_field(error.new(422, "No specimen has that barcode.", code: "unknown_specimen"), field)
}
