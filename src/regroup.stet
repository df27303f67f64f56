// Splitting and combining. Both are one operation: each of some groups of specimens becomes a
// species, and what they leave behind of each old species stays together as another.
import error
import ./checklist
import ./state { Drawing, FormerSpecies, max_regrouped, Species, State }

// Returns the species that would end if each of `groups` became one.
pub fn species_ended_by(state: State, groups: [List<Text>]) -> List<Int> {
  changing = groups.filter(group => state.as_species(group) is none)
  state.species_of(changing.flat_map(group => group))
}

// Makes each of `groups` a species, on behalf of regrouping `by`. They mustn't share a specimen.
// Returns the groups' species, followed by those of the specimens that were left behind.
pub fn redraw(edit state: State, groups: [List<Text>], by: Int) -> List<Int> {
  claim state.keeps_specimens_of(old state)
  claim if (old state).places_every_specimen() { state.places_every_specimen() }
  claim identical(state.names, old state.names)

  ending = species_ended_by(state, groups)
  for id in ending {
    name = state.accepted_species(id).name
    state.former_species.insert(id, FormerSpecies {
      name,
      specimens: state.members(id),
      ended_by: by,
    })
  }

  state.revision += 1
  drawn = Drawing { regrouping: by, revision: state.revision }
  var outcome = List<Int>()
  for group in groups {
    // One group may be all that an earlier one left of a species, which ends all the same.
    if state.as_species(group) is some(id) and not state.former_species.has(id) {
      state.species.put(id, Species { ..state.accepted_species(id), drawn })
      outcome.push(id)
    } else {
      outcome.push(form_species(edit state, group, drawn))
    }
  }

  for id in ending {
    left_behind = state.members(id)
    if not left_behind.is_empty() {
      outcome.push(form_species(edit state, left_behind, state.accepted_species(id).drawn))
    }

    state.species.remove(id)
  }

  outcome
}

fn form_species(edit state: State, barcodes: [Text], drawn: Drawing?) -> Int {
  claim state.keeps_specimens_of(old state)
  claim if (old state).places_every_specimen() { state.places_every_specimen() }
  claim identical(state.names, old state.names)
  claim if succeeds {
    (old state).species.row(result) is none and every barcode: Text {
      if barcodes.has(barcode) {
        state.holds(result, barcode)
      } else {
        state.specimens.row(barcode) == (old state).specimens.row(barcode)
      }
    }
  }

  checklist.check_species_size(barcodes.size)
  state.last_species_id += 1
  id = state.last_species_id
  name = state.name_for(barcodes)
  is_disputed = state.species_of(barcodes).any(source => state.accepted_species(source).is_disputed)
  state.species.insert(id, Species { name, drawn, is_disputed })
  state.note_use(name, barcodes)
  for barcode in barcodes {
    var specimen = state.specimen(barcode)
    specimen.species = id
    state.specimens.put(barcode, specimen)
  }

  id
}

// Fails if the species that `groups` draw on are too large to regroup in one change.
pub fn check_reach(state: State, groups: [List<Text>]) {
  sources = state.species_of(groups.flat_map(group => group))
  check_regrouped(sources.sum(id => state.size_of(id)))
}

pub fn check_regrouped(count: Int) {
  if count > max_regrouped {
    fail error.conflict(
      "One regrouping may affect up to {max_regrouped} specimens.",
      code: "too_large",
    )
  }
}
