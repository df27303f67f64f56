// Splitting and combining. Both are one operation: each of some groups of specimens becomes a
// species, and what they leave behind of each old species stays together as another.
import error
import ./checklist
import ./state { Drawing, FormerSpecies, max_regrouped, Species, State }

// Returns the species that would end if each of `groups` became one.
pub fn species_ended_by(state: State, groups: [List<Text>]) -> List<Int> {
  claim every group in groups {
    if state.as_species(group) is none {
      every barcode in group {
        state.specimens.row(barcode) is some(specimen) and result.has(specimen.species)
      }
    }
  }

  changing = groups.filter(group => state.as_species(group) is none)
  state.species_of(changing.flat_map(group => group))
}

// Makes each of `groups` a species, on behalf of regrouping `by`. They mustn't share a specimen.
// Returns the groups' species, followed by those of the specimens that were left behind.
pub fn redraw(edit state: State, groups: [List<Text>], by: Int) -> List<Int> {
  claim state.keeps_specimens_of(old state)
  claim if (old state).places_every_specimen() { state.places_every_specimen() }
  claim identical(state.names, old state.names)
  claim spares_others(old state, state, species_ended_by(old state, groups))

  ending = species_ended_by(state, groups)
  unchanged = groups.map(group => state.as_species(group))
  for id in ending {
    name = state.accepted_species(id).name
    state.former_species.insert(id, FormerSpecies {
      name,
      specimens: state.members(id),
      ended_by: by,
    })
  }

  state.revision += 1
  drawn = Drawing { regrouping: by, revision: state.revision }
  var outcome = List<Int>()
  for at, group in groups {
    invariant spares_others(old state, state, ending)

    if unchanged[at] is some(id) {
      state.species.put(id, Species { ..state.accepted_species(id), drawn })
      outcome.push(id)
    } else {
      outcome.push(form_species(edit state, group, drawn))
    }
  }

  for id in ending {
    left_behind = state.members(id)
    if not left_behind.is_empty() {
      outcome.push(form_species(edit state, left_behind, state.accepted_species(id).drawn))
    }

    state.species.remove(id)
  }

  outcome
}

// Every species that isn't `ending` is still accepted, and has just the specimens that it had.
pub spec fn spares_others(before: State, after: State, ending: [Int]) -> Bool {
  every id: Int {
    if before.species.row(id) is not none and not ending.has(id) { after.keeps_whole(id, before) }
  }
}

fn form_species(edit state: State, barcodes: [Text], drawn: Drawing?) -> Int {
  claim state.keeps_specimens_of(old state)
  claim if (old state).places_every_specimen() { state.places_every_specimen() }
  claim identical(state.names, old state.names)
  claim every id: Int {
    if (old state).species.row(id) is not none { state.species.row(id) is not none }
  }

  claim if fails { identical(state.specimens, old state.specimens) }
  claim if succeeds {
    (old state).species.row(result) is none and every barcode: Text {
      if barcodes.has(barcode) {
        state.holds(result, barcode)
      } else {
        state.specimens.row(barcode) == (old state).specimens.row(barcode)
      }
    }
  }

  checklist.check_species_size(barcodes.size)
  state.last_species_id += 1
  id = state.last_species_id
  name = state.name_for(barcodes)
  is_disputed = state.species_of(barcodes).any(source => state.accepted_species(source).is_disputed)
  state.species.insert(id, Species { name, drawn, is_disputed })
  state.note_use(name, barcodes)
  for barcode in barcodes {
    var specimen = state.specimen(barcode)
    specimen.species = id
    state.specimens.put(barcode, specimen)
  }

  id
}

// Fails if the species that `groups` draw on are too large to regroup in one change.
pub fn check_reach(state: State, groups: [List<Text>]) {
  sources = state.species_of(groups.flat_map(group => group))
  check_regrouped(sources.sum(id => state.size_of(id)))
}

pub fn check_regrouped(count: Int) {
  if count > max_regrouped {
    fail error.conflict(
      "One regrouping may affect up to {max_regrouped} specimens.",
      code: "too_large",
    )
  }
}
