// Splitting and combining. Both are one operation: each of some groups of specimens becomes a
// species, and what they leave behind of each old species stays together as another.
part regroup_specs

import error
import ./checklist
import ./state {
  are_apart, Drawing, FormerSpecies, lists, max_regrouped, max_species_size, Regrouping, Species,
  State, stays_named,
}

// Returns the species that would end if each of `groups` became one.
pub fn species_ended_by(state: State, groups: [List<Text>]) -> List<Int> {
  claim every group in groups {
    if state.as_species(group) is none {
      every barcode in group {
        state.specimens.row(barcode) is some(specimen) and result.has(specimen.species)
      }
    }
  }

  claim if are_apart(groups) {
    every id: Int { result.has(id) == would_end(state, groups, id) }
  }

  claim result.all_distinct(id => id)

  changing = groups.filter(group => state.as_species(group) is none)
  state.species_of(changing.flat_map(group => group))
}

// Which `grouped` mark each group's species gets. Groups that come of moves keep the mark of their
// anchors' species, so `targets` has one for each group.
pub type GroupedMarks = fresh | kept_from(targets: [Int])

// Makes each of `groups` a species, on behalf of regrouping `by`. They mustn't share a specimen.
// Returns the groups' species, followed by those of the specimens that were left behind.
pub fn redraw(
  edit state: State,
  groups: [List<Text>],
  by: Int,
  marks: GroupedMarks = :fresh,
) -> List<Int> {
  require if marks is :kept_from(targets) { targets.size == groups.size }
  claim state.keeps_specimens_of(old state) and keeps_folders(old state, state)
  claim if (old state).places_every_specimen() { state.places_every_specimen() }
  claim identical(state.names, old state.names)
  claim spares_others(old state, state, species_ended_by(old state, groups))
  claim if succeeds and are_apart(groups) and (old state).places_every_specimen() {
    is_regrouped(old state, state, groups)
      and result.size >= groups.size
      and every at, group in groups { state.is_species(result[at], group) }
  }

  claim if succeeds and are_apart(groups) and (old state).places_every_specimen() {
    protects_groups(old state, state, groups, marks, by)
  }

  claim if succeeds and are_apart(groups) and (old state).is_valid() { state.follows(old state) }
  claim if succeeds {
    every id: Int {
      if (old state).species.row(id) is not none and state.species.row(id) is none {
        state.former_species.row(id)?.ended_by == some(by)
      }
    }
  }

  claim identical(state.regroupings, old state.regroupings)
  claim if are_apart(groups) and (old state).places_every_specimen() and fits(old state, groups) {
    succeeds
  }

  ending = species_ended_by(state, groups)
  unchanged = groups.map(group => state.as_species(group))
  record_ends(edit state, ending, by)
  state.revision += 1
  drawn = Drawing { regrouping: by, revision: state.revision }
  prove if are_apart(groups) and (old state).places_every_specimen() {
    is_ready(state, groups, unchanged)
  }

  proof stays_named(old state, state)
  spec ready = state
  var outcome = draw_groups(edit state, groups, unchanged, drawn, marks)
  prove if are_apart(groups) and (old state).places_every_specimen() {
    (every id in outcome { not ending.has(id) }) and keeps_the_rest(old state, state, groups)
  }

  prove if (old state).places_every_specimen() {
    every id in ending {
      state.species.row(id) is not none and every barcode: Text {
        if state.holds(id, barcode) { (old state).holds(id, barcode) }
      }
    }
  }

  spec is_valid = are_apart(groups) and (old state).is_valid()
  prove if is_valid {
    ending.all(id => id <= ready.last_species_id)
      and is_ready_to_end(state, ending)
      and notes_uses_in_new(ready, state)
  }

  // Without this step, the same at the end needs a much longer search.
  prove if are_apart(groups) and (old state).places_every_specimen() {
    protects_groups(old state, state, groups, marks, by)
  }

  spec with_groups = state
  outcome.append(end_species(edit state, ending))
  prove if are_apart(groups) and (old state).places_every_specimen() {
    every at, group in groups { state.is_species(outcome[at], group) }
  }

  prove if is_valid { spares_later(with_groups, state, ready.last_species_id) }
  prove if is_valid { state.has_fresh_ids() }
  prove if is_valid { protects_groups(old state, state, groups, marks, by) }
  prove if is_valid { state.keeps_protection_of(old state) }
  outcome
}

fn record_ends(edit state: State, ending: [Int], by: Int) {
  claim identical(state, State { ..old state, former_species: state.former_species })
  claim every id: Int {
    if ending.has(id) {
      (old state).former_species.row(id) is none
        and state.former_species.row(id) is some(former)
        and former.ended_by == by
        and (old state).is_recorded_by(id, former)
    } else {
      state.former_species.row(id) == (old state).former_species.row(id)
    }
  }

  for id in ending {
    name = state.accepted_species(id).name
    state.former_species.insert(id, FormerSpecies {
      name,
      specimens: state.members(id),
      ended_by: by,
    })
  }
}

// Returns the groups' species. `unchanged` has the species that each group is already, if any.
fn draw_groups(
  edit state: State,
  groups: [List<Text>],
  unchanged: [Int?],
  drawn: Drawing,
  marks: GroupedMarks,
) -> List<Int> {
  require unchanged.size == groups.size
  require if marks is :kept_from(targets) { targets.size == groups.size }
  claim state.keeps_specimens_of(old state) and keeps_folders(old state, state)
  claim if (old state).places_every_specimen() { state.places_every_specimen() }
  claim identical(state.names, old state.names)
  claim moves_only_changing(old state, state, groups, unchanged)
  claim if succeeds and is_ready(old state, groups, unchanged) {
    result.size == groups.size and has_drawn(old state, state, groups, result)
  }

  claim if succeeds and is_ready(old state, groups, unchanged) {
    protects_first_groups(old state, state, groups, marks, groups.size, drawn)
  }

  claim if succeeds
      and is_ready(old state, groups, unchanged)
      and (old state).names_every_species() {
    every id: Int {
      state.is_named(id) or loses_specimens(old state, groups, unchanged, id)
    }
  }

  claim adds_species(old state, state)
  claim if succeeds and is_ready(old state, groups, unchanged) and (old state).has_no_later_ids() {
    notes_uses_in_new(old state, state)
  }

  claim if (old state).has_past_protection() and drawn.revision <= state.revision {
    state.has_past_protection()
  }

  claim if groups.all(group => group.size <= max_species_size) { succeeds }
  claim state.revision == old state.revision

  grouped: List<Drawing?> = match marks {
    :fresh => List.filled(groups.size, some(drawn))
    :kept_from(targets) => targets.map(id => state.accepted_species(id).grouped)
  }

  spec is_sound = is_ready(state, groups, unchanged)
  var outcome = List<Int>()
  for at, group in groups {
    invariant moves_only_changing(old state, state, groups, unchanged)
    invariant outcome.size == at and keeps_folders(old state, state)
    invariant adds_species(old state, state)
    invariant if is_sound and (old state).has_no_later_ids() { notes_uses_in_new(old state, state) }
    invariant if (old state).places_every_specimen() { state.places_every_specimen() }
    invariant if is_sound { has_drawn(old state, state, groups, outcome) }
    invariant if is_sound {
      every later in at..groups.size {
        every barcode in groups[later] {
          state.specimens.row(barcode) == (old state).specimens.row(barcode)
        }
      }
    }

    // A species that loses specimens has a stale name for now, but `redraw` is about to end it.
    invariant if is_sound and (old state).names_every_species() {
      every id: Int {
        state.is_named(id) or loses_specimens(old state, groups, unchanged, id)
      }
    }

    invariant if is_sound {
      protects_first_groups(old state, state, groups, marks, at, drawn)
    }

    invariant if is_sound {
      every later in at..groups.size {
        if unchanged[later] is some(id) { state.is_species(id, groups[later]) }
      }
    }

    spec was = state
    if unchanged[at] is some(id) {
      state.species.put(id, Species { ..state.accepted_species(id), drawn, grouped: grouped[at] })
      prove every other: Int { state.leaves_alone(was, other) }
      outcome.push(id)
    } else {
      outcome.push(form_species(edit state, group, drawn, grouped[at]))
    }

    prove notes_uses_in_new(was, state)
    prove if is_sound and (old state).has_no_later_ids() {
      spares_later(was, state, (old state).last_species_id)
    }

    prove if is_sound and (old state).has_no_later_ids() { notes_uses_in_new(old state, state) }

    prove if is_sound { has_protection(was, state, group, drawn, grouped[at]) }
    prove if is_sound { has_protection(old state, state, group, drawn, grouped[at]) }
    prove if is_sound {
      every barcode: Text {
        group.has(barcode) or has_same_protection(was, state, barcode)
      }
    }
  }

  outcome
}

// Removes these species, and returns the new ones that are formed of what was left in them.
fn end_species(edit state: State, ending: [Int]) -> List<Int> {
  claim state.keeps_specimens_of(old state) and keeps_folders(old state, state)
  claim if (old state).places_every_specimen() { state.places_every_specimen() }
  claim identical(state.names, old state.names)
  claim if (old state).places_every_specimen() { keeps_groups(old state, state) }
  claim spares_others(old state, state, ending)
  claim state.revision == old state.revision
  claim if (old state).places_every_specimen() {
    every barcode: Text { has_same_protection(old state, state, barcode) }
  }

  claim if (old state).places_every_specimen()
      and ending.all_distinct(id => id)
      and every id in ending {
        (old state).species.row(id) is not none and is_small(old state, id)
      } {
    succeeds
  }

  claim adds_species(old state, state)
  claim if succeeds and ending.all(id => id <= (old state).last_species_id) {
    every id in ending { state.species.row(id) is none }
  }

  claim if succeeds and is_ready_to_end(old state, ending) { notes_uses_in_new(old state, state) }
  claim every id: Int {
    if not ending.has(id) and (old state).species.row(id) is not none {
      state.species.row(id) == (old state).species.row(id)
    }
  }

  claim if (old state).has_past_protection() { state.has_past_protection() }
  claim if succeeds and is_named_but(old state, ending) { state.names_every_species() }

  var formed = List<Int>()
  for done, id in ending {
    invariant if is_named_but(old state, ending) { is_named_but(state, ending[done..]) }
    invariant if ending.all_distinct(it => it) {
      every later in done..ending.size {
        if (old state).species.row(ending[later]) is not none {
          state.keeps_whole(ending[later], old state)
        }
      }
    }

    invariant spares_others(old state, state, ending) and keeps_folders(old state, state)
    invariant adds_species(old state, state)
    invariant if ending.all(it => it <= (old state).last_species_id) {
      every i in 0..done { state.species.row(ending[i]) is none }
    }

    invariant if is_ready_to_end(old state, ending) { notes_uses_in_new(old state, state) }
    invariant if (old state).places_every_specimen() {
      every barcode: Text { has_same_protection(old state, state, barcode) }
    }

    invariant if (old state).places_every_specimen() {
      state.places_every_specimen() and keeps_groups(old state, state)
    }

    spec was = state
    left_behind = state.members(id)
    if not left_behind.is_empty() {
      Species { drawn, grouped, .. } = state.accepted_species(id)
      formed.push(form_species(edit state, left_behind, drawn, grouped))
    }

    prove if is_named_but(old state, ending) { is_named_but(state, ending[done..]) }
    spec emptied = state
    state.species.remove(id)
    proof stays_named(emptied, state)
    prove every other: Int { state.leaves_alone(emptied, other) }
    prove if is_ready_to_end(old state, ending) {
      spares_later(was, state, (old state).last_species_id)
    }

    prove if is_ready_to_end(old state, ending) { notes_uses_in_new(old state, state) }
  }

  formed
}

fn form_species(edit state: State, barcodes: [Text], drawn: Drawing?, grouped: Drawing?) -> Int {
  claim state.keeps_specimens_of(old state) and keeps_folders(old state, state)
  claim if (old state).places_every_specimen() { state.places_every_specimen() }
  claim identical(state.names, old state.names)
  claim every id: Int {
    if (old state).species.row(id) is not none { state.species.row(id) is not none }
  }

  claim fails == (barcodes.size > max_species_size)
  claim if fails { identical(state, old state) }
  claim if succeeds {
    (old state).species.row(result) is none and every barcode: Text {
      if barcodes.has(barcode) {
        state.holds(result, barcode)
      } else {
        state.specimens.row(barcode) == (old state).specimens.row(barcode)
      }
    }
  }

  claim state.revision == old state.revision
  claim if succeeds {
    state.species.differs_only_at(old state.species, result)
      and state.species.row(result) is some(formed)
      and formed.drawn == drawn
      and formed.grouped == grouped
      and every dispute: Int {
        formed.disputes.has(dispute)
          == barcodes.any(barcode => (old state).is_under(barcode, dispute))
      }
  }

  claim adds_species(old state, state)
  claim if succeeds {
    result == state.last_species_id
      and result > old state.last_species_id
      and notes_uses_in_new(old state, state)
  }

  claim if succeeds and (old state).places_every_specimen() {
    state.is_named(result) and every other: Int {
      if (old state).is_named(other)
          and not barcodes.any(barcode => (old state).holds(other, barcode)) {
        state.is_named(other)
      }
    }
  }

  checklist.check_species_size(barcodes.size)
  state.last_species_id += 1
  id = state.last_species_id
  name = state.name_for(barcodes)
  disputes = state.disputes_of(state.species_of(barcodes))
  state.species.insert(id, Species { name, drawn, grouped, disputes })
  state.note_use(name, barcodes)
  for barcode in barcodes {
    var specimen = state.specimen(barcode)
    specimen.species = id
    state.specimens.put(barcode, specimen)
  }

  prove if (old state).places_every_specimen() { state.has_just(id, barcodes) }
  prove if (old state).places_every_specimen() { state.goes_by(id, name) }
  prove if (old state).places_every_specimen() { state.has_noted(id, name) }
  proof stays_named(old state, state)
  id
}

// Fails if the species that a regrouping draws on are too large to regroup in one change.
pub fn check_reach(state: State, regrouping: Regrouping) {
  check_regrouped(reach(state, regrouping))
}

pub fn reach(state: State, regrouping: Regrouping) -> Int {
  state.species_of(regrouping.listed()).sum(id => state.size_of(id))
}

pub fn check_regrouped(count: Int) {
  if count > max_regrouped {
    fail error.conflict(
      "One regrouping may affect up to {max_regrouped} specimens.",
      code: "too_large",
    )
  }
}
