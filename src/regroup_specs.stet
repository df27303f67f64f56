// The terms that regroup.stet's claims are written in. None of this runs.
part of regroup

// One of the groups shares a specimen with this species, without being the same.
pub spec fn would_end(state: State, groups: [List<Text>], id: Int) -> Bool {
  any group in groups {
    group.any(barcode => state.holds(id, barcode)) and not state.has_just(id, group)
  }
}

// Each group is a whole species. The other specimens are together just if they were before.
pub spec fn is_regrouped(before: State, after: State, groups: [List<Text>]) -> Bool {
  (every group in groups {
    any id: Int { after.is_species(id, group) }
  }) and keeps_the_rest(before, after, groups)
}

spec fn keeps_the_rest(before: State, after: State, groups: [List<Text>]) -> Bool {
  every one: Text {
    every other: Text {
      if not lists(groups, one) and not lists(groups, other) {
        after.are_together(one, other) == before.are_together(one, other)
      }
    }
  }
}

// Each group is marked as drawn by regrouping `by`, at a new revision, and has just the disputes
// of its specimens that still last. Its `grouped` mark is as `marks` says. The other specimens keep
// their protection.
pub spec fn protects_groups(
  before: State,
  after: State,
  groups: [List<Text>],
  marks: GroupedMarks,
  by: Int,
) -> Bool {
  after.revision > before.revision
    and protects_first_groups(before, after, groups, marks, groups.size, Drawing {
      regrouping: by,
      revision: after.revision,
    })
}

// The same, for the first `count` groups.
spec fn protects_first_groups(
  before: State,
  after: State,
  groups: [List<Text>],
  marks: GroupedMarks,
  count: Int,
  drawn: Drawing,
) -> Bool {
  (every at, group in groups {
    grouped = match marks {
      :fresh => some(drawn)
      :kept_from(targets) => if at < targets.size {
        before.species.row(targets[at])?.grouped
      } else {
        none
      }
    }

    if at < count { has_protection(before, after, group, drawn, grouped) }
  })
    and every barcode: Text {
      (any at, group in groups { at < count and group.has(barcode) })
        or has_same_protection(before, after, barcode)
    }
}

spec fn has_protection(
  before: State,
  after: State,
  group: [Text],
  drawn: Drawing,
  grouped: Drawing?,
) -> Bool {
  every barcode in group {
    after.drawing_of(barcode) == some(drawn)
      and after.grouping_of(barcode) == grouped
      and every dispute: Int {
        after.is_under(barcode, dispute)
          == (after.has_waiting_rival(dispute)
            and group.any(other => before.is_under(other, dispute)))
      }
  }
}

spec fn has_same_protection(before: State, after: State, barcode: Text) -> Bool {
  after.drawing_of(barcode) == before.drawing_of(barcode)
    and after.grouping_of(barcode) == before.grouping_of(barcode)
    and every dispute: Int {
      after.is_under(barcode, dispute)
        == (after.has_waiting_rival(dispute) and before.is_under(barcode, dispute))
    }
}

// Nothing about a specimen changes but its species. In particular, its folder isn't taken to have
// been relabelled.
pub spec fn keeps_folders(before: State, after: State) -> Bool {
  every barcode: Text {
    match (before.specimens.row(barcode), after.specimens.row(barcode)) {
      (some(was), some(now)) =>
        now.label == was.label and now.details == was.details and now.filed == was.filed
      (none, none) => true
      else => false
    }
  }
}

// Every species that isn't `ending` is still accepted, and has just the specimens that it had.
pub spec fn spares_others(before: State, after: State, ending: [Int]) -> Bool {
  every id: Int {
    if before.species.row(id) is not none and not ending.has(id) { after.keeps_whole(id, before) }
  }
}

// No group has more specimens than a species may, and nor has any species.
pub spec fn fits(state: State, groups: [List<Text>]) -> Bool {
  (every group in groups { group.size <= max_species_size })
    and every id: Int { is_small(state, id) }
}

spec fn is_small(state: State, id: Int) -> Bool {
  every barcodes: List<Text> {
    if barcodes.all_distinct(barcode => barcode)
        and barcodes.all(barcode => state.holds(id, barcode)) {
      barcodes.size <= max_species_size
    }
  }
}

spec fn is_ready(state: State, groups: [List<Text>], unchanged: [Int?]) -> Bool {
  are_apart(groups)
    and state.places_every_specimen()
    and unchanged.size == groups.size
    and every at, group in groups {
      if unchanged[at] is some(id) { state.is_species(id, group) }
    }
}

// No species is removed, and a specimen only moves to a new one, with a group that's changing.
spec fn moves_only_changing(
  before: State,
  after: State,
  groups: [List<Text>],
  unchanged: [Int?],
) -> Bool {
  (every id: Int {
    if before.species.row(id) is not none { after.species.row(id) is not none }
  })
    and every barcode: Text {
      after.specimens.row(barcode) == before.specimens.row(barcode)
        or (after.specimens.row(barcode) is some(moved)
          and before.species.row(moved.species) is none
          and any at, group in groups {
            group.has(barcode) and at < unchanged.size and unchanged[at] is none
          })
    }
}

// The first few groups are now the species `ids`, which are new unless they were just the same
// before.
spec fn has_drawn(before: State, after: State, groups: [List<Text>], ids: [Int]) -> Bool {
  ids.size <= groups.size
    and (every at, id in ids { after.is_species(id, groups[at]) })
    and (every at, id in ids {
      before.species.row(id) is none or before.has_just(id, groups[at])
    })
}

spec fn keeps_groups(before: State, after: State) -> Bool {
  every one: Text {
    every other: Text {
      after.are_together(one, other) == before.are_together(one, other)
    }
  }
}

spec fn loses_specimens(state: State, groups: [List<Text>], unchanged: [Int?], id: Int) -> Bool {
  any at, group in groups {
    at < unchanged.size and unchanged[at] is none and group.any(barcode => state.holds(id, barcode))
  }
}

spec fn is_named_but(state: State, ending: [Int]) -> Bool {
  state.places_every_specimen() and every id: Int { ending.has(id) or state.is_named(id) }
}

// Any new species has a new id, and the history is left alone.
spec fn adds_species(before: State, after: State) -> Bool {
  identical(after.regroupings, before.regroupings)
    and identical(after.former_species, before.former_species)
    and after.last_species_id >= before.last_species_id
    and every id: Int {
      if before.species.row(id) is none and after.species.row(id) is not none {
        before.last_species_id < id <= after.last_species_id
      }
    }
}

// The new uses of names are true, and are in new species, which no later step will change.
spec fn notes_uses_in_new(before: State, after: State) -> Bool {
  opaque

  after.notes_true_uses(before) and every use: (Text, Text) {
    if before.name_uses.row(use) is none and after.name_uses.row(use) is not none {
      after.specimens.row(use.1) is some(specimen) and specimen.species > before.last_species_id
    }
  }
}

spec fn is_ready_to_end(state: State, ending: [Int]) -> Bool {
  state.places_every_specimen() and ending.all(id => id <= state.last_species_id)
}

// The specimens of the species after `last_id` are where they were, under the same name.
spec fn spares_later(before: State, after: State, last_id: Int) -> Bool {
  every barcode: Text {
    if before.specimens.row(barcode) is some(specimen) and specimen.species > last_id {
      after.holds(specimen.species, barcode)
        and after.name_over(barcode) == before.name_over(barcode)
    }
  }
}
