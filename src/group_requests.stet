// The groups of a request, and the barcodes that they stand for.
part of opinions

// One species as a botanist would have it: all the specimens of `species`, and `specimens` too.
pub data Group is Json { species: List<Int> = [], specimens: List<Barcode> = [] }
  where species.size + specimens.size > 0, "must have a species or a specimen"

// Returns each group's barcodes in order. Fails unless they're all known, and no two groups share
// one.
pub fn spell_out(state: State, groups: [Group]) -> List<List<Text>> {
  claim if succeeds {
    are_apart(result) and result.size == groups.size and every at, group in groups {
      every barcode: Text { result[at].has(barcode) == means(state, group, barcode) }
    }
  }

  var spelled = List<List<Text>>(), listed = Set<Text>()
  for at, group in groups {
    invariant spelled.size == at and are_apart(spelled)
    invariant every i in 0..at {
      every barcode in spelled[i] { listed.has(barcode) }
    }

    invariant every i in 0..at {
      every barcode: Text { spelled[i].has(barcode) == means(state, groups[i], barcode) }
    }

    barcodes = barcodes_in(state, group, "groups[{at}]")
    if listed.has_any(barcodes) {
      overlap = error.new(422, "A specimen can be in only one group.", code: "groups_overlap")
      fail error.with_field(overlap, "groups[{at}]")
    }

    listed.add_all(barcodes)
    regroup.check_regrouped(listed.size)
    spelled.push(barcodes.keys().sorted())
  }

  spelled
}

spec fn means(state: State, group: Group, barcode: Text) -> Bool {
  group.specimens.any(listed => listed == barcode)
    or any id in group.species { state.once_held(id, barcode) }
}

fn barcodes_in(state: State, group: Group, field: Str) -> Set<Text> {
  claim if succeeds {
    every barcode: Text { result.has(barcode) == means(state, group, barcode) }
  }

  var barcodes = Set<Text>()
  for at, barcode in group.specimens {
    invariant every other: Text {
      barcodes.has(other) == group.specimens[..at].any(listed => listed == other)
    }

    if not state.specimens.has(barcode) {
      fail checklist.unknown_specimen("{field}.specimens[{at}]")
    }

    barcodes.add(barcode)
  }

  ids = Set.of(group.species).keys()
  for done, id in ids {
    invariant every barcode: Text {
      barcodes.has(barcode)
        == (group.specimens.any(listed => listed == barcode)
          or ids[..done].any(earlier => state.once_held(earlier, barcode)))
    }

    specimens = state.specimens_once_in(id) else {
      unknown = error.new(422, "There's no species {id}.", code: "unknown_species")
      fail error.with_field(unknown, "{field}.species")
    }

    barcodes.extend(specimens)
    checklist.check_species_size(barcodes.size)
  }

  checklist.check_species_size(barcodes.size)
  barcodes
}
