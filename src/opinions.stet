// Botanists' regroupings, from the request to the checklist.
import error
import json { Json }
import ./checklist
import ./regroup
import ./state { Barcode, Regrouping, State }

// One species as a botanist would have it: all the specimens of `species`, and `specimens` too.
pub data Group is Json { species: List<Int> = [], specimens: List<Barcode> = [] }
  where species.size + specimens.size > 0, "must have a species or a specimen"

// Returns each group's barcodes in order. Fails unless they're all known, and no two groups share
// one.
pub fn spell_out(state: State, groups: [Group]) -> List<List<Text>> {
  var lists = List<List<Text>>(), listed = Set<Text>()
  for at, group in groups {
    barcodes = barcodes_in(state, group, "groups[{at}]")
    if listed.has_any(barcodes) {
      overlap = error.new(422, "A specimen can be in only one group.", code: "groups_overlap")
      fail error.with_field(overlap, "groups[{at}]")
    }

    listed.add_all(barcodes)
    regroup.check_regrouped(listed.size)
    lists.push(barcodes.keys().sorted())
  }

  lists
}

fn barcodes_in(state: State, group: Group, field: Str) -> Set<Text> {
  var barcodes = Set<Text>()
  for at, barcode in group.specimens {
    if not state.specimens.has(barcode) {
      fail checklist.unknown_specimen("{field}.specimens[{at}]")
    }

    barcodes.add(barcode)
  }

  for id in Set.of(group.species) {
    specimens = state.specimens_once_in(id) else {
      unknown = error.new(422, "There's no species {id}.", code: "unknown_species")
      fail error.with_field(unknown, "{field}.species")
    }

    barcodes.extend(specimens)
    checklist.check_species_size(barcodes.size)
  }

  checklist.check_species_size(barcodes.size)
  barcodes
}

// Applies a regrouping, and returns its id.
pub fn submit(edit state: State, take regrouping: Regrouping) -> Int {
  id = state.regroupings.size() + 1
  regrouping.outcome =
    regroup.redraw(edit state, regrouping.groups, by: id).map(species => state.summary(species))
  state.regroupings.insert(id, regrouping)
  id
}
