// What became of a species, or of everything that went by a name.
//
// This follows specimens, and not a chain of regroupings. If A is combined with B and they're
// later split again, the chain would make B a successor of A, though it has none of A's specimens.
import json { Json }
import ./priority { Name }
import ./state { State }

// An accepted species that has `inherited` of the specimens in question.
pub data Successor { id: Int, name: Text?, inherited: Int }
pub Successor is Json { writes_null = true }

// `listed` has just the species that these specimens are in today, once each and in the order of
// their ids, with their names and how many of the specimens each has.
pub spec fn are_listed(state: State, barcodes: [Text], listed: [Successor]) -> Bool {
  (every barcode in barcodes { listed.any(successor => state.holds(successor.id, barcode)) })
    and (every i in 1..listed.size { listed[i - 1].id < listed[i].id })
    and every successor in listed {
      barcodes.any(barcode => state.holds(successor.id, barcode))
        and successor.inherited == barcodes.count(barcode => state.holds(successor.id, barcode))
        and state.species.row(successor.id) is some(species)
        and successor.name == species.name
    }
}

// Returns the species that these distinct specimens are in today.
pub fn of_specimens(state: State, barcodes: [Text]) -> List<Successor> {
  claim are_listed(state, barcodes, result)

  var counts = Map<Int, Int>()
  for at, barcode in barcodes {
    invariant every i in 0..at {
      state.specimens.row(barcodes[i]) is some(specimen) and counts.has(specimen.species)
    }

    invariant every id, _ in counts { barcodes.any(each_one => state.holds(id, each_one)) }
    invariant every id: Int {
      (counts.get(id) else 0) == barcodes[..at].count(each_one => state.holds(id, each_one))
    }

    counts.increment(state.specimen(barcode).species)
  }

  counts
    .map((id, inherited) => Successor { id, name: state.accepted_species(id).name, inherited })
    .sorted_by(successor => successor.id)
}

// Returns the name's reference specimen, and every other that has gone by the name since it was
// last called mistaken.
pub fn covered_by(state: State, key: Text, name: Name) -> List<Text> {
  claim result.all_distinct(barcode => barcode)
  claim every barcode: Text {
    result.has(barcode)
      == (barcode == name.reference or state.name_uses.row((key, barcode)) is not none)
  }

  uses = state.name_uses.all().under(key).keys()
  var barcodes = uses.map<Text>(use => use.1)
  barcodes.push_unique(name.reference)
  barcodes
}

pub fn of_name(state: State, key: Text, name: Name) -> List<Successor> {
  claim are_listed(state, covered_by(state, key, name), result)
  claim result.any(successor => state.holds(successor.id, name.reference))
  claim every barcode: Text {
    if state.name_uses.row((key, barcode)) is not none {
      result.any(successor => state.holds(successor.id, barcode))
    }
  }

  of_specimens(state, covered_by(state, key, name))
}
