// What became of a species, or of everything that went by a name.
//
// This follows specimens, and not a chain of regroupings. If A is combined with B and they're
// later split again, the chain would make B a successor of A, though it has none of A's specimens.
import json { Json }
import ./priority { key_of, Name }
import ./state { State }

// An accepted species that has `inherited` of the specimens in question.
pub data Successor { id: Int, name: Text?, inherited: Int }
pub Successor is Json { writes_null = true }

// Returns the species that these distinct specimens are in today, in the order of their ids.
pub fn of_specimens(state: State, barcodes: [Text]) -> List<Successor> {
  claim every barcode in barcodes { result.any(successor => state.holds(successor.id, barcode)) }
  claim every successor in result { barcodes.any(barcode => state.holds(successor.id, barcode)) }

  var counts = Map<Int, Int>()
  for at, barcode in barcodes {
    invariant every i in 0..at {
      state.specimens.row(barcodes[i]) is some(specimen) and counts.has(specimen.species)
    }

    invariant every id, _ in counts { barcodes.any(each_one => state.holds(id, each_one)) }

    counts.increment(state.specimen(barcode).species)
  }

  counts
    .map((id, inherited) => Successor { id, name: state.accepted_species(id).name, inherited })
    .sorted_by(successor => successor.id)
}

// Returns where the name's reference specimen is, and every other that ever went by the name.
pub fn of_name(state: State, name: Name) -> List<Successor> {
  claim result.any(successor => state.holds(successor.id, name.reference))
  claim every barcode: Text {
    if state.name_uses.row((key_of(name.spelling), barcode)) is not none {
      result.any(successor => state.holds(successor.id, barcode))
    }
  }

  uses = state.name_uses.all().under(key_of(name.spelling)).keys()
  var barcodes = uses.map<Text>(use => use.1)
  barcodes.push_unique(name.reference)
  of_specimens(state, barcodes)
}
