// Regroupings that are sent as moves, each of which has some specimens join another's species.
import error
import ./checklist
import ./state { Drawing, Move, State }

// Fails unless every barcode is known, no specimen is in two moves, and no anchor is moved.
pub fn check_barcodes(state: State, moves: [Move]) {
  var moving = Set<Text>()
  for at, move in moves {
    if move.specimens.find_where(barcode => not state.specimens.has(barcode)) is some(unknown) {
      fail checklist.unknown_specimen("moves[{at}].specimens[{unknown}]")
    }

    if not state.specimens.has(move.anchor) { fail checklist.unknown_specimen("moves[{at}].with") }
    if move.specimens.any(barcode => moving.has(barcode)) {
      overlap = error.new(422, "A specimen can be in only one move.", code: "moves_overlap")
      fail error.with_field(overlap, "moves[{at}].specimens")
    }

    moving.extend(move.barcodes())
  }

  if moves.find_where(move => moving.has(move.anchor)) is some(at) {
    moved = error.new(422, "A specimen can't both move and be joined.", code: "moves_overlap")
    fail error.with_field(moved, "moves[{at}].with")
  }
}

// Returns the species of the anchors, once each and in the order that they were sent.
pub fn targets(state: State, moves: [Move]) -> List<Int> {
  Set.of(moves.map(move => state.specimen(move.anchor).species)).keys()
}

// Returns the specimens that each of `targets` would have after these moves.
pub fn groups_after(state: State, moves: [Move]) -> List<List<Text>> {
  var moving = Set<Text>(), arrivals = Map<Int, Set<Text>>()
  for move in moves {
    moving.extend(move.barcodes())
    arrivals.get_or_insert(state.specimen(move.anchor).species, Set()).extend(move.barcodes())
  }

  targets(state, moves).map(id => {
    state.members(id).filter(barcode => not moving.has(barcode)) + arrivals[id].keys()
  })
}

// Records that these moves were made, even those whose specimens were already in place.
pub fn note_made(edit state: State, moves: [Move], by: Drawing) {
  for move in moves {
    for barcode in move.listed() { state.last_listed.put(barcode, by) }
    for barcode in move.barcodes() { state.last_moved.put(barcode, by) }
  }
}

// Returns the species that these moves would change against a regrouping that was applied after
// revision `seen`, each with the latest such regrouping.
pub fn clashes(state: State, moves: [Move], seen: Int) -> Map<Int, Drawing> {
  var found = Map<Int, Drawing>()
  for move in moves {
    target = state.specimen(move.anchor).species
    against_gain = later(state.accepted_species(target).grouped, state.last_moved.get(move.anchor))
    for barcode in move.barcodes() {
      source = state.specimen(barcode).species
      if source == target { continue }
      against_loss = later(state.accepted_species(source).grouped, state.last_listed.get(barcode))
      note_clash(edit found, source, against_loss, seen)
      note_clash(edit found, target, against_gain, seen)
    }
  }

  found
}

fn note_clash(edit found: Map<Int, Drawing>, id: Int, mark: Drawing?, seen: Int) {
  if later(found.get(id), mark) is some(latest) and latest.revision > seen { found[id] = latest }
}

// A rival may be accepted long after it was sent, so the ids of regroupings don't give their order.
fn later(one: Drawing?, other: Drawing?) -> Drawing? {
  (some(first), some(second)) = (one, other) else return one else other
  if first.revision >= second.revision { first } else { second }
}
