// Regroupings that are sent as moves, each of which has some specimens join another's species.
part move_specs

import error
import ./checklist
import ./regroup
import ./state { anchors, are_apart, are_independent, Drawing, is_after, lists, Move, State, takes }

// Fails unless every barcode is known, no specimen is in two moves, and no anchor is moved.
pub fn check_barcodes(state: State, moves: [Move]) {
  claim succeeds == (state.has_specimens_of(moves) and are_independent(moves))

  var moving = Set<Text>()
  for at, move in moves {
    invariant every barcode: Text { moving.has(barcode) == takes(moves[..at], barcode) }
    invariant state.has_specimens_of(moves[..at])
    invariant every second in 0..at {
      every first in 0..second {
        every barcode: Text {
          not moves[second].takes(barcode) or not moves[first].takes(barcode)
        }
      }
    }

    if move.specimens.find_where(barcode => not state.specimens.has(barcode)) is some(unknown) {
      fail checklist.unknown_specimen("moves[{at}].specimens[{unknown}]")
    }

    if not state.specimens.has(move.anchor) { fail checklist.unknown_specimen("moves[{at}].with") }
    if move.specimens.any(barcode => moving.has(barcode)) {
      overlap = error.new(422, "A specimen can be in only one move.", code: "moves_overlap")
      fail error.with_field(overlap, "moves[{at}].specimens")
    }

    moving.extend(move.barcodes())
  }

  if moves.find_where(move => moving.has(move.anchor)) is some(at) {
    moved = error.new(422, "A specimen can't both move and be joined.", code: "moves_overlap")
    fail error.with_field(moved, "moves[{at}].with")
  }
}

// Returns the species of the anchors, once each and in the order that they were sent.
pub fn targets(state: State, moves: [Move]) -> List<Int> {
  claim are_targets(state, moves, result)

  Set.of(moves.map(move => state.specimen(move.anchor).species)).keys()
}

// Returns the specimens that each of `targets` would have after these moves.
pub fn groups_after(state: State, moves: [Move]) -> List<List<Text>> {
  claim come_of(state, moves, targets(state, moves), result)
  claim if are_independent(moves) { are_apart(result) and are_within(moves, result) }
  claim if are_independent(moves) {
    every id: Int {
      regroup.would_end(state, result, id) == would_change(state, moves, id)
    }
  }

  var moving = Set<Text>(), arrivals = Map<Int, Set<Text>>()
  for at, move in moves {
    invariant every barcode: Text { moving.has(barcode) == takes(moves[..at], barcode) }
    invariant every id: Int {
      every barcode: Text {
        (arrivals.get(id) is some(joining) and joining.has(barcode))
          == arrives(state, moves[..at], barcode, id)
      }
    }

    moving.extend(move.barcodes())
    arrivals.get_or_insert(state.specimen(move.anchor).species, Set()).extend(move.barcodes())
  }

  ids = targets(state, moves)
  groups = ids.map(id => refilled(state, id, moving, arrivals[id]))
  prove every barcode: Text { moving.has(barcode) == takes(moves, barcode) }
  prove every id in ids {
    arrivals.get(id) is some(joining)
      and every barcode: Text { joining.has(barcode) == arrives(state, moves, barcode, id) }
  }

  prove come_of(state, moves, ids, groups)
  proof if are_independent(moves) { groups_change_the_same(state, moves, ids, groups) }
  prove every group in groups { group.all_distinct(barcode => barcode) }
  proof if are_independent(moves) { groups_are_apart(state, moves, ids, groups) }
  groups
}

// Returns the specimens of species `id`, without `leaving` but with `joining`.
fn refilled(state: State, id: Int, leaving: Set<Text>, joining: Set<Text>) -> List<Text> {
  claim result.all_distinct(barcode => barcode)
  claim every barcode: Text {
    result.has(barcode)
      == (joining.has(barcode) or (state.holds(id, barcode) and not leaving.has(barcode)))
  }

  Set.of(state.members(id).filter(barcode => not leaving.has(barcode))).union(joining).keys()
}

// Records that these moves were made, even those whose specimens were already in place.
pub fn note_made(edit state: State, moves: [Move], by: Drawing) {
  claim identical(state, State {
    ..old state,
    last_listed: state.last_listed,
    last_moved: state.last_moved,
  })

  claim is_noted(old state, state, moves, by)

  for move in moves {
    state.last_listed.put(move.anchor, by)
    barcodes = move.barcodes()
    spec was = state
    for done, barcode in barcodes {
      invariant every other: Text {
        state.last_listed.row(other)
            == (if barcodes[..done].has(other) { some(by) } else { was.last_listed.row(other) })
          and state.last_moved.row(other)
            == (if barcodes[..done].has(other) { some(by) } else { was.last_moved.row(other) })
      }

      state.last_listed.put(barcode, by)
      state.last_moved.put(barcode, by)
    }
  }
}

// Returns the species that these moves would change against a regrouping that was applied after
// revision `seen`, each with the latest such regrouping.
pub fn clashes(state: State, moves: [Move], seen: Int) -> Map<Int, Drawing> {
  claim every id: Int { result.has(id) == would_clash(state, moves, id, seen) }
  claim every _, clash in result { clash.revision > seen }

  var found = Map<Int, Drawing>()
  for at, move in moves {
    invariant every id: Int { found.has(id) == would_clash(state, moves[..at], id, seen) }

    target = state.specimen(move.anchor).species
    against_gain = later(state.accepted_species(target).grouped, state.last_moved.get(move.anchor))
    barcodes = move.barcodes()
    for done, barcode in barcodes {
      invariant every id: Int {
        found.has(id)
          == (would_clash(state, moves[..at], id, seen)
            or any earlier in barcodes[..done] { clashes_over(state, move, earlier, id, seen) })
      }

      source = state.specimen(barcode).species
      if source == target { continue }
      against_loss = later(state.accepted_species(source).grouped, state.last_listed.get(barcode))
      note_clash(edit found, source, against_loss, seen)
      note_clash(edit found, target, against_gain, seen)
    }
  }

  found
}

fn note_clash(edit found: Map<Int, Drawing>, id: Int, mark: Drawing?, seen: Int) {
  if later(found.get(id), mark) is some(latest) and latest.revision > seen { found[id] = latest }
}

// A rival may be accepted long after it was sent, so the ids of regroupings don't give their order.
fn later(one: Drawing?, other: Drawing?) -> Drawing? {
  (some(first), some(second)) = (one, other) else return one else other
  if first.revision >= second.revision { first } else { second }
}
