// The terms that the claims about moves are written in. None of this runs.
part of moves

// The move has this specimen, which isn't with its anchor yet.
spec fn crosses(state: State, move: Move, barcode: Text) -> Bool {
  move.takes(barcode) and not state.are_together(barcode, move.anchor)
}

// Species `id` would lose a specimen or gain one.
pub spec fn would_change(state: State, moves: [Move], id: Int) -> Bool {
  any move in moves {
    any barcode: Text {
      crosses(state, move, barcode) and (state.holds(id, barcode) or state.holds(id, move.anchor))
    }
  }
}

// Since revision `seen`, groups drew species `id`, or a move listed a specimen that it would lose,
// or moved the anchor by which it would gain one.
pub spec fn would_clash(state: State, moves: [Move], id: Int, seen: Int) -> Bool {
  any move in moves {
    any barcode: Text { clashes_over(state, move, barcode, id, seen) }
  }
}

spec fn clashes_over(state: State, move: Move, barcode: Text, id: Int, seen: Int) -> Bool {
  is_grouped = is_after(state.species.row(id)?.grouped, seen)
  crosses(state, move, barcode)
    and ((state.holds(id, barcode)
        and (is_grouped or is_after(state.last_listed.row(barcode), seen)))
      or (state.holds(id, move.anchor)
        and (is_grouped or is_after(state.last_moved.row(move.anchor), seen))))
}

// The moves would put this specimen in species `id`, or leave it there.
spec fn ends_in(state: State, moves: [Move], barcode: Text, id: Int) -> Bool {
  arrives(state, moves, barcode, id) or (state.holds(id, barcode) and not takes(moves, barcode))
}

spec fn arrives(state: State, moves: [Move], barcode: Text, id: Int) -> Bool {
  any move in moves { move.takes(barcode) and state.holds(id, move.anchor) }
}

// `ids` are the species of the anchors, and `groups` are what the moves would make of those.
pub spec fn come_of(state: State, moves: [Move], ids: [Int], groups: [List<Text>]) -> Bool {
  are_targets(state, moves, ids) and groups.size == ids.size and every at, group in groups {
    every barcode: Text {
      group.has(barcode) == ends_in(state, moves, barcode, ids[at])
    }
  }
}

pub spec fn are_within(moves: [Move], groups: [List<Text>]) -> Bool {
  every barcode: Text {
    if takes(moves, barcode) or anchors(moves, barcode) { lists(groups, barcode) }
  }
}

spec fn are_targets(state: State, moves: [Move], ids: [Int]) -> Bool {
  ids.all_distinct(id => id)
    and (every move in moves {
      any id in ids { state.holds(id, move.anchor) }
    })
    and every id in ids {
      any move in moves { state.holds(id, move.anchor) }
    }
}

// Each move's specimens are with its anchor. All others are together just if they were before.
pub spec fn is_refiled(before: State, after: State, moves: [Move]) -> Bool {
  (every move in moves {
    every barcode: Text {
      if move.takes(barcode) { after.are_together(barcode, move.anchor) }
    }
  })
    and every one: Text {
      every other: Text {
        if not takes(moves, one) and not takes(moves, other) {
          after.are_together(one, other) == before.are_together(one, other)
        }
      }
    }
}

// Just the specimens that the moves list are marked as listed by `by`, and likewise as moved.
pub spec fn is_noted(before: State, after: State, moves: [Move], by: Drawing) -> Bool {
  every barcode: Text {
    is_listed = takes(moves, barcode) or anchors(moves, barcode)
    after.last_listed.row(barcode)
        == (if is_listed { some(by) } else { before.last_listed.row(barcode) })
      and after.last_moved.row(barcode)
        == (if takes(moves, barcode) { some(by) } else { before.last_moved.row(barcode) })
  }
}

// Only a specimen that's moved can have a different mark from groups, and then it's its anchor's.
pub spec fn keeps_groupings(before: State, after: State, moves: [Move]) -> Bool {
  every barcode: Text {
    takes(moves, barcode) or after.grouping_of(barcode) == before.grouping_of(barcode)
  }
}

pub proof fn groups_change_the_same(state: State, moves: [Move], ids: [Int], groups: [List<Text>]) {
  require are_independent(moves), come_of(state, moves, ids, groups)
  claim every id: Int {
    regroup.would_end(state, groups, id) == would_change(state, moves, id)
  }
}

pub proof fn regrouping_refiles(
  before: State,
  after: State,
  moves: [Move],
  ids: [Int],
  groups: [List<Text>],
) {
  require are_independent(moves), come_of(before, moves, ids, groups)
  require regroup.is_regrouped(before, after, groups)
  claim is_refiled(before, after, moves)
}

pub proof fn groups_are_apart(state: State, moves: [Move], ids: [Int], groups: [List<Text>]) {
  require are_independent(moves), come_of(state, moves, ids, groups)
  require every group in groups { group.all_distinct(barcode => barcode) }
  claim are_apart(groups) and are_within(moves, groups)
}

// Moves that clash nowhere leave each specimen that an unseen move listed with the others.
pub proof fn refiling_spares_unseen(before: State, after: State, moves: [Move], seen: Int) {
  require are_independent(moves), is_refiled(before, after, moves)
  require every id: Int { not would_clash(before, moves, id, seen) }
  claim after.spares_unseen_moves(before, seen)
}
