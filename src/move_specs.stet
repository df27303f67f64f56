// The terms that the claims about moves are written in. None of this runs.
part of moves

// The move has this specimen, which isn't with its anchor yet.
spec fn crosses(state: State, move: Move, barcode: Text) -> Bool {
  move.takes(barcode) and not state.are_together(barcode, move.anchor)
}

// Species `id` would lose a specimen or gain one.
pub spec fn would_change(state: State, moves: [Move], id: Int) -> Bool {
  any move in moves {
    any barcode: Text {
      crosses(state, move, barcode) and (state.holds(id, barcode) or state.holds(id, move.anchor))
    }
  }
}

// Since revision `seen`, groups drew species `id`, or a move listed a specimen that it would lose,
// or moved the anchor by which it would gain one.
pub spec fn would_clash(state: State, moves: [Move], id: Int, seen: Int) -> Bool {
  any move in moves {
    any barcode: Text { clashes_over(state, move, barcode, id, seen) }
  }
}

spec fn clashes_over(state: State, move: Move, barcode: Text, id: Int, seen: Int) -> Bool {
  is_grouped = is_after(state.species.row(id)?.grouped, seen)
  crosses(state, move, barcode)
    and ((state.holds(id, barcode)
        and (is_grouped or is_after(state.last_listed.row(barcode), seen)))
      or (state.holds(id, move.anchor)
        and (is_grouped or is_after(state.last_moved.row(move.anchor), seen))))
}

// The moves would put this specimen in species `id`, or leave it there.
spec fn ends_in(state: State, moves: [Move], barcode: Text, id: Int) -> Bool {
  arrives(state, moves, barcode, id) or (state.holds(id, barcode) and not takes(moves, barcode))
}

spec fn arrives(state: State, moves: [Move], barcode: Text, id: Int) -> Bool {
  any move in moves { move.takes(barcode) and state.holds(id, move.anchor) }
}

// `ids` are the species of the anchors, and `groups` are what the moves would make of those.
pub spec fn come_of(state: State, moves: [Move], ids: [Int], groups: [List<Text>]) -> Bool {
  are_targets(state, moves, ids) and groups.size == ids.size and every at, group in groups {
    every barcode: Text {
      group.has(barcode) == ends_in(state, moves, barcode, ids[at])
    }
  }
}

pub spec fn are_within(moves: [Move], groups: [List<Text>]) -> Bool {
  every barcode: Text {
    if takes(moves, barcode) or anchors(moves, barcode) { lists(groups, barcode) }
  }
}

spec fn are_targets(state: State, moves: [Move], ids: [Int]) -> Bool {
  ids.all_distinct(id => id)
    and (every move in moves {
      any id in ids { state.holds(id, move.anchor) }
    })
    and every id in ids {
      any move in moves { state.holds(id, move.anchor) }
    }
}

// Each move's specimens are with its anchor. All others are together just if they were before.
pub spec fn is_refiled(before: State, after: State, moves: [Move]) -> Bool {
  (every move in moves {
    every barcode: Text {
      if move.takes(barcode) { after.are_together(barcode, move.anchor) }
    }
  })
    and every one: Text {
      every other: Text {
        if not takes(moves, one) and not takes(moves, other) {
          after.are_together(one, other) == before.are_together(one, other)
        }
      }
    }
}

// Just the specimens that the moves list are marked as listed by `by`, and likewise as moved.
pub spec fn is_noted(before: State, after: State, moves: [Move], by: Drawing) -> Bool {
  every barcode: Text {
    is_listed = takes(moves, barcode) or anchors(moves, barcode)
    after.last_listed.row(barcode)
        == (if is_listed { some(by) } else { before.last_listed.row(barcode) })
      and after.last_moved.row(barcode)
        == (if takes(moves, barcode) { some(by) } else { before.last_moved.row(barcode) })
  }
}

// Regrouping `by` has made these moves, and set their marks.
pub spec fn are_made(before: State, after: State, moves: [Move], by: Int) -> Bool {
  is_refiled(before, after, moves) and protects_moves(before, after, moves, by)
}

// The species of each anchor is marked as drawn. Only a specimen that moves can have a new mark
// from groups, and a species has just the disputes that its specimens brought.
spec fn protects_moves(before: State, after: State, moves: [Move], by: Int) -> Bool {
  drawn = Drawing { regrouping: by, revision: after.revision }
  is_noted(before, after, moves, drawn)
    and (every move in moves { after.drawing_of(move.anchor) == some(drawn) })
    and (every barcode: Text {
      takes(moves, barcode) or after.grouping_of(barcode) == before.grouping_of(barcode)
    })
    and every barcode: Text { has_brought_disputes(before, after, barcode) }
}

spec fn has_brought_disputes(before: State, after: State, barcode: Text) -> Bool {
  every dispute: Int {
    after.is_under(barcode, dispute)
      == (after.has_waiting_rival(dispute) and any other: Text {
        after.are_together(barcode, other) and before.is_under(other, dispute)
      })
  }
}

pub proof fn groups_change_the_same(state: State, moves: [Move], ids: [Int], groups: [List<Text>]) {
  require are_independent(moves), come_of(state, moves, ids, groups)
  claim every id: Int {
    regroup.would_end(state, groups, id) == would_change(state, moves, id)
  }
}

pub proof fn regrouping_refiles(
  before: State,
  after: State,
  moves: [Move],
  ids: [Int],
  groups: [List<Text>],
) {
  require are_independent(moves), come_of(before, moves, ids, groups)
  require regroup.is_regrouped(before, after, groups)
  claim is_refiled(before, after, moves)
}

pub proof fn groups_are_apart(state: State, moves: [Move], ids: [Int], groups: [List<Text>]) {
  require are_independent(moves), come_of(state, moves, ids, groups)
  require every group in groups { group.all_distinct(barcode => barcode) }
  claim are_apart(groups) and are_within(moves, groups)
}

// Moves that clash nowhere leave each specimen that an unseen move listed with the others.
pub proof fn refiling_spares_unseen(before: State, after: State, moves: [Move], seen: Int) {
  require are_independent(moves), is_refiled(before, after, moves)
  require every id: Int { not would_clash(before, moves, id, seen) }
  claim after.spares_unseen_moves(before, seen)
}

pub proof fn regrouping_marks(
  before: State,
  after: State,
  moves: [Move],
  ids: [Int],
  groups: [List<Text>],
  by: Int,
) {
  require are_independent(moves),
    come_of(before, moves, ids, groups),
    before.places_every_specimen()
  require regroup.is_regrouped(before, after, groups),
    regroup.protects_groups(before, after, groups, :kept_from(ids), by)
  require is_noted(before, after, moves, Drawing { regrouping: by, revision: after.revision })
  claim protects_moves(before, after, moves, by)

  prove every group in groups {
    every barcode in group {
      every other: Text { after.are_together(barcode, other) == group.has(other) }
    }
  }

  prove every barcode: Text {
    if lists(groups, barcode) { has_brought_disputes(before, after, barcode) }
  }

  prove every barcode: Text {
    every other: Text {
      if not lists(groups, barcode) and after.are_together(barcode, other) {
        not lists(groups, other) and before.are_together(barcode, other)
      }
    }
  }

  prove every barcode: Text {
    if not lists(groups, barcode) { has_brought_disputes(before, after, barcode) }
  }
}

// Rule 11 of NOTES.md. If the `first` moves are merged, and neither request moves a specimen that
// the other lists, the `second` can still be merged if it could before.
pub proof fn independent_moves_merge(
  before: State,
  after: State,
  first: [Move],
  second: [Move],
  by: Int,
  first_seen: Int,
  seen: Int,
) {
  require are_independent(first), are_independent(second), are_unrelated(first, second)
  require before.places_every_specimen(), after.places_every_specimen()
  require before.has_specimens_of(first), before.has_specimens_of(second)
  require would_merge(before, first, first_seen), would_merge(before, second, seen)
  require are_made(before, after, first, by)
  claim would_merge(after, second, seen)

  is_free_if_it_would_merge(before, first, first_seen)
  is_free_if_it_would_merge(after, second, seen)
  prove every barcode: Text {
    every dispute: Int {
      if after.is_under(barcode, dispute) { before.is_under(barcode, dispute) }
    }
  }
}

proof fn is_free_if_it_would_merge(state: State, moves: [Move], seen: Int) {
  require state.places_every_specimen(), state.has_specimens_of(moves)
  claim would_merge(state, moves, seen) == every move in moves {
    every barcode: Text {
      if crosses(state, move, barcode) { is_free(state, barcode, move.anchor, seen) }
    }
  }
}

spec fn is_free(state: State, barcode: Text, anchor: Text, seen: Int) -> Bool {
  not is_after(state.grouping_of(barcode), seen)
    and not is_after(state.grouping_of(anchor), seen)
    and not is_after(state.last_listed.row(barcode), seen)
    and not is_after(state.last_moved.row(anchor), seen)
    and every dispute: Int {
      not state.is_under(barcode, dispute) and not state.is_under(anchor, dispute)
    }
}

// And the grouping is the same whichever comes first.
pub proof fn independent_moves_commute(
  start: State,
  one: [Move],
  other: [Move],
  after_one: State,
  after_other: State,
  one_way: State,
  other_way: State,
) {
  require are_independent(one), are_independent(other), are_unrelated(one, other)
  require is_refiled(start, after_one, one), is_refiled(after_one, one_way, other)
  require is_refiled(start, after_other, other), is_refiled(after_other, other_way, one)
  claim every a: Text {
    every b: Text { one_way.are_together(a, b) == other_way.are_together(a, b) }
  }
}

spec fn are_unrelated(one: [Move], other: [Move]) -> Bool {
  every barcode: Text {
    (if takes(one, barcode) { not takes(other, barcode) and not anchors(other, barcode) })
      and if takes(other, barcode) { not anchors(one, barcode) }
  }
}

// A botanist who has seen revision `seen` may make these moves.
pub spec fn would_merge(state: State, moves: [Move], seen: Int) -> Bool {
  every id: Int {
    if would_change(state, moves, id) and state.species.row(id) is some(species) {
      not would_clash(state, moves, id, seen) and not state.awaits_curator(species)
    }
  }
}
