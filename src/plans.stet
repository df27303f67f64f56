// What a regrouping would do to the checklist as it is now, and what stands in its way.
part of opinions

// Returns the whole species that a regrouping would draw, if it were applied now.
pub fn groups_for(state: State, regrouping: Regrouping) -> List<List<Text>> {
  claim if regrouping.moves.is_empty() { result == with_newcomers(state, regrouping) }
  claim if regrouping.moves.is_empty() and are_apart(regrouping.groups) {
    adds_only_newcomers(state, regrouping.groups, result, regrouping.base)
  }

  claim if regrouping.is_consistent() { are_apart(result) }
  claim if are_independent(regrouping.moves) { stand_for(state, result, regrouping.moves) }

  if regrouping.moves.is_empty() {
    with_newcomers(state, regrouping)
  } else {
    moves.groups_after(state, regrouping.moves)
  }
}

// Returns the species that `groups` would end, and that their sender may not change. `sent` is the
// moves that they came of, if any.
pub fn conflicts(
  state: State,
  groups: [List<Text>],
  sent: [Move],
  seen: Int,
  by_curator: Bool,
) -> List<Int> {
  claim if are_apart(groups) {
    every id: Int {
      result.has(id) == is_contested(state, groups, sent, id, seen, by_curator)
    }
  }

  claim if stand_for(state, groups, sent) {
    every id in regroup.species_ended_by(state, groups) {
      result.has(id) or not is_protected(state, id, sent, seen, by_curator)
    }
  }

  clashes = moves.clashes(state, sent, seen)
  regroup.species_ended_by(state, groups).filter(id => {
    species = state.accepted_species(id)
    mark = if sent.is_empty() { species.drawn } else { clashes.get(id) }
    not state.may_change(species, mark, seen, by_curator)
  })
}
