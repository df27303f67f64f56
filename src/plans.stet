// What a regrouping would do to the checklist as it is now, and what stands in its way.
part of opinions

// `groups` are the whole species that a regrouping would draw. However it was sent, it's applied
// by drawing those, but its `origin` decides which marks it clashes with and which it leaves.
pub data Plan { groups: List<List<Text>>, origin: Origin }
pub type Origin = groups | moves([Move])

pub fn plan_for(state: State, regrouping: Regrouping) -> Plan {
  from regrouping
  claim result.origin == origin_of(regrouping)
  claim if regrouping.moves.is_empty() { result.groups == with_newcomers(state, regrouping) }
  claim if regrouping.moves.is_empty() and are_apart(regrouping.groups) {
    adds_only_newcomers(state, regrouping.groups, result.groups, regrouping.base)
  }

  claim if regrouping.is_consistent() { are_apart(result.groups) }
  claim if are_independent(regrouping.moves) { is_faithful(state, result) }

  if regrouping.moves.is_empty() {
    Plan { groups: with_newcomers(state, regrouping), origin: :groups }
  } else {
    Plan { groups: moves.groups_after(state, regrouping.moves), origin: :moves(regrouping.moves) }
  }
}

// An accepted species that a plan may not change. `drawn_by` is the latest regrouping that the plan
// clashes with there, or else the one that drew it.
pub data Conflict { id: Int, name: Text?, drawn_by: Int? }
pub Conflict is Json { writes_null = true }

// Returns the species that a plan would end, and that its sender may not change, having seen the
// checklist up to revision `seen`.
pub fn conflicts(state: State, plan: Plan, seen: Int, by_curator: Bool) -> List<Conflict> {
  claim if are_apart(plan.groups) {
    every id: Int {
      result.any(conflict => conflict.id == id) == is_contested(state, plan, id, seen, by_curator)
    }
  }

  claim if are_apart(plan.groups) {
    result.is_empty() == is_compatible(state, plan, seen, by_curator)
  }

  claim if is_faithful(state, plan) {
    every id in regroup.species_ended_by(state, plan.groups) {
      result.any(conflict => conflict.id == id)
        or not is_protected(state, id, plan.origin, seen, by_curator)
    }
  }

  ending = regroup.species_ended_by(state, plan.groups)
  match plan.origin {
    :groups => conflicts_among(state, ending, seen, by_curator, (_, species) => species.drawn)
    :moves(requested) => {
      clashes = moves.clashes(state, requested, seen)
      conflicts_among(state, ending, seen, by_curator, (id, _) => clashes.get(id))
    }
  }
}

// `mark_on` gives the mark that protects a species against the plan.
fn conflicts_among(
  state: State,
  ids: [Int],
  seen: Int,
  by_curator: Bool,
  mark_on: fn(Int, Species) -> Drawing?,
) -> List<Conflict> {
  ids.filter_map(id => {
    species = state.accepted_species(id)
    mark = mark_on(id, species)
    if state.may_change(species, mark, seen, by_curator) { return none }
    Conflict { id, name: species.name, drawn_by: (mark else species.drawn)?.regrouping }
  })
}
