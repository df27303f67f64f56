// The terms that the claims about submitting and settling are written in. None of this runs.
part of opinions

// Both hold of whatever a route submits or accepts.
spec fn is_well_formed(state: State, regrouping: Regrouping) -> Bool {
  regrouping.is_consistent() and state.places_every_specimen()
}

// A stored regrouping has either groups or moves, and the other list is empty.
spec fn origin_of(regrouping: Regrouping) -> Origin {
  if regrouping.moves.is_empty() { :groups } else { :moves(regrouping.moves) }
}

// If the plan comes of moves, its groups are what those would make of their anchors' species.
spec fn is_faithful(state: State, plan: Plan) -> Bool {
  if plan.origin is :moves(requested) {
    are_apart(plan.groups)
      and moves.are_within(requested, plan.groups)
      and (if moves.targets(state, requested) returns ids {
        moves.come_of(state, requested, ids, plan.groups)
      })
      and every id: Int {
        regroup.would_end(state, plan.groups, id) == moves.would_change(state, requested, id)
      }
  }
}

// No specimen is in two of its groups, and they have every specimen that its moves list.
spec fn is_drawable(plan: Plan) -> Bool {
  are_apart(plan.groups)
    and if plan.origin is :moves(requested) { moves.are_within(requested, plan.groups) }
}

spec fn is_compatible(state: State, plan: Plan, seen: Int, by_curator: Bool) -> Bool {
  every id: Int { not is_contested(state, plan, id, seen, by_curator) }
}

spec fn is_contested(state: State, plan: Plan, id: Int, seen: Int, by_curator: Bool) -> Bool {
  state.species.row(id) is some(species)
    and regroup.would_end(state, plan.groups, id)
    and ((state.awaits_curator(species) and not by_curator) or match plan.origin {
      :groups => is_after(species.drawn, seen)
      :moves(requested) => moves.would_clash(state, requested, id, seen)
    })
}

// The species that were contested now have this dispute, and no species has changed in any other
// way.
spec fn disputes_contested(
  before: State,
  after: State,
  plan: Plan,
  seen: Int,
  by_curator: Bool,
  dispute: Int,
) -> Bool {
  every id: Int {
    if is_contested(before, plan, id, seen, by_curator) {
      gains_dispute(before, after, id, dispute)
    } else {
      after.species.row(id) == before.species.row(id)
    }
  }
}

// Species `id` has this dispute and those of its own that last, and is otherwise as it was.
spec fn gains_dispute(before: State, after: State, id: Int, raised: Int) -> Bool {
  before.species.row(id) is some(was)
    and after.species.row(id) is some(now)
    and now.name == was.name
    and now.drawn == was.drawn
    and now.grouped == was.grouped
    and every dispute: Int {
      now.disputes.has(dispute)
        == (dispute == raised or (was.disputes.has(dispute) and after.has_waiting_rival(dispute)))
    }
}

// Of the disputes that belong to one rival, just rival `id`'s has ended, wherever it had spread to.
spec fn ends_dispute(before: State, after: State, id: Int) -> Bool {
  every dispute: Int {
    if dispute != unattributed_dispute {
      after.has_waiting_rival(dispute) == (before.has_waiting_rival(dispute) and dispute != id)
    }
  }
}

// No specimen leaves or joins a species that was drawn after revision `seen`, or for moves, that
// was drawn by groups since then. Unless it's by the curator, the same goes for one that is
// disputed.
spec fn spares_protected(
  before: State,
  after: State,
  origin: Origin,
  seen: Int,
  by_curator: Bool,
) -> Bool {
  every id: Int {
    if is_protected(before, id, origin, seen, by_curator) { after.keeps_whole(id, before) }
  }
}

spec fn is_protected(state: State, id: Int, origin: Origin, seen: Int, by_curator: Bool) -> Bool {
  state.species.row(id) is some(species)
    and (is_after(if origin is :groups { species.drawn } else { species.grouped }, seen)
      or (state.awaits_curator(species) and not by_curator))
}

// The plan's groups have their marks and disputes. Just the specimens that its moves list, if it
// has any, get marks of their own.
spec fn protects_work(before: State, after: State, plan: Plan, by: Int) -> Bool {
  mark = Drawing { regrouping: by, revision: after.revision }
  match plan.origin {
    :groups => regroup.protects_groups(before, after, plan.groups, :fresh, by)
      and moves.is_noted(before, after, [], mark)
    :moves(requested) => (if moves.targets(before, requested) returns targets {
      regroup.protects_groups(before, after, plan.groups, :kept_from(targets), by)
    }) and moves.is_noted(before, after, requested, mark)
  }
}

proof fn unseen_moves_stand(before: State, after: State, plan: Plan, seen: Int, by_curator: Bool) {
  require before.is_valid(),
    is_faithful(before, plan),
    is_compatible(before, plan, seen, by_curator)
  require match plan.origin {
    :groups => spares_protected(before, after, :groups, seen, by_curator)
    :moves(requested) => are_independent(requested) and moves.is_refiled(before, after, requested)
  }

  claim after.spares_unseen_moves(before, seen)

  if plan.origin is :moves(requested) {
    moves.refiling_spares_unseen(before, after, requested, seen)
  }
}
