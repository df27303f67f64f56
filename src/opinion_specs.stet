// The terms that the claims about submitting and settling are written in. None of this runs.
part of opinions

// Both hold of whatever a route submits or accepts.
spec fn is_well_formed(state: State, regrouping: Regrouping) -> Bool {
  regrouping.is_consistent() and state.places_every_specimen()
}

// If there are any moves, these groups are what they would make of their anchors' species.
spec fn stand_for(state: State, groups: [List<Text>], sent: [Move]) -> Bool {
  sent.is_empty()
    or (are_apart(groups)
      and moves.are_within(sent, groups)
      and (if moves.targets(state, sent) returns ids { moves.come_of(state, sent, ids, groups) })
      and every id: Int {
        regroup.would_end(state, groups, id) == moves.would_change(state, sent, id)
      })
}

spec fn is_compatible(
  state: State,
  groups: [List<Text>],
  sent: [Move],
  seen: Int,
  by_curator: Bool,
) -> Bool {
  every id: Int { not is_contested(state, groups, sent, id, seen, by_curator) }
}

spec fn is_contested(
  state: State,
  groups: [List<Text>],
  sent: [Move],
  id: Int,
  seen: Int,
  by_curator: Bool,
) -> Bool {
  state.species.row(id) is some(species)
    and regroup.would_end(state, groups, id)
    and ((if sent.is_empty() {
      is_after(species.drawn, seen)
    } else {
      moves.would_clash(state, sent, id, seen)
    }) or (state.awaits_curator(species) and not by_curator))
}

// The species that were contested now have this dispute, and no species has changed in any other
// way.
spec fn disputes_contested(
  before: State,
  after: State,
  groups: [List<Text>],
  sent: [Move],
  seen: Int,
  by_curator: Bool,
  dispute: Int,
) -> Bool {
  every id: Int {
    if is_contested(before, groups, sent, id, seen, by_curator) {
      gains_dispute(before, after, id, dispute)
    } else {
      after.species.row(id) == before.species.row(id)
    }
  }
}

// Species `id` has this dispute and those of its own that last, and is otherwise as it was.
spec fn gains_dispute(before: State, after: State, id: Int, raised: Int) -> Bool {
  before.species.row(id) is some(was)
    and after.species.row(id) is some(now)
    and now.name == was.name
    and now.drawn == was.drawn
    and now.grouped == was.grouped
    and every dispute: Int {
      now.disputes.has(dispute)
        == (dispute == raised or (was.disputes.has(dispute) and after.has_waiting_rival(dispute)))
    }
}

// Of the disputes that belong to one rival, just rival `id`'s has ended, wherever it had spread to.
spec fn ends_dispute(before: State, after: State, id: Int) -> Bool {
  every dispute: Int {
    if dispute != unattributed_dispute {
      after.has_waiting_rival(dispute) == (before.has_waiting_rival(dispute) and dispute != id)
    }
  }
}

// No specimen leaves or joins a species that was drawn after revision `seen`, or for moves, that
// was drawn by groups since then. Unless it's by the curator, the same goes for one that is
// disputed.
spec fn spares_protected(
  before: State,
  after: State,
  sent: [Move],
  seen: Int,
  by_curator: Bool,
) -> Bool {
  every id: Int {
    if is_protected(before, id, sent, seen, by_curator) { after.keeps_whole(id, before) }
  }
}

spec fn is_protected(state: State, id: Int, sent: [Move], seen: Int, by_curator: Bool) -> Bool {
  state.species.row(id) is some(species)
    and (is_after(species.mark_against(sent), seen)
      or (state.awaits_curator(species) and not by_curator))
}

// The groups have their marks, and so do the specimens of the moves that they came of.
spec fn protects_work(
  before: State,
  after: State,
  groups: [List<Text>],
  sent: [Move],
  by: Int,
) -> Bool {
  (if moves.targets(before, sent) returns targets {
    regroup.protects_groups(before, after, groups, targets, by)
  }) and moves.is_noted(before, after, sent, Drawing { regrouping: by, revision: after.revision })
}

proof fn unseen_moves_stand(
  before: State,
  after: State,
  groups: [List<Text>],
  sent: [Move],
  seen: Int,
  by_curator: Bool,
) {
  require before.is_valid(), are_independent(sent), stand_for(before, groups, sent)
  require is_compatible(before, groups, sent, seen, by_curator)
  require if sent.is_empty() {
    spares_protected(before, after, sent, seen, by_curator)
  } else {
    moves.is_refiled(before, after, sent)
  }

  claim after.spares_unseen_moves(before, seen)

  if not sent.is_empty() { moves.refiling_spares_unseen(before, after, sent, seen) }
}
