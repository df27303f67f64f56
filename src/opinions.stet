// Botanists' regroupings, from the request to the checklist.
part group_requests, newcomers, opinion_specs, plans

import error
import json { Json }
import ./checklist
import ./moves
import ./regroup
import ./state {
  are_apart, are_independent, Barcode, Decision, Drawing, is_after, lists, max_regrouped,
  max_species_size, Move, Regrouping, Species, SpeciesSummary, State, stays_named,
  unattributed_dispute,
}

// Merges a regrouping into the checklist, or keeps it as a rival opinion. Returns its id.
pub fn submit(edit state: State, take regrouping: Regrouping, by_curator: Bool) -> Int {
  claim if are_independent((old regrouping).moves) {
    spares_protected(old state, state, origin_of(old regrouping), (old regrouping).base, by_curator)
  }

  claim if succeeds and state.regroupings.row(result)?.status != some(:merged) {
    state.regroupings.row(result) is some(kept)
      and kept.status is :rival
      and kept.groups == (old regrouping).groups
      and kept.moves == (old regrouping).moves
      and kept.dispute == result
      and identical(state.specimens, old state.specimens)
  }

  claim if succeeds {
    (old state).regroupings.row(result) is none
      and state.regroupings.differs_only_at(old state.regroupings, result)
      and state.regroupings.row(result) is some(kept)
      and kept == Regrouping {
        ..old regrouping,
        status: kept.status,
        outcome: kept.outcome,
        dispute: result,
        merged_revision: kept.merged_revision,
      }
      and if kept.status is :merged { kept.merged_revision == some(state.revision) }
  }

  // It's merged just if nothing contradicts it, and the species are then as it asked.
  claim if succeeds and is_well_formed(old state, old regrouping) {
    plan = plan_for(old state, old regrouping)
    is_merged = state.regroupings.row(result)?.status == some(:merged)
    is_merged == is_compatible(old state, plan, (old regrouping).base, by_curator)
      and if is_merged { regroup.is_regrouped(old state, state, plan.groups) }
  }

  claim if succeeds and is_well_formed(old state, old regrouping) {
    plan = plan_for(old state, old regrouping)
    if state.regroupings.row(result)?.status == some(:merged) {
      protects_work(old state, state, plan, result)
    } else {
      disputes_contested(old state, state, plan, (old regrouping).base, by_curator, result)
    }
  }

  claim if succeeds
      and is_well_formed(old state, old regrouping)
      and not (old regrouping).moves.is_empty() {
    Regrouping { moves: requested, base, .. } = old regrouping
    is_merged = state.regroupings.row(result)?.status == some(:merged)
    (by_curator or is_merged == moves.would_merge(old state, requested, base))
      and if is_merged { moves.are_made(old state, state, requested, result) }
  }

  claim if succeeds and (old regrouping).is_consistent() and (old state).is_valid() {
    state.spares_unseen_moves(old state, (old regrouping).base)
  }

  // Not even a rival is kept if it would make a species that's too large.
  claim if succeeds {
    every group in plan_for(old state, old regrouping).groups { group.size <= max_species_size }
  }

  claim if plan_for(old state, old regrouping) returns plan {
    if 0 <= (old regrouping).base <= (old state).revision
        and is_well_formed(old state, old regrouping)
        and regroup.reach(old state, old regrouping) <= max_regrouped
        and regroup.fits(old state, plan.groups) {
      succeeds
    }
  }

  claim if succeeds and (old regrouping).is_consistent() and (old state).is_valid() {
    state.follows(old state)
  }

  // So a new rival doesn't bring back a dispute that had ended.
  claim if succeeds and (old state).has_past_protection() {
    every id: Int { not (old state).has_dispute(id, result) }
  }

  claim if succeeds and are_independent((old regrouping).moves) {
    state.overrules_nobody(old state, by_curator)
  }

  claim regroup.keeps_folders(old state, state)

  check_base(state, regrouping.base)
  regroup.check_reach(state, regrouping)
  id = state.regroupings.size() + 1
  regrouping.dispute = id
  plan = plan_for(state, regrouping)
  for group in plan.groups { checklist.check_species_size(group.size) }

  contested = conflicts(state, plan, regrouping.base, by_curator).map(conflict => conflict.id)
  spec is_valid = regrouping.is_consistent() and state.is_valid()
  if not contested.is_empty() {
    state.regroupings.insert(id, Regrouping { ..regrouping, status: :rival })
    proof stays_named(old state, state)
    prove state.regroupings.size() == id
    prove if (old state).is_valid() { state.has_past_protection() }
    prove if is_valid { state.is_valid() }
    raise_dispute(edit state, contested, id)
    prove if is_valid { state.is_valid() }
    prove if is_valid { state.keeps_protection_of(old state) }
    return id
  }

  outcome = apply(edit state, plan, by: id)
  prove if is_valid { state.is_valid() }
  spec applied = state
  spec planned = plan
  merged_revision = state.revision
  state.regroupings.insert(id, Regrouping {
    ..regrouping,
    status: :merged,
    outcome,
    merged_revision,
  })

  proof stays_named(applied, state)
  prove every dispute: Int {
    state.has_waiting_rival(dispute) == applied.has_waiting_rival(dispute)
  }

  proof if is_valid {
    unseen_moves_stand(old state, state, planned, (old regrouping).base, by_curator)
  }

  id
}

fn raise_dispute(edit state: State, ids: [Int], dispute: Int) {
  claim identical(state, State { ..old state, species: state.species })
  claim every id: Int {
    if ids.has(id) {
      gains_dispute(old state, state, id, dispute)
    } else {
      state.species.row(id) == (old state).species.row(id)
    }
  }

  claim if (old state).is_valid() and dispute <= state.regroupings.size() {
    state.follows(old state)
  }

  for id in ids {
    disputes = state.disputes_of([id]) + [dispute]
    state.species.put(id, Species { ..state.accepted_species(id), disputes })
  }

  proof stays_named(old state, state)
  prove every id: Int { state.leaves_alone(old state, id) }
}

// Carries out a plan, on behalf of regrouping `by`.
fn apply(edit state: State, plan: Plan, by: Int) -> List<SpeciesSummary> {
  claim state.keeps_specimens_of(old state) and regroup.keeps_folders(old state, state)
  claim if (old state).places_every_specimen() { state.places_every_specimen() }
  claim identical(state.names, old state.names)
    and identical(state.regroupings, old state.regroupings)
  claim regroup.spares_others(old state, state, regroup.species_ended_by(old state, plan.groups))
  claim if succeeds and are_apart(plan.groups) and (old state).places_every_specimen() {
    regroup.is_regrouped(old state, state, plan.groups)
      and protects_work(old state, state, plan, by)
  }

  claim if succeeds
      and plan.origin is :moves(requested)
      and are_independent(requested)
      and is_faithful(old state, plan)
      and (old state).places_every_specimen() {
    moves.are_made(old state, state, requested, by)
  }

  claim if succeeds and is_drawable(plan) and (old state).is_valid() { state.follows(old state) }

  claim if succeeds {
    every id: Int {
      if (old state).species.row(id) is not none and state.species.row(id) is none {
        state.former_species.row(id)?.ended_by == some(by)
      }
    }
  }

  claim if are_apart(plan.groups)
      and (old state).places_every_specimen()
      and regroup.fits(old state, plan.groups) {
    succeeds
  }

  outcome = match plan.origin {
    :groups => regroup.redraw(edit state, plan.groups, by)
    :moves(requested) => {
      targets = moves.targets(state, requested)
      drawn = regroup.redraw(edit state, plan.groups, by, :kept_from(targets))
      spec redrawn = state
      moves.note_made(edit state, requested, Drawing { regrouping: by, revision: state.revision })
      proof stays_named(redrawn, state)
      prove if is_drawable(plan) and (old state).is_valid() { state.has_drawn_listings() }
      prove every id: Int { state.leaves_alone(redrawn, id) }
      proof if are_independent(requested)
          and is_faithful(old state, plan)
          and (old state).places_every_specimen() {
        moves.regrouping_refiles(old state, state, requested, targets, plan.groups)
        moves.regrouping_marks(old state, state, requested, targets, plan.groups, by)
      }

      drawn
    }
  }

  outcome.map(species => state.summary(species))
}

// Applies a rival opinion, over whatever contradicts it that the curator has seen.
pub fn accept(edit state: State, id: Int, take decision: Decision) -> List<SpeciesSummary> {
  claim if (old state).regroupings.row(id) is some(rival) {
    if are_independent(rival.moves) {
      spares_protected(old state, state, origin_of(rival), (old decision).seen, by_curator: true)
    }
  } else {
    identical(state, old state)
  }

  claim if succeeds {
    (old state).regroupings.row(id) is some(rival)
      and rival.status is :rival
      and state.regroupings.row(id)?.status == some(:accepted)
      and if is_well_formed(old state, rival) {
        plan = plan_for(old state, rival)
        regroup.is_regrouped(old state, state, plan.groups)
          and protects_work(old state, state, plan, id)
      }
  }

  claim if (old state).regroupings.row(id) is some(rival) and rival.status is :rival {
    if plan_for(old state, rival) returns plan {
      if 0 <= (old decision).seen <= (old state).revision
          and is_well_formed(old state, rival)
          and regroup.reach(old state, rival) <= max_regrouped
          and regroup.fits(old state, plan.groups) {
        succeeds == is_compatible(old state, plan, (old decision).seen, by_curator: true)
      }
    }
  }

  claim if succeeds and (old state).regroupings.row(id) is some(rival) {
    if is_well_formed(old state, rival) and not rival.moves.is_empty() {
      moves.are_made(old state, state, rival.moves, id)
    }
  }

  claim if succeeds and (old state).is_valid() {
    state.follows(old state) and state.spares_unseen_moves(old state, (old decision).seen)
  }

  claim if succeeds and (old state).has_own_disputes() { ends_dispute(old state, state, id) }

  claim if succeeds and (old state).has_consistent_opinions() {
    state.overrules_nobody(old state, by_curator: true)
  }

  claim regroup.keeps_folders(old state, state)

  rival = open_rival(state, id)
  check_base(state, decision.seen)
  regroup.check_reach(state, rival)
  plan = plan_for(state, rival)
  if not conflicts(state, plan, decision.seen, by_curator: true).is_empty() {
    fail error.conflict("Its specimens have been regrouped since that base.", code: "out_of_date")
  }

  spec is_sound = is_well_formed(state, rival)
  outcome = apply(edit state, plan, by: id)
  prove if (old state).is_valid() { state.is_valid() }
  spec applied = state
  spec planned = plan
  state.regroupings.put(id, Regrouping { ..rival, status: :accepted, decision, outcome })
  proof stays_named(applied, state)
  prove every dispute: Int {
    if state.has_waiting_rival(dispute) { applied.has_waiting_rival(dispute) }
  }

  prove if is_sound { protects_work(old state, state, planned, id) }
  proof if (old state).is_valid() {
    unseen_moves_stand(old state, state, planned, (old decision).seen, true)
  }

  outcome
}

pub fn reject(edit state: State, id: Int, take decision: Decision) {
  claim identical(state, State { ..old state, regroupings: state.regroupings })
  claim if (old state).is_valid() { state.follows(old state) }
  claim if succeeds and (old state).has_own_disputes() { ends_dispute(old state, state, id) }

  rival = open_rival(state, id)
  state.regroupings.put(id, Regrouping { ..rival, status: :rejected, decision })
}

fn open_rival(state: State, id: Int) -> Regrouping {
  regrouping = error.found(state.regroupings.get(id))
  if regrouping.status is not :rival {
    fail error.conflict("That regrouping is already {regrouping.status}.", code: "not_a_rival")
  }

  regrouping
}

fn check_base(state: State, base: Int) {
  if not 0 <= base <= state.revision {
    unknown = error.new(422, "The checklist has no such revision.", code: "unknown_revision")
    fail error.with_field(unknown, "base")
  }
}
