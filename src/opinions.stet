// Botanists' regroupings, from the request to the checklist.
part group_requests, newcomers, opinion_specs, plans

import error
import json { Json }
import ./checklist
import ./moves
import ./regroup
import ./state {
  are_apart, are_independent, Barcode, Decision, Drawing, is_after, lists, max_regrouped,
  max_species_size, Move, Regrouping, Species, SpeciesSummary, State, stays_named,
  unattributed_dispute,
}

// Merges a regrouping into the checklist, or keeps it as a rival opinion. Returns its id.
pub fn submit(edit state: State, take regrouping: Regrouping, by_curator: Bool) -> Int {
  claim if are_independent((old regrouping).moves) {
    spares_protected(old state, state, (old regrouping).moves, (old regrouping).base, by_curator)
  }

  claim if succeeds and state.regroupings.row(result)?.status != some(:merged) {
    state.regroupings.row(result) is some(kept)
      and kept.status is :rival
      and kept.groups == (old regrouping).groups
      and kept.moves == (old regrouping).moves
      and kept.dispute == result
      and identical(state.specimens, old state.specimens)
  }

  claim if succeeds {
    (old state).regroupings.row(result) is none
      and state.regroupings.differs_only_at(old state.regroupings, result)
      and state.regroupings.row(result) is some(kept)
      and kept == Regrouping {
        ..old regrouping,
        status: kept.status,
        outcome: kept.outcome,
        dispute: result,
        merged_revision: kept.merged_revision,
      }
      and if kept.status is :merged { kept.merged_revision == some(state.revision) }
  }

  // It's merged just if nothing contradicts it, and the species are then as it asked.
  claim if succeeds and is_well_formed(old state, old regrouping) {
    whole = groups_for(old state, old regrouping)
    is_merged = state.regroupings.row(result)?.status == some(:merged)
    is_merged == is_compatible(
      old state,
      whole,
      (old regrouping).moves,
      (old regrouping).base,
      by_curator,
    ) and if is_merged { regroup.is_regrouped(old state, state, whole) }
  }

  claim if succeeds and is_well_formed(old state, old regrouping) {
    whole = groups_for(old state, old regrouping)
    if state.regroupings.row(result)?.status == some(:merged) {
      protects_work(old state, state, whole, (old regrouping).moves, result)
    } else {
      disputes_contested(
        old state,
        state,
        whole,
        (old regrouping).moves,
        (old regrouping).base,
        by_curator,
        result,
      )
    }
  }

  claim if succeeds
      and is_well_formed(old state, old regrouping)
      and not (old regrouping).moves.is_empty() {
    Regrouping { moves: sent, base, .. } = old regrouping
    is_merged = state.regroupings.row(result)?.status == some(:merged)
    (by_curator or is_merged == moves.would_merge(old state, sent, base))
      and if is_merged { moves.are_made(old state, state, sent, result) }
  }

  claim if succeeds and (old regrouping).is_consistent() and (old state).is_valid() {
    state.spares_unseen_moves(old state, (old regrouping).base)
  }

  // Not even a rival is kept if it would make a species that's too large.
  claim if succeeds {
    every group in groups_for(old state, old regrouping) { group.size <= max_species_size }
  }

  claim if groups_for(old state, old regrouping) returns whole {
    if 0 <= (old regrouping).base <= (old state).revision
        and is_well_formed(old state, old regrouping)
        and regroup.reach(old state, old regrouping) <= max_regrouped
        and regroup.fits(old state, whole) {
      succeeds
    }
  }

  claim if succeeds and (old regrouping).is_consistent() and (old state).is_valid() {
    state.follows(old state)
  }

  // So a new rival doesn't bring back a dispute that had ended.
  claim if succeeds and (old state).has_past_protection() {
    every id: Int { not (old state).has_dispute(id, result) }
  }

  claim if succeeds and are_independent((old regrouping).moves) {
    state.overrules_nobody(old state, by_curator)
  }

  claim regroup.keeps_folders(old state, state)

  check_base(state, regrouping.base)
  regroup.check_reach(state, regrouping)
  id = state.regroupings.size() + 1
  regrouping.dispute = id
  groups = groups_for(state, regrouping)
  for group in groups { checklist.check_species_size(group.size) }

  contested = conflicts(state, groups, regrouping.moves, regrouping.base, by_curator)
  spec is_valid = regrouping.is_consistent() and state.is_valid()
  if not contested.is_empty() {
    state.regroupings.insert(id, Regrouping { ..regrouping, status: :rival })
    proof stays_named(old state, state)
    prove state.regroupings.size() == id
    prove if (old state).is_valid() { state.has_past_protection() }
    prove if is_valid { state.is_valid() }
    raise_dispute(edit state, contested, id)
    prove if is_valid { state.is_valid() }
    prove if is_valid { state.keeps_protection_of(old state) }
    return id
  }

  outcome = apply(edit state, groups, regrouping.moves, by: id)
  prove if is_valid { state.is_valid() }
  spec applied = state
  merged_revision = state.revision
  state.regroupings.insert(id, Regrouping {
    ..regrouping,
    status: :merged,
    outcome,
    merged_revision,
  })

  proof stays_named(applied, state)
  prove every dispute: Int {
    state.has_waiting_rival(dispute) == applied.has_waiting_rival(dispute)
  }

  proof if is_valid {
    unseen_moves_stand(
      old state,
      state,
      groups,
      (old regrouping).moves,
      (old regrouping).base,
      by_curator,
    )
  }

  id
}

fn raise_dispute(edit state: State, ids: [Int], dispute: Int) {
  claim identical(state, State { ..old state, species: state.species })
  claim every id: Int {
    if ids.has(id) {
      gains_dispute(old state, state, id, dispute)
    } else {
      state.species.row(id) == (old state).species.row(id)
    }
  }

  claim if (old state).is_valid() and dispute <= state.regroupings.size() {
    state.follows(old state)
  }

  for id in ids {
    disputes = state.disputes_of([id]) + [dispute]
    state.species.put(id, Species { ..state.accepted_species(id), disputes })
  }

  proof stays_named(old state, state)
  prove every id: Int { state.leaves_alone(old state, id) }
}

// `groups` come from `groups_for`, and `sent` is the moves that they came of, if any.
fn apply(edit state: State, groups: [List<Text>], sent: [Move], by: Int) -> List<SpeciesSummary> {
  claim state.keeps_specimens_of(old state) and regroup.keeps_folders(old state, state)
  claim if (old state).places_every_specimen() { state.places_every_specimen() }
  claim identical(state.names, old state.names)
    and identical(state.regroupings, old state.regroupings)
  claim regroup.spares_others(old state, state, regroup.species_ended_by(old state, groups))
  claim if succeeds and are_apart(groups) and (old state).places_every_specimen() {
    regroup.is_regrouped(old state, state, groups)
      and protects_work(old state, state, groups, sent, by)
  }

  claim if succeeds
      and not sent.is_empty()
      and are_independent(sent)
      and stand_for(old state, groups, sent)
      and (old state).places_every_specimen() {
    moves.are_made(old state, state, sent, by)
  }

  claim if succeeds
      and are_apart(groups)
      and (old state).is_valid()
      and moves.are_within(sent, groups) {
    state.follows(old state)
  }

  claim if succeeds {
    every id: Int {
      if (old state).species.row(id) is not none and state.species.row(id) is none {
        state.former_species.row(id)?.ended_by == some(by)
      }
    }
  }

  claim if are_apart(groups)
      and (old state).places_every_specimen()
      and regroup.fits(old state, groups) {
    succeeds
  }

  targets = moves.targets(state, sent)
  outcome = regroup.redraw(edit state, groups, by, targets)
  spec redrawn = state
  moves.note_made(edit state, sent, Drawing { regrouping: by, revision: state.revision })
  proof stays_named(redrawn, state)
  spec is_valid = are_apart(groups) and (old state).is_valid() and moves.are_within(sent, groups)
  prove if is_valid { state.has_drawn_listings() }
  prove every id: Int { state.leaves_alone(redrawn, id) }
  proof if not sent.is_empty()
      and are_independent(sent)
      and stand_for(old state, groups, sent)
      and (old state).places_every_specimen() {
    moves.regrouping_refiles(old state, state, sent, targets, groups)
    moves.regrouping_marks(old state, state, sent, targets, groups, by)
  }

  outcome.map(species => state.summary(species))
}

// Applies a rival opinion, over whatever contradicts it that the curator has seen.
pub fn accept(edit state: State, id: Int, take decision: Decision) -> List<SpeciesSummary> {
  claim if (old state).regroupings.row(id) is some(sent) {
    if are_independent(sent.moves) {
      spares_protected(old state, state, sent.moves, (old decision).seen, by_curator: true)
    }
  } else {
    identical(state, old state)
  }

  claim if succeeds {
    (old state).regroupings.row(id) is some(sent)
      and sent.status is :rival
      and state.regroupings.row(id)?.status == some(:accepted)
      and if is_well_formed(old state, sent) {
        whole = groups_for(old state, sent)
        regroup.is_regrouped(old state, state, whole)
          and protects_work(old state, state, whole, sent.moves, id)
      }
  }

  claim if (old state).regroupings.row(id) is some(sent) and sent.status is :rival {
    if groups_for(old state, sent) returns whole {
      if 0 <= (old decision).seen <= (old state).revision
          and is_well_formed(old state, sent)
          and regroup.reach(old state, sent) <= max_regrouped
          and regroup.fits(old state, whole) {
        succeeds
          == is_compatible(old state, whole, sent.moves, (old decision).seen, by_curator: true)
      }
    }
  }

  claim if succeeds and (old state).regroupings.row(id) is some(sent) {
    if is_well_formed(old state, sent) and not sent.moves.is_empty() {
      moves.are_made(old state, state, sent.moves, id)
    }
  }

  claim if succeeds and (old state).is_valid() {
    state.follows(old state) and state.spares_unseen_moves(old state, (old decision).seen)
  }

  claim if succeeds and (old state).has_own_disputes() { ends_dispute(old state, state, id) }

  claim if succeeds and (old state).has_consistent_opinions() {
    state.overrules_nobody(old state, by_curator: true)
  }

  claim regroup.keeps_folders(old state, state)

  rival = open_rival(state, id)
  check_base(state, decision.seen)
  regroup.check_reach(state, rival)
  groups = groups_for(state, rival)
  if not conflicts(state, groups, rival.moves, decision.seen, by_curator: true).is_empty() {
    fail error.conflict("Its specimens have been regrouped since that base.", code: "out_of_date")
  }

  spec is_sound = is_well_formed(state, rival)
  spec sent = rival.moves
  outcome = apply(edit state, groups, rival.moves, by: id)
  prove if (old state).is_valid() { state.is_valid() }
  spec applied = state
  state.regroupings.put(id, Regrouping { ..rival, status: :accepted, decision, outcome })
  proof stays_named(applied, state)
  prove every dispute: Int {
    if state.has_waiting_rival(dispute) { applied.has_waiting_rival(dispute) }
  }

  prove if is_sound { protects_work(old state, state, groups, sent, id) }
  proof if (old state).is_valid() {
    unseen_moves_stand(old state, state, groups, sent, (old decision).seen, true)
  }

  outcome
}

pub fn reject(edit state: State, id: Int, take decision: Decision) {
  claim identical(state, State { ..old state, regroupings: state.regroupings })
  claim if (old state).is_valid() { state.follows(old state) }
  claim if succeeds and (old state).has_own_disputes() { ends_dispute(old state, state, id) }

  rival = open_rival(state, id)
  state.regroupings.put(id, Regrouping { ..rival, status: :rejected, decision })
}

fn open_rival(state: State, id: Int) -> Regrouping {
  regrouping = error.found(state.regroupings.get(id))
  if regrouping.status is not :rival {
    fail error.conflict("That regrouping is already {regrouping.status}.", code: "not_a_rival")
  }

  regrouping
}

fn check_base(state: State, base: Int) {
  if not 0 <= base <= state.revision {
    unknown = error.new(422, "The checklist has no such revision.", code: "unknown_revision")
    fail error.with_field(unknown, "base")
  }
}
