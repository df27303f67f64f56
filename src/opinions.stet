// Botanists' regroupings, from the request to the checklist.
import error
import json { Json }
import ./checklist
import ./moves
import ./regroup
import ./state {
  are_apart, are_independent, Barcode, Decision, Drawing, is_after, lists, max_regrouped,
  max_species_size, Move, Regrouping, Species, SpeciesSummary, State, stays_named,
  unattributed_dispute,
}

// One species as a botanist would have it: all the specimens of `species`, and `specimens` too.
pub data Group is Json { species: List<Int> = [], specimens: List<Barcode> = [] }
  where species.size + specimens.size > 0, "must have a species or a specimen"

// Returns each group's barcodes in order. Fails unless they're all known, and no two groups share
// one.
pub fn spell_out(state: State, groups: [Group]) -> List<List<Text>> {
  claim if succeeds {
    are_apart(result) and result.size == groups.size and every at, group in groups {
      every barcode: Text { result[at].has(barcode) == means(state, group, barcode) }
    }
  }

  var spelled = List<List<Text>>(), listed = Set<Text>()
  for at, group in groups {
    invariant spelled.size == at and are_apart(spelled)
    invariant every i in 0..at {
      every barcode in spelled[i] { listed.has(barcode) }
    }

    invariant every i in 0..at {
      every barcode: Text { spelled[i].has(barcode) == means(state, groups[i], barcode) }
    }

    barcodes = barcodes_in(state, group, "groups[{at}]")
    if listed.has_any(barcodes) {
      overlap = error.new(422, "A specimen can be in only one group.", code: "groups_overlap")
      fail error.with_field(overlap, "groups[{at}]")
    }

    listed.add_all(barcodes)
    regroup.check_regrouped(listed.size)
    spelled.push(barcodes.keys().sorted())
  }

  spelled
}

spec fn means(state: State, group: Group, barcode: Text) -> Bool {
  group.specimens.any(listed => listed == barcode)
    or any id in group.species { state.once_held(id, barcode) }
}

fn barcodes_in(state: State, group: Group, field: Str) -> Set<Text> {
  claim if succeeds {
    every barcode: Text { result.has(barcode) == means(state, group, barcode) }
  }

  var barcodes = Set<Text>()
  for at, barcode in group.specimens {
    invariant every other: Text {
      barcodes.has(other) == group.specimens[..at].any(listed => listed == other)
    }

    if not state.specimens.has(barcode) {
      fail checklist.unknown_specimen("{field}.specimens[{at}]")
    }

    barcodes.add(barcode)
  }

  ids = Set.of(group.species).keys()
  for done, id in ids {
    invariant every barcode: Text {
      barcodes.has(barcode)
        == (group.specimens.any(listed => listed == barcode)
          or ids[..done].any(earlier => state.once_held(earlier, barcode)))
    }

    specimens = state.specimens_once_in(id) else {
      unknown = error.new(422, "There's no species {id}.", code: "unknown_species")
      fail error.with_field(unknown, "{field}.species")
    }

    barcodes.extend(specimens)
    checklist.check_species_size(barcodes.size)
  }

  checklist.check_species_size(barcodes.size)
  barcodes
}

// Merges a regrouping into the checklist, or keeps it as a rival opinion. Returns its id.
pub fn submit(edit state: State, take regrouping: Regrouping, by_curator: Bool) -> Int {
  claim if are_independent((old regrouping).moves) {
    spares_protected(old state, state, (old regrouping).moves, (old regrouping).base, by_curator)
  }

  claim if succeeds and state.regroupings.row(result)?.status != some(:merged) {
    state.regroupings.row(result) is some(kept)
      and kept.status is :rival
      and kept.groups == (old regrouping).groups
      and kept.moves == (old regrouping).moves
      and kept.dispute == result
      and identical(state.specimens, old state.specimens)
  }

  claim if succeeds {
    (old state).regroupings.row(result) is none
      and state.regroupings.differs_only_at(old state.regroupings, result)
      and state.regroupings.row(result) is some(kept)
      and kept == Regrouping {
        ..old regrouping,
        status: kept.status,
        outcome: kept.outcome,
        dispute: result,
        merged_revision: kept.merged_revision,
      }
      and if kept.status is :merged { kept.merged_revision == some(state.revision) }
  }

  // It's merged just if nothing contradicts it, and the species are then as it asked.
  claim if succeeds and is_well_formed(old state, old regrouping) {
    whole = groups_for(old state, old regrouping)
    is_merged = state.regroupings.row(result)?.status == some(:merged)
    is_merged == is_compatible(
      old state,
      whole,
      (old regrouping).moves,
      (old regrouping).base,
      by_curator,
    ) and if is_merged { regroup.is_regrouped(old state, state, whole) }
  }

  claim if succeeds and is_well_formed(old state, old regrouping) {
    whole = groups_for(old state, old regrouping)
    if state.regroupings.row(result)?.status == some(:merged) {
      protects_work(old state, state, whole, (old regrouping).moves, result)
    } else {
      disputes_contested(
        old state,
        state,
        whole,
        (old regrouping).moves,
        (old regrouping).base,
        by_curator,
        result,
      )
    }
  }

  claim if succeeds
      and is_well_formed(old state, old regrouping)
      and not (old regrouping).moves.is_empty() {
    Regrouping { moves: sent, base, .. } = old regrouping
    is_merged = state.regroupings.row(result)?.status == some(:merged)
    (by_curator or is_merged == moves.would_merge(old state, sent, base))
      and if is_merged { moves.are_made(old state, state, sent, result) }
  }

  claim if succeeds and (old regrouping).is_consistent() and (old state).is_valid() {
    state.spares_unseen_moves(old state, (old regrouping).base)
  }

  // Not even a rival is kept if it would make a species that's too large.
  claim if succeeds {
    every group in groups_for(old state, old regrouping) { group.size <= max_species_size }
  }

  claim if groups_for(old state, old regrouping) returns whole {
    if 0 <= (old regrouping).base <= (old state).revision
        and is_well_formed(old state, old regrouping)
        and regroup.reach(old state, old regrouping) <= max_regrouped
        and regroup.fits(old state, whole) {
      succeeds
    }
  }

  claim if succeeds and (old regrouping).is_consistent() and (old state).is_valid() {
    state.follows(old state)
  }

  // So a new rival doesn't bring back a dispute that had ended.
  claim if succeeds and (old state).has_past_protection() {
    every id: Int { not (old state).has_dispute(id, result) }
  }

  claim if succeeds and are_independent((old regrouping).moves) {
    state.overrules_nobody(old state, by_curator)
  }

  claim regroup.keeps_folders(old state, state)

  check_base(state, regrouping.base)
  regroup.check_reach(state, regrouping)
  id = state.regroupings.size() + 1
  regrouping.dispute = id
  groups = groups_for(state, regrouping)
  for group in groups { checklist.check_species_size(group.size) }

  contested = conflicts(state, groups, regrouping.moves, regrouping.base, by_curator)
  spec is_valid = regrouping.is_consistent() and state.is_valid()
  if not contested.is_empty() {
    state.regroupings.insert(id, Regrouping { ..regrouping, status: :rival })
    proof stays_named(old state, state)
    prove state.regroupings.size() == id
    prove if (old state).is_valid() { state.has_past_protection() }
    prove if is_valid { state.is_valid() }
    raise_dispute(edit state, contested, id)
    prove if is_valid { state.is_valid() }
    prove if is_valid { state.keeps_protection_of(old state) }
    return id
  }

  outcome = apply(edit state, groups, regrouping.moves, by: id)
  prove if is_valid { state.is_valid() }
  spec applied = state
  merged_revision = state.revision
  state.regroupings.insert(id, Regrouping {
    ..regrouping,
    status: :merged,
    outcome,
    merged_revision,
  })

  proof stays_named(applied, state)
  prove every dispute: Int {
    state.has_waiting_rival(dispute) == applied.has_waiting_rival(dispute)
  }

  proof if is_valid {
    unseen_moves_stand(
      old state,
      state,
      groups,
      (old regrouping).moves,
      (old regrouping).base,
      by_curator,
    )
  }

  id
}

fn raise_dispute(edit state: State, ids: [Int], dispute: Int) {
  claim identical(state, State { ..old state, species: state.species })
  claim every id: Int {
    if ids.has(id) {
      gains_dispute(old state, state, id, dispute)
    } else {
      state.species.row(id) == (old state).species.row(id)
    }
  }

  claim if (old state).is_valid() and dispute <= state.regroupings.size() {
    state.follows(old state)
  }

  for id in ids {
    disputes = state.disputes_of([id]) + [dispute]
    state.species.put(id, Species { ..state.accepted_species(id), disputes })
  }

  proof stays_named(old state, state)
  prove every id: Int { state.leaves_alone(old state, id) }
}

// Species `id` has this dispute and those of its own that last, and is otherwise as it was.
spec fn gains_dispute(before: State, after: State, id: Int, raised: Int) -> Bool {
  before.species.row(id) is some(was)
    and after.species.row(id) is some(now)
    and now.name == was.name
    and now.drawn == was.drawn
    and now.grouped == was.grouped
    and every dispute: Int {
      now.disputes.has(dispute)
        == (dispute == raised or (was.disputes.has(dispute) and after.has_waiting_rival(dispute)))
    }
}

// Both hold of whatever a route submits or accepts.
spec fn is_well_formed(state: State, regrouping: Regrouping) -> Bool {
  regrouping.is_consistent() and state.places_every_specimen()
}

spec fn is_compatible(
  state: State,
  groups: [List<Text>],
  sent: [Move],
  seen: Int,
  by_curator: Bool,
) -> Bool {
  every id: Int { not is_contested(state, groups, sent, id, seen, by_curator) }
}

spec fn is_contested(
  state: State,
  groups: [List<Text>],
  sent: [Move],
  id: Int,
  seen: Int,
  by_curator: Bool,
) -> Bool {
  state.species.row(id) is some(species)
    and regroup.would_end(state, groups, id)
    and ((if sent.is_empty() {
      is_after(species.drawn, seen)
    } else {
      moves.would_clash(state, sent, id, seen)
    }) or (state.awaits_curator(species) and not by_curator))
}

// The species that were contested now have this dispute, and no species has changed in any other
// way.
spec fn disputes_contested(
  before: State,
  after: State,
  groups: [List<Text>],
  sent: [Move],
  seen: Int,
  by_curator: Bool,
  dispute: Int,
) -> Bool {
  every id: Int {
    if is_contested(before, groups, sent, id, seen, by_curator) {
      gains_dispute(before, after, id, dispute)
    } else {
      after.species.row(id) == before.species.row(id)
    }
  }
}

// No specimen leaves or joins a species that was drawn after revision `seen`, or for moves, that
// was drawn by groups since then. Unless it's by the curator, the same goes for one that is
// disputed.
spec fn spares_protected(
  before: State,
  after: State,
  sent: [Move],
  seen: Int,
  by_curator: Bool,
) -> Bool {
  every id: Int {
    if is_protected(before, id, sent, seen, by_curator) { after.keeps_whole(id, before) }
  }
}

spec fn is_protected(state: State, id: Int, sent: [Move], seen: Int, by_curator: Bool) -> Bool {
  state.species.row(id) is some(species)
    and (is_after(species.mark_against(sent), seen)
      or (state.awaits_curator(species) and not by_curator))
}

proof fn unseen_moves_stand(
  before: State,
  after: State,
  groups: [List<Text>],
  sent: [Move],
  seen: Int,
  by_curator: Bool,
) {
  require before.is_valid(), are_independent(sent), stand_for(before, groups, sent)
  require is_compatible(before, groups, sent, seen, by_curator)
  require if sent.is_empty() {
    spares_protected(before, after, sent, seen, by_curator)
  } else {
    moves.is_refiled(before, after, sent)
  }

  claim after.spares_unseen_moves(before, seen)

  if not sent.is_empty() { moves.refiling_spares_unseen(before, after, sent, seen) }
}

// The groups have their marks, and so do the specimens of the moves that they came of.
spec fn protects_work(
  before: State,
  after: State,
  groups: [List<Text>],
  sent: [Move],
  by: Int,
) -> Bool {
  (if moves.targets(before, sent) returns targets {
    regroup.protects_groups(before, after, groups, targets, by)
  }) and moves.is_noted(before, after, sent, Drawing { regrouping: by, revision: after.revision })
}

// `groups` come from `groups_for`, and `sent` is the moves that they came of, if any.
fn apply(edit state: State, groups: [List<Text>], sent: [Move], by: Int) -> List<SpeciesSummary> {
  claim state.keeps_specimens_of(old state) and regroup.keeps_folders(old state, state)
  claim if (old state).places_every_specimen() { state.places_every_specimen() }
  claim identical(state.names, old state.names)
    and identical(state.regroupings, old state.regroupings)
  claim regroup.spares_others(old state, state, regroup.species_ended_by(old state, groups))
  claim if succeeds and are_apart(groups) and (old state).places_every_specimen() {
    regroup.is_regrouped(old state, state, groups)
      and protects_work(old state, state, groups, sent, by)
  }

  claim if succeeds
      and not sent.is_empty()
      and are_independent(sent)
      and stand_for(old state, groups, sent)
      and (old state).places_every_specimen() {
    moves.are_made(old state, state, sent, by)
  }

  claim if succeeds
      and are_apart(groups)
      and (old state).is_valid()
      and moves.are_within(sent, groups) {
    state.follows(old state)
  }

  claim if succeeds {
    every id: Int {
      if (old state).species.row(id) is not none and state.species.row(id) is none {
        state.former_species.row(id)?.ended_by == some(by)
      }
    }
  }

  claim if are_apart(groups)
      and (old state).places_every_specimen()
      and regroup.fits(old state, groups) {
    succeeds
  }

  targets = moves.targets(state, sent)
  outcome = regroup.redraw(edit state, groups, by, targets)
  spec redrawn = state
  moves.note_made(edit state, sent, Drawing { regrouping: by, revision: state.revision })
  proof stays_named(redrawn, state)
  spec is_valid = are_apart(groups) and (old state).is_valid() and moves.are_within(sent, groups)
  prove if is_valid { state.has_drawn_listings() }
  prove every id: Int { state.leaves_alone(redrawn, id) }
  proof if not sent.is_empty()
      and are_independent(sent)
      and stand_for(old state, groups, sent)
      and (old state).places_every_specimen() {
    moves.regrouping_refiles(old state, state, sent, targets, groups)
    moves.regrouping_marks(old state, state, sent, targets, groups, by)
  }

  outcome.map(species => state.summary(species))
}

// Applies a rival opinion, over whatever contradicts it that the curator has seen.
pub fn accept(edit state: State, id: Int, take decision: Decision) -> List<SpeciesSummary> {
  claim if (old state).regroupings.row(id) is some(sent) {
    if are_independent(sent.moves) {
      spares_protected(old state, state, sent.moves, (old decision).seen, by_curator: true)
    }
  } else {
    identical(state, old state)
  }

  claim if succeeds {
    (old state).regroupings.row(id) is some(sent)
      and sent.status is :rival
      and state.regroupings.row(id)?.status == some(:accepted)
      and if is_well_formed(old state, sent) {
        whole = groups_for(old state, sent)
        regroup.is_regrouped(old state, state, whole)
          and protects_work(old state, state, whole, sent.moves, id)
      }
  }

  claim if (old state).regroupings.row(id) is some(sent) and sent.status is :rival {
    if groups_for(old state, sent) returns whole {
      if 0 <= (old decision).seen <= (old state).revision
          and is_well_formed(old state, sent)
          and regroup.reach(old state, sent) <= max_regrouped
          and regroup.fits(old state, whole) {
        succeeds
          == is_compatible(old state, whole, sent.moves, (old decision).seen, by_curator: true)
      }
    }
  }

  claim if succeeds and (old state).regroupings.row(id) is some(sent) {
    if is_well_formed(old state, sent) and not sent.moves.is_empty() {
      moves.are_made(old state, state, sent.moves, id)
    }
  }

  claim if succeeds and (old state).is_valid() {
    state.follows(old state) and state.spares_unseen_moves(old state, (old decision).seen)
  }

  claim if succeeds and (old state).has_own_disputes() { ends_dispute(old state, state, id) }

  claim if succeeds and (old state).has_consistent_opinions() {
    state.overrules_nobody(old state, by_curator: true)
  }

  claim regroup.keeps_folders(old state, state)

  rival = open_rival(state, id)
  check_base(state, decision.seen)
  regroup.check_reach(state, rival)
  groups = groups_for(state, rival)
  if not conflicts(state, groups, rival.moves, decision.seen, by_curator: true).is_empty() {
    fail error.conflict("Its specimens have been regrouped since that base.", code: "out_of_date")
  }

  spec is_sound = is_well_formed(state, rival)
  spec sent = rival.moves
  outcome = apply(edit state, groups, rival.moves, by: id)
  prove if (old state).is_valid() { state.is_valid() }
  spec applied = state
  state.regroupings.put(id, Regrouping { ..rival, status: :accepted, decision, outcome })
  proof stays_named(applied, state)
  prove every dispute: Int {
    if state.has_waiting_rival(dispute) { applied.has_waiting_rival(dispute) }
  }

  prove if is_sound { protects_work(old state, state, groups, sent, id) }
  proof if (old state).is_valid() {
    unseen_moves_stand(old state, state, groups, sent, (old decision).seen, true)
  }

  outcome
}

pub fn reject(edit state: State, id: Int, take decision: Decision) {
  claim identical(state, State { ..old state, regroupings: state.regroupings })
  claim if (old state).is_valid() { state.follows(old state) }
  claim if succeeds and (old state).has_own_disputes() { ends_dispute(old state, state, id) }

  rival = open_rival(state, id)
  state.regroupings.put(id, Regrouping { ..rival, status: :rejected, decision })
}

// Of the disputes that belong to one rival, just rival `id`'s has ended, wherever it had spread to.
spec fn ends_dispute(before: State, after: State, id: Int) -> Bool {
  every dispute: Int {
    if dispute != unattributed_dispute {
      after.has_waiting_rival(dispute) == (before.has_waiting_rival(dispute) and dispute != id)
    }
  }
}

fn open_rival(state: State, id: Int) -> Regrouping {
  regrouping = error.found(state.regroupings.get(id))
  if regrouping.status is not :rival {
    fail error.conflict("That regrouping is already {regrouping.status}.", code: "not_a_rival")
  }

  regrouping
}

fn check_base(state: State, base: Int) {
  if not 0 <= base <= state.revision {
    unknown = error.new(422, "The checklist has no such revision.", code: "unknown_revision")
    fail error.with_field(unknown, "base")
  }
}

// Returns the species that `groups` would end, and that their sender may not change. `sent` is the
// moves that they came of, if any.
pub fn conflicts(
  state: State,
  groups: [List<Text>],
  sent: [Move],
  seen: Int,
  by_curator: Bool,
) -> List<Int> {
  claim if are_apart(groups) {
    every id: Int {
      result.has(id) == is_contested(state, groups, sent, id, seen, by_curator)
    }
  }

  claim if stand_for(state, groups, sent) {
    every id in regroup.species_ended_by(state, groups) {
      result.has(id) or not is_protected(state, id, sent, seen, by_curator)
    }
  }

  clashes = moves.clashes(state, sent, seen)
  regroup.species_ended_by(state, groups).filter(id => {
    species = state.accepted_species(id)
    mark = if sent.is_empty() { species.drawn } else { clashes.get(id) }
    not state.may_change(species, mark, seen, by_curator)
  })
}

// If there are any moves, these groups are what they would make of their anchors' species.
spec fn stand_for(state: State, groups: [List<Text>], sent: [Move]) -> Bool {
  sent.is_empty()
    or (are_apart(groups)
      and moves.are_within(sent, groups)
      and (if moves.targets(state, sent) returns ids { moves.come_of(state, sent, ids, groups) })
      and every id: Int {
        regroup.would_end(state, groups, id) == moves.would_change(state, sent, id)
      })
}

// Returns the whole species that a regrouping would draw, if it were applied now.
pub fn groups_for(state: State, regrouping: Regrouping) -> List<List<Text>> {
  claim if regrouping.moves.is_empty() { result == with_newcomers(state, regrouping) }
  claim if regrouping.moves.is_empty() and are_apart(regrouping.groups) {
    adds_only_newcomers(state, regrouping.groups, result, regrouping.base)
  }

  claim if regrouping.is_consistent() { are_apart(result) }
  claim if are_independent(regrouping.moves) { stand_for(state, result, regrouping.moves) }

  if regrouping.moves.is_empty() {
    with_newcomers(state, regrouping)
  } else {
    moves.groups_after(state, regrouping.moves)
  }
}

// Each of `whole` is the group that was sent, and perhaps specimens of the same species that were
// filed after `base`.
pub spec fn adds_only_newcomers(
  state: State,
  sent: [List<Text>],
  whole: [List<Text>],
  base: Int,
) -> Bool {
  whole.size == sent.size and every at, group in sent {
    every barcode: Text {
      if group.has(barcode) {
        whole[at].has(barcode)
      } else if whole[at].has(barcode) {
        state.is_filed_since(barcode, base)
          and any other in group { state.are_together(barcode, other) }
      }
    }
  }
}

// Returns a regrouping's groups, along with the specimens that were filed too late for its author
// to see. Those go with their species if it all goes to one group, and otherwise stay behind.
fn with_newcomers(state: State, regrouping: Regrouping) -> List<List<Text>> {
  claim if are_apart(regrouping.groups) {
    are_apart(result) and result.size == regrouping.groups.size
  }

  claim if are_apart(regrouping.groups) {
    every at, sent in regrouping.groups {
      every barcode: Text {
        result[at].has(barcode)
          == (sent.has(barcode)
            or state.specimens.row(barcode) is some(specimen)
              and goes_whole(state, regrouping, specimen.species, at))
      }
    }
  }

  var groups = copy regrouping.groups
  group_of = positions(groups)
  prove every barcode: Text { group_of.has(barcode) == lists(groups, barcode) }
  prove if are_apart(groups) {
    every at, group in groups {
      every barcode: Text { group.has(barcode) == (group_of.get(barcode) == some(at)) }
    }
  }

  sources = state.species_of(group_of.keys())
  for done, id in sources {
    invariant if are_apart(regrouping.groups) {
      every group in groups { group.all_distinct(barcode => barcode) }
    }

    invariant if are_apart(regrouping.groups) {
      every at, sent in regrouping.groups {
        every barcode: Text {
          groups[at].has(barcode)
            == (sent.has(barcode)
              or state.specimens.row(barcode) is some(specimen)
                and sources[..done].has(specimen.species)
                and goes_whole(state, regrouping, specimen.species, at))
        }
      }
    }

    members = state.members(id)
    chosen = destination(state, members, group_of, regrouping.base)
    prove if are_apart(regrouping.groups) {
      every at: Int {
        (chosen == some(at)) == goes_whole(state, regrouping, id, at)
      }
    }

    prove not sources[..done].has(id)
    if chosen is some(only) {
      groups[only].append(members.filter(barcode => not group_of.has(barcode)))
    }
  }

  groups
}

// The author saw some of species `id`, and put all that they saw or listed of it in one group.
spec fn goes_whole(state: State, regrouping: Regrouping, id: Int, at: Int) -> Bool {
  0 <= at < regrouping.groups.size
    and (any barcode: Text {
      state.holds(id, barcode) and was_filed(state, barcode, regrouping.base)
    })
    and every barcode: Text {
      if state.holds(id, barcode)
          and (was_filed(state, barcode, regrouping.base) or lists(regrouping.groups, barcode)) {
        regrouping.groups[at].has(barcode)
      }
    }
}

spec fn was_filed(state: State, barcode: Text, by: Int) -> Bool {
  state.specimens.row(barcode) is some(specimen) and specimen.filed <= by
}

// Returns the position of each specimen's group.
fn positions(groups: [List<Text>]) -> Map<Text, Int> {
  claim every barcode, at in result { 0 <= at < groups.size and groups[at].has(barcode) }
  claim every group in groups {
    every barcode in group { result.has(barcode) }
  }

  var group_of = Map<Text, Int>()
  for at, group in groups {
    for barcode in group { group_of[barcode] = at }
  }

  group_of
}

// Returns the group that a species' specimens all go to, as far as revision `base` had them.
fn destination(state: State, members: [Text], group_of: Map<Text, Int>, base: Int) -> Int? {
  claim every at: Int {
    (result == some(at))
      == (members.any(barcode => was_filed(state, barcode, base)) and every barcode in members {
        if was_filed(state, barcode, base) or group_of.has(barcode) {
          group_of.get(barcode) == some(at)
        }
      })
  }

  known = members.filter(barcode => state.specimen(barcode).filed <= base)
  prove every barcode in known { members.has(barcode) and was_filed(state, barcode, base) }
  prove every barcode in members {
    if was_filed(state, barcode, base) { known.has(barcode) }
  }

  if not known.all(barcode => group_of.has(barcode)) { return none }
  only = try group_of.get(try known.first())
  if members.all(barcode => (group_of.get(barcode) else only) == only) { only } else { none }
}
