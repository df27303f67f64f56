// Taking a regrouping back, by submitting the species that it superseded as groups.
part undo_specs

import error
import ./accounts
import ./opinions { Group }
import ./regroup
import ./state { are_apart, Drawing, is_after, lists, Regrouping, Remark, Species, State }

// A request to undo a regrouping, and the account that it came from.
pub data Request { account: Text, name: Text, is_curator: Bool, sent_at: Moment, note: Remark }

// Submits the undo of regrouping `id`, and returns the undo's own id. It's based on the revision
// that the original made, so it's kept as a rival if it would change anyone's later work.
pub fn submit(edit state: State, id: Int, request: Request) -> Int {
  claim if succeeds {
    (old state).regroupings.row(id) is some(original)
      and original.status is :merged
      and (request.is_curator or is_author(request, original))
  }

  // Both stay on record.
  claim if succeeds {
    (old state).regroupings.row(result) is none
      and state.regroupings.differs_only_at(old state.regroupings, result)
      and state.regroupings.row(result) is some(undo)
      and undo.author == request.name
      and undo.note == request.note
      and undo.moves.is_empty()
      and is_known_to_have_made(old state, id, undo.base)
  }

  claim if succeeds and (old state).is_valid() and state.regroupings.row(result) is some(undo) {
    if undo.status is :merged {
      brings_back(old state, state, id, undo.base)
    } else {
      undo.status is :rival
        and identical(state.specimens, old state.specimens)
        and meets_protected(old state, undo.groups, undo.base, request.is_curator)
    }
  }

  claim if succeeds and state.regroupings.row(result) is some(undo) {
    spares_later_work(old state, state, undo.base, request.is_curator)
  }

  claim if succeeds and (old state).is_valid() {
    state.follows(old state) and state.overrules_nobody(old state, request.is_curator)
  }

  original = error.found(state.regroupings.get(id))
  if not request.is_curator and not is_from_author(request, original) {
    fail error.forbidden("Only its author or the curator may undo a regrouping.")
  }

  if original.status is not :merged {
    fail error.conflict("Only a merged regrouping can be undone.", code: "not_merged")
  }

  base = (original.merged_revision else recover_revision(state, id, original))
    else fail error.conflict("Nothing shows any more which revision that made.", code: "too_old")

  undo = Regrouping {
    author: request.name,
    author_id: request.account,
    submitted_at: request.sent_at,
    note: request.note,
    base,
    groups: superseded_by(state, id),
  }

  // The size comes first, since `plan_for` visits every species that the groups draw on.
  regroup.check_reach(state, undo)
  whole = opinions.plan_for(state, undo).groups
  if regroup.species_ended_by(state, whole).is_empty() {
    fail error.conflict("There's nothing to put back.", code: "nothing_to_undo")
  }

  spec submitted = undo
  undo_id = opinions.submit(edit state, undo, request.is_curator)
  proof if regroup.is_regrouped(old state, state, whole) {
    regrouping_brings_back(old state, state, id, submitted.groups, whole, submitted.base)
  }

  prove if (old state).is_valid() and state.regroupings.row(undo_id)?.status != some(:merged) {
    meets_protected(old state, whole, submitted.base, request.is_curator)
  }

  proof newcomers_meet_nothing(
    old state,
    submitted.groups,
    whole,
    submitted.base,
    request.is_curator,
  )
  undo_id
}

fn is_from_author(request: Request, regrouping: Regrouping) -> Bool {
  if regrouping.author_id is some(account) { return request.account == account }

  // It's from before there was undo. Only one account has a name at a time, and none is renamed.
  request.name == regrouping.author and accounts.made_at(request.account) <= regrouping.submitted_at
}

// Returns the revision that regrouping `id` made, unless later work has replaced all of its marks.
// This only serves regroupings from before there was undo, since later ones record their revision.
fn recover_revision(state: State, id: Int, merged: Regrouping) -> Int? {
  claim if result is some(revision) {
    has_mark(state, Drawing { regrouping: id, revision })
  } else {
    every mark: Drawing { mark.regrouping != id or not has_mark(state, mark) }
  }

  // The full search below would find these marks too. But it reads the whole checklist while other
  // writers wait, and this one, which is usually enough, only reads what the regrouping listed.
  listed = merged.listed()
  species = state.species_of(listed).map(it => state.accepted_species(it))
  marks = species.filter_map(it => it.grouped) + listed.filter_map(it => state.last_listed.get(it))
  if marks.first_where(mark => mark.regrouping == id) is some(own) { return own.revision }

  // A mark can also remain elsewhere, as on a species that all the listed specimens have left.
  for row in state.species.all() {
    Species { drawn, grouped, .. } = row.value()
    if drawn is some(mark) and mark.regrouping == id { return mark.revision }
    if grouped is some(mark) and mark.regrouping == id { return mark.revision }
  }

  of_moves = state.last_listed.all().values() + state.last_moved.all().values()
  of_moves.first_where(mark => mark.regrouping == id)?.revision
}

// Returns the specimens of each species that regrouping `id` ended, in the order of their ids.
fn superseded_by(state: State, id: Int) -> List<List<Text>> {
  claim if succeeds { are_apart(result) and are_superseded(state, id, result) }

  ended = state.former_species.all_with_key(it => it.ended_by, id).keys()
  opinions.spell_out(state, ended.map(species => Group { species: [species] }))
}
