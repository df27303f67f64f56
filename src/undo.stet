// Taking a regrouping back, by submitting the species that it superseded as groups.
import error
import ./accounts
import ./opinions { Group }
import ./regroup
import ./state { Regrouping, Remark, State }

// A request to undo a regrouping, and the account that it came from.
pub data Request { account: Text, name: Text, is_curator: Bool, sent_at: Moment, note: Remark }

// Submits the undo of regrouping `id`, and returns the undo's own id. It's based on the revision
// that the original made, so it's kept as a rival if it would change anyone's later work.
pub fn submit(edit state: State, id: Int, request: Request) -> Int {
  original = error.found(state.regroupings.get(id))
  if not request.is_curator and not is_from_author(request, original) {
    fail error.forbidden("Only its author or the curator may undo a regrouping.")
  }

  if original.status is not :merged {
    fail error.conflict("Only a merged regrouping can be undone.", code: "not_merged")
  }

  undo = Regrouping {
    author: request.name,
    author_id: request.account,
    submitted_at: request.sent_at,
    note: request.note,
    base: original.merged_revision else recover_revision(state, id, original),
    groups: superseded_by(state, id),
  }

  // The size comes first, since `groups_for` visits every species that the groups draw on.
  regroup.check_reach(state, undo)
  if regroup.species_ended_by(state, opinions.groups_for(state, undo)).is_empty() {
    fail error.conflict("There's nothing to put back.", code: "nothing_to_undo")
  }

  opinions.submit(edit state, undo, request.is_curator)
}

fn is_from_author(request: Request, regrouping: Regrouping) -> Bool {
  if regrouping.author_id is some(account) { return request.account == account }

  // Only one account has a name at a time, and none is renamed.
  request.name == regrouping.author and accounts.made_at(request.account) <= regrouping.submitted_at
}

// Returns the revision that regrouping `id` made, if it was saved without that, or else an earlier
// one. A later one would let its undo overrule work that came after it.
fn recover_revision(state: State, id: Int, merged: Regrouping) -> Int {
  listed = merged.listed()
  species = state.species_of(listed).map(it => state.accepted_species(it))
  marks = species.filter_map(it => it.grouped) + listed.filter_map(it => state.last_listed.get(it))
  if marks.first_where(mark => mark.regrouping == id) is some(own) { return own.revision }

  // All that it listed has been drawn again, so its undo will be a rival. It came after its base
  // and after its specimens were filed, and didn't share a revision with any filing.
  var filings = Set<Int>(), revision = merged.base + 1
  for row in state.specimens.all() { filings.add(row.value().filed) }
  for barcode in listed { revision = max(revision, state.specimen(barcode).filed) }
  while filings.has(revision) { revision += 1 }
  revision
}

// Returns the specimens of each species that regrouping `id` ended, in the order of their ids.
fn superseded_by(state: State, id: Int) -> List<List<Text>> {
  ended = state.former_species.all_with_key(it => it.ended_by, id).keys()
  opinions.spell_out(state, ended.map(species => Group { species: [species] }))
}
