// The terms that the claims about an undo are written in. None of this runs.
part of undo

// A name is only enough where no account is on record.
spec fn is_author(request: Request, regrouping: Regrouping) -> Bool {
  if regrouping.author_id is some(account) {
    request.account == account
  } else {
    request.name == regrouping.author
  }
}

// Regrouping `id` has this revision on record, or else a mark that it left has.
spec fn is_known_to_have_made(state: State, id: Int, revision: Int) -> Bool {
  if state.regroupings.row(id)?.merged_revision is some(made) { return revision == made }
  any mark: Drawing {
    has_mark(state, mark) and mark.regrouping == id and mark.revision == revision
  }
}

spec fn has_mark(state: State, mark: Drawing) -> Bool {
  (any id: Int {
    state.species.row(id) is some(species) and (species.drawn == mark or species.grouped == mark)
  })
    or any barcode: Text {
      state.last_listed.row(barcode) == mark or state.last_moved.row(barcode) == mark
    }
}

// Each species that regrouping `id` superseded is whole again, and has no other specimens but some
// that were filed after revision `made`. Older specimens of other species are together just if they
// were before.
spec fn brings_back(before: State, after: State, id: Int, made: Int) -> Bool {
  (every ended: Int {
    if was_ended_by(before, ended, id) {
      any restored: Int {
        after.species.row(restored) is not none and every barcode: Text {
          if before.once_held(ended, barcode) {
            after.holds(restored, barcode)
          } else if after.holds(restored, barcode) {
            before.is_filed_since(barcode, made)
          }
        }
      }
    }
  })
    and every one: Text {
      every other: Text {
        if is_bystander(before, one, id, made) and is_bystander(before, other, id, made) {
          after.are_together(one, other) == before.are_together(one, other)
        }
      }
    }
}

proof fn regrouping_brings_back(
  before: State,
  after: State,
  id: Int,
  groups: [List<Text>],
  whole: [List<Text>],
  made: Int,
) {
  require are_superseded(before, id, groups),
    opinions.adds_only_newcomers(before, groups, whole, made)
  require regroup.is_regrouped(before, after, whole)
  claim brings_back(before, after, id, made)
}

// These groups are the species that regrouping `id` ended.
spec fn are_superseded(state: State, id: Int, groups: [List<Text>]) -> Bool {
  (every ended: Int {
    if was_ended_by(state, ended, id) {
      any group in groups { held_just(state, ended, group) }
    }
  })
    and every group in groups {
      any ended: Int {
        was_ended_by(state, ended, id) and held_just(state, ended, group)
      }
    }
}

spec fn held_just(state: State, species: Int, barcodes: [Text]) -> Bool {
  every barcode: Text { barcodes.has(barcode) == state.once_held(species, barcode) }
}

spec fn was_ended_by(state: State, species: Int, id: Int) -> Bool {
  Int.min_value() <= species <= Int.max_value()
    and state.former_species.row(species)?.ended_by == some(id)
}

spec fn is_bystander(state: State, barcode: Text, id: Int, made: Int) -> Bool {
  not state.is_filed_since(barcode, made) and every ended: Int {
    not was_ended_by(state, ended, id) or not state.once_held(ended, barcode)
  }
}

// It was drawn after revision `made`, or it's disputed and this isn't the curator.
spec fn is_protected(state: State, species: Species, made: Int, by_curator: Bool) -> Bool {
  is_after(species.drawn, made) or (state.awaits_curator(species) and not by_curator)
}

// One of these groups has a specimen in a protected species.
spec fn meets_protected(state: State, groups: [List<Text>], made: Int, by_curator: Bool) -> Bool {
  any barcode: Text {
    lists(groups, barcode)
      and state.species_with(barcode) is some(species)
      and is_protected(state, species, made, by_curator)
  }
}

proof fn newcomers_meet_nothing(
  state: State,
  groups: [List<Text>],
  whole: [List<Text>],
  made: Int,
  by_curator: Bool,
) {
  require opinions.adds_only_newcomers(state, groups, whole, made)
  claim if meets_protected(state, whole, made, by_curator) {
    meets_protected(state, groups, made, by_curator)
  }
}

spec fn spares_later_work(before: State, after: State, made: Int, by_curator: Bool) -> Bool {
  every id: Int {
    if before.species.row(id) is some(species) and is_protected(before, species, made, by_curator) {
      after.keeps_whole(id, before)
    }
  }
}
