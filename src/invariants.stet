// What is true of the stored data between changes. rules.stet has every route prove that it keeps
// this, and none of it runs.
part of state

pub spec fn State.is_valid(self) -> Bool {
  opaque

  @places_every_specimen()
    and @has_every_reference()
    and @has_right_keys()
    and @has_consistent_opinions()
    and @names_every_species()
    and @has_fresh_ids()
    and @has_past_protection()
    and @has_own_disputes()
    and @has_drawn_listings()
}

pub proof fn a_new_checklist_is_valid() { claim State {}.is_valid() }

pub spec fn State.has_every_reference(self) -> Bool {
  every key: Text {
    if @names.row(key) is some(name) { @specimens.row(name.reference) is not none }
  }
}

pub spec fn State.has_consistent_opinions(self) -> Bool {
  every id: Int {
    if @regroupings.row(id) is some(regrouping) { regrouping.is_consistent() }
  }
}

pub spec fn State.has_own_disputes(self) -> Bool {
  every id: Int {
    if @regroupings.row(id) is some(rival) {
      rival.dispute == id or rival.dispute == unattributed_dispute
    }
  }
}

// No id is used twice, so a species is never both accepted and superseded.
pub spec fn State.has_fresh_ids(self) -> Bool {
  @has_no_later_ids()
    and every id: Int { @species.row(id) is none or @former_species.row(id) is none }
}

pub spec fn State.has_no_later_ids(self) -> Bool {
  every id: Int {
    if id > @last_species_id { @species.row(id) is none and @former_species.row(id) is none }
  }
}

// A species keeps its specimens and gains only new ones, or else it ends, and leaves a record of
// just what it was. No record is ever changed.
pub spec fn State.keeps_history_of(self, earlier: State) -> Bool {
  every id: Int {
    (earlier.former_species.row(id) is none
        or @former_species.row(id) == earlier.former_species.row(id))
      and if earlier.species.row(id) is not none {
        if @species.row(id) is none {
          @former_species.row(id) is some(former) and earlier.is_recorded_by(id, former)
        } else {
          every barcode: Text {
            earlier.specimens.row(barcode) is none
              or @holds(id, barcode) == earlier.holds(id, barcode)
          }
        }
      }
  }
}

pub spec fn State.is_recorded_by(self, id: Int, former: FormerSpecies) -> Bool {
  Int.min_value() <= id <= Int.max_value()
    and @species.row(id) is some(species)
    and former.name == species.name
    and former.specimens.all_distinct(barcode => barcode)
    and @has_just(id, former.specimens)
}

// A specimen is only put on record as having gone by the name that its species has now. It
// only comes off that record as the name is said to be mistaken.
pub spec fn State.notes_true_uses(self, earlier: State) -> Bool {
  every use: (Text, Text) {
    if earlier.name_uses.row(use) is not none {
      @name_uses.row(use) is not none
        or @names.row(use.0)?.times_mistaken != earlier.names.row(use.0)?.times_mistaken
    } else if @name_uses.row(use) is not none {
      @is_in_use(use)
    }
  }
}

pub spec fn State.is_in_use(self, use: (Text, Text)) -> Bool {
  @name_over(use.1) is some(name) and @spelling_of(use.0) == name
}

pub spec fn State.name_over(self, barcode: Text) -> Spelling? { @species_with(barcode)?.name }

// No species has a mark or a dispute that's still to come, so a new rival never
// brings back a dispute that has ended.
pub spec fn State.has_past_protection(self) -> Bool {
  every id: Int {
    if @species.row(id) is some(species) {
      (if species.drawn is some(drawn) { drawn.revision <= @revision })
        and every dispute in species.disputes { dispute <= @regroupings.size() }
    }
  }
}

// So groups can't change the species of a specimen that an unseen move listed.
pub spec fn State.has_drawn_listings(self) -> Bool {
  every barcode: Text {
    if @last_listed.row(barcode) is some(listed) {
      @drawing_of(barcode) is some(drawn) and drawn.revision >= listed.revision
    }
  }
}

// Any two specimens that were together, and that moves listed after revision `seen`, still are.
pub spec fn State.spares_unseen_moves(self, earlier: State, seen: Int) -> Bool {
  every one: Text {
    every other: Text {
      if earlier.are_together(one, other)
          and is_after(earlier.last_listed.row(one), seen)
          and is_after(earlier.last_listed.row(other), seen) {
        @are_together(one, other)
      }
    }
  }
}

// Nothing that protects a specimen against moves has changed.
pub spec fn State.has_move_marks_of(self, earlier: State) -> Bool {
  identical(@last_listed, earlier.last_listed)
    and identical(@last_moved, earlier.last_moved)
    and every id: Int {
      if earlier.species.row(id) is some(was) {
        @species.row(id) is some(now) and now.grouped == was.grouped
      }
    }
}

// Whichever species a specimen goes to, it keeps each dispute for as long as that has a rival
// waiting, and stays drawn at least as recently.
pub spec fn State.keeps_protection_of(self, earlier: State) -> Bool {
  every barcode: Text {
    (every dispute: Int {
      if earlier.is_under(barcode, dispute) and @has_waiting_rival(dispute) {
        @is_under(barcode, dispute)
      }
    })
      and if earlier.drawing_of(barcode) is some(was) {
        @drawing_of(barcode) is some(now) and now.revision >= was.revision
      }
  }
}

// A species only ends by a regrouping that's applied in this change, for someone who had seen it
// drawn. Moves only need to have seen the groups that drew it. If it's disputed, that has to be the
// curator.
pub spec fn State.overrules_nobody(self, earlier: State, by_curator: Bool) -> Bool {
  every id: Int {
    if earlier.species.row(id) is some(ended) and @species.row(id) is none {
      (by_curator or not earlier.awaits_curator(ended))
        and @former_species.row(id) is some(former)
        and earlier.regroupings.row(former.ended_by)?.status is none | some(:rival)
        and @regroupings.row(former.ended_by) is some(applied)
        and was_seen(ended, applied)
    }
  }
}

pub spec fn was_seen(species: Species, by: Regrouping) -> Bool {
  seen = match (by.status, by.decision) {
    (:merged, _) => by.base
    (:accepted, some(decision)) => decision.seen
    else => return false
  }

  not is_after(species.mark_against(by.moves), seen)
}

// What every change does to a valid state.
pub spec fn State.follows(self, earlier: State) -> Bool {
  opaque

  @is_valid()
    and @keeps_history_of(earlier)
    and @notes_true_uses(earlier)
    and @keeps_protection_of(earlier)
}

pub spec fn State.names_every_species(self) -> Bool {
  every id: Int { @is_named(id) }
}

// If this species is accepted, its stored name is the right one, and each of its specimens is on
// record as having gone by that name.
pub spec fn State.is_named(self, id: Int) -> Bool {
  opaque

  // A proof's Int may be larger than any key can be.
  if Int.min_value() <= id <= Int.max_value() and @species.row(id) is some(species) {
    @goes_by(id, species.name) and @has_noted(id, species.name)
  }
}

// The same rule as `is_name_of`, for whichever specimens a species has.
pub spec fn State.goes_by(self, id: Int, spelling: Spelling?) -> Bool {
  if spelling is none {
    return every key: Text {
      if @names.row(key) is some(name) and @holds(id, name.reference) { not name.is_eligible }
    }
  }

  any own: Text {
    @names.row(own) is some(winner)
      and spelling == winner.spelling
      and winner.is_eligible
      and @holds(id, winner.reference)
      and every key: Text {
        if @names.row(key) is some(name) and @holds(id, name.reference) {
          priority.holds_against(winner, name)
        }
      }
  }
}

pub spec fn State.has_noted(self, id: Int, spelling: Spelling?) -> Bool {
  every key: Text {
    if spelling is not none and @name_in(id, key)?.spelling == spelling {
      every barcode: Text {
        if @holds(id, barcode) { @name_uses.row((key, barcode)) is not none }
      }
    }
  }
}

pub spec fn State.keeps_uses_of(self, earlier: State) -> Bool {
  every use: (Text, Text) {
    if earlier.name_uses.row(use) is not none { @name_uses.row(use) is not none }
  }
}

// Species `id` has the names that it had, and no others.
pub spec fn State.has_same_names(self, earlier: State, id: Int) -> Bool {
  every key: Text { @name_in(id, key) == earlier.name_in(id, key) }
}

pub spec fn State.name_in(self, id: Int, key: Text) -> Name? {
  if @names.row(key) is some(name) and @holds(id, name.reference) { some(name) } else { none }
}

pub proof fn same_names_same_winner(before: State, after: State, id: Int, spelling: Spelling?) {
  require before.goes_by(id, spelling), after.has_same_names(before, id)
  claim after.goes_by(id, spelling)
}

// A change leaves a species rightly named if it leaves its specimens, names and name alone.
pub proof fn stays_named(before: State, after: State) {
  require after.keeps_uses_of(before)
  claim every id: Int {
    if before.is_named(id) and after.leaves_alone(before, id) { after.is_named(id) }
  }
}

pub spec fn State.leaves_alone(self, earlier: State, id: Int) -> Bool {
  if @species.row(id) is some(now) {
    earlier.species.row(id) is some(was)
      and now.name == was.name
      and @has_same_names(earlier, id)
      and every barcode: Text { @holds(id, barcode) == earlier.holds(id, barcode) }
  }
}
