// Rules 5 and 11 of NOTES.md, tried on generated histories. These tests ask what happens to
// people's work, and know nothing of how a clash is found.
import ./checklist { NewSpecimen }
import ./histories {
  Pairs, Pick, Picks, Step, barcodes, grouping, is_merged, moving, revision_seen, species_around,
}
import ./opinions
import ./state { Decision, Regrouping }

type Action = move(Pairs) | group(Picks) | accept | reject
type History = List<Step<Action>> where it.size <= 12

fn four_pairs() -> State {
  var state = State {}
  for letter in "abcd".chars {
    pair = [1, 2].map(number => NewSpecimen { barcode: "{letter}{number}" })
    _ = checklist.found_species(edit state, pair)
  }

  state
}

// Sends it as a botanist, and returns whether it was merged.
fn merges(edit state: State, take regrouping: Regrouping) -> Bool {
  id = opinions.submit(edit state, regrouping, by_curator: false)
  is_merged(state, id)
}

// Returns the regrouping that the step applied, if any.
fn send_or_settle(edit state: State, step: Step<Action>) -> Regrouping? {
  seen = revision_seen(state, step.behind)
  decision = Decision { curator: "cora", decided_at: Moment.epoch(), reason: "", seen }
  waiting = state.regroupings.all_with_key(it => it.status, "rival").keys()
  regrouping = match step.action {
    :move(pairs) => try moving(state, pairs, seen)
    :group(picks) => grouping(state, picks, seen)
    :accept => {
      id = try waiting.first()
      _ = opinions.accept(edit state, id, decision) catch error.Error { status: 409, .. } {
        return none
      }

      return state.regroupings.get(id)
    }
    :reject => {
      opinions.reject(edit state, try waiting.first(), decision)
      return none
    }
  }

  if merges(edit state, regrouping) { regrouping } else { none }
}

fn moves_any(regrouping: Regrouping, of: [Text]) -> Bool {
  regrouping.moves.any(move => move.barcodes().any(barcode => of.has(barcode)))
}

test "nobody undoes a move that they hadn't seen, and no move changes unseen groups" (
  history: History,
) {
  // each with the revision that it made
  var state = four_pairs(), made = List<(Int, Regrouping)>()
  for step in history {
    (before, seen) = (copy state, revision_seen(state, step.behind))
    applied = send_or_settle(edit state, step) else continue
    for (made_at, unseen) in made.filter(((revision, _)) => revision > seen) {
      for move in unseen.moves {
        if species_around(before, move.anchor).has(move.specimens[0]) {
          expect species_around(state, move.anchor).has(move.specimens[0])
        }
      }

      // Moves may take a group apart and happen to put it together again somewhere else.
      for group in unseen.groups.map(it => it.sorted()) {
        was_moved = made.any(((at, since)) => at > made_at and moves_any(since, group))
        if species_around(before, group[0]) == group and not was_moved {
          expect species_around(state, group[0]) == group
        }
      }
    }

    made.push((state.revision, applied))
  }
}

// Returns every specimen's species after both are sent, or none unless both are merged.
fn after_both(state: State, first: Regrouping, second: Regrouping) -> List<List<Text>>? {
  var after = copy state
  if not merges(edit after, first) or not merges(edit after, second) { return none }
  barcodes(after).map(barcode => species_around(after, barcode))
}

fn merges_alone(state: State, regrouping: Regrouping) -> Bool {
  var after = copy state
  merges(edit after, regrouping)
}

// Ann's moves are generated, and Bob tries every single one.
test "moves that each merge alone both merge, in either order, unless one moves what the other lists" (
  history: History,
  pairs: Pairs,
  ann_behind: Pick,
  bob_behind: Pick,
) {
  set_time_limit(2m)
  var state = four_pairs()
  for step in history { _ = send_or_settle(edit state, step) }
  anns = moving(state, pairs, revision_seen(state, ann_behind)) else return
  if not merges_alone(state, anns) { return }
  for one in 0..8 {
    for anchor in 0..8 {
      bobs = moving(state, [(one, anchor)], revision_seen(state, bob_behind)) else continue
      if moves_any(anns, bobs.listed()) or moves_any(bobs, anns.listed()) { continue }
      if merges_alone(state, bobs) {
        species = after_both(state, anns, bobs)
        expect species is not none and species == after_both(state, bobs, anns)
      }
    }
  }
}
