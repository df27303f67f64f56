// Rules 5 and 11 of NOTES.md, tried on generated histories. These tests ask what happens to
// people's work, and know nothing of how a clash is found.
import ./checklist { NewSpecimen }
import ./opinions
import ./state { Barcode, Decision, Regrouping }

const barcodes: List<Barcode> = ["a", "b", "c", "d", "e", "f", "g", "h"]

type Pick = Int where 0 <= it <= 7
type Picks = List<Pick> where 1 <= it.size <= 3
type Pairs = List<(Pick, Pick)> where 1 <= it.size <= 2  // Each is a specimen and its anchor.
type Action = move(Pairs) | group(Picks) | accept | reject
data Step { action: Action, behind: Pick }
type History = List<Step> where it.size <= 12

fn four_pairs() -> State {
  var state = State {}
  for pair in barcodes.chunks(2) {
    _ = checklist.found_species(edit state, pair.map(barcode => NewSpecimen { barcode }))
  }

  state
}

fn State.base(self, behind: Pick) -> Int { max(@revision - behind, 0) }

fn opinion(base: Int) -> Regrouping {
  Regrouping { author: "ann", submitted_at: Moment.epoch(), note: "", base, groups: [] }
}

// Returns none for moves that would get 422.
fn moving(state: State, pairs: Pairs, behind: Pick) -> Regrouping? {
  moves =
    pairs.map(((one, anchor)) => Move { specimens: [barcodes[one]], anchor: barcodes[anchor] })
  check_barcodes(state, moves) catch _ { return none }
  Regrouping { ..opinion(state.base(behind)), moves }
}

// Sends it as a botanist, and returns whether it was merged.
fn merges(edit state: State, take regrouping: Regrouping) -> Bool {
  id = opinions.submit(edit state, regrouping, by_curator: false)
  state.regroupings.get(id)?.status == some(:merged)
}

// Returns the regrouping that the step applied, if any.
fn take_step(edit state: State, step: Step) -> Regrouping? {
  seen = state.base(step.behind)
  decision = Decision { curator: "cora", decided_at: Moment.epoch(), reason: "", seen }
  waiting = state.regroupings.all_with_key(it => it.status, "rival").keys()
  sent = match step.action {
    :move(pairs) => try moving(state, pairs, step.behind)
    :group(picks) => Regrouping {
      ..opinion(seen),
      groups: [Set.of(picks.map<Text>(it => barcodes[it])).keys()],
    }
    :accept => {
      id = try waiting.first()
      _ = opinions.accept(edit state, id, decision) catch error.Error { status: 409, .. } {
        return none
      }

      return state.regroupings.get(id)
    }
    :reject => {
      opinions.reject(edit state, try waiting.first(), decision)
      return none
    }
  }

  if merges(edit state, sent) { sent } else { none }
}

fn State.species_around(self, barcode: Str) -> List<Text> { @members(@specimen(barcode).species) }

fn moves_any(regrouping: Regrouping, of: [Text]) -> Bool {
  regrouping.moves.any(move => move.barcodes().any(barcode => of.has(barcode)))
}

test "nobody undoes a move that they hadn't seen, and no move changes unseen groups" (
  history: History,
) {
  var state = four_pairs(), made = List<(Int, Regrouping)>()  // each with the revision that it made
  for step in history {
    (before, seen) = (copy state, state.base(step.behind))
    applied = take_step(edit state, step) else continue
    for (made_at, unseen) in made.filter(((revision, _)) => revision > seen) {
      for move in unseen.moves {
        if before.species_around(move.anchor).has(move.specimens[0]) {
          expect state.species_around(move.anchor).has(move.specimens[0])
        }
      }

      // Moves may take a group apart and happen to put it together again somewhere else.
      for group in unseen.groups.map(it => it.sorted()) {
        was_moved = made.any(((at, since)) => at > made_at and moves_any(since, group))
        if before.species_around(group[0]) == group and not was_moved {
          expect state.species_around(group[0]) == group
        }
      }
    }

    made.push((state.revision, applied))
  }
}

// Returns every specimen's species after both are sent, or none unless both are merged.
fn after_both(state: State, first: Regrouping, second: Regrouping) -> List<List<Text>>? {
  var after = copy state
  if not merges(edit after, first) or not merges(edit after, second) { return none }
  barcodes.map(barcode => after.species_around(barcode))
}

fn merges_alone(state: State, regrouping: Regrouping) -> Bool {
  var after = copy state
  merges(edit after, regrouping)
}

// Ann's moves are generated, and Bob tries every single one.
test "moves that each merge alone both merge, in either order, unless one moves what the other lists" (
  history: History,
  pairs: Pairs,
  ann_behind: Pick,
  bob_behind: Pick,
) {
  set_time_limit(2m)
  var state = four_pairs()
  for step in history { _ = take_step(edit state, step) }
  anns = moving(state, pairs, ann_behind) else return
  if not merges_alone(state, anns) { return }
  for one in 0..8 {
    for anchor in 0..8 {
      bobs = moving(state, [(one, anchor)], bob_behind) else continue
      if moves_any(anns, bobs.listed()) or moves_any(bobs, anns.listed()) { continue }
      if merges_alone(state, bobs) {
        grouping = after_both(state, anns, bobs)
        expect grouping is not none and grouping == after_both(state, bobs, anns)
      }
    }
  }
}
