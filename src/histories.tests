// Helpers for the tests that play generated histories straight on a State. Each of those has its
// own kinds of action, so that most of its steps bear on its subject.
import ./moves
import ./state { Barcode, Move, Regrouping, State }

// A Pick chooses among the specimens that there are by then.
pub type Pick = Int where 0 <= it <= 7
pub type Picks = List<Pick> where 1 <= it.size <= 3
pub type Pairs = List<(Pick, Pick)> where 1 <= it.size <= 2  // Each is a specimen and its anchor.

// `behind` chooses how many of the latest revisions whoever takes the action hasn't seen.
pub data Step<A> { action: A, behind: Pick }

pub fn revision_seen(state: State, behind: Int) -> Int { max(state.revision - behind, 0) }

pub fn barcodes(state: State) -> List<Text> { state.specimens.all().keys() }

pub fn picked(state: State, pick: Pick) -> Barcode {
  barcodes(state)[pick % state.specimens.size()]
}

pub fn species_around(state: State, barcode: Str) -> List<Text> {
  state.members(state.specimen(barcode).species)
}

pub fn is_merged(state: State, id: Int) -> Bool {
  state.regroupings.get(id)?.status == some(:merged)
}

fn opinion(base: Int) -> Regrouping {
  Regrouping { author: "ann", submitted_at: Moment.epoch(), note: "", base, groups: [] }
}

pub fn grouping(state: State, picks: Picks, base: Int) -> Regrouping {
  Regrouping { ..opinion(base), groups: [Set.of(picks.map<Text>(it => picked(state, it))).keys()] }
}

// Returns none for moves that would get 422.
pub fn moving(state: State, pairs: Pairs, base: Int) -> Regrouping? {
  wanted = pairs.map(((one, anchor)) => {
    Move { specimens: [picked(state, one)], anchor: picked(state, anchor) }
  })

  moves.check_barcodes(state, wanted) catch _ { return none }
  Regrouping { ..opinion(base), moves: wanted }
}
