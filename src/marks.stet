// Marks, which keep a regrouping from being undone by someone who hasn't seen it (rule 5 of
// NOTES.md).
//
// A regrouping that's merged or accepted leaves its mark on what it asked for, even if that was
// already so. A later regrouping hasn't seen a mark whose revision is after its base. If it would
// change what such a mark protects, it clashes, and is kept as a rival. There are four kinds:
//
// - `Species.drawn` is left on the species of each group, and of each move's anchor. Groups clash
//   with it if they would change that species.
// - `Species.grouped` is left on the species of each group, and never by a move. Moves clash with
//   it if they would change that species. So several people can move specimens into one species.
// - `State.last_listed` is left on a move's specimens and on its anchor. Moves clash with it if
//   they would take that specimen to another species.
// - `State.last_moved` is left on a move's specimens alone. Moves clash with it if they would bring
//   another specimen to that one, which may not be where their sender saw it.
//
// A new mark replaces the last of its kind. What's left behind of a species keeps both of its
// marks, and an anchor's species keeps its `grouped` mark whatever joins it. Filing leaves no mark.
// `regroup.redraw` and `moves.note_made` leave marks, and `opinions.conflicts` finds the clashes.
//
// A dispute isn't a mark, since it holds up even the botanists who have seen it. A specimen's
// "protection" is its species' marks and disputes together.
part of state

// A mark: the regrouping that left it, and the revision that this made.
pub data Drawing { regrouping: Int, revision: Int }

// Returns whether a regrouping may break up or enlarge this species, if it comes from someone who
// has seen the checklist up to revision `seen`. `mark` is what protects it against that regrouping.
pub fn State.may_change(
  self,
  species: Species,
  mark: Drawing?,
  seen: Int,
  by_curator: Bool,
) -> Bool {
  not is_unseen(mark, seen) and (by_curator or not @is_disputed(species))
}

fn is_unseen(mark: Drawing?, seen: Int) -> Bool { mark is some(drawn) and drawn.revision > seen }

pub spec fn is_after(mark: Drawing?, seen: Int) -> Bool {
  mark is some(drawn) and drawn.revision > seen
}

pub spec fn State.drawing_of(self, barcode: Text) -> Drawing? { @species_with(barcode)?.drawn }

pub spec fn State.grouping_of(self, barcode: Text) -> Drawing? { @species_with(barcode)?.grouped }

pub spec fn Species.mark_against(self, moves: [Move]) -> Drawing? {
  if moves.is_empty() { @drawn } else { @grouped }
}
