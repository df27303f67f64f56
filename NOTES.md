# Notes

## Rules that must always hold

1. Every specimen is in exactly one accepted species, and no regrouping loses one.
2. A name is always in the species that holds its reference specimen.
3. A species goes by its oldest eligible name, unless the curator has recorded an exception.
4. Looking up a species that was divided, by name or by number, shows every species that its
   specimens are in today.
5. Nobody's grouping is undone by someone who hadn't seen it, even once its dispute has ended. The
   later opinion is kept for the curator, and changes no species until the curator accepts it. The
   one exception is that a move may supersede a species that an unseen move had changed, if no unseen
   `groups` drew it and the unseen move's specimens aren't parted from their `with`.
6. A folder is on the list for new labels exactly when its label isn't its species' accepted name, and
   that name can always be recorded as its label.
7. Only the curator settles rival opinions, corrects names and records exceptions.
8. A species is disputed exactly while a rival that raised one of its disputes is waiting, and
   meanwhile only the curator regroups it.
9. No saved name is lost, and every spelling that reached it still does. A name forgets specimens only
   when the curator sends `mistaken` for it, and respelling one changes no name's species, status or
   successors.
10. A move takes just its `specimens` elsewhere. All others are together exactly if they were before.
11. Within the limits on size, two botanists' moves that would each merge alone both merge, in either
    order and with the same grouping, if neither has in `specimens` a specimen that the other lists.
12. An undo brings back just the species that its regrouping superseded, apart from specimens filed
    since.
13. Only a regrouping's author or the curator undoes it, and both regroupings stay on record.

## Other rules

- The service applies no rule of the botanical code to a name's eligibility, not even its starting year.
- Of two equally old names, the one that was registered first wins. A date with no day, or no month,
  comes after every fuller date in that month or year.
- An exception goes with its name, and beats every other name in whichever species holds the reference
  specimen. If two meet, the later one wins. An ineligible name can't have one.
- A species with no eligible name has a null name, and its folders should be blank. An ineligible
  name is reported as a synonym even there.
- A name's successors are the species of its reference specimen and of every specimen whose species
  has gone by it here, since it was last `mistaken`. So a name that has only been a synonym has one.
- An accepted species' id in a group also takes in the specimens that were filed there after the base.
  If someone has since split one of those off, the regrouping is a rival, though it would be merged if
  it listed the barcodes that its author saw.
- A specimen that was filed after the base of some `groups`, and that they don't list, goes with its
  species if all the rest of that goes to one group. Otherwise it stays behind, perhaps alone. A move
  never takes it along. That's so even if it was filed apart, and combined with that species later.
- A group that is already a species, or a specimen that's already with its `with`, changes no species
  or id and never conflicts, but counts as drawn or listed anew. That's so in an undo too.
- A barcode may be repeated within one move's `specimens`.
- What a regrouping leaves behind stays as protected as it was. Against moves, the species of a `with`
  counts as drawn by just the `groups` that it did before, whatever joins it.
- A rival's `conflicts` are worked out from its base whenever it's shown.
- The `outcome` of moves has the species of each `with`, once and in the order sent, and then what's
  left of the others that lost specimens.
- A superseded species' id in a group means the specimens that it had. Filing into it gets 409.
- Names and labels are compared without regard to case, to how much space is between words, or to
  space before or after a full stop or the sign ×. The letter x isn't that sign. They're shown as they
  were written. Homonyms need their authors in the name, as in "Carex alba Scop.". Barcodes are
  compared exactly.
- A date of publication is written as 1753, 1753-05 or 1753-05-01.
- Specimens and names are never deleted. If a misspelled name has the wrong letters, so that it can't
  be respelled, the curator makes it ineligible, and the right one is registered.
- A removed botanist's regroupings stay, under their name. A later account with that name isn't
  their author.
