# Notes

## Open questions about the spec

- **When are two groupings incompatible?** Here, when they have groups that share a specimen without
  being the same. So if two botanists each add a different specimen to one species, neither having
  seen the other's work, the second is kept as a rival.
- **May a botanist revise a grouping that they have seen?** Here they may, until a rival opinion has
  disputed it. From then on only the curator regroups those specimens, or a botanist could get round
  the curator by sending a rival opinion again.
- **What makes a name eligible?** Here whoever registers it says so, and the curator can correct it.
  The service applies no rule of the botanical code, not even its starting year.
- **Which of two equally old names wins?** Here the one that was registered first. A date with no
  day, or no month, comes after every fuller date in that month or year.
- **How far does an exception reach?** Here it goes with its name, and beats every other name in
  whichever species holds the reference specimen. If two meet, the later one wins. An ineligible name
  can't have one.
- **Who may read the checklist?** Here only those whom the curator has given an account.

## Rules that must always hold

1. Every specimen is in exactly one accepted species, and no regrouping loses one.
2. A name is always in the species that holds its reference specimen.
3. A species goes by its oldest eligible name, unless the curator has recorded an exception.
4. Looking up a species that was divided, by name or by number, shows every species that its
   specimens are in today.
5. Nobody's grouping is undone by someone who hadn't seen it. The later opinion is kept for the
   curator, and changes no species until the curator accepts it.
6. A folder is on the list for new labels exactly when its label isn't its species' accepted name.
7. Only the curator settles rival opinions, corrects names and records exceptions.
