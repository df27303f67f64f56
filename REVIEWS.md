# Reviews

## 2027-01-08, of c1048a8 (undo a regrouping)

Two bugs, both at the edges of undo. No data was lost, and nothing panicked. The examples use the
ticket's three species, at revision 6.

### Bugs

**1. The undo of a regrouping from before the upgrade can take older specimens for ones filed since.**
It needs a regrouping that was sent from a stale base, and whose specimens were regrouped again.
On a build of 99bcf57:

1. Cyd sends the group {C2} (regrouping 1, revision 7).
2. {H1, H2} is filed as a new species (revision 8).
3. Ann sends the group {B3} from base 6, which is merged (regrouping 2, revision 9).
4. Bob sends the group {B1, B2, B3, H1, H2} from base 9.
5. After the upgrade, Ann undoes regrouping 2.

- Right: 202, a rival that gives {B1, B2, B3} and {H1, H2} if it's accepted. H1 and H2 were filed
  before her regrouping, so the undo would change a species. That's the answer when all five steps are
  taken on today's build, and the ticket says that undo works for saved regroupings.
- Seen: 409 `nothing_to_undo`, though {B1, B2, B3} isn't back. Neither README.md nor NOTES.md allows
  that.

Or in step 4, have Bob send {A1, A2, B1, B2, B3}, and then {A1, A2}, {B1, B2, H1, H2} and {B3}, each
from the current revision. The curator accepts Ann's undo.

- Right: {B1, B2, B3} and {H1, H2}, by rule 13, as on today's build.
- Seen: one species {B1, B2, B3, H1, H2}, so H1 and H2 go by "Poa bella". The undo has `base` 7.
  NOTES.md warns of a base that's too early, but promises the earliest revision that the regrouping
  could have made, and the saved data shows that Cyd's made 7. The preview has the five specimens, with
  no sign that two of them don't belong.

**2. An undo that's past the limit on a species' size is kept as a rival.** On a fresh server, file X0
to X19999 as one species. Ann sends the group {X0}, and Y1 is filed with X0. Her undo now gets 409
`too_large`, rightly. Bob sends the group {X0, Y1} from the current revision, and she undoes again.

- Right: 409 `too_large` again, with nothing saved. It would still make a species of 20,001, and
  README.md says that an undo past the limits on size gets 409.
- Seen: 202. The rival's preview and its acceptance both get 409 `too_large`, and it disputes Bob's
  species until the curator rejects it.

### For the owner to decide

Each is as NOTES.md says, and was seen on the built server.

- **Should a botanist be able to undo two of their own slips, the last one first?** Ann combines
  species 1 and 2, and then that with 3. Her undo of the second is merged. Her undo of the first is a
  rival (202), though the species is just as that regrouping left it, and nobody else has done anything.
  It's then disputed, so she can't mend it by hand either. The curator's undo is a rival too.
- **Should a regrouping that has been undone get 409 for good?** Ann splits off B3 and undoes that, and
  Bob moves B2 with A1. If her undo is sent again, it's a rival, and disputes both of Bob's species.
- **Is a guessed revision good enough for old regroupings?** Even with bug 1 mended, the data may not
  show whether a specimen was filed before or after one. The reply doesn't say that `base` is a guess.
- **Should waiting rivals have a limit?** With 700 over two species of 20,000, the curator's undo of
  the regrouping that combined those from single specimens got 413. With 300 it took 4 seconds.
- **Should a newly filed species be protected?** {D1, D2} is filed, and the group {A1, A2, D1} from
  base 6 divides it and is merged.
- **Should "Mentha x piperita" and "Mentha × piperita" be one name?** Both can be registered, and be
  the accepted names of different species.

### What else was tried, and was right

- 4,200 random steps against a separate model written from the documents: filing, names, groups and
  moves from stale bases, undos, previews, acceptances and rejections, and then a restart.
- 300 random histories on the build before undo, whose regroupings were undone after the upgrade.
- Undo by a stranger, another botanist, a removed author, their namesake and a later curator. Sixteen
  undos at once, and an `Idempotency-Key` repeated across a kill.
- Malformed bodies, ids and dates, and names with odd characters, looked up by path.
- Undoing and redoing 40,000 named species (at most 3.2 seconds), and paging to 3 wrong labels among
  160,000.
- A data file cut short. After a clean stop the server refuses it, and after a kill it logs the loss.

README.md's section on proofs was checked against the claims, and is corrected in the next commit.
