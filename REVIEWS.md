# Reviews

## 2027-01-08, of c1048a8 (undo a regrouping)

Two bugs, both at the edges of undo. No data was lost, and nothing panicked. The examples use the
ticket's three species, at revision 6.

### Bugs

**1. The undo of a regrouping from before the upgrade can take older specimens for ones filed since.**
It needs a regrouping that was sent from a stale base, and whose specimens were regrouped again.
On a build of 99bcf57:

1. Cyd sends the group {C2} (regrouping 1, revision 7).
2. {H1, H2} is filed as a new species (revision 8).
3. Ann sends the group {B3} from base 6, which is merged (regrouping 2, revision 9).
4. Bob sends the group {B1, B2, B3, H1, H2} from base 9.
5. After the upgrade, Ann undoes regrouping 2.

- Right: 202, a rival that gives {B1, B2, B3} and {H1, H2} if it's accepted. H1 and H2 were filed
  before her regrouping, so the undo would change a species. That's the answer when all five steps are
  taken on today's build, and the ticket says that undo works for saved regroupings.
- Seen: 409 `nothing_to_undo`, though {B1, B2, B3} isn't back. Neither README.md nor NOTES.md allows
  that.

Or in step 4, have Bob send {A1, A2, B1, B2, B3}, and then {A1, A2}, {B1, B2, H1, H2} and {B3}, each
from the current revision. The curator accepts Ann's undo.

- Right: {B1, B2, B3} and {H1, H2}, by rule 13, as on today's build.
- Seen: one species {B1, B2, B3, H1, H2}, so H1 and H2 go by "Poa bella". The undo has `base` 7.
  NOTES.md warns of a base that's too early, but promises the earliest revision that the regrouping
  could have made, and the saved data shows that Cyd's made 7. The preview has the five specimens, with
  no sign that two of them don't belong.

**2. An undo that's past the limit on a species' size is kept as a rival.** On a fresh server, file X0
to X19999 as one species. Ann sends the group {X0}, and Y1 is filed with X0. Her undo now gets 409
`too_large`, rightly. Bob sends the group {X0, Y1} from the current revision, and she undoes again.

- Right: 409 `too_large` again, with nothing saved. It would still make a species of 20,001, and
  README.md says that an undo past the limits on size gets 409.
- Seen: 202. The rival's preview and its acceptance both get 409 `too_large`, and it disputes Bob's
  species until the curator rejects it.

### For the owner to decide

Each is as NOTES.md says, and was seen on the built server.

- **Should a botanist be able to undo two of their own slips, the last one first?** Ann combines
  species 1 and 2, and then that with 3. Her undo of the second is merged. Her undo of the first is a
  rival (202), though the species is just as that regrouping left it, and nobody else has done anything.
  It's then disputed, so she can't mend it by hand either. The curator's undo is a rival too.
- **Should a regrouping that has been undone get 409 for good?** Ann splits off B3 and undoes that, and
  Bob moves B2 with A1. If her undo is sent again, it's a rival, and disputes both of Bob's species.
- **Is a guessed revision good enough for old regroupings?** Even with bug 1 mended, the data may not
  show whether a specimen was filed before or after one. The reply doesn't say that `base` is a guess.
- **Should waiting rivals have a limit?** With 700 over two species of 20,000, the curator's undo of
  the regrouping that combined those from single specimens got 413. With 300 it took 4 seconds.
- **Should a newly filed species be protected?** {D1, D2} is filed, and the group {A1, A2, D1} from
  base 6 divides it and is merged.
- **Should "Mentha x piperita" and "Mentha × piperita" be one name?** Both can be registered, and be
  the accepted names of different species.

### What else was tried, and was right

- 4,200 random steps against a separate model written from the documents: filing, names, groups and
  moves from stale bases, undos, previews, acceptances and rejections, and then a restart.
- 300 random histories on the build before undo, whose regroupings were undone after the upgrade.
- Undo by a stranger, another botanist, a removed author, their namesake and a later curator. Sixteen
  undos at once, and an `Idempotency-Key` repeated across a kill.
- Malformed bodies, ids and dates, and names with odd characters, looked up by path.
- Undoing and redoing 40,000 named species (at most 3.2 seconds), and paging to 3 wrong labels among
  160,000.
- A data file cut short. After a clean stop the server refuses it, and after a kill it logs the loss.

README.md's section on proofs was checked against the claims, and is corrected in the next commit.

## 2027-01-08, of 030eb2b (a second look at the same code)

This one looked at names, labels, accounts, storage and scale. It found one minor bug, which needs
data from the first version. The two bugs above are still open. Examples begin from the ticket's three
species at revision 6, unless they file their own.

### Bug

**A folder can be listed for a label that the server refuses to record.** It needs an accepted name
that was saved before invisible characters were refused (f72804e).

1. On a build of 7f1e1fe, file K1 with the label "Quercus robur". Register `"Quercus ro\u00adbur"` on
   it, with a soft hyphen, as when a name is pasted from a PDF.
2. Start today's build on that data. `GET /relabelling` lists K1, with that `accepted_name`.
3. Send that very text to `PUT /specimens/K1/label`.

- Right: 200, and K1 leaves the list, since its folder now has its species' accepted name (rule 6).
- Seen: 400, "can't have an invisible character". The label "Quercus robur" gets 200, but K1 stays
  listed, with a `label` and an `accepted_name` that look the same. The curator can get round it by
  making the name ineligible and registering the plain spelling.

A saved name such as "Poa alba;.." from that version also gets 400 when it's looked up by its own
spelling, though it's found if a space is added.

### For the owner to decide

Each was seen on the built server, and is allowed by README.md and NOTES.md, or not mentioned there.

- **Should a slip that has been put right stay in a name's successors?** "Poa nova" is registered on B3
  with the year 1190, and the curator corrects that to 1910. Once B3 is split off, the name has
  {B1, B2} as a successor too. `mistaken` only applies to a wrong reference. The order of entry does the
  same: if a species' synonym is registered just before its older name, the synonym has every part of
  a later split as a successor, and if just after, only its own.
- **Should the curator be able to correct a name's capitals?** Once "Poa Dura" is registered, the list
  asks for that on folders. NOTES.md's cure for a misspelling fails, since "Poa dura" gets 409
  `name_taken` even after the first is made ineligible.
- **Should a regrouping that was sent twice be harder to undo?** Ann sends the move of B2 with A1
  twice, with no `Idempotency-Key`, and both get 201. Undoing the second gets 409 `nothing_to_undo`.
  Undoing the first is a rival, and disputes {A1, A2, B2}, though nothing has changed since.
- **Is a species that was filed apart, and then combined, just "filed since"?** {D1, D2} is filed, and
  Bob combines it with {A1, A2} from base 7. Ann's group {A1, A2} from base 6 gets 201 `merged`, but the
  species still has all four, and the curator never sees that they differ. Bob's undo is then a rival.
- **Should an acceptance be refused if names have changed since the preview?** A rival's preview at
  revision 7 shows {B2, B3} with no name. "Poa vetus" is registered on B3, and accepting from base 7 gets
  200 and makes a species of that name. A specimen that's filed in between can join it too.
- **Should marks that look alike make different names?** With "Poa dura L'Hér." registered, the same
  with a curly apostrophe gets 404, and a folder so labelled is listed. Such pairs can both be
  registered, as can "Capsella bursa-pastoris" with each of three kinds of hyphen.
- **Is the cost of a move in a large species acceptable?** Moving one sheet between two species of
  19,000 takes a quarter of a second, and keeps about 2 MB of memory for good. With two species of
  5,000 and `STET_MEMORY` at 512 MiB, the 854th such move got 507.
- **Should `/healthz` fail when nothing can be saved?** It answered 200 while filing got 507 at a limit
  on file size, and 503 after the data folder was removed or replaced. When the folder was swapped for a
  backup under the running server, one more filing got 201 first, and wasn't there after a restart.

### What else was tried, and was right

- 4,000 random steps against a separate model of partial dates, ties, corrections, mistaken references,
  exceptions, other spellings, successors and the paged list of folders, with a kill in each run.
- Fifteen stops and kills under eight writers. All 3,843 finished rounds of filing, naming, splitting
  and labelling were there afterward. Acceptances raced with rejections, and eight registrations of one
  name raced, and just one won each time.
- A million specimens with 30,000 names: paging, the largest regroupings while others previewed and
  labelled, 40 moves at once, and a restart after a kill (4 seconds).
- Odd `PATCH` bodies, queries, labels and account names. Sessions after a new password, a logout and a
  kill. Starting with a botanist's or a removed curator's name as `CURATOR_NAME`.
- A second server on the same data (refused), data reached through a link, and a data file that
  couldn't grow (just the acknowledged batches were kept).
