# Shared Plant Name Checklist

An HTTP service where botanists jointly split and combine species. Every name is tied to one
reference specimen, and a species takes the oldest eligible name whose reference specimen it holds.
The service merges regroupings, keeps incompatible ones as rival opinions for the curator, says what
an old name means today, and lists the folders that need new labels. [NOTES.md](NOTES.md) has the
rules that must always hold, and the finer ones that this page leaves out.

## Running it

Build the server and start it:

    stet build
    CURATOR_NAME=cora CURATOR_PASSWORD='a long password' tmp/main

The first start makes the curator's account. The server listens on `HOST` and `PORT` (127.0.0.1 and
8080), and keeps its data in the folder `DATA` (data). In another shell:

    TOKEN=$(curl -s 127.0.0.1:8080/login --json '{"name": "cora", "password": "a long password"}' |
      sed 's/.*"token":"\([^"]*\)".*/\1/')
    api() { route=$1; shift; curl -s -w '\n' -H "Authorization: Bearer $TOKEN" "127.0.0.1:8080$route" "$@"; }

    # One species with two names. The older is accepted.
    api /species --json '{"specimens": [{"barcode": "K1", "label": "Quercus robur"},
      {"barcode": "K2", "label": "Quercus robur"}, {"barcode": "K3", "label": "Quercus robur"}]}'
    api /names --json '{"name": "Quercus robur", "published": "1753-05-01", "reference": "K1"}'
    api /names --json '{"name": "Quercus petraea", "published": "1784", "reference": "K3"}'

    # Splitting off K3 revives its name. The old name now has two successors, and K3 needs a label.
    api /regroupings --json '{"base": 3, "groups": [{"specimens": ["K3"]}]}'
    api /names/Quercus%20robur
    api /relabelling

    # An incompatible opinion from the same base waits for the curator.
    api /regroupings --json '{"base": 3, "groups": [{"specimens": ["K2", "K3"]}]}'
    api /regroupings/2/preview
    api /regroupings/2/accept --json '{"base": 4}'

    # Refiling one sheet is a move. K2 goes back to the species that has K1.
    api /regroupings --json '{"base": 5, "moves": [{"specimens": ["K2"], "with": "K1"}]}'

    # That was regrouping 3, and a slip. Undoing it puts back {K2, K3} and {K1}, under new ids.
    api /regroupings/3/undo --json '{"note": "wrong sheet"}'

To replace a curator, start the server with a new `CURATOR_NAME`, which no account has had, and its
`CURATOR_PASSWORD`. The new curator logs in, finds the old one's id with `GET /botanists`, and sends
`DELETE /botanists/:id`. That ends the old one's sessions, and their decisions and exceptions stay.
Removing yourself or a later curator gets 403, so one always remains. A login's `role` is 0 for a
botanist, 1 for the first curator, and higher for each later one.

Two things matter to whoever looks after the server:
- **Never replace `DATA` under a running server,** as when you restore a backup. Stop it first, or it
  may report a change as saved that is gone after a restart.
- `GET /healthz` only says that the server is running. It gives 200 even while nothing can be saved.

## Regrouping

A regrouping has either `moves` or `groups`, and is applied whole or not at all.

| To | Send |
|-|-|
| Refile a sheet in the species that has K1 | `"moves": [{"specimens": ["K2"], "with": "K1"}]` |
| Split two specimens off | `"groups": [{"specimens": ["K2", "K3"]}]` |
| Combine two species | `"groups": [{"species": [4, 7]}]` |

A move's `specimens` join the species that now holds the specimen `with`, and no other specimen
moves. It's 422 if a specimen is in two moves, or a `with` is in any move's `specimens`.

Each group is to be a whole species, and has its `specimens` and all the specimens of its `species`.
Whatever is left of an old species stays together.

`base` is the `revision` of the checklist that you worked from, which species and names are sent
with. A later regrouping is one that was merged or accepted after that. Yours is `merged` (201),
unless it would change a species that is disputed, or that clashes with a later one:
- For `groups`, a species clashes if any later regrouping *drew* it. Groups draw the species that they
  become, and a move draws the species of its `with`. Filing draws nothing, so a species that has only
  been filed never clashes.
- For `moves`, it clashes if later `groups` drew it, if it would lose a specimen that a later move
  listed (in `specimens` or as `with`), or if it would gain one through a `with` that a later move had
  in its `specimens`. So several botanists can move different sheets into one species.

Otherwise all of it is kept as a `rival` (202), whose `conflicts` are those species. A conflict's
`drawn_by` is the latest regrouping that it clashes with, or else the one that drew the species.

A rival raises a dispute over those species, which passes to any species that takes in their
specimens, and ends everywhere when the rival is accepted or rejected. A species is `disputed` while
any of its disputes lasts, and meanwhile only the curator regroups it. After that, anyone who has
seen it may, even by sending a rejected opinion again. The curator's own rivals list the same
`conflicts` as anyone's, but only dispute the species that clash.

A species that a regrouping changes is `superseded`, and the results get new ids. The old id still
gives its specimens and its `successors`.

### Undoing one

`POST /regroupings/:id/undo` puts back the species that a merged regrouping superseded, whether it had
`groups` or `moves`. Each is whole again, under a new id. A specimen that was filed since goes with
its species if all the rest of that goes to one group, and otherwise stays behind.

The undo is a new regrouping of yours, with those species as its `groups`, in the order of their old
ids, and it can be undone in turn. The original stays `merged`. The undo's `base` is the revision that
the original made. So it's kept as a `rival` (202) if it would change a species that was drawn after
that, even by you, or, unless you're the curator, one that is disputed.

So an undo suits a slip that's noticed at once. After later work on those species, it's better to move
the sheet back, which keeps that work. Undoing a move that was sent twice needs the curator, since the
second changed nothing that could be undone, but counts as later work against the first. An
`Idempotency-Key` header keeps a retry from being made twice.

It's 404 for an unknown id, and 403 unless you're the regrouping's author or the curator. Then it's
409 if the regrouping isn't `merged` (`not_merged`), if it's [`too_old`](#data-from-earlier-versions),
if it superseded no species or the undo would change none (`nothing_to_undo`), or if the undo is past
the limits on size (`too_large`).

## Routes

All but /login and /healthz need a token. Bodies are JSON, and `?` marks a field that may be left out.

| Route | Body | Does |
|-|-|-|
| `POST /species` | `specimens`, each with `barcode`, `details?`, `label?` | Files specimens as a new species |
| `POST /species/:id/specimens` | The same | Files them in that species |
| `GET /species` | | Lists the accepted species |
| `GET /species/:id` | | Shows its name and specimens, and its synonyms or its successors |
| `POST /names` | `name`, `published`, `reference`, `citation?`, `eligible?` | Registers a name. It's eligible unless you say not |
| `GET /names/:name` | | Shows its `status`, `species`, `accepted_name` and `successors` |
| `POST /regroupings` | `base`, either `moves` or `groups`, `note?` | Refiles, splits and combines |
| `POST /regroupings/:id/undo` | `note?` | Puts back the species that it superseded, for its author or the curator |
| `GET /regroupings` | | Lists them. `?status=` is `rival`, `merged`, `accepted` or `rejected` |
| `GET /regroupings/:id` | | Shows its `groups` and `moves`, one of them empty, and its `outcome` or its `conflicts` |
| `GET /regroupings/:id/preview` | | Shows the species that accepting a rival would leave |
| `GET /relabelling` | | Lists the folders whose `label` isn't their `accepted_name` |
| `GET /specimens/:barcode` | | Shows a specimen's species and label |
| `PUT /specimens/:barcode/label` | `label`, which may be null | Records what the folder now says |
| `POST /login`, `POST /logout` | `name`, `password` to log in | Begins or ends a session |
| `PUT /password` | `old_password`, `password` | Changes yours, and gives a new token |

These are for the curator alone:

| Route | Body | Does |
|-|-|-|
| `POST /regroupings/:id/accept` | `base`, `reason?` | Applies a rival to the specimens where they are now. It's 409 if it clashes with a regrouping after this `base` |
| `POST /regroupings/:id/reject` | `reason?` | Turns it down, and keeps it on record |
| `PUT /names/:name/exception` | `reason` | Makes the name beat older ones. `DELETE` withdraws that |
| `PATCH /names/:name` | Any of `name`, `published`, `reference`, `citation`, `eligible`, `mistaken` | Corrects a name |
| `POST /botanists` | `name`, `password` | Adds an account. `GET` lists them, and `DELETE /botanists/:id` removes one |

Accepting a rival uses the names and specimens that there are by then, so its result may differ from an
earlier preview.

Apostrophes and hyphens that look alike make different names. "Poa dura L'Hér." with a straight
apostrophe isn't found by a curly one, both can be registered, and a label with the wrong one is
listed for relabelling. So agree on one kind, and take care with pasted text.

Register a species' oldest name first. A synonym that's registered before it is the accepted name for
a moment, and so has every part of a later split among its successors.

A corrected name keeps its history, so the specimens that went by it still count for its successors.
If they did so through a slip, such as a wrong reference or year, or that order of entry, send
`"mistaken": true`, alone or with any correction. The name then forgets every specimen that has gone by
it, and begins again from the corrected checklist. **Its true history goes as well, and can't be
brought back.** Other names and superseded species keep theirs.

To correct a name's capitals or spaces, send the right spelling as `name`. It's 400, and nothing
changes, unless that's valid as a new name and already reaches this same name. The name is then shown
that way, and its other spellings still reach it. Superseded species, the `outcome` of past regroupings
and labels keep the spelling that they had.

The lists of species, regroupings and folders take `?limit=` (100, or up to 1,000) and `?from=`, which
is the last page's `next`. A page may be short, so go on until `next` is null. An error has an `error`
code, a `message` and often a `field`. A write that repeats an `Idempotency-Key` header within a day
is made once.

## Limits

| What | Limit |
|-|-|
| A barcode | 64 ASCII letters, digits, hyphens, underscores and dots, and no dot at the start |
| A name or a label | 200 bytes |
| Other text, such as a note | 1,000 bytes |
| A request's body | 4 MiB, or 64 KiB on the routes for accounts |
| The specimens that one request files | 1,000 |
| The specimens of one species | 20,000 |
| The specimens of all the species that one regrouping draws on, including that of each `with` | 40,000 |

A name or a label also needs a letter. It can't have a slash, or a control or invisible character, such
as a soft hyphen. Nor can it have just `.` or `..` before or after a semicolon or a backslash, since no
path could then reach it.

A regrouping or an undo that's past either of the last two limits, counting specimens filed since its
base, gets 409 `too_large`, even if it would be a rival. A rival that only becomes too large later goes
on waiting, but can't be previewed or accepted while it is. The largest regroupings hold up other
writers for several seconds.

There's no limit on waiting rivals, and each species stores its open disputes. So a regrouping that
would hand several hundred of them to each of tens of thousands of new species gets 413, and saves
nothing, until some of those rivals are settled.

There's no quota, and nothing is deleted. **Each move in a large species uses memory for good,** since
the species that it supersedes keep their lists of specimens. Moving one sheet between two species of
19,000 keeps about 2 MB, and once memory runs out, such a move gets 507. A regrouping also keeps every
barcode of its groups, so a 60-byte request that names the largest species stores 2.6 MB.

## Data from earlier versions

Back up `DATA` before you start a new version on it, since an earlier one can't open it afterward.
The rest of this section only matters if an earlier version saved some of your data.

**Regroupings from before there was undo** have no record of the revision that they made. It's read
from any of the marks that protect what they drew or moved, and is never guessed. So once later work
has replaced all those marks, an undo gets 409 `too_old`. You can still send the ids of the species
that the regrouping superseded as `groups`. Its author is the account with its author's name, unless
that account was made after it.

**Disputes that were saved without their rivals** belong to all the rivals that were waiting at the
upgrade. They end together when the last of those is settled, or at once if there were none.

**Curators from before one could remove another** count as added together, so only a later curator can
remove them.

**Names that differ only in space beside a full stop or ×** could once both be registered. Each keeps
its facts and history, and is reached by a spelling that has spaces just where it did when it was
registered. Any other spelling reaches the one that was registered first. As a label, any of them is
right for all.

**Names that would be refused today,** such as one with a soft hyphen, were taken by the first version.
`PUT /specimens/:barcode/label` still takes such a text if it's exactly the folder's `accepted_name`,
but it can't be given as a label while filing. To look up or correct a name such as "Poa alba;..",
which no path can hold, put a space next to its dots: `GET /names/Poa%20alba;%20..`.

## What's proved, and what isn't

`stet prove --thorough` checks the proofs, and `stet test --thorough --scripts` runs the tests. The
proofs take the store's library on trust, and are about calls that don't panic. They start from an
empty checklist, and follow each change from there. They cover the stored data and the functions behind
the routes. Reading a request, passing on its values and writing the reply are only tested.

This is what's proved of each rule in [NOTES.md](NOTES.md):

1. No specimen is lost, or left outside an accepted species.
2. A name is shown in the species that holds its reference specimen.
3. Each species goes by its name with the latest exception, or else by its oldest eligible one.
4. The successors of a name or a superseded species are just the species that hold its specimens today.
5. A regrouping is a rival exactly when [Regrouping](#regrouping) says, and then no specimen moves. One
   that's merged or accepted protects its work as that section describes.
6. A folder is picked for the list exactly when its label isn't its species' name, and recording that
   exact name always takes it off. That the list's pages leave nothing out is only tested.
7. Only the curator settles a rival, corrects a name or records an exception.
8. A species is shown as disputed exactly while one of its disputes has a rival waiting, and meanwhile
   only the curator supersedes it. Settling a rival ends its own dispute, and no other.
9. No name is lost, and one only forgets specimens when it's called mistaken. After a correction, every
   spelling reaches the same name as before. A respelling leaves each name accepted for the same
   specimens, with the same history, supposing that no two names or exceptions are stamped as added
   together.
10. A move puts its `specimens` with their `with`. All others are together exactly if they were before.
11. If two botanists' moves would each merge alone, and neither moves a specimen that the other lists,
    then both merge, in either order and with the same grouping, unless one is refused for its size.
12. A merged undo makes each superseded species whole again, with no other specimens but some that were
    filed since. That accepting an undo that was a rival does so is only tested.
13. Only the curator or the author's account undoes a regrouping, and both regroupings stay on record.
    Telling the undo who its caller is, and whether they're the curator, is only tested.

It's also proved that merged or accepted groups become whole species, that a new regrouping isn't saved
with a group of over 20,000 specimens, and that what it was sent with is never rewritten. Within the
limits on size, the checklist's rules don't refuse valid groups or moves whose base exists. Nor do they
refuse to accept such a rival, unless it clashes with a regrouping that the curator hasn't seen.

**These are only tested as well:**
- Which spellings count as the same name, whether a path can reach every name, and how a date is read.
- That a specimen, a name and an exception are stamped with the right revision or order when they're
  added, which decides ties and what counts as filed since.
- That filing specimens, correcting a name and rejecting a rival save what was sent, and that valid
  requests for those, or to register a name, are accepted.
- That a valid undo isn't refused, which refusal another gets, and the order of an undo's groups.
- The other limits on size, the check of the barcodes and ids in `groups`, the pages of the other lists,
  and what a regrouping's reply shows: `outcome`, `conflicts` with their `drawn_by`, and the preview.
- That the largest regroupings fit the server's limits on time, memory and the size of a change.
- Who may remove an account, and that this ends its sessions.
- That [data from earlier versions](#data-from-earlier-versions) opens, that the marks of a regrouping
  from before there was undo have the revision that it made, and that its author is told from a later
  account with the same name.

The store also checks twenty rules on each change (src/rules.stet), and saves nothing if one fails.
src/state.tests breaks each of those on purpose. Three things are proved of today's routes, but for a
new route would only be checked: that a regrouping protects what it drew, keeps specimens protected
against moves, and respects an unseen move.

The main test takes generated steps on both the server and a plain model (src/model.tests), and
compares species, names, successors, folders, conflicts and previews after each. Other tests cover
each subject's requests, alone and at the same time (src/api/), generated histories of moves and undos,
crashes and disk faults, older data (test/upgrade.py), and the largest requests (test/largest.py,
test/oversize.py and slow/heaviest.py, which is run by hand).
