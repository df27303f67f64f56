# Shared Plant Name Checklist

An HTTP service where botanists jointly split and combine species. Every name is tied to one
reference specimen, and a species takes the oldest eligible name whose reference specimen it holds.
The service merges regroupings, keeps incompatible ones as rival opinions for the curator, says what
an old name means today, and lists the folders that need new labels. [NOTES.md](NOTES.md) has the
decisions that the spec left open.

## Running it

    stet build
    CURATOR_NAME=cora CURATOR_PASSWORD='a long password' tmp/main

The first start makes the curator's account. The server listens on `HOST` and `PORT` (127.0.0.1 and
8080), and keeps its data in the folder `DATA` (data). In another shell:

    TOKEN=$(curl -s 127.0.0.1:8080/login --json '{"name": "cora", "password": "a long password"}' |
      sed 's/.*"token":"\([^"]*\)".*/\1/')
    api() { route=$1; shift; curl -s -w '\n' -H "Authorization: Bearer $TOKEN" "127.0.0.1:8080$route" "$@"; }

    # One species with two names. The older is accepted.
    api /species --json '{"specimens": [{"barcode": "K1", "label": "Quercus robur"},
      {"barcode": "K2", "label": "Quercus robur"}, {"barcode": "K3", "label": "Quercus robur"}]}'
    api /names --json '{"name": "Quercus robur", "published": "1753-05-01", "reference": "K1"}'
    api /names --json '{"name": "Quercus petraea", "published": "1784", "reference": "K3"}'

    # Splitting off K3 revives its name. The old name now has two successors, and K3 needs a label.
    api /regroupings --json '{"base": 3, "groups": [{"specimens": ["K3"]}]}'
    api /names/Quercus%20robur
    api /relabelling

    # An incompatible opinion from the same base waits for the curator.
    api /regroupings --json '{"base": 3, "groups": [{"specimens": ["K2", "K3"]}]}'
    api /regroupings/2/preview
    api /regroupings/2/accept --json '{"base": 4}'

## Regrouping

A regrouping has `groups`, each of which is to be a whole species. A group is its `specimens` and all
the specimens of its `species`. Whatever is left of an old species stays together.

| To | Send as `groups` |
|-|-|
| Split two specimens off | `[{"specimens": ["K2", "K3"]}]` |
| Combine two species | `[{"species": [4, 7]}]` |
| Move a specimen to a species | `[{"species": [4], "specimens": ["K2"]}]` |

`base` is the `revision` of the checklist that you worked from, which species and names are sent
with. The regrouping is `merged` (201), unless it would change a species that was drawn by a
regrouping after `base`, or one that is disputed. Then all of it is kept as a `rival` (202), whose
`conflicts` are those species.

A species that a regrouping changes is `superseded`, and the results get new ids. The old id still
gives its specimens and its `successors`.

## Routes

All but /login and /healthz need a token. Bodies are JSON, and `?` marks a field that may be left out.

| Route | Body | Does |
|-|-|-|
| `POST /species` | `specimens`, each with `barcode`, `details?`, `label?` | Files specimens as a new species |
| `POST /species/:id/specimens` | The same | Files them in that species |
| `GET /species` | | Lists the accepted species |
| `GET /species/:id` | | Shows its name and specimens, and its synonyms or its successors |
| `POST /names` | `name`, `published`, `reference`, `citation?`, `eligible?` | Registers a name. It's eligible unless you say not |
| `GET /names/:name` | | Shows its `status`, `species`, `accepted_name` and `successors` |
| `POST /regroupings` | `base`, `groups`, `note?` | Splits and combines |
| `GET /regroupings` | | Lists them. `?status=` is `rival`, `merged`, `accepted` or `rejected` |
| `GET /regroupings/:id` | | Shows one, with its `outcome` or its `conflicts` |
| `GET /regroupings/:id/preview` | | Shows the species that accepting a rival would leave |
| `GET /relabelling` | | Lists the folders whose `label` isn't their `accepted_name` |
| `GET /specimens/:barcode` | | Shows a specimen's species and label |
| `PUT /specimens/:barcode/label` | `label`, which may be null | Records what the folder now says |
| `POST /login`, `POST /logout` | `name`, `password` to log in | Begins or ends a session |
| `PUT /password` | `old_password`, `password` | Changes yours, and gives a new token |

These are for the curator alone:

| Route | Body | Does |
|-|-|-|
| `POST /regroupings/:id/accept` | `base`, `reason?` | Applies a rival. It's 409 if a species that it would change was drawn after `base` |
| `POST /regroupings/:id/reject` | `reason?` | Turns it down, and keeps it on record |
| `PUT /names/:name/exception` | `reason` | Makes the name beat older ones. `DELETE` withdraws that |
| `PATCH /names/:name` | Any of `published`, `reference`, `citation`, `eligible` | Corrects a name |
| `POST /botanists` | `name`, `password` | Adds an account. `GET` lists them, and `DELETE /botanists/:id` removes one |

The lists of species, regroupings and folders take `?limit=` (100, or up to 1,000) and `?from=`, which
is the last page's `next`. A page may be short, so go on until `next` is null. An error has an `error`
code, a `message` and often a `field`. A write that repeats an `Idempotency-Key` header is made once.

## What's proved, and what isn't

Proved, taking the store's library on trust:
- No route loses a specimen, or leaves one outside an accepted species. None loses a name, or gives
  it a reference specimen that doesn't exist.
- The name that is worked out for a set of specimens has its reference specimen among them. It's the
  one with the latest exception, or else the oldest eligible one, and there's none only if none is
  eligible.
- The successors that are worked out for a list of specimens are just the species that hold them
  today. A name's include the species of every specimen that is recorded as having gone by it.
- A regrouping moves no specimen into or out of a species that is marked as drawn after its base, or,
  unless it's the curator's, as disputed. One that isn't merged is kept as a rival, and moves nothing.
- No route removes a rival opinion, and only the curator settles it, once.

Checked on every change, which saves nothing if it fails:
- Each species' stored name is the one that is worked out for its specimens.
- A superseded species keeps its list of specimens, and a name its record of those that went by it.
- Only the curator corrects a name or records an exception.

Only tested, mostly against a plain model (src/model.tests): that compatible regroupings are merged
and give the groups that were asked for, the marking of species as drawn or disputed, the list of
folders, and what replies say. Other tests cover accounts, simultaneous regroupings, crashes and disk
faults, and the largest requests (test/largest.py).
