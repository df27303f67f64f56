// The routes for splitting and combining species, and for moving specimens between them.
import error
import json { Json }
import server/http { Request, Response, SignedIn, Staff }
import server/saved_state { Tx }
import server/verbs { Verbs }
import ./accounts
import ./moves
import ./opinions { Conflict, Group }
import ./paging { default_page_size, PageSize }
import ./state {
  curator_role, database, Decision, Move, Regrouping, Remark, SpeciesSummary, State, Status,
}
import ./undo

pub fn add_routes(edit router: http.Router<Text>) {
  router.read("GET /regroupings", list)
  router.read("GET /regroupings/:id", show)
  router.write("POST /regroupings", submit)
  router.write("POST /regroupings/:id/undo", take_back)
  router.read("GET /regroupings/:id/preview", preview)
  router.write("POST /regroupings/:id/accept", accept)
  router.write("POST /regroupings/:id/reject", reject)
}

data Heading { id: Int, status: Status, author: Text, submitted_at: Moment, note: Text }
data RegroupingList { regroupings: List<Heading>, next: Text? }
RegroupingList is Json { writes_null = true }

data Wanted is http.Query { status: Status?, from: Text = "", limit: PageSize = default_page_size }

fn list(_: SignedIn<Text>, request: Request, wanted: Wanted) -> RegroupingList {
  database.read(request, state => {
    page = if wanted.status is some(status) {
      state.regroupings
        .all_with_key(it => it.status, status.name)
        .page(wanted.from, wanted.limit, heading)
    } else {
      state.regroupings.all().page(wanted.from, wanted.limit, heading)
    }

    RegroupingList { regroupings: page.items, next: page.next }
  })
}

fn heading(id: Int, regrouping: Regrouping) -> Heading? {
  Regrouping { status, author, submitted_at, note, .. } = regrouping
  Heading { id, status, author, submitted_at, note }
}

data RegroupingView {
  revision: Int,
  id: Int,
  status: Status,
  author: Text,
  submitted_at: Moment,
  note: Text,
  base: Int,
  groups: List<List<Text>>,
  moves: List<Move>,
  outcome: List<SpeciesSummary>,
  conflicts: List<Conflict>,
  decision: DecisionView?,
}

RegroupingView is Json { writes_null = true }
data DecisionView { curator: Text, decided_at: Moment, reason: Text }

fn regrouping_view(state: State, id: Int) -> RegroupingView {
  regrouping = error.found(state.regroupings.get(id))
  Regrouping { status, author, submitted_at, note, base, groups, decision, outcome, .. } =
    regrouping
  conflicts = if status is :rival { conflicts_of(state, regrouping) } else { [] }
  RegroupingView {
    revision: state.revision,
    id,
    status,
    author,
    submitted_at,
    note,
    base,
    groups,
    moves: regrouping.moves,
    outcome,
    conflicts,
    decision: decision.map(made => {
      DecisionView { curator: made.curator, decided_at: made.decided_at, reason: made.reason }
    }),
  }
}

fn conflicts_of(state: State, rival: Regrouping) -> List<Conflict> {
  opinions.conflicts(state, opinions.plan_for(state, rival), rival.base, by_curator: false)
}

fn show(_: SignedIn<Text>, request: Request, id: Int) -> RegroupingView {
  database.read(request, state => regrouping_view(state, id))
}

type Groups = List<Group> where not it.is_empty(), "must have a group"
type Moves = List<Move> where not it.is_empty(), "must have a move"

data NewRegrouping is Json { base: Int, note: Remark = "", groups: Groups?, moves: Moves? }
  where (groups is none) != (moves is none), "must have either groups or moves"

fn submit(caller: SignedIn<Text>, request: Request, new: NewRegrouping) -> Response {
  database.write(request, caller, (state, tx) => {
    regrouping = Regrouping {
      author: accounts.name_of_caller(tx),
      author_id: tx.user_id,
      submitted_at: tx.now,
      note: new.note,
      base: new.base,
      groups: if new.groups is some(groups) { opinions.spell_out(state, groups) } else { [] },
      moves: if new.moves is some(requested) { requested } else { [] },
    }

    moves.check_barcodes(state, regrouping.moves)
    id = opinions.submit(edit state, regrouping, by_curator: tx.role >= curator_role)
    submitted(state, id)
  })
}

fn submitted(state: State, id: Int) -> Response {
  view = regrouping_view(state, id)
  http.json_of(if view.status is :rival { 202 } else { 201 }, view)
}

data Undoing is Json { note: Remark = "" }

fn take_back(caller: SignedIn<Text>, request: Request, id: Int, given: Undoing) -> Response {
  database.write(request, caller, (state, tx) => {
    undo_id = undo.submit(edit state, id, undo.Request {
      account: tx.user_id,
      name: accounts.name_of_caller(tx),
      is_curator: tx.role >= curator_role,
      sent_at: tx.now,
      note: given.note,
    })

    submitted(state, undo_id)
  })
}

data Preview { revision: Int, species: List<PreviewedSpecies> }
Preview is Json
data PreviewedSpecies { name: Text?, specimens: List<Text> }
PreviewedSpecies is Json { writes_null = true }

// Shows the species that a rival opinion would leave, by accepting it on a copy of the checklist.
fn preview(_: SignedIn<Text>, request: Request, id: Int) -> Preview {
  database.read(request, state => {
    var trial = copy state
    decision = Decision {
      curator: "",
      decided_at: Moment.epoch(),
      reason: "",
      seen: state.revision,
    }

    // allow(lost-edit): this is a dry run.
    outcome = opinions.accept(edit trial, id, decision)
    species =
      outcome.map(made => PreviewedSpecies { name: made.name, specimens: trial.members(made.id) })
    Preview { revision: state.revision, species }
  })
}

data Acceptance is Json { base: Int, reason: Remark = "" }

fn accept(curator: Staff<Text>, request: Request, id: Int, given: Acceptance) -> Response {
  database.write(request, curator, (state, tx) => {
    _ = opinions.accept(edit state, id, decision_in(tx, given.reason, seen: given.base))
    http.json_of(200, regrouping_view(state, id))
  })
}

data Rejection is Json { reason: Remark = "" }

fn reject(curator: Staff<Text>, request: Request, id: Int, given: Rejection) -> Response {
  database.write(request, curator, (state, tx) => {
    opinions.reject(edit state, id, decision_in(tx, given.reason, seen: state.revision))
    http.json_of(200, regrouping_view(state, id))
  })
}

fn decision_in(tx: Tx, reason: Remark, seen: Int) -> Decision {
  Decision { curator: accounts.name_of_caller(tx), decided_at: tx.now, reason, seen }
}
