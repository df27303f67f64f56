// The routes for splitting and combining species.
import error
import json { Json }
import server/http { Request, Response, SignedIn }
import server/verbs { Verbs }
import ./accounts
import ./opinions { Group }
import ./state { database, Regrouping, Remark, SpeciesSummary, State }

pub fn add_routes(edit router: http.Router<Text>) {
  router.read("GET /regroupings/:id", show)
  router.write("POST /regroupings", submit)
}

data RegroupingView is Json {
  revision: Int,
  id: Int,
  author: Text,
  submitted_at: Moment,
  note: Text,
  groups: List<List<Text>>,
  outcome: List<SpeciesSummary>,
}

fn regrouping_view(state: State, id: Int) -> RegroupingView {
  Regrouping { author, submitted_at, note, groups, outcome } =
    error.found(state.regroupings.get(id))
  RegroupingView { revision: state.revision, id, author, submitted_at, note, groups, outcome }
}

fn show(_: SignedIn<Text>, request: Request, id: Int) -> RegroupingView {
  database.read(request, state => regrouping_view(state, id))
}

type Groups = List<Group> where not it.is_empty(), "must have a group"
data NewRegrouping is Json { note: Remark = "", groups: Groups }

fn submit(caller: SignedIn<Text>, request: Request, new: NewRegrouping) -> Response {
  database.write(request, caller, (state, tx) => {
    regrouping = Regrouping {
      author: accounts.name_of_caller(tx),
      submitted_at: tx.now,
      note: new.note,
      groups: opinions.spell_out(state, new.groups),
    }

    id = opinions.submit(edit state, regrouping)
    http.json_of(201, regrouping_view(state, id))
  })
}
