// The routes for names.
import error
import json { Json }
import server/http { Request, Response, SignedIn, Staff }
import server/verbs { Verbs }
import ./accounts
import ./checklist
import ./priority { Exception, Name, Published }
import ./state { Barcode, database, NewSpelling, Reason, Remark, State }
import ./successors { Successor }

pub fn add_routes(edit router: http.Router<Text>) {
  router.read("GET /names/:name", look_up)
  router.write("POST /names", register)
  router.write("PATCH /names/:name", correct)
  router.write("PUT /names/:name/exception", record_exception)
  router.write("DELETE /names/:name/exception", withdraw_exception)
}

// `species` holds the name's reference specimen, and goes by `accepted_name`.
data NameView {
  revision: Int,
  name: Text,
  citation: Text,
  published: Published,
  reference: Text,
  eligible: Bool,
  exception: ExceptionView?,
  status: Standing,
  species: Int,
  accepted_name: Text?,
  successors: List<Successor>,
}

data ExceptionView { reason: Text, curator: Text, recorded_at: Moment }
type Standing = accepted | synonym
NameView is Json { writes_null = true }

fn name_view(state: State, spelling: Str) -> NameView {
  claim fails == (state.find_name(spelling) is none)
  claim if state.find_name(spelling) is some(key) and state.names.row(key) is some(stored) {
    succeeds
      and result.name == stored.spelling
      and result.reference == stored.reference
      and state.holds(result.species, stored.reference)
      and successors.are_listed(state, successors.covered_by(state, key, stored), result.successors)
  }

  claim if succeeds {
    state.species.row(result.species) is some(home)
      and result.accepted_name == home.name
      and (result.status is :accepted) == (result.accepted_name == result.name)
  }

  key = error.found(state.find_name(spelling))
  name = state.name(key)
  species = state.specimen(name.reference).species
  accepted_name = state.accepted_species(species).name
  NameView {
    revision: state.revision,
    name: name.spelling,
    citation: name.citation,
    published: name.published,
    reference: name.reference,
    eligible: name.is_eligible,
    exception: name.exception.map(ruling => {
      ExceptionView {
        reason: ruling.reason,
        curator: ruling.curator,
        recorded_at: ruling.recorded_at,
      }
    }),
    status: if accepted_name == name.spelling { :accepted } else { :synonym },
    species,
    accepted_name,
    successors: successors.of_name(state, key, name),
  }
}

fn look_up(_: SignedIn<Text>, request: Request, name: Str) -> NameView {
  database.read(request, state => name_view(state, name))
}

data NewName is Json {
  name: NewSpelling,
  citation: Remark = "",
  published: Published,
  reference: Barcode,
  eligible: Bool = true,
}

fn register(caller: SignedIn<Text>, request: Request, new: NewName) -> Response {
  database.write(request, caller, (state, _) => {
    checklist.register_name(edit state, Name {
      spelling: new.name,
      citation: new.citation,
      published: new.published,
      reference: new.reference,
      is_eligible: new.eligible,
      registered: state.names.size(),
    })

    http.json_of(201, name_view(state, new.name))
  })
}

// What the curator may correct. `name` is none unless it's sent, since a saved spelling needn't be
// valid as a new one. `mistaken` has the name forget the specimens that have gone by it.
data Facts {
  name: NewSpelling? = none,
  citation: Remark,
  published: Published,
  reference: Barcode,
  eligible: Bool,
  mistaken: Bool = false,
}

Facts is Json { null_is_none = false }

fn correct(
  curator: Staff<Text>,
  request: Request,
  name: Str,
  patch: http.Patch<Facts>,
) -> Response {
  database.write(request, curator, (state, _) => {
    Name { citation, published, reference, is_eligible, .. } =
      state.name(error.found(state.find_name(name)))
    facts = patch.applied_to(Facts { citation, published, reference, eligible: is_eligible })
    checklist.revise_name(edit state, name, was_mistaken: facts.mistaken, stored => {
      if facts.name is some(spelling) { stored.spelling = spelling }
      stored.citation = facts.citation
      stored.published = facts.published
      stored.reference = facts.reference
      stored.is_eligible = facts.eligible
    })

    http.json_of(200, name_view(state, name))
  })
}

data NewException is Json { reason: Reason }

fn record_exception(
  curator: Staff<Text>,
  request: Request,
  name: Str,
  new: NewException,
) -> Response {
  database.write(request, curator, (state, tx) => {
    exception = Exception {
      reason: new.reason,
      curator: accounts.name_of_caller(tx),
      recorded_at: tx.now,
      revision: state.revision,
    }

    checklist.revise_name(
      edit state,
      name,
      was_mistaken: false,
      stored => stored.exception = exception,
    )
    http.json_of(200, name_view(state, name))
  })
}

fn withdraw_exception(curator: Staff<Text>, request: Request, name: Str) -> Response {
  database.write(request, curator, (state, _) => {
    checklist.revise_name(edit state, name, was_mistaken: false, stored => stored.exception = none)
    http.json_of(200, name_view(state, name))
  })
}
