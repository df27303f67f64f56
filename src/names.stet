// The routes for names.
import error
import json { Json }
import server/http { Request, Response, SignedIn }
import server/verbs { Verbs }
import ./checklist
import ./priority { key_of, Name, Published, Spelling }
import ./state { Barcode, database, Remark, State }

pub fn add_routes(edit router: http.Router<Text>) {
  router.read("GET /names/:name", look_up)
  router.write("POST /names", register)
}

// `species` holds the name's reference specimen, and goes by `accepted_name`.
data NameView {
  revision: Int,
  name: Text,
  citation: Text,
  published: Published,
  reference: Text,
  eligible: Bool,
  status: Status,
  species: Int,
  accepted_name: Text?,
}

type Status = accepted | synonym
NameView is Json { writes_null = true }

fn name_view(state: State, spelling: Str) -> NameView {
  name = error.found(state.names.get(key_of(spelling)))
  species = state.specimen(name.reference).species
  accepted_name = state.accepted_species(species).name
  NameView {
    revision: state.revision,
    name: name.spelling,
    citation: name.citation,
    published: name.published,
    reference: name.reference,
    eligible: name.is_eligible,
    status: if accepted_name == name.spelling { :accepted } else { :synonym },
    species,
    accepted_name,
  }
}

fn look_up(_: SignedIn<Text>, request: Request, name: Str) -> NameView {
  database.read(request, state => name_view(state, name))
}

data NewName is Json {
  name: Spelling,
  citation: Remark = "",
  published: Published,
  reference: Barcode,
  eligible: Bool = true,
}

fn register(caller: SignedIn<Text>, request: Request, new: NewName) -> Response {
  database.write(request, caller, (state, _) => {
    checklist.register_name(edit state, Name {
      spelling: new.name,
      citation: new.citation,
      published: new.published,
      reference: new.reference,
      is_eligible: new.eligible,
      registered: state.names.size(),
    })

    http.json_of(201, name_view(state, new.name))
  })
}
