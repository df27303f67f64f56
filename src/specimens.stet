// The routes for specimens, and the species that they're filed in.
import error
import json { Json }
import server/http { Request, Response, SignedIn }
import server/verbs { Verbs }
import ./checklist { NewSpecimen }
import ./paging { Paging }
import ./state { database, SpeciesSummary, State }
import ./successors { Successor }

pub fn add_routes(edit router: http.Router<Text>) {
  router.read("GET /species", list_species)
  router.read("GET /species/:id", show_species)
  router.write("POST /species", found_species)
  router.write("POST /species/:id/specimens", file_specimens)
}

data SpeciesList { revision: Int, species: List<SpeciesSummary>, next: Text? }
SpeciesList is Json { writes_null = true }

fn list_species(_: SignedIn<Text>, request: Request, paging: Paging) -> SpeciesList {
  database.read(request, state => {
    page = state.species.all().page(paging.from, paging.limit, (id, _) => state.summary(id))
    SpeciesList { revision: state.revision, species: page.items, next: page.next }
  })
}

type SpeciesView = accepted(AcceptedView) | superseded(SupersededView)
SpeciesView is Json { tag = :member("status") }

data AcceptedView {
  revision: Int,
  id: Int,
  name: Text?,
  synonyms: List<Text>,
  disputed: Bool,
  specimens: List<Text>,
}

AcceptedView is Json { writes_null = true }

data SupersededView {
  revision: Int,
  id: Int,
  name: Text?,
  ended_by: Int,
  successors: List<Successor>,
  specimens: List<Text>,
}

SupersededView is Json { writes_null = true }

fn show_species(_: SignedIn<Text>, request: Request, id: Int) -> SpeciesView {
  database.read(request, state => species_view(state, id))
}

fn species_view(state: State, id: Int) -> SpeciesView {
  claim fails == (state.species.row(id) is none and state.former_species.row(id) is none)
  claim if state.former_species.row(id) is some(ended) {
    succeeds
      and result is :superseded(view)
      and view.id == id
      and view.name == ended.name
      and view.specimens == ended.specimens
      and successors.are_listed(state, ended.specimens, view.successors)
  }

  claim if state.former_species.row(id) is none and state.species.row(id) is some(species) {
    succeeds
      and result is :accepted(view)
      and view.id == id
      and view.name == species.name
      and view.disputed == state.awaits_curator(species)
      and state.is_species(id, view.specimens)
      and are_synonyms(state, id, view)
  }

  if state.former_species.get(id) is some(former) {
    return :superseded(SupersededView {
      revision: state.revision,
      id,
      name: former.name,
      ended_by: former.ended_by,
      successors: successors.of_specimens(state, former.specimens),
      specimens: former.specimens,
    })
  }

  species = error.found(state.species.get(id))
  specimens = state.members(id)
  synonyms = state.names_on(specimens).filter(other => species.name != other.spelling)
  :accepted(AcceptedView {
    revision: state.revision,
    id,
    name: species.name,
    synonyms: synonyms.map<Text>(synonym => synonym.spelling).sorted(),
    disputed: state.is_disputed(species),
    specimens,
  })
}

// A species' synonyms are all the other names whose reference specimen it has.
spec fn are_synonyms(state: State, id: Int, view: AcceptedView) -> Bool {
  (every key: Text {
    if state.names.row(key) is some(name) and state.holds(id, name.reference) {
      view.synonyms.has(name.spelling) == (view.name != name.spelling)
    }
  })
    and every synonym in view.synonyms {
      any key: Text {
        state.names.row(key) is some(name)
          and name.spelling == synonym
          and state.holds(id, name.reference)
      }
    }
}

type Batch = List<NewSpecimen> where 1 <= it.size <= 1_000, "must have 1 to 1,000 specimens"
data Accession is Json { specimens: Batch }
data Filed is Json { revision: Int, species: Int }

fn found_species(caller: SignedIn<Text>, request: Request, accession: Accession) -> Response {
  database.write(request, caller, (state, _) => {
    id = checklist.found_species(edit state, accession.specimens)
    http.json_of(201, Filed { revision: state.revision, species: id })
  })
}

fn file_specimens(
  caller: SignedIn<Text>,
  request: Request,
  id: Int,
  accession: Accession,
) -> Response {
  database.write(request, caller, (state, _) => {
    checklist.file_specimens(edit state, id, accession.specimens)
    http.json_of(201, Filed { revision: state.revision, species: id })
  })
}
