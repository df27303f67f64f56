// The routes for specimens, and the species that they're filed in.
import error
import json { Json }
import server/http { Request, Response, SignedIn }
import server/verbs { Verbs }
import ./checklist { NewSpecimen }
import ./state { database, State }

pub fn add_routes(edit router: http.Router<Text>) {
  router.read("GET /species/:id", show_species)
  router.write("POST /species", found_species)
  router.write("POST /species/:id/specimens", file_specimens)
}

data SpeciesView {
  revision: Int,
  id: Int,
  name: Text?,
  synonyms: List<Text>,
  specimens: List<Text>,
}

SpeciesView is Json { writes_null = true }

fn show_species(_: SignedIn<Text>, request: Request, id: Int) -> SpeciesView {
  database.read(request, state => species_view(state, id))
}

fn species_view(state: State, id: Int) -> SpeciesView {
  name = error.found(state.species.get(id)).name
  specimens = state.members(id)
  synonyms = state.names_on(specimens).filter(other => name != other.spelling)
  SpeciesView {
    revision: state.revision,
    id,
    name,
    synonyms: synonyms.map<Text>(synonym => synonym.spelling).sorted(),
    specimens,
  }
}

type Batch = List<NewSpecimen> where 1 <= it.size <= 1_000, "must have 1 to 1,000 specimens"
data Accession is Json { specimens: Batch }
data Filed is Json { revision: Int, species: Int }

fn found_species(caller: SignedIn<Text>, request: Request, accession: Accession) -> Response {
  database.write(request, caller, (state, _) => {
    id = checklist.found_species(edit state, accession.specimens)
    http.json_of(201, Filed { revision: state.revision, species: id })
  })
}

fn file_specimens(
  caller: SignedIn<Text>,
  request: Request,
  id: Int,
  accession: Accession,
) -> Response {
  database.write(request, caller, (state, _) => {
    checklist.file_specimens(edit state, id, accession.specimens)
    http.json_of(201, Filed { revision: state.revision, species: id })
  })
}
