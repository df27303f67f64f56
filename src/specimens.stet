// The routes that bring specimens into the checklist.
import error
import json { Json }
import server/http { Created, Reply, Request, Response, SignedIn }
import server/verbs { Verbs }
import ./state { Barcode, database, Remark, Specimen }

pub fn add_routes(edit router: http.Router<Text>) { router.write("POST /species", found_species) }

data NewSpecimen is Json { barcode: Barcode, details: Remark = "" }
type Batch = List<NewSpecimen> where 1 <= it.size <= 1_000, "must have 1 to 1,000 specimens"
data Accession is Json { specimens: Batch }
data Filed is Json { species: Int }

fn found_species(caller: SignedIn<Text>, request: Request, accession: Accession) -> Response {
  database.write(request, caller, (state, _) => {
    state.last_species_id += 1
    species = state.last_species_id
    for at, new in accession.specimens {
      if state.specimens.has(new.barcode) {
        taken = error.conflict("That barcode is in use.", code: "barcode_taken")
        fail error.with_field(taken, "specimens[{at}].barcode")
      }

      state.specimens.insert(new.barcode, Specimen { species, details: new.details })
    }

    Created(Filed { species }).respond()
  })
}
