// Each specimen has a folder. These routes say which folders need new labels, and record the labels
// that are written.
import error
import json { Json }
import server/http { Request, Response, SignedIn }
import server/verbs { Verbs }
import ./paging { Paging }
import ./priority { key_of, Spelling }
import ./state { database, Specimen, State }

pub fn add_routes(edit router: http.Router<Text>) {
  router.read("GET /relabelling", list)
  router.read("GET /specimens/:barcode", show)
  router.write("PUT /specimens/:barcode/label", record_label)
}

// The folder reads `label`, and should read `accepted_name`.
data Folder {
  barcode: Text,
  details: Text,
  species: Int,
  label: Text?,
  accepted_name: Text?,
  needs_label: Bool,
}

Folder is Json { writes_null = true }

fn folder(state: State, barcode: Str, specimen: Specimen) -> Folder {
  Specimen { species, details, label, .. } = specimen
  accepted_name = state.accepted_species(species).name
  Folder {
    barcode,
    details,
    species,
    label,
    accepted_name,
    needs_label: needs_label(state, specimen),
  }
}

// A folder in a species that has no name should have none either.
fn needs_label(state: State, specimen: Specimen) -> Bool {
  match (specimen.label, state.accepted_species(specimen.species).name) {
    (some(label), some(name)) => label != name and key_of(label) != key_of(name)
    (none, none) => false
    (some(_), none) | (none, some(_)) => true
  }
}

data FolderList { revision: Int, folders: List<Folder>, next: Text? }
FolderList is Json { writes_null = true }

fn list(_: SignedIn<Text>, request: Request, paging: Paging) -> FolderList {
  database.read(request, state => {
    page = state.specimens.all().page(paging.from, paging.limit, (barcode, specimen) => {
      if needs_label(state, specimen) { folder(state, barcode, specimen) } else { none }
    })

    FolderList { revision: state.revision, folders: page.items, next: page.next }
  })
}

fn show(_: SignedIn<Text>, request: Request, barcode: Str) -> Folder {
  database.read(request, state => folder(state, barcode, error.found(state.specimens.get(barcode))))
}

// `label` has to be sent, and is null for a folder that is now blank.
data NewLabel is Json { label: Spelling?? }

// This takes what was written, and not just "done", since the name may have changed meanwhile.
fn record_label(caller: SignedIn<Text>, request: Request, barcode: Str, new: NewLabel) -> Response {
  label = error.check_field("label", new.label, "is needed")
  database.write(request, caller, (state, _) => {
    specimen = Specimen { ..error.found(state.specimens.get(barcode)), label }
    state.specimens.put(barcode, specimen)
    http.json_of(200, folder(state, barcode, specimen))
  })
}
