// Each specimen has a folder. These routes say which folders need new labels, and record the labels
// that are written.
import error
import json { Json }
import server/http { Request, Response, SignedIn }
import server/verbs { Verbs }
import ./paging { Paging }
import ./state {
  check_new_spelling, database, NewSpelling, plain_form, Specimen, Spelling, State, stays_named,
}

pub fn add_routes(edit router: http.Router<Text>) {
  router.read("GET /relabelling", list)
  router.read("GET /specimens/:barcode", show)
  router.write("PUT /specimens/:barcode/label", record_label)
}

// The folder reads `label`, and should read `accepted_name`.
data Folder {
  barcode: Text,
  details: Text,
  species: Int,
  label: Text?,
  accepted_name: Text?,
  needs_label: Bool,
}

Folder is Json { writes_null = true }

fn folder(state: State, barcode: Str, specimen: Specimen) -> Folder {
  claim result.barcode == barcode and describes(state, result, specimen)
  claim result.needs_label == not is_same_name(result.label, result.accepted_name)

  Specimen { species, details, label, .. } = specimen
  accepted_name = state.accepted_species(species).name
  Folder {
    barcode,
    details,
    species,
    label,
    accepted_name,
    needs_label: needs_label(state, specimen),
  }
}

spec fn describes(state: State, shown: Folder, specimen: Specimen) -> Bool {
  shown.species == specimen.species
    and shown.details == specimen.details
    and shown.label == specimen.label
    and state.species.row(specimen.species) is some(species)
    and shown.accepted_name == species.name
}

spec fn is_same_name(one: Text?, other: Text?) -> Bool {
  if (one, other) is (some(a), some(b)) { plain_form(a) == plain_form(b) } else { one == other }
}

// A folder in a species that has no name should have none either.
fn needs_label(state: State, specimen: Specimen) -> Bool {
  match (specimen.label, state.accepted_species(specimen.species).name) {
    (some(label), some(name)) => label != name and plain_form(label) != plain_form(name)
    (none, none) => false
    (some(_), none) | (none, some(_)) => true
  }
}

data FolderList { revision: Int, folders: List<Folder>, next: Text? }
FolderList is Json { writes_null = true }

fn list(_: SignedIn<Text>, request: Request, paging: Paging) -> FolderList {
  database.read(request, state => page_to_relabel(state, paging))
}

fn page_to_relabel(state: State, paging: Paging) -> FolderList {
  claim every listed in result.folders {
    state.specimens.row(listed.barcode) is some(specimen)
      and describes(state, listed, specimen)
      and not is_same_name(listed.label, listed.accepted_name)
  }

  page = state.specimens.all().page(paging.from, paging.limit, (barcode, specimen) => {
    to_relabel(state, barcode, specimen)
  })

  FolderList { revision: state.revision, folders: page.items, next: page.next }
}

// Returns a specimen's entry in the list, or none if its label is right.
fn to_relabel(state: State, barcode: Str, specimen: Specimen) -> Folder? {
  claim state.species.row(specimen.species) is some(species)
    and (result is none) == is_same_name(specimen.label, species.name)
  claim if result is some(listed) {
    listed.barcode == barcode and listed.needs_label and describes(state, listed, specimen)
  }

  if needs_label(state, specimen) { folder(state, barcode, specimen) } else { none }
}

fn show(_: SignedIn<Text>, request: Request, barcode: Str) -> Folder {
  database.read(request, state => folder(state, barcode, error.found(state.specimens.get(barcode))))
}

// `label` has to be sent, and is null for a folder that is now blank.
data NewLabel is Json { label: Spelling?? }

// This takes what was written, and not just "done", since the name may have changed meanwhile.
fn record_label(caller: SignedIn<Text>, request: Request, barcode: Str, new: NewLabel) -> Response {
  label = error.check_field("label", new.label, "is needed")
  database.write(
    request,
    caller,
    (state, _) => http.json_of(200, relabel(edit state, barcode, label)),
  )
}

fn relabel(edit state: State, barcode: Text, label: Spelling?) -> Folder {
  claim succeeds
    == ((old state).specimens.row(barcode) is not none
      and if label is some(text) {
        label == (old state).name_over(barcode) or NewSpelling.of(text) is not none
      })

  claim identical(state, State { ..old state, specimens: state.specimens })
  claim state.specimens.differs_only_at(old state.specimens, barcode)
  claim if fails { identical(state, old state) }
  claim if succeeds and (old state).specimens.row(barcode) is some(specimen) {
    state.specimens.row(barcode) == some(Specimen { ..specimen, label })
  }

  claim if (old state).is_valid() { state.follows(old state) }

  // Writing the name that the list gave takes the folder off it, unless that has changed since.
  claim if succeeds and label == result.accepted_name { not result.needs_label }

  // The accepted name may have been saved before today's checks on a spelling.
  accepted_name = state.specimens.get(barcode).map(it => state.accepted_species(it.species))?.name
  if label is some(text) and label != accepted_name { check_new_spelling("label", text) }

  specimen = Specimen { ..error.found(state.specimens.get(barcode)), label }
  state.specimens.put(barcode, specimen)
  proof stays_named(old state, state)
  prove every id: Int { state.leaves_alone(old state, id) }
  folder(state, barcode, specimen)
}
