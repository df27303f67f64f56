// Takes generated steps on both the server and the model, and compares all that they show.
import json { Json }
import server/scenarios { TestClient, kill, start }
import ./model { Entry, Model, Opinion }
import ./scenes { accept, accession, look_up, new_name, regroup, relabel, relabelling }

// A Pick chooses among whatever there is by then.
pub type Pick = Int where 0 <= it <= 7
pub type Slot = stays | first | second
pub type Year = Int where 1800 <= it <= 1802

pub type Step =
  | file(beside: Pick?)
  | register(reference: Pick, year: Year, is_eligible: Bool)
  | correct(name: Pick, reference: Pick, year: Year, is_eligible: Bool)
  | toggle_exception(name: Pick)
  | submit(slots: [Slot; 8], steps_behind: Pick, by_curator: Bool)
  | combine(one: Pick, other: Pick, steps_behind: Pick)
  | settle(is_accepted: Bool)
  | write_label(specimen: Pick)
  | crash

type Trial {
  curator: TestClient,
  botanist: TestClient,
  model: Model = Model {},
  revisions: List<Int> = [0],  // the server's, after each step
  rivals: List<(Int, Opinion)> = [],
  species_seen: Map<Int, List<Text>> = Map(),
}

pub fn run(curator: TestClient, botanist: TestClient, steps: [Step]) {
  var trial = Trial { curator, botanist }
  opening: List<Step> = [
    :file(none),
    :file(0),
    :file(0),
    :file(none),
    :file(3),
    :register(0, 1801, true),
    :register(3, 1802, true),
  ]

  for step in opening + steps {
    trial.model.now += 1
    trial.take_step(step)
    trial.model.remember_names()
    trial.revisions.push(botanist.get("/species").int_at("revision"))
    trial.compare()
  }
}

fn Trial.barcode(self, pick: Pick) -> Text { @model.sheets[pick % @model.sheets.size].barcode }

fn Trial.species_id(self, barcode: Str) -> Int {
  @botanist.get("/specimens/{barcode}").int_at("species")
}

fn Trial.take_step(edit self, step: Step) {
  match step {
    :file(pick) => {
      barcode = "s{@model.sheets.size.zero_pad(2)}"
      beside = pick.map(chosen => @barcode(chosen))
      reply = if beside is some(other) {
        @botanist.post("/species/{@species_id(other)}/specimens", accession(barcode))
      } else {
        @botanist.post("/species", accession(barcode))
      }

      expect reply.status() == 201
      @model.file(barcode, beside)
    }
    :register(pick, year, is_eligible) => {
      (spelling, reference) = ("Name {@model.entries.size}", @barcode(pick))
      expect @botanist.post("/names", new_name(spelling, "{year}", reference, is_eligible)).status()
        == 201
      @model.entries.push(Entry { spelling, year, reference, is_eligible })
    }
    :correct(name, pick, year, is_eligible) => {
      reference = @barcode(pick)
      edit entry = @model.entries[name % @model.entries.size]
      facts = json.object()
        .put("reference", reference)
        .put("published", "{year}")
        .put("eligible", is_eligible)
      is_allowed = is_eligible or entry.excepted_at is none
      status = @curator.patch("/names/{entry.spelling.percent_encode()}", facts.finish()).status()
      expect status == if is_allowed { 200 } else { 409 }
      if is_allowed { entry = Entry { ..entry, reference, year, is_eligible } }
    }
    :toggle_exception(name) => {
      edit entry = @model.entries[name % @model.entries.size]
      path = "/names/{entry.spelling.percent_encode()}/exception"
      if entry.excepted_at is not none {
        expect @curator.delete(path).status() == 200
        entry.excepted_at = none
      } else {
        expect @curator.put(path, `{"reason":"usage"}`).status()
          == if entry.is_eligible { 200 } else { 409 }
        if entry.is_eligible { entry.excepted_at = @model.now }
      }
    }
    :submit(slots, steps_behind, by_curator) => {
      var groups: List<List<Text>> = [[], []]
      for at, sheet in @model.sheets {
        if slots[at % 8] is not :stays { groups[Int(slots[at % 8]) - 1].push(sheet.barcode) }
      }

      groups.retain(group => not group.is_empty())
      if not groups.is_empty() { @submit(groups, steps_behind, by_curator) }
    }
    :combine(one, other, steps_behind) => {
      both = @model.species_with(@barcode(one)) + @model.species_with(@barcode(other))
      @submit([both], steps_behind, by_curator: false)
    }
    :settle(is_accepted) => if @rivals.pop() is some((id, opinion)) {
      if is_accepted {
        expect accept(@curator, id, @revisions[@model.now - 1]).status() == 200
        @model = @model.applying(opinion)
      } else {
        expect @curator.post("/regroupings/{id}/reject", `{}`).status() == 200
      }
    }
    :write_label(pick) => {
      label = @model.name_of(@barcode(pick))
      expect relabel(@botanist, @barcode(pick), label).status() == 200
      @model.sheets[pick % @model.sheets.size].label = label
    }
    :crash => {
      kill()
      start([])
    }
  }
}

fn Trial.submit(edit self, groups: List<List<Text>>, steps_behind: Int, by_curator: Bool) {
  opinion = Opinion { groups, base: max(@model.now - 1 - steps_behind, 0) }
  written = groups.map(group => group.join(" ")).join("|")
  reply = regroup(if by_curator { @curator } else { @botanist }, written, @revisions[opinion.base])
  is_merged = @model.submit(opinion, by_curator)
  expect reply.text_at("status") == if is_merged { "merged" } else { "rival" }
  if not is_merged { @rivals.push((reply.int_at("id"), opinion)) }
}

data Listed is Json { id: Int }
data SpeciesList is Json { species: List<Listed> }
data Found is Json { name: Text?, specimens: List<Text> = [], successors: List<Listed> = [] }

fn Trial.compare(edit self) {
  var home = Map<Text, Int>()
  for Listed { id } in json.decode<SpeciesList>(@botanist.get("/species").body).species {
    species = json.decode<Found>(@botanist.get("/species/{id}").body)
    expect species.specimens == @model.species_with(species.specimens[0])
    expect species.name == @model.name_of(species.specimens[0])
    @species_seen[id] = species.specimens
    for barcode in species.specimens {
      expect not home.has(barcode)
      home[barcode] = id
    }
  }

  expect home.size == @model.sheets.size
  for id, specimens in @species_seen {
    if not home.values().has(id) {
      expect successors_in(@botanist.get("/species/{id}").body) == homes_of(home, specimens)
    }
  }

  for entry in @model.entries {
    reply = look_up(@botanist, entry.spelling)
    expect reply.int_at("species") == home[entry.reference]
    expect (reply.text_at("status") == "accepted")
      == (@model.name_of(entry.reference) == entry.spelling)
    expect successors_in(reply.body) == homes_of(home, @model.covered_by(entry))
  }

  mislabelled = @model.sheets.filter(sheet => sheet.label != @model.name_of(sheet.barcode))
  expect relabelling(@botanist)
    == mislabelled
      .map(sheet => "{sheet.barcode} {@model.name_of(sheet.barcode) else "blank"}")
      .join(", ")
  expect @botanist.get("/regroupings?status=rival").int_at("regroupings.size") == @rivals.size
}

fn successors_in(body: Str) -> List<Int> {
  json.decode<Found>(body).successors.map(listed => listed.id)
}

fn homes_of(home: Map<Text, Int>, barcodes: [Text]) -> List<Int> {
  Set.of(barcodes.map(barcode => home[barcode])).keys().sorted()
}
