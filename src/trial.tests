// Takes generated steps on both the server and the model, and compares all that they show.
import json { Json }
import server/scenarios { Reply, TestClient, kill, start }
import ./model { Entry, Model, Move, Opinion }
import ./scenes { accept, look_up, new_name, refusal, regroup, reject, relabel, send_moves, undo }

// A Pick chooses among whatever there is by then.
pub type Pick = Int where 0 <= it <= 7
pub type Slot = stays | first | second

// These have ties, and the first and last days that a year or a month has to come after.
const dates: List<Text> = [
  "1800", "1800-12", "1800-12-31", "1800-01", "1800-01-31", "1800-02-01", "1801-01-01", "1799",
]

pub type Label = blank | right | right_respelled | registered(Pick)

// A move of one specimen or two.
pub data Refiling { specimen: Pick, another: Pick?, anchor: Pick }

pub type Step =
  | file(beside: Pick?, label: Label)
  | register(reference: Pick, date: Pick, is_eligible: Bool)
  | correct(name: Pick, reference: Pick, date: Pick, is_eligible: Bool, is_mistaken: Bool)
  | call_mistaken(name: Pick)
  | respell(name: Pick, like: Pick?, is_mistaken: Bool)
  | toggle_exception(name: Pick)
  | submit(slots: [Slot; 8], steps_behind: Pick, by_curator: Bool)
  | combine(one: Pick, other: Pick, steps_behind: Pick)
  | submit_ids(one: Pick, other: Pick, specimen: Pick?, are_combined: Bool, steps_behind: Pick)
  | move(specimen: Pick, anchor: Pick, steps_behind: Pick)
  | moves(first: Refiling, second: Refiling?, steps_behind: Pick, by_curator: Bool)
  | accept(rival: Pick, steps_behind: Pick)
  | reject(rival: Pick)
  | undo(from_last: Pick, by_curator: Bool)
  | write_label(specimen: Pick, label: Label)
  | crash

// `superseded` has the species that it would have ended when it was sent, in the order of their
// ids.
data Sent {
  opinion: Opinion,
  status: Text,
  by_curator: Bool,
  at: Int,
  superseded: List<List<Text>>,
}

type Trial {
  curator: TestClient,
  botanist: TestClient,
  model: Model = Model {},
  revisions: List<Int> = [0],  // the server's, after each step
  sent: List<Sent> = [],
  species_seen: Map<Int, Species> = Map(),  // as each was when it was last accepted
  home: Map<Text, Int> = Map(),             // the id of each specimen's species
}

// Two species, of three specimens and of two, each with a name. The first name is respelled.
const opening: List<Step> = [
  :file(none, :blank),
  :file(0, :blank),
  :file(0, :blank),
  :file(none, :blank),
  :file(3, :blank),
  :register(0, 1, true),
  :respell(0, none, false),
  :register(3, 3, true),
]

// A split and a rival to it. Few generated runs would get that far by themselves.
const dispute: List<Step> = [
  :submit([:stays, :first, :first, :stays, :stays, :stays, :stays, :stays], 0, false),
  :submit([:first, :first, :stays, :second, :stays, :stays, :stays, :stays], 1, false),
]

pub fn run(curator: TestClient, botanist: TestClient, has_dispute: Bool, steps: [Step]) {
  var trial = Trial { curator, botanist }
  for step in opening + (if has_dispute { dispute } else { [] }) + steps { trial.check_step(step) }

  // Settling the rivals one at a time shows which of them each species' disputes belong to.
  while trial.rival(0) is not none { trial.check_step(:reject(steps.size % 8)) }

  // Whatever the model says, nothing is left to the curator once no rival is waiting.
  expect trial.home.values().all(id => not trial.species_seen[id].disputed)
  expect regroup(botanist, trial.home.keys().join("|")).status() == 201
}

// Few of all the steps are regroupings, and a move's protection only shows after several of them.
pub type Regrouper =
  | move(Refiling, steps_behind: Pick)
  | group(one: Pick, other: Pick, steps_behind: Pick)
  | accept(steps_behind: Pick)
  | reject
  | undo(from_last: Pick)
  | file(beside: Pick)

pub fn Regrouper.step(self) -> Step {
  match self {
    :move(refiling, steps_behind) => :moves(refiling, none, steps_behind, by_curator: false)
    :group(one, other, steps_behind) => {
      var slots = [Slot.stays; 8]
      slots[one % 5] = :first
      slots[other % 5] = :first
      :submit(slots, steps_behind, by_curator: false)
    }
    :accept(steps_behind) => :accept(0, steps_behind)
    :reject => :reject(0)
    :undo(from_last) => :undo(from_last % 3, by_curator: false)
    :file(beside) => :file(beside, :blank)
  }
}

fn Trial.check_step(edit self, step: Step) {
  @model.now += 1
  @take_step(step)
  @model.remember_names()
  @revisions.push(@botanist.get("/species").int_at("revision"))
  @compare_species()
  @compare_names()
  @compare_folders()
  @compare_regroupings()
}

fn Trial.barcode(self, pick: Pick) -> Text { @model.sheets[pick % @model.sheets.size].barcode }

// Returns the latest step that someone has seen, if they're that far behind.
fn Trial.seen(self, steps_behind: Int) -> Int { max(@model.now - 1 - steps_behind, 0) }

fn Trial.spell(self, label: Label, barcode: Str?) -> Text? {
  match label {
    :blank => none
    :right => @model.name_of(try barcode)
    :right_respelled => @respelled(try @model.name_of(try barcode))
    :registered(pick) => nth_name(pick % max(@model.entries.size, 1))
  }
}

fn nth_name(n: Int) -> Text { "Name ×hybrid {n} Hook. f." }

// Returns the same name, in a spelling that changes from step to step.
fn Trial.respelled(self, name: Str) -> Text {
  match @model.now % 4 {
    0 => name.upper_ascii().replace(" ", "  ")
    1 => name.replace(" ×", "× ")
    2 => name.replace(". ", ".").replace("×", "× ")
    else => name.replace(".", " .").replace(" ×", "×")
  }
}

fn Trial.path_of(self, name: Pick) -> Text {
  spelling = @respelled(@model.entries[name % @model.entries.size].spelling)
  "/names/{spelling.percent_encode()}"
}

fn Trial.rival(self, pick: Pick) -> Opinion? {
  rivals = @sent.filter(sent => sent.status == "rival")
  if rivals.is_empty() { none } else { rivals[pick % rivals.size].opinion }
}

data NewSpecimen is Json { barcode: Text, label: Text? }
data Accession is Json { specimens: List<NewSpecimen> }

fn Trial.take_step(edit self, step: Step) {
  match step {
    :file(pick, kind) => {
      barcode = "s{@model.sheets.size.zero_pad(2)}"
      beside = pick.map(chosen => @barcode(chosen))
      label = @spell(kind, beside)
      path = if beside is some(other) { "/species/{@home[other]}/specimens" } else { "/species" }
      accession = Accession { specimens: [NewSpecimen { barcode, label }] }
      expect @botanist.post(path, json.encode(accession)).status() == 201
      @model.file(barcode, beside, label)
    }
    :register(pick, date, is_eligible) => {
      (spelling, published, reference) =
        (nth_name(@model.entries.size), dates[date], @barcode(pick))
      reply = @botanist.post("/names", new_name(spelling, published, reference, is_eligible))
      expect reply.status() == 201
      again = new_name(@respelled(spelling), published, reference)
      expect refusal(@botanist.post("/names", again)) == "409 name_taken"
      @model.entries.push(Entry { spelling, published, reference, is_eligible })
    }
    :correct(name, pick, date, is_eligible, is_mistaken) => {
      (reference, published) = (@barcode(pick), dates[date])
      path = @path_of(name)
      edit entry = @model.entries[name % @model.entries.size]
      facts = json.object()
        .put("reference", reference)
        .put("published", published)
        .put("eligible", is_eligible)
        .put("mistaken", is_mistaken)
      expected = if not is_eligible and entry.excepted_at is not none { 409 } else { 200 }
      status = @curator.patch(path, facts.finish()).status()
      expect status == expected
      if status == 200 {
        entry = Entry { ..entry, reference, published, is_eligible }
        if is_mistaken { @model.forget(copy entry.spelling) }
      }
    }
    :call_mistaken(name) => {
      expect @curator.patch(@path_of(name), `{"mistaken":true}`).status() == 200
      @model.forget(copy @model.entries[name % @model.entries.size].spelling)
    }
    :respell(name, like, is_mistaken) => {
      (own, other) = (name % @model.entries.size, (like else name) % @model.entries.size)
      spelling = @respelled(nth_name(other))
      facts = json.object().put("name", spelling).put("mistaken", is_mistaken)
      status = @curator.patch(@path_of(name), facts.finish()).status()
      expect status == if own == other { 200 } else { 400 }
      if status == 200 {
        @model.respell(own, spelling)
        if is_mistaken { @model.forget(spelling) }
      }
    }
    :toggle_exception(name) => {
      path = "{@path_of(name)}/exception"
      edit entry = @model.entries[name % @model.entries.size]
      if entry.excepted_at is not none {
        expect @curator.delete(path).status() == 200
        entry.excepted_at = none
      } else {
        expect @curator.put(path, `{"reason":"usage"}`).status()
          == if entry.is_eligible { 200 } else { 409 }
        if entry.is_eligible { entry.excepted_at = @model.now }
      }
    }
    :submit(slots, steps_behind, by_curator) => {
      var groups: List<List<Text>> = [[], []]
      for at, sheet in @model.sheets {
        if slots[at % 8] is not :stays { groups[Int(slots[at % 8]) - 1].push(sheet.barcode) }
      }

      groups.retain(group => not group.is_empty())
      if not groups.is_empty() { @submit(groups, steps_behind, by_curator) }
    }
    :combine(one, other, steps_behind) => {
      both = @model.species_with(@barcode(one)) + @model.species_with(@barcode(other))
      @submit([both], steps_behind, by_curator: false)
    }
    :submit_ids(one, other, specimen, are_combined, steps_behind) => {
      ids = @species_seen.keys()  // Some of these are superseded.
      var first: List<Text> = ["{ids[one % ids.size]}"]
      if specimen is some(pick) { first.push(@barcode(pick)) }
      second: List<Text> = ["{ids[other % ids.size]}"]
      @submit(if are_combined { [first + second] } else { [first, second] }, steps_behind, false)
    }
    :move(specimen, anchor, steps_behind) =>
      @submit_moves([Refiling { specimen, another: none, anchor }], steps_behind, by_curator: false)
    :moves(first, second, steps_behind, by_curator) =>
      @submit_moves([some(first), second].filter_map(it => it), steps_behind, by_curator)
    :accept(pick, steps_behind) => if @rival(pick) is some(opinion) {
      seen = @seen(steps_behind)
      reply = accept(@curator, opinion.number, @revisions[seen])
      if @model.contested_by(opinion, seen, by_curator: true).is_empty() {
        @model = @model.applying(opinion)
        @model.settle(opinion)
        @sent[opinion.number - 1].status = "accepted"
        expect reply.status() == 200
        @compare_outcome(reply, opinion)
      } else {
        expect refusal(reply) == "409 out_of_date"
      }
    }
    :reject(pick) => if @rival(pick) is some(opinion) {
      expect reject(@curator, opinion.number).status() == 200
      @model.settle(opinion)
      @sent[opinion.number - 1].status = "rejected"
    }
    :undo(from_last, by_curator) => @undo(from_last, by_curator)
    :write_label(pick, kind) => {
      label = @spell(kind, @barcode(pick))
      reply = relabel(@botanist, @barcode(pick), label)
      @model.sheets[pick % @model.sheets.size].label = label
      expect json.decode<Folder>(reply.body) == @folder(@barcode(pick))
    }
    :crash => {
      kill()
      start([])
    }
  }
}

// Each group has barcodes, or the ids of species.
fn Trial.submit(edit self, written: List<List<Text>>, steps_behind: Int, by_curator: Bool) {
  base = @seen(steps_behind)
  text = written.map(group => group.join(" ")).join("|")
  reply = regroup(if by_curator { @curator } else { @botanist }, text, @revisions[base])
  groups = written.map(group => Set.of(group.flat_map(word => @meaning_of(word))).keys().sorted())
  if groups is [first, second] and first.any(barcode => second.has(barcode)) {
    expect refusal(reply) == "422 groups_overlap"
    return
  }

  @compare_submission(reply, Opinion { number: @sent.size + 1, groups, base }, by_curator)
}

fn Trial.submit_moves(edit self, refilings: [Refiling], steps_behind: Int, by_curator: Bool) {
  base = @seen(steps_behind)
  moves = refilings.map(it => Move {
    specimens: [some(it.specimen), it.another].filter_map(pick => @barcode(try pick)),
    anchor: @barcode(it.anchor),
  })

  text = moves.map(move => "{move.specimens.join(" ")} with {move.anchor}").join("|")
  reply = send_moves(if by_curator { @curator } else { @botanist }, text, @revisions[base])
  opinion = Opinion { number: @sent.size + 1, moves, base }
  makes_no_sense = opinion.moved().any(barcode => {
    opinion.anchors().has(barcode) or moves.count(move => move.specimens.has(barcode)) > 1
  })

  if makes_no_sense {
    expect refusal(reply) == "422 moves_overlap"
  } else {
    @compare_submission(reply, opinion, by_curator)
  }
}

fn Trial.undo(edit self, from_last: Int, by_curator: Bool) {
  client = if by_curator { @curator } else { @botanist }
  if @sent.is_empty() {
    expect undo(client, 1).status() == 404
    return
  }

  original = @sent[@sent.size - 1 - from_last % @sent.size]
  reply = undo(client, original.opinion.number)
  opinion = Opinion { number: @sent.size + 1, groups: original.superseded, base: original.at }
  if original.by_curator and not by_curator {
    expect reply.status() == 403
  } else if original.status != "merged" {
    expect refusal(reply) == "409 not_merged"
  } else if @model.superseded_by(opinion).is_empty() {
    expect refusal(reply) == "409 nothing_to_undo"
  } else {
    @compare_submission(reply, opinion, by_curator)
  }
}

fn Trial.compare_submission(edit self, reply: Reply, opinion: Opinion, by_curator: Bool) {
  superseded = @model.superseded_by(opinion).sorted_by(species => @home[species[0]])
  is_merged = @model.submit(opinion, by_curator)
  status = if is_merged { "merged" } else { "rival" }
  @sent.push(Sent { opinion, status, by_curator, at: @model.now, superseded })
  expect reply.status() == if is_merged { 201 } else { 202 }
  if is_merged { @compare_outcome(reply, opinion) }
}

fn Trial.meaning_of(self, word: Text) -> List<Text> {
  if word.to_int() is some(id) { @species_seen[id].specimens } else { [word] }
}

// Returns the items of a list, which is read in pages whose size changes from step to step.
fn Trial.read_pages(self, path: Str, field: Str) -> List<Text> {
  var items = List<Text>(), cursor = ""
  loop {
    page = json.parse(@botanist.get("{path}limit={@model.now % 4 + 1}&from={cursor}").body)
    for item in page.at(field).items() { items.push(item.json()) }
    cursor = page.at("next").opt_text() else return items
  }
}

data Summary is Json { id: Int, name: Text?, size: Int }
data Successor is Json { id: Int, name: Text?, inherited: Int }

data Species is Json {
  status: Text,
  name: Text?,
  specimens: List<Text>,
  synonyms: List<Text> = [],
  disputed: Bool = false,
  successors: List<Successor> = [],
}

fn Trial.compare_species(edit self) {
  @home.clear()
  for item in @read_pages("/species?", "species") {
    Summary { id, name, size } = json.decode<Summary>(item)
    species = json.decode<Species>(@botanist.get("/species/{id}").body)
    member = species.specimens[0]
    expect species == Species {
      status: "accepted",
      name: @model.name_of(member),
      specimens: @model.species_with(member),
      synonyms: @model.synonyms_of(member),
      disputed: @model.sheet(member).is_disputed(),
    }

    expect name == species.name and size == species.specimens.size

    // An id always means the same group, apart from the specimens that are filed in it.
    if @species_seen.get(id) is some(earlier) {
      expect earlier.specimens
        == species.specimens.filter(barcode => @model.sheet(barcode).filed_at < @model.now)
    }

    @species_seen[id] = species
    for barcode in species.specimens {
      expect not @home.has(barcode)
      @home[barcode] = id
    }
  }

  expect @home.size == @model.sheets.size
  for id, last in @species_seen {
    if @home.values().has(id) { continue }
    expect json.decode<Species>(@botanist.get("/species/{id}").body) == Species {
      status: "superseded",
      name: last.name,
      specimens: last.specimens,
      successors: @successors_of(last.specimens),
    }
  }
}

// Returns one of these specimens from each species that they're in, in the order of its id.
fn Trial.one_of_each(self, barcodes: [Text]) -> List<Text> {
  Map.of(barcodes, barcode => (@home[barcode], barcode)).values().sorted_by(it => @home[it])
}

fn Trial.successors_of(self, barcodes: [Text]) -> List<Successor> {
  @one_of_each(barcodes).map(member => {
    inherited = barcodes.count(barcode => @model.species_with(member).has(barcode))
    Successor { id: @home[member], name: @model.name_of(member), inherited }
  })
}

data Name is Json {
  name: Text,
  published: Text,
  status: Text,
  species: Int,
  accepted_name: Text?,
  successors: List<Successor>,
}

fn Trial.compare_names(self) {
  for entry in @model.entries {
    accepted_name = @model.name_of(entry.reference)
    expect json.decode<Name>(look_up(@botanist, @respelled(entry.spelling)).body) == Name {
      name: entry.spelling,
      published: entry.published,
      status: if accepted_name == entry.spelling { "accepted" } else { "synonym" },
      species: @home[entry.reference],
      accepted_name,
      successors: @successors_of(@model.covered_by(entry)),
    }
  }
}

data Folder is Json {
  barcode: Text,
  species: Int,
  label: Text?,
  accepted_name: Text?,
  needs_label: Bool,
}

fn Trial.folder(self, barcode: Str) -> Folder {
  sheet = @model.sheet(barcode)
  Folder {
    barcode,
    species: @home[barcode],
    label: sheet.label,
    accepted_name: @model.name_of(barcode),
    needs_label: @model.needs_label(sheet),
  }
}

fn Trial.compare_folders(self) {
  folders = @model.sheets.map(sheet => @folder(sheet.barcode))
  expect @read_pages("/relabelling?", "folders").map(item => json.decode<Folder>(item))
    == folders.filter(folder => folder.needs_label)

  one = folders[@model.now % folders.size]
  expect json.decode<Folder>(@botanist.get("/specimens/{one.barcode}").body) == one
}

data Heading is Json { id: Int, status: Text }
data Conflict is Json { id: Int, name: Text?, drawn_by: Int? }

data ShownMove { specimens: List<Text>, anchor: Text }
ShownMove is Json { anchor as "with" }

data Regrouping is Json {
  groups: List<List<Text>>,
  moves: List<ShownMove>,
  outcome: List<Summary>,
  conflicts: List<Conflict>,
}

data Outline is Json { name: Text?, specimens: List<Text> }
data Preview is Json { revision: Int, species: List<Outline> }

fn Trial.compare_regroupings(self) {
  headings = @sent.map(sent => Heading { id: sent.opinion.number, status: sent.status })
  expect @read_pages("/regroupings?", "regroupings").map(item => json.decode<Heading>(item))
    == headings
  expect @read_pages("/regroupings?status=rival&", "regroupings")
      .map(item => json.decode<Heading>(item))
    == headings.filter(heading => heading.status == "rival")

  for Sent { opinion, status, .. } in @sent {
    shown = json.decode<Regrouping>(@botanist.get("/regroupings/{opinion.number}").body)
    expect shown.groups == opinion.groups
    expect shown.moves.map(it => Move { specimens: it.specimens, anchor: it.anchor })
      == opinion.moves
    expect shown.conflicts == if status == "rival" { @conflicts_of(opinion) } else { [] }
    if status == "rival" {
      preview = json.decode<Preview>(@botanist.get("/regroupings/{opinion.number}/preview").body)
      expect preview.revision == @revisions[@model.now]
      expect preview.species.sorted_by(species => species.specimens[0][..])
        == outlines(@model.applying(opinion), @model.reached_by(opinion))
    }
  }
}

fn Trial.conflicts_of(self, rival: Opinion) -> List<Conflict> {
  @one_of_each(@model.contested_by(rival, rival.base, by_curator: false)).map(member => {
    sheet = @model.sheet(member)
    drawn_by = @model.latest_clash(rival, sheet, rival.base) else sheet.placed_by
    Conflict { id: @home[member], name: @model.name_of(member), drawn_by }
  })
}

// Returns the species that these specimens are in, in the order of their first barcodes.
fn outlines(model: Model, barcodes: [Text]) -> List<Outline> {
  firsts = Set.of(barcodes.map(barcode => model.species_with(barcode)[0])).keys().sorted()
  firsts.map(first => Outline { name: model.name_of(first), specimens: model.species_with(first) })
}

// The outcome is every species that has a specimen of one that the opinion mentioned.
fn Trial.compare_outcome(self, reply: Reply, opinion: Opinion) {
  sources = opinion.listed().map(barcode => @home[barcode])
  reached = sources.flat_map(id => @species_seen[id].specimens)
  made = json.decode<Regrouping>(reply.body).outcome.map(summary => {
    specimens = json.decode<Species>(@botanist.get("/species/{summary.id}").body).specimens
    expect summary.size == specimens.size
    Outline { name: summary.name, specimens }
  })

  expect made.sorted_by(species => species.specimens[0][..]) == outlines(@model, reached)
}
