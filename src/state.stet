// The stored data, and the rules that every change to it has to follow.
import json { Json }
import server/saved_state { Tx }
import server/store
import ./priority { key_of, Name, Spelling }

pub const curator_role = 1

const barcode_bytes = ascii_set_where(c => c is 'a'..='z' | 'A'..='Z' | '0'..='9' | '-' | '_' | '.')

// A barcode is used in paths, so it has no slash and can't be "." or "..".
pub type Barcode = Text
  where 1 <= it.size <= 64 and it[0] != '.' and it.bytes.all(byte => barcode_bytes.has(byte)),
    "must be 1 to 64 letters, digits, hyphens, underscores or dots, and not begin with a dot"

pub type Remark = Text where it.size <= 1_000
pub type Reason = Remark where not it.is_blank(), "can't be blank"

// A regrouping rewrites every specimen of the species that it touches, while other writers wait.
pub const max_species_size = 20_000
pub const max_regrouped = 2 * max_species_size

// `filed` is the revision at which it joined the checklist, and `label` is the name that is written
// on its folder, if any.
pub data Specimen { species: Int, details: Remark, filed: Int, label: Spelling? }
pub data SpecimenIndexes { species: store.Index<Int> }

pub SpecimenIndexes is store.Indexes<Text, Specimen> {
  fn add_keys(edit self, _barcode: Text, specimen: Specimen) { @species.add(specimen.species) }
}

// An accepted group of specimens. `name` is worked out from the names' reference specimens, and is
// kept here so that a list doesn't have to visit them all. It's none if no name is eligible.
// `is_disputed` means that a rival opinion has contested some of its specimens, at any time.
pub data Species { name: Spelling? = none, drawn: Drawing? = none, is_disputed: Bool = false }

// The latest regrouping that put a species' specimens together, and the revision that it made.
pub data Drawing { regrouping: Int, revision: Int }

// Returns whether a regrouping may break up or enlarge this species, if it comes from someone who
// has seen the checklist up to revision `seen`.
pub fn Species.may_be_changed(self, seen: Int, by_curator: Bool) -> Bool {
  is_unseen = @drawn is some(drawn) and drawn.revision > seen
  not is_unseen and (by_curator or not @is_disputed)
}

// A species' id always means the same group. A regrouping that changes it gives new ids to the
// results, and leaves this record of what it was.
pub data FormerSpecies { name: Spelling?, specimens: List<Text>, ended_by: Int }

// A botanist's opinion that each of `groups` is a whole species. `base` is the revision that they
// worked from, and `outcome` is the species that came of it, if it was applied.
pub data Regrouping {
  author: Text,
  submitted_at: Moment,
  note: Remark,
  base: Int,
  groups: List<List<Text>>,
  status: Status = :rival,
  decision: Decision? = none,
  outcome: List<SpeciesSummary> = [],
}

pub type Status = merged | rival | accepted | rejected

// The curator's answer to a rival opinion. `seen` is the revision that they judged it by.
pub data Decision { curator: Text, decided_at: Moment, reason: Remark, seen: Int }

pub data RegroupingIndexes { status: store.Index<Text> }

pub RegroupingIndexes is store.Indexes<Int, Regrouping> {
  fn add_keys(edit self, _id: Int, regrouping: Regrouping) { @status.add(regrouping.status.name) }
}

pub data SpeciesSummary { id: Int, name: Text?, size: Int }
pub SpeciesSummary is Json { writes_null = true }

pub data NameIndexes { reference: store.Index<Text> }

pub NameIndexes is store.Indexes<Text, Name> {
  fn add_keys(edit self, _key: Text, name: Name) { @reference.add(name.reference) }
}

pub type State {
  pub revision: Int = 0,  // goes up when specimens are filed or regrouped, or a name changes
  // by barcode
  pub specimens: store.Table<Text, Specimen, store.InMemory, SpecimenIndexes> = store.Table(),
  pub species: store.Table<Int, Species> = store.Table(),
  pub former_species: store.Table<Int, FormerSpecies> = store.Table(),
  pub last_species_id: Int = 0,
  pub names: store.Table<Text, Name, store.InMemory, NameIndexes> = store.Table(),  // by `key_of`
  // Has (a name's key, a barcode) if the specimen's species has ever gone by that name.
  pub name_uses: store.Table<(Text, Text), ()> = store.Table(),
  pub regroupings: store.Table<Int, Regrouping, store.InMemory, RegroupingIndexes> = store.Table(),
}

pub State is store.Tables

pub const database = saved_state.Database<State>.new()

pub fn State.specimen(self, barcode: Str) -> Specimen {
  @specimens.get(barcode) else panic("a barcode is checked when it comes in, and never removed")
}

pub fn State.accepted_species(self, id: Int) -> Species {
  @species.get(id) else panic("every specimen's species is accepted")
}

pub spec fn State.holds(self, id: Int, barcode: Text) -> Bool {
  @specimens.row(barcode) is some(specimen) and specimen.species == id
}

pub spec fn State.keeps_whole(self, id: Int, earlier: State) -> Bool {
  @species.row(id) is not none
    and every barcode: Text { @holds(id, barcode) == earlier.holds(id, barcode) }
}

// Returns the barcodes of a species' specimens, in order.
pub fn State.members(self, id: Int) -> List<Text> {
  claim every barcode: Text { result.has(barcode) == @holds(id, barcode) }

  @specimens.all_with_key(it => it.species, id).keys()
}

pub fn State.size_of(self, id: Int) -> Int { @specimens.count_by(it => it.species, id) }

pub fn State.summary(self, id: Int) -> SpeciesSummary {
  SpeciesSummary { id, name: @accepted_species(id).name, size: @size_of(id) }
}

// Returns the species that these specimens are in, once each and in order.
pub fn State.species_of(self, barcodes: [Text]) -> List<Int> {
  claim every barcode in barcodes {
    @specimens.row(barcode) is some(specimen) and result.has(specimen.species)
  }

  Set.of(barcodes.map(barcode => @specimen(barcode).species)).keys().sorted()
}

// Returns the species that has just these specimens, which have to be distinct, if there is one.
pub fn State.as_species(self, barcodes: [Text]) -> Int? {
  id = @specimen(try barcodes.first()).species
  is_whole =
    @size_of(id) == barcodes.size and barcodes.all(barcode => @specimen(barcode).species == id)
  if is_whole { id } else { none }
}

// Returns the specimens that a species has, or had when it ended.
pub fn State.specimens_once_in(self, id: Int) -> List<Text>? {
  if @species.has(id) { @members(id) } else { @former_species.get(id)?.specimens }
}

// Returns the names whose reference specimen is one of these.
pub fn State.names_on(self, barcodes: [Text]) -> List<Name> {
  claim every key: Text {
    if @names.row(key) is some(name) and barcodes.has(name.reference) { result.has(name) }
  }

  claim every name in result {
    barcodes.has(name.reference) and any key: Text { @names.row(key) == some(name) }
  }

  barcodes.flat_map(barcode => @names.all_with_key(it => it.reference, barcode).values())
}

// Returns the accepted name of a species that has just these specimens.
pub fn State.name_for(self, barcodes: [Text]) -> Spelling? {
  claim @is_name_of(barcodes, result)

  priority.accepted(@names_on(barcodes))?.spelling
}

pub spec fn State.is_name_of(self, barcodes: [Text], spelling: Spelling?) -> Bool {
  if spelling is none {
    return every key: Text {
      if @names.row(key) is some(name) and barcodes.has(name.reference) { not name.is_eligible }
    }
  }

  any own: Text {
    @names.row(own) is some(winner)
      and spelling == winner.spelling
      and winner.is_eligible
      and barcodes.has(winner.reference)
      and every key: Text {
        if @names.row(key) is some(name) and barcodes.has(name.reference) {
          priority.holds_against(winner, name)
        }
      }
  }
}

// Records that these specimens' species goes by `name`.
pub fn State.note_use(edit self, name: Spelling?, barcodes: [Text]) {
  key = key_of(name else return)
  for barcode in barcodes {
    if not @name_uses.has((key, barcode)) { @name_uses.insert((key, barcode), ()) }
  }
}

// A specimen's row names one species, so this says that each is in exactly one accepted species.
pub spec fn State.places_every_specimen(self) -> Bool {
  every barcode: Text {
    if @specimens.row(barcode) is some(specimen) { @species.row(specimen.species) is not none }
  }
}

pub proof fn a_new_checklist_places_every_specimen() { claim State {}.places_every_specimen() }

pub spec fn State.keeps_specimens_of(self, earlier: State) -> Bool {
  every barcode: Text {
    if earlier.specimens.row(barcode) is not none { @specimens.row(barcode) is not none }
  }
}

pub State is saved_state.Stored {
  keeps_members = true

  fn rules(before: State, after: State, edit tx: Tx) {
    State {
      specimens,
      species,
      former_species,
      names,
      name_uses,
      regroupings,
      revision: _,
      last_species_id: _,
    } = after

    is_curator = tx.role >= curator_role

    all_are_placed = specimens.all_changes(before.specimens, (_, _, specimen) => {
      specimen is some(kept) and species.has(kept.species)
    })

    tx.guard_rule("a specimen is never lost, and is put in an accepted species", all_are_placed)

    none_is_stranded = species.all_changes(before.species, (id, _, _) => {
      species.has(id) or after.size_of(id) == 0
    })

    tx.guard_rule("a species stays accepted while it has a specimen", none_is_stranded)

    ends_are_recorded = species.all_changes(before.species, (id, _, _) => {
      species.has(id) or former_species.get(id)?.specimens == before.members(id)
    })

    history_is_kept = former_species.all_old_rows(before.former_species, _ => false)
    tx.guard_rule(
      "a former species keeps the list of its specimens",
      ends_are_recorded and history_is_kept,
    )

    nothing_is_overruled = species.all_changes(before.species, (id, old_species, new_species) => {
      ended = old_species else return true
      if new_species is not none { return true }
      ended_by = former_species.get(id)?.ended_by else return false

      // `get` would copy the regrouping's groups once for each species that it ends.
      regroupings.read(ended_by, regrouping => {
        seen = regrouping.decision?.seen else regrouping.base
        regrouping.status is :merged | :accepted and ended.may_be_changed(seen, is_curator)
      }) else false
    })

    tx.guard_rule(
      "a species is only ended by someone who has seen it, and may",
      nothing_is_overruled,
    )

    is_settled_once = regroupings.all_changes(before.regroupings, (_, old_row, new_row) => {
      match (old_row?.status, new_row?.status) {
        (none, some(:merged | :rival)) => true
        (some(:rival), some(:accepted | :rejected)) => is_curator
        else => false
      }
    })

    kept_settled_once =
      tx.keeps_rule("a rival opinion is kept until the curator settles it, once", is_settled_once)
    proved require kept_settled_once

    all_have_references = names.all_changes(before.names, (_, _, name) => {
      name is some(kept) and specimens.has(kept.reference)
    })

    kept_all_have_references =
      tx.keeps_rule("a name is never lost, and has a reference specimen", all_have_references)
    proved require kept_all_have_references

    names_are_only_added = names.all_changes(before.names, (_, old_name, new_name) => {
      old_name is none and new_name?.exception is none
    })

    tx.guard_rule(
      "only the curator corrects a name or records an exception",
      is_curator or names_are_only_added,
    )

    touched = touched_species(before, after)
    names_are_right = touched.all(id => {
      kept = species.get(id) else return true
      kept.name == after.name_for(after.members(id))
    })

    tx.guard_rule("a species goes by the name that has priority in it", names_are_right)

    uses_are_noted = touched.all(id => {
      key = key_of(species.get(id)?.name else return true)
      after.members(id).all(barcode => name_uses.has((key, barcode)))
    })

    uses_are_kept = name_uses.all_old_rows(before.name_uses, _ => false)
    tx.guard_rule(
      "a name remembers every specimen that went by it",
      uses_are_noted and uses_are_kept,
    )

    if not tx.skips_proof {
      proved require if before.places_every_specimen() { after.places_every_specimen() }
      proved require after.keeps_specimens_of(before)
    }
  }
}

// Returns the species that a change edited, or that gained or lost a specimen or had a name edited.
fn touched_species(before: State, after: State) -> Set<Int> {
  var touched = Set<Int>()
  _ = after.species.all_changes(before.species, (id, _, _) => {
    touched.add(id)
    true
  })

  _ = after.specimens.all_changes(before.specimens, (_, old_row, new_row) => {
    if old_row?.species != new_row?.species {
      touched.extend([old_row, new_row].filter_map(row => row?.species))
    }

    true
  })

  _ = after.names.all_changes(before.names, (_, old_row, new_row) => {
    references = [old_row, new_row].filter_map(row => row?.reference)
    touched.extend(references.filter_map(barcode => after.specimens.get(barcode)?.species))
    true
  })

  touched
}
