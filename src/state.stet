// The stored data. rules.stet has the rules that every change to it has to follow.
part invariants, marks, rules, spellings

import error
import json { Json }
import unicode
import server/saved_state { Tx }
import server/store
import ./priority { Name }

pub const curator_role = 1  // or any higher one

const barcode_bytes = ascii_set_where(c => c is 'a'..='z' | 'A'..='Z' | '0'..='9' | '-' | '_' | '.')

// A barcode is used in paths, so it has no slash and can't be "." or "..".
pub type Barcode = Text
  where 1 <= it.size <= 64 and it[0] != '.' and it.bytes.all(byte => barcode_bytes.has(byte)),
    "must be 1 to 64 letters, digits, hyphens, underscores or dots, and not begin with a dot"

pub type Remark = Text where it.size <= 1_000
pub type Reason = Remark where not it.is_blank(), "can't be blank"

// A regrouping rewrites every specimen of the species that it touches, while other writers wait.
pub const max_species_size = 20_000
pub const max_regrouped = 2 * max_species_size

// `filed` is the revision at which it joined the checklist, and `label` is the name that is written
// on its folder, if any.
pub data Specimen { species: Int, details: Remark, filed: Int, label: Spelling? }
pub data SpecimenIndexes { species: store.Index<Int> }

pub SpecimenIndexes is store.Indexes<Text, Specimen> {
  fn add_keys(edit self, _barcode: Text, specimen: Specimen) { @species.add(specimen.species) }
}

// An accepted group of specimens. `name` is worked out from the names' reference specimens, and is
// kept here so that a list doesn't have to visit them all. It's none if no name is eligible.
// `disputes` are those that rival opinions have raised over its specimens. Settling a rival edits
// no species, however many its dispute has spread to, so some of these may have ended.
// `drawn` and `grouped` are marks, which marks.stet explains.
pub data Species {
  name: Spelling? = none,
  drawn: Drawing? = none,
  grouped: Drawing? = none,
  disputes: List<Int> = [],
}

pub Species is store.Row {
  version = 3

  fn upgrade(take old: SpeciesV2) -> Species {
    Species { name: old.name, drawn: old.drawn, grouped: old.drawn, disputes: old.disputes }
  }
}

// There were no moves yet.
data SpeciesV2 { name: Spelling? = none, drawn: Drawing? = none, disputes: List<Int> = [] }

pub SpeciesV2 is store.Row {
  version = 2

  fn upgrade(take old: SpeciesV1) -> SpeciesV2 {
    disputes: List<Int> = if old.is_disputed { [unattributed_dispute] } else { [] }
    SpeciesV2 { name: old.name, drawn: old.drawn, disputes }
  }
}

data SpeciesV1 { name: Spelling? = none, drawn: Drawing? = none, is_disputed: Bool = false }
pub SpeciesV1 is store.Row

// A dispute's number is the id of the rival that raised it. Version 1 didn't record that, so its
// disputes count as this one, which belongs to every rival that it saved.
pub const unattributed_dispute = 0

pub fn State.is_disputed(self, species: Species) -> Bool {
  claim result == @awaits_curator(species)

  species.disputes.any(dispute => @lasts(dispute))
}

pub fn State.lasts(self, dispute: Int) -> Bool {
  claim result == @has_waiting_rival(dispute)

  @regroupings.count_by(it => it.open_dispute, dispute) > 0
}

// Returns the disputes of these species that still last, once each.
pub fn State.disputes_of(self, ids: [Int]) -> List<Int> {
  claim every dispute: Int {
    result.has(dispute)
      == (@has_waiting_rival(dispute) and ids.any(id => @has_dispute(id, dispute)))
  }

  var disputes = Set<Int>()
  for done, id in ids {
    invariant every dispute: Int {
      disputes.has(dispute) == ids[..done].any(earlier => @has_dispute(earlier, dispute))
    }

    disputes.extend(@accepted_species(id).disputes)
  }

  disputes.keys().filter(dispute => @lasts(dispute))
}

pub spec fn State.has_dispute(self, id: Int, dispute: Int) -> Bool {
  @species.row(id) is some(species) and species.disputes.has(dispute)
}

pub spec fn State.awaits_curator(self, species: Species) -> Bool {
  any dispute in species.disputes { @has_waiting_rival(dispute) }
}

pub spec fn State.has_waiting_rival(self, dispute: Int) -> Bool {
  any id: Int {
    @regroupings.row(id) is some(rival) and rival.status is :rival and rival.dispute == dispute
  }
}

// A species' id always means the same group. A regrouping that changes it gives new ids to the
// results, and leaves this record of what it was.
pub data FormerSpecies { name: Spelling?, specimens: List<Text>, ended_by: Int }
pub data FormerSpeciesIndexes { ended_by: store.Index<Int> }

pub FormerSpeciesIndexes is store.Indexes<Int, FormerSpecies> {
  fn add_keys(edit self, _id: Int, former: FormerSpecies) { @ended_by.add(former.ended_by) }
}

// A botanist's opinion that each of `groups` is a whole species, or else that `moves` should be
// made. The other list is empty. `base` is the revision that they worked from, and `outcome` is the
// species that came of it, if it was applied. `dispute` is the one that lasts while it's waiting as
// a rival. Those that were saved before there was undo have no `author_id` or `merged_revision`.
pub data Regrouping {
  author: Text,
  submitted_at: Moment,
  note: Remark,
  base: Int,
  groups: List<List<Text>>,
  moves: List<Move> = [],
  status: Status = :rival,
  decision: Decision? = none,
  outcome: List<SpeciesSummary> = [],
  dispute: Int = unattributed_dispute,
  author_id: Text? = none,       // since a removed account's name may be given to someone else
  merged_revision: Int? = none,  // the revision that it made, if it was merged
}

pub Regrouping is store.Row { removed = ["is_curators_move"] }

// Returns every barcode that it was sent with. Some may come more than once.
pub fn Regrouping.listed(self) -> List<Text> {
  @groups.flat_map(group => group) + @moves.flat_map(move => move.listed())
}

// `specimens` are to join whichever species holds the specimen `anchor`.
pub data Move { specimens: List<Barcode>, anchor: Barcode }
  where not specimens.is_empty(), "must have a specimen"

pub Move is Json { anchor as "with" }

pub fn Move.barcodes(self) -> List<Text> {
  claim every barcode: Text { result.has(barcode) == @takes(barcode) }

  @specimens.map<Text>(barcode => barcode)
}

pub fn Move.listed(self) -> List<Text> { @barcodes() + [@anchor] }

pub spec fn Move.takes(self, barcode: Text) -> Bool {
  any own in @specimens { own == barcode }
}

pub spec fn takes(moves: [Move], barcode: Text) -> Bool {
  any move in moves { move.takes(barcode) }
}

pub spec fn anchors(moves: [Move], barcode: Text) -> Bool {
  any move in moves { move.anchor == barcode }
}

// No specimen is in two moves, and no anchor is in any.
pub spec fn are_independent(moves: [Move]) -> Bool {
  every at, move in moves {
    not takes(moves, move.anchor) and every earlier in 0..at {
      every barcode: Text { not move.takes(barcode) or not moves[earlier].takes(barcode) }
    }
  }
}

pub spec fn Regrouping.is_consistent(self) -> Bool {
  are_apart(@groups) and are_independent(@moves)
}

pub type Status = merged | rival | accepted | rejected

// The curator's answer to a rival opinion. `seen` is the revision that they judged it by.
pub data Decision { curator: Text, decided_at: Moment, reason: Remark, seen: Int }

pub data RegroupingIndexes { status: store.Index<Text>, open_dispute: store.Index<Int> }

pub RegroupingIndexes is store.Indexes<Int, Regrouping> {
  fn add_keys(edit self, _id: Int, regrouping: Regrouping) {
    @status.add(regrouping.status.name)
    if regrouping.status is :rival { @open_dispute.add(regrouping.dispute) }
  }
}

pub data SpeciesSummary { id: Int, name: Text?, size: Int }
pub SpeciesSummary is Json { writes_null = true }

pub data NameIndexes {
  reference: store.Index<Text>,
  spelling: store.Index<Text>,
  plain_form: store.Index<Text>,
}

pub NameIndexes is store.Indexes<Text, Name> {
  fn add_keys(edit self, _key: Text, name: Name) {
    @reference.add(name.reference)
    @spelling.add_unique(name.spelling)
    @plain_form.add(plain_form(name.spelling))
  }
}

pub type State {
  pub revision: Int = 0,  // goes up when specimens are filed or regrouped, or a name changes
  // by barcode
  pub specimens: store.Table<Text, Specimen, store.InMemory, SpecimenIndexes> = store.Table(),
  pub species: store.Table<Int, Species> = store.Table(),
  pub former_species: store.Table<Int, FormerSpecies, store.InMemory, FormerSpeciesIndexes> =
    store.Table(),
  pub last_species_id: Int = 0,
  // by the `spaced_form` of the spelling that each was registered with
  pub names: store.Table<Text, Name, store.InMemory, NameIndexes> = store.Table(),
  // Has (a name's key, a barcode) if the specimen's species has gone by that name, since the name
  // was last called mistaken.
  pub name_uses: store.Table<(Text, Text), ()> = store.Table(),
  pub regroupings: store.Table<Int, Regrouping, store.InMemory, RegroupingIndexes> = store.Table(),
  // By barcode, the marks that moves have left (see marks.stet).
  pub last_listed: store.Table<Text, Drawing> = store.Table(),
  pub last_moved: store.Table<Text, Drawing> = store.Table(),
}

pub State is store.Tables

pub const database = saved_state.Database<State>.new()

pub fn State.specimen(self, barcode: Str) -> Specimen {
  @specimens.get(barcode) else panic("a barcode is checked when it comes in, and never removed")
}

pub fn State.accepted_species(self, id: Int) -> Species {
  @species.get(id) else panic("every specimen's species is accepted")
}

pub fn State.name(self, key: Str) -> Name {
  @names.get(key) else panic("a name's key comes from `find_name`")
}

pub spec fn State.holds(self, id: Int, barcode: Text) -> Bool {
  // A proof's text may be longer than any key can be.
  barcode.size <= Size.max_items()
    and @specimens.row(barcode) is some(specimen)
    and specimen.species == id
}

pub spec fn State.has_just(self, id: Int, barcodes: [Text]) -> Bool {
  every barcode: Text { @holds(id, barcode) == barcodes.has(barcode) }
}

pub spec fn State.is_species(self, id: Int, barcodes: [Text]) -> Bool {
  @species.row(id) is not none and @has_just(id, barcodes)
}

pub spec fn State.are_together(self, one: Text, other: Text) -> Bool {
  @specimens.row(one) is some(specimen) and @holds(specimen.species, other)
}

pub spec fn State.is_filed_since(self, barcode: Text, revision: Int) -> Bool {
  @specimens.row(barcode) is some(specimen) and specimen.filed > revision
}

pub spec fn State.species_with(self, barcode: Text) -> Species? {
  if barcode.size > Size.max_items() { return none }
  specimen = @specimens.row(barcode) else return none
  @species.row(specimen.species)
}

pub spec fn State.has_specimens_of(self, moves: [Move]) -> Bool {
  every barcode: Text {
    if takes(moves, barcode) or anchors(moves, barcode) { @specimens.row(barcode) is not none }
  }
}

// This specimen's species has that dispute, and it lasts.
pub spec fn State.is_under(self, barcode: Text, dispute: Int) -> Bool {
  @species_with(barcode) is some(species)
    and species.disputes.has(dispute)
    and @has_waiting_rival(dispute)
}

pub spec fn lists(groups: [List<Text>], barcode: Text) -> Bool {
  any group in groups { group.has(barcode) }
}

// No specimen is listed twice, in one group or in two.
pub spec fn are_apart(groups: [List<Text>]) -> Bool {
  every at, group in groups {
    group.all_distinct(barcode => barcode) and every earlier in 0..at {
      every barcode in group { not groups[earlier].has(barcode) }
    }
  }
}

pub spec fn State.keeps_whole(self, id: Int, earlier: State) -> Bool {
  @species.row(id) is not none
    and every barcode: Text { @holds(id, barcode) == earlier.holds(id, barcode) }
}

// Returns the barcodes of a species' specimens, in order.
pub fn State.members(self, id: Int) -> List<Text> {
  claim every barcode: Text { result.has(barcode) == @holds(id, barcode) }
  claim result.all_distinct(barcode => barcode)

  @specimens.all_with_key(it => it.species, id).keys()
}

pub fn State.size_of(self, id: Int) -> Int { @specimens.count_by(it => it.species, id) }

pub fn State.summary(self, id: Int) -> SpeciesSummary {
  SpeciesSummary { id, name: @accepted_species(id).name, size: @size_of(id) }
}

// Returns the species that these specimens are in, once each and in order.
pub fn State.species_of(self, barcodes: [Text]) -> List<Int> {
  claim every barcode in barcodes {
    @specimens.row(barcode) is some(specimen) and result.has(specimen.species)
  }

  claim every id in result {
    any barcode in barcodes { @holds(id, barcode) }
  }

  claim result.all_distinct(id => id)

  Set.of(barcodes.map(barcode => @specimen(barcode).species)).keys().sorted()
}

// Returns the species that has just these specimens, which have to be distinct, if there is one.
pub fn State.as_species(self, barcodes: [Text]) -> Int? {
  claim if barcodes.all_distinct(barcode => barcode) and not barcodes.is_empty() {
    every id: Int { (result == some(id)) == @has_just(id, barcodes) }
  }

  claim if barcodes.is_empty() { result is none }

  id = @specimen(try barcodes.first()).species
  size = @size_of(id)
  prove if barcodes.all_distinct(barcode => barcode)
      and barcodes.all(barcode => @holds(id, barcode)) {
    (size == barcodes.size) == @has_just(id, barcodes)
  } by {
    count_members(self, id, barcodes)
  }

  is_whole = size == barcodes.size and barcodes.all(barcode => @specimen(barcode).species == id)
  if is_whole { id } else { none }
}

// If distinct specimens are all in one species, counting them shows whether they're all of it.
proof fn count_members(state: State, id: Int, barcodes: [Text]) {
  require barcodes.all_distinct(barcode => barcode),
    every barcode in barcodes { state.holds(id, barcode) }
  claim (state.specimens.rows_with(it => it.species, id).size() == barcodes.size)
    == state.has_just(id, barcodes)

  members = state.specimens.rows_with(it => it.species, id).keys()
  prove every barcode: Text { members.has(barcode) == state.holds(id, barcode) }
  pigeonhole(barcodes, barcode => barcode, members)
  if state.has_just(id, barcodes) { pigeonhole(members, barcode => barcode, barcodes) }
}

// Returns the specimens that a species has, or had when it ended.
pub fn State.specimens_once_in(self, id: Int) -> List<Text>? {
  claim if result is some(barcodes) {
    every barcode: Text { barcodes.has(barcode) == @once_held(id, barcode) }
  }

  if @species.has(id) { @members(id) } else { @former_species.get(id)?.specimens }
}

pub spec fn State.once_held(self, id: Int, barcode: Text) -> Bool {
  if @species.row(id) is not none { return @holds(id, barcode) }
  @former_species.row(id) is some(former) and former.specimens.has(barcode)
}

// Returns the names whose reference specimen is one of these.
pub fn State.names_on(self, barcodes: [Text]) -> List<Name> {
  claim every key: Text {
    if @names.row(key) is some(name) and barcodes.has(name.reference) { result.has(name) }
  }

  claim every name in result {
    barcodes.has(name.reference) and any key: Text { @names.row(key) == some(name) }
  }

  barcodes.flat_map(barcode => @names.all_with_key(it => it.reference, barcode).values())
}

// Returns the accepted name of a species that has just these specimens.
pub fn State.name_for(self, barcodes: [Text]) -> Spelling? {
  claim @is_name_of(barcodes, result)

  priority.accepted(@names_on(barcodes))?.spelling
}

// The checklist's rule in terms of the stored names: the winner's reference specimen is one of
// `barcodes`, and it holds against every other name whose reference specimen is.
pub spec fn State.is_name_of(self, barcodes: [Text], spelling: Spelling?) -> Bool {
  if spelling is none {
    return every key: Text {
      if @names.row(key) is some(name) and barcodes.has(name.reference) { not name.is_eligible }
    }
  }

  any own: Text {
    @names.row(own) is some(winner)
      and spelling == winner.spelling
      and winner.is_eligible
      and barcodes.has(winner.reference)
      and every key: Text {
        if @names.row(key) is some(name) and barcodes.has(name.reference) {
          priority.holds_against(winner, name)
        }
      }
  }
}

// Records that these specimens' species goes by `name`.
pub fn State.note_use(edit self, name: Spelling?, barcodes: [Text]) {
  claim identical(self, State { ..old self, name_uses: @name_uses })
  claim every use: (Text, Text) {
    (@name_uses.row(use) is not none)
      == ((old self).name_uses.row(use) is not none
        or (name is not none and @spelling_of(use.0) == name and barcodes.has(use.1)))
  }

  key = @key_spelled(name else return) else panic("a species goes by a registered name")
  for barcode in barcodes {
    if not @name_uses.has((key, barcode)) { @name_uses.insert((key, barcode), ()) }
  }
}
