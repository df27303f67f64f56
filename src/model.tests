// A slow, plain checklist, written from SPEC.md and NOTES.md. It calls none of the server's code,
// keeps no ids and works out every name afresh. Times are counts of the test's steps.

pub data Sheet {
  barcode: Text,
  group: Int,  // Sheets with the same number are one species.
  filed_at: Int,
  placed_at: Int = 0,
  placed_by: Int? = none,       // an opinion's number
  grouped: Applied? = none,     // the latest groups that its species counts as drawn by
  disputed_by: List<Int> = [],  // the numbers of rivals that are waiting
  label: Text? = none,
  names_borne: Set<Text> = Set(),
}

pub data Entry {
  spelling: Text,
  published: Text,
  reference: Text,
  is_eligible: Bool,
  excepted_at: Int? = none,
}

pub data Move { specimens: List<Text>, anchor: Text }
pub data Opinion { number: Int, groups: List<List<Text>> = [], moves: List<Move> = [], base: Int }
pub data Applied { at: Int, opinion: Opinion }

pub data Model {
  now: Int = 0,
  sheets: List<Sheet> = [],
  entries: List<Entry> = [],
  history: List<Applied> = [],  // what has been merged or accepted, in order
}

pub fn Opinion.moved(self) -> List<Text> { @moves.flat_map(move => move.specimens) }
pub fn Opinion.anchors(self) -> List<Text> { @moves.map<Text>(move => move.anchor) }

pub fn Opinion.listed(self) -> List<Text> {
  @groups.flat_map(group => group) + @moved() + @anchors()
}

pub fn Sheet.is_disputed(self) -> Bool { not @disputed_by.is_empty() }

pub fn Model.sheet(self, barcode: Str) -> Sheet {
  @sheets.first_where(sheet => sheet.barcode == barcode) else panic("it was filed")
}

// Returns the barcodes of the species that this specimen is in.
pub fn Model.species_with(self, barcode: Str) -> List<Text> {
  group = @sheet(barcode).group
  @sheets.filter(sheet => sheet.group == group).map<Text>(sheet => sheet.barcode).sorted()
}

pub fn Model.name_of(self, barcode: Str) -> Text? {
  species = @species_with(barcode)
  eligible = @entries.filter(entry => entry.is_eligible and species.has(entry.reference))
  excepted = eligible.filter(entry => entry.excepted_at is not none)
  if excepted.max_by(entry => entry.excepted_at else 0) is some(latest) { return latest.spelling }
  oldest = try eligible.map(entry => in_full(entry.published)).min()
  eligible.first_where(entry => in_full(entry.published) == oldest)?.spelling
}

// A month or a day that's left out sorts after any real one.
fn in_full(date: Str) -> Text { "{date}-99-99".first_bytes(10) }

pub fn Model.synonyms_of(self, barcode: Str) -> List<Text> {
  @entries
    .filter(entry => @species_with(barcode).has(entry.reference))
    .filter(entry => @name_of(barcode) != entry.spelling).map<Text>(entry => entry.spelling)
    .sorted()
}

pub fn Model.needs_label(self, sheet: Sheet) -> Bool {
  sheet.label.map(label => plain(label)) != @name_of(sheet.barcode).map(name => plain(name))
}

// Two spellings are one name if this is the same for both.
pub fn plain(name: Str) -> Text {
  spaced_out = name.replace("\u{a0}", " ").replace(".", " . ").replace("×", " × ")
  spaced_out.lower_ascii().words().list().join(" ")
}

pub fn Model.file(edit self, barcode: Str, beside: Str?, label: Text?) {
  var sheet = Sheet { barcode, group: @unused_group(), filed_at: @now, label }
  if beside is some(other) {
    Sheet { group, placed_at, placed_by, grouped, disputed_by, .. } = @sheet(other)
    sheet = Sheet { ..sheet, group, placed_at, placed_by, grouped, disputed_by }
  }

  @sheets.push(sheet)
}

fn Model.unused_group(self) -> Int { (@sheets.map(sheet => sheet.group).max() else 0) + 1 }

// Returns the specimens whose species an opinion would change, and that are protected from someone
// who has seen the steps up to `seen`.
pub fn Model.contested_by(self, opinion: Opinion, seen: Int, by_curator: Bool) -> List<Text> {
  after = @applying(opinion)
  changed =
    @sheets.filter(sheet => after.species_with(sheet.barcode) != @species_with(sheet.barcode))
  protected = changed.filter(sheet => {
    is_unseen = if opinion.moves.is_empty() {
      sheet.placed_at > seen
    } else {
      @latest_clash(opinion, sheet, seen) is not none
    }

    is_unseen or (sheet.is_disputed() and not by_curator)
  })

  protected.map<Text>(sheet => sheet.barcode)
}

// Returns the species that an opinion would supersede.
pub fn Model.superseded_by(self, opinion: Opinion) -> List<List<Text>> {
  after = @applying(opinion)
  species = Set.of(@sheets.map(sheet => @species_with(sheet.barcode))).keys()
  species.filter(members => after.species_with(members[0]) != members)
}

// Returns the number of the last regrouping after step `seen` that an opinion's moves clash with in
// this sheet's species, which they would change.
pub fn Model.latest_clash(self, opinion: Opinion, sheet: Sheet, seen: Int) -> Int? {
  if opinion.moves.is_empty() { return none }
  species = @species_with(sheet.barcode)
  lost = opinion.moves
    .filter(move => not species.has(move.anchor))
    .flat_map(move => move.specimens.filter(barcode => species.has(barcode)))
  gaining = opinion.moves.filter(move => {
    species.has(move.anchor) and not move.specimens.all(barcode => species.has(barcode))
  })

  clash = @history.last_where(later => {
    later.at > seen
      and (sheet.grouped == later
        or lost.any(barcode => (later.opinion.moved() + later.opinion.anchors()).has(barcode))
        or gaining.any(move => later.opinion.moved().has(move.anchor)))
  })

  clash?.opinion.number
}

// Returns the specimens of every species that an opinion mentions.
pub fn Model.reached_by(self, opinion: Opinion) -> List<Text> {
  opinion.listed().flat_map(barcode => @species_with(barcode))
}

// Returns whether it was merged.
pub fn Model.submit(edit self, opinion: Opinion, by_curator: Bool) -> Bool {
  contested = @contested_by(opinion, opinion.base, by_curator)
  if contested.is_empty() { self = @applying(opinion) }
  for edit sheet in @sheets {
    if contested.has(sheet.barcode) { sheet.disputed_by.push(opinion.number) }
  }

  contested.is_empty()
}

// The curator has accepted or rejected this rival.
pub fn Model.settle(edit self, rival: Opinion) {
  for edit sheet in @sheets { sheet.disputed_by.retain(number => number != rival.number) }
}

pub fn Model.applying(self, opinion: Opinion) -> Model {
  var after = copy self
  applied = Applied { at: @now, opinion }
  after.history.push(applied)
  for move in opinion.moves {
    Sheet { group, grouped, .. } = @sheet(move.anchor)
    for edit sheet in after.sheets {
      if move.specimens.has(sheet.barcode) { sheet = Sheet { ..sheet, group, grouped } }
    }
  }

  for anchor in opinion.anchors() {
    species = after.species_with(anchor)
    disputed_by = Set.of(species.flat_map(barcode => @sheet(barcode).disputed_by)).keys()
    for edit sheet in after.sheets {
      if species.has(sheet.barcode) {
        sheet = Sheet { ..sheet, placed_at: @now, placed_by: opinion.number, disputed_by }
      }
    }
  }

  for group in opinion.groups {
    number = after.unused_group()
    disputed_by = Set.of(group.flat_map(barcode => @sheet(barcode).disputed_by)).keys()
    for edit sheet in after.sheets {
      if group.has(sheet.barcode) or @is_carried_along(sheet.barcode, group, opinion) {
        sheet = Sheet {
          ..sheet,
          group: number,
          placed_at: @now,
          placed_by: opinion.number,
          grouped: applied,
          disputed_by,
        }
      }
    }
  }

  after
}

fn Model.is_carried_along(self, barcode: Str, group: [Text], opinion: Opinion) -> Bool {
  species = @species_with(barcode)
  known = species.filter(other => @sheet(other).filed_at <= opinion.base)
  listed = species.filter(other => opinion.groups.any(any_group => any_group.has(other)))
  not known.is_empty() and (known + listed).all(other => group.has(other))
}

pub fn Model.remember_names(edit self) {
  for at in 0..@sheets.size {
    if @name_of(@sheets[at].barcode) is some(name) { @sheets[at].names_borne.add(name) }
  }
}

pub fn Model.respell(edit self, entry: Int, spelling: Text) {
  was = replace(edit @entries[entry].spelling, spelling)
  for edit sheet in @sheets {
    sheet.names_borne =
      Set.of(sheet.names_borne.map<Text>(it => if it == was { spelling } else { it }))
  }
}

pub fn Model.forget(edit self, name: Text) {
  for edit sheet in @sheets { sheet.names_borne.retain(borne => borne != name) }
}

// Returns the specimens whose species a lookup of this name should report.
pub fn Model.covered_by(self, entry: Entry) -> List<Text> {
  @sheets
    .filter(
      sheet => sheet.names_borne.has(entry.spelling) or sheet.barcode == entry.reference
    ).map<Text>(sheet => sheet.barcode)
}
