// A slow, plain checklist, written from SPEC.md and NOTES.md. It calls none of the server's code,
// keeps no ids and works out every name afresh. Times are counts of the test's steps.

pub data Sheet {
  barcode: Text,
  group: Int,  // Sheets with the same number are one species.
  filed_at: Int,
  placed_at: Int = 0,
  is_disputed: Bool = false,
  label: Text? = none,
  names_borne: Set<Text> = Set(),
}

pub data Entry {
  spelling: Text,
  year: Int,
  reference: Text,
  is_eligible: Bool,
  excepted_at: Int? = none,
}

pub data Opinion { groups: List<List<Text>>, base: Int }
pub data Model { now: Int = 0, sheets: List<Sheet> = [], entries: List<Entry> = [] }

pub fn Model.sheet(self, barcode: Str) -> Sheet {
  @sheets.first_where(sheet => sheet.barcode == barcode) else panic("it was filed")
}

// Returns the barcodes of the species that this specimen is in.
pub fn Model.species_with(self, barcode: Str) -> List<Text> {
  group = @sheet(barcode).group
  @sheets.filter(sheet => sheet.group == group).map<Text>(sheet => sheet.barcode).sorted()
}

pub fn Model.name_of(self, barcode: Str) -> Text? {
  species = @species_with(barcode)
  eligible = @entries.filter(entry => entry.is_eligible and species.has(entry.reference))
  excepted = eligible.filter(entry => entry.excepted_at is not none)
  if excepted.max_by(entry => entry.excepted_at else 0) is some(latest) { return latest.spelling }
  oldest = try eligible.map(entry => entry.year).min()
  eligible.first_where(entry => entry.year == oldest)?.spelling
}

pub fn Model.file(edit self, barcode: Str, beside: Str?) {
  var sheet = Sheet { barcode, group: @unused_group(), filed_at: @now }
  if beside is some(other) {
    Sheet { group, placed_at, is_disputed, .. } = @sheet(other)
    sheet = Sheet { ..sheet, group, placed_at, is_disputed }
  }

  @sheets.push(sheet)
}

fn Model.unused_group(self) -> Int { (@sheets.map(sheet => sheet.group).max() else 0) + 1 }

// Returns whether it was merged.
pub fn Model.submit(edit self, opinion: Opinion, by_curator: Bool) -> Bool {
  after = @applying(opinion)
  contested = @sheets
    .filter(sheet => after.species_with(sheet.barcode) != @species_with(sheet.barcode))
    .filter(
      sheet => sheet.placed_at > opinion.base or (sheet.is_disputed and not by_curator)
    ).map<Text>(sheet => sheet.barcode)

  if contested.is_empty() { self = after }
  for edit sheet in @sheets {
    if contested.has(sheet.barcode) { sheet.is_disputed = true }
  }

  contested.is_empty()
}

pub fn Model.applying(self, opinion: Opinion) -> Model {
  var after = copy self
  for group in opinion.groups {
    number = after.unused_group()
    is_disputed = group.any(barcode => @sheet(barcode).is_disputed)
    for edit sheet in after.sheets {
      if group.has(sheet.barcode) or @is_carried_along(sheet.barcode, group, opinion) {
        sheet = Sheet { ..sheet, group: number, placed_at: @now, is_disputed }
      }
    }
  }

  after
}

fn Model.is_carried_along(self, barcode: Str, group: [Text], opinion: Opinion) -> Bool {
  species = @species_with(barcode)
  known = species.filter(other => @sheet(other).filed_at <= opinion.base)
  listed = species.filter(other => opinion.groups.any(any_group => any_group.has(other)))
  not known.is_empty() and (known + listed).all(other => group.has(other))
}

pub fn Model.remember_names(edit self) {
  for at in 0..@sheets.size {
    if @name_of(@sheets[at].barcode) is some(name) { @sheets[at].names_borne.add(name) }
  }
}

// Returns the specimens whose species a lookup of this name should report.
pub fn Model.covered_by(self, entry: Entry) -> List<Text> {
  @sheets
    .filter(
      sheet => sheet.names_borne.has(entry.spelling) or sheet.barcode == entry.reference
    ).map<Text>(sheet => sheet.barcode)
}
