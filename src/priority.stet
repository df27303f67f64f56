// Names, and the rule that says which of a species' names is the accepted one.
import time
import ./state { Barcode, Remark, Spelling }

// When a name was published. For many old works, only the year or the month is known.
pub type Published = year(Year) | month(time.YearMonth) | day(time.Date)
type Year = Int where 0 <= it <= 9999

pub Published is Shown {
  fn text(self) -> Text {
    match self {
      :year(year) => year.zero_pad(4)
      :month(month) => "{month}"
      :day(day) => "{day}"
    }
  }
}

pub Published is FromText {
  misfit = "must be a date such as 1753, 1753-05 or 1753-05-01"

  fn read(text: Str) -> Published? {
    match text.size {
      4 => :year(try Year.of(Int(try text.to_u64())))
      7 => :month(try time.YearMonth.read(text))
      else => :day(try time.Date.read(text))
    }
  }
}

// Returns a number that is lower for an earlier date. A work is only known to have appeared by the
// end of its month or year, so it comes after all those that have a fuller date within that.
fn Published.order(self) -> Int {
  match self {
    :year(year) => year * 10_000 + 1300
    :month(month) => Int(month.year) * 10_000 + Int(month.month) * 100 + 32
    :day(day) => Int(day.year) * 10_000 + Int(day.month) * 100 + Int(day.day)
  }
}

// The curator's ruling that a name is to be used in spite of older ones.
pub data Exception { reason: Remark, curator: Text, recorded_at: Moment, revision: Int }

// `reference` is the barcode of the name's reference specimen. A name doesn't record its species,
// which is always that specimen's. `registered` is how many names were registered before it. It
// can only forget specimens in a change that raises `times_mistaken`.
pub data Name {
  spelling: Spelling,
  citation: Remark,
  published: Published,
  reference: Barcode,
  is_eligible: Bool,
  registered: Int,
  exception: Exception? = none,
  times_mistaken: Int = 0,
}

// Returns the accepted name of a species whose specimens are the references of `names`.
pub fn accepted(names: [Name]) -> Name? {
  claim (result is none) == names.all(name => not name.is_eligible)
  claim if result is some(winner) {
    names.has(winner) and winner.is_eligible and every name in names { holds_against(winner, name) }
  }

  names.filter(name => name.is_eligible).min_by(name => name.rank())
}

// The name with the lowest rank is accepted.
fn Name.rank(self) -> (Int, Int, Int) {
  match @exception {
    some(exception) => (0, ~exception.revision, 0)
    none => (1, @published.order(), @registered)
  }
}

// The checklist's rule, for one pair of names.
pub spec fn holds_against(winner: Name, other: Name) -> Bool {
  if not other.is_eligible { return true }
  match (winner.exception, other.exception) {
    (some(own), some(others)) => own.revision >= others.revision
    (some(_), none) => true
    (none, some(_)) => false
    (none, none) => not is_earlier(other.published, winner.published)
      and (other.published != winner.published or winner.registered <= other.registered)
  }
}

spec fn is_earlier(a: Published, b: Published) -> Bool {
  (a_year, a_month, a_day) = parts(a)
  (b_year, b_month, b_day) = parts(b)
  if a_year != b_year { return a_year < b_year }
  if a_month != b_month { return (a_month else 99) < (b_month else 99) }
  (a_day else 99) < (b_day else 99)
}

spec fn parts(published: Published) -> (Int, Int?, Int?) {
  match published {
    :year(year) => (year, none, none)
    :month(month) => (month.year, some(month.month), none)
    :day(day) => (day.year, some(day.month), some(day.day))
  }
}

// A split doesn't rename the part that keeps the accepted name's reference specimen. Only a name of
// the very same standing could take its place, and no two are registered together.
pub proof fn a_split_keeps_the_name(whole: [Name], part: [Name], winner: Name) {
  require accepted(whole) == some(winner), part.has(winner), every name in part { whole.has(name) }
  claim accepted(part) is some(name) and holds_against(name, winner) and holds_against(winner, name)
}
