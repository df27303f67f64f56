fn name(spelling: Spelling, date: Str, registered: Int = 1) -> Name {
  published = Published.read(date) else panic("that's a date")
  Name { spelling, citation: "", published, reference: "a", is_eligible: true, registered }
}

fn excepted(take name: Name, revision: Int) -> Name {
  Name {
    ..name,
    exception: Exception { reason: "", curator: "cora", recorded_at: Moment.epoch(), revision },
  }
}

// The order of the list mustn't matter.
fn winner(names: [Name]) -> Text {
  expect accepted(names) == accepted(names.reversed())
  accepted(names)?.spelling else "nothing"
}

test "the oldest eligible name wins" {
  (oldest, middle, newest) = (name("A", "1753"), name("B", "1800"), name("C", "9999-12-31"))
  expect winner([middle, oldest, newest]) == "A"
  expect winner([middle, Name { ..oldest, is_eligible: false }, newest]) == "B"
  expect winner([Name { ..oldest, is_eligible: false }]) == "nothing" and winner([]) == "nothing"
}

test "a partial date counts from its end, and a tie goes to the name that was registered first" {
  expect winner([name("A", "1753"), name("B", "1753-12-31", 2)]) == "B"
  expect winner([name("A", "1753"), name("B", "1753-12", 2)]) == "B"
  expect winner([name("A", "1753-05"), name("B", "1753-05-31", 2)]) == "B"
  expect winner([name("A", "1753-05", 2), name("B", "1753-06-01")]) == "A"
  expect winner([name("A", "1753", 2), name("B", "1754-01-01")]) == "A"
  expect winner([name("A", "1753", 2), name("B", "1753")]) == "B"
}

test "an exception beats an older name, and an earlier exception" {
  (oldest, middle, newest) = (name("A", "1753"), name("B", "1800"), name("C", "1900"))
  expect winner([oldest, excepted(middle, 5), newest]) == "B"
  expect winner([oldest, excepted(middle, 5), excepted(newest, 6)]) == "C"
}

test "a date reads back as it was written" (published: Published) {
  expect Published.read("{published}") == published
}

test "what isn't a date is refused" {
  expect Published.read(each("", "175", "+753", "17530", "1753-13", "1753-5", "1753-02-30")) is none
}
