// The terms that the claims about correcting a name are written in. None of this runs.
part of checklist

// The name's record has only specimens that go by it now, and no other name has forgotten any.
// `follows` says that it has all of those.
spec fn begins_again(before: State, after: State, key: Text) -> Bool {
  every use: (Text, Text) {
    if use.0 == key {
      if after.name_uses.row(use) is not none { after.is_in_use(use) }
    } else if before.name_uses.row(use) is not none {
      after.name_uses.row(use) is not none
    }
  }
}

// Every spelling reaches the name that it did, if any.
spec fn reach_the_same(before: State, after: State) -> Bool {
  opaque

  every spelling: Text {
    if before.find_name(spelling) returns was and after.find_name(spelling) returns now {
      now == was
    }
  }
}

proof fn spellings_reach_the_same(before: State, after: State, key: Text, name: Name) {
  require before.has_right_keys(), after.has_right_keys()
  require before.find_name(name.spelling) == some(key),
    before.names.row(key)?.registered == some(name.registered)
  require after.names.differs_only_at(before.names, key), after.names.row(key) == some(name)
  claim reach_the_same(before, after)

  prove before.names.row(key) is some(was) and plain_form(was.spelling) == plain_form(name.spelling)
}

spec fn only_respells(before: State, after: State) -> Bool {
  opaque

  every key: Text {
    match (before.names.row(key), after.names.row(key)) {
      (some(was), some(now)) => now == Name { ..was, spelling: now.spelling }
      (none, none) => true
      else => false
    }
  }
}

// No two names were registered together, or given exceptions together.
spec fn has_no_ties(state: State) -> Bool {
  opaque

  every key: Text {
    every other_key: Text {
      if other_key != key
          and state.names.row(key) is some(name)
          and state.names.row(other_key) is some(other) {
        name.registered != other.registered
          and (name.exception is none or name.exception?.revision != other.exception?.revision)
      }
    }
  }
}

// Each name is the accepted name of just the specimens that it was, and has the same history.
spec fn keeps_standings(before: State, after: State) -> Bool {
  opaque

  every use: (Text, Text) {
    after.is_in_use(use) == before.is_in_use(use)
      and after.name_uses.row(use) == before.name_uses.row(use)
  }
}

proof fn respelling_keeps_standings(before: State, after: State) {
  require before.is_valid(), after.follows(before), identical(after.specimens, before.specimens)
  require only_respells(before, after), has_no_ties(before)
  claim keeps_standings(before, after)

  prove every use: (Text, Text) { after.is_in_use(use) == before.is_in_use(use) } by {
    in_use_if_first(before, use)
    in_use_if_first(after, use)
  }

  prove every use: (Text, Text) {
    if before.is_in_use(use) { before.name_uses.row(use) is not none }
  }
}

proof fn in_use_if_first(state: State, use: (Text, Text)) {
  require state.is_valid(), has_no_ties(state)
  claim state.is_in_use(use) == has_priority(state, use.0, use.1)
  claim if state.is_in_use(use) { state.name_uses.row(use) is not none }

  prove if state.specimens.row(use.1) is some(specimen) { state.is_named(specimen.species) }
}

// This name has priority in that specimen's species, however any name is spelled.
spec fn has_priority(state: State, key: Text, barcode: Text) -> Bool {
  barcode.size <= Size.max_items()
    and state.specimens.row(barcode) is some(specimen)
    and state.name_in(specimen.species, key) is some(name)
    and name.is_eligible
    and every other_key: Text {
      if state.name_in(specimen.species, other_key) is some(other) {
        priority.holds_against(name, other)
      }
    }
}
