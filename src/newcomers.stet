// Where the specimens go that were filed too late for the author of some groups to see.
part of opinions

// Each of `whole` is the group that was sent, and perhaps specimens of the same species that were
// filed after `base`.
pub spec fn adds_only_newcomers(
  state: State,
  listed: [List<Text>],
  whole: [List<Text>],
  base: Int,
) -> Bool {
  whole.size == listed.size and every at, group in listed {
    every barcode: Text {
      if group.has(barcode) {
        whole[at].has(barcode)
      } else if whole[at].has(barcode) {
        state.is_filed_since(barcode, base)
          and any other in group { state.are_together(barcode, other) }
      }
    }
  }
}

// Returns a regrouping's groups, along with the specimens that were filed too late for its author
// to see. Those go with their species if it all goes to one group, and otherwise stay behind.
fn with_newcomers(state: State, regrouping: Regrouping) -> List<List<Text>> {
  claim if are_apart(regrouping.groups) {
    are_apart(result) and result.size == regrouping.groups.size
  }

  claim if are_apart(regrouping.groups) {
    every at, listed in regrouping.groups {
      every barcode: Text {
        result[at].has(barcode)
          == (listed.has(barcode)
            or state.specimens.row(barcode) is some(specimen)
              and goes_whole(state, regrouping, specimen.species, at))
      }
    }
  }

  var groups = copy regrouping.groups
  group_of = positions(groups)
  prove every barcode: Text { group_of.has(barcode) == lists(groups, barcode) }
  prove if are_apart(groups) {
    every at, group in groups {
      every barcode: Text { group.has(barcode) == (group_of.get(barcode) == some(at)) }
    }
  }

  sources = state.species_of(group_of.keys())
  for done, id in sources {
    invariant if are_apart(regrouping.groups) {
      every group in groups { group.all_distinct(barcode => barcode) }
    }

    invariant if are_apart(regrouping.groups) {
      every at, listed in regrouping.groups {
        every barcode: Text {
          groups[at].has(barcode)
            == (listed.has(barcode)
              or state.specimens.row(barcode) is some(specimen)
                and sources[..done].has(specimen.species)
                and goes_whole(state, regrouping, specimen.species, at))
        }
      }
    }

    members = state.members(id)
    chosen = destination(state, members, group_of, regrouping.base)
    prove if are_apart(regrouping.groups) {
      every at: Int {
        (chosen == some(at)) == goes_whole(state, regrouping, id, at)
      }
    }

    prove not sources[..done].has(id)
    if chosen is some(only) {
      groups[only].append(members.filter(barcode => not group_of.has(barcode)))
    }
  }

  groups
}

// The author saw some of species `id`, and put all that they saw or listed of it in one group.
spec fn goes_whole(state: State, regrouping: Regrouping, id: Int, at: Int) -> Bool {
  0 <= at < regrouping.groups.size
    and (any barcode: Text {
      state.holds(id, barcode) and was_filed(state, barcode, regrouping.base)
    })
    and every barcode: Text {
      if state.holds(id, barcode)
          and (was_filed(state, barcode, regrouping.base) or lists(regrouping.groups, barcode)) {
        regrouping.groups[at].has(barcode)
      }
    }
}

spec fn was_filed(state: State, barcode: Text, by: Int) -> Bool {
  state.specimens.row(barcode) is some(specimen) and specimen.filed <= by
}

// Returns the position of each specimen's group.
fn positions(groups: [List<Text>]) -> Map<Text, Int> {
  claim every barcode, at in result { 0 <= at < groups.size and groups[at].has(barcode) }
  claim every group in groups {
    every barcode in group { result.has(barcode) }
  }

  var group_of = Map<Text, Int>()
  for at, group in groups {
    for barcode in group { group_of[barcode] = at }
  }

  group_of
}

// Returns the group that a species' specimens all go to, as far as revision `base` had them.
fn destination(state: State, members: [Text], group_of: Map<Text, Int>, base: Int) -> Int? {
  claim every at: Int {
    (result == some(at))
      == (members.any(barcode => was_filed(state, barcode, base)) and every barcode in members {
        if was_filed(state, barcode, base) or group_of.has(barcode) {
          group_of.get(barcode) == some(at)
        }
      })
  }

  known = members.filter(barcode => state.specimen(barcode).filed <= base)
  prove every barcode in known { members.has(barcode) and was_filed(state, barcode, base) }
  prove every barcode in members {
    if was_filed(state, barcode, base) { known.has(barcode) }
  }

  if not known.all(barcode => group_of.has(barcode)) { return none }
  only = try group_of.get(try known.first())
  if members.all(barcode => (group_of.get(barcode) else only) == only) { only } else { none }
}
