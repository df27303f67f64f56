// Splitting and combining species by `groups`.
import server/scenarios
import ../scenes { accession, look_up, refusal, regroup, species_at, specimens_of, with_checklist }

test "a split revives a synonym, and a name follows its reference specimen" with scenarios {
  with_checklist((_, ann, _) => {
    expect species_at(regroup(ann, "c d"), "outcome") == "3 Nova, 4 Prima"
    expect look_up(ann, "Nova").text_at("status") == "accepted"
    expect species_at(regroup(ann, "b | a"), "outcome") == "5 unnamed, 6 Prima"
    expect ann.get("/regroupings/2").text_at("author") == "ann"
    expect refusal(ann.post("/species/1/specimens", accession("e"))) == "409 superseded"
  })
}

test "combined species take the oldest name, and an exception goes with its name" with scenarios {
  with_checklist((cora, ann, _) => {
    expect species_at(regroup(ann, "1 2"), "outcome") == "3 Prima"
    expect ann.get("/species/3").json_at("synonyms") == `["Media","Nova"]`
    expect cora.put("/names/Nova/exception", `{"reason":"in wide use"}`).status() == 200

    // A former species' id still means its specimens, and one that doesn't change keeps its id.
    expect species_at(regroup(ann, "2 d"), "outcome") == "4 Nova, 5 Prima"
    expect species_at(regroup(ann, "c b a a"), "outcome") == "5 Prima"
  })
}

test "a regrouping that makes no sense changes nothing" with scenarios {
  with_checklist((_, ann, _) => {
    expect refusal(regroup(ann, "a b | b c")) == "422 groups_overlap"
    expect refusal(regroup(ann, "a | 1")) == "422 groups_overlap"
    expect refusal(regroup(ann, "a | z")) == "422 unknown_specimen"
    expect refusal(regroup(ann, "a | 9")) == "422 unknown_species"
    expect regroup(ann, "a | ").status() == 400
    expect ann.get("/species/1").int_at("revision") == 5
      and ann.get("/regroupings/1").status() == 404
  })
}

test "a lookup of a divided species reports all of its successors, and no others" with scenarios {
  with_checklist((_, ann, _) => {
    _ = regroup(ann, "c d")
    expect species_at(regroup(ann, "2 c"), "outcome") == "5 Media, 6 Nova"
    expect ann.get("/species/1").text_at("status") == "superseded"
    expect species_at(ann.get("/species/1"), "successors") == "4 Prima, 5 Media, 6 Nova"
    expect ann.get("/species/1").int_at("successors.0.inherited") == 2

    prima = look_up(ann, "Prima")
    expect prima.int_at("species") == 4
    expect species_at(prima, "successors") == "4 Prima, 5 Media, 6 Nova"
    expect species_at(look_up(ann, "Nova"), "successors") == "5 Media, 6 Nova"

    // Once c leaves it again, Media has nothing of species 1.
    _ = regroup(ann, "c")
    expect species_at(ann.get("/species/1"), "successors") == "4 Prima, 6 Nova, 7 unnamed"
    expect species_at(look_up(ann, "Media"), "successors") == "7 unnamed, 8 Media"
  })
}

test "compatible regroupings from one base are merged, in either order" with scenarios {
  with_checklist((_, ann, bob) => {
    (first, second) = each(("d", "2 b"), ("2 b", "d"))
    expect regroup(ann, first, base: 5).status() == 201
    expect regroup(bob, second, base: 5).text_at("status") == "merged"
    expect specimens_of(ann, "Prima") == `["a","c"]` and specimens_of(ann, "Nova") == `["d"]`
    expect specimens_of(ann, "Media") == `["b","x","y"]`

    // So is one that agrees with what its author hasn't seen.
    expect regroup(bob, first, base: 5).text_at("status") == "merged"
  })
}

test "a specimen that's filed meanwhile goes with its species, unless that's divided"
    with scenarios {
  with_checklist((_, ann, bob) => {
    _ = bob.post("/species/1/specimens", accession("e"))
    _ = bob.post("/species/2/specimens", accession("z"))
    outcome = regroup(ann, "a b | c d x y", base: 5)
    expect species_at(outcome, "outcome") == "3 Prima, 4 Media, 5 unnamed"
    expect specimens_of(ann, "Media") == `["c","d","x","y","z"]`
    expect ann.get("/species/5").json_at("specimens") == `["e"]`
  })
}
