// Tests of the server as a whole, on a simulated network, disk and clock. Those of a single subject
// are in api/.
import json
import tasks
import server/access_test { Customer }
import server/request_search
import server/scenarios { anonymous, as_user, kill, start }
import ./scenes {
  accept, accession, botanist, conflicts, groupings, log_in, look_up, moves_json, new_name, refusal,
  regroup, reject, relabel, relabelling, send_moves, species_at, specimens_of, try_login, undo,
  with_checklist, with_dispute, with_grasses, with_server,
}
import ./trial

test "a split revives a synonym, and a name follows its reference specimen" with scenarios {
  with_checklist((_, ann, _) => {
    expect species_at(regroup(ann, "c d"), "outcome") == "3 Nova, 4 Prima"
    expect look_up(ann, "Nova").text_at("status") == "accepted"
    expect species_at(regroup(ann, "b | a"), "outcome") == "5 unnamed, 6 Prima"
    expect ann.get("/regroupings/2").text_at("author") == "ann"
    expect refusal(ann.post("/species/1/specimens", accession("e"))) == "409 superseded"
  })
}

test "combined species take the oldest name, and an exception goes with its name" with scenarios {
  with_checklist((cora, ann, _) => {
    expect species_at(regroup(ann, "1 2"), "outcome") == "3 Prima"
    expect ann.get("/species/3").json_at("synonyms") == `["Media","Nova"]`
    expect cora.put("/names/Nova/exception", `{"reason":"in wide use"}`).status() == 200

    // A former species' id still means its specimens, and one that doesn't change keeps its id.
    expect species_at(regroup(ann, "2 d"), "outcome") == "4 Nova, 5 Prima"
    expect species_at(regroup(ann, "c b a a"), "outcome") == "5 Prima"
  })
}

test "a regrouping that makes no sense changes nothing" with scenarios {
  with_checklist((_, ann, _) => {
    expect refusal(regroup(ann, "a b | b c")) == "422 groups_overlap"
    expect refusal(regroup(ann, "a | 1")) == "422 groups_overlap"
    expect refusal(regroup(ann, "a | z")) == "422 unknown_specimen"
    expect refusal(regroup(ann, "a | 9")) == "422 unknown_species"
    expect regroup(ann, "a | ").status() == 400
    expect ann.get("/species/1").int_at("revision") == 5
      and ann.get("/regroupings/1").status() == 404
  })
}

test "a lookup of a divided species reports all of its successors, and no others" with scenarios {
  with_checklist((_, ann, _) => {
    _ = regroup(ann, "c d")
    expect species_at(regroup(ann, "2 c"), "outcome") == "5 Media, 6 Nova"
    expect ann.get("/species/1").text_at("status") == "superseded"
    expect species_at(ann.get("/species/1"), "successors") == "4 Prima, 5 Media, 6 Nova"
    expect ann.get("/species/1").int_at("successors.0.inherited") == 2

    prima = look_up(ann, "Prima")
    expect prima.int_at("species") == 4
    expect species_at(prima, "successors") == "4 Prima, 5 Media, 6 Nova"
    expect species_at(look_up(ann, "Nova"), "successors") == "5 Media, 6 Nova"

    // Once c leaves it again, Media has nothing of species 1.
    _ = regroup(ann, "c")
    expect species_at(ann.get("/species/1"), "successors") == "4 Prima, 6 Nova, 7 unnamed"
    expect species_at(look_up(ann, "Media"), "successors") == "7 unnamed, 8 Media"
  })
}

test "compatible regroupings from one base are merged, in either order" with scenarios {
  with_checklist((_, ann, bob) => {
    (first, second) = each(("d", "2 b"), ("2 b", "d"))
    expect regroup(ann, first, base: 5).status() == 201
    expect regroup(bob, second, base: 5).text_at("status") == "merged"
    expect specimens_of(ann, "Prima") == `["a","c"]` and specimens_of(ann, "Nova") == `["d"]`
    expect specimens_of(ann, "Media") == `["b","x","y"]`

    // So is one that agrees with what its author hasn't seen.
    expect regroup(bob, first, base: 5).text_at("status") == "merged"
  })
}

test "an incompatible regrouping is kept as a rival, and changes no species" with scenarios {
  with_checklist((_, ann, bob) => {
    _ = regroup(ann, "c d", base: 5)
    rival = regroup(bob, each("b d", "d", "1 2", "y | c"), base: 5)
    expect rival.status() == 202 and rival.text_at("status") == "rival"
    expect species_at(rival, "conflicts") == "3 Nova" and rival.int_at("conflicts.0.drawn_by") == 1
    expect species_at(ann.get("/species"), "species") == "2 Media, 3 Nova, 4 Prima"

    waiting = ann.get("/regroupings?status=rival")
    expect waiting.int_at("regroupings.size") == 1
      and waiting.text_at("regroupings.0.author") == "bob"
    expect ann.get("/regroupings").int_at("regroupings.size") == 2
    expect refusal(regroup(bob, "a", base: each(-1, 7))) == "422 unknown_revision"
  })
}

test "what's left of a grouping is still protected from those who haven't seen it" with scenarios {
  with_checklist((_, ann, bob) => {
    _ = regroup(ann, "1 2", base: 5)
    _ = regroup(ann, "d", base: 6)
    rival = regroup(bob, "x y", base: 5)
    expect species_at(rival, "conflicts") == "5 Prima" and rival.int_at("conflicts.0.drawn_by") == 1
  })
}

test "once a species is disputed, only the curator regroups its specimens" with scenarios {
  with_checklist((cora, ann, bob) => {
    _ = regroup(ann, "b c d", base: 5)
    _ = regroup(bob, "d", base: 5)
    expect ann.get("/species/3").json_at("disputed") == "true"
    expect regroup(bob, "d").text_at("status") == "rival"
    expect regroup(cora, "d").text_at("status") == "merged"
    expect regroup(ann, "b").text_at("status") == "rival"
    expect regroup(ann, "y").text_at("status") == "merged"
  })
}

test "of two incompatible regroupings that arrive together, just one is merged" with scenarios {
  with_checklist((_, ann, bob) => {
    (clients, opinions) = ([ann, bob], ["c d", "b d"])
    statuses = simulate(
      only: [],
      () => tasks.map_index(2, i => regroup(clients[i], opinions[i], base: 5).status()),
    )
    expect statuses.sorted() == [201, 202]
    expect specimens_of(ann, "Nova") == if statuses[0] == 201 { `["c","d"]` } else { `["b","d"]` }
  })
}

test "a specimen that's filed meanwhile goes with its species, unless that's divided"
    with scenarios {
  with_checklist((_, ann, bob) => {
    _ = bob.post("/species/1/specimens", accession("e"))
    _ = bob.post("/species/2/specimens", accession("z"))
    outcome = regroup(ann, "a b | c d x y", base: 5)
    expect species_at(outcome, "outcome") == "3 Prima, 4 Media, 5 unnamed"
    expect specimens_of(ann, "Media") == `["c","d","x","y","z"]`
    expect ann.get("/species/5").json_at("specimens") == `["e"]`
  })
}

test "the curator previews a rival opinion and accepts it" with scenarios {
  with_checklist((cora, ann, bob) => {
    _ = regroup(ann, "c d", base: 5)
    _ = regroup(bob, "b d", base: 5)
    preview = cora.get("/regroupings/2/preview")
    expect preview.json_at("species.0") == `{"name":"Nova","specimens":["b","d"]}`
    expect preview.json_at("species.1") == `{"name":null,"specimens":["c"]}`
    expect specimens_of(ann, "Nova") == `["c","d"]`

    expect accept(bob, 2, base: 6).status() == 403
    expect refusal(accept(cora, 2, base: 5)) == "409 out_of_date"
    expect refusal(accept(cora, 2, base: 7)) == "422 unknown_revision"
    accepted = accept(cora, 2, base: preview.int_at("revision"))
    expect accepted.text_at("status") == "accepted"
      and accepted.text_at("decision.curator") == "cora"
    expect species_at(accepted, "outcome") == "5 Nova, 6 unnamed, 7 Prima"

    expect refusal(accept(cora, each(1, 2), base: 7)) == "409 not_a_rival"
    expect regroup(ann, "c d", base: 6).text_at("status") == "rival"
  })
}

test "a rejected opinion stays on record, and may be sent again from a later base" with scenarios {
  with_checklist((cora, ann, bob) => {
    _ = regroup(ann, "c d", base: 5)
    _ = regroup(bob, "b d", base: 5)
    expect bob.post("/regroupings/2/reject", `{}`).status() == 403
    expect cora.post("/regroupings/2/reject", `{"reason":"b is glabrous"}`).status() == 200
    expect bob.get("/regroupings/2").text_at("decision.reason") == "b is glabrous"
    expect cora.get("/regroupings?status=rival").int_at("regroupings.size") == 0
    expect refusal(accept(cora, 2, base: 6)) == "409 not_a_rival"
    expect specimens_of(ann, "Nova") == `["c","d"]`
    expect regroup(bob, "b d").text_at("status") == "merged"
    expect bob.get("/regroupings/2").text_at("status") == "rejected"
  })
}

test "rejecting a rival ends its dispute, but a grouping still has to be seen" with scenarios {
  with_dispute((cora, ann, bob) => {
    expect reject(cora, 2).status() == 200
    expect groupings(ann) == "K1 K2 | K3 K4"
    kill()
    start([])
    expect groupings(ann) == "K1 K2 | K3 K4"

    expect regroup(bob, "K4", base: 1).status() == 202
    expect reject(cora, 3).status() == 200
    expect regroup(ann, "K4").status() == 201
  })
}

test "accepting a rival ends its dispute" with scenarios {
  with_dispute((cora, ann, _) => {
    expect accept(cora, 2, base: 2).status() == 200
    expect groupings(ann) == "K1 | K2 K3 | K4"
    expect regroup(ann, "K1 K4").status() == 201
  })
}

test "a species is disputed until the last of its rivals is settled" with scenarios {
  with_dispute((cora, ann, _) => {
    expect regroup(ann, "K4").status() == 202
    expect reject(cora, 2).status() == 200
    expect groupings(ann) == "K1 K2 | K3 K4 (disputed)"
    expect accept(cora, 3, base: 2).status() == 200
    expect groupings(ann) == "K1 K2 | K3 | K4"
  })
}

test "a regrouping that arrives with a rejection is merged, or else raises its own dispute"
    with scenarios {
  with_dispute((cora, ann, _) => {
    (rejected, sent) = simulate(only: [], () => {
      tasks.all(() => reject(cora, 2).status(), () => regroup(ann, "K4", base: 2).status())
    })

    expect rejected == 200
    expect (sent, groupings(ann)) is (201, "K1 K2 | K3 | K4") | (202, "K1 K2 | K3 K4 (disputed)")
  })
}

test "a dispute passes to new species, and ends in all of them" with scenarios {
  with_dispute((cora, ann, _) => {
    _ = ann.post("/species", accession("L1"))
    expect regroup(cora, "K4 L1").status() == 201
    expect groupings(ann) == "K1 K2 | K3 (disputed) | K4 L1 (disputed)"
    expect reject(cora, 2).status() == 200
    expect groupings(ann) == "K1 K2 | K3 | K4 L1"
  })
}

test "moves of different specimens into one species are merged" with scenarios {
  with_grasses((_, ann, bob, cyd) => {
    expect send_moves(ann, "B2 with A1", base: 6).status() == 201
    expect send_moves(bob, "C2 with A1", base: 6).status() == 201
    expect groupings(ann) == "A1 A2 B2 C2 | B1 B3 | C1"
    expect relabelling(ann) == "B2 Poa alba, C2 Poa alba"
    expect look_up(ann, "Poa bella").json_at("successors")
      == `[{"id":5,"name":"Poa bella","inherited":2},{"id":6,"name":"Poa alba","inherited":1}]`

    expect send_moves(cyd, "A2 with C1", base: 6).status() == 201
    expect groupings(ann) == "A1 B2 C2 | A2 C1 | B1 B3"
  })
}

test "a rival move is accepted from where its specimens are, and brings their disputes"
    with scenarios {
  with_grasses((cora, ann, bob, cyd) => {
    _ = send_moves(ann, "B2 with A1", base: 6)
    _ = send_moves(cyd, "C2 with A1", base: 6)
    expect conflicts(bob, send_moves(bob, "B2 with C1", base: 6)) == "A1 A2 B2 C2 by 1"
    expect conflicts(ann, send_moves(ann, "B3 with A1", base: 8)) == "A1 A2 B2 C2 by 2"

    expect refusal(accept(cora, 3, base: 6)) == "409 out_of_date"
    expect accept(cora, 3, base: 7).status() == 200
    expect groupings(ann) == "A1 A2 C2 (disputed) | B1 B3 | B2 C1 (disputed)"
    expect accept(cora, 4, base: 9).status() == 200
    expect groupings(ann) == "A1 A2 B3 C2 | B1 | B2 C1"
  })
}

test "a move is protected from those who haven't seen it, and what it leaves isn't" with scenarios {
  with_grasses((_, ann, bob, _) => {
    _ = send_moves(ann, "B2 with A1", base: 6)
    match each(0..5) {
      0 => expect conflicts(bob, send_moves(bob, "A1 with C1", base: 6)) == "A1 A2 B2 by 1"
      1 => expect conflicts(bob, send_moves(bob, "C2 with B2", base: 6)) == "A1 A2 B2 by 1"
      2 => expect conflicts(bob, regroup(bob, "A2", base: 6)) == "A1 A2 B2 by 1"
      3 => expect regroup(bob, "B3", base: 6).status() == 201
      else => {
        before = bob.get("/species").json_at("species")
        agreeing = send_moves(bob, "B2 with A2", base: 6)
        expect agreeing.status() == 201 and agreeing.int_at("revision") == 8
        expect bob.get("/species").json_at("species") == before
      }
    }
  })
}

test "a move that changes nothing still protects what it lists" with scenarios {
  with_grasses((_, ann, bob, _) => {
    expect species_at(send_moves(ann, "B2 with B1", base: 6), "outcome") == "2 Poa bella"
    rival = match each(0..4) {
      0 => send_moves(bob, "B1 with A1", base: 6)
      1 => send_moves(bob, "B2 with A1", base: 6)
      2 => send_moves(bob, "A2 with B2", base: 6)
      else => regroup(bob, "B3", base: 6)
    }

    expect conflicts(bob, rival) == "B1 B2 B3 by 1"
    expect send_moves(bob, "B3 with B2", base: 6).status() == 201
  })
}

test "a species that groups drew stays protected against moves, whatever joins it" with scenarios {
  with_grasses((_, ann, bob, cyd) => {
    _ = regroup(ann, "B1 B2", base: 6)
    expect send_moves(cyd, "C2 with B1", base: 7).status() == 201
    kill()
    start([])
    expect conflicts(bob, send_moves(bob, "A2 with B1", base: 6)) == "B1 B2 C2 by 1"
    expect send_moves(bob, "A2 with B3", base: 6).status() == 201
    expect groupings(ann) == "A1 | A2 B3 | B1 B2 C2 (disputed) | C1"
  })
}

test "a moved specimen leaves behind the protection that groups gave it" with scenarios {
  with_grasses((_, ann, bob, cyd) => {
    _ = regroup(ann, "B1 B2", base: 6)
    _ = send_moves(cyd, "B2 with A1", base: 7)
    expect send_moves(bob, "C2 with A1", base: 6).status() == 201
    expect conflicts(bob, send_moves(bob, "C1 with B1", base: 6)) == "B1 by 1"
  })
}

test "a dispute alone doesn't hold up the curator's moves" with scenarios {
  with_grasses((cora, ann, bob, _) => {
    _ = send_moves(ann, "B2 with A1 | C2 with C1", base: 6)
    _ = send_moves(bob, "B2 with B1", base: 6)
    expect conflicts(cora, send_moves(cora, "C2 with A1", base: 6)) == "A1 A2 B2 by 1 | C1 C2 by 1"
    expect send_moves(cora, "B3 with A1", base: 6).status() == 201
  })
}

test "the curator's rival moves list a disputed species, but raise no dispute over it"
    with scenarios {
  with_grasses((cora, ann, bob, cyd) => {
    _ = send_moves(ann, "B2 with A1", base: 6)
    expect send_moves(bob, "B2 with C1", base: 6).status() == 202
    _ = regroup(cyd, "C1", base: 7)
    expect conflicts(cora, send_moves(cora, "A2 with C1", base: 7)) == "A1 A2 B2 by 1 | C1 by 3"

    _ = reject(cora, 2)
    expect groupings(ann) == "A1 A2 B2 | B1 B3 | C1 (disputed) | C2"
    expect species_at(ann.get("/regroupings/4"), "conflicts") == "6 Poa cana"
  })
}

test "a conflict names the regrouping that was applied last, even if it was sent first"
    with scenarios {
  with_grasses((cora, ann, bob, cyd) => {
    _ = send_moves(ann, "B2 with A1", base: 6)
    _ = send_moves(bob, "B2 with C1", base: 6)
    _ = send_moves(cyd, "B3 with C2", base: 6)
    expect accept(cora, 2, base: 7).status() == 200
    expect conflicts(ann, send_moves(ann, "B2 B3 with B1", base: 6)) == "B2 B3 C1 C2 by 2"
  })
}

test "of moves that arrive together, just those that clash are kept apart" with scenarios {
  with_grasses((_, ann, bob, cyd) => {
    (clients, sent) = ([ann, bob, cyd], ["B2 with A1", "B2 with C1", "B3 with B1"])
    statuses = simulate(
      only: [],
      () => tasks.map_index(3, i => send_moves(clients[i], sent[i], base: 6).status()),
    )
    expect (statuses[0], statuses[1], statuses[2], groupings(ann)) is (
      201,
      202,
      201,
      "A1 A2 B2 (disputed) | B1 B3 | C1 C2",
    ) | (202, 201, 201, "A1 A2 | B1 B3 | B2 C1 C2 (disputed)")
  })
}

test "moves into one species that arrive together are all merged" with scenarios {
  with_grasses((_, ann, bob, cyd) => {
    (clients, sent) = ([ann, bob, cyd], ["B2 with A1", "C2 with A1", "A2 with B1"])
    statuses = simulate(
      only: [],
      () => tasks.map_index(3, i => send_moves(clients[i], sent[i], base: 6).status()),
    )
    expect statuses == [201, 201, 201] and groupings(ann) == "A1 B2 C2 | A2 B1 B3 | C1"
  })
}

test "a move leaves behind a specimen that was filed since its base" with scenarios {
  with_grasses((_, ann, _, _) => {
    _ = ann.post("/species/3/specimens", accession("C3"))
    moved = send_moves(ann, "C1 C2 with A1", base: 6)
    expect moved.status() == 201 and species_at(moved, "outcome") == "4 Poa alba, 5 unnamed"
    expect groupings(ann) == "A1 A2 C1 C2 | B1 B2 B3 | C3"
    expect ann.get("/species/4").json_at("synonyms") == `["Poa cana"]`
    expect ann.get("/species/3").json_at("specimens") == `["C1","C2","C3"]`
    expect species_at(ann.get("/species/3"), "successors") == "4 Poa alba, 5 unnamed"
  })
}

test "moves are shown as sent, and their outcome has each species once" with scenarios {
  with_grasses((_, ann, _, _) => {
    sent = "B3 B2 B3 with A2 | C2 with B1 | C1 with A1"
    moved = send_moves(ann, sent, base: 6)
    expect moved.json_at("moves") == moves_json(sent) and moved.json_at("groups") == "[]"
    expect species_at(moved, "outcome") == "4 Poa alba, 5 Poa bella"
    expect groupings(ann) == "A1 A2 B2 B3 C1 | B1 C2"
    expect regroup(ann, "A2").json_at("moves") == "[]"
  })
}

test "several moves are one revision, and are applied whole or not at all" with scenarios {
  with_grasses((cora, ann, bob, _) => {
    swap = send_moves(ann, "A2 with B1 | B2 with A1", base: 6)
    expect swap.status() == 201 and swap.int_at("revision") == 7
    expect groupings(ann) == "A1 B2 | A2 B1 B3 | C1 C2"

    expect send_moves(bob, "C2 with B1 | B2 with C1", base: 6).status() == 202
    expect groupings(ann) == "A1 B2 (disputed) | A2 B1 B3 | C1 C2"
    expect cora.get("/regroupings/2/preview").json_at("species")
      == `[{"name":"Poa bella","specimens":["A2","B1","B3","C2"]},`
        + `{"name":"Poa cana","specimens":["B2","C1"]},{"name":"Poa alba","specimens":["A1"]}]`
    shown = bob.get("/regroupings/2")
    expect shown.json_at("groups") == "[]"
    expect shown.json_at("moves")
      == `[{"specimens":["C2"],"with":"B1"},{"specimens":["B2"],"with":"C1"}]`

    expect accept(cora, 2, base: 7).status() == 200
    expect groupings(ann) == "A1 | A2 B1 B3 C2 | B2 C1"
  })
}

test "moves that make no sense change nothing" with scenarios {
  with_grasses((_, ann, _, _) => {
    for fields in [
      `,"groups":[{"specimens":["B2"]}],"moves":[{"specimens":["B2"],"with":"A1"}]`,
      `,"groups":[],"moves":[{"specimens":["B2"],"with":"A1"}]`,
      `,"groups":[{"specimens":["B2"]}],"moves":[]`,
      "",
      `,"moves":[]`,
      `,"moves":[{"specimens":["B2"]}]`,
      `,"moves":[{"with":"A1"}]`,
      `,"moves":[{"specimens":[],"with":"A1"}]`,
    ] {
      expect ann.post("/regroupings", `{"base":6` + fields + "}").status() == 400
    }

    for (moves, code, field) in [
      ("Z9 with A1", "unknown_specimen", "moves[0].specimens[0]"),
      ("B2 with Z9", "unknown_specimen", "moves[0].with"),
      ("B2 with B2", "moves_overlap", "moves[0].with"),
      ("B2 with A1 | B2 with C1", "moves_overlap", "moves[1].specimens"),
      ("B2 with A1 | B2 with A1", "moves_overlap", "moves[1].specimens"),
      ("B2 with A1 | C2 with B2", "moves_overlap", "moves[1].with"),
      ("C2 with B2 | B2 with A1", "moves_overlap", "moves[0].with"),
    ] {
      refused = send_moves(ann, moves, base: 6)
      expect refusal(refused) == "422 {code}" and refused.text_at("field") == field
    }

    expect refusal(send_moves(ann, "B2 with A1", base: 7)) == "422 unknown_revision"
    expect ann.get("/species").int_at("revision") == 6
    expect ann.get("/regroupings").int_at("regroupings.size") == 0
  })
}

test "an undo puts back the species that were combined, and both stay on record" with scenarios {
  with_grasses((_, ann, _, _) => {
    combined = regroup(ann, "1 2", base: 6)
    undone = ann.post("/regroupings/1/undo", `{"note":"wrong ids"}`)
    expect undone.status() == 201 and undone.int_at("id") == 2 and undone.int_at("revision") == 8
    expect undone.text_at("author") == "ann" and undone.text_at("note") == "wrong ids"
    expect undone.json_at("groups") == `[["A1","A2"],["B1","B2","B3"]]`
    expect undone.json_at("moves") == "[]" and undone.int_at("base") == 7

    expect groupings(ann) == "A1 A2 | B1 B2 B3 | C1 C2" and relabelling(ann) == ""
    expect species_at(ann.get("/species"), "species") == "3 Poa cana, 5 Poa alba, 6 Poa bella"
    for divided in [ann.get("/species/4"), look_up(ann, "Poa alba")] {
      expect species_at(divided, "successors") == "5 Poa alba, 6 Poa bella"
    }

    original = ann.get("/regroupings/1")
    for field in ["status", "groups", "outcome"] {
      expect original.json_at(field) == combined.json_at(field)
    }
  })
}

test "a move is undone after a restart, and its folder needs its old label again" with scenarios {
  with_grasses((_, ann, _, _) => {
    _ = send_moves(ann, "B2 with A1", base: 6)
    _ = relabel(ann, "B2", "Poa alba")
    kill()
    start([])
    expect undo(ann, 1).status() == 201
    expect groupings(ann) == "A1 A2 | B1 B2 B3 | C1 C2" and relabelling(ann) == "B2 Poa bella"
  })
}

test "an undo leaves other species alone" with scenarios {
  with_grasses((_, ann, bob, _) => {
    _ = send_moves(ann, "B2 with A1", base: 6)
    expect species_at(regroup(bob, "C2", base: 7), "outcome") == "6 unnamed, 7 Poa cana"
    expect undo(ann, 1).status() == 201
    expect groupings(ann) == "A1 A2 | B1 B2 B3 | C1 | C2"
    expect species_at(ann.get("/species"), "species")
      == "6 unnamed, 7 Poa cana, 8 Poa alba, 9 Poa bella"
  })
}

test "a specimen that was filed since goes with its species, unless the undo divides that"
    with scenarios {
  with_grasses((_, ann, _, _) => {
    _ = regroup(ann, "B3", base: 6)
    _ = ann.post("/species/5/specimens", accession("B4"))
    expect undo(ann, 1).json_at("groups") == `[["B1","B2","B3"]]`
    expect groupings(ann) == "A1 A2 | B1 B2 B3 B4 | C1 C2"
    expect refusal(undo(ann, 1)) == "409 nothing_to_undo"

    _ = regroup(ann, "1 3", base: 9)
    _ = ann.post("/species/7/specimens", accession("A3"))
    expect species_at(undo(ann, 3), "outcome") == "8 Poa alba, 9 Poa cana, 10 unnamed"
    expect groupings(ann) == "A1 A2 | A3 | B1 B2 B3 B4 | C1 C2"
  })
}

test "only the author or the curator undoes a regrouping, and an undo can be undone"
    with scenarios {
  with_grasses((cora, ann, bob, _) => {
    _ = regroup(ann, "B3", base: 6)
    expect undo(anonymous(), 1).status() == 401 and undo(bob, 1).status() == 403
    undone = undo(cora, 1)
    expect undone.status() == 201
      and undone.int_at("id") == 2
      and undone.text_at("author") == "cora"
    expect refusal(undo(cora, 1)) == "409 nothing_to_undo"
    expect undo(bob, 1).status() == 403 and undo(ann, 2).status() == 403

    redone = undo(cora, 2)
    expect redone.status() == 201 and redone.int_at("revision") == 9
    expect groupings(ann) == "A1 A2 | B1 B2 | B3 | C1 C2"
  })
}

test "a new account with the author's name isn't the author" with scenarios {
  with_grasses((cora, ann, _, _) => {
    _ = regroup(ann, "B3", base: 6)
    expect cora.delete("/botanists/{try_login("ann").text_at("id")}").status() == 204
    expect undo(botanist(cora, "ann"), 1).status() == 403
    expect undo(cora, 1).status() == 201
  })
}

test "only a merged regrouping that changed a species is undone" with scenarios {
  with_grasses((cora, ann, bob, _) => {
    expect undo(ann, 99).status() == 404
    _ = regroup(ann, "A1 A2", base: 6)
    expect refusal(undo(ann, 1)) == "409 nothing_to_undo"

    _ = regroup(ann, "B1 B2", base: 6)
    for id in [3, 4] {
      expect regroup(bob, "B2 B3", base: 6).status() == 202
      expect refusal(undo(bob, id)) == "409 not_merged" and undo(ann, id).status() == 403
    }

    expect reject(cora, 3).status() == 200 and accept(cora, 4, base: 8).status() == 200
    for client in [bob, cora] {
      for id in [3, 4] { expect refusal(undo(client, id)) == "409 not_merged" }
    }

    expect ann.post("/regroupings/2/undo", `{"base":9}`).status() == 400
    expect ann.get("/regroupings").int_at("regroupings.size") == 4
    expect ann.get("/species").int_at("revision") == 9
  })
}

test "an undo that would change later work is a rival, even if it's the curator's" with scenarios {
  with_grasses((cora, ann, bob, _) => {
    _ = regroup(ann, "B3", base: 6)
    later = if each(true, false) { regroup(bob, "B3 C2") } else { send_moves(bob, "C2 with B3", 7) }
    expect later.status() == 201
    expect conflicts(ann, undo(each(ann, cora), 1)) == "B3 C2 by 2"
    expect groupings(ann) == "A1 A2 | B1 B2 | B3 C2 (disputed) | C1"

    expect accept(cora, 3, base: 8).status() == 200
    expect groupings(ann) == "A1 A2 | B1 B2 B3 | C1 | C2"
  })
}

test "an undo keeps what was merged between the original's base and the original" with scenarios {
  with_grasses((_, ann, bob, _) => {
    _ = send_moves(bob, "C2 with B1", base: 6)
    _ = send_moves(ann, "B2 with A1", base: 6)
    expect undo(ann, 2).status() == 201
    expect groupings(ann) == "A1 A2 | B1 B2 B3 C2 | C1"
  })
}

test "a specimen that was filed between the original's base and the original wasn't filed since"
    with scenarios {
  with_grasses((cora, ann, bob, cyd) => {
    _ = regroup(cyd, "C2")
    _ = cyd.post("/species", accession("H1 H2"))
    _ = regroup(ann, "B3", base: 6)
    for groups in ["A1 A2 B1 B2 B3", "A1 A2 | B1 B2 H1 H2 | B3"] { _ = regroup(bob, groups) }
    rival = undo(ann, 2)
    expect rival.status() == 202 and rival.int_at("base") == 9
    expect accept(cora, 5, base: 11).status() == 200
    expect groupings(ann) == "A1 A2 | B1 B2 B3 | C1 | C2 | H1 H2"
  })
}

test "while a species is disputed, only the curator's undo of it is merged" with scenarios {
  with_dispute((cora, ann, _) => {
    expect conflicts(ann, undo(ann, 1)) == "K3 K4 by 1"
    expect undo(cora, 1).status() == 201 and groupings(ann) == "K1 K2 K3 K4 (disputed)"
  })
}

test "of two undos that arrive together, one is made and the other finds nothing to do"
    with scenarios {
  with_grasses((cora, ann, _, _) => {
    _ = regroup(ann, "1 2", base: 6)
    clients = [ann, cora]
    statuses = simulate(only: [], () => tasks.map_index(2, i => undo(clients[i], 1).status()))
    expect statuses.sorted() == [201, 409] and groupings(ann) == "A1 A2 | B1 B2 B3 | C1 C2"
  })
}

test "of an undo and a regrouping that arrive together, neither overrules the other"
    with scenarios {
  with_grasses((_, ann, bob, _) => {
    _ = regroup(ann, "1 2", base: 6)
    (undone, sent) = simulate(only: [], () => {
      tasks.all(() => undo(ann, 1).status(), () => regroup(bob, "A2 B2", base: 7).status())
    })

    expect groupings(ann) == match (undone, sent) {
      (201, 202) => "A1 A2 (disputed) | B1 B2 B3 (disputed) | C1 C2"
      (202, 201) => "A1 B1 B3 | A2 B2 (disputed) | C1 C2"
      else => "one of them is a rival"
    }
  })
}

type Steps = List<trial.Step> where it.size <= 20

test "the server agrees with a plain model" (has_dispute: Bool, steps: Steps) with scenarios {
  set_time_limit(5m)
  with_server(() => {
    cora = log_in("cora")
    trial.run(cora, botanist(cora, "ann"), has_dispute, steps)
  })
}

type Regroupings = List<trial.Regrouper> where it.size <= 18

test "the server agrees with the model over a run of moves, groups and undos" (sent: Regroupings)
    with scenarios {
  set_time_limit(5m)
  with_server(() => {
    cora = log_in("cora")
    trial.run(cora, botanist(cora, "ann"), has_dispute: false, sent.map(it => it.step()))
  })
}

// This runs many times, each with a different crash, power loss or disk fault.
test "whatever fails, a regrouping is saved whole, and a retry doesn't make it twice"
    with scenarios {
  set_time_limit(5m)
  with_checklist((_, ann, _) => {
    once = ann.with_header("idempotency-key", "k")
    reply = simulate(() => regroup(once, "2 d | c", base: 5))

    (untouched, regrouped) = ("1 Prima, 2 Media", "3 Media, 4 unnamed, 5 Prima")
    species = species_at(ann.get("/species"), "species")
    expect species == regrouped or (species == untouched and reply.end is not :status(201))

    expect regroup(once, "2 d | c", base: 5).int_at("id") == 1
    expect species_at(ann.get("/species"), "species") == regrouped
    expect ann.get("/regroupings").int_at("regroupings.size") == 1
  })
}

// Everyone shares one checklist, so a "customer" is just a botanist and their work.
fn set_up_botanist(name: Str) -> Customer {
  cora = log_in("cora")
  (owner, newcomer) = (botanist(cora, name), botanist(cora, "{name}2"))
  passwords =
    json.object().put("old_password", "{name}2 password").put("password", "their own words")
  spare = as_user("{name}2").with_login(newcomer.put("/password", passwords.finish()))
  filed = owner.post("/species", accession("{name}-a {name}-b {name}-c"))
  _ = owner.post("/species/{filed.int_at("species")}/specimens", accession("{name}-d"))
  base = owner.post("/names", new_name(name, "1800", "{name}-a")).int_at("revision")
  ids = ["a {name}-b", "b {name}-c", "a {name}-c", "a", "b"].map(
    group => regroup(owner, "{name}-{group}", base).int_at("id")
  )
  _ = accept(cora, ids[1], base + 1)
  _ = cora.post("/regroupings/{ids[2]}/reject", `{}`)
  for anchor in ["a", "b"] {
    _ = send_moves(owner, "{name}-d with {name}-{anchor}", base + 2)
  }

  other = owner.post("/species", accession("{name}-e {name}-f")).int_at("revision")
  _ = undo(owner, regroup(owner, "{name}-e", other).int_at("id"))
  _ = cora.patch("/names/{name}", `{"published":"1801"}`)
  for reference in ["{name}-d", "{name}-a"] {
    _ = cora.patch(
      "/names/{name}",
      json.object().put("reference", reference).put("mistaken", true).finish(),
    )
  }

  for eligible in [false, true] {
    _ = cora.patch("/names/{name}", json.object().put("eligible", eligible).finish())
  }

  _ = cora.put("/names/{name}/exception", `{"reason":"usage"}`)
  _ = relabel(owner, "{name}-a", name)
  Customer {
    people: [cora, owner, spare],
    refused: [
      (owner, "/botanists/*"),
      (owner, "PATCH PUT DELETE /names/*"),
      (owner, "POST /regroupings/:id/* except /regroupings/:id/undo"),
    ],
  }
}

test "strangers can't use the checklist, and botanists can't act as the curator" with scenarios {
  set_time_limit(5m)
  access_test.run(with_server, set_up_botanist, [:shared("/*")])
}

// This fails if a generated request breaks a rule in rules.stet, causes a panic or gets a 500.
test "no sequence of requests breaks a rule" (seed: request_search.Seed) with scenarios {
  set_time_limit(5m)
  request_search.run(with_server, seed, set_up_botanist, requests: 250)
}
