// Refiling specimens by `moves`.
import tasks
import server/scenarios { kill, start }
import ../scenes {
  accept, accession, conflicts, groupings, look_up, moves_json, refusal, regroup, reject,
  relabelling, send_moves, species_at, with_grasses,
}

test "moves of different specimens into one species are merged" with scenarios {
  with_grasses((_, ann, bob, cyd) => {
    expect send_moves(ann, "B2 with A1", base: 6).status() == 201
    expect send_moves(bob, "C2 with A1", base: 6).status() == 201
    expect groupings(ann) == "A1 A2 B2 C2 | B1 B3 | C1"
    expect relabelling(ann) == "B2 Poa alba, C2 Poa alba"
    expect look_up(ann, "Poa bella").json_at("successors")
      == `[{"id":5,"name":"Poa bella","inherited":2},{"id":6,"name":"Poa alba","inherited":1}]`

    expect send_moves(cyd, "A2 with C1", base: 6).status() == 201
    expect groupings(ann) == "A1 B2 C2 | A2 C1 | B1 B3"
  })
}

test "a rival move is accepted from where its specimens are, and brings their disputes"
    with scenarios {
  with_grasses((cora, ann, bob, cyd) => {
    _ = send_moves(ann, "B2 with A1", base: 6)
    _ = send_moves(cyd, "C2 with A1", base: 6)
    expect conflicts(bob, send_moves(bob, "B2 with C1", base: 6)) == "A1 A2 B2 C2 by 1"
    expect conflicts(ann, send_moves(ann, "B3 with A1", base: 8)) == "A1 A2 B2 C2 by 2"

    expect refusal(accept(cora, 3, base: 6)) == "409 out_of_date"
    expect accept(cora, 3, base: 7).status() == 200
    expect groupings(ann) == "A1 A2 C2 (disputed) | B1 B3 | B2 C1 (disputed)"
    expect accept(cora, 4, base: 9).status() == 200
    expect groupings(ann) == "A1 A2 B3 C2 | B1 | B2 C1"
  })
}

test "a move is protected from those who haven't seen it, and what it leaves isn't" with scenarios {
  with_grasses((_, ann, bob, _) => {
    _ = send_moves(ann, "B2 with A1", base: 6)
    match each(0..5) {
      0 => expect conflicts(bob, send_moves(bob, "A1 with C1", base: 6)) == "A1 A2 B2 by 1"
      1 => expect conflicts(bob, send_moves(bob, "C2 with B2", base: 6)) == "A1 A2 B2 by 1"
      2 => expect conflicts(bob, regroup(bob, "A2", base: 6)) == "A1 A2 B2 by 1"
      3 => expect regroup(bob, "B3", base: 6).status() == 201
      else => {
        before = bob.get("/species").json_at("species")
        agreeing = send_moves(bob, "B2 with A2", base: 6)
        expect agreeing.status() == 201 and agreeing.int_at("revision") == 8
        expect bob.get("/species").json_at("species") == before
      }
    }
  })
}

test "a move that changes nothing still protects what it lists" with scenarios {
  with_grasses((_, ann, bob, _) => {
    expect species_at(send_moves(ann, "B2 with B1", base: 6), "outcome") == "2 Poa bella"
    rival = match each(0..4) {
      0 => send_moves(bob, "B1 with A1", base: 6)
      1 => send_moves(bob, "B2 with A1", base: 6)
      2 => send_moves(bob, "A2 with B2", base: 6)
      else => regroup(bob, "B3", base: 6)
    }

    expect conflicts(bob, rival) == "B1 B2 B3 by 1"
    expect send_moves(bob, "B3 with B2", base: 6).status() == 201
  })
}

test "a species that groups drew stays protected against moves, whatever joins it" with scenarios {
  with_grasses((_, ann, bob, cyd) => {
    _ = regroup(ann, "B1 B2", base: 6)
    expect send_moves(cyd, "C2 with B1", base: 7).status() == 201
    kill()
    start([])
    expect conflicts(bob, send_moves(bob, "A2 with B1", base: 6)) == "B1 B2 C2 by 1"
    expect send_moves(bob, "A2 with B3", base: 6).status() == 201
    expect groupings(ann) == "A1 | A2 B3 | B1 B2 C2 (disputed) | C1"
  })
}

test "a moved specimen leaves behind the protection that groups gave it" with scenarios {
  with_grasses((_, ann, bob, cyd) => {
    _ = regroup(ann, "B1 B2", base: 6)
    _ = send_moves(cyd, "B2 with A1", base: 7)
    expect send_moves(bob, "C2 with A1", base: 6).status() == 201
    expect conflicts(bob, send_moves(bob, "C1 with B1", base: 6)) == "B1 by 1"
  })
}

test "a dispute alone doesn't hold up the curator's moves" with scenarios {
  with_grasses((cora, ann, bob, _) => {
    _ = send_moves(ann, "B2 with A1 | C2 with C1", base: 6)
    _ = send_moves(bob, "B2 with B1", base: 6)
    expect conflicts(cora, send_moves(cora, "C2 with A1", base: 6)) == "A1 A2 B2 by 1 | C1 C2 by 1"
    expect send_moves(cora, "B3 with A1", base: 6).status() == 201
  })
}

test "the curator's rival moves list a disputed species, but raise no dispute over it"
    with scenarios {
  with_grasses((cora, ann, bob, cyd) => {
    _ = send_moves(ann, "B2 with A1", base: 6)
    expect send_moves(bob, "B2 with C1", base: 6).status() == 202
    _ = regroup(cyd, "C1", base: 7)
    expect conflicts(cora, send_moves(cora, "A2 with C1", base: 7)) == "A1 A2 B2 by 1 | C1 by 3"

    _ = reject(cora, 2)
    expect groupings(ann) == "A1 A2 B2 | B1 B3 | C1 (disputed) | C2"
    expect species_at(ann.get("/regroupings/4"), "conflicts") == "6 Poa cana"
  })
}

test "a conflict names the regrouping that was applied last, even if it was sent first"
    with scenarios {
  with_grasses((cora, ann, bob, cyd) => {
    _ = send_moves(ann, "B2 with A1", base: 6)
    _ = send_moves(bob, "B2 with C1", base: 6)
    _ = send_moves(cyd, "B3 with C2", base: 6)
    expect accept(cora, 2, base: 7).status() == 200
    expect conflicts(ann, send_moves(ann, "B2 B3 with B1", base: 6)) == "B2 B3 C1 C2 by 2"
  })
}

test "of moves that arrive together, just those that clash are kept apart" with scenarios {
  with_grasses((_, ann, bob, cyd) => {
    (clients, sent) = ([ann, bob, cyd], ["B2 with A1", "B2 with C1", "B3 with B1"])
    statuses = simulate(
      only: [],
      () => tasks.map_index(3, i => send_moves(clients[i], sent[i], base: 6).status()),
    )
    expect (statuses[0], statuses[1], statuses[2], groupings(ann)) is (
      201,
      202,
      201,
      "A1 A2 B2 (disputed) | B1 B3 | C1 C2",
    ) | (202, 201, 201, "A1 A2 | B1 B3 | B2 C1 C2 (disputed)")
  })
}

test "moves into one species that arrive together are all merged" with scenarios {
  with_grasses((_, ann, bob, cyd) => {
    (clients, sent) = ([ann, bob, cyd], ["B2 with A1", "C2 with A1", "A2 with B1"])
    statuses = simulate(
      only: [],
      () => tasks.map_index(3, i => send_moves(clients[i], sent[i], base: 6).status()),
    )
    expect statuses == [201, 201, 201] and groupings(ann) == "A1 B2 C2 | A2 B1 B3 | C1"
  })
}

test "a move leaves behind a specimen that was filed since its base" with scenarios {
  with_grasses((_, ann, _, _) => {
    _ = ann.post("/species/3/specimens", accession("C3"))
    moved = send_moves(ann, "C1 C2 with A1", base: 6)
    expect moved.status() == 201 and species_at(moved, "outcome") == "4 Poa alba, 5 unnamed"
    expect groupings(ann) == "A1 A2 C1 C2 | B1 B2 B3 | C3"
    expect ann.get("/species/4").json_at("synonyms") == `["Poa cana"]`
    expect ann.get("/species/3").json_at("specimens") == `["C1","C2","C3"]`
    expect species_at(ann.get("/species/3"), "successors") == "4 Poa alba, 5 unnamed"
  })
}

test "moves are shown as sent, and their outcome has each species once" with scenarios {
  with_grasses((_, ann, _, _) => {
    sent = "B3 B2 B3 with A2 | C2 with B1 | C1 with A1"
    moved = send_moves(ann, sent, base: 6)
    expect moved.json_at("moves") == moves_json(sent) and moved.json_at("groups") == "[]"
    expect species_at(moved, "outcome") == "4 Poa alba, 5 Poa bella"
    expect groupings(ann) == "A1 A2 B2 B3 C1 | B1 C2"
    expect regroup(ann, "A2").json_at("moves") == "[]"
  })
}

test "several moves are one revision, and are applied whole or not at all" with scenarios {
  with_grasses((cora, ann, bob, _) => {
    swap = send_moves(ann, "A2 with B1 | B2 with A1", base: 6)
    expect swap.status() == 201 and swap.int_at("revision") == 7
    expect groupings(ann) == "A1 B2 | A2 B1 B3 | C1 C2"

    expect send_moves(bob, "C2 with B1 | B2 with C1", base: 6).status() == 202
    expect groupings(ann) == "A1 B2 (disputed) | A2 B1 B3 | C1 C2"
    expect cora.get("/regroupings/2/preview").json_at("species")
      == `[{"name":"Poa bella","specimens":["A2","B1","B3","C2"]},`
        + `{"name":"Poa cana","specimens":["B2","C1"]},{"name":"Poa alba","specimens":["A1"]}]`
    shown = bob.get("/regroupings/2")
    expect shown.json_at("groups") == "[]"
    expect shown.json_at("moves")
      == `[{"specimens":["C2"],"with":"B1"},{"specimens":["B2"],"with":"C1"}]`

    expect accept(cora, 2, base: 7).status() == 200
    expect groupings(ann) == "A1 | A2 B1 B3 C2 | B2 C1"
  })
}

test "moves that make no sense change nothing" with scenarios {
  with_grasses((_, ann, _, _) => {
    for fields in [
      `,"groups":[{"specimens":["B2"]}],"moves":[{"specimens":["B2"],"with":"A1"}]`,
      `,"groups":[],"moves":[{"specimens":["B2"],"with":"A1"}]`,
      `,"groups":[{"specimens":["B2"]}],"moves":[]`,
      "",
      `,"moves":[]`,
      `,"moves":[{"specimens":["B2"]}]`,
      `,"moves":[{"with":"A1"}]`,
      `,"moves":[{"specimens":[],"with":"A1"}]`,
    ] {
      expect ann.post("/regroupings", `{"base":6` + fields + "}").status() == 400
    }

    for (moves, code, field) in [
      ("Z9 with A1", "unknown_specimen", "moves[0].specimens[0]"),
      ("B2 with Z9", "unknown_specimen", "moves[0].with"),
      ("B2 with B2", "moves_overlap", "moves[0].with"),
      ("B2 with A1 | B2 with C1", "moves_overlap", "moves[1].specimens"),
      ("B2 with A1 | B2 with A1", "moves_overlap", "moves[1].specimens"),
      ("B2 with A1 | C2 with B2", "moves_overlap", "moves[1].with"),
      ("C2 with B2 | B2 with A1", "moves_overlap", "moves[0].with"),
    ] {
      refused = send_moves(ann, moves, base: 6)
      expect refusal(refused) == "422 {code}" and refused.text_at("field") == field
    }

    expect refusal(send_moves(ann, "B2 with A1", base: 7)) == "422 unknown_revision"
    expect ann.get("/species").int_at("revision") == 6
    expect ann.get("/regroupings").int_at("regroupings.size") == 0
  })
}

test "a sheet is moved back after later work, and that work stays" with scenarios {
  with_grasses((_, ann, bob, _) => {
    expect send_moves(ann, "B2 with A1", base: 6).status() == 201
    expect send_moves(bob, "C2 with A1", base: 7).status() == 201
    expect send_moves(ann, "B2 with B1", base: 8).status() == 201
    expect groupings(ann) == "A1 A2 C2 | B1 B2 B3 | C1" and relabelling(ann) == "C2 Poa alba"
    expect look_up(ann, "Poa alba").json_at("successors")
      == `[{"id":8,"name":"Poa bella","inherited":1},{"id":9,"name":"Poa alba","inherited":3}]`
  })
}
