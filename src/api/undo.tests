// Undoing a regrouping.
import tasks
import server/scenarios { anonymous, kill, start }
import ../scenes {
  accept, accession, botanist, conflicts, groupings, look_up, refusal, regroup, reject, relabel,
  relabelling, send_moves, species_at, try_login, undo, with_dispute, with_grasses,
}

test "an undo puts back the species that were combined, and both stay on record" with scenarios {
  with_grasses((_, ann, _, _) => {
    combined = regroup(ann, "1 2", base: 6)
    undone = ann.post("/regroupings/1/undo", `{"note":"wrong ids"}`)
    expect undone.status() == 201 and undone.int_at("id") == 2 and undone.int_at("revision") == 8
    expect undone.text_at("author") == "ann" and undone.text_at("note") == "wrong ids"
    expect undone.json_at("groups") == `[["A1","A2"],["B1","B2","B3"]]`
    expect undone.json_at("moves") == "[]" and undone.int_at("base") == 7

    expect groupings(ann) == "A1 A2 | B1 B2 B3 | C1 C2" and relabelling(ann) == ""
    expect species_at(ann.get("/species"), "species") == "3 Poa cana, 5 Poa alba, 6 Poa bella"
    for divided in [ann.get("/species/4"), look_up(ann, "Poa alba")] {
      expect species_at(divided, "successors") == "5 Poa alba, 6 Poa bella"
    }

    original = ann.get("/regroupings/1")
    for field in ["status", "groups", "outcome"] {
      expect original.json_at(field) == combined.json_at(field)
    }
  })
}

test "a move is undone after a restart, and its folder needs its old label again" with scenarios {
  with_grasses((_, ann, _, _) => {
    _ = send_moves(ann, "B2 with A1", base: 6)
    _ = relabel(ann, "B2", "Poa alba")
    kill()
    start([])
    expect undo(ann, 1).status() == 201
    expect groupings(ann) == "A1 A2 | B1 B2 B3 | C1 C2" and relabelling(ann) == "B2 Poa bella"
  })
}

test "an undo leaves other species alone" with scenarios {
  with_grasses((_, ann, bob, _) => {
    _ = send_moves(ann, "B2 with A1", base: 6)
    expect species_at(regroup(bob, "C2", base: 7), "outcome") == "6 unnamed, 7 Poa cana"
    expect undo(ann, 1).status() == 201
    expect groupings(ann) == "A1 A2 | B1 B2 B3 | C1 | C2"
    expect species_at(ann.get("/species"), "species")
      == "6 unnamed, 7 Poa cana, 8 Poa alba, 9 Poa bella"
  })
}

test "a specimen that was filed since goes with its species, unless the undo divides that"
    with scenarios {
  with_grasses((_, ann, _, _) => {
    _ = regroup(ann, "B3", base: 6)
    _ = ann.post("/species/5/specimens", accession("B4"))
    expect undo(ann, 1).json_at("groups") == `[["B1","B2","B3"]]`
    expect groupings(ann) == "A1 A2 | B1 B2 B3 B4 | C1 C2"
    expect refusal(undo(ann, 1)) == "409 nothing_to_undo"

    _ = regroup(ann, "1 3", base: 9)
    _ = ann.post("/species/7/specimens", accession("A3"))
    expect species_at(undo(ann, 3), "outcome") == "8 Poa alba, 9 Poa cana, 10 unnamed"
    expect groupings(ann) == "A1 A2 | A3 | B1 B2 B3 B4 | C1 C2"
  })
}

test "only the author or the curator undoes a regrouping, and an undo can be undone"
    with scenarios {
  with_grasses((cora, ann, bob, _) => {
    _ = regroup(ann, "B3", base: 6)
    expect undo(anonymous(), 1).status() == 401 and undo(bob, 1).status() == 403
    undone = undo(cora, 1)
    expect undone.status() == 201
      and undone.int_at("id") == 2
      and undone.text_at("author") == "cora"
    expect refusal(undo(cora, 1)) == "409 nothing_to_undo"
    expect undo(bob, 1).status() == 403 and undo(ann, 2).status() == 403

    redone = undo(cora, 2)
    expect redone.status() == 201 and redone.int_at("revision") == 9
    expect groupings(ann) == "A1 A2 | B1 B2 | B3 | C1 C2"
  })
}

test "a new account with the author's name isn't the author" with scenarios {
  with_grasses((cora, ann, _, _) => {
    _ = regroup(ann, "B3", base: 6)
    expect cora.delete("/botanists/{try_login("ann").text_at("id")}").status() == 204
    expect undo(botanist(cora, "ann"), 1).status() == 403
    expect undo(cora, 1).status() == 201
  })
}

test "only a merged regrouping that changed a species is undone" with scenarios {
  with_grasses((cora, ann, bob, _) => {
    expect undo(ann, 99).status() == 404
    _ = regroup(ann, "A1 A2", base: 6)
    expect refusal(undo(ann, 1)) == "409 nothing_to_undo"

    _ = regroup(ann, "B1 B2", base: 6)
    for id in [3, 4] {
      expect regroup(bob, "B2 B3", base: 6).status() == 202
      expect refusal(undo(bob, id)) == "409 not_merged" and undo(ann, id).status() == 403
    }

    expect reject(cora, 3).status() == 200 and accept(cora, 4, base: 8).status() == 200
    for client in [bob, cora] {
      for id in [3, 4] { expect refusal(undo(client, id)) == "409 not_merged" }
    }

    expect ann.post("/regroupings/2/undo", `{"base":9}`).status() == 400
    expect ann.get("/regroupings").int_at("regroupings.size") == 4
    expect ann.get("/species").int_at("revision") == 9
  })
}

test "an undo that would change later work is a rival, even if it's the curator's" with scenarios {
  with_grasses((cora, ann, bob, _) => {
    _ = regroup(ann, "B3", base: 6)
    later = if each(true, false) { regroup(bob, "B3 C2") } else { send_moves(bob, "C2 with B3", 7) }
    expect later.status() == 201
    expect conflicts(ann, undo(each(ann, cora), 1)) == "B3 C2 by 2"
    expect groupings(ann) == "A1 A2 | B1 B2 | B3 C2 (disputed) | C1"

    expect accept(cora, 3, base: 8).status() == 200
    expect groupings(ann) == "A1 A2 | B1 B2 B3 | C1 | C2"
  })
}

test "an undo keeps what was merged between the original's base and the original" with scenarios {
  with_grasses((_, ann, bob, _) => {
    _ = send_moves(bob, "C2 with B1", base: 6)
    _ = send_moves(ann, "B2 with A1", base: 6)
    expect undo(ann, 2).status() == 201
    expect groupings(ann) == "A1 A2 | B1 B2 B3 C2 | C1"
  })
}

test "a specimen that was filed between the original's base and the original wasn't filed since"
    with scenarios {
  with_grasses((cora, ann, bob, cyd) => {
    _ = regroup(cyd, "C2")
    _ = cyd.post("/species", accession("H1 H2"))
    _ = regroup(ann, "B3", base: 6)
    for groups in ["A1 A2 B1 B2 B3", "A1 A2 | B1 B2 H1 H2 | B3"] { _ = regroup(bob, groups) }
    rival = undo(ann, 2)
    expect rival.status() == 202 and rival.int_at("base") == 9
    expect accept(cora, 5, base: 11).status() == 200
    expect groupings(ann) == "A1 A2 | B1 B2 B3 | C1 | C2 | H1 H2"
  })
}

test "while a species is disputed, only the curator's undo of it is merged" with scenarios {
  with_dispute((cora, ann, _) => {
    expect conflicts(ann, undo(ann, 1)) == "K3 K4 by 1"
    expect undo(cora, 1).status() == 201 and groupings(ann) == "K1 K2 K3 K4 (disputed)"
  })
}

test "of two undos that arrive together, one is made and the other finds nothing to do"
    with scenarios {
  with_grasses((cora, ann, _, _) => {
    _ = regroup(ann, "1 2", base: 6)
    clients = [ann, cora]
    statuses = simulate(only: [], () => tasks.map_index(2, i => undo(clients[i], 1).status()))
    expect statuses.sorted() == [201, 409] and groupings(ann) == "A1 A2 | B1 B2 B3 | C1 C2"
  })
}

test "of an undo and a regrouping that arrive together, neither overrules the other"
    with scenarios {
  with_grasses((_, ann, bob, _) => {
    _ = regroup(ann, "1 2", base: 6)
    (undone, sent) = simulate(only: [], () => {
      tasks.all(() => undo(ann, 1).status(), () => regroup(bob, "A2 B2", base: 7).status())
    })

    expect groupings(ann) == match (undone, sent) {
      (201, 202) => "A1 A2 (disputed) | B1 B2 B3 (disputed) | C1 C2"
      (202, 201) => "A1 B1 B3 | A2 B2 (disputed) | C1 C2"
      else => "one of them is a rival"
    }
  })
}

test "undoing the earlier of one's own two regroupings needs the curator" with scenarios {
  with_grasses((cora, ann, _, _) => {
    for group in ["A1 A2 B1 B2 B3", "A1 A2 B1 B2 B3 C1 C2"] { _ = regroup(ann, group) }
    undone = undo(ann, 2)
    expect undone.status() == 201 and undone.int_at("base") == 8
    rival = undo(ann, 1)
    expect rival.int_at("base") == 7 and conflicts(ann, rival) == "A1 A2 B1 B2 B3 by 3"

    expect accept(cora, 4, base: 9).status() == 200
    expect groupings(ann) == "A1 A2 | B1 B2 B3 | C1 C2" and relabelling(ann) == ""
  })
}

test "undoing a move that was sent twice needs the curator" with scenarios {
  with_grasses((_, ann, _, _) => {
    for _ in 0..2 {
      expect send_moves(ann, "B2 with A1", base: 6).status() == 201
    }

    expect ann.get("/species").int_at("revision") == 8
    expect refusal(undo(ann, 2)) == "409 nothing_to_undo"
    expect conflicts(ann, undo(ann, 1)) == "A1 A2 B2 by 2"
    expect groupings(ann) == "A1 A2 B2 (disputed) | B1 B3 | C1 C2"
  })
}
