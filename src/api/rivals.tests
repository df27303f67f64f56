// Rival opinions, the disputes that they raise, and how the curator settles them.
import tasks
import server/scenarios { kill, start }
import ../scenes {
  accept, accession, groupings, new_name, refusal, regroup, reject, relabelling, species_at,
  specimens_of, with_checklist, with_dispute, with_grasses,
}

test "an incompatible regrouping is kept as a rival, and changes no species" with scenarios {
  with_checklist((_, ann, bob) => {
    _ = regroup(ann, "c d", base: 5)
    rival = regroup(bob, each("b d", "d", "1 2", "y | c"), base: 5)
    expect rival.status() == 202 and rival.text_at("status") == "rival"
    expect species_at(rival, "conflicts") == "3 Nova" and rival.int_at("conflicts.0.drawn_by") == 1
    expect species_at(ann.get("/species"), "species") == "2 Media, 3 Nova, 4 Prima"

    waiting = ann.get("/regroupings?status=rival")
    expect waiting.int_at("regroupings.size") == 1
      and waiting.text_at("regroupings.0.author") == "bob"
    expect ann.get("/regroupings").int_at("regroupings.size") == 2
    expect refusal(regroup(bob, "a", base: each(-1, 7))) == "422 unknown_revision"
  })
}

test "what's left of a grouping is still protected from those who haven't seen it" with scenarios {
  with_checklist((_, ann, bob) => {
    _ = regroup(ann, "1 2", base: 5)
    _ = regroup(ann, "d", base: 6)
    rival = regroup(bob, "x y", base: 5)
    expect species_at(rival, "conflicts") == "5 Prima" and rival.int_at("conflicts.0.drawn_by") == 1
  })
}

test "once a species is disputed, only the curator regroups its specimens" with scenarios {
  with_checklist((cora, ann, bob) => {
    _ = regroup(ann, "b c d", base: 5)
    _ = regroup(bob, "d", base: 5)
    expect ann.get("/species/3").json_at("disputed") == "true"
    expect regroup(bob, "d").text_at("status") == "rival"
    expect regroup(cora, "d").text_at("status") == "merged"
    expect regroup(ann, "b").text_at("status") == "rival"
    expect regroup(ann, "y").text_at("status") == "merged"
  })
}

test "of two incompatible regroupings that arrive together, just one is merged" with scenarios {
  with_checklist((_, ann, bob) => {
    (clients, opinions) = ([ann, bob], ["c d", "b d"])
    statuses = simulate(
      only: [],
      () => tasks.map_index(2, i => regroup(clients[i], opinions[i], base: 5).status()),
    )
    expect statuses.sorted() == [201, 202]
    expect specimens_of(ann, "Nova") == if statuses[0] == 201 { `["c","d"]` } else { `["b","d"]` }
  })
}

test "the curator previews a rival opinion and accepts it" with scenarios {
  with_checklist((cora, ann, bob) => {
    _ = regroup(ann, "c d", base: 5)
    _ = regroup(bob, "b d", base: 5)
    preview = cora.get("/regroupings/2/preview")
    expect preview.json_at("species.0") == `{"name":"Nova","specimens":["b","d"]}`
    expect preview.json_at("species.1") == `{"name":null,"specimens":["c"]}`
    expect specimens_of(ann, "Nova") == `["c","d"]`

    expect accept(bob, 2, base: 6).status() == 403
    expect refusal(accept(cora, 2, base: 5)) == "409 out_of_date"
    expect refusal(accept(cora, 2, base: 7)) == "422 unknown_revision"
    accepted = accept(cora, 2, base: preview.int_at("revision"))
    expect accepted.text_at("status") == "accepted"
      and accepted.text_at("decision.curator") == "cora"
    expect species_at(accepted, "outcome") == "5 Nova, 6 unnamed, 7 Prima"

    expect refusal(accept(cora, each(1, 2), base: 7)) == "409 not_a_rival"
    expect regroup(ann, "c d", base: 6).text_at("status") == "rival"
  })
}

test "a rejected opinion stays on record, and may be sent again from a later base" with scenarios {
  with_checklist((cora, ann, bob) => {
    _ = regroup(ann, "c d", base: 5)
    _ = regroup(bob, "b d", base: 5)
    expect bob.post("/regroupings/2/reject", `{}`).status() == 403
    expect cora.post("/regroupings/2/reject", `{"reason":"b is glabrous"}`).status() == 200
    expect bob.get("/regroupings/2").text_at("decision.reason") == "b is glabrous"
    expect cora.get("/regroupings?status=rival").int_at("regroupings.size") == 0
    expect refusal(accept(cora, 2, base: 6)) == "409 not_a_rival"
    expect specimens_of(ann, "Nova") == `["c","d"]`
    expect regroup(bob, "b d").text_at("status") == "merged"
    expect bob.get("/regroupings/2").text_at("status") == "rejected"
  })
}

test "rejecting a rival ends its dispute, but a grouping still has to be seen" with scenarios {
  with_dispute((cora, ann, bob) => {
    expect reject(cora, 2).status() == 200
    expect groupings(ann) == "K1 K2 | K3 K4"
    kill()
    start([])
    expect groupings(ann) == "K1 K2 | K3 K4"

    expect regroup(bob, "K4", base: 1).status() == 202
    expect reject(cora, 3).status() == 200
    expect regroup(ann, "K4").status() == 201
  })
}

test "accepting a rival ends its dispute" with scenarios {
  with_dispute((cora, ann, _) => {
    expect accept(cora, 2, base: 2).status() == 200
    expect groupings(ann) == "K1 | K2 K3 | K4"
    expect regroup(ann, "K1 K4").status() == 201
  })
}

test "a species is disputed until the last of its rivals is settled" with scenarios {
  with_dispute((cora, ann, _) => {
    expect regroup(ann, "K4").status() == 202
    expect reject(cora, 2).status() == 200
    expect groupings(ann) == "K1 K2 | K3 K4 (disputed)"
    expect accept(cora, 3, base: 2).status() == 200
    expect groupings(ann) == "K1 K2 | K3 | K4"
  })
}

test "a regrouping that arrives with a rejection is merged, or else raises its own dispute"
    with scenarios {
  with_dispute((cora, ann, _) => {
    (rejected, sent) = simulate(only: [], () => {
      tasks.all(() => reject(cora, 2).status(), () => regroup(ann, "K4", base: 2).status())
    })

    expect rejected == 200
    expect (sent, groupings(ann)) is (201, "K1 K2 | K3 | K4") | (202, "K1 K2 | K3 K4 (disputed)")
  })
}

test "a dispute passes to new species, and ends in all of them" with scenarios {
  with_dispute((cora, ann, _) => {
    _ = ann.post("/species", accession("L1"))
    expect regroup(cora, "K4 L1").status() == 201
    expect groupings(ann) == "K1 K2 | K3 (disputed) | K4 L1 (disputed)"
    expect reject(cora, 2).status() == 200
    expect groupings(ann) == "K1 K2 | K3 | K4 L1"
  })
}

test "a rival is accepted though a name was registered since its preview" with scenarios {
  with_grasses((cora, ann, bob, _) => {
    _ = regroup(ann, "B3")
    expect regroup(bob, "B2 B3", base: 6).status() == 202
    preview = cora.get("/regroupings/2/preview")
    expect preview.int_at("revision") == 7
    expect preview.json_at("species")
      == `[{"name":null,"specimens":["B2","B3"]},{"name":"Poa bella","specimens":["B1"]}]`

    _ = ann.post("/names", new_name("Poa vetus", "1790", "B3"))
    expect accept(cora, 2, base: 7).status() == 200
    expect relabelling(ann) == "B2 Poa vetus, B3 Poa vetus"
  })
}

test "regroupings are listed by status, and a rival with no conflicts left still disputes"
    with scenarios {
  with_grasses((cora, ann, bob, _) => {
    _ = regroup(ann, "B3")
    for _ in 0..3 { expect regroup(bob, "B2 B3", base: 6).status() == 202 }
    expect reject(cora, 2).status() == 200 and accept(cora, 3, base: 7).status() == 200
    for (status, id) in [("merged", 1), ("rejected", 2), ("accepted", 3), ("rival", 4)] {
      listed = ann.get("/regroupings?status={status}")
      expect listed.int_at("regroupings.size") == 1 and listed.int_at("regroupings.0.id") == id
    }

    expect ann.get("/regroupings/4").json_at("conflicts") == "[]"
    expect groupings(ann) == "A1 A2 | B1 | B2 B3 (disputed) | C1 C2"
    for query in ["status=waiting", "limit=0", "limit=1001"] {
      expect ann.get("/regroupings?{query}").status() == 400
    }
  })
}
