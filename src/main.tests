// Tests of the server as a whole, on a simulated network, disk and clock. Those of a single subject
// are in api/.
import json
import server/access_test { Customer }
import server/request_search
import server/scenarios { as_user }
import ./scenes {
  accept, accession, botanist, log_in, new_name, regroup, relabel, send_moves, species_at, undo,
  with_checklist, with_server,
}
import ./trial

type Steps = List<trial.Step> where it.size <= 20

test "the server agrees with a plain model" (has_dispute: Bool, steps: Steps) with scenarios {
  set_time_limit(5m)
  with_server(() => {
    cora = log_in("cora")
    trial.run(cora, botanist(cora, "ann"), has_dispute, steps)
  })
}

type Regroupings = List<trial.Regrouper> where it.size <= 18

test "the server agrees with the model over a run of moves, groups and undos" (sent: Regroupings)
    with scenarios {
  set_time_limit(5m)
  with_server(() => {
    cora = log_in("cora")
    trial.run(cora, botanist(cora, "ann"), has_dispute: false, sent.map(it => it.step()))
  })
}

// This runs many times, each with a different crash, power loss or disk fault.
test "whatever fails, a regrouping is saved whole, and a retry doesn't make it twice"
    with scenarios {
  set_time_limit(5m)
  with_checklist((_, ann, _) => {
    once = ann.with_header("idempotency-key", "k")
    reply = simulate(() => regroup(once, "2 d | c", base: 5))

    (untouched, regrouped) = ("1 Prima, 2 Media", "3 Media, 4 unnamed, 5 Prima")
    species = species_at(ann.get("/species"), "species")
    expect species == regrouped or (species == untouched and reply.end is not :status(201))

    expect regroup(once, "2 d | c", base: 5).int_at("id") == 1
    expect species_at(ann.get("/species"), "species") == regrouped
    expect ann.get("/regroupings").int_at("regroupings.size") == 1
  })
}

// Everyone shares one checklist, so a "customer" is just a botanist and their work.
fn set_up_botanist(name: Str) -> Customer {
  cora = log_in("cora")
  (owner, newcomer) = (botanist(cora, name), botanist(cora, "{name}2"))
  passwords =
    json.object().put("old_password", "{name}2 password").put("password", "their own words")
  spare = as_user("{name}2").with_login(newcomer.put("/password", passwords.finish()))
  filed = owner.post("/species", accession("{name}-a {name}-b {name}-c"))
  _ = owner.post("/species/{filed.int_at("species")}/specimens", accession("{name}-d"))
  base = owner.post("/names", new_name(name, "1800", "{name}-a")).int_at("revision")
  ids = ["a {name}-b", "b {name}-c", "a {name}-c", "a", "b"].map(
    group => regroup(owner, "{name}-{group}", base).int_at("id")
  )
  _ = accept(cora, ids[1], base + 1)
  _ = cora.post("/regroupings/{ids[2]}/reject", `{}`)
  for anchor in ["a", "b"] {
    _ = send_moves(owner, "{name}-d with {name}-{anchor}", base + 2)
  }

  other = owner.post("/species", accession("{name}-e {name}-f")).int_at("revision")
  _ = undo(owner, regroup(owner, "{name}-e", other).int_at("id"))
  _ = cora.patch("/names/{name}", `{"published":"1801"}`)
  for reference in ["{name}-d", "{name}-a"] {
    _ = cora.patch(
      "/names/{name}",
      json.object().put("reference", reference).put("mistaken", true).finish(),
    )
  }

  for eligible in [false, true] {
    _ = cora.patch("/names/{name}", json.object().put("eligible", eligible).finish())
  }

  _ = cora.put("/names/{name}/exception", `{"reason":"usage"}`)
  _ = relabel(owner, "{name}-a", name)
  Customer {
    people: [cora, owner, spare],
    refused: [
      (owner, "/botanists/*"),
      (owner, "PATCH PUT DELETE /names/*"),
      (owner, "POST /regroupings/:id/* except /regroupings/:id/undo"),
    ],
  }
}

test "strangers can't use the checklist, and botanists can't act as the curator" with scenarios {
  set_time_limit(5m)
  access_test.run(with_server, set_up_botanist, [:shared("/*")])
}

// This fails if a generated request breaks a rule in rules.stet, causes a panic or gets a 500.
test "no sequence of requests breaks a rule" (seed: request_search.Seed) with scenarios {
  set_time_limit(5m)
  request_search.run(with_server, seed, set_up_botanist, requests: 250)
}
