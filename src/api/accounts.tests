// Accounts, and replacing a curator.
import server/scenarios { TestClient, anonymous, checkpoint, kill, start }
import ../scenes {
  accession, botanist, curator_settings, log_in, look_up, new_name, reject, try_login, with_dispute,
  with_grasses, with_server,
}

test "only the curator adds and removes botanists" with scenarios {
  with_server(() => {
    cora = log_in("cora")
    ann = botanist(cora, "ann")
    bob = `{"name":"bob","password":"bob password"}`
    expect anonymous().post("/botanists", bob).status() == 401
    expect ann.post("/botanists", bob).status() == 403
    expect ann.post("/species", accession("a")).status() == 201

    everyone = cora.get("/botanists")
    expect everyone.text_at("botanists.1.name") == "ann"
    expect ann.delete("/botanists/{everyone.text_at("botanists.0.id")}").status() == 403
    expect cora.delete("/botanists/{everyone.text_at("botanists.0.id")}").status() == 403
    expect cora.delete("/botanists/{everyone.text_at("botanists.1.id")}").status() == 204
    expect ann.post("/species", accession("b")).status() == 401
  })
}

test "a botanist replaces the password that the curator chose" with scenarios {
  with_server(() => {
    ann = botanist(log_in("cora"), "ann")
    expect ann.put("/password", `{"old_password":"a guess","password":"her own words"}`).status()
      == 403
    expect ann.put("/password", `{"old_password":"ann password","password":"her own words"}`)
        .status()
      == 200
    expect anonymous().post("/login", `{"name":"ann","password":"ann password"}`).status() == 401
    expect anonymous().post("/login", `{"name":"ann","password":"her own words"}`).status() == 200
  })
}

test "logging out ends just that session, even after a restart" with scenarios {
  with_grasses((_, first, _, _) => {
    second = log_in("ann")
    expect first.post("/logout", "").status() == 204
    for restarts in [false, true] {
      if restarts {
        kill()
        start([])
      }

      expect first.get("/species").status() == 401 and anonymous().get("/species").status() == 401
      expect second.get("/species").status() == 200 and anonymous().get("/healthz").status() == 200
    }
  })
}

test "a new curator removes one who has left, whose rulings stay" with scenarios {
  with_dispute((cora, ann, _) => {
    _ = reject(cora, 2)
    _ = ann.post("/names", new_name("Rosa", "1753", "K1"))
    _ = cora.put("/names/Rosa/exception", `{"reason":"in wide use"}`)
    kill()
    start(curator_settings("dora"))

    dora = log_in("dora")
    (cora_id, dora_id) = (try_login("cora").text_at("id"), try_login("dora").text_at("id"))
    expect cora.delete("/botanists/{dora_id}").status() == 403
    expect dora.delete("/botanists/{dora_id}").status() == 403
    expect dora.delete("/botanists/{cora_id}").status() == 204
    expect cora.get("/species").status() == 401 and try_login("cora").status() == 401
    expect dora.get("/regroupings/2").text_at("decision.curator") == "cora"
    expect look_up(dora, "Rosa").text_at("exception.curator") == "cora"
  })
}

test "a start only warns about the curator's name if that isn't a curator's" with scenarios {
  with_server(() => {
    _ = botanist(log_in("cora"), "ann")
    for (name, warns) in [("cora", false), ("dora", false), ("cora", false), ("ann", true)] {
      kill()
      since = checkpoint()
      start(curator_settings(name))
      expect since.was_logged("no working admin") == warns
    }

    expect log_in("ann").get("/botanists").status() == 403
  })
}

type Person = cora | dora | edith | flora
data Account { person: Person, id: Text, client: TestClient }
type Starts = List<Person> where it.size <= 5

// After each start, `remover` tries to remove every curator. A name may come again in `starts`,
// even one that has been removed.
test "a curator removes just those who were added earlier" (starts: Starts, remover: [Person; 5])
    with scenarios {
  set_time_limit(2m)
  with_server(() => {
    var added = List<Account>(), removed = List<Person>()  // `added` is in order.
    for at, person in [Person.cora] + starts {
      kill()
      start(curator_settings(person.name))
      if not added.any(account => account.person == person) {
        added.push(Account {
          person,
          id: try_login(person.name).text_at("id"),
          client: log_in(person.name),
        })
      }

      rank = added.find_where(account => account.person == remover[at % 5]) else continue
      for other, target in added {
        status = added[rank].client.delete("/botanists/{target.id}").status()
        if removed.has(added[rank].person) {
          expect status == 401
        } else if removed.has(target.person) {
          expect status == 404
        } else {
          expect status == if other < rank { 204 } else { 403 }
          if status == 204 { removed.push(target.person) }
        }
      }
    }

    // Those who are left, and there's always one, can still act as the curator.
    expect removed.size < added.size
    for account in added {
      (listing, login) = (account.client.get("/botanists"), try_login(account.person.name))
      expected = if removed.has(account.person) { 401 } else { 200 }
      expect listing.status() == expected and login.status() == expected
    }
  })
}
