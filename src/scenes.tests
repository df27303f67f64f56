// Helpers for the tests that run the real server on a simulated network, disk and clock. The scenes
// that a test can start from come first, and then its requests and ways to describe the replies.
import json
import server/scenarios { Reply, TestClient, anonymous, as_user }
import ./main

pub fn with_server(scene: fn()) {
  scenarios.run(main.main, settings: curator_settings("cora"), scene)
}

// Species 1 has a, b, c and d. It's Prima after a, and Nova, after d, is its synonym. Species 2 has
// x and y, and is Media after x. The scene is given the curator, Ann and Bob.
pub fn with_checklist(scene: fn(TestClient, TestClient, TestClient)) {
  with_server(() => {
    cora = log_in("cora")
    for barcodes in ["a b c d", "x y"] {
      expect cora.post("/species", accession(barcodes)).status() == 201
    }

    for (name, year, reference) in [
      ("Prima", "1753", "a"),
      ("Media", "1800", "x"),
      ("Nova", "1900", "d"),
    ] {
      expect cora.post("/names", new_name(name, year, reference)).status() == 201
    }

    scene(cora, botanist(cora, "ann"), botanist(cora, "bob"))
  })
}

// Species 1 to 3 are {A1, A2}, {B1, B2, B3} and {C1, C2}, each named after its first specimen and
// labelled so, at revision 6. The scene is given the curator, Ann, Bob and Cyd.
pub fn with_grasses(scene: fn(TestClient, TestClient, TestClient, TestClient)) {
  with_server(() => {
    cora = log_in("cora")
    grasses = [
      ("A1 A2", "Poa alba", "1800"),
      ("B1 B2 B3", "Poa bella", "1810"),
      ("C1 C2", "Poa cana", "1820"),
    ]

    for (barcodes, name, _) in grasses {
      _ = cora.post("/species", accession(barcodes))
      for barcode in barcodes.words() { _ = relabel(cora, barcode, name) }
    }

    for (barcodes, name, year) in grasses {
      _ = cora.post("/names", new_name(name, year, barcodes[..2]))
    }

    expect cora.get("/species").int_at("revision") == 6
    scene(cora, botanist(cora, "ann"), botanist(cora, "bob"), botanist(cora, "cyd"))
  })
}

// Ann has split off K3 and K4 at revision 2, and Bob's regrouping 2 is a rival to that. The scene
// is given the curator, Ann and Bob.
pub fn with_dispute(scene: fn(TestClient, TestClient, TestClient)) {
  with_server(() => {
    cora = log_in("cora")
    (ann, bob) = (botanist(cora, "ann"), botanist(cora, "bob"))
    _ = ann.post("/species", accession("K1 K2 K3 K4"))
    expect regroup(ann, "K3 K4", base: 1).status() == 201
    expect regroup(bob, "K2 K3", base: 1).status() == 202
    expect groupings(ann) == "K1 K2 | K3 K4 (disputed)"
    scene(cora, ann, bob)
  })
}

// Quercus robur was meant for Q1, but is registered on C2, where it beats Carex alba. The scene is
// given the curator and Ann.
pub fn with_mistyped_reference(scene: fn(TestClient, TestClient)) {
  with_server(() => {
    cora = log_in("cora")
    ann = botanist(cora, "ann")
    for barcodes in ["Q1 Q2", "C1 C2"] { _ = ann.post("/species", accession(barcodes)) }
    _ = ann.post("/names", new_name("Carex alba", "1772", "C1"))
    expect ann.post("/names", new_name("Quercus robur", "1753", "C2")).text_at("status")
      == "accepted"
    scene(cora, ann)
  })
}

pub fn curator_settings(name: Str) -> List<Text> {
  ["CURATOR_NAME={name}", "CURATOR_PASSWORD={name} password"]
}

pub fn try_login(name: Str) -> Reply {
  anonymous().post("/login", "name={name}&password={name}+password", :form)
}

pub fn log_in(name: Str) -> TestClient { as_user(name).with_login(try_login(name)) }

// The body that files these specimens, whose barcodes have spaces between them.
pub fn accession(barcodes: Str) -> Text {
  specimens = barcodes.words().map(barcode => json.object().put("barcode", barcode).finish())
  `{"specimens":[` + specimens.join(",") + "]}"
}

// Returns the status and the error's code, as in "409 barcode_taken".
pub fn refusal(reply: Reply) -> Text { "{reply.status()} {reply.text_at("error")}" }

// Has the curator make an account, and logs in to it.
pub fn botanist(curator: TestClient, name: Str) -> TestClient {
  login = json.object().put("name", name).put("password", "{name} password").finish()
  expect curator.post("/botanists", login).status() == 201
  log_in(name)
}

pub fn new_name(name: Str, published: Str, reference: Str, eligible: Bool = true) -> Text {
  json.object()
    .put("name", name)
    .put("published", published)
    .put("reference", reference)
    .put("eligible", eligible)
    .finish()
}

pub fn look_up(client: TestClient, name: Str) -> Reply {
  client.get("/names/{name.percent_encode()}")
}

pub fn respell(client: TestClient, name: Str, spelling: Str) -> Reply {
  client.patch("/names/{name.percent_encode()}", json.object().put("name", spelling).finish())
}

// Sends a regrouping such as "a b | c", which has two groups. A number stands for a whole species.
// Its base is the latest revision, unless one is given.
pub fn regroup(client: TestClient, groups: Str, base: Int? = none) -> Reply {
  seen = base else client.get("/species").int_at("revision")
  encoded = groups.split('|').map(group => {
    json.object()
      .put("species", group.words().filter_map(word => word.to_int()))
      .put("specimens", group.words().filter(word => word.to_int() is none).map<Text>(word => word))
      .finish()
  })

  client.post("/regroupings", `{"base":` + "{seen}" + `,"groups":[` + encoded.join(",") + "]}")
}

// Writes moves such as "a b with c | d with e" as JSON.
pub fn moves_json(moves: Str) -> Text {
  encoded = moves.split('|').map(move => {
    (specimens, anchor) = move.cut_text(" with ")
    json.object()
      .put("specimens", specimens.words().map<Text>(word => word))
      .put("with", (anchor else panic("a move has a `with`")).trim())
      .finish()
  })

  "[" + encoded.join(",") + "]"
}

pub fn send_moves(client: TestClient, moves: Str, base: Int) -> Reply {
  client.post("/regroupings", `{"base":` + "{base}" + `,"moves":` + moves_json(moves) + "}")
}

// Describes the species that a reply lists at `path`, as in "2 Prima, 3 unnamed".
pub fn species_at(reply: Reply, path: Str) -> Text {
  var described = List<Text>()
  for species in json.parse(reply.json_at(path)).root().items() {
    described.push("{species.at("id").int()} {species.at("name").opt_text() else "unnamed"}")
  }

  described.join(", ")
}

pub fn specimens_of(client: TestClient, name: Str) -> Text {
  client.get("/species/{look_up(client, name).int_at("species")}").json_at("specimens")
}

pub fn successors_of(client: TestClient, name: Str) -> Text {
  species_at(look_up(client, name), "successors")
}

// Describes a rival's conflicts by their specimens and `drawn_by`, as in "a b by 1 | c by nobody".
pub fn conflicts(client: TestClient, rival: Reply) -> Text {
  expect rival.status() == 202
  var described = List<Text>()
  for conflict in json.parse(rival.body).at("conflicts").items() {
    species = json.parse(client.get("/species/{conflict.at("id").int()}").body)
    drawn_by = conflict.at("drawn_by").opt_int().map(id => "{id}") else "nobody"
    described.push("{species.at("specimens").decode<List<Text>>().join(" ")} by {drawn_by}")
  }

  described.sorted().join(" | ")
}

pub fn accept(client: TestClient, id: Int, base: Int) -> Reply {
  client.post("/regroupings/{id}/accept", json.object().put("base", base).finish())
}

pub fn reject(client: TestClient, id: Int) -> Reply {
  client.post("/regroupings/{id}/reject", `{}`)
}

pub fn undo(client: TestClient, id: Int) -> Reply { client.post("/regroupings/{id}/undo", `{}`) }

// Describes every species by its specimens, as in "a b | c (disputed)".
pub fn groupings(client: TestClient) -> Text {
  var described = List<Text>()
  for summary in json.parse(client.get("/species").body).at("species").items() {
    species = json.parse(client.get("/species/{summary.at("id").int()}").body)
    barcodes = species.at("specimens").decode<List<Text>>().join(" ")
    described.push(if species.at("disputed").bool() { "{barcodes} (disputed)" } else { barcodes })
  }

  described.sorted().join(" | ")
}

pub fn relabel(client: TestClient, barcode: Str, label: Str?) -> Reply {
  written = if label is some(text) { json.quote(text) } else { "null" }
  client.put("/specimens/{barcode}/label", `{"label":` + written + "}")
}

// Describes the folders that need new labels, as in "a Prima, b blank". It reads every page.
pub fn relabelling(client: TestClient) -> Text {
  var described = List<Text>(), cursor = ""
  loop {
    page = json.parse(client.get("/relabelling?limit=4&from={cursor}").body)
    for folder in page.at("folders").items() {
      described.push(
        "{folder.at("barcode").text()} {folder.at("accepted_name").opt_text() else "blank"}"
      )
    }

    cursor = page.at("next").opt_text() else return described.join(", ")
  }
}
