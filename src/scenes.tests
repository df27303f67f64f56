// Helpers for the tests that run the real server on a simulated network, disk and clock.
import json
import server/scenarios { Reply, TestClient, anonymous, as_user }

pub fn curator_settings(name: Str) -> List<Text> {
  ["CURATOR_NAME={name}", "CURATOR_PASSWORD={name} password"]
}

pub fn try_login(name: Str) -> Reply {
  anonymous().post("/login", "name={name}&password={name}+password", :form)
}

pub fn log_in(name: Str) -> TestClient { as_user(name).with_login(try_login(name)) }

// The body that files these specimens, whose barcodes have spaces between them.
pub fn accession(barcodes: Str) -> Text {
  specimens = barcodes.words().map(barcode => json.object().put("barcode", barcode).finish())
  `{"specimens":[` + specimens.join(",") + "]}"
}

// Returns the status and the error's code, as in "409 barcode_taken".
pub fn refusal(reply: Reply) -> Text { "{reply.status()} {reply.text_at("error")}" }

// Has the curator make an account, and logs in to it.
pub fn botanist(curator: TestClient, name: Str) -> TestClient {
  login = json.object().put("name", name).put("password", "{name} password").finish()
  expect curator.post("/botanists", login).status() == 201
  log_in(name)
}

pub fn new_name(name: Str, published: Str, reference: Str, eligible: Bool = true) -> Text {
  json.object()
    .put("name", name)
    .put("published", published)
    .put("reference", reference)
    .put("eligible", eligible)
    .finish()
}

pub fn look_up(client: TestClient, name: Str) -> Reply {
  client.get("/names/{name.percent_encode()}")
}

pub fn respell(client: TestClient, name: Str, spelling: Str) -> Reply {
  client.patch("/names/{name.percent_encode()}", json.object().put("name", spelling).finish())
}

// Sends a regrouping such as "a b | c", which has two groups. A number stands for a whole species.
// Its base is the latest revision, unless one is given.
pub fn regroup(client: TestClient, groups: Str, base: Int? = none) -> Reply {
  seen = base else client.get("/species").int_at("revision")
  encoded = groups.split('|').map(group => {
    json.object()
      .put("species", group.words().filter_map(word => word.to_int()))
      .put("specimens", group.words().filter(word => word.to_int() is none).map<Text>(word => word))
      .finish()
  })

  client.post("/regroupings", `{"base":` + "{seen}" + `,"groups":[` + encoded.join(",") + "]}")
}

// Writes moves such as "a b with c | d with e" as JSON.
pub fn moves_json(moves: Str) -> Text {
  encoded = moves.split('|').map(move => {
    (specimens, anchor) = move.cut_text(" with ")
    json.object()
      .put("specimens", specimens.words().map<Text>(word => word))
      .put("with", (anchor else panic("a move has a `with`")).trim())
      .finish()
  })

  "[" + encoded.join(",") + "]"
}

pub fn send_moves(client: TestClient, moves: Str, base: Int) -> Reply {
  client.post("/regroupings", `{"base":` + "{base}" + `,"moves":` + moves_json(moves) + "}")
}

// Describes the species that a reply lists at `path`, as in "2 Prima, 3 unnamed".
pub fn species_at(reply: Reply, path: Str) -> Text {
  var described = List<Text>()
  for species in json.parse(reply.json_at(path)).root().items() {
    described.push("{species.at("id").int()} {species.at("name").opt_text() else "unnamed"}")
  }

  described.join(", ")
}

// Describes a rival's conflicts by their specimens and `drawn_by`, as in "a b by 1 | c by nobody".
pub fn conflicts(client: TestClient, rival: Reply) -> Text {
  expect rival.status() == 202
  var described = List<Text>()
  for conflict in json.parse(rival.body).at("conflicts").items() {
    species = json.parse(client.get("/species/{conflict.at("id").int()}").body)
    drawn_by = conflict.at("drawn_by").opt_int().map(id => "{id}") else "nobody"
    described.push("{species.at("specimens").decode<List<Text>>().join(" ")} by {drawn_by}")
  }

  described.sorted().join(" | ")
}

pub fn accept(client: TestClient, id: Int, base: Int) -> Reply {
  client.post("/regroupings/{id}/accept", json.object().put("base", base).finish())
}

pub fn reject(client: TestClient, id: Int) -> Reply {
  client.post("/regroupings/{id}/reject", `{}`)
}

pub fn undo(client: TestClient, id: Int) -> Reply { client.post("/regroupings/{id}/undo", `{}`) }

// Describes every species by its specimens, as in "a b | c (disputed)".
pub fn groupings(client: TestClient) -> Text {
  var described = List<Text>()
  for summary in json.parse(client.get("/species").body).at("species").items() {
    species = json.parse(client.get("/species/{summary.at("id").int()}").body)
    barcodes = species.at("specimens").decode<List<Text>>().join(" ")
    described.push(if species.at("disputed").bool() { "{barcodes} (disputed)" } else { barcodes })
  }

  described.sorted().join(" | ")
}

pub fn relabel(client: TestClient, barcode: Str, label: Str?) -> Reply {
  written = if label is some(text) { json.quote(text) } else { "null" }
  client.put("/specimens/{barcode}/label", `{"label":` + written + "}")
}

// Describes the folders that need new labels, as in "a Prima, b blank". It reads every page.
pub fn relabelling(client: TestClient) -> Text {
  var described = List<Text>(), cursor = ""
  loop {
    page = json.parse(client.get("/relabelling?limit=4&from={cursor}").body)
    for folder in page.at("folders").items() {
      described.push(
        "{folder.at("barcode").text()} {folder.at("accepted_name").opt_text() else "blank"}"
      )
    }

    cursor = page.at("next").opt_text() else return described.join(", ")
  }
}
