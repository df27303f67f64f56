// Registering names, and the curator's exceptions and corrections, including `mistaken`.
import server/scenarios { kill, start }
import ../scenes {
  accession, botanist, log_in, look_up, new_name, refusal, regroup, species_at, successors_of,
  with_grasses, with_mistyped_reference, with_server,
}

test "a species takes its oldest eligible name, and the others are synonyms" with scenarios {
  with_server(() => {
    ann = botanist(log_in("cora"), "ann")
    _ = ann.post("/species", accession("a"))
    expect ann.post("/species/1/specimens", accession("c b")).int_at("revision") == 2
    expect ann.get("/species/1").json_at("name") == "null"

    expect ann.post("/names", new_name("Rosa media", "1800", "a")).text_at("status") == "accepted"
    expect ann.post("/names", new_name("Rosa prima", "1753-05", "b")).text_at("status")
      == "accepted"
    expect ann.post("/names", new_name("Rosa nova", "1900", "b")).text_at("status") == "synonym"
    expect ann.post("/names", new_name("Rosa mala", "1700", "c", eligible: false)).text_at("status")
      == "synonym"

    species = ann.get("/species/1")
    expect species.text_at("name") == "Rosa prima"
      and species.json_at("specimens") == `["a","b","c"]`
    expect species.json_at("synonyms") == `["Rosa mala","Rosa media","Rosa nova"]`
    expect look_up(ann, "rosa  MEDIA").text_at("accepted_name") == "Rosa prima"
  })
}

test "a name is registered once, with a real date and a known specimen" with scenarios {
  with_server(() => {
    cora = log_in("cora")
    _ = cora.post("/species", accession("a"))
    expect cora.post("/names", new_name("Rosa", "1800", "a")).status() == 201
    expect refusal(cora.post("/names", new_name(" ROSA", "1700", "a"))) == "409 name_taken"
    expect refusal(cora.post("/names", new_name("Acer", "1700", "z"))) == "422 unknown_specimen"
    expect cora.post("/names", new_name("Acer", "1700-02-30", "a")).status() == 400
    expect look_up(cora, "Acer").status() == 404 and cora.get("/species/2").status() == 404
    expect cora.post("/species/2/specimens", accession("b")).status() == 404
  })
}

test "the curator's exception beats an older name until it's withdrawn" with scenarios {
  with_server(() => {
    cora = log_in("cora")
    ann = botanist(cora, "ann")
    _ = ann.post("/species", accession("a b"))
    _ = ann.post("/names", new_name("Prima", "1753", "a"))
    _ = ann.post("/names", new_name("Nota", "1900", "b"))

    reason = `{"reason":"in wide use"}`
    expect ann.put("/names/Nota/exception", reason).status() == 403
    expect cora.put("/names/Nota/exception", `{"reason":" "}`).status() == 400
    expect cora.put("/names/Nota/exception", reason).text_at("exception.curator") == "cora"
    expect look_up(ann, "Prima").text_at("accepted_name") == "Nota"
    expect refusal(cora.patch("/names/Nota", `{"eligible":false}`)) == "409 ineligible"

    // The later of two exceptions wins.
    expect cora.put("/names/Prima/exception", reason).text_at("status") == "accepted"
    expect cora.delete("/names/Prima/exception").text_at("accepted_name") == "Nota"
    expect ann.delete("/names/Nota/exception").status() == 403
    expect cora.delete("/names/Nota/exception").text_at("accepted_name") == "Prima"
  })
}

test "a correction renames both the species that a name leaves and the one it joins"
    with scenarios {
  with_server(() => {
    cora = log_in("cora")
    _ = cora.post("/species", accession("a"))
    _ = cora.post("/species", accession("b"))
    _ = cora.post("/names", new_name("Prima", "1753", "a"))
    _ = cora.post("/names", new_name("Nova", "1900", "b"))

    expect botanist(cora, "ann").patch("/names/Prima", `{"reference":"b"}`).status() == 403
    expect refusal(cora.patch("/names/Prima", `{"reference":"z"}`)) == "422 unknown_specimen"
    expect cora.patch("/names/Prima", `{"reference":"b"}`).int_at("species") == 2
    expect cora.get("/species/1").json_at("name") == "null"
    expect cora.get("/species/2").text_at("name") == "Prima"
    expect cora.patch("/names/Prima", `{"published":"1953"}`).text_at("accepted_name") == "Nova"
    expect cora.patch("/names/Nova", `{"eligible":false}`).text_at("accepted_name") == "Prima"
    expect refusal(cora.put("/names/Nova/exception", `{"reason":"liked"}`)) == "409 ineligible"
  })
}

test "a name whose reference was mistaken begins its history again" with scenarios {
  with_mistyped_reference((cora, ann) => {
    (path, correction) = ("/names/Quercus%20robur", `{"reference":"Q1","mistaken":true}`)
    expect ann.patch(path, correction).status() == 403
    expect cora.patch(path, correction).status() == 200
    expect look_up(ann, "Quercus robur").json_at("successors")
      == `[{"id":1,"name":"Quercus robur","inherited":2}]`
    expect look_up(ann, "Carex alba").json_at("successors")
      == `[{"id":2,"name":"Carex alba","inherited":2}]`

    expect species_at(regroup(ann, "Q2"), "outcome") == "3 unnamed, 4 Quercus robur"
    expect species_at(look_up(ann, "Quercus robur"), "successors") == "3 unnamed, 4 Quercus robur"
  })
}

test "a name keeps its history through any other change of reference" with scenarios {
  with_mistyped_reference((cora, ann) => {
    correction = each(`{"reference":"Q1"}`, `{"reference":"Q1","mistaken":false}`)
    expect cora.patch("/names/Quercus%20robur", correction).status() == 200
    _ = regroup(ann, "Q2")
    expect species_at(look_up(ann, "Quercus robur"), "successors")
      == "2 Carex alba, 3 unnamed, 4 Quercus robur"
  })
}

test "a name whose year was mistaken begins its history again, if the curator says so"
    with scenarios {
  with_grasses((cora, ann, _, _) => {
    (correction, inherited, successors) = each(
      (`{"published":"1910","mistaken":true}`, 1, "4 Poa nova"),
      (`{"published":"1910"}`, 3, "4 Poa nova, 5 Poa bella"),
    )

    _ = ann.post("/names", new_name("Poa nova", "1190", "B3"))
    expect ann.patch("/names/Poa%20nova", correction).status() == 403
    corrected = cora.patch("/names/Poa%20nova", correction)
    expect corrected.status() == 200 and corrected.text_at("status") == "synonym"
    expect species_at(corrected, "successors") == "2 Poa bella"
    expect corrected.int_at("successors.0.inherited") == inherited

    _ = regroup(ann, "B3")
    expect successors_of(ann, "Poa nova") == successors
    kill()
    start([])
    expect successors_of(ann, "Poa nova") == successors
    expect successors_of(ann, "Poa bella") == "4 Poa nova, 5 Poa bella"
  })
}

test "a name can be mistaken with nothing to correct, and no other forgets" with scenarios {
  with_grasses((cora, ann, _, _) => {
    _ = ann.post("/species", accession("D1 D2 D3"))
    _ = ann.post("/names", new_name("Poa nova", "1900", "D3"))
    _ = ann.post("/names", new_name("Poa dura", "1830", "D1"))
    _ = regroup(ann, "D3")
    both = "5 Poa nova, 6 Poa dura"
    expect successors_of(ann, "Poa nova") == both and successors_of(ann, "Poa dura") == both

    expect cora.patch("/names/Poa%20nova", `{"mistaken":true}`).status() == 200
    expect successors_of(ann, "Poa nova") == "5 Poa nova" and successors_of(ann, "Poa dura") == both
    expect species_at(ann.get("/species/4"), "successors") == both

    expect cora.patch("/names/Poa%20dura", `{"reference":"D1","mistaken":true}`).status() == 200
    expect look_up(ann, "Poa dura").json_at("successors")
      == `[{"id":6,"name":"Poa dura","inherited":2}]`
  })
}

test "a mistaken name forgets nothing if its correction is refused" with scenarios {
  with_mistyped_reference((cora, _) => {
    _ = regroup(cora, "C1")
    before = look_up(cora, "Quercus robur").body
    for (correction, status) in [
      (`{"published":"180","mistaken":true}`, 400),
      (`{"reference":"Q1","mistaken":null}`, 400),
      (`{"reference":"Z1","mistaken":true}`, 422),
    ] {
      expect cora.patch("/names/Quercus%20robur", correction).status() == status
      expect look_up(cora, "Quercus robur").body == before
    }
  })
}
