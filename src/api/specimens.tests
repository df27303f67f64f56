// Filing specimens, listing species and labelling folders.
import server/scenarios { anonymous, kill, start }
import ../scenes {
  accession, log_in, refusal, regroup, relabel, relabelling, species_at, with_checklist,
  with_server,
}

test "a barcode is used once, and a batch is filed whole or not at all" with scenarios {
  with_server(() => {
    cora = log_in("cora")
    expect anonymous().post("/species", accession("a")).status() == 401
    expect cora.post("/species", accession("a b")).int_at("species") == 1

    kill()
    start([])
    taken = cora.post("/species", accession("c a"))
    expect refusal(taken) == "409 barcode_taken"
      and taken.text_at("field") == "specimens[1].barcode"
    expect refusal(cora.post("/species", accession("c c"))) == "409 barcode_taken"
    expect cora.post("/species", accession("c")).int_at("species") == 2
    for bad in ["", "..", "a/b"] { expect cora.post("/species", accession(bad)).status() == 400 }
  })
}

test "the list of species has the accepted ones, a page at a time" with scenarios {
  with_checklist((_, ann, _) => {
    _ = regroup(ann, "d")
    first = ann.get("/species?limit=2")
    expect species_at(first, "species") == "2 Media, 3 Nova"
    second = ann.get("/species?limit=2&from={first.text_at("next")}")
    expect species_at(second, "species") == "4 Prima" and second.json_at("next") == "null"
  })
}

test "a folder is listed until its label is its species' accepted name" with scenarios {
  with_checklist((_, ann, _) => {
    _ = ann.post("/species/2/specimens", `{"specimens":[{"barcode":"z","label":"MEDIA"}]}`)
    expect relabelling(ann) == "a Prima, b Prima, c Prima, d Prima, x Media, y Media"
    for barcode in ["a", "b", "c", "d"] { _ = relabel(ann, barcode, "Prima") }
    for barcode in ["x", "y"] { _ = relabel(ann, barcode, "Media") }
    expect relabelling(ann) == ""

    _ = regroup(ann, "c d | y")
    expect relabelling(ann) == "c Nova, d Nova, y blank"
    expect relabel(ann, "y", none).json_at("needs_label") == "false"

    // The split is undone while c's new label is being written.
    _ = regroup(ann, "1")
    expect relabel(ann, "c", "Nova").json_at("needs_label") == "true"
    expect relabelling(ann) == "c Prima" and ann.get("/specimens/c").text_at("label") == "Nova"
    expect ann.put("/specimens/c/label", `{}`).status() == 400
    expect relabel(ann, "q", "Nova").status() == 404
  })
}
