// These tests run the real server on a simulated network, disk and clock.
import server/scenarios { anonymous, kill, start }
import ./scenes { accession, curator_settings, log_in, refusal }

fn with_server(scene: fn()) { scenarios.run(main, settings: curator_settings, scene) }

test "a barcode is used once, and a batch is filed whole or not at all" with scenarios {
  with_server(() => {
    cora = log_in("cora")
    expect anonymous().post("/species", accession("a")).status() == 401
    expect cora.post("/species", accession("a b")).int_at("species") == 1

    kill()
    start([])
    taken = cora.post("/species", accession("c a"))
    expect refusal(taken) == "409 barcode_taken"
      and taken.text_at("field") == "specimens[1].barcode"
    expect refusal(cora.post("/species", accession("c c"))) == "409 barcode_taken"
    expect cora.post("/species", accession("c")).int_at("species") == 2
    for bad in ["", "..", "a/b"] { expect cora.post("/species", accession(bad)).status() == 400 }
  })
}
