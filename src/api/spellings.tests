// Which spellings are allowed, which are the same name, and respelling one.
import json
import tasks
import unicode
import server/scenarios { kill, start }
import ../model
import ../scenes {
  accession, log_in, look_up, new_name, refusal, regroup, relabel, relabelling, respell,
  successors_of, with_grasses, with_server,
}

test "a space beside a hybrid sign doesn't make another name, but the letter x does"
    with scenarios {
  with_server(() => {
    cora = log_in("cora")
    _ = cora.post(
      "/species",
      `{"specimens":[{"barcode":"M1","label":"Mentha × piperita"},`
        + `{"barcode":"M2","label":"Mentha x piperita"}]}`,
    )
    expect cora.post("/names", new_name("Mentha ×piperita", "1753", "M1")).status() == 201
    found = look_up(cora, "mentha × piperita")
    expect found.status() == 200 and found.text_at("name") == "Mentha ×piperita"
    expect refusal(cora.post("/names", new_name("Mentha × piperita", "1753", "M1")))
      == "409 name_taken"
    expect relabelling(cora) == "M2 Mentha ×piperita"
    expect cora.get("/specimens/M1").text_at("label") == "Mentha × piperita"
  })
}

test "spellings are one name just if the model says so, wherever they're compared" with scenarios {
  set_time_limit(2m)
  parts: List<Text> = ["", " ", "\u{a0}", ".", "×", "x", "-"]
  spellings = parts.flat_map(a => parts.flat_map(b => parts.map(c => "Aus{a}{b}{c}bus")))
  with_server(() => {
    cora = log_in("cora")
    var first = Map<Text, (Text, Text)>()  // each name's spelling and reference specimen
    for at, spelling in spellings {
      _ = cora.post("/species", accession("s{at}"))
      is_new = not first.has(model.plain(spelling))
      expect look_up(cora, spelling).status() == if is_new { 404 } else { 200 }
      expect cora.post("/names", new_name(spelling, "1753", "s{at}")).status()
        == if is_new { 201 } else { 409 }
      if is_new { first[model.plain(spelling)] = (spelling, "s{at}") }

      (name, reference) = first[model.plain(spelling)]
      expect look_up(cora, spelling).text_at("name") == name
      expect relabel(cora, reference, spelling).json_at("needs_label") == "false"
      expect relabel(cora, "s0", spelling).json_at("needs_label") == "{reference != "s0"}"
    }
  })
}

// Text that's copied from a typeset page often has a soft hyphen.
test "a name or a label can't hide an invisible character" with scenarios {
  with_server(() => {
    cora = log_in("cora")
    _ = cora.post("/species", accession("a"))
    copied = "Quer\u{ad}cus robur"
    expect cora.post("/names", new_name(copied, "1753", "a")).status() == 400
    expect relabel(cora, "a", copied).status() == 400
  })
}

// A reader can't tell these from "Rosa alba", so the checklist mustn't either.
test "a spelling that looks like a name is taken for it, or else refused" with scenarios {
  ranges = ["Default_Ignorable_Code_Point", "White_Space", "Cc"].flat_map(property => {
    unicode.property_ranges(property) else panic("Unicode has that property")
  })

  with_server(() => {
    cora = log_in("cora")
    _ = cora.post("/species", accession("a"))
    _ = cora.post("/names", new_name("Rosa alba", "1753", "a"))
    for at, code in ranges {
      unseen = Char.of(u32(code)) else panic("those have no surrogates")
      for place, spelling in ["{unseen}Rosa alba", "Rosa{unseen} alba", "Rosa alba{unseen}"] {
        expect cora.post("/names", new_name(spelling, "1753", "a")).status() is 400 | 409

        written = relabel(cora, "a", spelling)
        expect written.status() == 400 or written.json_at("needs_label") == "false"

        specimen = json.object().put("barcode", "b{at}-{place}").put("label", spelling).finish()
        filed = cora.post("/species/1/specimens", `{"specimens":[` + specimen + "]}")
        expect filed.status() is 201 | 400
      }
    }

    expect relabelling(cora) == ""
  })
}

test "a name that a path can't hold isn't registered" with scenarios {
  with_server(() => {
    cora = log_in("cora")
    _ = cora.post("/species", accession("a"))
    name = each("Rosa alba L;.", `Rosa alba L\.`)
    expect look_up(cora, name).status() == 400
    expect cora.post("/names", new_name(name, "1753", "a")).status() == 400
  })
}

// The server itself says which paths it can read, by looking for what isn't there yet.
test "a name is registered just if it can be reached, and no barcode is out of reach"
    with scenarios {
  set_time_limit(2m)
  with_server(() => {
    cora = log_in("cora")
    _ = cora.post("/species", accession("a"))
    for mark in (` !"#$%&'()*+,-./:;<=>?@[\]^_{|}~` + "`×").chars {
      for text in ["{mark}b", "c{mark}", "d{mark}.", "..{mark}e", "f{mark}.{mark}g", "h{mark}..."] {
        path = "/names/{text.percent_encode()}"
        is_reachable = not text.contains("/") and cora.get(path).status() == 404
        status = cora.post("/names", new_name(text, "1753", "a")).status()
        expect status == if is_reachable { 201 } else { 400 }
        if is_reachable {
          expect cora.patch(path, `{"eligible":false}`).text_at("name") == text
        }

        specimen = json.object().put("barcode", text).finish()
        if cora.post("/species", `{"specimens":[` + specimen + "]}").status() != 400 {
          expect cora.get("/specimens/{text.percent_encode()}").text_at("barcode") == text
        }
      }
    }
  })
}

test "a respelled name keeps its history, and labels and superseded species stay as they were"
    with scenarios {
  with_grasses((cora, ann, _, _) => {
    (slip, right) = ("  Poa   Dura Hook.f. ", "Poa dura Hook. f.")
    _ = ann.post("/species", accession("D1 D2 D3"))
    _ = relabel(ann, "D1", "Poa Dura Hook.f.")
    _ = ann.post("/names", new_name(slip, "1830", "D1"))
    _ = regroup(ann, "D3")
    expect respell(ann, slip, right).status() == 403
    expect respell(cora, slip, right).status() == 200
    if each(false, true) {
      kill()
      start([])
    }

    for spelling in [slip, right] {
      expect look_up(ann, spelling).text_at("name") == right
      expect successors_of(ann, spelling) == "5 unnamed, 6 {right}"
    }

    expect ann.get("/species/6").text_at("name") == right
    expect ann.get("/species/4").text_at("name") == slip
    expect relabelling(ann) == "D2 {right}"
    expect ann.get("/specimens/D1").text_at("label") == "Poa Dura Hook.f."

    // What goes by the new spelling joins the same history.
    _ = ann.post("/species/6/specimens", accession("D4"))
    _ = regroup(ann, "D4")
    expect successors_of(ann, slip) == "5 unnamed, 7 unnamed, 8 {right}"
  })
}

test "a respelling has to be valid and reach the same name, or nothing changes" with scenarios {
  with_grasses((cora, _, _, _) => {
    before = cora.post("/names", new_name("Poa dura Hook. f.", "1830", "B2")).body
    for correction in [
      `{"name":"Poa durra Hook. f.","published":"1700"}`,
      `{"name":"Poa alba"}`,
      `{"name":"Poa alba","reference":"Z1"}`,
      `{"name":"Poa\tdura Hook. f."}`,
      `{"name":""}`,
      `{"name":null}`,
    ] {
      refused = cora.patch("/names/Poa%20dura%20Hook.f.", correction)
      expect refused.status() == 400 and refused.text_at("field") == "name"
      expect look_up(cora, "Poa dura Hook. f.").body == before
    }

    // No path could hold this one without its space.
    _ = cora.post("/names", new_name("Poa mala; .", "1900", "B2"))
    expect respell(cora, "Poa mala; .", "Poa mala;.").status() == 400
  })
}

test "a respelling, a split and a label that arrive together all take effect" with scenarios {
  with_grasses((cora, ann, bob, _) => {
    _ = ann.post("/names", new_name("Poa Dura Hook.f.", "1790", "C1"))
    statuses = simulate(only: [], () => tasks.map_index(3, i => match i {
      0 => respell(cora, "Poa Dura Hook.f.", "Poa dura Hook. f.").status()
      1 => regroup(ann, "C2", base: 7).status()
      else => relabel(bob, "C1", "Poa Dura Hook.f.").status()
    }))

    expect statuses == [200, 201, 200] and relabelling(ann) == "C2 blank"
    expect successors_of(ann, "Poa Dura Hook.f.") == "4 unnamed, 5 Poa dura Hook. f."
  })
}

test "a regrouping's outcome keeps the spelling that it had" with scenarios {
  with_grasses((cora, ann, _, _) => {
    _ = regroup(ann, "B3")
    expect respell(cora, "Poa bella", "Poa Bella").status() == 200
    expect ann.get("/species/5").text_at("name") == "Poa Bella"
    expect ann.get("/species/2").text_at("name") == "Poa bella"
    expect ann.get("/regroupings/1").json_at("outcome")
      == `[{"id":4,"name":null,"size":1},{"id":5,"name":"Poa bella","size":2}]`
    expect relabelling(ann) == "B3 blank"
  })
}

test "straight and curly apostrophes make different names" with scenarios {
  with_grasses((_, ann, _, _) => {
    (straight, curly) = ("Poa dura L'Hér.", "Poa dura L\u{2019}Hér.")
    specimen = json.object().put("barcode", "D1").put("label", curly).finish()
    expect ann.post("/species", `{"specimens":[` + specimen + "]}").int_at("species") == 4
    expect ann.post("/names", new_name(straight, "1790", "D1")).status() == 201
    expect look_up(ann, curly).status() == 404 and relabelling(ann) == "D1 {straight}"

    expect ann.post("/names", new_name(curly, "1900", "D1")).status() == 201
    species = ann.get("/species/4")
    expect species.int_at("synonyms.size") == 1 and species.text_at("synonyms.0") == curly
  })
}

test "a label is refused in the same words as a new name" with scenarios {
  invisible = "can't have an invisible character, such as a soft hyphen or a zero-width space"
  dots = "can't have just . or .. before or after a semicolon or a backslash"
  with_grasses((_, ann, _, _) => {
    for (text, why) in [("Po\u{ad}a", invisible), ("Poa;..", dots), ("Po\u{ad}a;..", invisible)] {
      as_name = ann.post("/names", new_name(text, "1753", "A1"))
      as_label = relabel(ann, "A1", text)
      expect as_label.status() == 400 and as_label.text_at("message").ends_with(why)
      expect as_label.body == as_name.body.replace("name", "label")
    }
  })
}
