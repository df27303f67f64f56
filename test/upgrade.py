#!/usr/bin/env python3
"""Starts the built server on data that earlier versions saved. Each folder's make.py says what's there."""
import shutil
from pathlib import Path
from urllib.parse import quote

from client import call, log_in, move, regroup, restart, serving, species_of, undo


def disputed():
    """Returns the specimens of every disputed species."""
    ids = [species["id"] for species in call("GET", "/species")["species"]]
    shown = [call("GET", f"/species/{id}") for id in ids]
    return sorted(barcode for it in shown if it["disputed"] for barcode in it["specimens"])


def path_of(name):
    return f"/names/{quote(name)}"


def species_with(barcode):
    return call("GET", f"/species/{species_of(barcode)}")


def check_version1():
    """These share one server, so each meets what the earlier ones left, and their order matters."""
    check_disputes()  # needs the disputes just as they were saved
    check_first_undo()  # meets the dispute over C2 and C3 that the last check raised
    check_names()  # needs Cora
    check_curators()  # replaces her with Dora
    check_first_groups()  # needs Dora


def check_disputes():
    """The saved disputes last until both saved rivals are settled, and no later rival extends them."""
    log_in("ann")
    assert disputed() == ["A2", "A3", "B2", "B3", "C2", "C3"]
    later = regroup([{"specimens": ["B2"]}], 202)["id"]

    log_in("cora")
    call("POST", "/regroupings/2/accept", {"base": call("GET", "/species")["revision"]})
    restart()
    assert disputed() == ["A2", "A3", "B2", "B3", "C2", "C3"]
    call("POST", "/regroupings/4/reject", {})
    assert disputed() == ["B2", "B3"]
    call("POST", f"/regroupings/{later}/reject", {})
    assert disputed() == []

    log_in("ann")
    regroup([{"specimens": ["C3"]}], 202, base=0)
    assert disputed() == ["C2", "C3"]
    regroup([{"specimens": ["A2", "A3"]}], 201)


def check_first_undo():
    """What the first version merged is undone by its author."""
    log_in("ann")
    assert undo(5, 202)["groups"] == [["C1", "C2", "C3"]]
    undo(7, 403)


def check_names():
    """Saved names that are now the same all stay, and any new spelling reaches the first of them."""
    log_in("cora")
    for name, reference, successors, other_spellings in [
        ("Poa alba Hook. f.", "K1", 2, ["poa  alba hook.  F.", "Poa alba Hook .f.", "Poa alba Hook . f ."]),
        ("Poa alba Hook.f.", "L1", 2, ["POA ALBA HOOK.F. "]),
        ("Mentha ×piperita", "M1", 1, ["Mentha×piperita", "Mentha× piperita"]),
        ("Mentha × piperita", "N1", 1, ["mentha  ×  piperita"]),
    ]:
        for spelling in [name, *other_spellings]:
            found = call("GET", path_of(spelling))
            assert (found["name"], found["reference"]) == (name, reference), (spelling, found)
            assert len(found["successors"]) == successors
            assert call("GET", f"/species/{found['species']}")["name"] == name
            assert call("PATCH", path_of(spelling), {"citation": spelling})["name"] == name
            assert call("GET", path_of(name))["citation"] == spelling
            again = {"name": spelling, "published": "1700", "reference": "A1"}
            assert call("POST", "/names", again, 409)["error"] == "name_taken"

    # In one species, the older is accepted, and a label may have either spelling.
    regroup([{"specimens": ["K1", "L1"]}], 201)
    assert call("GET", path_of("Poa alba Hook. f."))["accepted_name"] == "Poa alba Hook.f."
    assert call("GET", path_of("Poa alba Hook. f."))["status"] == "synonym"
    assert not call("PUT", "/specimens/K1/label", {"label": "Poa alba Hook. f."})["needs_label"]

    # Each has a history of its own, so one forgets without the other.
    mistaken = {"reference": "A1", "mistaken": True}
    assert len(call("PATCH", path_of("Poa alba Hook .f."), mistaken)["successors"]) == 1
    assert len(call("GET", path_of("Poa alba Hook.f."))["successors"]) == 2


def check_curators():
    """The two saved curators count as added together, and before any new one."""
    log_in("cora")
    ids = {account["name"]: account["id"] for account in call("GET", "/botanists")["botanists"]}
    for one, other in [("cora", "cleo"), ("cleo", "cora")]:
        log_in(one)
        call("DELETE", f"/botanists/{ids[other]}", status=403)

    restart("dora")
    log_in("dora")
    for name in ["cora", "cleo"]:
        call("DELETE", f"/botanists/{ids[name]}", status=204)
    assert call("GET", "/regroupings/6")["decision"]["curator"] == "cora"


def check_first_groups():
    """What the first version drew is protected against moves too."""
    log_in("dora")
    assert [it["drawn_by"] for it in move([(["B1"], "B2")], 202, base=0)["conflicts"]] == [3]


def check_moves():
    """A regrouping that was saved before there were moves counts as groups."""
    log_in("bob")
    saved = call("GET", "/regroupings/1")
    assert (saved["groups"], saved["moves"]) == ([["B1", "B2"]], [])
    rival = move([(["A2"], "B1")], 202, base=6)
    log_in("cora")
    call("POST", f"/regroupings/{rival['id']}/reject", {})
    log_in("bob")
    move([(["A2"], "B1")], 201, base=7)


def check_undo():
    """Regroupings that were saved without their account or revision are undone like any others."""
    log_in("bob")
    undo(1, 403)
    log_in("ann")
    assert undo(1, 201)["base"] == 7
    for barcodes, name, synonyms in [(["A1", "A2"], "Poa alba", []), (["B1", "B2", "B3"], "Poa dura", ["Poa bella"])]:
        species = species_with(barcodes[0])
        assert (species["specimens"], species["name"], species["synonyms"]) == (barcodes, name, synonyms)

    # Bob's earlier move is no conflict, and E3, which was filed since, stays behind.
    assert undo(3, 201)["base"] == 13
    assert species_with("D1")["specimens"] == ["D1", "D2", "D3", "F2"]
    assert species_with("E1")["specimens"] == ["E1", "E2"]

    # His later group has replaced the only mark of her next regrouping.
    assert undo(4, 409)["error"] == "too_old"

    log_in("cyd")
    undo(6, 403)
    undo(7, 201)
    log_in("cora")
    undo(6, 201)


def check_too_old():
    """Nothing shows whether H1 and H2 were filed before Ann's regrouping, so it isn't undone."""
    log_in("bob")
    before = [call("GET", path) for path in ["/species", "/regroupings"]]
    undo(2, 403)
    for name in ["ann", "cora"]:
        log_in(name)
        assert undo(2, 409)["error"] == "too_old"
    assert [call("GET", path) for path in ["/species", "/regroupings"]] == before
    assert disputed() == []

    log_in("cyd")
    assert undo(1, 201)["base"] == 7
    assert species_with("C1")["specimens"] == ["C1", "C2"]


def check_respelling():
    """Of two saved names that are now the same, neither takes a spelling that reaches the other."""
    log_in("cora")
    first, second = "Poa dura Hook. f.", "Poa dura Hook.f."
    call("PATCH", path_of(first), {"name": second}, 400)
    for spelling in [first, "Poa dura Hook .f."]:
        call("PATCH", path_of(second), {"name": spelling}, 400)

    for name, spelling, species in [(first, "Poa dura Hook .f.", 1), (second, "Poa dura HOOK.f.", 2)]:
        assert call("PATCH", path_of(name), {"name": spelling})["name"] == spelling
        assert call("GET", f"/species/{species}")["synonyms"] == [spelling]
    for spelling in [first, "Poa dura Hook .f.", "Poa dura Hook . f ."]:
        assert call("GET", path_of(spelling))["reference"] == "A2"
    assert call("GET", path_of(second))["reference"] == "B2"

    # The first one's old spelling is still its own.
    call("PATCH", path_of(second), {"name": first}, 400)


def check_refused_names():
    """A saved name that couldn't be registered today is a label for just its own species."""
    log_in("ann")
    listed = {it["barcode"]: it["accepted_name"] for it in call("GET", "/relabelling")["folders"]}
    assert listed == {"K1": "Quercus ro\u00adbur", "K2": "Poa alba;.."}
    for barcode, name in listed.items():
        assert call("PUT", f"/specimens/{barcode}/label", {"label": name})["label"] == name
        for other, label in [("A1", name), ("Z9", name), (barcode, name.upper())]:
            assert call("PUT", f"/specimens/{other}/label", {"label": label}, 400)["field"] == "label"
    assert call("GET", "/relabelling")["folders"] == []
    restart()
    assert call("GET", "/relabelling")["folders"] == []

    # It can still be corrected, though its own spelling can't be sent as a new one.
    log_in("cora")
    for barcode, path in [("K1", "/names/Quercus%20ro%C2%ADbur"), ("K2", "/names/Poa%20alba;%20..")]:
        assert call("PATCH", path, {"citation": "L."})["name"] == listed[barcode]
        call("PATCH", path, {"name": listed[barcode]}, 400)


# Each of these has a server of its own, on a fresh copy of the data.
for version, check in [
    ("version1", check_version1),
    ("version2", check_moves),
    ("version3", check_undo),
    ("regrouped-once", check_too_old),
    ("regrouped-twice", check_too_old),
    ("alike-names", check_respelling),
    ("refused-names", check_refused_names),
]:
    shutil.copytree(Path(__file__).parent / version, "data", ignore=shutil.ignore_patterns("*.py"))
    with serving():
        check()
    shutil.rmtree("data")
