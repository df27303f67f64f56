#!/usr/bin/env python3
"""Sends the built server the largest requests that its limits allow, and kills it once."""
from client import LARGEST_SPECIES, call, file_bulky, log_in, move, regroup, restart, serving, undo


def mislabelled():
    """A page of large folders ends before its limit, so this goes by `next` alone."""
    found, cursor = [], ""
    while cursor is not None:
        page = call("GET", f"/relabelling?limit=1000&from={cursor}")
        found += [folder["barcode"] for folder in page["folders"]]
        cursor = page["next"]
    return found


with serving():
    log_in()
    barcodes = [f"{n:064}" for n in range(2 * LARGEST_SPECIES)]
    first = file_bulky(barcodes[:LARGEST_SPECIES])
    second = file_bulky(barcodes[LARGEST_SPECIES:])
    older, newer = "A" * 200, "B" * 200
    for name, year, reference in [(older, "1753", barcodes[0]), (newer, "1800", barcodes[-1])]:
        named = call("POST", "/names", {"name": name, "published": year, "reference": reference}, 201)
    base = named["revision"]

    # One specimen too many is refused, whichever way it comes.
    extra = {"specimens": [{"barcode": "extra"}]}
    assert call("POST", f"/species/{first}/specimens", extra, 409)["error"] == "too_large"
    call("POST", "/species", extra, 201)
    assert regroup([{"species": [first], "specimens": ["extra"]}], 409)["error"] == "too_large"
    wide = [{"specimens": [barcode]} for barcode in (barcodes[0], barcodes[-1], "extra")]
    assert regroup(wide, 409)["error"] == "too_large"

    assert move([(["extra"], barcodes[0])], 409)["error"] == "too_large"
    assert move([(barcodes[:1], "extra"), ([barcodes[-2]], barcodes[-1])], 409)["error"] == "too_large"

    # The two species swap their reference specimens, so that every other specimen gets a new name.
    swapped = [barcodes[-1], *barcodes[1:-1], barcodes[0]]
    halves = [swapped[:LARGEST_SPECIES], swapped[LARGEST_SPECIES:]]
    outcome = regroup([{"specimens": half} for half in halves], 201)["outcome"]
    assert [species["name"] for species in outcome] == [newer, older]

    # The two species swap half of their specimens, and a rival would make each specimen a species.
    regroup([{"specimens": barcodes[::2]}, {"specimens": barcodes[1::2]}], 201)
    rival = regroup([{"specimens": [barcode]} for barcode in barcodes], 202, base)
    preview = call("GET", f"/regroupings/{rival['id']}/preview")
    assert len(preview["species"]) == len(barcodes)
    call("PATCH", f"/names/{older}", {"reference": barcodes[1]})
    seen = call("PUT", f"/names/{newer}/exception", {"reason": "usage"})["revision"]
    call("POST", f"/regroupings/{rival['id']}/accept", {"base": seen})

    restart()
    assert len(call("GET", f"/species/{first}")["successors"]) == LARGEST_SPECIES
    assert len(call("GET", f"/names/{older}")["successors"]) == len(barcodes)
    assert mislabelled() == barcodes
    outcome = regroup([{"species": [first]}, {"species": [second]}], 201)["outcome"]
    assert [species["name"] for species in outcome] == [older, newer]

    # Every specimen has gone by the older name, which now forgets them all.
    corrected = call("PATCH", f"/names/{older}", {"reference": barcodes[0], "mistaken": True})
    assert [species["inherited"] for species in corrected["successors"]] == [LARGEST_SPECIES]

    # The other is respelled with its history whole, and then forgets with nothing to correct.
    successors = call("PATCH", f"/names/{newer}", {"name": newer.lower()})["successors"]
    assert [species["name"] for species in successors] == [older, newer.lower()]
    assert call("PATCH", f"/names/{newer}", {"mistaken": True})["successors"] == successors[1:]
    assert not call("PUT", f"/specimens/{barcodes[-1]}/label", {"label": newer.lower()})["needs_label"]

    # Moves are refused for their size even if they would be a rival, but a full species may swap.
    ours, theirs = barcodes[:LARGEST_SPECIES], barcodes[LARGEST_SPECIES:]
    assert move([(["extra"], ours[0])], 409, base)["error"] == "too_large"
    outcome = move([(theirs[1:], ours[0]), (ours[1:], theirs[0])], 201)["outcome"]
    assert [species["size"] for species in outcome] == [LARGEST_SPECIES] * 2

    # As many moves as a body can hold, as a rival.
    pairs = list(zip(ours[1:], theirs[1:]))[:13_000]
    back = [it for one, other in pairs for it in [([one], ours[0]), ([other], theirs[0])]]
    rival = move(back, 202, base)
    assert len(rival["moves"]) == len(back) and len(rival["conflicts"]) == 2
    assert len(call("GET", f"/regroupings/{rival['id']}/preview")["species"]) == 2
    call("POST", f"/regroupings/{rival['id']}/accept", {"base": rival["revision"]})

    # One barcode, as many times as a body can hold it.
    call("POST", "/species", {"specimens": [{"barcode": "a", "details": "d" * 1_000}]}, 201)
    assert len(move([(["a"] * 830_000, "extra")], 201)["moves"][0]["specimens"]) == 830_000

    # Specimens that were filed since can take an undo past either limit, which saves nothing.
    for split, limit in [([ours[0], theirs[0]], "One regrouping"), ([ours[1]], "A species")]:
        made = regroup([{"specimens": [barcode]} for barcode in split], 201)
        late = {"specimens": [{"barcode": f"late{made['id']}-{n}"} for n in range(2)]}
        revision = call("POST", f"/species/{made['outcome'][0]['id']}/specimens", late, 201)["revision"]
        refusal = undo(made["id"], 409)
        assert refusal["error"] == "too_large" and refusal["message"].startswith(limit)
        assert call("GET", "/species?limit=1")["revision"] == revision
