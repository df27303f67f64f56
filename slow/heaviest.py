#!/usr/bin/env python3
"""A regrouping within the limits in README.md is saved, however much it has to write.

Every field is as long as it may be, and every specimen is a name's reference. So the regroupings
here end, form and rename as many species and specimens as one can, each with the largest row.

This takes about two minutes, so the gate leaves it out. After `stet build`, run it from an empty
folder, with TOP set to the project's:

    PROGRAM=$TOP/tmp/main PORT=8099 URL=http://127.0.0.1:8099 PYTHONPATH=$TOP/test $TOP/slow/heaviest.py
"""
from concurrent.futures import ThreadPoolExecutor

from client import LARGEST_SPECIES, call, file_bulky, log_in, move, regroup, restart, serving, undo

WAITING_RIVALS = 50
barcodes = [f"{n:064}" for n in range(2 * LARGEST_SPECIES)]

# The last character takes three times the bytes in a name's key, which is as much as any does.
names = [f"Aus{n:05}" + "\U0001d160" * 48 for n in range(len(barcodes))]


def register(n):
    facts = {"citation": "c" * 1_000, "published": "1800", "reference": barcodes[n]}
    call("POST", "/names", {"name": names[n], **facts}, 201)


def groups_of(size):
    return [{"specimens": barcodes[at:at + size]} for at in range(0, len(barcodes), size)]


def check_species(outcome, size):
    assert [species["size"] for species in outcome] == [size] * (len(barcodes) // size)
    for at, species in enumerate(outcome):
        assert species["name"] in names[at * size:(at + 1) * size]


with serving():
    log_in()
    file_bulky(barcodes[:LARGEST_SPECIES])
    file_bulky(barcodes[LARGEST_SPECIES:])

    # Every species that comes of those two has all of these disputes in its row.
    regroup(groups_of(LARGEST_SPECIES), 201)
    for _ in range(WAITING_RIVALS):
        regroup([{"specimens": [barcodes[0], barcodes[-1]]}], 202, base=0)

    regroup(groups_of(20), 201)
    with ThreadPoolExecutor(16) as pool:
        list(pool.map(register, range(len(barcodes))))

    # Each specimen becomes a species, nearly always under a name that's new to it. Accepting a
    # rival writes its groups again too, and a key has the store keep the reply.
    rival = regroup(groups_of(1), 202, base=0)
    path, acceptance = f"/regroupings/{rival['id']}/accept", {"base": rival["revision"]}
    check_species(call("POST", path, acceptance, key="once")["outcome"], 1)

    # All of those species end, and their specimens are renamed again.
    combined = regroup(groups_of(LARGEST_SPECIES), 201)
    check_species(combined["outcome"], LARGEST_SPECIES)

    # An undo brings them all back, and undoing that ends them all again.
    undone = undo(combined["id"], 201)
    check_species(undone["outcome"], 1)
    check_species(undo(undone["id"], 201)["outcome"], LARGEST_SPECIES)

    restart()
    check_species(call("GET", "/species")["species"], LARGEST_SPECIES)
    check_species(regroup(groups_of(1), 201)["outcome"], 1)

    # Moves end all of those species too. They make as many new ones as they can, and then as few.
    pairs = [([barcodes[at + 1]], barcodes[at]) for at in range(0, len(barcodes), 2)]
    rival = move(pairs, 202, base=0)
    path, acceptance = f"/regroupings/{rival['id']}/accept", {"base": rival["revision"]}
    check_species(call("POST", path, acceptance, key="twice")["outcome"], 2)

    halves = [(barcodes[at + 1:at + LARGEST_SPECIES], barcodes[at]) for at in (0, LARGEST_SPECIES)]
    check_species(move(halves, 201)["outcome"], LARGEST_SPECIES)
