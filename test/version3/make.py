"""How the state.* files here were made, for ../upgrade.py. The gate doesn't run this.

PROGRAM was a build of commit 99bcf57, the last without undo, and test/ was on PYTHONPATH. The files
are those of its data folder, without state.room, which is only reserved space.
"""
from client import add_botanist, call, file, log_in, move, register, regroup, serving, set_up_grasses

with serving():
    ids = set_up_grasses()
    log_in("ann")
    regroup([{"species": [1, 2]}], 201, base=6)
    register("Poa dura", "1805", "B2")

    # Regrouping 3 is Ann's move at revision 13, which hadn't seen Bob's. E3 is filed after it.
    for barcodes in ["D1 D2 D3", "E1 E2", "F1 F2"]:
        file(barcodes)
    log_in("bob")
    move([(["F2"], "D1")], 201, base=11)
    log_in("ann")
    move([(["D2"], "E1")], 201, base=11)
    file("E3", beside="E1")

    # Regrouping 4 is Ann's at revision 17, from an early base. Bob's regrouping 5 replaces its mark.
    file("G1 G2")
    file("H1")
    regroup([{"specimens": ["G2"]}], 201, base=6)
    file("G3", beside="G1")
    log_in("bob")
    regroup([{"specimens": ["G1", "G2", "G3", "H1"]}], 201)

    # Regroupings 6 and 7 are by two accounts with one name.
    log_in("cyd")
    regroup([{"specimens": ["C2"]}], 201)
    log_in()
    call("DELETE", f"/botanists/{ids['cyd']}", status=204)
    add_botanist("cyd")
    log_in("cyd")
    file("I1 I2")
    regroup([{"specimens": ["I2"]}], 201)
