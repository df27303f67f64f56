"""How the state.* files here were made, for ../upgrade.py. The gate doesn't run this.

PROGRAM was a build of commit 99bcf57, the last without undo, and test/ was on PYTHONPATH. The files
are those of its data folder, without state.room, which is only reserved space.
"""
from client import call, log_in, move, regroup, serving


def add_botanist(name):
    log_in()
    return call("POST", "/botanists", {"name": name, "password": f"{name} password"}, 201)["id"]


def file(barcodes, label=None, beside=None):
    path = f"/species/{call('GET', f'/specimens/{beside}')['species']}/specimens" if beside else "/species"
    call("POST", path, {"specimens": [{"barcode": it, "label": label} for it in barcodes.split()]}, 201)


def register(name, published, reference):
    call("POST", "/names", {"name": name, "published": published, "reference": reference}, 201)


with serving():
    ids = {name: add_botanist(name) for name in ["ann", "bob", "cyd"]}
    grasses = [("A1 A2", "Poa alba", "1800"), ("B1 B2 B3", "Poa bella", "1810"), ("C1 C2", "Poa cana", "1820")]
    for barcodes, name, _ in grasses:
        file(barcodes, name)
    for barcodes, name, year in grasses:
        register(name, year, barcodes[:2])

    log_in("ann")
    regroup([{"species": [1, 2]}], 201, base=6)
    register("Poa dura", "1805", "B2")

    # Regrouping 3 is Ann's move at revision 13, which hadn't seen Bob's. E3 is filed after it.
    for barcodes in ["D1 D2 D3", "E1 E2", "F1 F2"]:
        file(barcodes)
    log_in("bob")
    move([(["F2"], "D1")], 201, base=11)
    log_in("ann")
    move([(["D2"], "E1")], 201, base=11)
    file("E3", beside="E1")

    # Regrouping 4 is Ann's at revision 17, from an early base. Bob's regrouping 5 replaces its mark.
    file("G1 G2")
    file("H1")
    regroup([{"specimens": ["G2"]}], 201, base=6)
    file("G3", beside="G1")
    log_in("bob")
    regroup([{"specimens": ["G1", "G2", "G3", "H1"]}], 201)

    # Regroupings 6 and 7 are by two accounts with one name.
    log_in("cyd")
    regroup([{"specimens": ["C2"]}], 201)
    log_in()
    call("DELETE", f"/botanists/{ids['cyd']}", status=204)
    add_botanist("cyd")
    log_in("cyd")
    file("I1 I2")
    regroup([{"specimens": ["I2"]}], 201)
