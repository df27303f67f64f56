"""How the state.* files here were made, for ../upgrade.py. The gate doesn't run this.

PROGRAM was a build of commit 29801b5, the last without moves, and test/ was on PYTHONPATH. The
files are those of its data folder, without state.room, which is only reserved space.
"""
from client import call, log_in, regroup, serving

with serving():
    log_in()
    for name in ["ann", "bob"]:
        call("POST", "/botanists", {"name": name, "password": f"{name} password"}, 201)

    grasses = [("A1 A2", "Poa alba", "1800"), ("B1 B2 B3", "Poa bella", "1810"), ("C1 C2", "Poa cana", "1820")]
    for barcodes, name, _ in grasses:
        specimens = [{"barcode": barcode, "label": name} for barcode in barcodes.split()]
        call("POST", "/species", {"specimens": specimens}, 201)
    for barcodes, name, year in grasses:
        call("POST", "/names", {"name": name, "published": year, "reference": barcodes[:2]}, 201)

    log_in("ann")
    regroup([{"specimens": ["B1", "B2"]}], 201, base=6)
