"""What the scripts share: running the built server, and calling it as whoever logged in last."""
import json
import os
import subprocess
import time
import urllib.error
import urllib.request
from contextlib import contextmanager

BATCH, LARGEST_SPECIES = 1_000, 20_000
server, token = None, ""


@contextmanager
def serving():
    """Runs the server for the length of a `with`, and then checks that it stops cleanly."""
    try:
        _start("cora")
        yield
        server.terminate()
        assert server.wait(timeout=30) == 0
    finally:
        _kill()


def restart(curator="cora"):
    """Kills the server, as a crash would, and starts it again."""
    _kill()
    _start(curator)


def _start(curator):
    global server
    settings = dict(os.environ, CURATOR_NAME=curator, CURATOR_PASSWORD=f"{curator} password")
    server = subprocess.Popen([os.environ["PROGRAM"]], env=settings, stdout=subprocess.PIPE)
    assert server.stdout.readline(), "the server didn't start"


def _kill():
    if server:
        server.kill()
        server.wait()


def log_in(name="cora"):
    global token
    token = ""
    token = call("POST", "/login", {"name": name, "password": f"{name} password"})["token"]


def call(method, path, body=None, status=200, key=None):
    headers = {"content-type": "application/json"}
    if key:
        headers["idempotency-key"] = key
    if token:
        headers["authorization"] = f"Bearer {token}"
    data = None if body is None else json.dumps(body).encode()
    request = urllib.request.Request(os.environ["URL"] + path, data, headers, method=method)
    began = time.monotonic()
    try:
        reply = urllib.request.urlopen(request, timeout=60)
    except urllib.error.HTTPError as refusal:
        reply = refusal
    text = reply.read()
    if (took := time.monotonic() - began) > 0.1:
        print(f"{took:.2f} s: {method} {path[:40]}", flush=True)
    assert reply.status == status, (method, path, reply.status, text[:300])
    return json.loads(text) if text else None


def file_bulky(barcodes):
    """Files one species in batches, with the longest details and labels, and returns its id."""
    path = "/species"
    for at in range(0, len(barcodes), BATCH):
        batch = [
            {"barcode": barcode, "details": "d" * 1_000, "label": "L" * 200}
            for barcode in barcodes[at:at + BATCH]
        ]
        species = call("POST", path, {"specimens": batch}, 201)["species"]
        path = f"/species/{species}/specimens"
    return species


def file(barcodes, label=None, beside=None):
    """Files barcodes such as "A1 A2" as a new species, or in that of the specimen `beside`."""
    path = f"/species/{species_of(beside)}/specimens" if beside else "/species"
    call("POST", path, {"specimens": [{"barcode": it, "label": label} for it in barcodes.split()]}, 201)


def species_of(barcode):
    return call("GET", f"/specimens/{barcode}")["species"]


def register(name, published, reference):
    call("POST", "/names", {"name": name, "published": published, "reference": reference}, 201)


def add_botanist(name):
    return call("POST", "/botanists", {"name": name, "password": f"{name} password"}, 201)["id"]


def set_up_grasses(botanists=("ann", "bob", "cyd")):
    """Adds botanists, and three named and labelled species, which makes revision 6.

    Returns each botanist's id by their name.
    """
    log_in()
    ids = {name: add_botanist(name) for name in botanists}
    grasses = [("A1 A2", "Poa alba", "1800"), ("B1 B2 B3", "Poa bella", "1810"), ("C1 C2", "Poa cana", "1820")]
    for barcodes, name, _ in grasses:
        file(barcodes, name)
    for barcodes, name, year in grasses:
        register(name, year, barcodes[:2])
    return ids


def regroup(groups, status, base=None):
    if base is None:
        base = call("GET", "/species?limit=1")["revision"]
    return call("POST", "/regroupings", {"base": base, "groups": groups}, status)


def undo(id, status):
    return call("POST", f"/regroupings/{id}/undo", {}, status)


def move(moves, status, base=None):
    """Each of `moves` is some barcodes, and the one that they're to join."""
    if base is None:
        base = call("GET", "/species?limit=1")["revision"]
    sent = [{"specimens": specimens, "with": anchor} for specimens, anchor in moves]
    return call("POST", "/regroupings", {"base": base, "moves": sent}, status)
