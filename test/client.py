"""What the scripts share: starting the built server, and calling it as whoever logged in last."""
import json
import os
import subprocess
import time
import urllib.error
import urllib.request

BATCH, LARGEST_SPECIES = 1_000, 20_000
token = ""


def start(curator="cora"):
    settings = dict(os.environ, CURATOR_NAME=curator, CURATOR_PASSWORD=f"{curator} password")
    server = subprocess.Popen([os.environ["PROGRAM"]], env=settings, stdout=subprocess.PIPE)
    assert server.stdout.readline(), "the server didn't start"
    return server


def restart(server, curator="cora"):
    server.kill()
    server.wait()
    return start(curator)


def log_in(name="cora"):
    global token
    token = ""
    token = call("POST", "/login", {"name": name, "password": f"{name} password"})["token"]


def call(method, path, body=None, status=200, key=None):
    headers = {"content-type": "application/json"}
    if key:
        headers["idempotency-key"] = key
    if token:
        headers["authorization"] = f"Bearer {token}"
    data = None if body is None else json.dumps(body).encode()
    request = urllib.request.Request(os.environ["URL"] + path, data, headers, method=method)
    began = time.monotonic()
    try:
        reply = urllib.request.urlopen(request, timeout=60)
    except urllib.error.HTTPError as refusal:
        reply = refusal
    text = reply.read()
    if (took := time.monotonic() - began) > 0.1:
        print(f"{took:.2f} s: {method} {path[:40]}", flush=True)
    assert reply.status == status, (method, path, reply.status, text[:300])
    return json.loads(text) if text else None


def file_species(barcodes):
    path = "/species"
    for at in range(0, len(barcodes), BATCH):
        batch = [
            {"barcode": barcode, "details": "d" * 1_000, "label": "L" * 200}
            for barcode in barcodes[at:at + BATCH]
        ]
        species = call("POST", path, {"specimens": batch}, 201)["species"]
        path = f"/species/{species}/specimens"
    return species


def regroup(groups, status, base=None):
    if base is None:
        base = call("GET", "/species?limit=1")["revision"]
    return call("POST", "/regroupings", {"base": base, "groups": groups}, status)


def undo(id, status):
    return call("POST", f"/regroupings/{id}/undo", {}, status)


def move(moves, status, base=None):
    """Each of `moves` is some barcodes, and the one that they're to join."""
    if base is None:
        base = call("GET", "/species?limit=1")["revision"]
    sent = [{"specimens": specimens, "with": anchor} for specimens, anchor in moves]
    return call("POST", "/regroupings", {"base": base, "moves": sent}, status)
