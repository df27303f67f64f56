#!/usr/bin/env python3
"""Starts the built server on data that its first version saved. version1/make.py says what's there."""
import shutil
from pathlib import Path

from client import call, log_in, regroup, restart, start


def disputed():
    """Returns the specimens of every disputed species."""
    ids = [species["id"] for species in call("GET", "/species")["species"]]
    shown = [call("GET", f"/species/{id}") for id in ids]
    return sorted(barcode for it in shown if it["disputed"] for barcode in it["specimens"])


def check_disputes():
    """The saved disputes last until both saved rivals are settled, and no later rival extends them."""
    global server
    log_in("ann")
    assert disputed() == ["A2", "A3", "B2", "B3", "C2", "C3"]
    later = regroup([{"specimens": ["B2"]}], 202)["id"]

    log_in("cora")
    call("POST", "/regroupings/2/accept", {"base": call("GET", "/species")["revision"]})
    server = restart(server)
    assert disputed() == ["A2", "A3", "B2", "B3", "C2", "C3"]
    call("POST", "/regroupings/4/reject", {})
    assert disputed() == ["B2", "B3"]
    call("POST", f"/regroupings/{later}/reject", {})
    assert disputed() == []

    log_in("ann")
    regroup([{"specimens": ["C3"]}], 202, base=0)
    assert disputed() == ["C2", "C3"]
    regroup([{"specimens": ["A2", "A3"]}], 201)


saved = Path(__file__).parent / "version1"
shutil.copytree(saved, "data", ignore=shutil.ignore_patterns("*.py"))
server = start()
try:
    check_disputes()
finally:
    server.kill()
