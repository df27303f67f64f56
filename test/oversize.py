#!/usr/bin/env python3
"""A specimen that was filed since can take groups past the limit on a species' size."""
from client import LARGEST_SPECIES, call, file, file_bulky, log_in, regroup, serving, set_up_grasses, undo

with serving():
    set_up_grasses()
    full = file_bulky([f"X{n}" for n in range(LARGEST_SPECIES)])
    log_in("ann")
    made = regroup([{"specimens": ["X0"]}], 201)["revision"]
    file("Y1", beside="X0")
    log_in("bob")
    bobs = regroup([{"specimens": ["X0", "Y1"]}], 201)["outcome"][0]["id"]

    # Each of these would be a rival, with Y1 as its specimen too many.
    log_in("ann")
    assert undo(1, 409)["error"] == "too_large"
    assert regroup([{"species": [full]}], 409, made)["error"] == "too_large"
    assert len(call("GET", "/regroupings")["regroupings"]) == 2
    assert not call("GET", f"/species/{bobs}")["disputed"]

    # The next revision has seen Y1 filed, so that stays behind.
    path = f"/regroupings/{regroup([{'species': [full]}], 202, made + 1)['id']}"
    assert [len(it["specimens"]) for it in call("GET", f"{path}/preview")["species"]] == [LARGEST_SPECIES, 1]

    # A rival that becomes too large later goes on waiting.
    file("Y2", beside="X1")
    assert call("GET", f"{path}/preview", status=409)["error"] == "too_large"
    assert call("GET", path)["status"] == "rival" and call("GET", f"/species/{bobs}")["disputed"]
