"""How the state.* files here were made, for ../upgrade.py. The gate doesn't run this.

PROGRAM was a build of commit c4c58ea, and test/ was on PYTHONPATH. The files are those of its data
folder, without state.room, which is only reserved space.
"""
from client import add_botanist, call, file, log_in, register, regroup, restart, serving

with serving():
    restart("cleo")
    log_in("cora")
    add_botanist("ann")

    # Regroupings 2, 4 and 6 are rivals over {A2, A3}, {B2, B3} and {C2, C3}. The last is rejected.
    log_in("ann")
    for letter in "ABC":
        file(f"{letter}1 {letter}2 {letter}3")
        regroup([{"specimens": [f"{letter}2", f"{letter}3"]}], 201)
        regroup([{"specimens": [f"{letter}3"]}], 202, base=0)
    log_in("cora")
    call("POST", "/regroupings/6/reject", {})

    # Two pairs of names that differ only in a space. K2 has gone by the first, and so has L2 by
    # the second.
    for letter, name, published in [
        ("K", "Poa alba Hook. f.", "1850"),
        ("L", "Poa alba Hook.f.", "1840"),
        ("M", "Mentha ×piperita", "1753"),
        ("N", "Mentha × piperita", "1753"),
    ]:
        file(f"{letter}1 {letter}2")
        register(name, published, f"{letter}1")
    regroup([{"specimens": ["K2"]}, {"specimens": ["L2"]}], 201)
