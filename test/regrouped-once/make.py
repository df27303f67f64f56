"""How the state.* files here were made, for ../upgrade.py. The gate doesn't run this.

PROGRAM was a build of commit 99bcf57, the last without undo, and test/ was on PYTHONPATH. The files
are those of its data folder, without state.room, which is only reserved space.
"""
from client import file, log_in, regroup, serving, set_up_grasses

with serving():
    set_up_grasses()
    log_in("cyd")
    regroup([{"specimens": ["C2"]}], 201)
    file("H1 H2")

    # Regrouping 2 is Ann's at revision 9, from an early base. Bob's work replaces its mark.
    log_in("ann")
    regroup([{"specimens": ["B3"]}], 201, base=6)
    log_in("bob")
    regroup([{"specimens": "B1 B2 B3 H1 H2".split()}], 201)
