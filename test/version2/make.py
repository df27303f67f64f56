"""How the state.* files here were made, for ../upgrade.py. The gate doesn't run this.

PROGRAM was a build of commit 29801b5, the last without moves, and test/ was on PYTHONPATH. The
files are those of its data folder, without state.room, which is only reserved space.
"""
from client import log_in, regroup, serving, set_up_grasses

with serving():
    set_up_grasses(["ann", "bob"])
    log_in("ann")
    regroup([{"specimens": ["B1", "B2"]}], 201, base=6)
