"""How the state.* files here were made, for ../upgrade.py. The gate doesn't run this.

PROGRAM was a build of commit 7f1e1fe, the first version, and test/ was on PYTHONPATH. The files are
those of its data folder, without state.room, which is only reserved space.
"""
from client import register, serving, set_up_grasses

with serving():
    set_up_grasses()
    register("Poa dura Hook. f.", "1900", "A2")
    register("Poa dura Hook.f.", "1900", "B2")
