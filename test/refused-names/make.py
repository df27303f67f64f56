"""How the state.* files here were made, for ../upgrade.py. The gate doesn't run this.

PROGRAM was a build of commit 7f1e1fe, the first version, and test/ was on PYTHONPATH. The files are
those of its data folder, without state.room, which is only reserved space.
"""
from client import file, register, serving, set_up_grasses

with serving():
    set_up_grasses()
    file("K1", "Quercus robur")
    file("K2")
    register("Quercus ro\u00adbur", "1753", "K1")
    register("Poa alba;..", "1900", "K2")
