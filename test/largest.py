#!/usr/bin/env python3
"""Tries edits and an adoption at the limit on a file's size."""
import os

from large_layers import GIB, layer_size, skip_without_room, too_large, write_layer
from support import output, run

skip_without_room(disk_gib=3, memory_gib=10)
output("init")
write_layer("base", None, GIB - 2)

# Each digit adds a byte. The largest layer is saved and read back, and a byte more is refused.
output("set base lime 10")
assert layer_size("base") == GIB - 1
assert run("set base lime 100") == too_large("base")
assert layer_size("base") == GIB - 1

# An adoption that would outgrow the limit is refused before it's recorded, so work can go on.
output("branch more")
output("set more lime 100")
assert run("adopt more --brief --dry-run") == too_large("base")
assert run("adopt more --brief") == too_large("base")
assert not os.path.exists("plans/pending.json")
output("set more lime 99")
