#!/usr/bin/env python3
"""Tries a copy at the limit on a file's size, which it can pass though each of its layers fits."""
import os

from large_layers import GIB, SCENARIOS, layer_size, skip_without_room, too_large, write_layer
from support import output, run

# This runs beside largest.py, so there has to be room for both.
skip_without_room(disk_gib=6, memory_gib=16)
for command in ["init", "branch wide", "branch wider --from wide", "set wider lime 10 --kg 1"]:
    output(command)
write_layer("wide", "base", GIB - 1)

# Wider's lime has one more digit, and that byte is too many.
assert run("copy wider twin") == too_large("twin")
assert sorted(os.listdir(SCENARIOS)) == ["base.json", "wide.json", "wider.json"]
output("copy wide twin")
assert layer_size("twin") == GIB - 1
