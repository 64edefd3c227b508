#!/usr/bin/env python3
"""Tries a copy at the limit on a file's size, which it can pass though each of its layers fits."""
import os
import pathlib
import shutil
import subprocess
import sys

PROGRAM = os.environ["PROGRAM"]
GIB = 1 << 30
SCENARIOS = pathlib.Path("plans/scenarios")


def run(command):
    ran = subprocess.run([PROGRAM, *command.split()], capture_output=True, text=True)
    return ran.returncode, ran.stderr


def write_wide(size):
    """Writes a layer on base of exactly this size, as the program would, with one unit of lime."""
    line = '":{"carried":{"quantity":1,"unit_kg":1.000}}'
    ending = f'{line},"lime{line}}}}}\n'
    with (SCENARIOS / "wide.json").open("w") as file:
        file.write('{"parent":"base","entries":{')
        for n in range(1023):
            file.write(f'"{n:04}'.ljust((1 << 20) - len(line) - 1, "x") + f"{line},")
        file.write('"'.ljust(size - file.tell() - len(ending), "x") + ending)


def free_memory():
    lines = pathlib.Path("/proc/meminfo").read_text().splitlines()
    return next(int(line.split()[1]) * 1024 for line in lines if line.startswith("MemAvailable"))


# This runs beside largest.py, so there has to be room for both.
if shutil.disk_usage(".").free < 6 * GIB or free_memory() < 16 * GIB:
    pathlib.Path(os.environ["SKIP_FILE"]).write_text("this needs 6 GiB of disk and 16 of memory")
    sys.exit(0)

for command in ["init", "branch wide", "branch wider --from wide", "set wider lime 10 --kg 1"]:
    assert run(command) == (0, "")
write_wide(GIB - 1)

# Wider's lime has one more digit, and that byte is too many.
assert run("copy wider twin") == (3, "sealift: plans/scenarios/twin.json: it's too large\n")
assert sorted(os.listdir(SCENARIOS)) == ["base.json", "wide.json", "wider.json"]
assert run("copy wide twin") == (0, "")
assert (SCENARIOS / "twin.json").stat().st_size == GIB - 1
