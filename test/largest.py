#!/usr/bin/env python3
"""Tries layers at the limit on a file's size. Long item names keep that quick."""
import os
import pathlib
import shutil
import subprocess
import sys

PROGRAM = os.environ["PROGRAM"]
GIB = 1 << 30
BASE = pathlib.Path("plans/scenarios/base.json")


def run(command):
    ran = subprocess.run([PROGRAM, *command.split()], capture_output=True, text=True)
    return ran.returncode, ran.stderr


def write_base(size):
    """Writes a base of exactly this size, as the program would, with one unit of lime at its end."""
    line = '":{"carried":{"quantity":1,"unit_kg":1.000}}'
    ending = f'{line},"lime{line}}}}}\n'
    with BASE.open("w") as file:
        file.write('{"entries":{')
        for n in range(1023):
            file.write(f'"{n:04}'.ljust((1 << 20) - len(line) - 1, "x") + f"{line},")
        file.write('"'.ljust(size - file.tell() - len(ending), "x") + ending)
    assert BASE.stat().st_size == size


def free_memory():
    lines = pathlib.Path("/proc/meminfo").read_text().splitlines()
    return next(int(line.split()[1]) * 1024 for line in lines if line.startswith("MemAvailable"))


if shutil.disk_usage(".").free < 3 * GIB or free_memory() < 10 * GIB:
    pathlib.Path(os.environ["SKIP_FILE"]).write_text("this needs 3 GiB of disk and 10 of memory")
    sys.exit(0)

DONE = (0, "")
TOO_LARGE = (3, f"sealift: {BASE}: it's too large\n")

assert run("init") == DONE
write_base(GIB - 2)

# Each digit adds a byte. The largest layer is saved and read back, and a byte more is refused.
assert run("set base lime 10") == DONE
assert BASE.stat().st_size == GIB - 1
assert run("set base lime 100") == TOO_LARGE
assert BASE.stat().st_size == GIB - 1

# An adoption that would outgrow the limit is refused before it's recorded, so work can go on.
assert run("branch more") == DONE
assert run("set more lime 100") == DONE
assert run("adopt more --brief --dry-run") == TOO_LARGE
assert run("adopt more --brief") == TOO_LARGE
assert not os.path.exists("plans/pending.json")
assert run("set more lime 99") == DONE
