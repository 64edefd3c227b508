#!/usr/bin/env python3
"""Replaces the store on a real disk, while a command is waiting for it."""
import fcntl
import itertools
import os
import pathlib
import subprocess
import tempfile
import time

from support import arguments, files, make_store, output

TOP = os.getcwd()
THIS_YEAR = """\
set base lime 40 --kg 1000
branch lean
set lean lime 30
"""
NEXT_YEAR = """\
set base tyres 8 --kg 2400
branch lean
"""


def wait_until_blocked(process):
    """Returns once the process has been seen asleep ten times, as only a lock would keep it."""
    naps = 0
    while naps < 10:
        assert process.poll() is None
        naps += "State:\tS" in pathlib.Path(f"/proc/{process.pid}/status").read_text()
        time.sleep(0.01)


for is_linked, locked in itertools.product([True, False], ["plans", "plans/scenarios"]):
    os.chdir(tempfile.mkdtemp(dir=TOP))
    make_store("y26", THIS_YEAR)
    make_store("y27", NEXT_YEAR)
    lean, next_year = output("show lean", "y26"), files("y27")
    (os.symlink if is_linked else os.rename)("y26", "plans")

    lock = os.open(locked, os.O_RDONLY)
    fcntl.flock(lock, fcntl.LOCK_EX)
    adoption = subprocess.Popen(arguments("adopt lean"), stdout=subprocess.DEVNULL)
    wait_until_blocked(adoption)
    if is_linked:
        os.symlink("y27", "next")
        os.replace("next", "plans")
    else:
        os.rename("plans", "y26")
        os.rename("y27", "plans")
    os.close(lock)

    case = (is_linked, locked)
    assert adoption.wait(60) == 0, case
    assert files("plans") == next_year, case
    assert output("show base", "y26") == lean, case
