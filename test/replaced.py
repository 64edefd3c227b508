#!/usr/bin/env python3
"""Replaces the store on a real disk, while a command is waiting for it."""
import fcntl
import itertools
import os
import pathlib
import subprocess
import tempfile
import time

PROGRAM = os.environ["PROGRAM"]
TOP = os.getcwd()
SETUP = """\
y26 init
y26 set base lime 40 --kg 1000
y26 branch lean
y26 set lean lime 30
y27 init
y27 set base tyres 8 --kg 2400
y27 branch lean
"""


def run(line):
    return subprocess.check_output([PROGRAM, "--store", *line.split()], text=True)


def files(store):
    paths = (path for path in pathlib.Path(store).rglob("*") if path.is_file())
    return {str(path.relative_to(store)): path.read_text() for path in paths}


def wait_until_blocked(process):
    """Returns once the process has been seen asleep ten times, as only a lock would keep it."""
    naps = 0
    while naps < 10:
        assert process.poll() is None
        naps += "State:\tS" in pathlib.Path(f"/proc/{process.pid}/status").read_text()
        time.sleep(0.01)


for is_linked, locked in itertools.product([True, False], ["plans", "plans/scenarios"]):
    os.chdir(tempfile.mkdtemp(dir=TOP))
    for line in SETUP.splitlines():
        run(line)
    lean, next_year = run("y26 show lean"), files("y27")
    (os.symlink if is_linked else os.rename)("y26", "plans")

    lock = os.open(locked, os.O_RDONLY)
    fcntl.flock(lock, fcntl.LOCK_EX)
    adoption = subprocess.Popen([PROGRAM, "adopt", "lean"], stdout=subprocess.DEVNULL)
    wait_until_blocked(adoption)
    if is_linked:
        os.symlink("y27", "next")
        os.replace("next", "plans")
    else:
        os.rename("plans", "y26")
        os.rename("y27", "plans")
    os.close(lock)

    case = (is_linked, locked)
    assert adoption.wait(60) == 0, case
    assert files("plans") == next_year, case
    assert run("y26 show base") == lean, case
