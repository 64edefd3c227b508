#!/usr/bin/env python3
"""Kills the built program with SIGKILL before each system call that changes the disk.

After each kill it resolves the layer files by itself, ignoring pending.json, so the steps have to
be right as they stand. Then it checks what the program's readers and its next writer make of them.
"""
import collections
import json
import os
import pathlib
import shutil
import signal
import subprocess

from support import arguments, fresh_copy, make_store, output, skip

SETUP = """\
set base diesel 900 --kg 180
set base lime 40 --kg 1000
set base salt 5 --kg 25
branch mid
set mid lime 30
branch lean --from mid
set lean diesel 700
remove lean lime
set lean tyres 8 --kg 2400.5
branch late --from mid
set late diesel 700
branch plain --from mid
branch leaner --from lean
set leaner diesel 900
branch side
branch salty
set salty salt 6
set salty lime 35
set late salt 7
set plain lime 40
adopt salty
reset side salt
reset side lime
"""


def layers(store):
    files = pathlib.Path(store, "scenarios").glob("*.json")
    return {file.stem: json.loads(file.read_text()) for file in files}


def figures(store):
    saved = layers(store)

    def resolve(name):
        layer = saved[name]
        inherited = resolve(layer["parent"]) if "parent" in layer else {}
        entries = dict(inherited)
        for item, entry in layer["entries"].items():
            kind = next((kind for kind in ["held", "contested"] if kind in entry), None)
            entries[item] = entry[kind] if kind else entry
        return {item: entry for item, entry in entries.items() if entry != "removed"}

    return {name: resolve(name) for name in saved}


def without(mapping, gone):
    return {key: value for key, value in mapping.items() if key != gone}


def observe(store):
    """Returns what readers see, and what each kind of later change prints and leaves."""
    seen = [output("list", store), output("adopt side --overwrite --dry-run", store)]
    for command in ["set base diesel 1", "adopt side --overwrite", "delete plain"]:
        later = fresh_copy(store, "later")
        seen += [output(command, later), layers(later)]
        assert not os.path.exists(f"{later}/pending.json")
        assert all(name.endswith(".json") for name in os.listdir(f"{later}/scenarios"))
    return seen


def kill_everywhere(command, expected_after):
    done = fresh_copy("start", "done")
    output(command, done)
    assert figures(done) == expected_after
    outcomes = [observe(fresh_copy("start", "untouched")), observe(done)]

    seen = collections.Counter()
    for calls in ["pwrite64", "fsync", "?renameat,?renameat2", "unlinkat"]:
        for count in range(1, 1000):
            store = fresh_copy("start", "killed")
            strace = ["strace", "-f", "-o", "/dev/null", "-e", f"inject={calls}:signal=KILL:when={count}"]
            ran = subprocess.run([*strace, *arguments(command, store)], stdout=subprocess.DEVNULL)
            if ran.returncode == 0:
                break
            where = f"{command}, killed at {calls} {count}"
            assert ran.returncode == -signal.SIGKILL, where
            assert figures(store) in (before, expected_after), where
            outcome = observe(store)
            assert outcome in outcomes, where
            seen[outcomes.index(outcome)] += 1

    assert seen[0] and seen[1], f"{command}: the kills didn't reach both sides of it"


if not shutil.which("strace") or subprocess.run(["strace", "-o", "/dev/null", "true"]).returncode:
    skip("this needs strace, and leave to use it")

make_store("start", SETUP)
before = figures("start")
assert "held" in layers("start")["mid"]["entries"]["salt"]
assert "contested" in layers("start")["mid"]["entries"]["lime"]

kill_everywhere("adopt lean", {**before, "mid": before["lean"]})
kill_everywhere("adopt mid --overwrite", {**before, "base": before["mid"]})
with_own_lime = {**before["base"], "lime": before["mid"]["lime"]}
kill_everywhere("update mid --keep own", {**before, "mid": with_own_lime})
kill_everywhere("update mid --keep parent", {**before, "mid": before["base"]})
kill_everywhere("delete mid", without(before, "mid"))
kill_everywhere("copy leaner trial", {**before, "trial": before["leaner"]})
kill_everywhere("remove side salt", {**before, "side": without(before["side"], "salt")})
