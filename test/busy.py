#!/usr/bin/env python3
"""Adopts a scenario in a large store, while other processes keep reading and editing it."""
import concurrent.futures
import os
import subprocess
import threading

PROGRAM = os.environ["PROGRAM"]
ITEMS, BRANCHES, READERS, EDITS = 20_000, 40, 3, 5


def run(command, rows=None):
    sheet = None if rows is None else "item,quantity,unit_kg\n" + "".join(rows)
    return subprocess.check_output([PROGRAM, *command.split()], input=sheet, text=True, timeout=120)


run("init")
run("load base -", (f"part {n},{n},1.5\n" for n in range(ITEMS)))
for branch in range(BRANCHES):
    run(f"branch b{branch}")
    rows = (f"part {n},{'removed' if n % 3 == 0 else 7},\n" for n in range(branch, ITEMS, 17))
    run(f"load b{branch} -", rows)

old_base, new_base, sibling = run("show base"), run("show b0"), run("show b1")
assert old_base.split()[-1] == f"{sum(range(ITEMS)) * 1.5:.3f}"
is_over = threading.Event()


def keep_reading():
    has_seen_new = False
    while not is_over.is_set():
        base = run("show base")
        assert base == new_base or (base == old_base and not has_seen_new)
        has_seen_new = base == new_base
        assert run("show b1") == sibling


def keep_editing():
    for n in range(EDITS):
        run(f"set b2 extra{n} 1 --kg 1")


with concurrent.futures.ThreadPoolExecutor(READERS + 1) as pool:
    others = [pool.submit(keep_reading) for _ in range(READERS)] + [pool.submit(keep_editing)]
    try:
        run("list")  # This gives the others time to start.
        report = run("adopt b0")
        others[-1].result()
    finally:
        is_over.set()
    for other in others:
        other.result()

assert report.count(" unchanged\n") == BRANCHES and report.count(" changed\n") == 1
assert run("show base") == new_base
assert run("show b2").count("extra") == EDITS
