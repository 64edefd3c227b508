#!/usr/bin/env python3
"""Adopts a scenario in a large store, while other processes keep reading and editing it."""
import concurrent.futures
import threading

from support import output

ITEMS, BRANCHES, READERS, EDITS = 20_000, 40, 3, 5


def load(scenario, rows):
    output(f"load {scenario} -", input="item,quantity,unit_kg\n" + "".join(rows))


output("init")
load("base", (f"part {n},{n},1.5\n" for n in range(ITEMS)))
for branch in range(BRANCHES):
    output(f"branch b{branch}")
    rows = (f"part {n},{'removed' if n % 3 == 0 else 7},\n" for n in range(branch, ITEMS, 17))
    load(f"b{branch}", rows)

old_base, new_base, sibling = output("show base"), output("show b0"), output("show b1")
assert old_base.split()[-1] == f"{sum(range(ITEMS)) * 1.5:.3f}"
is_over = threading.Event()


def keep_reading():
    has_seen_new = False
    while not is_over.is_set():
        base = output("show base")
        assert base == new_base or (base == old_base and not has_seen_new)
        has_seen_new = base == new_base
        assert output("show b1") == sibling


def keep_editing():
    for n in range(EDITS):
        output(f"set b2 extra{n} 1 --kg 1")


with concurrent.futures.ThreadPoolExecutor(READERS + 1) as pool:
    others = [pool.submit(keep_reading) for _ in range(READERS)] + [pool.submit(keep_editing)]
    try:
        output("list")  # This gives the others time to start.
        report = output("adopt b0")
        others[-1].result()
    finally:
        is_over.set()
    for other in others:
        other.result()

assert report.count(" unchanged\n") == BRANCHES and report.count(" changed\n") == 1
assert output("show base") == new_base
assert output("show b2").count("extra") == EDITS
