#!/usr/bin/env python3
"""Runs jobs in a store that's shared through a group, with all kinds of owners and modes.

The simulated disk ignores the sticky bit, so this needs the real one. It runs as root, to give
files away, and starts the program without root's capabilities, so that it's like any other user.
"""
import ctypes
import itertools
import os
import pathlib
import subprocess

from support import files, fresh_copy, make_store, run, skip

ME, COLLEAGUE, ADMIN = os.geteuid(), 60001, 60002
MY_GROUP, THEIR_GROUP = os.getegid(), 60003
PR_CAPBSET_DROP = 24

LAYERS = ["base", "late", "lean", "leaner"]
SETUP = """\
set base diesel 900 --kg 180
set base lime 40 --kg 1000
branch late
set late diesel 950
branch lean
remove lean lime
branch leaner --from lean
"""


def drop_capabilities():
    for capability in range(int(pathlib.Path("/proc/sys/kernel/cap_last_cap").read_text()) + 1):
        if ctypes.CDLL(None).prctl(PR_CAPBSET_DROP, capability, 0, 0, 0):
            raise PermissionError()


def run_as_planner(command, store, is_privileged=False):
    return run(command, store, preexec_fn=None if is_privileged else drop_capabilities)


def shared_copy(start, theirs, mode=0o3775, owner=ADMIN):
    """Copies a store into folders of this mode and owner, and gives a colleague some layers."""
    store = fresh_copy(start, "shared")
    for file in pathlib.Path(store, "scenarios").iterdir():
        file.chmod(0o664)
        os.chown(file, COLLEAGUE if file.stem in theirs else ME, MY_GROUP)
    for folder in [store, f"{store}/scenarios"]:
        os.chown(folder, owner, MY_GROUP)
        os.chmod(folder, mode)
    return store


def modes(store):
    return {file.name: file.stat().st_mode for file in pathlib.Path(store, "scenarios").iterdir()}


def check_refusal(start, job):
    """In sticky folders, a job that needs a colleague's layer names it, and work goes on."""
    store = shared_copy(start, theirs=["late"])
    ran = run_as_planner(job, store)
    assert ran == (3, "", "sealift: shared/scenarios/late.json: access is denied\n"), (job, ran)
    assert files(store) == files(start), job
    assert run_as_planner("set lean diesel 1", store) == (0, "", ""), job


def check_new_job(start, job):
    """Whoever owns what, a job is refused whole just when it needs a file that I may not take."""
    sharings = [  # the folders' mode and owner, whether I'm privileged, and if I may take theirs
        (0o3775, ADMIN, False, False),
        (0o3775, COLLEAGUE, False, False),
        (0o3775, ME, False, True),
        (0o3775, ADMIN, True, True),
        (0o2775, ADMIN, False, True),
    ]
    subsets = [subset for size in range(5) for subset in itertools.combinations(LAYERS, size)]

    unhindered = run_as_planner(job, fresh_copy(start, "twin"))
    before, after = files(start), files("twin")
    needed = {pathlib.Path(file).stem for file in before if after.get(file) != before[file]}

    for theirs, (mode, owner, is_privileged, may_take) in itertools.product(subsets, sharings):
        store = shared_copy(start, theirs, mode, owner)
        ran = run_as_planner(job, store, is_privileged)
        case = (job, theirs, oct(mode), owner, is_privileged, ran)
        if may_take or needed.isdisjoint(theirs):
            assert ran == unhindered and files(store) == after, case
        else:
            assert ran[:2] == (3, "") and ran[2].endswith("access is denied\n"), case
            assert files(store) == before, case


def check_recorded_job(start, job, record):
    """Whoever may replace a colleague's files finishes their job, whatever those files' modes."""
    finishers = [  # the folders' mode and owner, and whether I may replace a colleague's files
        (0o3775, ME, True),
        (0o2775, ME, True),
        (0o2775, ADMIN, True),
        (0o775, ADMIN, True),
        (0o1777, ME, True),
        (0o3775, ADMIN, False),
        (0o2755, ADMIN, False),
    ]

    twin = fresh_copy(start, "twin")
    for command in [job, "branch next"]:
        assert run_as_planner(command, twin)[0] == 0

    for (mode, owner, may_take), file_mode, group in itertools.product(
        finishers, [0o444, 0o644, 0o664], [MY_GROUP, THEIR_GROUP]
    ):
        store = shared_copy(start, LAYERS, mode, owner)
        pathlib.Path(store, "pending.json").write_text(record)
        pathlib.Path(store, "scenarios/.lean.json.0123456789abcdef.saving~").touch()
        for file in files(store):
            os.chown(f"{store}/{file}", COLLEAGUE, group)
            os.chmod(f"{store}/{file}", file_mode)

        was, had = files(store), modes(store)
        ran = run_as_planner("branch next", store)
        case = (job, oct(mode), owner, oct(file_mode), group, ran)
        if may_take:
            assert ran[:2] == (0, "") and files(store) == files(twin), case

            # The runtime warns of a colleague's writable file in a folder such as /tmp.
            is_suspect = (mode, file_mode, group) == (0o1777, 0o664, MY_GROUP)
            assert "may have planted it" in ran[2] if is_suspect else ran[2] == "", case
        else:
            named = job.removesuffix(" --overwrite")
            assert ran[0] == 3 and f"a job is waiting, `{named}`" in ran[2], case
            assert files(store) == was, case
        assert all(had.get(file, now) == now for file, now in modes(store).items()), case


try:
    os.mkdir("given")
    os.chown("given", COLLEAGUE, -1)
    subprocess.run(["true"], preexec_fn=drop_capabilities)
except (OSError, subprocess.SubprocessError):
    skip("this needs root, to give files away")

# The checks only ever change copies of these two stores. In the second, lean is behind, so that its
# update has to shield leaner.
plain = make_store("plain", SETUP, preexec_fn=drop_capabilities)
behind = make_store("behind", SETUP + "adopt late\n", preexec_fn=drop_capabilities)

check_refusal(plain, "adopt lean")
check_refusal(plain, "delete late")

for verb, name in itertools.product(["adopt", "delete"], LAYERS):
    check_new_job(plain, f"{verb} {name}")
check_new_job(behind, "update lean")

check_recorded_job(behind, "adopt lean --overwrite", '{"adopt":"lean"}')
check_recorded_job(behind, "update lean", '{"update":["lean",null]}')
check_recorded_job(behind, "delete lean", '{"delete":"lean"}')
