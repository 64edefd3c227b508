#!/usr/bin/env python3
"""Runs jobs in a store that's shared through a group, in folders that may be sticky.

The simulated disk ignores that bit, so this needs the real one. It runs as root, to give files
away, and starts the program without root's capabilities, so that it's treated like any other user.
"""
import ctypes
import itertools
import os
import pathlib
import shutil
import subprocess
import sys

PROGRAM = os.environ["PROGRAM"]
ME, COLLEAGUE, ADMIN = os.geteuid(), 60001, 60002
PR_CAPBSET_DROP = 24
SETUP = """\
init
set base diesel 900 --kg 180
set base lime 40 --kg 1000
branch late
set late diesel 950
branch lean
remove lean lime
branch leaner --from lean
"""


def drop_capabilities():
    for capability in range(int(pathlib.Path("/proc/sys/kernel/cap_last_cap").read_text()) + 1):
        if ctypes.CDLL(None).prctl(PR_CAPBSET_DROP, capability, 0, 0, 0):
            raise PermissionError()


def run(store, command, is_privileged=False):
    ran = subprocess.run(
        [PROGRAM, "--store", store, *command.split()],
        capture_output=True,
        text=True,
        preexec_fn=None if is_privileged else drop_capabilities,
    )
    return ran.returncode, ran.stdout, ran.stderr


def files(store):
    paths = (path for path in pathlib.Path(store).rglob("*") if path.is_file())
    return {str(path.relative_to(store)): path.read_text() for path in paths}


def fresh_copy(name):
    shutil.rmtree(name, ignore_errors=True)
    return shutil.copytree("start", name)


def shared_store(theirs, mode=0o3775, owner=ADMIN):
    store = fresh_copy("shared")
    for file in pathlib.Path(store, "scenarios").iterdir():
        file.chmod(0o664)
        os.chown(file, COLLEAGUE if file.stem in theirs else ME, os.getegid())
    for folder in [store, f"{store}/scenarios"]:
        os.chown(folder, owner, os.getegid())
        os.chmod(folder, mode)
    return store


try:
    os.mkdir("given")
    os.chown("given", COLLEAGUE, -1)
    subprocess.run(["true"], preexec_fn=drop_capabilities)
except (OSError, subprocess.SubprocessError):
    pathlib.Path(os.environ["SKIP_FILE"]).write_text("this needs root, to give files away")
    sys.exit(0)

for line in SETUP.splitlines():
    assert run("start", line) == (0, "", "")
before = files("start")

for job in ["adopt lean", "delete late"]:
    store = shared_store(theirs=["late"])
    ran = run(store, job)
    assert ran == (3, "", "sealift: shared/scenarios/late.json: access is denied\n"), (job, ran)
    assert files(store) == before, job
    assert run(store, "set lean diesel 1") == (0, "", ""), job

# Whoever owns what, a job is refused whole just when it needs a file that I may not take away.
LAYERS = ["base", "late", "lean", "leaner"]
SHARINGS = [  # the folders' mode and owner, whether I'm privileged, and whether I may take theirs
    (0o3775, ADMIN, False, False),
    (0o3775, COLLEAGUE, False, False),
    (0o3775, ME, False, True),
    (0o3775, ADMIN, True, True),
    (0o2775, ADMIN, False, True),
]
SUBSETS = [subset for size in range(5) for subset in itertools.combinations(LAYERS, size)]


def try_every_sharing(job):
    before = files("start")
    unhindered = run(fresh_copy("twin"), job)
    after = files("twin")
    needed = {pathlib.Path(file).stem for file in before if after.get(file) != before[file]}

    for theirs, (mode, owner, is_privileged, may_take) in itertools.product(SUBSETS, SHARINGS):
        store = shared_store(theirs, mode, owner)
        ran = run(store, job, is_privileged)
        case = (job, theirs, oct(mode), owner, is_privileged, ran)
        if may_take or needed.isdisjoint(theirs):
            assert ran == unhindered and files(store) == after, case
        else:
            assert ran[:2] == (3, "") and ran[2].endswith("access is denied\n"), case
            assert files(store) == before, case


for verb, name in itertools.product(["adopt", "delete"], LAYERS):
    try_every_sharing(f"{verb} {name}")

# This leaves lean behind, so that its update has to shield leaner.
assert run("start", "adopt late")[0] == 0
try_every_sharing("update lean")


def modes(store):
    return {file.name: file.stat().st_mode for file in pathlib.Path(store, "scenarios").iterdir()}


# Whoever may replace a colleague's files finishes their recorded job, whatever those files' modes.
JOBS = {
    "adopt lean --overwrite": '{"adopt":"lean"}',
    "update lean": '{"update":["lean",null]}',
    "delete lean": '{"delete":"lean"}',
}
FINISHERS = [  # the folders' mode and owner, and whether I may replace a colleague's files
    (0o3775, ME, True),
    (0o2775, ME, True),
    (0o2775, ADMIN, True),
    (0o775, ADMIN, True),
    (0o1777, ME, True),
    (0o3775, ADMIN, False),
    (0o2755, ADMIN, False),
]
MY_GROUP, THEIR_GROUP = os.getegid(), 60003

for job, record in JOBS.items():
    assert run(fresh_copy("twin"), job)[0] == 0 and run("twin", "branch next")[0] == 0
    for (mode, owner, may_take), file_mode, group in itertools.product(
        FINISHERS, [0o444, 0o644, 0o664], [MY_GROUP, THEIR_GROUP]
    ):
        store = shared_store(LAYERS, mode, owner)
        pathlib.Path(store, "pending.json").write_text(record)
        pathlib.Path(store, "scenarios/.lean.json.0123456789abcdef.saving~").touch()
        for file in files(store):
            os.chown(f"{store}/{file}", COLLEAGUE, group)
            os.chmod(f"{store}/{file}", file_mode)

        was, had = files(store), modes(store)
        ran = run(store, "branch next")
        case = (job, oct(mode), owner, oct(file_mode), group, ran)
        if may_take:
            assert ran[:2] == (0, "") and files(store) == files("twin"), case

            # The runtime warns of a colleague's writable file in a folder such as /tmp.
            is_suspect = (mode, file_mode, group) == (0o1777, 0o664, MY_GROUP)
            assert "may have planted it" in ran[2] if is_suspect else ran[2] == "", case
        else:
            named = job.removesuffix(" --overwrite")
            assert ran[0] == 3 and f"a job is waiting, `{named}`" in ran[2], case
            assert files(store) == was, case
        assert all(had.get(file, now) == now for file, now in modes(store).items()), case
