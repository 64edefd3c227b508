"""What the scripts here share. Each one starts in an empty folder, with the program in $PROGRAM."""
import os
import pathlib
import shutil
import subprocess
import sys

PROGRAM = os.environ["PROGRAM"]


def arguments(command, store=None):
    return [PROGRAM, *(["--store", store] if store else []), *command.split()]


def run(command, store=None, **options):
    """Returns a command's exit code, output and messages. The options are subprocess.run's."""
    ran = subprocess.run(
        arguments(command, store), capture_output=True, text=True, timeout=120, **options
    )
    return ran.returncode, ran.stdout, ran.stderr


def output(command, store=None, **options):
    """Runs a command that has to succeed, and returns what it prints."""
    code, printed, messages = run(command, store, **options)
    assert (code, messages) == (0, ""), (command, store, code, messages)
    return printed


def make_store(store, commands, **options):
    """Makes a store by `init`, and then a command for each line."""
    for command in ["init", *commands.splitlines()]:
        printed = output(command, store, **options)
        assert printed == "" or command.startswith("adopt"), (command, printed)
    return store


def fresh_copy(source, name):
    shutil.rmtree(name, ignore_errors=True)
    return shutil.copytree(source, name)


def files(store):
    """Returns the contents of every file in a store, by its path there."""
    paths = (path for path in pathlib.Path(store).rglob("*") if path.is_file())
    return {str(path.relative_to(store)): path.read_text() for path in paths}


def skip(reason):
    """Ends a script that can't run on this machine."""
    pathlib.Path(os.environ["SKIP_FILE"]).write_text(reason)
    sys.exit(0)
