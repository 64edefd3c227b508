"""What largest.py and largest_copy.py share. They're two scripts so that they run side by side."""
import pathlib
import shutil

from support import skip

GIB = 1 << 30
SCENARIOS = pathlib.Path("plans/scenarios")


def skip_without_room(disk_gib, memory_gib):
    lines = pathlib.Path("/proc/meminfo").read_text().splitlines()
    memory = next(int(line.split()[1]) * 1024 for line in lines if line.startswith("MemAvailable"))
    if shutil.disk_usage(".").free < disk_gib * GIB or memory < memory_gib * GIB:
        skip(f"this needs {disk_gib} GiB of disk and {memory_gib} of memory")


def write_layer(name, parent, size):
    """Writes a layer of exactly this size, as the program would, with one unit of lime at its end.

    Long item names keep it quick to read.
    """
    line = '":{"carried":{"quantity":1,"unit_kg":1.000}}'
    ending = f'{line},"lime{line}}}}}\n'
    with (SCENARIOS / f"{name}.json").open("w") as file:
        file.write(f'{{"parent":"{parent}","entries":{{' if parent else '{"entries":{')
        for n in range(1023):
            file.write(f'"{n:04}'.ljust((1 << 20) - len(line) - 1, "x") + f"{line},")
        file.write('"'.ljust(size - file.tell() - len(ending), "x") + ending)
    assert layer_size(name) == size


def layer_size(name):
    return (SCENARIOS / f"{name}.json").stat().st_size


def too_large(name):
    """Returns how a command ends if this layer wouldn't fit."""
    return 3, "", f"sealift: {SCENARIOS}/{name}.json: it's too large\n"
