#!/usr/bin/env python3
# Checks that building a layout and a machine takes no more memory than README.md says to allow. The
# figures are read from README.md, since that's what a kernel's heap is sized by.

import re
import subprocess
import sys
import tempfile

README = " ".join(open("README.md").read().split())

USUAL = "Up to 16 caches and 16 memory groups"


# Returns, in bytes, the figures that README.md has at each # of these words.
def figures(words):
    pattern = re.escape(words).replace(r"\#", r"([\d.]+) (KB|bytes)")
    found = re.search(pattern, README) or sys.exit(f"README.md no longer says: {words}")
    numbers, units = found.groups()[::2], found.groups()[1::2]
    return [round(float(n) * (1000 if unit == "KB" else 1)) for n, unit in zip(numbers, units)]


# Returns what bench/heap.c prints for each of these lines.
def measure(lines):
    with tempfile.TemporaryDirectory() as out:
        subprocess.check_call(["stet", "build", "bench/heap.stet", "--lib", "c", "-o", out])
        sources = ["bench/heap.c", f"{out}/heap_rt.c", f"{out}/libheap.a"]
        subprocess.check_call(["cc", "-iquote", out, *sources, "-pthread", "-o", f"{out}/heap"])
        printed = subprocess.check_output(f"{out}/heap", input="\n".join(lines), text=True)

    return [[int(word) for word in line.split()] for line in printed.splitlines()]


[for_machine] = figures(f"| {USUAL} | # |")
for_room, for_route = figures("Room for routes takes another #, and # for each")

problems = []
rooms = [0, 1000, 100_000]
for room, (value, heap) in zip(rooms, measure(f"{room} 4 4 8 2" for room in rooms), strict=True):
    limit = for_machine + (for_room + for_route * room if room else 0)
    if value + heap > limit:
        problems.append(f"with room for {room}, it takes {value + heap} bytes, and not {limit}")

if problems:
    sys.exit("\n".join(problems))
