#!/usr/bin/env python3
# Checks that building a layout and a machine takes no more memory than README.md says to allow. The
# figures are read from README.md, since that's what a kernel's heap is sized by.

import random
import re
import subprocess
import sys
import tempfile

from cost import cost_by_case

README = " ".join(open("README.md").read().split())

UNITS = {"KB": 1000, "bytes": 1}
ROOMS = [0, 1, 1000, 100_000]


# Returns, in bytes, the figures that README.md has at each # of these words.
def figures(words):
    pattern = re.escape(words).replace(r"\#", r"([\d,]+) (KB|bytes)")
    found = re.search(pattern, README) or sys.exit(f"README.md no longer says: {words}")
    numbers, units = found.groups()[::2], found.groups()[1::2]
    return [int(n.replace(",", "")) * UNITS[unit] for n, unit in zip(numbers, units)]


# A layout is given as its row of README.md's table, and its input to heap.c.
def row_for(highest_core, caches, groups):
    if highest_core < 16:
        return "Cores numbered below 16"
    return "Up to 16 caches and 16 memory groups" if max(caches, groups) <= 16 else "Any other"


def regular(groups, caches, cores, siblings):
    row = row_for(groups * caches * cores * siblings - 1, groups * caches, groups)
    return row, f"r {groups} {caches} {cores} {siblings}"


def every_regular():
    return [
        regular(groups, caches, cores, siblings)
        for groups in range(1, 257)
        for caches in range(1, 256 // groups + 1)
        for cores in range(1, 256 // (groups * caches) + 1)
        for siblings in range(1, 256 // (groups * caches * cores) + 1)
    ]


# The cores may have gaps, and caches may span memory groups.
def irregular(rng):
    end = rng.choice([16, 17, 64, 65, 256])
    cores = rng.sample(range(end), rng.choice([end, rng.randint(1, end)]))
    cache_count, group_count, sibling_count = (rng.choice([1, 2, 16, 17, 256]) for _ in range(3))
    siblings, caches, groups = {}, {}, {}
    for core in cores:
        cache, group = rng.randrange(cache_count), rng.randrange(group_count)
        physical = (cache, group, rng.randrange(sibling_count))
        for sets, label in [(siblings, physical), (caches, cache), (groups, group)]:
            sets[label] = sets.get(label, 0) | 1 << core

    words = ["n"]
    for sets in [siblings, caches, groups]:
        words.append(len(sets))
        words += [(bits >> low) % 2**64 for bits in sets.values() for low in [0, 64, 128, 192]]

    return row_for(max(cores), len(caches), len(groups)), " ".join(map(str, words))


# Returns what heap.c prints for each of these lines.
def measure(lines, flags):
    with tempfile.TemporaryDirectory() as out:
        library = "test_programs/heap.stet"
        subprocess.check_call(["stet", "build", library, "--lib", "c", *flags, "-o", out])
        sources = ["test_programs/heap.c", f"{out}/heap_rt.c", f"{out}/libheap.a"]
        subprocess.check_call(["cc", "-iquote", out, *sources, "-pthread", "-o", f"{out}/heap"])
        printed = subprocess.check_output(f"{out}/heap", input="\n".join(lines), text=True)

    return [[int(word) for word in line.split()] for line in printed.splitlines()]


# Tests lay out their values in a way of their own, which `stet eval` shares.
def heap_in_a_test(room):
    line = f"_ = Machine.new(Layout.regular(4, 4, 8, 2), {room})"
    [heap] = cost_by_case("peak_bytes", line).values()
    return heap


# The most that was taken, of each allowance that was exceeded.
problems = {}


def check(what, taken, allowed):
    if taken > allowed:
        problems[what, allowed] = max(taken, problems.get((what, allowed), 0))


def check_rooms(build, heaps):
    for_route = for_optimized_route if build == "optimized" else for_other_route
    for room, heap in zip(ROOMS, heaps, strict=True):
        check(f"{build}, room for {room}", heap - heaps[0], for_room + for_route * room)


[for_value] = figures("Up to # of that is in the value itself")
for_room, for_optimized_route = figures("Room for routes takes another #, and # for each")
[for_other_route] = figures("In a development build or a test, allow # for each")

rng = random.Random(1)
layouts = every_regular() + [irregular(rng) for _ in range(2000)]
for_row = {row: figures(f"| {row} | # | # |") for row in {row for row, _ in layouts}}

for build, flags in [("optimized", []), ("development", ["--dev"])]:
    lines = [f"{room} r 4 4 8 2" for room in ROOMS] + [f"0 {layout}" for _, layout in layouts]
    measured = measure(lines, flags)
    check_rooms(build, [asked_for for _, _, asked_for in measured[:len(ROOMS)]])
    check_rooms(build, [held for _, held, _ in measured[:len(ROOMS)]])
    for (row, _), (value, held, asked_for) in zip(layouts, measured[len(ROOMS):], strict=True):
        check(f"{build}, the value itself", value, for_value)
        check(f"{build}, {row}", value + held, for_row[row][0])
        check(f"{build}, {row}, with nothing reused", value + asked_for, for_row[row][1])

check_rooms("test", [heap_in_a_test(room) for room in ROOMS])

if problems:
    sys.exit("\n".join(
        f"{what}: {taken} bytes, and README.md allows {allowed}"
        for (what, allowed), taken in problems.items()
    ))
