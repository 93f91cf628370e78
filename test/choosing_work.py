#!/usr/bin/env python3
# Checks that choosing never goes through the cores one by one. Such a loop would give the same
# answers, so this limits the work that each call does, as `stet eval --cost` counts it.

import itertools
import sys

from cost import cost_by_case

REPEATS = 20

# Between them, these take each way of choosing a core, and both ways of counting interrupts. Each
# has the most work that each kind of call may do there. A pass of any loop counts as 8 or more, and
# each limit leaves too little room for a loop over that machine's cores.
LAYOUTS = {
    # It fits in lanes.
    "Layout.regular(2, 2, 2, 2)": dict(
        nearest=150, favored=230, interrupt=680, remap=280, place=700, hotplug=810, balance=590
    ),
    # It fits in one word.
    "Layout.regular(2, 2, 8, 2)": dict(
        nearest=150, favored=230, interrupt=680, remap=280, place=700, hotplug=810, balance=590
    ),
    # Every memory group can be folded.
    "Layout.regular(4, 4, 8, 2)": dict(
        nearest=64, favored=150, interrupt=1400, remap=280, place=1850, hotplug=2200, balance=1750
    ),
    # Only the caches can.
    "Layout.regular(2, 4, 16, 2)": dict(
        nearest=160, favored=240, interrupt=1500, remap=400, place=1850, hotplug=2200, balance=1750
    ),
    # Not even the siblings can.
    "Layout.regular(1, 1, 2, 128)": dict(
        nearest=160, favored=240, interrupt=1700, remap=400, place=1850, hotplug=2200, balance=1750
    ),
    # One cache spans two memory groups.
    "Layout.new([], [all], [low, high])": dict(
        nearest=160, favored=240, interrupt=1700, remap=400, place=1850, hotplug=2200, balance=1750
    ),
}

# These limits are the same on every layout.
COMMON_LIMITS = dict(scan=32, hotplug_without_routes=250, balance_without_routes=100)

# The first and last cores, and one that a small machine doesn't have.
SOURCES = ["0", "last", "255"]

# A loop that stops at a match is slow on a sparse set, and one over the members on a dense set.
SETS = [
    "CoreSet.empty()",
    "CoreSet.only(last / 2)",
    "CoreSet.only(last)",
    "CoreSet.range(1, last - 1)",
    "CoreSet.range(last / 2 + 1, last)",
    "CoreSet.all()",
]

# Each call has the name of its limit.
CALLS = {
    "_ = set.first()": "scan",
    "_ = set.first_around(from)": "scan",
    "_ = machine.nearest(from, set)": "nearest",
    "_ = machine.nearest_idle(from, CoreSet.all(), set)": "nearest",
    "_ = machine.nearest_idle(from, set, CoreSet.all())": "nearest",
    "_ = machine.nearest_idle(from, all, set, favored: all)": "favored",
    "_ = machine.nearest_idle(from, all, CoreSet.only(from).complement(), favored: set)": "favored",
    "_ = machine.nearest_idle(from, set, all, favored: set.complement())": "favored",
    "if machine.assign_interrupt(set) is some(core) { machine.release_interrupt(core) }":
        "interrupt",
    # These lose one core at most, however many they keep.
    "_ = machine.remap(CoreSet.only(from), set)": "remap",
    "_ = machine.remap(set, CoreSet.only(last / 2).complement())": "remap",
    # This loses a whole cache, which is replaced a word at a time.
    "lost = machine.layout.cache_of(from); _ = machine.remap(lost, lost.complement())": "remap",
}

# These run on a machine with room for one route, so each makes one choice at most. A route needs
# one of the machine's cores, so its allowed set has some added.
ADD = "_ = machine.add_route(0, set.union(CoreSet.only(0)))"
OWN = "own = CoreSet.only(machine.route(0)?.place else 0)"

ROUTE_CALLS = {
    f"machine.remove_route(0); {ADD}": "place",
    f"{OWN}; machine.change_route(0, set.union(CoreSet.range(0, 1)).without(own))": "place",
    f"{OWN}; machine.take_offline(own); machine.bring_online(own)": "hotplug",
    "machine.take_offline(all); machine.bring_online(machine.layout.cores)": "hotplug",
    "_ = machine.balance_routes()": "balance",
}

# These run on a machine with room for 1,000 routes and none in use, and mustn't go through it.
EMPTY_ROOM_CALLS = {
    "machine.take_offline(set); machine.bring_online(machine.layout.cores)":
        "hotplug_without_routes",
    "_ = machine.balance_routes(); _ = machine.fetch_route_change()": "balance_without_routes",
}


# Returns the work of one call, for each layout, source and set. Each case also runs with no calls,
# so that building its machine isn't counted.
def work_by_case(call, room=0, setup=()):
    work = cost_by_case(
        "work",
        "(all, low, high) = (CoreSet.all(), CoreSet.range(0, 127), CoreSet.range(128, 255))",
        f"var machine = Machine.new(each({', '.join(LAYOUTS)}), {room})",
        "last = machine.online.count() - 1",
        "_ = machine.assign_interrupt()",
        f"from = each({', '.join(SOURCES)})",
        f"set = each({', '.join(SETS)})",
        *setup,
        f"for _ in 0..each(0, {REPEATS}) {{ {call} }}",
    )

    return {
        case: (work[(*case, str(REPEATS))] - work[(*case, "0")]) // REPEATS
        for case in itertools.product(LAYOUTS, SOURCES, SETS)
    }


problems = []
if min(work_by_case("for core in 0..16 { _ = set.word0 >> core }").values()) < 16 * 8:
    problems.append("a loop counts as less work than it did, so the limits have to be set again")


def check(calls, room=0, setup=()):
    for call, kind in calls.items():
        for (layout, source, cores), work in work_by_case(call, room, setup).items():
            limit = (COMMON_LIMITS | LAYOUTS[layout])[kind]
            if work > limit:
                problems.append(f"{call}: {work} is over {limit} on {layout}, {source}, {cores}")


check(CALLS)
check(ROUTE_CALLS, 1, [ADD])
check(EMPTY_ROOM_CALLS, 1000)

if problems:
    sys.exit("\n".join(problems))
