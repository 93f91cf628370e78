#!/usr/bin/env python3
# Checks that balancing in steps does about as much work in all as one call without a limit, as
# `stet eval --cost` counts it.

import itertools
import sys

from cost import cost_by_case

ROUTES = 300

# These take both ways of counting interrupts.
LAYOUTS = ["Layout.regular(2, 2, 2, 2)", "Layout.regular(4, 4, 8, 2)"]

# How far apart the routes' numbers are.
GAPS = ["1", "20"]

# Every route starts on core 0.
SETS = [
    "CoreSet.all()",
    "CoreSet.range(0, number % 16)",                         # These take several passes.
    f"CoreSet.range(0, 255 * Int(number >= {ROUTES // 2}))",  # Only the higher half can move.
    f"CoreSet.range(0, 255 * Int(number < {ROUTES // 2}))",   # Only the lower half can.
]

LIMITS = [1, 2, 7]


# Returns the work of building each machine and then doing this.
def work_by_case(allowed, then):
    return cost_by_case(
        "work",
        f"layout = each({', '.join(LAYOUTS)})",
        f"gap = each({', '.join(GAPS)})",
        f"var machine = Machine.new(layout, gap * {ROUTES})",
        "machine.take_offline(CoreSet.range(1, 255))",
        f"for number in 0..{ROUTES} {{ _ = machine.add_route(gap * number, {allowed}) }}",
        "machine.bring_online(machine.layout.cores)",
        then,
    )


problems = []
for allowed in SETS:
    setup = work_by_case(allowed, "_ = machine.online")
    at_once = work_by_case(allowed, "_ = machine.balance_routes()")
    for limit in LIMITS:
        steps = work_by_case(allowed, f"while machine.balance_routes({limit}) == {limit} {{}}")
        for case in itertools.product(LAYOUTS, GAPS):
            ratio = (steps[case] - setup[case]) / (at_once[case] - setup[case])
            if ratio > 1.1:
                problems.append(f"steps of {limit} do {ratio:.1f} times as much: {case}, {allowed}")

if problems:
    sys.exit("\n".join(problems))
