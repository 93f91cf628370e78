#!/usr/bin/env python3
# Checks that balancing in steps does about as much work in all as one call without a limit, as
# `stet eval --cost` counts it. The count is the same on every run, however busy the host is.

import json
import subprocess
import sys


# Returns the work of building a machine with all its routes on core 0, and then doing this.
def work(routes, then):
    line = "; ".join([
        f"var machine = Machine.new(Layout.regular(4, 4, 8, 2), {routes})",
        "machine.take_offline(CoreSet.range(1, 255))",
        f"for number in 0..{routes} {{ _ = machine.add_route(number) }}",
        "machine.bring_online(CoreSet.all())",
        then,
    ])
    command = ["stet", "eval", "coresets.stet", "--cost", "--json", line]
    [report] = json.loads(subprocess.check_output(command))["lines"]
    [run] = report["cases"]
    assert run["ending"] == "finished", report
    return run["work"]


setup = work(300, "_ = machine.online")
at_once = work(300, "_ = machine.balance_routes()") - setup
in_steps = work(300, "while machine.balance_routes(1) == 1 {}") - setup
if in_steps > 1.1 * at_once:
    sys.exit(f"steps do {in_steps} units of work, and one call does {at_once}")
