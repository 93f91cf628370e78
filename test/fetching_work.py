#!/usr/bin/env python3
# Checks that fetching every change goes through the room for routes once at most, by its work as
# `stet eval --cost` counts it. Twice the routes then take twice the work. If each fetch started
# again from the lowest number, they'd take four times as much.

import sys

from cost import cost_by_case


# Returns the work of filling the room, moving every other route, and then doing this.
def work(room, then):
    [total] = cost_by_case(
        "work",
        f"var machine = Machine.new(Layout.regular(1, 1, 2, 1), {room})",
        f"for number in 0..{room} {{ _ = machine.add_route(number) }}",
        "machine.take_offline(CoreSet.only(1))",
        then,
    ).values()
    return total


def fetching_work(room):
    fetch_all = "while machine.fetch_route_change() is not none {}"
    return work(room, fetch_all) - work(room, "_ = machine.online")


smaller, larger = fetching_work(1000), fetching_work(2000)
if not 1.9 <= larger / smaller <= 2.1:
    sys.exit(f"fetching takes {smaller} in a room of 1,000, and {larger} in a room of 2,000")
