#!/usr/bin/env python3
"""Asks for statements from a long history, in which each week's best choice depends on the next's.

Four city-wide groups renew on different weekdays, for WEEKS weeks. Each has a guarantee, a per-order
offer, and a streak of each length in STREAKS. The rider has 30 orders a day, over ten hours. To
measure how long a history is answered, set those and run this as slow/largest.sh says.
"""
import os
import time

from groups import enter_group, enter_work
from service import ADMIN, add_rider, call, date, send, server

WEEKS = int(os.environ.get("WEEKS", 26))
STREAKS = [int(length) for length in os.environ.get("STREAKS", "5 10 20 30 50").split()]


def expected(rider, first, last):
    began = time.monotonic()
    status, shown = send(rider, "GET", f"/statement?from={date(first)}&to={date(last)}")
    seconds = time.monotonic() - began
    print(f"With {WEEKS} weeks, {date(first)} to {date(last)} got {status} in {seconds:.2f} s.")
    assert status == 200, shown
    assert seconds < 10
    return shown["expected"]


with server():
    call(ADMIN, "POST", "/districts", {"name": "tebet"})
    rider = add_rider()
    for week in range(WEEKS):
        for group in range(4):
            assert enter_group(group, 7 * week + 2 * group, STREAKS)
    enter_work(rider, 7 * WEEKS, orders=30, minutes=15)

    # The first day has one group. Later, one tops up each hour while the other three pay streaks.
    last = 7 * WEEKS - 1
    assert expected(rider, 0, 0) == 400000
    for day in [min(220, last - 3), last - 3]:
        assert expected(rider, day, day) == 700000
    assert expected(rider, last - 6, last) == 4900000
