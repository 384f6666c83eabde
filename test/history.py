#!/usr/bin/env python3
"""Asks for statements from a long history, in which each week's best choice depends on the next's.

Four city-wide groups renew on different weekdays, for WEEKS weeks. Each has a guarantee, a per-order
offer, and a streak of each length in STREAKS. The rider has 30 orders a day, over ten hours. To
measure how long a history is answered, set those and run this as slow/largest.sh says.
"""
import os
import time

from service import ADMIN, at, call, date, send, server

WEEKS = int(os.environ.get("WEEKS", 26))
STREAKS = [int(length) for length in os.environ.get("STREAKS", "5 10 20 30 50").split()]


def enter_group(week, group):
    day = 7 * week + 2 * group
    kinds = [
        ("guarantee", {"amount": 40000 + 1000 * group, "min_online_minutes": 30}),
        ("per_order", {"amount": 2000 + 100 * group}),
    ] + [("streak", {"amount": 3000 * length, "deliveries": length}) for length in STREAKS]

    for i, (kind, terms) in enumerate(kinds):
        call(ADMIN, "POST", "/offers", {
            "name": f"Offer {week}-{group}-{i}",
            "districts": [],
            "exclusive_group": f"G{group} from {date(day)}",
            "ends_at": at(day + 7, 0),
            "terms": {kind: [{"from": at(day, 0), **terms}]},
        })


def enter_work(rider, day):
    for i in range(30):
        start = 8 * 60 + 20 * i
        call(rider, "POST", "/orders", {
            "reference": f"{day}-{i}",
            "district": "tebet",
            "accepted_at": at(day, start),
            "ended_at": at(day, start + 15),
            "fare": 10000,
        })


def expected(rider, first, last):
    began = time.monotonic()
    status, shown = send(rider, "GET", f"/statement?from={date(first)}&to={date(last)}")
    seconds = time.monotonic() - began
    print(f"With {WEEKS} weeks, {date(first)} to {date(last)} got {status} in {seconds:.2f} s.")
    assert status == 200, shown
    assert seconds < 10
    return shown["expected"]


with server():
    call(ADMIN, "POST", "/districts", {"name": "tebet"})
    account = call(ADMIN, "POST", "/accounts", {"name": "Ani", "role": "rider"})
    rider = call(ADMIN, "POST", f"/accounts/{account['id']}/token")["token"]
    for week in range(WEEKS):
        for group in range(4):
            enter_group(week, group)
    for day in range(7 * WEEKS):
        enter_work(rider, day)

    # The first day has one group. Later, one tops up each hour while the other three pay streaks.
    last = 7 * WEEKS - 1
    assert expected(rider, 0, 0) == 400000
    for day in [min(220, last - 3), last - 3]:
        assert expected(rider, day, day) == 700000
    assert expected(rider, last - 6, last) == 4900000
