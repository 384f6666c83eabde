#!/usr/bin/env python3
"""Asks for the longest lists of districts that a statement can have.

For DAYS days the rider has 500 orders a day, each 24 hours long. No two that touch the same day
share a district, so each day has 1,000. For a whole month, set DAYS=31 and run this as
slow/largest.sh says.
"""
import os
import time

from service import ADMIN, add_rider, at, call, date, server

DAYS = int(os.environ.get("DAYS", 1))


def district(day, i):
    return f"{day % 2}-{i}".ljust(60, "x")


def expected_districts(day):
    # Each order takes over for two minutes when the one before it ends. Once the last of the day
    # before has ended, the day's first has the rest.
    carried_in = [(district(day - 1, i), 0, 0, 2) for i in range(500)]
    accepted = [(district(day, i), 1, 10**9, 0 if i > 0 else 1440 - 2 * 500) for i in range(500)]
    return sorted(carried_in + accepted)


with server():
    for day in range(2):
        for i in range(500):
            call(ADMIN, "POST", "/districts", {"name": district(day, i)})
    rider = add_rider()
    for day in range(-1, DAYS):
        for i in range(500):
            call(rider, "POST", "/orders", {
                "reference": f"{day}-{i}",
                "district": district(day, i),
                "accepted_at": at(day, 2 * (i + 1)),
                "ended_at": at(day + 1, 2 * (i + 1)),
                "fare": 10**9,
            })

    began = time.monotonic()
    shown = call(rider, "GET", f"/statement?from={date(0)}&to={date(DAYS - 1)}")
    print(f"With 1,000 districts a day, the statement took {time.monotonic() - began:.2f} s.")
    for day in range(DAYS):
        assert [tuple(item.values()) for item in shown["days"][day]["districts"]] == expected_districts(day)
