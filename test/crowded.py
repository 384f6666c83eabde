#!/usr/bin/env python3
"""Tries to record ten city-wide groups with guarantees in each week, and asks for a statement.

Each group has OFFERS offers: a guarantee, a per-order offer, and streaks of 3, 4, 5 and so on. The
rider has ORDERS orders a day, over ten hours, for DAYS days. To measure how many offers get a
statement refused, set those and run this as slow/largest.sh says.
"""
import os
import time

from groups import enter_group, enter_work
from service import ADMIN, add_rider, call, date, send, server

OFFERS = int(os.environ.get("OFFERS", 3))
ORDERS = int(os.environ.get("ORDERS", 30))
DAYS = int(os.environ.get("DAYS", 7))
STREAKS = range(3, OFFERS + 1)


with server():
    call(ADMIN, "POST", "/districts", {"name": "tebet"})
    rider = add_rider()
    accepted = [[enter_group(group, day, STREAKS) for group in range(10)] for day in range(0, DAYS, 7)]
    enter_work(rider, DAYS, ORDERS, minutes=20)

    began = time.monotonic()
    status, shown = send(rider, "GET", f"/statement?from={date(0)}&to={date(DAYS - 1)}")
    print(f"With {OFFERS} offers in each group, the statement got {status} in {time.monotonic() - began:.2f} s.")
    assert status == 200, shown
    assert all(week == [True] * 4 + [False] * 6 for week in accepted)
    assert [day["deliveries"] for day in shown["days"]] == [ORDERS] * DAYS
