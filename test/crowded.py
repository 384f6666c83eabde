#!/usr/bin/env python3
"""Tries to record ten city-wide groups with guarantees in each week, and asks for a statement.

Each group has OFFERS offers: a guarantee, a per-order offer, and streaks of 3, 4, 5 and so on. The
rider has ORDERS orders a day, over ten hours, for DAYS days. To measure how many offers get a
statement refused, set those and run this as slow/largest.sh says.
"""
import os
import time

from service import ADMIN, at, call, date, send, server

OFFERS = int(os.environ.get("OFFERS", 3))
ORDERS = int(os.environ.get("ORDERS", 30))
DAYS = int(os.environ.get("DAYS", 7))


def enter_group(group, day):
    kinds = [
        ("guarantee", {"amount": 40000 + 1000 * group, "min_online_minutes": 30}),
        ("per_order", {"amount": 2000 + 100 * group}),
    ] + [("streak", {"amount": 3000 * length, "deliveries": length}) for length in range(3, OFFERS + 1)]

    for i, (kind, terms) in enumerate(kinds):
        status, reply = send(ADMIN, "POST", "/offers", {
            "name": f"Offer {group}-{i}",
            "districts": [],
            "exclusive_group": f"G{group} from {date(day)}",
            "ends_at": at(day + 7, 0),
            "terms": {kind: [{"from": at(day, 0), **terms}]},
        })
        if status != 201:
            assert (status, reply["code"]) == (409, "too_many_groups"), reply
            return False
    return True


def enter_work(rider):
    for day in range(DAYS):
        for i in range(ORDERS):
            start = 8 * 60 + 600 * i // ORDERS
            call(rider, "POST", "/orders", {
                "reference": f"{day}-{i}",
                "district": "tebet",
                "accepted_at": at(day, start),
                "ended_at": at(day, start + 20),
                "fare": 300000 // ORDERS,
            })


with server():
    call(ADMIN, "POST", "/districts", {"name": "tebet"})
    account = call(ADMIN, "POST", "/accounts", {"name": "Ani", "role": "rider"})
    rider = call(ADMIN, "POST", f"/accounts/{account['id']}/token")["token"]
    accepted = [[enter_group(group, day) for group in range(10)] for day in range(0, DAYS, 7)]
    enter_work(rider)

    began = time.monotonic()
    status, shown = send(rider, "GET", f"/statement?from={date(0)}&to={date(DAYS - 1)}")
    print(f"With {OFFERS} offers in each group, the statement got {status} in {time.monotonic() - began:.2f} s.")
    assert status == 200, shown
    assert all(week == [True] * 4 + [False] * 6 for week in accepted)
    assert [day["deliveries"] for day in shown["days"]] == [ORDERS] * DAYS
