#!/usr/bin/env python3
"""Runs the built server on Postgres, enters a month of work, and checks the statements.

The first FULL_DAYS days have as many orders, periods and payouts as a day may. Every day has an
offer for each hour in each of DISTRICTS districts. The server is restarted before it's asked.
"""
import os
import time
from concurrent.futures import ThreadPoolExecutor

from service import ADMIN, at, call, date, server

FULL_DAYS = int(os.environ.get("FULL_DAYS", 1))
DISTRICTS = int(os.environ.get("DISTRICTS", 2))


def order_count(day):
    return 500 if day < FULL_DAYS else 20


def enter_offers():
    def add(name, districts, day, start, end, kind, **terms):
        call(ADMIN, "POST", "/offers", {
            "name": name,
            "districts": districts,
            "exclusive_group": f"week {day // 7}",
            "ends_at": at(day, end),
            "terms": {kind: [{"from": at(day, start), **terms}]},
        })

    for day in range(31):
        add("Streak", [], day, 0, 1440, "streak", amount=9000, deliveries=5)
        add("Guarantee", [], day, 0, 1440, "guarantee", amount=100, min_online_minutes=50)
        for hour in range(24):
            for district in range(DISTRICTS):
                add("Hourly", [f"d{district}"], day, hour * 60, hour * 60 + 60, "per_order", amount=1000)


def enter_work(rider):
    for day in range(31):
        for i in range(order_count(day)):
            start, end, district = at(day, 2 * i), at(day, 2 * i + 30), f"d{day % DISTRICTS}"
            call(rider, "POST", "/online-periods", {"district": district, "starts_at": start, "ends_at": end})
            order = call(rider, "POST", "/orders", {
                "reference": f"{day}-{i}",
                "district": district,
                "accepted_at": start,
                "ended_at": end,
                "fare": 10000,
            })
            call(rider, "POST", "/payouts", {"day": date(day), "amount": 10000, "order_id": order["id"]})


with server():
    for district in range(DISTRICTS):
        call(ADMIN, "POST", "/districts", {"name": f"d{district}"})
    account = call(ADMIN, "POST", "/accounts", {"name": "Ani", "role": "rider"})
    rider = call(ADMIN, "POST", f"/accounts/{account['id']}/token")["token"]
    with ThreadPoolExecutor() as pool:
        for job in [pool.submit(enter_offers), pool.submit(enter_work, rider)]:
            job.result()

with server():
    began = time.monotonic()
    month = call(rider, "GET", f"/statement?from={date(0)}&to={date(30)}")
    print(f"The month's statement took {time.monotonic() - began:.2f} s.")

    for day, shown in enumerate(month["days"]):
        # Every fare was paid, and no bonus. A streak's 9,000 beats its five orders' 1,000 each.
        count = order_count(day)
        assert shown["working_minutes"] == 2 * (count - 1) + 30
        assert shown["expected"] == count * 10000 + count // 5 * 9000
        assert [due["missing"] for due in shown["missing_payments"]] == [9000] * (count // 5)
        assert len(shown["set_aside"]) == count
        # Each hour pays the same as the next.
        assert shown["near_misses"] == []

    def alone(day):
        return call(rider, "GET", f"/statement?from={date(day)}")["days"][0]

    with ThreadPoolExecutor(8) as pool:
        assert list(pool.map(alone, range(31))) == month["days"]

    first = call(rider, "GET", f"/orders?from={date(0)}")["items"][0]
    assert first["accepted_at"] == "2026-12-01T00:00:00+07:00"
