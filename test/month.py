#!/usr/bin/env python3
"""Runs the built server on Postgres, enters a month of work, and checks the statements.

The days less than FULL_DAYS from the first have as many orders, periods and payouts as a day may.
Every day has an offer for each hour in each of DISTRICTS districts. The server is restarted before
it's asked. Then it's asked again, with pay periods that reach 15 days past each end of the month.
"""
import os
import time
from concurrent.futures import ThreadPoolExecutor

from service import ADMIN, add_rider, at, call, date, server

FULL_DAYS = int(os.environ.get("FULL_DAYS", 1))
DISTRICTS = int(os.environ.get("DISTRICTS", 2))
PAY_PERIODS = [(-15, 0), (1, 16), (17, 29), (30, 45)]
streak_ids = {}


def order_count(day):
    return 500 if abs(day) < FULL_DAYS else 20


def enter_offers(days):
    def add(name, districts, day, start, end, kind, **terms):
        return call(ADMIN, "POST", "/offers", {
            "name": name,
            "districts": districts,
            "exclusive_group": f"week {day // 7}",
            "ends_at": at(day, end),
            "terms": {kind: [{"from": at(day, start), **terms}]},
        })

    for day in days:
        streak_ids[day] = add("Streak", [], day, 0, 1440, "streak", amount=9000, deliveries=5)["id"]
        add("Guarantee", [], day, 0, 1440, "guarantee", amount=100, min_online_minutes=50)
        for hour in range(24):
            for district in range(DISTRICTS):
                add("Hourly", [f"d{district}"], day, hour * 60, hour * 60 + 60, "per_order", amount=1000)


def enter_work(rider, days):
    for day in days:
        for i in range(order_count(day)):
            start, end, district = at(day, 2 * i), at(day, 2 * i + 30), f"d{day % DISTRICTS}"
            call(rider, "POST", "/online-periods", {"district": district, "starts_at": start, "ends_at": end})
            order = call(rider, "POST", "/orders", {
                "reference": f"{day}-{i}",
                "district": district,
                "accepted_at": start,
                "ended_at": end,
                "fare": 10000,
            })
            call(rider, "POST", "/payouts", {"day": date(day), "amount": 10000, "order_id": order["id"]})


def enter_days(rider, days):
    with ThreadPoolExecutor() as pool:
        for job in [pool.submit(enter_offers, days), pool.submit(enter_work, rider, days)]:
            job.result()


def enter_payslip(rider, first, last):
    """Swaps the first day's payouts for as many of the period's, which leave the last day's streaks unpaid."""
    while listed := call(rider, "GET", f"/payouts?from={date(first)}")["items"]:
        for payout in listed:
            call(rider, "DELETE", f"/payouts/{payout['id']}")

    lines = [{"amount": order_count(day) // 5 * 9000, "offer_id": streak_ids[day]} for day in range(first, last)]
    lines.append({"amount": (len(lines) + 1) * 10000, "fares": True})
    lines += [{"amount": 10000}] * (order_count(first) - len(lines))
    for line in lines:
        call(rider, "POST", "/payouts", {"day": date(first), "last_day": date(last), **line})


def read_month(rider, title):
    began = time.monotonic()
    month = call(rider, "GET", f"/statement?from={date(0)}&to={date(30)}")
    print(f"{title} took {time.monotonic() - began:.2f} s.")

    def alone(day):
        return call(rider, "GET", f"/statement?from={date(day)}")["days"][0]

    with ThreadPoolExecutor(8) as pool:
        assert list(pool.map(alone, range(31))) == month["days"]
    return month


with server():
    for district in range(DISTRICTS):
        call(ADMIN, "POST", "/districts", {"name": f"d{district}"})
    rider = add_rider()
    enter_days(rider, range(31))

with server():
    month = read_month(rider, "The month's statement")
    for day, shown in enumerate(month["days"]):
        # Every fare was paid, and no bonus. A streak's 9,000 beats its five orders' 1,000 each.
        count = order_count(day)
        assert shown["working_minutes"] == 2 * (count - 1) + 30
        assert shown["expected"] == count * 10000 + count // 5 * 9000
        assert [due["missing"] for due in shown["missing_payments"]] == [9000] * (count // 5)
        assert len(shown["set_aside"]) == count
        assert shown["districts"] == [{
            "district": f"d{day % DISTRICTS}",
            "deliveries": count,
            "fares": count * 10000,
            "working_minutes": shown["working_minutes"],
        }]
        # Each hour pays the same as the next.
        assert shown["near_misses"] == []

    first = call(rider, "GET", f"/orders?from={date(0)}")["items"][0]
    assert first["accepted_at"] == "2026-12-01T00:00:00+07:00"

    enter_days(rider, [*range(-15, 0), *range(31, 46)])
    for first, last in PAY_PERIODS:
        enter_payslip(rider, first, last)

    month = read_month(rider, "With pay periods, it")
    for (first, last), shown in zip(PAY_PERIODS, month["pay_periods"], strict=True):
        days = range(first, last + 1)
        streaks = {streak_ids[day]: order_count(day) // 5 * 9000 for day in days}
        unpaid = streak_ids[last]
        assert (shown["day"], shown["last_day"]) == (date(first), date(last))
        assert (shown["missing"], shown["overpaid"]) == (streaks[unpaid], 0)
        assert [(line.get("offer_id"), line["expected"], line["missing"]) for line in shown["lines"]] == [
            (None, sum(map(order_count, days)) * 10000, 0),
            *((offer, due, due if offer == unpaid else 0) for offer, due in sorted(streaks.items())),
        ]
