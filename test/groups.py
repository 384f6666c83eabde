"""Enters weekly groups of offers and the work that they compete for, for the scripts beside it."""
from service import ADMIN, at, call, date, send


def enter_group(group, day, streaks):
    """Enters a city-wide guarantee, per-order offer and streak of each length, for a week from `day`.

    Returns False if there's no room for another group.
    """
    kinds = [
        ("guarantee", {"amount": 40000 + 1000 * group, "min_online_minutes": 30}),
        ("per_order", {"amount": 2000 + 100 * group}),
    ] + [("streak", {"amount": 3000 * length, "deliveries": length}) for length in streaks]

    for i, (kind, terms) in enumerate(kinds):
        status, reply = send(ADMIN, "POST", "/offers", {
            "name": f"Offer {day // 7}-{group}-{i}",
            "districts": [],
            "exclusive_group": f"G{group} from {date(day)}",
            "ends_at": at(day + 7, 0),
            "terms": {kind: [{"from": at(day, 0), **terms}]},
        })
        if status != 201:
            assert (status, reply["code"]) == (409, "too_many_groups"), reply
            return False
    return True


def enter_work(rider, days, orders, minutes):
    """On each of `days` days, spreads `orders` orders of `minutes` minutes over ten hours."""
    for day in range(days):
        for i in range(orders):
            start = 8 * 60 + 600 * i // orders
            call(rider, "POST", "/orders", {
                "reference": f"{day}-{i}",
                "district": "tebet",
                "accepted_at": at(day, start),
                "ended_at": at(day, start + minutes),
                "fare": 300000 // orders,
            })
