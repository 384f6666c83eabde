# Checking a rider's bonuses

An HTTP service for a riders' association in Jakarta. Volunteers record the published bonus offers,
and riders enter their online periods, orders and payouts. Each rider then gets a statement with
the total they should expect, the payments that are likely missing, and each bonus they narrowly
missed. It keeps its data in Postgres 14 or later.

## Running it

    export ADMIN_TOKEN=$(openssl rand -hex 16)
    stet run    # builds it, and serves http://127.0.0.1:8080 on a development database

`stet release` builds it into out/. That runs with `ADMIN_TOKEN`, `DATABASE_URL` and, if you like,
`HOST`, `PORT` and `HOSTS` (the names that it answers to). It creates its own tables.

In another shell with the same `ADMIN_TOKEN`, add an offer and a rider:

    api() { curl -s -H "Authorization: Bearer $1" "127.0.0.1:8080$2" ${3:+--json "$3"}; }

    api $ADMIN_TOKEN /districts '{"name": "tebet"}'
    api $ADMIN_TOKEN /offers '{"name": "Lunch", "districts": ["tebet"],
      "ends_at": "2027-01-04T13:00:00+07:00",
      "terms": {"per_order": [{"from": "2027-01-04T11:00:00+07:00", "amount": 3000}]}}'
    api $ADMIN_TOKEN /accounts '{"name": "Ani", "role": "rider"}'
    ANI=$(api $ADMIN_TOKEN /accounts/2/token '{}' | cut -d '"' -f 4)

Ani delivers two orders together, and is paid only their fares:

    api $ANI /orders '{"reference": "A1", "district": "tebet", "fare": 12000,
      "accepted_at": "2027-01-04T12:50:00+07:00", "ended_at": "2027-01-04T13:20:00+07:00"}'
    api $ANI /orders '{"reference": "A2", "district": "tebet", "fare": 9000,
      "accepted_at": "2027-01-04T13:02:00+07:00", "ended_at": "2027-01-04T13:30:00+07:00"}'
    api $ANI /payouts '{"day": "2027-01-04", "amount": 21000}'
    api $ANI '/statement?from=2027-01-04'

Her statement shows 40 working minutes, Rp 24,000 expected and A1's Rp 3,000 bonus missing. Of A2
it says "Accepted at 13:02, 3 minutes too late. At 12:59 the rate was Rp 3,000 an order instead of
Rp 0, with more from Lunch."

## The API

Bodies are JSON, and amounts are whole rupiah. Times are RFC 3339, on a whole minute, and days are
Jakarta's. A `?` below marks a field that may be left out. Adding a record replies with its `id`.
To retry a write safely, send it with an `Idempotency-Key` header.

| Route | Who | Body |
|-|-|-|
| `POST /accounts` | An admin | `name`, `role` (`rider`, `volunteer` or `admin`) |
| `POST /accounts/:id/token` | An admin | None. It replies with a token, and ends the last one |
| `POST /districts` | A volunteer | `name`, such as `tanah-abang`. The reply is empty |
| `POST /offers`, `PUT /offers/:id` | A volunteer | `name`, `districts` (`[]` for the whole city), `exclusive_group?`, `ends_at`, `terms` |
| `POST /offers/:id/terms` | A volunteer | `terms`, with versions that follow those it has |
| `DELETE /offers/:id` | A volunteer | |
| `GET /districts`, `/offers`, `/offers/:id` | Any account | |
| `POST /online-periods` | The rider | `district`, `starts_at`, `ends_at` |
| `POST /orders` | The rider | `reference`, `district`, `accepted_at`, `ended_at`, `fare`, `outcome?` (`delivered`, `cancelled_by_rider` or `cancelled_by_customer`) |
| `POST /payouts` | The rider | `day` (of the work), `amount`, and if it's known, the `order_id?` of its fare or the `offer_id?` of its bonus |
| `GET /online-periods`, `/orders`, `/payouts` | The rider | |
| `DELETE /online-periods/:id`, `/orders/:id`, `/payouts/:id` | The rider | |
| `GET /statement` | The rider | |
| `GET /healthz` | Anyone | |

A statement, and every list but the districts, takes `?from=DATE`, or `?from=DATE&to=DATE` for
several days. `/offers` also takes `district`. If a list has a `next`, pass it as `after` for more.

An offer's `terms` name one kind, and list its versions. Each is in force from its `from` until the
next one's, or until `ends_at`. `PUT` is for correcting a mistake, or for ending an offer early.

| Kind | A version has `from`, `amount` and | It pays |
|-|-|-|
| `per_order` | | `amount` for each delivery |
| `guarantee` | `min_online_minutes`, `min_working_minutes?`, `min_deliveries?` | What brings an hour's fares up to `amount` |
| `streak` | `deliveries`, `max_gap_minutes?` | `amount` for each unbroken run of that many |

Offers with the same `exclusive_group` are mutually exclusive. Others add up.

A statement has `expected`, `paid`, `missing` and `overpaid`, in all and for each of its `days`. A
day also has its minutes and fares, and four lists whose items each have an `explanation`:
`bonuses`, `set_aside` (earned, but beaten by an exclusive offer), `missing_payments` and
`near_misses`. [NOTES.md](NOTES.md) has the finer rules.

## What's proved, and what's only tested

Proved for every input:
- An order's own bonus is given by the terms in force when it was accepted. Neither a later change
  nor a slow delivery alters it. Finding an offer's orders is only tested.
- Among the spans of time that are counted, each minute counts exactly once. Finding the orders and
  periods to count is only tested.
- Given an hour's minutes, deliveries and fares, it's topped up just when it meets each condition
  and is below the guarantee, and then to exactly that amount.
- The choice within an exclusive group has no two bonuses that overlap, and no other such choice
  pays more. Working out what overlaps, and topping up an hour only once, are only tested.
- A day's expected total is its fares plus its listed bonuses. Its missing payments add up to exactly
  what its payouts leave short of that. Which payments they are is a guess, and is only tested.
- Given what each per-order offer lists for a minute, it pays that unless its exclusive group has a
  better one, or an equal one that comes first. Then it pays nothing.
- Given a delivery's rate at each minute, the search of the 10 minutes on one side of its acceptance
  finds a gain just when one of them has a higher rate. The gain is exactly the difference, at the
  nearest minute with the highest rate. Finding the offers and what they list, adding them up to a
  rate, and turning a gain into a near miss with its offer, are only tested.

Only tested:
- Streaks, and the expected total as a whole. That's compared with a slow, plain version on random
  nights, which have one exclusive group.
- Near misses as they're listed. Those of per-order offers are compared with a slow, plain version.
- The wording of explanations, and that a time on another day has its date.
- That a day's figures, near misses and explanations don't depend on the dates asked for.
- That riders are kept apart, who may do what, and writes that race or are retried.

Checked as it runs: the ranges of all inputs, and that no sum overflows. The database refuses an
order's reference twice for one rider, and a payout that names another rider's order.

The largest statement, of 31 days with 500 orders each and hourly offers in 44 districts, took 0.3 s
(slow/largest.sh).
