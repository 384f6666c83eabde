# Checking a rider's bonuses

This HTTP service tells a delivery rider in Jakarta whether she was paid what she was promised. The
volunteers of her association record the published bonus offers, and she enters her online periods,
orders and payouts. She then gets a *statement*, which has the total that she should expect, the
payments that are likely missing, and each bonus that she narrowly missed.

Read the [warnings](#warnings) before you rely on a statement.

## Running it

To try it, you need Stet and curl 7.82 or later. This builds the service, and serves
http://127.0.0.1:8080 on a development database:

    ADMIN_TOKEN=only-for-trying-it-out stet run

The example below needs that database to be new. In another shell, add a district, an offer that pays
Rp 3,000 an order from 11:00 to 13:00, and a rider named Ani:

    ADMIN_TOKEN=only-for-trying-it-out
    api() { curl -s -w '\n' -H "Authorization: Bearer $1" "127.0.0.1:8080$2" ${3:+--json} ${3:+"$3"}; }

    api $ADMIN_TOKEN /districts '{"name": "tebet"}'
    api $ADMIN_TOKEN /offers '{"name": "Lunch", "districts": ["tebet"],
      "ends_at": "2027-01-04T13:00:00+07:00",
      "terms": {"per_order": [{"from": "2027-01-04T11:00:00+07:00", "amount": 3000}]}}'
    api $ADMIN_TOKEN /accounts '{"name": "Ani", "role": "rider"}'
    ANI=$(api $ADMIN_TOKEN /accounts/2/token '{}' | cut -d '"' -f 4)

Ani delivers two orders together, and is paid only their fares:

    api $ANI /orders '{"reference": "A1", "district": "tebet", "fare": 12000,
      "accepted_at": "2027-01-04T12:50:00+07:00", "ended_at": "2027-01-04T13:20:00+07:00"}'
    api $ANI /orders '{"reference": "A2", "district": "tebet", "fare": 9000,
      "accepted_at": "2027-01-04T13:02:00+07:00", "ended_at": "2027-01-04T13:30:00+07:00"}'
    api $ANI /payouts '{"day": "2027-01-04", "amount": 21000}'
    api $ANI '/statement?from=2027-01-04'

Her statement shows 40 working minutes, Rp 24,000 expected and A1's Rp 3,000 bonus missing. Of A2
it says "Accepted at 13:02, 3 minutes too late. At 12:59 the rate was Rp 3,000 an order instead of
Rp 0, with more from Lunch."

### Checking a payslip

The next week she has an order on Monday and one on Wednesday, and an offer pays Rp 2,000 for each.
Her payslip has Rp 25,000 of fares and Rp 2,000 from that offer, so she enters those two lines:

    api $ADMIN_TOKEN /offers '{"name": "Extra", "districts": [],
      "ends_at": "2027-01-18T00:00:00+07:00",
      "terms": {"per_order": [{"from": "2027-01-11T00:00:00+07:00", "amount": 2000}]}}'
    api $ANI /orders '{"reference": "B1", "district": "tebet", "fare": 14000,
      "accepted_at": "2027-01-11T12:00:00+07:00", "ended_at": "2027-01-11T12:20:00+07:00"}'
    api $ANI /orders '{"reference": "B2", "district": "tebet", "fare": 11000,
      "accepted_at": "2027-01-13T12:00:00+07:00", "ended_at": "2027-01-13T12:20:00+07:00"}'
    api $ANI /payouts '{"day": "2027-01-11", "last_day": "2027-01-17", "amount": 25000, "fares": true}'
    api $ANI /payouts '{"day": "2027-01-11", "last_day": "2027-01-17", "amount": 2000, "offer_id": 2}'
    api $ANI '/statement?from=2027-01-11'

A statement for any of those days has the whole week, and shows that Extra is Rp 2,000 short:

    "pay_periods": [{"day": "2027-01-11", "last_day": "2027-01-17",
      "expected": 29000, "paid": 27000, "missing": 2000, "overpaid": 0,
      "lines": [
        {"expected": 25000, "named": 25000, "missing": 0},
        {"offer_id": 2, "offer": "Extra", "expected": 4000, "named": 2000, "missing": 2000}]}]

If a payslip has just one sum, she enters one payout that names nothing.

### Running it for an association

`stet release` builds the service into out/. It keeps its data in the Postgres database, of version 14
or later, that `DATABASE_URL` names, and it creates its own tables. Set `ADMIN_TOKEN` to a secret, such
as one from `openssl rand -hex 16`. You can also set `HOST`, `PORT` and `HOSTS`, which lists the names
that it answers to.

## Warnings

- **An admin can act as a rider.** By replacing her token, an admin can read and change her records.
- **Which payment is missing is a guess.** The shortfall of a day or a pay period is exact, but the
  days and payments that it falls on may not be. In the payslip above, the guess is B2's bonus, and it
  could be B1's.
- **With unnamed daily payouts, a payslip can show an offer half paid, and blame a fare.** Each day's
  payouts are matched before the pay period's, so money for a fare can be taken for the offer's bonuses.
- **Removing an offer and entering it again can make a payslip blame the wrong offer.** The riders'
  payouts stop naming an offer once it's removed. `PUT` is the safe way to correct one.
- **Names that differ only in inner spaces or an invisible character count as two.** An order can then
  be counted twice, and the offers of what looks like one group can add up.
- **An online period counts toward its district's guarantee while she carries another district's
  order.** So she can be told to expect a top-up for an hour that she spent elsewhere.
- **A district can show a fare and no minutes.** A minute with several orders goes to the one that was
  accepted first, so the list of districts is a poor guide to where an hour pays best.
- **A streak's or a delivery's near miss can show money that she wouldn't have gained.** A delivery's
  leaves out guarantees and streaks. A streak's takes off only the bonuses that compete for the orders
  that it lists, and not those for the later orders that it needed.
- **A streak has no near miss if its pay was just cut.** Nor has it one if she was one short when
  easier terms ended, and delivered another much later.

## The API

Bodies are JSON, and amounts are whole rupiah. Times are RFC 3339, on a whole minute, and days are
Jakarta's. A caller sends her token as the example does. A route that adds a record replies with its
`id`. To retry a write safely, send it with an `Idempotency-Key` header. [NOTES.md](NOTES.md) has the
finer rules and the limits on input.

### Routes

A `?` marks a field that may be left out.

| Route | Who | Body |
|-|-|-|
| `POST /accounts` | An admin | `name`, `role` (`rider`, `volunteer` or `admin`) |
| `POST /accounts/:id/token` | An admin | None. It replies with a token, and ends the last one. Account 1's is always `ADMIN_TOKEN` |
| `POST /districts` | A volunteer | `name`, such as `tanah-abang`. The reply is empty |
| `POST /offers`, `PUT /offers/:id` | A volunteer | `name`, `districts` (`[]` for the whole city), `exclusive_group?`, `ends_at`, `terms` |
| `POST /offers/:id/terms` | A volunteer | `terms`, with versions that follow those it has |
| `DELETE /offers/:id` | A volunteer | |
| `GET /districts`, `/offers`, `/offers/:id` | Any account | |
| `POST /online-periods` | The rider | `district`, `starts_at`, `ends_at` |
| `POST /orders` | The rider | `reference`, `district`, `accepted_at`, `ended_at`, `fare`, `outcome?` (`delivered`, `cancelled_by_rider` or `cancelled_by_customer`) |
| `POST /payouts` | The rider | `day` and `last_day?` (of the work), `amount`, and if it's known, the `order_id?` of its fare, the `offer_id?` of its bonus, or `fares?` (`true`) |
| `GET /online-periods`, `/orders`, `/payouts` | The rider | |
| `DELETE /online-periods/:id`, `/orders/:id`, `/payouts/:id` | The rider | |
| `GET /statement` | The rider | |
| `GET /healthz` | Anyone | |

### Queries

A statement, and every list but the districts, takes `?from=DATE`, or `?from=DATE&to=DATE` for
several days. `/offers` also takes `district`. A list takes `limit`, and if its reply has a `next`,
you can pass that as `after` for more. Where dates are taken, any other name in the query is refused.

### Offers

An offer's `terms` name one of three kinds, and list its versions. Each version is in force from its
`from` until the next one's, or until `ends_at`. When the published terms change, add a version. Use
`PUT` to correct a mistake, or to end an offer early.

| Kind | A version has `from`, `amount` and | It pays |
|-|-|-|
| `per_order` | | `amount` for each delivery |
| `guarantee` | `min_online_minutes`, `min_working_minutes?`, `min_deliveries?` | What brings an hour's fares up to `amount` |
| `streak` | `deliveries`, `max_gap_minutes?` | `amount` for each unbroken run of that many |

Offers with the same `exclusive_group` are mutually exclusive, and other offers add up. At most four
groups that have a guarantee may have an offer, of any kind, running in one district at one minute.
Groups with no guarantee, and offers in no group, don't count toward that.

### Payouts

A payout is for one day's work, unless its `last_day` is after its `day`. Those days are then a *pay
period*, which has at most 16, and the payout may name an offer but no order. Several payouts may
share a pay period, but a rider's different pay periods can't share a day. One-day payouts may fall
anywhere. `GET /payouts` lists each payout that covers any date that was asked for.

A day is paid its one-day payouts first. A pay period's payouts go toward what's still missing, and
what they leave over is paid on its last day.

### Statements

A statement has the totals `expected`, `paid`, `missing` and `overpaid`, in all and for each of its
`days`. A day also has its minutes, deliveries and fares, and the four lists below. Each item in them
has an `explanation` and its `orders`, which for a streak are just its deliveries.

| List | What it has |
|-|-|
| `bonuses` | The bonuses that she should be paid |
| `set_aside` | Those that she earned, but that an exclusive offer beats |
| `missing_payments` | The fares and bonuses that are likely unpaid |
| `near_misses` | The bonuses that she missed by at most 10 minutes, or by one order |

**Near misses.** A delivery's near miss is for how much more the per-order offers would have paid. A
guarantee's or a streak's is for what it would have paid, less the paid bonuses that it can't be
combined with. Each of those is taken off whole and once, even if it's paid on another day. The
explanation then gives both amounts, and names those offers. The other bonuses aren't chosen afresh.

**Districts.** A day's `districts` has an item for each district in which the rider accepted an order
that day, or from which she was still carrying one after the day began. They're in order of name, by
character code:

    "districts": [{"district": "menteng", "deliveries": 1, "fares": 15000, "working_minutes": 30},
      {"district": "tebet", "deliveries": 2, "fares": 21000, "working_minutes": 45}]

The items add up to the day's own three figures, and treat cancelled orders and midnight as those do.
Bonuses, payouts and minutes online aren't split, and nor is a pay period or a whole statement.

**Payslips.** A statement's `pay_periods` has each pay period with a day that was asked for, and its
four totals over all of its days. Its `lines` are for the fares, and then for each offer that paid a
bonus, by id. A line has `expected`, `missing` and `named`, which is the whole of the payouts for those
days that say they're for it. A payout that names an order is for the fares.

### Errors

A refusal has a sentence in `error`, and some also have a `code`.

| Status | `code` | Why |
|-|-|-|
| 400 | `unknown_query_name` | The route doesn't take a name in the query. The error has that name |
| 400 | `unknown_district` | No volunteer has listed the district |
| 409 | `already_entered` | The offer, or the rider's order, is already saved |
| 409 | `group_too_long` | The group's offers wouldn't fall within 7 days |
| 409 | `group_in_another_case` | The group differs only in case from another offer's, of whatever date. The error has the saved name |
| 409 | `too_many_groups` | The new or corrected offer would make a fifth group. The error has their names |
| 409 | `two_districts` | The rider is online in another district at that time |
| 409 | `pay_periods_overlap` | The pay period shares a day with others. The error has the dates of the earliest |
| 409 | `day_full` | The rider has 500 such records for that day |
| 409 | `token_is_a_setting` | No route can replace account 1's token |

## What's proved, and what's only tested

`stet prove --thorough` checks the proofs, and `stet test --thorough --scripts` runs the tests. In
short, the bonuses and the totals are proved right for the records that were loaded. Loading those
records, guessing which payment is missing and finding a streak's near misses are only tested.

### Proved of every statement

These hold for the offers and the records that were loaded for the statement. The claims start at
`draw_up`, in src/pay/statement.stet.
- A day's working minutes are those in which the rider had an order, each counted once. Its minutes
  online are those in which she had an order or an online period. Its fares and deliveries are those
  of the orders accepted that day.
- A day lists just the districts with an order accepted on it or carried into it, once each and by
  name. Each has the fares and deliveries of its own orders accepted that day. A working minute goes
  to the district of the earliest accepted order that she then had. The districts' figures add up to
  exactly the day's.
- Each bonus that an offer owes for a day is listed once, as paid or as set aside, and no other is:
  - A delivery is owed what the terms paid when it was accepted. Neither terms that begin later nor
    a slow delivery alters that, though a volunteer's correction to the offer can.
  - An hour is owed a top-up just when it meets each condition and is below the guarantee, and then
    to exactly that amount.
  - A streak is owed for each unbroken run that's long enough by its last order's terms, and pays
    what those do. No order counts toward two streaks of one offer. It lists just the delivered
    orders from its first to its last.
- A group never pays two bonuses for the same work, and no hour is topped up twice. A bonus in no
  group is paid, unless it's a top-up and its hour gets another that's at least as high.
- No other allowed choice of those bonuses pays more in all.
- A day's expected total is its fares plus its bonuses. `missing` and `overpaid` are exactly what its
  `paid` leaves short or over, and its missing payments add up to `missing`. The statement's four
  totals are the sums of its days'.
- A day is paid its one-day payouts, and its share of its pay period's if it's in one. The shares add
  up to exactly the period's payouts. A share can overpay only the period's last day, and only if
  none of its days is short.
- The pay periods shown are just those with a day that was asked for, and a period's four totals are
  the sums of all its days'.
- If the per-order offers would have paid a delivery more in the 10 minutes before it was accepted,
  it has a near miss for exactly the largest difference. So too for the 10 minutes after. Any that's
  shown is a real difference in what those offers pay. Guarantees and streaks are left out of this,
  so her total might not have risen.
- If an hour is said to have narrowly missed a guarantee, then with that top-up earned too, and the
  same fares, some allowed choice of bonuses would pay more in all by at least the amount shown.

### Proved of one part alone

- A guarantee's hours are found to be narrowly missed just when they were, and for the right amount.
- A guarantee's or a streak's near miss has exactly the paid bonuses that would exclude it taken off,
  and is dropped just if nothing is left. A streak is judged by the orders that its near miss lists.
  That the rest all reach the statement is only tested.
- The check of an offer's schedule passes just those that are in order and within the limits, and
  adding versions keeps the earlier ones. That the routes save what was checked is only tested.
- Every route but `/healthz` needs an account. Only a volunteer or an admin can write the offers or
  the districts, and only an admin the accounts. Apart from sign-in and the admin's two routes,
  no code asks for rows that belong to someone other than its caller. This trusts the server library
  to limit each query to the caller's rows. That a token finds the right account and role is only
  tested.

### Only tested

- All the records that a day or a pay period depends on are loaded, so it's the same whichever dates
  are asked for. Random weeks go through the server, and are compared with a statement made from
  every record.
- A rider's different pay periods share no day, even if they're entered at once. Without that, some
  of a payout might not count in the statement's days.
- On random nights, a slow, plain version of the rules agrees on:
  - which bonus wins a tie, and the offers that one is said to give way to;
  - which order comes first when several were accepted in one minute;
  - which order a streak starts at, which decides the bonuses that it excludes;
  - which streaks are narrowly missed, what they'd have added, and the order and the terms that are
    blamed;
  - the offers and the minute that a near miss names, and that a delivery has at most one near miss
    for being early and one for being late.
- On random weeks, a plain version agrees on which days and payments are said to be short, and on a
  pay period's lines.
- If an order or other terms are said to have cost a streak, that one change earns another. On random
  days, the change is made to the records, and the statement is drawn up again.
- An offer is refused for the limit of four groups just when it should be. Random changes go through
  the server, and are compared with a plain version that looks at every minute of every district.
- A statement's memory grows only with the number of bonuses in its history, on random weeks.
- A time in a request is read as the right minute and day in Jakarta.
- Explanations have the right wording, lists are in order, and a time on another day has its date.
- No reply to another rider or an admin depends on what's in a rider's records. Their ids do show how
  many records there are in all.
- A query's unknown names are refused, and so is a group or an order's reference in a second case.
- Valid requests are accepted, the quotas hold, and writes that race or are retried count once.

### Checked as it runs

The service checks the ranges of all inputs, that no sum overflows, and that a bonus is only set aside
for one that's paid. It checks that the search for the best choice keeps its table in shape, and that a
run of deliveries doesn't end before it starts. It also checks that no order or online period lasts
over a day, which the proofs of the minutes rely on. The proofs don't cover a statement that fails
such a check, or that runs out of time or memory.

The database also refuses work of over a day, the very same reference twice for one rider, a payout
that names another rider's order or covers over 16 days, and a second token for the first admin.

## Measured limits

Times vary with the machine and its load, so take all of these as a rough guide.

The largest statement, of 31 days with 500 orders each and hourly offers in 44 districts, took 0.2 s
on one machine and 0.45 s on another (slow/largest.sh). With equally busy pay periods that reach 15
days past each end, it took 0.3 s on the first. A month with 1,000 districts in each day and no offers
took 0.1 s (test/roaming.py).

### Many offers

Within the limit of four groups, enough offers for the same orders still get a statement refused:
with 507 for lack of memory, or with 500 or 504 after 10 to 30 seconds. These were measured with
test/crowded.py. Four city-wide groups run all week, and each has a guarantee, a per-order offer, and
streaks of different lengths for the rest.

| Statement | Orders a day | Answered within 10 s, with this many offers in each group | Refused |
|-|-|-|-|
| 7 days | 30 | 16, in 5.9 s | 24 |
| 31 days | 30 | 14, in 8.7 s | 20 |
| 7 days | 500 | 12, in 7.0 s | 18 |
| 31 days | 500 | 8, in 6.6 s | 12 |

A statement works out the whole of each pay period that it touches, so count those days too.
If the next week is as busy, a 7-day statement is refused sooner.

### A long history

Those groups all renew on the same day. If they renew on different days and have long streaks,
each week's best choice depends on the next's. **A rider's whole history can then count, even for one
day,** and the time and the memory grow in proportion to it. These were measured for the last 31 days
of such a history, with groups like test/history.py's and orders on every day:

| Each group's streaks | Orders a day | A year's history takes | Answered within 10 s | Refused |
|-|-|-|-|-|
| 10, 20 and 40 | 30 | 0.8 s | 7 years | 8 years |
| 5, 10, 20, 30 and 50 | 30 | 2.7 s | 3 years | 4 years |
| 3, 5, 7, 10, 20, 30, 40 and 50 | 30 | 12 s | 39 weeks | 2 years |
| 150, 300 and 600 | 500 | Refused | 39 weeks | 1 year |

Only an unbroken chain of weeks counts, so a week with no orders ends one.
