# Reviews

Bugs 1 to 5 below have been fixed, and the owner settled the eleven questions with no change.

## 2027-01-08, at 38e518e

Tried on the built server, with Postgres:
- Odd text, misspelled fields, impossible times, the first and last dates, and paging of long lists.
- Strangers, other riders and each role, repeats with one key, 16 callers at once, a race for a
  day's quota, and a restart.
- 250 random weeks around midnight, against a separate model of the best total and of each day's
  districts. Each day was also asked for alone, and payouts and payslip lines were added up.
- Streaks whose terms change, and over a year of one rider's history under weekly groups.

No total, payout or district figure was wrong. There are three bugs.

### Bug 1: after some months, a rider can't get a statement for even one day
**Input.** Count days from 2026-12-01, which is day 0. In each week `w` there are four city-wide
groups `g` = 0 to 3, with new names. Group `g` runs for 7 days from midnight on day `7w + 2g`, so the
groups renew on different weekdays. Each has five offers that run for all of that time:
- a guarantee of 40,000 + 1,000`g`, with `min_online_minutes` 30;
- a per-order offer of 2,000 + 100`g`;
- streaks of 10, 20 and 40 deliveries, paying 3,000 for each delivery, with no `max_gap_minutes`.

Each day the rider delivers 30 orders in tebet, one every 20 minutes from 08:00. Each takes 15
minutes and has a fare of 10,000. Enter 32 weeks, then `GET /statement?from=2026-12-01`.

**Right answer.** That day's statement. Every record was accepted, and README.md's table answers 7
days with 12 offers in each group, and 31 days with 8. This is one day with 5, and no pay period.

**What it did.** 507, "ask for less at a time", though one day is the least that she can ask for. A
day of week 32 got the same. The first day had been answered until then, so entering later work took
away an old statement. A day of the latest week took 0.03 s after one week, and 2.1 s after 31.

With streaks of 5, 10, 20, 30 and 50, the 507 comes after 11 weeks. If all the groups renew on the
same weekday, the first input is still answered after 60 weeks, in 0.07 s.

### Bug 2: a streak that was missed by two minutes has no near miss
**Input.** A city-wide streak offer runs from 10:00 to 15:00, and pays 20,000 for 4 deliveries. Its
`max_gap_minutes` is 15, and 60 in a second version from 12:00. The rider delivers orders at
10:30-10:50, 10:55-11:15, 11:58-12:20 and 12:25-12:45.

**Right answer.** A near miss of Rp 20,000. NOTES.md says that a streak is one if it would have been
completed "under the terms of the 10 minutes before or after". The terms of 12:00 allow her wait of
43 minutes. With the third order accepted at 12:00, the program does pay the Rp 20,000.

**What it did.** No bonus, and `near_misses` is empty.

### Bug 3: a rider is told she narrowly missed a streak that she wouldn't have earned
**Input.** A city-wide streak offer runs from 10:00 to 15:00, and pays 20,000. It needs 5 deliveries
with no limit on waits, and from 12:00 it needs 3 with `max_gap_minutes` 10. The rider delivers
orders at 10:30-10:50, 10:55-11:15 and 11:58-12:20.

**Right answer.** No near miss. Under the terms of 12:00, her wait of 43 minutes breaks the run, so
the offer wouldn't have had "at least one more streak", as NOTES.md requires. With the third order
accepted at 12:00, the program pays nothing.

**What it did.** A `too_early` near miss of Rp 20,000: "Order … made 3 deliveries in a row, but the
terms that asked for only 3 began at 12:00."

### For the owner to decide
These follow README.md and NOTES.md, but could hurt a rider. Each was seen.
1. **An admin can read any rider's records.** `POST /accounts/2/token` gave the admin a token that
   listed the rider's orders, and the rider's own then got 401. Rule 6 says that nobody else sees
   them. Should the rider have a part in replacing her token?
2. **Removing an offer changes riders' payouts for good.** Extra and Other each owed Rp 2,000, and a
   period's payout named Extra. A volunteer removed Extra and entered it again. The payslip then said
   that Extra was missing and Other was paid, which is the reverse of the truth. Should removal be
   refused while a payout names the offer?
3. **A broken streak's near miss can show money that she wouldn't have gained.** A group has Rp 3,000
   an order, and Rp 10,000 for a streak of 5. She delivers two, cancels one and delivers three, and
   is told that she missed Rp 4,000. Without the cancellation, her bonuses are Rp 15,000 just the
   same. Should the bonuses of the orders after the break be taken off too?
4. **So can a delivery's.** A group has a guarantee of Rp 40,000 from 12:00, and Rp 3,000 an order
   from 12:30. Her order at 12:28, with a fare of Rp 10,000, is said to have missed Rp 3,000. Whether
   it's accepted at 12:28 or at 12:30, she's owed Rp 40,000. Should the explanation say so?
5. **Names that look alike count as two.** Offers in "Peak hour" and in the same with two spaces
   both paid for one order. Order "A1" was accepted again with a zero-width space after it, and its
   fare counted twice. Should those be refused, as another case is?
6. **A district can show a fare and no minutes,** which is NOTES.md's open question. An order in
   menteng from 12:10 to 12:50, during one in tebet, gave menteng Rp 15,000 for 0 minutes. That
   misleads a rider who uses the list to choose where to ride.

## 2027-01-08, a second review, at 7e17f06

The code is the same, so bugs 1 to 3 stand, and the numbers go on from those above. Tried on the
built server, with Postgres:
- 2,000 random days of streaks whose terms change, against a separate model. Each acceptance was
  also moved by up to 10 minutes, to see whether a streak that this would gain has a near miss.
- Broken, tiered and tied streaks, and daily payouts together with a week's.
- An upgrade from the build at 55d18d9 with records saved, and a retry that crosses it.
- Six `kill -9`s while 8 riders entered 3,200 payouts with retries. Each counted once.
- Statements while an offer was being corrected, and 8 changes of one offer's terms at once.
- 24 riders at once, roaming 44 districts under 65,472 hourly offers. Their months took 1.5 s in all.
  Under README.md's most crowded month at 30 orders a day, 24 at once took 16 s, and another rider
  was still answered in 0.3 s. Also 210 offers of 500 versions each, at about the largest amount.
- Times in other zones, a database in another zone and date style, and fares written as `12.000`.

No total was wrong, and nothing was lost. There are two more bugs, both near misses that aren't told.
In each input, an order takes 10 minutes, and the offer has no group and no `max_gap_minutes`.

### Bug 4: one cancellation costs a rider her streak, and she gets no near miss
**Input.** A streak offer in tebet runs from 10:00 to 16:00, and pays 20,000 for 5 deliveries. The
rider accepts five orders there, at 11:00, 11:20, 11:40, 12:00 and 12:20. The third is
`cancelled_by_rider`, and the rest are delivered.

**Right answer.** A near miss of Rp 20,000. SPEC.md asks for "every bonus narrowly missed", and
NOTES.md counts a streak that "would have been completed but for one cancellation, one order
elsewhere". With the third order delivered, the program pays the Rp 20,000. It does list the near
miss if she cancels the fifth instead, or if she never takes the third.

**What it did.** No bonus, and `near_misses` is empty. The same happens if the third order is
delivered in menteng. The case `"ddrdd"` in src/pay/statement.tests expects this empty answer, so
"but for" may have been meant as leaving the order out. No document says so.

### Bug 5: a second streak that was missed by two minutes has no near miss
**Input.** A city-wide streak offer runs from 10:00 to 16:00, and pays 20,000. It needs 3 deliveries,
and 5 in a second version from 12:00. The rider delivers orders accepted at 11:20, 11:40, 12:01,
12:20, 12:40, 13:00, 13:20 and 13:40.

**Right answer.** One bonus of Rp 20,000, and a `too_late` near miss of Rp 20,000. Under "the terms of
the 10 minutes before" her third order, the offer "would have had at least one more streak", as
NOTES.md puts it. With that order accepted at 11:59, the program pays Rp 40,000 for two streaks.

**What it did.** One bonus of Rp 20,000, and `near_misses` is empty. With only the first three orders,
it does list the near miss. Unlike bug 2, this needs no limit on waits.

### For the owner to decide
These follow README.md and NOTES.md, but could hurt a rider. Each was seen.

7. **A payslip's line can show an offer half paid, and nothing missing from it.** On each of two days
   a rider has two fares of Rp 10,000, and Extra owes Rp 5,000 an order. She enters Rp 20,000 for each
   day, naming nothing, and Rp 10,000 for the week, naming Extra. Extra's line has `expected` 20000,
   `named` 10000 and `missing` 0, and she's told that a fare is missing. Should a day's guess wait for
   the period's named payouts?
8. **A rider can be online in two districts at once, by an order.** She's online in tebet from 11:00
   to 14:00, and carries a Rp 50,000 order in menteng from 11:55 to 13:05. She's told to claim all
   Rp 40,000 of tebet's guarantee for the hour from 12:00, which needs 50 minutes online there. Should
   minutes with only another district's order count?
9. **A streak whose pay was cut a minute earlier has no near miss.** It pays Rp 50,000 for 3, and
   Rp 10,000 from 12:00. Her third order is accepted at 12:00, and nothing mentions the Rp 40,000.
   Should she be told, as she is of a per-order rate?
10. **One more delivery can take a near miss away.** Under bug 5's offer, orders at 11:20 and 11:40
    are one short of Rp 20,000. With another at 12:30 there's no near miss, though she was still one
    short when the easier terms ended. Should that count?
11. **A rider can be one short of a streak that would never be paid.** A group has Rp 4,000 an order,
    and Rp 10,000 for a streak of 3. After two orders she's told that she missed Rp 2,000. With a
    third, the streak is set aside. This is like item 3, but has no break.
