# Reviews

## 2027-01-08, at 38e518e

Tried on the built server, with Postgres:
- Odd text, misspelled fields, impossible times, the first and last dates, and paging of long lists.
- Strangers, other riders and each role, repeats with one key, 16 callers at once, a race for a
  day's quota, and a restart.
- 250 random weeks around midnight, against a separate model of the best total and of each day's
  districts. Each day was also asked for alone, and payouts and payslip lines were added up.
- Streaks whose terms change, and over a year of one rider's history under weekly groups.

No total, payout or district figure was wrong. There are three bugs.

### Bug 1: after some months, a rider can't get a statement for even one day
**Input.** Count days from 2026-12-01, which is day 0. In each week `w` there are four city-wide
groups `g` = 0 to 3, with new names. Group `g` runs for 7 days from midnight on day `7w + 2g`, so the
groups renew on different weekdays. Each has five offers that run for all of that time:
- a guarantee of 40,000 + 1,000`g`, with `min_online_minutes` 30;
- a per-order offer of 2,000 + 100`g`;
- streaks of 10, 20 and 40 deliveries, paying 3,000 for each delivery, with no `max_gap_minutes`.

Each day the rider delivers 30 orders in tebet, one every 20 minutes from 08:00. Each takes 15
minutes and has a fare of 10,000. Enter 32 weeks, then `GET /statement?from=2026-12-01`.

**Right answer.** That day's statement. Every record was accepted, and README.md's table answers 7
days with 12 offers in each group, and 31 days with 8. This is one day with 5, and no pay period.

**What it did.** 507, "ask for less at a time", though one day is the least that she can ask for. A
day of week 32 got the same. The first day had been answered until then, so entering later work took
away an old statement. A day of the latest week took 0.03 s after one week, and 2.1 s after 31.

With streaks of 5, 10, 20, 30 and 50, the 507 comes after 11 weeks. If all the groups renew on the
same weekday, the first input is still answered after 60 weeks, in 0.07 s.

### Bug 2: a streak that was missed by two minutes has no near miss
**Input.** A city-wide streak offer runs from 10:00 to 15:00, and pays 20,000 for 4 deliveries. Its
`max_gap_minutes` is 15, and 60 in a second version from 12:00. The rider delivers orders at
10:30-10:50, 10:55-11:15, 11:58-12:20 and 12:25-12:45.

**Right answer.** A near miss of Rp 20,000. NOTES.md says that a streak is one if it would have been
completed "under the terms of the 10 minutes before or after". The terms of 12:00 allow her wait of
43 minutes. With the third order accepted at 12:00, the program does pay the Rp 20,000.

**What it did.** No bonus, and `near_misses` is empty.

### Bug 3: a rider is told she narrowly missed a streak that she wouldn't have earned
**Input.** A city-wide streak offer runs from 10:00 to 15:00, and pays 20,000. It needs 5 deliveries
with no limit on waits, and from 12:00 it needs 3 with `max_gap_minutes` 10. The rider delivers
orders at 10:30-10:50, 10:55-11:15 and 11:58-12:20.

**Right answer.** No near miss. Under the terms of 12:00, her wait of 43 minutes breaks the run, so
the offer wouldn't have had "at least one more streak", as NOTES.md requires. With the third order
accepted at 12:00, the program pays nothing.

**What it did.** A `too_early` near miss of Rp 20,000: "Order … made 3 deliveries in a row, but the
terms that asked for only 3 began at 12:00."

### For the owner to decide
These follow README.md and NOTES.md, but could hurt a rider. Each was seen.
1. **An admin can read any rider's records.** `POST /accounts/2/token` gave the admin a token that
   listed the rider's orders, and the rider's own then got 401. Rule 6 says that nobody else sees
   them. Should the rider have a part in replacing her token?
2. **Removing an offer changes riders' payouts for good.** Extra and Other each owed Rp 2,000, and a
   period's payout named Extra. A volunteer removed Extra and entered it again. The payslip then said
   that Extra was missing and Other was paid, which is the reverse of the truth. Should removal be
   refused while a payout names the offer?
3. **A broken streak's near miss can show money that she wouldn't have gained.** A group has Rp 3,000
   an order, and Rp 10,000 for a streak of 5. She delivers two, cancels one and delivers three, and
   is told that she missed Rp 4,000. Without the cancellation, her bonuses are Rp 15,000 just the
   same. Should the bonuses of the orders after the break be taken off too?
4. **So can a delivery's.** A group has a guarantee of Rp 40,000 from 12:00, and Rp 3,000 an order
   from 12:30. Her order at 12:28, with a fare of Rp 10,000, is said to have missed Rp 3,000. Whether
   it's accepted at 12:28 or at 12:30, she's owed Rp 40,000. Should the explanation say so?
5. **Names that look alike count as two.** Offers in "Peak hour" and in the same with two spaces
   both paid for one order. Order "A1" was accepted again with a zero-width space after it, and its
   fare counted twice. Should those be refused, as another case is?
6. **A district can show a fare and no minutes,** which is NOTES.md's open question. An order in
   menteng from 12:10 to 12:50, during one in tebet, gave menteng Rp 15,000 for 0 minutes. That
   misleads a rider who uses the list to choose where to ride.
