# Notes

## Rules that must always hold
1. My order is paid by the terms in force when I accepted it, whatever changes before I deliver it.
2. A minute that I worked counts once, however many orders I was carrying. So a day's districts
   have exactly its working minutes between them.
3. The offers of an exclusive group never pay me twice for the same work, and I get the choice that
   pays the most in all.
4. My missing payments add up to exactly what I'm short, in whole rupiah.
5. A day's figures, near misses and explanations are the same whichever dates I ask about. So are a
   pay period's figures and lines.
6. Nobody else sees or changes my records, and only volunteers change the offers.
7. If I'm told that an order narrowly missed a per-order bonus, then accepting it at that other
   minute would have raised its rate by exactly the amount shown.
8. If some minute within 10 of my acceptance had a higher rate, I'm told.
9. If I'm told that an hour narrowly missed a guarantee, then earning that top-up too would have
   raised my bonuses in all by at least the amount shown.
10. Every rupiah of my payouts counts exactly once, on a day that its payout covers.
11. A pay period's payouts leave nothing over while any of its days is short.
12. Each order's fare is shown under its own district, on the day that I accepted it.
13. If I'm told that other terms, or one order, cost me a streak, then that one change would have
    given me another.

## Other rules
These are the rules that neither SPEC.md nor README.md gives.

Accounts
- All offers and orders are one platform's.
- Ids may show how many records there are in all, but not whose they are or what's in them.

Time
- A span has its first minute and not its last, so an order accepted at 13:00 misses an offer that
  ends at 13:00. A time with seconds is refused, and not rounded.
- An order belongs to the day and the hour in which it was accepted. Its minutes count where they
  fall. Orders that were accepted in one minute are taken in the order that they were entered.
- A minute with an order, even one that's later cancelled, is a working minute and a minute online in
  that order's district. A guarantee counts it there, whichever district the day's list gives it to.
- Online periods may overlap in one district, but not in two.
- In an explanation, a time that isn't on the day under which it's listed has its Jakarta date, as
  in "15:00 on 2027-01-04". The midnight that ends a day is on the next day.

Entering offers and orders
- An offer is refused if one with its name overlaps it in time and place.
- Case is ignored when an offer's name or an order's reference is compared, as by the database's
  `lower`. Each is kept as it was entered.
- Groups and orders that were already saved in two cases still count as two. While both spellings
  of a group remain, its offers can't be added to or corrected, except by giving them another group.
- For the limit of four groups, a group has a guarantee if any of its offers is one, at whatever time
  or place. A city-wide offer is also in the districts that are yet to be listed.
- Where more than four such groups were already saved, a statement can still be refused. Their offers
  can be added to or corrected, so long as that brings no group to where there are then over four.

Bonuses
- A guarantee starts, changes and ends on the hour, and each hour stands alone. Only minutes and
  deliveries in its districts meet its conditions. Every fare of the hour counts against it, from
  any district, and bonuses don't.
- A streak is broken by the rider's cancellation, an order outside its districts, or more than
  `max_gap_minutes` without any order. In its districts, a customer's cancellation neither counts
  nor breaks it.
- Each streak offer counts from the rider's first delivery, and starts again after each completed
  streak or break, even if that streak is set aside. It's paid on its last order's day.
- In a group, a streak excludes the bonuses of its orders and the guarantees of the hours that it
  spans. A guarantee excludes the bonuses of the orders accepted in its hour. So a rider can still
  earn a lunch offer and a dinner offer of one group.
- An hour may get the lower of two top-ups, if that frees a group to pay more. In a tie, the bonus
  whose work ends first applies, then one in no group, and then the offer that was recorded first.
- A bonus that's set aside names the offers of the paid bonuses that exclude it.

Payouts
- Tips shouldn't be entered.
- A payout whose `last_day` is its `day` is a one-day payout, so it may name an order. A listed payout
  always has `fares`, and has `last_day` if it was entered with one.
- A payout that names an order or an offer goes to that first. Payouts for fares are then matched
  among the fares alone, as unnamed ones are, and what they leave over is one unnamed payout.
- For the rest, if the day is short by exactly one payment, it's the last such. Otherwise equal
  amounts are matched. What's left in all goes to a payment of just that size if there's one, and
  otherwise to fares before bonuses, earliest first.
- A pay period's payouts are matched in the same way, as if its days were one, with all their fares
  before all their bonuses. The surplus of a one-day payout stays on its day, so it never hides
  another's shortfall, even within a pay period.
- If an order or an offer is removed, its payouts stay, and no longer name it. They then count in no
  line's `named`. Nor does a payout for an offer that paid no bonus in the pay period.

Near misses of a delivery or an hour
- A delivery's rate at a minute is what the per-order offers of its district would pay if it were
  accepted then: the best of each group (the first recorded, in a tie), plus all those in no group.
- The 10 minutes after its acceptance (`too_early`) and the 10 before (`too_late`) each give one near
  miss at most, at the nearest minute with their highest rate. Its explanation gives that minute, how
  far away it is and both rates, and names each offer that would have paid more.
- Its `offer` is the one whose pay rises most, or the first recorded in a tie. An offer that's beaten
  in its group pays nothing, so one that takes the lead rises by all its pay.
- An hour with some time online is a near miss (`hour_fell_short`) if it missed each of its unmet
  conditions by at most 10 minutes or one delivery, and would have been topped up.

Near misses of a streak
- An unfinished run needs a delivery during the offer, and is judged by the first of these causes
  that fits. If that cause leaves nothing to gain, a later one isn't tried.
  1. It was one delivery short (`one_delivery_short`).
  2. One break cost a streak (`streak_broken`): a cancellation, an order elsewhere, or a wait of up
     to 10 minutes too long. Such an order is first left out, though its minutes still aren't a wait.
     If that adds no streak, it's counted as a delivery, but only if the rider cancelled it in the
     offer's districts, or delivered it outside them.
  3. One order's terms cost a streak. That order alone is judged by the length, pay and limit on
     waits of a version that was in force within 10 minutes of its acceptance, and earlier breaks
     stay. It may be any delivery since the run's last break, even one in a completed streak. Or it
     may be the order whose wait ended the run, even a customer's cancellation. Of several that fit,
     the one that adds the most is told, then the earliest order's, and then the earliest version.
     It's `too_early` if that version began after the acceptance, and otherwise `too_late`. The
     explanation names the order, and when the version began or ended.
  4. The orders of the 10 minutes before the offer would have added a streak, under its first terms
     (`too_early`).
  5. Those of the 10 minutes after it would have, under its last terms (`too_late`).
- A break isn't blamed if the deliveries after it end one short.
- Causes 2 to 5 fit only if the offer would have had at least one more streak, with each other order
  under its own terms. If the last streak's length isn't the run's, the explanation gives both. The
  amount, before any bonus is taken off, is what the offer's streaks would then have come to in all,
  less what they did come to, counting any that are set aside.

Limits
- Dates are from 2000 to 2099, so work may be dated in the future, or years ago.
- An entered amount is at most Rp 1,000,000,000.
- A rider may enter 500 each of orders, online periods and payouts for a day. A pay period's payout
  counts toward the quota of its `day` alone. If that's full, it gets `day_full` even if it also
  overlaps another pay period.
- An offer has at most 500 versions, and runs for at most 7 days. So does a whole group, so give each
  week's groups new names.
- An order or an online period lasts at most 24 hours, and a statement has at most 31 days.
