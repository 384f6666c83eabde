# Notes

## Open questions
None.

## Rules that must always hold
1. My order is paid by the terms in force when I accepted it, whatever changes before I deliver it.
2. A minute that I worked counts once, however many orders I was carrying. So a day's districts
   have exactly its working minutes between them.
3. The offers of an exclusive group never pay me twice for the same work, and I get the choice that
   pays the most in all.
4. My missing payments add up to exactly what I'm short, in whole rupiah.
5. A day's figures, near misses and explanations are the same whichever dates I ask about. So are a
   pay period's figures and lines.
6. Nobody else sees or changes my records, and only volunteers change the offers.
7. If I'm told that an order narrowly missed a per-order bonus, then accepting it at that other
   minute would have raised its rate by exactly the amount shown.
8. If some minute within 10 of my acceptance had a higher rate, I'm told.
9. If I'm told that an hour narrowly missed a guarantee, then earning that top-up too would have
   raised my bonuses in all by at least the amount shown.
10. Every rupiah of my payouts counts exactly once, on a day that its payout covers.
11. A pay period's payouts leave nothing over while any of its days is short.
12. Each order's fare is shown under its own district, on the day that I accepted it.
13. If I'm told that other terms, or one order, cost me a streak, then that one change would have given me another.

## Other rules
Accounts
- All offers and orders are one platform's.
- Volunteers don't see a rider's records. An admin could, by replacing the rider's token.
- An account has one token at most. Account 1's is `ADMIN_TOKEN`, so no route can replace it.
- Ids may show how many records there are in all, but not whose they are or what's in them.

Time
- A span has its first minute and not its last, so an order accepted at 13:00 misses an offer that
  ends at 13:00. A time with seconds is refused, and not rounded.
- An order belongs to the day and the hour in which it was accepted. Its minutes count where they
  fall. Orders that were accepted in one minute are taken in the order that they were entered.
- A minute is a working minute if the rider has an order, even one that's later cancelled. It's then
  also a minute online, in that order's district.
- A district keeps its item in a day's `districts` even if all its minutes went to earlier orders
  elsewhere. A guarantee's conditions count every minute with an order in its districts, whichever
  district that list gives it to.
- Online periods may overlap in one district, but not in two.
- In an explanation, a time that isn't on the day under which it's listed has its Jakarta date, as
  in "15:00 on 2027-01-04". The midnight that ends a day is on the next day.

Offers
- A guarantee starts, changes and ends on the hour, and each hour stands alone. Only minutes and
  deliveries in its districts meet its conditions. Every fare of the hour counts against it, from
  any district, and bonuses don't.
- An hour is topped up once, whatever the guarantees' groups. The bonuses that apply are those that
  pay the most in all, so an hour may get the lower top-up if that frees a group to pay more.
- A streak is paid by its last order's terms, which set both its length and its pay.
- A streak is broken by the rider's cancellation, an order outside its districts, or more than
  `max_gap_minutes` without any order. In its districts, a customer's cancellation neither counts
  nor breaks it.
- Each streak offer counts from the rider's first delivery, and starts again after each completed
  streak or break, even if that streak is set aside. It's paid on its last order's day.
- Exclusive offers never pay for the same work, so a rider can still earn a lunch offer and a dinner
  offer of one group.
- In a group, a streak excludes the bonuses of its orders and the guarantees of the hours that it
  spans. A guarantee excludes the bonuses of the orders accepted in its hour. In a tie, the bonus
  whose work ends first applies, then one in no group, and then the offer that was recorded first.
- A bonus that's set aside names the offers of the paid bonuses that exclude it.
- An offer is refused if one with its name overlaps it in time and place.
- Case is ignored when an offer's name or an order's reference is compared, as by the database's
  `lower`. Each is kept as it was entered.
- An offer is refused if its group differs only in case from any other offer's, of whatever date.
  Groups and orders that were already saved in two cases still count as two. While both spellings
  of a group remain, its offers can't be added to or corrected, except by giving them another group.

Payouts
- A payout is for one day's work, or for a pay period of 2 to 16 days. A rider's different periods
  share no day. If a new one overlaps several, the error has the earliest. Tips shouldn't be entered.
- A payout whose `last_day` is its `day` is a one-day payout, so it may name an order.
- Each day is first settled by its one-day payouts. Their surplus stays on that day, so it never
  hides another's shortfall, even within a period.
- A payout that names an order or an offer goes to that first. Payouts for fares are then matched
  among the fares alone, as unnamed ones are, and what they leave over is one unnamed payout.
- For the rest, if the day is short by exactly one payment, it's the last such. Otherwise equal
  amounts are matched. What's left in all goes to a payment of just that size if there's one, and
  otherwise to fares before bonuses, earliest first.
- A period's payouts are then matched in the same way to what's still missing, as if its days were
  one, with all their fares before all their bonuses. What they leave over is paid on its last day.
- If an order or an offer is removed, its payouts stay, and no longer name it. They then count in no
  line's `named`. Nor does a payout for an offer that paid no bonus in the period.
- A listed payout always has `fares`, and has `last_day` if it was entered with one.

Near misses
- "Narrowly" is 10 minutes, or one order.
- A delivery's rate at a minute is what the per-order offers of its district would pay if it were
  accepted then: the best of each group (the first recorded, in a tie), plus all those in no group.
  Guarantees and streaks play no part.
- The 10 minutes after its acceptance (`too_early`) and the 10 before (`too_late`) each give one
  near miss, if their highest rate is above the rate at acceptance. It's for the difference, at the
  nearest minute with that rate.
- Its explanation gives that minute, how far away it is and both rates, and names each offer that
  would have paid more. Its `offer` is the one whose pay rises most, or the first recorded in a tie.
  An offer that's beaten in its group pays nothing, so one that takes the lead rises by all its pay.
- A guarantee's or a streak's near miss has every paid bonus that would exclude it taken off, whole
  and once, even one that's paid on another day. A guarantee is judged by its hour, and a streak by
  the orders that its near miss lists. If nothing is left, it isn't a near miss.
- An hour with some time online is a near miss if it missed each of its unmet conditions by at most
  10 minutes or one delivery, and would have been topped up.
- A streak is one if it was one delivery short. Or it would have been completed but for one
  cancellation, one order elsewhere, or one wait of up to 10 minutes too long. Or it would have been
  with the orders, or under the terms, of the 10 minutes before or after.
- A cancellation or an order elsewhere is first left out, though its minutes still aren't a wait. If
  that adds no streak, it's counted as a delivery, under its own terms. That's only tried if the
  rider cancelled it in the offer's districts, or delivered it outside them.
- Other terms judge just one order, by the length, pay and limit on waits of a version that was in
  force within 10 minutes of its acceptance. It may be any delivery since the run's last break, even
  one in a completed streak, or the order whose wait ended the run. Earlier breaks stay.
- Of several that fit, the one that adds the most is told, then the earliest order's, and then the
  earliest version. It's `too_early` if that version began after the acceptance, and otherwise
  `too_late`. The explanation names the order, and when the version began or ended.
- "Would have been" means that the offer would have had at least one more streak, with each order
  under its own terms. An order before the offer has its first terms, and one after it has its last.
  If the last streak's length isn't the run's, the explanation gives both.
- A streak's amount, before anything is taken off, is what the offer's streaks would then have come
  to in all, less what they did come to, counting any that are set aside.
- An unfinished run needs a delivery during the offer, and is judged by the first cause that fits:
  one short, a break, other terms, early orders, late orders. A break isn't blamed if the deliveries
  after it end one short. If that cause leaves nothing to gain, a later one isn't tried.

Limits
- Work may be dated in the future, or years ago.
- Dates are from 2000 to 2099, an entered amount is at most Rp 1,000,000,000, and a statement has at
  most 31 days. A rider may enter 500 each of orders, online periods and payouts for a day.
- A pay period's payout counts toward the quota of its `day` alone. If that's full, it gets
  `day_full` even if it also overlaps another period.
- An order or an online period lasts at most 24 hours. An offer has at most 500 versions, and runs
  for at most 7 days. So does a whole group, so give each week's groups new names.
- A group has a guarantee if any of its offers is one, at whatever time or place. A city-wide offer
  is also in the districts that are yet to be listed.
- Where more than four such groups were already saved, a statement can still be refused. Their offers
  can be added to or corrected, so long as that brings no group to where there are then over four.
