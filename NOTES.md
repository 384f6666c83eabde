# Notes

## Open questions
- **How far does "mutually exclusive" reach?** It's taken to mean that the offers of one group never
  pay for the same work. So a rider can still earn a lunch offer and a dinner offer of one group.
  If a platform allows only one offer of a group in all, the expected total is too high.
- **Which terms does a streak use, if they change partway?** Each order is judged by the terms in
  force when it was accepted, so the order that completes the streak sets its length and its pay.
- **What counts as "narrowly" missed?** It's taken to be 10 minutes, or one order.
- **Is there more than one platform?** The spec names none, so all offers and orders are one
  platform's.
- **May volunteers see a rider's records?** The spec doesn't say so, and they can't.

## Rules that must always hold
1. My order is paid by the terms in force when I accepted it, whatever changes before I deliver it.
2. A minute that I worked counts once, however many orders I was carrying.
3. Mutually exclusive offers never pay me twice for the same work, and I get the best-paying choice.
4. My missing payments add up to exactly what I'm short, in whole rupiah.
5. A day's figures are the same whichever dates I ask about.
6. Nobody else sees or changes my records, and only volunteers change the offers.
