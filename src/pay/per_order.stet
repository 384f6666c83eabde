// Offers that pay a bonus for each delivery.
import ./awards { Award, Miss, Reason, Stretch, rupiah }
import ./offers { Amount, Offer, PerOrder }
import ./records { Order }
import ./times { Minute, Span }
import ./work { Work }

// Returns the terms that pay for this order, if any do.
fn terms_for(order: Order, offer: Offer, versions: [PerOrder]) -> PerOrder? {
  claim (result is not none)
    == (order.outcome is :delivered
      and (offer.districts.is_empty() or offer.districts.has(order.district))
      and order.accepted_at < offer.ends_at
      and versions.any(version => version.from <= order.accepted_at))

  // They're the last that had come into force when it was accepted.
  claim if result is some(terms) {
    any i in 0..versions.size {
      versions[i] == terms
        and terms.from <= order.accepted_at
        and every later in i + 1..versions.size { order.accepted_at < versions[later].from }
    }
  }

  if order.outcome is not :delivered or not offer.covers(order.district) { return none }
  offers.in_force(versions, offer.ends_at, order.accepted_at)
}

// Once an order is accepted, neither a change of terms nor a slow delivery alters its bonus.
pub proof fn acceptance_fixes_the_bonus(
  order: Order,
  ended_at: Minute,
  offer: Offer,
  versions: [PerOrder],
  change: PerOrder,
) {
  require change.from > order.accepted_at, versions.size < 1 << 48
  claim terms_for(Order { ..order, ended_at }, offer, versions + [change])
    == terms_for(order, offer, versions)
}

pub fn find_awards(offer: Offer, versions: [PerOrder], work: Work) -> List<Award> {
  var found = List<Award>()
  for i in work.count_accepted_before(offer.starts_at)..work.count_accepted_before(offer.ends_at) {
    order = work.orders[i]
    terms = terms_for(order, offer, versions) else continue
    found.push(Award {
      offer,
      amount: terms.amount,
      stretch: Stretch.of_order(order, i),
      earned_at: order.accepted_at,
      explanation: "Accepted at {order.accepted_at.clock()}, when it paid {rupiah(terms.amount)} an order.",
    })
  }

  found
}

// Finds the deliveries that would have earned more if they'd been accepted a little sooner or
// later.
pub fn find_misses(offer: Offer, versions: [PerOrder], work: Work) -> List<Miss> {
  near = awards.with_narrow_margin(offer.window())
  var found = List<Miss>()
  for i in work.count_accepted_before(near.start)..work.count_accepted_before(near.end) {
    order = work.orders[i]
    if order.outcome is not :delivered or not offer.covers(order.district) { continue }

    (better, period) = best_nearby(versions, offer.ends_at, order.accepted_at)
    earned: Int = terms_for(order, offer, versions)?.amount else 0
    amount = Amount.of(better - earned) else continue
    (reason, timing) = if order.accepted_at < period.start {
      minutes = Int(period.start - order.accepted_at).with_noun("minute", "minutes")
      (
        Reason.too_early,
        "{minutes} too early for {rupiah(better)} an order, which began at {period.start.clock()}",
      )
    } else {
      minutes = (Int(order.accepted_at - period.end) + 1).with_noun("minute", "minutes")
      (
        Reason.too_late,
        "{minutes} too late for {rupiah(better)} an order, which ended at {period.end.clock()}",
      )
    }

    found.push(Miss {
      offer,
      amount,
      stretch: Stretch.of_order(order, i),
      missed_at: order.accepted_at,
      reason,
      explanation: "Accepted at {order.accepted_at.clock()}, {timing}.",
    })
  }

  found
}

// The highest bonus that's in force within a narrow margin of `at`, and when that is.
fn best_nearby(versions: [PerOrder], ends_at: Minute, at: Minute) -> (Amount, Span) {
  offers.nearby(versions, ends_at, at, awards.narrow_minutes)
      .map(i => (versions[i].amount, offers.period_of(versions, i, ends_at)))
      .max_by(((amount, _)) => amount)
    else panic("`at` is within a narrow margin of the offer")
}
