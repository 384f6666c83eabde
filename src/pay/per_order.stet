// Offers that pay a bonus for each delivery.
import ./awards { Award, Stretch, rupiah }
import ./offers { Offer, PerOrder }
import ./records { Order }
import ./times
import ./work { Work }

// Returns the terms that pay for this order, if any do.
fn terms_for(order: Order, offer: Offer, versions: [PerOrder]) -> PerOrder? {
  claim (result is not none)
    == (order.outcome is :delivered
      and (offer.districts.is_empty() or offer.districts.has(order.district))
      and order.accepted_at < offer.ends_at
      and versions.any(version => version.from <= order.accepted_at))

  // They're the last that had come into force when it was accepted.
  claim if result is some(terms) {
    any i in 0..versions.size {
      versions[i] == terms
        and terms.from <= order.accepted_at
        and every later in i + 1..versions.size { order.accepted_at < versions[later].from }
    }
  }

  if order.outcome is not :delivered or not offer.covers(order.district) { return none }
  offers.in_force(versions, offer.ends_at, order.accepted_at)
}

// Once an order is accepted, neither a change of terms nor a slow delivery alters its bonus.
pub proof fn acceptance_fixes_the_bonus(
  order: Order,
  ended_at: times.Minute,
  offer: Offer,
  versions: [PerOrder],
  change: PerOrder,
) {
  require change.from > order.accepted_at, versions.size < 1 << 48
  claim terms_for(Order { ..order, ended_at }, offer, versions + [change])
    == terms_for(order, offer, versions)
}

pub fn find_awards(offer: Offer, versions: [PerOrder], work: Work) -> List<Award> {
  var found = List<Award>()
  for i in work.count_accepted_before(offer.starts_at)..work.count_accepted_before(offer.ends_at) {
    order = work.orders[i]
    terms = terms_for(order, offer, versions) else continue
    found.push(Award {
      offer,
      amount: terms.amount,
      stretch: Stretch { from: order.accepted_at, to: order.accepted_at, first: i, end: i + 1 },
      earned_at: order.accepted_at,
      explanation: "Accepted at {order.accepted_at.clock()}, when it paid {rupiah(terms.amount)} an order.",
    })
  }

  found
}
