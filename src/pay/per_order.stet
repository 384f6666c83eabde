// Offers that pay a bonus for each delivery.
import ./awards { Award, Stretch, rupiah }
import ./offers { Offer, PerOrder }
import ./records { Order }
import ./times { Minute }
import ./work { Work }

// Returns the terms that pay for this order, if any do.
fn terms_for(order: Order, offer: Offer, versions: [PerOrder]) -> PerOrder? {
  claim (result is not none)
    == (order.outcome is :delivered
      and (offer.districts.is_empty() or offer.districts.has(order.district))
      and order.accepted_at < offer.ends_at
      and versions.any(version => version.from <= order.accepted_at))

  // They're the last that had come into force when it was accepted.
  claim if result is some(terms) {
    any i in 0..versions.size {
      versions[i] == terms
        and terms.from <= order.accepted_at
        and every later in i + 1..versions.size { order.accepted_at < versions[later].from }
    }
  }

  if order.outcome is not :delivered or not offer.covers(order.district) { return none }
  offers.in_force(versions, offer.ends_at, order.accepted_at)
}

// Once an order is accepted, neither a change of terms nor a slow delivery alters its bonus.
pub proof fn acceptance_fixes_the_bonus(
  order: Order,
  ended_at: Minute,
  offer: Offer,
  versions: [PerOrder],
  change: PerOrder,
) {
  require change.from > order.accepted_at, versions.size < 1 << 48
  claim terms_for(Order { ..order, ended_at }, offer, versions + [change])
    == terms_for(order, offer, versions)
}

// Whether this offer owes the order a bonus.
pub spec fn is_due(order: Order, offer: Offer, versions: [PerOrder]) -> Bool {
  order.outcome is :delivered
    and (offer.districts.is_empty() or offer.districts.has(order.district))
    and offer.starts_at <= order.accepted_at < offer.ends_at
    and any version in versions { version.from <= order.accepted_at }
}

// It's for one order, and pays what the terms did when that was accepted.
pub spec fn is_earned(award: Award, versions: [PerOrder], work: Work) -> Bool {
  if not award.stretch.is_run_of(work) { return false }
  order = work.orders[award.stretch.first]
  award.stretch.end == award.stretch.first + 1
    and award.earned_at == order.accepted_at
    and is_due(order, award.offer, versions)
    and offers.in_force(versions, award.offer.ends_at, order.accepted_at) is some(terms)
    and award.amount == terms.amount
}

pub fn find_awards(offer: Offer, versions: [PerOrder], work: Work) -> List<Award> {
  claim every award in result {
    identical(award.offer, offer) and is_earned(award, versions, work)
  }

  // No order is left out, or paid twice.
  claim every i in 0..work.orders.size {
    if is_due(work.orders[i], offer, versions) {
      any award in result { award.stretch.first == i }
    }
  }

  claim awards.are_in_turn(result)

  var found = List<Award>()
  for i in work.count_accepted_before(offer.starts_at)..work.count_accepted_before(offer.ends_at) {
    invariant every award in found {
      identical(award.offer, offer) and is_earned(award, versions, work) and award.stretch.end <= i
    }

    invariant awards.are_in_turn(found)

    order = work.orders[i]
    terms = terms_for(order, offer, versions) else continue
    found.push(Award {
      offer,
      amount: terms.amount,
      stretch: Stretch.of_order(order, i),
      earned_at: order.accepted_at,
      explanation: "Accepted at {order.accepted_at.clock(order.accepted_at.date())}, "
        + "when it paid {rupiah(terms.amount)} an order.",
    })
  }

  found
}
