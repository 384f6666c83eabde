// Explains the per-order bonuses that a delivery narrowly missed.
import ./awards { Miss, Stretch, narrow_minutes, rupiah }
import ./offers { Offer, PerOrder }
import ./rates { Gain, Listing, Side, Tariff }
import ./records { Order }
import ./times { Minute }
import ./work { Work }

// What an offer would list for this order, if it were accepted at `at`.
spec fn listed(offer: Offer, order: Order, at: Minute) -> Int {
  :per_order(versions) = offer.terms else return 0
  if order.outcome is not :delivered or not offer.covers(order.district) { return 0 }
  if at < offer.starts_at { return 0 }
  terms = offers.in_force(versions, offer.ends_at, at) else return 0
  terms.amount
}

spec fn listings_for(published: [Offer], order: Order, at: Minute) -> [Listing] {
  last = published.last() else return []
  rates.with_listing(
    listings_for(published[..published.size - 1], order, at),
    last,
    listed(last, order, at),
  )
}

spec fn rate_for(published: [Offer], order: Order, at: Minute) -> Int {
  opaque

  rates.combined(listings_for(published, order, at))
}

spec fn is_near(order: Order, at: Minute) -> Bool { -10 <= Int(at) - Int(order.accepted_at) <= 10 }

// An order was too early for the 10 minutes after its acceptance, and too late for the 10 before.
spec fn is_on_side(order: Order, at: Minute, reason: awards.Reason) -> Bool {
  is_near(order, at)
    and at != order.accepted_at
    and reason == if at > order.accepted_at { :too_early } else { :too_late }
}

// Some minute on its side would have raised the order's rate by exactly its amount.
pub spec fn is_true(miss: Miss, published: [Offer], work: Work) -> Bool {
  if not miss.stretch.is_run_of(work) { return false }
  order = work.orders[miss.stretch.first]
  miss.stretch.end == miss.stretch.first + 1
    and miss.missed_at == order.accepted_at
    and miss.amount > 0
    and any at: Minute {
      is_on_side(order, at, miss.reason)
        and rate_for(published, order, at)
          == rate_for(published, order, order.accepted_at) + miss.amount
    }
}

// If order `i` had a higher rate at `at`, there's a miss on that side for at least the difference.
spec fn is_told(misses: [Miss], published: [Offer], order: Order, i: Int, at: Minute) -> Bool {
  rise = rate_for(published, order, at) - rate_for(published, order, order.accepted_at)
  rise <= 0 or any miss in misses {
    miss.offer.terms is :per_order(_)
      and miss.stretch.first == i
      and is_on_side(order, at, miss.reason)
      and miss.amount >= rise
  }
}

// No higher rate is kept from any of the first `count` orders.
pub spec fn tells_all(misses: [Miss], published: [Offer], work: Work, count: Int) -> Bool {
  count <= work.orders.size and every i in 0..count {
    every at: Minute {
      if is_near(work.orders[i], at) { is_told(misses, published, work.orders[i], i, at) }
    }
  }
}

// Finds the deliveries whose rate would have been higher if they'd been accepted a little sooner or
// later.
pub fn find(published: [Offer], work: Work) -> List<Miss> {
  claim every miss in result {
    miss.offer.terms is :per_order(_) and is_true(miss, published, work)
  }

  claim tells_all(result, published, work, work.orders.size)

  var found = List<Miss>()
  for i, tariffs in nearby_tariffs(published, work) {
    order = work.orders[i]
    for done, side in Side.all {
      invariant every miss in found {
        miss.offer.terms is :per_order(_) and is_true(miss, published, work)
      }

      invariant tells_all(found, published, work, i)
      invariant every at: Minute {
        if (done > 0 and is_on_side(order, at, :too_late))
            or (done > 1 and is_on_side(order, at, :too_early)) {
          is_told(found, published, order, i, at)
        }
      }

      gain = find_gain(tariffs, proof_only(published), order, side) else continue
      rises = rates.rises(tariffs, order.accepted_at, gain.minute)
      most = rises.find_max_by(rise => rise) else panic("some offer pays the higher rate")
      found.push(Miss {
        offer: tariffs[most].offer,
        amount: gain.amount,
        stretch: Stretch.of_order(order, i),
        missed_at: order.accepted_at,
        reason: side.reason,
        explanation: explain_miss(order.accepted_at, side, gain, name_risers(tariffs, rises)),
      })
    }
  }

  found
}

fn find_gain(tariffs: [Tariff], published: ProofOnly<[Offer]>, order: Order, side: Side) -> Gain? {
  proved require stand_for(tariffs, published, order)

  spec actual = rate_for(published, order, order.accepted_at)
  claim if result is some(gain) {
    is_on_side(order, gain.minute, side.reason)
      and gain.amount > 0
      and rate_for(published, order, gain.minute) == actual + gain.amount
  }

  claim every at: Minute {
    if is_on_side(order, at, side.reason) {
      rate_for(published, order, at) <= actual + (result?.amount else 0)
    }
  }

  // So what `best_gain` claims of the tariffs holds of the published offers.
  prove every at: Minute {
    if is_near(order, at) {
      rates.true_rate(tariffs, at) == rate_for(published, order, at)
    }
  }

  rates.best_gain(tariffs, order.accepted_at, side)
}

fn name_risers(tariffs: [Tariff], rises: [Int]) -> List<Text> {
  var names = List<Text>()
  for position, rise in rises {
    if rise > 0 { names.push(tariffs[position].offer.name) }
  }

  names
}

// Near the order's acceptance, they list just what the published offers do.
spec fn stand_for(tariffs: [Tariff], published: [Offer], order: Order) -> Bool {
  (every tariff in tariffs { tariff.offer.terms is :per_order(_) }) and every at: Minute {
    if is_near(order, at) {
      rates.listings_of(tariffs, at) == listings_for(published, order, at)
    }
  }
}

// For each order, the offers that could pay for it within a narrow margin of its acceptance.
fn nearby_tariffs(published: [Offer], work: Work) -> List<List<Tariff>> {
  claim result.size == work.orders.size
  claim every i in 0..work.orders.size { stand_for(result[i], published, work.orders[i]) }

  var found = List.filled(work.orders.size, List<Tariff>())
  for done, offer in published {
    invariant every i in 0..work.orders.size {
      stand_for(found[i], published[..done], work.orders[i])
    }

    :per_order(versions) = offer.terms else continue
    near = awards.with_narrow_margin(offer.window())
    spec before = found
    for i in work.count_accepted_before(near.start)..work.count_accepted_before(near.end) {
      invariant every k in 0..work.orders.size {
        if k < i {
          stand_for(found[k], published[..done + 1], work.orders[k])
        } else {
          identical(found[k], before[k])
        }
      }

      order = work.orders[i]
      if order.outcome is not :delivered or not offer.covers(order.district) { continue }

      (from, to) = (order.accepted_at - narrow_minutes, order.accepted_at + narrow_minutes)
      tariff = Tariff { offer, versions: offers.in_force_between(versions, from, to) }
      found[i].push(tariff)
    }
  }

  found
}

fn explain_miss(accepted_at: Minute, side: Side, gain: Gain, names: [Text]) -> Text {
  date = accepted_at.date()
  distance = Int(gain.minute - accepted_at).abs().with_noun("minute", "minutes")
  "Accepted at {accepted_at.clock(date)}, {distance} too {side.name}. "
    + "At {gain.minute.clock(date)} the rate was {rupiah(gain.actual + gain.amount)} an order "
    + "instead of {rupiah(gain.actual)}, with more from {names.join(" and ")}."
}
