// A slow, plain version of the pay rules, which shares no calculation with the real one. It looks
// at each minute in turn, and tries every combination of bonuses.
import ./offers { Offer }
import ./records { OnlinePeriod, Order }
import ./times { Minute }

// `orders` has the ids of those that it's for, and `from` and `to` are its first and last minutes.
data Earned {
  group: Text?,
  amount: Int,
  orders: List<Int>,
  from: Minute,
  to: Minute,
  is_hour: Bool,
}

pub fn expected_total(published: [Offer], orders: [Order], periods: [OnlinePeriod]) -> Int {
  in_turn = orders.sorted_by(order => (order.accepted_at, order.id))
  earned = published.flat_map(offer => {
    per_order(offer, in_turn) + guarantees(offer, in_turn, periods) + streaks(offer, in_turn)
  })

  orders.sum(order => Int(order.fare)) + most_from(earned)
}

fn most_from(earned: [Earned]) -> Int {
  first = earned.first() else return 0
  compatible = earned[1..].filter(other => not clash(first, other))
  with_it = first.amount + most_from(compatible)
  if compatible.size == earned.size - 1 { with_it } else { max(with_it, most_from(earned[1..])) }
}

fn clash(a: Earned, b: Earned) -> Bool {
  share_an_hour = (a.is_hour or b.is_hour) and a.from <= b.to and b.from <= a.to
  if a.is_hour and b.is_hour { return share_an_hour }
  a.group is not none
    and a.group == b.group
    and (share_an_hour or a.orders.any(id => b.orders.has(id)))
}

fn is_in(offer: Offer, district: Str) -> Bool {
  offer.districts.size == 0 or offer.districts.any(name => name == district)
}

fn group_of(offer: Offer) -> Text? { offer.exclusive_group.map(name => Text(name)) }

fn per_order(offer: Offer, orders: [Order]) -> List<Earned> {
  :per_order(versions) = offer.terms else return []
  var earned = List<Earned>()
  for order in orders {
    at = order.accepted_at
    terms =
      versions.filter(version => version.from <= at).max_by(version => version.from) else continue
    if at < offer.ends_at and order.outcome == :delivered and is_in(offer, order.district) {
      earned.push(Earned {
        group: group_of(offer),
        amount: terms.amount,
        orders: [order.id],
        from: at,
        to: at,
        is_hour: false,
      })
    }
  }

  earned
}

fn guarantees(offer: Offer, orders: [Order], periods: [OnlinePeriod]) -> List<Earned> {
  :guarantee(versions) = offer.terms else return []
  var earned = List<Earned>(), from = offer.starts_at
  while from < offer.ends_at {
    terms = versions.filter(version => version.from <= from).max_by(version => version.from)
      else panic("no terms")
    var online = 0, working = 0, deliveries = 0, fares = 0
    for minute in from..from + 60 {
      is_working = orders.any(order => {
        order.accepted_at <= minute < order.ended_at and is_in(offer, order.district)
      })

      is_online = periods.any(period => {
        period.starts_at <= minute < period.ends_at and is_in(offer, period.district)
      })

      if is_working { working += 1 }
      if is_working or is_online { online += 1 }
      for order in orders {
        if order.accepted_at != minute { continue }
        fares += order.fare
        if order.outcome == :delivered and is_in(offer, order.district) { deliveries += 1 }
      }
    }

    if online >= terms.min_online_minutes
        and working >= terms.min_working_minutes
        and deliveries >= terms.min_deliveries
        and fares < terms.amount {
      earned.push(Earned {
        group: group_of(offer),
        amount: terms.amount - fares,
        orders: [],
        from,
        to: from + 59,
        is_hour: true,
      })
    }

    from += 60
  }

  earned
}

// Counts back from `at` to the last minute in which the rider had one of these orders.
fn idle_minutes(earlier: [Order], at: Minute) -> Int {
  var since = at
  while not earlier.is_empty() and earlier.all(order => order.ended_at < since) { since -= 1 }
  Int(at - since)
}

fn streaks(offer: Offer, orders: [Order]) -> List<Earned> {
  :streak(versions) = offer.terms else return []
  var earned = List<Earned>(), run = List<Order>()
  for i, order in orders {
    at = order.accepted_at
    terms =
      versions.filter(version => version.from <= at).max_by(version => version.from) else continue
    if at >= offer.ends_at { break }
    if terms.max_gap_minutes is some(most) and idle_minutes(orders[..i], at) > most { run.clear() }
    if order.outcome == :cancelled_by_rider or not is_in(offer, order.district) {
      run.clear()
    } else if order.outcome == :delivered {
      run.push(order)
      if run.size >= terms.deliveries {
        earned.push(Earned {
          group: group_of(offer),
          amount: terms.amount,
          orders: run.map(each => each.id),
          from: run[0].accepted_at,
          to: at,
          is_hour: false,
        })

        run.clear()
      }
    }
  }

  earned
}

// A delivery's near miss of per-order offers. `names` has those that would have paid more at
// `minute`.
pub data Missed {
  offer_id: Int,
  names: List<Text>,
  minute: Minute,
  rate_then: Int,
  rate_at_acceptance: Int,
}

// What an offer lists for this order if it's accepted at `at`, whether or not another beats it.
fn listed(offer: Offer, order: Order, at: Minute) -> Int {
  per_order(offer, [Order { ..order, accepted_at: at }]).sum(earned => earned.amount)
}

fn pays(offer: Offer, published: [Offer], order: Order, at: Minute) -> Int {
  own = listed(offer, order, at)
  is_beaten = published.any(other => {
    offer.exclusive_group is not none
      and other.exclusive_group == offer.exclusive_group
      and (listed(other, order, at), -other.id) > (own, -offer.id)
  })

  if is_beaten { 0 } else { own }
}

pub fn near_misses(published: [Offer], order: Order) -> List<Missed> {
  rate_at_acceptance = published.sum(offer => pays(offer, published, order, order.accepted_at))
  var found = List<Missed>()
  for direction in [-1, 1] {
    var minute = order.accepted_at, rate_then = rate_at_acceptance
    for distance in 1..=10 {
      at = order.accepted_at + Minute(direction * distance)
      rate = published.sum(offer => pays(offer, published, order, at))
      if rate > rate_then {
        minute = at
        rate_then = rate
      }
    }

    if rate_then == rate_at_acceptance { continue }

    var names = List<Text>(), offer_id = 0, most = 0
    for offer in published.sorted_by(each => each.id) {
      rise =
        pays(offer, published, order, minute) - pays(offer, published, order, order.accepted_at)
      if rise > 0 { names.push(offer.name) }
      if rise > most {
        offer_id = offer.id
        most = rise
      }
    }

    found.push(Missed { offer_id, names, minute, rate_then, rate_at_acceptance })
  }

  found
}
