// A slow, plain version of the pay rules, which shares no calculation with the real one. It looks
// at each minute in turn, and tries every combination of bonuses.
import time { Date }
import ./awards { Reason }
import ./by_district { Share }
import ./offers { Guarantee, Offer, Streak }
import ./records { OnlinePeriod, Order }
import ./times { Minute }

// `orders` has the ids of those that it's for, and `from` and `to` are its first and last minutes.
pub data Earned {
  offer_id: Int,
  group: Text?,
  amount: Int,
  orders: List<Int>,
  from: Minute,
  to: Minute,
  is_hour: Bool,
}

fn in_turn(orders: [Order]) -> List<Order> {
  orders.sorted_by(order => (order.accepted_at, order.id))
}

fn all_earned(published: [Offer], orders: [Order], periods: [OnlinePeriod]) -> List<Earned> {
  sorted = in_turn(orders)
  published.flat_map(offer => {
    per_order(offer, sorted) + guarantees(offer, sorted, periods) + streaks(offer, sorted)
  })
}

// The most that any combination pays.
pub fn expected_total(published: [Offer], orders: [Order], periods: [OnlinePeriod]) -> Int {
  orders.sum(order => Int(order.fare)) + most_from(all_earned(published, orders, periods))
}

pub data Figures {
  online_minutes: Int = 0,
  working_minutes: Int = 0,
  deliveries: Int = 0,
  fares: Int = 0,
  orders: List<Int> = [],
}

// Only the minutes and the deliveries are limited to `districts`.
fn figures(
  orders: [Order],
  periods: [OnlinePeriod],
  from: Minute,
  to: Minute,
  districts: [records.District] = [],
) -> Figures {
  var done = Figures {}
  for minute in from..to {
    is_working = orders.any(order => {
      order.accepted_at <= minute < order.ended_at and is_in(districts, order.district)
    })

    is_online = periods.any(period => {
      period.starts_at <= minute < period.ends_at and is_in(districts, period.district)
    })

    if is_working { done.working_minutes += 1 }
    if is_working or is_online { done.online_minutes += 1 }
    for order in orders {
      if order.accepted_at != minute { continue }
      done.orders.push(order.id)
      done.fares += order.fare
      if order.outcome == :delivered and is_in(districts, order.district) { done.deliveries += 1 }
    }
  }

  done
}

pub data PlainDay { done: Figures, bonuses: List<Earned>, set_aside: List<Earned> }

pub fn day(date: Date, published: [Offer], orders: [Order], periods: [OnlinePeriod]) -> PlainDay {
  earned = all_earned(published, orders, periods)
  paid = settled(earned)
  from = Minute(date.day_number() * 1440)
  listed_here = earned
    .filter(bonus => from <= bonus.to < from + 1440)
    .sorted_by(bonus => if bonus.is_hour { bonus.from } else { bonus.to })

  PlainDay {
    done: figures(orders, periods, from, from + 1440),
    bonuses: listed_here.filter(bonus => paid.has(bonus)),
    set_aside: listed_here.filter(bonus => not paid.has(bonus)),
  }
}

// It asks of each minute which of the orders that the rider then had came first.
pub fn shares(date: Date, orders: [Order]) -> List<Share> {
  from = Minute(date.day_number() * 1440)
  sorted = in_turn(orders)
  var worked_in = List<records.District>()
  for minute in from..from + 1440 {
    first = sorted.first_where(order => order.accepted_at <= minute < order.ended_at) else continue
    worked_in.push(first.district)
  }

  accepted = orders.filter(order => order.accepted_at.date() == date)
  carried_in = orders.filter(order => order.accepted_at < from < order.ended_at)
  Set.of((accepted + carried_in).map(order => order.district)).keys().sorted().map(district => {
    own = accepted.filter(order => order.district == district)
    Share {
      district,
      deliveries: own.count(order => order.outcome == :delivered),
      fares: own.sum(order => Int(order.fare)),
      working_minutes: worked_in.count(name => name == district),
    }
  })
}

fn settled(earned: [Earned]) -> List<Earned> {
  best_of(earned.sorted_by(bonus => {
    (bonus.to, bonus.is_hour, bonus.orders.last() else 0, bonus.group is not none, bonus.offer_id)
  }))
}

// The last is only chosen if that pays more, so a tie goes to those before it.
fn best_of(earned: [Earned]) -> List<Earned> {
  last = earned.last() else return []
  linked = linked_to(last, earned)
  rest = earned[..earned.size - 1].filter(other => linked.has(other))
  with_it = best_of(rest.filter(other => not clash(last, other))) + [last]
  without_it = best_of(rest)
  is_better = with_it.sum(bonus => bonus.amount) > without_it.sum(bonus => bonus.amount)
  best_of(earned.filter(other => not linked.has(other)))
    + if is_better { with_it } else { without_it }
}

// Those that clash with `first`, or with one that does, and so on.
fn linked_to(first: Earned, earned: [Earned]) -> List<Earned> {
  var linked: List<Earned> = [first], done = 0
  while done < linked.size {
    linked += earned.filter(other => clash(linked[done], other) and not linked.has(other))
    done += 1
  }

  linked
}

fn most_from(earned: [Earned]) -> Int {
  first = earned.first() else return 0
  compatible = earned[1..].filter(other => not clash(first, other))
  with_it = first.amount + most_from(compatible)
  if compatible.size == earned.size - 1 { with_it } else { max(with_it, most_from(earned[1..])) }
}

pub fn clash(a: Earned, b: Earned) -> Bool {
  share_an_hour = (a.is_hour or b.is_hour) and a.from <= b.to and b.from <= a.to
  if a.is_hour and b.is_hour { return share_an_hour }
  a.group is not none
    and a.group == b.group
    and (share_an_hour or a.orders.any(id => b.orders.has(id)))
}

fn is_in(districts: [records.District], district: Str) -> Bool {
  districts.size == 0 or districts.any(name => name == district)
}

fn group_of(offer: Offer) -> Text? { offer.exclusive_group.map(name => Text(name)) }

fn per_order(offer: Offer, orders: [Order]) -> List<Earned> {
  :per_order(versions) = offer.terms else return []
  var earned = List<Earned>()
  for order in orders {
    at = order.accepted_at
    terms =
      versions.filter(version => version.from <= at).max_by(version => version.from) else continue
    if at < offer.ends_at
        and order.outcome == :delivered
        and is_in(offer.districts, order.district) {
      earned.push(Earned {
        offer_id: offer.id,
        group: group_of(offer),
        amount: terms.amount,
        orders: [order.id],
        from: at,
        to: at,
        is_hour: false,
      })
    }
  }

  earned
}

fn guarantees(offer: Offer, orders: [Order], periods: [OnlinePeriod]) -> List<Earned> {
  :guarantee(versions) = offer.terms else return []
  var earned = List<Earned>(), from = offer.starts_at
  while from < offer.ends_at {
    terms = versions.filter(version => version.from <= from).max_by(version => version.from)
      else panic("no terms")
    done = figures(orders, periods, from, from + 60, offer.districts)
    if done.online_minutes >= terms.min_online_minutes
        and done.working_minutes >= terms.min_working_minutes
        and done.deliveries >= terms.min_deliveries
        and done.fares < terms.amount {
      earned.push(Earned {
        offer_id: offer.id,
        group: group_of(offer),
        amount: terms.amount - done.fares,
        orders: done.orders,
        from,
        to: from + 59,
        is_hour: true,
      })
    }

    from += 60
  }

  earned
}

// Counts back from `at` to the last minute in which the rider had one of these orders.
fn idle_minutes(earlier: [Order], at: Minute) -> Int {
  var since = at
  while not earlier.is_empty() and earlier.all(order => order.ended_at < since) { since -= 1 }
  Int(at - since)
}

fn streaks(offer: Offer, orders: [Order]) -> List<Earned> {
  :streak(versions) = offer.terms else return []
  var earned = List<Earned>(), run = List<Int>()
  for i, order in orders {
    at = order.accepted_at
    terms =
      versions.filter(version => version.from <= at).max_by(version => version.from) else continue
    if at >= offer.ends_at { break }
    if terms.max_gap_minutes is some(most) and idle_minutes(orders[..i], at) > most { run.clear() }
    if order.outcome == :cancelled_by_rider or not is_in(offer.districts, order.district) {
      run.clear()
    } else if order.outcome == :delivered {
      run.push(i)
      if run.size >= terms.deliveries {
        earned.push(Earned {
          offer_id: offer.id,
          group: group_of(offer),
          amount: terms.amount,
          orders: run.map(position => orders[position].id),
          from: orders[run[0]].accepted_at,
          to: at,
          is_hour: false,
        })

        run.clear()
      }
    }
  }

  earned
}

// A delivery's near miss of per-order offers. `names` has those that would have paid more at
// `minute`.
pub data Missed {
  offer_id: Int,
  names: List<Text>,
  minute: Minute,
  rate_then: Int,
  rate_at_acceptance: Int,
}

// What an offer lists for this order if it's accepted at `at`, whether or not another beats it.
fn listed(offer: Offer, order: Order, at: Minute) -> Int {
  per_order(offer, [Order { ..order, accepted_at: at }]).sum(earned => earned.amount)
}

fn pays(offer: Offer, published: [Offer], order: Order, at: Minute) -> Int {
  own = listed(offer, order, at)
  is_beaten = published.any(other => {
    offer.exclusive_group is not none
      and other.exclusive_group == offer.exclusive_group
      and (listed(other, order, at), -other.id) > (own, -offer.id)
  })

  if is_beaten { 0 } else { own }
}

pub fn near_misses(published: [Offer], order: Order) -> List<Missed> {
  rate_at_acceptance = published.sum(offer => pays(offer, published, order, order.accepted_at))
  var found = List<Missed>()
  for direction in [-1, 1] {
    var minute = order.accepted_at, rate_then = rate_at_acceptance
    for distance in 1..=10 {
      at = order.accepted_at + Minute(direction * distance)
      rate = published.sum(offer => pays(offer, published, order, at))
      if rate > rate_then {
        minute = at
        rate_then = rate
      }
    }

    if rate_then == rate_at_acceptance { continue }

    var names = List<Text>(), offer_id = 0, most = 0
    for offer in published.sorted_by(each => each.id) {
      rise =
        pays(offer, published, order, minute) - pays(offer, published, order, order.accepted_at)
      if rise > 0 { names.push(offer.name) }
      if rise > most {
        offer_id = offer.id
        most = rise
      }
    }

    found.push(Missed { offer_id, names, minute, rate_then, rate_at_acceptance })
  }

  found
}

// A near miss of a guarantee or a streak. `at` decides its day, and `from` and `to` are as for an
// Earned. `rivals` are the paid bonuses that have been taken off its amount.
pub data Narrow {
  reason: Reason,
  amount: Int,
  orders: List<Int>,
  at: Minute,
  from: Minute,
  to: Minute,
  rivals: List<Earned> = [],
  blame: Blame = :other,
}

// The order that a streak's near miss has to name, by its id, and any time.
pub type Blame = had_to_count(Int) | other_terms(order: Int, began_or_ended: Minute) | other

// The near misses of a guarantee or a streak, given every bonus that the rider is paid.
pub fn missed(
  offer: Offer,
  paid: [Earned],
  orders: [Order],
  periods: [OnlinePeriod],
) -> List<Narrow> {
  (missed_hours(offer, orders, periods) + missed_streaks(offer, orders))
    .map(miss => {
      imagined = Earned {
        offer_id: offer.id,
        group: group_of(offer),
        amount: miss.amount,
        orders: miss.orders,
        from: miss.from,
        to: miss.to,
        is_hour: miss.reason == :hour_fell_short,
      }

      rivals = paid.filter(bonus => clash(bonus, imagined))
      Narrow { ..miss, amount: miss.amount - rivals.sum(bonus => bonus.amount), rivals }
    })
    .filter(miss => miss.amount > 0)
}

fn missed_hours(offer: Offer, orders: [Order], periods: [OnlinePeriod]) -> List<Narrow> {
  :guarantee(versions) = offer.terms else return []
  easier = versions.map(terms => Guarantee {
    ..terms,
    min_online_minutes: max(terms.min_online_minutes - 10, 1),
    min_working_minutes: max(terms.min_working_minutes - 10, 0),
    min_deliveries: terms.min_deliveries.saturating_sub(1),
  })

  earned = all_earned([offer], orders, periods)
  all_earned([Offer { ..offer, terms: :guarantee(easier) }], orders, periods)
    .filter(hour => not earned.has(hour))
    .map(hour => Narrow {
      reason: :hour_fell_short,
      amount: hour.amount,
      orders: hour.orders,
      at: hour.from,
      from: hour.from,
      to: hour.to,
    })
}

// What happens to a streak, in turn. A `slip` is an order that breaks it, and a `wait` comes before
// an order that was accepted `excess` minutes too late.
type Event =
  | delivery(position: Int, terms: Streak)
  | slip(position: Int, terms: Streak)
  | wait(position: Int, excess: Int)

// The events of the orders that were accepted from `from` up to `to`. One before the offer has its
// first terms, and one after it has its last.
fn events(offer: Offer, orders: [Order], from: Minute, to: Minute) -> List<Event> {
  :streak(versions) = offer.terms else return []
  var found = List<Event>()
  for i, order in orders {
    at = order.accepted_at
    if not (from <= at < to) { continue }
    terms = versions.last_where(version => version.from <= at) else versions[0]
    if terms.max_gap_minutes is some(most) {
      excess = idle_minutes(orders[..i], at) - Int(most)
      if excess > 0 { found.push(:wait(position: i, excess: excess)) }
    }

    if order.outcome == :cancelled_by_rider or not is_in(offer.districts, order.district) {
      found.push(:slip(position: i, terms: terms))
    } else if order.outcome == :delivered {
      found.push(:delivery(position: i, terms: terms))
    }
  }

  found
}

// Returns what each streak pays, and the deliveries that are left over at the end.
fn play(history: [Event]) -> (List<Int>, List<(Int, Streak)>) {
  var paid = List<Int>(), run = List<(Int, Streak)>()
  for event in history {
    if event is :delivery(position, terms) {
      run.push((position, terms))
      if run.size < terms.deliveries { continue }
      paid.push(terms.amount)
    }

    run.clear()
  }

  (paid, run)
}

// A night that differs from the real one in one thing.
data Change { reason: Reason, history: List<Event>, blame: Blame = :other }

// Wherever a run ends unfinished, this plays the whole night again with one thing changed. If that
// has more streaks, the amount is what they come to, less what the real night's did.
fn missed_streaks(offer: Offer, entered: [Order]) -> List<Narrow> {
  :streak(versions) = offer.terms else return []
  orders = in_turn(entered)
  before = events(offer, orders, offer.starts_at - 10, offer.starts_at)
  during = events(offer, orders, offer.starts_at, offer.ends_at)
  after = events(offer, orders, offer.ends_at, offer.ends_at + 10)

  var found = List<Narrow>()
  for end in 0..=during.size {
    if during.get(end) is some(:delivery(_, _)) { continue }
    so_far = during[..end]
    run = play(so_far).1
    (last, terms) = run.last() else continue

    one_more = so_far + [Event.delivery(position: last, terms: terms)] + during[end..]
    var changes: List<Change> = [Change { reason: :one_delivery_short, history: one_more }]
    var suspects = List.filled_by(end, i => i).filter(i => unbroken(so_far[i..]).size == end - i)
    if end < during.size and not ends_one_short(unbroken(during[end + 1..])) {
      changes += without_break(offer, orders, during, end)
      if during[end] is :wait(_, _) { suspects.push(end) }
    }

    // The sort is stable, so a tie goes to the earliest order, and then to the earliest version.
    changes += suspects
      .flat_map(i => under_other_terms(offer, orders, during, i))
      .sorted_by(change => -play(change.history).0.sum())

    if unbroken(so_far).size == end {
      changes.push(Change { reason: :too_early, history: unbroken(before.reversed()) + during })
    }

    if end == during.size {
      changes.push(Change { reason: :too_late, history: during + unbroken(after) })
    }

    paid = play(during).0
    change = changes.first_where(each => play(each.history).0.size > paid.size) else continue
    amount = play(change.history).0.sum() - paid.sum()
    counted = run.map(delivery => orders[delivery.0].id)
    (from, to) = (orders[run[0].0].accepted_at, orders[last].accepted_at)
    found.push(Narrow {
      reason: change.reason,
      amount,
      orders: counted,
      at: to,
      from,
      to,
      blame: change.blame,
    })
  }

  found
}

fn ends_one_short(deliveries: [Event]) -> Bool {
  left = play(deliveries).1
  left.last() is some(latest) and left.size + 1 == latest.1.deliveries
}

// The break at `end` is left out, or else its order is counted.
fn without_break(offer: Offer, orders: [Order], during: [Event], end: Int) -> List<Change> {
  if during[end] is :wait(_, excess) and excess > 10 { return [] }
  var changes: List<Change> = [
    Change { reason: :streak_broken, history: during[..end] + during[end + 1..] },
  ]
  :slip(position, terms) = during[end] else return changes

  order = orders[position]
  wanted: records.Outcome = if is_in(offer.districts, order.district) {
    :cancelled_by_rider
  } else {
    :delivered
  }

  if order.outcome == wanted {
    var history = copy during
    history[end] = :delivery(position: position, terms: terms)
    changes.push(Change { reason: :streak_broken, history, blame: :had_to_count(order.id) })
  }

  changes
}

// The order of event `i` is judged by the terms of each minute within 10 of its acceptance.
fn under_other_terms(offer: Offer, orders: [Order], during: [Event], i: Int) -> List<Change> {
  :streak(versions) = offer.terms else return []
  (:delivery(position, _) | :wait(position, _)) = during[i] else return []
  order = orders[position]

  var changes = List<Change>()
  for at in order.accepted_at - 10..min(order.accepted_at + 11, offer.ends_at) {
    version = versions.find_last_where(each => each.from <= at) else continue
    terms = versions[version]
    var history = copy during[..i]
    if terms.max_gap_minutes is some(most) {
      excess = idle_minutes(orders[..position], order.accepted_at) - Int(most)
      if excess > 0 { history.push(:wait(position: position, excess: excess)) }
    }

    for event in during[i..] {
      match event {
        :wait(own, _) if own == position => {}
        :delivery(own, _) if own == position =>
          history.push(:delivery(position: position, terms: terms))
        else => history.push(event)
      }
    }

    (reason, began_or_ended) = if terms.from > order.accepted_at {
      (Reason.too_early, terms.from)
    } else {
      (Reason.too_late, versions.get(version + 1)?.from else offer.ends_at)
    }

    changes.push(Change {
      reason,
      history,
      blame: :other_terms(order: order.id, began_or_ended: began_or_ended),
    })
  }

  changes
}

// The deliveries before the first break.
fn unbroken(history: [Event]) -> List<Event> {
  copy history[..history.find_where(event => event is not :delivery(_, _)) else history.size]
}

// The groups with a guarantee that have an offer in this district at this minute.
fn groups_at(published: [Offer], district: Str, minute: Minute) -> Set<Text> {
  Set.of(
    published
      .filter(
        offer => offer.starts_at <= minute < offer.ends_at and is_in(offer.districts, district)
      )
      .filter_map(offer => group_of(offer))
      .filter(
        group => published.any(offer => group_of(offer) == group and offer.terms is :guarantee(_))
      )
  )
}

// The groups of each time and place that has over four, and that a change brought one to.
pub fn crowds(
  before: [Offer],
  after: [Offer],
  districts: [Str],
  from: Minute,
  to: Minute,
) -> List<Set<Text>> {
  var found = List<Set<Text>>()
  for district in districts {
    for minute in from..to {
      groups = groups_at(after, district, minute)
      if groups.size > 4 and not groups_at(before, district, minute).has_all(groups) {
        found.push_unique(groups)
      }
    }
  }

  found
}
