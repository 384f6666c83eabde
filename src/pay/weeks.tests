// Draws a week of records in which one day's pay often depends on another day's. Offers tend to
// start and end near midnight or noon, and orders to fall near an offer's start or end.
import random { Rng }
import time { Date }
import ./offers { Guarantee, Offer, PerOrder, Streak }
import ./records { District, OnlinePeriod, Order, Payout }
import ./samples { at, online, order }
import ./times { Minute }

pub data Week {
  published: List<Offer>,
  orders: List<Order>,
  periods: List<OnlinePeriod>,
  payouts: List<Payout>,
}

// The rider is sometimes online in the last, but never has an order there.
pub const districts: List<District> = ["tebet", "menteng", "senen"]

// The week, and a day on each side.
pub fn dates() -> List<Date> { at(-24).date().through(at(7 * 24).date()) }

pub fn some_week(edit rng: Rng) -> Week {
  published = List.filled_by(5 + rng.below(8), i => some_offer(edit rng, i + 1))
  var orders = List<Order>()
  for offer in published {
    for edge in [offer.starts_at, offer.ends_at] {
      for _ in 0..rng.below(4) { orders.push(some_order(edit rng, orders.size + 1, edge)) }
    }
  }

  periods = List.filled_by(5, i => {
    starts_at = at(34 * i, rng.below(600))
    period = online(starts_at, starts_at + Minute(some_length(edit rng)), districts[rng.below(3)])
    OnlinePeriod { ..period, id: i + 1 }
  })

  payouts = List.filled_by(4, i => {
    day = at(24 * rng.below(8)).date()
    Payout { id: i + 1, day, amount: 1 + rng.below(90), order_id: none, offer_id: none }
  })

  Week { published, orders, periods, payouts }
}

// Each day begins a group, whose streak and guarantee run into the next day's. Two groups would top
// up each day's hour of work, so the first day's best choice can depend on the last day's.
pub fn some_linked_week(edit rng: Rng) -> Week {
  var published = List<Offer>(), orders = List<Order>()
  hour = [0, 12, 23][rng.below(3)]
  for day in 0..7 {
    (from, ends_at) = (at(24 * day + hour), at(24 * day + hour + 25))
    kinds: List<offers.Terms> = [
      :streak([Streak { from, amount: 10 + rng.below(20), deliveries: 2 }]),
      :guarantee([Guarantee { from, amount: 30 + rng.below(9), min_online_minutes: 10 }]),
    ]
    for terms in kinds {
      published.push(samples.offer(published.size + 1, terms, ends_at, "day {day}"))
    }

    placed = order(from + Minute(rng.below(2) * 50), fare: 1)
    orders.push(Order { ..placed, id: day + 1, reference: "R{day}" })
  }

  Week { published, orders, periods: [], payouts: [] }
}

// One of a linked week's streaks falls a delivery short, so only its near miss links its two days.
pub fn some_week_linked_by_a_miss(edit rng: Rng) -> Week {
  var week = some_linked_week(edit rng)
  edit missed = week.published[2 * (2 + rng.below(4))]
  missed.terms = :streak([Streak { from: missed.starts_at, amount: 100, deliveries: 3 }])
  week
}

// Cuts `dates()` into pay periods, some of which have no payout, and adds one-day payouts too. Many
// amounts are those of fares, or of several, so that they match.
pub fn Week.add_payslips(edit self, edit rng: Rng) {
  all = dates()
  var first = 0
  while first < all.size {
    last = first + rng.below(all.size - first)
    for _ in 0..rng.below(5) { @add_payout(edit rng, all[first], all[last]) }
    first = last + 1
  }

  for _ in 0..rng.below(8) {
    day = all[rng.below(all.size)]
    @add_payout(edit rng, day, day)
  }
}

fn Week.add_payout(edit self, edit rng: Rng, day: Date, last_day: Date) {
  covered = @orders.filter(each => day <= each.accepted_at.date() <= last_day)
  some_fares = covered.filter(_ => rng.below(5) > 0).sum(each => Int(each.fare))
  amount = [1 + rng.below(9), 1 + rng.below(150), max(some_fares, 1)][rng.below(3)]
  var payout = Payout { id: @payouts.size + 1, day, last_day, amount }
  match rng.below(4) {
    0 => payout.fares = true
    1 => payout.offer_id = rng.choice(@published)?.id
    2 if day == last_day => payout.order_id = rng.choice(covered)?.id
    else => {}
  }

  @payouts.push(payout)
}

// Some orders and periods are as long as they may be.
fn some_length(edit rng: Rng) -> Int {
  if rng.below(3) == 0 { 1440 - rng.below(20) } else { 1 + rng.below(90) }
}

fn some_order(edit rng: Rng, id: Int, near: Minute) -> Order {
  outcome: records.Outcome = if rng.below(12) == 0 { :cancelled_by_rider } else { :delivered }
  district = districts[if rng.below(10) == 0 { 1 } else { 0 }]
  accepted_at = near + Minute(rng.below(23) - 11)
  placed = order(accepted_at, some_length(edit rng), outcome, district, rng.below(9))
  Order { ..placed, id, reference: "R{id}" }
}

fn some_offer(edit rng: Rng, id: Int) -> Offer {
  kind = rng.below(6)
  half_days = if rng.below(10) == 0 { 14 } else if kind < 3 { 1 } else { 2 + rng.below(4) }
  var from = at(12 * rng.below(10))
  var ends_at = min(from + Minute(half_days * 720), at(7 * 24))
  if kind > 0 {
    from += Minute(rng.below(2) * rng.below(12))
    ends_at -= Minute(rng.below(2) * rng.below(12))
  }

  terms: offers.Terms = match kind {
    0 => :guarantee([Guarantee { from, amount: 1 + rng.below(9), min_online_minutes: 50 }])
    1 | 2 => :per_order([PerOrder { from, amount: 1 + rng.below(40) }])
    else => :streak([
      Streak {
        from,
        amount: 1 + rng.below(60),
        deliveries: 2 + rng.below(4),
        max_gap_minutes: if rng.below(3) == 0 { u16(rng.below(30)) } else { none },
      },
    ])
  }

  var made = samples.offer(id, terms, ends_at)
  made.exclusive_group = match rng.below(8) {
    0 | 1 => none
    2 => "rain"
    else => "peak"
  }

  made.districts = if kind == 0 {
    [districts[rng.below(3)]]
  } else if rng.below(2) == 0 {
    []
  } else {
    ["tebet"]
  }

  made
}
