// The headings follow the causes, in the order that they're tried.
import random { Rng }
import ./explanations { orders_named, read_times }
import ./nights { Night, days_of, expect_plain_misses, some_order }
import ./samples { at, each_order, grouped, monday, needs, offer, order }
import ./statement { NearMiss, amounts, misses, on_monday, told }
import ./streaks { lettered, orders_from, three_in_a_row, with_streak, with_third }
import ./times

// ## One delivery short, or one break

fn streak_reasons(letters: Str) -> List<Reason> {
  five = Streak { ..three_in_a_row(), deliveries: 5 }
  with_streak(orders_from(letters), [five]).near_misses.map(miss => miss.reason)
}

test streak_reasons {
  "ddd"         => []
  "dddd"        => [:one_delivery_short]
  "ddddd"       => []
  "ddddrdddd"   => [:one_delivery_short, :one_delivery_short]
  "drdddd"      => [:one_delivery_short]
  "ddrddd"      => [:streak_broken]
  "ddeddd"      => [:streak_broken]
  "dd..ddd"     => [:streak_broken]
  "ddrdddddddd" => [:streak_broken]
  "ddrddddd"    => []
  "ddrdd"       => [:streak_broken]
  "ddedd"       => [:streak_broken]
  "ddrd"        => []
  "ddrrddd"     => []
  "dd...ddd"    => []
  "dd..rddd"    => []
}

test "a missed streak says what ended it" {
  for (letters, ending) in [
    ("ddr", "you cancelled order 11:20"),
    ("dde", "order 11:20 was outside the offer's districts"),
    ("dd...d", "you went 30 minutes without an order, where 15 were allowed"),
    ("dd", "you delivered no other order that was accepted before the offer ended at 13:00"),
  ] {
    expect misses(with_streak(orders_from(letters), ends_at: at(13)))
      == ["9000: You had 2 of the 3 deliveries in a row, and then {ending}."]
  }

  four = Streak { ..three_in_a_row(), deliveries: 4 }
  expect misses(with_streak(orders_from("ddrdd"), [four], ends_at: at(13))) == [
    "9000: You had 2 of the 4 deliveries in a row, and then you cancelled order 11:20. "
      + "Without that one break, you'd have completed another streak.",
  ]
}

test "a break only costs a streak that the later orders' own terms would have paid" {
  harder: List<Streak> = [needs(4, at(11), amount: 9000), needs(6, at(11, 25))]
  expect amounts(with_streak(orders_from("ddcdd"), harder)) == []
  expect misses(with_streak(orders_from("ddrdd"), harder)) == []

  easier: List<Streak> = [needs(6, at(11), amount: 9000), needs(4, at(11, 25))]
  expect amounts(with_streak(orders_from("ddcdd"), easier)) == [20_000]
  expect misses(with_streak(orders_from("ddrdd"), easier)) == [
    "20000: You had 2 of the 6 deliveries in a row, and then you cancelled order 11:20. "
      + "Without that one break, you'd have completed another streak. "
      + "The terms had changed, so it would have needed 4.",
  ]
}

test "the minutes of an order that's left out aren't a wait" {
  orders = with_third(lettered([1100, 1120, 1140, 1200, 1220]), :cancelled_by_rider)
  day = with_streak(orders, [needs(4, max_gap_minutes: 5)])
  expect told(day) == ["streak_broken 20000 AB"]
  expect misses(day)[0].ends_with("Without that one break, you'd have completed another streak.")
}

test "a rider is told of the one order that had to count" {
  five = lettered([1100, 1120, 1140, 1200, 1220])
  for (orders, ending) in [
    (with_third(five, :cancelled_by_rider), "you cancelled order C"),
    (with_third(five, :delivered, "menteng"), "order C was outside the offer's districts"),
  ] {
    day = with_streak(orders, [needs(5)])
    expect amounts(day) == [] and told(day) == ["streak_broken 20000 AB"]
    expect day.near_misses[0].explanation
      == "You had 2 of the 5 deliveries in a row, and then {ending}. "
        + "That order had to count as a delivery for you to complete another streak."
  }
}

test "an order isn't counted if it would take two changes, or if the next run is one short" {
  five = lettered([1100, 1120, 1140, 1200, 1220])
  elsewhere = with_third(five, each(:cancelled_by_rider, :cancelled_by_customer), "menteng")
  expect told(with_streak(elsewhere, [needs(5)])) == []

  seven = with_third(lettered([1100, 1120, 1140, 1200, 1220, 1240, 1300]), :cancelled_by_rider)
  expect told(with_streak(seven, [needs(5)])) == ["one_delivery_short 20000 DEFG"]
}

test "an order that had to count is judged by its own terms, even if it's the last" {
  orders = with_third(lettered([1100, 1120, 1140]), :cancelled_by_rider)
  day = with_streak(orders, [needs(5), needs(3, at(11, 35), amount: 8000)])
  expect told(day) == ["streak_broken 8000 AB"]
}

// ## Other terms

test "a streak is narrowly missed if its terms had only just got harder" {
  harder = needs(6, at(11, 11))
  expect misses(with_streak(orders_from("ddd"), [three_in_a_row(), harder])) == [
    "9000: Order 11:20 made 3 deliveries in a row, but the terms that asked for only 3 ended at 11:11.",
  ]
  expect misses(with_streak(orders_from(".ddd"), [three_in_a_row(), harder])) == []
}

test "easier terms are no near miss if the rider's wait would have broken them" {
  orders = lettered([1030, 1055, 1158])
  for limit in [u16(10), 42] {
    expect told(with_streak(orders, [needs(5), needs(3, at(12), limit)])) == []
  }

  expect told(with_streak(orders, [needs(5), needs(3, at(12), 43)])) == ["too_early 20000 ABC"]
}

test "of several other terms, the near miss is for those that add the most, and then the earliest" {
  for (amount, wanted, began) in [
    (12_000, "too_early 12000 ABC", "12:05"),
    (8000, "too_early 8000 ABC", "12:00"),
  ] {
    versions = [needs(5), needs(3, at(12), amount: 8000), needs(3, at(12, 5), amount: amount)]
    day = with_streak(lettered([1030, 1055, 1158]), versions)
    expect told(day) == [wanted] and misses(day)[0].ends_with("began at {began}.")
  }
}

test "a rider is told of terms that would have allowed her wait" {
  versions = [needs(4, max_gap_minutes: 15), needs(4, at(12), 60)]
  for (third, wait) in [(1158, 43), (1150, 35)] {
    day = with_streak(lettered([1030, 1055, third, 1225]), versions)
    expect amounts(day) == [] and told(day) == ["too_early 20000 AB"]
    expect day.near_misses[0].explanation
      == "You had 2 of the 4 deliveries in a row, and then you went {wait} minutes without an order, "
        + "where 15 were allowed. Order C ended that wait, but the terms that allowed it began at 12:00."
  }

  expect told(with_streak(lettered([1030, 1055, 1149, 1225]), versions)) == []
  expect told(with_streak(lettered([1030, 1055, 1158, 1225, 1245]), versions))
    == ["one_delivery_short 20000 CDE"]
}

test "a rider is told of terms that had allowed her wait until just before" {
  versions = [needs(4, max_gap_minutes: 60), needs(4, at(12), 15)]
  for third in [1205, 1209] {
    day = with_streak(lettered([1050, 1115, third, 1230]), versions)
    expect told(day) == ["too_late 20000 AB"]
    expect misses(day)[0]
      .ends_with("Order C ended that wait, but the terms that allowed it ended at 12:00.")
  }

  expect told(with_streak(lettered([1050, 1115, 1210, 1230]), versions)) == []
}

test "a wait that ended in a customer's cancellation can be blamed, but not one in the rider's own" {
  versions = [needs(4, max_gap_minutes: 15), needs(4, at(12), 60)]
  orders = lettered([1030, 1055, 1158, 1225, 1245])
  expect told(with_streak(with_third(orders, :cancelled_by_customer), versions))
    == ["too_early 20000 AB"]
  expect told(with_streak(with_third(orders, :cancelled_by_rider), versions)) == []
}

test "a rider is told of terms that would have given her a second streak" {
  for (third, amount, wanted) in [
    (1201, 20_000, "too_late 20000 FGH"),
    (1209, 20_000, "too_late 20000 FGH"),
    (1210, 20_000, ""),
    (1201, 8000, "too_late 8000 FGH"),
  ] {
    orders = lettered([1120, 1140, third, 1220, 1240, 1300, 1320, 1340])
    day = with_streak(orders, [needs(3, amount: amount), needs(5, at(12))])
    expect amounts(day) == [20_000] and day.bonuses[0].orders.join("") == "ABCDE"
    expect told(day).join("") == wanted
    for miss in day.near_misses {
      expect miss.explanation
        == "Order C made 3 deliveries in a row, but the terms that asked for only 3 ended at 12:00. "
          + "With a streak that ended there, your later deliveries would have completed one more."
    }
  }
}

// ## Orders just before or after the offer

test "a streak is narrowly missed if its orders fall just outside the offer" {
  early = [order(at(10, 50)), order(at(10, 59)), order(at(11))]
  expect misses(with_streak(early, ends_at: at(13))) == [
    "9000: You had 1 of the 3 deliveries in a row, and accepted 2 more in the 10 minutes before the "
      + "offer began at 11:00.",
  ]
  expect misses(with_streak([order(at(10, 49)), early[1], early[2]], ends_at: at(13))) == []

  late = [order(at(12, 55)), order(at(13)), order(at(13, 9))]
  expect with_streak(late, ends_at: at(13)).near_misses.map(miss => miss.reason) == [:too_late]
  expect misses(with_streak([late[0], late[1], order(at(13, 10))], ends_at: at(13))) == []
  expect misses(with_streak([order(at(12, 30)), late[1], late[2]], ends_at: at(13))) == []
}

test "orders just after a streak's offer are judged by its last terms" {
  late = [order(at(12)), order(at(13)), order(at(13, 9))]
  harder: List<Streak> = [needs(3, at(11), amount: 9000), needs(6, at(12, 30))]
  expect misses(with_streak(late, harder, ends_at: at(13))) == []

  easier: List<Streak> = [needs(6, at(11), amount: 9000), needs(3, at(12, 30))]
  expect with_streak(late, easier, ends_at: at(13)).near_misses.map(miss => miss.amount) == [20_000]
}

test "orders just before a streak's offer are only a near miss if they'd add a streak" {
  // With the two early orders the first streak would end at 11:00, and the next never would.
  orders = [order(at(10, 52)), order(at(10, 56))] + orders_from("dd....dd")
  versions = [
    needs(3, at(11), amount: 9000),
    needs(2, at(11, 5)),
    needs(4, at(11, 11), amount: 5000),
  ]
  day = with_streak(orders, versions)
  expect amounts(day) == [20_000] and misses(day) == []
}

// ## The amount, for any cause

// It pays `first` for 2 from 11:00, 18,000 for 2 from 11:30, and 19,000 for 4 from 11:40.
fn rising_streak(first: offers.Amount = 4000) -> Offer {
  versions = [
    needs(2, at(11), amount: first),
    needs(2, at(11, 30), amount: 18_000),
    needs(4, at(11, 40), amount: 19_000),
  ]
  offer(1, :streak(versions), at(13))
}

test "a streak's near miss leaves out a streak that the rider earned anyway" {
  orders = [at(10, 54), at(10, 55), at(11), at(11, 30), at(11, 45)].map(time => order(time))
  day = on_monday(orders, [], [rising_streak()])
  expect amounts(day) == [18_000]
  expect day.near_misses.map(miss => (miss.reason, miss.amount)) == [(:too_early, 4000)]

  // The streak that she earned counts though it's set aside, and then 11:45's bonus comes off.
  published = [
    rising_streak(),
    each_order(2, 20_000, at(11), at(11, 1), "High"),
    each_order(3, 500, at(11, 45), at(12), "Low"),
  ]
  beaten = on_monday(orders, [], published.map(made => grouped(made)))
  expect beaten.set_aside.map(aside => Int(aside.amount)) == [18_000]
  expect beaten.near_misses.filter(miss => miss.offer_id == 1).map(miss => miss.amount) == [3500]
}

test "a streak's near miss has every streak that it would have added" {
  late = [at(12, 55), at(13), at(13, 1), at(13, 2), at(13, 3), at(13, 4)].map(time => order(time))
  jackpot = Streak { ..three_in_a_row(), amount: 1_000_000_000 }
  expect with_streak(late, [jackpot], ends_at: at(13)).near_misses.map(miss => miss.amount)
    == [2_000_000_000]
}

test "one more streak is no near miss if the streaks would have come to less" {
  // With the early orders, streaks would end at 10:54 and 11:00, and 11:30 would begin another.
  orders =
    [at(10, 53), at(10, 54), at(10, 55), at(11), at(11, 30), at(11, 45)].map(time => order(time))
  for (first, wanted) in [(4000, List<Int>()), (9000, []), (9001, [2])] {
    expect on_monday(orders, [], [rising_streak(first)]).near_misses.map(miss => miss.amount)
      == wanted
  }
}

// ## Random nights

// It runs for about an hour, with orders on both sides, and its terms may change twice.
fn some_streak_offer(edit rng: Rng) -> Offer {
  var versions = List<Streak>(), from = at(23, rng.below(50))
  count = 1 + rng.below(3)
  for _ in 0..count {
    versions.push(Streak {
      from,
      amount: 1 + rng.below(25),
      deliveries: 2 + rng.below(5),
      max_gap_minutes: if rng.below(2) == 0 { none } else { u16(rng.below(6)) },
    })

    from += times.Minute(1 + rng.below(90 / count))
  }

  offer(1, :streak(versions), from)
}

test "a streak is narrowly missed just if one small change would complete it" (seed: u32) {
  var rng = random.new(seed)
  for _ in 0..10 {
    made = some_streak_offer(edit rng)
    orders = List.filled_by(rng.below(45), id => {
      placed = some_order(edit rng, id)
      Order {
        ..placed,
        reference: "R{id}",
        ended_at: placed.accepted_at + times.Minute(rng.below(8)),
      }
    })

    expect_plain_misses(Night { published: [made], orders, periods: [] })
  }
}

// The orders are close together and the terms change often, so one change moves the later streaks.
test "a streak's near miss is for what the offer's streaks would have gained in all" (seed: u32) {
  var rng = random.new(seed)
  for _ in 0..30 {
    versions = List.filled_by(4, i => {
      Streak { from: at(23, 45 + 8 * i), amount: 1 + rng.below(25), deliveries: 2 + rng.below(4) }
    })

    orders = List.filled_by(rng.below(25), id => {
      outcome: records.Outcome = if rng.below(15) == 0 { :cancelled_by_rider } else { :delivered }
      Order { ..order(at(23, 33 + rng.below(56)), outcome: outcome), id, reference: "R{id}" }
    })

    expect_plain_misses(Night {
      published: [offer(1, :streak(versions), at(24, 17))],
      orders,
      periods: [],
    })
  }
}

// No two orders are accepted in one minute. Waits are often near the limits, which often change.
fn some_streak_night(edit rng: Rng) -> Night {
  var versions = List<Streak>(), from = at(12)
  for _ in 0..=rng.below(7) {
    limit = if rng.below(2) == 0 { none } else { some(u16([0, 3, 6, 20][rng.below(4)])) }
    versions.push(needs(2 + rng.below(6), from, limit, 1 + rng.below(25)))
    from += times.Minute(1 + rng.below(40))
  }

  var orders = List<Order>(), accepted_at = at(12)
  while accepted_at < from {
    id = orders.size
    drawn = if rng.below(2) == 0 { some_order(edit rng, id) } else { order(accepted_at) }
    ended_at = accepted_at + times.Minute(rng.below(6))
    orders.push(Order { ..drawn, id, reference: "R{id}", accepted_at, ended_at })
    accepted_at += times.Minute(1 + rng.below(if rng.below(8) == 0 { 25 } else { 5 }))
  }

  Night { published: [offer(1, :streak(versions), from)], orders, periods: [] }
}

test "near misses among changing waits and lengths agree with the plain version" (seed: u32) {
  var rng = random.new(seed)
  for _ in 0..5 { expect_plain_misses(some_streak_night(edit rng)) }
}

// The night with the one change that a near miss blames on an order, read from its explanation.
fn Night.as_told(self, miss: NearMiss) -> Night? {
  named = try orders_named(miss.explanation).first()
  var night = copy self
  edit blamed =
    night.orders.first_where(each => each.reference == named) else panic("no such order")
  match miss.reason {
    :streak_broken => {
      blamed.district = "tebet"
      blamed.outcome = if miss.explanation.contains("had to count") {
        :delivered
      } else {
        :cancelled_by_customer
      }
    }
    :too_early | :too_late => {
      edge = read_times(miss.explanation, monday)[0]
      other = if miss.reason is :too_early { edge } else { edge - 1 }
      expect Int(other - blamed.accepted_at).abs() <= 10
      night.published[0].borrow_terms(of: other, during: blamed.accepted_at)
    }
    else => return none
  }

  night
}

// For the one minute `during`, a streak's offer has the terms of another.
fn Offer.borrow_terms(edit self, of: times.Minute, during: times.Minute) {
  :streak(versions) = edit @terms else panic("it isn't a streak")
  borrowed = versions.last_where(version => version.from <= of) else panic("it hadn't begun")
  own = versions.last_where(version => version.from <= during) else panic("it hadn't begun")
  versions = versions.filter(version => version.from < during)
    + [Streak { ..borrowed, from: during }, Streak { ..own, from: during + 1 }]
    + versions.filter(version => version.from > during)
}

test "the one change that's said to have cost a streak would have earned it" (seed: u32) {
  var rng = random.new(seed)
  for _ in 0..10 {
    night = some_streak_night(edit rng)
    real = days_of(night)[0]
    for miss in real.near_misses {
      changed = days_of(night.as_told(miss) else continue)[0]
      expect changed.bonuses.size > real.bonuses.size
      expect changed.expected - real.expected == miss.amount
    }
  }
}
