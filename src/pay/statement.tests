import random { Rng }
import tasks
import ./model
import ./offers { Guarantee, PerOrder, Streak }
import ./payout_model
import ./records { OnlinePeriod }
import ./samples {
  at, citywide, each_hour, each_order, grouped, january, monday, needs, offer, online, order,
}
import ./weeks { Week }

fn on_monday(orders: [Order], periods: [OnlinePeriod] = [], published: [Offer] = []) -> Day {
  draw_up([monday], published, Work(orders, periods)).days[0]
}

fn amounts(day: Day) -> List<Int> { day.bonuses.map(bonus => bonus.amount) }

fn misses(day: Day) -> List<Text> {
  day.near_misses.map(miss => "{miss.amount}: {miss.explanation}")
}

test "overlapping orders count each minute once, and every fare" {
  day = on_monday([order(at(11, 10), 30), order(at(11), 20), order(at(11, 15), 5)])
  expect day.working_minutes == 40 and day.deliveries == 3 and day.expected == 30_000
}

test "time with an order is time online" {
  day = on_monday([order(at(11, 50), 30)], [online(at(11), at(12)), online(at(11, 30), at(12))])
  expect day.online_minutes == 80
}

test "at midnight an order's minutes are split, and its fare stays with its first day" {
  days = draw_up([monday, at(24).date()], [], Work([order(at(23, 50), 30)], [])).days
  expect days.map(day => (day.working_minutes, day.fares)) == [(10, 10_000), (20, 0)]
}

// ## A bonus for each order

// It pays 5,000 from 11:00, and 2,000 from 12:00 to 13:00.
fn lunch() -> Offer {
  versions = [PerOrder { from: at(11), amount: 5000 }, PerOrder { from: at(12), amount: 2000 }]
  offer(1, :per_order(versions), at(13))
}

test "an order keeps the terms that it was accepted under" {
  orders = [at(10, 59), at(11), at(11, 59), at(12), at(12, 59), at(13)].map(time => order(time, 30))
  day = on_monday(orders, published: [lunch()])
  expect amounts(day) == [5000, 5000, 2000, 2000] and day.expected == 74_000
  expect day.bonuses[1].orders == ["11:59"]
  expect day.bonuses[1].explanation == "Accepted at 11:59, when it paid Rp 5,000 an order."
}

test "only a delivery in the offer's districts earns its bonus" {
  orders = [
    order(at(11), district: "menteng"),
    order(at(11, 20), outcome: :cancelled_by_rider),
    order(at(11, 40), outcome: :cancelled_by_customer),
  ]
  expect amounts(on_monday(orders, published: [lunch()])) == []
  expect amounts(on_monday(orders, published: [Offer { ..lunch(), districts: [] }])) == [5000]
}

// ## Hourly guarantees

fn hourly(from: times.Minute, amount: offers.Amount = 40_000) -> Guarantee {
  Guarantee { from, amount, min_online_minutes: 50, min_working_minutes: 30, min_deliveries: 2 }
}

fn guaranteed(orders: [Order], periods: [OnlinePeriod] = [online(at(11), at(12))]) -> Day {
  on_monday(orders, periods, [offer(1, :guarantee([hourly(at(11))]), at(12))])
}

test "a guarantee tops up an hour that just meets each condition" {
  day = guaranteed([order(at(11), 15), order(at(11, 30), 15)], [online(at(11), at(11, 50))])
  expect amounts(day) == [20_000] and day.expected == 40_000
  expect day.bonuses[0].explanation
    == "The hour from 11:00 was guaranteed Rp 40,000, and its fares came to Rp 20,000."
}

test "a guarantee needs each of its conditions, in its own districts" {
  (first, second) = (order(at(11), 15), order(at(11, 30), 15))
  expect amounts(guaranteed([first, second], [online(at(11), at(11, 49))])) == []
  expect amounts(guaranteed([first, second], [online(at(11), at(12), "menteng")])) == []
  expect amounts(guaranteed([first, order(at(11, 30), 14)])) == []
  expect amounts(guaranteed([first, Order { ..second, outcome: :cancelled_by_customer }])) == []
  expect amounts(guaranteed([first, Order { ..second, district: "menteng" }])) == []
}

test "two orders carried together don't make up the working minutes" {
  expect amounts(guaranteed([order(at(11), 20), order(at(11, 5), 20)])) == []
}

test "every fare of the hour counts against its guarantee" {
  for (fare, wanted) in [(19_999, List.filled(1, 1)), (20_000, []), (90_000, [])] {
    elsewhere = order(at(11, 50), district: "menteng", fare: fare)
    expect amounts(guaranteed([order(at(11), 15), order(at(11, 30), 15), elsewhere])) == wanted
  }
}

test "each hour stands alone, under its own terms" {
  orders = [order(at(11), 20), order(at(11, 50), 25), order(at(12, 20)), order(at(12, 40), 5)]
  changing = offer(1, :guarantee([hourly(at(11)), hourly(at(12), 25_000)]), at(14))
  expect amounts(on_monday(orders, [online(at(11), at(14))], [changing])) == [20_000, 5000]
}

// ## Streaks

fn three_in_a_row() -> Streak { needs(3, at(11), max_gap_minutes: 15, amount: 9000) }

// An order for each letter, ten minutes apart from 11:00. It's delivered (d), delivered elsewhere
// (e), or cancelled by the rider (r) or by the customer (c). A dot is ten minutes without one.
fn orders_from(letters: Str) -> List<Order> {
  var orders = List<Order>()
  for i, letter in letters.bytes {
    delivery = order(at(11, 10 * i))
    match letter {
      'd' => orders.push(delivery)
      'e' => orders.push(Order { ..delivery, district: "menteng" })
      'r' => orders.push(Order { ..delivery, outcome: :cancelled_by_rider })
      'c' => orders.push(Order { ..delivery, outcome: :cancelled_by_customer })
      else => {}
    }
  }

  orders
}

fn with_streak(
  orders: [Order],
  versions: List<Streak> = [three_in_a_row()],
  ends_at: times.Minute = at(16),
) -> Day {
  on_monday(orders, published: [offer(1, :streak(versions), ends_at)])
}

fn count_streaks(letters: Str) -> Int {
  with_streak(orders_from(letters), ends_at: at(13)).bonuses.size
}

test count_streaks {
  "dd"            => 0
  "ddd"           => 1
  "ddddd"         => 1
  "dddddd"        => 2
  "ddrd"          => 0
  "ddrddd"        => 1
  "dded"          => 0
  "ddc"           => 0
  "ddccd"         => 1
  "dd.d"          => 1
  "dd..d"         => 0
  "..........ddd" => 0
}

test "a wait is counted from when the rider last had any order" {
  (first, second) = (order(at(11), 40), order(at(11, 5), 5))
  expect amounts(with_streak([first, second, order(at(11, 55))])) == [9000]
  expect amounts(with_streak([first, second, order(at(11, 56))])) == []
}

test "a streak goes on through a change of terms, and is paid by its last order's" {
  later = needs(4, at(11, 21))
  expect amounts(with_streak(orders_from("ddd"), [three_in_a_row(), later])) == [9000]
  expect amounts(with_streak(orders_from(".ddd"), [three_in_a_row(), later])) == []
  expect amounts(with_streak(orders_from(".dd...dd"), [three_in_a_row(), later])) == [20_000]
}

// ## Mutually exclusive offers

test "each order gets the best of a group, and offers outside it are added" {
  orders = [order(at(11)), order(at(12)), order(at(12))]
  day = on_monday(orders, published: [
    grouped(each_order(1, 3000)),
    grouped(each_order(2, 5000, at(12))),
    each_order(3, 100),
    grouped(each_order(4, 10), "rain"),
  ])
  expect amounts(day) == [3000, 100, 10, 5000, 5000, 100, 100, 10, 10]
  expect day.set_aside.map(bonus => bonus.offer_id) == [1, 1]
  expect day.set_aside[0].explanation.ends_with(
    "It can't be combined with Offer 2, and choosing it wouldn't pay more."
  )
}

test "a streak is weighed against all that its orders would earn otherwise" {
  streak = grouped(offer(1, :streak([three_in_a_row()]), at(13)))
  orders = orders_from("dddd")
  expect amounts(on_monday(orders, [], [streak, grouped(each_order(2, 2999))])) == [9000, 2999]
  expect amounts(on_monday(orders, [], [streak, grouped(each_order(2, 3001))])) == [3001; 4]
}

test "a guarantee only excludes the bonuses of its own hour" {
  orders = [order(at(11)), order(at(11, 59)), order(at(12))]
  published = [grouped(each_hour(1, 40_000)), grouped(each_order(2, 3000))]
  expect amounts(on_monday(orders, [], published)) == [20_000, 3000]
}

test "an hour is topped up once, whatever the groups" {
  (low, high) = (each_hour(1, 40_000), each_hour(2, 50_000))
  low_offer = each(low, grouped(low), grouped(low, "other"))
  day = on_monday([], [online(at(11), at(12))], [low_offer, each(high, grouped(high))])
  expect amounts(day) == [50_000] and day.set_aside.size == 1
}

test "a group's guarantee is only worth what it adds to one outside the group" {
  published = [each_hour(1, 40_000), grouped(each_hour(2, 45_000)), grouped(each_order(3, 3000))]
  expect amounts(on_monday(orders_from("d"), [], published)) == [35_000]
  expect amounts(on_monday(orders_from("dd"), [], published)) == [20_000, 3000, 3000]
}

test "a bonus doesn't give way to a top-up that another group's then displaces" {
  (hour, bonus) = (grouped(each_hour(1, 40_000)), grouped(each_order(2, 24_000)))
  day = on_monday(orders_from("d"), [], [hour, bonus, grouped(each_hour(3, 41_000), "rain")])
  expect amounts(day) == [24_000, 31_000] and day.expected == 65_000
  expect day.set_aside.map(aside => aside.offer_id) == [1]
  expect day.set_aside[0].explanation.contains("It can't be combined with Offer 2 or Offer 3,")
}

test "an hour gets the lower top-up, if that frees the other group to pay more" {
  (hour, bonus) = (grouped(each_hour(1, 41_000)), grouped(each_order(2, 24_000)))
  day = on_monday(orders_from("d"), [], [hour, bonus, grouped(each_hour(3, 40_000), "rain")])
  expect amounts(day) == [24_000, 30_000]
}

test "a tie between two groups' streaks goes to the first recorded, whatever their names" {
  var published = List<Offer>()
  groups: List<records.Label> = ["peak", "rain"]
  for i, group in each(groups, groups.reversed()) {
    streak = offer(2 * i, :streak([three_in_a_row()]), at(13))
    published += [streak, each_hour(2 * i + 1, 40_000)].map(made => grouped(made, group))
  }

  day = on_monday(orders_from("....ddd"), [], published)
  expect day.bonuses.map(bonus => bonus.offer_id) == [3, 0]
}

test "many groups with no top-up are settled at once, though their streaks overlap" {
  var published = List<Offer>()
  for i in 0..40 {
    streak = offer(2 * i, :streak([three_in_a_row()]), at(13))
    published += [streak, each_order(2 * i + 1, 1000)].map(made => grouped(made, "group {i}"))
  }

  expect amounts(on_monday(orders_from("ddd"), [], published)) == [9000; 40]
}

// ## Near misses

fn lunch_misses(accepted_at: times.Minute) -> List<Text> {
  misses(on_monday([order(accepted_at)], published: [lunch()]))
}

test "an order narrowly misses a bonus, or a higher one, by up to ten minutes" {
  for time in [at(10, 49), at(11), at(11, 59), at(12, 10), at(12, 59), at(13, 10)] {
    expect lunch_misses(time) == []
  }

  expect lunch_misses(at(10, 50)) == [
    "5000: Accepted at 10:50, 10 minutes too early. At 11:00 the rate was Rp 5,000 an order "
      + "instead of Rp 0, with more from Offer 1.",
  ]
  expect lunch_misses(at(12)) == [
    "3000: Accepted at 12:00, 1 minute too late. At 11:59 the rate was Rp 5,000 an order "
      + "instead of Rp 2,000, with more from Offer 1.",
  ]
  expect lunch_misses(at(13, 9)) == [
    "2000: Accepted at 13:09, 10 minutes too late. At 12:59 the rate was Rp 2,000 an order "
      + "instead of Rp 0, with more from Offer 1.",
  ]

  ineligible = [order(at(10, 55), district: "menteng"), order(at(13), outcome: :cancelled_by_rider)]
  expect misses(on_monday(ineligible, published: [lunch()])) == []
}

// The offer, the reason and the amount of each near miss of one delivery.
fn missed(published: [Offer], accepted_at: times.Minute) -> List<(Int, Reason, Int)> {
  on_monday([order(accepted_at)], [], published).near_misses
    .map(miss => (miss.offer_id, miss.reason, miss.amount))
}

fn back_to_back(second: offers.Amount) -> List<Offer> {
  [each_order(1, 3000, at(11), at(12), "Hourly"), each_order(2, second, at(12), at(13), "Hourly")]
}

test "an order doesn't miss a neighboring offer that pays the same" {
  day = on_monday([order(at(11, 55)), order(at(12, 5))], [], back_to_back(3000))
  expect amounts(day) == [3000, 3000]
  expect misses(day) == []
}

test "an order only misses what a neighboring offer would have added" {
  expect missed(back_to_back(4000), at(11, 55)) == [(2, :too_early, 1000)]
  expect missed(back_to_back(4000), at(12, 5)) == []
}

test "an order misses an offer that would be added to its own, but not one that its own beats" {
  published = [
    each_order(1, 3000, at(11), at(13), "Lunch"),
    each_order(2, 2000, at(12), at(13), "Rain"),
  ]
  expect missed(published, at(11, 50)) == [(2, :too_early, 2000)]
  expect missed(published, at(11, 49)) == []
  expect missed(published.map(made => grouped(made)), at(11, each(49, 50))) == []
}

fn morning() -> Offer { citywide(each_order(1, 3000, at(11), at(12), "Morning")) }

test "offers that only pay more together make one near miss" {
  published = [
    morning(),
    each_order(2, 2500, at(12), at(13), "Lunch"),
    each_order(3, 1500, at(12), at(13), "Rain"),
  ]
  expect missed(published, at(11, 55)) == [(2, :too_early, 1000)]
  expect misses(on_monday([order(at(11, 55))], [], published)) == [
    "1000: Accepted at 11:55, 5 minutes too early. At 12:00 the rate was Rp 4,000 an order "
      + "instead of Rp 3,000, with more from Lunch and Rain.",
  ]
}

test "an order misses the few minutes in which two offers overlap" {
  published = [morning(), each_order(2, 2000, at(11, 57), at(13), "Rain")]
  expect missed(published, at(11, 55)) == [(2, :too_early, 2000)]
  expect missed(published, at(12, 9)) == [(1, :too_late, 3000)]
  expect misses(on_monday([order(at(11, 55)), order(at(12, 9)), order(at(12, 10))], [], published))
    == [
      "2000: Accepted at 11:55, 2 minutes too early. At 11:57 the rate was Rp 5,000 an order "
        + "instead of Rp 3,000, with more from Rain.",
      "3000: Accepted at 12:09, 10 minutes too late. At 11:59 the rate was Rp 5,000 an order "
        + "instead of Rp 2,000, with more from Morning.",
    ]
}

test "an order can miss an offer on each side, but none of another district" {
  elsewhere = Offer { ..each_order(3, 9000, at(11), at(13), "Menteng"), districts: ["menteng"] }
  published = [morning(), each_order(2, 4000, at(12, 10), at(13), "Lunch"), elsewhere]
  expect missed(published, at(12, 4)) == [(1, :too_late, 3000), (2, :too_early, 4000)]

  day = on_monday([order(at(12, 4))], [], published)
  expect amounts(day) == []
  expect misses(day)[0].contains("5 minutes too late")
  expect misses(day)[1].contains("6 minutes too early")
}

test "a near miss can be for more than any one offer may pay" {
  published = [1, 2].map(id => each_order(id, 1_000_000_000, at(12), at(13), "Jackpot {id}"))
  expect missed(published, at(11, 55)) == [(1, :too_early, 2_000_000_000)]
}

test "an hour narrowly misses a guarantee if each condition is close" {
  orders = [order(at(11), 15), order(at(11, 20), 15)]
  expect misses(guaranteed(orders)) == []
  expect misses(guaranteed(orders, [online(at(11), at(11, 40))])) == [
    "20000: The hour from 11:00 had 40 of the 50 minutes online needed for a guarantee of Rp 40,000.",
  ]
  expect misses(guaranteed(orders, [online(at(11), at(11, 39))])) == []
  expect misses(guaranteed([order(at(11), 20)])) == [
    "30000: The hour from 11:00 had 20 of the 30 working minutes and 1 of the 2 deliveries needed "
      + "for a guarantee of Rp 40,000.",
  ]
  expect misses(guaranteed([order(at(11), 19)])) == []
  expect misses(guaranteed([order(at(11), 30, :cancelled_by_customer)])) == []
}

test "an hour that paid enough, or that the rider sat out, is no near miss" {
  expect misses(guaranteed([order(at(11), 30, fare: 40_000)])) == []
  expect misses(on_monday([], [], [each_hour(1, 40_000)])) == []
}

fn streak_reasons(letters: Str) -> List<Reason> {
  five = Streak { ..three_in_a_row(), deliveries: 5 }
  with_streak(orders_from(letters), [five]).near_misses.map(miss => miss.reason)
}

test streak_reasons {
  "ddd"         => []
  "dddd"        => [:one_delivery_short]
  "ddddd"       => []
  "ddddrdddd"   => [:one_delivery_short, :one_delivery_short]
  "drdddd"      => [:one_delivery_short]
  "ddrddd"      => [:streak_broken]
  "ddeddd"      => [:streak_broken]
  "dd..ddd"     => [:streak_broken]
  "ddrdddddddd" => [:streak_broken]
  "ddrddddd"    => []
  "ddrdd"       => [:streak_broken]
  "ddedd"       => [:streak_broken]
  "ddrd"        => []
  "ddrrddd"     => []
  "dd...ddd"    => []
  "dd..rddd"    => []
}

test "a missed streak says what ended it" {
  for (letters, ending) in [
    ("ddr", "you cancelled order 11:20"),
    ("dde", "order 11:20 was outside the offer's districts"),
    ("dd...d", "you went 30 minutes without an order, where 15 were allowed"),
    ("dd", "you delivered no other order that was accepted before the offer ended at 13:00"),
  ] {
    expect misses(with_streak(orders_from(letters), ends_at: at(13)))
      == ["9000: You had 2 of the 3 deliveries in a row, and then {ending}."]
  }

  four = Streak { ..three_in_a_row(), deliveries: 4 }
  expect misses(with_streak(orders_from("ddrdd"), [four], ends_at: at(13))) == [
    "9000: You had 2 of the 4 deliveries in a row, and then you cancelled order 11:20. "
      + "Without that one break, you'd have completed another streak.",
  ]
}

test "a streak is narrowly missed if its orders fall just outside the offer" {
  early = [order(at(10, 50)), order(at(10, 59)), order(at(11))]
  expect misses(with_streak(early, ends_at: at(13))) == [
    "9000: You had 1 of the 3 deliveries in a row, and accepted 2 more in the 10 minutes before the "
      + "offer began at 11:00.",
  ]
  expect misses(with_streak([order(at(10, 49)), early[1], early[2]], ends_at: at(13))) == []

  late = [order(at(12, 55)), order(at(13)), order(at(13, 9))]
  expect with_streak(late, ends_at: at(13)).near_misses.map(miss => miss.reason) == [:too_late]
  expect misses(with_streak([late[0], late[1], order(at(13, 10))], ends_at: at(13))) == []
  expect misses(with_streak([order(at(12, 30)), late[1], late[2]], ends_at: at(13))) == []
}

test "a streak is narrowly missed if its terms had only just got harder" {
  harder = needs(6, at(11, 11))
  expect misses(with_streak(orders_from("ddd"), [three_in_a_row(), harder])) == [
    "9000: Order 11:20 made 3 deliveries in a row, but the terms that asked for only 3 ended at 11:11.",
  ]
  expect misses(with_streak(orders_from(".ddd"), [three_in_a_row(), harder])) == []
}

test "a break only costs a streak that the later orders' own terms would have paid" {
  expect amounts(with_streak(orders_from("ddcdd"), [
    needs(4, at(11), amount: 9000),
    needs(6, at(11, 25)),
  ])) == []
  expect misses(with_streak(orders_from("ddrdd"), [
    needs(4, at(11), amount: 9000),
    needs(6, at(11, 25)),
  ])) == []

  expect amounts(with_streak(orders_from("ddcdd"), [
    needs(6, at(11), amount: 9000),
    needs(4, at(11, 25)),
  ])) == [20_000]
  expect misses(with_streak(orders_from("ddrdd"), [
    needs(6, at(11), amount: 9000),
    needs(4, at(11, 25)),
  ]))
    == [
      "20000: You had 2 of the 6 deliveries in a row, and then you cancelled order 11:20. "
        + "Without that one break, you'd have completed another streak. "
        + "The terms had changed, so it would have needed 4.",
    ]
}

test "orders just after a streak's offer are judged by its last terms" {
  late = [order(at(12)), order(at(13)), order(at(13, 9))]
  expect misses(
    with_streak(late, [needs(3, at(11), amount: 9000), needs(6, at(12, 30))], ends_at: at(13))
  ) == []
  expect with_streak(
    late,
    [needs(6, at(11), amount: 9000), needs(3, at(12, 30))],
    ends_at: at(13),
  ).near_misses.map(miss => miss.amount) == [20_000]
}

test "orders just before a streak's offer are only a near miss if they'd add a streak" {
  // With the two early orders the first streak would end at 11:00, and the next never would.
  orders = [order(at(10, 52)), order(at(10, 56))] + orders_from("dd....dd")
  versions = [
    needs(3, at(11), amount: 9000),
    needs(2, at(11, 5)),
    needs(4, at(11, 11), amount: 5000),
  ]
  day = with_streak(orders, versions)
  expect amounts(day) == [20_000] and misses(day) == []
}

// It pays `first` for 2 from 11:00, 18,000 for 2 from 11:30, and 19,000 for 4 from 11:40.
fn rising_streak(first: offers.Amount = 4000) -> Offer {
  versions = [
    needs(2, at(11), amount: first),
    needs(2, at(11, 30), amount: 18_000),
    needs(4, at(11, 40), amount: 19_000),
  ]
  offer(1, :streak(versions), at(13))
}

test "a streak's near miss leaves out a streak that the rider earned anyway" {
  orders = [at(10, 54), at(10, 55), at(11), at(11, 30), at(11, 45)].map(time => order(time))
  day = on_monday(orders, [], [rising_streak()])
  expect amounts(day) == [18_000]
  expect day.near_misses.map(miss => (miss.reason, miss.amount)) == [(:too_early, 4000)]

  // The streak that she earned counts though it's set aside, and then 11:45's bonus comes off.
  published = [
    rising_streak(),
    each_order(2, 20_000, at(11), at(11, 1), "High"),
    each_order(3, 500, at(11, 45), at(12), "Low"),
  ]
  beaten = on_monday(orders, [], published.map(made => grouped(made)))
  expect beaten.set_aside.map(aside => Int(aside.amount)) == [18_000]
  expect beaten.near_misses.filter(miss => miss.offer_id == 1).map(miss => miss.amount) == [3500]
}

test "a streak's near miss has every streak that it would have added" {
  late = [at(12, 55), at(13), at(13, 1), at(13, 2), at(13, 3), at(13, 4)].map(time => order(time))
  jackpot = Streak { ..three_in_a_row(), amount: 1_000_000_000 }
  expect with_streak(late, [jackpot], ends_at: at(13)).near_misses.map(miss => miss.amount)
    == [2_000_000_000]
}

test "one more streak is no near miss if the streaks would have come to less" {
  // With the early orders, streaks would end at 10:54 and 11:00, and 11:30 would begin another.
  orders =
    [at(10, 53), at(10, 54), at(10, 55), at(11), at(11, 30), at(11, 45)].map(time => order(time))
  for (first, wanted) in [(4000, List<Int>()), (9000, []), (9001, [2])] {
    expect on_monday(orders, [], [rising_streak(first)]).near_misses.map(miss => miss.amount)
      == wanted
  }
}

// ## What a rider is told of a streak

// Orders A, B, C and so on, of 20 minutes each. The times are written like 1120, for 11:20.
fn lettered(clocks: [Int]) -> List<Order> {
  List.filled_by(clocks.size, i => {
    Order { ..order(at(clocks[i] / 100, clocks[i] % 100), 20), reference: "ABCDEFGH"[i..i + 1] }
  })
}

fn with_third(
  take orders: List<Order>,
  outcome: records.Outcome,
  district: records.District = "tebet",
) -> List<Order> {
  orders[2] = Order { ..orders[2], outcome, district }
  orders
}

fn Day.told(self) -> List<Text> {
  @near_misses.map(miss => "{miss.reason.name} {miss.amount} {miss.orders.join("")}")
}

test "a streak lists only its deliveries" {
  orders = with_third(lettered([1100, 1120, 1140, 1200, 1220, 1240]), :cancelled_by_customer)
  day = with_streak(orders, [needs(5)])
  expect day.bonuses.map(bonus => bonus.orders.join("")) == ["ABDEF"]
  expect day.missing_payments.filter(due => due.offer_id == 1).map(due => due.orders.join(""))
    == ["ABDEF"]
  expect with_streak(orders[..5], [needs(5)]).told() == ["one_delivery_short 20000 ABDE"]

  beaten = [offer(1, :streak([needs(5)]), at(16)), each_order(2, 5000)].map(made => grouped(made))
  expect on_monday(orders, [], beaten).set_aside.map(aside => aside.orders.join("")) == ["ABDEF"]
}

test "a rider is told of the one order that had to count" {
  five = lettered([1100, 1120, 1140, 1200, 1220])
  for (orders, ending) in [
    (with_third(five, :cancelled_by_rider), "you cancelled order C"),
    (with_third(five, :delivered, "menteng"), "order C was outside the offer's districts"),
  ] {
    day = with_streak(orders, [needs(5)])
    expect amounts(day) == [] and day.told() == ["streak_broken 20000 AB"]
    expect day.near_misses[0].explanation
      == "You had 2 of the 5 deliveries in a row, and then {ending}. "
        + "That order had to count as a delivery for you to complete another streak."
  }
}

test "an order isn't counted if it would take two changes, or if the next run is one short" {
  five = lettered([1100, 1120, 1140, 1200, 1220])
  elsewhere = with_third(five, each(:cancelled_by_rider, :cancelled_by_customer), "menteng")
  expect with_streak(elsewhere, [needs(5)]).told() == []

  seven = with_third(lettered([1100, 1120, 1140, 1200, 1220, 1240, 1300]), :cancelled_by_rider)
  expect with_streak(seven, [needs(5)]).told() == ["one_delivery_short 20000 DEFG"]
}

test "an order that had to count is judged by its own terms, even if it's the last" {
  orders = with_third(lettered([1100, 1120, 1140]), :cancelled_by_rider)
  day = with_streak(orders, [needs(5), needs(3, at(11, 35), amount: 8000)])
  expect day.told() == ["streak_broken 8000 AB"]
}

test "easier terms are no near miss if the rider's wait would have broken them" {
  orders = lettered([1030, 1055, 1158])
  for limit in [u16(10), 42] {
    expect with_streak(orders, [needs(5), needs(3, at(12), limit)]).told() == []
  }

  expect with_streak(orders, [needs(5), needs(3, at(12), 43)]).told() == ["too_early 20000 ABC"]
}

test "of several other terms, the near miss is for those that add the most, and then the earliest" {
  for (amount, told, began) in [
    (12_000, "too_early 12000 ABC", "12:05"),
    (8000, "too_early 8000 ABC", "12:00"),
  ] {
    versions = [needs(5), needs(3, at(12), amount: 8000), needs(3, at(12, 5), amount: amount)]
    day = with_streak(lettered([1030, 1055, 1158]), versions)
    expect day.told() == [told] and misses(day)[0].ends_with("began at {began}.")
  }
}

test "a rider is told of terms that would have allowed her wait" {
  versions = [needs(4, max_gap_minutes: 15), needs(4, at(12), 60)]
  for (third, wait) in [(1158, 43), (1150, 35)] {
    day = with_streak(lettered([1030, 1055, third, 1225]), versions)
    expect amounts(day) == [] and day.told() == ["too_early 20000 AB"]
    expect day.near_misses[0].explanation
      == "You had 2 of the 4 deliveries in a row, and then you went {wait} minutes without an order, "
        + "where 15 were allowed. Order C ended that wait, but the terms that allowed it began at 12:00."
  }

  expect with_streak(lettered([1030, 1055, 1149, 1225]), versions).told() == []
  expect with_streak(lettered([1030, 1055, 1158, 1225, 1245]), versions).told()
    == ["one_delivery_short 20000 CDE"]
}

test "a wait that ended in a customer's cancellation can be blamed, but not one in the rider's own" {
  versions = [needs(4, max_gap_minutes: 15), needs(4, at(12), 60)]
  orders = lettered([1030, 1055, 1158, 1225, 1245])
  expect with_streak(with_third(orders, :cancelled_by_customer), versions).told()
    == ["too_early 20000 AB"]
  expect with_streak(with_third(orders, :cancelled_by_rider), versions).told() == []
}

test "a rider is told of terms that would have given her a second streak" {
  for (third, amount, told) in [
    (1201, 20_000, "too_late 20000 FGH"),
    (1209, 20_000, "too_late 20000 FGH"),
    (1210, 20_000, ""),
    (1201, 8000, "too_late 8000 FGH"),
  ] {
    orders = lettered([1120, 1140, third, 1220, 1240, 1300, 1320, 1340])
    day = with_streak(orders, [needs(3, amount: amount), needs(5, at(12))])
    expect amounts(day) == [20_000] and day.bonuses[0].orders.join("") == "ABCDE"
    expect day.told().join("") == told
    for miss in day.near_misses {
      expect miss.explanation
        == "Order C made 3 deliveries in a row, but the terms that asked for only 3 ended at 12:00. "
          + "With a streak that ended there, your later deliveries would have completed one more."
    }
  }
}

// ## Near misses that a paid bonus would exclude

fn with_noon_order(published: [Offer]) -> Day { on_monday([order(at(12, 5), 40)], [], published) }

test "an hour only misses what a guarantee would have added to its top-up" {
  rain = citywide(each_hour(1, 50_000, at(12), at(13), "Rain", min_online_minutes: 30))
  day = with_noon_order([
    rain,
    each_hour(2, each(40_000, 50_000), at(12), at(13), "Peak", min_online_minutes: 45),
  ])
  expect day.expected == 50_000 and misses(day) == []

  expect misses(with_noon_order([
    rain,
    each_hour(2, 56_000, at(12), at(13), "Peak", min_online_minutes: 45),
  ]))
    == [
      "6000: The hour from 12:00 had 40 of the 45 minutes online needed for a guarantee of Rp 56,000. "
        + "It would have added Rp 46,000, less the Rp 40,000 from Rain that it can't be combined with.",
    ]
}

test "an hour's near miss allows for its own group's bonuses, and no others" {
  peak = grouped(citywide(each_hour(1, 40_000, at(12), at(13), "Peak", min_online_minutes: 45)))
  each_lunch = each_order(2, 4000, at(12), at(13), "Lunch")
  told = "The hour from 12:00 had 40 of the 45 minutes online needed for a guarantee of Rp 40,000."
  day = with_noon_order([peak, grouped(each_lunch)])
  expect day.expected == 14_000
  expect misses(day) == [
    "26000: {told} It would have added Rp 30,000, less the Rp 4,000 from Lunch that it can't be "
      + "combined with.",
  ]

  apart = each(each_lunch, grouped(each_lunch, "other"))
  expect misses(with_noon_order([peak, apart])) == ["30000: {told}"]
}

test "a top-up of the same group is taken off once, and one that's set aside isn't" {
  published = [
    each_hour(1, 56_000, at(12), at(13), "Peak", min_online_minutes: 45),
    each_hour(2, 50_000, at(12), at(13), "Rain", min_online_minutes: 30),
    each_hour(3, 20_000, at(12), at(13), "Drizzle", min_online_minutes: 30),
  ]
  day = with_noon_order(published.map(made => grouped(made)))
  expect day.near_misses.map(miss => miss.amount) == [6000]
  expect misses(day)[0].contains("Rp 40,000 from Rain that")
}

test "a streak's near miss allows for what its orders were paid on another day" {
  three = offer(1, :streak([needs(3, at(0), amount: 10_000)]), at(48))
  done = Work([order(at(12)), order(at(36))], [])
  for (amount, left) in [(3000, List.filled(1, 4000)), (5000, [])] {
    published = [grouped(three), grouped(each_order(2, amount, at(0), at(48), "Extra"))]
    expect draw_up([at(24).date()], published, done).days[0].near_misses.map(miss => miss.amount)
      == left
  }
}

// ## Districts

fn Day.minutes_by_district(self) -> List<Text> {
  @districts.map(share => "{share.district} {share.working_minutes}")
}

test "of two orders accepted in one minute, the first entered gets the minutes they share" {
  first = Order { ..order(at(12), 10), id: 1 }
  second = Order { ..order(at(12), 25, district: "menteng"), id: 2 }
  expect on_monday([second, first]).minutes_by_district() == ["menteng 15", "tebet 10"]
}

test "a district is listed even if all its minutes went to an earlier order" {
  day = on_monday([
    order(at(0, -20), 60),
    order(at(0, -10), 20, district: "menteng"),
    order(at(0, 15), 20, district: "senen", fare: 7000),
  ])
  expect day.minutes_by_district() == ["menteng 0", "senen 0", "tebet 40"]
  expect day.districts.map(share => share.fares) == [0, 7000, 0]
}

test "districts are sorted by character code" {
  names: List<records.District> = ["ab", "a2", "a10", "a-c", "a"]
  day = on_monday(names.map(name => order(at(12), district: name)))
  expect day.districts.map(share => share.district) == names.reversed()
}

test "a guarantee counts the minutes that are listed under another district" {
  elsewhere = order(at(10, 50), 70, district: "menteng")
  day = guaranteed([elsewhere, order(at(11), 15), order(at(11, 30), 15)])
  expect day.minutes_by_district() == ["menteng 70", "tebet 0"] and amounts(day) == [20_000]
}

// ## Against the plain version
// These nights are short and busy, and run past midnight, so that the rules meet each other often.

fn some_district(edit rng: Rng) -> records.District {
  if rng.below(6) == 0 { "menteng" } else { "tebet" }
}

fn some_order(edit rng: Rng, id: Int) -> Order {
  outcome: records.Outcome = match rng.below(10) {
    0 => :cancelled_by_rider
    1 => :cancelled_by_customer
    else => :delivered
  }

  accepted_at = at(22, 50 + 5 * rng.below(28) - rng.below(2))
  Order { ..order(accepted_at, rng.below(40), outcome, some_district(edit rng), rng.below(9)), id }
}

fn some_offer(edit rng: Rng, id: Int) -> Offer {
  first_hour = 22 + rng.below(2)
  hours = [at(first_hour), at(first_hour + 1)]
  starts = [at(23, rng.below(30)), at(23, 30 + rng.below(40))]
  terms: offers.Terms = match rng.below(3) {
    0 => :per_order(starts.map(from => PerOrder { from, amount: 1 + rng.below(9) }))
    1 => :streak(starts.map(from => Streak {
      from,
      amount: 1 + rng.below(25),
      deliveries: 2 + rng.below(2),
      max_gap_minutes: if rng.below(2) == 0 { none } else { u16(rng.below(15)) },
    }))
    else => :guarantee(hours.map(from => Guarantee {
      from,
      amount: 1 + rng.below(50),
      min_online_minutes: 1 + rng.below(60),
      min_working_minutes: rng.below(40),
      min_deliveries: u8(rng.below(3)),
    }))
  }

  ends_at = if terms is :guarantee(_) { at(25) } else { at(24, 10 + rng.below(50)) }
  var made = offer(id, terms, ends_at)
  if rng.below(3) == 0 { made.districts = [] }
  if rng.below(4) > 0 { grouped(made) } else { made }
}

test "a statement agrees with the plain version, and adds up" (seed: u32) {
  var rng = random.new(seed)
  for _ in 0..10 {
    orders = List.filled_by(rng.below(9), id => some_order(edit rng, id))
    published = List.filled_by(1 + rng.below(4), id => some_offer(edit rng, id))
    periods = List.filled_by(rng.below(3), _ => {
      online(at(23, rng.below(60)), at(24, rng.below(60)), some_district(edit rng))
    })

    payouts = List.filled_by(rng.below(4), id => {
      Payout { id, day: monday, amount: rng.below(20), order_id: none, offer_id: rng.below(4) }
    })

    drawn = draw_up([monday, at(24).date()], published, Work(orders, periods), payouts)
    expect drawn.expected == model.expected_total(published, orders, periods)
    expect drawn.expected - drawn.paid == drawn.missing - drawn.overpaid
    expect drawn.days.sum(day => day.missing_payments.sum(due => due.missing)) == drawn.missing
  }
}

data Night { published: List<Offer>, orders: List<Order>, periods: List<OnlinePeriod> }

// It has two groups, and an offer may copy another's terms, so that they tie.
fn some_night(edit rng: Rng) -> Night {
  var published = List<Offer>()
  for id in 0..=rng.below(7) {
    is_copy = id > 0 and rng.below(4) == 0
    like = if is_copy { copy published[rng.below(id)] } else { some_offer(edit rng, id) }
    made = Offer { ..like, id, name: "Offer {id}", exclusive_group: none }
    published.push(match rng.below(4) {
      0 => made
      1 => grouped(made, "rain")
      else => grouped(made)
    })
  }

  Night {
    published,
    orders: List.filled_by(rng.below(13), id => {
      Order { ..some_order(edit rng, id), reference: "R{id}" }
    }),
    periods: List.filled_by(rng.below(3), _ => {
      online(at(22, rng.below(120)), at(24, rng.below(70)), some_district(edit rng))
    }),
  }
}

fn Night.days(self) -> List<Day> {
  draw_up([monday, at(24).date()], @published, Work(@orders, @periods)).days
}

fn expect_same_bonuses(shown: [Bonus], wanted: [model.Earned]) {
  expect shown.map(bonus => (bonus.offer_id, Int(bonus.amount), bonus.orders))
    == wanted.map(bonus => (bonus.offer_id, bonus.amount, bonus.orders.map(id => "R{id}")))
}

// The rider is online throughout, and up to three groups would top up each hour.
fn some_contested_night(edit rng: Rng) -> Night {
  var night = some_night(edit rng)
  night.periods = [online(at(22), at(25))]
  groups: List<records.Label> = ["peak", "rain", "late"]
  for group in groups {
    id = night.published.size
    terms = Guarantee {
      from: at(22 + rng.below(3)),
      amount: 10 + rng.below(40),
      min_online_minutes: 1,
    }

    night.published.push(offer(id, :guarantee([terms]), at(25), group))
    night.published.push(grouped(some_offer(edit rng, id + 1), group))
  }

  night
}

fn expect_plain_days(night: Night) {
  days = night.days()
  plain = days.map(day => model.day(day.date, night.published, night.orders, night.periods))
  paid = plain.flat_map(day => day.bonuses)
  for i, day in days {
    wanted = plain[i]
    expect day.online_minutes == wanted.done.online_minutes
    expect day.working_minutes == wanted.done.working_minutes
    expect day.deliveries == wanted.done.deliveries and day.fares == wanted.done.fares
    expect_same_bonuses(day.bonuses, wanted.bonuses)
    expect_same_bonuses(day.set_aside, wanted.set_aside)

    // A bonus is only said to give way to those that she does get.
    for k, loser in wanted.set_aside {
      for other in night.published {
        expect day.set_aside[k].explanation.replace(",", " ").contains("{other.name} ")
          == paid.any(bonus => bonus.offer_id == other.id and model.clash(bonus, loser))
      }
    }
  }
}

test "each day's figures and bonuses agree with the plain version" (seed: u32) {
  var rng = random.new(seed)
  for _ in 0..5 { expect_plain_days(some_night(edit rng)) }
}

test "a drawn night on which two groups tie agrees with the plain version" {
  var rng = random.new(2_097_203)
  for _ in 0..5 { expect_plain_days(some_night(edit rng)) }
}

test "hours that several groups would top up agree with the plain version" (seed: u32) {
  var rng = random.new(seed)
  expect_plain_days(some_contested_night(edit rng))
}

// Orders often tie, meet at midnight, or last no time or a whole day.
fn some_roaming_order(edit rng: Rng, id: Int) -> Order {
  accepted_at = at(12 * rng.below(6), rng.below(3) - 1)
  minutes = [0, 1, 720, 1440, rng.below(1441)][rng.below(5)]
  ended_at = accepted_at + times.Minute(minutes)
  Order { ..some_order(edit rng, id), district: "d{8 + rng.below(4)}", accepted_at, ended_at }
}

test "a day's districts agree with the plain version, and add up to the day" (seed: u32) {
  var rng = random.new(seed)
  var orders = List.filled_by(rng.below(13), id => some_roaming_order(edit rng, id))
  rng.shuffle(edit orders)
  for day in draw_up(weeks.dates()[..5], [], Work(orders, [])).days {
    expect day.districts == model.shares(day.date, orders)
    expect day.districts.sum(share => share.deliveries) == day.deliveries
    expect day.districts.sum(share => share.fares) == day.fares
    expect day.districts.sum(share => share.working_minutes) == day.working_minutes
  }
}

test "recording one more offer never lowers a rider's total" (seed: u32) {
  var rng = random.new(seed)
  night = some_contested_night(edit rng)
  total = night.days().sum(day => day.expected)
  for extra in night.published {
    before = Night { ..night, published: night.published.filter(made => made.id != extra.id) }
    expect before.days().sum(day => day.expected) <= total
  }
}

// The drawn orders' references that it has, each once.
fn orders_named(explanation: Str) -> List<Text> {
  words = explanation.words().map(word => Text(word.trim_suffix(".")))
  Set.of(words.filter(word => word.starts_with("R") and word[1..].to_int() is not none)).keys()
}

// This is for the guarantees and the streaks.
fn expect_plain_misses(night: Night) {
  days = night.days()
  paid =
    days.flat_map(day => model.day(day.date, night.published, night.orders, night.periods).bonuses)

  for made in night.published.filter(each => each.terms is not :per_order(_)) {
    wanted = model.missed(made, paid, night.orders, night.periods)
    shown = days.flat_map(day => {
      day.near_misses.filter(miss => miss.offer_id == made.id).map(miss => (day.date, miss))
    })

    expect shown.map(((date, miss)) => (date, miss.reason, miss.amount, miss.orders)) == wanted.map(
      miss => (miss.at.date(), miss.reason, miss.amount, miss.orders.map(id => "R{id}"))
    )

    for i, miss in wanted {
      explanation = shown[i].1.explanation
      expect explanation.contains("had to count") == (miss.blame is :had_to_count(_))
      if miss.blame is :had_to_count(id) | :other_terms(id, _) {
        expect orders_named(explanation) == ["R{id}"]
      }

      if miss.blame is :other_terms(_, time) {
        expect read_times(explanation, shown[i].0) == [time]
      }

      taken = miss.rivals.sum(bonus => bonus.amount)
      expect explanation.contains("{rupiah(miss.amount + taken)}, less the {rupiah(taken)} ")
        == (taken > 0)
      for other in night.published {
        expect explanation.contains("{other.name} ")
          == miss.rivals.any(bonus => bonus.offer_id == other.id)
      }
    }
  }
}

test "an hour is narrowly missed just if slightly easier terms would add to its pay" (seed: u32) {
  var rng = random.new(seed)
  for _ in 0..5 { expect_plain_misses(some_night(edit rng)) }
}

test "near misses among groups that would top up one hour agree with the plain version" (
  seed: u32,
) {
  var rng = random.new(seed)
  night = some_contested_night(edit rng)
  periods = [online(at(22, rng.below(30)), at(24, 30 + rng.below(30)))]
  expect_plain_misses(Night { ..night, periods })
}

// It runs for about an hour, with orders on both sides, and its terms may change twice.
fn some_streak_offer(edit rng: Rng) -> Offer {
  var versions = List<Streak>(), from = at(23, rng.below(50))
  count = 1 + rng.below(3)
  for _ in 0..count {
    versions.push(Streak {
      from,
      amount: 1 + rng.below(25),
      deliveries: 2 + rng.below(5),
      max_gap_minutes: if rng.below(2) == 0 { none } else { u16(rng.below(6)) },
    })

    from += times.Minute(1 + rng.below(90 / count))
  }

  offer(1, :streak(versions), from)
}

test "a streak is narrowly missed just if one small change would complete it" (seed: u32) {
  var rng = random.new(seed)
  for _ in 0..10 {
    made = some_streak_offer(edit rng)
    orders = List.filled_by(rng.below(45), id => {
      placed = some_order(edit rng, id)
      Order {
        ..placed,
        reference: "R{id}",
        ended_at: placed.accepted_at + times.Minute(rng.below(8)),
      }
    })

    expect_plain_misses(Night { published: [made], orders, periods: [] })
  }
}

// The orders are close together and the terms change often, so one change moves the later streaks.
test "a streak's near miss is for what the offer's streaks would have gained in all" (seed: u32) {
  var rng = random.new(seed)
  for _ in 0..30 {
    versions = List.filled_by(4, i => {
      Streak { from: at(23, 45 + 8 * i), amount: 1 + rng.below(25), deliveries: 2 + rng.below(4) }
    })

    orders = List.filled_by(rng.below(25), id => {
      outcome: records.Outcome = if rng.below(15) == 0 { :cancelled_by_rider } else { :delivered }
      Order { ..order(at(23, 33 + rng.below(56)), outcome: outcome), id, reference: "R{id}" }
    })

    expect_plain_misses(Night {
      published: [offer(1, :streak(versions), at(24, 17))],
      orders,
      periods: [],
    })
  }
}

// No two orders are accepted in one minute. Waits are often near the limits, which often change.
fn some_streak_night(edit rng: Rng) -> Night {
  var versions = List<Streak>(), from = at(12)
  for _ in 0..=rng.below(7) {
    limit = if rng.below(2) == 0 { none } else { some(u16([0, 3, 6, 20][rng.below(4)])) }
    versions.push(needs(2 + rng.below(6), from, limit, 1 + rng.below(25)))
    from += times.Minute(1 + rng.below(40))
  }

  var orders = List<Order>(), accepted_at = at(12)
  while accepted_at < from {
    id = orders.size
    drawn = if rng.below(2) == 0 { some_order(edit rng, id) } else { order(accepted_at) }
    ended_at = accepted_at + times.Minute(rng.below(6))
    orders.push(Order { ..drawn, id, reference: "R{id}", accepted_at, ended_at })
    accepted_at += times.Minute(1 + rng.below(if rng.below(8) == 0 { 25 } else { 5 }))
  }

  Night { published: [offer(1, :streak(versions), from)], orders, periods: [] }
}

test "near misses among changing waits and lengths agree with the plain version" (seed: u32) {
  var rng = random.new(seed)
  for _ in 0..5 { expect_plain_misses(some_streak_night(edit rng)) }
}

// The night with the one change that a near miss blames on an order, read from its explanation.
fn Night.as_told(self, miss: NearMiss) -> Night? {
  named = try orders_named(miss.explanation).first()
  var night = copy self
  edit blamed =
    night.orders.first_where(each => each.reference == named) else panic("no such order")
  match miss.reason {
    :streak_broken => {
      blamed.district = "tebet"
      blamed.outcome = if miss.explanation.contains("had to count") {
        :delivered
      } else {
        :cancelled_by_customer
      }
    }
    :too_early | :too_late => {
      edge = read_times(miss.explanation, monday)[0]
      other = if miss.reason is :too_early { edge } else { edge - 1 }
      expect Int(other - blamed.accepted_at).abs() <= 10
      night.published[0].borrow_terms(of: other, during: blamed.accepted_at)
    }
    else => return none
  }

  night
}

// For the one minute `during`, a streak's offer has the terms of another.
fn Offer.borrow_terms(edit self, of: times.Minute, during: times.Minute) {
  :streak(versions) = edit @terms else panic("it isn't a streak")
  borrowed = versions.last_where(version => version.from <= of) else panic("it hadn't begun")
  own = versions.last_where(version => version.from <= during) else panic("it hadn't begun")
  versions = versions.filter(version => version.from < during)
    + [Streak { ..borrowed, from: during }, Streak { ..own, from: during + 1 }]
    + versions.filter(version => version.from > during)
}

test "the one change that's said to have cost a streak would have earned it" (seed: u32) {
  var rng = random.new(seed)
  for _ in 0..10 {
    night = some_streak_night(edit rng)
    real = night.days()[0]
    for miss in real.near_misses {
      changed = (night.as_told(miss) else continue).days()[0]
      expect changed.bonuses.size > real.bonuses.size
      expect changed.expected - real.expected == miss.amount
    }
  }
}

// These change often, and have few amounts, so that rates often tie. Together they may come to more
// than any one amount can.
fn some_per_order_offer(edit rng: Rng, id: Int) -> Offer {
  var versions = List<PerOrder>(), from = at(23, 30 + rng.below(45))
  for _ in 0..=rng.below(4) {
    versions.push(PerOrder { from, amount: (1 + rng.below(4)) * 250_000_000 })
    from += times.Minute(1 + rng.below(15))
  }

  var made = offer(id, :per_order(versions), from)
  made.districts = if rng.below(3) == 0 { [] } else { [some_district(edit rng)] }
  match rng.below(4) {
    0 => made
    1 => grouped(made, "rain")
    else => grouped(made)
  }
}

test "a delivery's near misses agree with the plain version" (seed: u32) {
  var rng = random.new(seed)
  published = List.filled_by(1 + rng.below(9), id => {
    if rng.below(5) == 0 { some_offer(edit rng, id) } else { some_per_order_offer(edit rng, id) }
  })

  orders = List.filled_by(20, id => Order { ..some_order(edit rng, id), reference: "R{id}" })
  shown = draw_up([monday, at(24).date()], published, Work(orders, [])).days
    .flat_map(day => day.near_misses)
    .filter(miss => published[miss.offer_id].terms is :per_order(_))

  for placed in orders {
    told = shown.filter(miss => miss.orders == [placed.reference])
    wanted = model.near_misses(published, placed).sorted_by(miss => miss.offer_id)
    expect told.map(miss => (miss.offer_id, miss.reason, miss.amount)) == wanted.map(miss => {
      reason = if miss.minute > placed.accepted_at { Reason.too_early } else { :too_late }
      (miss.offer_id, reason, miss.rate_then - miss.rate_at_acceptance)
    })

    for i, miss in wanted {
      explanation = told[i].explanation
      expect explanation.contains(miss.minute.clock(placed.accepted_at.date()))
      expect explanation.contains(" {Int(miss.minute - placed.accepted_at).abs()} minute")
      expect explanation.contains(rupiah(miss.rate_then))
      expect explanation.contains(rupiah(miss.rate_at_acceptance))
      expect published.all(each => explanation.contains(each.name) == miss.names.has(each.name))
    }
  }
}

// ## A long history

// Four groups renew on different weekdays, so that each week's best choice depends on the next's.
fn some_history(edit rng: Rng, week_count: Int) -> (List<Offer>, Work) {
  var published = List<Offer>()
  for group in 0..4 {
    first_day = 2 * group - rng.below(2)
    lengths = List.filled_by(4 + rng.below(2), _ => 3 + rng.below(48))
    for week in 0..week_count {
      from = at(24 * (7 * week + first_day))
      var kinds: List<offers.Terms> = [
        :guarantee([Guarantee { from, amount: 35_000 + rng.below(9000), min_online_minutes: 30 }]),
        :per_order([PerOrder { from, amount: 2000 + rng.below(900) }]),
      ]
      for deliveries in lengths {
        kinds.push(:streak([
          Streak { from, amount: deliveries * (2800 + rng.below(900)), deliveries },
        ]))
      }

      for terms in kinds {
        published.push(offer(published.size, terms, from + 7 * times.day, "{group} of week {week}"))
      }
    }
  }

  orders = List.filled_by(210 * week_count, i => order(at(24 * (i / 30) + 8, 20 * (i % 30)), 15))
  (published, Work(orders, []))
}

// A statement has to hold each bonus that its days are linked to. But if it also held every way of
// combining them, a few months would fill a request's memory.
test "a statement needs at most 2 KB for each bonus of its history" (seed: u32) {
  set_time_limit(2m)
  var rng = random.new(seed)
  (published, done) = some_history(edit rng, 2 + rng.below(2))
  limits = tasks.Limits { memory: 2048 * earnings.find(published, done).size }
  expect tasks.isolated(limits, () => draw_up([monday], published, done).days[0].deliveries) == 30
}

// ## Times in explanations

test "a streak's terms that change on the other side of midnight have their date" {
  (easy, hard) = (three_in_a_row(), Streak { ..three_in_a_row(), deliveries: 6 })
  for (first, second, last_order, ending) in [
    (hard, Streak { ..easy, from: at(24) }, at(23, 55), "began at 00:00 on 2027-01-05."),
    (easy, Streak { ..hard, from: at(23, 55) }, at(24), "ended at 23:55 on 2027-01-04."),
  ] {
    done = Work([order(at(23, 35)), order(at(23, 45)), order(last_order)], [])
    drawn = draw_up([last_order.date()], [offer(1, :streak([first, second]), at(26))], done)
    expect misses(drawn.days[0])[0].ends_with(ending)
  }
}

fn Order.moved(self, minutes: times.Minute) -> Order {
  Order { ..self, accepted_at: @accepted_at + minutes, ended_at: @ended_at + minutes }
}

fn Offer.moved(self, minutes: times.Minute) -> Offer {
  var terms = copy @terms
  match edit terms {
    :per_order(versions) => for edit version in versions { version.from += minutes }
    :guarantee(versions) => for edit version in versions { version.from += minutes }
    :streak(versions) => for edit version in versions { version.from += minutes }
  }

  Offer { ..self, starts_at: @starts_at + minutes, ends_at: @ends_at + minutes, terms }
}

// Reads the times as a rider would, so one with no date is on the day that it's listed under.
fn read_times(explanation: Str, listed_on: Date) -> List<times.Minute> {
  words = explanation.words().map(word => Text(word.trim_suffix(",").trim_suffix(".")))
  var found = List<times.Minute>()
  for i, word in words {
    if word.find(':') != 2 or word.size != 5 { continue }
    has_date = i + 2 < words.size and words[i + 1] == "on"
    date = if has_date { words[i + 2] } else { "{listed_on}" }
    expect has_date == (date != "{listed_on}")
    found.push(times.Minute.read("{date}T{word}:00+07:00") else panic("it isn't a time"))
  }

  found
}

fn times_told(published: [Offer], orders: [Order]) -> List<times.Minute> {
  days = draw_up([monday, at(24).date()], published, Work(orders, [])).days
  days.flat_map(day => day.bonuses.flat_map(item => read_times(item.explanation, day.date)))
    + days.flat_map(day => day.set_aside.flat_map(item => read_times(item.explanation, day.date)))
    + days.flat_map(
      day => day.missing_payments.flat_map(item => read_times(item.explanation, day.date))
    )
    + days.flat_map(day => day.near_misses.flat_map(item => read_times(item.explanation, day.date)))
}

// A night is first moved to midday, where every time is on one day and can't be misread.
test "explanations tell the same times wherever midnight falls" (seed: u32) {
  var rng = random.new(seed)
  for _ in 0..10 {
    published = List.filled_by(6, id => some_offer(edit rng, id).moved(-12 * times.hour))
    orders = List.filled_by(rng.below(20), id => {
      Order { ..some_order(edit rng, id), reference: "R{id}" }.moved(-12 * times.hour)
    })

    delay = times.Minute(11 * times.hour + rng.below(2 * times.hour + 10))
    expect times_told(
      published.map(made => made.moved(delay)),
      orders.map(made => made.moved(delay)),
    ) == times_told(published, orders).map(time => time + delay)
  }
}

// ## Pay periods

const extra_id = 1
const rain_id = 2

// Extra pays 3,000 an order from the 4th to the 6th, and Rain 2,000 on the 5th. The orders A, B and
// C bring those days to 13,000, 17,000 and 14,000.
fn three_orders(payouts: [Payout], from: Int = 4, to: Int = 6) -> Statement {
  published = [each_order(extra_id, 3000, at(0), at(72)), each_order(rain_id, 2000, at(24), at(48))]
  orders = [
    Order { ..order(at(12), 20, fare: 10_000), id: 1, reference: "A" },
    Order { ..order(at(36), 20, fare: 12_000), id: 2, reference: "B" },
    Order { ..order(at(60), 20, fare: 11_000), id: 3, reference: "C" },
  ]
  draw_up(january(from).through(january(to)), published, Work(orders, []), payouts)
}

fn for_the_week(amount: Rupiah, fares: Bool = false, offer_id: Int? = none) -> Payout {
  Payout { id: 1, day: january(4), last_day: january(10), amount, offer_id, fares }
}

fn Statement.paid_by_day(self) -> List<Int> { @days.map(day => day.paid) }

fn Statement.unpaid(self) -> Text {
  @days
    .flat_map(day => day.missing_payments)
    .map(due => {
      "{due.orders[0]}'s {["fare", "Extra", "Rain"][due.offer_id else 0]} {due.missing}"
    })
    .join(", ")
}

test "a week's sum is shared among its days, and what's left over is paid on the last" {
  expect three_orders([for_the_week(44_000)]).paid_by_day() == [13_000, 17_000, 14_000]
  expect three_orders([for_the_week(44_000)], 5, 5).paid == 17_000
  for from in [4, 10] {
    last = three_orders([for_the_week(50_000)], from, 10).days[10 - from]
    expect last.paid == 6000 and last.overpaid == 6000
  }
}

fn Payslip.totals(self) -> List<Int> { [@expected, @paid, @missing, @overpaid] }

test "a period is shown whole if any of its days is asked for" {
  expect three_orders([for_the_week(44_000)], 5, 5).pay_periods
      .map(slip => (slip.day, slip.last_day, slip.totals()))
    == [(january(4), january(10), [44_000, 44_000, 0, 0])]
  expect three_orders([for_the_week(44_000)], 11, 11).pay_periods.is_empty()
}

test "a week that's short by one payment lacks the last that fits, and otherwise its last bonuses" {
  expect three_orders([for_the_week(42_000)]).unpaid() == "B's Rain 2000"
  expect three_orders([for_the_week(41_000)]).unpaid() == "C's Extra 3000"
  expect three_orders([for_the_week(33_000)]).unpaid() == "C's fare 11000"

  drawn = three_orders([for_the_week(37_000)])
  expect drawn.paid_by_day() == [13_000, 13_000, 11_000]
  expect drawn.unpaid() == "B's Extra 2000, B's Rain 2000, C's Extra 3000"
}

test "a week's fares are matched among the fares alone" {
  drawn = three_orders([for_the_week(33_000, fares: true)])
  expect drawn.paid_by_day() == [10_000, 12_000, 11_000]
  expect drawn.unpaid() == "A's Extra 3000, B's Extra 3000, B's Rain 2000, C's Extra 3000"
  expect three_orders([for_the_week(21_000, fares: true)]).unpaid()
    == "A's Extra 3000, B's fare 12000, B's Extra 3000, B's Rain 2000, C's Extra 3000"
}

test "a week's payout for an offer goes to that offer's bonuses" {
  drawn = three_orders([for_the_week(33_000, fares: true), for_the_week(6000, offer_id: extra_id)])
  expect drawn.unpaid() == "B's Rain 2000, C's Extra 3000"
  expect drawn.pay_periods[0].lines.map(line => (line.expected, line.named, line.missing))
    == [(33_000, 33_000, 0), (9000, 6000, 3000), (2000, 0, 2000)]
}

test "one-day payouts are matched first, and their surplus stays on their day" {
  drawn = three_orders([
    for_the_week(16_000),
    Payout { id: 2, day: january(4), amount: 20_000 },
    Payout { id: 3, day: january(5), amount: 12_000, order_id: 2 },
  ])
  expect drawn.paid_by_day() == [20_000, 17_000, 11_000] and drawn.unpaid() == "C's Extra 3000"
  expect drawn.pay_periods[0].totals() == [44_000, 48_000, 3000, 7000]
  expect drawn.pay_periods[0].lines[0].named == 12_000
}

test "a payout that ends on its first day is a one-day payout" {
  payout = Payout { id: 1, day: january(5), last_day: january(5), amount: 15_000, fares: true }
  drawn = three_orders([payout], 5, 5)
  expect drawn.paid == 15_000 and drawn.unpaid() == "B's Rain 2000" and drawn.pay_periods.is_empty()
}

fn some_paid_week(edit rng: Rng) -> Week {
  var week = weeks.some_week(edit rng)
  week.add_payslips(edit rng)
  rng.shuffle(edit week.payouts)
  week
}

fn Week.drawn_up(self, payouts: [Payout]) -> Statement {
  draw_up(weeks.dates(), @published, Work(@orders, @periods), payouts)
}

test "payouts are matched as the plain version matches them" (seed: u32) {
  var rng = random.new(seed)
  for _ in 0..5 {
    week = some_paid_week(edit rng)
    days = payout_model.settle(week.drawn_up([]).days, week.orders, week.payouts)
    drawn = week.drawn_up(week.payouts)
    expect drawn.days == days
    expect drawn.pay_periods == payout_model.payslips(days, week.published, week.payouts)
  }
}

test "every rupiah counts once, on a day that its payout covers" (seed: u32) {
  var rng = random.new(seed)
  week = some_paid_week(edit rng)
  days = week.drawn_up(week.payouts).days

  // Any run of days has all of the payouts that lie within it, and at most those that touch it.
  for from in 0..days.size {
    for to in from..days.size {
      (first, last) = (days[from].date, days[to].date)
      within =
        week.payouts.filter(each => first <= each.day and (each.last_day else each.day) <= last)
      touching =
        week.payouts.filter(each => each.day <= last and first <= (each.last_day else each.day))
      expect within.sum(each => Int(each.amount))
        <= days[from..to + 1].sum(day => day.paid)
        <= touching.sum(each => Int(each.amount))
    }
  }
}
