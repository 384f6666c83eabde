import random
import ./nights { expect_plain_misses, some_night }
import ./records { OnlinePeriod, Order }
import ./samples { at, each_hour, offer, online, order }
import ./statement { Day, amounts, misses, on_monday }

fn hourly(from: times.Minute, amount: offers.Amount = 40_000) -> Guarantee {
  Guarantee { from, amount, min_online_minutes: 50, min_working_minutes: 30, min_deliveries: 2 }
}

pub fn guaranteed(orders: [Order], periods: [OnlinePeriod] = [online(at(11), at(12))]) -> Day {
  on_monday(orders, periods, [offer(1, :guarantee([hourly(at(11))]), at(12))])
}

test "a guarantee tops up an hour that just meets each condition" {
  day = guaranteed([order(at(11), 15), order(at(11, 30), 15)], [online(at(11), at(11, 50))])
  expect amounts(day) == [20_000] and day.expected == 40_000
  expect day.bonuses[0].explanation
    == "The hour from 11:00 was guaranteed Rp 40,000, and its fares came to Rp 20,000."
}

test "a guarantee needs each of its conditions, in its own districts" {
  (first, second) = (order(at(11), 15), order(at(11, 30), 15))
  expect amounts(guaranteed([first, second], [online(at(11), at(11, 49))])) == []
  expect amounts(guaranteed([first, second], [online(at(11), at(12), "menteng")])) == []
  expect amounts(guaranteed([first, order(at(11, 30), 14)])) == []
  expect amounts(guaranteed([first, Order { ..second, outcome: :cancelled_by_customer }])) == []
  expect amounts(guaranteed([first, Order { ..second, district: "menteng" }])) == []
}

test "two orders carried together don't make up the working minutes" {
  expect amounts(guaranteed([order(at(11), 20), order(at(11, 5), 20)])) == []
}

test "every fare of the hour counts against its guarantee" {
  for (fare, wanted) in [(19_999, List.filled(1, 1)), (20_000, []), (90_000, [])] {
    elsewhere = order(at(11, 50), district: "menteng", fare: fare)
    expect amounts(guaranteed([order(at(11), 15), order(at(11, 30), 15), elsewhere])) == wanted
  }
}

test "each hour stands alone, under its own terms" {
  orders = [order(at(11), 20), order(at(11, 50), 25), order(at(12, 20)), order(at(12, 40), 5)]
  changing = offer(1, :guarantee([hourly(at(11)), hourly(at(12), 25_000)]), at(14))
  expect amounts(on_monday(orders, [online(at(11), at(14))], [changing])) == [20_000, 5000]
}

// ## Near misses

test "an hour narrowly misses a guarantee if each condition is close" {
  orders = [order(at(11), 15), order(at(11, 20), 15)]
  expect misses(guaranteed(orders)) == []
  expect misses(guaranteed(orders, [online(at(11), at(11, 40))])) == [
    "20000: The hour from 11:00 had 40 of the 50 minutes online needed for a guarantee of Rp 40,000.",
  ]
  expect misses(guaranteed(orders, [online(at(11), at(11, 39))])) == []
  expect misses(guaranteed([order(at(11), 20)])) == [
    "30000: The hour from 11:00 had 20 of the 30 working minutes and 1 of the 2 deliveries needed "
      + "for a guarantee of Rp 40,000.",
  ]
  expect misses(guaranteed([order(at(11), 19)])) == []
  expect misses(guaranteed([order(at(11), 30, :cancelled_by_customer)])) == []
}

test "an hour that paid enough, or that the rider sat out, is no near miss" {
  expect misses(guaranteed([order(at(11), 30, fare: 40_000)])) == []
  expect misses(on_monday([], [], [each_hour(1, 40_000)])) == []
}

test "an hour is narrowly missed just if slightly easier terms would add to its pay" (seed: u32) {
  var rng = random.new(seed)
  for _ in 0..5 { expect_plain_misses(some_night(edit rng)) }
}
