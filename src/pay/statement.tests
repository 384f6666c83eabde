// A day's own figures. The other rules' tests are beside their modules, and use these helpers.
import random
import ./model
import ./nights { expect_plain_days, some_district, some_night, some_offer, some_order }
import ./records { OnlinePeriod }
import ./samples { at, monday, online, order }

pub fn on_monday(orders: [Order], periods: [OnlinePeriod] = [], published: [Offer] = []) -> Day {
  draw_up([monday], published, Work(orders, periods)).days[0]
}

pub fn amounts(day: Day) -> List<Int> { day.bonuses.map(bonus => bonus.amount) }

pub fn misses(day: Day) -> List<Text> {
  day.near_misses.map(miss => "{miss.amount}: {miss.explanation}")
}

// Each near miss's reason, amount and orders.
pub fn told(day: Day) -> List<Text> {
  day.near_misses.map(miss => "{miss.reason.name} {miss.amount} {miss.orders.join("")}")
}

test "overlapping orders count each minute once, and every fare" {
  day = on_monday([order(at(11, 10), 30), order(at(11), 20), order(at(11, 15), 5)])
  expect day.working_minutes == 40 and day.deliveries == 3 and day.expected == 30_000
}

test "time with an order is time online" {
  day = on_monday([order(at(11, 50), 30)], [online(at(11), at(12)), online(at(11, 30), at(12))])
  expect day.online_minutes == 80
}

test "at midnight an order's minutes are split, and its fare stays with its first day" {
  days = draw_up([monday, at(24).date()], [], Work([order(at(23, 50), 30)], [])).days
  expect days.map(day => (day.working_minutes, day.fares)) == [(10, 10_000), (20, 0)]
}

// ## Against the plain version

test "a statement agrees with the plain version, and adds up" (seed: u32) {
  var rng = random.new(seed)
  for _ in 0..10 {
    orders = List.filled_by(rng.below(9), id => some_order(edit rng, id))
    published = List.filled_by(1 + rng.below(4), id => some_offer(edit rng, id))
    periods = List.filled_by(rng.below(3), _ => {
      online(at(23, rng.below(60)), at(24, rng.below(60)), some_district(edit rng))
    })

    payouts = List.filled_by(rng.below(4), id => {
      Payout { id, day: monday, amount: rng.below(20), order_id: none, offer_id: rng.below(4) }
    })

    drawn = draw_up([monday, at(24).date()], published, Work(orders, periods), payouts)
    expect drawn.expected == model.expected_total(published, orders, periods)
    expect drawn.expected - drawn.paid == drawn.missing - drawn.overpaid
    expect drawn.days.sum(day => day.missing_payments.sum(due => due.missing)) == drawn.missing
  }
}

test "each day's figures and bonuses agree with the plain version" (seed: u32) {
  var rng = random.new(seed)
  for _ in 0..5 { expect_plain_days(some_night(edit rng)) }
}
