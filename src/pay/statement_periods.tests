import random { Rng }
import ./payout_model
import ./samples { at, each_order, january, order }
import ./weeks { Week }

const extra_id = 1
const rain_id = 2

// Extra pays 3,000 an order from the 4th to the 6th, and Rain 2,000 on the 5th. The orders A, B and
// C bring those days to 13,000, 17,000 and 14,000.
fn three_orders(payouts: [Payout], from: Int = 4, to: Int = 6) -> Statement {
  published = [each_order(extra_id, 3000, at(0), at(72)), each_order(rain_id, 2000, at(24), at(48))]
  orders = [
    Order { ..order(at(12), 20, fare: 10_000), id: 1, reference: "A" },
    Order { ..order(at(36), 20, fare: 12_000), id: 2, reference: "B" },
    Order { ..order(at(60), 20, fare: 11_000), id: 3, reference: "C" },
  ]
  draw_up(january(from).through(january(to)), published, Work(orders, []), payouts)
}

fn for_the_week(amount: Rupiah, fares: Bool = false, offer_id: Int? = none) -> Payout {
  Payout { id: 1, day: january(4), last_day: january(10), amount, offer_id, fares }
}

fn Statement.paid_by_day(self) -> List<Int> { @days.map(day => day.paid) }

fn Statement.unpaid(self) -> Text {
  @days
    .flat_map(day => day.missing_payments)
    .map(due => {
      "{due.orders[0]}'s {["fare", "Extra", "Rain"][due.offer_id else 0]} {due.missing}"
    })
    .join(", ")
}

test "a week's sum is shared among its days, and what's left over is paid on the last" {
  expect three_orders([for_the_week(44_000)]).paid_by_day() == [13_000, 17_000, 14_000]
  expect three_orders([for_the_week(44_000)], 5, 5).paid == 17_000
  for from in [4, 10] {
    last = three_orders([for_the_week(50_000)], from, 10).days[10 - from]
    expect last.paid == 6000 and last.overpaid == 6000
  }
}

fn Payslip.totals(self) -> List<Int> { [@expected, @paid, @missing, @overpaid] }

test "a period is shown whole if any of its days is asked for" {
  expect three_orders([for_the_week(44_000)], 5, 5).pay_periods
      .map(slip => (slip.day, slip.last_day, slip.totals()))
    == [(january(4), january(10), [44_000, 44_000, 0, 0])]
  expect three_orders([for_the_week(44_000)], 11, 11).pay_periods.is_empty()
}

test "a week that's short by one payment lacks the last that fits, and otherwise its last bonuses" {
  expect three_orders([for_the_week(42_000)]).unpaid() == "B's Rain 2000"
  expect three_orders([for_the_week(41_000)]).unpaid() == "C's Extra 3000"
  expect three_orders([for_the_week(33_000)]).unpaid() == "C's fare 11000"

  drawn = three_orders([for_the_week(37_000)])
  expect drawn.paid_by_day() == [13_000, 13_000, 11_000]
  expect drawn.unpaid() == "B's Extra 2000, B's Rain 2000, C's Extra 3000"
}

test "a week's fares are matched among the fares alone" {
  drawn = three_orders([for_the_week(33_000, fares: true)])
  expect drawn.paid_by_day() == [10_000, 12_000, 11_000]
  expect drawn.unpaid() == "A's Extra 3000, B's Extra 3000, B's Rain 2000, C's Extra 3000"
  expect three_orders([for_the_week(21_000, fares: true)]).unpaid()
    == "A's Extra 3000, B's fare 12000, B's Extra 3000, B's Rain 2000, C's Extra 3000"
}

test "a week's payout for an offer goes to that offer's bonuses" {
  drawn = three_orders([for_the_week(33_000, fares: true), for_the_week(6000, offer_id: extra_id)])
  expect drawn.unpaid() == "B's Rain 2000, C's Extra 3000"
  expect drawn.pay_periods[0].lines.map(line => (line.expected, line.named, line.missing))
    == [(33_000, 33_000, 0), (9000, 6000, 3000), (2000, 0, 2000)]
}

test "one-day payouts are matched first, and their surplus stays on their day" {
  drawn = three_orders([
    for_the_week(16_000),
    Payout { id: 2, day: january(4), amount: 20_000 },
    Payout { id: 3, day: january(5), amount: 12_000, order_id: 2 },
  ])
  expect drawn.paid_by_day() == [20_000, 17_000, 11_000] and drawn.unpaid() == "C's Extra 3000"
  expect drawn.pay_periods[0].totals() == [44_000, 48_000, 3000, 7000]
  expect drawn.pay_periods[0].lines[0].named == 12_000
}

test "a payout that ends on its first day is a one-day payout" {
  payout = Payout { id: 1, day: january(5), last_day: january(5), amount: 15_000, fares: true }
  drawn = three_orders([payout], 5, 5)
  expect drawn.paid == 15_000 and drawn.unpaid() == "B's Rain 2000" and drawn.pay_periods.is_empty()
}

fn some_paid_week(edit rng: Rng) -> Week {
  var week = weeks.some_week(edit rng)
  week.add_payslips(edit rng)
  rng.shuffle(edit week.payouts)
  week
}

fn Week.drawn_up(self, payouts: [Payout]) -> Statement {
  draw_up(weeks.dates(), @published, Work(@orders, @periods), payouts)
}

test "payouts are matched as the plain version matches them" (seed: u32) {
  var rng = random.new(seed)
  for _ in 0..5 {
    week = some_paid_week(edit rng)
    days = payout_model.settle(week.drawn_up([]).days, week.orders, week.payouts)
    drawn = week.drawn_up(week.payouts)
    expect drawn.days == days
    expect drawn.pay_periods == payout_model.payslips(days, week.published, week.payouts)
  }
}

test "every rupiah counts once, on a day that its payout covers" (seed: u32) {
  var rng = random.new(seed)
  week = some_paid_week(edit rng)
  days = week.drawn_up(week.payouts).days

  // Any run of days has all of the payouts that lie within it, and at most those that touch it.
  for from in 0..days.size {
    for to in from..days.size {
      (first, last) = (days[from].date, days[to].date)
      within =
        week.payouts.filter(each => first <= each.day and (each.last_day else each.day) <= last)
      touching =
        week.payouts.filter(each => each.day <= last and first <= (each.last_day else each.day))
      expect within.sum(each => Int(each.amount))
        <= days[from..to + 1].sum(day => day.paid)
        <= touching.sum(each => Int(each.amount))
    }
  }
}
