import ./offers { PerOrder }
import ./records { OnlinePeriod, Order }
import ./samples { at, monday, offer, online, order }

fn on_monday(orders: [Order], periods: [OnlinePeriod] = [], published: [Offer] = []) -> Day {
  draw_up([monday], published, Work(orders, periods)).days[0]
}

test "overlapping orders count each minute once, and every fare" {
  day = on_monday([order(at(11, 10), 30), order(at(11), 20), order(at(11, 15), 5)])
  expect day.working_minutes == 40 and day.deliveries == 3 and day.expected == 30_000
}

test "time with an order is time online" {
  day = on_monday([order(at(11, 50), 30)], [online(at(11), at(12)), online(at(11, 30), at(12))])
  expect day.online_minutes == 80
}

test "at midnight an order's minutes are split, and its fare stays with its first day" {
  days = draw_up([monday, at(24).date()], [], Work([order(at(23, 50), 30)], [])).days
  expect days.map(day => (day.working_minutes, day.fares)) == [(10, 10_000), (20, 0)]
}

fn Day.amounts(self) -> List<Int> { @bonuses.map(bonus => bonus.amount) }

// ## A bonus for each order

// It pays 5,000 from 11:00, and 2,000 from 12:00 to 13:00.
fn lunch() -> Offer {
  versions = [PerOrder { from: at(11), amount: 5000 }, PerOrder { from: at(12), amount: 2000 }]
  offer(1, :per_order(versions), at(13))
}

test "an order keeps the terms that it was accepted under" {
  orders = [at(10, 59), at(11), at(11, 59), at(12), at(12, 59), at(13)].map(time => order(time, 30))
  day = on_monday(orders, published: [lunch()])
  expect day.amounts() == [5000, 5000, 2000, 2000] and day.expected == 74_000
  expect day.bonuses[1].orders == ["11:59"]
  expect day.bonuses[1].explanation == "Accepted at 11:59, when it paid Rp 5,000 an order."
}

test "only a delivery in the offer's districts earns its bonus" {
  orders = [
    order(at(11), district: "menteng"),
    order(at(11, 20), outcome: :cancelled_by_rider),
    order(at(11, 40), outcome: :cancelled_by_customer),
  ]
  expect on_monday(orders, published: [lunch()]).amounts() == []
  expect on_monday(orders, published: [Offer { ..lunch(), districts: [] }]).amounts() == [5000]
}
