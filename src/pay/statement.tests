import ./records { OnlinePeriod, Order }
import ./samples { at, monday, online, order }

fn on_monday(orders: [Order], periods: [OnlinePeriod] = []) -> Day {
  draw_up([monday], Work(orders, periods)).days[0]
}

test "overlapping orders count each minute once, and every fare" {
  day = on_monday([order(at(11, 10), 30), order(at(11), 20), order(at(11, 15), 5)])
  expect day.working_minutes == 40 and day.deliveries == 3 and day.expected == 30_000
}

test "time with an order is time online" {
  day = on_monday([order(at(11, 50), 30)], [online(at(11), at(12)), online(at(11, 30), at(12))])
  expect day.online_minutes == 80
}

test "at midnight an order's minutes are split, and its fare stays with its first day" {
  days = draw_up([monday, at(24).date()], Work([order(at(23, 50), 30)], [])).days
  expect days.map(day => (day.working_minutes, day.fares)) == [(10, 10_000), (20, 0)]
}
