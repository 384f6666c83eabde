import ./samples { at, each_order, grouped, needs, offer, order }
import ./statement { Day, amounts, on_monday, told }
import ./times

pub fn three_in_a_row() -> Streak { needs(3, at(11), max_gap_minutes: 15, amount: 9000) }

// An order for each letter, ten minutes apart from 11:00. It's delivered (d), delivered elsewhere
// (e), or cancelled by the rider (r) or by the customer (c). A dot is ten minutes without one.
pub fn orders_from(letters: Str) -> List<Order> {
  var orders = List<Order>()
  for i, letter in letters.bytes {
    delivery = order(at(11, 10 * i))
    match letter {
      'd' => orders.push(delivery)
      'e' => orders.push(Order { ..delivery, district: "menteng" })
      'r' => orders.push(Order { ..delivery, outcome: :cancelled_by_rider })
      'c' => orders.push(Order { ..delivery, outcome: :cancelled_by_customer })
      else => {}
    }
  }

  orders
}

// Orders A, B, C and so on, of 20 minutes each. The times are written like 1120, for 11:20.
pub fn lettered(clocks: [Int]) -> List<Order> {
  List.filled_by(clocks.size, i => {
    Order { ..order(at(clocks[i] / 100, clocks[i] % 100), 20), reference: "ABCDEFGH"[i..i + 1] }
  })
}

pub fn with_third(
  take orders: List<Order>,
  outcome: records.Outcome,
  district: records.District = "tebet",
) -> List<Order> {
  orders[2] = Order { ..orders[2], outcome, district }
  orders
}

pub fn with_streak(
  orders: [Order],
  versions: List<Streak> = [three_in_a_row()],
  ends_at: times.Minute = at(16),
) -> Day {
  on_monday(orders, published: [offer(1, :streak(versions), ends_at)])
}

fn count_streaks(letters: Str) -> Int {
  with_streak(orders_from(letters), ends_at: at(13)).bonuses.size
}

test count_streaks {
  "dd"            => 0
  "ddd"           => 1
  "ddddd"         => 1
  "dddddd"        => 2
  "ddrd"          => 0
  "ddrddd"        => 1
  "dded"          => 0
  "ddc"           => 0
  "ddccd"         => 1
  "dd.d"          => 1
  "dd..d"         => 0
  "..........ddd" => 0
}

test "a wait is counted from when the rider last had any order" {
  (first, second) = (order(at(11), 40), order(at(11, 5), 5))
  expect amounts(with_streak([first, second, order(at(11, 55))])) == [9000]
  expect amounts(with_streak([first, second, order(at(11, 56))])) == []
}

test "a streak goes on through a change of terms, and is paid by its last order's" {
  later = needs(4, at(11, 21))
  expect amounts(with_streak(orders_from("ddd"), [three_in_a_row(), later])) == [9000]
  expect amounts(with_streak(orders_from(".ddd"), [three_in_a_row(), later])) == []
  expect amounts(with_streak(orders_from(".dd...dd"), [three_in_a_row(), later])) == [20_000]
}

test "a streak lists only its deliveries" {
  orders = with_third(lettered([1100, 1120, 1140, 1200, 1220, 1240]), :cancelled_by_customer)
  day = with_streak(orders, [needs(5)])
  expect day.bonuses.map(bonus => bonus.orders.join("")) == ["ABDEF"]
  expect day.missing_payments.filter(due => due.offer_id == 1).map(due => due.orders.join(""))
    == ["ABDEF"]
  expect told(with_streak(orders[..5], [needs(5)])) == ["one_delivery_short 20000 ABDE"]

  beaten = [offer(1, :streak([needs(5)]), at(16)), each_order(2, 5000)].map(made => grouped(made))
  expect on_monday(orders, [], beaten).set_aside.map(aside => aside.orders.join("")) == ["ABDEF"]
}
