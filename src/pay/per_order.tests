import ./samples { at, offer, order }
import ./statement { amounts, on_monday }

// It pays 5,000 from 11:00, and 2,000 from 12:00 to 13:00.
pub fn lunch() -> Offer {
  versions = [PerOrder { from: at(11), amount: 5000 }, PerOrder { from: at(12), amount: 2000 }]
  offer(1, :per_order(versions), at(13))
}

test "an order keeps the terms that it was accepted under" {
  orders = [at(10, 59), at(11), at(11, 59), at(12), at(12, 59), at(13)].map(time => order(time, 30))
  day = on_monday(orders, published: [lunch()])
  expect amounts(day) == [5000, 5000, 2000, 2000] and day.expected == 74_000
  expect day.bonuses[1].orders == ["11:59"]
  expect day.bonuses[1].explanation == "Accepted at 11:59, when it paid Rp 5,000 an order."
}

test "only a delivery in the offer's districts earns its bonus" {
  orders = [
    order(at(11), district: "menteng"),
    order(at(11, 20), outcome: :cancelled_by_rider),
    order(at(11, 40), outcome: :cancelled_by_customer),
  ]
  expect amounts(on_monday(orders, published: [lunch()])) == []
  expect amounts(on_monday(orders, published: [Offer { ..lunch(), districts: [] }])) == [5000]
}
