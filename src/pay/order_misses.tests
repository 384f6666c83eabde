import random { Rng }
import ./awards { Reason }
import ./model
import ./nights { some_district, some_offer, some_order }
import ./per_order { lunch }
import ./samples { at, citywide, each_order, grouped, monday, offer, order }
import ./statement { amounts, draw_up, misses, on_monday }

fn lunch_misses(accepted_at: times.Minute) -> List<Text> {
  misses(on_monday([order(accepted_at)], published: [lunch()]))
}

test "an order narrowly misses a bonus, or a higher one, by up to ten minutes" {
  for time in [at(10, 49), at(11), at(11, 59), at(12, 10), at(12, 59), at(13, 10)] {
    expect lunch_misses(time) == []
  }

  expect lunch_misses(at(10, 50)) == [
    "5000: Accepted at 10:50, 10 minutes too early. At 11:00 the rate was Rp 5,000 an order "
      + "instead of Rp 0, with more from Offer 1.",
  ]
  expect lunch_misses(at(12)) == [
    "3000: Accepted at 12:00, 1 minute too late. At 11:59 the rate was Rp 5,000 an order "
      + "instead of Rp 2,000, with more from Offer 1.",
  ]
  expect lunch_misses(at(13, 9)) == [
    "2000: Accepted at 13:09, 10 minutes too late. At 12:59 the rate was Rp 2,000 an order "
      + "instead of Rp 0, with more from Offer 1.",
  ]

  ineligible = [order(at(10, 55), district: "menteng"), order(at(13), outcome: :cancelled_by_rider)]
  expect misses(on_monday(ineligible, published: [lunch()])) == []
}

// The offer, the reason and the amount of each near miss of one delivery.
fn missed(published: [Offer], accepted_at: times.Minute) -> List<(Int, Reason, Int)> {
  on_monday([order(accepted_at)], [], published).near_misses
    .map(miss => (miss.offer_id, miss.reason, miss.amount))
}

fn back_to_back(second: offers.Amount) -> List<Offer> {
  [each_order(1, 3000, at(11), at(12), "Hourly"), each_order(2, second, at(12), at(13), "Hourly")]
}

test "an order doesn't miss a neighboring offer that pays the same" {
  day = on_monday([order(at(11, 55)), order(at(12, 5))], [], back_to_back(3000))
  expect amounts(day) == [3000, 3000]
  expect misses(day) == []
}

test "an order only misses what a neighboring offer would have added" {
  expect missed(back_to_back(4000), at(11, 55)) == [(2, :too_early, 1000)]
  expect missed(back_to_back(4000), at(12, 5)) == []
}

test "an order misses an offer that would be added to its own, but not one that its own beats" {
  published = [
    each_order(1, 3000, at(11), at(13), "Lunch"),
    each_order(2, 2000, at(12), at(13), "Rain"),
  ]
  expect missed(published, at(11, 50)) == [(2, :too_early, 2000)]
  expect missed(published, at(11, 49)) == []
  expect missed(published.map(made => grouped(made)), at(11, each(49, 50))) == []
}

fn morning() -> Offer { citywide(each_order(1, 3000, at(11), at(12), "Morning")) }

test "offers that only pay more together make one near miss" {
  published = [
    morning(),
    each_order(2, 2500, at(12), at(13), "Lunch"),
    each_order(3, 1500, at(12), at(13), "Rain"),
  ]
  expect missed(published, at(11, 55)) == [(2, :too_early, 1000)]
  expect misses(on_monday([order(at(11, 55))], [], published)) == [
    "1000: Accepted at 11:55, 5 minutes too early. At 12:00 the rate was Rp 4,000 an order "
      + "instead of Rp 3,000, with more from Lunch and Rain.",
  ]
}

test "an order misses the few minutes in which two offers overlap" {
  published = [morning(), each_order(2, 2000, at(11, 57), at(13), "Rain")]
  expect missed(published, at(11, 55)) == [(2, :too_early, 2000)]
  expect missed(published, at(12, 9)) == [(1, :too_late, 3000)]
  expect misses(on_monday([order(at(11, 55)), order(at(12, 9)), order(at(12, 10))], [], published))
    == [
      "2000: Accepted at 11:55, 2 minutes too early. At 11:57 the rate was Rp 5,000 an order "
        + "instead of Rp 3,000, with more from Rain.",
      "3000: Accepted at 12:09, 10 minutes too late. At 11:59 the rate was Rp 5,000 an order "
        + "instead of Rp 2,000, with more from Morning.",
    ]
}

test "an order can miss an offer on each side, but none of another district" {
  elsewhere = Offer { ..each_order(3, 9000, at(11), at(13), "Menteng"), districts: ["menteng"] }
  published = [morning(), each_order(2, 4000, at(12, 10), at(13), "Lunch"), elsewhere]
  expect missed(published, at(12, 4)) == [(1, :too_late, 3000), (2, :too_early, 4000)]

  day = on_monday([order(at(12, 4))], [], published)
  expect amounts(day) == []
  expect misses(day)[0].contains("5 minutes too late")
  expect misses(day)[1].contains("6 minutes too early")
}

test "a near miss can be for more than any one offer may pay" {
  published = [1, 2].map(id => each_order(id, 1_000_000_000, at(12), at(13), "Jackpot {id}"))
  expect missed(published, at(11, 55)) == [(1, :too_early, 2_000_000_000)]
}

// These change often, and have few amounts, so that rates often tie. Together they may come to more
// than any one amount can.
fn some_per_order_offer(edit rng: Rng, id: Int) -> Offer {
  var versions = List<PerOrder>(), from = at(23, 30 + rng.below(45))
  for _ in 0..=rng.below(4) {
    versions.push(PerOrder { from, amount: (1 + rng.below(4)) * 250_000_000 })
    from += times.Minute(1 + rng.below(15))
  }

  var made = offer(id, :per_order(versions), from)
  made.districts = if rng.below(3) == 0 { [] } else { [some_district(edit rng)] }
  match rng.below(4) {
    0 => made
    1 => grouped(made, "rain")
    else => grouped(made)
  }
}

test "a delivery's near misses agree with the plain version" (seed: u32) {
  var rng = random.new(seed)
  published = List.filled_by(1 + rng.below(9), id => {
    if rng.below(5) == 0 { some_offer(edit rng, id) } else { some_per_order_offer(edit rng, id) }
  })

  orders = List.filled_by(20, id => Order { ..some_order(edit rng, id), reference: "R{id}" })
  shown = draw_up([monday, at(24).date()], published, Work(orders, [])).days
    .flat_map(day => day.near_misses)
    .filter(miss => published[miss.offer_id].terms is :per_order(_))

  for placed in orders {
    own = shown.filter(miss => miss.orders == [placed.reference])
    wanted = model.near_misses(published, placed).sorted_by(miss => miss.offer_id)
    expect own.map(miss => (miss.offer_id, miss.reason, miss.amount)) == wanted.map(miss => {
      reason = if miss.minute > placed.accepted_at { Reason.too_early } else { :too_late }
      (miss.offer_id, reason, miss.rate_then - miss.rate_at_acceptance)
    })

    for i, miss in wanted {
      explanation = own[i].explanation
      expect explanation.contains(miss.minute.clock(placed.accepted_at.date()))
      expect explanation.contains(" {Int(miss.minute - placed.accepted_at).abs()} minute")
      expect explanation.contains(rupiah(miss.rate_then))
      expect explanation.contains(rupiah(miss.rate_at_acceptance))
      expect published.all(each => explanation.contains(each.name) == miss.names.has(each.name))
    }
  }
}
