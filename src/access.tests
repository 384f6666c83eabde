import server/access_test { Customer }
import server/scenarios { Reply, TestClient }
import server/two_worlds
import ./main { admin, sign_up, with_rider }
import ./requests {
  enter_offer, enter_order, enter_payout, go_online, lunch, monday_statement, post_terms,
}
import ./pay/offers { PerOrder }
import ./pay/samples { at, january, monday }

with main

fn with_lunch_offer(scene: fn()) {
  with_rider(_ => {
    _ = enter_offer(lunch())
    scene()
  })
}

fn set_up_rider(name: Str) -> Customer {
  rider = sign_up(name)
  offer = rider.get("/offers?from=2027-01-04").int_at("items.0.id")
  order = enter_order(rider, "{name} first", at(11), at(11, 20)).int_at("id")
  _ = enter_order(rider, "{name} second", at(11, 30), at(11, 50))
  for (from, to) in [(at(10), at(11)), (at(11), at(12))] { _ = go_online(rider, from, to) }
  _ = enter_payout(rider, 9000, order_id: order)
  _ = enter_payout(rider, 3000, offer_id: offer)
  _ = enter_payout(rider, 500, monday, january(10), fares: true)
  for path in ["/orders", "/online-periods", "/payouts"] {
    list = "{path}?from=2027-01-04"
    _ = rider.get("{list}&after={rider.get("{list}&limit=1").text_at("next")}")
  }

  _ = rider.get("{monday_statement}&to=2027-01-05")
  Customer { people: [rider] }
}

// This finds each route by itself, including any that's added later.
test "each route keeps riders apart" {
  set_time_limit(5m)
  access_test.run(with_lunch_offer, set_up_rider, [
    :shared("/districts"),
    :shared("/offers/*"),
    :shared_input("POST /payouts", "offer_id"),
    :untested("/accounts/*"),  // Only an admin can call these, as accounts.tests checks.
  ])
}

// `day` and `paid_until` are of January, and make a pay period.
fn enter_shift(
  rider: TestClient,
  day: Int,
  paid_until: Int,
  reference: Str,
  district: Str,
) -> Reply {
  (from, to) = (at(11, day: day), at(11, 20, day: day))
  expect go_online(rider, from, to, district).status() == 201
  expect enter_payout(rider, 1000 * day, january(day), offer_id: 1).status() == 201
  expect enter_payout(rider, 500, january(day), january(paid_until)).status() == 201
  enter_order(rider, reference, from, to, district)
}

// Dewi enters as many records in each world, since all riders' ids come from one counter. Budi's
// shift clashes with her first in every way that it could.
test "neither another rider nor an admin can tell what a rider has entered" {
  set_time_limit(10m)
  two_worlds.run(with_lunch_offer, worlds => {
    (dewi, budi) = (sign_up("dewi"), sign_up("budi"))
    _ = worlds.secretly_either(
      owner: dewi,
      outsiders: [budi, admin()],
      () => enter_shift(dewi, 4, 10, "A", "menteng"),
      () => enter_shift(dewi, 20, 26, "B", "tebet"),
    )

    _ = enter_shift(budi, 4, 6, "A", "tebet")
    _ = enter_payout(budi, 500, order_id: 1)
    change = offers.Terms.per_order([PerOrder { from: at(11, 10), amount: 5000 }])
    expect [budi, admin()].map(caller => post_terms(caller, 1, change).status()) == [403, 204]

    lists = ["/orders", "/online-periods", "/payouts", "/offers", "/statement"]
    worlds.also_get(lists.map(path => "{path}?from=2027-01-04"))
  })
}
