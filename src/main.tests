import json
import random { Rng }
import tasks
import time { Date }
import server/access_test { Customer }
import server/scenarios { Reply, TestClient }
import server/two_worlds
import ./requests {
  enter_offer, enter_order, enter_payout, go_online, lunch, monday_statement, post_terms,
}
import ./pay/offers { Offer, PerOrder }
import ./pay/samples { at, citywide, each_order, grouped, january, monday, needs, offer }
import ./pay/statement
import ./pay/weeks
import ./pay/work { Work }

with main

test "a payout may name one of that day's own orders, or an offer" {
  with_rider(ani => {
    (own, offer) = (enter_order(ani, "A", at(11), at(11, 20)).int_at("id"), enter_offer(lunch()))
    tuesdays = enter_order(ani, "B", at(0, day: 5), at(0, 20, day: 5)).int_at("id")
    anothers = enter_order(sign_up("budi"), "C", at(11), at(11, 20)).int_at("id")
    expect enter_payout(ani, 0).status() == 400
    expect enter_payout(ani, 500, order_id: own, offer_id: offer).status() == 400
    expect enter_payout(ani, 500, order_id: tuesdays).status() == 400
    expect enter_payout(ani, 500, order_id: anothers).status() == 404
    expect enter_payout(ani, 500, offer_id: offer + 1).status() == 404

    id = enter_payout(ani, 500, order_id: own).int_at("id")
    expect ani.get("/payouts?from=2027-01-04").int_at("items.0.order_id") == own
    expect ani.delete("/payouts/{id}").status() == 204
    expect ani.get("/payouts?from=2027-01-04").int_at("items.size") == 0
  })
}

test "a payout for fares goes to the fares, and names no order or offer" {
  with_rider(ani => {
    _ = enter_offer(lunch())
    _ = enter_order(ani, "A", at(11), at(11, 20))
    expect enter_payout(ani, 3000, order_id: 1, fares: true).status() == 400
    expect enter_payout(ani, 3000, offer_id: 1, fares: true).status() == 400

    expect enter_payout(ani, 3000, fares: true).status() == 201
    expect ani.get("/payouts?from=2027-01-04").json_at("items.0.fares") == "true"
    reply = ani.get(monday_statement)
    expect [0, 1].map(i => reply.int_at("days.0.missing_payments.{i}.missing")) == [7000, 3000]
  })
}

test "a payout outlasts the order or the offer that it names" {
  with_rider(ani => {
    (order, offer) = (enter_order(ani, "A", at(11), at(11, 20)).int_at("id"), enter_offer(lunch()))
    _ = enter_payout(ani, 10_000, order_id: order)
    _ = enter_payout(ani, 3000, offer_id: offer)
    expect ani.delete("/orders/{order}").status() == 204
    expect admin().delete("/offers/{offer}").status() == 204
    expect ani.get("/payouts?from=2027-01-04").int_at("items.size") == 2
  })
}

test "a retry doesn't enter a payout twice, even if a reply is lost" {
  with_rider(ani => {
    retrying = ani.with_header("idempotency-key", "k")
    _ = simulate(only: [:lost_reply], () => enter_payout(retrying, 500))
    expect enter_payout(retrying, 500).status() == 201
    expect ani.get("/payouts?from=2027-01-04").int_at("items.size") == 1
  })
}

test "a statement has the rider's own fares and time, including what began the day before" {
  with_rider(ani => {
    _ = enter_order(ani, "A", at(23, 50, day: 3), at(0, 20))
    _ = enter_order(ani, "B", at(0, 10), at(0, 30))
    _ = go_online(ani, at(20, day: 3), at(1))
    _ = enter_order(sign_up("budi"), "C", at(11), at(11, 20))

    reply = ani.get(monday_statement)
    expect reply.int_at("days.0.working_minutes") == 30
    expect reply.int_at("days.0.online_minutes") == 60
    expect reply.int_at("expected") == 10_000
    expect ani.get("/statement?from=2027-01-01&to=2027-01-31").int_at("expected") == 20_000
    expect ani.get("/statement?from=2027-01-01&to=2027-02-01").status() == 400
  })
}

test "a cut that's recorded during a delivery doesn't reach that order" {
  with_rider(ani => {
    id = enter_offer(lunch())
    _ = enter_order(ani, "A", at(11, 50), at(12, 20))
    _ = enter_order(ani, "B", at(12), at(12, 20))
    expect ani.get(monday_statement).int_at("expected") == 26_000

    cut = PerOrder { from: at(12), amount: 1000 }
    expect post_terms(admin(), id, :per_order([cut])).status() == 204
    reply = ani.get(monday_statement)
    expect reply.int_at("days.0.bonuses.0.amount") == 3000 and reply.int_at("expected") == 24_000
  })
}

test "a streak that runs over days is paid on the day that it's completed" {
  with_rider(ani => {
    _ = enter_offer(citywide(offer(1, :streak([needs(3, at(18, day: 1), amount: 9000)]), at(2))))
    _ = enter_order(ani, "A", at(19, day: 1), at(19, 20, day: 1))
    _ = enter_order(ani, "B", at(23, 50, day: 3), at(0, 10))
    _ = enter_order(ani, "C", at(0, 15), at(0, 30))
    expect ani.get(monday_statement).json_at("days.0.bonuses.0.orders") == `["A","B","C"]`
    expect ani.get("/statement?from=2027-01-03").int_at("days.0.bonuses.size") == 0
  })
}

test "a day's choice between exclusive offers takes in the days around it" {
  with_rider(ani => {
    // The first streak is A and B, and the second is B and C. Saturday's bonus for A tips the
    // choice.
    for made in [
      each_order(1, 4000, at(18, day: 2), at(20, day: 2)),
      offer(2, :streak([needs(2, at(18, day: 2), amount: 9000)]), at(2)),
      offer(3, :streak([needs(2, at(18, day: 3), amount: 7000)]), at(2, day: 5)),
    ] {
      _ = enter_offer(grouped(citywide(made)))
    }

    _ = enter_order(ani, "A", at(19, day: 2), at(19, 20, day: 2))
    _ = enter_order(ani, "B", at(23, 50, day: 3), at(0, 10))
    _ = enter_order(ani, "C", at(0, 15, day: 5), at(0, 30, day: 5))

    expect ani.get("/statement?from=2027-01-02&to=2027-01-05").int_at("expected") == 41_000
    expect_same_alone(ani, 2, 5)
  })
}

test "a statement says what's likely missing, until it's paid" {
  with_rider(ani => {
    offer = enter_offer(lunch())
    _ = enter_order(ani, "A", at(11), at(11, 20))
    second = enter_order(ani, "B", at(11, 30), at(11, 50)).int_at("id")
    _ = enter_payout(ani, 8000, order_id: second)
    _ = enter_payout(ani, 10_000)
    _ = enter_payout(ani, 3000, offer_id: offer)
    _ = enter_payout(ani, 700, january(5))

    reply = ani.get("{monday_statement}&to=2027-01-05")
    totals = ["expected", "paid", "missing", "overpaid"].map(name => reply.int_at(name))
    expect totals == [26_000, 21_700, 5000, 700]
    expect reply.json_at("days.0.missing_payments")
      == `[{"orders":["B"],"expected":10000,"missing":2000,`
        + `"explanation":"The fare for order B was Rp 10,000."},`
        + `{"offer_id":1,"orders":["B"],"expected":3000,"missing":3000,`
        + `"explanation":"Lunch: Accepted at 11:30, when it paid Rp 3,000 an order."}]`

    _ = enter_payout(ani, 5000)
    expect ani.get(monday_statement).int_at("days.0.missing_payments.size") == 0
  })
}

test "an order can narrowly miss an offer of the next day" {
  with_rider(ani => {
    _ = enter_offer(each_order(1, 3000, at(0, 5, day: 5), at(2, day: 5)))
    _ = enter_order(ani, "A", at(23, 55), at(0, 20, day: 5))
    expect ani.get(monday_statement).text_at("days.0.near_misses.0.reason") == "too_early"
  })
}

// The days are of January.
fn expect_same_alone(rider: TestClient, first: Int, last: Int) {
  whole = rider.get("/statement?from=2027-01-{first.zero_pad(2)}&to=2027-01-{last.zero_pad(2)}")
  for day in first..=last {
    alone = rider.get("/statement?from=2027-01-{day.zero_pad(2)}")
    expect alone.json_at("days.0") == whole.json_at("days.{day - first}")
  }
}

test "a better rate at midnight is explained with the next day's date" {
  with_rider(ani => {
    _ = enter_offer(citywide(each_order(1, 3000, at(23), at(24), "Night")))
    second = enter_offer(citywide(each_order(2, 4000, at(24), at(25), "Night")))
    _ = enter_order(ani, "A", at(23, 55), at(0, 20, day: 5))
    _ = enter_order(ani, "B", at(0, 5, day: 5), at(0, 30, day: 5))

    reply = ani.get("{monday_statement}&to=2027-01-05")
    expect [0, 1].map(i => reply.int_at("days.{i}.near_misses.size")) == [1, 0]
    expect reply.int_at("days.0.near_misses.0.offer_id") == second
    expect reply.text_at("days.0.near_misses.0.reason") == "too_early"
    expect reply.int_at("days.0.near_misses.0.amount") == 1000
    expect reply.text_at("days.0.near_misses.0.explanation")
      == "Accepted at 23:55, 5 minutes too early. At 00:00 on 2027-01-05 the rate was Rp 4,000 an "
        + "order instead of Rp 3,000, with more from Night."
    expect_same_alone(ani, 4, 5)
  })
}

test "a streak that runs for a week is explained with the dates of other days" {
  with_rider(ani => {
    week = offer(1, :streak([needs(3, at(0), amount: 50_000)]), at(0, day: 11))
    _ = enter_offer(citywide(Offer { ..week, name: "Week" }))
    for time in [
      at(15),
      at(13, 20, day: 5),
      at(11, 40, day: 6),
      at(10, day: 7),
      at(8, 20, day: 8),
    ] {
      _ = enter_order(ani, "{time}", time, time)
    }

    reply = ani.get("/statement?from=2027-01-06&to=2027-01-08")
    earned = "3 deliveries in a row, accepted from 15:00 on 2027-01-04 to 11:40, earned Rp 50,000."
    expect reply.text_at("days.0.bonuses.0.explanation") == earned
    expect reply.text_at("days.0.missing_payments.1.explanation") == "Week: {earned}"
    expect reply.text_at("days.2.near_misses.0.reason") == "one_delivery_short"
    expect reply.int_at("days.2.near_misses.0.amount") == 50_000
    expect reply.text_at("days.2.near_misses.0.explanation")
      .ends_with("the offer ended at 00:00 on 2027-01-11.")
    expect_same_alone(ani, 4, 11)
  })
}

test "a streak's near miss takes in the orders just after an offer that ends on a later day" {
  with_rider(ani => {
    _ = enter_offer(citywide(offer(1, :streak([needs(3, at(0), amount: 9000)]), at(12, day: 6))))
    for time in [at(15), at(12, day: 6), at(12, 9, day: 6)] {
      _ = enter_order(ani, "{time}", time, time)
    }

    expect ani.get(monday_statement).text_at("days.0.near_misses.0.reason") == "too_late"
  })
}

test "a streak's near miss allows for another day's bonus, whichever dates are asked for" {
  with_rider(ani => {
    three = offer(1, :streak([needs(3, at(0), amount: 10_000)]), at(0, day: 6))
    _ = enter_offer(grouped(citywide(three)))
    _ = enter_offer(grouped(each_order(2, 3000, at(0), at(0, day: 6))))
    for time in [at(12), at(12, day: 5)] { _ = enter_order(ani, "{time}", time, time) }

    expect ani.get("/statement?from=2027-01-05").int_at("days.0.near_misses.0.amount") == 4000
    expect_same_alone(ani, 4, 5)
  })
}

// Enters the week's records, which then have the ids that they were drawn with.
fn enter_week(rider: TestClient, week: weeks.Week) {
  for name in weeks.districts {
    expect admin().post("/districts", json.object().put("name", name).finish()).status() == 204
  }

  for offer in week.published { expect enter_offer(offer) == offer.id }

  for order in week.orders {
    reply = enter_order(
      rider, order.reference, order.accepted_at, order.ended_at, order.district, order.fare,
      order.outcome.name,
    )
    expect reply.int_at("id") == order.id
  }

  for period in week.periods {
    reply = go_online(rider, period.starts_at, period.ends_at, period.district)
    expect reply.int_at("id") == period.id
  }

  for paid in week.payouts {
    reply = enter_payout(
      rider, paid.amount, paid.day, paid.last_day, paid.order_id, paid.offer_id, paid.fares,
    )
    expect reply.int_at("id") == paid.id
  }
}

// The route loads only the records that can affect the dates asked for. This compares it with a
// statement that's drawn up from them all.
fn expect_same_for_any_dates(week: weeks.Week, edit rng: Rng) {
  dates = weeks.dates()
  whole = statement.draw_up(dates, week.published, Work(week.orders, week.periods), week.payouts)
  ranges = List.filled_by(dates.size, i => (i, i))
    + [(0, dates.size - 1), (rng.below(5), 4 + rng.below(5))]

  with_rider(ani => {
    enter_week(ani, week)
    for (first, last) in ranges {
      reply = ani.get("/statement?from={dates[first]}&to={dates[last]}")
      expect reply.int_at("days.size") == last - first + 1
      for i in first..=last {
        expect reply.json_at("days.{i - first}") == json.encode(whole.days[i])
      }

      slips =
        whole.pay_periods.filter(slip => slip.day <= dates[last] and dates[first] <= slip.last_day)
      expect reply.json_at("pay_periods") == json.encode(slips)
    }
  })
}

test "a day is the same whichever dates are asked for" (seed: u32) {
  set_time_limit(5m)
  var rng = random.new(seed)
  week = weeks.some_week(edit rng)
  expect_same_for_any_dates(week, edit rng)
}

test "a day is the same even if groups link it to the whole week" (seed: u32) {
  set_time_limit(5m)
  var rng = random.new(seed)
  week = weeks.some_linked_week(edit rng)
  expect_same_for_any_dates(week, edit rng)
}

test "a near miss is the same even if groups link its earlier orders to the week" (seed: u32) {
  set_time_limit(5m)
  var rng = random.new(seed)
  week = weeks.some_week_linked_by_a_miss(edit rng)
  expect_same_for_any_dates(week, edit rng)
}

fn expect_refused_name(reply: Reply, name: Str) {
  expect reply.status() == 400 and reply.text_at("error").contains("\"{name}\"")
}

test "a mistyped query name is refused, and named" {
  with_rider(ani => {
    for path in ["/statement", "/orders", "/online-periods", "/payouts"] {
      expect_refused_name(ani.get("{path}?from=2027-01-04&too=2027-01-10"), "too")
    }

    expect_refused_name(ani.get("/offers?from=2027-01-04&distrct=tebet"), "distrct")
    expect_refused_name(ani.get("/statement?form=2027-01-04"), "form")

    for name in ["Lunch", "Rain"] { _ = enter_offer(Offer { ..lunch(), name }) }
    list = "/offers?from=2027-01-04&to=2027-01-10&district=tebet&limit=1"
    expect ani.get("{list}&after={ani.get(list).text_at("next")}").text_at("items.0.name") == "Rain"
  })
}

// A name that another route takes, or one of those with a slip of the keyboard.
fn some_query_name(edit rng: Rng) -> Text {
  name = ["from", "to", "district", "limit", "after"][rng.below(5)]
  cut = rng.below(name.size)
  match rng.below(4) {
    0 => name
    1 => name[..cut] + name[cut + 1..]
    2 => name[..cut] + name[cut..].upper_ascii()
    else => name[..cut] + ["o", "_", " ", "[]", "é"][rng.below(5)] + name[cut..]
  }
}

test "a query is answered just if its route takes each of its names" (seed: u32) {
  var rng = random.new(seed)
  with_rider(ani => {
    for (path, others) in [
      ("/statement", ""),
      ("/orders", "limit after"),
      ("/online-periods", "limit after"),
      ("/payouts", "limit after"),
      ("/offers", "limit after district"),
    ] {
      for _ in 0..5 {
        name = some_query_name(edit rng)
        value = match name {
          "from" | "to" => "2027-01-10"
          "limit" => "5"
          else => ""
        }

        var pairs: List<Text> = ["{name.percent_encode()}={value}"]
        if name != "from" { pairs.insert(rng.below(2), "from=2027-01-04") }
        reply = ani.get("{path}?{pairs.join("&")}")
        if "from to {others}".words().has(name) {
          expect reply.status() == 200
        } else {
          expect_refused_name(reply, name)
        }
      }
    }
  })
}

// Each item's name, deliveries, fares and working minutes, for one of a statement's days.
fn districts_in(reply: Reply, day_index: Int = 0) -> List<Text> {
  path = "days.{day_index}.districts"
  List.filled_by(reply.int_at("{path}.size"), i => {
    figures =
      ["deliveries", "fares", "working_minutes"].map(name => reply.json_at("{path}.{i}.{name}"))
    "{reply.text_at("{path}.{i}.district")} {figures.join(" ")}"
  })
}

fn enter_three_orders(rider: TestClient) {
  _ = enter_order(rider, "A", at(12), at(12, 20), "tebet", 10_000)
  _ = enter_order(rider, "B", at(12, 30), at(13), "menteng", 15_000)
  _ = enter_order(rider, "C", at(13), at(13, 25), "tebet", 11_000)
}

test "a day's districts are in order of name, and follow a correction to the orders" {
  with_rider(ani => {
    enter_three_orders(ani)
    reply = ani.get("{monday_statement}&to=2027-01-05")
    expect districts_in(reply) == ["menteng 1 15000 30", "tebet 2 21000 45"]
    expect reply.json_at("days.1.districts") == "[]"

    expect ani.delete("/orders/2").status() == 204
    expect ani.get(monday_statement).json_at("days.0.districts")
      == `[{"district":"tebet","deliveries":2,"fares":21000,"working_minutes":45}]`
  })
}

test "a cancelled order gives its district a fare and minutes, but no delivery" {
  with_rider(ani => {
    _ = enter_order(ani, "A", at(9), at(9, 5), "tebet", 0, "cancelled_by_rider")
    _ = enter_order(ani, "B", at(10), at(10, 12), "menteng", 4000, "cancelled_by_customer")
    expect districts_in(ani.get(monday_statement)) == ["menteng 0 4000 12", "tebet 0 0 5"]
  })
}

test "a district is listed on the next day just if its order runs past midnight" {
  with_rider(ani => {
    _ = enter_order(ani, "A", at(23, 50), at(0, 15, day: 5), fare: 12_000)
    past = ani.get("{monday_statement}&to=2027-01-05")
    expect districts_in(past) == ["tebet 1 12000 10"] and districts_in(past, 1) == ["tebet 0 0 15"]
    expect_same_alone(ani, 4, 5)

    expect ani.delete("/orders/1").status() == 204
    _ = enter_order(ani, "A", at(23, 50), at(0, day: 5), fare: 12_000)
    until = ani.get("{monday_statement}&to=2027-01-05")
    expect districts_in(until) == ["tebet 1 12000 10"] and districts_in(until, 1) == []
  })
}

test "a district is listed for an order of no length, but not for time online" {
  with_rider(ani => {
    expect admin().post("/districts", `{"name":"cilandak"}`).status() == 204
    _ = go_online(ani, at(8), at(10), "cilandak")
    reply = ani.get(monday_statement)
    expect reply.int_at("days.0.online_minutes") == 120 and districts_in(reply) == []

    _ = enter_order(ani, "A", at(11), at(11), fare: 8000)
    expect districts_in(ani.get(monday_statement)) == ["tebet 1 8000 0"]
  })
}

test "bonuses, payouts and pay periods aren't split by district" {
  with_rider(ani => {
    enter_three_orders(ani)
    _ = enter_offer(each_order(1, 3000, at(0), at(24)))
    _ = enter_payout(ani, 36_000, monday, january(10))

    reply = ani.get(monday_statement)
    expect ["fares", "working_minutes", "expected", "missing"].map(
      name => reply.int_at("days.0.{name}")
    ) == [36_000, 75, 42_000, 6000]
    expect districts_in(reply) == ["menteng 1 15000 30", "tebet 2 21000 45"]
    expect reply.int_at("pay_periods.size") == 1 and reply.body.count(`"districts"`) == 1
  })
}

test "a minute with orders of two districts goes to the one that was accepted first" {
  with_rider(ani => {
    _ = enter_order(ani, "B", at(12, 10), at(12, 40), "menteng", 15_000)
    _ = enter_order(ani, "A", at(12), at(12, 20), "tebet")
    expect districts_in(ani.get(monday_statement)) == ["menteng 1 15000 20", "tebet 1 10000 20"]
    expect ani.get(monday_statement).int_at("days.0.working_minutes") == 40
  })
}

test "a period and its days are the same whichever dates are asked for" (seed: u32) {
  set_time_limit(5m)
  var rng = random.new(seed)
  var week = if rng.below(3) == 0 {
    weeks.some_linked_week(edit rng)
  } else {
    weeks.some_week(edit rng)
  }

  week.add_payslips(edit rng)
  expect_same_for_any_dates(week, edit rng)
}

test "a payslip's lines are checked, and follow a correction to the offers" {
  with_rider(ani => {
    extra = enter_offer(citywide(each_order(1, 3000, at(0), at(0, day: 7), "Extra")))
    _ = enter_offer(citywide(each_order(2, 2000, at(0, day: 5), at(0, day: 6), "Rain")))
    for (reference, day, fare) in [("A", 4, 10_000), ("B", 5, 12_000), ("C", 6, 11_000)] {
      _ = enter_order(ani, reference, at(12, day: day), at(12, 20, day: day), fare: fare)
    }

    _ = enter_payout(ani, 33_000, monday, january(10), fares: true)
    _ = enter_payout(ani, 6000, monday, january(10), offer_id: extra)
    expect ani.get(monday_statement).json_at("pay_periods")
      == `[{"day":"2027-01-04","last_day":"2027-01-10",`
        + `"expected":44000,"paid":39000,"missing":5000,"overpaid":0,`
        + `"lines":[{"expected":33000,"named":33000,"missing":0},`
        + `{"offer_id":1,"offer":"Extra","expected":9000,"named":6000,"missing":3000},`
        + `{"offer_id":2,"offer":"Rain","expected":2000,"named":0,"missing":2000}]}]`

    expect admin().delete("/offers/{extra}").status() == 204
    expect ani.get(monday_statement).json_at("pay_periods")
      == `[{"day":"2027-01-04","last_day":"2027-01-10",`
        + `"expected":35000,"paid":39000,"missing":0,"overpaid":4000,`
        + `"lines":[{"expected":33000,"named":33000,"missing":0},`
        + `{"offer_id":2,"offer":"Rain","expected":2000,"named":0,"missing":0}]}]`
  })
}

test "a period has at most 16 days, and its payouts name no order" {
  with_rider(ani => {
    _ = enter_order(ani, "A", at(12), at(12, 20))
    _ = enter_offer(lunch())
    expect enter_payout(ani, 500, monday, january(10), order_id: 1).status() == 400
    expect enter_payout(ani, 500, monday, january(10), order_id: 1, fares: true).status() == 400
    expect enter_payout(ani, 500, monday, january(10), offer_id: 1, fares: true).status() == 400

    expect [3, 20, 19].map(last_day => enter_payout(ani, 500, monday, january(last_day)).status())
      == [400, 400, 201]
    expect enter_payout(ani, 500, monday, monday, order_id: 1).status() == 201
    (last, too_late) =
      (Date { year: 2099, month: 12, day: 31 }, Date { year: 2100, month: 1, day: 1 })
    expect enter_payout(ani, 500, last, too_late).status() == 400

    // The longest period is still found from its last day.
    expect ani.get("/statement?from=2027-01-19").int_at("pay_periods.0.expected") == 13_000
    expect ani.get("/payouts?from=2027-01-19").text_at("items.0.last_day") == "2027-01-19"
    expect [19, 20].map(day => enter_payout(ani, 500, january(day), january(21)).status())
      == [409, 201]
  })
}

fn listed_payouts(rider: TestClient, dates: Str) -> List<Int> {
  reply = rider.get("/payouts?{dates}")
  List.filled_by(reply.int_at("items.size"), i => reply.int_at("items.{i}.id"))
}

test "a rider's different periods share no day, and each payout is listed once" {
  with_rider(ani => {
    week = List.filled_by(2, _ => enter_payout(ani, 500, monday, january(10)).int_at("id"))
    for (day, last_day) in [(10, 16), (5, 6), (4, 9), (1, 4), (3, 11)] {
      refused = enter_payout(ani, 500, january(day), january(last_day))
      expect refused.status() == 409 and refused.text_at("code") == "pay_periods_overlap"
      expect refused.text_at("error").contains("2027-01-04 to 2027-01-10")
      expect enter_payout(sign_up("budi{day}"), 500, january(day), january(last_day)).status()
        == 201
    }

    next = enter_payout(ani, 500, january(11), january(17)).int_at("id")
    expect listed_payouts(ani, "from=2027-01-07") == week
    expect listed_payouts(ani, "from=2027-01-09&to=2027-01-12") == week + [next]

    for id in week {
      expect enter_payout(ani, 500, january(5), january(6)).status() == 409
      expect ani.delete("/payouts/{id}").status() == 204
    }

    expect enter_payout(ani, 500, january(5), january(6)).status() == 201
  })
}

test "of two overlapping periods that are entered at once, just one is kept" {
  with_rider(ani => {
    statuses = tasks.map(
      [4, 10, 4, 10],
      day => enter_payout(ani, 500, january(day), january(day + 6)).status(),
    )
    expect statuses == [201, 409, 201, 409] or statuses == [409, 201, 409, 201]
  })
}

test "a period's payout counts toward the quota of its first day alone" {
  with_rider(ani => {
    expect is_saved("""
      insert into payout (rider_id, day, last_day, amount)
      select 2, '2027-01-04', '2027-01-10', 1 from generate_series(1, 499)
      """)
    expect enter_payout(ani, 500, january(5), january(5)).status() == 201
    expect enter_payout(ani, 500, monday, january(10)).status() == 201
    for last_day in [4, 9, 10] {
      expect enter_payout(ani, 500, monday, january(last_day)).text_at("code") == "day_full"
    }

    expect enter_payout(ani, 500, january(5), january(5)).status() == 201
  })
}

test "a payout that was saved before there were periods is for its one day" {
  rows: List<Sql> = ["insert into payout (rider_id, day, amount) values (1, '2027-01-04', 700)"]
  with_saved_rows(rows, before: "add column fares", () => {
    reply = admin().get(monday_statement)
    expect reply.int_at("overpaid") == 700 and reply.json_at("pay_periods") == "[]"
    expect admin().get("/payouts?from=2027-01-04").json_at("items")
      == `[{"id":1,"day":"2027-01-04","amount":700,"fares":false}]`
  })
}

test "the first and the last day that are allowed have statements" {
  with_rider(ani => {
    for date in ["2000-01-01", "2099-12-31"] {
      expect ani.get("/statement?from={date}").int_at("expected") == 0
    }
  })
}

test "two orders at once can't take a day past its quota" {
  with_rider(ani => {
    expect is_saved("""
      insert into delivery_order (rider_id, reference, district, accepted_at, ended_at, outcome, fare)
      select 2, n::text, 'tebet', '2027-01-04T08:00+07', '2027-01-04T08:10+07', 'delivered', 1
      from generate_series(1, 499) n
      """)

    statuses = tasks.map_index(2, i => enter_order(ani, "A{i}", at(23, 59), at(23, 59)).status())
    expect statuses.sorted() == [201, 409]
    expect enter_order(ani, "B", at(0, day: 5), at(0, 10, day: 5)).status() == 201
  })
}

test "periods and payouts have a quota too, for each rider" {
  with_rider(ani => {
    expect is_saved("""
      insert into online_period (rider_id, district, starts_at, ends_at)
      select 2, 'tebet', '2027-01-04T00:00+07', '2027-01-04T00:10+07' from generate_series(1, 499)
      """)
    expect is_saved("""
      insert into payout (rider_id, day, amount)
      select 2, '2027-01-04', 1 from generate_series(1, 499)
      """)

    for (rider, status) in [(ani, 201), (ani, 409), (sign_up("budi"), 201)] {
      expect go_online(rider, at(23, 59), at(0, 10, day: 5)).status() == status
      expect enter_payout(rider, 500).status() == status
    }
  })
}

// The proofs of a rider's minutes rely on the limit of a day. Each pair differs only in its fault.
test "the database refuses work of over a day, and a payout for another rider's order" {
  with_rider(ani => {
    id = enter_order(ani, "A", at(11), at(11, 20)).int_at("id")
    for (length, rider_id, is_valid) in [(24h + 1m, 1, false), (24h, 2, true)] {
      expect is_valid == is_saved("""
        insert into delivery_order (rider_id, reference, district, accepted_at, ended_at, outcome, fare)
        values (2, 'B', 'tebet', now(), now() + {length}, 'delivered', 1)
        """)
      expect is_valid == is_saved("""
        insert into online_period (rider_id, district, starts_at, ends_at)
        values (2, 'tebet', now(), now() + {length})
        """)
      expect is_valid == is_saved("""
        insert into payout (rider_id, day, amount, order_id) values ({rider_id}, '2027-01-04', 1, {id})
        """)
    }
  })
}

fn with_lunch_offer(scene: fn()) {
  with_rider(_ => {
    _ = enter_offer(lunch())
    scene()
  })
}

fn set_up_rider(name: Str) -> Customer {
  rider = sign_up(name)
  offer = rider.get("/offers?from=2027-01-04").int_at("items.0.id")
  order = enter_order(rider, "{name} first", at(11), at(11, 20)).int_at("id")
  _ = enter_order(rider, "{name} second", at(11, 30), at(11, 50))
  for (from, to) in [(at(10), at(11)), (at(11), at(12))] { _ = go_online(rider, from, to) }
  _ = enter_payout(rider, 9000, order_id: order)
  _ = enter_payout(rider, 3000, offer_id: offer)
  _ = enter_payout(rider, 500, monday, january(10), fares: true)
  for path in ["/orders", "/online-periods", "/payouts"] {
    list = "{path}?from=2027-01-04"
    _ = rider.get("{list}&after={rider.get("{list}&limit=1").text_at("next")}")
  }

  _ = rider.get("{monday_statement}&to=2027-01-05")
  Customer { people: [rider] }
}

// This finds each route by itself, including any that's added later.
test "each route keeps riders apart" {
  set_time_limit(5m)
  access_test.run(with_lunch_offer, set_up_rider, [
    :shared("/districts"),
    :shared("/offers/*"),
    :shared_input("POST /payouts", "offer_id"),
    :untested("/accounts/*"),  // Only an admin can call these, as accounts.tests checks.
  ])
}

// `day` and `paid_until` are of January, and make a pay period.
fn enter_shift(
  rider: TestClient,
  day: Int,
  paid_until: Int,
  reference: Str,
  district: Str,
) -> Reply {
  (from, to) = (at(11, day: day), at(11, 20, day: day))
  expect go_online(rider, from, to, district).status() == 201
  expect enter_payout(rider, 1000 * day, january(day), offer_id: 1).status() == 201
  expect enter_payout(rider, 500, january(day), january(paid_until)).status() == 201
  enter_order(rider, reference, from, to, district)
}

// Dewi enters as many records in each world, since all riders' ids come from one counter. Budi's
// shift clashes with her first in every way that it could.
test "neither another rider nor an admin can tell what a rider has entered" {
  set_time_limit(10m)
  two_worlds.run(with_lunch_offer, worlds => {
    (dewi, budi) = (sign_up("dewi"), sign_up("budi"))
    _ = worlds.secretly_either(
      owner: dewi,
      outsiders: [budi, admin()],
      () => enter_shift(dewi, 4, 10, "A", "menteng"),
      () => enter_shift(dewi, 20, 26, "B", "tebet"),
    )

    _ = enter_shift(budi, 4, 6, "A", "tebet")
    _ = enter_payout(budi, 500, order_id: 1)
    change = offers.Terms.per_order([PerOrder { from: at(11, 10), amount: 5000 }])
    expect [budi, admin()].map(caller => post_terms(caller, 1, change).status()) == [403, 204]

    lists = ["/orders", "/online-periods", "/payouts", "/offers", "/statement"]
    worlds.also_get(lists.map(path => "{path}?from=2027-01-04"))
  })
}
