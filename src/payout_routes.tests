import tasks
import time { Date }
import server/scenarios { TestClient }
import ./main { admin, sign_up, with_rider }
import ./requests { enter_offer, enter_order, enter_payout, lunch, monday_statement }
import ./pay/samples { at, citywide, each_order, january, monday }

with main

test "a payout may name one of that day's own orders, or an offer" {
  with_rider(ani => {
    (own, offer) = (enter_order(ani, "A", at(11), at(11, 20)).int_at("id"), enter_offer(lunch()))
    tuesdays = enter_order(ani, "B", at(0, day: 5), at(0, 20, day: 5)).int_at("id")
    anothers = enter_order(sign_up("budi"), "C", at(11), at(11, 20)).int_at("id")
    expect enter_payout(ani, 0).status() == 400
    expect enter_payout(ani, 500, order_id: own, offer_id: offer).status() == 400
    expect enter_payout(ani, 500, order_id: tuesdays).status() == 400
    expect enter_payout(ani, 500, order_id: anothers).status() == 404
    expect enter_payout(ani, 500, offer_id: offer + 1).status() == 404

    id = enter_payout(ani, 500, order_id: own).int_at("id")
    expect ani.get("/payouts?from=2027-01-04").int_at("items.0.order_id") == own
    expect ani.delete("/payouts/{id}").status() == 204
    expect ani.get("/payouts?from=2027-01-04").int_at("items.size") == 0
  })
}

test "a payout for fares goes to the fares, and names no order or offer" {
  with_rider(ani => {
    _ = enter_offer(lunch())
    _ = enter_order(ani, "A", at(11), at(11, 20))
    expect enter_payout(ani, 3000, order_id: 1, fares: true).status() == 400
    expect enter_payout(ani, 3000, offer_id: 1, fares: true).status() == 400

    expect enter_payout(ani, 3000, fares: true).status() == 201
    expect ani.get("/payouts?from=2027-01-04").json_at("items.0.fares") == "true"
    reply = ani.get(monday_statement)
    expect [0, 1].map(i => reply.int_at("days.0.missing_payments.{i}.missing")) == [7000, 3000]
  })
}

test "a payout outlasts the order or the offer that it names" {
  with_rider(ani => {
    (order, offer) = (enter_order(ani, "A", at(11), at(11, 20)).int_at("id"), enter_offer(lunch()))
    _ = enter_payout(ani, 10_000, order_id: order)
    _ = enter_payout(ani, 3000, offer_id: offer)
    expect ani.delete("/orders/{order}").status() == 204
    expect admin().delete("/offers/{offer}").status() == 204
    expect ani.get("/payouts?from=2027-01-04").int_at("items.size") == 2
  })
}

test "a retry doesn't enter a payout twice, even if a reply is lost" {
  with_rider(ani => {
    retrying = ani.with_header("idempotency-key", "k")
    _ = simulate(only: [:lost_reply], () => enter_payout(retrying, 500))
    expect enter_payout(retrying, 500).status() == 201
    expect ani.get("/payouts?from=2027-01-04").int_at("items.size") == 1
  })
}

test "a statement says what's likely missing, until it's paid" {
  with_rider(ani => {
    offer = enter_offer(lunch())
    _ = enter_order(ani, "A", at(11), at(11, 20))
    second = enter_order(ani, "B", at(11, 30), at(11, 50)).int_at("id")
    _ = enter_payout(ani, 8000, order_id: second)
    _ = enter_payout(ani, 10_000)
    _ = enter_payout(ani, 3000, offer_id: offer)
    _ = enter_payout(ani, 700, january(5))

    reply = ani.get("{monday_statement}&to=2027-01-05")
    totals = ["expected", "paid", "missing", "overpaid"].map(name => reply.int_at(name))
    expect totals == [26_000, 21_700, 5000, 700]
    expect reply.json_at("days.0.missing_payments")
      == `[{"orders":["B"],"expected":10000,"missing":2000,`
        + `"explanation":"The fare for order B was Rp 10,000."},`
        + `{"offer_id":1,"orders":["B"],"expected":3000,"missing":3000,`
        + `"explanation":"Lunch: Accepted at 11:30, when it paid Rp 3,000 an order."}]`

    _ = enter_payout(ani, 5000)
    expect ani.get(monday_statement).int_at("days.0.missing_payments.size") == 0
  })
}

// ## Pay periods

test "a payslip's lines are checked, and follow a correction to the offers" {
  with_rider(ani => {
    extra = enter_offer(citywide(each_order(1, 3000, at(0), at(0, day: 7), "Extra")))
    _ = enter_offer(citywide(each_order(2, 2000, at(0, day: 5), at(0, day: 6), "Rain")))
    for (reference, day, fare) in [("A", 4, 10_000), ("B", 5, 12_000), ("C", 6, 11_000)] {
      _ = enter_order(ani, reference, at(12, day: day), at(12, 20, day: day), fare: fare)
    }

    _ = enter_payout(ani, 33_000, monday, january(10), fares: true)
    _ = enter_payout(ani, 6000, monday, january(10), offer_id: extra)
    expect ani.get(monday_statement).json_at("pay_periods")
      == `[{"day":"2027-01-04","last_day":"2027-01-10",`
        + `"expected":44000,"paid":39000,"missing":5000,"overpaid":0,`
        + `"lines":[{"expected":33000,"named":33000,"missing":0},`
        + `{"offer_id":1,"offer":"Extra","expected":9000,"named":6000,"missing":3000},`
        + `{"offer_id":2,"offer":"Rain","expected":2000,"named":0,"missing":2000}]}]`

    expect admin().delete("/offers/{extra}").status() == 204
    expect ani.get(monday_statement).json_at("pay_periods")
      == `[{"day":"2027-01-04","last_day":"2027-01-10",`
        + `"expected":35000,"paid":39000,"missing":0,"overpaid":4000,`
        + `"lines":[{"expected":33000,"named":33000,"missing":0},`
        + `{"offer_id":2,"offer":"Rain","expected":2000,"named":0,"missing":0}]}]`
  })
}

fn only_line(rider: TestClient) -> List<Int> {
  reply = rider.get(monday_statement)
  expect reply.int_at("pay_periods.0.lines.size") == 1
  ["expected", "named", "missing"].map(name => reply.int_at("pay_periods.0.lines.0.{name}"))
}

test "a payout for an order counts in the line for fares, until that order is removed" {
  with_rider(ani => {
    first = enter_order(ani, "A", at(11), at(11, 20)).int_at("id")
    _ = enter_order(ani, "B", at(12), at(12, 20))
    _ = enter_payout(ani, 10_000, order_id: first)
    _ = enter_payout(ani, 4000, monday, january(10), fares: true)
    expect only_line(ani) == [20_000, 14_000, 6000]

    expect ani.delete("/orders/{first}").status() == 204
    expect only_line(ani) == [10_000, 4000, 0]
    expect ani.get("/statement?from=2027-01-10").int_at("days.0.overpaid") == 4000
  })
}

test "a period has at most 16 days, and its payouts name no order" {
  with_rider(ani => {
    _ = enter_order(ani, "A", at(12), at(12, 20))
    _ = enter_offer(lunch())
    expect enter_payout(ani, 500, monday, january(10), order_id: 1).status() == 400
    expect enter_payout(ani, 500, monday, january(10), order_id: 1, fares: true).status() == 400
    expect enter_payout(ani, 500, monday, january(10), offer_id: 1, fares: true).status() == 400

    expect [3, 20, 19].map(last_day => enter_payout(ani, 500, monday, january(last_day)).status())
      == [400, 400, 201]
    expect enter_payout(ani, 500, monday, monday, order_id: 1).status() == 201
    (last, too_late) =
      (Date { year: 2099, month: 12, day: 31 }, Date { year: 2100, month: 1, day: 1 })
    expect enter_payout(ani, 500, last, too_late).status() == 400

    // The longest period is still found from its last day.
    expect ani.get("/statement?from=2027-01-19").int_at("pay_periods.0.expected") == 13_000
    expect ani.get("/payouts?from=2027-01-19").text_at("items.0.last_day") == "2027-01-19"
    expect [19, 20].map(day => enter_payout(ani, 500, january(day), january(21)).status())
      == [409, 201]
  })
}

fn listed_payouts(rider: TestClient, dates: Str) -> List<Int> {
  reply = rider.get("/payouts?{dates}")
  List.filled_by(reply.int_at("items.size"), i => reply.int_at("items.{i}.id"))
}

test "a rider's different periods share no day, and each payout is listed once" {
  with_rider(ani => {
    week = List.filled_by(2, _ => enter_payout(ani, 500, monday, january(10)).int_at("id"))
    for (day, last_day) in [(10, 16), (5, 6), (4, 9), (1, 4), (3, 11)] {
      refused = enter_payout(ani, 500, january(day), january(last_day))
      expect refused.status() == 409 and refused.text_at("code") == "pay_periods_overlap"
      expect refused.text_at("error").contains("2027-01-04 to 2027-01-10")
      expect enter_payout(sign_up("budi{day}"), 500, january(day), january(last_day)).status()
        == 201
    }

    next = enter_payout(ani, 500, january(11), january(17)).int_at("id")
    expect listed_payouts(ani, "from=2027-01-07") == week
    expect listed_payouts(ani, "from=2027-01-09&to=2027-01-12") == week + [next]

    for id in week {
      expect enter_payout(ani, 500, january(5), january(6)).status() == 409
      expect ani.delete("/payouts/{id}").status() == 204
    }

    expect enter_payout(ani, 500, january(5), january(6)).status() == 201
  })
}

test "a period that overlaps several is told of the earliest, whichever was entered first" {
  with_rider(ani => {
    for day in [11, 4] { _ = enter_payout(ani, 500, january(day), january(day + 6)) }

    refused = enter_payout(ani, 500, january(9), january(12))
    expect refused.status() == 409 and refused.text_at("code") == "pay_periods_overlap"
    expect refused.text_at("error")
      == `That shares a day with your pay period "2027-01-04 to 2027-01-10".`
  })
}

test "of two overlapping periods that are entered at once, just one is kept" {
  with_rider(ani => {
    statuses = tasks.map(
      [4, 10, 4, 10],
      day => enter_payout(ani, 500, january(day), january(day + 6)).status(),
    )
    expect statuses == [201, 409, 201, 409] or statuses == [409, 201, 409, 201]
  })
}
