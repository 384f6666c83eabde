// A statement loads only some of the records, and has to be the same as if it had them all.
import json
import random { Rng }
import server/scenarios { TestClient }
import ./main { admin, sign_up, with_rider }
import ./requests {
  enter_offer, enter_order, enter_payout, go_online, lunch, monday_statement, post_terms,
}
import ./pay/offers { PerOrder }
import ./pay/samples { at, citywide, each_order, grouped, needs, offer }
import ./pay/statement
import ./pay/weeks
import ./pay/work { Work }

with main

// The days are of January.
pub fn expect_same_alone(rider: TestClient, first: Int, last: Int) {
  whole = rider.get("/statement?from=2027-01-{first.zero_pad(2)}&to=2027-01-{last.zero_pad(2)}")
  for day in first..=last {
    alone = rider.get("/statement?from=2027-01-{day.zero_pad(2)}")
    expect alone.json_at("days.0") == whole.json_at("days.{day - first}")
  }
}

test "a statement has the rider's own fares and time, including what began the day before" {
  with_rider(ani => {
    _ = enter_order(ani, "A", at(23, 50, day: 3), at(0, 20))
    _ = enter_order(ani, "B", at(0, 10), at(0, 30))
    _ = go_online(ani, at(20, day: 3), at(1))
    _ = enter_order(sign_up("budi"), "C", at(11), at(11, 20))

    reply = ani.get(monday_statement)
    expect reply.int_at("days.0.working_minutes") == 30
    expect reply.int_at("days.0.online_minutes") == 60
    expect reply.int_at("expected") == 10_000
    expect ani.get("/statement?from=2027-01-01&to=2027-01-31").int_at("expected") == 20_000
    expect ani.get("/statement?from=2027-01-01&to=2027-02-01").status() == 400
  })
}

test "a cut that's recorded during a delivery doesn't reach that order" {
  with_rider(ani => {
    id = enter_offer(lunch())
    _ = enter_order(ani, "A", at(11, 50), at(12, 20))
    _ = enter_order(ani, "B", at(12), at(12, 20))
    expect ani.get(monday_statement).int_at("expected") == 26_000

    cut = PerOrder { from: at(12), amount: 1000 }
    expect post_terms(admin(), id, :per_order([cut])).status() == 204
    reply = ani.get(monday_statement)
    expect reply.int_at("days.0.bonuses.0.amount") == 3000 and reply.int_at("expected") == 24_000
  })
}

test "a streak that runs over days is paid on the day that it's completed" {
  with_rider(ani => {
    _ = enter_offer(citywide(offer(1, :streak([needs(3, at(18, day: 1), amount: 9000)]), at(2))))
    _ = enter_order(ani, "A", at(19, day: 1), at(19, 20, day: 1))
    _ = enter_order(ani, "B", at(23, 50, day: 3), at(0, 10))
    _ = enter_order(ani, "C", at(0, 15), at(0, 30))
    expect ani.get(monday_statement).json_at("days.0.bonuses.0.orders") == `["A","B","C"]`
    expect ani.get("/statement?from=2027-01-03").int_at("days.0.bonuses.size") == 0
  })
}

test "a day's choice between exclusive offers takes in the days around it" {
  with_rider(ani => {
    // The first streak is A and B, and the second is B and C. Saturday's bonus for A tips the
    // choice.
    for made in [
      each_order(1, 4000, at(18, day: 2), at(20, day: 2)),
      offer(2, :streak([needs(2, at(18, day: 2), amount: 9000)]), at(2)),
      offer(3, :streak([needs(2, at(18, day: 3), amount: 7000)]), at(2, day: 5)),
    ] {
      _ = enter_offer(grouped(citywide(made)))
    }

    _ = enter_order(ani, "A", at(19, day: 2), at(19, 20, day: 2))
    _ = enter_order(ani, "B", at(23, 50, day: 3), at(0, 10))
    _ = enter_order(ani, "C", at(0, 15, day: 5), at(0, 30, day: 5))

    expect ani.get("/statement?from=2027-01-02&to=2027-01-05").int_at("expected") == 41_000
    expect_same_alone(ani, 2, 5)
  })
}

test "an order can narrowly miss an offer of the next day" {
  with_rider(ani => {
    _ = enter_offer(each_order(1, 3000, at(0, 5, day: 5), at(2, day: 5)))
    _ = enter_order(ani, "A", at(23, 55), at(0, 20, day: 5))
    expect ani.get(monday_statement).text_at("days.0.near_misses.0.reason") == "too_early"
  })
}

test "a streak's near miss takes in the orders just after an offer that ends on a later day" {
  with_rider(ani => {
    _ = enter_offer(citywide(offer(1, :streak([needs(3, at(0), amount: 9000)]), at(12, day: 6))))
    for time in [at(15), at(12, day: 6), at(12, 9, day: 6)] {
      _ = enter_order(ani, "{time}", time, time)
    }

    expect ani.get(monday_statement).text_at("days.0.near_misses.0.reason") == "too_late"
  })
}

test "a streak's near miss allows for another day's bonus, whichever dates are asked for" {
  with_rider(ani => {
    three = offer(1, :streak([needs(3, at(0), amount: 10_000)]), at(0, day: 6))
    _ = enter_offer(grouped(citywide(three)))
    _ = enter_offer(grouped(each_order(2, 3000, at(0), at(0, day: 6))))
    for time in [at(12), at(12, day: 5)] { _ = enter_order(ani, "{time}", time, time) }

    expect ani.get("/statement?from=2027-01-05").int_at("days.0.near_misses.0.amount") == 4000
    expect_same_alone(ani, 4, 5)
  })
}

// ## Random weeks

// Enters the week's records, which then have the ids that they were drawn with.
fn enter_week(rider: TestClient, week: weeks.Week) {
  for name in weeks.districts {
    expect admin().post("/districts", json.object().put("name", name).finish()).status() == 204
  }

  for offer in week.published { expect enter_offer(offer) == offer.id }

  for order in week.orders {
    reply = enter_order(
      rider, order.reference, order.accepted_at, order.ended_at, order.district, order.fare,
      order.outcome.name,
    )
    expect reply.int_at("id") == order.id
  }

  for period in week.periods {
    reply = go_online(rider, period.starts_at, period.ends_at, period.district)
    expect reply.int_at("id") == period.id
  }

  for paid in week.payouts {
    reply = enter_payout(
      rider, paid.amount, paid.day, paid.last_day, paid.order_id, paid.offer_id, paid.fares,
    )
    expect reply.int_at("id") == paid.id
  }
}

// The route loads only the records that can affect the dates asked for. This compares it with a
// statement that's drawn up from them all.
fn expect_same_for_any_dates(week: weeks.Week, edit rng: Rng) {
  dates = weeks.dates()
  whole = statement.draw_up(dates, week.published, Work(week.orders, week.periods), week.payouts)
  ranges = List.filled_by(dates.size, i => (i, i))
    + [(0, dates.size - 1), (rng.below(5), 4 + rng.below(5))]

  with_rider(ani => {
    enter_week(ani, week)
    for (first, last) in ranges {
      reply = ani.get("/statement?from={dates[first]}&to={dates[last]}")
      expect reply.int_at("days.size") == last - first + 1
      for i in first..=last {
        expect reply.json_at("days.{i - first}") == json.encode(whole.days[i])
      }

      slips =
        whole.pay_periods.filter(slip => slip.day <= dates[last] and dates[first] <= slip.last_day)
      expect reply.json_at("pay_periods") == json.encode(slips)
    }
  })
}

test "a day is the same whichever dates are asked for" (seed: u32) {
  set_time_limit(5m)
  var rng = random.new(seed)
  week = weeks.some_week(edit rng)
  expect_same_for_any_dates(week, edit rng)
}

test "a day is the same even if groups link it to the whole week" (seed: u32) {
  set_time_limit(5m)
  var rng = random.new(seed)
  week = weeks.some_linked_week(edit rng)
  expect_same_for_any_dates(week, edit rng)
}

test "a near miss is the same even if groups link its earlier orders to the week" (seed: u32) {
  set_time_limit(5m)
  var rng = random.new(seed)
  week = weeks.some_week_linked_by_a_miss(edit rng)
  expect_same_for_any_dates(week, edit rng)
}

test "a period and its days are the same whichever dates are asked for" (seed: u32) {
  set_time_limit(5m)
  var rng = random.new(seed)
  var week = if rng.below(3) == 0 {
    weeks.some_linked_week(edit rng)
  } else {
    weeks.some_week(edit rng)
  }

  week.add_payslips(edit rng)
  expect_same_for_any_dates(week, edit rng)
}
