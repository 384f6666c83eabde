import random { Rng }
import server/scenarios { Reply, TestClient }
import ./guarantees { guaranteed }
import ./model
import ./nights { some_order }
import ./samples { at, each_order, january, monday, order }
import ./statement { Day, amounts, draw_up, on_monday }
import ./weeks
import ../main { admin, with_rider }
import ../requests { enter_offer, enter_order, enter_payout, go_online, monday_statement }
import ../statement_routes { expect_same_alone }

fn Day.minutes_by_district(self) -> List<Text> {
  @districts.map(share => "{share.district} {share.working_minutes}")
}

test "of two orders accepted in one minute, the first entered gets the minutes they share" {
  first = Order { ..order(at(12), 10), id: 1 }
  second = Order { ..order(at(12), 25, district: "menteng"), id: 2 }
  expect on_monday([second, first]).minutes_by_district() == ["menteng 15", "tebet 10"]
}

test "a district is listed even if all its minutes went to an earlier order" {
  day = on_monday([
    order(at(0, -20), 60),
    order(at(0, -10), 20, district: "menteng"),
    order(at(0, 15), 20, district: "senen", fare: 7000),
  ])
  expect day.minutes_by_district() == ["menteng 0", "senen 0", "tebet 40"]
  expect day.districts.map(share => share.fares) == [0, 7000, 0]
}

test "districts are sorted by character code" {
  names: List<records.District> = ["ab", "a2", "a10", "a-c", "a"]
  day = on_monday(names.map(name => order(at(12), district: name)))
  expect day.districts.map(share => share.district) == names.reversed()
}

test "a guarantee counts the minutes that are listed under another district" {
  elsewhere = order(at(10, 50), 70, district: "menteng")
  day = guaranteed([elsewhere, order(at(11), 15), order(at(11, 30), 15)])
  expect day.minutes_by_district() == ["menteng 70", "tebet 0"] and amounts(day) == [20_000]
}

// Orders often tie, meet at midnight, or last no time or a whole day.
fn some_roaming_order(edit rng: Rng, id: Int) -> Order {
  accepted_at = at(12 * rng.below(6), rng.below(3) - 1)
  minutes = [0, 1, 720, 1440, rng.below(1441)][rng.below(5)]
  ended_at = accepted_at + times.Minute(minutes)
  Order { ..some_order(edit rng, id), district: "d{8 + rng.below(4)}", accepted_at, ended_at }
}

test "a day's districts agree with the plain version, and add up to the day" (seed: u32) {
  var rng = random.new(seed)
  var orders = List.filled_by(rng.below(13), id => some_roaming_order(edit rng, id))
  rng.shuffle(edit orders)
  for day in draw_up(weeks.dates()[..5], [], Work(orders, [])).days {
    expect day.districts == model.shares(day.date, orders)
    expect day.districts.sum(share => share.deliveries) == day.deliveries
    expect day.districts.sum(share => share.fares) == day.fares
    expect day.districts.sum(share => share.working_minutes) == day.working_minutes
  }
}

// ## Through the server

// Each item's name, deliveries, fares and working minutes, for one of a statement's days.
fn districts_in(reply: Reply, day_index: Int = 0) -> List<Text> {
  path = "days.{day_index}.districts"
  List.filled_by(reply.int_at("{path}.size"), i => {
    figures =
      ["deliveries", "fares", "working_minutes"].map(name => reply.json_at("{path}.{i}.{name}"))
    "{reply.text_at("{path}.{i}.district")} {figures.join(" ")}"
  })
}

fn enter_three_orders(rider: TestClient) {
  _ = enter_order(rider, "A", at(12), at(12, 20), "tebet", 10_000)
  _ = enter_order(rider, "B", at(12, 30), at(13), "menteng", 15_000)
  _ = enter_order(rider, "C", at(13), at(13, 25), "tebet", 11_000)
}

test "a day's districts are in order of name, and follow a correction to the orders" with main {
  with_rider(ani => {
    enter_three_orders(ani)
    reply = ani.get("{monday_statement}&to=2027-01-05")
    expect districts_in(reply) == ["menteng 1 15000 30", "tebet 2 21000 45"]
    expect reply.json_at("days.1.districts") == "[]"

    expect ani.delete("/orders/2").status() == 204
    expect ani.get(monday_statement).json_at("days.0.districts")
      == `[{"district":"tebet","deliveries":2,"fares":21000,"working_minutes":45}]`
  })
}

test "a cancelled order gives its district a fare and minutes, but no delivery" with main {
  with_rider(ani => {
    _ = enter_order(ani, "A", at(9), at(9, 5), "tebet", 0, "cancelled_by_rider")
    _ = enter_order(ani, "B", at(10), at(10, 12), "menteng", 4000, "cancelled_by_customer")
    expect districts_in(ani.get(monday_statement)) == ["menteng 0 4000 12", "tebet 0 0 5"]
  })
}

test "a district is listed on the next day just if its order runs past midnight" with main {
  with_rider(ani => {
    _ = enter_order(ani, "A", at(23, 50), at(0, 15, day: 5), fare: 12_000)
    past = ani.get("{monday_statement}&to=2027-01-05")
    expect districts_in(past) == ["tebet 1 12000 10"] and districts_in(past, 1) == ["tebet 0 0 15"]
    expect_same_alone(ani, 4, 5)

    expect ani.delete("/orders/1").status() == 204
    _ = enter_order(ani, "A", at(23, 50), at(0, day: 5), fare: 12_000)
    until = ani.get("{monday_statement}&to=2027-01-05")
    expect districts_in(until) == ["tebet 1 12000 10"] and districts_in(until, 1) == []
  })
}

test "a district is listed for an order of no length, but not for time online" with main {
  with_rider(ani => {
    expect admin().post("/districts", `{"name":"cilandak"}`).status() == 204
    _ = go_online(ani, at(8), at(10), "cilandak")
    reply = ani.get(monday_statement)
    expect reply.int_at("days.0.online_minutes") == 120 and districts_in(reply) == []

    _ = enter_order(ani, "A", at(11), at(11), fare: 8000)
    expect districts_in(ani.get(monday_statement)) == ["tebet 1 8000 0"]
  })
}

test "bonuses, payouts and pay periods aren't split by district" with main {
  with_rider(ani => {
    enter_three_orders(ani)
    _ = enter_offer(each_order(1, 3000, at(0), at(24)))
    _ = enter_payout(ani, 36_000, monday, january(10))

    reply = ani.get(monday_statement)
    expect ["fares", "working_minutes", "expected", "missing"].map(
      name => reply.int_at("days.0.{name}")
    ) == [36_000, 75, 42_000, 6000]
    expect districts_in(reply) == ["menteng 1 15000 30", "tebet 2 21000 45"]
    expect reply.int_at("pay_periods.size") == 1 and reply.body.count(`"districts"`) == 1
  })
}

test "a minute with orders of two districts goes to the one that was accepted first" with main {
  with_rider(ani => {
    _ = enter_order(ani, "B", at(12, 10), at(12, 40), "menteng", 15_000)
    _ = enter_order(ani, "A", at(12), at(12, 20), "tebet")
    expect districts_in(ani.get(monday_statement)) == ["menteng 1 15000 20", "tebet 1 10000 20"]
    expect ani.get(monday_statement).int_at("days.0.working_minutes") == 40
  })
}
