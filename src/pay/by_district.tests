import random { Rng }
import ./guarantees { guaranteed }
import ./model
import ./nights { some_order }
import ./samples { at, order }
import ./statement { Day, amounts, draw_up, on_monday }
import ./weeks

fn Day.minutes_by_district(self) -> List<Text> {
  @districts.map(share => "{share.district} {share.working_minutes}")
}

test "of two orders accepted in one minute, the first entered gets the minutes they share" {
  first = Order { ..order(at(12), 10), id: 1 }
  second = Order { ..order(at(12), 25, district: "menteng"), id: 2 }
  expect on_monday([second, first]).minutes_by_district() == ["menteng 15", "tebet 10"]
}

test "a district is listed even if all its minutes went to an earlier order" {
  day = on_monday([
    order(at(0, -20), 60),
    order(at(0, -10), 20, district: "menteng"),
    order(at(0, 15), 20, district: "senen", fare: 7000),
  ])
  expect day.minutes_by_district() == ["menteng 0", "senen 0", "tebet 40"]
  expect day.districts.map(share => share.fares) == [0, 7000, 0]
}

test "districts are sorted by character code" {
  names: List<records.District> = ["ab", "a2", "a10", "a-c", "a"]
  day = on_monday(names.map(name => order(at(12), district: name)))
  expect day.districts.map(share => share.district) == names.reversed()
}

test "a guarantee counts the minutes that are listed under another district" {
  elsewhere = order(at(10, 50), 70, district: "menteng")
  day = guaranteed([elsewhere, order(at(11), 15), order(at(11, 30), 15)])
  expect day.minutes_by_district() == ["menteng 70", "tebet 0"] and amounts(day) == [20_000]
}

// Orders often tie, meet at midnight, or last no time or a whole day.
fn some_roaming_order(edit rng: Rng, id: Int) -> Order {
  accepted_at = at(12 * rng.below(6), rng.below(3) - 1)
  minutes = [0, 1, 720, 1440, rng.below(1441)][rng.below(5)]
  ended_at = accepted_at + times.Minute(minutes)
  Order { ..some_order(edit rng, id), district: "d{8 + rng.below(4)}", accepted_at, ended_at }
}

test "a day's districts agree with the plain version, and add up to the day" (seed: u32) {
  var rng = random.new(seed)
  var orders = List.filled_by(rng.below(13), id => some_roaming_order(edit rng, id))
  rng.shuffle(edit orders)
  for day in draw_up(weeks.dates()[..5], [], Work(orders, [])).days {
    expect day.districts == model.shares(day.date, orders)
    expect day.districts.sum(share => share.deliveries) == day.deliveries
    expect day.districts.sum(share => share.fares) == day.fares
    expect day.districts.sum(share => share.working_minutes) == day.working_minutes
  }
}
