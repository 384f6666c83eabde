import random { Rng }
import tasks
import ./earnings
import ./nights { Night, days_of, expect_plain_days, some_contested_night, some_night }
import ./offers { Guarantee, PerOrder, Streak }
import ./records
import ./samples { at, each_hour, each_order, grouped, monday, offer, online, order }
import ./statement { amounts, draw_up, on_monday }
import ./streaks { orders_from, three_in_a_row }
import ./times

test "each order gets the best of a group, and offers outside it are added" {
  orders = [order(at(11)), order(at(12)), order(at(12))]
  day = on_monday(orders, published: [
    grouped(each_order(1, 3000)),
    grouped(each_order(2, 5000, at(12))),
    each_order(3, 100),
    grouped(each_order(4, 10), "rain"),
  ])
  expect amounts(day) == [3000, 100, 10, 5000, 5000, 100, 100, 10, 10]
  expect day.set_aside.map(bonus => bonus.offer_id) == [1, 1]
  expect day.set_aside[0].explanation.ends_with(
    "It can't be combined with Offer 2, and choosing it wouldn't pay more."
  )
}

test "a streak is weighed against all that its orders would earn otherwise" {
  streak = grouped(offer(1, :streak([three_in_a_row()]), at(13)))
  orders = orders_from("dddd")
  expect amounts(on_monday(orders, [], [streak, grouped(each_order(2, 2999))])) == [9000, 2999]
  expect amounts(on_monday(orders, [], [streak, grouped(each_order(2, 3001))])) == [3001; 4]
}

test "a guarantee only excludes the bonuses of its own hour" {
  orders = [order(at(11)), order(at(11, 59)), order(at(12))]
  published = [grouped(each_hour(1, 40_000)), grouped(each_order(2, 3000))]
  expect amounts(on_monday(orders, [], published)) == [20_000, 3000]
}

test "an hour is topped up once, whatever the groups" {
  (low, high) = (each_hour(1, 40_000), each_hour(2, 50_000))
  low_offer = each(low, grouped(low), grouped(low, "other"))
  day = on_monday([], [online(at(11), at(12))], [low_offer, each(high, grouped(high))])
  expect amounts(day) == [50_000] and day.set_aside.size == 1
}

test "a group's guarantee is only worth what it adds to one outside the group" {
  published = [each_hour(1, 40_000), grouped(each_hour(2, 45_000)), grouped(each_order(3, 3000))]
  expect amounts(on_monday(orders_from("d"), [], published)) == [35_000]
  expect amounts(on_monday(orders_from("dd"), [], published)) == [20_000, 3000, 3000]
}

test "a bonus doesn't give way to a top-up that another group's then displaces" {
  (hour, bonus) = (grouped(each_hour(1, 40_000)), grouped(each_order(2, 24_000)))
  day = on_monday(orders_from("d"), [], [hour, bonus, grouped(each_hour(3, 41_000), "rain")])
  expect amounts(day) == [24_000, 31_000] and day.expected == 65_000
  expect day.set_aside.map(aside => aside.offer_id) == [1]
  expect day.set_aside[0].explanation.contains("It can't be combined with Offer 2 or Offer 3,")
}

test "an hour gets the lower top-up, if that frees the other group to pay more" {
  (hour, bonus) = (grouped(each_hour(1, 41_000)), grouped(each_order(2, 24_000)))
  day = on_monday(orders_from("d"), [], [hour, bonus, grouped(each_hour(3, 40_000), "rain")])
  expect amounts(day) == [24_000, 30_000]
}

test "a tie between two groups' streaks goes to the first recorded, whatever their names" {
  var published = List<Offer>()
  groups: List<records.Label> = ["peak", "rain"]
  for i, group in each(groups, groups.reversed()) {
    streak = offer(2 * i, :streak([three_in_a_row()]), at(13))
    published += [streak, each_hour(2 * i + 1, 40_000)].map(made => grouped(made, group))
  }

  day = on_monday(orders_from("....ddd"), [], published)
  expect day.bonuses.map(bonus => bonus.offer_id) == [3, 0]
}

test "many groups with no top-up are decided at once, though their streaks overlap" {
  var published = List<Offer>()
  for i in 0..40 {
    streak = offer(2 * i, :streak([three_in_a_row()]), at(13))
    published += [streak, each_order(2 * i + 1, 1000)].map(made => grouped(made, "group {i}"))
  }

  expect amounts(on_monday(orders_from("ddd"), [], published)) == [9000; 40]
}

test "a drawn night on which two groups tie agrees with the plain version" {
  var rng = random.new(2_097_203)
  for _ in 0..5 { expect_plain_days(some_night(edit rng)) }
}

test "hours that several groups would top up agree with the plain version" (seed: u32) {
  var rng = random.new(seed)
  expect_plain_days(some_contested_night(edit rng))
}

test "recording one more offer never lowers a rider's total" (seed: u32) {
  var rng = random.new(seed)
  night = some_contested_night(edit rng)
  total = days_of(night).sum(day => day.expected)
  for extra in night.published {
    before = Night { ..night, published: night.published.filter(made => made.id != extra.id) }
    expect days_of(before).sum(day => day.expected) <= total
  }
}

// ## A long history

// Four groups renew on different weekdays, so that each week's best choice depends on the next's.
fn some_history(edit rng: Rng, week_count: Int) -> (List<Offer>, Work) {
  var published = List<Offer>()
  for group in 0..4 {
    first_day = 2 * group - rng.below(2)
    lengths = List.filled_by(4 + rng.below(2), _ => 3 + rng.below(48))
    for week in 0..week_count {
      from = at(24 * (7 * week + first_day))
      var kinds: List<offers.Terms> = [
        :guarantee([Guarantee { from, amount: 35_000 + rng.below(9000), min_online_minutes: 30 }]),
        :per_order([PerOrder { from, amount: 2000 + rng.below(900) }]),
      ]
      for deliveries in lengths {
        kinds.push(:streak([
          Streak { from, amount: deliveries * (2800 + rng.below(900)), deliveries },
        ]))
      }

      for terms in kinds {
        published.push(offer(published.size, terms, from + 7 * times.day, "{group} of week {week}"))
      }
    }
  }

  orders = List.filled_by(210 * week_count, i => order(at(24 * (i / 30) + 8, 20 * (i % 30)), 15))
  (published, Work(orders, []))
}

// A statement has to hold each bonus that its days are linked to. But if it also held every way of
// combining them, a few months would fill a request's memory.
test "a statement needs at most 2 KB for each bonus of its history" (seed: u32) {
  set_time_limit(2m)
  var rng = random.new(seed)
  (published, done) = some_history(edit rng, 2 + rng.below(2))
  limits = tasks.Limits { memory: 2048 * earnings.find(published, done).size }
  expect tasks.isolated(limits, () => draw_up([monday], published, done).days[0].deliveries) == 30
}
