import random
import ./nights { Night, expect_plain_misses, some_contested_night }
import ./samples { at, citywide, each_hour, each_order, grouped, needs, offer, online, order }
import ./statement { Day, draw_up, misses, on_monday, told }
import ./streaks { lettered }

fn with_noon_order(published: [Offer]) -> Day { on_monday([order(at(12, 5), 40)], [], published) }

test "an hour only misses what a guarantee would have added to its top-up" {
  rain = citywide(each_hour(1, 50_000, at(12), at(13), "Rain", min_online_minutes: 30))
  day = with_noon_order([
    rain,
    each_hour(2, each(40_000, 50_000), at(12), at(13), "Peak", min_online_minutes: 45),
  ])
  expect day.expected == 50_000 and misses(day) == []

  expect misses(with_noon_order([
    rain,
    each_hour(2, 56_000, at(12), at(13), "Peak", min_online_minutes: 45),
  ]))
    == [
      "6000: The hour from 12:00 had 40 of the 45 minutes online needed for a guarantee of Rp 56,000. "
        + "It would have added Rp 46,000, less the Rp 40,000 from Rain that it can't be combined with.",
    ]
}

test "an hour's near miss allows for its own group's bonuses, and no others" {
  peak = grouped(citywide(each_hour(1, 40_000, at(12), at(13), "Peak", min_online_minutes: 45)))
  each_lunch = each_order(2, 4000, at(12), at(13), "Lunch")
  fell_short =
    "The hour from 12:00 had 40 of the 45 minutes online needed for a guarantee of Rp 40,000."
  day = with_noon_order([peak, grouped(each_lunch)])
  expect day.expected == 14_000
  expect misses(day) == [
    "26000: {fell_short} It would have added Rp 30,000, less the Rp 4,000 from Lunch that it can't be "
      + "combined with.",
  ]

  apart = each(each_lunch, grouped(each_lunch, "other"))
  expect misses(with_noon_order([peak, apart])) == ["30000: {fell_short}"]
}

test "a top-up of the same group is taken off once, and one that's set aside isn't" {
  published = [
    each_hour(1, 56_000, at(12), at(13), "Peak", min_online_minutes: 45),
    each_hour(2, 50_000, at(12), at(13), "Rain", min_online_minutes: 30),
    each_hour(3, 20_000, at(12), at(13), "Drizzle", min_online_minutes: 30),
  ]
  day = with_noon_order(published.map(made => grouped(made)))
  expect day.near_misses.map(miss => miss.amount) == [6000]
  expect misses(day)[0].contains("Rp 40,000 from Rain that")
}

test "a streak's near miss allows for what its orders were paid on another day" {
  three = offer(1, :streak([needs(3, at(0), amount: 10_000)]), at(48))
  done = Work([order(at(12)), order(at(36))], [])
  for (amount, left) in [(3000, List.filled(1, 4000)), (5000, [])] {
    published = [grouped(three), grouped(each_order(2, amount, at(0), at(48), "Extra"))]
    expect draw_up([at(24).date()], published, done).days[0].near_misses.map(miss => miss.amount)
      == left
  }
}

test "two offers of one name are named once, in a near miss or a bonus that's set aside" {
  published = [
    offer(1, :streak([needs(3, amount: 8000)]), at(16)),
    each_order(2, 3000, at(11), at(12), "Hourly"),
    each_order(3, 3000, at(12), at(13), "Hourly"),
  ].map(made => grouped(made))

  short = on_monday(lettered([1140, 1220]), [], published)
  expect told(short) == ["one_delivery_short 2000 AB"]
  expect misses(short)[0].ends_with("less the Rp 6,000 from Hourly that it can't be combined with.")

  beaten = on_monday(lettered([1140, 1220, 1240]), [], published)
  expect beaten.expected == 39_000 and beaten.set_aside.map(aside => aside.offer_id) == [1]
  expect beaten.set_aside[0].explanation.ends_with(
    "It can't be combined with Hourly, and choosing it wouldn't pay more."
  )
}

test "near misses among groups that would top up one hour agree with the plain version" (
  seed: u32,
) {
  var rng = random.new(seed)
  night = some_contested_night(edit rng)
  periods = [online(at(22, rng.below(30)), at(24, 30 + rng.below(30)))]
  expect_plain_misses(Night { ..night, periods })
}
