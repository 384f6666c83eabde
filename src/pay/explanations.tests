// The times and the orders that an explanation tells of, as a rider would read them.
import random
import time { Date }
import ./nights { some_offer, some_order }
import ./offers { Offer, Streak }
import ./records { Order }
import ./samples { at, citywide, each_order, monday, needs, offer, order }
import ./statement { draw_up, misses }
import ./streaks { three_in_a_row }
import ./times
import ./work { Work }
import ../main { with_rider }
import ../requests { enter_offer, enter_order, monday_statement }
import ../statement_routes { expect_same_alone }

// The drawn orders' references that it has, each once.
pub fn orders_named(explanation: Str) -> List<Text> {
  words = explanation.words().map(word => Text(word.trim_suffix(".")))
  Set.of(words.filter(word => word.starts_with("R") and word[1..].to_int() is not none)).keys()
}

// Reads the times as a rider would, so one with no date is on the day that it's listed under.
pub fn read_times(explanation: Str, listed_on: Date) -> List<times.Minute> {
  words = explanation.words().map(word => Text(word.trim_suffix(",").trim_suffix(".")))
  var found = List<times.Minute>()
  for i, word in words {
    if word.find(':') != 2 or word.size != 5 { continue }
    has_date = i + 2 < words.size and words[i + 1] == "on"
    date = if has_date { words[i + 2] } else { "{listed_on}" }
    expect has_date == (date != "{listed_on}")
    found.push(times.Minute.read("{date}T{word}:00+07:00") else panic("it isn't a time"))
  }

  found
}

test "a streak's terms that change on the other side of midnight have their date" {
  (easy, hard) = (three_in_a_row(), Streak { ..three_in_a_row(), deliveries: 6 })
  for (first, second, last_order, ending) in [
    (hard, Streak { ..easy, from: at(24) }, at(23, 55), "began at 00:00 on 2027-01-05."),
    (easy, Streak { ..hard, from: at(23, 55) }, at(24), "ended at 23:55 on 2027-01-04."),
  ] {
    done = Work([order(at(23, 35)), order(at(23, 45)), order(last_order)], [])
    drawn = draw_up([last_order.date()], [offer(1, :streak([first, second]), at(26))], done)
    expect misses(drawn.days[0])[0].ends_with(ending)
  }
}

fn Order.moved(self, minutes: times.Minute) -> Order {
  Order { ..self, accepted_at: @accepted_at + minutes, ended_at: @ended_at + minutes }
}

fn Offer.moved(self, minutes: times.Minute) -> Offer {
  var terms = copy @terms
  match edit terms {
    :per_order(versions) => for edit version in versions { version.from += minutes }
    :guarantee(versions) => for edit version in versions { version.from += minutes }
    :streak(versions) => for edit version in versions { version.from += minutes }
  }

  Offer { ..self, starts_at: @starts_at + minutes, ends_at: @ends_at + minutes, terms }
}

fn times_told(published: [Offer], orders: [Order]) -> List<times.Minute> {
  days = draw_up([monday, at(24).date()], published, Work(orders, [])).days
  days.flat_map(day => day.bonuses.flat_map(item => read_times(item.explanation, day.date)))
    + days.flat_map(day => day.set_aside.flat_map(item => read_times(item.explanation, day.date)))
    + days.flat_map(
      day => day.missing_payments.flat_map(item => read_times(item.explanation, day.date))
    )
    + days.flat_map(day => day.near_misses.flat_map(item => read_times(item.explanation, day.date)))
}

// A night is first moved to midday, where every time is on one day and can't be misread.
test "explanations tell the same times wherever midnight falls" (seed: u32) {
  var rng = random.new(seed)
  for _ in 0..10 {
    published = List.filled_by(6, id => some_offer(edit rng, id).moved(-12 * times.hour))
    orders = List.filled_by(rng.below(20), id => {
      Order { ..some_order(edit rng, id), reference: "R{id}" }.moved(-12 * times.hour)
    })

    delay = times.Minute(11 * times.hour + rng.below(2 * times.hour + 10))
    expect times_told(
      published.map(made => made.moved(delay)),
      orders.map(made => made.moved(delay)),
    ) == times_told(published, orders).map(time => time + delay)
  }
}

// ## Through the server

test "a better rate at midnight is explained with the next day's date" with main {
  with_rider(ani => {
    _ = enter_offer(citywide(each_order(1, 3000, at(23), at(24), "Night")))
    second = enter_offer(citywide(each_order(2, 4000, at(24), at(25), "Night")))
    _ = enter_order(ani, "A", at(23, 55), at(0, 20, day: 5))
    _ = enter_order(ani, "B", at(0, 5, day: 5), at(0, 30, day: 5))

    reply = ani.get("{monday_statement}&to=2027-01-05")
    expect [0, 1].map(i => reply.int_at("days.{i}.near_misses.size")) == [1, 0]
    expect reply.int_at("days.0.near_misses.0.offer_id") == second
    expect reply.text_at("days.0.near_misses.0.reason") == "too_early"
    expect reply.int_at("days.0.near_misses.0.amount") == 1000
    expect reply.text_at("days.0.near_misses.0.explanation")
      == "Accepted at 23:55, 5 minutes too early. At 00:00 on 2027-01-05 the rate was Rp 4,000 an "
        + "order instead of Rp 3,000, with more from Night."
    expect_same_alone(ani, 4, 5)
  })
}

test "a streak that runs for a week is explained with the dates of other days" with main {
  with_rider(ani => {
    week = offer(1, :streak([needs(3, at(0), amount: 50_000)]), at(0, day: 11))
    _ = enter_offer(citywide(Offer { ..week, name: "Week" }))
    for time in [
      at(15),
      at(13, 20, day: 5),
      at(11, 40, day: 6),
      at(10, day: 7),
      at(8, 20, day: 8),
    ] {
      _ = enter_order(ani, "{time}", time, time)
    }

    reply = ani.get("/statement?from=2027-01-06&to=2027-01-08")
    earned = "3 deliveries in a row, accepted from 15:00 on 2027-01-04 to 11:40, earned Rp 50,000."
    expect reply.text_at("days.0.bonuses.0.explanation") == earned
    expect reply.text_at("days.0.missing_payments.1.explanation") == "Week: {earned}"
    expect reply.text_at("days.2.near_misses.0.reason") == "one_delivery_short"
    expect reply.int_at("days.2.near_misses.0.amount") == 50_000
    expect reply.text_at("days.2.near_misses.0.explanation")
      .ends_with("the offer ended at 00:00 on 2027-01-11.")
    expect_same_alone(ani, 4, 11)
  })
}
