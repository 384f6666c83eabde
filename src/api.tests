import random { Rng }
import tasks
import time { Date }
import server/scenarios { Reply }
import ./main { is_saved, sign_up, with_rider }
import ./requests { enter_offer, enter_order, enter_payout, go_online, lunch }
import ./pay/offers { Offer }
import ./pay/samples { at, january, monday }

with main

// ## Dates

test "the first and the last day that are allowed have statements" {
  with_rider(ani => {
    for date in ["2000-01-01", "2099-12-31"] {
      expect ani.get("/statement?from={date}").int_at("expected") == 0
    }
  })
}

test "a payout's days have the same limits as a query's" {
  (first, last) = (Date { year: 2000, month: 1, day: 1 }, Date { year: 2099, month: 12, day: 31 })
  with_rider(ani => {
    for day in [first, last] { expect enter_payout(ani, 500, day).status() == 201 }

    for refused in [
      enter_payout(ani, 500, Date { ..last, year: 1999 }),
      enter_payout(ani, 500, Date { ..first, year: 2100 }),
      enter_payout(ani, 500, last, Date { ..first, year: 2100 }),
    ] {
      expect refused.status() == 400
      expect refused.text_at("error") == "Dates must be from 2000 to 2099."
    }
  })
}

// ## Query names

fn expect_refused_name(reply: Reply, name: Str) {
  expect reply.status() == 400 and reply.text_at("error").contains("\"{name}\"")
}

test "a mistyped query name is refused, and named" {
  with_rider(ani => {
    for path in ["/statement", "/orders", "/online-periods", "/payouts"] {
      expect_refused_name(ani.get("{path}?from=2027-01-04&too=2027-01-10"), "too")
    }

    expect_refused_name(ani.get("/offers?from=2027-01-04&distrct=tebet"), "distrct")
    expect_refused_name(ani.get("/statement?form=2027-01-04"), "form")

    for name in ["Lunch", "Rain"] { _ = enter_offer(Offer { ..lunch(), name }) }
    list = "/offers?from=2027-01-04&to=2027-01-10&district=tebet&limit=1"
    expect ani.get("{list}&after={ani.get(list).text_at("next")}").text_at("items.0.name") == "Rain"
  })
}

test "each unknown name is listed, but only where dates are taken" {
  with_rider(ani => {
    refused = ani.get("/statement?from=2027-01-04&too=2027-01-10&limit=5")
    expect refused.status() == 400 and refused.text_at("code") == "unknown_query_name"
    expect refused.text_at("error") == `This route's query doesn't take "too", "limit".`
    expect ani.get("/districts?too=1").status() == 200
  })
}

// A name that another route takes, or one of those with a slip of the keyboard.
fn some_query_name(edit rng: Rng) -> Text {
  name = ["from", "to", "district", "limit", "after"][rng.below(5)]
  cut = rng.below(name.size)
  match rng.below(4) {
    0 => name
    1 => name[..cut] + name[cut + 1..]
    2 => name[..cut] + name[cut..].upper_ascii()
    else => name[..cut] + ["o", "_", " ", "[]", "é"][rng.below(5)] + name[cut..]
  }
}

test "a query is answered just if its route takes each of its names" (seed: u32) {
  var rng = random.new(seed)
  with_rider(ani => {
    for (path, others) in [
      ("/statement", ""),
      ("/orders", "limit after"),
      ("/online-periods", "limit after"),
      ("/payouts", "limit after"),
      ("/offers", "limit after district"),
    ] {
      for _ in 0..5 {
        name = some_query_name(edit rng)
        value = match name {
          "from" | "to" => "2027-01-10"
          "limit" => "5"
          else => ""
        }

        var pairs: List<Text> = ["{name.percent_encode()}={value}"]
        if name != "from" { pairs.insert(rng.below(2), "from=2027-01-04") }
        reply = ani.get("{path}?{pairs.join("&")}")
        if "from to {others}".words().has(name) {
          expect reply.status() == 200
        } else {
          expect_refused_name(reply, name)
        }
      }
    }
  })
}

// ## A day's quota

test "two orders at once can't take a day past its quota" {
  with_rider(ani => {
    expect is_saved("""
      insert into delivery_order (rider_id, reference, district, accepted_at, ended_at, outcome, fare)
      select 2, n::text, 'tebet', '2027-01-04T08:00+07', '2027-01-04T08:10+07', 'delivered', 1
      from generate_series(1, 499) n
      """)

    statuses = tasks.map_index(2, i => enter_order(ani, "A{i}", at(23, 59), at(23, 59)).status())
    expect statuses.sorted() == [201, 409]
    expect enter_order(ani, "B", at(0, day: 5), at(0, 10, day: 5)).status() == 201
  })
}

test "periods and payouts have a quota too, for each rider" {
  with_rider(ani => {
    expect is_saved("""
      insert into online_period (rider_id, district, starts_at, ends_at)
      select 2, 'tebet', '2027-01-04T00:00+07', '2027-01-04T00:10+07' from generate_series(1, 499)
      """)
    expect is_saved("""
      insert into payout (rider_id, day, amount)
      select 2, '2027-01-04', 1 from generate_series(1, 499)
      """)

    for (rider, status) in [(ani, 201), (ani, 409), (sign_up("budi"), 201)] {
      expect go_online(rider, at(23, 59), at(0, 10, day: 5)).status() == status
      expect enter_payout(rider, 500).status() == status
    }
  })
}

test "a period's payout counts toward the quota of its first day alone" {
  with_rider(ani => {
    expect is_saved("""
      insert into payout (rider_id, day, last_day, amount)
      select 2, '2027-01-04', '2027-01-10', 1 from generate_series(1, 499)
      """)
    expect enter_payout(ani, 500, january(5), january(5)).status() == 201
    expect enter_payout(ani, 500, monday, january(10)).status() == 201
    for last_day in [4, 9, 10] {
      expect enter_payout(ani, 500, monday, january(last_day)).text_at("code") == "day_full"
    }

    expect enter_payout(ani, 500, january(5), january(5)).status() == 201
  })
}
