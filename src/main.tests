// These tests run the real server beside an empty database, on a simulated network and clock.
import json
import keys { FakeKeys }
import random { Rng }
import sql
import tasks
import time { Date }
import server/access_test { Customer }
import server/db { Schema }
import server/scenarios { Reply, TestClient, anonymous, as_user }
import server/test_db
import server/two_worlds
import ./pay/model
import ./pay/offers { Guarantee, Offer, PerOrder, Streak }
import ./pay/records { District }
import ./pay/samples { at, citywide, each_hour, each_order, grouped, january, monday, needs, offer }
import ./pay/statement
import ./pay/times { Minute }
import ./pay/weeks
import ./pay/work { Work }

with scenarios

const admin_token: Str = "the admin's token for tests"

// The test database accepts any client, so its password is empty.
with Keys, KeyChecks =
  FakeKeys.with_keys([("DATABASE_URL", "".bytes), ("ADMIN_TOKEN", admin_token.bytes)])

fn with_server(scene: fn()) { test_db.run(main, database.Migrations.steps, scene) }

fn with_token(name: Str, token: Str) -> TestClient {
  as_user(name).with_header("authorization", "Bearer {token}")
}

fn admin() -> TestClient { with_token("admin", admin_token) }

fn add_account(name: Str, role: Str = "rider") -> TestClient {
  body = json.object().put("name", name).put("role", role).finish()
  id = admin().post("/accounts", body).int_at("id")
  with_token(name, admin().post("/accounts/{id}/token", "").text_at("token"))
}

// The scene starts with two districts and a rider.
fn with_rider(scene: fn(TestClient)) {
  with_server(() => {
    for name in ["tebet", "menteng"] {
      expect admin().post("/districts", json.object().put("name", name).finish()).status() == 204
    }

    scene(add_account("ani"))
  })
}

// The server gives an offer its own id, so a sample's id only makes its name.
fn draft_of(offer: Offer) -> Text {
  var body = json.object()
    .put("name", offer.name)
    .put("districts", offer.districts)
    .put("ends_at", offer.ends_at)
    .put("terms", offer.terms)
  if offer.exclusive_group is some(group) { body = body.put("exclusive_group", group) }
  body.finish()
}

fn post_offer(made: Offer) -> Reply { admin().post("/offers", draft_of(made)) }

fn put_offer(id: Int, made: Offer) -> Reply { admin().put("/offers/{id}", draft_of(made)) }

// The offer has to be accepted. Returns its id.
fn enter_offer(made: Offer) -> Int { post_offer(made).int_at("id") }

fn post_terms(caller: TestClient, id: Int, terms: offers.Terms) -> Reply {
  caller.post("/offers/{id}/terms", json.object().put("terms", terms).finish())
}

// It pays 3,000 an order in Tebet, from 11:00 to 13:00.
fn lunch() -> Offer { each_order(1, 3000, name: "Lunch") }

// ## Accounts

test "only an admin hands out tokens, and a new token ends the last one" {
  with_server(() => {
    (ani, vera) = (add_account("ani"), add_account("vera", "volunteer"))
    expect anonymous().post("/accounts/2/token", "").status() == 401
    for caller in [ani, vera] {
      expect caller.post("/accounts/2/token", "").status() == 403
      expect caller.post("/accounts", `{"name":"eve","role":"admin"}`).status() == 403
    }

    expect admin().post("/accounts/2/token", "").status() == 201
    expect ani.post("/accounts/2/token", "").status() == 401
  })
}

test "the first admin gets no token beside ADMIN_TOKEN" {
  with_server(() => {
    reply = admin().post("/accounts/1/token", "")
    expect reply.status() == 409 and reply.text_at("code") == "token_is_a_setting"
  })
}

// ## Districts

test "volunteers list the districts, each in one spelling" {
  with_server(() => {
    (ani, vera) = (add_account("ani"), add_account("vera", "volunteer"))
    expect ani.post("/districts", `{"name":"tebet"}`).status() == 403
    for _ in 0..2 {
      expect vera.post("/districts", `{"name":"tebet"}`).status() == 204
    }

    expect vera.post("/districts", `{"name":"Tebet"}`).status() == 400
    expect ani.get("/districts").json_at("items") == `[{"name":"tebet"}]`
  })
}

// ## Offers

test "volunteers record, correct and remove offers, and riders only read them" {
  with_rider(ani => {
    vera = add_account("vera", "volunteer")
    path = "/offers/{vera.post("/offers", draft_of(lunch())).int_at("id")}"
    corrected = draft_of(each_order(1, 3500, name: "Lunch"))
    expect ani.post("/offers", corrected).status() == 403
    expect ani.put(path, corrected).status() == 403 and ani.delete(path).status() == 403

    expect vera.put(path, corrected).status() == 204
    expect ani.get(path).int_at("terms.per_order.0.amount") == 3500
    expect ani.get(path).text_at("starts_at") == "2027-01-04T11:00:00+07:00"
    expect ani.get("/offers?from=2027-01-04&district=tebet").int_at("items.size") == 1
    expect ani.get("/offers?from=2027-01-04&district=menteng").int_at("items.size") == 0
    expect ani.get("/offers?from=2027-01-05").int_at("items.size") == 0

    expect vera.delete(path).status() == 204 and ani.get(path).status() == 404
  })
}

test "a change of terms comes after the earlier ones, and keeps them" {
  with_rider(ani => {
    id = enter_offer(lunch())
    change = offers.Terms.per_order([PerOrder { from: at(12), amount: 5000 }])
    expect post_terms(ani, id, change).status() == 403
    expect post_terms(admin(), id, change).status() == 204
    expect post_terms(admin(), id, change).status() == 400
    expect post_terms(admin(), id, :streak([needs(3, at(12, 30))])).status() == 400

    expect ani.get("/offers/{id}").int_at("terms.per_order.0.amount") == 3000
    expect ani.get("/offers/{id}").int_at("terms.per_order.1.amount") == 5000
  })
}

// The other tests send what the program's own types write, so they wouldn't notice a renamed field.
test "each kind of terms is read as README.md writes it, with or without its optional fields" {
  with_rider(ani => {
    for (kind, sent, defaults) in [
      ("per_order", "", ""),
      ("guarantee", `,"min_online_minutes":30`, `,"min_working_minutes":0,"min_deliveries":0`),
      ("guarantee", `,"min_online_minutes":30,"min_working_minutes":20,"min_deliveries":2`, ""),
      ("streak", `,"deliveries":3`, ""),
      ("streak", `,"deliveries":3,"max_gap_minutes":15`, ""),
    ] {
      start = "\{\"{kind}\":" + `[{"from":"2027-01-04T11:00:00+07:00","amount":3000` + sent
      body =
        `{"name":"A","districts":[],"ends_at":"2027-01-04T13:00:00+07:00","terms":` + start + "}]}}"
      path = "/offers/{admin().post("/offers", body).int_at("id")}"
      expect ani.get(path).json_at("terms") == start + defaults + "}]}"
      expect admin().delete(path).status() == 204
    }
  })
}

test "an offer with a fraction of a rupiah, an unknown district or no time is refused" {
  with_rider(_ => {
    for (good, bad) in [("3000", "3000.5"), ("3000", "0"), ("tebet", "tebbet"), ("13:", "11:")] {
      expect admin().post("/offers", draft_of(lunch()).replace(good, bad)).status() == 400
    }
  })
}

test "when two volunteers record one offer at once, it's kept once" {
  with_rider(_ => {
    volunteers = [add_account("vera", "volunteer"), add_account("wati", "volunteer")]
    statuses = tasks.map_index(2, i => volunteers[i].post("/offers", draft_of(lunch())).status())
    expect statuses.sorted() == [201, 409]

    expect post_offer(citywide(Offer { ..lunch(), name: "LUNCH" })).text_at("code")
      == "already_entered"
    expect post_offer(Offer { ..lunch(), districts: ["menteng"] }).status() == 201
  })
}

test "a group's offers fall within a week" {
  with_rider(_ => {
    _ = enter_offer(grouped(lunch()))
    on_sunday = each_order(2, 3000, at(11, day: 10), at(13, day: 10), "Lunch")
    expect post_offer(grouped(on_sunday)).status() == 201
    next_monday = each_order(3, 3000, at(11, day: 11), at(13, day: 11), "Lunch")
    expect post_offer(grouped(next_monday)).text_at("code") == "group_too_long"
  })
}

test "a group isn't given a second spelling in another case" {
  with_rider(ani => {
    first = enter_offer(grouped(lunch(), "Peak"))
    rain = Offer { ..lunch(), name: "Rain" }
    refused = post_offer(grouped(rain, "peak"))
    expect refused.status() == 409 and refused.text_at("code") == "group_in_another_case"
    expect refused.text_at("error").contains("Peak")

    second = enter_offer(grouped(rain, "Peak"))
    expect put_offer(second, grouped(rain, "PEAK")).status() == 409
    expect admin().delete("/offers/{second}").status() == 204
    expect put_offer(first, grouped(lunch(), "PEAK")).status() == 204
    expect ani.get("/offers/{first}").text_at("exclusive_group") == "PEAK"
  })
}

// G1 to G4 each have a guarantee from 11:00 to 12:00.
fn add_four_groups(districts: List<District> = []) {
  for id in 1..=4 {
    _ = enter_offer(grouped(Offer { ..each_hour(id, 40_000), districts }, "G{id}"))
  }
}

fn expect_too_many(reply: Reply, groups: [Str]) {
  expect reply.status() == 409 and reply.text_at("code") == "too_many_groups"
  expect groups.all(group => reply.text_at("error").contains(group))
}

test "a fifth group with a guarantee can't have an offer at the same time and place" {
  with_rider(_ => {
    add_four_groups()
    expect_too_many(post_offer(grouped(each_hour(5, 40_000), "G5")), ["G1", "G2", "G3", "G4", "G5"])
    _ = enter_offer(citywide(each_hour(6, 40_000)))
    _ = enter_offer(grouped(citywide(each_hour(7, 40_000, at(12), at(13))), "G5"))
    by_a_minute = citywide(each_order(8, 3000, at(11, 59), at(12, 30)))
    expect_too_many(post_offer(grouped(by_a_minute, "G5")), ["G5"])

    _ = enter_offer(grouped(citywide(each_order(9, 3000, at(11), at(12))), "G6"))
    evening = citywide(each_hour(10, 40_000, at(18), at(19)))
    expect_too_many(post_offer(grouped(evening, "G6")), ["G6"])
  })
}

test "a correction can't bring a fifth group into a district" {
  with_rider(ani => {
    add_four_groups(["tebet"])
    fifth = grouped(each_hour(5, 40_000), "G5")
    id = enter_offer(Offer { ..fifth, districts: ["menteng"] })
    expect_too_many(put_offer(id, citywide(fifth)), ["G1", "G5"])
    expect ani.get("/offers/{id}").json_at("districts") == `["menteng"]`
  })
}

test "a group stops counting when a correction takes away its only guarantee" {
  with_rider(_ => {
    add_four_groups()
    evening = enter_offer(grouped(citywide(each_hour(5, 40_000, at(18), at(19))), "G5"))
    corrected = grouped(citywide(each_order(5, 3000, at(11), at(12))), "G5")
    expect put_offer(evening, corrected).status() == 204

    // G4 keeps an offer at that hour, but its guarantee moves to G6.
    _ = enter_offer(grouped(citywide(each_order(6, 3000, at(11), at(12))), "G4"))
    expect put_offer(4, grouped(citywide(each_hour(4, 40_000)), "G6")).status() == 204
  })
}

test "groups that were saved over the limit can be corrected and removed, but not joined" {
  with_rider(ani => {
    add_four_groups()
    id = enter_offer(citywide(each_hour(5, 40_000)))
    expect is_saved("update offer set exclusive_group = 'G5' where id = {id}")
    _ = enter_order(ani, "A", at(11), at(11, 40))
    expect ani.get(monday_statement).int_at("expected") == 40_000

    expect put_offer(id, grouped(citywide(each_hour(5, 45_000)), "G5")).status() == 204
    expect_too_many(post_offer(grouped(citywide(each_hour(6, 40_000)), "G6")), ["G5", "G6"])
    expect admin().delete("/offers/{id}").status() == 204
  })
}

test "two volunteers at once can't both add the fourth group" {
  with_rider(_ => {
    add_four_groups()
    expect admin().delete("/offers/4").status() == 204
    _ = enter_offer(grouped(citywide(each_order(5, 3000, at(11), at(12))), "G6"))
    drafts = [
      grouped(citywide(each_hour(6, 40_000)), "G5"),
      grouped(citywide(each_hour(7, 40_000, at(18), at(19))), "G6"),
    ]
    expect tasks.map(drafts, draft => post_offer(draft).status()).sorted() == [201, 409]
  })
}

const crowd_names: List<Text> = ["G1", "G2", "G3", "G4", "G5", "G6", "G7"]

// It runs between 11:59 and 15:01. Some overlap others by just a minute.
fn some_crowding_offer(edit rng: Rng, id: Int) -> Offer {
  hour = 12 + rng.below(3)
  (start, end) = (at(hour), at(hour + 1 + rng.below(15 - hour)))
  (from, to) = (at(hour, rng.below(3) - 1), at(hour + 1, rng.below(3) - 1))
  made = match rng.below(4) {
    0 => offer(id, :per_order([PerOrder { from, amount: 1 }]), to)
    1 => offer(id, :streak([Streak { from, amount: 1, deliveries: 2 }]), to)
    else =>
      offer(id, :guarantee([Guarantee { from: start, amount: 1, min_online_minutes: 1 }]), end)
  }

  Offer {
    ..made,
    districts: weeks.districts[..2].filter(_ => rng.below(2) == 0),
    exclusive_group: if rng.below(10) == 0 { none } else { crowd_names[rng.below(7)] },
  }
}

// The first offers are saved as they might have been before there was a limit. Senen isn't listed,
// but may be one day.
test "an offer is refused just if it brings a group to where there are then over four" (seed: u32) {
  set_time_limit(5m)
  var rng = random.new(seed)
  var saved = List.filled_by(6 + rng.below(10), i => some_crowding_offer(edit rng, i + 1))
  with_rider(_ => {
    for offer in saved {
      _ = enter_offer(Offer { ..offer, exclusive_group: none })
      expect is_saved(
        "update offer set exclusive_group = {offer.exclusive_group} where id = {offer.id}"
      )
    }

    for step in 0..25 {
      var drafted = some_crowding_offer(edit rng, 100 + step)
      picked = copy saved.get(rng.below(2 * saved.size + 1))
      others = saved.filter(offer => offer.id != picked?.id)
      if picked is some(old_offer) and rng.below(4) == 0 {
        expect admin().delete("/offers/{old_offer.id}").status() == 204
        saved = others
        continue
      }

      if picked is some(old_offer) and rng.below(2) == 0 {
        drafted.exclusive_group = old_offer.exclusive_group
      }

      reply = if picked is some(old_offer) {
        put_offer(old_offer.id, drafted)
      } else {
        post_offer(drafted)
      }

      crowds = model.crowds(
        saved,
        others + [drafted],
        ["tebet", "menteng", "senen"],
        at(11, 59),
        at(15, 1),
      )
      if crowds.is_empty() {
        expect reply.status() == if picked is none { 201 } else { 204 }
        saved = others + [Offer { ..drafted, id: picked?.id else reply.int_at("id") }]
      } else {
        expect_too_many(reply, [])
        expect crowds.has(Set.of(crowd_names.filter(name => reply.text_at("error").contains(name))))
      }
    }
  })
}

// ## Orders and online periods

fn enter_order(
  rider: TestClient,
  reference: Str,
  from: Minute,
  to: Minute,
  district: Str = "tebet",
  fare: Int = 10_000,
  outcome: Str? = none,
) -> Reply {
  var body = json.object()
    .put("reference", reference)
    .put("district", district)
    .put("accepted_at", from)
    .put("ended_at", to)
    .put("fare", fare)
  if outcome is some(name) { body = body.put("outcome", name) }
  rider.post("/orders", body.finish())
}

fn go_online(rider: TestClient, from: Minute, to: Minute, district: Str = "tebet") -> Reply {
  body = json.object().put("district", district).put("starts_at", from).put("ends_at", to)
  rider.post("/online-periods", body.finish())
}

test "an order is listed under the day it was accepted, for its rider alone" {
  with_rider(ani => {
    id = enter_order(ani, "A", at(23, 50), at(0, 20, day: 5)).int_at("id")
    expect ani.get("/orders?from=2027-01-04").text_at("items.0.outcome") == "delivered"
    expect ani.get("/orders?from=2027-01-05").int_at("items.size") == 0
    expect admin().get("/orders?from=2027-01-04").int_at("items.size") == 0
    expect admin().delete("/orders/{id}").status() == 404
    expect ani.delete("/orders/{id}").status() == 204
    expect ani.get("/orders?from=2027-01-04").int_at("items.size") == 0
  })
}

test "an order that's entered twice at once is kept once" {
  with_rider(ani => {
    statuses = tasks.map_index(2, _ => enter_order(ani, "A", at(11), at(11, 20)).status())
    expect statuses.sorted() == [201, 409]
    expect enter_order(add_account("budi"), "A", at(11), at(11, 20)).status() == 201
  })
}

test "an order isn't entered again in another case" {
  with_rider(ani => {
    _ = enter_order(ani, "A1", at(11), at(11, 20))
    refused = enter_order(ani, "a1", at(11), at(11, 20))
    expect refused.status() == 409 and refused.text_at("code") == "already_entered"

    listed = ani.get("/orders?from=2027-01-04")
    expect listed.int_at("items.size") == 1 and listed.text_at("items.0.reference") == "A1"
    expect enter_order(add_account("budi"), "a1", at(11), at(11, 20)).status() == 201
  })
}

test "no kind of space at either end makes a second order, offer or group" {
  with_rider(ani => {
    _ = enter_order(ani, "A", at(11), at(11, 20))
    _ = enter_offer(grouped(lunch()))
    rival = draft_of(grouped(Offer { ..lunch(), name: "Rain" }))
    for space in [" ", "\u{a0}", "\u{202f}", "\u{3000}"] {
      for (before, after) in [(space, ""), ("", space)] {
        expect enter_order(ani, "{before}A{after}", at(11), at(11, 20)).status() == 400
        for body in [
          draft_of(lunch()).replace("Lunch", "{before}Lunch{after}"),
          rival.replace("peak", "{before}peak{after}"),
        ] {
          expect admin().post("/offers", body).status() == 400
        }
      }
    }

    expect ani.get(monday_statement).int_at("expected") == 13_000
  })
}

test "impossible times and unknown districts are refused" {
  with_rider(ani => {
    for (from, to, district) in [
      (at(11), at(10, 59), "tebet"),
      (at(11), at(11, 1, day: 5), "tebet"),
      (at(11), at(11, 20), "tebbet"),
    ] {
      expect enter_order(ani, "A", from, to, district).status() == 400
      expect go_online(ani, from, to, district).status() == 400
    }

    expect go_online(ani, at(11), at(11)).status() == 400
    expect ani.get("/orders?from=2027-01-05&to=2027-01-04").status() == 400
    expect ani.get("/orders?from=0000-01-01&to=9999-12-31").status() == 400
  })
}

test "a rider isn't online in two districts at once" {
  with_rider(ani => {
    names = ["tebet", "menteng"]
    statuses = tasks.map_index(2, i => go_online(ani, at(11), at(12), names[i]).status())
    expect statuses.sorted() == [201, 409]

    kept = ani.get("/online-periods?from=2027-01-04")
    expect go_online(ani, at(11, 30), at(12), kept.text_at("items.0.district")).status() == 201
    expect ani.delete("/online-periods/{kept.int_at("items.0.id")}").status() == 204
    expect go_online(ani, at(11), at(11, 30), "tebet").status() == 201
    expect go_online(ani, at(12), at(13), "menteng").status() == 201
  })
}

// ## Payouts

fn enter_payout(
  rider: TestClient,
  amount: Int,
  day: Date = monday,
  last_day: Date? = none,
  order_id: Int? = none,
  offer_id: Int? = none,
  fares: Bool? = none,
) -> Reply {
  var body = json.object().put("day", day).put("amount", amount)
  if last_day is some(date) { body = body.put("last_day", date) }
  if order_id is some(id) { body = body.put("order_id", id) }
  if offer_id is some(id) { body = body.put("offer_id", id) }
  if fares is some(is_for_fares) { body = body.put("fares", is_for_fares) }
  rider.post("/payouts", body.finish())
}

test "a payout may name one of that day's own orders, or an offer" {
  with_rider(ani => {
    (own, offer) = (enter_order(ani, "A", at(11), at(11, 20)).int_at("id"), enter_offer(lunch()))
    tuesdays = enter_order(ani, "B", at(0, day: 5), at(0, 20, day: 5)).int_at("id")
    anothers = enter_order(add_account("budi"), "C", at(11), at(11, 20)).int_at("id")
    expect enter_payout(ani, 0).status() == 400
    expect enter_payout(ani, 500, order_id: own, offer_id: offer).status() == 400
    expect enter_payout(ani, 500, order_id: tuesdays).status() == 400
    expect enter_payout(ani, 500, order_id: anothers).status() == 404
    expect enter_payout(ani, 500, offer_id: offer + 1).status() == 404

    id = enter_payout(ani, 500, order_id: own).int_at("id")
    expect ani.get("/payouts?from=2027-01-04").int_at("items.0.order_id") == own
    expect ani.delete("/payouts/{id}").status() == 204
    expect ani.get("/payouts?from=2027-01-04").int_at("items.size") == 0
  })
}

test "a payout for fares goes to the fares, and names no order or offer" {
  with_rider(ani => {
    _ = enter_offer(lunch())
    _ = enter_order(ani, "A", at(11), at(11, 20))
    expect enter_payout(ani, 3000, order_id: 1, fares: true).status() == 400
    expect enter_payout(ani, 3000, offer_id: 1, fares: true).status() == 400

    expect enter_payout(ani, 3000, fares: true).status() == 201
    expect ani.get("/payouts?from=2027-01-04").json_at("items.0.fares") == "true"
    reply = ani.get(monday_statement)
    expect [0, 1].map(i => reply.int_at("days.0.missing_payments.{i}.missing")) == [7000, 3000]
  })
}

test "a payout outlasts the order or the offer that it names" {
  with_rider(ani => {
    (order, offer) = (enter_order(ani, "A", at(11), at(11, 20)).int_at("id"), enter_offer(lunch()))
    _ = enter_payout(ani, 10_000, order_id: order)
    _ = enter_payout(ani, 3000, offer_id: offer)
    expect ani.delete("/orders/{order}").status() == 204
    expect admin().delete("/offers/{offer}").status() == 204
    expect ani.get("/payouts?from=2027-01-04").int_at("items.size") == 2
  })
}

test "a retry doesn't enter a payout twice, even if a reply is lost" {
  with_rider(ani => {
    retrying = ani.with_header("idempotency-key", "k")
    _ = simulate(only: [:lost_reply], () => enter_payout(retrying, 500))
    expect enter_payout(retrying, 500).status() == 201
    expect ani.get("/payouts?from=2027-01-04").int_at("items.size") == 1
  })
}

// ## Statements

const monday_statement: Str = "/statement?from=2027-01-04"

test "a statement has the rider's own fares and time, including what began the day before" {
  with_rider(ani => {
    _ = enter_order(ani, "A", at(23, 50, day: 3), at(0, 20))
    _ = enter_order(ani, "B", at(0, 10), at(0, 30))
    _ = go_online(ani, at(20, day: 3), at(1))
    _ = enter_order(add_account("budi"), "C", at(11), at(11, 20))

    reply = ani.get(monday_statement)
    expect reply.int_at("days.0.working_minutes") == 30
    expect reply.int_at("days.0.online_minutes") == 60
    expect reply.int_at("expected") == 10_000
    expect ani.get("/statement?from=2027-01-01&to=2027-01-31").int_at("expected") == 20_000
    expect ani.get("/statement?from=2027-01-01&to=2027-02-01").status() == 400
  })
}

fn some_casing(edit rng: Rng, name: Str) -> Text {
  name.chars.map(c => if rng.below(2) == 0 { "{c}" } else { "{c}".upper_ascii() }).join("")
}

// Several people enter the same records at once. A volunteer whose group is refused tries again
// with the spelling that's saved.
test "however names are capitalized, the same work is paid once" (seed: u32) {
  var rng = random.new(seed)
  references = List.filled_by(3, _ => some_casing(edit rng, "ab-1"))
  drafts = List.filled_by(4, i => {
    (name, amount) = [("lunch", 3000), ("rain", 4000)][i % 2]
    made = each_order(i, amount, name: some_casing(edit rng, name))
    grouped(made, some_casing(edit rng, "peak"))
  })

  with_rider(ani => {
    _ = tasks.map(references, reference => enter_order(ani, reference, at(11), at(11, 20)).status())
    _ = tasks.map(drafts, draft => post_offer(draft).status())

    saved = ani.get("/offers?from=2027-01-04").text_at("items.0.exclusive_group")
    for draft in drafts { _ = post_offer(grouped(draft, saved)) }

    expect ani.get(monday_statement).int_at("expected") == 14_000
  })
}

test "a cut that's recorded during a delivery doesn't reach that order" {
  with_rider(ani => {
    id = enter_offer(lunch())
    _ = enter_order(ani, "A", at(11, 50), at(12, 20))
    _ = enter_order(ani, "B", at(12), at(12, 20))
    expect ani.get(monday_statement).int_at("expected") == 26_000

    cut = PerOrder { from: at(12), amount: 1000 }
    expect post_terms(admin(), id, :per_order([cut])).status() == 204
    reply = ani.get(monday_statement)
    expect reply.int_at("days.0.bonuses.0.amount") == 3000 and reply.int_at("expected") == 24_000
  })
}

test "a streak that runs over days is paid on the day that it's completed" {
  with_rider(ani => {
    _ = enter_offer(citywide(offer(1, :streak([needs(3, at(18, day: 1), amount: 9000)]), at(2))))
    _ = enter_order(ani, "A", at(19, day: 1), at(19, 20, day: 1))
    _ = enter_order(ani, "B", at(23, 50, day: 3), at(0, 10))
    _ = enter_order(ani, "C", at(0, 15), at(0, 30))
    expect ani.get(monday_statement).json_at("days.0.bonuses.0.orders") == `["A","B","C"]`
    expect ani.get("/statement?from=2027-01-03").int_at("days.0.bonuses.size") == 0
  })
}

test "a day's choice between exclusive offers takes in the days around it" {
  with_rider(ani => {
    // The first streak is A and B, and the second is B and C. Saturday's bonus for A tips the
    // choice.
    for made in [
      each_order(1, 4000, at(18, day: 2), at(20, day: 2)),
      offer(2, :streak([needs(2, at(18, day: 2), amount: 9000)]), at(2)),
      offer(3, :streak([needs(2, at(18, day: 3), amount: 7000)]), at(2, day: 5)),
    ] {
      _ = enter_offer(grouped(citywide(made)))
    }

    _ = enter_order(ani, "A", at(19, day: 2), at(19, 20, day: 2))
    _ = enter_order(ani, "B", at(23, 50, day: 3), at(0, 10))
    _ = enter_order(ani, "C", at(0, 15, day: 5), at(0, 30, day: 5))

    expect ani.get("/statement?from=2027-01-02&to=2027-01-05").int_at("expected") == 41_000
    expect_same_alone(ani, 2, 5)
  })
}

test "a statement says what's likely missing, until it's paid" {
  with_rider(ani => {
    offer = enter_offer(lunch())
    _ = enter_order(ani, "A", at(11), at(11, 20))
    second = enter_order(ani, "B", at(11, 30), at(11, 50)).int_at("id")
    _ = enter_payout(ani, 8000, order_id: second)
    _ = enter_payout(ani, 10_000)
    _ = enter_payout(ani, 3000, offer_id: offer)
    _ = enter_payout(ani, 700, january(5))

    reply = ani.get("{monday_statement}&to=2027-01-05")
    totals = ["expected", "paid", "missing", "overpaid"].map(name => reply.int_at(name))
    expect totals == [26_000, 21_700, 5000, 700]
    expect reply.json_at("days.0.missing_payments")
      == `[{"orders":["B"],"expected":10000,"missing":2000,`
        + `"explanation":"The fare for order B was Rp 10,000."},`
        + `{"offer_id":1,"orders":["B"],"expected":3000,"missing":3000,`
        + `"explanation":"Lunch: Accepted at 11:30, when it paid Rp 3,000 an order."}]`

    _ = enter_payout(ani, 5000)
    expect ani.get(monday_statement).int_at("days.0.missing_payments.size") == 0
  })
}

test "an order can narrowly miss an offer of the next day" {
  with_rider(ani => {
    _ = enter_offer(each_order(1, 3000, at(0, 5, day: 5), at(2, day: 5)))
    _ = enter_order(ani, "A", at(23, 55), at(0, 20, day: 5))
    expect ani.get(monday_statement).text_at("days.0.near_misses.0.reason") == "too_early"
  })
}

// The days are of January.
fn expect_same_alone(rider: TestClient, first: Int, last: Int) {
  whole = rider.get("/statement?from=2027-01-{first.zero_pad(2)}&to=2027-01-{last.zero_pad(2)}")
  for day in first..=last {
    alone = rider.get("/statement?from=2027-01-{day.zero_pad(2)}")
    expect alone.json_at("days.0") == whole.json_at("days.{day - first}")
  }
}

test "a better rate at midnight is explained with the next day's date" {
  with_rider(ani => {
    _ = enter_offer(citywide(each_order(1, 3000, at(23), at(24), "Night")))
    second = enter_offer(citywide(each_order(2, 4000, at(24), at(25), "Night")))
    _ = enter_order(ani, "A", at(23, 55), at(0, 20, day: 5))
    _ = enter_order(ani, "B", at(0, 5, day: 5), at(0, 30, day: 5))

    reply = ani.get("{monday_statement}&to=2027-01-05")
    expect [0, 1].map(i => reply.int_at("days.{i}.near_misses.size")) == [1, 0]
    expect reply.int_at("days.0.near_misses.0.offer_id") == second
    expect reply.text_at("days.0.near_misses.0.reason") == "too_early"
    expect reply.int_at("days.0.near_misses.0.amount") == 1000
    expect reply.text_at("days.0.near_misses.0.explanation")
      == "Accepted at 23:55, 5 minutes too early. At 00:00 on 2027-01-05 the rate was Rp 4,000 an "
        + "order instead of Rp 3,000, with more from Night."
    expect_same_alone(ani, 4, 5)
  })
}

test "a streak that runs for a week is explained with the dates of other days" {
  with_rider(ani => {
    week = offer(1, :streak([needs(3, at(0), amount: 50_000)]), at(0, day: 11))
    _ = enter_offer(citywide(Offer { ..week, name: "Week" }))
    for time in [
      at(15),
      at(13, 20, day: 5),
      at(11, 40, day: 6),
      at(10, day: 7),
      at(8, 20, day: 8),
    ] {
      _ = enter_order(ani, "{time}", time, time)
    }

    reply = ani.get("/statement?from=2027-01-06&to=2027-01-08")
    earned = "3 deliveries in a row, accepted from 15:00 on 2027-01-04 to 11:40, earned Rp 50,000."
    expect reply.text_at("days.0.bonuses.0.explanation") == earned
    expect reply.text_at("days.0.missing_payments.1.explanation") == "Week: {earned}"
    expect reply.text_at("days.2.near_misses.0.reason") == "one_delivery_short"
    expect reply.int_at("days.2.near_misses.0.amount") == 50_000
    expect reply.text_at("days.2.near_misses.0.explanation")
      .ends_with("the offer ended at 00:00 on 2027-01-11.")
    expect_same_alone(ani, 4, 11)
  })
}

test "a streak's near miss takes in the orders just after an offer that ends on a later day" {
  with_rider(ani => {
    _ = enter_offer(citywide(offer(1, :streak([needs(3, at(0), amount: 9000)]), at(12, day: 6))))
    for time in [at(15), at(12, day: 6), at(12, 9, day: 6)] {
      _ = enter_order(ani, "{time}", time, time)
    }

    expect ani.get(monday_statement).text_at("days.0.near_misses.0.reason") == "too_late"
  })
}

test "a streak's near miss allows for another day's bonus, whichever dates are asked for" {
  with_rider(ani => {
    three = offer(1, :streak([needs(3, at(0), amount: 10_000)]), at(0, day: 6))
    _ = enter_offer(grouped(citywide(three)))
    _ = enter_offer(grouped(each_order(2, 3000, at(0), at(0, day: 6))))
    for time in [at(12), at(12, day: 5)] { _ = enter_order(ani, "{time}", time, time) }

    expect ani.get("/statement?from=2027-01-05").int_at("days.0.near_misses.0.amount") == 4000
    expect_same_alone(ani, 4, 5)
  })
}

// Enters the week's records, which then have the ids that they were drawn with.
fn enter_week(rider: TestClient, week: weeks.Week) {
  for name in weeks.districts {
    expect admin().post("/districts", json.object().put("name", name).finish()).status() == 204
  }

  for offer in week.published { expect enter_offer(offer) == offer.id }

  for order in week.orders {
    reply = enter_order(
      rider, order.reference, order.accepted_at, order.ended_at, order.district, order.fare,
      order.outcome.name,
    )
    expect reply.int_at("id") == order.id
  }

  for period in week.periods {
    reply = go_online(rider, period.starts_at, period.ends_at, period.district)
    expect reply.int_at("id") == period.id
  }

  for paid in week.payouts {
    reply = enter_payout(
      rider, paid.amount, paid.day, paid.last_day, paid.order_id, paid.offer_id, paid.fares,
    )
    expect reply.int_at("id") == paid.id
  }
}

// The route loads only the records that can affect the dates asked for. This compares it with a
// statement that's drawn up from them all.
fn expect_same_for_any_dates(week: weeks.Week, edit rng: Rng) {
  dates = weeks.dates()
  whole = statement.draw_up(dates, week.published, Work(week.orders, week.periods), week.payouts)
  ranges = List.filled_by(dates.size, i => (i, i))
    + [(0, dates.size - 1), (rng.below(5), 4 + rng.below(5))]

  with_rider(ani => {
    enter_week(ani, week)
    for (first, last) in ranges {
      reply = ani.get("/statement?from={dates[first]}&to={dates[last]}")
      expect reply.int_at("days.size") == last - first + 1
      for i in first..=last {
        expect reply.json_at("days.{i - first}") == json.encode(whole.days[i])
      }

      slips =
        whole.pay_periods.filter(slip => slip.day <= dates[last] and dates[first] <= slip.last_day)
      expect reply.json_at("pay_periods") == json.encode(slips)
    }
  })
}

test "a day is the same whichever dates are asked for" (seed: u32) {
  set_time_limit(5m)
  var rng = random.new(seed)
  week = weeks.some_week(edit rng)
  expect_same_for_any_dates(week, edit rng)
}

test "a day is the same even if groups link it to the whole week" (seed: u32) {
  set_time_limit(5m)
  var rng = random.new(seed)
  week = weeks.some_linked_week(edit rng)
  expect_same_for_any_dates(week, edit rng)
}

test "a near miss is the same even if groups link its earlier orders to the week" (seed: u32) {
  set_time_limit(5m)
  var rng = random.new(seed)
  week = weeks.some_week_linked_by_a_miss(edit rng)
  expect_same_for_any_dates(week, edit rng)
}

// ## Query names

fn expect_refused_name(reply: Reply, name: Str) {
  expect reply.status() == 400 and reply.text_at("error").contains("\"{name}\"")
}

test "a mistyped query name is refused, and named" {
  with_rider(ani => {
    for path in ["/statement", "/orders", "/online-periods", "/payouts"] {
      expect_refused_name(ani.get("{path}?from=2027-01-04&too=2027-01-10"), "too")
    }

    expect_refused_name(ani.get("/offers?from=2027-01-04&distrct=tebet"), "distrct")
    expect_refused_name(ani.get("/statement?form=2027-01-04"), "form")

    for name in ["Lunch", "Rain"] { _ = enter_offer(Offer { ..lunch(), name }) }
    list = "/offers?from=2027-01-04&to=2027-01-10&district=tebet&limit=1"
    expect ani.get("{list}&after={ani.get(list).text_at("next")}").text_at("items.0.name") == "Rain"
  })
}

// A name that another route takes, or one of those with a slip of the keyboard.
fn some_query_name(edit rng: Rng) -> Text {
  name = ["from", "to", "district", "limit", "after"][rng.below(5)]
  cut = rng.below(name.size)
  match rng.below(4) {
    0 => name
    1 => name[..cut] + name[cut + 1..]
    2 => name[..cut] + name[cut..].upper_ascii()
    else => name[..cut] + ["o", "_", " ", "[]", "é"][rng.below(5)] + name[cut..]
  }
}

test "a query is answered just if its route takes each of its names" (seed: u32) {
  var rng = random.new(seed)
  with_rider(ani => {
    for (path, others) in [
      ("/statement", ""),
      ("/orders", "limit after"),
      ("/online-periods", "limit after"),
      ("/payouts", "limit after"),
      ("/offers", "limit after district"),
    ] {
      for _ in 0..5 {
        name = some_query_name(edit rng)
        value = match name {
          "from" | "to" => "2027-01-10"
          "limit" => "5"
          else => ""
        }

        var pairs: List<Text> = ["{name.percent_encode()}={value}"]
        if name != "from" { pairs.insert(rng.below(2), "from=2027-01-04") }
        reply = ani.get("{path}?{pairs.join("&")}")
        if "from to {others}".words().has(name) {
          expect reply.status() == 200
        } else {
          expect_refused_name(reply, name)
        }
      }
    }
  })
}

// ## A day's districts

// Each item's name, deliveries, fares and working minutes, for one of a statement's days.
fn districts_in(reply: Reply, day_index: Int = 0) -> List<Text> {
  path = "days.{day_index}.districts"
  List.filled_by(reply.int_at("{path}.size"), i => {
    figures =
      ["deliveries", "fares", "working_minutes"].map(name => reply.json_at("{path}.{i}.{name}"))
    "{reply.text_at("{path}.{i}.district")} {figures.join(" ")}"
  })
}

fn enter_three_orders(rider: TestClient) {
  _ = enter_order(rider, "A", at(12), at(12, 20), "tebet", 10_000)
  _ = enter_order(rider, "B", at(12, 30), at(13), "menteng", 15_000)
  _ = enter_order(rider, "C", at(13), at(13, 25), "tebet", 11_000)
}

test "a day's districts are in order of name, and follow a correction to the orders" {
  with_rider(ani => {
    enter_three_orders(ani)
    reply = ani.get("{monday_statement}&to=2027-01-05")
    expect districts_in(reply) == ["menteng 1 15000 30", "tebet 2 21000 45"]
    expect reply.json_at("days.1.districts") == "[]"

    expect ani.delete("/orders/2").status() == 204
    expect ani.get(monday_statement).json_at("days.0.districts")
      == `[{"district":"tebet","deliveries":2,"fares":21000,"working_minutes":45}]`
  })
}

test "a cancelled order gives its district a fare and minutes, but no delivery" {
  with_rider(ani => {
    _ = enter_order(ani, "A", at(9), at(9, 5), "tebet", 0, "cancelled_by_rider")
    _ = enter_order(ani, "B", at(10), at(10, 12), "menteng", 4000, "cancelled_by_customer")
    expect districts_in(ani.get(monday_statement)) == ["menteng 0 4000 12", "tebet 0 0 5"]
  })
}

test "a district is listed on the next day just if its order runs past midnight" {
  with_rider(ani => {
    _ = enter_order(ani, "A", at(23, 50), at(0, 15, day: 5), fare: 12_000)
    past = ani.get("{monday_statement}&to=2027-01-05")
    expect districts_in(past) == ["tebet 1 12000 10"] and districts_in(past, 1) == ["tebet 0 0 15"]
    expect_same_alone(ani, 4, 5)

    expect ani.delete("/orders/1").status() == 204
    _ = enter_order(ani, "A", at(23, 50), at(0, day: 5), fare: 12_000)
    until = ani.get("{monday_statement}&to=2027-01-05")
    expect districts_in(until) == ["tebet 1 12000 10"] and districts_in(until, 1) == []
  })
}

test "a district is listed for an order of no length, but not for time online" {
  with_rider(ani => {
    expect admin().post("/districts", `{"name":"cilandak"}`).status() == 204
    _ = go_online(ani, at(8), at(10), "cilandak")
    reply = ani.get(monday_statement)
    expect reply.int_at("days.0.online_minutes") == 120 and districts_in(reply) == []

    _ = enter_order(ani, "A", at(11), at(11), fare: 8000)
    expect districts_in(ani.get(monday_statement)) == ["tebet 1 8000 0"]
  })
}

test "bonuses, payouts and pay periods aren't split by district" {
  with_rider(ani => {
    enter_three_orders(ani)
    _ = enter_offer(each_order(1, 3000, at(0), at(24)))
    _ = enter_payout(ani, 36_000, monday, january(10))

    reply = ani.get(monday_statement)
    expect ["fares", "working_minutes", "expected", "missing"].map(
      name => reply.int_at("days.0.{name}")
    ) == [36_000, 75, 42_000, 6000]
    expect districts_in(reply) == ["menteng 1 15000 30", "tebet 2 21000 45"]
    expect reply.int_at("pay_periods.size") == 1 and reply.body.count(`"districts"`) == 1
  })
}

test "a minute with orders of two districts goes to the one that was accepted first" {
  with_rider(ani => {
    _ = enter_order(ani, "B", at(12, 10), at(12, 40), "menteng", 15_000)
    _ = enter_order(ani, "A", at(12), at(12, 20), "tebet")
    expect districts_in(ani.get(monday_statement)) == ["menteng 1 15000 20", "tebet 1 10000 20"]
    expect ani.get(monday_statement).int_at("days.0.working_minutes") == 40
  })
}

// ## Pay periods

test "a period and its days are the same whichever dates are asked for" (seed: u32) {
  set_time_limit(5m)
  var rng = random.new(seed)
  var week = if rng.below(3) == 0 {
    weeks.some_linked_week(edit rng)
  } else {
    weeks.some_week(edit rng)
  }

  week.add_payslips(edit rng)
  expect_same_for_any_dates(week, edit rng)
}

test "a payslip's lines are checked, and follow a correction to the offers" {
  with_rider(ani => {
    extra = enter_offer(citywide(each_order(1, 3000, at(0), at(0, day: 7), "Extra")))
    _ = enter_offer(citywide(each_order(2, 2000, at(0, day: 5), at(0, day: 6), "Rain")))
    for (reference, day, fare) in [("A", 4, 10_000), ("B", 5, 12_000), ("C", 6, 11_000)] {
      _ = enter_order(ani, reference, at(12, day: day), at(12, 20, day: day), fare: fare)
    }

    _ = enter_payout(ani, 33_000, monday, january(10), fares: true)
    _ = enter_payout(ani, 6000, monday, january(10), offer_id: extra)
    expect ani.get(monday_statement).json_at("pay_periods")
      == `[{"day":"2027-01-04","last_day":"2027-01-10",`
        + `"expected":44000,"paid":39000,"missing":5000,"overpaid":0,`
        + `"lines":[{"expected":33000,"named":33000,"missing":0},`
        + `{"offer_id":1,"offer":"Extra","expected":9000,"named":6000,"missing":3000},`
        + `{"offer_id":2,"offer":"Rain","expected":2000,"named":0,"missing":2000}]}]`

    expect admin().delete("/offers/{extra}").status() == 204
    expect ani.get(monday_statement).json_at("pay_periods")
      == `[{"day":"2027-01-04","last_day":"2027-01-10",`
        + `"expected":35000,"paid":39000,"missing":0,"overpaid":4000,`
        + `"lines":[{"expected":33000,"named":33000,"missing":0},`
        + `{"offer_id":2,"offer":"Rain","expected":2000,"named":0,"missing":0}]}]`
  })
}

test "a period has at most 16 days, and its payouts name no order" {
  with_rider(ani => {
    _ = enter_order(ani, "A", at(12), at(12, 20))
    _ = enter_offer(lunch())
    expect enter_payout(ani, 500, monday, january(10), order_id: 1).status() == 400
    expect enter_payout(ani, 500, monday, january(10), order_id: 1, fares: true).status() == 400
    expect enter_payout(ani, 500, monday, january(10), offer_id: 1, fares: true).status() == 400

    expect [3, 20, 19].map(last_day => enter_payout(ani, 500, monday, january(last_day)).status())
      == [400, 400, 201]
    expect enter_payout(ani, 500, monday, monday, order_id: 1).status() == 201
    (last, too_late) =
      (Date { year: 2099, month: 12, day: 31 }, Date { year: 2100, month: 1, day: 1 })
    expect enter_payout(ani, 500, last, too_late).status() == 400

    // The longest period is still found from its last day.
    expect ani.get("/statement?from=2027-01-19").int_at("pay_periods.0.expected") == 13_000
    expect ani.get("/payouts?from=2027-01-19").text_at("items.0.last_day") == "2027-01-19"
    expect [19, 20].map(day => enter_payout(ani, 500, january(day), january(21)).status())
      == [409, 201]
  })
}

fn listed_payouts(rider: TestClient, dates: Str) -> List<Int> {
  reply = rider.get("/payouts?{dates}")
  List.filled_by(reply.int_at("items.size"), i => reply.int_at("items.{i}.id"))
}

test "a rider's different periods share no day, and each payout is listed once" {
  with_rider(ani => {
    week = List.filled_by(2, _ => enter_payout(ani, 500, monday, january(10)).int_at("id"))
    for (day, last_day) in [(10, 16), (5, 6), (4, 9), (1, 4), (3, 11)] {
      refused = enter_payout(ani, 500, january(day), january(last_day))
      expect refused.status() == 409 and refused.text_at("code") == "pay_periods_overlap"
      expect refused.text_at("error").contains("2027-01-04 to 2027-01-10")
      expect enter_payout(add_account("budi{day}"), 500, january(day), january(last_day)).status()
        == 201
    }

    next = enter_payout(ani, 500, january(11), january(17)).int_at("id")
    expect listed_payouts(ani, "from=2027-01-07") == week
    expect listed_payouts(ani, "from=2027-01-09&to=2027-01-12") == week + [next]

    for id in week {
      expect enter_payout(ani, 500, january(5), january(6)).status() == 409
      expect ani.delete("/payouts/{id}").status() == 204
    }

    expect enter_payout(ani, 500, january(5), january(6)).status() == 201
  })
}

test "of two overlapping periods that are entered at once, just one is kept" {
  with_rider(ani => {
    statuses = tasks.map(
      [4, 10, 4, 10],
      day => enter_payout(ani, 500, january(day), january(day + 6)).status(),
    )
    expect statuses == [201, 409, 201, 409] or statuses == [409, 201, 409, 201]
  })
}

test "a period's payout counts toward the quota of its first day alone" {
  with_rider(ani => {
    expect is_saved("""
      insert into payout (rider_id, day, last_day, amount)
      select 2, '2027-01-04', '2027-01-10', 1 from generate_series(1, 499)
      """)
    expect enter_payout(ani, 500, january(5), january(5)).status() == 201
    expect enter_payout(ani, 500, monday, january(10)).status() == 201
    for last_day in [4, 9, 10] {
      expect enter_payout(ani, 500, monday, january(last_day)).text_at("code") == "day_full"
    }

    expect enter_payout(ani, 500, january(5), january(5)).status() == 201
  })
}

// The migrations of an older database, up to the first one whose SQL has `words`. The server runs
// that one and the rest when it starts.
fn steps_before(words: Str) -> List<db.Step> {
  steps = database.Migrations.steps
  first = steps.find_where(step => step.statement().with_placeholders().contains(words))
    else panic("no migration has those words")
  copy steps[..first]
}

test "a payout that was saved before there were periods is for its one day" {
  rows: List<Sql> = ["insert into payout (rider_id, day, amount) values (1, '2027-01-04', 700)"]
  test_db.run(main, steps_before("add column fares"), inserts: rows, () => {
    reply = admin().get(monday_statement)
    expect reply.int_at("overpaid") == 700 and reply.json_at("pay_periods") == "[]"
    expect admin().get("/payouts?from=2027-01-04").json_at("items")
      == `[{"id":1,"day":"2027-01-04","amount":700,"fares":false}]`
  })
}

// ## Limits and access

test "the first and the last day that are allowed have statements" {
  with_rider(ani => {
    for date in ["2000-01-01", "2099-12-31"] {
      expect ani.get("/statement?from={date}").int_at("expected") == 0
    }
  })
}

test "two orders at once can't take a day past its quota" {
  with_rider(ani => {
    expect is_saved("""
      insert into delivery_order (rider_id, reference, district, accepted_at, ended_at, outcome, fare)
      select 2, n::text, 'tebet', '2027-01-04T08:00+07', '2027-01-04T08:10+07', 'delivered', 1
      from generate_series(1, 499) n
      """)

    statuses = tasks.map_index(2, i => enter_order(ani, "A{i}", at(23, 59), at(23, 59)).status())
    expect statuses.sorted() == [201, 409]
    expect enter_order(ani, "B", at(0, day: 5), at(0, 10, day: 5)).status() == 201
  })
}

test "periods and payouts have a quota too, for each rider" {
  with_rider(ani => {
    expect is_saved("""
      insert into online_period (rider_id, district, starts_at, ends_at)
      select 2, 'tebet', '2027-01-04T00:00+07', '2027-01-04T00:10+07' from generate_series(1, 499)
      """)
    expect is_saved("""
      insert into payout (rider_id, day, amount)
      select 2, '2027-01-04', 1 from generate_series(1, 499)
      """)

    for (rider, status) in [(ani, 201), (ani, 409), (add_account("budi"), 201)] {
      expect go_online(rider, at(23, 59), at(0, 10, day: 5)).status() == status
      expect enter_payout(rider, 500).status() == status
    }
  })
}

fn is_saved(write: sql.Statement) -> Bool {
  with db.Pool = db.new_pool(), db.Db = test_db.of_scene() {
    db.transaction(tx => tx.execute(write)) catch _ { return false }
  }

  true
}

// The proofs of a rider's minutes rely on the limit of a day. Each pair differs only in its fault.
test "the database refuses work of over a day, and a payout for another rider's order" {
  with_rider(ani => {
    id = enter_order(ani, "A", at(11), at(11, 20)).int_at("id")
    for (length, rider_id, is_valid) in [(24h + 1m, 1, false), (24h, 2, true)] {
      expect is_valid == is_saved("""
        insert into delivery_order (rider_id, reference, district, accepted_at, ended_at, outcome, fare)
        values (2, 'B', 'tebet', now(), now() + {length}, 'delivered', 1)
        """)
      expect is_valid == is_saved("""
        insert into online_period (rider_id, district, starts_at, ends_at)
        values (2, 'tebet', now(), now() + {length})
        """)
      expect is_valid == is_saved("""
        insert into payout (rider_id, day, amount, order_id) values ({rider_id}, '2027-01-04', 1, {id})
        """)
    }
  })
}

// An account has one column for a token, and the first admin's is a setting.
test "the database lets no account have a second token" {
  with_rider(_ => {
    for id in [1, 2] {
      expect is_saved("update account set token_hash = 'hash' where id = {id}") == (id == 2)
    }
  })
}

test "an order that was saved with a no-break space can still be read" {
  with_rider(ani => {
    _ = enter_order(ani, "A", at(11), at(11, 20))
    expect is_saved("update delivery_order set reference = reference || chr(160) where id = 1")
    expect ani.get(monday_statement).int_at("expected") == 10_000
  })
}

test "names that were saved in two cases give the same total, and can be removed" {
  rows: List<Sql> = [
    """
      insert into district values ('tebet');
      insert into offer (name, districts, exclusive_group, starts_at, ends_at, terms)
      select name, '\{}', name, '2027-01-04T11:00+07', '2027-01-04T13:00+07',
        '\{"per_order":[\{"from":"2027-01-04T11:00:00+07:00","amount":3000}]}'
      from unnest(array['Peak', 'peak']) name;
      insert into delivery_order (rider_id, reference, district, accepted_at, ended_at, outcome, fare)
      select 1, reference, 'tebet', '2027-01-04T11:00+07', '2027-01-04T11:20+07', 'delivered', 10000
      from unnest(array['A1', 'a1']) reference
      """,
  ]

  test_db.run(main, steps_before("offer_by_lower_group"), inserts: rows, () => {
    expect admin().get(monday_statement).int_at("expected") == 32_000
    expect admin().delete("/orders/2").status() == 204
      and admin().delete("/offers/2").status() == 204
    expect admin().get(monday_statement).int_at("expected") == 13_000
  })
}

fn with_lunch_offer(scene: fn()) {
  with_rider(_ => {
    _ = enter_offer(lunch())
    scene()
  })
}

fn set_up_rider(name: Str) -> Customer {
  rider = add_account(name)
  offer = rider.get("/offers?from=2027-01-04").int_at("items.0.id")
  order = enter_order(rider, "{name} first", at(11), at(11, 20)).int_at("id")
  _ = enter_order(rider, "{name} second", at(11, 30), at(11, 50))
  for (from, to) in [(at(10), at(11)), (at(11), at(12))] { _ = go_online(rider, from, to) }
  _ = enter_payout(rider, 9000, order_id: order)
  _ = enter_payout(rider, 3000, offer_id: offer)
  _ = enter_payout(rider, 500, monday, january(10), fares: true)
  for path in ["/orders", "/online-periods", "/payouts"] {
    list = "{path}?from=2027-01-04"
    _ = rider.get("{list}&after={rider.get("{list}&limit=1").text_at("next")}")
  }

  _ = rider.get("{monday_statement}&to=2027-01-05")
  Customer { people: [rider] }
}

// This finds each route by itself, including any that's added later.
test "each route keeps riders apart" {
  set_time_limit(5m)
  access_test.run(with_lunch_offer, set_up_rider, [
    :shared("/districts"),
    :shared("/offers/*"),
    :shared_input("POST /payouts", "offer_id"),
    :untested("/accounts/*"),  // Only an admin can call these, as the first test checks.
  ])
}

// `day` and `paid_until` are of January, and make a pay period.
fn enter_shift(
  rider: TestClient,
  day: Int,
  paid_until: Int,
  reference: Str,
  district: Str,
) -> Reply {
  (from, to) = (at(11, day: day), at(11, 20, day: day))
  expect go_online(rider, from, to, district).status() == 201
  expect enter_payout(rider, 1000 * day, january(day), offer_id: 1).status() == 201
  expect enter_payout(rider, 500, january(day), january(paid_until)).status() == 201
  enter_order(rider, reference, from, to, district)
}

// Dewi enters as many records in each world, since all riders' ids come from one counter. Budi's
// shift clashes with her first in every way that it could.
test "neither another rider nor an admin can tell what a rider has entered" {
  set_time_limit(10m)
  two_worlds.run(with_lunch_offer, worlds => {
    (dewi, budi) = (add_account("dewi"), add_account("budi"))
    _ = worlds.secretly_either(
      owner: dewi,
      outsiders: [budi, admin()],
      () => enter_shift(dewi, 4, 10, "A", "menteng"),
      () => enter_shift(dewi, 20, 26, "B", "tebet"),
    )

    _ = enter_shift(budi, 4, 6, "A", "tebet")
    _ = enter_payout(budi, 500, order_id: 1)
    change = offers.Terms.per_order([PerOrder { from: at(11, 10), amount: 5000 }])
    expect [budi, admin()].map(caller => post_terms(caller, 1, change).status()) == [403, 204]

    lists = ["/orders", "/online-periods", "/payouts", "/offers", "/statement"]
    worlds.also_get(lists.map(path => "{path}?from=2027-01-04"))
  })
}
