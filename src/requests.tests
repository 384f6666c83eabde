// Short ways to send the server its records.
import json
import time { Date }
import server/scenarios { Reply, TestClient }
import ./main { admin }
import ./pay/offers { Offer }
import ./pay/samples { each_order, monday }
import ./pay/times { Minute }

pub const monday_statement: Str = "/statement?from=2027-01-04"

// The server gives an offer its own id, so a sample's id only makes its name.
pub fn draft_of(offer: Offer) -> Text {
  var body = json.object()
    .put("name", offer.name)
    .put("districts", offer.districts)
    .put("ends_at", offer.ends_at)
    .put("terms", offer.terms)
  if offer.exclusive_group is some(group) { body = body.put("exclusive_group", group) }
  body.finish()
}

pub fn post_offer(made: Offer) -> Reply { admin().post("/offers", draft_of(made)) }

pub fn put_offer(id: Int, made: Offer) -> Reply { admin().put("/offers/{id}", draft_of(made)) }

// The offer has to be accepted. Returns its id.
pub fn enter_offer(made: Offer) -> Int { post_offer(made).int_at("id") }

pub fn post_terms(caller: TestClient, id: Int, terms: offers.Terms) -> Reply {
  caller.post("/offers/{id}/terms", json.object().put("terms", terms).finish())
}

// It pays 3,000 an order in Tebet, from 11:00 to 13:00.
pub fn lunch() -> Offer { each_order(1, 3000, name: "Lunch") }

pub fn enter_order(
  rider: TestClient,
  reference: Str,
  from: Minute,
  to: Minute,
  district: Str = "tebet",
  fare: Int = 10_000,
  outcome: Str? = none,
) -> Reply {
  var body = json.object()
    .put("reference", reference)
    .put("district", district)
    .put("accepted_at", from)
    .put("ended_at", to)
    .put("fare", fare)
  if outcome is some(name) { body = body.put("outcome", name) }
  rider.post("/orders", body.finish())
}

pub fn go_online(rider: TestClient, from: Minute, to: Minute, district: Str = "tebet") -> Reply {
  body = json.object().put("district", district).put("starts_at", from).put("ends_at", to)
  rider.post("/online-periods", body.finish())
}

pub fn enter_payout(
  rider: TestClient,
  amount: Int,
  day: Date = monday,
  last_day: Date? = none,
  order_id: Int? = none,
  offer_id: Int? = none,
  fares: Bool? = none,
) -> Reply {
  var body = json.object().put("day", day).put("amount", amount)
  if last_day is some(date) { body = body.put("last_day", date) }
  if order_id is some(id) { body = body.put("order_id", id) }
  if offer_id is some(id) { body = body.put("offer_id", id) }
  if fares is some(is_for_fares) { body = body.put("fares", is_for_fares) }
  rider.post("/payouts", body.finish())
}
