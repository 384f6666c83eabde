import ./main { admin, sign_up, with_rider }
import ./requests { draft_of, enter_offer, lunch, post_terms }
import ./pay/offers { PerOrder }
import ./pay/samples { at, each_order, needs }

with main

test "volunteers record, correct and remove offers, and riders only read them" {
  with_rider(ani => {
    vera = sign_up("vera", "volunteer")
    path = "/offers/{vera.post("/offers", draft_of(lunch())).int_at("id")}"
    corrected = draft_of(each_order(1, 3500, name: "Lunch"))
    expect ani.post("/offers", corrected).status() == 403
    expect ani.put(path, corrected).status() == 403 and ani.delete(path).status() == 403

    expect vera.put(path, corrected).status() == 204
    expect ani.get(path).int_at("terms.per_order.0.amount") == 3500
    expect ani.get(path).text_at("starts_at") == "2027-01-04T11:00:00+07:00"
    expect ani.get("/offers?from=2027-01-04&district=tebet").int_at("items.size") == 1
    expect ani.get("/offers?from=2027-01-04&district=menteng").int_at("items.size") == 0
    expect ani.get("/offers?from=2027-01-05").int_at("items.size") == 0

    expect vera.delete(path).status() == 204 and ani.get(path).status() == 404
  })
}

test "a change of terms comes after the earlier ones, and keeps them" {
  with_rider(ani => {
    id = enter_offer(lunch())
    change = offers.Terms.per_order([PerOrder { from: at(12), amount: 5000 }])
    expect post_terms(ani, id, change).status() == 403
    expect post_terms(admin(), id, change).status() == 204
    expect post_terms(admin(), id, change).status() == 400
    expect post_terms(admin(), id, :streak([needs(3, at(12, 30))])).status() == 400

    expect ani.get("/offers/{id}").int_at("terms.per_order.0.amount") == 3000
    expect ani.get("/offers/{id}").int_at("terms.per_order.1.amount") == 5000
  })
}

// The other tests send what the program's own types write, so they wouldn't notice a renamed field.
test "each kind of terms is read as README.md writes it, with or without its optional fields" {
  with_rider(ani => {
    for (kind, sent, defaults) in [
      ("per_order", "", ""),
      ("guarantee", `,"min_online_minutes":30`, `,"min_working_minutes":0,"min_deliveries":0`),
      ("guarantee", `,"min_online_minutes":30,"min_working_minutes":20,"min_deliveries":2`, ""),
      ("streak", `,"deliveries":3`, ""),
      ("streak", `,"deliveries":3,"max_gap_minutes":15`, ""),
    ] {
      start = "\{\"{kind}\":" + `[{"from":"2027-01-04T11:00:00+07:00","amount":3000` + sent
      body =
        `{"name":"A","districts":[],"ends_at":"2027-01-04T13:00:00+07:00","terms":` + start + "}]}}"
      path = "/offers/{admin().post("/offers", body).int_at("id")}"
      expect ani.get(path).json_at("terms") == start + defaults + "}]}"
      expect admin().delete(path).status() == 204
    }
  })
}
