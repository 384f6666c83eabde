import tasks
import ./main { admin, sign_up, with_rider }
import ./requests { enter_order, go_online }
import ./pay/samples { at }

with main

test "an order is listed under the day it was accepted, for its rider alone" {
  with_rider(ani => {
    id = enter_order(ani, "A", at(23, 50), at(0, 20, day: 5)).int_at("id")
    expect ani.get("/orders?from=2027-01-04").text_at("items.0.outcome") == "delivered"
    expect ani.get("/orders?from=2027-01-05").int_at("items.size") == 0
    expect admin().get("/orders?from=2027-01-04").int_at("items.size") == 0
    expect admin().delete("/orders/{id}").status() == 404
    expect ani.delete("/orders/{id}").status() == 204
    expect ani.get("/orders?from=2027-01-04").int_at("items.size") == 0
  })
}

test "an online period is listed under each day in which it has a minute" {
  with_rider(ani => {
    ids = [at(24), at(24, 1)].map(end => go_online(ani, at(23), end).int_at("id"))
    expect ani.get("/online-periods?from=2027-01-04").int_at("items.size") == 2

    tuesdays = ani.get("/online-periods?from=2027-01-05")
    expect tuesdays.int_at("items.size") == 1 and tuesdays.int_at("items.0.id") == ids[1]
  })
}

test "an order that's entered twice at once is kept once" {
  with_rider(ani => {
    statuses = tasks.map_index(2, _ => enter_order(ani, "A", at(11), at(11, 20)).status())
    expect statuses.sorted() == [201, 409]
    expect enter_order(sign_up("budi"), "A", at(11), at(11, 20)).status() == 201
  })
}

test "impossible times and unknown districts are refused" {
  with_rider(ani => {
    for (from, to, district) in [
      (at(11), at(10, 59), "tebet"),
      (at(11), at(11, 1, day: 5), "tebet"),
      (at(11), at(11, 20), "tebbet"),
    ] {
      expect enter_order(ani, "A", from, to, district).status() == 400
      expect go_online(ani, from, to, district).status() == 400
    }

    expect go_online(ani, at(11), at(11)).status() == 400
    expect ani.get("/orders?from=2027-01-05&to=2027-01-04").status() == 400
    expect ani.get("/orders?from=0000-01-01&to=9999-12-31").status() == 400
  })
}

test "a rider isn't online in two districts at once" {
  with_rider(ani => {
    names = ["tebet", "menteng"]
    statuses = tasks.map_index(2, i => go_online(ani, at(11), at(12), names[i]).status())
    expect statuses.sorted() == [201, 409]

    kept = ani.get("/online-periods?from=2027-01-04")
    expect go_online(ani, at(11, 30), at(12), kept.text_at("items.0.district")).status() == 201
    expect ani.delete("/online-periods/{kept.int_at("items.0.id")}").status() == 204
    expect go_online(ani, at(11), at(11, 30), "tebet").status() == 201
    expect go_online(ani, at(12), at(13), "menteng").status() == 201
  })
}
