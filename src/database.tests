import sql
import ./main { admin, is_saved, with_rider, with_saved_rows }
import ./requests { enter_order, monday_statement }
import ./pay/samples { at }

with main

// The proofs of a rider's minutes rely on the limit of a day. Each pair differs only in its fault.
test "the database refuses work of over a day, and a payout for another rider's order" {
  with_rider(ani => {
    id = enter_order(ani, "A", at(11), at(11, 20)).int_at("id")
    for (length, rider_id, is_valid) in [(24h + 1m, 1, false), (24h, 2, true)] {
      expect is_valid == is_saved("""
        insert into delivery_order (rider_id, reference, district, accepted_at, ended_at, outcome, fare)
        values (2, 'B', 'tebet', now(), now() + {length}, 'delivered', 1)
        """)
      expect is_valid == is_saved("""
        insert into online_period (rider_id, district, starts_at, ends_at)
        values (2, 'tebet', now(), now() + {length})
        """)
      expect is_valid == is_saved("""
        insert into payout (rider_id, day, amount, order_id) values ({rider_id}, '2027-01-04', 1, {id})
        """)
    }
  })
}

test "a payout that was saved before there were periods is for its one day" {
  rows: List<Sql> = ["insert into payout (rider_id, day, amount) values (1, '2027-01-04', 700)"]
  with_saved_rows(rows, before: "add column fares", () => {
    reply = admin().get(monday_statement)
    expect reply.int_at("overpaid") == 700 and reply.json_at("pay_periods") == "[]"
    expect admin().get("/payouts?from=2027-01-04").json_at("items")
      == `[{"id":1,"day":"2027-01-04","amount":700,"fares":false}]`
  })
}
