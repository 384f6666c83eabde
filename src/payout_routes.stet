// A rider enters what they were paid, under the day of the work that it was for.
import error
import json { Json }
import sql
import time { Date }
import server/db { Page, Tx }
import server/http { Created }
import server/row
import server/verbs { Verbs }
import ./access { Rider }
import ./api { Added, Dates, Paging }
import ./pay/offers { Amount }
import ./pay/records { Order, Payout }
import ./pay/times { Span }

pub fn add_routes(edit router: http.Router<Text>) {
  router.read("GET /payouts", list_payouts)
  router.change("POST /payouts", add_payout)
  router.change("DELETE /payouts/:id", remove_payout)
}

fn during(rider: Rider, span: Span) -> sql.Rows<access.Payouts> {
  access.payouts(rider).where("day >= {span.start.date()} and day < {span.end.date()}").read_only()
}

pub fn load(edit tx: Tx, rider: Rider, span: Span) -> List<Payout> {
  tx.all<Payout>("select * from {during(rider, span)} order by id")
}

fn list_payouts(rider: Rider, dates: Dates, paging: Paging) -> Page<Payout> {
  db.page<Payout>(during(rider, dates.span()), "day, id", paging.page())
}

data NewPayout is Json {
  day: Date,
  amount: Amount,
  order_id: Int? = none,
  offer_id: Int? = none,
  fares: Bool = false,
}

fn add_payout(rider: Rider, edit tx: Tx, new: NewPayout) -> Created<Added> {
  day = Dates { from: new.day }.span()
  error.check(
    new.order_id is none or new.offer_id is none,
    "A payout is for an order's fare or for an offer's bonus, and not both.",
  )
  error.check(
    not new.fares or (new.order_id is none and new.offer_id is none),
    "A payout for `fares` names no order or offer.",
  )

  if new.order_id is some(id) {
    order = error.found(tx.find<Order>(access.orders(rider), id))
    error.check(day.has(order.accepted_at), "That order was accepted on another day.")
  }

  if new.offer_id is some(id) {
    _ = error.found(tx.one<Int>("select id from {access.offers()} where id = {id}"))
  }

  api.check_daily_quota(row.required(tx.one<Int>("select count(*) from {during(rider, day)}")))
  Created(row.required(tx.execute_one<Added>("""
    insert into {access.payouts(rider)} (day, amount, order_id, offer_id, fares)
    values ({new.day}, {new.amount}, {new.order_id}, {new.offer_id}, {new.fares}) returning id
    """)))
}

fn remove_payout(rider: Rider, edit tx: Tx, id: Int) {
  tx.must_change("delete from {access.payouts(rider)} where id = {id}")
}
