// A rider enters their orders and online periods. To correct one, they remove it and enter it
// again.
import error
import json { Json }
import sql
import server/db { Page, Tx }
import server/http { Created }
import server/row
import server/verbs { Verbs }
import ./access { Rider }
import ./api { Added, Dates, Only, Paging }
import ./districts
import ./pay/records { District, NewLabel, OnlinePeriod, Order, Outcome, Rupiah }
import ./pay/times { Minute, Span }
import ./pay/work { Work }

pub fn add_routes(edit router: http.Router<Text>) {
  router.read("GET /orders", list_orders)
  router.change("POST /orders", add_order)
  router.change("DELETE /orders/:id", remove_order)
  router.read("GET /online-periods", list_online_periods)
  router.change("POST /online-periods", add_online_period)
  router.change("DELETE /online-periods/:id", remove_online_period)
}

// Loads at least every order and online period that has a minute in `span`.
pub fn load(edit tx: Tx, rider: Rider, span: Span) -> Work {
  orders = tx.all<Order>("select * from {accepted_in(rider, work.with_day_before(span))}")
  Work(orders, tx.all<OnlinePeriod>("select * from {online_during(rider, span)}"))
}

fn list_orders(rider: Rider, _: Only<Dates, Paging>, dates: Dates, paging: Paging) -> Page<Order> {
  db.page<Order>(accepted_in(rider, dates.span()), "accepted_at, id", paging.page())
}

fn accepted_in(rider: Rider, span: Span) -> sql.Rows<access.Orders> {
  access.orders(rider).where("accepted_at >= {span.start} and accepted_at < {span.end}").read_only()
}

data NewOrder is Json {
  reference: NewLabel,
  district: District,
  accepted_at: Minute,
  ended_at: Minute,
  outcome: Outcome = :delivered,
  fare: Rupiah,
}

fn add_order(rider: Rider, edit tx: Tx, new: NewOrder) -> Created<Added> {
  error.check(
    0 <= new.ended_at - new.accepted_at <= times.day,
    "An order must end within 24 hours after it's accepted.",
  )
  districts.check_listed(edit tx, [new.district])

  orders = access.orders(rider)
  same_day = accepted_in(rider, Span.of_day(new.accepted_at.date()))
  api.check_daily_quota(row.required(tx.one<Int>("select count(*) from {same_day}")))

  twin =
    tx.one<Int>("select id from {orders} where lower(reference) = lower({new.reference}) limit 1")
  if twin is not none {
    fail error.conflict("You've already entered that order.", code: "already_entered")
  }

  // Another request may be entering the same order. Without `on conflict`, that would be a database
  // error. With it, this serializable transaction is run again, and then finds its twin above.
  Created(row.required(tx.execute_one<Added>("""
    insert into {orders} (reference, district, accepted_at, ended_at, outcome, fare)
    values ({new.reference}, {new.district}, {new.accepted_at}, {new.ended_at}, {new.outcome},
      {new.fare})
    on conflict (rider_id, reference) do nothing returning id
    """)))
}

// What was paid for it still counts toward its day.
fn remove_order(rider: Rider, edit tx: Tx, id: Int) {
  tx.execute("update {access.payouts(rider)} set order_id = null where order_id = {id}")
  tx.must_change("delete from {access.orders(rider)} where id = {id}")
}

fn list_online_periods(
  rider: Rider,
  _: Only<Dates, Paging>,
  dates: Dates,
  paging: Paging,
) -> Page<OnlinePeriod> {
  db.page<OnlinePeriod>(online_during(rider, dates.span()), "starts_at, id", paging.page())
}

fn online_during(rider: Rider, span: Span) -> sql.Rows<access.OnlinePeriods> {
  // The first test follows from the second, and lets the index skip old periods.
  earliest = span.start - times.day
  access.online_periods(rider)
    .where("starts_at > {earliest} and ends_at > {span.start} and starts_at < {span.end}")
    .read_only()
}

data NewOnlinePeriod is Json { district: District, starts_at: Minute, ends_at: Minute }

fn add_online_period(rider: Rider, edit tx: Tx, new: NewOnlinePeriod) -> Created<Added> {
  span = Span { start: new.starts_at, end: new.ends_at }
  error.check(1 <= span.size() <= times.day, "An online period must last 1 minute to 24 hours.")
  districts.check_listed(edit tx, [new.district])

  elsewhere = tx.one<Int>(
    "select id from {online_during(rider, span)} where district <> {new.district} limit 1"
  )
  if elsewhere is some(id) {
    fail error.conflict("Period {id} has you in another district then.", code: "two_districts")
  }

  periods = access.online_periods(rider)
  day = Span.of_day(new.starts_at.date())
  api.check_daily_quota(
    row.required(
      tx.one<Int>(
        "select count(*) from {periods} where starts_at >= {day.start} and starts_at < {day.end}"
      )
    )
  )

  Created(row.required(tx.execute_one<Added>("""
    insert into {periods} (district, starts_at, ends_at)
    values ({new.district}, {new.starts_at}, {new.ends_at}) returning id
    """)))
}

fn remove_online_period(rider: Rider, edit tx: Tx, id: Int) {
  tx.must_change("delete from {access.online_periods(rider)} where id = {id}")
}
