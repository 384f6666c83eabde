// A rider enters what they were paid, under the day or the pay period of the work that it was for.
import error
import json { Json }
import sql
import time { Date }
import server/db { Page, Tx }
import server/http { Created }
import server/row
import server/verbs { Verbs }
import ./access { Rider }
import ./api { Added, Dates, Only, Paging }
import ./pay/offers { Amount }
import ./pay/records { Order, PayPeriod, Payout }
import ./pay/times { Span }

pub fn add_routes(edit router: http.Router<Text>) {
  router.read("GET /payouts", list_payouts)
  router.change("POST /payouts", add_payout)
  router.change("DELETE /payouts/:id", remove_payout)
}

const max_pay_period_days = 16

// The payouts that cover any day of `span`.
fn during(rider: Rider, span: Span) -> sql.Rows<access.Payouts> {
  // The first test follows from the second, and lets the index skip old payouts.
  earliest = (span.start - max_pay_period_days * times.day).date()
  (start, end) = (span.start.date(), span.end.date())
  access.payouts(rider)
    .where("day > {earliest} and coalesce(last_day, day) >= {start} and day < {end}")
    .read_only()
}

// What a day is paid depends on the other days of its pay period. So this widens `span` to hold the
// whole of each period that it touches. That reaches no further period, since they share no day.
pub fn reach(edit tx: Tx, rider: Rider, span: Span) -> Span {
  var whole = span
  for period in pay_periods_during(edit tx, rider, span) { whole = whole.widened_to(period.span()) }

  whole
}

fn pay_periods_during(edit tx: Tx, rider: Rider, span: Span) -> List<PayPeriod> {
  tx.all<PayPeriod>(
    "select distinct day, last_day from {during(rider, span)} where last_day > day order by day"
  )
}

pub fn load(edit tx: Tx, rider: Rider, span: Span) -> List<Payout> {
  tx.all<Payout>("select * from {during(rider, span)} order by id")
}

fn list_payouts(
  rider: Rider,
  _: Only<Dates, Paging>,
  dates: Dates,
  paging: Paging,
) -> Page<Payout> {
  db.page<Payout>(during(rider, dates.span()), "day, id", paging.page())
}

data NewPayout is Json {
  day: Date,
  last_day: Date? = none,
  amount: Amount,
  order_id: Int? = none,
  offer_id: Int? = none,
  fares: Bool = false,
}

fn add_payout(rider: Rider, edit tx: Tx, new: NewPayout) -> Created<Added> {
  api.check_years(new.day, new.day)
  period = check_pay_period(new)
  error.check(
    new.order_id is none or new.offer_id is none,
    "A payout is for an order's fare or for an offer's bonus, and not both.",
  )
  error.check(
    not new.fares or (new.order_id is none and new.offer_id is none),
    "A payout for `fares` names no order or offer.",
  )

  if new.order_id is some(id) {
    order = error.found(tx.find<Order>(access.orders(rider), id))
    error.check(
      Span.of_day(new.day).has(order.accepted_at),
      "That order was accepted on another day.",
    )
  }

  if new.offer_id is some(id) {
    _ = error.found(tx.one<Int>("select id from {access.offers()} where id = {id}"))
  }

  payouts = access.payouts(rider)
  api.check_daily_quota(
    row.required(tx.one<Int>("select count(*) from {payouts} where day = {new.day}"))
  )
  if period is some(wanted) { check_no_overlap(edit tx, rider, wanted) }

  Created(row.required(tx.execute_one<Added>("""
    insert into {payouts} (day, last_day, amount, order_id, offer_id, fares)
    values ({new.day}, {new.last_day}, {new.amount}, {new.order_id}, {new.offer_id}, {new.fares})
    returning id
    """)))
}

// Returns the payout's pay period, or none if it's for one day.
fn check_pay_period(new: NewPayout) -> PayPeriod? {
  last_day = try new.last_day
  if last_day == new.day { return none }

  days = Int(last_day.day_number()) - new.day.day_number() + 1
  error.check(days > 0, "`last_day` can't be before `day`.")
  error.check(days <= max_pay_period_days, "A payout covers at most {max_pay_period_days} days.")
  api.check_years(new.day, last_day)
  error.check(new.order_id is none, "A pay period's payout names no order.")
  PayPeriod { day: new.day, last_day }
}

fn check_no_overlap(edit tx: Tx, rider: Rider, period: PayPeriod) {
  for saved in pay_periods_during(edit tx, rider, period.span()) {
    if saved == period { continue }
    fail api.quoting(
      error.conflict("It shares a day with another pay period.", code: "pay_periods_overlap"),
      `That shares a day with your pay period {quoted}.`,
      ["{saved.day} to {saved.last_day}"],
    )
  }
}

fn remove_payout(rider: Rider, edit tx: Tx, id: Int) {
  tx.must_change("delete from {access.payouts(rider)} where id = {id}")
}
