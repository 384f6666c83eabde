// What an offer's terms come to, for one rider.
import json { Json }
import ./offers { Amount, Offer }
import ./records { Order }
import ./times { Minute, Span }
import ./work { Work }

// A bonus whose conditions the rider met.
pub data Award {
  offer: read Offer,
  amount: Amount,
  stretch: Stretch,
  earned_at: Minute,  // This decides which day it belongs to.
  explanation: Text,
}

// The work that a bonus is for: the time from `from` to `to`, and the orders that were accepted in
// it, which are `orders[first..end]` of the rider's Work.
pub data Stretch { from: Minute, to: Minute, first: Int, end: Int }

pub fn Stretch.of_order(order: Order, position: Int) -> Stretch {
  Stretch { from: order.accepted_at, to: order.accepted_at, first: position, end: position + 1 }
}

// Its place on a line that has a place for each minute and for each order.
pub fn Stretch.line_start(self) -> Int { Int(@from) + @first }

pub fn Stretch.line_end(self) -> Int { Int(@to) + @end }

// It's the hour from `from`, with just the orders that were accepted in it.
pub spec fn Stretch.is_hour_of(self, work: Work) -> Bool {
  Int(@to) == Int(@from) + 60
    and 0 <= @first <= @end <= work.orders.size
    and every i in 0..work.orders.size {
      (i < @first) == (work.orders[i].accepted_at < @from)
        and (i < @end) == (work.orders[i].accepted_at < @to)
    }
}

pub proof fn later_hours_have_later_orders(a: Stretch, b: Stretch, work: Work) {
  require a.is_hour_of(work), b.is_hour_of(work), a.to <= b.from
  claim a.end <= b.first
}

// It runs from the acceptance of its first order to that of its last.
pub spec fn Stretch.is_run_of(self, work: Work) -> Bool {
  0 <= @first < @end <= work.orders.size
    and @from == work.orders[@first].accepted_at
    and @to == work.orders[@end - 1].accepted_at
}

// Each one's work is over before the next one's begins, so no two have an order or an hour in
// common.
pub spec fn are_in_turn(found: [Award]) -> Bool {
  every j in 0..found.size {
    every i in 0..j {
      found[i].stretch.end <= found[j].stretch.first
        and found[i].stretch.to <= found[j].stretch.from
    }
  }
}

// A bonus is narrowly missed if it's by no more than so many minutes, or by one order.
pub const narrow_minutes = 10

pub fn with_narrow_margin(span: Span) -> Span {
  Span { start: span.start - narrow_minutes, end: span.end + narrow_minutes }
}

pub type Reason = too_early | too_late | hour_fell_short | one_delivery_short | streak_broken
pub Reason is Json

// A bonus that the rider narrowly missed.
pub data Miss {
  offer: read Offer,
  amount: Int,  // Several bonuses together may come to more than an Amount can.
  stretch: Stretch,
  missed_at: Minute,  // This decides which day it belongs to.
  reason: Reason,
  explanation: Text,
}

pub fn rupiah(amount: Int) -> Text { "Rp {amount.with_commas()}" }
