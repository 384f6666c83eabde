// What an offer's terms come to, for one rider.
import json { Json }
import ./offers { Amount, Offer }
import ./records { Order }
import ./times { Minute, Span }

// A bonus whose conditions the rider met.
pub data Award {
  offer: read Offer,
  amount: Amount,
  stretch: Stretch,
  earned_at: Minute,  // This decides which day it belongs to.
  explanation: Text,
}

// The work that a bonus is for: the time from `from` to `to`, and the orders that were accepted in
// it, which are `orders[first..end]` of the rider's Work.
pub data Stretch { from: Minute, to: Minute, first: Int, end: Int }

pub fn Stretch.of_order(order: Order, position: Int) -> Stretch {
  Stretch { from: order.accepted_at, to: order.accepted_at, first: position, end: position + 1 }
}

// A bonus is narrowly missed if it's by no more than so many minutes, or by one order.
pub const narrow_minutes = 10

pub fn with_narrow_margin(span: Span) -> Span {
  Span { start: span.start - narrow_minutes, end: span.end + narrow_minutes }
}

pub type Reason = too_early | too_late | hour_fell_short | one_delivery_short | streak_broken
pub Reason is Json

// A bonus that the rider narrowly missed. A guarantee's or a streak's amount takes no account of
// exclusive offers.
pub data Miss {
  offer: read Offer,
  amount: Int,  // Several per-order offers together may come to more than an Amount can.
  stretch: Stretch,
  missed_at: Minute,  // This decides which day it belongs to.
  reason: Reason,
  explanation: Text,
}

pub fn rupiah(amount: Int) -> Text { "Rp {amount.with_commas()}" }
