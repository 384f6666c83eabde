// What riders and volunteers enter.
import json { Json }
import sql { Row }
import time { Date }
import unicode
import ./times { Minute, Span }

// It has one spelling, since offers and orders are matched by it.
pub type District = Text
  where 1 <= it.size <= 60 and it.bytes.all(byte => byte is 'a'..='z' | '0'..='9' | '-'),
    "must be 1 to 60 lower-case letters, digits and hyphens, such as tanah-abang"

// An offer for the whole city lists no districts.
pub fn is_among(district: District, districts: [District]) -> Bool {
  districts.is_empty() or districts.has(district)
}

pub type Rupiah = Int where 0 <= it <= 1_000_000_000

// A name that people give to something, such as an offer.
pub type Label = Text
  where 1 <= it.char_count() <= 100 and it == it.trim(),
    "must be 1 to 100 characters, with no space at either end"

// What a request may give. A saved Label may already end in a space that isn't ASCII, and still has
// to be read.
pub type NewLabel = Label where it == unicode.trim(it), "must have no space at either end"

pub type Outcome = delivered | cancelled_by_rider | cancelled_by_customer
pub Outcome is Json, Row

pub data Order is Json, Row {
  id: Int,
  reference: Label,  // The platform's own number for it.
  district: District,
  accepted_at: Minute,
  ended_at: Minute,
  outcome: Outcome,
  fare: Rupiah,  // Before any bonus. For a cancelled order, the fee that's due, if any.
}

pub fn Order.span(self) -> Span { Span { start: @accepted_at, end: @ended_at } }

pub data OnlinePeriod is Json, Row {
  id: Int,
  district: District,
  starts_at: Minute,
  ends_at: Minute,
}

pub fn OnlinePeriod.span(self) -> Span { Span { start: @starts_at, end: @ends_at } }

// If the rider knows what it was for, it names an order, for its fare, or an offer, for its bonus.
// Or it says that it's for `fares`, without saying which.
pub data Payout is Json, Row {
  id: Int,
  day: Date,
  last_day: Date? = none,
  amount: Rupiah,
  order_id: Int? = none,
  offer_id: Int? = none,
  fares: Bool = false,
}

// Several days that are paid together. It has both `day` and `last_day`.
pub data PayPeriod is Row { day: Date, last_day: Date }

// It's none for a one-day payout.
pub fn Payout.period(self) -> PayPeriod? {
  claim (result is not none) == (@last_day is some(last) and last.day_number() > @day.day_number())
  claim if result is some(period) { period.day == @day and period.last_day == @last_day }

  last_day = try @last_day
  if @day.is_before(last_day) { PayPeriod { day: @day, last_day } } else { none }
}

pub fn PayPeriod.has(self, date: Date) -> Bool {
  claim result == (@day.day_number() <= date.day_number() <= @last_day.day_number())

  not date.is_before(@day) and not @last_day.is_before(date)
}

pub fn PayPeriod.dates(self) -> List<Date> { @day.through(@last_day) }

pub fn PayPeriod.span(self) -> Span { Span.of_day(@day).widened_to(Span.of_day(@last_day)) }
