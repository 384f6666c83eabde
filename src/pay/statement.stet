// What a rider should have been paid, day by day. An order belongs to the day it was accepted.
import json { Json }
import time { Date }
import ./awards { Award }
import ./guarantees
import ./offers { Offer }
import ./per_order
import ./streaks
import ./times { Span }
import ./work { Work }

pub data Statement is Json { expected: Int, days: List<Day> }

pub data Day is Json {
  date: Date,
  online_minutes: Int,
  working_minutes: Int,
  deliveries: Int,
  fares: Int,
  bonuses: List<Bonus>,
  expected: Int,
}

pub data Bonus is Json {
  offer_id: Int,
  offer: Text,
  amount: Int,
  orders: List<Text>,  // Their references.
  explanation: Text,
}

// A bonus in `span` can depend on work outside it, as when a streak runs past midnight.
pub fn work_needed(span: Span, published: [Offer]) -> Span {
  var needed = span
  for offer in published {
    needed = Span { start: min(needed.start, offer.starts_at), end: max(needed.end, offer.ends_at) }
  }

  needed
}

pub fn draw_up(dates: [Date], published: [Offer], work: Work) -> Statement {
  earned = published.flat_map(offer => find_awards(offer, work))
  days = dates.map(date => draw_up_day(date, earned, work))
  Statement { expected: days.sum(day => day.expected), days }
}

fn find_awards(offer: Offer, work: Work) -> List<Award> {
  match offer.terms {
    :per_order(versions) => per_order.find_awards(offer, versions, work)
    :guarantee(versions) => guarantees.find_awards(offer, versions, work)
    :streak(versions) => streaks.find_awards(offer, versions, work)
  }
}

fn draw_up_day(date: Date, earned: [Award], work: Work) -> Day {
  span = Span.of_day(date)
  orders = work.accepted_in(span)
  fares = orders.sum(order => Int(order.fare))
  applied = earned.filter(award => span.has(award.earned_at)).sorted_by(award => award.earned_at)
  Day {
    date,
    online_minutes: work.online_minutes(span),
    working_minutes: work.working_minutes(span),
    deliveries: orders.count(order => order.outcome is :delivered),
    fares,
    bonuses: applied.map(award => describe(award, work)),
    expected: fares + applied.sum(award => Int(award.amount)),
  }
}

fn describe(award: Award, work: Work) -> Bonus {
  Bonus {
    offer_id: award.offer.id,
    offer: award.offer.name,
    amount: award.amount,
    orders: work.orders[award.stretch.first..award.stretch.end].map(order => Text(order.reference)),
    explanation: award.explanation,
  }
}
