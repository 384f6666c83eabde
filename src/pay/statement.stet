// What a rider should have been paid, day by day. An order belongs to the day it was accepted.
import json { Json }
import time { Date }
import ./awards { Award }
import ./exclusive { Ruling }
import ./guarantees
import ./offers { Offer }
import ./per_order
import ./streaks
import ./times { Span }
import ./work { Work }

pub data Statement is Json { expected: Int, days: List<Day> }

pub data Day is Json {
  date: Date,
  online_minutes: Int,
  working_minutes: Int,
  deliveries: Int,
  fares: Int,
  bonuses: List<Bonus>,
  set_aside: List<Bonus>,  // Those that were earned, but give way to better ones.
  expected: Int,
}

pub data Bonus is Json {
  offer_id: Int,
  offer: Text,
  amount: Int,
  orders: List<Text>,  // Their references.
  explanation: Text,
}

pub fn draw_up(dates: [Date], published: [Offer], work: Work) -> Statement {
  earned = published.flat_map(offer => find_awards(offer, work))
  rulings = exclusive.settle(earned)
  days = dates.map(date => draw_up_day(date, rulings, work))
  Statement { expected: days.sum(day => day.expected), days }
}

fn find_awards(offer: Offer, work: Work) -> List<Award> {
  match offer.terms {
    :per_order(versions) => per_order.find_awards(offer, versions, work)
    :guarantee(versions) => guarantees.find_awards(offer, versions, work)
    :streak(versions) => streaks.find_awards(offer, versions, work)
  }
}

fn draw_up_day(date: Date, rulings: [Ruling], work: Work) -> Day {
  span = Span.of_day(date)
  orders = work.accepted_in(span)
  fares = orders.sum(order => Int(order.fare))
  earned = rulings
    .filter(ruling => span.has(ruling.award.earned_at))
    .sorted_by(ruling => ruling.award.earned_at)
  bonuses = earned.filter(ruling => ruling.applies()).map(ruling => describe(ruling, work))
  Day {
    date,
    online_minutes: work.online_minutes(span),
    working_minutes: work.working_minutes(span),
    deliveries: orders.count(order => order.outcome is :delivered),
    fares,
    expected: fares + bonuses.sum(bonus => bonus.amount),
    bonuses,
    set_aside: earned.filter(ruling => not ruling.applies()).map(ruling => describe(ruling, work)),
  }
}

fn describe(ruling: Ruling, work: Work) -> Bonus {
  award = ruling.award
  var explanation = copy award.explanation
  if not ruling.applies() {
    rivals = ruling.beaten_by.join(" or ")
    explanation.add(" It can't be combined with {rivals}, and choosing it wouldn't pay more.")
  }

  Bonus {
    offer_id: award.offer.id,
    offer: award.offer.name,
    amount: award.amount,
    orders: work.orders[award.stretch.first..award.stretch.end].map(order => Text(order.reference)),
    explanation,
  }
}
