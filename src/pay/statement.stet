// What a rider should have been paid, day by day. An order belongs to the day it was accepted.
part statement_period_rules, statement_periods, statement_rules

import json { Json }
import time { Date }
import ./awards { Award, Miss, Reason, Stretch, rupiah }
import ./by_district { Share }
import ./earnings
import ./exclusive { Ruling }
import ./guarantees
import ./offers { Offer }
import ./order_misses
import ./per_order
import ./records { Order, PayPeriod, Payout, Rupiah }
import ./shortfall { Due, Payment, Purpose }
import ./streak_misses
import ./streaks
import ./times { Span }
import ./work { Work }

// One day's surplus doesn't hide another's missing payments, so both totals may be above zero.
pub data Statement is Json {
  expected: Int,
  paid: Int,
  missing: Int,
  overpaid: Int,
  days: List<Day>,
  pay_periods: List<Payslip>,
}

pub data Day is Json {
  date: Date,
  online_minutes: Int,
  working_minutes: Int,
  deliveries: Int,
  fares: Int,
  expected: Int,
  paid: Int,
  missing: Int,
  overpaid: Int,
  bonuses: List<Bonus>,
  set_aside: List<Bonus>,  // Those that were earned, but give way to better ones.
  missing_payments: List<MissingPayment>,
  near_misses: List<NearMiss>,
  districts: List<Share>,
}

pub data Bonus is Json {
  offer_id: Int,
  offer: Text,
  amount: Rupiah,
  orders: List<Text>,  // Their references.
  explanation: Text,
}

// It's for a bonus if it has an `offer_id`, and otherwise for a fare.
pub data MissingPayment is Json {
  offer_id: Int?,
  orders: List<Text>,
  expected: Int,
  missing: Int,
  explanation: Text,
}

pub data NearMiss is Json {
  offer_id: Int,
  offer: Text,
  amount: Int,
  orders: List<Text>,
  reason: Reason,
  explanation: Text,
}

// What a pay period's payslip should show. Its figures are for all of its days.
pub data Payslip is Json {
  day: Date,
  last_day: Date,
  expected: Int,
  paid: Int,
  missing: Int,
  overpaid: Int,
  lines: List<Line>,
}

// It's for an offer's bonuses if it has an `offer_id`, and otherwise for the fares.
pub data Line is Json {
  offer_id: Int?,
  offer: Text?,
  expected: Int,
  named: Int,  // The whole of the payouts that say they're for it, wherever the money was put.
  missing: Int,
}

pub fn draw_up(dates: [Date], published: [Offer], work: Work, payouts: [Payout] = []) -> Statement {
  spec owed = earnings.find(published, work)
  spec outcome = exclusive.choose(owed)
  spec missed = find_misses(published, work, outcome)
  spec periods = settle_periods(dates, outcome, missed, work, payouts)

  claim result.days.map(day => day.date) == dates

  // Each bonus that the offers owe is listed once, under its own day, and no other is.
  claim earnings.are_owed(owed, published, work) and exclusive.are_rulings_on(outcome, owed)
  claim every day in result.days { day.lists(outcome, work) }

  // Those that apply never pay twice for the same work, and no other such choice pays more.
  claim exclusive.is_fair(owed, exclusive.applied(outcome))

  // A delivery's near misses are true, and no higher rate is left out. An hour's are real gains.
  claim explains_the_rates(missed, published, work)
  claim promises_no_more_than_the_gain(missed, outcome, work)
    and every day in result.days { day.lists_misses(missed, work) }

  claim every day in result.days { day.has_figures_of(work) }
  claim every day in result.days { day.adds_up() }

  // A period and its days are shown as `settle_periods` has them, whose claims account for each
  // rupiah. Any other day is paid just its own payouts.
  claim every day in result.days {
    if is_in_a_period(day.date, payouts) {
      any each in periods { each.days.has(day) }
    } else {
      day.paid == paid_alone(day.date, payouts)
    }
  }

  claim result.pay_periods.size == periods.size
    and every i in 0..periods.size { result.pay_periods[i].sums_up(periods[i]) }

  claim result.expected == result.days.sum(day => day.expected)
  claim result.paid == result.days.sum(day => day.paid)
  claim result.missing == result.days.sum(day => day.missing)
  claim result.overpaid == result.days.sum(day => day.overpaid)

  // No rupiah is lost or made up, and one day's surplus never hides another's shortfall.
  claim result.expected - result.paid == result.missing - result.overpaid
  claim every day in result.days { day.expected - day.paid <= result.missing }

  earned = earnings.find(published, work)
  rulings = exclusive.choose(earned)
  misses = find_misses(published, work, rulings)
  settled = settle_periods(dates, rulings, misses, work, payouts)
  days = dates.map(
    date => find_day(settled, date) else draw_up_day(date, rulings, misses, work, payouts)
  )
  prove every date in dates {
    is_in_a_period(date, payouts) == any each in settled { each.period.has(date) }
  } by {
    each_period_is_found(date, dates, payouts, settled)
  }

  proof no_shortfall_is_hidden(days)
  Statement {
    expected: days.sum(day => day.expected),
    paid: days.sum(day => day.paid),
    missing: days.sum(day => day.missing),
    overpaid: days.sum(day => day.overpaid),
    days,
    pay_periods: settled.map(each => each.payslip(payouts)),
  }
}

fn find_misses(published: [Offer], work: Work, rulings: [Ruling]) -> List<Miss> {
  proved require exclusive.are_allowed(rulings, work)

  claim explains_the_rates(result, published, work)
  claim promises_no_more_than_the_gain(result, rulings, work)

  in_full = published.flat_map(offer => match offer.terms {
    :per_order(_) => List<Miss>()  // These are weighed together, and not one by one.
    :guarantee(versions) => guarantees.find_misses(offer, versions, work)
    :streak(versions) => streak_misses.find(offer, versions, work)
  })

  prove every miss in in_full {
    if miss.offer.terms is :guarantee(versions) { guarantees.is_true(miss, versions, work) }
  }

  order_misses.find(published, work) + exclusive.deduct_paid(in_full, rulings, proof_only(work))
}

// Settles the day by its one-day payouts alone.
fn draw_up_day(
  date: Date,
  rulings: [Ruling],
  misses: [Miss],
  work: Work,
  payouts: [Payout],
) -> Day {
  claim result.date == date and result.has_figures_of(work) and result.adds_up()
  claim result.lists(rulings, work) and result.lists_misses(misses, work)
  claim result.paid == paid_alone(date, payouts)

  span = Span.of_day(date)
  orders = work.accepted_in(span)
  earned = rulings.filter(ruling => span.has(ruling.award.earned_at))
  bonuses = list_bonuses(earned, work, applies: true)
  own_payouts = payouts.filter(payout => payout.day == date and payout.period() is none)
  missing_payments = find_missing(orders, bonuses, own_payouts)

  fares = orders.sum(order => Int(order.fare))
  expected = fares + bonuses.sum(bonus => Int(bonus.amount))
  paid = own_payouts.sum(payout => Int(payout.amount))
  Day {
    date,
    online_minutes: work.online_minutes(span),
    working_minutes: work.working_minutes(span),
    deliveries: orders.count(order => order.outcome is :delivered),
    fares,
    expected,
    paid,
    missing: max(expected - paid, 0),
    overpaid: max(paid - expected, 0),
    bonuses,
    set_aside: list_bonuses(earned, work, applies: false),
    missing_payments,
    near_misses: list_misses(misses.filter(miss => span.has(miss.missed_at)), work),
    districts: by_district.split(work, span),
  }
}

fn list_bonuses(rulings: [Ruling], work: Work, applies: Bool) -> List<Bonus> {
  claim is_permutation(result.map(bonus => bonus.gist()), gists_of(rulings, work, applies))

  var listed = rulings.filter(ruling => ruling.applies() == applies)
  spec unsorted = listed
  listed.sort_by(ruling => ruling.award.earned_at)
  proof permutation_map(listed, unsorted, ruling => gist_of(ruling.award, work))
  bonuses = listed.map(ruling => describe(ruling, work))
  prove bonuses.map(bonus => bonus.gist()) == listed.map(ruling => gist_of(ruling.award, work))
  bonuses
}

fn list_misses(misses: [Miss], work: Work) -> List<NearMiss> {
  claim is_permutation(
    result.map(told => (told.gist(), told.reason)),
    misses.map(miss => (gist_of_miss(miss, work), miss.reason)),
  )

  listed = misses.sorted_by(miss => (miss.missed_at, miss.offer.id))
  listed.map(miss => describe_miss(miss, work))
}

fn find_missing(orders: [Order], bonuses: [Bonus], payouts: [Payout]) -> List<MissingPayment> {
  claim result.sum(payment => payment.missing) == max(
    orders.sum(order => order.fare)
      + bonuses.sum(bonus => bonus.amount)
      - payouts.sum(payout => payout.amount),
    0,
  )
  claim every payment in result { 0 < payment.missing <= payment.expected }

  // Fares come first, since a platform is likelier to have paid those.
  dues = orders.map(order => Due { item: :fare(order.id), amount: order.fare })
    + bonuses.map(bonus => Due { item: :bonus(bonus.offer_id), amount: bonus.amount })

  list_unpaid(dues, payouts).map(unpaid => {
    if unpaid.position < orders.size {
      missing_fare(orders[unpaid.position], unpaid.missing)
    } else {
      missing_bonus(bonuses[unpaid.position - orders.size], unpaid.missing)
    }
  })
}

// One of a list of dues, and how much of it is likely missing.
data Unpaid { position: Int, missing: Int }

// The dues that these payouts leave short, whether they're a day's or a pay period's.
fn list_unpaid(dues: [Due], payouts: [Payout]) -> List<Unpaid> {
  claim result.sum(unpaid => unpaid.missing)
    == max(dues.sum(due => due.amount) - payouts.sum(payout => payout.amount), 0)
  claim are_parts_of(result, dues)

  payments = payouts.map(payout => Payment { purpose: purpose_of(payout), amount: payout.amount })
  amounts = shortfall.unpaid(dues, payments)
  var found = List<Unpaid>()
  for position, missing in amounts {
    invariant found.sum(unpaid => unpaid.missing) == amounts[..position].sum()
    invariant are_parts_of(found, dues[..position])

    if missing > 0 { found.push(Unpaid { position, missing }) }
  }

  found
}

fn purpose_of(payout: Payout) -> Purpose? {
  if payout.fares { return Purpose.fares }
  if payout.order_id is some(id) { return Purpose.named(:fare(id)) }
  Purpose.named(:bonus(try payout.offer_id))
}

fn missing_fare(order: Order, missing: Int) -> MissingPayment {
  MissingPayment {
    offer_id: none,
    orders: [order.reference],
    expected: order.fare,
    missing,
    explanation: "The fare for order {order.reference} was {rupiah(order.fare)}.",
  }
}

fn missing_bonus(bonus: Bonus, missing: Int) -> MissingPayment {
  MissingPayment {
    offer_id: bonus.offer_id,
    orders: bonus.orders,
    expected: bonus.amount,
    missing,
    explanation: "{bonus.offer}: {bonus.explanation}",
  }
}

fn describe(ruling: Ruling, work: Work) -> Bonus {
  claim result.gist() == gist_of(ruling.award, work)

  award = ruling.award
  var explanation = copy award.explanation
  if not ruling.applies() {
    rivals = ruling.beaten_by.join(" or ")
    explanation.add(" It can't be combined with {rivals}, and choosing it wouldn't pay more.")
  }

  Bonus {
    offer_id: award.offer.id,
    offer: award.offer.name,
    amount: award.amount,
    orders: references(award.offer, award.stretch, work),
    explanation,
  }
}

fn describe_miss(miss: Miss, work: Work) -> NearMiss {
  claim result.gist() == gist_of_miss(miss, work) and result.reason == miss.reason

  NearMiss {
    offer_id: miss.offer.id,
    offer: miss.offer.name,
    amount: miss.amount,
    orders: references(miss.offer, miss.stretch, work),
    reason: miss.reason,
    explanation: miss.explanation,
  }
}

// A streak can span a customer's cancellation, which didn't count toward it.
fn references(offer: Offer, stretch: Stretch, work: Work) -> List<Text> {
  work.orders[stretch.first..stretch.end].filter_map(order => {
    is_listed = order.outcome is :delivered or offer.terms is not :streak(_)
    if is_listed { Text(order.reference) } else { none }
  })
}
