// A pay period's payouts go toward what its days are still missing, after their own payouts.
part of statement

// It has all of the period's days, including any that weren't asked for.
data Settled { period: PayPeriod, days: List<Day> }

fn find_day(settled: [Settled], date: Date) -> Day? {
  proved require every each in settled { each.has_its_dates() }

  claim (result is none) == every each in settled { not each.period.has(date) }
  claim if result is some(day) {
    day.date == date and any each in settled { each.days.has(day) }
  }

  found = try settled.first_where(each => each.period.has(date))
  found.days[Int(date.day_number()) - found.period.day.day_number()]
}

fn settle_periods(
  dates: [Date],
  rulings: [Ruling],
  misses: [Miss],
  work: Work,
  payouts: [Payout],
) -> List<Settled> {
  claim are_periods_of(result.map(each => each.period), dates, payouts)
  claim every each in result {
    each.has_its_days(rulings, misses, work) and each.accounts_for(payouts)
  }

  find_periods(payouts, dates).map(period => draw_up_period(period, rulings, misses, work, payouts))
}

// The periods that have any of these dates, earliest first.
fn find_periods(payouts: [Payout], dates: [Date]) -> List<PayPeriod> {
  claim are_periods_of(result, dates, payouts)

  var found = List<PayPeriod>()
  for payout in payouts {
    period = payout.period() else continue
    if dates.any(date => period.has(date)) { found.push_unique(period) }
  }

  found.sorted_by(period => period.day.day_number())
}

fn draw_up_period(
  period: PayPeriod,
  rulings: [Ruling],
  misses: [Miss],
  work: Work,
  payouts: [Payout],
) -> Settled {
  proved require period.day.is_before(period.last_day)

  claim result.period == period and result.has_its_days(rulings, misses, work)
  claim result.accounts_for(payouts)

  var days = period.dates().map(date => draw_up_day(date, rulings, misses, work, payouts))
  share_out(edit days, payouts.filter(payout => payout.period() == period))
  Settled { period, days }
}

// Puts the payouts toward the days' missing payments, and pays what's left over on the last day.
fn share_out(edit days: List<Day>, payouts: [Payout]) {
  proved require not days.is_empty() and every day in days { day.adds_up() }

  claim days.size == (old days).size and every i, day in days {
    day.follows((old days)[i])
      and (day.overpaid == (old days)[i].overpaid
        or (i == days.size - 1 and every other in days { other.missing == 0 }))
  }

  claim days.sum(day => day.paid)
    == (old days).sum(day => day.paid) + payouts.sum(payout => payout.amount)

  left_over = max(payouts.sum(payout => Int(payout.amount)) - days.sum(day => day.missing), 0)
  debts = still_owed(list_debts(days), payouts)
  for i in 0..days.size {
    invariant days.size == (old days).size
    invariant every k in i..days.size { identical(days[k], (old days)[k]) }
    invariant every k in 0..i {
      days[k].follows((old days)[k])
        and days[k].missing == owed_on(debts, k)
        and days[k].overpaid
          == (old days)[k].overpaid + if k == days.size - 1 { left_over } else { 0 }
    }

    invariant days.sum(day => day.paid) - (old days).sum(day => day.paid)
      == (old days)[..i].sum(day => day.missing)
        - owed_before(debts, i)
        + if i == days.size { left_over } else { 0 }

    proof one_more_day(debts, i)
    still_missing = debts.filter(debt => debt.day_index == i).map(debt => debt.payment)
    days[i].settle(still_missing, surplus: if i == days.size - 1 { left_over } else { 0 })
  }
}

data Debt { day_index: Int, payment: MissingPayment }

// All fares come before all bonuses, each by day and then as the day lists them.
fn list_debts(days: [Day]) -> List<Debt> {
  proved require every day in days { day.adds_up() }

  claim are_open(result, days.size) and total_of(result) == days.sum(day => day.missing)
  claim every i, day in days { owed_on(result, i) == day.missing }

  var debts = List<Debt>()
  for day_index, day in days {
    invariant every i in 0..days.size {
      owed_on(debts, i) == if i < day_index { days[i].missing } else { 0 }
    }

    own = day.missing_payments.map(payment => Debt { day_index, payment })
    prove every i in 0..days.size {
      owed_on(debts + own, i) == owed_on(debts, i) + if i == day_index { total_of(own) } else { 0 }
    } by {
      adds_to_one_day(debts, own, day_index, i)
    }

    debts.append(own)
  }

  debts.sorted_by(debt => debt.payment.offer_id is not none)
}

fn still_owed(debts: [Debt], payouts: [Payout]) -> List<Debt> {
  claim every count: Int {
    if are_open(debts, count) { are_open(result, count) }
  }

  claim total_of(result) == max(total_of(debts) - payouts.sum(payout => payout.amount), 0)
  claim every day_index: Int { owed_on(result, day_index) <= owed_on(debts, day_index) }

  left = list_unpaid(debts.map(debt => debt.payment.due()), payouts)
  found = left.map(unpaid => debts[unpaid.position].reduced_to(unpaid.missing))
  prove every day_index: Int { owed_on(found, day_index) <= owed_on(debts, day_index) } by {
    no_day_owes_more(found, left, debts, day_index)
  }

  found
}

fn Debt.reduced_to(self, missing: Int) -> Debt {
  Debt { ..self, payment: MissingPayment { ..@payment, missing } }
}

// A period's payout names no order, so it doesn't matter which order a fare is for.
fn MissingPayment.due(self) -> Due {
  Due { item: if @offer_id is some(id) { :bonus(id) } else { :fare_without_id }, amount: @missing }
}

// Pays all that the day was missing apart from `still_missing`, and `surplus` on top.
fn Day.settle(edit self, take still_missing: List<MissingPayment>, surplus: Int) {
  proved require @adds_up() and still_missing.sum(payment => payment.missing) <= @missing
  proved require every payment in still_missing { 0 < payment.missing <= payment.expected }
  proved require surplus == 0 or (surplus > 0 and still_missing.is_empty())

  claim @follows(old self) and @overpaid == old @overpaid + surplus
  claim @missing == (old still_missing).sum(payment => payment.missing)

  missing = still_missing.sum(payment => payment.missing)
  @paid += @missing - missing + surplus
  @overpaid += surplus
  @missing = missing
  @missing_payments = still_missing
}

fn Settled.payslip(self, payouts: [Payout]) -> Payslip {
  Payslip {
    day: @period.day,
    last_day: @period.last_day,
    expected: @days.sum(day => day.expected),
    paid: @days.sum(day => day.paid),
    missing: @days.sum(day => day.missing),
    overpaid: @days.sum(day => day.overpaid),
    lines: list_lines(@days, payouts.filter(payout => @period.has(payout.day))),
  }
}

// A period may have thousands of offers, so the lists are grouped once, and not searched for each.
fn list_lines(days: [Day], payouts: [Payout]) -> List<Line> {
  bonuses = days.flat_map(day => day.bonuses).group_by(bonus => bonus.offer_id)
  missing = days.flat_map(day => day.missing_payments).group_by(payment => payment.offer_id)
  named =
    payouts.filter(payout => purpose_of(payout) is not none).group_by(payout => payout.offer_id)

  var lines: List<Line> = [
    Line {
      offer_id: none,
      offer: none,
      expected: days.sum(day => day.fares),
      named: 0,
      missing: 0,
    },
  ]
  for id in bonuses.keys().sorted() {
    expected = bonuses[id].sum(bonus => Int(bonus.amount))
    lines.push(Line { offer_id: id, offer: bonuses[id][0].offer, expected, named: 0, missing: 0 })
  }

  for edit line in lines {
    if named.get(line.offer_id) is some(own) { line.named = own.sum(payout => Int(payout.amount)) }
    if missing.get(line.offer_id) is some(own) {
      line.missing = own.sum(payment => payment.missing)
    }
  }

  lines
}
