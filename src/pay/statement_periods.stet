// A pay period's payouts go toward what its days are still missing, after their own payouts.
part of statement

// It has all of the period's days, including any that weren't asked for.
data Settled { period: PayPeriod, days: List<Day> }

fn Settled.day_on(self, date: Date) -> read Day {
  @days[Int(date.day_number()) - @period.day.day_number()]
}

// The periods that have any of these dates, earliest first.
fn find_periods(payouts: [Payout], dates: [Date]) -> List<PayPeriod> {
  var found = List<PayPeriod>()
  for payout in payouts {
    period = payout.period() else continue
    if dates.any(date => period.has(date)) { found.push_unique(period) }
  }

  found.sorted_by(period => period.day.day_number())
}

fn draw_up_period(
  period: PayPeriod,
  rulings: [Ruling],
  misses: [Miss],
  work: Work,
  payouts: [Payout],
) -> Settled {
  var days = period.dates().map(date => draw_up_day(date, rulings, misses, work, payouts))
  share_out(edit days, payouts.filter(payout => payout.period() == period))
  Settled { period, days }
}

// Puts the payouts toward the days' missing payments, and pays what's left over on the last day.
fn share_out(edit days: List<Day>, payouts: [Payout]) {
  left_over = max(payouts.sum(payout => Int(payout.amount)) - days.sum(day => day.missing), 0)
  debts = still_owed(list_debts(days), payouts)
  for i in 0..days.size {
    still_missing = debts.filter(debt => debt.day_index == i).map(debt => debt.payment)
    days[i].settle(still_missing, surplus: if i == days.size - 1 { left_over } else { 0 })
  }
}

data Debt { day_index: Int, payment: MissingPayment }

// All fares come before all bonuses, each by day and then as the day lists them.
fn list_debts(days: [Day]) -> List<Debt> {
  var debts = List<Debt>()
  for day_index, day in days {
    debts.append(day.missing_payments.map(payment => Debt { day_index, payment }))
  }

  debts.sorted_by(debt => debt.payment.offer_id is not none)
}

fn still_owed(debts: [Debt], payouts: [Payout]) -> List<Debt> {
  unpaid = shortfall.unpaid(debts.map(debt => debt.payment.due()), payments_of(payouts))
  var found = List<Debt>()
  for i, missing in unpaid {
    if missing == 0 { continue }
    found.push(Debt { ..debts[i], payment: MissingPayment { ..debts[i].payment, missing } })
  }

  found
}

// A period's payout names no order, so it doesn't matter which order a fare is for.
fn MissingPayment.due(self) -> Due {
  Due { purpose: if @offer_id is some(id) { :bonus(id) } else { :fares }, amount: @missing }
}

// Pays all that the day was missing apart from `still_missing`, and `surplus` on top.
fn Day.settle(edit self, take still_missing: List<MissingPayment>, surplus: Int) {
  missing = still_missing.sum(payment => payment.missing)
  @paid += @missing - missing + surplus
  @overpaid += surplus
  @missing = missing
  @missing_payments = still_missing
}

fn Settled.payslip(self, payouts: [Payout]) -> Payslip {
  Payslip {
    day: @period.day,
    last_day: @period.last_day,
    expected: @days.sum(day => day.expected),
    paid: @days.sum(day => day.paid),
    missing: @days.sum(day => day.missing),
    overpaid: @days.sum(day => day.overpaid),
    lines: list_lines(@days, payouts.filter(payout => @period.has(payout.day))),
  }
}

// A period may have thousands of offers, so the lists are grouped once, and not searched for each.
fn list_lines(days: [Day], payouts: [Payout]) -> List<Line> {
  bonuses = days.flat_map(day => day.bonuses).group_by(bonus => bonus.offer_id)
  missing = days.flat_map(day => day.missing_payments).group_by(payment => payment.offer_id)
  named =
    payouts.filter(payout => purpose_of(payout) is not none).group_by(payout => payout.offer_id)

  var lines: List<Line> = [
    Line {
      offer_id: none,
      offer: none,
      expected: days.sum(day => day.fares),
      named: 0,
      missing: 0,
    },
  ]
  for id in bonuses.keys().sorted() {
    expected = bonuses[id].sum(bonus => Int(bonus.amount))
    lines.push(Line { offer_id: id, offer: bonuses[id][0].offer, expected, named: 0, missing: 0 })
  }

  for edit line in lines {
    if named.get(line.offer_id) is some(own) { line.named = own.sum(payout => Int(payout.amount)) }
    if missing.get(line.offer_id) is some(own) {
      line.missing = own.sum(payment => payment.missing)
    }
  }

  lines
}
