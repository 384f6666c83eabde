// The terms in which a pay period is claimed to be settled rightly.
part of statement

// What the day's one-day payouts come to.
spec fn paid_alone(date: Date, payouts: [Payout]) -> Int {
  payouts
    .filter(payout => payout.day == date and payout.period() is none)
    .sum(payout => payout.amount)
}

spec fn is_in_a_period(date: Date, payouts: [Payout]) -> Bool {
  any payout in payouts { payout.period() is some(period) and period.has(date) }
}

// They're the payouts' periods that have any of these dates, and no others.
spec fn are_periods_of(periods: [PayPeriod], dates: [Date], payouts: [Payout]) -> Bool {
  every period: PayPeriod {
    periods.has(period)
      == ((any payout in payouts { payout.period() == period })
        and any date in dates { period.has(date) })
  }
}

proof fn each_period_is_found(date: Date, dates: [Date], payouts: [Payout], settled: [Settled]) {
  require dates.has(date), are_periods_of(settled.map(each => each.period), dates, payouts)
  claim is_in_a_period(date, payouts) == any each in settled { each.period.has(date) }
}

spec fn Settled.has_its_dates(self) -> Bool {
  first = @period.day.day_number()
  @days.size == @period.last_day.day_number() - first + 1
    and every i, day in @days { day.date.day_number() == first + i }
}

// It has each of the period's days in turn, which follow the same rules as those asked for.
spec fn Settled.has_its_days(self, rulings: [Ruling], misses: [Miss], work: Work) -> Bool {
  @has_its_dates() and every day in @days {
    day.has_figures_of(work)
      and day.lists(rulings, work)
      and day.lists_misses(misses, work)
      and day.adds_up()
  }
}

// Each day keeps its own payouts, and the period's are all shared among its days. They only overpay
// the last, and then no day is short.
spec fn Settled.accounts_for(self, payouts: [Payout]) -> Bool {
  shared = payouts.filter(payout => payout.period() == @period).sum(payout => payout.amount)
  @days.sum(day => day.paid) == @days.sum(day => paid_alone(day.date, payouts)) + shared
    and every i, day in @days {
      own = paid_alone(day.date, payouts)
      own <= day.paid
        and (day.paid <= max(own, day.expected)
          or (i == @days.size - 1 and every other in @days { other.missing == 0 }))
    }
}

spec fn Payslip.sums_up(self, settled: Settled) -> Bool {
  @day == settled.period.day
    and @last_day == settled.period.last_day
    and @expected == settled.days.sum(day => day.expected)
    and @paid == settled.days.sum(day => day.paid)
    and @missing == settled.days.sum(day => day.missing)
    and @overpaid == settled.days.sum(day => day.overpaid)
}

// It's the same day, paid at least as much.
spec fn Day.follows(self, before: Day) -> Bool {
  @adds_up() and @paid >= before.paid and identical(self, Day {
    ..before,
    paid: @paid,
    missing: @missing,
    overpaid: @overpaid,
    missing_payments: @missing_payments,
  })
}

spec fn total_of(debts: [Debt]) -> Int { debts.sum(debt => debt.payment.missing) }

spec fn owed_on(debts: [Debt], day_index: Int) -> Int {
  total_of(debts.filter(debt => debt.day_index == day_index))
}

spec fn owed_before(debts: [Debt], day_index: Int) -> Int {
  total_of(debts.filter(debt => debt.day_index < day_index))
}

proof fn one_more_day(debts: [Debt], i: Int) {
  claim owed_before(debts, i + 1) == owed_before(debts, i) + owed_on(debts, i)
}

proof fn adds_to_one_day(debts: [Debt], more: [Debt], day_index: Int, i: Int) {
  require every debt in more { debt.day_index == day_index }
  claim owed_on(debts + more, i)
    == owed_on(debts, i) + if i == day_index { total_of(more) } else { 0 }
}

spec fn are_open(debts: [Debt], day_count: Int) -> Bool {
  every debt in debts {
    0 <= debt.day_index < day_count and 0 < debt.payment.missing <= debt.payment.expected
  }
}

// `found` has what `left` says is left of `debts`.
proof fn no_day_owes_more(found: [Debt], left: [Unpaid], debts: [Debt], day_index: Int) {
  require every debt in debts { debt.payment.missing >= 0 }
  require found.size == left.size and every j, unpaid in left {
    0 <= unpaid.position < debts.size
      and found[j].day_index == debts[unpaid.position].day_index
      and found[j].payment.missing <= debts[unpaid.position].payment.missing
      and every i in 0..j { left[i].position < unpaid.position }
  }

  claim owed_on(found, day_index) <= owed_on(debts, day_index)
  decreases debts.size

  if not debts.is_empty() {
    last = debts.size - 1
    count = if left.last()?.position == last { left.size - 1 } else { left.size }
    no_day_owes_more(found[..count], left[..count], debts[..last], day_index)
  }
}
