// A plain version of how payouts are matched, which shares no calculation with the real one. It
// keeps one ledger of every payment that's due, and ticks them off.
import time { Date }
import ./offers { Offer }
import ./records { Order, Payout }
import ./statement { Day, Line, MissingPayment, Payslip }

data Entry { date: Date, order_id: Int?, due: MissingPayment }

fn last_of(payout: Payout) -> Date { payout.last_day else payout.day }

// `unpaid` has each day that a payout covers, as it would be with no payouts.
pub fn settle(unpaid: [Day], orders: [Order], payouts: [Payout]) -> List<Day> {
  var ledger = List<Entry>()
  for is_fare in [true, false] {
    for day in unpaid {
      for due in day.missing_payments.filter(each => (each.offer_id is none) == is_fare) {
        order = orders.first_where(each => is_fare and each.reference == due.orders[0])
        ledger.push(Entry { date: day.date, order_id: order?.id, due })
      }
    }
  }

  var surplus = Map.of(unpaid, day => (day.date, 0))
  ranges = Set.of(payouts.map(payout => (payout.day, last_of(payout)))).keys()
  for (first, last) in ranges.sorted_by(range => range.0 != range.1) {
    own = payouts.filter(payout => payout.day == first and last_of(payout) == last)
    surplus[last] += pay(edit ledger, rows(ledger, entry => first <= entry.date <= last), own)
  }

  unpaid.map(day => {
    left = ledger.filter(entry => entry.date == day.date and entry.due.missing > 0)
    paid = day.expected - left.sum(entry => entry.due.missing) + surplus[day.date]
    Day {
      ..day,
      paid,
      missing: max(day.expected - paid, 0),
      overpaid: max(paid - day.expected, 0),
      missing_payments: left.map(entry => entry.due),
    }
  })
}

fn rows(ledger: [Entry], is_wanted: fn(Entry) -> Bool) -> List<Int> {
  List.filled_by(ledger.size, i => i).filter(i => is_wanted(ledger[i]))
}

// Each of these three pays the ledger's rows `among`, and returns what's left over.
fn pay(edit ledger: List<Entry>, among: [Int], payouts: [Payout]) -> Int {
  var unnamed = List<Int>()
  for payout in payouts.filter(each => not each.fares) {
    named = among.filter(i => {
      (payout.order_id is not none and ledger[i].order_id == payout.order_id)
        or (payout.offer_id is not none and ledger[i].due.offer_id == payout.offer_id)
    })

    equal = named.filter(i => ledger[i].due.missing == payout.amount)
    unnamed.push(in_turn(edit ledger, equal + named, payout.amount))
  }

  fares = among.filter(i => ledger[i].due.offer_id is none)
  for_fares = payouts.filter(payout => payout.fares).map(payout => Int(payout.amount))
  unnamed.push(guess(edit ledger, fares, for_fares))
  guess(edit ledger, among, unnamed)
}

fn guess(edit ledger: List<Entry>, among: [Int], amounts: [Int]) -> Int {
  short = among.sum(i => ledger[i].due.missing) - amounts.sum()
  fits = among.filter(i => ledger[i].due.missing == short)
  if fits.last() is some(skipped) {
    return in_turn(edit ledger, among.filter(i => i != skipped), amounts.sum())
  }

  var rest = 0
  for amount in amounts {
    equal = among.filter(i => ledger[i].due.missing == amount)
    rest += in_turn(edit ledger, equal, amount)
  }

  in_turn(edit ledger, among.filter(i => ledger[i].due.missing == rest) + among, rest)
}

fn in_turn(edit ledger: List<Entry>, among: [Int], amount: Int) -> Int {
  var rest = amount
  for i in among {
    while rest > 0 and ledger[i].due.missing > 0 {
      ledger[i].due.missing -= 1
      rest -= 1
    }
  }

  rest
}

// `days` are settled, and have each day that a payout covers.
pub fn payslips(days: [Day], published: [Offer], payouts: [Payout]) -> List<Payslip> {
  days.filter_map(first => {
    opening = try payouts.first_where(each => each.day == first.date and last_of(each) > each.day)
    last_day = last_of(opening)
    own = days.filter(day => first.date <= day.date <= last_day)
    paid = payouts.filter(each => first.date <= each.day and last_of(each) <= last_day)
    missing = own.flat_map(day => day.missing_payments)
    var lines: List<Line> = [
      Line {
        offer_id: none,
        offer: none,
        expected: own.sum(day => day.fares),
        named: paid
          .filter(each => each.fares or each.order_id is not none)
          .sum(each => Int(each.amount)),
        missing: missing.filter(due => due.offer_id is none).sum(due => due.missing),
      },
    ]

    for offer in published.sorted_by(each => each.id) {
      bonuses = own.flat_map(day => day.bonuses).filter(bonus => bonus.offer_id == offer.id)
      if bonuses.is_empty() { continue }
      lines.push(Line {
        offer_id: offer.id,
        offer: offer.name,
        expected: bonuses.sum(bonus => Int(bonus.amount)),
        named: paid.filter(each => each.offer_id == offer.id).sum(each => Int(each.amount)),
        missing: missing.filter(due => due.offer_id == offer.id).sum(due => due.missing),
      })
    }

    Payslip {
      day: first.date,
      last_day,
      expected: lines.sum(line => line.expected),
      paid: paid.sum(each => Int(each.amount)),
      missing: lines.sum(line => line.missing),
      overpaid: own.sum(day => day.overpaid),
      lines,
    }
  })
}
