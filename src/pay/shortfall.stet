// Matches payouts to what was due. The amount that's short is exact. Which payments it's
// made of is a guess wherever the payouts don't say what they were for.
import ./records { Rupiah }

// One thing that's owed. A fare needs its order's id only if a payment may name that. It's a case
// of its own, since an optional id makes matching a busy day's payouts much slower.
pub type Item = fare(order_id: Int) | fare_without_id | bonus(offer_id: Int)

pub data Due { item: Item, amount: Rupiah }

// What a payment says that it's for. `fares` doesn't say of which orders.
pub type Purpose = named(Item) | fares

pub data Payment { purpose: Purpose?, amount: Rupiah }

// Returns how much of each due is likely unpaid. Money that matches nothing goes to the dues in
// order, so list those that are likeliest to have been paid first.
pub fn unpaid(dues: [Due], payments: [Payment]) -> List<Int> {
  claim result.size == dues.size
  claim result.sum() == max(dues.sum(due => due.amount) - payments.sum(paid => paid.amount), 0)
  claim every i in 0..dues.size { 0 <= result[i] <= dues[i].amount }

  var left = dues.map(due => Int(due.amount)), for_fares = List<Int>(), loose = List<Int>()
  for done, payment in payments {
    invariant left.size == dues.size and every i in 0..dues.size { 0 <= left[i] <= dues[i].amount }
    invariant left.sum() - for_fares.sum() - loose.sum()
      == dues.sum(due => due.amount) - payments[..done].sum(paid => paid.amount)

    match payment.purpose {
      some(:fares) => for_fares.push(payment.amount)
      some(:named(item)) => {
        loose.push(pay_off(edit left, payment.amount, dues.map(due => due.item == item)))
      }
      none => loose.push(payment.amount)
    }
  }

  loose.push(spread_among(edit left, for_fares, dues.map(due => due.item is not :bonus(_))))
  spread(left, loose)
}

// Spreads the payments over just the debts that they may be for, and returns what they leave over.
fn spread_among(edit debts: List<Int>, payments: [Int], may_be_for: [Bool]) -> Int {
  proved require may_be_for.size == debts.size
  proved require every debt in debts { debt >= 0 }
  proved require every amount in payments { amount >= 0 }

  claim debts.size == (old debts).size
    and every i in 0..debts.size { 0 <= debts[i] <= (old debts)[i] }
  claim result >= 0 and debts.sum() - result == (old debts).sum() - payments.sum()

  // The other debts get none of it, and nothing is left over until these are all paid.
  claim every i in 0..debts.size {
    if may_be_for[i] { result == 0 or debts[i] == 0 } else { debts[i] == (old debts)[i] }
  }

  owed = List.filled_by(debts.size, i => if may_be_for[i] { debts[i] } else { 0 })
  left = spread(owed, payments)
  for i in 0..debts.size { debts[i] -= owed[i] - left[i] }

  max(payments.sum() - owed.sum(), 0)
}

// Returns what's left of each debt, after payments that could have been for any of them.
fn spread(debts: [Int], payments: [Int]) -> List<Int> {
  proved require every debt in debts { debt >= 0 }
  proved require every amount in payments { amount >= 0 }

  claim result.size == debts.size and result.sum() == max(debts.sum() - payments.sum(), 0)
  claim every i in 0..debts.size { 0 <= result[i] <= debts[i] }

  // If the rider is short by exactly one debt, that's very likely the one.
  short = debts.sum() - payments.sum()
  if debts.find_last_where(debt => debt == short) is some(i) {
    var only = List.filled(debts.size, 0)
    only[i] = short
    return only
  }

  var left = copy debts, unmatched = 0
  for done, amount in payments {
    invariant left.size == debts.size and every i in 0..debts.size { 0 <= left[i] <= debts[i] }
    invariant unmatched >= 0 and left.sum() - unmatched == debts.sum() - payments[..done].sum()

    if left.find(amount) is some(i) { left[i] = 0 } else { unmatched += amount }
  }

  _ = pay_off(edit left, unmatched, List.filled(left.size, true))
  left
}

// Puts `amount` toward the debts that it may be for, and returns the rest. It goes to a debt of
// just that size if there's one, and otherwise to each in turn.
fn pay_off(edit debts: List<Int>, amount: Int, may_be_for: [Bool]) -> Int {
  proved require amount >= 0 and may_be_for.size == debts.size
  proved require every debt in debts { debt >= 0 }

  claim debts.size == (old debts).size
    and every i in 0..debts.size { 0 <= debts[i] <= (old debts)[i] }
  claim result >= 0 and debts.sum() - result == (old debts).sum() - amount
  claim result == 0 or every i in 0..debts.size { not may_be_for[i] or debts[i] == 0 }

  for i in 0..debts.size {
    if may_be_for[i] and debts[i] == amount {
      debts[i] = 0
      return 0
    }
  }

  var rest = amount
  for at in 0..debts.size {
    if not may_be_for[at] { continue }
    share = min(debts[at], rest)
    debts[at] -= share
    rest -= share
  }

  rest
}
