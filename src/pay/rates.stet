// A delivery's rate at a minute is what the per-order offers of its district would pay if it were
// accepted then. Each function here takes those offers in the order that they were recorded.
import ./awards { Reason, narrow_minutes }
import ./offers { Offer, PerOrder }
import ./records { Label, Rupiah }
import ./times { Minute }

// A per-order offer, with at least the versions that are in force in the minutes asked about.
pub data Tariff { offer: read Offer, versions: [PerOrder] }

pub fn Tariff.amount_at(self, at: Minute) -> Rupiah {
  if at < @offer.starts_at { return 0 }
  offers.in_force(@versions, @offer.ends_at, at)?.amount else 0
}

// What one offer lists for a delivery.
pub spec data Listing { group: Label?, amount: Int }

spec fn best_in(listings: [Listing], group: Label) -> Int {
  claim result >= 0

  last = listings.last() else return 0
  max(
    best_in(listings[..listings.size - 1], group),
    if last.group == group { last.amount } else { 0 },
  )
}

// The best of each group, plus all those in no group.
pub spec fn combined(listings: [Listing]) -> Int {
  last = listings.last() else return 0
  others = listings[..listings.size - 1]
  replaced = if last.group is some(group) { best_in(others, group) } else { 0 }
  combined(others) + max(last.amount - replaced, 0)
}

pub spec fn with_listing(listings: [Listing], offer: Offer, amount: Int) -> [Listing] {
  if amount > 0 {
    listings + [Listing { group: offer.exclusive_group, amount }]
  } else {
    listings
  }
}

pub spec fn listings_of(tariffs: [Tariff], at: Minute) -> [Listing] {
  last = tariffs.last() else return []
  with_listing(listings_of(tariffs[..tariffs.size - 1], at), last.offer, last.amount_at(at))
}

pub spec fn true_rate(tariffs: [Tariff], at: Minute) -> Int {
  opaque

  combined(listings_of(tariffs, at))
}

proof fn one_more_listing(listings: [Listing], offer: Offer, amount: Int) {
  require amount >= 0

  spec longer = with_listing(listings, offer, amount)
  claim every group: Label {
    best_in(longer, group)
      == max(best_in(listings, group), if offer.exclusive_group == group { amount } else { 0 })
  }

  claim combined(longer)
    == combined(listings)
      + if offer.exclusive_group is some(group) {
        max(amount - best_in(listings, group), 0)
      } else {
        amount
      }
}

// Whether offer `j` keeps offer `i` from paying.
spec fn beats(tariffs: [Tariff], at: Minute, j: Int, i: Int) -> Bool {
  0 <= i < tariffs.size
    and 0 <= j < tariffs.size
    and tariffs[i].offer.exclusive_group is not none
    and tariffs[j].offer.exclusive_group == tariffs[i].offer.exclusive_group
    and (tariffs[j].amount_at(at) > tariffs[i].amount_at(at)
      or (tariffs[j].amount_at(at) == tariffs[i].amount_at(at) and j < i))
}

// What each offer would pay. In an exclusive group only the best pays, or the first in a tie.
fn shares(tariffs: [Tariff], at: Minute) -> List<Int> {
  claim result.size == tariffs.size and result.sum() == true_rate(tariffs, at)
  claim every i in 0..tariffs.size {
    is_beaten = any j in 0..tariffs.size { beats(tariffs, at, j, i) }
    result[i] == if is_beaten { 0 } else { tariffs[i].amount_at(at) }
  }

  var paid = List<Int>(), leaders = Map<Text, Int>()
  for i, tariff in tariffs {
    spec seen = listings_of(tariffs[..i], at)

    invariant paid.size == i and paid.sum() == combined(seen)
    invariant every group, leader in leaders {
      0 <= leader < i and tariffs[leader].offer.exclusive_group is some(own) and own == group
    }

    invariant every k in 0..i {
      if tariffs[k].offer.exclusive_group is some(group) and leaders.get(group) != k {
        paid[k] == 0 and leaders.get(group) is some(leader) and beats(tariffs, at, leader, k)
      } else {
        paid[k] == tariffs[k].amount_at(at)
      }
    }

    invariant every group: Label {
      best_in(seen, group) == if leaders.get(group) is some(leader) { paid[leader] } else { 0 }
    }

    proof one_more_listing(seen, tariff.offer, tariff.amount_at(at))
    prove listings_of(tariffs[..i + 1], at)
      == with_listing(seen, tariff.offer, tariff.amount_at(at))
    paid.push(tariff.amount_at(at))
    group = tariff.offer.exclusive_group else continue
    if leaders.get(group) is some(leader) {
      if paid[leader] >= paid[i] {
        paid[i] = 0
        continue
      }

      paid[leader] = 0
    }

    leaders[group] = i
  }

  paid
}

fn rate(tariffs: [Tariff], at: Minute) -> Int {
  claim result == true_rate(tariffs, at)

  shares(tariffs, at).sum()
}

// An order was late for the minutes before its acceptance, and early for those after.
pub table Side | direction: Int | reason: Reason {
  late         | -1             | :too_late
  early        | 1              | :too_early
}

// At `minute` the rate is `amount` more than `actual`, the rate at acceptance.
pub data Gain { minute: Minute, actual: Int, amount: Int }

// Finds the minute with the highest rate on one side, or the nearest in a tie. Returns none unless
// that's above the rate at acceptance.
pub fn best_gain(tariffs: [Tariff], accepted_at: Minute, side: Side) -> Gain? {
  spec direction = if side is :early { 1 } else { -1 }

  // What the rider is told is true.
  claim if result is some(gain) {
    1 <= direction * (Int(gain.minute) - Int(accepted_at)) <= 10
      and gain.amount > 0
      and true_rate(tariffs, accepted_at) == gain.actual
      and true_rate(tariffs, gain.minute) == gain.actual + gain.amount
  }

  // No higher rate is kept from the rider, and no nearer minute is as good.
  claim every distance in 1..=10 {
    other = true_rate(tariffs, accepted_at + Minute(direction * distance))
    if result is some(gain) {
      other < gain.actual + gain.amount
        or (other == gain.actual + gain.amount
          and distance >= direction * (Int(gain.minute) - Int(accepted_at)))
    } else {
      other <= true_rate(tariffs, accepted_at)
    }
  }

  actual = rate(tariffs, accepted_at)
  var best = Gain { minute: accepted_at, actual, amount: 0 }
  for distance in 1..narrow_minutes + 1 {
    minute = accepted_at + Minute(side.direction * distance)
    amount = rate(tariffs, minute) - actual
    if amount > best.amount { best = Gain { minute, actual, amount } }
  }

  if best.amount > 0 { best } else { none }
}

// How much more each offer would pay at `to` than at `from`.
pub fn rises(tariffs: [Tariff], from: Minute, to: Minute) -> List<Int> {
  (before, after) = (shares(tariffs, from), shares(tariffs, to))
  List.filled_by(tariffs.size, i => after[i] - before[i])
}
