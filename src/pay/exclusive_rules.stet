// The terms in which claims say which bonuses apply. A choice has a Bool for each award.
part of exclusive

pub spec fn applied(rulings: [Ruling]) -> [Bool] { rulings.map(ruling => ruling.applies()) }

pub spec fn are_rulings_on(rulings: [Ruling], earned: [Award]) -> Bool {
  rulings.size == earned.size
    and every i in 0..earned.size { identical(rulings[i].award, earned[i]) }
}

spec fn is_top_up(award: Award) -> Bool { award.offer.terms is :guarantee(_) }

spec fn are_in_one_group(a: Award, b: Award) -> Bool {
  a.offer.exclusive_group is not none and a.offer.exclusive_group == b.offer.exclusive_group
}

spec fn are_for_one_hour(a: Award, b: Award) -> Bool {
  is_top_up(a) and is_top_up(b) and a.stretch.from == b.stretch.from
}

spec fn last_minute(award: Award) -> Int {
  Int(award.stretch.to) - if is_top_up(award) { 1 } else { 0 }
}

// They share an order, or one has a minute in the hour that the other tops up.
spec fn share_work(a: Award, b: Award) -> Bool {
  if is_top_up(a) or is_top_up(b) {
    Int(a.stretch.from) <= last_minute(b) and Int(b.stretch.from) <= last_minute(a)
  } else {
    a.stretch.first < b.stretch.end and b.stretch.first < a.stretch.end
  }
}

spec fn exclude_each_other(a: Award, b: Award) -> Bool {
  are_for_one_hour(a, b) or (are_in_one_group(a, b) and share_work(a, b))
}

spec fn pays_nothing_twice(earned: [Award], chosen: [Bool]) -> Bool {
  chosen.size == earned.size and every i in 0..earned.size {
    every j in 0..earned.size {
      if i != j and chosen[i] and chosen[j] { not exclude_each_other(earned[i], earned[j]) }
    }
  }
}

// Award `i` is chosen, or else a top-up for the same hour that's at least as high.
spec fn is_made_good(earned: [Award], chosen: [Bool], i: Int) -> Bool {
  0 <= i < earned.size == chosen.size
    and (chosen[i] or any j in 0..earned.size {
      chosen[j] and are_for_one_hour(earned[i], earned[j]) and earned[j].amount >= earned[i].amount
    })
}

spec fn keeps_the_ungrouped(earned: [Award], chosen: [Bool]) -> Bool {
  every i in 0..earned.size {
    if earned[i].offer.exclusive_group is none { is_made_good(earned, chosen, i) }
  }
}

spec fn amount_if_chosen(earned: [Award], chosen: [Bool], i: Int) -> Int {
  if 0 <= i < earned.size == chosen.size and chosen[i] { Int(earned[i].amount) } else { 0 }
}

spec fn pay(earned: [Award], chosen: [Bool]) -> Int {
  range_list(0, earned.size).sum(i => amount_if_chosen(earned, chosen, i))
}

// No other choice that the rules allow gives the rider more in all.
spec fn pays_the_most(earned: [Award], chosen: [Bool]) -> Bool {
  opaque

  every other: List<Bool> {
    if pays_nothing_twice(earned, other) { pay(earned, other) <= pay(earned, chosen) }
  }
}

pub spec fn is_fair(earned: [Award], chosen: [Bool]) -> Bool {
  pays_nothing_twice(earned, chosen)
    and keeps_the_ungrouped(earned, chosen)
    and pays_the_most(earned, chosen)
}

// The bonus that the rider would have had, if it paid `amount`.
spec fn if_earned(miss: Miss, amount: Amount) -> Award {
  Award {
    offer: miss.offer,
    amount,
    stretch: miss.stretch,
    earned_at: miss.missed_at,
    explanation: "",
  }
}

spec fn ruled_on(rulings: [Ruling]) -> [Award] { rulings.map(ruling => ruling.award) }

// They're for this rider's work, and pay nothing twice.
pub spec fn are_allowed(rulings: [Ruling], work: Work) -> Bool {
  (every ruling in rulings { is_for(ruling.award, work) })
    and pays_nothing_twice(ruled_on(rulings), applied(rulings))
}

// Ruling `i` is for a bonus that's paid, and that would exclude the missed one, whatever that paid.
spec fn stands_in_the_way(rulings: [Ruling], i: Int, miss: Miss) -> Bool {
  0 <= i < rulings.size
    and rulings[i].applies()
    and exclude_each_other(rulings[i].award, if_earned(miss, 1))
}

// What those bonuses pay, each whole and once.
spec fn forgone(rulings: [Ruling], miss: Miss) -> Int {
  range_list(0, rulings.size)
    .filter(i => stands_in_the_way(rulings, i, miss))
    .sum(i => if 0 <= i < rulings.size { Int(rulings[i].award.amount) } else { 0 })
}

spec fn is_left_of(kept: Miss, miss: Miss, rulings: [Ruling]) -> Bool {
  identical(kept.offer, miss.offer)
    and (kept.stretch, kept.missed_at, kept.reason) == (miss.stretch, miss.missed_at, miss.reason)
    and kept.amount == miss.amount - forgone(rulings, miss)
}

// If she had also earned the bonus of `miss`, for `full`, then some choice that the rules allow
// would pay her more than `rulings` do, by at least the amount that `miss` shows.
pub spec fn would_have_added(rulings: [Ruling], miss: Miss, full: Amount) -> Bool {
  opaque

  more = ruled_on(rulings) + [if_earned(miss, full)]
  any other: Choice {
    pays_nothing_twice(more, other.chosen)
      and pay(more, other.chosen) >= pay(ruled_on(rulings), applied(rulings)) + miss.amount
  }
}

// It's what's left of `miss`, and she really would have gained that.
spec fn is_gain_from(kept: Miss, miss: Miss, rulings: [Ruling]) -> Bool {
  kept.amount > 0
    and is_left_of(kept, miss, rulings)
    and if Amount.of(miss.amount) is some(full) { would_have_added(rulings, kept, full) }
}

// Unlike a bare List, it may be of any length.
spec data Choice { chosen: List<Bool> }
