// The terms in which claims say which bonuses apply. A choice has a Bool for each award.
part of exclusive

pub spec fn applied(rulings: [Ruling]) -> [Bool] { rulings.map(ruling => ruling.applies()) }

pub spec fn are_rulings_on(rulings: [Ruling], earned: [Award]) -> Bool {
  rulings.size == earned.size
    and every i in 0..earned.size { identical(rulings[i].award, earned[i]) }
}

spec fn is_top_up(award: Award) -> Bool { award.offer.terms is :guarantee(_) }

spec fn is_in(award: Award, group: Text) -> Bool {
  award.offer.exclusive_group is some(own) and own == group
}

spec fn are_for_one_hour(a: Award, b: Award) -> Bool {
  is_top_up(a) and is_top_up(b) and a.stretch.from == b.stretch.from
}

spec fn last_minute(award: Award) -> Int {
  Int(award.stretch.to) - if is_top_up(award) { 1 } else { 0 }
}

// They share an order, or one has a minute in the hour that the other tops up.
spec fn share_work(a: Award, b: Award) -> Bool {
  if is_top_up(a) or is_top_up(b) {
    Int(a.stretch.from) <= last_minute(b) and Int(b.stretch.from) <= last_minute(a)
  } else {
    a.stretch.first < b.stretch.end and b.stretch.first < a.stretch.end
  }
}

// It has no two bonuses of this group for the same work.
spec fn is_allowed(earned: [Award], group: Text, chosen: [Bool]) -> Bool {
  chosen.size == earned.size and every i in 0..earned.size {
    every j in 0..earned.size {
      if i != j
          and chosen[i]
          and chosen[j]
          and is_in(earned[i], group)
          and is_in(earned[j], group) {
        not share_work(earned[i], earned[j])
      }
    }
  }
}

spec fn tops_up_no_hour_twice(earned: [Award], chosen: [Bool]) -> Bool {
  chosen.size == earned.size and every j in 0..earned.size {
    every i in 0..j {
      not (chosen[i] and chosen[j] and are_for_one_hour(earned[i], earned[j]))
    }
  }
}

spec fn pays_nothing_twice(earned: [Award], chosen: [Bool]) -> Bool {
  tops_up_no_hour_twice(earned, chosen) and every group: Text { is_allowed(earned, group, chosen) }
}

// Award `i` is chosen, or else a top-up for the same hour that's at least as high.
spec fn is_made_good(earned: [Award], chosen: [Bool], i: Int) -> Bool {
  0 <= i < earned.size == chosen.size
    and (chosen[i] or any j in 0..earned.size {
      chosen[j] and are_for_one_hour(earned[i], earned[j]) and earned[j].amount >= earned[i].amount
    })
}

spec fn keeps_the_ungrouped(earned: [Award], chosen: [Bool]) -> Bool {
  every i in 0..earned.size {
    if earned[i].offer.exclusive_group is none { is_made_good(earned, chosen, i) }
  }
}

// The highest top-up for this award's hour that's in no group, among the first `count`.
spec fn assured_pay(earned: [Award], award: Award, count: Int) -> Int {
  if not (0 < count <= earned.size) { return 0 }
  other = earned[count - 1]
  is_assured = other.offer.exclusive_group is none and are_for_one_hour(award, other)
  max(assured_pay(earned, award, count - 1), if is_assured { Int(other.amount) } else { 0 })
}

// What choosing award `i` adds to the rider's pay.
spec fn worth(earned: [Award], i: Int) -> Int {
  award = earned.get(i) else return 0
  award.amount - assured_pay(earned, award, earned.size)
}

// The positions of the group's awards, among the first `count`.
spec fn members_of(earned: [Award], group: Text, count: Int) -> [Int] {
  range_list(0, count).filter(i => 0 <= i < earned.size and is_in(earned[i], group))
}

spec fn worth_if_chosen(earned: [Award], chosen: [Bool], i: Int) -> Int {
  if 0 <= i < chosen.size and chosen[i] { worth(earned, i) } else { 0 }
}

spec fn group_pay(earned: [Award], group: Text, chosen: [Bool]) -> Int {
  members_of(earned, group, earned.size).sum(i => worth_if_chosen(earned, chosen, i))
}

// It's allowed, each of its bonuses adds something, and no other that's allowed pays more.
spec fn is_best_choice(earned: [Award], group: Text, chosen: [Bool]) -> Bool {
  opaque

  is_allowed(earned, group, chosen)
    and every i in 0..earned.size {
      if chosen[i] and is_in(earned[i], group) { worth(earned, i) > 0 }
    }
    and every other: List<Bool> {
      if is_allowed(earned, group, other) {
        group_pay(earned, group, other) <= group_pay(earned, group, chosen)
      }
    }
}

// Then the other group's top-up may displace this one's, after each has made its choice.
spec fn shares_an_hour_with_another_group(earned: [Award], group: Text) -> Bool {
  any own in earned {
    is_in(own, group) and any other in earned {
      are_for_one_hour(own, other)
        and other.offer.exclusive_group is not none
        and not is_in(other, group)
    }
  }
}

spec fn amount_if_chosen(earned: [Award], chosen: [Bool], i: Int) -> Int {
  if 0 <= i < earned.size == chosen.size and chosen[i] { Int(earned[i].amount) } else { 0 }
}

spec fn pay(earned: [Award], chosen: [Bool]) -> Int {
  range_list(0, earned.size).sum(i => amount_if_chosen(earned, chosen, i))
}

// No other choice that the rules allow gives the rider more in all.
spec fn pays_the_most(earned: [Award], chosen: [Bool]) -> Bool {
  opaque

  every other: List<Bool> {
    if pays_nothing_twice(earned, other) { pay(earned, other) <= pay(earned, chosen) }
  }
}

pub spec fn is_fair(earned: [Award], chosen: [Bool]) -> Bool {
  pays_nothing_twice(earned, chosen)
    and keeps_the_ungrouped(earned, chosen)
    and pays_the_most(earned, chosen)
    and every group: Text {
      is_best_choice(earned, group, chosen) or shares_an_hour_with_another_group(earned, group)
    }
}
