// Why choosing among options on a line gives a rider her best choice of bonuses.
part of exclusive

spec fn line_start(award: Award) -> Int { Int(award.stretch.from) + award.stretch.first }

spec fn line_end(award: Award) -> Int { Int(award.stretch.to) + award.stretch.end }

spec fn line_up(a: Award, b: Award) -> Bool {
  share_work(a, b) == (line_start(a) < line_end(b) and line_start(b) < line_end(a))
    and (line_end(a) == line_end(b) or not are_for_one_hour(a, b))
}

// Any two overlap on the line of `as_option` just if they're for the same work.
pub spec fn are_lined_up(earned: [Award]) -> Bool {
  every a in earned {
    Int(a.stretch.from) <= last_minute(a) and every b in earned { line_up(a, b) }
  }
}

pub spec fn is_for(award: Award, work: Work) -> Bool {
  if is_top_up(award) { award.stretch.is_hour_of(work) } else { award.stretch.is_run_of(work) }
}

proof fn two_awards_line_up(a: Award, b: Award, work: Work) {
  require is_for(a, work), is_for(b, work)
  claim line_up(a, b)

  prove if is_top_up(a) and a.stretch.end < work.orders.size {
    work.orders[a.stretch.end].accepted_at >= a.stretch.to
  }

  prove if is_top_up(b) and b.stretch.end < work.orders.size {
    work.orders[b.stretch.end].accepted_at >= b.stretch.to
  }
}

pub proof fn one_riders_awards_line_up(earned: [Award], work: Work) {
  require every award in earned { is_for(award, work) }
  claim are_lined_up(earned)

  prove every a in earned {
    every b in earned { line_up(a, b) }
  } by {
    two_awards_line_up(a, b, work)
  }
}

spec fn is_in_lane(award: Award, lane: Lane) -> Bool {
  match lane {
    :group(name) => award.offer.exclusive_group is some(own) and own == name
    :hour(from) => is_top_up(award) and award.stretch.from == from
  }
}

spec fn stands_for(option: Option, award: Award) -> Bool {
  option.start == line_start(award)
    and option.end == line_end(award)
    and option.amount == award.amount
    and every lane: Lane { option.lanes.has(lane) == is_in_lane(award, lane) }
}

spec fn share_a_lane(a: Award, b: Award) -> Bool {
  are_in_one_group(a, b) or are_for_one_hour(a, b)
}

proof fn options_clash_as_awards_do(a: Award, b: Award, for_a: Option, for_b: Option) {
  require stands_for(for_a, a), stands_for(for_b, b), line_up(a, b)
  require Int(a.stretch.from) <= last_minute(a), Int(b.stretch.from) <= last_minute(b)
  claim for_a.shares_a_lane(for_b) == share_a_lane(a, b)
  claim for_a.clashes(for_b) == exclude_each_other(a, b)

  if is_top_up(a) { prove for_a.lanes.has(:hour(a.stretch.from)) }

  if a.offer.exclusive_group is some(name) {
    prove for_a.lanes.has(:group(name)) and for_b.lanes.has(:group(name)) == are_in_one_group(a, b)
  }
}

spec fn is_order_of(order: [Int], earned: [Award]) -> Bool {
  is_permutation(order, range_list(0, earned.size))
}

spec fn keeps_lanes_by_end(order: [Int], earned: [Award]) -> Bool {
  every j in 0..order.size {
    every i in 0..j {
      if earned.get(order[i]) is some(a)
          and earned.get(order[j]) is some(b)
          and share_a_lane(a, b) {
        line_end(a) <= line_end(b)
      }
    }
  }
}

spec fn stand_for(options: [Option], order: [Int], earned: [Award]) -> Bool {
  options.size == order.size and every i in 0..order.size {
    0 <= order[i] < earned.size and stands_for(options[i], earned[order[i]])
  }
}

// A choice of awards, as a choice of options.
spec fn in_order(chosen: [Bool], order: [Int]) -> [Bool] {
  order.map(position => 0 <= position < chosen.size and chosen[position])
}

proof fn options_allow_what_awards_do(
  earned: [Award],
  order: [Int],
  options: [Option],
  chosen: [Bool],
) {
  require are_lined_up(earned), is_order_of(order, earned), stand_for(options, order, earned)
  require chosen.size == earned.size
  claim choice.has_no_clash(options, in_order(chosen, order)) == pays_nothing_twice(earned, chosen)

  prove every j in 0..options.size {
    every i in 0..options.size {
      options[i].clashes(options[j]) == exclude_each_other(earned[order[i]], earned[order[j]])
    }
  } by {
    options_clash_as_awards_do(earned[order[i]], earned[order[j]], options[i], options[j])
  }
}

proof fn options_pay_as_awards_do(
  earned: [Award],
  order: [Int],
  options: [Option],
  chosen: [Bool],
  count: Int,
) {
  require stand_for(options, order, earned), chosen.size == earned.size, 0 <= count <= order.size
  claim choice.pay(options, in_order(chosen, order), count)
    == order[..count].sum(i => amount_if_chosen(earned, chosen, i))

  if count > 0 {
    options_pay_as_awards_do(earned, order, options, chosen, count - 1)
  }
}

proof fn the_best_options_are_fair(
  earned: [Award],
  order: [Int],
  options: [Option],
  is_chosen: [Bool],
  chosen: [Bool],
) {
  require are_lined_up(earned), is_order_of(order, earned), stand_for(options, order, earned)
  require chosen.size == earned.size <= 1 << 48, in_order(chosen, order) == is_chosen
  require choice.has_no_clash(options, is_chosen)
  require every other: List<Bool> {
    if choice.has_no_clash(options, other) {
      choice.pay(options, other, options.size) <= choice.pay(options, is_chosen, options.size)
    }
  }

  claim is_fair(earned, chosen)

  options_allow_what_awards_do(earned, order, options, chosen)
  options_pay_as_awards_do(earned, order, options, chosen, order.size)
  prove every other: List<Bool> {
    if pays_nothing_twice(earned, other) { pay(earned, other) <= pay(earned, chosen) }
  } by {
    // Any other choice of awards is a choice of options too, and pays the same.
    options_allow_what_awards_do(earned, order, options, other)
    options_pay_as_awards_do(earned, order, options, other, order.size)
  }

  prove every i in 0..earned.size {
    if earned[i].offer.exclusive_group is none { is_made_good(earned, chosen, i) }
  } by {
    the_best_choice_makes_good(earned, chosen, i)
  }
}

proof fn changing_one(earned: [Award], chosen: [Bool], i: Int, is_chosen: Bool, count: Int) {
  require 0 <= i < earned.size == chosen.size, 0 <= count <= earned.size

  spec changed = chosen.with_item_at(i, is_chosen)
  spec rise = amount_if_chosen(earned, changed, i) - amount_if_chosen(earned, chosen, i)
  claim range_list(0, count).sum(k => amount_if_chosen(earned, changed, k))
    == range_list(0, count).sum(k => amount_if_chosen(earned, chosen, k))
      + if i < count { rise } else { 0 }

  if count > 0 { changing_one(earned, chosen, i, is_chosen, count - 1) }
}

// Otherwise it would pay more with award `i`, in place of any top-up for the same hour.
proof fn the_best_choice_makes_good(earned: [Award], chosen: [Bool], i: Int) {
  require pays_nothing_twice(earned, chosen), pays_the_most(earned, chosen)
  require 0 <= i < earned.size <= 1 << 48, earned[i].offer.exclusive_group is none
  claim is_made_good(earned, chosen, i)

  if not chosen[i] {
    found = range_list(0, earned.size).find_where(
      j => 0 <= j < earned.size and chosen[j] and are_for_one_hour(earned[i], earned[j])
    )
    rival = found else i
    without = chosen.with_item_at(rival, false)
    changing_one(earned, chosen, rival, false, earned.size)
    changing_one(earned, without, i, true, earned.size)
    prove pays_nothing_twice(earned, without.with_item_at(i, true))
  }
}

// ## Why a near miss's amount is a real gain

// She gives up the paid bonuses that are in the way of the missed one, and takes that instead.
spec fn swapped(rulings: [Ruling], miss: Miss) -> [Bool] {
  range_list(0, rulings.size).map(i => {
    0 <= i < rulings.size and rulings[i].applies() and not stands_in_the_way(rulings, i, miss)
  }) + [true]
}

proof fn swapping_costs_what_is_forgone(rulings: [Ruling], miss: Miss, full: Amount, count: Int) {
  require 0 <= count <= rulings.size

  spec more = ruled_on(rulings) + [if_earned(miss, full)]
  claim range_list(0, count).sum(i => amount_if_chosen(more, swapped(rulings, miss), i))
    == range_list(0, count).sum(i => amount_if_chosen(ruled_on(rulings), applied(rulings), i))
      - range_list(0, count)
        .filter(i => stands_in_the_way(rulings, i, miss))
        .sum(i => if 0 <= i < rulings.size { Int(rulings[i].award.amount) } else { 0 })

  if count > 0 {
    swapping_costs_what_is_forgone(rulings, miss, full, count - 1)
  }
}

proof fn what_is_left_is_a_gain(kept: Miss, miss: Miss, rulings: [Ruling], full: Amount) {
  require pays_nothing_twice(ruled_on(rulings), applied(rulings))
  require is_left_of(kept, miss, rulings), full == miss.amount
  claim would_have_added(rulings, kept, full)

  more = ruled_on(rulings) + [if_earned(kept, full)]
  swapping_costs_what_is_forgone(rulings, miss, full, rulings.size)
  other = Choice { chosen: swapped(rulings, miss) }
  prove pays_nothing_twice(more, other.chosen)
  prove pay(more, other.chosen) == pay(ruled_on(rulings), applied(rulings)) + kept.amount
}
