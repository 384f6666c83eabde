// Why choosing among options on a line gives each group its best choice of bonuses.
part of exclusive

spec fn line_start(award: Award) -> Int { Int(award.stretch.from) + award.stretch.first }

spec fn line_end(award: Award) -> Int { Int(award.stretch.to) + award.stretch.end }

spec fn line_up(a: Award, b: Award) -> Bool {
  share_work(a, b) == (line_start(a) < line_end(b) and line_start(b) < line_end(a))
}

// Any two overlap on the line of `as_option` just if they're for the same work.
pub spec fn are_lined_up(earned: [Award]) -> Bool {
  every a in earned {
    Int(a.stretch.from) <= last_minute(a) and every b in earned { line_up(a, b) }
  }
}

pub spec fn is_for(award: Award, work: Work) -> Bool {
  if is_top_up(award) { award.stretch.is_hour_of(work) } else { award.stretch.is_run_of(work) }
}

proof fn two_awards_line_up(a: Award, b: Award, work: Work) {
  require is_for(a, work), is_for(b, work)
  claim line_up(a, b)

  prove if is_top_up(a) and a.stretch.end < work.orders.size {
    work.orders[a.stretch.end].accepted_at >= a.stretch.to
  }

  prove if is_top_up(b) and b.stretch.end < work.orders.size {
    work.orders[b.stretch.end].accepted_at >= b.stretch.to
  }
}

pub proof fn one_riders_awards_line_up(earned: [Award], work: Work) {
  require every award in earned { is_for(award, work) }
  claim are_lined_up(earned)

  prove every a in earned {
    every b in earned { line_up(a, b) }
  } by {
    two_awards_line_up(a, b, work)
  }
}

// `highest` has each hour's highest top-up, of those that are counted among the first `count`.
spec fn are_highest(
  highest: Map<Minute, Int>,
  earned: [Award],
  counted: [Bool],
  count: Int,
) -> Bool {
  0 <= count <= earned.size == counted.size
    and every hour, i in highest {
      0 <= i < count and counted[i] and topped_up_hour(earned[i]) == hour
    }
    and every i in 0..count {
      if counted[i] and topped_up_hour(earned[i]) is some(hour) {
        highest.get(hour) is some(top)
          and 0 <= top < count
          and earned[top].amount >= earned[i].amount
      }
    }
}

spec fn are_assured(assured: Map<Minute, Int>, earned: [Award]) -> Bool {
  are_highest(
    assured,
    earned,
    earned.map(award => award.offer.exclusive_group is none),
    earned.size,
  )
}

proof fn assured_pay_is_the_highest(earned: [Award], award: Award, count: Int) {
  require 0 <= count <= earned.size

  spec pay = assured_pay(earned, award, count)
  claim every i in 0..count {
    if earned[i].offer.exclusive_group is none and are_for_one_hour(award, earned[i]) {
      earned[i].amount <= pay
    }
  }

  claim pay == 0 or any i in 0..count {
    earned[i].offer.exclusive_group is none
      and are_for_one_hour(award, earned[i])
      and earned[i].amount == pay
  }

  if count > 0 { assured_pay_is_the_highest(earned, award, count - 1) }
}

proof fn worth_by_lookup(earned: [Award], assured: Map<Minute, Int>, i: Int) {
  require are_assured(assured, earned), 0 <= i < earned.size
  claim if topped_up_hour(earned[i]) is some(hour) and assured.get(hour) is some(other) {
    0 <= other < earned.size and worth(earned, i) == earned[i].amount - earned[other].amount
  } else {
    worth(earned, i) == earned[i].amount
  }

  assured_pay_is_the_highest(earned, earned[i], earned.size)
}

spec fn Entry.is_of(self, earned: [Award]) -> Bool {
  0 <= @position < earned.size
    and @option.start == line_start(earned[@position])
    and @option.end == line_end(earned[@position])
    and @option.amount == worth(earned, @position)
}

spec fn are_entries_of(entries: [Entry], earned: [Award], members: [Int]) -> Bool {
  entries.map(entry => entry.position) == members.filter(i => worth(earned, i) > 0)
    and every entry in entries { entry.is_of(earned) }
}

// There's one for each of the group's awards that's worth something, in any order.
spec fn stand_for(entries: [Entry], earned: [Award], group: Text) -> Bool {
  (every entry in entries { entry.is_of(earned) and is_in(earned[entry.position], group) })
    and every j in 0..entries.size {
      every i in 0..j { entries[i].position != entries[j].position }
    }
    and every i in 0..earned.size {
      if is_in(earned[i], group) and worth(earned, i) > 0 {
        any entry in entries { entry.position == i }
      }
    }
}

proof fn sorting_keeps_the_entries(
  earned: [Award],
  group: Text,
  unsorted: [Entry],
  entries: [Entry],
) {
  require are_entries_of(unsorted, earned, members_of(earned, group, earned.size))
  require is_permutation(entries, unsorted)
  claim stand_for(entries, earned, group)

  prove stand_for(unsorted, earned, group)
}

// One of the first `count` entries is for award `position`, and isn't chosen.
spec fn is_left_out(position: Int, entries: [Entry], is_chosen: [Bool], count: Int) -> Bool {
  count <= entries.size == is_chosen.size
    and any i in 0..count { entries[i].position == position and not is_chosen[i] }
}

// A choice of awards, as a choice of entries.
spec fn of_entries(entries: [Entry], chosen: [Bool]) -> [Bool] {
  entries.map(entry => 0 <= entry.position < chosen.size and chosen[entry.position])
}

proof fn options_pay_their_worth(earned: [Award], entries: [Entry], chosen: [Bool], count: Int) {
  require 0 <= count <= entries.size, every entry in entries { entry.is_of(earned) }
  claim choice.pay(entries.map(entry => entry.option), of_entries(entries, chosen), count)
    == entries[..count].sum(entry => worth_if_chosen(earned, chosen, entry.position))

  if count > 0 { options_pay_their_worth(earned, entries, chosen, count - 1) }
}

proof fn the_worthless_add_nothing(earned: [Award], members: [Int], chosen: [Bool]) {
  spec all = members.sum(i => worth_if_chosen(earned, chosen, i))
  spec worthy =
    members.filter(i => worth(earned, i) > 0).sum(i => worth_if_chosen(earned, chosen, i))
  claim all <= worthy
  claim if every i in members { worth_if_chosen(earned, chosen, i) >= 0 } { all == worthy }

  if members.size > 0 {
    the_worthless_add_nothing(earned, members[..members.size - 1], chosen)
  }
}

proof fn entries_pay_as_the_group(
  earned: [Award],
  group: Text,
  unsorted: [Entry],
  entries: [Entry],
  chosen: [Bool],
) {
  spec members = members_of(earned, group, earned.size)

  require are_entries_of(unsorted, earned, members), is_permutation(entries, unsorted)

  spec pay =
    choice.pay(entries.map(entry => entry.option), of_entries(entries, chosen), entries.size)
  claim group_pay(earned, group, chosen) <= pay
  claim if every i in members { worth_if_chosen(earned, chosen, i) >= 0 } {
    group_pay(earned, group, chosen) == pay
  }

  options_pay_their_worth(earned, entries, chosen, entries.size)
  prove pay == unsorted.map(entry => entry.position).sum(i => worth_if_chosen(earned, chosen, i))
  the_worthless_add_nothing(earned, members, chosen)
}

proof fn allowed_entries_dont_overlap(
  earned: [Award],
  group: Text,
  entries: [Entry],
  chosen: [Bool],
) {
  require are_lined_up(earned), stand_for(entries, earned, group), is_allowed(earned, group, chosen)
  claim choice.has_no_overlap(entries.map(entry => entry.option), of_entries(entries, chosen))
}

proof fn separate_entries_are_allowed(
  earned: [Award],
  group: Text,
  entries: [Entry],
  chosen: [Bool],
) {
  require are_lined_up(earned), stand_for(entries, earned, group), chosen.size == earned.size
  require choice.has_no_overlap(entries.map(entry => entry.option), of_entries(entries, chosen))
  require every i in 0..earned.size {
    if chosen[i] and is_in(earned[i], group) { worth(earned, i) > 0 }
  }

  claim is_allowed(earned, group, chosen)
}

proof fn best_entries_are_best(
  earned: [Award],
  group: Text,
  unsorted: [Entry],
  entries: [Entry],
  is_chosen: [Bool],
  chosen: [Bool],
) {
  spec options = entries.map(entry => entry.option)

  require are_lined_up(earned), stand_for(entries, earned, group), entries.size <= 1 << 48
  require are_entries_of(unsorted, earned, members_of(earned, group, earned.size))
  require is_permutation(entries, unsorted), choice.has_no_overlap(options, is_chosen)
  require every other: List<Bool> {
    if choice.has_no_overlap(options, other) {
      choice.pay(options, other, options.size) <= choice.pay(options, is_chosen, options.size)
    }
  }

  require chosen.size == earned.size and every i in 0..earned.size {
    if is_in(earned[i], group) {
      chosen[i] == (worth(earned, i) > 0 and not is_left_out(i, entries, is_chosen, entries.size))
    }
  }

  claim is_best_choice(earned, group, chosen)

  prove of_entries(entries, chosen) == is_chosen
  separate_entries_are_allowed(earned, group, entries, chosen)
  entries_pay_as_the_group(earned, group, unsorted, entries, chosen)
  prove every other: List<Bool> {
    if is_allowed(earned, group, other) {
      group_pay(earned, group, other) <= group_pay(earned, group, chosen)
    }
  } by {
    allowed_entries_dont_overlap(earned, group, entries, other)
    entries_pay_as_the_group(earned, group, unsorted, entries, other)
  }
}

proof fn only_members_matter(earned: [Award], group: Text, before: [Bool], after: [Bool]) {
  require is_best_choice(earned, group, before), before.size == after.size == earned.size
  require every i in 0..earned.size {
    if is_in(earned[i], group) { after[i] == before[i] }
  }

  claim is_best_choice(earned, group, after)

  prove group_pay(earned, group, after) == group_pay(earned, group, before)
}

proof fn an_empty_group_is_settled(earned: [Award], group: Text, chosen: [Bool]) {
  require members_of(earned, group, earned.size).is_empty(), chosen.size == earned.size
  claim is_best_choice(earned, group, chosen)
}

// `after` is `before`, less the top-ups that give way to another for the same hour.
spec fn keeps_one_top_up(earned: [Award], before: [Bool], after: [Bool]) -> Bool {
  before.size == earned.size
    and tops_up_no_hour_twice(earned, after)
    and every i in 0..earned.size {
      if before[i] { is_made_good(earned, after, i) } else { not after[i] }
    }
}

proof fn a_lone_group_keeps_its_top_ups(
  earned: [Award],
  group: Text,
  before: [Bool],
  after: [Bool],
  i: Int,
) {
  require are_lined_up(earned),
    is_best_choice(earned, group, before),
    keeps_one_top_up(earned, before, after)
  require not shares_an_hour_with_another_group(earned, group)
  require 0 <= i < earned.size, is_in(earned[i], group)
  claim after[i] == before[i]

  assured_pay_is_the_highest(earned, earned[i], earned.size)
}

proof fn one_top_up_keeps_the_rules(earned: [Award], before: [Bool], after: [Bool]) {
  require are_lined_up(earned), keeps_one_top_up(earned, before, after)
  require every group: Text { is_best_choice(earned, group, before) }
  claim pays_nothing_twice(earned, after)
  claim every group: Text {
    if not shares_an_hour_with_another_group(earned, group) { is_best_choice(earned, group, after) }
  } by {
    prove every i in 0..earned.size {
      if is_in(earned[i], group) { after[i] == before[i] }
    } by {
      a_lone_group_keeps_its_top_ups(earned, group, before, after, i)
    }

    only_members_matter(earned, group, before, after)
  }
}
