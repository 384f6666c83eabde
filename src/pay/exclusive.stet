// Decides which bonuses apply, when some exclude others. The offers of one group never pay for the
// same work, and no hour is topped up twice.
part exclusive_rules, exclusive_lemmas

import ./awards { Award, Stretch }
import ./choice { Option }
import ./offers { Amount }
import ./times { Minute }
import ./work { Work }

pub data Ruling {
  award: read Award,
  // The names of the offers that it gives way to. It applies if there's none.
  beaten_by: List<Text>,
}

pub fn Ruling.applies(self) -> Bool { @beaten_by.is_empty() }

// Returns a ruling for each award, in the same order. A tie goes to the one that ends first, and
// then to the earlier in the list.
pub fn settle(earned: [Award]) -> List<Ruling> {
  proved require are_lined_up(earned)

  claim are_rulings_on(result, earned)
  claim is_fair(earned, applied(result))

  var rulings = List<Ruling>()
  for award in earned { rulings.push(Ruling { award, beaten_by: [] }) }

  settle_groups(edit rulings, earned)
  spec chosen = applied(rulings)
  keep_highest_top_ups(edit rulings, earned)
  proof one_top_up_keeps_the_rules(earned, chosen, applied(rulings))
  rulings
}

fn settle_groups(edit rulings: List<Ruling>, earned: [Award]) {
  proved require are_lined_up(earned) and are_rulings_on(rulings, earned)
  proved require every ruling in rulings { ruling.applies() }

  claim are_rulings_on(rulings, earned)
  claim every i in 0..earned.size {
    if earned[i].offer.exclusive_group is none { rulings[i].applies() }
  }

  claim every group: Text { is_best_choice(earned, group, applied(rulings)) }

  counted = earned.map(award => award.offer.exclusive_group is none)
  assured = highest_top_ups(earned, counted)
  groups = find_groups(earned)
  for group, members in groups {
    invariant every i in 0..earned.size {
      rulings[i].applies() or (earned[i].offer.exclusive_group is some(own) and not _rest.has(own))
    }

    invariant every done: Text {
      if groups.has(done) and not _rest.has(done) { is_best_choice(earned, done, applied(rulings)) }
    }

    spec before = applied(rulings)
    settle_group(edit rulings, earned, proof_only(group), members, assured)
    prove every other: Text {
      if other != group and is_best_choice(earned, other, before) {
        is_best_choice(earned, other, applied(rulings))
      }
    } by {
      only_members_matter(earned, other, before, applied(rulings))
    }
  }

  prove every group: Text {
    if not groups.has(group) { is_best_choice(earned, group, applied(rulings)) }
  } by {
    an_empty_group_is_settled(earned, group, applied(rulings))
  }
}

// The positions of each group's awards.
fn find_groups(earned: [Award]) -> Map<Text, List<Int>> {
  claim every group: Text {
    (result.get(group) else []) == members_of(earned, group, earned.size)
  }

  var groups = Map<Text, List<Int>>()
  for i, award in earned {
    invariant every group: Text { (groups.get(group) else []) == members_of(earned, group, i) }

    if award.offer.exclusive_group is some(group) { groups.get_or_insert(group, []).push(i) }
  }

  groups
}

fn keep_highest_top_ups(edit rulings: List<Ruling>, earned: [Award]) {
  proved require are_rulings_on(rulings, earned)

  claim are_rulings_on(rulings, earned)
  claim keeps_one_top_up(earned, applied(old rulings), applied(rulings))

  counted = rulings.map(ruling => ruling.applies())
  highest = highest_top_ups(earned, counted)
  for i, award in earned {
    if counted[i] and topped_up_hour(award) is some(hour) and highest[hour] != i {
      rulings[i].beaten_by.push(earned[highest[hour]].offer.name)
    }
  }
}

fn topped_up_hour(award: Award) -> Minute? {
  if award.offer.terms is :guarantee(_) { award.stretch.from } else { none }
}

// For each hour, the position of its highest top-up among the awards that are counted.
fn highest_top_ups(earned: [Award], counted: [Bool]) -> Map<Minute, Int> {
  require counted.size == earned.size
  claim are_highest(result, earned, counted, earned.size)

  var highest = Map<Minute, Int>()
  for i, award in earned {
    hour = topped_up_hour(award) else continue
    if not counted[i] { continue }
    if highest.get(hour) is some(other) and earned[other].amount >= award.amount { continue }
    highest[hour] = i
  }

  highest
}

data Entry { position: Int, option: Option }

// `assured` has the top-ups that are in no group. The rider gets those whatever is chosen here, so
// another top-up for such an hour is only worth what it adds.
fn settle_group(
  edit rulings: List<Ruling>,
  earned: [Award],
  group: ProofOnly<Text>,
  members: [Int],
  assured: Map<Minute, Int>,
) {
  proved require are_lined_up(earned)
    and are_rulings_on(rulings, earned)
    and are_assured(assured, earned)
  proved require members == members_of(earned, group, earned.size)
  proved require every i in 0..earned.size {
    if is_in(earned[i], group) { rulings[i].applies() }
  }

  claim are_rulings_on(rulings, earned) and is_best_choice(earned, group, applied(rulings))
  claim every i in 0..earned.size {
    is_in(earned[i], group) or rulings[i].applies() == (old rulings)[i].applies()
  }

  var entries = weigh(edit rulings, earned, members, assured)
  spec unsorted = entries
  entries.sort_by(entry => entry.option.end)
  proof sorting_keeps_the_entries(earned, group, unsorted, entries)
  is_chosen = choice.best(entries.map(entry => entry.option))
  set_aside_unchosen(edit rulings, earned, entries, is_chosen)
  proof best_entries_are_best(earned, group, unsorted, entries, is_chosen, applied(rulings))
}

// Returns the members that are worth something, and sets the others aside.
fn weigh(
  edit rulings: List<Ruling>,
  earned: [Award],
  members: [Int],
  assured: Map<Minute, Int>,
) -> List<Entry> {
  proved require are_rulings_on(rulings, earned) and are_assured(assured, earned)

  claim are_rulings_on(rulings, earned) and are_entries_of(result, earned, members)
  claim every i in 0..earned.size {
    rulings[i].applies()
      == ((old rulings)[i].applies() and (worth(earned, i) > 0 or not members.has(i)))
  }

  var entries = List<Entry>()
  for done, position in members {
    invariant every i in 0..earned.size {
      rulings[i].applies()
        == ((old rulings)[i].applies() and (worth(earned, i) > 0 or not members[..done].has(i)))
    }

    award = earned[position]
    proof worth_by_lookup(earned, assured, position)
    var gain = award.amount
    if topped_up_hour(award) is some(hour) and assured.get(hour) is some(other) {
      gain = Amount.of(award.amount - earned[other].amount) else {
        rulings[position].beaten_by.push(earned[other].offer.name)
        continue
      }
    }

    entries.push(Entry { position, option: as_option(award.stretch, gain) })
  }

  entries
}

fn set_aside_unchosen(
  edit rulings: List<Ruling>,
  earned: [Award],
  entries: [Entry],
  is_chosen: [Bool],
) {
  proved require are_rulings_on(rulings, earned) and is_chosen.size == entries.size

  claim are_rulings_on(rulings, earned)
  claim every k in 0..earned.size {
    rulings[k].applies()
      == ((old rulings)[k].applies() and not is_left_out(k, entries, is_chosen, entries.size))
  }

  var winners = List<Entry>()
  for i, entry in entries {
    if is_chosen[i] { winners.push(entry) }
  }

  for i, entry in entries {
    invariant every k in 0..earned.size {
      rulings[k].applies()
        == ((old rulings)[k].applies() and not is_left_out(k, entries, is_chosen, i))
    }

    if not is_chosen[i] {
      rulings[entry.position].beaten_by = name_rivals(entry, winners, earned)
    }
  }
}

fn name_rivals(loser: Entry, winners: [Entry], earned: [Award]) -> List<Text> {
  claim not result.is_empty()

  first = winners.partition_point(winner => winner.option.end <= loser.option.start)
  end = winners.partition_point(winner => winner.option.start < loser.option.end)
  if first >= end { panic("the best choice only leaves out what overlaps it") }

  var names = List<Text>()
  for winner in winners[first..end] { names.push_unique(earned[winner.position].offer.name) }
  names
}

// Lays the rider's work along a line that has a place for each minute and for each order. Stretches
// overlap on it if they share an order, or if one reaches into the other's guaranteed hour. Two
// orders that were accepted in the same minute stay apart.
fn as_option(stretch: Stretch, amount: Amount) -> Option {
  Option { start: Int(stretch.from) + stretch.first, end: Int(stretch.to) + stretch.end, amount }
}
