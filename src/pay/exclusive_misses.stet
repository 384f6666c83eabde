// A guarantee's or a streak's near miss is only worth what it would add to the paid bonuses.
part of exclusive

// Takes off each miss the paid bonuses that would exclude it, and drops it if nothing is left. The
// other bonuses aren't chosen afresh.
pub fn deduct_paid(
  take misses: List<Miss>,
  rulings: [Ruling],
  work: ProofOnly<Work>,
) -> List<Miss> {
  proved require every miss in misses { is_for(if_earned(miss, 1), work) }
  proved require are_allowed(rulings, work)

  claim every kept in result {
    any miss in misses { is_gain_from(kept, miss, rulings) }
  }

  claim every miss in misses {
    miss.amount <= forgone(rulings, miss) or any kept in result { is_left_of(kept, miss, rulings) }
  }

  paid = Paid(rulings, work)
  var found = List<Miss>()
  for done, miss in misses {
    invariant every kept in found {
      any full in misses { is_gain_from(kept, full, rulings) }
    }

    invariant every full in misses[..done] {
      full.amount <= forgone(rulings, full) or any kept in found { is_left_of(kept, full, rulings) }
    }

    rivals = paid.find_rivals(miss, work)
    taken = rivals.sum(i => Int(rulings[i].award.amount))
    if miss.amount <= taken { continue }

    var explanation = copy miss.explanation
    if not rivals.is_empty() {
      names = name_offers(rulings, rivals).join(" and ")
      explanation.add(
        " It would have added {rupiah(miss.amount)}, less the {rupiah(taken)} from {names} that it "
          + "can't be combined with."
      )
    }

    left = Miss { ..miss, amount: miss.amount - taken, explanation }
    prove is_gain_from(left, miss, rulings) by {
      if Amount.of(miss.amount) is some(full) { what_is_left_is_a_gain(left, miss, rulings, full) }
    }

    found.push(left)
  }

  found
}

// A month may have thousands of misses and of bonuses, so they aren't compared pair by pair.
// `winners` has the positions of the rulings that apply, and `chosen` has an option for each.
type Paid { rulings: [Ruling], winners: List<Int>, chosen: Chosen }
  claim every i in 0..@rulings.size { @winners.has(i) == @rulings[i].applies() }
  claim stand_for(@chosen.options, @winners, ruled_on(@rulings))

fn Paid.new(rulings: [Ruling], work: ProofOnly<Work>) -> Paid {
  proved require are_allowed(rulings, work)
  claim identical(result.rulings, rulings)

  winners = List
    .filled_by(rulings.size, i => i)
    .filter(i => rulings[i].applies())
    .sorted_by(i => rulings[i].award.stretch.line_end())
  options = winners.map(i => as_option(rulings[i].award))
  prove winners.all_distinct(i => i)
  prove every i in winners { 0 <= i < rulings.size and rulings[i].applies() }
  prove every j in 0..options.size {
    every i in 0..j {
      options[i].end <= options[j].end and not options[i].clashes(options[j])
    }
  } by {
    (a, b) = (rulings[winners[i]].award, rulings[winners[j]].award)
    two_awards_line_up(a, b, work)
    options_clash_as_awards_do(a, b, options[i], options[j])
    prove not exclude_each_other(ruled_on(rulings)[winners[i]], ruled_on(rulings)[winners[j]])
  }

  Paid { rulings, winners, chosen: Chosen(options) }
}

// The positions of the rulings whose bonuses are paid and would exclude `miss`, each once.
fn Paid.find_rivals(self, miss: Miss, work: ProofOnly<Work>) -> List<Int> {
  proved require is_for(if_earned(miss, 1), work)
  proved require are_allowed(@rulings, work)
  claim result == range_list(0, @rulings.size).filter(i => stands_in_the_way(@rulings, i, miss))

  (start, end) = (miss.stretch.line_start(), miss.stretch.line_end())
  var found = List<Int>()
  spec wanted = as_option(if_earned(miss, 1))
  lanes = lanes_of(miss.offer, miss.stretch)
  for done, lane in lanes {
    invariant every i in found {
      any k in 0..@winners.size { @winners[k] == i and @chosen.options[k].clashes(wanted) }
    }

    invariant every k, option in @chosen.options {
      every own in lanes[..done] {
        if option.lanes.has(own) and start < option.end and option.start < end {
          found.has(@winners[k])
        }
      }
    }

    found.extend(@chosen.overlapping(lane, start, end).map(k => @winners[k]))
  }

  prove every k, option in @chosen.options {
    option.clashes(wanted) == stands_in_the_way(@rulings, @winners[k], miss)
  } by {
    two_awards_line_up(@rulings[@winners[k]].award, if_earned(miss, 1), work)
    options_clash_as_awards_do(@rulings[@winners[k]].award, if_earned(miss, 1), option, wanted)
  }

  prove every i in 0..@rulings.size { found.has(i) or not stands_in_the_way(@rulings, i, miss) }

  // A top-up of the miss's own group is in both lanes.
  found.sort()
  found.dedup()

  spec in_the_way = range_list(0, @rulings.size).filter(i => stands_in_the_way(@rulings, i, miss))
  prove every i in found { stands_in_the_way(@rulings, i, miss) }
  prove every i in 0..@rulings.size { in_the_way.has(i) == stands_in_the_way(@rulings, i, miss) }
  prove every i in found { in_the_way.has(i) }
  proof same_members_sorted(found, in_the_way, (a, b) => a < b)
  found
}
