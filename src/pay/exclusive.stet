// Decides which bonuses apply, when some exclude others. The offers of one group never pay for the
// same work, and no hour is topped up twice.
import ./awards { Award, Stretch }
import ./choice { Option }
import ./offers { Amount }
import ./times { Minute }

pub data Ruling {
  award: read Award,
  // The names of the offers that it gives way to. It applies if there's none.
  beaten_by: List<Text>,
}

pub fn Ruling.applies(self) -> Bool { @beaten_by.is_empty() }

// Returns a ruling for each award, in the same order. A tie goes to the one that ends first, and
// then to the earlier in the list.
pub fn settle(earned: [Award]) -> List<Ruling> {
  var rulings = List<Ruling>(), groups = Map<Text, List<Int>>()
  for i, award in earned {
    rulings.push(Ruling { award, beaten_by: [] })
    if award.offer.exclusive_group is some(group) { groups.get_or_insert(group, []).push(i) }
  }

  assured = highest_top_ups(earned, i => earned[i].offer.exclusive_group is none)
  for _, members in groups { settle_group(edit rulings, earned, members, assured) }

  highest = highest_top_ups(earned, i => rulings[i].applies())
  for i, award in earned {
    if rulings[i].applies() and topped_up_hour(award) is some(hour) and highest[hour] != i {
      rulings[i].beaten_by.push(earned[highest[hour]].offer.name)
    }
  }

  rulings
}

fn topped_up_hour(award: Award) -> Minute? {
  if award.offer.terms is :guarantee(_) { award.stretch.from } else { none }
}

// For each hour, the position of its highest top-up among the awards that count.
fn highest_top_ups(earned: [Award], counts: fn(Int) -> Bool) -> Map<Minute, Int> {
  var highest = Map<Minute, Int>()
  for i, award in earned {
    hour = topped_up_hour(award) else continue
    if not counts(i) { continue }
    if highest.get(hour) is some(other) and earned[other].amount >= award.amount { continue }
    highest[hour] = i
  }

  highest
}

data Entry { position: Int, option: Option }

// `assured` has the top-ups that are in no group. The rider gets those whatever is chosen here, so
// another top-up for such an hour is only worth what it adds.
fn settle_group(
  edit rulings: List<Ruling>,
  earned: [Award],
  members: [Int],
  assured: Map<Minute, Int>,
) {
  var entries = List<Entry>()
  for position in members {
    award = earned[position]
    var gain = award.amount
    if topped_up_hour(award) is some(hour) and assured.get(hour) is some(other) {
      gain = Amount.of(award.amount - earned[other].amount) else {
        rulings[position].beaten_by.push(earned[other].offer.name)
        continue
      }
    }

    entries.push(Entry { position, option: as_option(award.stretch, gain) })
  }

  entries.sort_by(entry => entry.option.end)
  is_chosen = choice.best(entries.map(entry => entry.option))
  var winners = List<Entry>()
  for i, entry in entries {
    if is_chosen[i] { winners.push(entry) }
  }

  for i, entry in entries {
    if is_chosen[i] { continue }
    first = winners.partition_point(winner => winner.option.end <= entry.option.start)
    end = winners.partition_point(winner => winner.option.start < entry.option.end)
    if first >= end { panic("the best choice only leaves out what overlaps it") }
    for winner in winners[first..end] {
      rulings[entry.position].beaten_by.push_unique(earned[winner.position].offer.name)
    }
  }
}

// Lays the rider's work along a line that has a place for each minute and for each order. Stretches
// overlap on it if they share an order, or if one reaches into the other's guaranteed hour. Two
// orders that were accepted in the same minute stay apart.
fn as_option(stretch: Stretch, amount: Amount) -> Option {
  Option { start: Int(stretch.from) + stretch.first, end: Int(stretch.to) + stretch.end, amount }
}
