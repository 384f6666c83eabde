// Decides which bonuses apply, when some exclude others. The offers of one group never pay for the
// same work, and no hour is topped up twice.
part exclusive_misses, exclusive_rules, exclusive_lemmas

import ./awards { Award, Miss, Stretch, rupiah }
import ./choice { Lane, Option }
import ./offers { Amount, Offer }
import ./overlaps { Chosen }
import ./work { Work }

pub data Ruling {
  award: read Award,
  // The names of the offers that it gives way to. It applies if there's none.
  beaten_by: List<Text>,
}

pub fn Ruling.applies(self) -> Bool { @beaten_by.is_empty() }

// Returns a ruling for each award, in the same order. A tie goes to the one that ends first, then
// to one in no group, and then to the earlier in the list.
pub fn choose(earned: [Award]) -> List<Ruling> {
  proved require are_lined_up(earned)

  claim are_rulings_on(result, earned)
  claim is_fair(earned, applied(result))

  order = search_order(earned)
  options = order.map(position => as_option(earned[position]))
  is_chosen = choice.best(options)

  rulings = rule_on(earned, order, is_chosen, overlaps.rivals(options, is_chosen))
  proof the_best_options_are_fair(earned, order, options, is_chosen, applied(rulings))
  rulings
}

// `is_chosen` and `rivals` are about the awards as `order` lists them.
fn rule_on(earned: [Award], order: [Int], is_chosen: [Bool], rivals: [List<Int>]) -> List<Ruling> {
  proved require is_order_of(order, earned) and is_chosen.size == order.size

  claim are_rulings_on(result, earned) and in_order(applied(result), order) == is_chosen

  var rulings = List<Ruling>()
  for award in earned { rulings.push(Ruling { award, beaten_by: [] }) }

  for i, position in order {
    invariant every k in 0..order.size { rulings[order[k]].applies() == (k >= i or is_chosen[k]) }

    if is_chosen[i] { continue }
    names = name_offers(rulings, rivals[i].map(rival => order[rival]))
    rulings[position].beaten_by = names
  }

  rulings
}

// The names of the offers of the rulings at the positions `rivals`, each once.
fn name_offers(rulings: [Ruling], rivals: [Int]) -> List<Text> {
  claim not result.is_empty()

  // Most have just one, and a month may have thousands, so those aren't worth a Set each.
  if rivals is [only] { return [rulings[only].award.offer.name] }

  var names = Set<Text>()
  for position in rivals { names.add(rulings[position].award.offer.name) }
  if names.is_empty() {
    panic("the best choice only leaves out what clashes with it")
  }

  names.keys()
}

// The positions of the awards, in an order that suits `choice.best`. Its work multiplies with each
// group whose awards are mixed in among another's, and only the groups with a top-up have to be.
fn search_order(earned: [Award]) -> List<Int> {
  proved require are_lined_up(earned)
  claim is_order_of(result, earned) and keeps_lanes_by_end(result, earned)

  var mixed = Set<Text>()
  for award in earned {
    if award.offer.terms is :guarantee(_) { mixed.add(group_of(award)) }
  }

  turns = earned.map(award => {
    group = group_of(award)
    Turn {
      batch: if mixed.has(group) { "" } else { group },
      end: award.stretch.line_end(),
      has_group: group != "",
    }
  })

  List.filled_by(earned.size, i => i).sorted_by(i => turns[i])
}

data Turn { batch: Str, end: Int, has_group: Bool }
Turn is Ordered

fn group_of(award: Award) -> Str { award.offer.exclusive_group else "" }

// Lays the rider's work along a line that has a place for each minute and for each order. Stretches
// overlap on it if they share an order, or if one reaches into the other's guaranteed hour. Two
// orders that were accepted in the same minute stay apart.
fn as_option(award: Award) -> Option {
  claim stands_for(result, award)

  Option {
    lanes: lanes_of(award.offer, award.stretch),
    start: award.stretch.line_start(),
    end: award.stretch.line_end(),
    amount: award.amount,
  }
}

fn lanes_of(offer: Offer, stretch: Stretch) -> List<Lane> {
  var lanes = List<Lane>()
  if offer.exclusive_group is some(group) { lanes.push(:group(group)) }
  if offer.terms is :guarantee(_) { lanes.push(:hour(stretch.from)) }

  lanes
}
