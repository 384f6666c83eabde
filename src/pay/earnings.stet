// The bonuses whose conditions a rider met, before any gives way to another.
import ./awards { Award }
import ./exclusive
import ./guarantees
import ./offers { Offer }
import ./per_order
import ./streaks
import ./times { Span }
import ./work { Work }

pub spec fn is_earned(award: Award, work: Work) -> Bool {
  match award.offer.terms {
    :per_order(versions) => per_order.is_earned(award, versions, work)
    :guarantee(versions) => guarantees.is_earned(award, versions, work)
    :streak(versions) => streaks.is_earned(award, versions, work)
  }
}

// There's an award for each order, hour or streak that this offer owes something for.
pub spec fn has_all_from(offer: Offer, earned: [Award], work: Work) -> Bool {
  match offer.terms {
    :per_order(versions) => every i in 0..work.orders.size {
      if per_order.is_due(work.orders[i], offer, versions) {
        any award in earned { identical(award.offer, offer) and award.stretch.first == i }
      }
    }
    :guarantee(versions) => every window: Span {
      if guarantees.is_hour_of(offer, window)
          and guarantees.owed(offer, versions, window, work) > 0 {
        any award in earned {
          identical(award.offer, offer) and award.stretch.from == window.start
        }
      }
    }
    :streak(versions) => every i in 0..work.orders.size {
      if streaks.completes(offer, versions, work, i) {
        any award in earned { identical(award.offer, offer) and award.stretch.end == i + 1 }
      }
    }
  }
}

spec fn have_own_ids(published: [Offer]) -> Bool {
  every j in 0..published.size {
    every i in 0..j { published[i].id != published[j].id }
  }
}

// No offer has two awards for one order or one hour.
spec fn has_no_repeat(earned: [Award]) -> Bool {
  every j in 0..earned.size {
    every i in 0..j {
      (a, b) = (earned[i].stretch, earned[j].stretch)
      if earned[i].offer.id == earned[j].offer.id { a.end <= b.first and a.to <= b.from }
    }
  }
}

// `earned` has all that the offers owe, and nothing else.
pub spec fn are_owed(earned: [Award], published: [Offer], work: Work) -> Bool {
  (every award in earned {
    is_earned(award, work) and any offer in published { identical(award.offer, offer) }
  })
    and (every offer in published { has_all_from(offer, earned, work) })
    and (has_no_repeat(earned) or not have_own_ids(published))
}

pub fn find(published: [Offer], work: Work) -> List<Award> {
  claim are_owed(result, published, work)
  claim exclusive.are_lined_up(result)

  var earned = List<Award>()
  for offer in published { earned.append(find_for(offer, work)) }

  proof exclusive.one_riders_awards_line_up(earned, work)
  earned
}

spec fn are_owed_by(found: [Award], offer: Offer, work: Work) -> Bool {
  (every award in found { identical(award.offer, offer) and is_earned(award, work) })
    and has_all_from(offer, found, work)
    and awards.are_in_turn(found)
}

fn find_for(offer: Offer, work: Work) -> List<Award> {
  claim are_owed_by(result, offer, work)

  match offer.terms {
    :per_order(versions) => per_order.find_awards(offer, versions, work)
    :guarantee(versions) => guarantees.find_awards(offer, versions, work)
    :streak(versions) => streaks.find_awards(offer, versions, work)
  }
}
