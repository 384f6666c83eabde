// A streak ties together its group's choices in the hours that it spans, and an hour ties together
// the groups that would top it up. So one day's best choice can depend on a chain of other groups.
import ./offers { Offer }
import ./records { Label }
import ./streak_misses
import ./streaks
import ./times { Span }
import ./work { Work }

// Widens `days` until no such tie crosses either end.
pub fn widen(days: Span, published: [Offer], work: Work) -> Span {
  guarantees = published.filter(offer => offer.terms is :guarantee(_))
  groups = Set.of(guarantees.filter_map(offer => offer.exclusive_group))
  ties = find_ties(published, groups, work)
  var linked = with_missed_streaks(days, published, groups, work)
  for tie in ties.sorted_by(each => each.start) {
    if tie.start < linked.end { linked.end = max(linked.end, tie.end) }
  }

  for tie in reverse ties.sorted_by(each => each.end) {
    if tie.end > linked.start { linked.start = min(linked.start, tie.start) }
  }

  linked
}

// A streak's near miss depends on what's paid in the hours that it spans, which may be before
// `days`.
fn with_missed_streaks(days: Span, published: [Offer], groups: Set<Label>, work: Work) -> Span {
  var start = days.start
  for offer in published {
    :streak(versions) = offer.terms else continue
    if not groups.has(offer.exclusive_group else continue) { continue }
    if not offer.window().has(days.start) { continue }
    for miss in streak_misses.find(offer, versions, work) {
      if days.has(miss.missed_at) { start = min(start, miss.stretch.from.start_of_hour()) }
    }
  }

  Span { ..days, start }
}

// The hours of each completed streak of `groups`, which are those with a guarantee.
fn find_ties(published: [Offer], groups: Set<Label>, work: Work) -> List<Span> {
  var ties = List<Span>()
  for offer in published {
    :streak(versions) = offer.terms else continue
    if not groups.has(offer.exclusive_group else continue) { continue }
    for award in streaks.find_awards(offer, versions, work) {
      ties.push(Span {
        start: award.stretch.from.start_of_hour(),
        end: award.stretch.to.start_of_hour() + times.hour,
      })
    }
  }

  ties
}
