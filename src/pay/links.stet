// A streak ties together its group's choices in the hours that it spans, and an hour ties together
// the groups that would top it up. So one day's best choice can depend on a chain of other groups.
import ./offers { Offer }
import ./streaks
import ./times { Span }
import ./work { Work }

// Widens `days` until no such tie crosses either end.
pub fn widen(days: Span, published: [Offer], work: Work) -> Span {
  ties = find_ties(published, work)
  var linked = days
  for tie in ties.sorted_by(each => each.start) {
    if tie.start < linked.end { linked.end = max(linked.end, tie.end) }
  }

  for tie in reverse ties.sorted_by(each => each.end) {
    if tie.end > linked.start { linked.start = min(linked.start, tie.start) }
  }

  linked
}

// The hours of each completed streak whose group has a guarantee.
fn find_ties(published: [Offer], work: Work) -> List<Span> {
  guarantees = published.filter(offer => offer.terms is :guarantee(_))
  groups = Set.of(guarantees.filter_map(offer => offer.exclusive_group))

  var ties = List<Span>()
  for offer in published {
    :streak(versions) = offer.terms else continue
    if not groups.has(offer.exclusive_group else continue) { continue }
    for award in streaks.find_awards(offer, versions, work) {
      ties.push(Span {
        start: award.stretch.from.start_of_hour(),
        end: award.stretch.to.start_of_hour() + times.hour,
      })
    }
  }

  ties
}
