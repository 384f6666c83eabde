// Offers that guarantee what an hour will pay.
import ./awards { Award, Miss, Stretch, narrow_minutes, rupiah }
import ./offers { Amount, Guarantee, Offer }
import ./times { Minute, Span, hour }
import ./work { Work }

// What a rider did in one hour. The fares are from every district, since the rider did earn them,
// and the rest is from the offer's districts alone.
data Tally { online_minutes: Int, working_minutes: Int, deliveries: Int, fares: Size }

fn tally(offer: Offer, window: Span, work: Work) -> Tally {
  orders = work.accepted_in(window)
  Tally {
    online_minutes: work.online_minutes(window, offer.districts),
    working_minutes: work.working_minutes(window, offer.districts),
    deliveries: orders.count(order => order.outcome is :delivered and offer.covers(order.district)),
    fares: orders.sum(order => Int(order.fare)),
  }
}

fn top_up(terms: Guarantee, done: Tally) -> Amount? {
  claim (result is not none)
    == (done.online_minutes >= terms.min_online_minutes
      and done.working_minutes >= terms.min_working_minutes
      and done.deliveries >= terms.min_deliveries
      and done.fares < terms.amount)
  claim if result is some(amount) { done.fares + amount == terms.amount }

  // Nobody is paid for an hour that they weren't there for.
  claim if done.online_minutes == 0 { result is none }

  is_met = done.online_minutes >= terms.min_online_minutes
    and done.working_minutes >= terms.min_working_minutes
    and done.deliveries >= terms.min_deliveries
  if is_met { Amount.of(terms.amount - done.fares) } else { none }
}

// Each hour of the offer, with the terms that are in force throughout it.
fn hours(offer: Offer, versions: [Guarantee]) -> List<(Span, Guarantee)> {
  var found = List<(Span, Guarantee)>()
  for start in Int(offer.starts_at)..Int(offer.ends_at) by hour {
    terms = offers.in_force(versions, offer.ends_at, Minute(start))
      else panic("an offer starts when its first terms do")
    found.push((Span { start: Minute(start), end: Minute(start + hour) }, terms))
  }

  found
}

fn stretch_of(window: Span, work: Work) -> Stretch {
  Stretch {
    from: window.start,
    to: window.end,
    first: work.count_accepted_before(window.start),
    end: work.count_accepted_before(window.end),
  }
}

pub fn find_awards(offer: Offer, versions: [Guarantee], work: Work) -> List<Award> {
  var found = List<Award>()
  for (window, terms) in hours(offer, versions) {
    done = tally(offer, window, work)
    amount = top_up(terms, done) else continue
    found.push(Award {
      offer,
      amount,
      stretch: stretch_of(window, work),
      earned_at: window.start,
      explanation: "The hour from {window.start.clock(window.start.date())} was guaranteed "
        + "{rupiah(terms.amount)}, and its fares came to {rupiah(done.fares)}.",
    })
  }

  found
}

data Condition { name: Text, done: Int, needed: Int, margin: Int }

fn unmet_conditions(terms: Guarantee, done: Tally) -> List<Condition> {
  [
    Condition {
      name: "minutes online",
      done: done.online_minutes,
      needed: terms.min_online_minutes,
      margin: narrow_minutes,
    },
    Condition {
      name: "working minutes",
      done: done.working_minutes,
      needed: terms.min_working_minutes,
      margin: narrow_minutes,
    },
    Condition {
      name: "deliveries",
      done: done.deliveries,
      needed: terms.min_deliveries,
      margin: 1,
    },
  ].filter(condition => condition.done < condition.needed)
}

// Finds the hours in which the rider was online, and came close on each condition that they missed.
pub fn find_misses(offer: Offer, versions: [Guarantee], work: Work) -> List<Miss> {
  var found = List<Miss>()
  for (window, terms) in hours(offer, versions) {
    done = tally(offer, window, work)
    if done.online_minutes == 0 { continue }

    unmet = unmet_conditions(terms, done)
    is_narrow = unmet.all(condition => condition.needed - condition.done <= condition.margin)
    if unmet.is_empty() or not is_narrow { continue }

    amount = Amount.of(terms.amount - done.fares) else continue
    gaps = unmet.map(condition => "{condition.done} of the {condition.needed} {condition.name}")
    found.push(Miss {
      offer,
      amount,
      stretch: stretch_of(window, work),
      missed_at: window.start,
      reason: :hour_fell_short,
      explanation: "The hour from {window.start.clock(window.start.date())} had "
        + "{gaps.join(" and ")} needed for a guarantee of {rupiah(terms.amount)}.",
    })
  }

  found
}
