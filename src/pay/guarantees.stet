// Offers that guarantee what an hour will pay.
import ./awards { Award, Miss, Stretch, narrow_minutes, rupiah }
import ./offers { Amount, Guarantee, Offer }
import ./times { Minute, Span, hour }
import ./work { Work }

// What a rider did in one hour. The fares are from every district, since the rider did earn them,
// and the rest is from the offer's districts alone.
data Tally { online_minutes: Int, working_minutes: Int, deliveries: Int, fares: Size }

spec fn count_deliveries(offer: Offer, window: Span, work: Work) -> Int {
  work.orders
    .filter(order => window.has(order.accepted_at))
    .count(order => order.outcome is :delivered and offer.covers(order.district))
}

spec fn total_fares(window: Span, work: Work) -> Int {
  work.orders.filter(order => window.has(order.accepted_at)).sum(order => order.fare)
}

fn tally(offer: Offer, window: Span, work: Work) -> Tally {
  claim result.online_minutes == work.count_online(window, offer.districts)
  claim result.working_minutes == work.count_working(window, offer.districts)
  claim result.deliveries == count_deliveries(offer, window, work)
  claim result.fares == total_fares(window, work)

  orders = work.accepted_in(window)
  Tally {
    online_minutes: work.online_minutes(window, offer.districts),
    working_minutes: work.working_minutes(window, offer.districts),
    deliveries: orders.count(order => order.outcome is :delivered and offer.covers(order.district)),
    fares: orders.sum(order => Int(order.fare)),
  }
}

fn top_up(terms: Guarantee, done: Tally) -> Amount? {
  claim (result is not none)
    == (done.online_minutes >= terms.min_online_minutes
      and done.working_minutes >= terms.min_working_minutes
      and done.deliveries >= terms.min_deliveries
      and done.fares < terms.amount)
  claim if result is some(amount) { done.fares + amount == terms.amount }

  // Nobody is paid for an hour that they weren't there for.
  claim if done.online_minutes == 0 { result is none }

  is_met = done.online_minutes >= terms.min_online_minutes
    and done.working_minutes >= terms.min_working_minutes
    and done.deliveries >= terms.min_deliveries
  if is_met { Amount.of(terms.amount - done.fares) } else { none }
}

pub spec fn is_hour_of(offer: Offer, window: Span) -> Bool {
  offer.starts_at <= window.start < offer.ends_at
    and (Int(window.start) - Int(offer.starts_at)) % 60 == 0
    and Int(window.end) == Int(window.start) + 60
}

// Each hour of the offer, with the terms that are in force throughout it.
fn hours(offer: Offer, versions: [Guarantee]) -> List<(Span, Guarantee)> {
  claim Int(offer.starts_at) + 60 * result.size >= Int(offer.ends_at)
  claim every i in 0..result.size {
    (window, terms) = result[i]
    Int(window.start) == Int(offer.starts_at) + 60 * i
      and is_hour_of(offer, window)
      and offers.in_force(versions, offer.ends_at, window.start) == terms
  }

  var found = List<(Span, Guarantee)>()
  for start in Int(offer.starts_at)..Int(offer.ends_at) by hour {
    terms = offers.in_force(versions, offer.ends_at, Minute(start))
      else panic("an offer starts when its first terms do")
    found.push((Span { start: Minute(start), end: Minute(start + hour) }, terms))
  }

  found
}

fn stretch_of(window: Span, work: Work) -> Stretch {
  claim result.from == window.start and result.to == window.end
  claim if Int(window.end) == Int(window.start) + 60 { result.is_hour_of(work) }

  Stretch {
    from: window.start,
    to: window.end,
    first: work.count_accepted_before(window.start),
    end: work.count_accepted_before(window.end),
  }
}

// What the offer owes for this hour, which may be nothing.
pub spec fn owed(offer: Offer, versions: [Guarantee], window: Span, work: Work) -> Int {
  terms = offers.in_force(versions, offer.ends_at, window.start) else return 0
  is_met = work.count_online(window, offer.districts) >= terms.min_online_minutes
    and work.count_working(window, offer.districts) >= terms.min_working_minutes
    and count_deliveries(offer, window, work) >= terms.min_deliveries
  if is_met { max(terms.amount - total_fares(window, work), 0) } else { 0 }
}

pub spec fn is_earned(award: Award, versions: [Guarantee], work: Work) -> Bool {
  window = Span { start: award.stretch.from, end: award.stretch.to }
  award.stretch.is_hour_of(work)
    and is_hour_of(award.offer, window)
    and award.earned_at == window.start
    and award.amount == owed(award.offer, versions, window, work)
}

pub fn find_awards(offer: Offer, versions: [Guarantee], work: Work) -> List<Award> {
  claim every award in result {
    identical(award.offer, offer) and is_earned(award, versions, work)
  }

  // No hour is left out, or paid twice.
  claim every window: Span {
    if is_hour_of(offer, window) and owed(offer, versions, window, work) > 0 {
      any award in result { award.stretch.from == window.start }
    }
  }

  claim awards.are_in_turn(result)

  var found = List<Award>()
  for i, (window, terms) in hours(offer, versions) {
    spec next = Int(offer.starts_at) + 60 * i

    invariant every award in found {
      identical(award.offer, offer)
        and is_earned(award, versions, work)
        and Int(award.stretch.to) <= next
    }

    invariant every past: Span {
      if Int(past.start) < next
          and is_hour_of(offer, past)
          and owed(offer, versions, past, work) > 0 {
        any award in found { award.stretch.from == past.start }
      }
    }

    done = tally(offer, window, work)
    amount = top_up(terms, done) else continue
    stretch = stretch_of(window, work)
    prove every award in found { award.stretch.end <= stretch.first } by {
      awards.later_hours_have_later_orders(award.stretch, stretch, work)
    }

    found.push(Award {
      offer,
      amount,
      stretch,
      earned_at: window.start,
      explanation: "The hour from {window.start.clock(window.start.date())} was guaranteed "
        + "{rupiah(terms.amount)}, and its fares came to {rupiah(done.fares)}.",
    })
  }

  found
}

data Condition { name: Text, done: Int, needed: Int, margin: Int }

fn unmet_conditions(terms: Guarantee, done: Tally) -> List<Condition> {
  [
    Condition {
      name: "minutes online",
      done: done.online_minutes,
      needed: terms.min_online_minutes,
      margin: narrow_minutes,
    },
    Condition {
      name: "working minutes",
      done: done.working_minutes,
      needed: terms.min_working_minutes,
      margin: narrow_minutes,
    },
    Condition {
      name: "deliveries",
      done: done.deliveries,
      needed: terms.min_deliveries,
      margin: 1,
    },
  ].filter(condition => condition.done < condition.needed)
}

// What the hour would have been topped up by, if it narrowly missed that, and otherwise 0.
pub spec fn narrowly_missed(offer: Offer, versions: [Guarantee], window: Span, work: Work) -> Int {
  terms = offers.in_force(versions, offer.ends_at, window.start) else return 0
  if owed(offer, versions, window, work) > 0 { return 0 }
  is_close = work.count_online(window, offer.districts) >= max(terms.min_online_minutes - 10, 1)
    and work.count_working(window, offer.districts) >= terms.min_working_minutes - 10
    and count_deliveries(offer, window, work) >= Int(terms.min_deliveries) - 1
  if is_close { max(terms.amount - total_fares(window, work), 0) } else { 0 }
}

pub spec fn is_true(miss: Miss, versions: [Guarantee], work: Work) -> Bool {
  window = Span { start: miss.stretch.from, end: miss.stretch.to }
  miss.stretch.is_hour_of(work)
    and is_hour_of(miss.offer, window)
    and miss.missed_at == window.start
    and 0 < miss.amount == narrowly_missed(miss.offer, versions, window, work)
}

// Finds the hours in which the rider was online, and came close on each condition that they missed.
pub fn find_misses(offer: Offer, versions: [Guarantee], work: Work) -> List<Miss> {
  claim every miss in result {
    identical(miss.offer, offer) and is_true(miss, versions, work)
  }

  claim every window: Span {
    if is_hour_of(offer, window) and narrowly_missed(offer, versions, window, work) > 0 {
      any miss in result { miss.missed_at == window.start }
    }
  }

  var found = List<Miss>()
  for i, (window, terms) in hours(offer, versions) {
    invariant every miss in found {
      identical(miss.offer, offer) and is_true(miss, versions, work)
    }

    invariant every past: Span {
      if Int(past.start) < Int(offer.starts_at) + 60 * i
          and is_hour_of(offer, past)
          and narrowly_missed(offer, versions, past, work) > 0 {
        any miss in found { miss.missed_at == past.start }
      }
    }

    done = tally(offer, window, work)
    if done.online_minutes == 0 { continue }

    unmet = unmet_conditions(terms, done)
    is_narrow = unmet.all(condition => condition.needed - condition.done <= condition.margin)
    if unmet.is_empty() or not is_narrow { continue }

    amount = Amount.of(terms.amount - done.fares) else continue
    gaps = unmet.map(condition => "{condition.done} of the {condition.needed} {condition.name}")
    found.push(Miss {
      offer,
      amount,
      stretch: stretch_of(window, work),
      missed_at: window.start,
      reason: :hour_fell_short,
      explanation: "The hour from {window.start.clock(window.start.date())} had "
        + "{gaps.join(" and ")} needed for a guarantee of {rupiah(terms.amount)}.",
    })
  }

  found
}
