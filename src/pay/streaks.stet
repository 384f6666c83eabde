// Offers that pay for an unbroken run of deliveries. Each order is judged by the terms in force
// when it was accepted, so the last of a run decides how long that has to be, and what it pays.
import ./awards { Award, Stretch, rupiah }
import ./offers { Offer, Streak }
import ./records { Order }
import ./work { Work }

// A try at a streak. Its deliveries are positions in the rider's orders, and there may be none.
pub data Run { deliveries: List<Int>, ending: Ending }

// A `position` is that of the order that broke the run, or that came too late for it.
pub type Ending =
  | completed
  | cancelled(position: Int)
  | left_districts(position: Int)
  | waited(position: Int, allowed: Int)
  | no_more_orders

fn terms_for(order: Order, offer: Offer, versions: [Streak]) -> Streak {
  offers.in_force(versions, offer.ends_at, order.accepted_at)
    else panic("the order was accepted during the offer")
}

// The terms that judge the rider's order `i`, if it was accepted during the offer.
pub spec fn terms_at(offer: Offer, versions: [Streak], work: Work, i: Int) -> Streak? {
  order = try work.orders.get(i)
  if order.accepted_at < offer.starts_at { return none }
  offers.in_force(versions, offer.ends_at, order.accepted_at)
}

spec fn is_break(offer: Offer, order: Order) -> Bool {
  order.outcome is :cancelled_by_rider or not offer.covers(order.district)
}

spec fn came_too_late(offer: Offer, versions: [Streak], work: Work, i: Int) -> Bool {
  terms_at(offer, versions, work, i) is some(terms)
    and terms.max_gap_minutes is some(allowed)
    and work.waits.get(i) is some(wait)
    and wait > allowed
}

// How many deliveries the rider has toward the next streak, after their first `count` orders.
spec fn progress(offer: Offer, versions: [Streak], work: Work, count: Int) -> Int {
  if not (0 < count <= work.orders.size) { return 0 }
  i = count - 1
  terms = terms_at(offer, versions, work, i) else return 0
  if is_break(offer, work.orders[i]) { return 0 }

  kept = if came_too_late(offer, versions, work, i) {
    0
  } else {
    progress(offer, versions, work, i)
  }

  if work.orders[i].outcome is not :delivered { return kept }
  if kept + 1 >= terms.deliveries { 0 } else { kept + 1 }
}

// Whether order `i` is the last of a streak.
pub spec fn completes(offer: Offer, versions: [Streak], work: Work, i: Int) -> Bool {
  terms_at(offer, versions, work, i) is some(terms)
    and work.orders[i].outcome is :delivered
    and offer.covers(work.orders[i].district)
    and not came_too_late(offer, versions, work, i)
    and progress(offer, versions, work, i) + 1 >= terms.deliveries
}

// Nothing breaks a run from order `first` up to order `end`, and it's all during the offer.
spec fn is_unbroken(offer: Offer, versions: [Streak], work: Work, first: Int, end: Int) -> Bool {
  0 <= first < end <= work.orders.size and every i in first..end {
    terms_at(offer, versions, work, i) is not none
      and not is_break(offer, work.orders[i])
      and (i == first or not came_too_late(offer, versions, work, i))
  }
}

spec fn is_streak(offer: Offer, versions: [Streak], work: Work, first: Int, last: Int) -> Bool {
  is_unbroken(offer, versions, work, first, last + 1)
    and completes(offer, versions, work, last)
    and terms_at(offer, versions, work, last) is some(terms)
    and work.orders[first..last + 1].count(order => order.outcome is :delivered) >= terms.deliveries
}

spec fn Run.first(self) -> Int { @deliveries.first() else -1 }

spec fn Run.last(self) -> Int { @deliveries.last() else -1 }

// The completed runs are the streaks among the first `count` orders, each once and in turn.
spec fn has_the_streaks(
  runs: [Run],
  offer: Offer,
  versions: [Streak],
  work: Work,
  count: Int,
) -> Bool {
  are_streaks = every run in runs {
    if run.ending is :completed { is_streak(offer, versions, work, run.first(), run.last()) }
  }

  are_in_turn = every j in 0..runs.size {
    every i in 0..j {
      if runs[i].ending is :completed and runs[j].ending is :completed {
        runs[i].last() < runs[j].first()
      }
    }
  }

  are_streaks and are_in_turn and every i in 0..count {
    if completes(offer, versions, work, i) {
      any run in runs { run.ending is :completed and run.last() == i }
    }
  }
}

// Splits the orders that were accepted during the offer into runs. The last is never completed.
pub fn find_runs(offer: Offer, versions: [Streak], work: Work) -> List<Run> {
  claim has_the_streaks(result, offer, versions, work, work.orders.size)

  var runs = List<Run>(), deliveries = List<Int>()
  for i in work.count_accepted_before(offer.starts_at)..work.count_accepted_before(offer.ends_at) {
    spec first = deliveries.first() else i

    invariant deliveries.size == progress(offer, versions, work, i)
    invariant deliveries.is_empty() or is_unbroken(offer, versions, work, first, i)
    invariant deliveries.is_empty()
      or deliveries.size == work.orders[first..i].count(each => each.outcome is :delivered)
    invariant every run in runs { run.ending is not :completed or run.last() < first }
    invariant has_the_streaks(runs, offer, versions, work, i)

    order = work.orders[i]
    terms = terms_for(order, offer, versions)
    if terms.limit_broken_by(work.waits[i]) is some(allowed) {
      end_run(edit runs, edit deliveries, :waited(position: i, allowed: allowed))
    }

    match order.outcome {
      :cancelled_by_rider => end_run(edit runs, edit deliveries, :cancelled(position: i))
      _ if not offer.covers(order.district) => {
        end_run(edit runs, edit deliveries, :left_districts(position: i))
      }
      :cancelled_by_customer => {}
      :delivered => {
        deliveries.push(i)
        if deliveries.size >= terms.deliveries { end_run(edit runs, edit deliveries, :completed) }
      }
    }
  }

  end_run(edit runs, edit deliveries, :no_more_orders)
  runs
}

fn end_run(edit runs: List<Run>, edit deliveries: List<Int>, take ending: Ending) {
  runs.push(Run { deliveries: replace(edit deliveries, []), ending })
}

pub fn Run.stretch(self, work: Work) -> Stretch {
  require not @deliveries.is_empty() and @deliveries[0] <= @deliveries[@deliveries.size - 1]

  (first, last) = (@deliveries[0], @deliveries[@deliveries.size - 1])
  Stretch {
    from: work.orders[first].accepted_at,
    to: work.orders[last].accepted_at,
    first,
    end: last + 1,
  }
}

// The run must have a delivery.
pub fn Run.terms(self, offer: Offer, versions: [Streak], work: Work) -> Streak {
  terms_for(work.orders[@deliveries[@deliveries.size - 1]], offer, versions)
}

// It's for an unbroken run that's long enough by its last order's terms, and pays what those do.
pub spec fn is_earned(award: Award, versions: [Streak], work: Work) -> Bool {
  last = award.stretch.end - 1
  award.stretch.is_run_of(work)
    and award.earned_at == award.stretch.to
    and is_streak(award.offer, versions, work, award.stretch.first, last)
    and terms_at(award.offer, versions, work, last) is some(terms)
    and award.amount == terms.amount
}

pub fn find_awards(offer: Offer, versions: [Streak], work: Work) -> List<Award> {
  claim every award in result {
    identical(award.offer, offer) and is_earned(award, versions, work)
  }

  // No streak is left out, and no order counts toward two.
  claim every i in 0..work.orders.size {
    if completes(offer, versions, work, i) {
      any award in result { award.stretch.end == i + 1 }
    }
  }

  claim awards.are_in_turn(result)

  runs = find_runs(offer, versions, work)
  var found = List<Award>()
  for done, run in runs {
    invariant every award in found {
      identical(award.offer, offer) and is_earned(award, versions, work)
    }

    invariant every k in 0..done {
      if runs[k].ending is :completed {
        any award in found { award.stretch.end == runs[k].last() + 1 }
      }
    }

    invariant every k in done..runs.size {
      every award in found {
        runs[k].ending is not :completed or award.stretch.end <= runs[k].first()
      }
    }

    invariant awards.are_in_turn(found)

    if run.ending is not :completed { continue }
    stretch = run.stretch(work)
    date = stretch.to.date()
    terms = run.terms(offer, versions, work)
    found.push(Award {
      offer,
      amount: terms.amount,
      stretch,
      earned_at: stretch.to,
      explanation: "{run.deliveries.size} deliveries in a row, accepted from "
        + "{stretch.from.clock(date)} to {stretch.to.clock(date)}, earned {rupiah(terms.amount)}.",
    })
  }

  found
}
