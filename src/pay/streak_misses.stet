// Explains the streaks that a rider nearly completed.
import time { Date }
import ./awards { Miss, Reason, narrow_minutes }
import ./offers { Amount, Offer, Streak }
import ./records { Order }
import ./streaks { Run }
import ./work { Work }

// An unfinished run that has a delivery, and what's needed to explain it.
data Attempt {
  offer: read Offer,
  work: read Work,
  run: read Run,
  terms: Streak,  // Those of its last delivery.
  listed_on: Date,
}

data Cause { amount: Amount, reason: Reason, explanation: Text }

// Each unfinished run gets the first explanation that fits, if any does.
pub fn find(offer: Offer, versions: [Streak], work: Work) -> List<Miss> {
  unfinished = streaks.find_runs(offer, versions, work).filter(run => run.ending is not :completed)
  var found = List<Miss>()
  for i, run in unfinished {
    if run.deliveries.is_empty() { continue }

    stretch = run.stretch(work)
    terms = run.terms(offer, versions, work)
    attempt = Attempt { offer, work, run, terms, listed_on: stretch.to.date() }
    cause = attempt.one_short()
      else attempt.one_break(unfinished.get(i + 1), versions)
      else attempt.other_terms(versions)
      else (if i == 0 { attempt.began_early() } else { none })
      else attempt.ended_late()
      else continue

    found.push(Miss {
      offer,
      amount: cause.amount,
      stretch,
      missed_at: stretch.to,
      reason: cause.reason,
      explanation: cause.explanation,
    })
  }

  found
}

fn Attempt.still_needed(self) -> Int { @terms.deliveries - @run.deliveries.size }

fn Attempt.cause(self, reason: Reason, sequel: Str) -> Cause {
  progress = "You had {@run.deliveries.size} of the {@terms.deliveries} deliveries in a row"
  Cause { amount: @terms.amount, reason, explanation: "{progress}, and {sequel}." }
}

fn Attempt.ending(self) -> Text {
  match @run.ending {
    :cancelled(reference) => "then you cancelled order {reference}"
    :left_districts(reference) => "then order {reference} was outside the offer's districts"
    :waited(minutes, allowed) => {
      wait = minutes.with_noun("minute", "minutes")
      "then you went {wait} without an order, where {allowed} were allowed"
    }
    :no_more_orders => {
      end = @offer.ends_at.clock(@listed_on)
      "then you delivered no other order that was accepted before the offer ended at {end}"
    }
    :completed => panic("an attempt is unfinished")
  }
}

fn Attempt.one_short(self) -> Cause? {
  if @still_needed() == 1 { @cause(:one_delivery_short, @ending()) } else { none }
}

// `following` has the deliveries that were left over between this break and the next. If those are
// one short by themselves, they get the explanation, so that one streak isn't reported twice.
fn Attempt.one_break(self, following: Run?, versions: [Streak]) -> Cause? {
  next = try following
  is_slight = match @run.ending {
    :cancelled(_) | :left_districts(_) => true
    :waited(minutes, allowed) => minutes - allowed <= narrow_minutes
    :no_more_orders | :completed => false
  }

  if not is_slight or next.deliveries.size < @still_needed() { return none }
  if next.deliveries.size == next.terms(@offer, versions, @work).deliveries - 1 { return none }
  @cause(:streak_broken, "{@ending()}. Without that one break, you'd have completed another streak")
}

// A delivery would have completed the run under terms that had just ended, or were about to begin.
fn Attempt.other_terms(self, versions: [Streak]) -> Cause? {
  for before, position in @run.deliveries {
    order = @work.orders[position]
    for i in offers.nearby(versions, @offer.ends_at, order.accepted_at, narrow_minutes) {
      if versions[i].deliveries > before + 1 { continue }

      period = offers.period_of(versions, i, @offer.ends_at)
      (reason, timing) = if order.accepted_at < period.start {
        (Reason.too_early, "began at {period.start.clock(@listed_on)}")
      } else {
        (Reason.too_late, "ended at {period.end.clock(@listed_on)}")
      }

      explanation = "Order {order.reference} made {before + 1} deliveries in a row, "
        + "but the terms that asked for only {versions[i].deliveries} {timing}."
      return Cause { amount: versions[i].amount, reason, explanation }
    }
  }

  none
}

// This is for the run that has what was left over before the offer's first break.
fn Attempt.began_early(self) -> Cause? {
  first = @work.count_accepted_before(@offer.starts_at - narrow_minutes)
  var count = 0
  for i in reverse first..@work.count_accepted_before(@offer.starts_at) {
    if @is_too_long(@work.waits[i + 1]) or @is_break(@work.orders[i]) { break }
    if @work.orders[i].outcome is :delivered { count += 1 }
  }

  if count < @still_needed() { return none }
  timing = "{narrow_minutes} minutes before the offer began at {@offer.starts_at.clock(@listed_on)}"
  @cause(:too_early, "accepted {count} more in the {timing}")
}

fn Attempt.ended_late(self) -> Cause? {
  if @run.ending is not :no_more_orders { return none }

  end = @work.count_accepted_before(@offer.ends_at + narrow_minutes)
  var count = 0
  for i in @work.count_accepted_before(@offer.ends_at)..end {
    if @is_too_long(@work.waits[i]) or @is_break(@work.orders[i]) { break }
    if @work.orders[i].outcome is :delivered { count += 1 }
  }

  if count < @still_needed() { return none }
  timing = "{narrow_minutes} minutes after the offer ended at {@offer.ends_at.clock(@listed_on)}"
  @cause(:too_late, "accepted {count} more in the {timing}")
}

fn Attempt.is_too_long(self, wait: Int) -> Bool {
  @terms.max_gap_minutes is some(allowed) and wait > allowed
}

fn Attempt.is_break(self, order: Order) -> Bool {
  order.outcome is :cancelled_by_rider or not @offer.covers(order.district)
}
