// Explains the streaks that a rider nearly completed.
part streak_other_terms, streak_totals

import time { Date }
import ./awards { Miss, Reason, narrow_minutes }
import ./offers { Offer, Streak }
import ./records { Order }
import ./streaks { Run }
import ./times { Minute }
import ./work { Work }

// An order that counts toward a streak, by its position in the rider's orders, and the terms that
// judge it.
data Delivery { position: Int, terms: Streak }

// An order from before the offer is judged by its first terms, and one from after it by its last.
fn terms_for(order: Order, versions: [Streak]) -> Streak {
  begun = versions.partition_point(version => version.from <= order.accepted_at)
  versions[max(begun - 1, 0)]
}

fn as_delivery(position: Int, versions: [Streak], work: Work) -> Delivery {
  Delivery { position, terms: terms_for(work.orders[position], versions) }
}

// The deliveries between one break and the next. `run` has those that were left over after any
// completed streaks.
data Stint { deliveries: List<Delivery>, run: Run }

fn find_stints(offer: Offer, versions: [Streak], work: Work) -> List<Stint> {
  var stints = List<Stint>(), deliveries = List<Delivery>()
  for run in streaks.find_runs(offer, versions, work) {
    for position in run.deliveries { deliveries.push(as_delivery(position, versions, work)) }
    if run.ending is not :completed {
      stints.push(Stint { deliveries: replace(edit deliveries, []), run })
    }
  }

  stints
}

// An unfinished run that has a delivery, and what's needed to explain it.
data Attempt {
  offer: read Offer,
  versions: [Streak],
  work: read Work,
  run: read Run,
  is_first_stint: Bool,
  since_break: [Delivery],   // The deliveries of its stint.
  after_break: [Delivery]?,  // Those of the next, if the break between them may be blamed.
  terms: Streak,             // Those of its last delivery.
  listed_on: Date,
}

// `amount` is what the offer's streaks would have gained in all, which may be nothing, or a loss.
data Cause { amount: Int, reason: Reason, explanation: Text }

// Each unfinished run gets the first explanation that fits, if any does and it would have paid.
pub fn find(offer: Offer, versions: [Streak], work: Work) -> List<Miss> {
  claim every miss in result {
    identical(miss.offer, offer) and miss.stretch.is_run_of(work)
  }

  stints = find_stints(offer, versions, work)
  var found = List<Miss>()
  for i, stint in stints {
    run = stint.run
    if run.deliveries.is_empty() { continue }

    // If the next stint ends one short by itself, it gets the explanation, so that one streak isn't
    // reported twice.
    after_break = if stints.get(i + 1) is some(next)
        and not is_one_short(next.run, offer, versions, work) {
      some(next.deliveries[..])
    } else {
      none
    }

    stretch = run.stretch(work)
    attempt = Attempt {
      offer,
      versions,
      work,
      run,
      is_first_stint: i == 0,
      since_break: stint.deliveries,
      after_break,
      terms: run.terms(offer, versions, work),
      listed_on: stretch.to.date(),
    }

    cause = attempt.one_short()
      else attempt.one_break()
      else attempt.other_terms()
      else attempt.began_early()
      else attempt.ended_late()
      else continue
    if cause.amount <= 0 { continue }

    found.push(Miss {
      offer,
      amount: cause.amount,
      stretch,
      missed_at: stretch.to,
      reason: cause.reason,
      explanation: cause.explanation,
    })
  }

  found
}

fn is_one_short(run: Run, offer: Offer, versions: [Streak], work: Work) -> Bool {
  not run.deliveries.is_empty()
    and run.deliveries.size == run.terms(offer, versions, work).deliveries - 1
}

fn Attempt.cause(self, reason: Reason, missed: Total, sequel: Str) -> Cause {
  progress = "You had {@run.deliveries.size} of the {@terms.deliveries} deliveries in a row"
  var explanation = "{progress}, and {sequel}."
  if missed.last_length != @terms.deliveries {
    explanation.add(" The terms had changed, so it would have needed {missed.last_length}.")
  }

  Cause { amount: missed.amount, reason, explanation }
}

fn Attempt.ending(self) -> Text {
  match @run.ending {
    :cancelled(position) => "then you cancelled order {@work.orders[position].reference}"
    :left_districts(position) => {
      "then order {@work.orders[position].reference} was outside the offer's districts"
    }
    :waited(position, allowed) => {
      wait = @work.waits[position].with_noun("minute", "minutes")
      "then you went {wait} without an order, where {allowed} were allowed"
    }
    :no_more_orders => {
      end = @offer.ends_at.clock(@listed_on)
      "then you delivered no other order that was accepted before the offer ended at {end}"
    }
    :completed => panic("an attempt is unfinished")
  }
}

fn Attempt.one_short(self) -> Cause? {
  if not is_one_short(@run, @offer, @versions, @work) { return none }
  @cause(:one_delivery_short, Total.of_one(@terms), @ending())
}

fn Attempt.one_break(self) -> Cause? {
  is_slight = match @run.ending {
    :cancelled(_) | :left_districts(_) => true
    :waited(position, allowed) => @work.waits[position] - allowed <= narrow_minutes
    :no_more_orders | :completed => false
  }

  if not is_slight { return none }
  if @gain_without_break(counted: none) is some(missed) {
    sequel = "{@ending()}. Without that one break, you'd have completed another streak"
    return @cause(:streak_broken, missed, sequel)
  }

  missed = try @gain_without_break(as_delivery(try @could_have_counted(), @versions, @work))
  sequel = "{@ending()}. That order had to count as a delivery for you to complete another streak"
  @cause(:streak_broken, missed, sequel)
}

// What she'd have gained if the stint had run on into the next. `counted` is the order at the
// break, if it's to count in some way that it didn't: as a delivery, or under other terms.
fn Attempt.gain_without_break(self, counted: Delivery?) -> Total? {
  next = try @after_break
  joined = match counted {
    none => @since_break + next
    some(delivery) =>
      @since_break + [delivery] + next.filter(other => other.position != delivery.position)
  }

  total_of(joined).gain_over(total_of(@since_break).followed_by(total_of(next)))
}

// The order that broke the run, if just one thing kept it from being a delivery that counts.
fn Attempt.could_have_counted(self) -> Int? {
  match @run.ending {
    :cancelled(position) if @offer.covers(@work.orders[position].district) => position
    :left_districts(position) if @work.orders[position].outcome is :delivered => position
    else => none
  }
}

fn Attempt.began_early(self) -> Cause? {
  if not @is_first_stint { return none }
  start = @offer.starts_at
  early = @accepted_between(start - narrow_minutes, start)
  @just_outside(early.reversed(), :too_early, "before the offer began at {start.clock(@listed_on)}")
}

fn Attempt.ended_late(self) -> Cause? {
  if @run.ending is not :no_more_orders { return none }
  end = @offer.ends_at
  late = @accepted_between(end, end + narrow_minutes)
  @just_outside(late, :too_late, "after the offer ended at {end.clock(@listed_on)}")
}

fn Attempt.accepted_between(self, start: Minute, end: Minute) -> List<Int> {
  first = @work.count_accepted_before(start)
  List.filled_by(@work.count_accepted_before(end) - first, i => first + i)
}

// The stint would have gone on through some orders outside the offer, as far as the first break.
// `positions` has those orders, with the nearest to the offer first.
fn Attempt.just_outside(self, positions: [Int], reason: Reason, timing: Str) -> Cause? {
  var extra = List<Delivery>()
  for i in positions {
    order = @work.orders[i]

    // An early order is parted from the stint by the wait after it, and a late one by its own.
    waiting = if order.accepted_at < @offer.starts_at { i + 1 } else { i }
    if @waited_too_long(waiting) or @is_break(order) { break }
    if order.outcome is :delivered { extra.push(as_delivery(i, @versions, @work)) }
  }

  if extra.is_empty() { return none }
  joined = (@since_break + extra).sorted_by(delivery => delivery.position)
  missed = try total_of(joined).gain_over(total_of(@since_break))
  @cause(reason, missed, "accepted {extra.size} more in the {narrow_minutes} minutes {timing}")
}

fn Attempt.waited_too_long(self, position: Int) -> Bool {
  terms_for(@work.orders[position], @versions).limit_broken_by(@work.waits[position]) is not none
}

fn Attempt.is_break(self, order: Order) -> Bool {
  order.outcome is :cancelled_by_rider or not @offer.covers(order.district)
}
