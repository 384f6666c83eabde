// One order would have given the rider another streak, under terms that had just ended or were
// about to begin. Each other order keeps its own.
part of streak_misses

// The causes are listed by order and then by version, and a tie goes to the first.
fn Attempt.other_terms(self) -> Cause? {
  (@shorter_streaks() + @longer_waits()).max_by(cause => cause.amount)
}

// A version that was in force near an order's acceptance. `timing` says when it began or ended.
data Nearby { terms: Streak, reason: Reason, timing: Text }

// It leaves out those that the order's wait was too long for, since a break never adds a streak.
fn Attempt.versions_near(self, position: Int) -> List<Nearby> {
  accepted_at = @work.orders[position].accepted_at
  offers.nearby(@versions, @offer.ends_at, accepted_at, narrow_minutes).filter_map(i => {
    terms = @versions[i]
    if terms.limit_broken_by(@work.waits[position]) is not none { return none }

    period = offers.period_of(@versions, i, @offer.ends_at)
    if accepted_at < period.start {
      Nearby { terms, reason: :too_early, timing: "began at {period.start.clock(@listed_on)}" }
    } else {
      Nearby { terms, reason: :too_late, timing: "ended at {period.end.clock(@listed_on)}" }
    }
  })
}

// A delivery of the stint would have completed a streak, and the rest would have begun afresh.
fn Attempt.shorter_streaks(self) -> List<Cause> {
  stint = @terms_of(@since_break)
  totals = totals_from(stint)
  var causes = List<Cause>(), first = 0
  for i, position in @since_break {
    count = i - first + 1
    (real, rest) = (totals[first], totals[i + 1])
    if count >= stint[i].deliveries { first = i + 1 }
    if 1 + rest.streaks <= real.streaks { continue }

    for version in @versions_near(position) {
      if version.terms.deliveries > count { continue }

      var explanation =
        "Order {@work.orders[position].reference} made {count} deliveries in a row, "
          + "but the terms that asked for only {version.terms.deliveries} {version.timing}."
      if real.streaks > 0 {
        explanation.add(
          " With a streak that ended there, your later deliveries would have completed one more."
        )
      }

      amount = version.terms.amount + rest.amount - real.amount
      causes.push(Cause { amount, reason: version.reason, explanation })
    }
  }

  causes
}

// The wait that ended the run would have been allowed.
fn Attempt.longer_waits(self) -> List<Cause> {
  :waited(position, _) = @run.ending else return []
  deliveries = @after_break else return []
  var next = @terms_of(deliveries)
  own = completed_by(next)

  var causes = List<Cause>()
  for version in @versions_near(position) {
    // The order that ended the wait may not be a delivery.
    if deliveries.first() == position { next[0] = version.terms }
    missed = @added_by(after: next, own: own) else continue
    sequel = "{@ending()}. Order {@work.orders[position].reference} ended that wait, "
      + "but the terms that allowed it {version.timing}"
    causes.push(@cause(version.reason, missed, sequel))
  }

  causes
}

data Total { streaks: Int = 0, amount: Int = 0 }

// What `completed_by(deliveries[first..])` comes to, for each `first`. A stint may have thousands
// of deliveries, so they aren't gone through again for each.
fn totals_from(deliveries: [Streak]) -> List<Total> {
  // A run that begins later is never completed sooner.
  var completed_at = List<Int>(), last = 0
  for first in 0..deliveries.size {
    while last < deliveries.size and last - first + 1 < deliveries[last].deliveries { last += 1 }
    completed_at.push(last)
  }

  var totals = List.filled(deliveries.size + 1, Total {})
  for first, position in reverse completed_at {
    terms = deliveries.get(position) else continue
    rest = totals[position + 1]
    totals[first] = Total { streaks: 1 + rest.streaks, amount: terms.amount + rest.amount }
  }

  totals
}
