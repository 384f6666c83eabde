// One order would have given the rider another streak, under terms that had just ended or were
// about to begin. Each other order keeps its own.
part of streak_misses

// The causes are listed by order and then by version, and a tie goes to the first.
fn Attempt.other_terms(self) -> Cause? {
  (@shorter_streaks() + @longer_waits()).max_by(cause => cause.amount)
}

// A version that was in force near an order's acceptance. `timing` says when it began or ended.
data Nearby { terms: Streak, reason: Reason, timing: Text }

// It leaves out those that the order's wait was too long for, since a break never adds a streak.
fn Attempt.versions_near(self, position: Int) -> List<Nearby> {
  accepted_at = @work.orders[position].accepted_at
  offers.nearby(@versions, @offer.ends_at, accepted_at, narrow_minutes).filter_map(i => {
    terms = @versions[i]
    if terms.limit_broken_by(@work.waits[position]) is not none { return none }

    period = offers.period_of(@versions, i, @offer.ends_at)
    if accepted_at < period.start {
      Nearby { terms, reason: :too_early, timing: "began at {period.start.clock(@listed_on)}" }
    } else {
      Nearby { terms, reason: :too_late, timing: "ended at {period.end.clock(@listed_on)}" }
    }
  })
}

// A delivery of the stint would have completed a streak, and the rest would have begun afresh.
fn Attempt.shorter_streaks(self) -> List<Cause> {
  totals = totals_from(@since_break)
  var causes = List<Cause>(), first = 0
  for i, delivery in @since_break {
    count = i - first + 1
    (real, rest) = (totals[first], totals[i + 1])
    if count >= delivery.terms.deliveries { first = i + 1 }

    // No terms could add a streak here, so it isn't worth searching the versions.
    if rest.streaks < real.streaks { continue }

    for version in @versions_near(delivery.position) {
      if version.terms.deliveries > count { continue }
      missed = Total.of_one(version.terms).followed_by(rest).gain_over(real) else continue

      var explanation =
        "Order {@work.orders[delivery.position].reference} made {count} deliveries in a row, "
          + "but the terms that asked for only {version.terms.deliveries} {version.timing}."
      if real.streaks > 0 {
        explanation.add(
          " With a streak that ended there, your later deliveries would have completed one more."
        )
      }

      causes.push(Cause { amount: missed.amount, reason: version.reason, explanation })
    }
  }

  causes
}

// The wait that ended the run would have been allowed.
fn Attempt.longer_waits(self) -> List<Cause> {
  :waited(position, _) = @run.ending else return []
  next = @after_break else return []

  // The order that ended the wait may not be a delivery.
  is_delivery = next.first()?.position == position

  var causes = List<Cause>()
  for version in @versions_near(position) {
    counted = if is_delivery { some(Delivery { position, terms: version.terms }) } else { none }
    missed = @gain_without_break(counted) else continue
    sequel = "{@ending()}. Order {@work.orders[position].reference} ended that wait, "
      + "but the terms that allowed it {version.timing}"
    causes.push(@cause(version.reason, missed, sequel))
  }

  causes
}
