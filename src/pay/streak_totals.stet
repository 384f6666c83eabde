// What one change would have added to an offer's streaks. Each cause totals the streaks with its
// change and without it, and takes the difference.
part of streak_misses

// What some streaks come to. `last_length` is how many deliveries the last of them needed.
data Total { streaks: Int = 0, amount: Int = 0, last_length: Int = 0 }

fn Total.of_one(terms: Streak) -> Total {
  Total { streaks: 1, amount: terms.amount, last_length: terms.deliveries }
}

fn Total.followed_by(self, later: Total) -> Total {
  if later.streaks == 0 { return self }
  Total { ..later, streaks: @streaks + later.streaks, amount: @amount + later.amount }
}

// It's none unless there's at least one more streak. The amount may still be nothing, or a loss.
fn Total.gain_over(self, real: Total) -> Total? {
  if @streaks <= real.streaks { return none }
  Total { ..self, streaks: @streaks - real.streaks, amount: @amount - real.amount }
}

// The streaks that these deliveries would complete if nothing came between them.
fn total_of(deliveries: [Delivery]) -> Total {
  var total = Total {}, count = 0
  for delivery in deliveries {
    count += 1
    if count >= delivery.terms.deliveries {
      total = total.followed_by(Total.of_one(delivery.terms))
      count = 0
    }
  }

  total
}

// `total_of(deliveries[first..])`, for each `first`. A stint may have thousands of deliveries,
// so they aren't gone through again for each.
fn totals_from(deliveries: [Delivery]) -> List<Total> {
  // A run that begins later is never completed sooner.
  var completed_at = List.filled(deliveries.size, 0), last = 0
  for first in 0..deliveries.size {
    while last < deliveries.size and last - first + 1 < deliveries[last].terms.deliveries {
      last += 1
    }

    completed_at[first] = last
  }

  var totals = List.filled(deliveries.size + 1, Total {})
  for first, i in reverse completed_at {
    delivery = deliveries.get(i) else continue
    totals[first] = Total.of_one(delivery.terms).followed_by(totals[i + 1])
  }

  totals
}
