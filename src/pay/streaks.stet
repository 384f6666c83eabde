// Offers that pay for an unbroken run of deliveries. Each order is judged by the terms in force
// when it was accepted, so the last of a run decides how long that has to be, and what it pays.
import ./awards { Award, Stretch, rupiah }
import ./offers { Offer, Streak }
import ./records { Label, Order }
import ./work { Work }

// A try at a streak. Its deliveries are positions in the rider's orders, and there may be none.
pub data Run { deliveries: List<Int>, ending: Ending }

// A Label is the reference of the order that broke the run.
pub type Ending =
  | completed
  | cancelled(Label)
  | left_districts(Label)
  | waited(minutes: Int, allowed: Int)
  | no_more_orders

fn terms_for(order: Order, offer: Offer, versions: [Streak]) -> Streak {
  offers.in_force(versions, offer.ends_at, order.accepted_at)
    else panic("the order was accepted during the offer")
}

// Splits the orders that were accepted during the offer into runs. The last is never completed.
pub fn find_runs(offer: Offer, versions: [Streak], work: Work) -> List<Run> {
  var runs = List<Run>(), deliveries = List<Int>()
  for i in work.count_accepted_before(offer.starts_at)..work.count_accepted_before(offer.ends_at) {
    order = work.orders[i]
    terms = terms_for(order, offer, versions)
    if terms.max_gap_minutes is some(allowed) and work.waits[i] > allowed {
      end_run(edit runs, edit deliveries, :waited(minutes: work.waits[i], allowed: allowed))
    }

    match order.outcome {
      :cancelled_by_rider => end_run(edit runs, edit deliveries, :cancelled(order.reference))
      _ if not offer.covers(order.district) => {
        end_run(edit runs, edit deliveries, :left_districts(order.reference))
      }
      :cancelled_by_customer => {}
      :delivered => {
        deliveries.push(i)
        if deliveries.size >= terms.deliveries { end_run(edit runs, edit deliveries, :completed) }
      }
    }
  }

  end_run(edit runs, edit deliveries, :no_more_orders)
  runs
}

fn end_run(edit runs: List<Run>, edit deliveries: List<Int>, take ending: Ending) {
  runs.push(Run { deliveries: replace(edit deliveries, []), ending })
}

// The run must have a delivery.
pub fn Run.stretch(self, work: Work) -> Stretch {
  (first, last) = (@deliveries[0], @deliveries[@deliveries.size - 1])
  Stretch {
    from: work.orders[first].accepted_at,
    to: work.orders[last].accepted_at,
    first,
    end: last + 1,
  }
}

// The run must have a delivery.
pub fn Run.terms(self, offer: Offer, versions: [Streak], work: Work) -> Streak {
  terms_for(work.orders[@deliveries[@deliveries.size - 1]], offer, versions)
}

pub fn find_awards(offer: Offer, versions: [Streak], work: Work) -> List<Award> {
  var found = List<Award>()
  for run in find_runs(offer, versions, work) {
    if run.ending is not :completed { continue }
    stretch = run.stretch(work)
    date = stretch.to.date()
    terms = run.terms(offer, versions, work)
    found.push(Award {
      offer,
      amount: terms.amount,
      stretch,
      earned_at: stretch.to,
      explanation: "{run.deliveries.size} deliveries in a row, accepted from "
        + "{stretch.from.clock(date)} to {stretch.to.clock(date)}, earned {rupiah(terms.amount)}.",
    })
  }

  found
}
