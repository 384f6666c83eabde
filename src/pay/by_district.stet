// Splits a day's work among the districts of its orders.
import json { Json }
import ./records { District, Order }
import ./times { Span }
import ./work { Work, with_day_before }

// A part of a day's figures, all of it in one district.
pub data Share is Json { district: District, deliveries: Int, fares: Int, working_minutes: Int }

// Returns one share for each district, in order of name.
pub fn split(work: Work, day: Span) -> List<Share> {
  groups =
    share_by_order(work.accepted_in(with_day_before(day)), day).group_by(share => share.district)
  totals = groups.map((district, own) => Share {
    district,
    deliveries: own.sum(share => share.deliveries),
    fares: own.sum(share => share.fares),
    working_minutes: own.sum(share => share.working_minutes),
  })

  totals.sorted_by(total => total.district)
}

// Returns a share for each order that was accepted on the day, or carried into it. They come in
// order of acceptance, and each gets only the minutes that no earlier one has.
fn share_by_order(orders: [Order], day: Span) -> List<Share> {
  var shares = List<Share>(), counted_until = day.start
  for order in orders {
    is_own = day.has(order.accepted_at)
    if not is_own and order.ended_at <= day.start { continue }

    start = max(order.accepted_at, counted_until)
    counted_until = max(start, min(order.ended_at, day.end))
    shares.push(Share {
      district: order.district,
      deliveries: if is_own and order.outcome is :delivered { 1 } else { 0 },
      fares: if is_own { order.fare } else { 0 },
      working_minutes: Int(counted_until - start),
    })
  }

  shares
}
