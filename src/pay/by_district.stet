// Splits a day's work among the districts of its orders.
part by_district_rules

import json { Json }
import ./records { District, Order }
import ./times { Minute, Span }
import ./work { Work, with_day_before }

// A part of a day's figures, all of it in one district.
pub data Share is Json { district: District, deliveries: Int, fares: Int, working_minutes: Int }

// Returns one share for each district, in order of name.
pub fn split(work: Work, day: Span) -> List<Share> {
  proved require day.start < day.end

  claim lists_the_districts(result, work.orders, day)
  claim every share in result { share.has_figures_of(work.orders, day) }
  claim add_up_to_the_day(result, work, day)

  merge(share_by_order(work, day))
}

// Returns a share for each order that was accepted on the day, or carried into it. They come in
// order of acceptance, and each gets only the minutes that no earlier one has.
fn share_by_order(work: Work, day: Span) -> List<Share> {
  proved require day.start < day.end

  claim has_orders(result, work.orders, day) and has_minutes(result, work, day)

  earliest = work.count_accepted_before(with_day_before(day).start)
  count = work.count_accepted_before(day.end)
  var shares = List<Share>(), counted_until = day.start
  for i in earliest..count {
    invariant day.start <= counted_until <= day.end
    invariant every k in 0..i { min(work.orders[k].ended_at, day.end) <= counted_until }
    invariant has_orders(shares, work.orders[..i], day)

    // Each working minute before `counted_until` has gone to its district, and no later one has.
    invariant has_minutes(shares, work, Span { ..day, end: counted_until })

    order = work.orders[i]
    is_own = day.has(order.accepted_at)
    if not is_own and order.ended_at <= day.start {
      proof other_days_add_nothing(shares, work.orders, day, i, i + 1)
      continue
    }

    start = max(order.accepted_at, counted_until)
    end = max(start, min(order.ended_at, day.end))
    share = Share {
      district: order.district,
      deliveries: if is_own and order.outcome is :delivered { 1 } else { 0 },
      fares: if is_own { order.fare } else { 0 },
      working_minutes: Int(end - start),
    }

    proof a_wait_adds_nothing(shares, work, Span { ..day, end: counted_until }, start)
    proof an_order_adds_its_own(shares, work, Span { ..day, end: start }, end, i, share)
    proof one_more_order(shares, work.orders, day, i, share)
    shares.push(share)
    counted_until = end
  }

  proof a_wait_adds_nothing(shares, work, Span { ..day, end: counted_until }, day.end)
  proof other_days_add_nothing(shares, work.orders, day, count, work.orders.size)
  shares
}

fn merge(shares: [Share]) -> List<Share> {
  claim is_by_name(result)
  claim every district: District { names(result, district) == names(shares, district) }
  claim every merged in result {
    own = shares.filter(share => share.district == merged.district)
    merged.deliveries == own.sum(share => share.deliveries)
      and merged.fares == own.sum(share => share.fares)
      and merged.working_minutes == own.sum(share => share.working_minutes)
  }

  claim result.sum(share => share.deliveries) == shares.sum(share => share.deliveries)
  claim result.sum(share => share.fares) == shares.sum(share => share.fares)
  claim result.sum(share => share.working_minutes) == shares.sum(share => share.working_minutes)

  groups = shares.group_by(share => share.district)
  proof sum_by_groups(shares, share => share.district, groups, share => share.deliveries)
  proof sum_by_groups(shares, share => share.district, groups, share => share.fares)
  proof sum_by_groups(shares, share => share.district, groups, share => share.working_minutes)
  totals = groups.entry_list().map(group => Share {
    district: group.key,
    deliveries: group.value.sum(share => share.deliveries),
    fares: group.value.sum(share => share.fares),
    working_minutes: group.value.sum(share => share.working_minutes),
  })

  prove totals.sum(share => share.deliveries) == shares.sum(share => share.deliveries)
  prove totals.sum(share => share.fares) == shares.sum(share => share.fares)
  prove totals.sum(share => share.working_minutes) == shares.sum(share => share.working_minutes)
  totals.sorted_by(total => total.district)
}
