// The terms in which `split` claims that a day's districts are right.
part of by_district

// It has each district with an order that was accepted on the day or carried into it, and no other.
pub spec fn lists_the_districts(shares: [Share], orders: [Order], day: Span) -> Bool {
  is_by_name(shares) and every district: District {
    names(shares, district) == was_worked_in(district, orders, day)
  }
}

spec fn is_by_name(shares: [Share]) -> Bool {
  every j in 0..shares.size {
    every i in 0..j { shares[i].district < shares[j].district }
  }
}

spec fn names(shares: [Share], district: District) -> Bool {
  any share in shares { share.district == district }
}

spec fn was_worked_in(district: District, orders: [Order], day: Span) -> Bool {
  any order in orders { order.district == district and touches(order, day) }
}

spec fn touches(order: Order, day: Span) -> Bool {
  day.has(order.accepted_at) or order.accepted_at < day.start < order.ended_at
}

pub spec fn Share.has_figures_of(self, orders: [Order], day: Span) -> Bool {
  own = orders.filter(order => day.has(order.accepted_at) and order.district == @district)
  @deliveries == own.count(order => order.outcome is :delivered)
    and @fares == own.sum(order => order.fare)
    and @working_minutes == count_minutes(@district, orders, day)
}

// No delivery, fare or minute is lost, or counted in two districts.
pub spec fn add_up_to_the_day(shares: [Share], work: Work, day: Span) -> Bool {
  come_to(shares, work.orders.filter(order => day.has(order.accepted_at)))
    and shares.sum(share => share.working_minutes) == work.count_working(day, [])
}

spec fn come_to(shares: [Share], orders: [Order]) -> Bool {
  shares.sum(share => share.deliveries) == orders.count(order => order.outcome is :delivered)
    and shares.sum(share => share.fares) == orders.sum(order => order.fare)
}

spec fn count_minutes(district: District, orders: [Order], window: Span) -> Int {
  range_list(Int(window.start), Int(window.end)).count(minute => goes_to(minute, district, orders))
}

// A minute goes to the first of the orders that the rider then had.
spec fn goes_to(minute: Int, district: District, orders: [Order]) -> Bool {
  any i in 0..orders.size {
    orders[i].district == district
      and is_carried(orders[i], minute)
      and every k in 0..i { not is_carried(orders[k], minute) }
  }
}

spec fn is_carried(order: Order, minute: Int) -> Bool {
  Int(order.accepted_at) <= minute < Int(order.ended_at)
}

// ## The shares of single orders, before they're merged

spec fn has_orders(shares: [Share], orders: [Order], day: Span) -> Bool {
  come_to(shares, orders.filter(order => day.has(order.accepted_at))) and every district: District {
    names(shares, district) == was_worked_in(district, orders, day)
      and come_to(
        shares.filter(share => share.district == district),
        orders.filter(order => day.has(order.accepted_at) and order.district == district),
      )
  }
}

spec fn has_minutes(shares: [Share], work: Work, window: Span) -> Bool {
  shares.sum(share => share.working_minutes) == work.count_working(window, [])
    and every district: District {
      shares.filter(share => share.district == district).sum(share => share.working_minutes)
        == count_minutes(district, work.orders, window)
    }
}

proof fn a_wait_adds_nothing(shares: [Share], work: Work, counted: Span, end: Minute) {
  require has_minutes(shares, work, counted), counted.start <= counted.end <= end
  require every minute in Int(counted.end)..Int(end) {
    every order in work.orders { not is_carried(order, minute) }
  }

  claim has_minutes(shares, work, Span { ..counted, end })

  more = Span { start: counted.end, end }
  prove every minute in Int(counted.end)..Int(end) { not work.is_working(minute, []) }
  prove every district: District { count_minutes(district, work.orders, more) == 0 }
}

proof fn an_order_adds_its_own(
  shares: [Share],
  work: Work,
  counted: Span,
  end: Minute,
  i: Int,
  share: Share,
) {
  require has_minutes(shares, work, counted), counted.start <= counted.end <= end
  require 0 <= i < work.orders.size, share.district == work.orders[i].district
  require share.working_minutes == Int(end) - Int(counted.end)
  require every minute in Int(counted.end)..Int(end) {
    is_carried(work.orders[i], minute)
      and every k in 0..i { not is_carried(work.orders[k], minute) }
  }

  claim has_minutes(shares + [share], work, Span { ..counted, end })

  more = Span { start: counted.end, end }
  prove work.count_working(more, []) == share.working_minutes
  prove every district: District {
    count_minutes(district, work.orders, more)
      == if district == share.district { share.working_minutes } else { 0 }
  }

  minutes_add_up(work, counted, more)
}

proof fn minutes_add_up(work: Work, first: Span, second: Span) {
  require first.start <= first.end, first.end == second.start, second.start <= second.end

  spec both = Span { ..first, end: second.end }
  claim work.count_working(both, [])
    == work.count_working(first, []) + work.count_working(second, [])
  claim every district: District {
    count_minutes(district, work.orders, both)
      == count_minutes(district, work.orders, first) + count_minutes(district, work.orders, second)
  }
}

proof fn other_days_add_nothing(shares: [Share], orders: [Order], day: Span, from: Int, to: Int) {
  require 0 <= from <= to <= orders.size, has_orders(shares, orders[..from], day)
  require every i in from..to { not touches(orders[i], day) }
  claim has_orders(shares, orders[..to], day)

  prove identical(orders[..to], orders[..from] + orders[from..to])
}

proof fn one_more_order(shares: [Share], orders: [Order], day: Span, i: Int, share: Share) {
  require 0 <= i < orders.size, has_orders(shares, orders[..i], day)
  require touches(orders[i], day), share.district == orders[i].district
  require come_to([share], if day.has(orders[i].accepted_at) { [orders[i]] } else { [] })
  claim has_orders(shares + [share], orders[..i + 1], day)

  prove identical(orders[..i + 1], orders[..i] + [orders[i]])
}
