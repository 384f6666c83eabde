// One rider's orders and online periods, in order of time.
import ./records { District, OnlinePeriod, Order, is_among }
import ./times { Minute, Span }

pub type Work {
  pub readonly orders: List<Order>,  // By acceptance, and within a minute as they were entered.
  pub readonly waits: List<Int>,     // For each order, how long the rider had been without any.
  pub readonly periods: List<OnlinePeriod>,
}
  claim every j in 0..@orders.size {
    every i in 0..j { @orders[i].accepted_at <= @orders[j].accepted_at }
  }
  claim every j in 0..@periods.size {
    every i in 0..j { @periods[i].starts_at <= @periods[j].starts_at }
  }
  claim every order in @orders { order.ended_at <= order.accepted_at + times.day }
  claim every period in @periods { period.ends_at <= period.starts_at + times.day }
  claim are_waits(@orders, @waits)

// Each wait runs from the latest end of the orders before it. The first order has none.
spec fn are_waits(orders: [Order], waits: [Int]) -> Bool {
  waits.size == orders.size and every i in 0..orders.size {
    since = Int(orders[i].accepted_at) - waits[i]
    waits[i] >= 0
      and (if i == 0 {
        waits[i] == 0
      } else {
        any k in 0..i { Int(orders[k].ended_at) >= since }
      })
      and (waits[i] == 0 or every k in 0..i { Int(orders[k].ended_at) <= since })
  }
}

pub spec fn Work.is_working(self, minute: Int, districts: [District]) -> Bool {
  any order in @orders {
    Int(order.accepted_at) <= minute < Int(order.ended_at) and is_among(order.district, districts)
  }
}

pub spec fn Work.has_period(self, minute: Int, districts: [District]) -> Bool {
  any period in @periods {
    Int(period.starts_at) <= minute < Int(period.ends_at) and is_among(period.district, districts)
  }
}

// How many minutes of `window` have an order. Each is looked at once.
pub spec fn Work.count_working(self, window: Span, districts: [District]) -> Int {
  range_list(Int(window.start), Int(window.end)).count(minute => @is_working(minute, districts))
}

pub spec fn Work.count_online(self, window: Span, districts: [District]) -> Int {
  range_list(Int(window.start), Int(window.end))
    .count(minute => @is_working(minute, districts) or @has_period(minute, districts))
}

pub fn Work.new(orders: [Order], periods: [OnlinePeriod]) -> Work {
  require orders.all(order => order.accepted_at <= order.ended_at <= order.accepted_at + times.day)
  require periods.all(period => period.ends_at <= period.starts_at + times.day)

  claim is_permutation(result.orders, orders) and is_permutation(result.periods, periods)

  sorted = orders.sorted_by(order => (order.accepted_at, order.id))
  Work {
    waits: find_waits(sorted),
    orders: sorted,
    periods: periods.sorted_by(period => period.starts_at),
  }
}

fn find_waits(orders: [Order]) -> List<Int> {
  proved require every order in orders { order.accepted_at <= order.ended_at }
  claim are_waits(orders, result)

  var waits = List<Int>(), busy_until = (orders.first() else return []).accepted_at
  for done, order in orders {
    invariant every k in 0..done { orders[k].ended_at <= busy_until }
    invariant if done == 0 {
      busy_until == orders[0].accepted_at
    } else {
      any k in 0..done { orders[k].ended_at == busy_until }
    }

    waits.push(max(Int(order.accepted_at - busy_until), 0))
    busy_until = max(busy_until, order.ended_at)
  }

  waits
}

pub fn Work.districts(self) -> List<District> {
  Set.of(@orders.map(order => order.district) + @periods.map(period => period.district)).keys()
}

pub fn Work.count_accepted_before(self, minute: Minute) -> Int {
  claim 0 <= result <= @orders.size
  claim every i in 0..@orders.size { (i < result) == (@orders[i].accepted_at < minute) }

  @orders.partition_point(order => order.accepted_at < minute)
}

pub fn Work.accepted_in(self, window: Span) -> [Order] {
  claim result == @orders.filter(order => window.has(order.accepted_at))

  @orders[@count_accepted_before(window.start)..@count_accepted_before(window.end)]
}

// The minutes in which the rider had at least one order. An empty `districts` means all of them.
pub fn Work.working_minutes(self, window: Span, districts: [District] = []) -> Int {
  claim result == @count_working(window, districts)

  times.minutes_covered(@carrying(window, districts), window)
}

// A rider who has an order is online, whether or not they entered a period for it.
pub fn Work.online_minutes(self, window: Span, districts: [District] = []) -> Int {
  claim result == @count_online(window, districts)

  times.minutes_covered(@carrying(window, districts) + @online(window, districts), window)
}

fn Work.carrying(self, window: Span, districts: [District]) -> List<Span> {
  claim every minute in Int(window.start)..Int(window.end) {
    times.covers(result, minute) == @is_working(minute, districts)
  }

  @accepted_in(with_day_before(window)).filter_map(order => {
    is_counted = order.ended_at > window.start and is_among(order.district, districts)
    if is_counted { order.span() } else { none }
  })
}

fn Work.online(self, window: Span, districts: [District]) -> List<Span> {
  claim every minute in Int(window.start)..Int(window.end) {
    times.covers(result, minute) == @has_period(minute, districts)
  }

  starts = with_day_before(window)
  first = @periods.partition_point(period => period.starts_at < starts.start)
  end = @periods.partition_point(period => period.starts_at < starts.end)
  @periods[first..end].filter_map(period => {
    is_counted = period.ends_at > window.start and is_among(period.district, districts)
    if is_counted { period.span() } else { none }
  })
}

// No order or period lasts more than a day, so one that reaches into `window` starts in this span.
pub fn with_day_before(window: Span) -> Span { Span { ..window, start: window.start - times.day } }
