// One rider's orders and online periods, in order of time.
import ./records { District, OnlinePeriod, Order, is_among }
import ./times { Minute, Span }

pub type Work {
  pub readonly orders: List<Order>,  // By acceptance, and within a minute as they were entered.
  pub readonly waits: List<Int>,     // For each order, how long the rider had been without any.
  periods: List<OnlinePeriod>,
}

pub fn Work.new(orders: [Order], periods: [OnlinePeriod]) -> Work {
  sorted = orders.sorted_by(order => (order.accepted_at, order.id))
  Work {
    waits: find_waits(sorted),
    orders: sorted,
    periods: periods.sorted_by(period => period.starts_at),
  }
}

fn find_waits(orders: [Order]) -> List<Int> {
  var waits = List<Int>(), busy_until = (orders.first() else return []).accepted_at
  for order in orders {
    waits.push(max(Int(order.accepted_at - busy_until), 0))
    busy_until = max(busy_until, order.ended_at)
  }

  waits
}

pub fn Work.districts(self) -> List<District> {
  Set.of(@orders.map(order => order.district) + @periods.map(period => period.district)).keys()
}

pub fn Work.count_accepted_before(self, minute: Minute) -> Int {
  @orders.partition_point(order => order.accepted_at < minute)
}

pub fn Work.accepted_in(self, window: Span) -> [Order] {
  @orders[@count_accepted_before(window.start)..@count_accepted_before(window.end)]
}

// The minutes in which the rider had at least one order. An empty `districts` means all of them.
pub fn Work.working_minutes(self, window: Span, districts: [District] = []) -> Int {
  times.minutes_covered(@carrying(window, districts), window)
}

// A rider who has an order is online, whether or not they entered a period for it.
pub fn Work.online_minutes(self, window: Span, districts: [District] = []) -> Int {
  times.minutes_covered(@carrying(window, districts) + @online(window, districts), window)
}

fn Work.carrying(self, window: Span, districts: [District]) -> List<Span> {
  @accepted_in(with_day_before(window)).filter_map(order => {
    is_counted = order.ended_at > window.start and is_among(order.district, districts)
    if is_counted { order.span() } else { none }
  })
}

fn Work.online(self, window: Span, districts: [District]) -> List<Span> {
  starts = with_day_before(window)
  first = @periods.partition_point(period => period.starts_at < starts.start)
  end = @periods.partition_point(period => period.starts_at < starts.end)
  @periods[first..end].filter_map(period => {
    is_counted = period.ends_at > window.start and is_among(period.district, districts)
    if is_counted { period.span() } else { none }
  })
}

// No order or period lasts more than a day, so one that reaches into `window` starts in this span.
pub fn with_day_before(window: Span) -> Span { Span { ..window, start: window.start - times.day } }
