// What a rider should have been paid, day by day. An order belongs to the day it was accepted.
import json { Json }
import time { Date }
import ./times { Span }
import ./work { Work }

pub data Statement is Json { expected: Int, days: List<Day> }

pub data Day is Json {
  date: Date,
  online_minutes: Int,
  working_minutes: Int,
  deliveries: Int,
  fares: Int,
  expected: Int,
}

pub fn draw_up(dates: [Date], work: Work) -> Statement {
  days = dates.map(date => draw_up_day(date, work))
  Statement { expected: days.sum(day => day.expected), days }
}

fn draw_up_day(date: Date, work: Work) -> Day {
  span = Span.of_day(date)
  orders = work.accepted_in(span)
  fares = orders.sum(order => Int(order.fare))
  Day {
    date,
    online_minutes: work.online_minutes(span),
    working_minutes: work.working_minutes(span),
    deliveries: orders.count(order => order.outcome is :delivered),
    fares,
    expected: fares,
  }
}
