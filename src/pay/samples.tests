// Short ways to write the calculations' inputs.
import time { Date }
import ./times { Minute }

pub const monday = Date { year: 2027, month: 1, day: 4 }

// A time on Monday. Hours from 24 on are Tuesday's.
pub fn at(hours: Int, minutes: Int = 0) -> Minute {
  times.midnight(monday) + Minute(hours * 60 + minutes)
}
