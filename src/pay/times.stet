// Times are whole minutes, and days are Jakarta's, which is seven hours ahead of UTC all year.
import time { Date, Timestamp }

pub const hour = 60
pub const day = 24 * hour
const jakarta_offset = 7 * hour

// Counted from the start of 1970 in Jakarta, so that its hours and days begin at round numbers.
pub type Minute = distinct Int

pub Minute is Shown, FromText {
  misfit = "must be a whole minute from 2000 to 2099, such as 2027-01-04T11:30:00+07:00"

  fn text(self) -> Text { Timestamp.of(@moment()).format_with_offset(jakarta_offset) }

  fn read(text: Str) -> Minute? {
    timestamp = Timestamp.parse(text) catch _ { return none }
    (seconds, nanos) = timestamp.to_parts()
    if seconds % 60 != 0 or nanos != 0 { return none }
    minute = Minute(seconds / 60 + jakarta_offset)
    if first_minute <= minute < end_minute { minute } else { none }
  }
}

const first_minute = midnight(Date { year: 2000, month: 1, day: 1 })
const end_minute = midnight(Date { year: 2100, month: 1, day: 1 })

pub fn Minute.moment(self) -> Moment { Moment.from_seconds((Int(self) - jakarta_offset) * 60) }

pub fn Minute.date(self) -> Date { Date.from_day_number(Int(self).floor_div(day)) }

pub fn Minute.start_of_hour(self) -> Minute { Minute(Int(self).floor_div(hour) * hour) }

// The time for an explanation that's listed under the day `listed_on`. It's like "09:30" if it's on
// that day, and otherwise like "09:30 on 2027-01-04".
pub fn Minute.clock(self, listed_on: Date) -> Text {
  since_midnight = Int(self).floor_mod(day)
  time_of_day = "{(since_midnight / hour).zero_pad(2)}:{(since_midnight % hour).zero_pad(2)}"
  if @date() == listed_on { time_of_day } else { "{time_of_day} on {@date()}" }
}

pub fn midnight(date: Date) -> Minute { Minute(date.day_number() * day) }

// The minutes from `start` up to `end`, without `end` itself.
pub data Span { start: Minute, end: Minute }

pub fn Span.of_day(date: Date) -> Span { Span { start: midnight(date), end: midnight(date) + day } }

// Each minute is in just one day, so no work is lost or counted twice at midnight.
pub proof fn a_minute_has_one_day(minute: Minute, date: Date) {
  claim Span.of_day(date).has(minute) == (Int(minute).floor_div(24 * 60) == date.day_number())
}

pub fn Span.size(self) -> Int { Int(@end) - Int(@start) }

pub fn Span.has(self, minute: Minute) -> Bool { @start <= minute < @end }

// The shortest span that holds both.
pub fn Span.widened_to(self, other: Span) -> Span {
  Span { start: min(@start, other.start), end: max(@end, other.end) }
}

pub spec fn covers(spans: [Span], minute: Int) -> Bool {
  any span in spans { Int(span.start) <= minute < Int(span.end) }
}

// Counts the minutes of `window` that are in at least one of `spans`, which may overlap and may be
// in any order.
pub fn minutes_covered(spans: [Span], window: Span) -> Int {
  require 0 <= window.size() <= day

  claim result == range_list(Int(window.start), Int(window.end)).count(at => covers(spans, at))
  claim 0 <= result <= window.size()

  first = Int(window.start)
  var is_covered = List.filled(window.size(), false)
  for span in spans {
    for minute in max(Int(span.start), first)..Int(min(span.end, window.end)) {
      is_covered[minute - first] = true
    }
  }

  prove is_covered == range_list(first, Int(window.end)).map(at => covers(spans, at))
  is_covered.count(covered => covered)
}
