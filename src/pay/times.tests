fn read(text: Str) -> Text? { Minute.read(text).map(minute => "{minute}") }

test read {
  "2027-01-04T11:30:00+07:00"   => "2027-01-04T11:30:00+07:00"
  "2027-01-04T17:00:00Z"        => "2027-01-05T00:00:00+07:00"
  "2000-01-01T00:00:00+07:00"   => "2000-01-01T00:00:00+07:00"
  "2099-12-31T23:59:00+07:00"   => "2099-12-31T23:59:00+07:00"
  "1999-12-31T23:59:00+07:00"   => none
  "2100-01-01T00:00:00+07:00"   => none
  "2027-01-04T11:30:01+07:00"   => none
  "2027-01-04T11:30:00.5+07:00" => none
  "2027-01-04T11:30:00"         => none
}

test "a day begins at midnight in Jakarta" {
  monday = Date { year: 2027, month: 1, day: 4 }
  expect "{midnight(monday).moment()}" == "2027-01-03T17:00:00.000Z"
  expect Span.of_day(monday).start.date() == monday
  expect (Span.of_day(monday).end - 1).date() == monday
  expect Span.of_day(monday).end.date() != monday
}

fn told_on_monday(since_midnight: Minute) -> Text {
  monday = Date { year: 2027, month: 1, day: 4 }
  (midnight(monday) + since_midnight).clock(monday)
}

test told_on_monday {
  -1      => "23:59 on 2027-01-03"
  0       => "00:00"
  day - 1 => "23:59"
  day     => "00:00 on 2027-01-05"
}

fn covered_in_first_hour(spans: [(Int, Int)]) -> Int {
  minutes_covered(
    spans.map(((start, end)) => Span { start: Minute(start), end: Minute(end) }),
    Span { start: 0, end: 60 },
  )
}

test covered_in_first_hour {
  []                            => 0
  [(10, 30), (20, 40)]          => 30
  [(20, 25), (10, 40), (5, 10)] => 35
  [(10, 20), (10, 20)]          => 10
  [(-30, 5), (55, 90)]          => 10
  [(-30, 0), (60, 90), (7, 7)]  => 0
}
