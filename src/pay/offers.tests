import ./samples { at }

fn rate(from: Minute, amount: Amount = 1000) -> PerOrder { PerOrder { from, amount } }

fn amount_at(minute: Minute) -> Int? {
  versions = [rate(at(11), 3000), rate(at(12), 5000)]
  in_force(versions, at(13), minute).map(version => Int(version.amount))
}

test amount_at {
  at(10, 59) => none
  at(11)     => 3000
  at(11, 59) => 3000
  at(12)     => 5000
  at(12, 59) => 5000
  at(13)     => none
}

fn is_valid(starts: [Minute], ends_at: Minute) -> Bool {
  schedule_fault(:per_order(starts.map(from => rate(from))), ends_at) is none
}

test is_valid {
  [at(11), at(12, 30)], at(13) => true
  [], at(13)                   => false
  [at(12), at(11)], at(13)     => false
  [at(11), at(11)], at(13)     => false
  [at(11), at(13)], at(13)     => false
  [at(0)], at(7 * 24)          => true
  [at(0)], at(7 * 24, 1)       => false
}

test "a guarantee keeps to whole hours" {
  terms = Guarantee { from: at(11), amount: 40_000, min_online_minutes: 50 }
  expect schedule_fault(:guarantee([terms]), at(13)) is none
  expect schedule_fault(:guarantee([terms]), at(13, 30)) is not none
  expect schedule_fault(:guarantee([Guarantee { ..terms, from: at(11, 30) }]), at(13)) is not none
}
