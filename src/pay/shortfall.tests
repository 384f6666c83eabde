// Three fares, two bonuses from offer 1, and one from offer 2.
const dues: List<Due> = [
  Due { item: :fare(1), amount: 12 },
  Due { item: :fare(2), amount: 15 },
  Due { item: :fare(3), amount: 9 },
  Due { item: :bonus(1), amount: 5 },
  Due { item: :bonus(1), amount: 2 },
  Due { item: :bonus(2), amount: 30 },
]

fn after_unnamed(amounts: [Rupiah]) -> List<Int> {
  unpaid(dues, amounts.map(amount => Payment { purpose: none, amount }))
}

test after_unnamed {
  []         => [12, 15, 9, 5, 2, 30]
  [73]       => [0, 0, 0, 0, 0, 0]
  [99]       => [0, 0, 0, 0, 0, 0]
  [36]       => [0, 0, 0, 5, 2, 30]
  [58]       => [0, 15, 0, 0, 0, 0]
  [60]       => [0, 0, 0, 0, 0, 13]
  [9, 12, 2] => [0, 15, 0, 5, 0, 30]
  [7, 23]    => [12, 15, 9, 5, 2, 0]
}

fn after_named(item: Item, amount: Rupiah) -> List<Int> {
  unpaid(dues, [Payment { purpose: :named(item), amount }])
}

test after_named {
  :fare(2), 12  => [12, 3, 9, 5, 2, 30]
  :bonus(1), 2  => [12, 15, 9, 5, 0, 30]
  :bonus(1), 6  => [12, 15, 9, 0, 1, 30]
  :bonus(2), 31 => [11, 15, 9, 5, 2, 0]
  :bonus(7), 4  => [8, 15, 9, 5, 2, 30]
}

fn after_fares(amounts: [Rupiah]) -> List<Int> {
  unpaid(dues, amounts.map(amount => Payment { purpose: :fares, amount }))
}

test after_fares {
  [36]       => [0, 0, 0, 5, 2, 30]
  [21]       => [0, 15, 0, 5, 2, 30]
  [30]       => [0, 0, 6, 5, 2, 30]
  [9, 5]     => [7, 15, 0, 5, 2, 30]
  [38]       => [0, 0, 0, 5, 0, 30]
  [36, 2, 1] => [0, 0, 0, 2, 2, 30]
}

test "payments for fares come after the named ones and before the rest, however they're listed" {
  payments = [
    Payment { purpose: none, amount: 9 },
    Payment { purpose: :fares, amount: 9 },
    Payment { purpose: :named(:fare(1)), amount: 3 },
  ]
  expect unpaid(dues, payments[..2]) == [3, 15, 0, 5, 2, 30]
  expect unpaid(dues, payments[1..]) == [0, 15, 9, 5, 2, 30]
}
