fn choose(options: [(Int, Int, Amount)]) -> List<Bool> {
  best(options.map(((start, end, amount)) => Option { start, end, amount }))
}

test choose {
  []                                => []
  [(0, 1, 4), (1, 2, 4)]            => [true, true]
  [(0, 1, 4), (0, 1, 5)]            => [false, true]
  [(0, 1, 4), (0, 1, 4)]            => [true, false]
  [(0, 1, 4), (1, 2, 4), (0, 2, 7)] => [true, true, false]
  [(0, 1, 4), (1, 2, 4), (0, 2, 9)] => [false, false, true]
  [(0, 2, 5), (1, 4, 9), (3, 5, 5)] => [true, false, true]
}
