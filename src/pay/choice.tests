fn choose(options: [(Int, Int, Amount)]) -> List<Bool> {
  best(options.map(((start, end, amount)) => Option {
    lanes: [:group("peak")],
    start,
    end,
    amount,
  }))
}

test choose {
  []                                => []
  [(0, 1, 4), (1, 2, 4)]            => [true, true]
  [(0, 1, 4), (0, 1, 5)]            => [false, true]
  [(0, 1, 4), (0, 1, 4)]            => [true, false]
  [(0, 1, 4), (1, 2, 4), (0, 2, 7)] => [true, true, false]
  [(0, 1, 4), (1, 2, 4), (0, 2, 9)] => [false, false, true]
  [(0, 2, 5), (1, 4, 9), (3, 5, 5)] => [true, false, true]
}

// The options all overlap, and each has a letter for each of its lanes.
fn choose_in_lanes(options: [(Text, Amount)]) -> List<Bool> {
  best(options.map(((letters, amount)) => {
    lanes = letters.char_list().map(letter => Lane.group("{letter}"))
    Option { lanes, start: 0, end: 1, amount }
  }))
}

test choose_in_lanes {
  [("", 4), ("", 4), ("a", 4), ("b", 4)] => [true, true, true, true]
  [("a", 4), ("b", 4), ("ab", 8)]        => [true, true, false]
  [("a", 4), ("b", 4), ("ab", 9)]        => [false, false, true]
  [("a", 4), ("ab", 9), ("bc", 6)]       => [true, false, true]
}
