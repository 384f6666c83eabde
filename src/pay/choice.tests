import random

fn choose(options: [(Int, Int, Amount)]) -> List<Bool> {
  best(options.map(((start, end, amount)) => Option {
    lanes: [:group("peak")],
    start,
    end,
    amount,
  }))
}

test choose {
  []                                => []
  [(0, 1, 4), (1, 2, 4)]            => [true, true]
  [(0, 1, 4), (0, 1, 5)]            => [false, true]
  [(0, 1, 4), (0, 1, 4)]            => [true, false]
  [(0, 1, 4), (1, 2, 4), (0, 2, 7)] => [true, true, false]
  [(0, 1, 4), (1, 2, 4), (0, 2, 9)] => [false, false, true]
  [(0, 2, 5), (1, 4, 9), (3, 5, 5)] => [true, false, true]
}

// The options all overlap, and each has a letter for each of its lanes.
fn choose_in_lanes(options: [(Text, Amount)]) -> List<Bool> {
  best(options.map(((letters, amount)) => {
    lanes = letters.char_list().map(letter => Lane.group("{letter}"))
    Option { lanes, start: 0, end: 1, amount }
  }))
}

test choose_in_lanes {
  [("", 4), ("", 4), ("a", 4), ("b", 4)] => [true, true, true, true]
  [("a", 4), ("b", 4), ("ab", 8)]        => [true, true, false]
  [("a", 4), ("b", 4), ("ab", 9)]        => [false, false, true]
  [("a", 4), ("ab", 9), ("bc", 6)]       => [true, false, true]
}

// It tries each choice in turn, counting in binary, so a tie goes to the one without later options.
fn best_by_trying_all(options: [Option]) -> List<Bool> {
  var found = List<Bool>(), most_paid = -1
  for bits in 0..1 << options.size {
    chosen = List.filled_by(options.size, i => ((bits >> i) & 1) == 1)
    taken = List.filled_by(options.size, i => i).filter(i => chosen[i])
    paid = taken.sum(i => Int(options[i].amount))
    if paid > most_paid
        and taken.all(j => taken.all(i => i == j or not options[i].clashes(options[j]))) {
      found = chosen
      most_paid = paid
    }
  }

  found
}

test "options in any lanes get the best choice, and the earliest in a tie" (seed: u32) {
  var rng = random.new(seed)
  options = List
    .filled_by(rng.below(11), _ => {
      lanes = List.filled_by(rng.below(3), _ => Lane.group("{rng.below(4)}"))
      start = rng.below(6)
      Option { lanes, start, end: start + 1 + rng.below(4), amount: 1 + rng.below(3) }
    })
    .sorted_by(option => option.end)

  expect best(options) == best_by_trying_all(options)
}
