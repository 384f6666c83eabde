// Chooses the best-paying set of options of which no two overlap.
import ./offers { Amount }

// It takes up the places from `start` up to `end`, without `end` itself.
pub data Option { start: Int, end: Int, amount: Amount } where start < end

pub spec fn is_by_end(options: [Option]) -> Bool {
  every j in 0..options.size {
    every i in 0..j { options[i].end <= options[j].end }
  }
}

// `chosen` has a Bool for each option.
pub spec fn has_no_overlap(options: [Option], chosen: [Bool]) -> Bool {
  chosen.size == options.size and every j in 0..options.size {
    every i in 0..j {
      if chosen[i] and chosen[j] {
        options[i].end <= options[j].start or options[j].end <= options[i].start
      }
    }
  }
}

// What's paid by the chosen ones among the first `count` options.
pub spec fn pay(options: [Option], chosen: [Bool], count: Int) -> Int {
  if count <= 0 or count > options.size or count > chosen.size { return 0 }
  pay(options, chosen, count - 1) + if chosen[count - 1] { options[count - 1].amount } else { 0 }
}

// Says whether each option is chosen. If two choices pay the same, the earlier option wins.
pub fn best(options: [Option]) -> List<Bool> {
  require options.map(option => option.end).is_sorted()

  claim has_no_overlap(options, result)
  claim every other: List<Bool> {
    if has_no_overlap(options, other) {
      pay(options, other, options.size) <= pay(options, result, options.size)
    }
  }

  // most[n] is the most that the first n options can pay.
  var most: List<Int> = [0]
  for i, option in options {
    invariant most.size == i + 1 and is_table(options, most)

    most.push(max(most[i], most[count_clear_of(options, i)] + option.amount))
  }

  // Walk back through `most`, taking each option that raised it.
  var chosen = List.filled(options.size, false), left = options.size
  proof unchosen_pay_nothing(options, chosen, 0, options.size)
  while left > 0 {
    invariant every i in 0..left { not chosen[i] }
    invariant every j in left..options.size {
      every i in 0..left {
        if chosen[j] { options[i].end <= options[j].start }
      }
    }

    invariant pay(options, chosen, options.size) + most[left] == most[options.size]

    if most[left] == most[left - 1] {
      left -= 1
    } else {
      proof choosing_adds(options, chosen, left - 1, options.size)
      chosen[left - 1] = true
      left = count_clear_of(options, left - 1)
    }
  }

  prove every other: List<Bool> {
    if has_no_overlap(options, other) { pay(options, other, options.size) <= most[options.size] }
  } by {
    if has_no_overlap(options, other) { nothing_beats(options, most, other, options.size) }
  }

  chosen
}

// Counts the options that end before option `i` starts, which are the first in the list.
fn count_clear_of(options: [Option], i: Int) -> Int {
  proved require 0 <= i < options.size and is_by_end(options)
  claim is_clear_count(options, i, result) and result == clear_count(options, i)

  options.partition_point(option => option.end <= options[i].start)
}

spec fn clear_count(options: [Option], i: Int) -> Int {
  if not (0 <= i < options.size) { return 0 }
  options.find_where(option => option.end > options[i].start) else options.size
}

spec fn is_clear_count(options: [Option], i: Int, count: Int) -> Bool {
  0 <= count <= i < options.size
    and every j in 0..options.size { (j < count) == (options[j].end <= options[i].start) }
}

spec fn is_table(options: [Option], most: [Int]) -> Bool {
  1 <= most.size <= options.size + 1 and most[0] == 0 and every i in 0..most.size - 1 {
    clear = clear_count(options, i)
    is_clear_count(options, i, clear)
      and most[i + 1] == max(most[i], most[clear] + options[i].amount)
  }
}

proof fn choosing_adds(options: [Option], chosen: [Bool], i: Int, count: Int) {
  require 0 <= i < options.size == chosen.size, 0 <= count <= options.size, not chosen[i]
  claim pay(options, chosen.with_item_at(i, true), count)
    == pay(options, chosen, count) + if i < count { options[i].amount } else { 0 }

  if count > 0 { choosing_adds(options, chosen, i, count - 1) }
}

proof fn unchosen_pay_nothing(options: [Option], chosen: [Bool], from: Int, to: Int) {
  require 0 <= from <= to <= options.size == chosen.size, every i in from..to { not chosen[i] }
  claim pay(options, chosen, to) == pay(options, chosen, from)

  if from < to { unchosen_pay_nothing(options, chosen, from, to - 1) }
}

proof fn nothing_beats(options: [Option], most: [Int], chosen: [Bool], count: Int) {
  require is_by_end(options), is_table(options, most), has_no_overlap(options, chosen)
  require 0 <= count < most.size
  claim pay(options, chosen, count) <= most[count]
  decreases count

  if count > 0 {
    nothing_beats(options, most, chosen, count - 1)
    if chosen[count - 1] {
      clear = clear_count(options, count - 1)

      // The options between those and this one overlap it, so none of them is chosen.
      unchosen_pay_nothing(options, chosen, clear, count - 1)
      nothing_beats(options, most, chosen, clear)
    }
  }
}
