// Chooses the best-paying set of options of which no two clash.
part choice_rules, choice_search

import ./offers { Amount }
import ./times { Minute }

// Options only compete within a lane, which has an exclusive group's bonuses or an hour's top-ups.
pub type Lane = group(Text) | hour(Minute)

// In each of its lanes, it takes up the places from `start` up to `end`, without `end` itself.
pub data Option { lanes: List<Lane>, start: Int, end: Int, amount: Amount } where start < end

pub fn Option.shares_a_lane(self, other: Option) -> Bool {
  @lanes.any(lane => other.lanes.has(lane))
}

pub fn Option.clashes(self, other: Option) -> Bool {
  @start < other.end and other.start < @end and @shares_a_lane(other)
}

// The options of each lane are in order of their ends.
pub spec fn is_by_end(options: [Option]) -> Bool {
  every j in 0..options.size {
    every i in 0..j {
      if options[i].shares_a_lane(options[j]) { options[i].end <= options[j].end }
    }
  }
}

// `chosen` has a Bool for each option.
pub spec fn has_no_clash(options: [Option], chosen: [Bool]) -> Bool {
  chosen.size == options.size and every j in 0..options.size {
    every i in 0..j {
      not (chosen[i] and chosen[j] and options[i].clashes(options[j]))
    }
  }
}

// What's paid by the chosen ones among the first `count` options.
pub spec fn pay(options: [Option], chosen: [Bool], count: Int) -> Int {
  if count <= 0 or count > options.size or count > chosen.size { return 0 }
  pay(options, chosen, count - 1) + if chosen[count - 1] { options[count - 1].amount } else { 0 }
}

// Says whether each option is chosen. If two choices pay the same, the earlier option wins.
pub fn best(options: [Option]) -> List<Bool> {
  proved require is_by_end(options)

  claim has_no_clash(options, result)
  claim every other: List<Bool> {
    if has_no_clash(options, other) {
      pay(options, other, options.size) <= pay(options, result, options.size)
    }
  }

  first_rivals = find_first_rivals(options)
  verdicts = find_verdicts(options, first_rivals)

  // Walk back from the last option, taking each one that pays more than leaving it would.
  var chosen = List.filled(options.size, false), blocked = List.filled(options.size, false)
  spec nothing = chosen
  for j in reverse 0..options.size {
    invariant is_choice_from(options, j, chosen) and blocked.size == options.size
    invariant every i in 0..j { blocked[i] == is_blocked(options, i, chosen) }
    invariant pay(options, chosen, options.size) + most(options, j, chosen)
      == most(options, options.size, nothing)

    if blocked[j] or not verdicts[j].given(chosen) { continue }
    proof choosing_adds(options, chosen, j, options.size)
    spec before = chosen
    chosen[j] = true
    for rival in first_rivals[j]..j {
      invariant every i in 0..j {
        blocked[i]
          == (is_blocked(options, i, before) or (i < rival and options[i].clashes(options[j])))
      }

      if options[rival].clashes(options[j]) { blocked[rival] = true }
    }
  }

  prove every other: List<Bool> {
    if has_no_clash(options, other) {
      pay(options, other, options.size) <= most(options, options.size, nothing)
    }
  } by {
    if has_no_clash(options, other) { nothing_beats(options, other, options.size, nothing) }
  }

  chosen
}

// They're the positions of the lane's options, in order.
pub spec fn are_members(members: [Int], lane: Lane, options: [Option]) -> Bool {
  members.is_sorted()
    and (every i in members { 0 <= i < options.size and options[i].lanes.has(lane) })
    and every i in 0..options.size { members.has(i) or not options[i].lanes.has(lane) }
}

pub fn find_lanes(options: [Option]) -> Map<Lane, List<Int>> {
  claim every lane: Lane { are_members(result.get(lane) else [], lane, options) }

  var lanes = Map<Lane, List<Int>>()
  for i, option in options {
    invariant every lane: Lane { are_members(lanes.get(lane) else [], lane, options[..i]) }

    for done, own in option.lanes {
      invariant every lane: Lane {
        count = if option.lanes[..done].has(lane) { i + 1 } else { i }
        are_members(lanes.get(lane) else [], lane, options[..count])
      }

      lanes.get_or_insert(own, []).push(i)
    }
  }

  lanes
}

// No option clashes with one that comes before its first rival.
spec fn are_first_rivals(first_rivals: [Int], options: [Option]) -> Bool {
  first_rivals.size == options.size and every j in 0..options.size {
    every i in 0..options.size { i >= first_rivals[j] or not options[i].clashes(options[j]) }
  }
}

fn find_first_rivals(options: [Option]) -> List<Int> {
  proved require is_by_end(options)
  claim are_first_rivals(result, options)

  lanes = find_lanes(options)
  var found = List<Int>()
  for j, option in options {
    invariant found.size == j and every k in 0..j {
      every i in 0..options.size { i >= found[k] or not options[i].clashes(options[k]) }
    }

    var first = j
    for done, lane in option.lanes {
      invariant every i in 0..options.size {
        every own in option.lanes[..done] {
          if i < first and options[i].lanes.has(own) { options[i].end <= option.start }
        }
      }

      first = min(first, first_to_end_after(option.start, lanes[lane], proof_only(lane), options))
    }

    found.push(first)
  }

  found
}

fn first_to_end_after(place: Int, members: [Int], lane: ProofOnly<Lane>, options: [Option]) -> Int {
  proved require is_by_end(options) and are_members(members, lane, options)
  claim every i in 0..options.size {
    if i < result and options[i].lanes.has(lane) { options[i].end <= place }
  }

  members[members.partition_point(i => options[i].end <= place)]
}

proof fn choosing_adds(options: [Option], chosen: [Bool], i: Int, count: Int) {
  require 0 <= i < options.size == chosen.size, 0 <= count <= options.size, not chosen[i]
  claim pay(options, chosen.with_item_at(i, true), count)
    == pay(options, chosen, count) + if i < count { options[i].amount } else { 0 }

  if count > 0 { choosing_adds(options, chosen, i, count - 1) }
}

proof fn nothing_beats(options: [Option], chosen: [Bool], left: Int, later: [Bool]) {
  require has_no_clash(options, chosen), 0 <= left <= options.size == later.size
  require every j in 0..options.size { later[j] == (j >= left and chosen[j]) }
  claim pay(options, chosen, left) <= most(options, left, later)
  decreases left

  if left > 0 {
    if chosen[left - 1] {
      nothing_beats(options, chosen, left - 1, later.with_item_at(left - 1, true))
    } else {
      nothing_beats(options, chosen, left - 1, later)
    }
  }
}
