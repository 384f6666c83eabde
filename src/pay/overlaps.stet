// Once options are chosen, finds those that stand in another's way: in that of a bonus that's set
// aside, or in that of a near miss.
import ./choice { Lane, Option, are_members, find_lanes }

// For each option that `choice.best` left out, the positions of the chosen ones that clash with it.
// They're in the order in which their lanes first appear, which an explanation shows.
pub fn rivals(options: [Option], chosen: [Bool]) -> List<List<Int>> {
  var found = List.filled(options.size, List<Int>())
  for _, members in find_lanes(options) {
    winners = members.filter(i => chosen[i])
    for i in members.filter(member => not chosen[member]) {
      found[i].extend(find_overlapping(winners, options, options[i].start, options[i].end))
    }
  }

  found
}

// In each lane, one option ends before the next starts.
spec fn are_in_turn(options: [Option]) -> Bool {
  every j in 0..options.size {
    every i in 0..j {
      if options[i].shares_a_lane(options[j]) { options[i].end <= options[j].start }
    }
  }
}

// Options that were chosen together, arranged so that they can be found by their places.
pub type Chosen { pub readonly options: List<Option>, lanes: Map<Lane, List<Int>> }
  claim are_in_turn(@options)
  claim every lane: Lane { are_members(@lanes.get(lane) else [], lane, @options) }

pub fn Chosen.new(take options: List<Option>) -> Chosen {
  proved require are_in_turn(options)
  claim identical(result.options, options)

  Chosen { lanes: find_lanes(options), options }
}

// The positions of the lane's options that have a place from `start` up to `end`.
pub fn Chosen.overlapping(self, lane: Lane, start: Int, end: Int) -> List<Int> {
  require start < end

  claim every i in result { 0 <= i < @options.size }
  claim every i, option in @options {
    result.has(i) == (option.lanes.has(lane) and start < option.end and option.start < end)
  }

  members = @lanes.get(lane) else return []
  prove are_by_place(members, @options)
  copy find_overlapping(members, @options, start, end)
}

// The options at these positions are in order of their starts, and of their ends too.
spec fn are_by_place(positions: [Int], options: [Option]) -> Bool {
  (every i in positions { 0 <= i < options.size }) and every b in 0..positions.size {
    every a in 0..b {
      (earlier, later) = (options[positions[a]], options[positions[b]])
      earlier.start <= later.start and earlier.end <= later.end
    }
  }
}

// Those of one lane's chosen options that have a place from `start` up to `end`.
fn find_overlapping(winners: [Int], options: [Option], start: Int, end: Int) -> [Int] {
  claim if are_by_place(winners, options) {
    (every i in result { winners.has(i) }) and every i in winners {
      result.has(i) == (start < options[i].end and options[i].start < end)
    }
  }

  first = winners.partition_point(i => options[i].end <= start)
  past = winners.partition_point(i => options[i].start < end)
  winners[first..past]
}
