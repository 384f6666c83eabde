// Goes through the options once, from the first to the last. A later option is called open once it
// clashes with one that's been reached, and only those affect what the options so far can pay. So
// however long the list is, this keeps one amount for each choice of the open options, and a small
// verdict on each of the others.
part of choice

// The most that the options so far can pay, for each choice of the open ones. A fork asks about
// one, by its position. Below it are only later ones, and `with_it` has none that clashes with it.
type Worth = known(Int) | fork(option: Int, without: Worth, with_it: Worth)

// Whether an option pays more than leaving it would, if nothing blocks it. It only asks about the
// later options that make a difference.
type Verdict = known(Bool) | fork(option: Int, without: Verdict, with_it: Verdict)

fn Verdict.given(self, chosen: [Bool]) -> Bool {
  claim result == @value_for(chosen)

  match self {
    :known(value) => value
    :fork(option, without, with_it) => {
      if chosen[option] { with_it.given(chosen) } else { without.given(chosen) }
    }
  }
}

fn find_verdicts(options: [Option], first_rivals: [Int]) -> List<Verdict> {
  proved require are_first_rivals(first_rivals, options)
  claim result.size == options.size
  claim every j in 0..options.size { is_verdict_on(result[j], options, j) }

  // Each option is open from its first rival on.
  var opening = List.filled(options.size, List<Int>())
  for k, first in first_rivals {
    invariant every m in 0..k {
      0 <= first_rivals[m] < options.size and opening[first_rivals[m]].has(m)
    }

    opening[first].push(k)
  }

  var worth = Worth.known(0), verdicts = List<Verdict>()
  for j in 0..options.size {
    invariant verdicts.size == j and every i in 0..j { is_verdict_on(verdicts[i], options, i) }

    // `worth` is right for the first `j` options, and asks about each later rival of theirs.
    invariant is_worth_of(worth, options, j)
    invariant every k, first in first_rivals { first >= j or is_open(worth, options, j, k) }

    for done, opened in opening[j] {
      invariant every k, first in first_rivals {
        if first < j or opening[j][..done].has(k) { is_open(worth, options, j, k) }
      }

      worth.open(options, opened)
    }

    verdicts.push(worth.close(options, j))
  }

  verdicts
}

fn are_rivals(options: [Option], i: Int, k: Int) -> Bool {
  i != k and options[i].clashes(options[k])
}

// Makes it ask about option `k` too, which makes no difference yet.
fn Worth.open(edit self, options: [Option], k: Int) {
  claim every chosen: List<Bool> {
    if has_no_clash(options, chosen) {
      @value_for(chosen) == (old self).value_for(chosen)
        and (@notices(chosen, k) or not is_chosen(chosen, k))
    }
  }

  claim every chosen: List<Bool> {
    every m: Int {
      if has_no_clash(options, chosen) and (old self).notices(chosen, m) { @notices(chosen, m) }
    }
  }

  if edit self is :fork(option, without, with_it) and option < k {
    without.open(options, k)
    if not are_rivals(options, option, k) { with_it.open(options, k) }
    return
  }

  allowing = @allowing(options, k)
  self = :fork(option: k, without: replace(edit self, :known(0)), with_it: allowing)
}

// A copy for just the choices that can have option `k`.
fn Worth.allowing(self, options: [Option], k: Int) -> Worth {
  claim every chosen: List<Bool> {
    if has_no_clash(options, chosen) and is_chosen(chosen, k) {
      result.value_for(chosen) == @value_for(chosen)
    }
  }

  claim every chosen: List<Bool> {
    every m: Int {
      if has_no_clash(options, chosen) and is_chosen(chosen, k) and @notices(chosen, m) {
        result.notices(chosen, m)
      }
    }
  }

  :fork(option, without, with_it) = self else return self
  if are_rivals(options, option, k) { return without.allowing(options, k) }
  :fork(
    option: option,
    without: without.allowing(options, k),
    with_it: with_it.allowing(options, k),
  )
}

// Adds option `j`, which is the first that's open, to the options so far.
fn Worth.close(edit self, options: [Option], j: Int) -> Verdict {
  proved require 0 <= j < options.size and is_worth_of(self, options, j)
  proved require every k in j + 1..options.size {
    if options[j].clashes(options[k]) { is_open(self, options, j, k) }
  }

  claim is_verdict_on(result, options, j) and is_worth_of(self, options, j + 1)
  claim every k in 0..options.size {
    if is_open(old self, options, j, k) { is_open(self, options, j + 1, k) }
  }

  match replace(edit self, :known(0)) {
    :fork(option, without, with_it) if option == j => {
      self = without
      @raise_to(with_it, options, j)
    }
    else => panic("an option is open by the time that it's reached")
  }
}

// `other` is what the same options can pay if they leave room for option `j`. For each choice that
// doesn't block `j`, this becomes that plus `j`'s amount, if it's more.
fn Worth.raise_to(edit self, other: Worth, options: [Option], j: Int) -> Verdict {
  proved require 0 <= j < options.size

  claim every chosen: List<Bool> {
    if chosen.size == options.size and not is_blocked(options, j, chosen) {
      before = (old self).value_for(chosen)
      taking = options[j].amount + other.value_for(chosen.with_item_at(j, true))
      @value_for(chosen) == max(before, taking) and result.value_for(chosen) == (taking > before)
    }
  }

  claim every chosen: List<Bool> {
    every k in j + 1..options.size {
      if (old self).notices(chosen, k) and options[j].clashes(options[k]) {
        @value_for(chosen) == (old self).value_for(chosen)
      }
    }
  }

  claim every chosen: List<Bool> {
    every k: Int { @notices(chosen, k) == (old self).notices(chosen, k) }
  }

  match edit self {
    :known(worth) => {
      :known(rest) = other else panic("they ask about the same options")
      taking = options[j].amount + rest
      is_better = taking > worth
      if is_better { worth = taking }
      :known(is_better)
    }
    :fork(option, without, with_it) => {
      if option <= j { panic("only later options are open") }
      if are_rivals(options, j, option) { return without.raise_to(other, options, j) }
      match other {
        :fork(same, other_without, other_with) if same == option => {
          if_left = without.raise_to(other_without, options, j)
          if_chosen = with_it.raise_to(other_with, options, j)
          if if_left == if_chosen {
            if_left
          } else {
            :fork(option: option, without: if_left, with_it: if_chosen)
          }
        }
        else => panic("they ask about the same options")
      }
    }
  }
}
