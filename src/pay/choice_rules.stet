// The terms in which the search for the best choice is proved.
part of choice

// None of the first `left` options is chosen yet, and no two of the others clash.
spec fn is_choice_from(options: [Option], left: Int, chosen: [Bool]) -> Bool {
  0 <= left <= options.size
    and has_no_clash(options, chosen)
    and every i in 0..left { not chosen[i] }
}

spec fn is_blocked(options: [Option], i: Int, chosen: [Bool]) -> Bool {
  0 <= i < options.size == chosen.size
    and any j in i + 1..options.size { chosen[j] and options[i].clashes(options[j]) }
}

// The most that the first `left` options can add to the later ones that are chosen.
spec fn most(options: [Option], left: Int, chosen: [Bool]) -> Int {
  decreases left

  if not (0 < left <= options.size == chosen.size) { return 0 }
  without = most(options, left - 1, chosen)
  if is_blocked(options, left - 1, chosen) { return without }
  with_it = most(options, left - 1, chosen.with_item_at(left - 1, true))
  max(without, options[left - 1].amount + with_it)
}

spec fn is_chosen(chosen: [Bool], i: Int) -> Bool { 0 <= i < chosen.size and chosen[i] }

spec fn Worth.value_for(self, chosen: [Bool]) -> Int {
  match self {
    :known(value) => value
    :fork(option, without, with_it) => {
      if is_chosen(chosen, option) { with_it.value_for(chosen) } else { without.value_for(chosen) }
    }
  }
}

// On the way to its value, it finds that option `k` is chosen.
spec fn Worth.notices(self, chosen: [Bool], k: Int) -> Bool {
  match self {
    :known(_) => false
    :fork(option, without, with_it) => {
      if is_chosen(chosen, option) {
        option == k or with_it.notices(chosen, k)
      } else {
        without.notices(chosen, k)
      }
    }
  }
}

spec fn Verdict.value_for(self, chosen: [Bool]) -> Bool {
  match self {
    :known(value) => value
    :fork(option, without, with_it) => {
      if is_chosen(chosen, option) { with_it.value_for(chosen) } else { without.value_for(chosen) }
    }
  }
}

spec fn is_verdict_on(verdict: Verdict, options: [Option], j: Int) -> Bool {
  every chosen: List<Bool> {
    if is_choice_from(options, j + 1, chosen) and not is_blocked(options, j, chosen) {
      verdict.value_for(chosen) == (most(options, j + 1, chosen) > most(options, j, chosen))
    }
  }
}

// It's what the first `left` options can pay, for any choice of the rest.
spec fn is_worth_of(worth: Worth, options: [Option], left: Int) -> Bool {
  every chosen: List<Bool> {
    if is_choice_from(options, left, chosen) {
      worth.value_for(chosen) == most(options, left, chosen)
    }
  }
}

// It notices option `k` in any choice of the options from `left` on that has it.
spec fn is_open(worth: Worth, options: [Option], left: Int, k: Int) -> Bool {
  every chosen: List<Bool> {
    if is_choice_from(options, left, chosen) and is_chosen(chosen, k) { worth.notices(chosen, k) }
  }
}
