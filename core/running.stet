// Works out which steps were run, from where a runner's times and stops are.

// What a step's entry says of whether it was run. A time needn't be one that can be read.
pub type Sign = time | stop | neither

// None of the steps from `first` to `last`, including both, has a stop.
spec fn has_no_stop(signs: [Sign], first: Int, last: Int) -> Bool {
  every at, sign in signs {
    if first <= at <= last { sign != :stop }
  }
}

spec fn has_time_behind(signs: [Sign], step: Int) -> Bool {
  any first, sign in signs {
    first <= step and sign == :time and has_no_stop(signs, first, step)
  }
}

spec fn has_time_ahead(signs: [Sign], step: Int) -> Bool {
  any last, sign in signs {
    last >= step and sign == :time and has_no_stop(signs, step, last)
  }
}

// Every step before the first stop was run. After it, a step was run just when it has a time, or
// lies between two times that have no stop between them.
pub spec fn was_run(signs: [Sign], step: Int) -> Bool {
  has_no_stop(signs, 0, step) or (has_time_behind(signs, step) and has_time_ahead(signs, step))
}

// Returns whether each step was run.
pub fn steps_run(signs: [Sign]) -> List<Bool> {
  claim result.size == signs.size and every at, is_run in result { is_run == was_run(signs, at) }

  // Whether a time comes before any stop, going on from each step.
  var is_time_ahead = List.filled(signs.size + 1, false)
  for at, sign in reverse signs {
    invariant every done in at..signs.size + 1 {
      is_time_ahead[done] == has_time_ahead(signs, done)
    }

    is_time_ahead[at] = sign == :time or (sign == :neither and is_time_ahead[at + 1])
  }

  var run = List<Bool>(), has_stopped = false, is_time_behind = false
  for at, sign in signs {
    invariant has_stopped == not has_no_stop(signs, 0, at - 1)
    invariant is_time_behind == has_time_behind(signs, at - 1)

    if sign == :stop { has_stopped = true }
    if sign != :neither { is_time_behind = sign == :time }
    run.push(not has_stopped or (is_time_behind and is_time_ahead[at]))
  }

  run
}
