// Works out which steps were run, from where a runner's times and stops are.

part running_rules

import ./splits { Filed, Split }

// What a step's entry says of whether it was run. A time needn't be one that can be read.
pub type Sign = time | stop | neither

// Returns whether each step was run.
pub fn steps_run(signs: [Sign]) -> List<Bool> {
  claim result.size == signs.size and every at, is_run in result { is_run == was_run(signs, at) }

  // Whether a time comes before any stop, going on from each step.
  var is_time_ahead = List.filled(signs.size + 1, false)
  for at, sign in reverse signs {
    invariant every done in at..signs.size + 1 {
      is_time_ahead[done] == has_time_ahead(signs, done)
    }

    is_time_ahead[at] = sign == :time or (sign == :neither and is_time_ahead[at + 1])
  }

  var run = List<Bool>(), has_stopped = false, is_time_behind = false
  for at, sign in signs {
    invariant has_stopped == not has_no_stop(signs, 0, at - 1)
    invariant is_time_behind == has_time_behind(signs, at - 1)

    if sign == :stop { has_stopped = true }
    if sign != :neither { is_time_behind = sign == :time }
    run.push(not has_stopped or (is_time_behind and is_time_ahead[at]))
  }

  run
}

pub fn sign_for(filed: Filed?) -> Sign {
  held = filed else return :neither
  match held.mark {
    :time(_) => :time
    :stop => :stop
    :missed => :neither
  }
}
