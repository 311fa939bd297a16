// Says which steps were run. Only claims use these terms, so they can be slow and plain.

part of running

// None of the steps from `first` to `last`, including both, has a stop.
spec fn has_no_stop(signs: [Sign], first: Int, last: Int) -> Bool {
  every at, sign in signs {
    if first <= at <= last { sign != :stop }
  }
}

spec fn has_time_behind(signs: [Sign], step: Int) -> Bool {
  any first, sign in signs {
    first <= step and sign == :time and has_no_stop(signs, first, step)
  }
}

spec fn has_time_ahead(signs: [Sign], step: Int) -> Bool {
  any last, sign in signs {
    last >= step and sign == :time and has_no_stop(signs, step, last)
  }
}

// Every step before the first stop was run. After it, a step was run just when it has a time, or
// lies between two times that have no stop between them.
spec fn was_run(signs: [Sign], step: Int) -> Bool {
  has_no_stop(signs, 0, step) or (has_time_behind(signs, step) and has_time_ahead(signs, step))
}

// The runner gave a time for the step, whether or not it could be read.
spec fn has_time(split: Split) -> Bool {
  split.outcome is :written(_) | :restored(_) | :ambiguous | :unfit
}

pub spec fn sign_of(split: Split) -> Sign {
  if has_time(split) { :time } else if split.outcome == :stopped { :stop } else { :neither }
}

pub spec fn are_run_as_reported(splits: [Split]) -> Bool {
  every at, split in splits { split.was_run == was_run(splits.map(sign_of), at) }
}

// No runner loses the meters of a step that they timed, or gets those of one that they sat out.
pub spec fn believe_runner(splits: [Split]) -> Bool {
  every split in splits {
    (if has_time(split) { split.was_run }) and (if split.outcome == :stopped { not split.was_run })
  }
}
