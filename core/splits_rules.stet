// Says how a step's entry is read. Only claims use these terms, so they can be slow and plain.

part of splits

pub spec fn Report.is_at(self, message_index: Int, position: Int) -> Bool {
  @message_index == message_index and @position == position
}

// A split has what was filed on its step, and a fair reading of that.
pub spec fn is_read_from(split: Split, filed: Filed?) -> Bool {
  held =
    filed else return split.report is none and split.outcome == :unreported and not split.is_guess
  split.report == held.report
    and split.is_guess == held.is_guess
    and split.is_confirmed == held.is_confirmed
    and is_fair_to(split, held.mark)
}

// A split has a time only if the runner reported one, and then it's a fair reading of that entry.
pub spec fn is_faithful(split: Split, entries: [Entry]) -> Bool {
  report = split.report else return split.outcome == :unreported and not split.is_guess
  entry = entries.get(report.position) else return false
  report.text == entry.text and is_fair_to(split, entry.mark)
}

// A fair reading is only dropped if nobody could run it, and no other takes its place.
spec fn is_fair_to(split: Split, mark: Mark) -> Bool {
  match mark {
    :missed => split.outcome == :missed
    :stop => split.outcome == :stopped
    :time(written) => digits.is_fair(split.outcome, written, split.allowed)
      or (split.outcome == :unfit and any outcome: Outcome {
        digits.is_fair(outcome, written, split.allowed) and is_too_fast(outcome, split.step)
      })
  }
}

// Whether there's a time that's faster than 1:20 per km.
spec fn is_too_fast(outcome: Outcome, step: Step) -> Bool {
  outcome is :written(time) | :restored(time)
    and time.units * 1_000_000 < 80_00 * (step.distance?.units else 0)
}

pub spec fn are_runnable(splits: [Split]) -> Bool {
  every split in splits { not is_too_fast(split.outcome, split.step) }
}

// The runner's latest time for a step with the same kind, distance and target.
pub spec fn last_time(splits: [Split], step: Step) -> Time? {
  claim if are_runnable(splits) and result is some(time) { not is_too_fast(:written(time), step) }

  latest = splits.last() else return none
  if latest.step == step and latest.outcome is :written(time) | :restored(time) { return time }
  last_time(splits[..splits.size - 1], step)
}

// A split's allowed range comes from its step and the runner's last time. Only its step decides
// whether it's off pace.
pub spec fn is_judged_by(split: Split, paces: Paces, last: Time?) -> Bool {
  on_pace = pace.on_pace_range(paces, split.step)
  split.allowed == pace.allowed_range(paces, split.step, last)
    and split.is_off_pace
      == (split.outcome is :written(time) | :restored(time)
        and (time < on_pace.fastest or time > on_pace.slowest))
}

pub spec fn are_judged_by(splits: [Split], paces: Paces) -> Bool {
  every at, split in splits {
    is_judged_by(split, paces, last_time(splits[..at], split.step))
  }
}

// Whatever the runner wrote before, digits aren't looked for among times that nobody could run. The
// range only goes below its step's own as far as the tolerance under 1:20 per km.
pub spec fn has_runnable_range(split: Split, paces: Paces) -> Bool {
  distance = split.step.distance else return true
  split.allowed.fastest >= pace.on_pace_range(paces, split.step).fastest
    or split.allowed.fastest.units * 1_000_000 * 100
      >= 80_00 * distance.units * (100 - paces.tolerance)
}

// Whether two sessions have the same steps, with the same times, ranges and off-pace marks, and
// the same ones were run.
pub spec fn have_same_times(one: [Split], other: [Split]) -> Bool {
  one.size == other.size and every at, split in one {
    split.step == other[at].step
      and split.outcome == other[at].outcome
      and split.was_run == other[at].was_run
      and split.allowed == other[at].allowed
      and split.is_off_pace == other[at].is_off_pace
  }
}
