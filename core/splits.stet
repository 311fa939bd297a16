// Gives each step its time.

import ./digits { Outcome }
import ./pace { Paces }
import ./plan { Step }
import ./reply { Entry, Mark }
import ./running
import ./surprises
import ./units { Range, Time }

// An entry as the runner wrote it, which of their messages it came from, and its position among
// that message's entries. Both count from 0.
pub data Report { message_index: Size = 0, position: Size, text: Text }

pub spec fn Report.is_at(self, message_index: Int, position: Int) -> Bool {
  @message_index == message_index and @position == position
}

// An entry that has a step, but hasn't been read yet.
pub data Filed { report: Report, mark: Mark, is_guess: Bool, is_confirmed: Bool = false }

// A step, with what the reply says about it.
pub data Split {
  step: Step,
  report: Report?,
  outcome: Outcome,

  // It's before the first stop, has a time, or lies between two times with no stop between them.
  was_run: Bool,

  // The range in which omitted digits were looked for.
  allowed: Range,

  // The time is outside the tolerance of the target, or the usual paces if there's no target.
  is_off_pace: Bool,

  // The report could as well belong to another step.
  is_guess: Bool,

  // The runner was asked whether the report is a typo, and said that it's right.
  is_confirmed: Bool,
}

// No entry is used twice, and the entries are in the order that they were sent.
pub spec fn is_in_order(splits: [Split]) -> Bool {
  every at, split in splits {
    every before in 0..at {
      if split.report is some(later) and splits[before].report is some(earlier) {
        earlier.position < later.position
      }
    }
  }
}

// A split has a time only if the runner reported one, and then it's a fair reading of that entry.
pub spec fn is_faithful(split: Split, entries: [Entry]) -> Bool {
  report = split.report else return split.outcome == :unreported and not split.is_guess
  entry = entries.get(report.position) else return false
  report.text == entry.text and is_fair_to(split, entry.mark)
}

// A fair reading is only dropped if nobody could run it, and no other takes its place.
spec fn is_fair_to(split: Split, mark: Mark) -> Bool {
  match mark {
    :missed => split.outcome == :missed
    :stop => split.outcome == :stopped
    :time(written) => digits.is_fair(split.outcome, written, split.allowed)
      or (split.outcome == :unfit and any outcome: Outcome {
        digits.is_fair(outcome, written, split.allowed) and is_too_fast(outcome, split.step)
      })
  }
}

// Whether there's a time that's faster than 1:20 per km.
spec fn is_too_fast(outcome: Outcome, step: Step) -> Bool {
  outcome is :written(time) | :restored(time)
    and time.units * 1_000_000 < 80_00 * (step.distance?.units else 0)
}

pub spec fn are_runnable(splits: [Split]) -> Bool {
  every split in splits { not is_too_fast(split.outcome, split.step) }
}

// An entry such as "jog 1:10" is never taken for an effort's.
pub spec fn keeps_labels_off_efforts(splits: [Split], entries: [Entry]) -> Bool {
  every split in splits {
    if split.step.kind == :effort and split.report is some(report) {
      report.position < entries.size and not entries[report.position].is_recovery
    }
  }
}

pub spec fn has_entry_for_each_effort(splits: [Split], entries: [Entry]) -> Bool {
  entries.count(entry => not entry.is_recovery) == splits.count(split => split.step.is_effort())
}

// If there's one unlabeled entry for each effort, the first effort has the first of them, the
// second has the second, and so on.
pub spec fn gives_efforts_their_own(splits: [Split], entries: [Entry]) -> Bool {
  if has_entry_for_each_effort(splits, entries) {
    every at, split in splits {
      if split.step.is_effort() {
        split.report is some(report)
          and report.position < entries.size
          and not entries[report.position].is_recovery
          and entries[..report.position].count(entry => not entry.is_recovery)
            == splits[..at].count(before => before.step.is_effort())
      }
    }
  }
}

// Any other reply is aligned with as few surprises as it can be. Each entry that's handed back is
// one of those.
pub spec fn has_fewest_surprises(splits: [Split], entries: [Entry], paces: Paces) -> Bool {
  positions = splits.map(split => split.report?.position)
  slots = surprises.slots_for(splits.map(split => split.step), paces)
  has_entry_for_each_effort(splits, entries) or surprises.are_fewest(positions, slots, entries)
}

// A runner whose times suit the efforts in turn has them all filed, up to the number of efforts.
pub spec fn keeps_suited_entries(splits: [Split], entries: [Entry], paces: Paces) -> Bool {
  slots = surprises.slots_for(splits.map(split => split.step), paces)
  if surprises.suit_in_turn(slots, entries) {
    splits.count(split => split.report is not none)
      >= min(entries.size, splits.count(split => split.step.is_effort()))
  }
}

// A runner with an effort that's far from its target may have run others like it. So none of their
// times is taken for a recovery's without doubt, unless they labeled it.
pub spec fn doubts_recoveries(splits: [Split], entries: [Entry], paces: Paces) -> Bool {
  positions = splits.map(split => split.report?.position)
  slots = surprises.slots_for(splits.map(split => split.step), paces)
  if surprises.has_surprising_effort(positions, slots, entries) {
    every split in splits {
      if not split.step.is_effort() and split.report is some(report) {
        split.is_guess or entries.get(report.position)?.is_recovery == true
      }
    }
  }
}

// No entry is filed without doubt beyond an effort that has none.
pub spec fn doubts_entries_after_gap(splits: [Split]) -> Bool {
  every at, split in splits {
    if split.report is not none and not split.is_guess {
      every before in 0..at {
        splits[before].step.kind != :effort or splits[before].report is not none
      }
    }
  }
}

// The runner's latest time for a step with the same kind, distance and target.
pub spec fn last_time(splits: [Split], step: Step) -> Time? {
  claim if are_runnable(splits) and result is some(time) { not is_too_fast(:written(time), step) }

  latest = splits.last() else return none
  if latest.step == step and latest.outcome is :written(time) | :restored(time) { return time }
  last_time(splits[..splits.size - 1], step)
}

// A split's allowed range comes from its step and the runner's last time. Only its step decides
// whether it's off pace.
pub spec fn is_judged_by(split: Split, paces: Paces, last: Time?) -> Bool {
  on_pace = pace.on_pace_range(paces, split.step)
  split.allowed == pace.allowed_range(paces, split.step, last)
    and split.is_off_pace
      == (split.outcome is :written(time) | :restored(time)
        and (time < on_pace.fastest or time > on_pace.slowest))
}

pub spec fn are_judged_by(splits: [Split], paces: Paces) -> Bool {
  every at, split in splits {
    is_judged_by(split, paces, last_time(splits[..at], split.step))
  }
}

// Whatever the runner wrote before, digits aren't looked for among times that nobody could run. The
// range only goes below its step's own as far as the tolerance under 1:20 per km.
pub spec fn has_runnable_range(split: Split, paces: Paces) -> Bool {
  distance = split.step.distance else return true
  split.allowed.fastest >= pace.on_pace_range(paces, split.step).fastest
    or split.allowed.fastest.units * 1_000_000 * 100
      >= 80_00 * distance.units * (100 - paces.tolerance)
}

// A split has what was filed on its step, and a fair reading of that.
pub spec fn is_read_from(split: Split, filed: Filed?) -> Bool {
  held =
    filed else return split.report is none and split.outcome == :unreported and not split.is_guess
  split.report == held.report
    and split.is_guess == held.is_guess
    and split.is_confirmed == held.is_confirmed
    and is_fair_to(split, held.mark)
}

// Reads each step's entry in turn, with the times before it as its context.
pub fn read_all(steps: [Step], filed: [Filed?], paces: Paces) -> List<Split> {
  require filed.size == steps.size
  claim result.map(split => split.step) == steps
  claim every at, split in result { is_read_from(split, filed[at]) }
  claim are_judged_by(result, paces)
  claim are_runnable(result)
  claim running.are_run_as_reported(result)
  claim every split in result { has_runnable_range(split, paces) }

  was_run = running.steps_run(filed.map(running.sign_for))
  var splits = List<Split>(), last_times = Map<Step, Time>()
  for at, step in steps {
    invariant splits.size == at
    invariant every done, split in splits {
      split.step == steps[done]
        and is_read_from(split, filed[done])
        and split.was_run == was_run[done]
    }

    invariant every other: Step { last_times.get(other) == last_time(splits, other) }
    invariant are_runnable(splits)
    invariant are_judged_by(splits, paces)
    invariant every split in splits { has_runnable_range(split, paces) }

    split = split_for(step, filed[at], was_run[at], paces, last_times.get(step))
    if split.outcome.time() is some(time) { last_times[step] = time }
    splits.push(split)
  }

  prove splits.map(running.sign_of) == filed.map(running.sign_for)
  splits
}

fn split_for(step: Step, filed: Filed?, was_run: Bool, paces: Paces, last: Time?) -> Split {
  claim result.step == step and is_read_from(result, filed)
  claim result.was_run == was_run
  claim not is_too_fast(result.outcome, step)
  claim is_judged_by(result, paces, last)
  claim if last is none or (last is some(time) and step.could_take(time)) {
    has_runnable_range(result, paces)
  }

  allowed = paces.allowed(step, last)
  held = filed else return Split {
    step,
    report: none,
    outcome: :unreported,
    was_run,
    allowed,
    is_off_pace: false,
    is_guess: false,
    is_confirmed: false,
  }

  var outcome: Outcome = match held.mark {
    :time(written) => digits.read(written, allowed)
    :missed => :missed
    :stop => :stopped
  }

  // This comes after the reading is chosen, so that a slip is never turned into another time.
  if outcome.time() is some(time) and not step.could_take(time) { outcome = :unfit }

  Split {
    step,
    report: held.report,
    outcome,
    was_run,
    allowed,
    is_off_pace: outcome.time() is some(time) and not paces.expected(step).has(time),
    is_guess: held.is_guess,
    is_confirmed: held.is_confirmed,
  }
}

// The leftovers are exactly the entries that no split uses, once each and in the reply's order.
pub spec fn is_all_accounted_for(splits: [Split], leftovers: [Report], entries: [Entry]) -> Bool {
  (every position, entry in entries {
    leftovers.has(Report { position, text: entry.text })
      == not splits.any(split => split.report?.position == position)
  })
    and every at, leftover in leftovers {
      entries.get(leftover.position)?.text == leftover.text
        and every earlier in leftovers[..at] { earlier.position < leftover.position }
    }
}

// Whether two sessions have the same steps, with the same times, ranges and off-pace marks, and
// the same ones were run.
pub spec fn have_same_times(one: [Split], other: [Split]) -> Bool {
  one.size == other.size and every at, split in one {
    split.step == other[at].step
      and split.outcome == other[at].outcome
      and split.was_run == other[at].was_run
      and split.allowed == other[at].allowed
      and split.is_off_pace == other[at].is_off_pace
  }
}

// Whether two splits are of one step, and are fair readings of the same mark or both have no entry.
pub spec fn are_of_same_entry(one: Split, other: Split) -> Bool {
  one.step == other.step
    and ((one.outcome == :unreported and other.outcome == :unreported)
      or any mark: Mark { is_fair_to(one, mark) and is_fair_to(other, mark) })
}

// The rules leave no choice in how a session is read, so guesses and confirmations can't affect it.
pub proof fn reading_is_settled(one: [Split], other: [Split], paces: Paces, count: Int) {
  require 0 <= count <= one.size, one.size == other.size
  require are_judged_by(one, paces), are_judged_by(other, paces)
  require are_runnable(one), are_runnable(other)
  require running.are_run_as_reported(one), running.are_run_as_reported(other)
  require every at, split in one { are_of_same_entry(split, other[at]) }
  decreases count

  claim have_same_times(one[..count], other[..count])
  claim every step: Step {
    last_time(one[..count], step) == last_time(other[..count], step)
  }

  prove one.map(running.sign_of) == other.map(running.sign_of)

  if count > 0 { reading_is_settled(one, other, paces, count - 1) }
}
