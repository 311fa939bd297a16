// Gives each step its time.

part splits_rules, splits_proofs

import ./digits { Outcome }
import ./pace { Paces }
import ./plan { Step }
import ./reply { Entry, Mark }
import ./running
import ./units { Range, Time }

// An entry as the runner wrote it, which of their messages it came from, and its position among
// that message's entries. Both count from 0.
pub data Report { message_index: Size = 0, position: Size, text: Text }

// An entry that has a step, but hasn't been read yet.
pub data Filed { report: Report, mark: Mark, is_guess: Bool, is_confirmed: Bool = false }

// A step, with what the runner's messages say about it.
pub data Split {
  step: Step,
  report: Report?,
  outcome: Outcome,

  // It's before the first stop, has a time, or lies between two times with no stop between them.
  was_run: Bool,

  // The range in which omitted digits were looked for.
  allowed: Range,

  // The time is outside the tolerance of the target, or the usual paces if there's no target.
  is_off_pace: Bool,

  // The report could as well belong to another step.
  is_guess: Bool,

  // The runner was asked whether the report is a typo, and said that it's right.
  is_confirmed: Bool,
}

// Reads each step's entry in turn, with the times before it as its context.
pub fn read_all(steps: [Step], filed: [Filed?], paces: Paces) -> List<Split> {
  require filed.size == steps.size
  claim result.map(split => split.step) == steps
  claim every at, split in result { is_read_from(split, filed[at]) }
  claim are_judged_by(result, paces)
  claim are_runnable(result)
  claim running.are_run_as_reported(result)
  claim every split in result { has_runnable_range(split, paces) }

  was_run = running.steps_run(filed.map(running.sign_for))
  var splits = List<Split>(), last_times = Map<Step, Time>()
  for at, step in steps {
    invariant splits.size == at
    invariant every done, split in splits {
      split.step == steps[done]
        and is_read_from(split, filed[done])
        and split.was_run == was_run[done]
    }

    invariant every other: Step { last_times.get(other) == last_time(splits, other) }
    invariant are_runnable(splits)
    invariant are_judged_by(splits, paces)
    invariant every split in splits { has_runnable_range(split, paces) }

    split = split_for(step, filed[at], was_run[at], paces, last_times.get(step))
    if split.outcome.time() is some(time) { last_times[step] = time }
    splits.push(split)
  }

  prove splits.map(running.sign_of) == filed.map(running.sign_for)
  splits
}

fn split_for(step: Step, filed: Filed?, was_run: Bool, paces: Paces, last: Time?) -> Split {
  claim result.step == step and is_read_from(result, filed)
  claim result.was_run == was_run
  claim not is_too_fast(result.outcome, step)
  claim is_judged_by(result, paces, last)
  claim if last is none or (last is some(time) and step.could_take(time)) {
    has_runnable_range(result, paces)
  }

  allowed = paces.allowed(step, last)
  held = filed else return Split {
    step,
    report: none,
    outcome: :unreported,
    was_run,
    allowed,
    is_off_pace: false,
    is_guess: false,
    is_confirmed: false,
  }

  var outcome: Outcome = match held.mark {
    :time(written) => digits.read(written, allowed)
    :missed => :missed
    :stop => :stopped
  }

  // This comes after the reading is chosen, so that a slip is never turned into another time.
  if outcome.time() is some(time) and not step.could_take(time) { outcome = :unfit }

  Split {
    step,
    report: held.report,
    outcome,
    was_run,
    allowed,
    is_off_pace: outcome.time() is some(time) and not paces.on_pace(step).has(time),
    is_guess: held.is_guess,
    is_confirmed: held.is_confirmed,
  }
}
