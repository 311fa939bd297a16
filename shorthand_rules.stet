// What the exports promise. Only claims use these terms, so they can be slow and plain.

part of shorthand

// What holds of a session from either call.
spec fn keeps_common_promises(session: Session, items: [Item], paces: Paces) -> Bool {
  session.splits.map(split => split.step) == plan.planned_steps(items)
    and has_planned_distance(session.totals, items)
    and splits.are_judged_by(session.splits, paces)
    and splits.are_runnable(session.splits)
    and (every split in session.splits { splits.has_runnable_range(split, paces) })
    and running.are_run_as_reported(session.splits)
    and running.believe_runner(session.splits)
    and is_added_up(session)
    and is_within_plan(session)
    // A recovery stays with the set before it.
    and (every set in session.sets { set.start == 0 or session.splits[set.start].step.is_effort() })
    and every question in session.questions { session.summary.contains(question) }
}

spec fn has_planned_distance(sums: Totals, items: [Item]) -> Bool {
  sums.effort_meters.units == plan.planned_millimeters(items, true)
    and sums.recovery_meters.units == plan.planned_millimeters(items, false)
}

spec fn is_plan_of(items: [Item], steps: [Step], set_numbers: [Int]) -> Bool {
  steps == plan.planned_steps(items)
    and steps.sum(step => plan.millimeters(step, true)) == plan.planned_millimeters(items, true)
    and steps.sum(step => plan.millimeters(step, false)) == plan.planned_millimeters(items, false)
    and set_numbers.size == steps.size
    and every at in 1..steps.size {
      steps[at].is_effort() or set_numbers[at] == set_numbers[at - 1]
    }
}

// What holds of a session from a single reply.
spec fn is_reply_placed(session: Session, entries: [Entry], paces: Paces) -> Bool {
  uses_reply_fairly(session, entries)
    and splits.gives_efforts_their_own(session.splits, entries)
    and splits.has_fewest_surprises(session.splits, entries, paces)
    and splits.keeps_suited_entries(session.splits, entries, paces)
    and splits.doubts_recoveries(session.splits, entries, paces)
    and splits.doubts_entries_after_gap(session.splits)
}

spec fn uses_reply_fairly(session: Session, entries: [Entry]) -> Bool {
  splits.is_in_order(session.splits)
    and splits.is_all_accounted_for(session.splits, session.leftovers, entries)
    and splits.keeps_labels_off_efforts(session.splits, entries)
    and every split in session.splits { splits.is_faithful(split, entries) }
}

// Each of a message's entries is in exactly one place, and nothing else is said to be from it. One
// that's on a step is fairly read, and isn't labeled if the step is an effort.
spec fn accounts_for(session: Session, message_index: Int, entries: [Entry]) -> Bool {
  (every position in 0..entries.size {
    Int(
      session.splits.any(
        split => split.report is some(report) and report.is_at(message_index, position)
      )
    )
        + Int(session.leftovers.any(report => report.is_at(message_index, position)))
        + Int(session.replaced.any(report => report.is_at(message_index, position)))
      == 1
  })
    and (every split in session.splits {
      if split.report is some(report) and report.message_index == message_index {
        splits.is_faithful(split, entries)
          and not (split.step.kind == :effort and entries.get(report.position)?.is_recovery == true)
      }
    })
    and every report in session.leftovers + session.replaced {
      if report.message_index == message_index { entries.get(report.position)?.text == report.text }
    }
}

// No entry is listed twice or is from another message, and a step with no entry has no time.
spec fn has_nothing_else(session: Session, message_count: Int) -> Bool {
  is_list_from(session.leftovers, message_count)
    and is_list_from(session.replaced, message_count)
    and every at, split in session.splits {
      if split.report is some(report) {
        report.message_index < message_count
          and every before in 0..at { session.splits[before].report != report }
      } else {
        splits.is_faithful(split, [])
      }
    }
}

spec fn is_list_from(reports: [Report], message_count: Int) -> Bool {
  every at, report in reports {
    report.message_index < message_count
      and every before in 0..at { conversation.is_sent_before(reports[before], report) }
  }
}
