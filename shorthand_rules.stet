// What the exports promise. Only claims use these terms, so they can be slow and plain.

part of shorthand

// What holds of a session from either call.
spec fn keeps_common_promises(session: Session, items: [Item], paces: Paces) -> Bool {
  session.splits.map(split => split.step) == plan.planned_steps(items)
    and has_planned_distance(session.totals, items)
    and splits.are_judged_by(session.splits, paces)
    and splits.are_runnable(session.splits)
    and (every split in session.splits { splits.has_runnable_range(split, paces) })
    and running.are_run_as_reported(session.splits)
    and running.believe_runner(session.splits)
    and is_added_up(session)
    and is_within_plan(session)
    // A recovery stays with the set before it.
    and (every set in session.sets { set.start == 0 or session.splits[set.start].step.is_effort() })
    and every question in session.questions { session.summary.contains(question) }
}

spec fn has_planned_distance(sums: Totals, items: [Item]) -> Bool {
  sums.effort_meters.units == plan.planned_millimeters(items, true)
    and sums.recovery_meters.units == plan.planned_millimeters(items, false)
}

spec fn is_plan_of(items: [Item], steps: [Step], set_numbers: [Int]) -> Bool {
  steps == plan.planned_steps(items)
    and steps.sum(step => plan.millimeters(step, true)) == plan.planned_millimeters(items, true)
    and steps.sum(step => plan.millimeters(step, false)) == plan.planned_millimeters(items, false)
    and set_numbers.size == steps.size
    and every at in 1..steps.size {
      steps[at].is_effort() or set_numbers[at] == set_numbers[at - 1]
    }
}

// What holds of a session from a single reply.
spec fn is_reply_placed(session: Session, entries: [Entry], paces: Paces) -> Bool {
  uses_reply_fairly(session, entries)
    and session.replaced.is_empty()
    and gives_efforts_their_own(session.splits, entries)
    and has_fewest_surprises(session.splits, entries, paces)
    and keeps_suited_entries(session.splits, entries, paces)
    and doubts_recoveries(session.splits, entries, paces)
    and doubts_entries_after_gap(session.splits)
}

spec fn uses_reply_fairly(session: Session, entries: [Entry]) -> Bool {
  is_in_order(session.splits)
    and is_all_accounted_for(session.splits, session.leftovers, entries)
    and keeps_labels_off_efforts(session.splits, entries)
    and every split in session.splits { splits.is_faithful(split, entries) }
}

// No entry is used twice, and the entries are in the order that they were sent.
spec fn is_in_order(splits: [Split]) -> Bool {
  every at, split in splits {
    every before in 0..at {
      if split.report is some(later) and splits[before].report is some(earlier) {
        earlier.position < later.position
      }
    }
  }
}

// The leftovers are exactly the entries that no split uses, once each and in the reply's order.
spec fn is_all_accounted_for(splits: [Split], leftovers: [Report], entries: [Entry]) -> Bool {
  (every position, entry in entries {
    leftovers.has(Report { position, text: entry.text })
      == not splits.any(split => split.report?.position == position)
  })
    and every at, leftover in leftovers {
      entries.get(leftover.position)?.text == leftover.text
        and every earlier in leftovers[..at] { earlier.position < leftover.position }
    }
}

// An entry such as "jog 1:10" is never taken for an effort's.
spec fn keeps_labels_off_efforts(splits: [Split], entries: [Entry]) -> Bool {
  every split in splits {
    if split.step.kind == :effort and split.report is some(report) {
      report.position < entries.size and not entries[report.position].is_recovery
    }
  }
}

spec fn has_entry_for_each_effort(splits: [Split], entries: [Entry]) -> Bool {
  entries.count(entry => not entry.is_recovery) == splits.count(split => split.step.is_effort())
}

// If there's one unlabeled entry for each effort, the first effort has the first of them, the
// second has the second, and so on.
spec fn gives_efforts_their_own(splits: [Split], entries: [Entry]) -> Bool {
  if has_entry_for_each_effort(splits, entries) {
    every at, split in splits {
      if split.step.is_effort() {
        split.report is some(report)
          and report.position < entries.size
          and not entries[report.position].is_recovery
          and entries[..report.position].count(entry => not entry.is_recovery)
            == splits[..at].count(before => before.step.is_effort())
      }
    }
  }
}

// Any other reply is aligned with as few surprises as it can be. Each entry that's handed back is
// one of those.
spec fn has_fewest_surprises(splits: [Split], entries: [Entry], paces: Paces) -> Bool {
  positions = splits.map(split => split.report?.position)
  slots = surprises.slots_for(splits.map(split => split.step), paces)
  has_entry_for_each_effort(splits, entries) or surprises.are_fewest(positions, slots, entries)
}

// A runner whose times suit the efforts in turn has them all filed, up to the number of efforts.
spec fn keeps_suited_entries(splits: [Split], entries: [Entry], paces: Paces) -> Bool {
  slots = surprises.slots_for(splits.map(split => split.step), paces)
  if surprises.suit_in_turn(slots, entries) {
    splits.count(split => split.report is not none)
      >= min(entries.size, splits.count(split => split.step.is_effort()))
  }
}

// A runner with an effort that's far from its target may have run others like it. So none of their
// times is taken for a recovery's without doubt, unless they labeled it.
spec fn doubts_recoveries(splits: [Split], entries: [Entry], paces: Paces) -> Bool {
  positions = splits.map(split => split.report?.position)
  slots = surprises.slots_for(splits.map(split => split.step), paces)
  if surprises.has_surprising_effort(positions, slots, entries) {
    every split in splits {
      if not split.step.is_effort() and split.report is some(report) {
        split.is_guess or entries.get(report.position)?.is_recovery == true
      }
    }
  }
}

// No entry is filed without doubt beyond an effort that has none.
spec fn doubts_entries_after_gap(splits: [Split]) -> Bool {
  every at, split in splits {
    if split.report is not none and not split.is_guess {
      every before in 0..at {
        splits[before].step.kind != :effort or splits[before].report is not none
      }
    }
  }
}

// Each of a message's entries is in exactly one place, and nothing else is said to be from it. One
// that's on a step is fairly read, and isn't labeled if the step is an effort.
spec fn accounts_for(session: Session, message_index: Int, entries: [Entry]) -> Bool {
  (every position in 0..entries.size {
    Int(
      session.splits.any(
        split => split.report is some(report) and report.is_at(message_index, position)
      )
    )
        + Int(session.leftovers.any(report => report.is_at(message_index, position)))
        + Int(session.replaced.any(report => report.is_at(message_index, position)))
      == 1
  })
    and (every split in session.splits {
      if split.report is some(report) and report.message_index == message_index {
        splits.is_faithful(split, entries)
          and not (split.step.kind == :effort and entries.get(report.position)?.is_recovery == true)
      }
    })
    and every report in session.leftovers + session.replaced {
      if report.message_index == message_index { entries.get(report.position)?.text == report.text }
    }
}

// No entry is listed twice or is from another message, and a step with no entry has no time.
spec fn has_nothing_else(session: Session, message_count: Int) -> Bool {
  is_list_from(session.leftovers, message_count)
    and is_list_from(session.replaced, message_count)
    and every at, split in session.splits {
      if split.report is some(report) {
        report.message_index < message_count
          and every before in 0..at { session.splits[before].report != report }
      } else {
        splits.is_faithful(split, [])
      }
    }
}

spec fn is_list_from(reports: [Report], message_count: Int) -> Bool {
  every at, report in reports {
    report.message_index < message_count
      and every before in 0..at { conversation.is_sent_before(reports[before], report) }
  }
}
