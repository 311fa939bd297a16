// Puts a conversation together as the session that a caller gets.

part session_rules

import ./conversation { Conversation }
import ./plan
import ./questions { are_questions_about, questions_about }
import ./running
import ./splits { Report, Split }
import ./summary
import ./totals { Totals }

pub data Session {
  // Every effort and recovery, in the order that they're run.
  splits: List<Split>,
  sets: List<SessionSet>,
  totals: Totals,

  // The entries that no step was found for, and those that a later one took the place of. Each list
  // is in the order sent.
  leftovers: List<Report>,
  replaced: List<Report>,

  // A line for each set, one for the total, and then the questions.
  summary: Text,

  // What to ask the runner about: anything that's guessed, unreadable, a likely typo or left over,
  // and that they haven't confirmed.
  questions: List<Text>,
}

// A set is the session's splits from `start` up to, but not including, `end`.
pub data SessionSet { start: Size, end: Size, totals: Totals, summary: Text }

// Reads the entries that have a step, adds them up, and says what's still to be asked.
pub fn Session.of(heard: Conversation) -> Session {
  claim shows(result, heard)
  claim if heard.sent.all(sent => not sent.is_confirmed) {
    result.leftovers == conversation.open_leftovers(heard.sent)
  }

  claim result.totals.effort_meters.units == heard.steps.sum(step => plan.millimeters(step, true))
  claim result.totals.recovery_meters.units
    == heard.steps.sum(step => plan.millimeters(step, false))
  claim splits.are_judged_by(result.splits, heard.paces) and splits.are_runnable(result.splits)
  claim every split in result.splits { splits.has_runnable_range(split, heard.paces) }
  claim running.are_run_as_reported(result.splits)
  claim is_added_up(result)
  claim is_within_plan(result)
  claim every set in result.sets {
    set.start == 0 or heard.set_numbers[set.start] != heard.set_numbers[set.start - 1]
  }

  claim are_questions_about(
    result.questions,
    result.splits,
    conversation.open_leftovers(heard.sent),
  )

  claim every question in result.questions { result.summary.contains(question) }

  filled = heard.splits()
  sets = divide(filled, heard.set_numbers)
  sums = totals.add_up(filled)
  questions = questions_about(filled, heard.set_numbers, heard.unconfirmed_leftovers())
  text = whole_summary(sets, summary.total_line(filled, sums), questions)
  Session {
    splits: filled,
    sets,
    totals: sums,
    leftovers: heard.reports_at(:left_over),
    replaced: heard.reports_at(:replaced),
    summary: text,
    questions,
  }
}

fn divide(filled: [Split], set_numbers: [Int]) -> List<SessionSet> {
  require set_numbers.size == filled.size
  claim are_sets_of(result, filled)
  claim every set in result { totals.is_within_plan(set.totals) }
  claim every set in result {
    set.start == 0 or set_numbers[set.start] != set_numbers[set.start - 1]
  }

  var sets = List<SessionSet>(), start = 0
  for at, number in set_numbers {
    end = at + 1
    if set_numbers.get(end) == number { continue }

    sums = totals.add_up(filled[start..end])
    line = "Set {number}: {summary.set_line(filled[start..end], sums)}"
    sets.push(SessionSet { start, end, totals: sums, summary: line })
    start = end
  }

  sets
}

fn whole_summary(sets: [SessionSet], total_line: Str, questions: [Text]) -> Text {
  claim every question in questions { result.contains(question) }

  lines = sets.map(set => set.summary) + ["Total: {total_line}"] + questions
  prove every line in lines { lines.join("\n").contains(line) }
  lines.join("\n")
}
