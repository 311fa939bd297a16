// Writes a session in a few lines that fit a text message.

import ./plan { Step }
import ./splits { Report, Split }
import ./totals { Totals }
import ./units { Range, clock_text, meters_text, time_text }

// As in "4x400 @68: 67 68 69 missed (jog 80); avg 68, 3 of 4 timed; 1800 m".
pub fn set_line(set: [Split], sums: Totals) -> Text {
  times = if not set.any(split => split.was_run) {
    "not run"
  } else if set.all(split => split.report is none) {
    "no times"
  } else {
    set.filter_map(split_text).join(" ")
  }

  var parts: List<Text> = ["{heading(set)}: {times}"]
  if sums.timed is not none { parts.push(timing(sums)) }
  parts.push(distance_text(sums))
  parts.join("; ") + ran_text(set, sums)
}

// As in "5400 m, with 4800 m of efforts; avg 68.5, 4 of 12 timed".
pub fn total_line(session: [Split], sums: Totals) -> Text {
  "{distance_text(sums)}, with {meters_text(sums.effort_meters)} m of efforts; {timing(sums)}"
    + ran_text(session, sums)
}

// Ends a line, as in "; ran 1800 m". It's empty if every step was run.
fn ran_text(splits: [Split], sums: Totals) -> Text {
  if splits.all(split => split.was_run) { return "" }
  "; ran {meters_text(sums.effort_meters_run + sums.recovery_meters_run)} m"
}

// Names a set's efforts, as in "1000 + 2x200 @31".
fn heading(set: [Split]) -> Text {
  efforts = set.map(split => split.step).filter(step => step.is_effort())
  if efforts.is_empty() { return "recovery" }

  var names = List<Text>()
  for alike in efforts.chunks_by(step => step) {
    names.push(
      if alike.size == 1 { effort_name(alike[0]) } else { "{alike.size}x{effort_name(alike[0])}" }
    )
  }

  names.join(" + ")
}

fn effort_name(effort: Step) -> Text {
  meters = meters_text(effort.distance else panic("an effort has a distance"))
  target = effort.target else return meters
  "{meters} @{range_text(target)}"
}

fn range_text(range: Range) -> Text {
  if range.fastest == range.slowest { return time_text(range.fastest) }
  "{time_text(range.fastest)}-{time_text(range.slowest)}"
}

// Returns none for a recovery that wasn't reported.
fn split_text(split: Split) -> Text? {
  text: Text = match split.outcome {
    :unreported => return if split.step.is_effort() { "-" } else { none }
    :missed => "missed"
    :stopped => "stop"
    :written(time) | :restored(time) =>
      "{time_text(time)}{if split.is_off_pace { "!" } else { "" }}"
    :ambiguous | :unfit => "?"
  }

  if split.step.is_effort() { text } else { "({split.step.kind} {text})" }
}

fn timing(sums: Totals) -> Text {
  timed = sums.timed else return "0 of {sums.efforts} timed"
  average = if timed.mean is some(mean) {
    time_text(mean)
  } else {
    "{clock_text(timed.per_kilometer)}/km"
  }

  if timed.efforts == sums.efforts { return "avg {average}" }
  "avg {average}, {timed.efforts} of {sums.efforts} timed"
}

fn distance_text(sums: Totals) -> Text {
  meters = "{meters_text(sums.effort_meters + sums.recovery_meters)} m"
  if sums.unmeasured == 0 { return meters }
  "{meters} and {sums.unmeasured.with_noun("recovery", "recoveries")} by time"
}

// An entry's words in quotes, on one line.
spec fn quotation(report: Report) -> [u8] { "\"" + report.text.word_list().join(" ") + "\"" }

// Whether one question has both those words and the entry.
pub spec fn asks(questions: [Text], words: [u8], report: Report) -> Bool {
  any question in questions {
    question.contains(words) and question.contains(quotation(report))
  }
}

pub spec fn is_unread(split: Split) -> Bool {
  split.report is not none and split.outcome is :ambiguous | :unfit
}

pub spec fn asks_for_unread(questions: [Text], splits: [Split]) -> Bool {
  every split in splits {
    if is_unread(split) and split.report is some(report) { asks(questions, "in full?", report) }
  }
}

// An effort whose counted time is over a quarter outside its allowed range, and isn't confirmed.
pub spec fn is_far_off(split: Split) -> Bool {
  split.report is not none
    and not split.is_confirmed
    and split.step.kind == :effort
    and split.outcome is :written(time) | :restored(time)
    and (time.units * 100 < split.allowed.fastest.units * 75
      or time.units * 100 > split.allowed.slowest.units * 125)
}

pub spec fn asks_about_far_off(questions: [Text], splits: [Split]) -> Bool {
  every split in splits {
    if is_far_off(split) and split.report is some(report) { asks(questions, "right?", report) }
  }
}

pub spec fn is_guessed(split: Split) -> Bool { split.report is not none and split.is_guess }

pub spec fn asks_for_steps(questions: [Text], splits: [Split], leftovers: [Report]) -> Bool {
  (every split in splits {
    if split.is_guess and split.report is some(report) { asks(questions, "right step", report) }
  }) and every leftover in leftovers { asks(questions, "isn't counted", leftover) }
}

// Asks about each of a set's entries that couldn't be read, or is a likely typo.
pub fn reading_questions(set_number: Int, set: [Split]) -> List<Text> {
  claim asks_for_unread(result, set)
  claim asks_about_far_off(result, set)
  claim result.size == set.count(is_unread) + set.count(is_far_off)

  var questions = List<Text>(), efforts = 0
  for split in set {
    efforts += Int(split.step.is_effort())
    report = split.report else continue
    question: Text = match split.outcome {
      :ambiguous => "what is {quoted(report)} in full? More than one reading fits"
      :unfit => "what is {quoted(report)} in full? No reading fits"
      :written(_) | :restored(_) if could_be_typo(split) =>
        "is {quoted(report)} right? It's counted, but it's far outside"
      :unreported | :missed | :stopped | :written(_) | :restored(_) => continue
    }

    step = if split.step.is_effort() { "effort {efforts}" } else { "{split.step.kind}" }
    questions.push("Set {set_number}, {step}: {question} {range_text(split.allowed)}.")
  }

  questions
}

// Whether one of `reading_questions` is about this split.
pub fn awaits_answer(split: Split) -> Bool {
  claim if split.report is not none { result == (is_unread(split) or is_far_off(split)) }

  split.outcome is :ambiguous | :unfit or could_be_typo(split)
}

// Whether the runner is asked if this split's time is right.
pub fn could_be_typo(split: Split) -> Bool {
  time = split.outcome.time() else return false
  split.step.is_effort()
    and not split.is_confirmed
    and (time * 4 < split.allowed.fastest * 3 or time * 4 > split.allowed.slowest * 5)
}

// Asks about the entries whose step is a guess, and those that have none.
pub fn placing_questions(session: [Split], leftovers: [Report]) -> List<Text> {
  claim asks_for_steps(result, session, leftovers)
  claim result.size == Int(session.any(is_guessed)) + Int(leftovers.size > 0)

  var questions = List<Text>()
  guesses = session.filter_map(split => if split.is_guess { split.report } else { none })
  if not guesses.is_empty() {
    questions.push(
      "Is this the right step for {all_quoted(guesses)}? "
        + `Write "missed" for an effort with no time, and "jog" before a recovery's.`
    )
  }

  if not leftovers.is_empty() {
    questions.push("Which step is {all_quoted(leftovers)} for? It isn't counted.")
  }

  questions
}

fn all_quoted(reports: [Report]) -> Text {
  claim every report in reports { result.contains(quotation(report)) }

  reports.map(quoted).join(", ")
}

// A label may have been followed by a line break, which would split the question.
fn quoted(report: Report) -> Text {
  claim result == quotation(report)

  "\"{report.text.words().list().join(" ")}\""
}
