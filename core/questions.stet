// Decides what a runner is asked, and words the questions.

part questions_rules

import ./splits { Report, Split }
import ./units { range_text }

// Why a step has a question of its own.
type Doubt = ambiguous | unfit | likely_typo

// Both the questions and their answers go by this, so each answer finds its question's step.
fn doubt_about(split: Split) -> Doubt? {
  match split.outcome {
    :ambiguous => :ambiguous
    :unfit => :unfit
    :written(_) | :restored(_) => if is_likely_typo(split) { :likely_typo } else { none }
    :unreported | :missed | :stopped => none
  }
}

pub fn awaits_answer(split: Split) -> Bool {
  claim if split.report is not none {
    result == (is_unread(split) or is_likely_typo_by_rule(split))
  }

  doubt_about(split) is not none
}

// Whether the runner is asked if this split's time is right.
pub fn is_likely_typo(split: Split) -> Bool {
  claim if split.report is not none { result == is_likely_typo_by_rule(split) }

  time = split.outcome.time() else return false
  split.step.is_effort()
    and not split.is_confirmed
    and (time * 4 < split.allowed.fastest * 3 or time * 4 > split.allowed.slowest * 5)
}

// `leftovers` has just those that the runner hasn't confirmed.
pub fn questions_about(filled: [Split], set_numbers: [Int], leftovers: [Report]) -> List<Text> {
  claim are_questions_about(result, filled, leftovers)

  reading_questions(filled, set_numbers) + placing_questions(filled, leftovers)
}

// Asks about each entry that couldn't be read, or is a likely typo.
fn reading_questions(filled: [Split], set_numbers: [Int]) -> List<Text> {
  require set_numbers.size == filled.size
  claim asks_for_unread(result, filled)
  claim asks_about_likely_typos(result, filled)
  claim result.size == filled.count(is_unread) + filled.count(is_likely_typo_by_rule)

  var questions = List<Text>(), efforts = 0
  for at, split in filled {
    // Efforts are numbered within their set.
    if at > 0 and set_numbers[at] != set_numbers[at - 1] { efforts = 0 }
    efforts += Int(split.step.is_effort())

    report = split.report else continue
    doubt = doubt_about(split) else continue
    question: Text = match doubt {
      :ambiguous => "what is {quoted(report)} in full? More than one reading fits"
      :unfit => "what is {quoted(report)} in full? No reading fits"
      :likely_typo => "is {quoted(report)} right? It's counted, but it's far outside"
    }

    step = if split.step.is_effort() { "effort {efforts}" } else { "{split.step.kind}" }
    questions.push("Set {set_numbers[at]}, {step}: {question} {range_text(split.allowed)}.")
  }

  questions
}

// Asks about the entries whose step is a guess, and those that have none.
fn placing_questions(session: [Split], leftovers: [Report]) -> List<Text> {
  claim asks_for_steps(result, session, leftovers)
  claim result.size == Int(session.any(is_guessed)) + Int(leftovers.size > 0)

  var questions = List<Text>()
  guesses = session.filter_map(split => if split.is_guess { split.report } else { none })
  if not guesses.is_empty() {
    questions.push(
      "Is this the right step for {all_quoted(guesses)}? "
        + `Write "missed" for an effort with no time, and "jog" before a recovery's.`
    )
  }

  if not leftovers.is_empty() {
    questions.push("Which step is {all_quoted(leftovers)} for? It isn't counted.")
  }

  questions
}

fn all_quoted(reports: [Report]) -> Text {
  claim every report in reports { result.contains(quotation(report)) }

  reports.map(quoted).join(", ")
}

// A label may have been followed by a line break, which would split the question.
fn quoted(report: Report) -> Text {
  claim result == quotation(report)

  "\"{report.text.words().list().join(" ")}\""
}
