// Says what has to be asked. Only claims use these terms, so they can be slow and plain.

part of questions

// Each entry that's unread, a likely typo, guessed or left over is quoted in a question that says
// which it is. There's one for each of the first two kinds, one for all the guesses, one for all
// the leftovers, and no other.
pub spec fn are_questions_about(questions: [Text], filled: [Split], leftovers: [Report]) -> Bool {
  asks_for_unread(questions, filled)
    and asks_about_likely_typos(questions, filled)
    and asks_for_steps(questions, filled, leftovers)
    and questions.size
      == filled.count(is_unread)
        + filled.count(is_likely_typo_by_rule)
        + Int(filled.any(is_guessed))
        + Int(leftovers.size > 0)
}

// An entry's words in quotes, on one line.
spec fn quotation(report: Report) -> [u8] { "\"" + report.text.word_list().join(" ") + "\"" }

// Whether one question has both those words and the entry.
spec fn asks(questions: [Text], words: [u8], report: Report) -> Bool {
  any question in questions {
    question.contains(words) and question.contains(quotation(report))
  }
}

pub spec fn is_unread(split: Split) -> Bool {
  split.report is not none and split.outcome is :ambiguous | :unfit
}

spec fn asks_for_unread(questions: [Text], splits: [Split]) -> Bool {
  every split in splits {
    if is_unread(split) and split.report is some(report) { asks(questions, "in full?", report) }
  }
}

// An effort whose counted time is over a quarter outside its allowed range, and isn't confirmed.
pub spec fn is_likely_typo_by_rule(split: Split) -> Bool {
  split.report is not none
    and not split.is_confirmed
    and split.step.kind == :effort
    and split.outcome is :written(time) | :restored(time)
    and (time.units * 100 < split.allowed.fastest.units * 75
      or time.units * 100 > split.allowed.slowest.units * 125)
}

spec fn asks_about_likely_typos(questions: [Text], splits: [Split]) -> Bool {
  every split in splits {
    if is_likely_typo_by_rule(split) and split.report is some(report) {
      asks(questions, "right?", report)
    }
  }
}

spec fn is_guessed(split: Split) -> Bool { split.report is not none and split.is_guess }

spec fn asks_for_steps(questions: [Text], splits: [Split], leftovers: [Report]) -> Bool {
  (every split in splits {
    if split.is_guess and split.report is some(report) { asks(questions, "right step", report) }
  }) and every leftover in leftovers { asks(questions, "isn't counted", leftover) }
}
