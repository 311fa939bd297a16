// Whole conversations, as a caller sees them.

import ../core/splits { Report }
import ../shorthand { Options, Problem, Session, complete, complete_conversation }

fn after(shorthand: Str, messages: [Text]) -> Session {
  complete_conversation(shorthand, messages, Options {})
}

fn refusal(shorthand: Str, messages: [Text], options: Options = Options {}) -> Text {
  _ = complete_conversation(shorthand, messages, options) catch e { return "{e}" }
  "accepted"
}

fn texts(reports: [Report]) -> List<Text> { reports.map(report => report.text) }

test "answers go to the steps that were asked about, and the other times stay" {
  expect after("4x1000 @3:00", ["3:01 2 3:00 4"]).questions.size == 2

  session = after("4x1000 @3:00", ["3:01 2 3:00 4", "3:02 3:04"])
  expect session.summary == """
    Set 1: 4x1000 @3:00: 3:01 3:02 3:00 3:04; avg 3:01.75; 4000 m
    Total: 4000 m, with 4000 m of efforts; avg 3:01.75
    """

  expect session.replaced == [
    Report { message_index: 0, position: 1, text: "2" },
    Report { message_index: 0, position: 3, text: "4" },
  ]

  expect session.splits[3].report == Report { message_index: 1, position: 1, text: "3:04" }
}

test "any other number of answers is refused" {
  answer = each("", "3:02", "3:01 3:02 3:00 3:04")
  expect refusal("4x1000 @3:00", ["3:01 2 3:00 4", answer])
    == "reply: message 2: send 2 entries, one for each question that names a step"
}

test "mending a typo mends the short times after it" {
  session = after("4x400", ["67, 680, 08, 09", "68"])
  expect session.summary.starts_with("Set 1: 4x400: 67 68 68 69;")
  expect session.questions.is_empty() and texts(session.replaced) == ["680"]
}

test "an answer is a guess just when the entry that it replaces was" {
  expect after("2x(400 @68, jog 200)", ["67, jog 0:15, 68", "jog 1:30"]).splits[1].is_guess
  expect not after("2x400 @68", ["74, 5", "75"]).splits[1].is_guess
}

test "a labeled answer can go to a recovery, but not to an effort" {
  messages = ["74, 5, jog 5"]
  expect after("2x400 @68, jog 200", [messages[0], "75, jog 95"]).summary
    .starts_with("Set 1: 2x400 @68: 74! 75! (jog 95);")
  expect refusal("2x400 @68, jog 200", [messages[0], "jog 75, 95"])
    == "reply: message 2: write an effort's time with no label, as in 68"
}

test "entries are a reply until there has been one" {
  expect after("2x400", []) == complete("2x400", "", Options {})
  expect after("2x400", [" ", "67"]).splits[0].report
    == Report { message_index: 1, position: 0, text: "67" }
  expect after("2x400", ["67", ""]) == after("2x400", ["67"])
}

test "a problem says which message is the first that's wrong" {
  expect after("2x400", ["74 0:08", "0:09", "slow", "worse"]) fails Problem {
    source: :reply,
    message: `message 3: line 1, column 1: expected a time, or "missed"`,
    message_index: 2,
  }

  expect after("2x(400", ["slow", "worse"]) fails Problem { source: :shorthand, .. }
}

test "there can be 100 messages" {
  expect after("400", List.filled(100, "0:08")).replaced.size == 99
  expect refusal("400", List.filled(101, "0:08")) == "reply: message 101: more than 100 messages"
}

test "the limit on entries is for all the messages together" {
  options = Options { max_steps: 3 }
  expect refusal("2x400", ["67 0:08", "0:09"], options) == "accepted"
  expect refusal("2x400", ["67 0:08", "0:09", "68"], options)
    == "reply: message 3: more than 3 entries, which is the max_steps option"
}

table Word | text: Str {
  lap      | "67"
  digit    | "8"
  slow     | "1:45"
  typo     | "680"
  too_fast | "0:08"
  missed   | "x"
  jogged   | "jog 70"
  decimal  | "67,5"
  no_time  | "tired"
}

test "a single plain reply is answered just as `complete` answers it" (words: List<Word>) {
  shorthand = each("4x400", "wu 2k, 2x(2x400 @68, jog 200)")
  text = words.map(word => word.text).join(" ")
  options = Options { max_steps: 8 }
  session = complete(shorthand, text, options) catch problem {
    _ = complete_conversation(shorthand, [text], options) catch e {
      expect e == problem
      return
    }

    panic("the reply should have been refused")
  }

  expect complete_conversation(shorthand, [text], options) == session
}
