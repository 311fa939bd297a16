// What the exports return and refuse. tests/ has the rest, by subject.

import ./core/units
import ./tests/helpers { after, summarized }

fn refusal(shorthand: Str, answer: Str, options: Options = Options {}) -> Text {
  _ = complete(shorthand, answer, options) catch e { return "{e}" }
  "accepted"
}

test "the spec's example" {
  expect summarized("3x(4x400 @68, jog 200)", "67, 8, 9, missed, 1:10") == """
    Set 1: 4x400 @68: 67 68 69 missed; avg 68, 3 of 4 timed; 1800 m
    Set 2: 4x400 @68: 70 - - -; avg 70, 1 of 4 timed; 1800 m
    Set 3: 4x400 @68: no times; 1800 m
    Total: 5400 m, with 4800 m of efforts; avg 68.5, 4 of 12 timed
    Is this the right step for "1:10"? Write "missed" for an effort with no time, and "jog" before a recovery's.
    """
}

test "a full reply with its jogs leaves nothing to ask" {
  expect summarized("2x(2x400 @66-68, jog 200)", "67 8.5 1:10 6 75 missed") == """
    Set 1: 2x400 @66-68: 67 68.5 (jog 70); avg 67.75; 1000 m
    Set 2: 2x400 @66-68: 66 75! (jog missed); avg 70.5; 1000 m
    Total: 2000 m, with 1600 m of efforts; avg 69.13
    """
}

test "a mixed session is averaged by pace" {
  expect summarized("wu 15min, 2x(1mi @5:00, 2x200, rest 3min), cd 2k", "4:58 31 0 02 29 9") == """
    Set 1: 1609.344 @5:00 + 2x200: 4:58 31 30; avg 2:58.67/km; 2009.344 m and 1 recovery by time
    Set 2: 1609.344 @5:00 + 2x200: 5:02 29 29; avg 2:59.16/km; 4009.344 m
    Total: 6018.688 m and 1 recovery by time, with 4018.688 m of efforts; avg 2:58.91/km
    """
}

expect summarized("jog 5k", "25:00") == """
  Set 1: recovery: (jog 25:00); 5000 m
  Total: 5000 m, with 0 m of efforts; 0 of 0 timed
  """

expect refusal("3x(400", "67") == "shorthand: line 1, column 7: expected a comma or )"
expect refusal("3x400", "67\nslow") == `reply: line 2, column 1: expected a time, or "missed"`

const three_steps = Options { max_steps: 3 }

expect refusal("3x400", "67 68 69", three_steps) == "accepted"

expect refusal("4x400", "", three_steps)
  == "shorthand: more than 3 steps, which is the max_steps option"

expect refusal("400", "1 2 3 4", three_steps)
  == "reply: more than 3 entries, which is the max_steps option"

test "`complete` refuses ok and a heading, which can begin a conversation" {
  (text, times) = each(("ok", "no times"), ("set 1: 67", "67 - - -"))
  expect complete("4x400 @68", text, Options {}) fails Problem {
    source: :reply,
    message: `line 1, column 1: expected a time, or "missed"`,
    message_index: 0,
  }

  expect after("4x400 @68", [text]).summary.starts_with("Set 1: 4x400 @68: {times};")
}

table Word | text: Str {
  lap      | "67"
  digit    | "8"
  slow     | "1:45"
  typo     | "680"
  too_fast | "0:08"
  missed   | "x"
  stopped  | "stop"
  jogged   | "jog 70"
  decimal  | "67,5"
  no_time  | "tired"
}

test "a single plain reply is answered just as `complete` answers it" (words: List<Word>) {
  shorthand = each("4x400", "wu 2k, 2x(2x400 @68, jog 200)")
  text = words.map(word => word.text).join(" ")
  options = Options { max_steps: 8 }
  session = complete(shorthand, text, options) catch problem {
    _ = complete_conversation(shorthand, [text], options) catch e {
      expect e == problem
      return
    }

    panic("the reply should have been refused")
  }

  expect complete_conversation(shorthand, [text], options) == session
}

test "no options or extreme times cause a panic" (paces: Paces, times: List<units.Face>) {
  shorthand = each("3x(10 @0.8, rest 0.01s)", "3x(1000k, jog 10)", "3x(1mi @1000000, walk 1000k)")
  session =
    complete(shorthand, times.map(time => units.time_text(time)).join(" "), Options { paces })
  expect session.splits.count(split => split.report is not none) + session.leftovers.size
    == times.size
}
