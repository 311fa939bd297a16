import ./core/digits { Outcome }
import ./core/units { Range, Seconds }
import ./tests/helpers { summarized }

fn refusal(shorthand: Str, answer: Str, options: Options = Options {}) -> Text {
  _ = complete(shorthand, answer, options) catch e { return "{e}" }
  "accepted"
}

test "the spec's example" {
  expect summarized("3x(4x400 @68, jog 200)", "67, 8, 9, missed, 1:10") == """
    Set 1: 4x400 @68: 67 68 69 missed; avg 68, 3 of 4 timed; 1800 m
    Set 2: 4x400 @68: 70 - - -; avg 70, 1 of 4 timed; 1800 m
    Set 3: 4x400 @68: no times; 1800 m
    Total: 5400 m, with 4800 m of efforts; avg 68.5, 4 of 12 timed
    Is this the right step for "1:10"? Write "missed" for an effort with no time, and "jog" before a recovery's.
    """
}

test "a full reply with its jogs leaves nothing to ask" {
  expect summarized("2x(2x400 @66-68, jog 200)", "67 8.5 1:10 6 75 missed") == """
    Set 1: 2x400 @66-68: 67 68.5 (jog 70); avg 67.75; 1000 m
    Set 2: 2x400 @66-68: 66 75! (jog missed); avg 70.5; 1000 m
    Total: 2000 m, with 1600 m of efforts; avg 69.13
    """
}

test "a mixed session is averaged by pace" {
  expect summarized("wu 15min, 2x(1mi @5:00, 2x200, rest 3min), cd 2k", "4:58 31 0 02 29 9") == """
    Set 1: 1609.344 @5:00 + 2x200: 4:58 31 30; avg 2:58.67/km; 2009.344 m and 1 recovery by time
    Set 2: 1609.344 @5:00 + 2x200: 5:02 29 29; avg 2:59.16/km; 4009.344 m
    Total: 6018.688 m and 1 recovery by time, with 4018.688 m of efforts; avg 2:58.91/km
    """
}

test "the runner is asked about whatever wasn't used" {
  expect summarized("3x400 @68, jog 200", "74, 5, 20, jog\n5, 70") == """
    Set 1: 3x400 @68: 74! ? ? (jog ?); avg 74, 1 of 3 timed; 1400 m
    Total: 1400 m, with 1200 m of efforts; avg 74, 1 of 3 timed
    Set 1, effort 2: what is "5" in full? More than one reading fits 63.24-79.18.
    Set 1, effort 3: what is "20" in full? No reading fits 63.24-79.18.
    Set 1, jog: what is "jog 5" in full? More than one reading fits 42-4:00.
    Which step is "70" for? It isn't counted.
    """
}

test "a last digit is never a 400's whole time" {
  shorthand = each("4x400 @68", "4x400")
  session = complete(shorthand, "{each("", "67, ", "680, ", "missed, ")}{each(0..10)}", Options {})
  expect session.splits.all(split => (split.outcome.time() else 60) >= 60)
}

type Slip = Int where 1 <= it <= 31
type BelowAMinute = Int where 0 <= it <= 59

test "the other times are read as if one that nobody could run had been missed" (
  before: LapTime?,
  slip: Slip,
  after: [BelowAMinute; 3],
) {
  shorthand = each("5x400 @68", "5x400")
  first = before.map(time => "{time}") else "missed"
  rest = after.map(time => "{time}").join(" ")
  slipped = complete(shorthand, "{first} 0:{slip.zero_pad(2)} {rest}", Options {}).splits
  missed = complete(shorthand, "{first} missed {rest}", Options {}).splits
  expect slipped[2..].map(split => split.outcome) == missed[2..].map(split => split.outcome)
}

test "a time that nobody could run isn't counted, and is asked for in full" {
  expect summarized("4x1000 @3:00", "3:01 58 1:00 3:02") == """
    Set 1: 4x1000 @3:00: 3:01 2:58 ? 3:02; avg 3:00.33, 3 of 4 timed; 4000 m
    Total: 4000 m, with 4000 m of efforts; avg 3:00.33, 3 of 4 timed
    Set 1, effort 3: what is "1:00" in full? No reading fits 2:45.54-3:12.6.
    """
}

test "a time that nobody could run isn't the context for the next ones" {
  shorthand = each("4x400 @68", "4x400")
  session = complete(shorthand, "67, 0:08, 8, 9", default_options())
  expect session.summary.starts_with("Set 1: {shorthand}: 67 ? 68 69; avg 68, 3 of 4 timed;")
  expect session.questions.size == 1
}

expect complete("1000 @3:00", "1:19.99", default_options()).splits[0].outcome == :unfit
expect complete("1000 @3:00", "1:20", default_options()).splits[0].outcome == :written(80)

test "a recovery's time has to be possible too, if it has a distance" {
  expect summarized("400 @68, jog 200, 400 @68, rest 60", "67, jog 0:15, 68, rest 0:01") == """
    Set 1: 2x400 @68: 67 (jog ?) 68 (rest 1!); avg 67.5; 1000 m
    Total: 1000 m, with 800 m of efforts; avg 67.5
    Set 1, jog: what is "jog 0:15" in full? No reading fits 42-4:00.
    Is this the right step for "jog 0:15", "rest 0:01"? Write "missed" for an effort with no time, and "jog" before a recovery's.
    """
}

// After the 60, the allowed range is 55.8 to 2:08.4, and nobody runs 750 m in under a minute.
test "a short time that nobody could run isn't turned into a longer one" {
  expect complete("2x750 @2:00", "60, 58", default_options()).splits[1].outcome == :unfit
}

test "a likely typo is counted and stretches the range, and the runner is asked about it" {
  expect summarized("4x400", "67, 680, 08, 09") == """
    Set 1: 4x400: 67 11:20! 11:08! 11:09!; avg 8:41; 1600 m
    Total: 1600 m, with 1600 m of efforts; avg 8:41
    Set 1, effort 2: is "680" right? It's counted, but it's far outside 62.31-71.69.
    """

  expect summarized("4x1000 @3:00", "3:01, 2:02, 3:00, 3:03") == """
    Set 1: 4x1000 @3:00: 3:01 2:02! 3:00 3:03; avg 2:46.5; 4000 m
    Total: 4000 m, with 4000 m of efforts; avg 2:46.5
    Set 1, effort 2: is "2:02" right? It's counted, but it's far outside 2:47.4-3:13.67.
    """
}

test "a time is asked about from just over a quarter outside the allowed range" {
  (answer, questions) = each(("69.74", 1), ("69.75", 0), ("2:13.75", 0), ("2:13.76", 1))
  session = complete("400 @100", answer, default_options())
  expect session.splits[0].outcome is :written(_)
  expect session.questions.size == questions
}

expect complete("1000 @3:00", "1:20", default_options()).questions
  == [`Set 1, effort 1: is "1:20" right? It's counted, but it's far outside 2:47.4-3:12.6.`]

test "only efforts are asked about as typos, each by its set and its place there" {
  answer = "68, jog 20:00, 68, jog 80, 68, jog 80, 680"
  session = complete("2x2x(400 @68, jog 200)", answer, default_options())
  expect session.questions.filter(question => question.contains("right?"))
    == [`Set 2, effort 2: is "680" right? It's counted, but it's far outside 63.24-72.76.`]
}

test "a question names the set, and the effort within it" {
  session = complete("2x(2x(400 @68, jog 200), 1k)", "20 68 3:00 68 0:00 3:00", default_options())
  expect session.questions.filter(question => question.contains("in full")) == [
    `Set 1, effort 1: what is "20" in full? No reading fits 63.24-72.76.`,
    `Set 2, effort 2: what is "0:00" in full? No reading fits 63.24-72.76.`,
  ]
}

test "a time without its colon is restored" {
  session = complete("4x(800 @2:15, jog 400)", "215, 216, 217.5, 214", default_options())
  expect session.summary == """
    Set 1: 4x800 @2:15: 2:15 2:16 2:17.5 2:14; avg 2:15.63; 4800 m
    Total: 4800 m, with 3200 m of efforts; avg 2:15.63
    """

  expect session.splits.count(split => split.outcome is :restored(_)) == 4
}

test "a number is asked about if neither of its readings fits" {
  expect summarized("3x1000 @3:00", "181, 302, 345") == """
    Set 1: 3x1000 @3:00: 3:01 3:02 ?; avg 3:01.5, 2 of 3 timed; 3000 m
    Total: 3000 m, with 3000 m of efforts; avg 3:01.5, 2 of 3 timed
    Set 1, effort 3: what is "345" in full? No reading fits 2:47.4-3:14.74.
    """
}

test "a number is asked about if both of its readings fit" {
  expect summarized("2x1000", "305, 3:06") == """
    Set 1: 2x1000: ? 3:06; avg 3:06, 1 of 2 timed; 2000 m
    Total: 2000 m, with 2000 m of efforts; avg 3:06, 1 of 2 timed
    Set 1, effort 1: what is "305" in full? More than one reading fits 1:40-6:00.
    """
}

// The coach's numbers have only one reading.
expect summarized("800 @215, rest 130", "3:35, 2:10")
  .starts_with("Set 1: 800 @3:35: 3:35 (rest 2:10);")

test "one reply can have both seconds and a time without its colon" {
  session = complete("2x600 @1:42", "102, 143", default_options())
  expect session.splits.map(split => split.outcome) == [:written(102), :restored(103)]
  expect session.questions.is_empty()
}

expect summarized("jog 5k", "25:00") == """
  Set 1: recovery: (jog 25:00); 5000 m
  Total: 5000 m, with 0 m of efforts; 0 of 0 timed
  """

expect complete("2x400 @68", "65, 1", default_options()).splits[1].outcome == :ambiguous

expect refusal("3x(400", "67") == "shorthand: line 1, column 7: expected a comma or )"
expect refusal("3x400", "67\nslow") == `reply: line 2, column 1: expected a time, or "missed"`

const three_steps = Options { max_steps: 3 }

expect refusal("3x400", "67 68 69", three_steps) == "accepted"

expect refusal("4x400", "", three_steps)
  == "shorthand: more than 3 steps, which is the max_steps option"

expect refusal("400", "1 2 3 4", three_steps)
  == "reply: more than 3 entries, which is the max_steps option"

// 8.31 never means 68.31.
expect complete("2x400 @68", "68.12, 8.31", default_options()).splits[1].outcome == :unfit

test "a slip that's within the bounds is taken as meant" {
  (shorthand, answer, times) = each(
    ("1000 @3:00", "2:20", "2:20!"),
    ("6x(800 @2:15, jog 400)", "2:15, 2:56", "2:15 (jog 2:56) - - - - -"),
    ("4x400 @75", "1:20 1:30 1:45 55", "80 90! 1:45! 55!"),
    ("2x400 @68", "67,5", "67 65"),
    ("4x400 @68", "67,50 68,55", "67 50! 68 55!"),
    ("400 @68, rest 150", "67, 2:30", "67 (rest 2:30)"),
  )

  session = complete(shorthand, answer, default_options())
  expect session.summary.contains(": {times};") and session.questions.is_empty()
}

test "a decimal comma is refused, and isn't filed as two times" {
  answer = each("67,5 68,2", "67,5, 68,2", "1:07,5 1:08,2")
  expect complete("4x400 @68", answer, default_options()) fails Problem {
    source: :reply,
    message: "line 1, column 1: write a decimal as 67.5, or two times as 67, 5",
    message_index: 0,
  }
}

test "other commas with no space still separate times" {
  (answer, times) =
    each(("67,8,9,8", "67 68 69 68"), ("67,68 69,70", "67 68 69 70"), ("67,8", "67 68 - -"))
  expect summarized("4x400 @68", answer).starts_with("Set 1: 4x400 @68: {times};")
}

type LapTime = Int where 65 <= it <= 71

type Hundreds = Int where 1 <= it <= 101
type TwoDigits = Int where 0 <= it <= 99

// This starts from the runner's text, since the claims take the parser's word for its readings.
test "a number that could mean two times is counted only when exactly one fits" (
  hundreds: Hundreds,
  rest: TwoDigits,
  decimals: TwoDigits?,
) {
  fraction = decimals.map(digits => ".{digits.zero_pad(2)}") else ""
  in_seconds = Seconds(hundreds * 100 + rest) + Seconds.units(decimals else 0)
  on_the_clock = in_seconds - Seconds(hundreds * 40)

  // Each end of the allowed range is on one of the readings, or just beside it.
  ends = [on_the_clock, in_seconds].flat_map(time => [time - 0.01, time, time + 0.01])
  (one_end, other_end) = (each(ends), each(ends))
  allowed = Range { fastest: min(one_end, other_end), slowest: max(one_end, other_end) }

  options = Options { paces: Paces { efforts: allowed } }
  session = complete("1000", "{hundreds}{rest.zero_pad(2)}{fraction}", options)
  expected: Outcome = if hundreds > 99 or rest > 59 {
    :written(in_seconds)
  } else {
    match (allowed.has(in_seconds), allowed.has(on_the_clock)) {
      (true, false) => :written(in_seconds)
      (false, true) => if on_the_clock < 80 { :unfit } else { :restored(on_the_clock) }
      (true, true) => :ambiguous
      (false, false) => :unfit
    }
  }

  expect session.splits[0].outcome == expected

  // A number with only one reading is counted wherever the range is, and may be a likely typo.
  is_typo = expected.time() is some(time) and time * 4 > allowed.slowest * 5
  expect session.questions.size == Int(expected.time() is none or is_typo)
}

test "no options or extreme times cause a panic" (paces: Paces, times: List<units.Face>) {
  shorthand = each("3x(10 @0.8, rest 0.01s)", "3x(1000k, jog 10)", "3x(1mi @1000000, walk 1000k)")
  session =
    complete(shorthand, times.map(time => units.time_text(time)).join(" "), Options { paces })
  expect session.splits.count(split => split.report is not none) + session.leftovers.size
    == times.size
}
