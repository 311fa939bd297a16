// How a runner's times are read: short ones, those with no colon, and those that nobody could run.

import ../core/digits { Outcome }
import ../core/pace { Paces }
import ../core/units { Range, Seconds }
import ../shorthand { Options, Problem, complete }
import ./helpers { summarized }

test "a last digit is never a 400's whole time" {
  shorthand = each("4x400 @68", "4x400")
  session = complete(shorthand, "{each("", "67, ", "680, ", "missed, ")}{each(0..10)}", Options {})
  expect session.splits.all(split => (split.outcome.time() else 60) >= 60)
}

expect complete("2x400 @68", "65, 1", Options {}).splits[1].outcome == :ambiguous

// 8.31 never means 68.31.
expect complete("2x400 @68", "68.12, 8.31", Options {}).splits[1].outcome == :unfit

test "a time that nobody could run isn't counted, and is asked for in full" {
  expect summarized("4x1000 @3:00", "3:01 58 1:00 3:02") == """
    Set 1: 4x1000 @3:00: 3:01 2:58 ? 3:02; avg 3:00.33, 3 of 4 timed; 4000 m
    Total: 4000 m, with 4000 m of efforts; avg 3:00.33, 3 of 4 timed
    Set 1, effort 3: what is "1:00" in full? No reading fits 2:45.54-3:12.6.
    """
}

test "a time that nobody could run isn't the context for the next ones" {
  shorthand = each("4x400 @68", "4x400")
  session = complete(shorthand, "67, 0:08, 8, 9", Options {})
  expect session.summary.starts_with("Set 1: {shorthand}: 67 ? 68 69; avg 68, 3 of 4 timed;")
  expect session.questions.size == 1
}

type LapTime = Int where 65 <= it <= 71
type Slip = Int where 1 <= it <= 31
type BelowAMinute = Int where 0 <= it <= 59

test "the times after one that nobody could run are read as if it had been missed" (
  before: LapTime?,
  slip: Slip,
  after: [BelowAMinute; 3],
) {
  shorthand = each("5x400 @68", "5x400")
  first = before.map(time => "{time}") else "missed"
  rest = after.map(time => "{time}").join(" ")
  slipped = complete(shorthand, "{first} 0:{slip.zero_pad(2)} {rest}", Options {}).splits
  missed = complete(shorthand, "{first} missed {rest}", Options {}).splits
  expect slipped[2..].map(split => split.outcome) == missed[2..].map(split => split.outcome)
}

expect complete("1000 @3:00", "1:19.99", Options {}).splits[0].outcome == :unfit
expect complete("1000 @3:00", "1:20", Options {}).splits[0].outcome == :written(80)

test "a recovery's time has to be possible too, if it has a distance" {
  expect summarized("400 @68, jog 200, 400 @68, rest 60", "67, jog 0:15, 68, rest 0:01") == """
    Set 1: 2x400 @68: 67 (jog ?) 68 (rest 1!); avg 67.5; 1000 m
    Total: 1000 m, with 800 m of efforts; avg 67.5
    Set 1, jog: what is "jog 0:15" in full? No reading fits 42-4:00.
    Is this the right step for "jog 0:15", "rest 0:01"? Write "missed" for an effort with no time, and "jog" before a recovery's.
    """
}

// After the 60, the allowed range is 55.8 to 2:08.4, and nobody runs 750 m in under a minute.
test "a short time that nobody could run isn't turned into a longer one" {
  expect complete("2x750 @2:00", "60, 58", Options {}).splits[1].outcome == :unfit
}

test "a time without its colon is restored" {
  session = complete("4x(800 @2:15, jog 400)", "215, 216, 217.5, 214", Options {})
  expect session.summary == """
    Set 1: 4x800 @2:15: 2:15 2:16 2:17.5 2:14; avg 2:15.63; 4800 m
    Total: 4800 m, with 3200 m of efforts; avg 2:15.63
    """

  expect session.splits.count(split => split.outcome is :restored(_)) == 4
}

test "a number is asked about if neither of its readings fits" {
  expect summarized("3x1000 @3:00", "181, 302, 345") == """
    Set 1: 3x1000 @3:00: 3:01 3:02 ?; avg 3:01.5, 2 of 3 timed; 3000 m
    Total: 3000 m, with 3000 m of efforts; avg 3:01.5, 2 of 3 timed
    Set 1, effort 3: what is "345" in full? No reading fits 2:47.4-3:14.74.
    """
}

test "a number is asked about if both of its readings fit" {
  expect summarized("2x1000", "305, 3:06") == """
    Set 1: 2x1000: ? 3:06; avg 3:06, 1 of 2 timed; 2000 m
    Total: 2000 m, with 2000 m of efforts; avg 3:06, 1 of 2 timed
    Set 1, effort 1: what is "305" in full? More than one reading fits 1:40-6:00.
    """
}

// The coach's numbers have only one reading.
expect summarized("800 @215, rest 130", "3:35, 2:10")
  .starts_with("Set 1: 800 @3:35: 3:35 (rest 2:10);")

test "one reply can have both seconds and a time without its colon" {
  session = complete("2x600 @1:42", "102, 143", Options {})
  expect session.splits.map(split => split.outcome) == [:written(102), :restored(103)]
  expect session.questions.is_empty()
}

type Hundreds = Int where 1 <= it <= 101
type TwoDigits = Int where 0 <= it <= 99

// This starts from the runner's text, since the claims take the parser's word for its readings.
test "a number that could mean two times is counted only when exactly one fits" (
  hundreds: Hundreds,
  rest: TwoDigits,
  decimals: TwoDigits?,
) {
  fraction = decimals.map(digits => ".{digits.zero_pad(2)}") else ""
  in_seconds = Seconds(hundreds * 100 + rest) + Seconds.units(decimals else 0)
  on_the_clock = in_seconds - Seconds(hundreds * 40)

  // Each end of the allowed range is on one of the readings, or just beside it.
  ends = [on_the_clock, in_seconds].flat_map(time => [time - 0.01, time, time + 0.01])
  (one_end, other_end) = (each(ends), each(ends))
  allowed = Range { fastest: min(one_end, other_end), slowest: max(one_end, other_end) }

  options = Options { paces: Paces { efforts: allowed } }
  session = complete("1000", "{hundreds}{rest.zero_pad(2)}{fraction}", options)
  expected: Outcome = if hundreds > 99 or rest > 59 {
    :written(in_seconds)
  } else {
    match (allowed.has(in_seconds), allowed.has(on_the_clock)) {
      (true, false) => :written(in_seconds)
      (false, true) => if on_the_clock < 80 { :unfit } else { :restored(on_the_clock) }
      (true, true) => :ambiguous
      (false, false) => :unfit
    }
  }

  expect session.splits[0].outcome == expected

  // A number with only one reading is counted wherever the range is, and may be a likely typo.
  is_typo = expected.time() is some(time) and time * 4 > allowed.slowest * 5
  expect session.questions.size == Int(expected.time() is none or is_typo)
}

test "a decimal comma is refused, and isn't filed as two times" {
  answer = each("67,5 68,2", "67,5, 68,2", "1:07,5 1:08,2")
  expect complete("4x400 @68", answer, Options {}) fails Problem {
    source: :reply,
    message: "line 1, column 1: write a decimal as 67.5, or two times as 67, 5",
    message_index: 0,
  }
}

test "commas with no space separate times if they can't be decimal commas" {
  (answer, times) =
    each(("67,8,9,8", "67 68 69 68"), ("67,68 69,70", "67 68 69 70"), ("67,8", "67 68 - -"))
  expect summarized("4x400 @68", answer).starts_with("Set 1: 4x400 @68: {times};")
}
