// What a runner is asked about a reply, and what's taken as meant.

import ../shorthand { Options, complete }
import ./helpers { summarized }

test "the runner is asked about whatever wasn't used" {
  expect summarized("3x400 @68, jog 200", "74, 5, 20, jog\n5, 70") == """
    Set 1: 3x400 @68: 74! ? ? (jog ?); avg 74, 1 of 3 timed; 1400 m
    Total: 1400 m, with 1200 m of efforts; avg 74, 1 of 3 timed
    Set 1, effort 2: what is "5" in full? More than one reading fits 63.24-79.18.
    Set 1, effort 3: what is "20" in full? No reading fits 63.24-79.18.
    Set 1, jog: what is "jog 5" in full? More than one reading fits 42-4:00.
    Which step is "70" for? It isn't counted.
    """
}

test "a question names the set, and the effort within it" {
  session = complete("2x(2x(400 @68, jog 200), 1k)", "20 68 3:00 68 0:00 3:00", Options {})
  expect session.questions.filter(question => question.contains("in full")) == [
    `Set 1, effort 1: what is "20" in full? No reading fits 63.24-72.76.`,
    `Set 2, effort 2: what is "0:00" in full? No reading fits 63.24-72.76.`,
  ]
}

test "a likely typo is counted and stretches the range, and the runner is asked about it" {
  expect summarized("4x400", "67, 680, 08, 09") == """
    Set 1: 4x400: 67 11:20! 11:08! 11:09!; avg 8:41; 1600 m
    Total: 1600 m, with 1600 m of efforts; avg 8:41
    Set 1, effort 2: is "680" right? It's counted, but it's far outside 62.31-71.69.
    """

  expect summarized("4x1000 @3:00", "3:01, 2:02, 3:00, 3:03") == """
    Set 1: 4x1000 @3:00: 3:01 2:02! 3:00 3:03; avg 2:46.5; 4000 m
    Total: 4000 m, with 4000 m of efforts; avg 2:46.5
    Set 1, effort 2: is "2:02" right? It's counted, but it's far outside 2:47.4-3:13.67.
    """
}

test "a time is asked about from just over a quarter outside the allowed range" {
  (answer, questions) = each(("69.74", 1), ("69.75", 0), ("2:13.75", 0), ("2:13.76", 1))
  session = complete("400 @100", answer, Options {})
  expect session.splits[0].outcome is :written(_)
  expect session.questions.size == questions
}

expect complete("1000 @3:00", "1:20", Options {}).questions
  == [`Set 1, effort 1: is "1:20" right? It's counted, but it's far outside 2:47.4-3:12.6.`]

test "only efforts are asked about as typos, each by its set and its place there" {
  answer = "68, jog 20:00, 68, jog 80, 68, jog 80, 680"
  session = complete("2x2x(400 @68, jog 200)", answer, Options {})
  expect session.questions.filter(question => question.contains("right?"))
    == [`Set 2, effort 2: is "680" right? It's counted, but it's far outside 63.24-72.76.`]
}

test "a slip that's within the bounds is taken as meant" {
  (shorthand, answer, times) = each(
    ("1000 @3:00", "2:20", "2:20!"),
    ("6x(800 @2:15, jog 400)", "2:15, 2:56", "2:15 (jog 2:56) - - - - -"),
    ("4x400 @75", "1:20 1:30 1:45 55", "80 90! 1:45! 55!"),
    ("2x400 @68", "67,5", "67 65"),
    ("4x400 @68", "67,50 68,55", "67 50! 68 55!"),
    ("400 @68, rest 150", "67, 2:30", "67 (rest 2:30)"),
  )

  session = complete(shorthand, answer, Options {})
  expect session.summary.contains(": {times};") and session.questions.is_empty()
}
