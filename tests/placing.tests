// Which step each entry of a reply goes to, and when that's a guess.

import ../shorthand { Options, complete }
import ./helpers { after, guesses, ran, summarized }

test "a slow runner keeps every effort" {
  expect summarized("4x(800 @2:15, jog 400)", "2:55, 2:56, 2:54, 2:57") == """
    Set 1: 4x800 @2:15: 2:55! 2:56! 2:54! 2:57!; avg 2:55.5; 4800 m
    Total: 4800 m, with 3200 m of efforts; avg 2:55.5
    Is this the right step for "2:56", "2:54", "2:57"? Write "missed" for an effort with no time, and "jog" before a recovery's.
    """
}

test "a slow runner who stops early is asked about the times that went to jogs" {
  session = complete("6x(800 @2:15, jog 400)", "2:55, 2:56, 2:54, 2:57", Options {})
  expect session.sets[0].summary.contains(": 2:55! (jog 2:56) 2:54! (jog 2:57) - - - -;")
  expect session.splits[..4].map(split => split.is_guess) == [false, true, false, true]
  expect session.questions == [
    `Is this the right step for "2:56", "2:57"? Write "missed" for an effort with no time, and "jog" before a recovery's.`,
  ]
}

test "jogs aren't asked about if they're labeled, or if the efforts' times suit them" {
  answer = each("2:55, jog 2:56, 2:54, jog 2:57", "2:15, 2:56, 2:14, 2:57")
  expect complete("6x(800 @2:15, jog 400)", answer, Options {}).questions.is_empty()
}

test "a runner who stops halfway has to label their jogs" {
  expect summarized("4x(400 @68, jog 200)", "67, 1:30, 68, 1:32") == """
    Set 1: 4x400 @68: 67 90! 68 92!; avg 79.25; 2400 m
    Total: 2400 m, with 1600 m of efforts; avg 79.25
    Set 1, effort 4: is "1:32" right? It's counted, but it's far outside 63.24-72.76.
    Is this the right step for "1:30", "68", "1:32"? Write "missed" for an effort with no time, and "jog" before a recovery's.
    """

  expect summarized("4x(400 @68, jog 200)", "67, jog 1:30, 68, jog 1:32") == """
    Set 1: 4x400 @68: 67 (jog 90) 68 (jog 92) - -; avg 67.5, 2 of 4 timed; 2400 m
    Total: 2400 m, with 1600 m of efforts; avg 67.5, 2 of 4 timed
    """
}

test "a runner who stops one effort early has no gap put between their efforts" {
  expect summarized("4x(400 @68, jog 200)", "67, jog 1:30, 68, jog 1:32, 69")
    .starts_with("Set 1: 4x400 @68: 67 (jog 90) 68 (jog 92) 69 -;")
}

test "a time beyond one for each effort can be the warm-up's" {
  expect summarized("wu 2k, 2x(400 @68, jog 200)", "10:00, 67, 68") == """
    Set 1: 2x400 @68: (warmup 10:00) 67 68; avg 67.5; 3200 m
    Total: 3200 m, with 800 m of efforts; avg 67.5
    """
}

test "efforts and jogs aren't swapped when the last jog isn't timed" {
  expect summarized("4x(400, jog 200)", "70, 1:20, 71, 1:22, 70, 1:25, 69") == """
    Set 1: 4x400: 70 (jog 80) 71 (jog 82) 70 (jog 85) 69; avg 70; 2400 m
    Total: 2400 m, with 1600 m of efforts; avg 70
    Is this the right step for "1:20", "71", "1:22", "70", "1:25", "69"? Write "missed" for an effort with no time, and "jog" before a recovery's.
    """
}

test "sets don't shift when the last jog isn't timed" {
  expect summarized("3x(4x400 @68, jog 200)", "67 68 69 68 1:10 67 68 69 68 1:12 67 68 69 66")
    == """
      Set 1: 4x400 @68: 67 68 69 68 (jog 70); avg 68; 1800 m
      Set 2: 4x400 @68: 67 68 69 68 (jog 72); avg 68; 1800 m
      Set 3: 4x400 @68: 67 68 69 66; avg 67.5; 1800 m
      Total: 5400 m, with 4800 m of efforts; avg 67.83
      Is this the right step for "1:10", "67", "68", "69", "68", "1:12", "67", "68", "69", "66"? Write "missed" for an effort with no time, and "jog" before a recovery's.
      """
}

// A label doesn't choose the kind of recovery.
expect summarized("400 @68, jog 200, rest 2:00", "67, rest 1:20").contains(": 67 (jog 80);")

test "a runner who fades on a ladder and stops gets just the efforts that they ran" {
  heading = each("", "set 1: ", "all: ")
  short = after("200 @32, 1600 @4:40, 800 @2:28", ["{heading}35 stop"])
  expect short.sets[0].summary
    == "Set 1: 200 @32 + 1600 @4:40 + 800 @2:28: 35! stop -; avg 35, 1 of 3 timed; 2600 m; ran 200 m"
  expect short.questions.is_empty()

  long = after("800 @2:20, 1000 @2:55, 1200 @3:30, 1600 @4:45", ["{heading}2:21 3:20 stop"])
  expect long.summary.contains(": 2:21 3:20! stop -;") and ran(long.totals) == (1800, 0)
  expect long.questions.is_empty()
}

const ladder = "200 @30, 400 @64, 600 @1:40, 800 @2:20, 1000 @3:00"

test "a very slow time keeps its effort if it's off pace for the next one too" {
  session = after(ladder, ["31 66 2:10 stop"])
  expect session.summary.contains(": 31 66 2:10! stop -;") and ran(session.totals) == (1200, 0)
  expect guesses(session) == ["2:10", "stop"]
}

test "the entries after an effort that's passed over are guesses, with or without a stop" {
  (shorthand, answer, times, doubted) = each(
    (ladder, "31 66 2:15 stop", "31 66 - 2:15 stop", "2:15 stop"),
    ("200 @30, 400 @64, 800 @2:20", "31 2:21", "31 - 2:21", "2:21"),
  )

  session = after(shorthand, [answer])
  expect session.summary.contains(": {times};") and guesses(session).join(" ") == doubted
  expect session.questions.size == 1 and after(shorthand, [answer, "ok"]).questions.is_empty()
}

test "a last digit stays on its effort when several of its readings are on pace" {
  session = after("3x(400 @68, 1000 @3:00, jog 400)", ["67 3:01 68 2 stop"])
  expect session.splits[4].report?.text == "2" and session.splits[6].outcome == :stopped
  expect session.questions[0].starts_with(`Set 2, effort 2: what is "2" in full?`)
  expect guesses(session) == ["stop"] and ran(session.totals) == (2800, 800)

  unfinished = after("2x(1000 @3:00, 400 @68, jog 400)", ["3:01 67 2"])
  expect unfinished.questions[0].starts_with(`Set 2, effort 1: what is "2" in full?`)
  expect guesses(unfinished) == ["2"]

  two_sets = after("4x1000 @3:00, 4x400 @68", ["3:01 3:02 3:00 4 67 68 stop"])
  expect two_sets.sets[0].summary.contains(": 3:01 3:02 3:00 ?;")
  expect two_sets.sets[1].summary.contains(": 67 68 stop -;") and ran(two_sets.totals) == (4800, 0)
  expect two_sets.questions.size == 1
  expect two_sets.questions[0].starts_with(`Set 1, effort 4: what is "4" in full?`)
}

test "a time's seconds stay on an effort with no target when several readings are on pace" {
  session = after("3x(200, 800, jog 400)", ["31 2:25 32 26 stop"])
  expect session.splits[4].outcome == :restored(146) and session.totals.effort_meters_run == 2000
  expect after("2x(800, 200, jog 400)", ["2:25 31 26"]).splits[3].outcome == :restored(146)
}

test "times before a stop are guesses if they're on pace for the jogs too" {
  line = "Set 1: 4x400 @68: 67 68 69 stop; avg 68, 3 of 4 timed; 2400 m; ran 1800 m"
  guessed = after("4x(400 @68, jog 200)", ["67 68 69 stop"])
  expect guessed.sets[0].summary == line and guesses(guessed) == ["68", "69", "stop"]

  confirmed = after("4x(400 @68, jog 200)", ["67 68 69 stop", "ok"])
  expect confirmed.sets[0].summary == line and confirmed.questions.is_empty()
}
