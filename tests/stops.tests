// A runner who says that they stopped, as a caller sees it.

import ../core/session { Session }
import ../shorthand { Problem }
import ./helpers { after, guesses, ran, texts }

fn steps_run(session: Session) -> List<Bool> { session.splits.map(split => split.was_run) }

test "a stop can be written in a reply or under any heading, and shows in its place" {
  word = each("stop", "STOP", "dnf", "Dnf")
  (earlier, last, times) = each(
    ("", "67 {word}", "67 stop"),
    ("", "67 68 jog {word}", "67 68 (jog stop)"),
    ("67 0:08", "effort 2: {word}", "67 stop"),
    ("67 68", "effort 2: {word}", "67 stop"),
    ("67 68", "set 1: 66,{word}", "66 stop"),
    ("67 68", "all: x {word}", "missed stop"),
  )

  expect after("2x400 @68, jog 200", [earlier, last]).summary.contains(": {times};")
}

test "a stop counts while it's a guess, and after it's confirmed" {
  guessed = after("10x(400 @68, jog 200)", ["67 8 9 stop"])
  expect ran(guessed.totals) == (1200, 600) and guessed.splits[6].is_guess
  expect guessed.sets[0].summary
    == "Set 1: 10x400 @68: 67 68 69 stop - - - - - -; avg 68, 3 of 10 timed; 6000 m; ran 1800 m"
  expect guessed.questions.size == 1
  expect guessed.questions[0].starts_with(`Is this the right step for "stop"?`)

  confirmed = after("10x(400 @68, jog 200)", ["67 8 9 stop", "ok"])
  expect confirmed.questions.is_empty() and confirmed.totals == guessed.totals
}

test "a stop in one set ends the later sets too" {
  session = after("3x(4x400 @68, jog 200)", ["set 1: 67 8 9 8 set 2: 70 x DNF", "ok"])
  expect session.sets.map(set => ran(set.totals)) == [(1600, 200), (800, 0), (0, 0)]
  expect session.summary == """
    Set 1: 4x400 @68: 67 68 69 68; avg 68; 1800 m
    Set 2: 4x400 @68: 70 missed stop -; avg 70, 1 of 4 timed; 1800 m; ran 800 m
    Set 3: 4x400 @68: not run; 1800 m; ran 0 m
    Total: 5400 m, with 4800 m of efforts; avg 68.4, 5 of 12 timed; ran 2600 m
    """
}

test "a step before a stop was run even with no time, and a stop can be taken back" {
  messages: List<Text> = ["3:01 3:02", "effort 4: Stop", "effort 4: 3:06"]
  stopped = after("6x(1000 @3:00, jog 400)", messages[..2])
  expect stopped.splits[4].outcome == :unreported and stopped.splits[4].was_run
  expect ran(stopped.totals) == (3000, 1200)

  resumed = after("6x(1000 @3:00, jog 400)", messages)
  expect texts(resumed.replaced) == ["Stop"]
  expect not steps_run(resumed).has(false) and resumed.totals.timed?.mean == 183
  expect not resumed.summary.contains("ran")
}

test "a runner can leave out just the cool-down" {
  session = after("wu 2k, 4x400 @68, cd 2k", ["67 68 69 70 stop"])
  expect session.splits[5].outcome == :stopped and ran(session.totals) == (1600, 2000)
  expect session.questions.is_empty()
  expect session.summary == """
    Set 1: 4x400 @68: 67 68 69 70 (cooldown stop); avg 68.5; 5600 m; ran 3600 m
    Total: 5600 m, with 1600 m of efforts; avg 68.5; ran 3600 m
    """
}

test "a runner who never started has no meters and no average" {
  session = after("4x400", ["stop"])
  expect not steps_run(session).has(true) and ran(session.totals) == (0, 0)
  expect session.totals.timed is none
  expect session.summary == """
    Set 1: 4x400: not run; 1600 m; ran 0 m
    Total: 1600 m, with 1600 m of efforts; 0 of 4 timed; ran 0 m
    """
}

test "the meters run are exact" {
  session = after("2x1mi", ["5:00 dnf"])
  expect ran(session.totals) == (1609.344, 0)
  expect session.sets[0].summary.ends_with("; avg 5:00, 1 of 2 timed; 3218.688 m; ran 1609.344 m")
}

test "a stop that's left over says nothing about what was run" {
  session = after("4x400 @68", ["67 68 69 70 stop"])
  expect session.questions == [`Which step is "stop" for? It isn't counted.`]
  expect ran(session.totals) == (1600, 0) and not session.summary.contains("ran")
}

test "the first stop in the plan counts, whichever was sent first" {
  messages: List<Text> = ["effort 4: stop", "effort 2: dnf", "effort 2: 68"]
  expect steps_run(after("4x400", messages[..2])) == [true, false, false, false]
  expect steps_run(after("4x400", messages)) == [true, true, true, false]
}

test "a set whose warm-up was run shows its times" {
  expect after("wu 2k, 2x400", ["effort 1: stop"]).sets[0].summary
    == "Set 1: 2x400: stop -; 2800 m; ran 2000 m"
}

test "a line says what was run even if the step that wasn't has no distance" {
  expect after("400 @68, cd 10min", ["67 cd stop"]).summary == """
    Set 1: 400 @68: 67 (cooldown stop); avg 67; 400 m and 1 recovery by time; ran 400 m
    Total: 400 m and 1 recovery by time, with 400 m of efforts; avg 67; ran 400 m
    """
}

test "a step with a time after a stop was run, even if the time is asked for in full" {
  expect after("2x3x400 @68", ["67 stop 69 70 1 0:08"]).summary == """
    Set 1: 3x400 @68: 67 stop 69; avg 68, 2 of 3 timed; 1200 m; ran 800 m
    Set 2: 3x400 @68: 70 71 ?; avg 70.5, 2 of 3 timed; 1200 m
    Total: 2400 m, with 2400 m of efforts; avg 69.25, 4 of 6 timed; ran 2000 m
    Set 2, effort 3: what is "0:08" in full? No reading fits 63.24-75.97.
    """
}

test "a runner who sits one out gets the later sets, and the jog between their times" {
  session =
    after("3x(4x400 @68, jog 200)", ["set 1: 67 68 69 stop set 2: 67 8 9 8 set 3: 66 7 7 5"])
  expect session.sets.map(set => ran(set.totals)) == [(1200, 0), (1600, 200), (1600, 0)]
  expect session.summary == """
    Set 1: 4x400 @68: 67 68 69 stop; avg 68, 3 of 4 timed; 1800 m; ran 1200 m
    Set 2: 4x400 @68: 67 68 69 68; avg 68; 1800 m
    Set 3: 4x400 @68: 66 67 67 65; avg 66.25; 1800 m; ran 1600 m
    Total: 5400 m, with 4800 m of efforts; avg 67.36, 11 of 12 timed; ran 4600 m
    """
}

test "after a stop, an untimed step was run only between two times with no stop between them" {
  expect ran(after("4x400 @68", ["67 stop 69 70"]).totals) == (1200, 0)
  expect ran(after("4x400 @68", ["67 stop - -"]).totals) == (400, 0)
  expect ran(after("6x(400 @68, jog 200)", ["67 stop 69 x 70"]).totals) == (1600, 600)
  expect steps_run(after("7x400 @68", ["stop x 67 x dnf x 68"]))
    == [false, false, true, false, false, false, true]
}

test "a set shows its times if any of its steps was run" {
  expect after("4x400 @68", ["stop 68 69 70"]).sets[0].summary
    == "Set 1: 4x400 @68: stop 68 69 70; avg 69, 3 of 4 timed; 1600 m; ran 1200 m"
  expect after("3x2x400 @68", ["set 1: stop 68 set 3: 69 70"]).sets[1].summary
    == "Set 2: 2x400 @68: no times; 800 m"
}

test "a later stop needs a heading, so that it isn't taken as an answer" {
  sent = "3:01 2 3:00"
  expect after("6x1000 @3:00", [sent, each("stop", "DNF", "jog stop", "3:02 stop")]) fails Problem {
    source: :reply,
    message: `message 2: say which step you stopped at, as in "set 1 effort 4: stop"`,
    message_index: 1,
  }

  session = after("6x1000 @3:00", [sent, "effort 4: stop"])
  expect ran(session.totals) == (3000, 0) and session.questions.size == 1
  expect session.questions[0].starts_with(`Set 1, effort 2: what is "2" in full?`)
}

test "a stop needs a heading just when there's been an entry, whether or not anything is asked" {
  _ = after("4x400", [each("", "ok"), "67 stop"])
  _ = after("4x400", [each("67 68", "jog 90"), "stop"]) catch e {
    expect e.message.contains("set 1 effort 4: stop")
    return
  }

  panic("the stop should have been refused")
}

test "a labeled stop is left over if an effort before it has no entry" {
  session = after("3x400 @68, cd 2k", ["67 68 cd stop"])
  expect session.summary.contains(": 67 68 -;") and guesses(session) == ["67", "68"]
  expect texts(session.leftovers) == ["cd stop"]
  expect session.questions.has(`Which step is "cd stop" for? It isn't counted.`)
  expect ran(session.totals) == (1200, 2000)

  placed = after("3x400 @68, cd 2k", ["67 68 x cd stop"])
  expect placed.summary.contains(": 67 68 missed (cooldown stop);") and placed.questions.is_empty()
  expect ran(placed.totals) == (1200, 0)
}

test "a stop after a whole set is left over, and has to be sent for the next set" {
  messages: List<Text> = ["set 1: 67 68 69 70 stop", "ok", "set 2: stop"]
  expect after("3x(4x400 @68)", messages[..1]).questions
    == [`Which step is "stop" for? It isn't counted.`]
  expect ran(after("3x(4x400 @68)", messages[..2]).totals) == (4800, 0)

  stopped = after("3x(4x400 @68)", messages)
  expect ran(stopped.totals) == (1600, 0)
  expect stopped.sets.map(set => set.summary.contains(": not run;")) == [false, true, true]
}

test "a stop can take a slow effort's step, and leave its time over" {
  session = after("wu 2k, 4x400 @68, cd 2k", ["67 68 69 90 stop"])
  expect session.summary.contains(": 67 68 69 stop;") and session.totals.effort_meters_run == 1200
  expect session.questions == [`Which step is "90" for? It isn't counted.`]
}

test "a dash between times is a missed effort, which was run" {
  session = after("10x400 @68", ["67 - 68 - 69 - stop"])
  expect session.splits.count(split => split.outcome == :missed) == 3
  expect ran(session.totals) == (2400, 0) and session.questions.is_empty()
}

test "any first entry with no stop counts the whole plan as run" {
  session = after("wu 2k, 4x400 @68, cd 2k", [each("set 1: wu 10:00", "67")])
  expect ran(session.totals) == (1600, 4000)
}
