// Whole conversations, as a caller sees them.

import ../core/splits { Report }
import ../shorthand { Options, Problem, complete, complete_conversation }
import ./helpers { after, texts }

fn refusal(shorthand: Str, messages: [Text], options: Options = Options {}) -> Text {
  _ = complete_conversation(shorthand, messages, options) catch e { return "{e}" }
  "accepted"
}

const three_sets = "3x(4x400 @68, jog 200)"

const use_heading =
  `write a heading first, as in "set 1 effort 2: 68", "set 1: 67 8 9" or "all: 67 8 9"`

test "answers go to the steps that were asked about, and the other times stay" {
  expect after("4x1000 @3:00", ["3:01 2 3:00 4"]).questions.size == 2

  session = after("4x1000 @3:00", ["3:01 2 3:00 4", "3:02 3:04"])
  expect session.summary == """
    Set 1: 4x1000 @3:00: 3:01 3:02 3:00 3:04; avg 3:01.75; 4000 m
    Total: 4000 m, with 4000 m of efforts; avg 3:01.75
    """

  expect session.replaced == [
    Report { message_index: 0, position: 1, text: "2" },
    Report { message_index: 0, position: 3, text: "4" },
  ]

  expect session.splits[3].report == Report { message_index: 1, position: 1, text: "3:04" }
}

test "more or fewer answers than there are questions are refused" {
  answer = each("", "3:02", "3:01 3:02 3:00 3:04")
  expect refusal("4x1000 @3:00", ["3:01 2 3:00 4", answer])
    == "reply: message 2: send 2 entries, one for each question that names a step, or {use_heading}"
}

test "mending a typo mends the short times after it" {
  session = after("4x400", ["67, 680, 08, 09", each("68", "Set 1, effort 2: 68")])
  expect session.summary.starts_with("Set 1: 4x400: 67 68 68 69;")
  expect session.questions.is_empty() and texts(session.replaced) == ["680"]
}

test "an answer is a guess just when the entry that it replaces was" {
  expect after("2x(400 @68, jog 200)", ["67, jog 0:15, 68", "jog 1:30"]).splits[1].is_guess
  expect not after("2x400 @68", ["74, 5", "75"]).splits[1].is_guess
}

test "a labeled answer can go to a recovery, but not to an effort" {
  messages = ["74, 5, jog 5"]
  expect after("2x400 @68, jog 200", [messages[0], "75, jog 95"]).summary
    .starts_with("Set 1: 2x400 @68: 74! 75! (jog 95);")
  expect refusal("2x400 @68, jog 200", [messages[0], "jog 75, 95"])
    == "reply: message 2: write an effort's time with no label, as in 68"
}

test "one effort can be put right while another is still asked about" {
  session = after("4x1000 @3:00", ["3:01 2 3:00 4", "effort 4: 3:04"])
  expect session.summary == """
    Set 1: 4x1000 @3:00: 3:01 ? 3:00 3:04; avg 3:01.67, 3 of 4 timed; 4000 m
    Total: 4000 m, with 4000 m of efforts; avg 3:01.67, 3 of 4 timed
    Set 1, effort 2: what is "2" in full? More than one reading fits 2:47.4-3:13.67.
    """
}

test "sets can be sent one at a time, in any order" {
  first = "set 1: 67 8 9 8 set 3: 66 7 7 5"
  expect after(three_sets, [first]).summary == """
    Set 1: 4x400 @68: 67 68 69 68; avg 68; 1800 m
    Set 2: 4x400 @68: no times; 1800 m
    Set 3: 4x400 @68: 66 67 67 65; avg 66.25; 1800 m
    Total: 5400 m, with 4800 m of efforts; avg 67.13, 8 of 12 timed
    """

  session = after(three_sets, [first, "set 2: 68 9 70 9, 1:10"])
  expect session.summary == """
    Set 1: 4x400 @68: 67 68 69 68; avg 68; 1800 m
    Set 2: 4x400 @68: 68 69 70 69 (jog 70); avg 69; 1800 m
    Set 3: 4x400 @68: 66 67 67 65; avg 66.25; 1800 m
    Total: 5400 m, with 4800 m of efforts; avg 67.75
    """

  expect session.replaced.is_empty()
  expect session.splits[10].report == Report { message_index: 0, position: 4, text: "66" }
}

test "a set's heading replaces all of that set, and only `all` replaces a leftover" {
  messages: List<Text> = ["set 2: 66", "set 1: 67 68 69", "set 1: 70", "all: 71"]
  session = after("2x2x400 @68", messages[..3])
  expect session.splits.map(split => split.outcome.time()) == [70, none, 66, none]
  expect texts(session.leftovers) == ["69"] and texts(session.replaced) == ["67", "68"]

  expect texts(after("2x2x400 @68", messages).replaced) == ["66", "67", "68", "69", "70"]
}

const with_cooldown = "wu 2k, 4x400 @68, cd 2k"

test "a heading with only labeled entries can't wipe out the efforts" {
  earlier = each("67 68 69 70", "effort 4: missed")
  text = each("set 1: cd stop", "set 1: cd 10:00", "all: cd 10:00", "all: wu 10:00 cd 10:00")
  advice = `send the efforts too, as in "set 1: 67 68 69 70 cd 10:00"`
  expect refusal(with_cooldown, [earlier, text]) == "reply: message 2: {advice}"
  expect refusal(with_cooldown, ["all: 67 68 {text}"]) == "reply: {advice}"
}

test "a cool-down can be sent with the efforts" {
  expect after(with_cooldown, ["67 68 69 70", "set 1: 67 68 69 70 cd stop"]).sets[0].summary
    == "Set 1: 4x400 @68: 67 68 69 70 (cooldown stop); avg 68.5; 5600 m; ran 3600 m"
}

test "labeled entries can come alone while none of their heading's efforts has an entry" {
  expect refusal(with_cooldown, ["set 1: wu 10:00"]) == "accepted"
  expect texts(after(with_cooldown, ["set 1: wu 10:00", "all: wu 11:00"]).replaced) == ["wu 10:00"]
  expect refusal(three_sets, ["set 1: 67 set 3: 68", "set 2: jog 90"]) == "accepted"
}

test "headings take effect in turn" {
  session = after("2x400", ["effort 2: 60 all: 67 68 effort 1: 69"])
  expect session.splits.map(split => split.report?.position) == [3, 2]
  expect texts(session.replaced) == ["60", "67"]
}

test "an effort is numbered within its set, and its entry is never a guess" {
  shorthand = "wu 2k, 2x(400, jog 200, 200, rest 90)"
  expect after(shorthand, ["set 2 effort 2: 31"]).splits[7].outcome == :written(31)
  expect after(three_sets, ["67, 8, 9, missed, 1:10", "set 2 effort 1: 1:10"]).questions.is_empty()
}

test "ok doesn't say what a time is in full" {
  expect after("4x1000 @3:00", ["3:01 2 3:00 4", "ok"]) == after("4x1000 @3:00", ["3:01 2 3:00 4"])
}

test "a likely typo that's confirmed is still off pace" {
  expect after("4x400", ["67, 680, 08, 09", "YES"]).summary == """
    Set 1: 4x400: 67 11:20! 11:08! 11:09!; avg 8:41; 1600 m
    Total: 1600 m, with 1600 m of efforts; avg 8:41
    """
}

test "a guess outlasts a correction, until it's confirmed or replaced" {
  var messages: List<Text> = ["67, 8, 9, missed, 1:10", "set 1 effort 4: 9"]
  corrected = after(three_sets, messages)
  expect corrected.splits[3].outcome == :restored(69) and texts(corrected.replaced) == ["missed"]
  expect corrected.splits[5].report?.text == "1:10" and corrected.splits[5].is_guess
  expect corrected.questions.size == 1
  expect corrected.questions[0].starts_with(`Is this the right step for "1:10"?`)

  messages.push("ok")
  confirmed = after(three_sets, messages)
  expect confirmed.summary.ends_with("; avg 68.6, 5 of 12 timed")
  expect not confirmed.splits.any(split => split.is_guess)

  messages.push("all: 67, 8, 9, missed, jog 1:10")
  resent = after(three_sets, messages)
  expect resent.summary.ends_with("; avg 68, 3 of 12 timed")
  expect texts(resent.replaced) == ["67", "8", "9", "missed", "1:10", "9"]
}

test "a leftover that's confirmed is still left over" {
  messages: List<Text> = ["67 68 69 70 71", "effort 2: 0:08", "ok", "missed"]
  in_full = `Set 1, effort 2: what is "0:08" in full? No reading fits 62.31-72.76.`
  slipped = after("4x400 @68", messages[..2])
  expect slipped.summary.starts_with("Set 1: 4x400 @68: 67 ? 69 70;")
  expect slipped.questions == [in_full, `Which step is "71" for? It isn't counted.`]

  confirmed = after("4x400 @68", messages[..3])
  expect confirmed.questions == [in_full] and texts(confirmed.leftovers) == ["71"]

  answered = after("4x400 @68", messages)
  expect answered.summary.ends_with("; avg 68.67, 3 of 4 timed")
  expect texts(answered.replaced) == ["68", "0:08"]
}

test "ok only confirms what's being asked about just then" {
  expect after("4x400", ["67 68 69 70", "ok"]) == after("4x400", ["67 68 69 70"])

  session = after("4x400", ["67 68 69 70", "ok", "effort 1: 50"])
  expect session.summary.starts_with("Set 1: 4x400: 50 68 69 70;")
  expect session.questions
    == [`Set 1, effort 2: is "68" right? It's counted, but it's far outside 46.5-53.5.`]
}

test "a confirmed typo needs no answer, but the same time is asked about if it's sent again" {
  expect texts(after("3x400 @68", ["67 680 0:08", "ok", "x"]).replaced) == ["0:08"]
  expect after("2x400 @68", ["67 680", each("680", "effort 2: 680")]).questions.size == 1
  expect after("2x400 @68", ["67 680", "ok", "effort 2: 680"]).questions.size == 1
}

test "a confirmed typo can still become a time that can't be read" {
  session = after("2x400", ["0:35 58", "ok", "effort 1: 1:40"])
  expect session.splits[1].is_confirmed
  expect session.questions == [`Set 1, effort 2: what is "58" in full? No reading fits 93-1:47.`]
}

test "a slow runner can take their times back from the jogs" {
  messages: List<Text> = ["2:55, 2:56, 2:54, 2:57", "set 1: 2:55 2:56 2:54 2:57 x x", "ok"]
  shorthand = "6x(800 @2:15, jog 400)"
  guesses = after(shorthand, messages[..1]).splits.filter(split => split.is_guess)
  expect guesses.map(split => split.step.kind) == [:jog, :jog]

  session = after(shorthand, messages)
  expect session.summary == """
    Set 1: 6x800 @2:15: 2:55! 2:56! 2:54! 2:57! missed missed; avg 2:55.5, 4 of 6 timed; 7200 m
    Total: 7200 m, with 4800 m of efforts; avg 2:55.5, 4 of 6 timed
    """

  expect session.replaced.map(report => (report.message_index, report.position))
    == [(0, 0), (0, 1), (0, 2), (0, 3)]
}

test "a later message that doesn't fit is refused, with what to write" {
  (text, advice) = each(
    ("set 4: 68", "there's no set 4; write one from set 1 to set 3"),
    ("set 0: 68", "there's no set 0; write one from set 1 to set 3"),
    ("set 4 effort 1: 68", "there's no set 4; write one from set 1 to set 3"),
    ("set 1 effort 5: 68", "set 1 has no effort 5; write one from effort 1 to effort 4"),
    ("set 2 effort 0: 68", "set 2 has no effort 0; write one from effort 1 to effort 4"),
    ("effort 2: 68", `say which set, as in "set 1 effort 2:"`),
    ("set 2:", `line 1, column 1: write a time or "missed" after the heading`),
    (
      "set 1 effort 2: 68 69",
      `line 1, column 1: write just one entry for an effort, or a whole set as "set 2: 68 69"`,
    ),
    ("set 1 effort 2: jog 68", "write an effort's time with no label, as in 68"),
    ("ok 68", `line 1, column 4: send "ok" alone, and any times in another message`),
    ("68 9 70 9", `no question names a step; ` + use_heading),
  )

  messages: List<Text> = ["set 1: 67 8 9 8", text]
  expect after(three_sets, messages) fails Problem { message_index: 1, .. }
  expect refusal(three_sets, messages) == "reply: message 2: {advice}"
}

expect refusal("400", ["set 2: 68"]) == "reply: there's no set 2; write set 1"
expect refusal("jog 5k", ["effort 1: 25:00"]) == `reply: set 1 has no effort 1; write just "set 1:"`

test "entries are a reply until there has been one" {
  expect after("2x400", []) == complete("2x400", "", Options {})
  expect after("2x400", [each(" ", "ok"), "67"]).splits[0].report
    == Report { message_index: 1, position: 0, text: "67" }
  expect after("2x400", ["67", ""]) == after("2x400", ["67"])
}

test "a problem says which message is the first that's wrong" {
  expect after("2x400", ["74 0:08", "0:09", "slow", "worse"]) fails Problem {
    source: :reply,
    message: `message 3: line 1, column 1: expected a time, or "missed"`,
    message_index: 2,
  }

  expect after("2x(400", ["slow", "worse"]) fails Problem { source: :shorthand, .. }
}

test "there can be 100 messages" {
  expect after("400", List.filled(100, "0:08")).replaced.size == 99
  expect refusal("400", List.filled(101, "0:08"))
    == `reply: message 101: more than 100 messages; send fewer, as in "set 1: 67 8 set 2: 68 9"`
}

test "the limit on entries is for all the messages together" {
  options = Options { max_steps: 3 }
  expect refusal("2x400", ["67 0:08", "0:09"], options) == "accepted"
  expect refusal("2x400", ["67 0:08", "0:09", "68"], options).starts_with("reply: message 3: more")
  expect refusal("2x400", ["67 68", "all: 67 effort 2: 69"], options)
    == "reply: message 2: more than 3 entries, which is the max_steps option; "
      + "it's for all of your messages, so send at most 1 more"
}

test "a true time that's far too fast for its range is only counted once it has a colon" {
  messages: List<Text> = ["22 21 22 14", "14", "0:14"]
  expect after("8x100", messages[..each(1, 2)]).questions
    == [`Set 1, effort 4: what is "14" in full? No reading fits 20.46-23.54.`]

  counted = after("8x100", messages)
  expect counted.totals.timed?.mean == 19.75
  expect counted.questions
    == [`Set 1, effort 4: is "0:14" right? It's counted, but it's far outside 20.46-23.54.`]
}
