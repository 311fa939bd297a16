fn only_step(shorthand: Str) -> Step {
  [:step(step)] = parse(shorthand) else panic("expected one step")
  step
}

fn between(fastest: Time, slowest: Time) -> Range { Range { fastest, slowest } }

fn refusal(shorthand: Str) -> Text {
  _ = parse(shorthand) catch e { return "{e.column}: {e.message}" }
  "accepted"
}

test "the spec's session is a repeat inside a repeat" {
  lap = Step { kind: :effort, distance: 400, target: between(68, 68) }
  jog = Step { kind: :jog, distance: 200, target: none }
  expect parse("3x(4x400 @68, jog 200)") == [:repeat(3, [:repeat(4, [:step(lap)]), :step(jog)])]
}

test "the same session may be spelled in several ways" {
  spelling = each(
    "3 X ( 4 × 400m @ 1:08 , JOG 200m )",
    "3*(4*0.4k@68s + 200 jog)",
    "3x((4x(400 @2:50/km)),\n easy 0.2 km)",
  )
  expect parse(spelling) == parse("3x(4x400 @68, jog 200)")
}

expect parse("3x4x400") == parse("3x(4x400)")
expect only_step("2 miles").distance == 3218.688
expect only_step("400 @66-70").target == between(66, 70)
expect only_step("400 @70–66").target == between(66, 70)
expect only_step("1000 @68-70/400").target == between(170, 175)
expect only_step("1mi @3:00/km").target == between(289.68, 289.69)
expect only_step("2k wu") == Step { kind: :warmup, distance: 2000, target: none }
expect only_step("rest 200m") == Step { kind: :rest, distance: 200, target: none }
expect only_step("jog 2:00") == Step { kind: :jog, distance: none, target: between(120, 120) }

test "a rest goes by the clock" {
  shorthand = each("rest 90", "rest 90s", "rest 1:30", "rest 1.5min", "1:30 min rest")
  expect only_step(shorthand) == Step { kind: :rest, distance: none, target: between(90, 90) }
}

expect refusal("") == "1: expected a distance, a repeat or a recovery"
expect refusal("4x400, stroll 200") == "8: expected a distance, a repeat or a recovery"
expect refusal("3x(4x400") == "9: expected a comma or )"
expect refusal("4x400 4x200") == "7: expected a comma"
expect refusal("0x400") == "1: expected a whole number of repeats, from 1 up"
expect refusal("1.5x400") == "1: expected a whole number of repeats, from 1 up"
expect refusal("10x1min") == "4: an effort needs a distance"
expect refusal("0.1mi") == "1: 0.1 isn't an exact distance or time"
expect refusal("rest 0") == "6: 0 isn't an exact distance or time"
expect refusal("3x1,200") == "3: 1 m is too short to be meant"
expect refusal("jog 2m") == "5: 2 m is too short to be meant"
expect refusal("400 @fast") == "6: expected a time, such as 68 or 2:15"
expect refusal("400 @0") == "6: expected a time, such as 68 or 2:15"
expect refusal("400 @68/min") == "9: expected a distance, such as km or 400"
expect refusal("1000k @99999/400") == "8: that target is too slow"
expect refusal("(".repeat(10_000)) == "65: repeats are nested too deeply"

test "a target that nobody could run is refused" {
  shorthand = each("1000 @68", "800 @2.15", "400 @66-8")
  expect refusal(shorthand).contains("nobody runs that fast")
}

type Token =
  | open
  | close
  | comma
  | times
  | at
  | dash
  | slash
  | jog
  | km
  | min
  | number(u64)
  | time(Time)

test "no run of tokens makes the parser panic" (tokens: List<Token>) {
  words = tokens.map(token => match token {
    :open => "("
    :close => ")"
    :comma => ","
    :times => "x"
    :at => "@"
    :dash => "-"
    :slash => "/"
    :jog | :km | :min => "{token}"
    :number(number) => "{number}"
    :time(time) => units.clock_text(time)
  })

  _ = refusal(each("", "400 ", "400 @") + words.join(" "))
}
