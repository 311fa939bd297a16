// Starts from what a runner really did, and checks that the session says just that.

import ../core/session { Session }
import ../core/units { Meters, Seconds }
import ../shorthand { Options, complete }

// How a runner writes a time.
type Style =
  | in_seconds
  | with_minutes
  | with_a_dot
  | no_colon
  | seconds_only
  | last_digit
  | forgotten

fn Style.write(self, seconds: Int) -> Text {
  clock = units.clock_text(Seconds(seconds))
  match self {
    :in_seconds => "{seconds}"
    :with_minutes => clock
    :with_a_dot => clock.replace(":", ".")
    :no_colon => clock.replace(":", "")
    :seconds_only => clock.last_bytes(2)
    :last_digit => clock.last_bytes(1)
    :forgotten => "missed"
  }
}

type Few = Int where 1 <= it <= 4
type LapTime = Int where 65 <= it <= 71

data Lap { time: LapTime, style: Style }

test "a runner who's on pace gets their own times back, however they write them" (
  sets: Few,
  laps: [Lap; 16],
  repeats: Few,
  jog_time: LapTime?,
) {
  var words = List<Text>(), expected = List<Int?>(), last: Int? = none, doubts = 0
  for set in 0..sets {
    for lap in laps[set * repeats..(set + 1) * repeats] {
      words.push(lap.style.write(lap.time))

      // After a 65, "1" could be 61, and after a 71, "5" could be 75.
      is_in_doubt =
        lap.style == :last_digit and last is some(before) and (before - lap.time).abs() == 6
      doubts += Int(is_in_doubt)
      if lap.style == :forgotten or is_in_doubt {
        expected.push(none)
      } else {
        expected.push(lap.time)
        last = lap.time
      }
    }

    if jog_time is some(time) { words.push("{time}") }
    expected.push(jog_time.map(time => Int(time)))
  }

  session = complete("{sets}x({repeats}x400 @68, jog 200)", words.join(", "), Options {})
  expect session.splits.map(split => split.outcome.time()?.to_int(:down)) == expected
  expect session.questions.size == doubts
  expect session.totals.effort_meters.units == sets * repeats * 400_000
  expect session.totals.recovery_meters.units == sets * 200_000
}

test "a runner who times every step from the first effort to the last gets their own times back" (
  sets: Few,
  repeats: Few,
  times: [LapTime; 24],
) {
  warmup = each("", "wu 400, ")
  effort = each("400", "400 @68")
  recoveries = each("jog 200", "rest 68, jog 200")
  shorthand = "{warmup}{sets}x({repeats}x{effort}, {recoveries})"

  planned = complete(shorthand, "", Options {}).splits
  first = planned.find_where(split => split.step.is_effort()) else panic("there's an effort")
  last = planned.find_last_where(split => split.step.is_effort()) else panic("there's an effort")
  sent = times[..last + 1 - first].map(time => Int(time))

  session = complete(shorthand, sent.map(time => "{time}").join(" "), Options {})
  expect session.splits[first..last + 1].filter_map(split => split.outcome.time()?.to_int(:down))
    == sent
}

test "a runner who stops early, and labels the recoveries that they time, has no effort skipped" (
  sets: Few,
  repeats: Few,
  times: [LapTime; 25],
  is_timed: [Bool; 25],
) {
  warmup = each("", "wu 200, ")
  recoveries = each("jog 200", "rest 68, jog 200")
  shorthand = "{warmup}{sets}x({repeats}x400 @68, {recoveries})"

  // The runner may have stopped after any step.
  var words = List<Text>(), run = List<Int?>()
  for at, planned in complete(shorthand, "", Options {}).splits {
    if planned.step.is_effort() {
      words.push("{times[at]}")
      run.push(times[at])
    } else if is_timed[at] {
      words.push("{planned.step.kind} {times[at]}")
    }

    session = complete(shorthand, words.join(" "), Options {})
    efforts = session.splits.filter(split => split.step.is_effort())
    expect efforts[..run.size].map(split => split.outcome.time()?.to_int(:down)) == run
    expect session.leftovers.is_empty()
  }
}

type SlowTime = Int where 169 <= it <= 300

test "no effort of a slow runner's is filed as a recovery without a question" (
  times: [SlowTime; 6],
) {
  shorthand = "6x(800 @2:15, {each("jog 400", "rest 3:00", "jog 400, rest 3:00")})"
  words = times[..each(1..=6)].map(time => units.clock_text(Seconds(time)))
  session = complete(shorthand, words.join(", "), Options {})
  for split in session.splits {
    if not split.step.is_effort() and split.report is some(report) {
      expect session.questions.any(
        asked => asked.contains("right step") and asked.contains(report.text)
      )
    }
  }
}

table Effort | meters: Int | target: Int {
  sprint     | 200         | 32
  lap        | 400         | 68
  two_laps   | 800         | 148
  kilometer  | 1000        | 180
  four_laps  | 1600        | 280
}

type Shortening = Style where it is :with_minutes | :seconds_only | :last_digit
type Share = Int where 0 <= it <= 100

// `slowness` says where the runner's time is, from their fastest to their slowest.
data Rung { effort: Effort, has_jog: Bool, slowness: Share, style: Shortening }

type Ladder = List<Rung> where 2 <= it.size <= 6

fn Rung.shorthand(self) -> Text {
  "{@effort.meters} @{@effort.target}{if @has_jog { ", jog 400" } else { "" }}"
}

// Writes a time that's at most `percent` from the target.
fn Rung.word(self, percent: Int) -> Text {
  leeway = @effort.target * percent / 100
  @style.write(@effort.target - leeway + 2 * leeway * @slowness / 100)
}

// Sends the words, and expects the first efforts to get one each, in order.
fn expect_filed_in_turn(ladder: [Rung], words: [Text]) -> Session {
  shorthand = ladder.map(rung => rung.shorthand()).join(", ")
  session = complete(shorthand, words.join(" "), Options {})
  efforts = session.splits.filter(split => split.step.is_effort())
  for at in 0..words.size { expect efforts[at].report?.position == at }
  session
}

test "a runner who stops within a quarter of their targets gets just what they ran" (
  ladder: Ladder,
) {
  run = ladder[..each(0..ladder.size)]
  session = expect_filed_in_turn(ladder, run.map(rung => rung.word(25)) + ["stop"])
  expect session.totals.effort_meters_run == Meters(run.sum(rung => rung.effort.meters))
}

test "a runner who's on pace has each time on its own effort, however they shorten it" (
  ladder: Ladder,
) {
  run = ladder[..each(1..=ladder.size)]
  _ = expect_filed_in_turn(ladder, run.map(rung => rung.word(7)))
}
