import ./notation
import ../shorthand { Options, complete }

fn totals(shorthand: Str, answer: Str) -> Totals {
  add_up(complete(shorthand, answer, Options {}).splits)
}

test "the spec's session" {
  expect totals("3x(4x400 @68, jog 200)", "67, 8, 9, missed, 1:10") == Totals {
    effort_meters: 4800,
    recovery_meters: 600,
    effort_meters_run: 4800,
    recovery_meters_run: 600,
    unmeasured: 0,
    efforts: 12,
    timed: Timed { efforts: 4, meters: 1600, time: 274, mean: 68.5, per_kilometer: 171.25 },
  }
}

expect totals("3x1mi", "").effort_meters == 4828.032
expect totals("wu 15min, 2x(400, rest 60, jog 1:00)", "").unmeasured == 3
expect totals("3x400 @68", "67, 68, 68").timed?.mean == 67.67

test "different distances have a pace, but no mean" {
  expect totals("400, 600", "70, 1:50").timed
    == Timed { efforts: 2, meters: 1000, time: 180, mean: none, per_kilometer: 180 }
}

test "a recovery's time isn't an effort's" {
  expect totals("400, jog 200", "70, 1:50").timed?.time == 70
}

test "a lap with no usable time changes no figure" {
  lap = each("", "missed", "0:00", "5", "20")
  expect totals("2x400 @68", "74, {lap}").timed == totals("400 @68", "74").timed
  expect totals("400", "missed").timed is none
}

test "a coach's slip that makes a valid plan is added up as it's written" {
  expect plan.expand(notation.parse("12,500"), 2) == plan.expand(notation.parse("12m, 500m"), 2)
  expect totals("12,500", "").effort_meters == 512

  jogged = totals("400, jog 10m", "")
  expect jogged.effort_meters + jogged.recovery_meters == 410
}
