// Starts from what a runner really did, and checks that the session says just that.

import ../core/session { Session }
import ../core/units { Meters, Seconds }
import ../shorthand { Options, complete }

table Effort | meters: Int | target: Int {
  sprint     | 200         | 32
  lap        | 400         | 68
  two_laps   | 800         | 148
  kilometer  | 1000        | 180
  four_laps  | 1600        | 280
}

type Style = in_full | seconds_only | last_digit
type Share = Int where 0 <= it <= 100

// `slowness` says where the runner's time is, from their fastest to their slowest.
data Rung { effort: Effort, has_jog: Bool, slowness: Share, style: Style }

type Ladder = List<Rung> where 2 <= it.size <= 6

fn Rung.shorthand(self) -> Text {
  "{@effort.meters} @{@effort.target}{if @has_jog { ", jog 400" } else { "" }}"
}

// Writes a time that's at most `percent` from the target.
fn Rung.word(self, percent: Int) -> Text {
  leeway = @effort.target * percent / 100
  clock = units.clock_text(Seconds(@effort.target - leeway + 2 * leeway * @slowness / 100))
  match @style {
    :in_full => clock
    :seconds_only => clock.last_bytes(2)
    :last_digit => clock.last_bytes(1)
  }
}

// Sends the words, and expects the first efforts to get one each, in order.
fn expect_filed_in_turn(ladder: [Rung], words: [Text]) -> Session {
  shorthand = ladder.map(rung => rung.shorthand()).join(", ")
  session = complete(shorthand, words.join(" "), Options {})
  efforts = session.splits.filter(split => split.step.is_effort())
  for at in 0..words.size { expect efforts[at].report?.position == at }
  session
}

test "a runner who stops within a quarter of their targets gets just what they ran" (
  ladder: Ladder,
) {
  run = ladder[..each(0..ladder.size)]
  session = expect_filed_in_turn(ladder, run.map(rung => rung.word(25)) + ["stop"])
  expect session.totals.effort_meters_run == Meters(run.sum(rung => rung.effort.meters))
}

test "a runner who's on pace has each time on its own effort, however they shorten it" (
  ladder: Ladder,
) {
  run = ladder[..each(1..=ladder.size)]
  _ = expect_filed_in_turn(ladder, run.map(rung => rung.word(7)))
}
