// The ranges of times that a step is judged by.

import ./plan { Step }
import ./units { Distance, Range, Seconds, Time }

pub type Percent = Int where 0 <= it <= 100

pub data Paces {
  // How far a time may be from the coach's target, or from the runner's last time.
  tolerance: Percent = 7,

  // Times for a kilometer, which apply to steps that have no target.
  efforts: Range = Range { fastest: 100, slowest: 360 },
  recoveries: Range = Range { fastest: 210, slowest: 1200 },
}

// A runner who's further than this from a target was probably running some other step.
const bad_day: Percent = 25

// The times that are on pace.
pub fn Paces.expected(self, step: Step) -> Range {
  if step.target is some(target) { return widened(target, @tolerance) }

  distance = step.distance else panic("a step without a target has a distance")
  per_kilometer = if step.is_effort() { @efforts } else { @recoveries }
  Range {
    fastest: time_for(distance, per_kilometer.fastest),
    slowest: time_for(distance, per_kilometer.slowest),
  }
}

// The times that suit a step well enough to be placed on it.
pub fn Paces.plausible(self, step: Step) -> Range {
  target = step.target else return @expected(step)
  widened(target, max(bad_day, @tolerance))
}

// The allowed pace range, in which omitted digits are restored. `last` is the runner's latest time
// for a step like this one. With a target, the range spans both, so that the "5" of "74, 5" isn't
// taken for 65 just because the coach asked for 68.
pub fn Paces.allowed(self, step: Step, last: Time?) -> Range {
  latest = last else return @expected(step)
  recent = widened(Range { fastest: latest, slowest: latest }, @tolerance)
  if step.target is none { return recent }

  expected = @expected(step)
  Range {
    fastest: min(expected.fastest, recent.fastest),
    slowest: max(expected.slowest, recent.slowest),
  }
}

fn widened(range: Range, percent: Percent) -> Range {
  Range {
    fastest: nearest_time(range.fastest - (range.fastest * percent).div(100, :down)),
    slowest: nearest_time(range.slowest + (range.slowest * percent).div(100, :down)),
  }
}

fn time_for(distance: Distance, per_kilometer: Time) -> Time {
  nearest_time((per_kilometer * distance.units).div(units.kilometer.units, :half_up))
}

// A range needn't reach beyond the times that a runner can report.
fn nearest_time(seconds: Seconds) -> Time { seconds.clamp(0.01, units.longest_time) }
