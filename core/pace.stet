// The ranges of times that a step is judged by.

import ./plan { Step }
import ./units { Distance, Range, Seconds, Time }

pub type Percent = Int where 0 <= it <= 100

pub data Paces {
  // How far a time may be from the coach's target, or from the runner's last time.
  tolerance: Percent = 7,

  // Times for a kilometer, which apply to steps that have no target.
  efforts: Range = Range { fastest: 100, slowest: 360 },
  recoveries: Range = Range { fastest: 210, slowest: 1200 },
}

// A runner who's further than this from a target was probably running some other step.
const bad_day: Percent = 25

// The times between two numbers of hundredths, as far as they're times that a runner can report.
spec fn between(one: Int, other: Int) -> Range {
  Range { fastest: reportable(min(one, other)), slowest: reportable(max(one, other)) }
}

spec fn reportable(hundredths: Int) -> Time { Seconds.units(min(max(hundredths, 1), 1_000_000_00)) }

// Both ends are rounded inward, so the range is never wider than the percentage.
spec fn either_side(fastest: Time, slowest: Time, percent: Int) -> Range {
  between((fastest.units * (100 - percent)).ceil_div(100), slowest.units * (100 + percent) / 100)
}

// The tolerance either side of the target, or with no target, the usual paces over the distance.
pub spec fn on_pace_range(paces: Paces, step: Step) -> Range {
  if step.target is some(target) {
    return either_side(target.fastest, target.slowest, paces.tolerance)
  }

  usual = if step.kind == :effort { paces.efforts } else { paces.recoveries }
  millimeters = step.distance?.units else 0
  between(
    (usual.fastest.units * millimeters + 500_000) / 1_000_000,
    (usual.slowest.units * millimeters + 500_000) / 1_000_000,
  )
}

// A quarter either side of the target, or the tolerance if that's more.
pub spec fn suited_range(paces: Paces, step: Step) -> Range {
  target = step.target else return on_pace_range(paces, step)
  either_side(target.fastest, target.slowest, max(paces.tolerance, 25))
}

// The tolerance either side of the runner's last time, and of the target if there is one.
pub spec fn allowed_range(paces: Paces, step: Step, last: Time?) -> Range {
  latest = last else return on_pace_range(paces, step)
  target = step.target else return either_side(latest, latest, paces.tolerance)
  either_side(min(target.fastest, latest), max(target.slowest, latest), paces.tolerance)
}

// The times that are on pace.
pub fn Paces.on_pace(self, step: Step) -> Range {
  claim result == on_pace_range(self, step)

  if step.target is some(target) { return widened(target, @tolerance) }

  distance = step.distance else panic("a step without a target has a distance")
  per_kilometer = if step.is_effort() { @efforts } else { @recoveries }
  Range {
    fastest: time_for(distance, per_kilometer.fastest),
    slowest: time_for(distance, per_kilometer.slowest),
  }
}

// The times that suit a step well enough to be placed on it.
pub fn Paces.suited(self, step: Step) -> Range {
  claim result == suited_range(self, step)

  target = step.target else return @on_pace(step)
  widened(target, max(bad_day, @tolerance))
}

// The allowed pace range, in which omitted digits are restored. `last` is the runner's latest time
// for a step like this one. With a target, the range spans both, so that the "5" of "74, 5" isn't
// taken for 65 just because the coach asked for 68.
pub fn Paces.allowed(self, step: Step, last: Time?) -> Range {
  claim result == allowed_range(self, step, last)

  // Running to the coach's target, or as fast as last time, never puts a runner outside the range.
  claim if step.target is some(target) { result.has(target.fastest) and result.has(target.slowest) }
  claim if last is some(time) { result.has(time) }

  latest = last else return @on_pace(step)
  recent = widened(Range { fastest: latest, slowest: latest }, @tolerance)
  if step.target is none { return recent }

  on_pace = @on_pace(step)
  Range {
    fastest: min(on_pace.fastest, recent.fastest),
    slowest: max(on_pace.slowest, recent.slowest),
  }
}

fn widened(range: Range, percent: Percent) -> Range {
  claim result == either_side(range.fastest, range.slowest, percent)

  Range {
    fastest: nearest_time(range.fastest - (range.fastest * percent).div(100, :down)),
    slowest: nearest_time(range.slowest + (range.slowest * percent).div(100, :down)),
  }
}

fn time_for(distance: Distance, per_kilometer: Time) -> Time {
  nearest_time((per_kilometer * distance.units).div(units.kilometer.units, :half_up))
}

// A range needn't reach beyond the times that a runner can report.
fn nearest_time(seconds: Seconds) -> Time { seconds.clamp(0.01, units.longest_time) }
