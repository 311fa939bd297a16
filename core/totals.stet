// Adds up a set or a whole session.

import ./plan
import ./splits { Split }
import ./units { Distance, Meters, Seconds, Time }

pub data Totals {
  // The distances of the plan, whether or not they were run or timed.
  effort_meters: Meters,
  recovery_meters: Meters,

  // The distances of just the steps that were run.
  effort_meters_run: Meters,
  recovery_meters_run: Meters,

  // Recoveries such as "jog 2min", which cover a distance that nobody knows. Rests aren't counted.
  unmeasured: Size,
  efforts: Size,

  // This is none if no effort has a time.
  timed: Timed?,
}

// Figures for just the efforts that have a time. The mean and the pace are to the nearest
// hundredth.
pub data Timed {
  efforts: Size,
  meters: Meters,
  time: Seconds,

  // This is none if the efforts are of different distances.
  mean: Seconds?,
  per_kilometer: Seconds,
}

// An effort that has a time.
pub data Run { distance: Distance, time: Time }

pub spec fn counts_as_timed(split: Split) -> Bool {
  split.step.kind == :effort and split.outcome is :written(_) | :restored(_)
}

// What a split adds to the time of the efforts, and to the distance that they're judged over.
pub spec fn timed_hundredths(split: Split) -> Int {
  if split.step.kind == :effort and split.outcome is :written(time) | :restored(time) {
    time.units
  } else {
    0
  }
}

pub spec fn timed_millimeters(split: Split) -> Int {
  if counts_as_timed(split) { plan.millimeters(split.step, true) } else { 0 }
}

// What a split adds to the meters run in efforts, or to those run in recoveries.
pub spec fn millimeters_run(split: Split, of_efforts: Bool) -> Int {
  if split.was_run { plan.millimeters(split.step, of_efforts) } else { 0 }
}

// Whether `quotient` is `dividend / divisor`, to the nearest whole number. A half rounds up.
pub spec fn is_nearest(quotient: Int, dividend: Int, divisor: Int) -> Bool {
  -divisor < 2 * (quotient * divisor - dividend) <= divisor
}

// A split with no time is left out of every figure, including those that are divided by.
pub spec fn is_from_known_times(timed: Timed?, splits: [Split]) -> Bool {
  figures = timed else return splits.count(counts_as_timed) == 0
  figures.efforts > 0
    and figures.efforts == splits.count(counts_as_timed)
    and figures.time.units == splits.sum(timed_hundredths)
    and figures.meters.units == splits.sum(timed_millimeters)
    and is_nearest(
      figures.per_kilometer.units,
      figures.time.units * 1_000_000,
      figures.meters.units,
    )
    and if figures.mean is some(mean) {
      is_nearest(mean.units, figures.time.units, figures.efforts)
    }
}

// Whether the efforts that have a time are all of one distance.
pub spec fn are_alike(splits: [Split]) -> Bool {
  every one in splits {
    every other in splits {
      if counts_as_timed(one) and counts_as_timed(other) {
        one.step.distance == other.step.distance
      }
    }
  }
}

pub spec fn is_right(totals: Totals, splits: [Split]) -> Bool {
  totals.effort_meters.units == splits.sum(split => plan.millimeters(split.step, true))
    and totals.recovery_meters.units == splits.sum(split => plan.millimeters(split.step, false))
    and totals.effort_meters_run.units == splits.sum(split => millimeters_run(split, true))
    and totals.recovery_meters_run.units == splits.sum(split => millimeters_run(split, false))
    and totals.efforts == splits.count(split => split.step.kind == :effort)
    and totals.unmeasured
      == splits.count(split => split.step.distance is none and split.step.kind != :rest)
    and is_from_known_times(totals.timed, splits)
    and if totals.timed is some(figures) { (figures.mean is not none) == are_alike(splits) }
}

pub spec fn is_within_plan(totals: Totals) -> Bool {
  0 <= totals.effort_meters_run <= totals.effort_meters
    and 0 <= totals.recovery_meters_run <= totals.recovery_meters
}

spec fn run_of(split: Split) -> Run? {
  if not counts_as_timed(split) { return none }
  Run { distance: try split.step.distance, time: try split.outcome.time() }
}

pub fn add_up(splits: [Split]) -> Totals {
  claim is_right(result, splits)
  claim is_within_plan(result)

  // No average is faster than all the times that the runner has.
  claim if result.timed?.mean is some(mean) {
    any split in splits {
      counts_as_timed(split) and timed_hundredths(split) <= mean.units
    }
  }

  var effort_meters = Meters(0), recovery_meters = Meters(0), runs = List<Run>()
  var effort_meters_run = Meters(0), recovery_meters_run = Meters(0)
  for at, split in splits {
    invariant effort_meters.units == splits[..at].sum(done => plan.millimeters(done.step, true))
    invariant recovery_meters.units == splits[..at].sum(done => plan.millimeters(done.step, false))
    invariant effort_meters_run.units == splits[..at].sum(done => millimeters_run(done, true))
    invariant recovery_meters_run.units == splits[..at].sum(done => millimeters_run(done, false))
    invariant runs.size == splits[..at].count(counts_as_timed)
    invariant runs.sum(run => run.time.units) == splits[..at].sum(timed_hundredths)
    invariant runs.sum(run => run.distance.units) == splits[..at].sum(timed_millimeters)
    invariant runs == splits[..at].filter_map(run_of)

    distance = split.step.distance else continue
    if split.step.is_effort() {
      effort_meters += distance
      if split.was_run { effort_meters_run += distance }
      if split.outcome.time() is some(time) { runs.push(Run { distance, time }) }
    } else {
      recovery_meters += distance
      if split.was_run { recovery_meters_run += distance }
    }
  }

  Totals {
    effort_meters,
    recovery_meters,
    effort_meters_run,
    recovery_meters_run,
    unmeasured: splits.count(split => split.step.distance is none and split.step.kind != :rest),
    efforts: splits.count(split => split.step.is_effort()),
    timed: if runs.is_empty() { none } else { time_runs(runs) },
  }
}

pub proof fn follow_from_times(one: [Split], other: [Split]) {
  require splits.have_same_times(one, other)
  claim add_up(one) == add_up(other) by {
    only_one_is_right(add_up(one), add_up(other), one, other)
  }
}

proof fn only_one_is_right(a: Totals, b: Totals, one: [Split], other: [Split]) {
  require splits.have_same_times(one, other), is_right(a, one), is_right(b, other)
  claim a == b

  prove one.sum(timed_hundredths) == other.sum(timed_hundredths)
  prove one.sum(timed_millimeters) == other.sum(timed_millimeters)
  prove one.count(counts_as_timed) == other.count(counts_as_timed)
  prove are_alike(one) == are_alike(other)
  prove a.effort_meters == b.effort_meters and a.recovery_meters == b.recovery_meters
  prove a.effort_meters_run == b.effort_meters_run
    and a.recovery_meters_run == b.recovery_meters_run
  prove a.efforts == b.efforts and a.unmeasured == b.unmeasured

  if a.timed is some(x) and b.timed is some(y) {
    one_is_nearest(
      x.per_kilometer.units,
      y.per_kilometer.units,
      x.time.units * 1_000_000,
      x.meters.units,
    )
    if x.mean is some(m) and y.mean is some(n) {
      one_is_nearest(m.units, n.units, x.time.units, x.efforts)
    }
  }
}

proof fn one_is_nearest(one: Int, other: Int, dividend: Int, divisor: Int) {
  require is_nearest(one, dividend, divisor), is_nearest(other, dividend, divisor)
  claim one == other
}

fn time_runs(runs: [Run]) -> Timed {
  require not runs.is_empty()
  claim if result.mean is some(mean) { runs.any(run => run.time <= mean) }
  claim if result.mean is some(mean) { is_nearest(mean.units, result.time.units, runs.size) }
  claim is_nearest(result.per_kilometer.units, result.time.units * 1_000_000, result.meters.units)

  time = Seconds.units(runs.sum(run => run.time.units))
  meters = Meters.units(runs.sum(run => run.distance.units))
  have_one_distance = runs.all(run => run.distance == runs[0].distance)
  Timed {
    efforts: runs.size,
    meters,
    time,
    mean: if have_one_distance { time.div(runs.size, :half_up) } else { none },
    per_kilometer: (time * units.kilometer.units).div(meters.units, :half_up),
  }
}
