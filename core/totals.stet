// Adds up a set or a whole session.

part totals_rules, totals_proofs

import ./plan
import ./splits { Split }
import ./units { Distance, Meters, Seconds, Time }

pub data Totals {
  // The distances of the plan, whether or not they were run or timed.
  effort_meters: Meters,
  recovery_meters: Meters,

  // The distances of just the steps that were run.
  effort_meters_run: Meters,
  recovery_meters_run: Meters,

  // Recoveries such as "jog 2min", which cover a distance that nobody knows. Rests aren't counted.
  unmeasured: Size,
  efforts: Size,

  // This is none if no effort has a time.
  timed: Timed?,
}

// Figures for just the efforts that have a time. The mean and the pace are to the nearest
// hundredth.
pub data Timed {
  efforts: Size,
  meters: Meters,
  time: Seconds,

  // This is none if the efforts are of different distances.
  mean: Seconds?,
  per_kilometer: Seconds,
}

// An effort that has a time.
pub data Run { distance: Distance, time: Time }

pub fn add_up(splits: [Split]) -> Totals {
  claim is_right(result, splits)
  claim is_within_plan(result)

  // No average is faster than all the times that the runner has.
  claim if result.timed?.mean is some(mean) {
    any split in splits {
      counts_as_timed(split) and timed_hundredths(split) <= mean.units
    }
  }

  var effort_meters = Meters(0), recovery_meters = Meters(0), runs = List<Run>()
  var effort_meters_run = Meters(0), recovery_meters_run = Meters(0)
  for at, split in splits {
    invariant effort_meters.units == splits[..at].sum(done => plan.millimeters(done.step, true))
    invariant recovery_meters.units == splits[..at].sum(done => plan.millimeters(done.step, false))
    invariant effort_meters_run.units == splits[..at].sum(done => millimeters_run(done, true))
    invariant recovery_meters_run.units == splits[..at].sum(done => millimeters_run(done, false))
    invariant runs.size == splits[..at].count(counts_as_timed)
    invariant runs.sum(run => run.time.units) == splits[..at].sum(timed_hundredths)
    invariant runs.sum(run => run.distance.units) == splits[..at].sum(timed_millimeters)
    invariant runs == splits[..at].filter_map(run_of)

    distance = split.step.distance else continue
    if split.step.is_effort() {
      effort_meters += distance
      if split.was_run { effort_meters_run += distance }
      if split.outcome.time() is some(time) { runs.push(Run { distance, time }) }
    } else {
      recovery_meters += distance
      if split.was_run { recovery_meters_run += distance }
    }
  }

  Totals {
    effort_meters,
    recovery_meters,
    effort_meters_run,
    recovery_meters_run,
    unmeasured: splits.count(split => split.step.distance is none and split.step.kind != :rest),
    efforts: splits.count(split => split.step.is_effort()),
    timed: if runs.is_empty() { none } else { time_runs(runs) },
  }
}

fn time_runs(runs: [Run]) -> Timed {
  require not runs.is_empty()
  claim if result.mean is some(mean) { runs.any(run => run.time <= mean) }
  claim if result.mean is some(mean) { is_nearest(mean.units, result.time.units, runs.size) }
  claim is_nearest(result.per_kilometer.units, result.time.units * 1_000_000, result.meters.units)

  time = Seconds.units(runs.sum(run => run.time.units))
  meters = Meters.units(runs.sum(run => run.distance.units))
  have_one_distance = runs.all(run => run.distance == runs[0].distance)
  Timed {
    efforts: runs.size,
    meters,
    time,
    mean: if have_one_distance { time.div(runs.size, :half_up) } else { none },
    per_kilometer: (time * units.kilometer.units).div(meters.units, :half_up),
  }
}
