// Says what the right totals are. Only claims use these terms, so they can be slow and plain.

part of totals

pub spec fn counts_as_timed(split: Split) -> Bool {
  split.step.kind == :effort and split.outcome is :written(_) | :restored(_)
}

// What a split adds to the time of the efforts, and to the distance that they're judged over.
pub spec fn timed_hundredths(split: Split) -> Int {
  if split.step.kind == :effort and split.outcome is :written(time) | :restored(time) {
    time.units
  } else {
    0
  }
}

pub spec fn timed_millimeters(split: Split) -> Int {
  if counts_as_timed(split) { plan.millimeters(split.step, true) } else { 0 }
}

// What a split adds to the meters run in efforts, or to those run in recoveries.
pub spec fn millimeters_run(split: Split, of_efforts: Bool) -> Int {
  if split.was_run { plan.millimeters(split.step, of_efforts) } else { 0 }
}

// Whether `quotient` is `dividend / divisor`, to the nearest whole number. A half rounds up.
pub spec fn is_nearest(quotient: Int, dividend: Int, divisor: Int) -> Bool {
  -divisor < 2 * (quotient * divisor - dividend) <= divisor
}

// A split with no time is left out of every figure, including those that are divided by.
pub spec fn is_from_known_times(timed: Timed?, splits: [Split]) -> Bool {
  figures = timed else return splits.count(counts_as_timed) == 0
  figures.efforts > 0
    and figures.efforts == splits.count(counts_as_timed)
    and figures.time.units == splits.sum(timed_hundredths)
    and figures.meters.units == splits.sum(timed_millimeters)
    and is_nearest(
      figures.per_kilometer.units,
      figures.time.units * 1_000_000,
      figures.meters.units,
    )
    and if figures.mean is some(mean) {
      is_nearest(mean.units, figures.time.units, figures.efforts)
    }
}

// Whether the efforts that have a time are all of one distance.
pub spec fn are_alike(splits: [Split]) -> Bool {
  every one in splits {
    every other in splits {
      if counts_as_timed(one) and counts_as_timed(other) {
        one.step.distance == other.step.distance
      }
    }
  }
}

pub spec fn is_right(totals: Totals, splits: [Split]) -> Bool {
  totals.effort_meters.units == splits.sum(split => plan.millimeters(split.step, true))
    and totals.recovery_meters.units == splits.sum(split => plan.millimeters(split.step, false))
    and totals.effort_meters_run.units == splits.sum(split => millimeters_run(split, true))
    and totals.recovery_meters_run.units == splits.sum(split => millimeters_run(split, false))
    and totals.efforts == splits.count(split => split.step.kind == :effort)
    and totals.unmeasured
      == splits.count(split => split.step.distance is none and split.step.kind != :rest)
    and is_from_known_times(totals.timed, splits)
    and if totals.timed is some(figures) { (figures.mean is not none) == are_alike(splits) }
}

pub spec fn is_within_plan(totals: Totals) -> Bool {
  0 <= totals.effort_meters_run <= totals.effort_meters
    and 0 <= totals.recovery_meters_run <= totals.recovery_meters
}
