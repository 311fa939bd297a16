// The terms and lemmas by which the claims about totals are proved.

part of totals

spec fn run_of(split: Split) -> Run? {
  if not counts_as_timed(split) { return none }
  Run { distance: try split.step.distance, time: try split.outcome.time() }
}

pub proof fn follow_from_times(one: [Split], other: [Split]) {
  require splits.have_same_times(one, other)
  claim add_up(one) == add_up(other) by {
    only_one_is_right(add_up(one), add_up(other), one, other)
  }
}

proof fn only_one_is_right(a: Totals, b: Totals, one: [Split], other: [Split]) {
  require splits.have_same_times(one, other), is_right(a, one), is_right(b, other)
  claim a == b

  prove one.sum(timed_hundredths) == other.sum(timed_hundredths)
  prove one.sum(timed_millimeters) == other.sum(timed_millimeters)
  prove one.count(counts_as_timed) == other.count(counts_as_timed)
  prove are_alike(one) == are_alike(other)
  prove a.effort_meters == b.effort_meters and a.recovery_meters == b.recovery_meters
  prove a.effort_meters_run == b.effort_meters_run
    and a.recovery_meters_run == b.recovery_meters_run
  prove a.efforts == b.efforts and a.unmeasured == b.unmeasured

  if a.timed is some(x) and b.timed is some(y) {
    one_is_nearest(
      x.per_kilometer.units,
      y.per_kilometer.units,
      x.time.units * 1_000_000,
      x.meters.units,
    )
    if x.mean is some(m) and y.mean is some(n) {
      one_is_nearest(m.units, n.units, x.time.units, x.efforts)
    }
  }
}

proof fn one_is_nearest(one: Int, other: Int, dividend: Int, divisor: Int) {
  require is_nearest(one, dividend, divisor), is_nearest(other, dividend, divisor)
  claim one == other
}
