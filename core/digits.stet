// Works out which time a runner meant, when they may have left out its leading digits or its colon.

import ./reply { Written }
import ./units { Face, Range, Seconds, Time }

// What's known of a step's time. A step has a time only if it's `written` or `restored`.
pub type Outcome =
  | unreported      // The runner has no entry on this step.
  | missed          // The runner said that they have no time.
  | stopped         // The runner said that they stopped before it.
  | written(Time)   // It's taken just as the runner wrote it.
  | restored(Time)  // Its leading digits or its colon were filled in.
  | ambiguous       // More than one reading fits the allowed range.
  | unfit           // No reading does, or it's a time that nobody could run.

pub fn Outcome.time(self) -> Time? {
  match self {
    :written(time) | :restored(time) => time
    :unreported | :missed | :stopped | :ambiguous | :unfit => none
  }
}

// Whether a runner whose watch showed `time` might have written it this way.
pub spec fn is_reading(written: Written, time: Time) -> Bool {
  match written.form {
    :whole => time == written.face
    :seconds => time.units % 60_00 == written.face.units
    :last_digit => time.units % 10_00 == written.face.units
    :dotted => time == written.face
      or time.units == written.face.units / 100 * 60_00 + written.face.units % 100 * 1_00
    :no_colon => time == written.face
      or time.units == written.face.units / 100_00 * 60_00 + written.face.units % 100_00
  }
}

pub spec fn fits(written: Written, time: Time, allowed: Range) -> Bool {
  is_reading(written, time) and allowed.fastest <= time <= allowed.slowest
}

pub spec fn is_only_fit(written: Written, time: Time, allowed: Range) -> Bool {
  fits(written, time, allowed)
    and every other: Time { other == time or not fits(written, other, allowed) }
}

pub spec fn has_no_fit(written: Written, allowed: Range) -> Bool {
  every time: Time { not fits(written, time, allowed) }
}

pub spec fn is_short(written: Written) -> Bool { written.form is :seconds | :last_digit | :dotted }

// A short time is left alone if it's in the range as it stands. It also is if no reading fits and
// it's at most a quarter faster than the range.
pub spec fn makes_sense_as_it_stands(written: Written, allowed: Range) -> Bool {
  allowed.fastest <= written.face <= allowed.slowest
    or (has_no_fit(written, allowed) and written.face.units * 100 >= allowed.fastest.units * 75)
}

pub spec fn is_fair(outcome: Outcome, written: Written, allowed: Range) -> Bool {
  // Digits are restored only when one reading fits, and always when one does.
  (if outcome is :restored(time) { is_only_fit(written, time, allowed) })
    and (every time: Time {
      if is_only_fit(written, time, allowed) { outcome.time() == time }
    })
    // What the runner wrote is never contradicted.
    and (if outcome is :written(time) { time == written.face })
    and (if written.form == :whole and written.face > 0 { outcome is :written(_) })
    // A number that may lack its colon is only counted when one reading fits, even at face value.
    and (if written.form == :no_colon and outcome.time() is some(time) {
      is_only_fit(written, time, allowed) and (outcome is :written(_)) == (time == written.face)
    })
    // A short time is counted at face value just when it makes sense that way.
    and (if is_short(written) {
      (outcome is :written(_)) == makes_sense_as_it_stands(written, allowed)
    })
    // A time that the runner gave is only dropped for the reason that they're told.
    and match outcome {
      :unreported | :missed | :stopped => false
      :ambiguous => not has_no_fit(written, allowed)
      :unfit => has_no_fit(written, allowed)
      :restored(time) => time != written.face
      :written(_) => true
    }
}

pub fn read(written: Written, allowed: Range) -> Outcome {
  claim is_fair(result, written, allowed)

  // Only a time in full is believed if it's over a quarter faster than the range.
  claim if written.form != :whole and result.time() is some(time) {
    time.units * 100 >= allowed.fastest.units * 75
  }

  if written.form != :no_colon and allowed.has(written.face) { return :written(written.face) }

  match fitting(written, allowed) {
    :one(time) => if time == written.face { :written(time) } else { :restored(time) }
    :several(_, _) => :ambiguous
    :nothing => if stands_alone(written, allowed) { :written(written.face) } else { :unfit }
  }
}

// Whether a time that's outside the range can still be taken as it is. A runner may be as slow as
// they like, but a short time that's over a quarter too fast has probably lost some digits.
fn stands_alone(written: Written, allowed: Range) -> Bool {
  match written.form {
    :whole => written.face > 0
    :seconds | :last_digit | :dotted => written.face * 4 >= allowed.fastest * 3
    :no_colon => false
  }
}

// `several` holds two of them.
pub type Fitting = nothing | one(Time) | several(Time, Time)

// Finds the readings that lie in a range.
pub fn fitting(written: Written, range: Range) -> Fitting {
  claim match result {
    :nothing => has_no_fit(written, range)
    :one(time) => is_only_fit(written, time, range)
    :several(a, b) => a != b and fits(written, a, range) and fits(written, b, range)
  }

  match written.form {
    :whole => if range.has(written.face) { :one(written.face) } else { :nothing }
    :seconds => fitting_every(60, written.face, range)
    :last_digit => fitting_every(10, written.face, range)
    :dotted => fitting_either(written.face, dot_as_colon(written.face), range)
    :no_colon => fitting_either(written.face, with_colon(written.face), range)
  }
}

fn dot_as_colon(face: Face) -> Seconds {
  fraction = face % Seconds(1)
  (face - fraction) * 60 + fraction * 100
}

fn with_colon(face: Face) -> Seconds {
  Seconds(face.to_int(:down) / 100 * 60) + face % Seconds(100)
}

fn fitting_either(first: Seconds, second: Seconds, range: Range) -> Fitting {
  match (range.has(first), range.has(second)) {
    (true, true) => :several(first, second)
    (true, false) => :one(first)
    (false, true) => :one(second)
    (false, false) => :nothing
  }
}

// The readings are `face`, `face + period`, `face + period * 2` and so on.
fn fitting_every(period: Time, face: Face, range: Range) -> Fitting {
  require face < period

  var first: Seconds = range.fastest - range.fastest % period + face
  if first < range.fastest { first += period }

  if first > range.slowest { return :nothing }
  if first + period > range.slowest { :one(first) } else { :several(first, first + period) }
}
