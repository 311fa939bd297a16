// Exact times and distances, and how runners write them.

// Watches show hundredths at best.
pub type Seconds = Decimal(2)

// Three places hold a mile exactly.
pub type Meters = Decimal(3)

// These are far beyond any session, and keep the product of the two inside an Int.
pub const longest_time: Seconds = 1_000_000
const longest_distance: Meters = 1_000_000

// One time and one distance, as opposed to a total. Neither is ever zero.
pub type Time = Seconds where 0 < it <= longest_time
pub type Distance = Meters where 0 < it <= longest_distance

// A time at face value. It may be zero, as when "0" is written for 70.
pub type Face = Seconds where 0 <= it <= longest_time

pub const kilometer: Distance = 1000
pub const mile: Distance = 1609.344

// Nobody is faster than 1:20 per km, even in a sprint, so such a time can only be a slip.
pub fn is_runnable(time: Time, distance: Distance) -> Bool {
  time.units * kilometer.units >= Seconds(80).units * distance.units
}

const digits = ascii_set("0123456789")

spec fn is_numeral(text: [u8]) -> Bool {
  text.size > 0 and every byte in text { '0' <= byte <= '9' }
}

// Digits with an optional fraction. The rest is what it takes to pass them to Decimal's `read`.
spec fn is_number(text: [u8]) -> Bool {
  (whole, fraction) = text.cut('.')
  is_numeral(whole) and is_numeral(fraction else "0") and text.size <= 1 << 48 and is_utf8(text)
}

// What a number is worth is left to the standard library, which never rounds.
spec fn hundredths(text: [u8]) -> Int? {
  if is_number(text) and Seconds.read(text) is some(value) and value >= 0 {
    value.units
  } else {
    none
  }
}

// No exact distance needs more places than the seven of 0.0078125 miles.
type UnitCount = Decimal(7)

spec fn ten_millionths(text: [u8]) -> Int? {
  if is_number(text) { UnitCount.read(text)?.units } else { none }
}

// A number of minutes or seconds that follows a colon, in hundredths.
spec fn sixtieths(field: [u8]) -> Int? {
  value = try hundredths(field)
  if field.size == 2 and value < 60_00 { value } else { none }
}

spec fn clock_hundredths(fields: [List<u8>]) -> Int? {
  match fields {
    [seconds] => hundredths(seconds)
    [minutes, seconds] => (try hundredths(minutes)) * 60 + (try sixtieths(seconds))
    [hours, minutes, seconds] =>
      (try hundredths(hours)) * 3600 + (try sixtieths(minutes)) * 60 + (try sixtieths(seconds))
    else => none
  }
}

// The hundredths of a second that a text stands for, if it's a time.
pub spec fn spelled_time(text: [u8]) -> Int? {
  (clock, fraction) = text.cut('.')
  part = if fraction is some(decimals) { try hundredths("0." + decimals) } else { 0 }
  time = (try clock_hundredths(clock.parts(':'))) + part
  if 0 <= time <= 1_000_000_00 { time } else { none }
}

// Whether a number of units comes to exactly that many millimeters.
pub spec fn spells_distance(text: [u8], unit_millimeters: Int, millimeters: Int) -> Bool {
  ten_millionths(text) is some(count) and count * unit_millimeters == millimeters * 10_000_000
}

// Reads "68", "68.5", "1:08.5" or "1:02:03".
pub fn read_time(text: Str) -> Face? {
  claim result?.units == spelled_time(text)

  (clock, fraction) = text.cut('.')
  var seconds = Seconds(0)
  for place, field in clock.split(':').list() {
    invariant if place == 0 {
      seconds == 0
    } else {
      clock_hundredths(clock.parts(':')[..place]) == seconds.units
    }

    if place > 2 { return none }
    number = try Face.of(try read_number<Seconds>(field))
    if place > 0 and (field.size != 2 or number >= 60) { return none }
    seconds = try Face.of(seconds * 60 + number)
  }

  decimals = fraction else return Face.of(seconds)
  Face.of(seconds + try read_number<Seconds>("0.{decimals}"))
}

// Reads a number of units, such as the "1.5" of "1.5 miles". It returns none rather than round.
pub fn read_distance(text: Str, unit: Distance) -> Distance? {
  claim if result is some(distance) { spells_distance(text, unit.units, distance.units) }
  claim every distance: Distance {
    if spells_distance(text, unit.units, distance.units) { result == distance }
  }

  count = try read_number<UnitCount>(text)
  product = try count.units.checked_mul(unit.units)
  if product % 10_000_000 != 0 { return none }
  Distance.of(Meters.units(product / 10_000_000))
}

// Reads digits with an optional fraction. Decimal's own `read` would also take a sign or an
// exponent.
pub fn read_number<D: Decimal>(text: Str) -> D? {
  (whole, fraction) = text.cut('.')
  if not is_digits(whole) or (fraction is some(decimals) and not is_digits(decimals)) {
    return none
  }

  D.read(text)
}

fn is_digits(text: Str) -> Bool {
  not text.is_empty() and text.bytes.all(byte => digits.has(byte))
}

// Writes a time as it's said at the track: "68.5" below 100 seconds, and "2:15" from there on.
pub fn time_text(time: Seconds) -> Text {
  if time < 100 { time.text().without_trailing_zeros() } else { clock_text(time) }
}

// Writes a time with its minutes, as in "1:08.5".
pub fn clock_text(time: Seconds) -> Text {
  minutes = time.to_int(:down) / 60
  rest = time % Seconds(60)
  seconds = "{if rest < 10 { "0" } else { "" }}{rest.text().without_trailing_zeros()}"
  if minutes < 60 { return "{minutes}:{seconds}" }
  "{minutes / 60}:{(minutes % 60).zero_pad(2)}:{seconds}"
}

pub fn meters_text(meters: Meters) -> Text { meters.text().without_trailing_zeros() }

// The times from `fastest` to `slowest`, including both.
pub data Range { fastest: Time, slowest: Time } where fastest <= slowest

pub fn Range.has(self, time: Seconds) -> Bool { @fastest <= time <= @slowest }

pub fn range_text(range: Range) -> Text {
  if range.fastest == range.slowest { return time_text(range.fastest) }
  "{time_text(range.fastest)}-{time_text(range.slowest)}"
}
