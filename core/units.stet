// Exact times and distances, and how runners write them.

// Watches show hundredths at best.
pub type Seconds = Decimal(2)

// Three places hold a mile exactly.
pub type Meters = Decimal(3)

// These are far beyond any session, and keep the product of the two inside an Int.
pub const longest_time: Seconds = 1_000_000
const longest_distance: Meters = 1_000_000

// One time and one distance, as opposed to a total. Neither is ever zero.
pub type Time = Seconds where 0 < it <= longest_time
pub type Distance = Meters where 0 < it <= longest_distance

// A time at face value. It may be zero, as when "0" is written for 70.
pub type Face = Seconds where 0 <= it <= longest_time

pub const kilometer: Distance = 1000
pub const mile: Distance = 1609.344

const digits = ascii_set("0123456789")

// Reads "68", "68.5", "1:08.5" or "1:02:03".
pub fn read_time(text: Str) -> Face? {
  (clock, fraction) = text.cut('.')
  var seconds = Seconds(0)
  for place, field in clock.split(':').list() {
    if place > 2 { return none }
    number = try Face.of(try read_number<Seconds>(field))
    if place > 0 and (field.size != 2 or number >= 60) { return none }
    seconds = try Face.of(seconds * 60 + number)
  }

  decimals = fraction else return Face.of(seconds)
  Face.of(seconds + try read_number<Seconds>("0.{decimals}"))
}

// Reads a number of units, such as the "1.5" of "1.5 miles". It returns none rather than round.
pub fn read_distance(text: Str, unit: Distance) -> Distance? {
  count = try Distance.of(try read_number<Meters>(text))
  micrometers = count.units * unit.units
  if micrometers % 1000 != 0 { return none }
  Distance.of(Meters.units(micrometers / 1000))
}

// Reads digits with an optional fraction. Decimal's own `read` would also take a sign or an
// exponent.
pub fn read_number<D: Decimal>(text: Str) -> D? {
  (whole, fraction) = text.cut('.')
  if not is_digits(whole) or (fraction is some(decimals) and not is_digits(decimals)) {
    return none
  }

  D.read(text)
}

fn is_digits(text: Str) -> Bool {
  not text.is_empty() and text.bytes.all(byte => digits.has(byte))
}

// Writes a time as it's said at the track: "68.5" below 100 seconds, and "2:15" from there on.
pub fn time_text(time: Seconds) -> Text {
  if time < 100 { time.text().without_trailing_zeros() } else { clock_text(time) }
}

// Writes a time with its minutes, as in "1:08.5".
pub fn clock_text(time: Seconds) -> Text {
  minutes = time.to_int(:down) / 60
  rest = time % Seconds(60)
  seconds = "{if rest < 10 { "0" } else { "" }}{rest.text().without_trailing_zeros()}"
  if minutes < 60 { return "{minutes}:{seconds}" }
  "{minutes / 60}:{(minutes % 60).zero_pad(2)}:{seconds}"
}

pub fn meters_text(meters: Meters) -> Text { meters.text().without_trailing_zeros() }

// The times from `fastest` to `slowest`, including both.
pub data Range { fastest: Time, slowest: Time } where fastest <= slowest

pub fn Range.has(self, time: Seconds) -> Bool { @fastest <= time <= @slowest }
