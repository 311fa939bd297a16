// Reads a coach's shorthand, such as "3x(4x400 @68, jog 200)".

import scan { Scanner }
import ./plan { Count, Item, Kind, Step }
import ./units { Distance, Range, Seconds, Time }

const letters = ascii_set_where(byte => byte is 'a'..='z')
const numerals = ascii_set("0123456789:.")

// Anything shorter is a slip that would otherwise pass for meters, as in "3x1,200" or "jog 2m".
const shortest_distance: Distance = 10

// Anything shorter than this is a slip if it looks like something else, as "400x10" does.
const shortest_usual_distance: Distance = 100

const decimal_advice = "write a decimal as 21.1k, or two steps as 60, 1k"

type Amount = distance(Distance) | time(Time)

pub fn parse(shorthand: Str) -> List<Item> fails scan.ParseError {
  lowered = shorthand.lower_ascii()
  var input = scan.new(lowered)
  items = parse_items(edit input) catch TooDeep(_) {
    fail input.error("repeats are nested too deeply")
  }

  if input.skip_to_token() is not none { fail input.error("expected a comma") }
  items
}

fn parse_items(edit input: Scanner) -> List<Item> {
  var items = parse_item(edit input)
  while input.eat_token(",") or input.eat_token("+") { items.append(parse_item(edit input)) }
  items
}

// Returns a list, since brackets may hold several items. `count_before` is the count that stands
// directly before the item, if there is one.
fn parse_item(edit input: Scanner, count_before: Count? = none) -> List<Item> {
  max_depth 64  // This keeps a hostile message from overflowing the host's stack.

  if input.eat_token("(") {
    items = parse_items(edit input)
    if not input.eat_token(")") { fail input.error("expected a comma or )") }
    return items
  }

  if parse_count(edit input) is some(count) {
    return [:repeat(count, parse_item(edit input, count))]
  }

  [:step(parse_step(edit input, count_before))]
}

// Consumes the "4x" of "4x400", if that's what comes next.
fn parse_count(edit input: Scanner) -> Count? {
  var ahead = input
  start = token_start(edit ahead)
  number = ahead.eat_word(numerals)
  if not (ahead.eat_token("x") or ahead.eat_token("×") or ahead.eat_token("*")) { return none }

  count = read_count(number)
    else fail input.error_at(start, "expected a whole number of repeats, from 1 up")
  input = ahead
  count
}

fn read_count(number: Str) -> Count? {
  claim if result is some(count) { parsed_int(number) == count }
  claim if parsed_int(number) is some(count) and 1 <= count <= Int.max_value() { result == count }

  Count.of(try number.to_int())
}

fn parse_step(edit input: Scanner, count_before: Count?) -> Step {
  start = token_start(edit input)
  leading_kind = parse_recovery_word(edit input)
  amount_start = token_start(edit input)
  number = input.eat_word(numerals)
  if number.is_empty() {
    fail input.error("expected a distance, a repeat or a recovery")
  }

  may_have_decimals = could_be_decimal_comma(input)
  unit = parse_unit(edit input)
  kind = leading_kind else parse_recovery_word(edit input) else Kind.effort
  amount = read_amount(number, unit else usual_unit(kind, number))
    else fail input.error_at(amount_start, "{number} isn't an exact distance or time")

  match amount {
    :time(length) => {
      if kind == :effort { fail input.error_at(start, "an effort needs a distance") }
      if unit is none and not number.has(':') and looks_like_another_unit(length) {
        fail input.error_at(
          amount_start,
          "give the rest a unit or a colon, as in rest 2min, rest 1:30, rest 200s or 200m rec",
        )
      }

      Step { kind, distance: none, target: Range { fastest: length, slowest: length } }
    }
    :distance(distance) => {
      if distance < shortest_usual_distance
          and advice_on_short(kind, distance, count_before, may_have_decimals) is some(advice) {
        fail input.error_at(amount_start, "{too_short(distance)}; {advice}")
      }

      if distance < shortest_distance { fail input.error_at(amount_start, too_short(distance)) }
      Step { kind, distance, target: parse_target(edit input, distance) }
    }
  }
}

fn too_short(distance: Distance) -> Text {
  "{units.meters_text(distance)} m is too short to be meant"
}

// If a step with a short distance looks like something else, says how to write that.
fn advice_on_short(
  kind: Kind,
  distance: Distance,
  count_before: Count?,
  may_have_decimals: Bool,
) -> Str? {
  if may_have_decimals { return decimal_advice }
  if kind is :warmup | :cooldown { return "write it as in wu 15min or cd 2k" }

  // The 3 of "3x1,200" is too small to have been meant as a distance.
  count = try count_before
  is_swapped = count > distance.to_int(:down) and count >= shortest_distance.to_int(:down)
  if kind == :effort and is_swapped { "write the count first, as in 10x400" } else { none }
}

// Whether what comes next is like the ",1k" of "21,1k".
fn could_be_decimal_comma(input: Scanner) -> Bool {
  var ahead = input
  ahead.eat(",")
    and not ahead.eat_while(numerals).is_empty()
    and parse_unit(edit ahead) is some(:distance(one))
    and one >= units.kilometer
}

// A rest's bare number is seconds, but "rest 2" means minutes, and "200 rec" means meters.
fn looks_like_another_unit(length: Time) -> Bool { length < 10 or length % Seconds(100) == 0 }

fn parse_recovery_word(edit input: Scanner) -> Kind? {
  var ahead = input
  kind = try recovery_named(ahead.eat_word(letters))
  input = ahead
  kind
}

pub table recovery_named(word: Str) -> Kind? {
  "jog" or "easy"    => :jog
  "walk"             => :walk
  "rest" or "rec"    => :rest
  "warmup" or "wu"   => :warmup
  "cooldown" or "cd" => :cooldown
  else               => none
}

// Consumes a word such as "km" or "min", and returns one of that unit.
fn parse_unit(edit input: Scanner) -> Amount? {
  var ahead = input
  unit = try unit_named(ahead.eat_word(letters))
  input = ahead
  unit
}

table unit_named(word: Str) -> Amount? {
  "m"                       => :distance(1)
  "k" or "km"               => :distance(units.kilometer)
  "mi" or "mile" or "miles" => :distance(units.mile)
  "s" or "sec" or "secs"    => :time(1)
  "min" or "mins"           => :time(60)
  else                      => none
}

fn usual_unit(kind: Kind, number: Str) -> Amount {
  if kind == :rest or number.has(':') { :time(1) } else { :distance(1) }
}

// Whether that many of a unit come to exactly the amount. A time with a colon needs no unit.
spec fn spells_amount(number: [u8], unit: Amount, amount: Amount) -> Bool {
  match (unit, amount) {
    (:distance(one), :distance(distance)) =>
      units.spells_distance(number, one.units, distance.units)
    (:time(one), :time(time)) => units.spelled_time(number) is some(face)
      and time.units == if number.has(':') { face } else { face * (one.units / 100) }
    else => false
  }
}

fn read_amount(number: Str, unit: Amount) -> Amount? {
  claim if result is some(amount) { spells_amount(number, unit, amount) }

  match unit {
    :distance(one) => :distance(try units.read_distance(number, one))
    :time(one) => {
      // "1:30 min" is a minute and a half, and not ninety minutes.
      seconds_each = if number.has(':') { 1 } else { one.to_int(:down) }
      :time(try Time.of(try units.read_time(number) * seconds_each))
    }
  }
}

// Consumes "@68", "@66-70" or a pace such as "@3:00/km", and returns the times for `distance`.
fn parse_target(edit input: Scanner, distance: Distance) -> Range? {
  if not input.eat_token("@") { return none }

  start = token_start(edit input)
  first = parse_time(edit input)
  is_range = input.eat_token("-") or input.eat_token("–")
  last_start = token_start(edit input)
  last = if is_range { parse_time(edit input) } else { first }
  may_be_short = last < 100 and not input.text_since(last_start).has(':')
  per = if input.eat_token("/") { parse_pace_distance(edit input) } else { distance }

  (fastest, slowest) = (min(first, last), max(first, last))

  // This is most often a lap's time, as in "1000 @68".
  if not units.is_runnable(fastest, per) {
    fail input.error_at(
      start,
      "nobody runs that fast; write a target as @2:50, or a pace as @68/400",
    )
  }

  // A range may go from slow to fast, but "@1:45-50" doesn't end at 50 seconds.
  if may_be_short and last * 4 < first * 3 {
    fail input.error_at(last_start, "write both ends in full, the faster first, as in @1:45-1:50")
  }

  scale(Range { fastest, slowest }, per, distance)
    else fail input.error_at(start, "that target is too slow")
}

fn parse_time(edit input: Scanner) -> Time {
  start = token_start(edit input)
  time = read_target_time(input.eat_word(numerals))
    else fail input.error_at(start, "expected a time, such as 68 or 2:15")
  _ = input.eat_keyword("s", letters)
  time
}

fn read_target_time(number: Str) -> Time? {
  claim if result is some(time) { units.spelled_time(number) == time.units }

  Time.of(try units.read_time(number))
}

// Consumes the "km" of "@3:00/km", or the "400" of "@68/400".
fn parse_pace_distance(edit input: Scanner) -> Distance {
  start = token_start(edit input)
  number = input.eat_word(numerals)
  may_have_decimals = could_be_decimal_comma(input)
  unit = parse_unit(edit input)
  amount = if number.is_empty() { unit } else { read_amount(number, unit else :distance(1)) }
  some(:distance(distance)) =
    amount else fail input.error_at(start, "expected a distance, such as km or 400")
  if distance < shortest_usual_distance and may_have_decimals {
    fail input.error_at(start, "{too_short(distance)}; {decimal_advice}")
  }

  distance
}

// Returns the times for `distance` at a pace of `times` for each `per`.
fn scale(times: Range, per: Distance, distance: Distance) -> Range? {
  // Each end is rounded outward, by less than a hundredth.
  claim if result is some(scaled) {
    0 <= times.fastest.units * distance.units - scaled.fastest.units * per.units < per.units
      and 0 <= scaled.slowest.units * per.units - times.slowest.units * distance.units < per.units
  }

  fastest = try Time.of(try Seconds(times.fastest).mul_div(distance.units, per.units, :floor))
  slowest = try Time.of(try Seconds(times.slowest).mul_div(distance.units, per.units, :ceiling))
  Range { fastest, slowest }
}

fn token_start(edit input: Scanner) -> Size {
  _ = input.skip_to_token()
  input.offset()
}
