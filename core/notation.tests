import sim

fn only_step(shorthand: Str) -> Step {
  [:step(step)] = parse(shorthand) else panic("expected one step")
  step
}

fn between(fastest: Time, slowest: Time) -> Range { Range { fastest, slowest } }

fn refusal(shorthand: Str) -> Text {
  _ = parse(shorthand) catch e { return "{e.column}: {e.message}" }
  "accepted"
}

test "the spec's session is a repeat inside a repeat" {
  lap = Step { kind: :effort, distance: 400, target: between(68, 68) }
  jog = Step { kind: :jog, distance: 200, target: none }
  expect parse("3x(4x400 @68, jog 200)") == [:repeat(3, [:repeat(4, [:step(lap)]), :step(jog)])]
}

test "the same session may be spelled in several ways" {
  spelling = each(
    "3 X ( 4 × 400m @ 1:08 , JOG 200m )",
    "3*(4*0.4k@68s + 200 jog)",
    "3x((4x(400 @2:50/km)),\n easy 0.2 km)",
  )
  expect parse(spelling) == parse("3x(4x400 @68, jog 200)")
}

expect parse("3x4x400") == parse("3x(4x400)")
expect only_step("2 miles").distance == 3218.688
expect only_step("21.0975k").distance == 21_097.5
expect only_step("400 @66-70").target == between(66, 70)
expect only_step("400 @70–66").target == between(66, 70)
expect only_step("1000 @68-70/400").target == between(170, 175)
expect only_step("1mi @3:00/km").target == between(289.68, 289.69)
expect only_step("2k wu") == Step { kind: :warmup, distance: 2000, target: none }
expect only_step("rest 200m") == Step { kind: :rest, distance: 200, target: none }
expect only_step("jog 2:00") == Step { kind: :jog, distance: none, target: between(120, 120) }

test "a rest goes by the clock" {
  shorthand = each("rest 90", "rest 90s", "rest 1:30", "rest 1.5min", "1:30 min rest")
  expect only_step(shorthand) == Step { kind: :rest, distance: none, target: between(90, 90) }
}

expect refusal("") == "1: expected a distance, a repeat or a recovery"
expect refusal("4x400, stroll 200") == "8: expected a distance, a repeat or a recovery"
expect refusal("3x(4x400") == "9: expected a comma or )"
expect refusal("4x400 4x200") == "7: expected a comma"
expect refusal("0x400") == "1: expected a whole number of repeats, from 1 up"
expect refusal("1.5x400") == "1: expected a whole number of repeats, from 1 up"
expect refusal("10x1min") == "4: an effort needs a distance"
expect refusal("0.1mi") == "1: 0.1 isn't an exact distance or time"
expect refusal("rest 0") == "6: 0 isn't an exact distance or time"
expect refusal("3x1,200") == "3: 1 m is too short to be meant"
expect refusal("jog 2m") == "5: 2 m is too short to be meant"
expect refusal("400 @fast") == "6: expected a time, such as 68 or 2:15"
expect refusal("400 @0") == "6: expected a time, such as 68 or 2:15"
expect refusal("400 @68/min") == "9: expected a distance, such as km or 400"
expect refusal("1000k @99999/400") == "8: that target is too slow"
expect refusal("(".repeat(10_000)) == "65: repeats are nested too deeply"

test "a target that nobody could run is refused" {
  shorthand = each("1000 @68", "800 @2.15", "400 @66-8")
  expect refusal(shorthand).contains("nobody runs that fast")
}

test "a range's shortened end isn't taken for a much faster time" {
  shorthand = each("4x600 @1:45-50", "400 @1:30-35", "100 @18-9")
  expect refusal(shorthand).contains("write both ends in full")
}

test "a rest with no unit is refused if it looks like meters or minutes" {
  shorthand = each("8x(400, 200 rec)", "4x(400, rest 2)", "4x(400, rest 1.30)")
  expect refusal(shorthand)
    .ends_with("a unit or a colon, as in rest 2min, rest 1:30, rest 200s or 200m rec")
}

expect only_step("200m rec") == Step { kind: :rest, distance: 200, target: none }

test "a rest with no unit is in seconds if it doesn't look like meters or minutes" {
  (shorthand, seconds) =
    each(("rest 200s", 200), ("rec 90", 90), ("rest 120", 120), ("rest 0:05", 5))
  length = Seconds(seconds)
  expect only_step(shorthand)
    == Step { kind: :rest, distance: none, target: between(length, length) }
}

type Hundreds = Int where 0 <= it <= 30
type Beyond = Int where 0 <= it <= 99_99

test "a rest needs a unit or a colon just when it's under 10 or a multiple of 100" (
  hundreds: Hundreds,
  beyond: Beyond,
) {
  hundredths = max(hundreds * 100_00 + each(beyond, 0, 1, 9_99, 10_00, 99_99), 1)
  (number, clock) = (in_seconds(hundredths), units.clock_text(Seconds.units(hundredths)))
  label = each("rest", "rec")
  (before, after) = each(("{label} ", ""), ("", " {label}"))

  rest = only_step("{before}{number}s{after}")
  expect rest.target?.fastest == Seconds.units(hundredths)
  expect only_step("{before}{clock}{after}") == rest
  if hundredths < 10_00 or hundredths % 100_00 == 0 {
    expect refusal("{before}{number}{after}").contains("give the rest a unit")
  } else {
    expect only_step("{before}{number}{after}") == rest
  }
}

test "a count and a distance that look swapped are refused" {
  shorthand = each("400x10 @68", "200x12", "400x8", "3x(400 × 10m)", "9223372036854775807x99")
  expect refusal(shorthand).ends_with("too short to be meant; write the count first, as in 10x400")
}

test "a warm-up or a cool-down of under 100 m is refused" {
  shorthand = each("wu 15m, 4x400", "4x400, cd 10", "wu 5m")
  expect refusal(shorthand).ends_with("too short to be meant; write it as in wu 15min or cd 2k")
}

test "a decimal comma isn't taken for the end of a step" {
  shorthand = each("21,1k", "13,1mi", "3x1,5k", "wu 2,5 km", "1k @63:00/21,1k")
  expect refusal(shorthand).ends_with("; write a decimal as 21.1k, or two steps as 60, 1k")
}

fn distances(shorthand: Str) -> Text {
  steps = plan.expand(parse(shorthand), 1000)
  names = steps.map(step => step.distance.map(meters => units.meters_text(meters)) else "timed")
  names.chunks_by(name => name).map(alike => "{alike.size} of {alike[0]}").join(", ")
}

test distances {
  "20x20"          => "20 of 20"
  "10x30"          => "10 of 30"
  "200x100"        => "200 of 100"
  "wu 15min, 400"  => "1 of timed, 1 of 400"
  "60,80,100"      => "1 of 60, 1 of 80, 1 of 100"
  "60, 1k"         => "1 of 60, 1 of 1000"
  "400@68,1k@3:00" => "1 of 400, 1 of 1000"
  "rest 60,1k"     => "1 of timed, 1 of 1000"
  "60,2x1k"        => "1 of 60, 2 of 1000"
}

// In tenths of a meter. Each test also tries both sides of 100 m.
type Short = Int where 100 <= it <= 1200
type Repeats = Int where 1 <= it <= 1000

fn in_meters(tenths: Int) -> Text { in_seconds(tenths * 10) }

fn is_refused(shorthand: Str) -> Bool { refusal(shorthand) != "accepted" }

test "a count is refused just when it's directly before a shorter effort of under 100 m" (
  short: Short,
  repeats: Repeats,
) {
  tenths = each(short, 999, 1000)
  count = each(repeats, tenths / 10, tenths / 10 + 1)
  far = in_meters(tenths) + each("", "m")
  expect is_refused("{count}x{far}{each("", " @20")}") == (tenths < 1000 and count * 10 > tenths)
  expect not is_refused("{count}x({far}), {count}x1x{far}, {count}x jog {far}, {count}x{far} walk")
}

test "of all recoveries, just a warm-up or a cool-down under 100 m is refused" (short: Short) {
  (tenths, label) = (each(short, 999, 1000), each(Label.all))
  far = "{in_meters(tenths)}m"
  expect is_refused(each("{label.name} {far}", "{far} {label.name}"))
    == (tenths < 1000 and label.kind is :warmup | :cooldown)
}

test "a comma is refused just when it could be the point in some kilometers or miles" (
  short: Short,
) {
  (tenths, unit) = (each(short, 999, 1000), each(Length.all))
  (first, second) = ("{each("", "2x", "jog ")}{in_meters(tenths)}", "25{each("", " ")}{unit.word}")
  expect is_refused("{first},{second}") == (tenths < 1000 and unit.millimeters > 1000)
  for between in ["m,", " ,", ", ", ",\n", "+", "@20,"] {
    expect not is_refused("{first}{between}{second}")
  }
}

type Pace = Int where 140 <= it <= 600
type Lengths = Int where 1 <= it <= 20
type Percent = Int where 1 <= it <= 25

test "a range with digits left off its end is read as the coach meant it, or refused" (
  lengths: Lengths,
  pace: Pace,
  wider: Percent,
) {
  first = Seconds(pace * lengths / 10)
  last = first + Seconds(pace * lengths * wider / 1000)
  (start, end) = each(
    (units.clock_text(first), units.clock_text(last)),
    (first.text().without_trailing_zeros(), last.text().without_trailing_zeros()),
  )

  shorthand = "{lengths * 100} @{start}-{end.last_bytes(each(1, 2))}"
  if refusal(shorthand) == "accepted" { expect only_step(shorthand).target == between(first, last) }
}

type Token =
  | open
  | close
  | comma
  | times
  | at
  | dash
  | slash
  | jog
  | km
  | min
  | number(u64)
  | time(Time)

test "no run of tokens makes the parser panic" (tokens: List<Token>) {
  words = tokens.map(token => match token {
    :open => "("
    :close => ")"
    :comma => ","
    :times => "x"
    :at => "@"
    :dash => "-"
    :slash => "/"
    :jog | :km | :min => "{token}"
    :number(number) => "{number}"
    :time(time) => units.clock_text(time)
  })

  _ = refusal(each("", "400 ", "400 @") + words.join(" "))
}

// A coach who writes out a drawn plan in any of the spellings. The claims say what each number is
// worth, and this checks which number goes where. It has its own words and arithmetic.

table Length | word: Str | millimeters: Int {
  bare       | ""        | 1000
  m          | "m"       | 1000
  k          | "k"       | 1_000_000
  km         | "km"      | 1_000_000
  mi         | "mi"      | 1_609_344
  mile       | "mile"    | 1_609_344
  miles      | "miles"   | 1_609_344
}

table Period | seconds: Int {
  s          | 1
  sec        | 1
  secs       | 1
  min        | 60
  mins       | 60
}

table Label | kind: Kind {
  jog       | :jog
  easy      | :jog
  walk      | :walk
  rest      | :rest
  rec       | :rest
  warmup    | :warmup
  wu        | :warmup
  cooldown  | :cooldown
  cd        | :cooldown
}

// An eighth of any unit is a whole number of millimeters.
type Eighths = Int where 1 <= it <= 4000
type SecondsPerKilometer = Int where 80 <= it <= 1100
type Hundredths = Int where 1 <= it <= 1_500_000

data Far { eighths: Eighths, unit: Length }
data Target { pace: SecondsPerKilometer, other_pace: SecondsPerKilometer?, per: Far? }

type Piece =
  | effort(Far, Target?)
  | recovery(Label, Far, Target?)
  | by_the_clock(Label, Hundredths, Period?)
  | repeat(Count, Piece)
  | brackets(Piece, Piece)

// Each call may choose another spelling.
fn any_of(spellings: [Str]) -> Text { sim.one_of(spellings) }

fn spaced(text: Str) -> Text { "{any_of(["", " ", "\n"])}{text}{any_of(["", " "])}" }

// A distance in meters is made long enough not to be refused as a slip.
fn Far.thousandths(self) -> Int {
  @eighths * 125 * if @unit.millimeters == 1000 { 81 } else { 1 }
}

fn Far.millimeters(self) -> Int { @thousandths() * @unit.millimeters / 1000 }

fn Far.is_short(self) -> Bool { @millimeters() < 100_000 }

fn Far.spelled(self) -> Text {
  number = "{@thousandths() / 1000}.{(@thousandths() % 1000).zero_pad(3)}"

  // A space keeps a comma after a short distance from looking like a decimal point.
  gap = if @unit == :bare and @is_short() { " " } else { "" }
  "{number.without_trailing_zeros()}{gap}{spaced(@unit.word)}"
}

fn in_seconds(hundredths: Int) -> Text {
  "{hundredths / 100}.{(hundredths % 100).zero_pad(2)}".without_trailing_zeros()
}

fn with_colons(hundredths: Int) -> Text {
  minutes = hundredths / 60_00
  seconds = "{if hundredths % 60_00 < 10_00 { "0" } else { "" }}{in_seconds(hundredths % 60_00)}"
  any_of(["{minutes}:{seconds}", "{minutes / 60}:{(minutes % 60).zero_pad(2)}:{seconds}"])
}

fn target_time(hundredths: Int) -> Text {
  any_of([in_seconds(hundredths), "{in_seconds(hundredths)}s", with_colons(hundredths)])
}

// Returns the target's text, and the times that it gives for the distance.
fn Target.spelled(self, far: Far) -> (Text, Range) {
  per = (@per else far).millimeters()
  first = (@pace * per).ceil_div(10_000)
  last = ((@other_pace else @pace) * per).ceil_div(10_000)

  var text = spaced("@") + target_time(first)
  if @other_pace is not none {
    // Without its colon, this end would be refused for looking shortened.
    end = if last < 100_00 and last * 4 < first * 3 { with_colons(last) } else { target_time(last) }
    text += spaced(any_of(["-", "–"])) + end
  }

  if @per is some(over) { text += spaced("/") + over.spelled() }

  fastest = min(first, last) * far.millimeters() / per
  slowest = (max(first, last) * far.millimeters()).ceil_div(per)
  (text, between(Seconds.units(fastest), Seconds.units(slowest)))
}

fn labeled(label: Label, amount: Str) -> Text {
  any_of(["{spaced(label.name)}{amount}", "{amount} {label.name}"])
}

fn measured(amount: Str, kind: Kind, far: Far, target: Target?) -> (Text, List<Item>) {
  aim = target.map(drawn => drawn.spelled(far))
  step = Step { kind, distance: units.Meters.units(far.millimeters()), target: aim?.1 }
  ("{amount}{aim?.0 else ""}", [:step(step)])
}

// Returns a piece's text, and the items that it stands for.
fn Piece.spelled(self) -> (Text, List<Item>) {
  match self {
    :effort(far, target) => measured(far.spelled(), :effort, far, target)
    :recovery(label, drawn, target) => {
      is_too_short = label.kind is :warmup | :cooldown and drawn.is_short()
      far = if is_too_short { Far { ..drawn, eighths: drawn.eighths + 9 } } else { drawn }

      // A rest's bare number would be seconds.
      unit = if label.kind == :rest and far.unit == :bare { "m" } else { "" }
      measured(labeled(label, far.spelled() + unit), label.kind, far, target)
    }
    :by_the_clock(label, hundredths, period) => {
      amount = if period is some(unit) {
        in_seconds(hundredths) + spaced(unit.name)
      } else if label.kind == :rest {
        // Without its unit, such a number would be refused as a slip.
        suffix = if hundredths < 10_00 or hundredths % 100_00 == 0 { "s" } else { "" }
        any_of([in_seconds(hundredths) + suffix, with_colons(hundredths)])
      } else {
        with_colons(hundredths) + any_of(["", "min"])
      }

      length = Seconds.units(hundredths * (period?.seconds else 1))
      step = Step { kind: label.kind, distance: none, target: between(length, length) }
      (labeled(label, amount), [:step(step)])
    }
    :repeat(count, body) => {
      (text, items) = body.spelled()

      // Without brackets, this would be refused for looking swapped.
      looks_swapped =
        body is :effort(far, _) and far.is_short() and count > far.millimeters() / 1000
      repeated = if looks_swapped { "({text})" } else { text }
      ("{count}{spaced(any_of(["x", "×", "*"]))}{repeated}", [:repeat(count, items)])
    }
    :brackets(first, second) => {
      (text, items) = listed([first, second])
      (spaced("(") + text + spaced(")"), items)
    }
  }
}

fn Piece.depth(self) -> Int {
  match self {
    :repeat(_, body) => 1 + body.depth()
    :brackets(first, second) => 1 + max(first.depth(), second.depth())
    else => 0
  }
}

fn listed(pieces: [Piece]) -> (Text, List<Item>) {
  spelled = pieces.map(piece => piece.spelled())
  (spelled.map(one => one.0).join(spaced(any_of([",", "+"]))), spelled.flat_map(one => one.1))
}

test "a plan is read as the coach meant it, however it's spelled" (
  first: Piece,
  more: List<Piece>,
) {
  (text, items) = listed([first] + more)
  is_too_deep = ([first] + more).any(piece => piece.depth() > 63)
  for message in [text, text.upper_ascii()] {
    read: List<Item>? = parse(message) catch _ { none }
    expect read == if is_too_deep { none } else { items }
  }
}

expect only_step("400 @4:34/mi").target == between(68.1, 68.11)

// Each limit's last value is accepted, and the next is refused.
expect refusal("10, 1000k, 1000 @80, 400 @1000000, rest 1000000s") == "accepted"
expect refusal("9.999") == "1: 9.999 m is too short to be meant"
expect refusal("1000000.001") == "1: 1000000.001 isn't an exact distance or time"
expect refusal("rest 16667min") == "6: 16667 isn't an exact distance or time"
expect refusal("1000 @79.99").contains("nobody runs that fast")
expect refusal("1000 @3:00-79.99").contains("nobody runs that fast")
expect refusal("1x".repeat(63) + "400") == "accepted"
expect refusal("1x".repeat(64) + "400").contains("nested too deeply")
expect refusal("400 @80-60, 400 @1:02-58, 400 @80-0:59, 400 @140-100") == "accepted"
expect refusal("400 @80-59.99") == "9: write both ends in full, the faster first, as in @1:45-1:50"
