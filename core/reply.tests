fn written(face: Face, form: Form) -> Mark { :time(Written { face, form }) }

fn times(reply: Str) -> List<Mark> { parse(reply).map(entry => entry.mark) }

fn Mark.face(self) -> Face? {
  if self is :time(time) { time.face } else { none }
}

test "the spec's reply has whole times, last digits and a missed time" {
  expect times("67, 8, 9, missed, 1:10") == [
    written(67, :whole),
    written(8, :last_digit),
    written(9, :last_digit),
    :missed,
    written(70, :whole),
  ]
}

expect times("8.5 08") == [written(8.5, :last_digit), written(8, :seconds)]
expect times("59.99 60") == [written(59.99, :seconds), written(60, :whole)]
expect times("2.15 14.59") == [written(2.15, :dotted), written(14.59, :dotted)]
expect times("2.60 68.15") == [written(2.6, :last_digit), written(68.15, :whole)]
expect times("0:45 1:44") == [written(45, :whole), written(104, :whole)]

expect times("100 104 0215")
  == [written(100, :no_colon), written(104, :no_colon), written(215, :no_colon)]

expect times("9959.99 10000") == [written(9959.99, :no_colon), written(10_000, :whole)]
expect times("059 160 9960") == [written(59, :whole), written(160, :whole), written(9960, :whole)]
expect times("Missed miss X - ?") == [:missed, :missed, :missed, :missed, :missed]
expect times("stop Stop dnf,DNF jog sTOP") == [:stop, :stop, :stop, :stop, :stop]
expect times(" \n").is_empty()
expect parse("67,68 ,\r\n9\t70,").map(entry => entry.text) == ["67", "68", "9", "70"]
expect parse("67,8 ,\r\n9\t70,") fails scan.ParseError { column: 1, .. }
expect parse("67\njog 1:10,5") fails scan.ParseError { line: 2, column: 5, .. }

test "a label marks a recovery's time" {
  entries = parse("67, Jog 1:10, rest missed")
  expect entries.map(entry => entry.text) == ["67", "Jog 1:10", "rest missed"]
  expect entries.map(entry => entry.is_recovery) == [false, true, true]
}

test "a word that isn't a time is refused where it stands" {
  reply = each(
    "67, , 69",
    "67, 6o",
    "67, stopped",
    "67, -5",
    "67, 1:75",
    "67, jog",
    "67, jog, 70",
    "67, 68;69",
    "67, ６８",
  )
  expect parse(reply) fails scan.ParseError { column: 5, .. }
}

test "no reply makes the parser panic" (reply: Text) {
  _ = parse(reply) catch _ {}
}

table Label | word: Str {
  no_label  | ""
  jog       | "jog "
  easy      | "Easy "
  walk      | "WALK\n"
  rest      | "rest  "
  rec       | "rec\t"
  warmup    | "warmup "
  wu        | "wu "
  cooldown  | "cooldown "
  cd        | "cd "
}

table Gap | text: Str {
  comma   | ","
  space   | " "
  both    | " , "
  line    | "\r\n"
}

data Sent { label: Label, time: Face?, has_minutes: Bool, gap: Gap }

fn Sent.spelled(self) -> Text {
  time = @time else return "{@label.word}missed"
  @label.word + if @has_minutes { units.clock_text(time) } else { time.text() }
}

// The claim on `parse` would also hold if it refused a good reply.
test "a reply that's made of times and labels is accepted" (sent: List<Sent>) {
  entries = parse(sent.map(one => one.spelled() + one.gap.text).join(""))
  expect entries.map(entry => (entry.text, entry.mark.face(), entry.is_recovery))
    == sent.map(one => (one.spelled(), one.time, one.label != :no_label))
}

type Digit = Int where 0 <= it <= 9

// What may follow a word before the next white space.
type Ending = nothing | one_digit(Digit) | two_digits(Digit, Digit) | two_entries(Digit, Digit)

// A piece of a reply that has no white space in it. With no time, it begins with "missed".
data Piece { time: Face?, ending: Ending, ends_in_comma: Bool }

fn Piece.words(self) -> List<Text> {
  word = @time.map(time => units.time_text(time)) else "missed"
  match @ending {
    :nothing => [word]
    :one_digit(digit) => [word, "{digit}"]
    :two_digits(tens, ones) => [word, "{tens}{ones}"]
    :two_entries(one, other) => [word, "{one}", "{other}"]
  }
}

type Pieces = List<Piece> where it.size <= 4

test "a reply in several pieces is refused just when one of them could be a decimal" (
  pieces: Pieces,
) {
  space = each(" ", "\t", "\r\n")
  spelled =
    pieces.map(piece => piece.words().join(",") + if piece.ends_in_comma { "," } else { "" })
  reply = space + spelled.join(space) + space
  if pieces.size > 1
      and pieces.any(piece => piece.time is not none and piece.ending is :one_digit(_)) {
    expect parse(reply) fails scan.ParseError { .. }
  } else {
    expect parse(reply).map(entry => entry.text) == pieces.flat_map(piece => piece.words())
  }
}
