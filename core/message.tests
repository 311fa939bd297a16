fn sections(text: Str) -> List<(Heading, Text)> {
  :headed(parsed) = parse(text) else panic("the message begins with a heading")
  parsed.map(section => (section.heading, section.entries.map(entry => entry.text).join("|")))
}

fn refusal(text: Str) -> Text {
  _ = parse(text) catch e { return "{e.line}:{e.column}: {e.message}" }
  "accepted"
}

expect parse("67, jog 70") == :plain(reply.parse("67, jog 70"))
expect parse(each("ok", "OK\n", " Yes ")) == :ok

expect parse(each("ok 68", "ok,", "yes yes", "okay", "68 ok", "all: 68 ok")) fails scan.ParseError {
  ..,
}

expect sections("ALL: 67 8") == [(:all, "67|8")]
expect sections("effort 3: 1:08") == [(:effort(none, 3), "1:08")]

expect sections(" Set 1: 67, jog 70,set 2: x\nall: 9")
  == [(:set(1), "67|jog 70"), (:set(2), "x"), (:all, "9")]

test "an effort's heading can be spaced in any way" {
  heading = each("set 2 effort 3: ", "Set 2, Effort 3: ", "set2,effort3:", "set 2\neffort 3 :\n")
  expect sections("{heading}68") == [(:effort(2, 3), "68")]
}

test "the rule on decimal commas is for each heading's entries alone" {
  expect sections("set 1: 67,8 set 2: 68,9") == [(:set(1), "67|8"), (:set(2), "68|9")]
  expect refusal("set 1: 67\nset 2: 68 67,5")
    == "2:11: write a decimal as 67.5, or two times as 67, 5"
}

test "what a reply can't have is refused after a heading too" {
  text = each("set 1: , 67", "set 1: 67,, set 2: 68", "set 1: jog set 2: 68", "set 1: 67set 2: 68")
  expect refusal(text).ends_with(`expected a time, or "missed"`)
}

expect refusal("67 set 2: 68") == `1:4: expected a time, or "missed"`
expect refusal("set 1: 67 set 2: set 3: 68") == `1:11: write a time or "missed" after the heading`
expect refusal("effort 2: 67,5").starts_with("1:1: write just one entry for an effort")

test "a heading that's misspelled is refused" {
  text = each(
    "set 1 1:07",
    "set: 67",
    "set -1: 67",
    "set 1.5: 67",
    "set 1,: 67",
    "set 1 lap 2: 67",
    "set 1 effort: 67",
    "set 99999999999999999999: 67",
    "effort 2 set 1: 67",
    "all 67",
  )

  expect refusal(text) == "1:1: {heading_advice}"
}

table Piece | text: Str {
  all       | "all"
  set       | "set"
  effort    | "Effort"
  ok        | "ok"
  number    | "2"
  colon     | ":"
  comma     | ","
  space     | " "
  form_feed | "\u{c}"
  label     | "jog "
  accent    | "é"
}

test "no message makes the parser panic" (pieces: List<Piece>, rest: Text) {
  _ = parse(each("", "set 1:") + pieces.map(piece => piece.text).join("") + rest) catch _ {}
}
