import ./units
import ./notation

// Writes a session's distances in order, with a bar between sets.
fn outline(shorthand: Str) -> Text {
  items = notation.parse(shorthand)
  steps = expand(items, 100)
  sets = set_numbers(items, steps)

  var words = List<Text>()
  for at, step in steps {
    if at > 0 and sets[at] != sets[at - 1] { words.push("|") }
    words.push(step.distance.map(meters => units.meters_text(meters)) else step.kind.name)
  }

  words.join(" ")
}

expect outline("2x(3x400 @68, jog 200)") == "400 400 400 200 | 400 400 400 200"
expect outline("3x(400, rest 60)") == "400 rest 400 rest 400 rest"
expect outline("200, jog 100, 400, 800") == "200 100 400 800"
expect outline("2x(600, 300)") == "600 300 | 600 300"
expect outline("2x(1000, 2x200)") == "1000 200 200 | 1000 200 200"

expect outline("wu 2k, 2x400, jog 100, 2x200, 1k, cd 3k")
  == "2000 400 400 100 | 200 200 | 1000 3000"

expect outline("2x(2x2x300, jog 800)") == "300 300 | 300 300 800 | 300 300 | 300 300 800"
expect outline("2x jog 100") == "100 100"

test "a session may have as many steps as the limit, and no more" {
  expect expand(notation.parse("10x10x400"), 100).size == 100

  shorthand = each("10x10x400, jog 200", "jog 200, 100x400", "101x400", "9223372036854775807x2x400")
  expect expand(notation.parse(shorthand), 100) fails TooManySteps {}
}
