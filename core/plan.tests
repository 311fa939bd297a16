import ./units
import ./notation

// Writes a session's distances in order, with a bar between sets.
fn outline(shorthand: Str) -> Text {
  items = notation.parse(shorthand)
  steps = expand(items, 100)
  sets = set_numbers(items, steps)

  var words = List<Text>()
  for at, step in steps {
    if at > 0 and sets[at] != sets[at - 1] { words.push("|") }
    words.push(step.distance.map(meters => units.meters_text(meters)) else step.kind.name)
  }

  words.join(" ")
}

expect outline("2x(3x400 @68, jog 200)") == "400 400 400 200 | 400 400 400 200"
expect outline("3x(400, rest 60)") == "400 rest 400 rest 400 rest"
expect outline("200, jog 100, 400, 800") == "200 100 400 800"
expect outline("200, 400, 2x800, 400, 200") == "200 400 | 800 800 | 400 200"
expect outline("2x(600, 300)") == "600 300 | 600 300"
expect outline("2x(1000, 2x200)") == "1000 200 200 | 1000 200 200"

expect outline("wu 2k, 2x400, jog 100, 2x200, 1k, cd 3k")
  == "2000 400 400 100 | 200 200 | 1000 3000"

expect outline("2x(2x2x300, jog 800)") == "300 300 | 300 300 800 | 300 300 | 300 300 800"
expect outline("2x jog 100") == "100 100"

test "a session may have as many steps as the limit, and no more" {
  expect expand(notation.parse("10x10x400"), 100).size == 100

  shorthand = each("10x10x400, jog 200", "jog 200, 100x400", "101x400", "9223372036854775807x2x400")
  expect expand(notation.parse(shorthand), 100) fails TooManySteps {}
}

// Parts of a session, with the set of each step within that part. 0 is for the set before it.
table Block | shorthand: Str          | sets: List<Int> {
  rung      | "400"                   | [1]
  jog       | "jog 200"               | [0]
  jogs      | "2x jog 200"            | [0, 0]
  once      | "1x400"                 | [1]
  repeats   | "2x(400, jog 200)"      | [1, 1, 1, 1]
  rounds    | "2x(600, 300)"          | [1, 1, 2, 2]
  jog_first | "2x(jog 100, 2x200)"    | [0, 1, 1, 1, 2, 2]
  nested    | "2x(2x(600, 300), 1k)"  | [1, 1, 2, 2, 3, 4, 4, 5, 5, 6]
  ladders   | "1x(200, 400, 2x2x100)" | [1, 1, 2, 2, 3, 3]
}

type Blocks = List<Block> where it.size <= 10

test "each part of a session has its own sets, but lone efforts form a ladder" (
  first: Block,
  more: Blocks,
) {
  blocks = [first] + more
  var expected = List<Int>(), sets_before = 0, is_after_rung = false
  for block in blocks {
    if block == :rung and is_after_rung { sets_before -= 1 }
    expected += block.sets.map(set => max(sets_before + set, 1))
    sets_before += block.sets[block.sets.size - 1]
    if block is not :jog | :jogs { is_after_rung = block == :rung }
  }

  items = notation.parse(blocks.map(block => block.shorthand).join(", "))
  expect set_numbers(items, expand(items, 200)) == expected
}
