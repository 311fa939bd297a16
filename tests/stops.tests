// A runner who says that they stopped, as a caller sees it.

import ../shorthand { Options, Session, complete_conversation }

fn after(shorthand: Str, messages: [Text]) -> Session {
  complete_conversation(shorthand, messages, Options {})
}

test "a stop can be written wherever missed can, and shows in its place" {
  word = each("stop", "STOP", "dnf", "Dnf")
  (earlier, last, times) = each(
    ("", "67 {word}", "67 stop"),
    ("", "67 68 jog {word}", "67 68 (jog stop)"),
    ("67 0:08", "{word}", "67 stop"),
    ("67 68", "effort 2: {word}", "67 stop"),
    ("67 68", "set 1: 66,{word}", "66 stop"),
    ("67 68", "all: x {word}", "missed stop"),
  )

  expect after("2x400 @68, jog 200", [earlier, last]).summary.contains(": {times};")
}
