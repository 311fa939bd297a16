import ./reply

fn outcome(word: Str, fastest: Time, slowest: Time) -> Outcome {
  :time(written) = reply.parse(word)[0].mark else panic("expected a time")
  read(written, Range { fastest, slowest })
}

expect outcome("8", 64, 72) == :restored(68)
expect outcome("0", 64, 72) == :restored(70)
expect outcome("9.5", 64, 72) == :restored(69.5)
expect outcome("08", 64, 72) == :restored(68)
expect outcome("01", 170, 190) == :restored(181)
expect outcome("31", 28, 32) == :written(31)

// Both ends of the range are in it.
expect outcome("4", 64, 73.99) == :restored(64)
expect outcome("4", 64.01, 74) == :restored(74)
expect outcome("4", 64, 74) == :ambiguous
expect outcome("4", 64.01, 73.99) == :unfit

// A time that fits as it stands has lost no digits, even if 1:58 would fit too.
expect outcome("58", 40, 144) == :written(58)
expect outcome("12", 40, 144) == :ambiguous

// A good or a bad day isn't corrected.
expect outcome("85", 64, 72) == :written(85)
expect outcome("0:12", 64, 72) == :written(12)
expect outcome("45", 28, 32) == :written(45)
expect outcome("48", 64, 72) == :written(48)
expect outcome("47.99", 64, 72) == :unfit

// A dot may stand for a colon, so these mustn't be taken for 71.07 and 71.2.
expect outcome("1.07", 64, 72) == :restored(67)
expect outcome("1.20", 64, 72) == :unfit
expect outcome("14.30", 810, 930) == :restored(870)
expect outcome("12.34", 11, 13) == :written(12.34)

// A watch that was never started.
expect outcome("0:00", 64, 72) == :unfit

type Whole = Int where 1 <= it <= 400

test "a shortened time is restored if no other time in the range ends the same way" (
  a: Whole,
  b: Whole,
  time: Whole,
) {
  (fastest, slowest) = (min(a, b), max(a, b))
  clock = units.clock_text(Seconds(time))
  word = clock.last_bytes(each(1, 2))

  var alike = List<Int>()
  for other in fastest..=slowest {
    if units.clock_text(Seconds(other)).ends_with(word) { alike.push(other) }
  }

  result = outcome(word, Seconds(fastest), Seconds(slowest))
  if word.to_int() is some(face) and alike.has(face) {
    expect result == :written(Seconds(face))
  } else {
    match alike {
      [] => if word.to_int() is some(face) and face * 4 >= fastest * 3 {
        expect result == :written(Seconds(face))
      } else {
        expect result == :unfit
      }
      [only] => expect result == :restored(Seconds(only))
      else => expect result == :ambiguous
    }
  }
}
