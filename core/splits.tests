import ../shorthand { Options, complete }

fn filled(shorthand: Str, answer: Str) -> List<Split> {
  complete(shorthand, answer, Options {}).splits
}

fn outcomes(shorthand: Str, answer: Str) -> List<Outcome> {
  filled(shorthand, answer).map(split => split.outcome)
}

expect outcomes("5x400 @68", "67, 8, 9, missed")
  == [:written(67), :restored(68), :restored(69), :missed, :unreported]

expect outcomes("3x400 @68", "67, stop") == [:written(67), :stopped, :unreported]

// With no target, the context is the runner's last time, which a missed one doesn't erase.
expect outcomes("4x400", "89, 1, missed, 4")
  == [:written(89), :restored(91), :missed, :restored(94)]

expect outcomes("2x400", "8, 9") == [:ambiguous, :ambiguous]

// Each kind of step has its own context.
expect outcomes("2x(800, 200)", "2:15, 29, 17, 0")
  == [:written(135), :written(29), :restored(137), :restored(30)]

// A runner who has faded to 74 may mean 75, and isn't credited with 65.
expect outcomes("2x400 @68", "74, 5") == [:written(74), :ambiguous]
expect outcomes("2x400 @68", "67, 5") == [:written(67), :restored(65)]
expect outcomes("2x400 @68", "71, 3") == [:written(71), :restored(73)]

// A time is counted, and is context, from 1:20 per km on, however far it is from the target.
expect outcomes("2x400 @68", "0:31.99, 8") == [:unfit, :restored(68)]
expect outcomes("2x400 @68", "0:32, 8") == [:written(32), :ambiguous]
expect outcomes("2x400 @90", "66, 7") == [:written(66), :ambiguous]

// One digit isn't enough for a long effort, but two are.
expect outcomes("3x1k @3:00", "2:58, 9, 01") == [:written(178), :ambiguous, :restored(181)]

expect filled("4x400 @68", "63, 68, 73, missed").map(split => split.is_off_pace)
  == [true, false, true, false]

test "entries that have no step are handed back" {
  expect complete("2x400 @68", "67, jog 70, 68, 69", Options {}).leftovers
    == [Report { position: 1, text: "jog 70" }, Report { position: 3, text: "69" }]
}
