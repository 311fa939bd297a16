expect read_time("68") == 68
expect read_time("68.5") == 68.5
expect read_time("1:08.25") == 68.25
expect read_time("75:00") == 4500
expect read_time("1:02:03") == 3723

test "what isn't a time is refused" {
  text = each(
    "",
    ":",
    "1:8",
    "1:60",
    "1:080",
    "1:00:00:00",
    "68.",
    ".5",
    "68.123",
    "1.5:00",
    "6.8.1",
    "-5",
    "+5",
    "1e2",
    "1000001",
    "1000000.01",
    "99999999999999999999",
    "20000:00",
  )
  expect read_time(text) is none
}

test "a time reads back as it was written" (time: Time) {
  expect read_time(time_text(time)) == time
  expect read_time(clock_text(time)) == time
}

expect time_text(70) == "70"
expect time_text(99.9) == "99.9"
expect time_text(100) == "1:40"
expect time_text(125.5) == "2:05.5"
expect time_text(3600) == "1:00:00"

expect read_distance("1.2", kilometer) == 1200
expect read_distance("0.25", mile) == 402.336
expect read_distance("0.1", mile) is none  // That's 160.9344 m, which would have to be rounded.
expect read_distance("0", kilometer) is none
expect read_distance("1001", kilometer) is none

// This has its own arithmetic, since the claims leave a number's value to Decimal.
test "any distance can be written in kilometers, and in miles if its decimals end" (
  distance: Distance,
) {
  millimeters = distance.units
  in_kilometers = "{millimeters / 1_000_000}.{(millimeters % 1_000_000).zero_pad(6)}"
  expect read_distance(in_kilometers, kilometer) == distance

  // A mile is 128 of these, and no shorter part of one ends in both millimeters and miles.
  parts = max(millimeters / 12_573, 1)
  in_miles = "{parts / 128}.{(parts % 128 * 78_125).zero_pad(7)}"
  expect read_distance(in_miles, mile)?.units == parts * 12_573
}

expect meters_text(400) == "400"
expect meters_text(mile) == "1609.344"
