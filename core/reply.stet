// Reads a runner's reply, such as "67, 8, 9, missed, 1:10".

import scan { Scanner }
import ./notation
import ./units { Face, Seconds }

// How much of a time was written: all of it, perhaps just its seconds, as in "08" for 1:08, or
// perhaps just its last digit, as in "8" for 68. Any fraction comes along with the digits.
// A time such as "2.15" is `dotted`, since many runners write 2:15 that way. One such as "215"
// is `no_colon`, and is either that many seconds or 2:15.
pub type Form = whole | seconds | last_digit | dotted | no_colon

// `face` is the time if nothing was left out.
pub data Written { face: Face, form: Form }
  where match form {
    :whole => true
    :seconds | :dotted => face < 60
    :last_digit => face < 10
    :no_colon => could_lack_colon(face)
  }

// Whether a number's digits are also those of a time from 1:00 to 99:59.
fn could_lack_colon(face: Face) -> Bool { 100 <= face < 10_000 and face % Seconds(100) < 60 }

// `time` is none if the runner missed it. `is_recovery` is set by a label, as in "jog 1:10".
pub data Entry { text: Text, time: Written?, is_recovery: Bool }

const separators = ascii_set(", \t\r\n")

// Entries are separated by commas or spaces. Two commas in a row are refused, since they could be
// either a slip or a missed time, and the wrong choice would shift every time after them.
pub fn parse(reply: Str) -> List<Entry> fails scan.ParseError {
  var input = scan.new(reply), entries = List<Entry>()
  while input.skip_to_token() is not none {
    entries.push(parse_entry(edit input))
    _ = input.eat_token(",")
  }

  entries
}

fn parse_entry(edit input: Scanner) -> Entry {
  start = input.offset()
  var word = input.eat_until_one_of(separators)
  is_recovery = notation.recovery_named(word.lower_ascii()) is not none
  if is_recovery {
    _ = input.skip_to_token()
    word = input.eat_until_one_of(separators)
  }

  text = input.text_since(start)
  if word.lower_ascii() is "missed" | "miss" | "x" | "-" | "?" {
    return Entry { text, time: none, is_recovery }
  }

  time = read_written(word) else fail input.error_at(start, `expected a time, or "missed"`)
  Entry { text, time, is_recovery }
}

fn read_written(word: Str) -> Written? {
  face = try units.read_time(word)
  (digits, decimals) = word.cut('.')
  form: Form = if not digits.has(':') and could_lack_colon(face) {
    :no_colon
  } else if digits.size > 2 or face >= 60 {
    :whole
  } else if decimals?.size == 2 and face % Seconds(1) < 0.6 {
    :dotted
  } else if digits.size == 2 {
    :seconds
  } else {
    :last_digit
  }

  Written { face, form }
}
