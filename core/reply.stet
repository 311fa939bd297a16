// Reads a runner's reply, such as "67, 8, 9, missed, 1:10".

import scan { Scanner }
import ./notation
import ./units { Face, Seconds }

// How much of a time was written: all of it, perhaps just its seconds, as in "08" for 1:08, or
// perhaps just its last digit, as in "8" for 68. Any fraction comes along with the digits.
// A time such as "2.15" is `dotted`, since many runners write 2:15 that way. One such as "215"
// is `no_colon`, and is either that many seconds or 2:15.
pub type Form = whole | seconds | last_digit | dotted | no_colon

// `face` is the time if nothing was left out.
pub data Written { face: Face, form: Form }
  where match form {
    :whole => true
    :seconds | :dotted => face < 60
    :last_digit => face < 10
    :no_colon => could_lack_colon(face)
  }

// Whether a number's digits are also those of a time from 1:00 to 99:59.
fn could_lack_colon(face: Face) -> Bool { 100 <= face < 10_000 and face % Seconds(100) < 60 }

// What an entry says of its step: its time, that it was run but not timed, or that the runner
// stopped before it.
pub type Mark = time(Written) | missed | stop

// `is_recovery` is set by a label, as in "jog 1:10".
pub data Entry { text: Text, mark: Mark, is_recovery: Bool }

pub const separators = ascii_set(", \t\r\n")
const white_space = ascii_set(" \t\r\n\u{c}")

// What the scanner passes over between entries, which takes in a form feed too.
const gaps = ascii_set(", \t\r\n\u{c}")

// Whether these are all of the reply's entries, in order, and each is read as it's spelled.
pub spec fn has_entries(reply: [u8], entries: [Entry]) -> Bool {
  end_of(reply, entries) is some(end) and reply.skip(end, gaps) == reply.size
}

// Where some entries end in the reply, if it begins with them.
spec fn end_of(reply: [u8], entries: [Entry]) -> Int? {
  claim if result is some(end) { 0 <= end <= reply.size }

  last = entries.last() else return 0
  entry_end(reply, reply.skip(try end_of(reply, entries[..entries.size - 1]), gaps), last)
}

// Where an entry ends, if it's what the reply has at `start`: a word, or a label and a word.
spec fn entry_end(reply: [u8], start: Int, entry: Entry) -> Int? {
  require 0 <= start <= reply.size
  claim if result is some(end) { start <= end <= reply.size }

  first_end = word_end(reply, start)
  is_labeled = is_label(reply[start..first_end])
  word_start = if is_labeled { reply.skip(first_end, gaps) } else { start }
  end = word_end(reply, word_start)
  is_same = entry.text == reply[start..end] and entry.is_recovery == is_labeled
  if is_same and spells(reply[word_start..end], entry.mark) { end } else { none }
}

spec fn word_end(reply: [u8], start: Int) -> Int {
  require 0 <= start <= reply.size

  start + reply[start..].find_in_or_end(separators)
}

spec fn is_label(word: [u8]) -> Bool {
  word.map(byte => byte.lower_ascii()) is "jog" | "easy" | "walk" | "rest" | "rec" | "warmup" | "wu"
    | "cooldown" | "cd"
}

spec fn spells(word: [u8], mark: Mark) -> Bool {
  match mark {
    :time(written) => units.spelled_time(word) == written.face.units
      and written.form == form_of(word, written.face.units)
    :missed => word.map(byte => byte.lower_ascii()) is "missed" | "miss" | "x" | "-" | "?"
    :stop => word.map(byte => byte.lower_ascii()) is "stop" | "dnf"
  }
}

spec fn form_of(word: [u8], hundredths: Int) -> Form {
  (digits, decimals) = word.cut('.')
  if digits.has(':') { return :whole }
  if 100_00 <= hundredths <= 9959_99 and hundredths / 100 % 100 < 60 { return :no_colon }
  if digits.size >= 3 or hundredths >= 60_00 { return :whole }
  if decimals?.size == 2 and hundredths % 100 < 60 { return :dotted }
  if digits.size == 2 { :seconds } else { :last_digit }
}

// Entries are separated by commas or spaces. Two commas in a row are refused, since they could be
// either a slip or a missed time, and the wrong choice would shift every time after them.
pub fn parse(reply: Str) -> List<Entry> fails scan.ParseError {
  claim if succeeds { has_entries(reply, result) }

  refuse_decimal_commas(reply)
  var input = scan.new(reply), entries = List<Entry>()
  while input.skip_to_token() is not none {
    invariant input.text == reply and input.rest == reply[input.offset()..]
    invariant end_of(reply, entries) is some(end) and end <= input.offset() <= reply.skip(end, gaps)

    entries.push(parse_entry(edit input))
    _ = input.eat_token(",")
  }

  entries
}

// "67,5 68,2" may well be two times, and reading it as four would shift every time after them. In a
// reply with no white space, such as "67,8", the commas are all that could separate the times.
fn refuse_decimal_commas(reply: Str) fails scan.ParseError {
  if reply.words().get(1) is none { return }

  var input = scan.new(reply)
  while input.skip_to_token() is not none {
    start = input.offset()
    if could_be_decimal(input.eat_until_one_of(white_space).trim_suffix(",")) {
      fail input.error_at(start, "write a decimal as 67.5, or two times as 67, 5")
    }
  }
}

fn could_be_decimal(piece: Str) -> Bool {
  (time, rest) = piece.cut(',')
  tenths = rest else return false
  tenths.size == 1 and tenths[0].is_digit() and units.read_time(time) is not none
}

fn parse_entry(edit input: Scanner) -> Entry {
  spec reply = (old input).text
  spec from = (old input).offset()
  spec is_at_entry = (old input).rest == reply[from..] and reply.skip(from, gaps) == from
  claim if succeeds and is_at_entry { entry_end(reply, from, result) == input.offset() }

  start = input.offset()
  var word = input.eat_until_one_of(separators)
  spec first_end = input.offset()
  prove if is_at_entry {
    first_end == word_end(reply, from) and word == reply[from..first_end]
  }

  is_recovery = notation.recovery_named(word.lower_ascii()) is not none
  prove is_recovery == is_label(word)
  if is_recovery {
    input.skip_while(white_space)
    prove if is_at_entry { input.rest == reply[input.offset()..] }
    word = input.eat_until_one_of(separators)
  }

  mark = read_mark(word) else fail input.error_at(start, `expected a time, or "missed"`)
  prove word.size > 0
  spec word_start = if is_recovery { reply.skip(first_end, gaps) } else { from }
  prove if is_at_entry { input.offset() == word_end(reply, word_start) }
  prove if is_at_entry { word == reply[word_start..input.offset()] }
  Entry { text: input.text_since(start), mark, is_recovery }
}

fn read_mark(word: Str) -> Mark? {
  claim if result is some(mark) { word.size > 0 and spells(word, mark) }

  match word.lower_ascii() {
    "missed" | "miss" | "x" | "-" | "?" => :missed
    "stop" | "dnf" => :stop
    else => :time(try read_written(word))
  }
}

fn read_written(word: Str) -> Written? {
  claim if result is some(written) { spells(word, :time(written)) }
  claim (result is none) == (units.spelled_time(word) is none)

  face = try units.read_time(word)
  (digits, decimals) = word.cut('.')
  form: Form = if not digits.has(':') and could_lack_colon(face) {
    :no_colon
  } else if digits.size > 2 or face >= 60 {
    :whole
  } else if decimals?.size == 2 and face % Seconds(1) < 0.6 {
    :dotted
  } else if digits.size == 2 {
    :seconds
  } else {
    :last_digit
  }

  Written { face, form }
}
