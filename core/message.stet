// Reads one of a runner's messages, such as "set 1: 67 8 9 set 2, effort 3: 68".

import scan { Scanner }
import ./reply { Entry }

// Numbers count from 1, as in the questions. An effort's are its set's, if given, and its own.
pub type Heading = all | set(Int) | effort(Int?, Int)

pub data Section { heading: Heading, entries: List<Entry> }
  where if heading is :effort(_, _) { entries.size == 1 } else { entries.size >= 1 }

pub type Message = plain(List<Entry>) | headed(List<Section>) | ok

pub fn Message.entries(self) -> List<Entry> {
  match self {
    :plain(entries) => entries
    :headed(sections) => sections.flat_map(section => section.entries)
    :ok => []
  }
}

pub fn Message.entry_count(self) -> Int {
  claim result == @entries().size

  match self {
    :plain(entries) => entries.size
    :headed(sections) => sections.sum(section => section.entries.size)
    :ok => 0
  }
}

const letters = ascii_set_where(byte => byte.is_letter())
const digits = ascii_set("0123456789")

const heading_advice = `write a heading as "set 2:", "set 2 effort 3:" or "all:"`

pub fn parse(text: Str) -> Message fails scan.ParseError {
  var input = scan.new(text)
  if next_word(input) is "ok" | "yes" {
    word = input.eat_word(letters)
    if input.skip_to_token() is none { return :ok }
    fail input.error("send \"{word}\" alone, and any times in another message")
  }

  if not is_at_heading(input) { return :plain(reply.parse(text)) }

  var sections = List<Section>()
  while input.skip_to_token() is not none { sections.push(parse_section(edit input)) }
  :headed(sections)
}

fn is_at_heading(input: Scanner) -> Bool { next_word(input) is "all" | "set" | "effort" }

fn next_word(input: Scanner) -> Text {
  var ahead = input
  eat_lowered_word(edit ahead)
}

fn eat_lowered_word(edit input: Scanner) -> Text { input.eat_word(letters).lower_ascii() }

fn parse_section(edit input: Scanner) -> Section {
  start = input.offset()
  heading = parse_heading(edit input) else fail input.error_at(start, heading_advice)
  if not input.eat_token(":") { fail input.error_at(start, heading_advice) }

  entries = parse_entries(edit input)
  if entries.is_empty() {
    fail input.error_at(start, `write a time or "missed" after the heading`)
  }

  if heading is :effort(_, _) and entries.size > 1 {
    fail input.error_at(
      start,
      `write just one entry for an effort, or a whole set as "set 2: 68 69"`,
    )
  }

  Section { heading, entries }
}

// Reads a heading up to its colon.
fn parse_heading(edit input: Scanner) -> Heading? {
  word = eat_lowered_word(edit input)
  if word == "all" { return :all }

  number = try parse_number(edit input)
  if word == "effort" { return :effort(none, number) }
  if input.skip_to_token() == ':' { return :set(number) }

  _ = input.eat_token(",")
  if eat_lowered_word(edit input) != "effort" { return none }
  :effort(number, try parse_number(edit input))
}

fn parse_number(edit input: Scanner) -> Int? { input.eat_word(digits).to_int() }

// Reads everything up to the next heading as a reply of its own.
fn parse_entries(edit input: Scanner) -> List<Entry> {
  start = input.offset()
  while input.skip_to_token() is not none and not is_at_heading(input) {
    if not input.eat(",") { _ = input.eat_until_one_of(reply.separators) }
  }

  reply.parse(input.text_since(start)) catch e { fail input.error_at(start + e.offset, e.message) }
}
