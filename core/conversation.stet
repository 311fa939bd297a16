// Keeps track of what becomes of each entry, as a runner's messages take effect in turn.

import ./align
import ./pace { Paces }
import ./plan { Step }
import ./reply { Entry }
import ./splits { Filed, Report, Split }
import ./summary

// `step` holds a position among the session's steps.
pub type Place = step(Size) | left_over | replaced

pub data Sent { message_index: Size, position: Size, entry: Entry, place: Place, is_guess: Bool }

pub fn Sent.report(self) -> Report {
  Report { message_index: @message_index, position: @position, text: @entry.text }
}

// Why a message that can be read doesn't fit the session, and what to write instead.
pub data Refusal { advice: Text }

pub type Conversation {
  pub readonly steps: List<Step>,
  pub readonly paces: Paces,
  pub readonly message_count: Size = 0,

  // Every entry so far, in the order sent.
  pub readonly sent: List<Sent> = [],
}

pub fn Conversation.new(take steps: List<Step>, paces: Paces) -> Conversation {
  Conversation { steps, paces }
}

// Reads every entry that has a step. No reading is kept, since each depends on those before it.
pub fn Conversation.splits(self) -> List<Split> {
  var filed: List<Filed?> = List.filled(@steps.size, none)
  for sent in @sent {
    if sent.place is :step(at) {
      filed[at] = Filed { report: sent.report(), time: sent.entry.time, is_guess: sent.is_guess }
    }
  }

  splits.read_all(@steps, filed, @paces)
}

pub fn Conversation.reports_at(self, place: Place) -> List<Report> {
  @sent.filter(sent => sent.place == place).map(sent => sent.report())
}

// After a refusal, the conversation is of no further use.
pub fn Conversation.hear(edit self, entries: [Entry]) fails Refusal {
  @message_count += 1
  if @sent.is_empty() { @place(entries) } else { @answer(entries) }
}

fn Conversation.place(edit self, entries: [Entry]) {
  placements = align.align(@steps, entries, @paces)
  for position, entry in entries {
    if placements.find_where(placement => placement?.entry == position) is some(at) {
      @add(entry, :step(at), is_guess: placements[at]?.is_guess == true)
    } else {
      @add(entry, :left_over, is_guess: false)
    }
  }
}

fn Conversation.answer(edit self, entries: [Entry]) fails Refusal {
  before = @splits()
  asked = List.filled_by(before.size, at => at).filter(at => summary.awaits_answer(before[at]))
  if entries.size != asked.size { fail Refusal { advice: advice_on_answers(asked.size) } }

  for number, at in asked { @give(at, entries[number], is_guess: before[at].is_guess) }
}

fn advice_on_answers(questions: Size) -> Text {
  if questions == 0 { return "no question names a step" }
  "send {questions.with_noun("entry", "entries")}, one for each question that names a step"
}

// Gives a step an entry, in place of any that it had.
fn Conversation.give(edit self, at: Size, entry: Entry, is_guess: Bool) fails Refusal {
  if entry.is_recovery and @steps[at].is_effort() {
    fail Refusal { advice: "write an effort's time with no label, as in 68" }
  }

  @replace(place => place == :step(at))
  @add(entry, :step(at), is_guess)
}

fn Conversation.replace(edit self, is_named: fn(Place) -> Bool) {
  for edit sent in @sent {
    if is_named(sent.place) { sent.place = :replaced }
  }
}

// Adds the next entry of the latest message.
fn Conversation.add(edit self, entry: Entry, place: Place, is_guess: Bool) {
  message_index = @message_count - 1
  position = if @sent.last() is some(last) and last.message_index == message_index {
    last.position + 1
  } else {
    0
  }

  @sent.push(Sent { message_index, position, entry, place, is_guess })
}
