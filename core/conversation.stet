// Keeps track of what becomes of each entry, as a runner's messages take effect in turn.

part conversation_rules

import ./align { Placement }
import ./message { Heading, Message, Section }
import ./pace { Paces }
import ./plan { Step }
import ./questions
import ./reply { Entry }
import ./running
import ./splits { Filed, Report, Split }
import ./totals

// `step` holds a position among the session's steps.
pub type Place = step(Size) | left_over | replaced

pub data Sent {
  message_index: Size,
  position: Size,
  entry: Entry,
  place: Place,
  is_guess: Bool,

  // The runner has said "ok" to it as a likely typo, or as a leftover.
  is_confirmed: Bool = false,
}

pub fn Sent.report(self) -> Report {
  Report { message_index: @message_index, position: @position, text: @entry.text }
}

fn Sent.filed(self) -> Filed {
  Filed { report: @report(), mark: @entry.mark, is_guess: @is_guess, is_confirmed: @is_confirmed }
}

// Why a message that can be read doesn't fit the session, and what to write instead.
pub data Refusal { advice: Text }

pub type Conversation {
  pub readonly steps: List<Step>,
  pub readonly set_numbers: List<Int>,
  pub readonly paces: Paces,
  pub readonly message_count: Size = 0,

  // Every entry so far, in the order sent.
  pub readonly sent: List<Sent> = [],

  // Where the latest message's entries start in `sent`.
  latest_start: Size = 0,
}
  claim @set_numbers.size == @steps.size and @set_numbers.is_sorted()
  claim is_numbered(@sent, @message_count, @latest_start)
  claim is_in_order_sent(@sent)
  claim fit_steps(@sent, @steps)

pub fn Conversation.new(
  take steps: List<Step>,
  take set_numbers: List<Int>,
  paces: Paces,
) -> Conversation {
  proved require set_numbers.size == steps.size and set_numbers.is_sorted()

  Conversation { steps, set_numbers, paces }
}

// Reads every entry that has a step. No reading is kept, since each depends on those before it.
pub fn Conversation.splits(self) -> List<Split> {
  claim result.map(split => split.step) == @steps and is_reading_of(result, @sent)
  claim splits.are_judged_by(result, @paces) and splits.are_runnable(result)
  claim every split in result { splits.has_runnable_range(split, @paces) }
  claim running.are_run_as_reported(result)

  var filed: List<Filed?> = List.filled(@steps.size, none)
  for index, sent in @sent {
    invariant every done in 0..index {
      if @sent[done].place is :step(at) { filed[at] == @sent[done].filed() }
    }

    invariant every at, held in filed {
      held is none or any done in 0..index { @sent[done].place is :step(own) and own == at }
    }

    if sent.place is :step(at) { filed[at] = sent.filed() }
  }

  splits.read_all(@steps, filed, @paces)
}

pub fn Conversation.reports_at(self, place: Place) -> List<Report> {
  claim are_reports_at(result, @sent, place)

  @sent.filter_map(sent => if sent.place == place { sent.report() } else { none })
}

pub fn Conversation.unconfirmed_leftovers(self) -> List<Report> {
  claim result == open_leftovers(@sent)

  @sent.filter_map(sent => {
    if sent.place == :left_over and not sent.is_confirmed { sent.report() } else { none }
  })
}

// After a refusal, the conversation is of no further use.
pub fn Conversation.hear(edit self, said: Message) fails Refusal {
  claim @message_count == old @message_count + 1 and @latest_start == (old @sent).size
  claim if succeeds { is_extended(@sent, old @sent, said.entries()) }

  // An entry never moves to another step.
  claim if succeeds {
    every at, earlier in old @sent {
      @sent[at].place == earlier.place or @sent[at].place == :replaced
    }
  }

  // A message replaces just the entries that it answers or names, and "ok" replaces none.
  claim if succeeds {
    every at, earlier in old @sent {
      match said {
        :plain(_) =>
          is_replaced_if(is_asked_about(earlier.place, (old self).splits()), @sent[at], earlier)
        :headed(sections) => is_replaced_if(
          sections.any(section => names(section.heading, earlier.place, @steps, @set_numbers)),
          @sent[at],
          earlier,
        )
        :ok => is_confirmed_from(@sent[at], earlier, (old self).splits())
      }
    }
  }

  // A stop only takes an entry's place if a heading puts it there.
  claim if said is :plain(entries) and entries.any(entry => entry.mark == :stop) {
    every at, earlier in old @sent { @sent[at] == earlier }
  }

  // Recoveries' entries alone never cost a runner an effort's.
  claim if succeeds and said.entries().all(entry => entry.is_recovery) {
    keeps_efforts(@sent, old @sent, @steps)
  }

  // A reply that comes first is never refused, and is aligned with the whole plan.
  claim if said is :plain(entries) and old @message_count == 0 {
    succeeds and is_just_reply(self, entries)
  }

  // A first reply is doubted as if it had the heading "all".
  claim if said is :plain(_) and (old @sent).is_empty() {
    doubts_after_gap(:all, @sent, @steps, @set_numbers)
  }

  // Saying "ok" never changes a time or a total.
  claim if said is :ok { splits.have_same_times(@splits(), (old self).splits()) } by {
    splits.reading_is_settled(@splits(), (old self).splits(), @paces, @steps.size)
  }

  claim if said is :ok {
    totals.add_up(@splits()) == totals.add_up((old self).splits())
  } by {
    totals.follow_from_times(@splits(), (old self).splits())
  }

  @message_count += 1
  @latest_start = @sent.size
  match said {
    :plain(entries) => if @sent.is_empty() {
      @place(entries, 0, @steps.size)
    } else {
      @answer(entries)
    }
    :headed(sections) => for done, section in sections {
      invariant is_extended(@sent, old @sent, sections[..done].flat_map(each => each.entries))

      // The headings so far have replaced just the earlier entries that they name.
      invariant every at, earlier in old @sent {
        is_replaced_if(
          sections[..done].any(each => names(each.heading, earlier.place, @steps, @set_numbers)),
          @sent[at],
          earlier,
        )
      }

      @follow(section)
    }
    :ok => @confirm()
  }
}

fn Conversation.confirm(edit self) {
  claim is_extended(@sent, old @sent, [])
  claim every at, earlier in old @sent {
    is_confirmed_from(@sent[at], earlier, (old self).splits())
  }

  before = @splits()
  for edit sent in @sent {
    match sent.place {
      :step(at) => {
        sent.is_guess = false
        if questions.is_likely_typo(before[at]) { sent.is_confirmed = true }
      }
      :left_over => sent.is_confirmed = true
      :replaced => {}
    }
  }
}

fn Conversation.follow(edit self, section: Section) fails Refusal {
  claim if succeeds { is_extended(@sent, old @sent, section.entries) }
  claim if succeeds {
    keeps_to(section.heading, @sent[(old @sent).size..], @steps, @set_numbers)
  }

  claim if succeeds {
    doubts_after_gap(section.heading, @sent[(old @sent).size..], @steps, @set_numbers)
  }

  claim if section.entries.all(entry => entry.is_recovery) {
    keeps_efforts(@sent, old @sent, @steps)
  }

  claim if succeeds {
    every at, earlier in old @sent {
      is_replaced_if(
        names(section.heading, earlier.place, @steps, @set_numbers),
        @sent[at],
        earlier,
      )
    }
  }

  match section.heading {
    :all => {
      @refuse_to_clear_efforts(section.entries, 0, @steps.size)
      @replace(_ => true)
      @place(section.entries, 0, @steps.size)
    }
    :set(number) => {
      (start, end) = @find_set(number)
      @refuse_to_clear_efforts(section.entries, start, end)
      @replace(place => place is :step(at) and start <= at < end)
      @place(section.entries, start, end)
    }
    :effort(set, number) => @give(@find_effort(set, number), section.entries[0], is_guess: false)
  }
}

// Labeled entries can't go to efforts. So if a heading has no others, the efforts from `start` up
// to `end` would lose their entries and get none back.
fn Conversation.refuse_to_clear_efforts(self, entries: [Entry], start: Size, end: Size)
    fails Refusal {
  if not entries.all(entry => entry.is_recovery) { return }

  if @sent.any(sent => sent.place is :step(at) and start <= at < end and @steps[at].is_effort()) {
    fail Refusal { advice: `send the efforts too, as in "set 1: 67 68 69 70 cd 10:00"` }
  }
}

fn Conversation.set_count(self) -> Int { @set_numbers.last() else panic("a plan has a step") }

// Returns where a set's steps start and end.
fn Conversation.find_set(self, number: Int) -> (Size, Size) fails Refusal {
  claim fails == not @set_numbers.has(number)
  claim if succeeds {
    result.0 < result.1 <= @steps.size
      and every at, set in @set_numbers { (set == number) == (result.0 <= at < result.1) }
  }

  start = @set_numbers.find(number) else fail Refusal {
    advice: "there's no set {number}; write {numbers_up_to(@set_count(), "set")}",
  }

  (start, @set_numbers.partition_point(set => set <= number))
}

fn Conversation.find_effort(self, set: Int?, number: Int) -> Size fails Refusal {
  claim if succeeds {
    efforts_of(set else 1, @steps, @set_numbers).get(number - 1) == result
  }

  if set is none and @set_count() > 1 {
    fail Refusal { advice: "say which set, as in \"set 1 effort {number}:\"" }
  }

  set_number = set else 1
  _ = @find_set(set_number)
  efforts = List
    .filled_by(@steps.size, at => at)
    .filter(at => @steps[at].is_effort() and @set_numbers[at] == set_number)
  prove efforts == efforts_of(set_number, @steps, @set_numbers)
  if efforts.get(number - 1) is some(at) { return at }

  instead = if efforts.is_empty() {
    "just \"set {set_number}:\""
  } else {
    numbers_up_to(efforts.size, "effort")
  }

  fail Refusal { advice: "set {set_number} has no effort {number}; write {instead}" }
}

fn numbers_up_to(last: Int, noun: Str) -> Text {
  if last == 1 { "{noun} 1" } else { "one from {noun} 1 to {noun} {last}" }
}

// Places entries as if the steps from `start` up to `end` were the whole plan.
fn Conversation.place(edit self, entries: [Entry], start: Size, end: Size) {
  proved require are_free(@sent, start, end)
  claim is_extended(@sent, old @sent, entries)
  claim @sent[..(old @sent).size] == old @sent
  claim is_placed_as(
    @sent[(old @sent).size..],
    align.align(@steps[start..end], entries, @paces),
    start,
  )

  placements = align.align(@steps[start..end], entries, @paces)
  for position, entry in entries {
    invariant is_extended(@sent, old @sent, entries[..position])
    invariant is_placed_as(@sent[(old @sent).size..], placements, start)

    if placements.find_where(placement => placement?.entry == position) is some(at) {
      @add(entry, :step(start + at), is_guess: placements[at]?.is_guess == true)
    } else {
      @add(entry, :left_over, is_guess: false)
    }
  }
}

fn Conversation.answer(edit self, entries: [Entry]) fails Refusal {
  claim if entries.any(entry => entry.mark == :stop) { fails and @sent == old @sent }
  claim if succeeds { is_extended(@sent, old @sent, entries) }
  claim if succeeds {
    every at, earlier in old @sent {
      is_replaced_if(is_asked_about(earlier.place, (old self).splits()), @sent[at], earlier)
    }
  }

  // A runner who sends a stop is saying where they ended, and not what an earlier time was.
  if entries.any(entry => entry.mark == :stop) {
    fail Refusal { advice: `say which step you stopped at, as in "set 1 effort 4: stop"` }
  }

  before = @splits()
  asked = List.filled_by(before.size, at => at).filter(at => questions.awaits_answer(before[at]))
  prove every at, split in before { asked.has(at) == questions.awaits_answer(split) }

  if entries.size != asked.size { fail Refusal { advice: advice_on_answers(asked.size) } }

  for number, at in asked {
    invariant every index, earlier in old @sent {
      is_replaced_if(
        earlier.place is :step(own) and asked[..number].has(own),
        @sent[index],
        earlier,
      )
    }

    @give(at, entries[number], is_guess: before[at].is_guess)
  }
}

fn advice_on_answers(questions: Size) -> Text {
  headings = `write a heading first, as in "set 1 effort 2: 68", "set 1: 67 8 9" or "all: 67 8 9"`
  if questions == 0 { return "no question names a step; {headings}" }

  entries = questions.with_noun("entry", "entries")
  "send {entries}, one for each question that names a step, or {headings}"
}

// Gives a step an entry, in place of any that it had.
fn Conversation.give(edit self, at: Size, entry: Entry, is_guess: Bool) fails Refusal {
  require at < @steps.size
  claim if succeeds { is_extended(@sent, old @sent, [entry]) }
  claim if succeeds {
    @sent.last() is some(given) and given.place == :step(at) and given.is_guess == is_guess
  }

  claim if succeeds {
    every index, earlier in old @sent {
      is_replaced_if(earlier.place == :step(at), @sent[index], earlier)
    }
  }

  if entry.is_recovery and @steps[at].is_effort() {
    fail Refusal { advice: "write an effort's time with no label, as in 68" }
  }

  @replace(place => place == :step(at))
  @add(entry, :step(at), is_guess)
}

fn Conversation.replace(edit self, is_named: pure fn(Place) -> Bool) {
  claim @sent.size == (old @sent).size and every at, earlier in old @sent {
    is_replaced_if(is_named(earlier.place), @sent[at], earlier)
  }

  for edit sent in @sent {
    if is_named(sent.place) { sent.place = :replaced }
  }
}

// Adds the next entry of the latest message.
fn Conversation.add(edit self, entry: Entry, place: Place, is_guess: Bool) {
  proved require if place is :step(at) {
    at < @steps.size
      and are_free(@sent, at, at + 1)
      and not (entry.is_recovery and @steps[at].is_effort())
  }

  position = @sent.size - @latest_start
  @sent.push(Sent { message_index: @message_count - 1, position, entry, place, is_guess })
}
