// Compares drawn conversations with a plain model of the rules. The model keeps an entry on each
// step, and only asks `complete` how one reply is placed and read.

import ../core/session { Session }
import ../core/splits { Report, Split }
import ../core/totals { Totals }
import ../core/units { Meters }
import ../shorthand { Options, complete, complete_conversation }

const whole_plan = "wu 400, 2x(400 @68, jog 200), 400, 400, rest 60, 2x400 @68"
const step_count = 10
const step_meters = [400, 400, 200, 400, 200, 400, 400, 0, 400, 400]

table Group | number: Int | shorthand: Str                 | start: Size | efforts: List<Size> {
  first     | 1           | "wu 400, 2x(400 @68, jog 200)" | 0           | [1, 3]
  second    | 2           | "400, 400, rest 60"            | 5           | [5, 6]
  third     | 3           | "2x400 @68"                    | 8           | [8, 9]
}

table Word | label: Str | time: Str {
  lap      | ""         | "67"
  digit    | ""         | "8"
  seconds  | ""         | "58"
  quick    | ""         | "0:35"
  slow     | ""         | "1:45"
  typo     | ""         | "680"
  too_fast | ""         | "0:08"
  missed   | ""         | "x"
  stop     | ""         | "stop"
  jogged   | "jog "     | "70"
  jog_stop | "jog "     | "DNF"
}

fn Word.is_labeled(self) -> Bool { self is :jogged | :jog_stop }

fn Word.is_stop(self) -> Bool { self is :stop | :jog_stop }

fn spelled(words: [Word]) -> Text { words.map(word => word.label + word.time).join(", ") }

type Words = List<Word> where 1 <= it.size <= 7
type Number = Int where 1 <= it <= 2
type Part = all(Words) | set(Group, Words) | effort(Group, Number, Word)
type Parts = List<Part> where 1 <= it.size <= 3

// `answers` sends just as many of its words as there are questions for.
type Turn = entries(Words) | answers([Word; 10]) | headed(Parts) | ok
type Turns = List<Turn> where it.size <= 12

fn Part.text(self) -> Text {
  match self {
    :all(words) => "all: {spelled(words)}"
    :set(group, words) => "set {group.number}: {spelled(words)}"
    :effort(group, number, word) => "set {group.number} effort {number}: {spelled([word])}"
  }
}

data Held { report: Report, word: Word, is_guess: Bool = false, is_confirmed: Bool = false }
data Refused {}

data Model {
  messages: List<Text> = [],
  position: Size = 0,
  steps: List<Held?> = List.filled(step_count, none),
  leftovers: List<Held> = [],
  replaced: List<Report> = [],

  // Every reply and heading so far would be placed in the same way with "missed" for each stop.
  is_placed_as_missed: Bool = true,
}

fn is_effort(step: Int) -> Bool { Group.all.any(group => group.efforts.any(at => at == step)) }

// A reply with an entry for every step, and a label on each recovery's, can be placed in one way.
fn Model.read(self) -> List<Split> {
  words = List.filled_by(step_count, step => {
    (if is_effort(step) { "" } else { "jog " }) + (@steps[step]?.word.time else "x")
  })

  complete(whole_plan, words.join(" "), Options {}).splits
}

fn is_likely_typo(split: Split) -> Bool {
  time = split.outcome.time() else return false
  split.step.is_effort()
    and not (split.allowed.fastest * 75 <= time * 100 <= split.allowed.slowest * 125)
}

fn is_stop(held: Held?) -> Bool { held is some(entry) and entry.word.is_stop() }

fn is_time(held: Held?) -> Bool {
  held is some(entry) and entry.word != :missed and not is_stop(held)
}

// The runner did every step before the first stop, and each stretch from a time to a time that has
// no stop in it.
fn Model.was_run(self, step: Int) -> Bool {
  for first in 0..=step {
    for last in step..step_count {
      if is_time(@steps[first])
          and is_time(@steps[last])
          and not @steps[first..=last].any(is_stop) {
        return true
      }
    }
  }

  not @steps[..=step].any(is_stop)
}

fn Model.steps_run(self, start: Size, end: Size) -> List<Int> {
  List.filled_by(end - start, at => start + at).filter(step => @was_run(step))
}

fn Model.asked_steps(self) -> List<Int> {
  splits = @read()
  List.filled_by(step_count, step => step).filter(step => {
    splits[step].outcome is :ambiguous | :unfit
      or (is_likely_typo(splits[step]) and @steps[step]?.is_confirmed == false)
  })
}

fn Model.next(edit self, word: Word) -> Held {
  report = Report { message_index: @messages.size, position: @position, text: spelled([word]) }
  @position += 1
  Held { report, word }
}

fn Model.put(edit self, step: Int, held: Held?) {
  if @steps[step] is some(earlier) { @replaced.push(earlier.report) }
  @steps[step] = held
}

fn Model.give(edit self, step: Int, word: Word, is_guess: Bool) {
  if word.is_labeled() and is_effort(step) { fail Refused {} }
  @put(step, Held { ..@next(word), is_guess })
}

fn placing(session: Session) -> List<(Size?, Bool)> {
  session.splits.map(split => (split.report?.position, split.is_guess))
}

fn Model.place(edit self, shorthand: Str, start: Size, words: [Word]) {
  alone = complete(shorthand, spelled(words), Options {})
  if placing(alone) != placing(complete(shorthand, as_missed(spelled(words)), Options {})) {
    expect words[words.size - 1].is_stop()
    @is_placed_as_missed = false
  }

  new = words.map(word => @next(word))
  for at, split in alone.splits {
    replaces_effort = is_effort(start + at) and @steps[start + at] is not none
    if replaces_effort and words.all(word => word.is_labeled()) { fail Refused {} }

    @put(start + at, split.report.map(report => Held {
      ..new[report.position],
      is_guess: split.is_guess,
    }))
  }

  @leftovers += alone.leftovers.map(report => new[report.position])
}

fn Model.follow(edit self, part: Part) {
  match part {
    :all(words) => {
      @replaced += @leftovers.map(held => held.report)
      @leftovers.clear()
      @place(whole_plan, 0, words)
    }
    :set(group, words) => @place(group.shorthand, group.start, words)
    :effort(group, number, word) => @give(group.efforts[number - 1], word, is_guess: false)
  }
}

fn Model.take_entries(edit self, words: [Word]) {
  if @steps.all(held => held is none) and @leftovers.is_empty() {
    return @place(whole_plan, 0, words)
  }

  asked = @asked_steps()
  if words.size != asked.size or words.any(word => word.is_stop()) { fail Refused {} }
  for at, step in asked {
    @give(step, words[at], is_guess: @steps[step]?.is_guess == true)
  }
}

fn Model.confirm(edit self) {
  for step, split in @read() {
    if edit @steps[step] is some(held) {
      held.is_guess = false
      held.is_confirmed = held.is_confirmed or is_likely_typo(split)
    }
  }

  for edit held in @leftovers { held.is_confirmed = true }
}

fn Model.text_of(self, turn: Turn) -> Text {
  match turn {
    :entries(words) => spelled(words)
    :answers(words) => spelled(words[..@asked_steps().size])
    :headed(parts) => parts.map(part => part.text()).join(" ")
    :ok => "ok"
  }
}

fn Model.after(self, turn: Turn) -> Model {
  var next = Model { ..self, position: 0 }
  match turn {
    :entries(words) => next.take_entries(words)
    :answers(words) => next.take_entries(words[..@asked_steps().size])
    :headed(parts) => for part in parts { next.follow(part) }
    :ok => next.confirm()
  }

  next.messages.push(@text_of(turn))
  next
}

fn expect_same(session: Session, model: Model) {
  for step, split in model.read() {
    expect session.splits[step]
      == if model.steps[step] is some(held) {
        Split {
          ..split,
          report: held.report,
          is_guess: held.is_guess,
          is_confirmed: held.is_confirmed,
        }
      } else {
        Split { ..split, report: none, outcome: :unreported, is_guess: false }
      }
  }

  expect session.leftovers == model.leftovers.map(held => held.report)
  expect session.replaced
    == model.replaced.sorted_by(report => (report.message_index, report.position))

  guesses = model.steps.filter_map(held => held).filter(held => held.is_guess)
  unconfirmed = model.leftovers.filter(held => not held.is_confirmed)
  var asked =
    model.asked_steps().map(step => quoted(model.steps[step..=step].filter_map(held => held)))
  if not guesses.is_empty() { asked.push("step for {quoted(guesses)}?") }
  if not unconfirmed.is_empty() { asked.push("step is {quoted(unconfirmed)} for?") }

  expect session.questions.size == asked.size
  for at, words in asked { expect session.questions[at].contains(words) }
}

fn expect_same_running(session: Session, model: Model) {
  for step, split in session.splits { expect split.was_run == model.was_run(step) }
  for set in session.sets {
    expect_meters_run(set.totals, set.summary, set.start, set.end, model)
    expect set.summary.contains(": not run;") == model.steps_run(set.start, set.end).is_empty()
  }

  total_line = session.summary.lines()[session.sets.size]
  expect_meters_run(session.totals, total_line, 0, step_count, model)
}

fn expect_meters_run(sums: Totals, line: Str, start: Size, end: Size, model: Model) {
  var efforts = 0, recoveries = 0
  run = model.steps_run(start, end)
  for step in run {
    if is_effort(step) { efforts += step_meters[step] } else { recoveries += step_meters[step] }
  }

  expect sums.effort_meters_run == Meters(efforts)
  expect sums.recovery_meters_run == Meters(recoveries)
  if run.size < end - start {
    expect line.ends_with("; ran {efforts + recoveries} m")
  } else {
    expect not line.contains("ran")
  }
}

// Apart from what was run, a session is just as it would be with "missed" for each stop.
fn expect_same_as_missed(session: Session, messages: [Text]) {
  missed = complete_conversation(whole_plan, messages.map(text => as_missed(text)), Options {})
  expect missed.splits == session.splits.map(split => Split {
    ..split,
    report: split.report.map(report => Report { ..report, text: as_missed(report.text) }),
    outcome: if split.outcome == :stopped { :missed } else { split.outcome },
    was_run: true,
  })

  for at, line in session.summary.lines() {
    expected = missed.summary.lines()[at]
    (kept, _) = line.cut_text("; ran ")
    (heading, figures) = kept.cut_text("not run")
    if figures is some(rest) {
      expect expected.starts_with(heading) and expected.ends_with(rest)
    } else {
      expect as_missed(kept) == expected
    }
  }
}

fn as_missed(text: Str) -> Text { text.replace("stop", "missed").replace("DNF", "missed") }

fn quoted(entries: [Held]) -> Text { entries.map(held => "\"{held.report.text}\"").join(", ") }

// A refused message is dropped, as a service would drop it.
test "a conversation is the model's after every message" (turns: Turns) {
  var model = Model {}, before = complete(whole_plan, "", Options {})
  for turn in turns {
    messages = model.messages + [model.text_of(turn)]
    model = model.after(turn) catch _ {
      _ = complete_conversation(whole_plan, messages, Options {}) catch e {
        expect e.source == :reply and e.message_index == messages.size - 1
        continue
      }

      panic("the last message should have been refused")
    }

    session = complete_conversation(whole_plan, messages, Options {})
    expect_same(session, model)
    expect_same_running(session, model)
    if model.is_placed_as_missed { expect_same_as_missed(session, messages) }
    if turn == :ok {
      expect session.totals == before.totals and session.sets == before.sets
    }

    before = session
  }
}
