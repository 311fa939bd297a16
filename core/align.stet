// Decides which entry of a reply belongs to which step.
//
// An alignment walks through the steps and the entries together, so it can't reuse or reorder an
// entry. Of all such walks, this finds the one with the lowest Cost. But if the reply has one
// unlabeled entry for each effort, the efforts get those whatever it costs.
//
// A gap is an effort that's passed over before the entries end. A runner may have forgotten a lap,
// or may not, so gaps never settle where an entry belongs. Of the walks that tie, one with the
// fewest is taken, and every entry after a gap is a guess.

part align_rules, align_proofs

import ./digits
import ./pace { Paces }
import ./plan { Step }
import ./reply { Entry }
import ./surprises { fewest }
import ./units { Range }

// `entry` is a position in the reply. `mark_guesses` says when it's a guess.
pub data Placement { entry: Size, is_guess: Bool }

// Each field only matters when those before it are tied.
data Cost {
  // A time that doesn't suit its step or has none, an effort that's passed over, or a reply that
  // stops early and doesn't end with a stop.
  surprises: Int = 0,

  // Efforts that get no entry. This gives an effort any time that would also suit a recovery.
  unreported: Int = 0,

  // Times that can't be read as on pace for their steps.
  off_pace: Int = 0,
}

Cost is Ordered

fn Cost.plus(self, other: Cost) -> Cost {
  Cost {
    surprises: @surprises + other.surprises,
    unreported: @unreported + other.unreported,
    off_pace: @off_pace + other.off_pace,
  }
}

// The moves from some step and entry that lead to the lowest cost. A walk can give the entry to the
// step, pass the step by, or set the entry aside.
data Choice { may_place: Bool, may_pass: Bool, may_set_aside: Bool }

// In a tie, an effort takes the entry, and a recovery leaves it for a later step.
fn Choice.places(self, slot: Slot) -> Bool { @may_place and (slot.is_effort or not @may_pass) }

// A step, with the ranges that every entry is tried against.
pub data Slot { is_effort: Bool, on_pace: Range, suited: Range }

// Returns what's placed on each step.
pub fn align(steps: [Step], entries: [Entry], paces: Paces) -> List<Placement?> {
  claim is_right(result, steps, entries, paces)

  slots = steps.map(step => Slot {
    is_effort: step.is_effort(),
    on_pace: paces.on_pace(step),
    suited: paces.suited(step),
  })

  prove slots == surprises.slots_for(steps, paces)

  // A time that suits both an effort and a recovery goes to the effort, but the runner may not have
  // meant that. So the search is also run without favoring efforts, to find what to ask about.
  by_pace_alone = agreed_steps(choose_moves(slots, entries, favors_efforts: false), entries.size)

  choices = choose_moves(slots, entries, favors_efforts: true)
  agreed = agreed_steps(choices, entries.size)

  positions = if has_entry_for_each_effort(steps, entries) {
    place_by_count(steps, slots, entries)
  } else if agreed.has(none) {
    // If every entry's step is agreed, there's no tie, and this would only take longer.
    break_tie(slots, choices, entries)
  } else {
    follow(slots, choices, entries)
  }

  // Stating this of the positions alone saves the prover a long search.
  prove if has_entry_for_each_effort(steps, entries) {
    is_by_count(positions, steps, entries)
  } else {
    surprises.are_fewest(positions, slots, entries)
  }

  mark_guesses(positions, slots, entries, agreed, by_pace_alone)
}

// `agreed` and `by_pace_alone` have each entry's step, where their search left no doubt of it.
fn mark_guesses(
  positions: [Size?],
  slots: [Slot],
  entries: [Entry],
  agreed: [Int?],
  by_pace_alone: [Int?],
) -> List<Placement?> {
  require positions.size == slots.size
  claim result.map(placement => placement?.entry) == positions
  claim every at, placement in result {
    if placement is some(placed) and not placed.is_guess {
      every before in 0..at { not slots[before].is_effort or result[before] is not none }
    }
  }

  first_gap = find_first_gap(positions, slots)
  has_surprise = has_surprising_effort(positions, slots, entries)
  List.filled_by(slots.size, at => positions[at].map(entry => {
    // Some walk with the lowest cost does something else with the entry.
    has_rival = agreed[entry] != at

    // The times alone wouldn't settle it here.
    has_rival_by_pace = by_pace_alone[entry] != at

    // The runner may not have forgotten that effort, and then this entry is on the wrong step.
    follows_gap = at > first_gap

    // A runner who's far off on one effort may have been on others, and those look like jogs.
    may_be_effort = has_surprise and not slots[at].is_effort and not entries[entry].is_recovery

    Placement { entry, is_guess: has_rival or has_rival_by_pace or follows_gap or may_be_effort }
  }))
}

// Returns the first effort that has no entry, which is a gap if a later step has one. If they all
// have one, it returns the number of steps.
fn find_first_gap(positions: [Size?], slots: [Slot]) -> Size {
  for at, slot in slots {
    if slot.is_effort and positions[at] is none { return at }
  }

  slots.size
}

fn has_surprising_effort(positions: [Size?], slots: [Slot], entries: [Entry]) -> Bool {
  claim result == surprises.has_surprising_effort(positions, slots, entries)

  for at, slot in slots {
    if slot.is_effort and positions[at] is some(entry) and not suits(slot, entries[entry]) {
      return true
    }
  }

  false
}

fn has_entry_for_each_effort(steps: [Step], entries: [Entry]) -> Bool {
  entries.count(entry => not entry.is_recovery) == steps.count(step => step.is_effort())
}

// Gives the unlabeled entries to the efforts, and the labeled ones between them to the recoveries
// between those efforts. Returns the position of each step's entry.
fn place_by_count(steps: [Step], slots: [Slot], entries: [Entry]) -> List<Size?> {
  require slots.size == steps.size
  claim result.size == steps.size
  claim is_in_order(result, entries.size)
  claim is_by_count(result, steps, entries)

  var positions = List<Size?>(), next = 0
  for at, step in steps {
    invariant every between in positions.size..at { not steps[between].is_effort() }
    invariant entries[..next].count(entry => not entry.is_recovery)
      == steps[..at].count(done => done.is_effort())
    invariant is_in_order(positions, next)
    invariant is_by_count(positions, steps, entries)

    if not step.is_effort() { continue }

    var own = next
    while entries[own].is_recovery {
      invariant entries[..own].count(entry => not entry.is_recovery)
        == entries[..next].count(entry => not entry.is_recovery)

      own += 1
    }

    positions += place_labeled(slots[positions.size..at], entries[..own], next)
    positions.push(own)
    next = own + 1
  }

  positions + place_labeled(slots[positions.size..], entries, next)
}

// Places as many of the entries from `start` on as there are recoveries for. The paces only choose
// which recoveries go without.
fn place_labeled(recoveries: [Slot], entries: [Entry], start: Size) -> List<Size?> {
  claim result.size == recoveries.size
  claim is_in_order(result, entries.size)
  claim every position in result {
    if position is some(entry) { entry >= start }
  }

  labeled = entries[start..].first_items(recoveries.size)
  passes = choose_passes(recoveries, labeled)
  var positions = List<Size?>(), next = 0
  for at in 0..recoveries.size {
    if next == labeled.size or passes[next][at - next] {
      positions.push(none)
    } else {
      positions.push(start + next)
      next += 1
    }
  }

  positions
}

// Every entry is to get a recovery. For each entry, and each number of recoveries that have been
// passed by before it, returns whether to pass one more. In a tie, the entry takes a later one.
fn choose_passes(recoveries: [Slot], entries: [Entry]) -> List<List<Bool>> {
  spare = recoveries.size - entries.size

  // For each number that have been passed, the lowest cost of placing the entries that remain.
  var costs = List.filled(spare + 1, Cost {}), passes = List<List<Bool>>()
  for at, entry in reverse entries {
    var row = List.filled(spare + 1, false)
    for passed in reverse 0..spare + 1 {
      slot = recoveries[at + passed]
      own = cost_to_place(slot, entry, suits(slot, entry)) else panic("a recovery takes any entry")
      place = costs[passed].plus(own)
      row[passed] = passed < spare and costs[passed + 1] <= place
      costs[passed] = if row[passed] { costs[passed + 1] } else { place }
    }

    passes.push(row)
  }

  passes.reverse()
  passes
}

// Of the walks with the lowest cost, takes one that gives an entry to every step from the first
// effort to the last, if any does. Most runners who time their jogs leave out only the last one.
// Otherwise it takes one with the fewest gaps, so a runner who stops early has no effort skipped.
fn break_tie(slots: [Slot], take choices: List<List<Choice>>, entries: [Entry]) -> List<Size?> {
  proved require heed_labels(choices, slots, entries)
  proved require are_best(choices, slots, entries) and all_have_moves(choices)
  claim result.size == slots.size
  claim is_in_order(result, entries.size)
  claim has_no_label_on_effort(result, slots, entries)
  claim surprises.are_fewest(result, slots, entries)

  keep_fewest_gaps(slots, edit choices, entries.size)
  otherwise = follow(slots, choices, entries)
  if keep_unbroken(slots, edit choices, entries.size) {
    follow(slots, choices, entries)
  } else {
    otherwise
  }
}

// Removes each move that leads to more gaps than another from the same step and entry.
fn keep_fewest_gaps(slots: [Slot], edit choices: List<List<Choice>>, entry_count: Size) {
  proved require choices.size == slots.size and every row in choices { row.size == entry_count }
  claim are_among(choices, old choices)
  claim if all_have_moves(old choices) { all_have_moves(choices) }

  // For each entry, the fewest gaps that a walk has from the next step on.
  var later = List.filled(entry_count + 1, 0)
  for step, slot in reverse slots {
    var gaps = List.filled(entry_count + 1, 0)
    for at in reverse 0..entry_count {
      gaps[at] = choices[step][at].keep_lowest(
        place: later[at + 1],
        pass: later[at] + Int(slot.is_effort),
        set_aside: gaps[at + 1],
      )
    }

    later = gaps
  }
}

// Given a number for each move, keeps just the moves that have the lowest, and returns it.
fn Choice.keep_lowest(edit self, place: Int, pass: Int, set_aside: Int) -> Int {
  var lowest = if @may_place { place } else if @may_pass { pass } else { set_aside }
  if @may_pass { lowest = min(lowest, pass) }
  if @may_set_aside { lowest = min(lowest, set_aside) }

  @may_place = @may_place and place == lowest
  @may_pass = @may_pass and pass == lowest
  @may_set_aside = @may_set_aside and set_aside == lowest
  lowest
}

// Removes each move after which some step from the first effort to the last must go without an
// entry. Returns whether any walk is left.
fn keep_unbroken(slots: [Slot], edit choices: List<List<Choice>>, entry_count: Size) -> Bool {
  proved require choices.size == slots.size and every row in choices { row.size == entry_count }
  claim are_among(choices, old choices)
  claim if result and all_have_moves(old choices) { has_no_dead_end(choices) }

  first = slots.find_where(slot => slot.is_effort) else return true
  last = slots.find_last_where(slot => slot.is_effort) else return true

  // For each entry, whether a walk is left that gets to the next step with it.
  var later = List.filled(entry_count + 1, true)
  for step in reverse 0..last + 1 {
    invariant every earlier in 0..step { choices[earlier] == (old choices)[earlier] }
    invariant if all_have_moves(old choices) {
      every at in 0..entry_count + 1 {
        if later[at] { can_go_on(choices, step, at) }
      }
    }

    invariant if all_have_moves(old choices) {
      every done in step..choices.size {
        every at in 0..entry_count { leads_on(choices, done, at) }
      }
    }

    var is_open = List.filled(entry_count + 1, false)
    edit row = choices[step]
    for at in reverse 0..entry_count {
      invariant is_among(row, (old choices)[step])
      invariant every done in at..entry_count {
        is_open[done] == has_move(row[done])
          and (if row[done].may_place { later[done + 1] })
          and (if row[done].may_pass { later[done] })
          and (if row[done].may_set_aside { is_open[done + 1] })
      }

      edit choice = row[at]
      choice.may_place = choice.may_place and later[at + 1]
      choice.may_pass = choice.may_pass and step < first and later[at]
      choice.may_set_aside = choice.may_set_aside and is_open[at + 1]
      is_open[at] = choice.may_place or choice.may_pass or choice.may_set_aside
    }

    later = is_open
  }

  later[0]
}

// Takes one walk through the choices, and returns the position of each step's entry.
fn follow(slots: [Slot], choices: [List<Choice>], entries: [Entry]) -> List<Size?> {
  proved require heed_labels(choices, slots, entries)
  claim result.size == slots.size
  claim is_in_order(result, entries.size)
  claim has_no_label_on_effort(result, slots, entries)
  spec is_sound = are_best(choices, slots, entries) and has_no_dead_end(choices)
  claim if is_sound { surprises.are_fewest(result, slots, entries) }

  var positions = List<Size?>(), entry = 0
  for at, slot in slots {
    invariant positions.size == at and entry <= entries.size
    invariant if is_sound {
      can_go_on(choices, at, entry) and is_on_course(positions, slots, entries, entry)
    }

    row = choices[at]
    while entry < entries.size and row[entry].may_set_aside and not row[entry].places(slot) {
      invariant entry <= entries.size
      invariant if is_sound {
        can_go_on(choices, at, entry) and is_on_course(positions, slots, entries, entry)
      }

      entry += 1
    }

    if entry < entries.size and row[entry].places(slot) {
      positions.push(entry)
      entry += 1
    } else {
      positions.push(none)
    }
  }

  proof stopping_counts_once(positions, slots, entries)
  positions
}

// Returns a Choice for each step and entry, working back from the end of the session.
fn choose_moves(slots: [Slot], entries: [Entry], favors_efforts: Bool) -> List<List<Choice>> {
  claim heed_labels(result, slots, entries)
  claim all_have_moves(result)
  claim are_best(result, slots, entries)

  // For each entry, the lowest cost of aligning the entries from it on with the later steps.
  var later = List.filled_by(entries.size + 1, entry => Cost { surprises: entries.size - entry })

  var choices = List<List<Choice>>(), stopping = Cost {}
  ends_with_stop = entries.last()?.mark == :stop

  for step, slot in reverse slots {
    invariant stopping.surprises == surprises.for_stopping(slots, entries, step)
    invariant every at, cost in later { cost.surprises == fewest(slots, entries, step, at) }

    invariant every back, done in choices {
      every at, choice in done { is_best(choice, slots, entries, slots.size - 1 - back, at) }
    }

    passing = if slot.is_effort {
      Cost { surprises: 1, unreported: Int(favors_efforts) }
    } else {
      Cost {}
    }

    // Stopping early is one surprise, however many efforts are left, unless the runner said so.
    if slot.is_effort {
      stopping = Cost { ..stopping.plus(passing), surprises: Int(not ends_with_stop) }
    }

    var costs = List.filled(entries.size + 1, stopping), row = List<Choice>()
    for at, entry in reverse entries {
      invariant row.size == entries.size - at
      invariant every back, choice in row {
        not (choice.may_place and slot.is_effort and entries[entries.size - 1 - back].is_recovery)
      }

      invariant every choice in row { has_move(choice) }
      invariant every done in at..entries.size + 1 {
        costs[done].surprises == fewest(slots, entries, step, done)
      }

      invariant every back, choice in row {
        is_best(choice, slots, entries, step, entries.size - 1 - back)
      }

      is_suited = suits(slot, entry)
      pass = later[at].plus(passing)
      place = cost_to_place(slot, entry, is_suited).map(cost => later[at + 1].plus(cost))
      set_aside = cost_to_set_aside(slot, entry, is_suited).map(cost => costs[at + 1].plus(cost))

      var lowest = pass
      if place is some(cost) and cost < lowest { lowest = cost }
      if set_aside is some(cost) and cost < lowest { lowest = cost }

      costs[at] = lowest
      row.push(Choice {
        may_place: place == lowest,
        may_pass: pass == lowest,
        may_set_aside: set_aside == lowest,
      })
    }

    row.reverse()
    choices.push(row)
    later = costs
  }

  choices.reverse()
  choices
}

// Returns none for a recovery's time on an effort.
fn cost_to_place(slot: Slot, entry: Entry, is_suited: Bool) -> Cost? {
  if entry.is_recovery and slot.is_effort { return none }
  Cost { surprises: Int(not is_suited), off_pace: Int(not is_on_pace(slot, entry)) }
}

// An entry is only left out if it doesn't suit the next effort, or a slow lap could be hidden.
fn cost_to_set_aside(slot: Slot, entry: Entry, is_suited: Bool) -> Cost? {
  if slot.is_effort and (entry.is_recovery or not is_suited) { Cost { surprises: 1 } } else { none }
}

fn suits(slot: Slot, entry: Entry) -> Bool {
  claim result == surprises.is_suited(slot, entry)

  :time(written) = entry.mark else return true
  digits.fitting(written, slot.suited) is not :nothing
}

fn is_on_pace(slot: Slot, entry: Entry) -> Bool {
  :time(written) = entry.mark else return true
  if slot.on_pace.has(written.face) { return true }

  match digits.fitting(written, slot.on_pace) {
    :nothing => false
    :one(_) => true

    // A digit or two fit a jog's wide range in many ways, which is no sign that they belong to it.
    :several(_, _) => slot.is_effort
  }
}

// Follows every walk that has the lowest cost, and returns each entry's step if they all agree on
// it.
fn agreed_steps(choices: [List<Choice>], entry_count: Size) -> List<Int?> {
  var steps: List<Int?> = List.filled(entry_count, none)
  var is_in_doubt = List.filled(entry_count, false)

  // Which entries could be next when a walk gets to the step.
  var reached = List.filled(entry_count + 1, false)
  reached[0] = true

  for step, row in choices {
    var next = List.filled(entry_count + 1, false)
    for at, choice in row {
      if not reached[at] { continue }
      if choice.may_pass { next[at] = true }
      if choice.may_place {
        next[at + 1] = true
        if steps[at] is none { steps[at] = step } else { is_in_doubt[at] = true }
      }

      if choice.may_set_aside {
        reached[at + 1] = true
        is_in_doubt[at] = true
      }
    }

    reached = next
  }

  // A walk that runs out of steps leaves out all the entries that it hasn't come to.
  first_left_over = reached.find(true) else entry_count
  List.filled_by(entry_count, at => if is_in_doubt[at] or at >= first_left_over {
    none
  } else {
    steps[at]
  })
}
