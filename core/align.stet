// Decides which entry of a reply belongs to which step.
//
// An alignment walks through the steps and the entries together, so it can't reuse or reorder an
// entry. Of all such walks, this finds the one with the lowest Cost.

import ./digits
import ./pace { Paces }
import ./plan { Step }
import ./reply { Entry }
import ./units { Range }

// `entry` is a position in the reply. It's a guess if another alignment with as few surprises would
// do something else with that entry.
pub data Placement { entry: Size, is_guess: Bool }

// Each field only matters when those before it are tied.
data Cost {
  // A time that doesn't suit its step or has none, an effort that's passed over, or a reply that
  // stops early.
  surprises: Int = 0,

  // Efforts that get no entry. This gives an effort any time that would also suit a recovery.
  unreported: Int = 0,
  off_pace: Int = 0,
}

Cost is Ordered

fn Cost.plus(self, other: Cost) -> Cost {
  Cost {
    surprises: @surprises + other.surprises,
    unreported: @unreported + other.unreported,
    off_pace: @off_pace + other.off_pace,
  }
}

// Give the next entry to the next step, leave that step without one, or leave that entry out.
type Move = place | pass | set_aside

// The best move from some step and entry, and which moves lead to as few surprises as it does.
data Choice { best: Move, may_place: Bool, may_pass: Bool, may_set_aside: Bool }

// A step, with the ranges that every entry is tried against.
data Slot { is_effort: Bool, expected: Range, plausible: Range }

// Returns what's placed on each step.
pub fn align(steps: [Step], entries: [Entry], paces: Paces) -> List<Placement?> {
  claim result.size == steps.size
  claim is_in_order(result, entries.size)

  slots = steps.map(step => Slot {
    is_effort: step.is_effort(),
    expected: paces.expected(step),
    plausible: paces.plausible(step),
  })

  choices = choose_moves(slots, entries)
  guesses = find_guesses(choices, entries.size)

  var placements = List<Placement?>(), entry = 0
  for at in 0..steps.size {
    row = choices[at]
    while entry < entries.size and row[entry].best == :set_aside { entry += 1 }

    if entry < entries.size and row[entry].best == :place {
      placements.push(Placement { entry, is_guess: guesses[entry] })
      entry += 1
    } else {
      placements.push(none)
    }
  }

  placements
}

// Each placement is of one of the entries, and of a later one than any placement before it.
pub spec fn is_in_order(placements: [Placement?], entry_count: Int) -> Bool {
  every at, placement in placements {
    if placement is some(later) {
      later.entry < entry_count and every before in 0..at {
        if placements[before] is some(earlier) { earlier.entry < later.entry }
      }
    }
  }
}

// Returns a Choice for each step and entry, working back from the end of the session.
fn choose_moves(slots: [Slot], entries: [Entry]) -> List<List<Choice>> {
  // For each entry, the lowest cost of aligning the entries from it on with the later steps.
  var later = List.filled_by(entries.size + 1, entry => Cost { surprises: entries.size - entry })
  var choices = List<List<Choice>>(), efforts_left = 0

  for slot in slots.reversed() {
    efforts_left += Int(slot.is_effort)
    stop_early = Cost { surprises: Int(efforts_left > 0), unreported: efforts_left }

    var costs = List.filled(entries.size + 1, stop_early), row = List<Choice>()
    for at, entry in reverse entries {
      (cost, choice) = choose(slot, entry, later[at + 1], later[at], costs[at + 1])
      costs[at] = cost
      row.push(choice)
    }

    row.reverse()
    choices.push(row)
    later = costs
  }

  choices.reverse()
  choices
}

// Weighs the three moves, given the lowest cost of what's left after each.
fn choose(
  slot: Slot,
  entry: Entry,
  after_place: Cost,
  after_pass: Cost,
  after_set_aside: Cost,
) -> (Cost, Choice) {
  is_barred = entry.is_recovery and slot.is_effort
  suits = not is_barred and may_be_in(entry, slot.plausible)
  placing = Cost { surprises: Int(not suits), off_pace: Int(not may_be_in(entry, slot.expected)) }
  passing = Cost { surprises: Int(slot.is_effort), unreported: Int(slot.is_effort) }

  pass = after_pass.plus(passing)
  place: Cost? = if is_barred { none } else { after_place.plus(placing) }

  // A time that suits the next effort is never left out, or a slow one could be hidden.
  set_aside: Cost? = if slot.is_effort and not suits {
    after_set_aside.plus(Cost { surprises: 1 })
  } else {
    none
  }

  // In a tie, an effort takes the entry, and a recovery leaves it for a later step.
  var best = Move.pass, lowest = pass
  if set_aside is some(cost) and cost <= lowest {
    best = :set_aside
    lowest = cost
  }

  if place is some(cost) and (cost < lowest or (cost == lowest and slot.is_effort)) {
    best = :place
    lowest = cost
  }

  choice = Choice {
    best,
    may_place: place?.surprises == lowest.surprises,
    may_pass: pass.surprises == lowest.surprises,
    may_set_aside: set_aside?.surprises == lowest.surprises,
  }

  (lowest, choice)
}

fn may_be_in(entry: Entry, range: Range) -> Bool {
  written = entry.time else return true
  digits.fitting(written, range) is not :nothing
}

// Follows every alignment that has the fewest surprises, and returns whether they disagree about
// each entry.
fn find_guesses(choices: [List<Choice>], entry_count: Size) -> List<Bool> {
  var places = List.filled(entry_count, 0), is_left_out = List.filled(entry_count, false)

  // Which entries could be next when the walk gets to a step.
  var reached = List.filled(entry_count + 1, false)
  reached[0] = true

  for row in choices {
    var next = List.filled(entry_count + 1, false)
    for at, choice in row {
      if not reached[at] { continue }
      if choice.may_pass { next[at] = true }
      if choice.may_place {
        next[at + 1] = true
        places[at] += 1
      }

      if choice.may_set_aside {
        reached[at + 1] = true
        is_left_out[at] = true
      }
    }

    reached = next
  }

  // A walk that runs out of steps leaves out all the entries that it hasn't come to.
  if reached.find(true) is some(first) {
    for edit left_out in is_left_out[first..] { left_out = true }
  }

  List.filled_by(entry_count, at => places[at] + Int(is_left_out[at]) > 1)
}
