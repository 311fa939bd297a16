// Says how good an alignment has to be. Only claims use this, so it can be slow and plain.

import ./align { Slot }
import ./digits
import ./pace { Paces }
import ./plan { Step }
import ./reply { Entry }

pub spec fn slots_for(steps: [Step], paces: Paces) -> List<Slot> {
  steps.map(step => Slot {
    is_effort: step.kind == :effort,
    on_pace: pace.on_pace_range(paces, step),
    suited: pace.suited_range(paces, step),
  })
}

// A missed time suits any step, and so does a stop.
pub spec fn is_suited(slot: Slot, entry: Entry) -> Bool {
  :time(written) = entry.mark else return true
  not digits.has_no_fit(written, slot.suited)
}

// The surprises in an alignment, given the position of each step's entry.
pub spec fn count(positions: [Size?], slots: [Slot], entries: [Entry]) -> Int {
  end = end_of(positions)
  handed_back = entries.size - positions.count(position => position is not none)
  handed_back + count_before(positions, slots, entries, end) + for_stopping(slots, entries, end)
}

// Where the last step that has an entry ends.
pub spec fn end_of(positions: [Size?]) -> Int {
  claim 0 <= result <= positions.size
  claim every step in result..positions.size { positions[step] is none }

  if positions.size == 0 or positions[positions.size - 1] is not none { return positions.size }
  end_of(positions[..positions.size - 1])
}

// A reply that ends with efforts left from `start` on is a surprise, unless it ends with a stop.
pub spec fn for_stopping(slots: [Slot], entries: [Entry], start: Int) -> Int {
  is_early = any step, slot in slots { step >= start and slot.is_effort }
  Int(is_early and entries.last()?.mark != :stop)
}

// Counts the steps before `end` that have an entry which doesn't suit them, or are efforts with
// none.
pub spec fn count_before(positions: [Size?], slots: [Slot], entries: [Entry], end: Int) -> Int {
  range_list(0, end).count(step => is_surprising(positions, slots, entries, step))
}

pub spec fn is_surprising(positions: [Size?], slots: [Slot], entries: [Entry], step: Int) -> Bool {
  slot = slots.get(step) else return false
  some(some(position)) = positions.get(step) else return slot.is_effort
  entries.get(position) is some(entry) and not is_suited(slot, entry)
}

// Whether some effort has an entry that doesn't suit it.
pub spec fn has_surprising_effort(positions: [Size?], slots: [Slot], entries: [Entry]) -> Bool {
  any step, slot in slots {
    slot.is_effort
      and positions.get(step) is some(some(position))
      and entries.get(position) is some(entry)
      and not is_suited(slot, entry)
  }
}

// The fewest surprises that any alignment has, of the entries from `at` on with the steps from
// `step` on. This tries them all.
pub spec fn fewest(slots: [Slot], entries: [Entry], step: Int, at: Int) -> Int {
  decreases slots.size - step + entries.size - at

  slot = slots.get(step) else return entries.size - at
  entry = entries.get(at) else return for_stopping(slots, entries, step)

  var lowest = Int(slot.is_effort) + fewest(slots, entries, step + 1, at)
  if can_place(slot, entry) {
    lowest = min(lowest, Int(not is_suited(slot, entry)) + fewest(slots, entries, step + 1, at + 1))
  }

  if can_set_aside(slot, entry) {
    lowest = min(lowest, 1 + fewest(slots, entries, step, at + 1))
  }

  lowest
}

pub spec fn can_place(slot: Slot, entry: Entry) -> Bool {
  not (slot.is_effort and entry.is_recovery)
}

// While steps remain, an entry is only handed back if the next effort can't use it.
pub spec fn can_set_aside(slot: Slot, entry: Entry) -> Bool {
  slot.is_effort and (entry.is_recovery or not is_suited(slot, entry))
}

pub spec fn are_fewest(positions: [Size?], slots: [Slot], entries: [Entry]) -> Bool {
  count(positions, slots, entries) <= fewest(slots, entries, 0, 0)
}

// Whether the first entry could be the first effort's, the second the second's, and so on until
// either runs out.
pub spec fn suit_in_turn(slots: [Slot], entries: [Entry]) -> Bool {
  every step, slot in slots {
    if slot.is_effort and entries.get(efforts_before(slots, step)) is some(entry) {
      not entry.is_recovery and is_suited(slot, entry)
    }
  }
}

spec fn efforts_before(slots: [Slot], step: Int) -> Int {
  require 0 <= step <= slots.size

  slots[..step].count(slot => slot.is_effort)
}

// Such a reply can only have entries handed back if it has more than there are efforts.
pub proof fn suited_entries_are_kept(positions: [Size?], slots: [Slot], entries: [Entry]) {
  require positions.size == slots.size

  spec efforts = slots.count(slot => slot.is_effort)
  spec kept = positions.count(position => position is not none)
  claim if suit_in_turn(slots, entries) and are_fewest(positions, slots, entries) {
    kept >= min(entries.size, efforts)
  }

  if suit_in_turn(slots, entries) { taking_turns(slots, entries, 0) }
}

// Giving the entries to the efforts in turn has no surprises until one of them runs out.
proof fn taking_turns(slots: [Slot], entries: [Entry], step: Int) {
  require 0 <= step <= slots.size, suit_in_turn(slots, entries)
  require efforts_before(slots, step) <= entries.size
  decreases slots.size - step

  spec efforts = slots.count(slot => slot.is_effort)
  claim fewest(slots, entries, step, efforts_before(slots, step))
    <= if entries.size < efforts {
      Int(entries.last()?.mark != :stop)
    } else {
      entries.size - efforts
    }

  if step < slots.size and efforts_before(slots, step) < entries.size {
    taking_turns(slots, entries, step + 1)
  }
}
