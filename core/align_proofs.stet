// The terms and lemmas by which align's claims are proved.

part of align

spec fn has_no_label_on_effort(positions: [Size?], slots: [Slot], entries: [Entry]) -> Bool {
  positions.size <= slots.size and every at, position in positions {
    if slots[at].is_effort and position is some(own) {
      own < entries.size and not entries[own].is_recovery
    }
  }
}

// There's a Choice for each step and entry, and none of them gives a labeled entry to an effort.
spec fn heed_labels(choices: [List<Choice>], slots: [Slot], entries: [Entry]) -> Bool {
  choices.size == slots.size
    and every step, row in choices { heeds_labels(row, slots[step], entries) }
}

spec fn heeds_labels(row: [Choice], slot: Slot, entries: [Entry]) -> Bool {
  row.size == entries.size and every at, choice in row {
    not (choice.may_place and slot.is_effort and entries[at].is_recovery)
  }
}

// Each move that's chosen leads to the fewest surprises.
spec fn are_best(choices: [List<Choice>], slots: [Slot], entries: [Entry]) -> Bool {
  every step, row in choices {
    every at, choice in row { is_best(choice, slots, entries, step, at) }
  }
}

spec fn is_best(choice: Choice, slots: [Slot], entries: [Entry], step: Int, at: Int) -> Bool {
  slot = slots.get(step) else return false
  entry = entries.get(at) else return false
  here = fewest(slots, entries, step, at)
  unsuited = Int(not surprises.is_suited(slot, entry))
  (if choice.may_place { here == unsuited + fewest(slots, entries, step + 1, at + 1) })
    and (if choice.may_pass {
      here == Int(slot.is_effort) + fewest(slots, entries, step + 1, at)
    })
    and (if choice.may_set_aside {
      slot.is_effort and here == 1 + fewest(slots, entries, step, at + 1)
    })
}

spec fn has_move(choice: Choice) -> Bool {
  choice.may_place or choice.may_pass or choice.may_set_aside
}

spec fn all_have_moves(choices: [List<Choice>]) -> Bool {
  every row in choices {
    every choice in row { has_move(choice) }
  }
}

// Whether a walk that gets to a step and an entry has a move there, or has finished.
spec fn can_go_on(choices: [List<Choice>], step: Int, at: Int) -> Bool {
  if 0 <= step < choices.size and 0 <= at < choices[step].size { has_move(choices[step][at]) }
}

spec fn leads_on(choices: [List<Choice>], step: Int, at: Int) -> Bool {
  if 0 <= step < choices.size and 0 <= at < choices[step].size {
    choice = choices[step][at]
    (if choice.may_place { can_go_on(choices, step + 1, at + 1) })
      and (if choice.may_pass { can_go_on(choices, step + 1, at) })
      and (if choice.may_set_aside { can_go_on(choices, step, at + 1) })
  }
}

// A walk can start, and can't get stuck.
spec fn has_no_dead_end(choices: [List<Choice>]) -> Bool {
  can_go_on(choices, 0, 0) and every step, row in choices {
    every at in 0..row.size { leads_on(choices, step, at) }
  }
}

// Whether `fewer` has only moves that `choices` has.
spec fn are_among(fewer: [List<Choice>], choices: [List<Choice>]) -> Bool {
  fewer.size == choices.size and every step, row in fewer { is_among(row, choices[step]) }
}

spec fn is_among(fewer: [Choice], row: [Choice]) -> Bool {
  fewer.size == row.size and every at, choice in fewer {
    (row[at].may_place or not choice.may_place)
      and (row[at].may_pass or not choice.may_pass)
      and (row[at].may_set_aside or not choice.may_set_aside)
  }
}

// Whether a walk that has got to the entry `next` can still end with the fewest surprises. Once the
// entries have run out, the efforts since the last one only count as stopping early.
spec fn is_on_course(positions: [Size?], slots: [Slot], entries: [Entry], next: Int) -> Bool {
  step = if next < entries.size { positions.size } else { surprises.end_of(positions) }
  handed_back = next - positions.count(position => position is not none)
  handed_back
      + surprises.count_before(positions, slots, entries, step)
      + fewest(slots, entries, step, next)
    <= fewest(slots, entries, 0, 0)
}

// The efforts after the last entry would count at least as much if they were passed over.
proof fn stopping_counts_once(positions: [Size?], slots: [Slot], entries: [Entry]) {
  require positions.size == slots.size

  spec end = surprises.end_of(positions)
  claim surprises.count_before(positions, slots, entries, end)
      + surprises.for_stopping(slots, entries, end)
    <= surprises.count_before(positions, slots, entries, slots.size)

  spec after = range_list(end, slots.size)
  prove range_list(0, slots.size) == range_list(0, end) + after
}
