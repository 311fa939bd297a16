// What `align` promises. Only claims use these terms, so they can be slow and plain.

part of align

pub spec fn is_right(
  placements: [Placement?],
  steps: [Step],
  entries: [Entry],
  paces: Paces,
) -> Bool {
  positions = placements.map(placement => placement?.entry)
  slots = surprises.slots_for(steps, paces)
  placements.size == steps.size
    and is_in_order(positions, entries.size)
    // No effort gets a labeled entry.
    and (every at, placement in placements {
      if steps[at].is_effort() and placement is some(placed) {
        not entries[placed.entry].is_recovery
      }
    })
    // The entries go by their count if they can, and otherwise have the fewest surprises.
    and (if entries.count(entry => not entry.is_recovery) == steps.count(step => step.is_effort()) {
      is_by_count(positions, steps, entries)
    } else {
      surprises.are_fewest(positions, slots, entries)
    })
    // If an effort's entry is a surprise, each unlabeled entry on a recovery is a guess.
    and (if surprises.has_surprising_effort(positions, slots, entries) {
      every at, placement in placements {
        if not steps[at].is_effort() and placement is some(placed) {
          placed.is_guess or entries[placed.entry].is_recovery
        }
      }
    })
    // So is each entry after an effort that has none.
    and every at, placement in placements {
      if placement is some(placed) and not placed.is_guess {
        every before in 0..at {
          not steps[before].is_effort() or placements[before] is not none
        }
      }
    }
}

// Each position is that of one of the entries, and of a later one than any position before it.
spec fn is_in_order(positions: [Size?], entry_count: Int) -> Bool {
  every at, position in positions {
    if position is some(later) {
      later < entry_count and every before in 0..at {
        if positions[before] is some(earlier) { earlier < later }
      }
    }
  }
}

// Each effort has an unlabeled entry, with as many of those before it as there are efforts before.
spec fn is_by_count(positions: [Size?], steps: [Step], entries: [Entry]) -> Bool {
  positions.size <= steps.size and every at, position in positions {
    if steps[at].is_effort() {
      position is some(own)
        and own < entries.size
        and not entries[own].is_recovery
        and entries[..own].count(entry => not entry.is_recovery)
          == steps[..at].count(step => step.is_effort())
    }
  }
}
