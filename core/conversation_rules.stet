// The terms for a conversation's claims. Only claims use these, so they can be slow and plain.

part of conversation

pub spec fn is_sent_before(one: Report, other: Report) -> Bool {
  one.message_index < other.message_index
    or (one.message_index == other.message_index and one.position < other.position)
}

spec fn is_in_order_sent(entries: [Sent]) -> Bool {
  every at, later in entries {
    every before in 0..at { is_sent_before(entries[before].report(), later.report()) }
  }
}

// The entries from `start` on are the latest message's, and are numbered from 0.
spec fn is_numbered(entries: [Sent], message_count: Int, start: Int) -> Bool {
  start <= entries.size and every at, sent in entries {
    if at < start {
      sent.message_index < message_count - 1
    } else {
      sent.message_index == message_count - 1 and sent.position == at - start
    }
  }
}

// No step has two entries, and no effort has a labeled one.
spec fn fit_steps(entries: [Sent], steps: [Step]) -> Bool {
  every index, sent in entries {
    if sent.place is :step(at) {
      at < steps.size
        and not (sent.entry.is_recovery and steps[at].kind == :effort)
        and every before in 0..index { entries[before].place != sent.place }
    }
  }
}

spec fn are_free(entries: [Sent], start: Int, end: Int) -> Bool {
  every sent in entries { not (sent.place is :step(at) and start <= at < end) }
}

// `after` has the entries of `before`, wherever they now are, and then just the new ones, none
// of which is confirmed.
spec fn is_extended(after: [Sent], before: [Sent], new: [Entry]) -> Bool {
  after.size == before.size + new.size
    and (every at, earlier in before {
      after[at].report() == earlier.report() and after[at].entry == earlier.entry
    })
    and every at, entry in new {
      after[before.size + at].entry == entry and not after[before.size + at].is_confirmed
    }
}

// Whether these are just the entries that came from that message, each with its position there.
pub spec fn has_message(all: [Sent], message_index: Int, entries: [Entry]) -> Bool {
  (every sent in all {
    if sent.message_index == message_index { entries.get(sent.position) == sent.entry }
  })
    and every position in 0..entries.size {
      any sent in all {
        sent.message_index == message_index and sent.position == position
      }
    }
}

// Each step's split is read from the entry that's on that step, if there is one.
pub spec fn is_reading_of(filled: [Split], entries: [Sent]) -> Bool {
  (every sent in entries {
    if sent.place is :step(at) {
      at < filled.size and splits.is_read_from(filled[at], sent.filed())
    }
  })
    and every at, split in filled {
      splits.is_read_from(split, none)
        or any sent in entries { sent.place is :step(own) and own == at }
    }
}

pub spec fn open_leftovers(entries: [Sent]) -> List<Report> {
  entries
    .filter(sent => sent.place == :left_over and not sent.is_confirmed)
    .map(sent => sent.report())
}

// The reports are those of just the entries in that place, in the order sent.
pub spec fn are_reports_at(reports: [Report], entries: [Sent], place: Place) -> Bool {
  (every sent in entries {
    if sent.place == place { reports.has(sent.report()) }
  })
    and every at, report in reports {
      (any sent in entries { sent.place == place and sent.report() == report })
        and every before in 0..at { is_sent_before(reports[before], report) }
    }
}

pub spec fn keeps_earlier_messages(after: [Sent], before: [Sent], message_count: Int) -> Bool {
  before.size <= after.size and every at, sent in after {
    if at < before.size {
      sent.report() == before[at].report() and sent.entry == before[at].entry
    } else {
      sent.message_index == message_count
    }
  }
}

// An entry stays just as it is, unless it's in a place that's named. Then it's replaced.
spec fn is_replaced_if(is_named: Bool, after: Sent, before: Sent) -> Bool {
  after == if is_named { Sent { ..before, place: :replaced } } else { before }
}

// Whether a heading names the entries in a place.
spec fn names(heading: Heading, place: Place, steps: [Step], set_numbers: [Int]) -> Bool {
  match heading {
    :all => true
    :set(number) => place is :step(at) and set_numbers.get(at) == number
    :effort(set, number) =>
      place is :step(at) and efforts_of(set else 1, steps, set_numbers).get(number - 1) == at
  }
}

spec fn efforts_of(set: Int, steps: [Step], set_numbers: [Int]) -> List<Int> {
  range_list(0, steps.size).filter(at => steps[at].kind == :effort and set_numbers.get(at) == set)
}

// Whether a place is a step that has an "in full?" or a "right?" question.
spec fn is_asked_about(place: Place, filled: [Split]) -> Bool {
  place is :step(at)
    and filled.get(at) is some(split)
    and (questions.is_unread(split) or questions.is_likely_typo_by_rule(split))
}

// What "ok" makes of an entry, given the splits that were being asked about.
spec fn is_confirmed_from(after: Sent, before: Sent, filled: [Split]) -> Bool {
  after == match before.place {
    :step(at) => Sent {
      ..before,
      is_guess: false,
      is_confirmed: before.is_confirmed
        or (filled.get(at) is some(split) and questions.is_likely_typo_by_rule(split)),
    }
    :left_over => Sent { ..before, is_confirmed: true }
    :replaced => before
  }
}

// The entries are just where an alignment put them, for the steps from `start` on, and are guesses
// just when it said so.
pub spec fn is_placed_as(entries: [Sent], placements: [Placement?], start: Int) -> Bool {
  every position, sent in entries {
    match sent.place {
      :step(at) => placements.get(at - start) is some(some(placed))
        and placed.entry == position
        and placed.is_guess == sent.is_guess
      :left_over => every placement in placements { placement?.entry != position }
      :replaced => false
    }
  }
}

// The conversation has just these entries, as its first message, and they're rightly aligned.
pub spec fn is_just_reply(heard: Conversation, entries: [Entry]) -> Bool {
  has_only(heard.sent, entries) and any placements: List<Placement?> {
    align.is_right(placements, heard.steps, entries, heard.paces)
      and is_placed_as(heard.sent, placements, 0)
  }
}

pub spec fn has_only(all: [Sent], entries: [Entry]) -> Bool {
  all.size == entries.size and every position, sent in all {
    sent.message_index == 0
      and sent.position == position
      and sent.entry == entries[position]
      and not sent.is_confirmed
  }
}

// A heading's entries go to steps that it names, in the order sent, or are left over.
spec fn keeps_to(heading: Heading, entries: [Sent], steps: [Step], set_numbers: [Int]) -> Bool {
  every index, sent in entries {
    if sent.place is :step(at) {
      names(heading, sent.place, steps, set_numbers) and every before in 0..index {
        if entries[before].place is :step(earlier) { earlier < at }
      }
    } else {
      sent.place == :left_over
    }
  }
}

// If a heading's entries pass over an effort that it names, each one on a later step is a guess.
spec fn doubts_after_gap(
  heading: Heading,
  entries: [Sent],
  steps: [Step],
  set_numbers: [Int],
) -> Bool {
  every sent in entries {
    if sent.place is :step(at) and not sent.is_guess {
      every before, step in steps {
        if before < at
            and step.kind == :effort
            and names(heading, :step(before), steps, set_numbers) {
          any other in entries { other.place == :step(before) }
        }
      }
    }
  }
}

// Each entry that was on an effort is still there.
spec fn keeps_efforts(after: [Sent], before: [Sent], steps: [Step]) -> Bool {
  every index, earlier in before {
    if earlier.place is :step(at) and steps.get(at)?.kind == :effort {
      after.get(index)?.place == earlier.place
    }
  }
}
