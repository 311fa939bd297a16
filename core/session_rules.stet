// The terms for a session's claims. Only claims use these, so they can be slow and plain.

part of session

// The session has the conversation's steps, and each entry where the conversation has it.
pub spec fn shows(session: Session, heard: Conversation) -> Bool {
  session.splits.map(split => split.step) == heard.steps
    and conversation.is_reading_of(session.splits, heard.sent)
    and conversation.are_reports_at(session.leftovers, heard.sent, :left_over)
    and conversation.are_reports_at(session.replaced, heard.sent, :replaced)
}

pub spec fn is_added_up(session: Session) -> Bool {
  totals.is_right(session.totals, session.splits) and are_sets_of(session.sets, session.splits)
}

// Nobody gets more than the plan's meters, in the session or in a set.
pub spec fn is_within_plan(session: Session) -> Bool {
  totals.is_within_plan(session.totals)
    and every set in session.sets { totals.is_within_plan(set.totals) }
}

// Each split is in just one set, and each set's totals are those of its own splits.
spec fn are_sets_of(sets: [SessionSet], filled: [Split]) -> Bool {
  (sets.last()?.end else 0) == filled.size and every at, set in sets {
    set.start == (if at == 0 { 0 } else { sets[at - 1].end })
      and set.start < set.end <= filled.size
      and totals.is_right(set.totals, filled[set.start..set.end])
  }
}
