// Says what it is for a session to account for every entry of a conversation, and proves that it
// does.

part of shorthand

// Each of a message's entries is in exactly one place, and nothing else is said to be from it. One
// that's on a step is fairly read, and isn't labeled if the step is an effort.
spec fn accounts_for(session: Session, message_index: Int, entries: [Entry]) -> Bool {
  (every position in 0..entries.size {
    Int(
      session.splits.any(
        split => split.report is some(report) and report.is_at(message_index, position)
      )
    )
        + Int(session.leftovers.any(report => report.is_at(message_index, position)))
        + Int(session.replaced.any(report => report.is_at(message_index, position)))
      == 1
  })
    and (every split in session.splits {
      if split.report is some(report) and report.message_index == message_index {
        splits.is_faithful(split, entries)
          and not (split.step.kind == :effort and entries.get(report.position)?.is_recovery == true)
      }
    })
    and every report in session.leftovers + session.replaced {
      if report.message_index == message_index { entries.get(report.position)?.text == report.text }
    }
}

// No entry is listed twice or is from another message, and a step with no entry has no time.
spec fn has_nothing_else(session: Session, message_count: Int) -> Bool {
  is_list_from(session.leftovers, message_count)
    and is_list_from(session.replaced, message_count)
    and every at, split in session.splits {
      if split.report is some(report) {
        report.message_index < message_count
          and every before in 0..at { session.splits[before].report != report }
      } else {
        splits.is_faithful(split, [])
      }
    }
}

spec fn is_list_from(reports: [Report], message_count: Int) -> Bool {
  every at, report in reports {
    report.message_index < message_count
      and every before in 0..at { conversation.is_sent_before(reports[before], report) }
  }
}

proof fn message_is_shown(
  session: Session,
  heard: Conversation,
  message_index: Int,
  entries: [Entry],
) {
  require shows(session, heard), conversation.has_message(heard.sent, message_index, entries)
  claim accounts_for(session, message_index, entries)
}

proof fn nothing_else_is_shown(session: Session, heard: Conversation) {
  require shows(session, heard)
  claim has_nothing_else(session, heard.message_count)
}

spec fn is_reply_placed(session: Session, entries: [Entry], paces: Paces) -> Bool {
  uses_reply_fairly(session, entries)
    and splits.gives_efforts_their_own(session.splits, entries)
    and splits.has_fewest_surprises(session.splits, entries, paces)
    and splits.keeps_suited_entries(session.splits, entries, paces)
    and splits.doubts_recoveries(session.splits, entries, paces)
    and splits.doubts_entries_after_gap(session.splits)
}

// A session with just a reply keeps the promises that `align` made of that reply.
proof fn reply_is_shown(session: Session, heard: Conversation, entries: [Entry]) {
  require shows(session, heard), conversation.is_just_reply(heard, entries)
  claim is_reply_placed(session, entries, heard.paces)

  prove every placements: List<Placement?> {
    if align.is_right(placements, heard.steps, entries, heard.paces)
        and conversation.is_placed_as(heard.sent, placements, 0) {
      is_reply_placed(session, entries, heard.paces)
    }
  } by {
    alignment_is_shown(session, heard, entries, placements)
  }
}

proof fn alignment_is_shown(
  session: Session,
  heard: Conversation,
  entries: [Entry],
  placements: [Placement?],
) {
  require shows(session, heard), conversation.has_only(heard.sent, entries)
  require align.is_right(placements, heard.steps, entries, heard.paces)
  require conversation.is_placed_as(heard.sent, placements, 0)
  claim is_reply_placed(session, entries, heard.paces)

  prove every at, placement in placements {
    if placement is some(placed) { heard.sent[placed.entry].place == :step(at) }
  }

  spec positions = session.splits.map(split => split.report?.position)
  prove positions == placements.map(placement => placement?.entry)
  prove every at, split in session.splits { split.is_guess == (placements[at]?.is_guess == true) }
  surprises.suited_entries_are_kept(
    positions,
    surprises.slots_for(heard.steps, heard.paces),
    entries,
  )
}
