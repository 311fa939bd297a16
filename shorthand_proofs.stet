// Proves that a session shows each of a conversation's entries where it belongs.

part of shorthand

proof fn message_is_shown(
  session: Session,
  heard: Conversation,
  message_index: Int,
  entries: [Entry],
) {
  require shows(session, heard), conversation.has_message(heard.sent, message_index, entries)
  claim accounts_for(session, message_index, entries)
}

proof fn nothing_else_is_shown(session: Session, heard: Conversation) {
  require shows(session, heard)
  claim has_nothing_else(session, heard.message_count)
}

// A session with just a reply keeps the promises that `align` made of that reply.
proof fn reply_is_shown(session: Session, heard: Conversation, entries: [Entry]) {
  require shows(session, heard), conversation.is_just_reply(heard, entries)
  claim is_reply_placed(session, entries, heard.paces)

  prove every placements: List<Placement?> {
    if align.is_right(placements, heard.steps, entries, heard.paces)
        and conversation.is_placed_as(heard.sent, placements, 0) {
      is_reply_placed(session, entries, heard.paces)
    }
  } by {
    alignment_is_shown(session, heard, entries, placements)
  }
}

proof fn alignment_is_shown(
  session: Session,
  heard: Conversation,
  entries: [Entry],
  placements: [Placement?],
) {
  require shows(session, heard), conversation.has_only(heard.sent, entries)
  require align.is_right(placements, heard.steps, entries, heard.paces)
  require conversation.is_placed_as(heard.sent, placements, 0)
  claim is_reply_placed(session, entries, heard.paces)

  prove every at, placement in placements {
    if placement is some(placed) { heard.sent[placed.entry].place == :step(at) }
  }

  spec positions = session.splits.map(split => split.report?.position)
  prove positions == placements.map(placement => placement?.entry)
  prove every at, split in session.splits { split.is_guess == (placements[at]?.is_guess == true) }

  // Taking these one at a time saves the prover a long search.
  prove uses_reply_fairly(session, entries)
  prove session.replaced.is_empty()
  prove gives_efforts_their_own(session.splits, entries)
  prove has_fewest_surprises(session.splits, entries, heard.paces)

  surprises.suited_entries_are_kept(
    positions,
    surprises.slots_for(heard.steps, heard.paces),
    entries,
  )
}
