// Completes a track session from a coach's shorthand and a runner's messages. Both calls take
// one route: they begin a Conversation, have it hear the runner, and make a Session of it.

part shorthand_rules, shorthand_proofs

import scan
import ./core/align { Placement }
import ./core/conversation { Conversation }
import ./core/message { Message }
import ./core/notation
import ./core/pace { Paces }
import ./core/plan { Item, Step, StepLimit }
import ./core/questions { are_questions_about }
import ./core/reply { Entry }
import ./core/running
import ./core/session { Session, is_within_plan, is_added_up, shows }
import ./core/splits { Report, Split }
import ./core/surprises
import ./core/totals { Totals }

pub data Options {
  paces: Paces = Paces {},

  // The most steps that a session may expand to, and the most entries in all of a runner's
  // messages together.
  max_steps: StepLimit = 1000,
}

// Whose message has to be sent again.
pub type Source = shorthand | reply

// The message says what's wrong and where, in words for whoever wrote it.
// `message_index` says which of the runner's messages it is, counting from 0.
pub data Problem { source: Source, message: Text, message_index: Size = 0 }

Problem is Shown {
  fn text(self) -> Text { "{@source}: {@message}" }
}

export fn default_options() -> Options { Options {} }

// With an empty reply, this checks the shorthand and returns the session as it's planned.
export fn complete(shorthand: Str, reply_text: Str, options: Options) -> Session fails Problem {
  claim if succeeds {
    keeps_common_promises(result, notation.parse(shorthand), options.paces)
  }

  // The reply is read as it's spelled, and placed by the README's rules.
  claim if succeeds { reply.has_entries(reply_text, reply.parse(reply_text)) }
  claim if succeeds {
    is_reply_placed(result, reply.parse(reply_text), options.paces)
  }

  // Every leftover is asked about.
  claim if succeeds {
    are_questions_about(result.questions, result.splits, result.leftovers)
  }

  // Two messages that can be read are only refused for their length.
  claim if notation.parse(shorthand) returns planned and reply.parse(reply_text) returns sent {
    fails == (max(plan.planned_steps(planned).size, sent.size) > options.max_steps)
  }

  var heard = begin(shorthand, options)
  entries = reply.parse(reply_text) catch e { fail unreadable(:reply, e) }
  spec sent = entries
  hear(edit heard, :plain(entries), options)
  session = Session.of(heard)
  proof reply_is_shown(session, heard, sent)
  session
}

const max_messages = 100

// Completes a session from all of a runner's messages about it, oldest first.
export fn complete_conversation(shorthand: Str, messages: [Text], options: Options) -> Session
    fails Problem {
  claim if succeeds {
    keeps_common_promises(result, notation.parse(shorthand), options.paces)
  }

  // Each entry of each message is in just one place. `Conversation.hear` says which.
  claim if succeeds {
    every message_index, text in messages {
      accounts_for(result, message_index, message.parse(text).entries())
    }
  }

  claim if succeeds { has_nothing_else(result, messages.size) }

  // A leftover is only asked about until it's confirmed.
  claim if succeeds {
    are_questions_about(
      result.questions,
      result.splits,
      conversation.open_leftovers(hear_all(shorthand, messages, options).sent),
    )
  }

  heard = hear_all(shorthand, messages, options)
  session = Session.of(heard)
  prove every message_index, text in messages {
    accounts_for(session, message_index, message.parse(text).entries())
  } by {
    message_is_shown(session, heard, message_index, message.parse(text).entries())
  }

  proof nothing_else_is_shown(session, heard)
  session
}

fn hear_all(shorthand: Str, messages: [Text], options: Options) -> Conversation fails Problem {
  claim if succeeds { result.paces == options.paces }
  claim if succeeds {
    is_plan_of(notation.parse(shorthand), result.steps, result.set_numbers)
  }

  claim if succeeds { result.message_count == messages.size }
  claim if succeeds {
    every message_index, text in messages {
      conversation.has_message(result.sent, message_index, message.parse(text).entries())
    }
  }

  var heard = begin(shorthand, options)
  for message_index, text in messages {
    // Each message is heard once, in turn.
    invariant heard.message_count == message_index

    // Each one so far is held under its own index.
    invariant every done in 0..message_index {
      conversation.has_message(heard.sent, done, message.parse(messages[done]).entries())
    }

    hear_message(edit heard, text, options) catch e {
      which = if messages.size > 1 { "message {message_index + 1}: " } else { "" }
      fail Problem { source: :reply, message: which + e.message, message_index }
    }
  }

  heard
}

// Reads the plan, about which nothing has been said yet.
fn begin(shorthand: Str, options: Options) -> Conversation fails Problem {
  claim if succeeds {
    is_plan_of(notation.parse(shorthand), result.steps, result.set_numbers)
  }

  claim if succeeds { result.paces == options.paces and result.message_count == 0 }
  claim if notation.parse(shorthand) returns planned {
    fails == (plan.planned_steps(planned).size > options.max_steps)
  }

  items = notation.parse(shorthand) catch e { fail unreadable(:shorthand, e) }
  steps = plan.expand(items, options.max_steps) catch _ {
    fail too_long(:shorthand, "steps", options)
  }

  set_numbers = plan.set_numbers(items, steps)
  Conversation.new(steps, set_numbers, options.paces)
}

fn hear_message(edit heard: Conversation, text: Str, options: Options) fails Problem {
  claim if succeeds { heard.message_count == (old heard).message_count + 1 }
  claim if succeeds {
    conversation.has_message(heard.sent, (old heard).message_count, message.parse(text).entries())
  }

  claim if succeeds {
    conversation.keeps_earlier_messages(heard.sent, (old heard).sent, (old heard).message_count)
  }

  if heard.message_count == max_messages {
    fail refused("more than {max_messages} messages; send fewer, as in \"set 1: 67 8 set 2: 68 9\"")
  }

  said = message.parse(text) catch e { fail unreadable(:reply, e) }
  hear(edit heard, said, options)
}

fn hear(edit heard: Conversation, said: Message, options: Options) fails Problem {
  claim heard.paces == (old heard).paces
  claim if said is :plain(entries) and (old heard).message_count == 0 {
    fails == (entries.size > options.max_steps)
      and if succeeds { conversation.is_just_reply(heard, entries) }
  }

  room = options.max_steps - heard.sent.size
  if said.entry_count() > room {
    problem = too_long(:reply, "entries", options)

    // A runner who has sent just one plain reply needn't be told how the limit is shared.
    if heard.message_count == 0 and said is :plain(_) { fail problem }
    fail refused("{problem.message}; it's for all of your messages, so send at most {room} more")
  }

  heard.hear(said) catch e { fail refused(e.advice) }
}

fn refused(advice: Str) -> Problem { Problem { source: :reply, message: advice } }

fn unreadable(source: Source, error: scan.ParseError) -> Problem {
  Problem { source, message: "line {error.line}, column {error.column}: {error.message}" }
}

fn too_long(source: Source, things: Str, options: Options) -> Problem {
  Problem {
    source,
    message: "more than {options.max_steps} {things}, which is the max_steps option",
  }
}
