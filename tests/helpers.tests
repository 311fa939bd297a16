// What the tests of whole sessions share.

import ../core/session { Session }
import ../core/splits { Report }
import ../core/totals { Totals }
import ../core/units { Meters }
import ../shorthand { Options, complete, complete_conversation }

pub fn summarized(shorthand: Str, answer: Str) -> Text {
  complete(shorthand, answer, Options {}).summary
}

pub fn after(shorthand: Str, messages: [Text]) -> Session {
  complete_conversation(shorthand, messages, Options {})
}

pub fn texts(reports: [Report]) -> List<Text> { reports.map(report => report.text) }

pub fn guesses(session: Session) -> List<Text> {
  session.splits.filter(split => split.is_guess).filter_map(split => split.report?.text)
}

pub fn ran(sums: Totals) -> (Meters, Meters) { (sums.effort_meters_run, sums.recovery_meters_run) }
