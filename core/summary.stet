// Writes a session's sets and its total in a few lines that fit a text message.

import ./plan { Step }
import ./splits { Split }
import ./totals { Totals }
import ./units { clock_text, meters_text, range_text, time_text }

// As in "4x400 @68: 67 68 69 missed (jog 80); avg 68, 3 of 4 timed; 1800 m".
pub fn set_line(set: [Split], sums: Totals) -> Text {
  times = if not set.any(split => split.was_run) {
    "not run"
  } else if set.all(split => split.report is none) {
    "no times"
  } else {
    set.filter_map(split_text).join(" ")
  }

  var parts: List<Text> = ["{heading(set)}: {times}"]
  if sums.timed is not none { parts.push(timing(sums)) }
  parts.push(distance_text(sums))
  parts.join("; ") + ran_text(set, sums)
}

// As in "5400 m, with 4800 m of efforts; avg 68.5, 4 of 12 timed".
pub fn total_line(session: [Split], sums: Totals) -> Text {
  "{distance_text(sums)}, with {meters_text(sums.effort_meters)} m of efforts; {timing(sums)}"
    + ran_text(session, sums)
}

// Ends a line, as in "; ran 1800 m". It's empty if every step was run.
fn ran_text(splits: [Split], sums: Totals) -> Text {
  if splits.all(split => split.was_run) { return "" }
  "; ran {meters_text(sums.effort_meters_run + sums.recovery_meters_run)} m"
}

// Names a set's efforts, as in "1000 + 2x200 @31".
fn heading(set: [Split]) -> Text {
  efforts = set.map(split => split.step).filter(step => step.is_effort())
  if efforts.is_empty() { return "recovery" }

  var names = List<Text>()
  for alike in efforts.chunks_by(step => step) {
    names.push(
      if alike.size == 1 { effort_name(alike[0]) } else { "{alike.size}x{effort_name(alike[0])}" }
    )
  }

  names.join(" + ")
}

fn effort_name(effort: Step) -> Text {
  meters = meters_text(effort.distance else panic("an effort has a distance"))
  target = effort.target else return meters
  "{meters} @{range_text(target)}"
}

// Returns none for a recovery that wasn't reported.
fn split_text(split: Split) -> Text? {
  text: Text = match split.outcome {
    :unreported => return if split.step.is_effort() { "-" } else { none }
    :missed => "missed"
    :stopped => "stop"
    :written(time) | :restored(time) =>
      "{time_text(time)}{if split.is_off_pace { "!" } else { "" }}"
    :ambiguous | :unfit => "?"
  }

  if split.step.is_effort() { text } else { "({split.step.kind} {text})" }
}

fn timing(sums: Totals) -> Text {
  timed = sums.timed else return "0 of {sums.efforts} timed"
  average = if timed.mean is some(mean) {
    time_text(mean)
  } else {
    "{clock_text(timed.per_kilometer)}/km"
  }

  if timed.efforts == sums.efforts { return "avg {average}" }
  "avg {average}, {timed.efforts} of {sums.efforts} timed"
}

fn distance_text(sums: Totals) -> Text {
  meters = "{meters_text(sums.effort_meters + sums.recovery_meters)} m"
  if sums.unmeasured == 0 { return meters }
  "{meters} and {sums.unmeasured.with_noun("recovery", "recoveries")} by time"
}
