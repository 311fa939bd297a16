# Notes

## Rules that must always hold
They hold after every message.

1. Each time that I report is used at most once, and the times of one reply or heading stay in the order I sent them. None vanishes: every entry that I've sent is in exactly one place, which is on a step, left over or replaced.
2. Digits that I left out are filled in only when exactly one reading fits the allowed pace range.
3. A time that I wrote in full is never changed. A number such as `215` isn't in full.
4. The plan's distance totals are exactly what the coach wrote, in meters.
5. A time that's missing never counts as zero, so it never makes me look faster.
6. If a reply or a heading has one entry for each of its efforts, each effort gets its own, in order.
7. A number that could mean two times, as `215` could mean 215 seconds or 2:15, is counted only when exactly one of them fits my pace.
8. A time that nobody could run is never counted, and is never turned into another time.
9. If an effort's counted time is over a quarter outside my allowed range, I'm asked about it until I confirm it.
10. A later message never moves an entry to another step, and replaces only the entries that it names or answers.
11. Saying `ok` never changes a time or a total.
12. A step that has a time was run. The meters that I ran are exactly those of the steps that I ran, and never more than the plan's.
13. If no step has a `stop`, every step was run, and the times, totals and summary are the same as if there were no such word.
14. If an effort is passed over, I'm asked about every later entry of that reply or heading that has a step, until I confirm or replace it.
15. A heading that has only labeled entries never takes an entry off an effort.

## Other rules
- In a short reply, a time that suits both a jog and the next effort goes to the effort, and the runner is asked to confirm it. So the `1:10` in the spec's example is a 400. A runner who means the jog writes `jog 1:10`.
- The jog in `4x400, jog 200` comes once, after all four. For one after each lap, the coach writes `4x(400, jog 200)`.
- The allowed pace range is 7% either side of the coach's target, stretched to take in 7% either side of the runner's last time for the same step. The caller can change the percentage.
- A time that nobody could run is `Unfit`, and its question says that no reading fits, even if a very fast target or last time has put it inside the allowed range. It's placed like any other time.
- `missed` means that the step was run but not timed. Distance totals are those of the plan, and the distance that was run and the distance that has times are given beside them.
- What was run goes by the order of the steps, whichever entry was sent first. A `stop` or a time whose step is a guess counts before it's confirmed.
- A set's line, or the total's, ends with the meters run just when one of its steps wasn't run, even a step with no distance.
- If a tie remains after the README's rule 2, each effort takes the earliest entry that it can, and each recovery leaves its entry for a later step.
- A label says that an entry is a recovery's, but not which kind, so `rest 1:20` can be filed as a jog. When there's one entry for each effort and several recoveries are free for a labeled one, the paces choose. When too few are free, the last labeled entries are handed back.
- Repeats of one effort are one set, and so is a ladder such as `200, 400, 800`. In a repeat of several efforts, each round is a set. A recovery belongs to the set before it, and a warm-up to the first.
- Rule 7 covers only numbers like `215`, and not short or dotted times such as `58` and `14.30`.
- A short time that fits the allowed range as it stands is taken as written, even if a longer reading would fit too. If no reading fits, it's still taken as written, unless it's over a quarter faster than the range.
- A runner who's outside the allowed range and writes `255` is asked for it in full, though `2:55` would have been counted and marked off pace.
- `0:00` isn't a time, and the runner is asked about it.
- A time with two decimals below .60, such as `2.15`, is either 2.15 seconds or 2:15. It's never the end of a longer time.
- A label is a piece of the reply like any other, so `jog 67,5` is refused for its decimal comma.
- Two commas in a row, or any word that isn't a time, refuses the whole reply.
- A time whose step is a guess counts in the averages. One that's left over doesn't.
- An effort needs a distance, so `10x1min` is refused. A recovery that goes by the clock adds no meters, and the summary says how many there were, apart from rests.
- `m` always means meters. A bare number does too, except before or after `rest`, where it's seconds. `rec` is another word for `rest`, and `easy` for `jog`.
- These are refused as slips, besides the README's: a distance under 10 m (`3x1,200`), a decimal comma in a pace's distance (`@63:00/21,1k`), a target faster than 1:20 per km (`1000 @68`), a range whose end looks shortened, being one or two digits and over a quarter faster than its start (`@1:45-50`), and a distance that isn't a whole number of millimeters (`0.1mi`).
- A step is at most 1,000 km, a time at most 1,000,000 seconds, and brackets and repeats nest at most 63 deep.
- Replacing a `stop` doesn't undo how its reply or heading was placed. To `200 @32, 1600 @4:40, 800 @2:28`, the 35 of `35 stop` stays on the 200.
- A leftover counts as an entry that's been sent. So after one, a `stop` needs a heading, and the sample service saves the session.
- A `missed` or a `stop` on an effort is that effort's entry, so a heading with only labeled entries can't replace it. Nor can it replace one from an earlier heading in the same message.
- A set's heading doesn't replace leftovers, even those of an earlier heading for that set. Only `all:` does.
- An answer is a new entry, so one that repeats a likely typo is asked about again. Only `ok` or `yes` confirms it, with nothing but white space around it.
- A confirmed likely typo is still read again after each message, so it can get an "in full?" question.
- An empty message has no entries. So after the first entry, it's refused just when a question names a step.
- White space inside a heading and after its colon is optional, as in `set2:68`. The rule on decimal commas looks at each heading's entries alone, so `set 1: 67,8` is two times.
- An entry's position counts through its whole message, across headings.
- If several messages are wrong, the first of them is refused. A problem's words give the message's number only if there's more than one message.
