# Notes

## Rules that must always hold
They hold after every message.

1. Every entry that I've sent is in exactly one place, which is on one step, left over or replaced. The entries of one reply or heading stay in the order that I sent them.
2. If a reply or a heading has one unlabeled entry for each of its efforts, each effort gets its own, in order.
3. A later message never moves an entry to another step, and replaces only the entries that it names or answers. A heading that has only labeled entries never takes an entry off an effort.
4. Digits that I left out are filled in only when exactly one reading fits the allowed pace range. A number that may lack its colon, such as `215`, is counted only when exactly one of its two readings fits.
5. A time that I wrote in full is never changed. One that nobody could run is never counted, and is never turned into another time.
6. A time that's missing never counts as zero, so it never makes me look faster.
7. The plan's distance totals are exactly what the coach wrote, in meters.
8. A step that has a time was run, and if no step has a `stop`, every step was. The meters that I ran are exactly those of the steps that I ran, and never more than the plan's.
9. Until I confirm or replace it, I'm asked about an effort's counted time that's over a quarter outside my allowed range, and about each entry that its reply or heading put on a step beyond an effort that it passed over.
10. Saying `ok` never changes a time or a total.

## Other rules
### The plan
- Repeats of one effort are one set, and so is a ladder such as `200, 400, 800`. In a repeat of several efforts, each round is a set. A recovery belongs to the set before it, and a warm-up to the first.
- `m` always means meters. A bare number does too, except before or after `rest`, where it's seconds. `rec` is another word for `rest`, and `easy` for `jog`.
- A recovery that goes by the clock adds no meters, and the summary says how many there were, apart from rests.
- These slips are refused too: a distance under 10 m (`3x1,200`), a decimal comma in a pace's distance (`@63:00/21,1k`), a target faster than 1:20 per km (`1000 @68`), a range whose end looks shortened, being one or two digits and over a quarter faster than its start (`@1:45-50`), and a distance that isn't a whole number of millimeters (`0.1mi`).

### Messages
- Two commas in a row, or any word that isn't a time, refuses the whole reply.
- A label counts as a piece of the reply, so `jog 67,5` is refused for its decimal comma. Each heading's entries are looked at alone for those.
- White space inside a heading and after its colon is optional, as in `set2:68`, and a comma may follow the set's number.
- A message's headings take effect in turn, and an entry's position counts through the whole message.
- A set's heading doesn't replace leftovers, even those of an earlier heading for that set. Only `all:` does.
- A `missed` or a `stop` on an effort is that effort's entry, so a heading with only labeled entries can't replace it. Nor can it replace one from an earlier heading in the same message.
- A leftover counts as an entry that's been sent. So after one, a `stop` needs a heading, and the sample service saves the session.
- An empty message has no entries. So after the first entry, it's refused just when a question names a step.
- If several messages are wrong, the first of them is refused. A problem's words give the message's number only if there's more than one message.

### Placing
- If a tie remains after the four preferences under "Ties" in README.md, each effort takes the earliest entry that it can, and each recovery leaves its entry for a later step.
- A label says that an entry is a recovery's, but not which kind, so `rest 1:20` can be filed as a jog. When there's one entry for each effort and several recoveries are free for a labeled one, the paces choose. When too few are free, the last labeled entries are left over.
- Replacing a `stop` doesn't undo how its reply or heading was placed. To `200 @32, 1600 @4:40, 800 @2:28`, the 35 of `35 stop` stays on the 200.
- An entry whose step is a guess counts before it's confirmed, both in the averages and in what was run. One that's left over counts in neither.

### Times
- A time with two decimals below .60, such as `2.15`, is a short time that's either 2.15 seconds or 2:15. It's never the end of a longer time.
- `0:00` isn't a time, and the runner is asked about it.
- A time that nobody could run is placed like any other. It's `Unfit`, and its question says that no reading fits, even if a very fast target or last time has put it inside the allowed range.
- An answer is a new entry, so one that repeats a likely typo is asked about again.
- A confirmed likely typo is still read again after each message, so it can get an "in full?" question.

### What was run
- What was run goes by the order of the steps, whichever entry was sent first.
- A set's line, or the total's, ends with the meters run just when one of its steps wasn't run, even a step with no distance.
