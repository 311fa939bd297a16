# Track Session Shorthand

A library for Go that reads a coach's shorthand and a runner's abbreviated splits, and works out which time belongs to which effort. The runner can then answer, correct and confirm, or say that they stopped. It's written in Stet, and keeps no state.

## Try it
You need Stet, Go and a C compiler.

```sh
stet release shorthand.stet --lib c -o go/lib
cd go
go run ./cmd/camp <<'END'
coach: 3x(4x400 @68, jog 200)
Faith: 67, 8, 9, missed, 1:10
END
```
```text
Sent, with 4800 m of efforts.
Set 1: 4x400 @68: 67 68 69 missed; avg 68, 3 of 4 timed; 1800 m
Set 2: 4x400 @68: 70 - - -; avg 70, 1 of 4 timed; 1800 m
Set 3: 4x400 @68: no times; 1800 m
Total: 5400 m, with 4800 m of efforts; avg 68.5, 4 of 12 timed
Is this the right step for "1:10"? Write "missed" for an effort with no time, and "jog" before a recovery's.
To answer, send one time for each "in full?" or "right?", in order, or "ok" to confirm.
To correct, write a heading first, as in "set 1 effort 2: 68", "set 1: 67 8 9" or "all: 67 8 9".
```
In a summary, `-` is an effort that wasn't reported, `?` is a time that couldn't be read, and `!` marks one that's off pace.

Here's a short conversation, without the lines for the total and for how to answer:
```text
> coach: 4x1000 @3:00
Sent, with 4000 m of efforts.
> Faith: 3:01 2 3:00 4
Set 1: 4x1000 @3:00: 3:01 ? 3:00 ?; avg 3:00.5, 2 of 4 timed; 4000 m
Set 1, effort 2: what is "2" in full? More than one reading fits 2:47.4-3:13.67.
Set 1, effort 4: what is "4" in full? More than one reading fits 2:47.4-3:12.6.
> Faith: 3:02 3:04
Set 1: 4x1000 @3:00: 3:01 3:02 3:00 3:04; avg 3:01.75; 4000 m
> Faith: effort 4: 4:10
Set 1: 4x1000 @3:00: 3:01 3:02 3:00 4:10!; avg 3:18.25; 4000 m
Set 1, effort 4: is "4:10" right? It's counted, but it's far outside 2:47.4-3:12.6.
> Faith: ok
Set 1: 4x1000 @3:00: 3:01 3:02 3:00 4:10!; avg 3:18.25; 4000 m
```

A runner who pulls up writes `stop` or `dnf` for the first step that they didn't run:
```text
> coach: 10x(400 @68, jog 200)
Sent, with 4000 m of efforts.
> Faith: 67 8 9 stop
Set 1: 10x400 @68: 67 68 69 stop - - - - - -; avg 68, 3 of 10 timed; 6000 m; ran 1800 m
Is this the right step for "stop"? Write "missed" for an effort with no time, and "jog" before a recovery's.
```
The line's `ran` has efforts and recoveries together, and her diary gets the 1200 m of efforts. If she sits one out and joins in again, her later times count, so `67 stop 69 70` is 1200 m of `4x400`. A set says `not run` just when none of its steps was run.

## Call it from Go
Add the module with `go mod edit -require shorthand@v0.0.0 -replace shorthand=PATH/go`, and import `"shorthand"`.

```go
session, err := shorthand.Complete("4x400 @68", "67, 8, missed, 9", shorthand.DefaultOptions())
if err != nil {
	log.Fatal(err) // A *shorthand.Problem says whose message is wrong, and where.
}
for _, split := range session.Sets[0].Splits {
	if split.Time != nil {
		fmt.Println(split.Distance, split.Time, split.Outcome) // 400 m 1m7s written, and so on
	}
}
fmt.Println(session.Summary) // It ends with session.Questions, if there's anything to ask.
```
`Complete` takes one plain reply. To let a runner answer, keep their messages about the session, and pass them all each time, oldest first:

```go
messages := []string{"3:01 2 3:00 4", "3:02 3:04"}
session, err := shorthand.CompleteConversation("4x1000 @3:00", messages, shorthand.DefaultOptions())
```
Drop a message that's refused, which a `Problem`'s `MessageIndex` points to. Each entry in the result has its `MessageIndex` and its `Position` there, and is on a step, in `Leftovers` or in `Replaced`. Your service has to tell runners how to answer.

**Don't save a session that has no entry.** For a lone `ok`, the library returns the plan, with every step run. So until a runner has sent an entry for the session, the sample service keeps nothing, and answers `ok` or `yes` with `Not saved. Send your times first.`

Each `Split` says whether it `WasRun`. The `Totals` of each set and of the session have `EffortDistanceRun` and `RecoveryDistanceRun`, beside the plan's distances.

go/session.go has the result's types, and go/cmd/camp is a small caller that keeps messages and diaries. `Options` sets the tolerance, the paces for steps with no target, and the limit of 1,000 steps, which is also the most entries in all of a runner's messages together. There can be 100 messages. Replaced entries still count toward the limit on entries, so a runner who has reached either limit can't correct anything, even with `all:`.

## What people can write
| The coach | |
|-|-|
| Distances | `400`, `400m`, `1.2k`, `2 miles` |
| Repeats | `4x400`, `3x4x400`, `3x(600, 400 + 200)` |
| Targets | `@68`, `@2:15`, `@66-70`, or a pace: `@3:00/km`, `@68/400` |
| Recoveries | `jog 200`, `200 jog`, `walk 100`, `rest 90`, `jog 2min`, `warmup 2k` or `wu 2k`, `cooldown 10min` or `cd 10min` |

These are refused as slips, with a message that shows how to write such a thing:

| The slip | What's refused | Write |
|-|-|-|
| `200 rec`, `rest 2` | A number with no unit and no colon that goes with `rest` or `rec`, if it's under 10 or a multiple of 100 | `200m rec`, `rest 2min`, `rest 200s` |
| `400x10` | A count that stands directly before an effort of under 100 m, and is larger than its meters | `10x400`, or `400x(10)` if it's meant |
| `wu 15m` | A warm-up or cool-down of under 100 m | `wu 15min` |
| `21,1k` | A distance of under 100 m with no unit, then a comma with no space on either side, then a number of kilometers or miles | `21.1k`, or `21, 1k` |

| The runner, with commas or spaces between | |
|-|-|
| A whole time | `67`, `67.5`, `1:07`, `1.07` |
| Without its colon | `107`, `215.5` |
| Its last digit, or its seconds | `8`, `8.5`, `08` |
| Run, with no time | `missed`, `x`, `-`, `?` |
| Not run, nor any step until the next time | `stop`, `dnf` |
| A recovery's time | `1:10`, or `jog 1:10` to leave no doubt |

**Write hundredths in full,** as in `68.31`. `8.31` means 8.31 seconds or 8:31, and never 68.31.

**Write a decimal with a dot.** A reply such as `67,5 68,2` is refused: it has several pieces between white space, and one of them, apart from a comma at its end, is just a time, a comma and one digit. Any other comma separates times, as in `67,8,9`, `67,68 69,70` or a lone `67,8`.

| A runner's message, in any letter case | |
|-|-|
| `67 8 9`, before any other entry | The reply, which is placed as below. |
| `3:02 3:04`, later | One answer for each "in full?" or "right?" question, in their order. Each replaces that step's entry, and is a guess only if that was. |
| `set 2: 68 9 70 9` | Replaces the entries on that set's steps, and is placed as if they were the whole plan. |
| `set 2 effort 3: 68` | Gives that effort one entry, which is never a guess. A comma may follow the set's number, and `effort 3: 68` is enough if there's one set. |
| `all: 67 8 9` | Replaces every entry, leftovers too, and is placed as a reply. |
| `ok` or `yes`, alone | Confirms every guess, likely typo and leftover that's being asked about. It doesn't answer "in full?". |

A message that begins with a heading may have more, as in `set 1: 67 8 9 8 set 3: 66 7 7 5`, and they take effect in turn. These are refused: a set or effort that the plan doesn't have, `effort` with no set when there are several, a heading with no entries, an effort's heading with several, a labeled entry for an effort, and the wrong number of answers.

**A later `stop` needs a heading,** as in `set 1 effort 4: stop`. Once the runner has sent an entry, a message with a `stop` and no heading is refused, so that it can't be taken as an answer and wipe out a time.

**To add a recovery's time, send the efforts too,** as in `set 1: 67 68 69 70 cd 10:00`. A set's heading, or `all:`, whose entries are all labeled is refused if it would replace an effort's entry.

## How it decides
Rules 1 and 2 place the entries of one reply or heading, and an entry never moves after that. The others read the whole session again after each message, so mending one time can mend, or put in doubt, the short times after it.

1. **One entry for each effort.** If the entries with no recovery label are exactly as many as the efforts, they go to the efforts in order, whatever their pace. `missed` and `stop` count as entries. A labeled entry goes to a recovery at its place in that order, or is handed back if none is free. If the paces would have put an entry elsewhere, or can't settle it, the runner is asked.
2. **Any other reply.** Times go to the steps in order, and recoveries needn't be timed. The alignment with the fewest surprises wins. A surprise is a time that's over 25% from its target, an effort that's passed over, a time with no step, or a reply that stops early and doesn't end with `stop`. Then efforts come before recoveries, and then the most times on pace. A time is on pace for an effort if any of its readings is, even if several are. For a recovery, it has to be on pace as it stands, or in just one reading. If several alignments are equally good, the runner is asked, and one that gives an entry to every step from the first effort to the last is chosen if there is one. So the last jog needn't be timed. Otherwise one that passes over the fewest efforts is chosen. While steps remain, an entry is only handed back if it's labeled or doesn't suit the next effort. If any entry is a surprise for the effort that it went to, the runner is also asked about every unlabeled entry that went to a recovery, since those may be efforts too. If an effort is passed over, every later entry that gets a step is a guess, and the runner is asked about it.
3. **Digits.** The allowed range is 7% either side of the target, stretched to take in 7% either side of the runner's last time for the same step. With no target it's just the latter, or before there is a last time, 1:40 to 6:00 per km for an effort and 3:30 to 20:00 for a recovery. A short time that makes sense as it stands is left alone. Otherwise, if several readings fit, or none, the step gets no time and the runner is asked.
4. **A missing colon.** A runner's number from 100 to 9959 whose last two whole digits are below 60 has two readings: `215` is 215 seconds or 2:15. Any decimals go with both, and either can make it suit a step. If exactly one fits the allowed range, it's taken, as written if it's the seconds and as restored if it's the other. If both fit, or neither, the step gets no time and the runner is asked. A number such as `181` is just seconds, and a coach's numbers never have a second reading.
5. **A time that nobody could run.** If those rules give a time that's faster than 1:20 per km over its step's distance, the entry keeps its step, the step gets no time, and the runner is asked for it in full. No other reading is tried. This goes for a recovery with a distance too.
6. **A likely typo.** If an effort's counted time is below three quarters of the fast end of its allowed range, or above five quarters of the slow end, the runner is asked whether it's right. It's still counted and stretches the range. They're asked until they confirm or replace it.
7. **A stop.** `stop` is placed, guessed, confirmed, left over and replaced just as `missed` is, apart from rule 2's surprise, and it's never an answer. Every step before the first one that has a `stop` was run, timed or not. After it, a step was run just when it has a time, or lies between two times that have no `stop` between them. Here a time is any entry but `missed` or `stop`, in any of their spellings, even one that's asked for in full. An entry that's left over or replaced says nothing about what was run.

The times alone can't always say what a runner meant. **A runner who stops early and also times the jogs should label them,** even with a `stop`. To `4x(400 @68, jog 200)`, the reply `67, 1:30, 68, 1:32` is four 400s, with questions, and `67, jog 1:30, 68, jog 1:32` is two.

**A very slow time can still be guessed onto a longer effort.** To `200 @30, 400 @64, 600 @1:40, 800 @2:20, 1000 @3:00`, the 2:15 of `31 66 2:15 stop` goes to the 800, even if it was the 600's. The runner is asked, but the 800's meters count unless they correct it.

**After a `stop`, untimed steps beyond the last time add no meters,** even if they're `missed`. To `4x400 @68`, the reply `67 stop 69 x` gives 800 m. The same goes for a last jog or a cool-down with no time.

**A slip that's within the bounds above is taken as meant,** with no question. To `1000 @3:00`, a `2:20` that was typed for 3:20 is counted, and only marked off pace. To `6x(800 @2:15, jog 400)`, the reply `2:15, 2:56` is an 800 and a jog, even if the runner faded. A lone `67,5` is two times, and a coach's `rest 150` is 150 seconds.

## What's proved, and what's tested
These are proved of every session that the library returns. Times and meters are proved for the steps that the entries were put on, and those may not be the steps that the runner meant, even when nothing is asked.

**The reply,** from `Complete`
- Its entries are the runner's words, all of them and in order. Each label, time, `stop` and way of shortening a time is read as it's spelled.
- Each entry is used at most once, and in order. Those that aren't used are handed back, once each, and nothing else is. No effort gets a labeled entry.
- If there's one unlabeled entry for each effort, each effort gets its own, in order.
- Any other reply has the fewest surprises that rule 2 allows, and each entry that's handed back is one. So if the entries suit the efforts in turn, none is handed back unless there are more than the efforts.
- If any entry is a surprise for the effort that it went to, every unlabeled entry that went to a recovery is marked as a guess.
- If an effort is passed over, every later entry that has a step is marked as a guess.

**A conversation,** given how each message was parsed
- Every entry is in exactly one place: on a step, left over or replaced. It keeps its words, and says which message it came from and where. Nothing else is listed. Leftovers and replaced entries are in the order sent. No effort gets a labeled entry.
- A message never moves an earlier entry to another step. A heading replaces just the entries that it names, and answers replace just those with an "in full?" or "right?" question. Other entries stay as they are, unless `ok` confirms them.
- If a first reply or a heading passes over one of its efforts, each of its later entries that has a step is marked as a guess.
- A heading that has only labeled entries never takes an entry off an effort. A message that has a `stop` and no heading never replaces an entry.
- `ok` changes no time, off-pace mark or total, nor which steps were run. It confirms just the guesses, likely typos and leftovers that there are then, and nothing else confirms one.
- A heading's entries go to steps that it names, in order, or are left over. Which entries get a step, and which step, is only tested, for a first reply too. They should be placed just as `Complete` places them.

**The times**
- No step has a time that's faster than 1:20 per km. Where the rules below would count one, the step gets no time, and that's their only exception.
- A step's allowed range is the one in rule 3, from its target, the options and the runner's last time for the same step. A time is marked off pace just when it's outside the range that its step would have with no last time.
- Digits are restored only when exactly one reading fits that range, and that reading is then always taken. A time above zero that's written in full is kept as it is.
- A short time is counted as it stands just when it's in the range, or when no reading fits and it's at most a quarter faster than the range. A wild last time can stretch that range a long way, but its fast end stops at 1:20 per km, less the tolerance.
- A number that may lack its colon is counted when exactly one of its two readings fits that range, and never otherwise.
- A step has a time only if the runner gave one. It's missed or stopped only if they said so, and unreported only if it has no entry.

**The plan and the totals,** given how the shorthand was parsed
- The steps are the plan's, in its order, and the planned distances are exactly the plan's, multiplied out.
- Each step is in just one set, and each set's distances are those of its steps. Only the first set can begin with a recovery.
- The steps that were run are just those in rule 7. So a step that has a time was run, one that has a `stop` wasn't, and if no step has a `stop`, every step was run.
- The meters run in efforts and in recoveries are exactly those of the steps that were run, and never more than the plan's, in each set and in the session.
- Total times, averages and paces count only the efforts that have a time, and are absent if none has. There's a mean just when those efforts are of one distance.

**The questions**
- Every entry that couldn't be read is quoted in a question. So is every guess, likely typo and leftover, until it's confirmed. That `Complete` treats nothing as confirmed is only tested.
- There are no other questions, and the summary has them all. That a question quotes no other entries is only tested.

It's also proved that if the shorthand and the reply can both be parsed, `Complete` refuses them only when one is over the step limit. In the shorthand, each count, distance and time is proved to be read exactly from its digits and its unit, and a pace to be scaled to within a hundredth. In both messages, the value of a single number is left to Stet's standard library.

These are only tested:
- The shorthand's grammar: which number is which, what each word and unit means, and what's refused. Drawn plans are written out in every spelling and read back.
- That a good reply is accepted, and that one with two commas in a row or a decimal comma is refused.
- How a message is split into headings, which later messages are refused, and that a single plain reply gets the same answer from both calls.
- That each answer goes to its own question's step and keeps its guess, that an effort's heading never makes a guess, and that a heading's numbers are those in the questions. Drawn conversations are compared with a plain model after every message.
- The choice among alignments with equally few surprises, including which times are on pace, that an entry isn't handed back while it suits the next effort, which recovery gets a labeled entry under rule 1, and which other steps are marked as guesses. These are compared with a model that tries every alignment.
- That a `stop` is otherwise treated just as `missed` is, and the summary's `stop`, `not run` and `ran`. Each drawn conversation is also sent with `missed` for every `stop`, and the steps and summaries are compared, until a reply or heading that ends with `stop` is placed differently.
- That a runner who sends just their efforts' times, in order and shortened in any way, has each on its own effort. That's tried on drawn ladders, for runners who are on pace, and for those within a quarter of their targets who end early with a `stop`.
- Which effort begins a set, the default options, the rest of the summary's wording and figures, the sample service, and the Go wrapper, which is also run under constant garbage collection.

The options' limits, indexes and sums are checked at run time, where a failure becomes a Go error.

The library's entry point is shorthand.stet, and its parts are in core/. test/hosts.sh builds it and runs the Go tests.
