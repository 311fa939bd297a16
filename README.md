# Track Session Shorthand

A coach writes `3x(4x400 @68, jog 200)`, and a runner replies `67, 8, 9, missed, 1:10`. This library works out which time belongs to which effort, fills in the digits that were left out, and sums up each set. When it's in doubt, it asks the runner. It's written in Stet for a Go program to call, and keeps no state.

## Try it
You need Stet, Go and a C compiler. These commands build the library and run a small sample service.

```sh
stet release shorthand.stet --lib c -o go/lib
cd go
go run ./cmd/camp <<'END'
coach: 4x1000 @3:00
Faith: 3:01 2 3:00 58
Faith: 3:02
END
```
```text
Sent, with 4000 m of efforts.
Set 1: 4x1000 @3:00: 3:01 ? 3:00 2:58; avg 2:59.67, 3 of 4 timed; 4000 m
Total: 4000 m, with 4000 m of efforts; avg 2:59.67, 3 of 4 timed
Set 1, effort 2: what is "2" in full? More than one reading fits 2:47.4-3:13.67.
To answer, send one time for each "in full?" or "right?", in order, or "ok" to confirm.
To correct, write a heading first, as in "set 1 effort 2: 68", "set 1: 67 8 9" or "all: 67 8 9".
Set 1: 4x1000 @3:00: 3:01 3:02 3:00 2:58; avg 3:00.25; 4000 m
Total: 4000 m, with 4000 m of efforts; avg 3:00.25
```
Faith's `58` could only be 2:58. Her `2` could be 2:52, 3:02 or 3:12, so she's asked.

In a summary, `-` is an effort that wasn't reported, `?` is a time that couldn't be read, and `!` marks one that's off pace. After a stop, `ran` gives the meters of efforts and recoveries together, and a set says `not run` if none of its steps was.

## For a coach
A plan is a list of *steps*, and each step is an effort or a recovery.

| To write | Use |
|-|-|
| A distance | `400`, `400m`, `1.2k`, `2 miles` |
| A repeat | `4x400`, `3x4x400`, `3x(600, 400 + 200)` |
| A target | `@68`, `@2:15`, `@66-70`, or a pace: `@3:00/km`, `@68/400` |
| A recovery | `jog 200`, `200 jog`, `walk 100`, `rest 90`, `jog 2min`, `warmup 2k` or `wu 2k`, `cooldown 10min` or `cd 10min` |

The jog in `4x400, jog 200` comes once, so write `4x(400, jog 200)` for one after each lap. A plan that looks like a slip, such as `400x10`, is refused with advice on how to write it.

## For a runner
Send your times in order, with commas or spaces between. Each one is an *entry*, and recoveries needn't be timed.

| To send | Write |
|-|-|
| A whole time | `67`, `67.5`, `1:07`, `1.07` |
| A time without its colon | `107`, `215.5` |
| Its last digit, or its seconds | `8`, `8.5`, `08` |
| A step that you ran but didn't time | `missed`, `x`, `-`, `?` |
| The first step that you didn't run | `stop`, `dnf` |
| A recovery's time | `1:10`, or with a label to leave no doubt: `jog 1:10` |

Your first message with entries is your *reply*. After that, you can send any of these, in any letter case.

| Message | What it does |
|-|-|
| `3:02 3:04` | It answers each "in full?" or "right?" question, in order. |
| `ok` or `yes`, alone | It confirms everything that you're being asked about, except "in full?". |
| `set 2: 68 9 70 9` | It replaces that set's entries. |
| `set 2 effort 3: 68` | It replaces one effort's entry. With one set, `effort 3: 68` is enough. |
| `all: 67 8 9` | It replaces every entry. |

The part up to the colon is a *heading*. Your first message can have one too, and a message can have several, as in `set 1: 67 8 9 8 set 3: 66 7 7 5`.

- If you stop early, say `stop`, and label any jogs that you timed. If you join in again, your later times count, so `67 stop 69 70` is 1200 m of `4x400`.
- Once you've sent an entry, a `stop` needs a heading, as in `set 1 effort 4: stop`.
- To add a recovery's time, send the efforts too, as in `set 1: 67 68 69 70 cd 10:00`.
- Write a decimal with a dot, and hundredths in full. `8.31` means 8.31 seconds or 8:31, and never 68.31.

## For a Go programmer
Build the library as above, and add it to your module with `go mod edit -require shorthand@v0.0.0 -replace shorthand=PATH/go`. This program prints `400 m 1m7s written`, `400 m 1m8s restored` and then the summary.

```go
package main

import (
	"fmt"
	"log"

	"shorthand"
)

func main() {
	messages := []string{"67, 8", "effort 3: stop"}
	session, err := shorthand.CompleteConversation("4x400 @68", messages, shorthand.DefaultOptions())
	if err != nil {
		log.Fatal(err) // A *shorthand.Problem says whose message is wrong, and where.
	}
	for _, split := range session.Sets[0].Splits {
		if split.Time != nil {
			fmt.Println(split.Distance, split.Time, split.Outcome)
		}
	}
	fmt.Println(session.Summary) // It ends with session.Questions, if there are any.
}
```
- Keep a runner's messages about the session, and pass them all each time, oldest first. Drop one that's refused, which the `Problem`'s `MessageIndex` points to. Your service has to tell runners how to answer.
- `Complete` takes one plain reply instead, and refuses `ok` and headings. With an empty reply, it checks a plan.
- Don't save a session that has no entry, since it's just the plan with every step run. The sample service answers an early `ok` with `Not saved. Send your times first.`
- For a diary, use `EffortDistanceRun` and `RecoveryDistanceRun`. The other distances are the plan's, or those with times.
- `Options` sets the tolerance, the paces for steps with no target, and the limit on steps.

go/session.go describes the result, and go/cmd/camp is the sample service. AGENTS.md is a map of the code, and `stet test --scripts` runs all the tests.

## What's proved, and what's only tested
The compiler proves the following for every input. The proofs are about the steps that the entries were put on, which may not be those that the runner meant. The names in italics are rules under [How it decides](#how-it-decides).

**These are proved of every session,** given how the plan and the messages were parsed.
- The steps are the plan's, in order, and each is in just one set. Only the first set can begin with a recovery. The planned distances are exact.
- Every entry keeps its words, and is in exactly one place: on a step, left over or replaced. No effort gets a labeled entry.
- A step has a time only if the runner gave one, and is missed or stopped only if they said so.
- Each time is read by the rules on *the allowed range*, *short times*, *a missing colon* and *impossible times*. So digits are restored only when exactly one reading fits, and a time in full is never changed into another. The off-pace marks follow their rule.
- The steps that were run follow the rule on *stops*. The meters run are exactly theirs, and never more than the plan's.
- Total times, averages and paces count only the efforts that have a time.
- Every entry that couldn't be read is quoted in a question. So is every guess, likely typo and leftover, until it's confirmed. There are no other questions, and the summary has them all.

**These are proved of a reply to `Complete`.**
- Its entries are the runner's words, each read as it's spelled, and they stay in order.
- With one unlabeled entry for each effort, each effort gets its own. Any other reply has the fewest surprises possible.
- The entries after an effort that's passed over are guesses. So are the unlabeled ones on recoveries, if an effort's entry is a surprise.
- If the plan and the reply can be parsed, they're refused only when one is over the limit on steps.

**These are proved of a conversation.**
- A message never moves an earlier entry, and replaces just those that it names or answers.
- A heading's entries go in order to steps that it names, or are left over. If a reply or a heading passes over an effort, its later entries on steps are guesses.
- Labeled entries alone never take an entry off an effort, and a `stop` with no heading never replaces one.
- `ok` changes no time or total, nor what was run. It confirms just what's being asked about, apart from "in full?", and nothing else confirms anything.

In a plan, each count, distance and time is also proved to be read exactly from its digits and unit, and each pace to be scaled to within a hundredth. The value of a single number is left to Stet's standard library.

**The rest is only tested.**
- Parsing is tested with drawn plans and replies. That covers the plan's grammar, which effort begins a set, how a message is split into headings, and what's refused.
- The choice among placings with equally few surprises, which recovery gets a labeled entry, and the other guesses are compared with a model that tries every placing. Drawn runners who are on pace also have to get each time on its own effort.
- Drawn conversations are compared with a plain model after every message. That checks that a reply or a heading is placed as `Complete` would place it, that each answer goes to its own question's step, and that `stop` is otherwise treated as `missed` is.
- Tests also cover the wording and figures of the summary and the questions, that a question quotes no other entries, that `Complete` treats nothing as confirmed, the default options, the Go wrapper and the sample service.

The options' limits, indexes and sums are checked at run time, where a failure becomes a Go error.

## Limits
### Sizes
- A session has at most 1,000 steps, which `Options` can raise to 5,000. At that size, a call can take a few seconds.
- A runner can send 100 messages, with as many entries in all as that limit on steps. Replaced entries count, so a runner who has reached either limit can't correct anything, even with `all:`.
- A step is at most 1,000 km, a time is at most 1,000,000 seconds, and repeats and brackets nest at most 63 deep.
- An effort needs a distance, so `10x1min` is refused.

### Mistakes that get no question
| Plan | Message | What happens |
|-|-|-|
| `wu 2k, 4x400 @68, cd 2k` | `set 1: wu 10:00` | Any first entry with no `stop`, even this one, counts the whole plan as run. |
| `4x400 @68` | `67 stop 69 x` | It's 800 m. After a `stop`, steps beyond the last time add no meters, even a missed one, a last jog or a cool-down. |
| `10x400 @68` | `67 - 68 - 69 - stop` | Each dash is a missed effort, so 2400 m were run. The `x` of `4 x 68` is one too. |
| `6x(800 @2:15, jog 400)` | `2:15 2:56 stop` | The 2:56 is a jog, even if the runner faded on an 800. |
| `4x(400 @68, jog 200)` | `67 1:15 jog 68 1:15 jog 69 1:15 jog 70` | A label goes with the time after it, so these efforts and jogs are swapped. |
| `1000 @3:00` | `2:20`, typed for 3:20 | It's counted, and only marked off pace. |
| `4x400 @75` | `1:20 1:30 1:45 55` | The last time is 55 seconds, and not 1:55. |
| `4x400 @68` | `67,50 68,55` | These are four times. A lone `67,5` is two, and so is `set 1: 67,5`. |

Some slips in a plan pass too. `12,500` is efforts of 12 m and 500 m, and `4x200 @28,50` gains a set of 50 m. `10.000m` and `jog 10m` are both 10 m, so `400, jog 10m` is 410 m. `rest 150` is 150 seconds, and `@5:00/m` is a pace for each meter.

### Cases where the runner is asked
The meters count as placed until the runner corrects them.

| Plan | Message | What happens |
|-|-|-|
| `4x(400 @68, jog 200)` | `67, 1:30, 68, 1:32` | These are four 400s. With `jog` labels, they're two. |
| `4x(400 @68, jog 200)` | `67 68 69 stop` | It's placed rightly, but "68", "69" and "stop" are guesses. |
| `200 @30, 400 @64, 600 @1:40, 800 @2:20, 1000 @3:00` | `31 66 2:15 stop` | The 2:15 goes to the 800, even if it was a slow 600. |
| `wu 2k, 4x400 @68, cd 2k` | `67 68 69 90 stop` | The `stop` takes the fourth 400, and "90" is left over. |
| `3x400 @68, cd 2k` | `67 68 cd stop` | "cd stop" is left over, so the cool-down counts. Send `67 68 x cd stop`. |
| `3x(4x400 @68)` | `set 1: 67 68 69 70 stop` | "stop" is left over, and all 4800 m count even after `ok`. Send `set 2: stop`. |
| `8x100` | `22 21 22 14` | "14" is asked for in full, and again if the answer is `14`. Send `0:14`, and then confirm it. |

### The sample service
- A plan that's sent again is a new session, so an athlete who answers both has it in her diary twice.
- A name needs a space after its colon. `Faith:67` gets advice, but `Faith:set 1: 67` is saved for an athlete called "Faith:set 1".

## How it decides
### Placing the entries
A reply is placed once, and its entries never move. Those after `all:` are placed in the same way, and those after a set's heading as if that set were the whole plan. An entry that gets no step is *left over*, and one whose step is in doubt is a *guess*. The runner is asked about both.

**By count.** If the unlabeled entries are exactly as many as the efforts, they go to the efforts in order, whatever their pace. `missed` and `stop` count as entries. A labeled entry goes to a recovery at its place in that order, if one is free.

**By pace.** Any other reply goes to the steps in order, with the fewest *surprises*. Each of these is a surprise:
- a time that's over 25% from its target
- an effort that's passed over
- an entry that's left over, which can only happen before the steps run out if it's labeled or doesn't suit the next effort
- a reply that stops early and doesn't end with `stop`

**Ties.** Among those placings, each of these is preferred in turn:
1. The most efforts get an entry, so a time that suits both a jog and the next effort goes to the effort.
2. The most times are on pace. For an effort, any reading will do. For a recovery, the time has to be on pace as it stands, or in just one reading.
3. Every step from the first effort to the last has an entry, so the last jog needn't be timed.
4. The fewest efforts are passed over.

**Guesses.** An entry on a step is a guess in each of these cases:
- The surprises and the paces would put it elsewhere, or can't settle it, with or without the preference for efforts.
- It comes after an effort that was passed over.
- It's unlabeled and on a recovery, and some effort's entry is a surprise.

An answer is a guess just when the entry that it replaces was. An entry with an effort's heading never is.

### Reading the times
The whole session is read again after each message, so mending one time can mend, or put in doubt, the short times after it. An entry that can't be read keeps its step, the step gets no time, and the runner is asked for it in full.

**The allowed range** is 7% either side of the target, stretched to take in 7% either side of the runner's last time for the same step. With no target, it's just the latter. With neither, it's 1:40 to 6:00 per km for an effort, and 3:30 to 20:00 for a recovery. A time is off pace if it's outside the range that its step would have with no last time.

**Short times.** A short time is taken as it stands if it's in the range, or if no reading fits and it's at most a quarter faster than the range. Otherwise its digits are restored if exactly one reading fits, and it can't be read if several do, or none.

**A missing colon.** A runner's number from 100 to 9959 whose last two whole digits are below 60 has two readings, so `215` is 215 seconds or 2:15. Any decimals go with both, and either can make it suit a step. It's counted only if exactly one fits the range, as written if that's the seconds and otherwise as restored. A coach's numbers have just one reading.

**Impossible times.** If those rules give a time that's faster than 1:20 per km, on any step with a distance, the entry can't be read. No other reading is tried.

**Likely typos.** If an effort's time is over a quarter outside its allowed range, the runner is asked whether it's right, until they confirm or replace it. It's still counted, and stretches the range.

**Stops.** Every step before the first `stop` was run, timed or not. After it, a step was run just when it has a time, or lies between two times that have no `stop` between them. A time that can't be read counts here, but an entry that's left over or replaced doesn't. Apart from this and the surprise above, a `stop` is placed and replaced just as `missed` is.

### What's refused
| A coach's slip | What's refused | What to write |
|-|-|-|
| `200 rec`, `rest 2` | A rest with no unit and no colon that's under 10 or a multiple of 100 | `200m rec`, `rest 2min`, `rest 200s` |
| `400x10` | A count directly before an effort of under 100 m, and larger than its meters | `10x400`, or `400x(10)` if it's meant |
| `wu 15m` | A warm-up or cool-down of under 100 m | `wu 15min` |
| `21,1k` | A distance of under 100 m with no unit, then a comma with no space on either side, then kilometers or miles | `21.1k`, or `21, 1k` |

A runner's message is refused if it has any of these:
- A decimal comma, as in `67,5 68,2`. That means several pieces between white space, one of which is just a time, a comma and one digit, apart from any comma at its end. Every other comma separates times.
- A set or an effort that the plan doesn't have, or `effort` with no set when there are several.
- A heading with no entries, an effort's heading with several, or a labeled entry given to an effort by a heading or an answer.
- The wrong number of answers, or a `stop` with no heading after an earlier entry.
- A set's heading, or `all:`, that has only labeled entries and would replace an effort's entry.
