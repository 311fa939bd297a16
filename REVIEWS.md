# Reviews

## 2027-01-09, after `stop` was added
I found one bug. Everything here was seen through the Go wrapper, with the default options.

### The bug: a runner who fades on a ladder and stops is credited with an effort that they never ran, and isn't asked
| The plan | The reply | The right answer | What the program gave, with no question |
|-|-|-|-|
| `200 @32, 1600 @4:40, 800 @2:28` | `35 stop` | A 200 in 35, and 200 m run | `- 4:35 stop; avg 4:35, 1 of 3 timed; 2600 m; ran 1800 m` |
| `800 @2:20, 1000 @2:55, 1200 @3:30, 1600 @4:45` | `2:21 3:20 stop` | An 800 and a 1000, and 1800 m run | `2:21 - 3:20 stop; avg 2:50.5/km, 2 of 4 timed; 4600 m; ran 3000 m` |
| `200 @30, 400 @64, 600 @1:40, 800 @2:20, 1000 @3:00` | `31 66 2:10 stop` | A 200, a 400 and a 600, and 1200 m run | `31 66 - 2:10! stop; avg 2:42.14/km, 3 of 5 timed; 3000 m; ran 2000 m` |

Each runner wrote what the README asks for: a time for every effort that they ran, in order, and then `stop`. The ticket says that the meters run are exactly those of the steps that were run. Yet the first runner's diary gets 1800 m for 200 m, and a 4:35 that she never ran or wrote. At the least, she should be asked. A second faster, with `34 stop`, she gets 200 m and is asked.

The placing does follow the README's rule 2, and `35 missed` is placed in the same way, so a cure changes a written rule. I count it as a bug because these replies have no slip in them, and nothing warns of the wrong meters.

### For the owner to decide
These follow the rules as written, but could hurt a runner. The worst is first.

1. **A slow last effort is filed as a recovery, and now that costs meters.** To `6x(800 @2:15, jog 400)`, `2:15 2:56 stop` gives 800 m of efforts, and not 1600. To `8x(400 @70, rest 90)`, `69 91 stop` gives 400 m. Nothing is asked. The README names this gap, but fading is how most stops begin.
2. **`ok` alone earns a whole session.** In the sample service, an athlete who answers the coach's `10x(400 @68, jog 200)` with `ok` has 4000 m in her diary. So does one whose `ok` was for the last session's question, if the coach has set a new one since.
3. **Times after a `stop`,** which is the open question in NOTES.md. To `3x(4x400 @68, jog 200)`, `set 1: 67 68 69 stop set 2: 67 8 9 8 set 3: 66 7 7 5` has 11 efforts timed and 1200 m run. Sets 2 and 3 say `not run`, their times are hidden, and nothing is asked.
4. **A later `stop` is taken as an answer.** To `6x1000 @3:00`, send `3:01 2 3:00`, and then `stop`. It replaces the "2", so 1000 m were run and not 3000, and nothing is asked. With no open question, a later `stop` is refused, and the advice doesn't show how to send one.
5. **A `stop` after a whole set is left over, if the set ends with no recovery.** To `3x(4x400 @68)`, `set 1: 67 68 69 70 stop` is asked about, and after `ok` all 4800 m were run. Without the heading, the `stop` has a step.
6. **A `stop` can push out a slow effort.** To `wu 2k, 4x400 @68, cd 2k`, `67 68 69 90 stop` leaves "90" over and puts the `stop` on the fourth 400, for 1200 m of efforts. Only "90" is asked about.
7. **Some commas inside numbers still pass with no question.** A coach's `12,500` is efforts of 12 m and 500 m, and `4x200 @28,50` gains a set of 50 m. To `4x400 @68`, `67,50 68,55` is 67, 50, 68 and 55. To `2x(4x400 @68)`, `set 1: 67,5 set 2: 68,2` is four times.

### What I tried
- The ticket's seven cases, and about 130 plans and conversations by hand: stops with labels, headings, answers and `ok`, repeated messages, odd spellings, and the edges of the limits.
- 120,000 replies built from known runs, most with a stop, which turned up the bug. Runners who wrote whole times, from 3% under the target to 5% over, always got the right times and effort meters. Both calls always agreed.
- 400,000 random messages from eight goroutines at once, with tolerances from 0 to 100. Nothing panicked, and the meters run always matched the steps. Bad options gave errors.
- The largest inputs. Ties over 1,000 steps took 0.05 s, and the slowest input at 5,000 steps took 4 s. Messages of 7 to 10 MB took about a second at most.
- Five slips in a scratch copy, to check what the README calls proved. All 191 claims still held when a first reply, a set's entries and those of `all:` were all left over, when `Complete` marked every entry as confirmed, and when a question quoted an entry that nobody sent. The tests caught each one. The README now lists those as only tested.

## 2027-01-09, a second look at the same code
I found one more bug. The one above is still there. Everything here was seen through the Go wrapper, with the default options.

### The bug: a runner who's on pace and shortens a time has it filed on an effort that they never ran, and isn't asked about it
| The plan | The reply | The right answer | What the program gave |
|-|-|-|-|
| `3x(400 @68, 1000 @3:00, jog 400)` | `67 3:01 68 2 stop` | "2" is the second 1000, and is asked for in full. 2800 m of efforts were run. | `68 -` in set 2 and `72 stop` in set 3, for 3200 m of efforts. No question. |
| `3x(200, 800, jog 400)` | `31 2:25 32 26 stop` | The second 800 took 2:26. 2000 m of efforts were run. | `32 -` in set 2 and `26 stop` in set 3, for 2200 m of efforts. No question. |
| `2x(1000 @3:00, 400 @68, jog 400)` | `3:01 67 2` | "2" is the second 1000, and is asked for in full. | `- 72` in set 2. No question. |
| `4x1000 @3:00, 4x400 @68` | `3:01 3:02 3:00 4 67 68 stop` | "4" is the fourth 1000, and is asked for in full. 4800 m were run. | `3:01 3:02 3:00 -` and `64 67 68 stop`, for 5200 m. It asks only about "3:01", "3:02" and "3:00", which are right, and `ok` ends the questions. |

Each runner gave a time for every effort that they ran, in order, and shortened one as the README allows. They get a 72, a 26 or a 64 that they never ran, and those who stopped get too many meters.

Unlike the bug above, this breaks the README's rule 2. The "2" is on pace for its 1000 whether it's 2:52 or 3:02, so the runner's own order is as good as the one that passes over the 1000. The rule says that the runner is then asked, and that the alignment which passes over the fewest efforts is chosen. That's what happens with `02` or `3:02` in the first row, and with `2:26` in the second. I saw it only in replies with one entry fewer than the efforts.

### For the owner to decide
These follow the rules as written, and aren't among the seven above. The worst is first.

1. **`cd stop` can wipe out a whole session.** To `wu 2k, 4x400 @68, cd 2k`, send `67 68 69 70`, and then `cd stop`. That's refused with advice to write a heading. `set 1: cd stop` then replaces the four times and goes on the warm-up, for `not run; 5600 m; ran 0 m`, and nothing is asked. `set 1: cd 10:00` loses the times too, and shows `(warmup 10:00)`.
2. **A true time under a minute can be asked about for ever.** To `8x100`, send `22 21 22 14`. The runner is asked for "14" in full, and is asked again after `14`, `14.0` or `ok`. `0:14` works, but neither the question nor the README says so.
3. **A runner who fades can get a very fast time.** To `4x400 @75`, `1:20 1:30 1:45 55` counts the 1:55 as 55 seconds. It's marked off pace, and nothing is asked.
4. **A timed jog can become an effort with no question.** The README's example of this gap has questions, but to `3x(400 @68, jog 200)`, `67 1:10 stop` has none, and gives 800 m of efforts for 400 m. Nor is there one when the label follows its time, as a coach's may. To `4x(400 @68, jog 200)`, `67 1:15 jog 68 1:15 jog 69 1:15 jog 70` makes the jogs efforts, and the efforts jogs.
5. **A dash between times is a missed effort, which earns meters.** To `10x400 @68`, `67 - 68 - 69 - stop` gives 2400 m for 1200 m, and `67 68 69 - stop` gives 1600 m. `4 x 68 stop` is `64 missed 68 stop`. Nothing is asked.
6. **The sample service can lose or double a session.** `Faith:set 1: 67 8 9 8`, with no space after her name, gets the usual summary, but is saved for an athlete called "Faith:set 1". If the coach sends a plan again to mend it, an athlete who answers both has it in her diary twice.
7. **Some slips in a plan still pass.** `10.000m @30:00` is 10 m, `jog 10m` is 10 m and not ten minutes, and `4x400 @5:00/m` has a target of over 33 hours.

### What I tried
- About 200 plans and conversations by hand, mostly where the review above didn't look: the coach's grammar and sets, labels, shortened times, punctuation, and corrections that change later times.
- 400,000 replies from known runs within 2.5% of one pace, with every way of shortening a time, with and without targets, and with jogs untimed, labeled or bare. Leaving bare jogs aside, 31 were wrong with no question, and each of those used last digits or seconds.
- 900,000 calls in a row, two thirds of them refused or with bad options, stayed at about 11 MB. 2,000 goroutines at once all got the same answer.
- At 5,000 steps, 5,000 headings took 4 s at worst, and 100 messages took 1.3 s. A million nested brackets were refused at once, and the largest times and distances fit Go's types.
- The README's steps for calling it from another Go module work.
