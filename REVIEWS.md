# Reviews

## 2027-01-09, after `stop` was added
I found one bug. Everything here was seen through the Go wrapper, with the default options.

### The bug: a runner who fades on a ladder and stops is credited with an effort that they never ran, and isn't asked
| The plan | The reply | The right answer | What the program gave, with no question |
|-|-|-|-|
| `200 @32, 1600 @4:40, 800 @2:28` | `35 stop` | A 200 in 35, and 200 m run | `- 4:35 stop; avg 4:35, 1 of 3 timed; 2600 m; ran 1800 m` |
| `800 @2:20, 1000 @2:55, 1200 @3:30, 1600 @4:45` | `2:21 3:20 stop` | An 800 and a 1000, and 1800 m run | `2:21 - 3:20 stop; avg 2:50.5/km, 2 of 4 timed; 4600 m; ran 3000 m` |
| `200 @30, 400 @64, 600 @1:40, 800 @2:20, 1000 @3:00` | `31 66 2:10 stop` | A 200, a 400 and a 600, and 1200 m run | `31 66 - 2:10! stop; avg 2:42.14/km, 3 of 5 timed; 3000 m; ran 2000 m` |

Each runner wrote what the README asks for: a time for every effort that they ran, in order, and then `stop`. The ticket says that the meters run are exactly those of the steps that were run. Yet the first runner's diary gets 1800 m for 200 m, and a 4:35 that she never ran or wrote. At the least, she should be asked. A second faster, with `34 stop`, she gets 200 m and is asked.

The placing does follow the README's rule 2, and `35 missed` is placed in the same way, so a cure changes a written rule. I count it as a bug because these replies have no slip in them, and nothing warns of the wrong meters.

### For the owner to decide
These follow the rules as written, but could hurt a runner. The worst is first.

1. **A slow last effort is filed as a recovery, and now that costs meters.** To `6x(800 @2:15, jog 400)`, `2:15 2:56 stop` gives 800 m of efforts, and not 1600. To `8x(400 @70, rest 90)`, `69 91 stop` gives 400 m. Nothing is asked. The README names this gap, but fading is how most stops begin.
2. **`ok` alone earns a whole session.** In the sample service, an athlete who answers the coach's `10x(400 @68, jog 200)` with `ok` has 4000 m in her diary. So does one whose `ok` was for the last session's question, if the coach has set a new one since.
3. **Times after a `stop`,** which is the open question in NOTES.md. To `3x(4x400 @68, jog 200)`, `set 1: 67 68 69 stop set 2: 67 8 9 8 set 3: 66 7 7 5` has 11 efforts timed and 1200 m run. Sets 2 and 3 say `not run`, their times are hidden, and nothing is asked.
4. **A later `stop` is taken as an answer.** To `6x1000 @3:00`, send `3:01 2 3:00`, and then `stop`. It replaces the "2", so 1000 m were run and not 3000, and nothing is asked. With no open question, a later `stop` is refused, and the advice doesn't show how to send one.
5. **A `stop` after a whole set is left over, if the set ends with no recovery.** To `3x(4x400 @68)`, `set 1: 67 68 69 70 stop` is asked about, and after `ok` all 4800 m were run. Without the heading, the `stop` has a step.
6. **A `stop` can push out a slow effort.** To `wu 2k, 4x400 @68, cd 2k`, `67 68 69 90 stop` leaves "90" over and puts the `stop` on the fourth 400, for 1200 m of efforts. Only "90" is asked about.
7. **Some commas inside numbers still pass with no question.** A coach's `12,500` is efforts of 12 m and 500 m, and `4x200 @28,50` gains a set of 50 m. To `4x400 @68`, `67,50 68,55` is 67, 50, 68 and 55. To `2x(4x400 @68)`, `set 1: 67,5 set 2: 68,2` is four times.

### What I tried
- The ticket's seven cases, and about 130 plans and conversations by hand: stops with labels, headings, answers and `ok`, repeated messages, odd spellings, and the edges of the limits.
- 120,000 replies built from known runs, most with a stop, which turned up the bug. Runners who wrote whole times, from 3% under the target to 5% over, always got the right times and effort meters. Both calls always agreed.
- 400,000 random messages from eight goroutines at once, with tolerances from 0 to 100. Nothing panicked, and the meters run always matched the steps. Bad options gave errors.
- The largest inputs. Ties over 1,000 steps took 0.05 s, and the slowest input at 5,000 steps took 4 s. Messages of 7 to 10 MB took about a second at most.
- Five slips in a scratch copy, to check what the README calls proved. All 191 claims still held when a first reply, a set's entries and those of `all:` were all left over, when `Complete` marked every entry as confirmed, and when a question quoted an entry that nobody sent. The tests caught each one. The README now lists those as only tested.
