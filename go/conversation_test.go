package shorthand

import (
	"fmt"
	"runtime/debug"
	"slices"
	"strings"
	"sync"
	"testing"
	"time"
)

func converse(t *testing.T, plan string, messages []string, options Options) *Session {
	t.Helper()
	session, err := CompleteConversation(plan, messages, options)
	if err != nil {
		t.Fatal(err)
	}
	return session
}

func TestEachEntrySaysWhereItCameFrom(t *testing.T) {
	messages := []string{"", "67 68 69 70", "effort 3: 680 effort 2: 0:08", "ok", "missed"}
	session := converse(t, "3x400 @68", messages, DefaultOptions())
	splits := session.Sets[0].Splits
	expect(t, splits[1].Report, &Report{4, 0, "missed"})
	expect(t, splits[2].Report, &Report{2, 0, "680"})
	expect(t, []bool{splits[0].IsConfirmed, splits[2].IsConfirmed}, []bool{false, true})
	expect(t, session.Leftovers, []Report{{1, 3, "70"}})
	expect(t, session.Replaced, []Report{{1, 1, "68"}, {1, 2, "69"}, {2, 1, "0:08"}})
	expect(t, session.Questions, nil)
}

func TestNoMessagesGiveThePlan(t *testing.T) {
	expect(t, converse(t, "4x400", nil, DefaultOptions()), complete(t, "4x400", "", DefaultOptions()))
}

func TestAProblemSaysWhichMessageItIs(t *testing.T) {
	for wrong, want := range map[string]string{
		"set 2: 68": "message 2: there's no set 2; write set 1",
		"\xff":      "message 2: the text isn't UTF-8",
	} {
		_, err := CompleteConversation("400", []string{"67", wrong, "ok"}, DefaultOptions())
		expect(t, err, error(&Problem{FromReply, want, 1}))
	}
}

func TestManyConversationsSurviveGarbageCollection(t *testing.T) {
	defer debug.SetGCPercent(debug.SetGCPercent(1))

	var group sync.WaitGroup
	for athlete := range 16 {
		group.Add(1)
		go func() {
			defer group.Done()
			for range 500 {
				// The first message fills its 16 bytes, so its end is where another object begins.
				messages := []string{strings.Clone("0:08, missed, x "), fmt.Sprint(60 + athlete), "ok"}
				session, err := CompleteConversation("4x400", messages, DefaultOptions())
				if err != nil || session.Totals.Timed.Time != time.Duration(60+athlete)*second {
					t.Errorf("athlete %d got %+v, %v", athlete, session, err)
					return
				}
			}
		}()
	}
	group.Wait()
}

func TestTheLargestConversations(t *testing.T) {
	options := DefaultOptions()
	options.MaxSteps = 5000
	const plan = "1000x(4x400 @68, jog 200)"

	// The whole session is read again for each "ok".
	messages := append([]string{strings.Repeat("67 8 9 680 1:10 ", 1000)}, slices.Repeat([]string{"ok"}, 99)...)
	expect(t, converse(t, plan, messages, options).Replaced, nil)

	// Every entry is asked about, and answered.
	messages = []string{strings.Repeat("0:08 ", 2500), strings.Repeat("68 ", 2500)}
	expect(t, converse(t, "2500x400 @68", messages, options).Totals.Timed.Time, 2500*68*second)

	// Every entry has a heading of its own.
	for _, heading := range []string{"set 1000 effort 4: ", "set 1000: ", "all: "} {
		messages = slices.Repeat([]string{strings.Repeat(heading+"68 ", 50)}, 100)
		session := converse(t, plan, messages, options)
		expect(t, session.Totals.Timed.Time, 68*second)
		expect(t, len(session.Replaced), 4999)
	}
}

func TestTheLargestSessionsWithStops(t *testing.T) {
	options := DefaultOptions()
	options.MaxSteps = 5000

	// Every entry is a stop, and every step is a set.
	session := complete(t, strings.Repeat("1x1000k, ", 4999)+"1x1000k", strings.Repeat("stop ", 5000), options)
	expect(t, session.Totals.EffortDistanceRun, 0)
	expect(t, strings.Count(session.Summary, "not run"), 5000)

	// The stop is on the last step, and the whole session is read again for each "ok".
	messages := append([]string{strings.Repeat("x ", 4999) + "dnf"}, slices.Repeat([]string{"ok"}, 99)...)
	session = converse(t, "5000x1000k", messages, options)
	expect(t, session.Totals.EffortDistanceRun, 4_999_000_000*Meter)
	expect(t, strings.HasSuffix(session.Summary, "; ran 4999000000 m"), true)

	// The runner sits out the first step, and every other lies between their two times.
	messages[0] = "stop 1000000 " + strings.Repeat("x ", 4997) + "1000000"
	expect(t, converse(t, "5000x1000k", messages, options).Totals.EffortDistanceRun, 4_999_000_000*Meter)

	// An effort is passed over, so every entry is a guess.
	session = complete(t, "200 @30, 4999x1000 @3:00", strings.Repeat("3:00 ", 4997)+"stop", options)
	expect(t, session.Sets[1].Splits[4997].IsGuess, true)
}

func TestTheMostHeadingsWithOnlyLabeledEntries(t *testing.T) {
	options := DefaultOptions()
	options.MaxSteps = 5000
	const plan = "1000x(4x400 @68, jog 200)"

	// Each heading looks through all the entries before it, which are left over.
	messages := slices.Repeat([]string{strings.Repeat("set 1000: jog 90 ", 50)}, 100)
	expect(t, len(converse(t, plan, messages, options).Leftovers), 5000)

	messages = []string{strings.Repeat("68 ", 4000), "all: " + strings.Repeat("jog 90 ", 1000)}
	_, err := CompleteConversation(plan, messages, options)
	want := `message 2: send the efforts too, as in "set 1: 67 68 69 70 cd 10:00"`
	expect(t, err, error(&Problem{FromReply, want, 1}))
}
