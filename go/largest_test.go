package shorthand

import (
	"slices"
	"strings"
	"testing"
)

// The default options, with as many steps and entries as the library allows.
var largest = func() Options {
	options := DefaultOptions()
	options.MaxSteps = 5000
	return options
}()

func TestTheLargestSession(t *testing.T) {
	session := complete(t, "1000x(4x400 @68, jog 200)", strings.Repeat("67 8 9 8 1:10 ", 1000), largest)
	expect(t, session.Totals.Timed.Time, 272_000*second)
	expect(t, session.Questions, nil)

	session = complete(t, "5000x1000k", strings.Repeat("1000000 ", 5000), largest)
	expect(t, session.Totals.EffortDistance, 5_000_000_000*Meter)
	expect(t, session.Totals.Timed.Time, 5_000_000_000*second)
}

func TestTheLargestCompleteReplies(t *testing.T) {
	// A slow runner, who labels the jogs.
	session := complete(t, "2500x(800 @2:15, jog 400)", strings.Repeat("2:55 jog 2:10 ", 2500), largest)
	expect(t, session.Totals.Timed.Time, 2500*175*second)

	// Any one of the jogs could be the one that wasn't timed.
	session = complete(t, "2500x(400, jog 200)", strings.Repeat("70 1:20 ", 2499)+"70", largest)
	expect(t, session.Totals.Timed.Time, 2500*70*second)
	expect(t, len(session.Questions), 1)

	// The paces have to choose among all the recoveries.
	session = complete(t, "400, 4999x(jog 200)", "70"+strings.Repeat(" jog 10:00", 4998), largest)
	expect(t, session.Totals.Timed.Time, 70*second)
	expect(t, session.Leftovers, nil)
}

func TestTheLargestRepliesWithSlips(t *testing.T) {
	// Each time is a likely typo, or one that nobody could run.
	session := complete(t, "5000x400 @68", strings.Repeat("0:40 0:08 3:20 0:08 ", 1250), largest)
	expect(t, session.Totals.Timed.Time, 1250*240*second)
	expect(t, session.Sets[0].Splits[1].Outcome, Unfit)
	expect(t, len(session.Questions), 5000)

	// A slow runner stops early, and every jog is in doubt.
	session = complete(t, "2500x(800 @2:15, jog 400)", strings.Repeat("2:55 ", 2498), largest)
	expect(t, session.Sets[0].Splits[2497].IsGuess, true)

	_, err := Complete("5000x400", strings.Repeat("67\n", 4998)+"67,5", largest)
	expect(t, err, error(&Problem{FromReply, "line 4999, column 1: write a decimal as 67.5, or two times as 67, 5", 0}))
}

func TestTheLargestConversations(t *testing.T) {
	const plan = "1000x(4x400 @68, jog 200)"

	// The whole session is read again for each "ok".
	messages := append([]string{strings.Repeat("67 8 9 680 1:10 ", 1000)}, slices.Repeat([]string{"ok"}, 99)...)
	expect(t, converse(t, plan, messages, largest).Replaced, nil)

	// Every entry is asked about, and answered.
	messages = []string{strings.Repeat("0:08 ", 2500), strings.Repeat("68 ", 2500)}
	expect(t, converse(t, "2500x400 @68", messages, largest).Totals.Timed.Time, 2500*68*second)

	// Every entry has a heading of its own.
	for _, heading := range []string{"set 1000 effort 4: ", "set 1000: ", "all: "} {
		messages = slices.Repeat([]string{strings.Repeat(heading+"68 ", 50)}, 100)
		session := converse(t, plan, messages, largest)
		expect(t, session.Totals.Timed.Time, 68*second)
		expect(t, len(session.Replaced), 4999)
	}
}

func TestTheLargestSessionsWithStops(t *testing.T) {
	// Every entry is a stop, and every step is a set.
	session := complete(t, strings.Repeat("1x1000k, ", 4999)+"1x1000k", strings.Repeat("stop ", 5000), largest)
	expect(t, session.Totals.EffortDistanceRun, 0)
	expect(t, strings.Count(session.Summary, "not run"), 5000)

	// The stop is on the last step, and the whole session is read again for each "ok".
	messages := append([]string{strings.Repeat("x ", 4999) + "dnf"}, slices.Repeat([]string{"ok"}, 99)...)
	session = converse(t, "5000x1000k", messages, largest)
	expect(t, session.Totals.EffortDistanceRun, 4_999_000_000*Meter)
	expect(t, strings.HasSuffix(session.Summary, "; ran 4999000000 m"), true)

	// The runner sits out the first step, and every other lies between their two times.
	messages[0] = "stop 1000000 " + strings.Repeat("x ", 4997) + "1000000"
	expect(t, converse(t, "5000x1000k", messages, largest).Totals.EffortDistanceRun, 4_999_000_000*Meter)

	// An effort is passed over, so every entry is a guess.
	session = complete(t, "200 @30, 4999x1000 @3:00", strings.Repeat("3:00 ", 4997)+"stop", largest)
	expect(t, session.Sets[1].Splits[4997].IsGuess, true)
}

func TestTheMostHeadingsWithOnlyLabeledEntries(t *testing.T) {
	const plan = "1000x(4x400 @68, jog 200)"

	// Each heading looks through all the entries before it, which are left over.
	messages := slices.Repeat([]string{strings.Repeat("set 1000: jog 90 ", 50)}, 100)
	expect(t, len(converse(t, plan, messages, largest).Leftovers), 5000)

	messages = []string{strings.Repeat("68 ", 4000), "all: " + strings.Repeat("jog 90 ", 1000)}
	_, err := CompleteConversation(plan, messages, largest)
	want := `message 2: send the efforts too, as in "set 1: 67 68 69 70 cd 10:00"`
	expect(t, err, error(&Problem{FromReply, want, 1}))
}
