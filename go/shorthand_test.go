package shorthand

import (
	"errors"
	"fmt"
	"reflect"
	"strings"
	"sync"
	"testing"
	"time"
)

const second = time.Second

func ref[T any](value T) *T { return &value }

func complete(t *testing.T, plan, reply string, options Options) *Session {
	t.Helper()
	session, err := Complete(plan, reply, options)
	if err != nil {
		t.Fatal(err)
	}
	return session
}

func expect[T any](t *testing.T, got, want T) {
	t.Helper()
	if !reflect.DeepEqual(got, want) {
		t.Errorf("got %+v, want %+v", got, want)
	}
}

func TestTheSpecsExample(t *testing.T) {
	session := complete(t, "3x(4x400 @68, jog 200)", "67, 8, 9, missed, 1:10", DefaultOptions())
	expect(t, len(session.Sets), 3)
	expect(t, session.Sets[0].Summary, "Set 1: 4x400 @68: 67 68 69 missed; avg 68, 3 of 4 timed; 1800 m")
	expect(t, session.Sets[0].Splits[1], Split{
		Kind:     Effort,
		Distance: ref(400 * Meter),
		Target:   &Range{68 * second, 68 * second},
		Report:   &Report{0, 1, "8"},
		Outcome:  Restored,
		WasRun:   true,
		Time:     ref(68 * second),
		Allowed:  Range{6231 * hundredth, 7276 * hundredth},
	})
	expect(t, session.Sets[1].Splits[0].IsGuess, true)
	expect(t, session.Sets[2].Totals, Totals{1600 * Meter, 200 * Meter, 1600 * Meter, 200 * Meter, 0, 4, nil})
	expect(t, session.Totals, Totals{4800 * Meter, 600 * Meter, 4800 * Meter, 600 * Meter, 0, 12,
		&Timed{4, 1600 * Meter, 274 * second, ref(6850 * hundredth), 17125 * hundredth}})
	expect(t, len(session.Questions), 1)
}

func TestOnlyAKnownTimeHasAValue(t *testing.T) {
	splits := complete(t, "8x400 @68", "74 5 20 missed 2 stop", DefaultOptions()).Sets[0].Splits
	for at, want := range []Outcome{Written, Ambiguous, Unfit, Missed, Restored, Stopped, Unreported} {
		expect(t, splits[at].Outcome, want)
		expect(t, splits[at].Time != nil, want == Written || want == Restored)
		expect(t, splits[at].IsOffPace, at == 0)
	}
}

func TestAStopSaysWhatWasRun(t *testing.T) {
	session := complete(t, "3x(2x400 @68, jog 200)", "67 8 jog 90 9 stop", DefaultOptions())
	for at, split := range session.Sets[1].Splits {
		expect(t, split.WasRun, at == 0)
	}
	expect(t, session.Sets[2].Totals, Totals{800 * Meter, 200 * Meter, 0, 0, 0, 2, nil})
	expect(t, session.Totals.EffortDistanceRun, 1200*Meter)
	expect(t, session.Totals.RecoveryDistanceRun, 200*Meter)
}

func TestEveryKindOfStep(t *testing.T) {
	session := complete(t, "wu 10min, 1mi, jog 200, walk 100, rest 60, cd 1k", "", DefaultOptions())
	for at, want := range []Kind{Warmup, Effort, Jog, Walk, Rest, Cooldown} {
		expect(t, session.Sets[0].Splits[at].Kind, want)
	}
	expect(t, session.Sets[0].Splits[0].Distance, nil)
	expect(t, session.Totals.Unmeasured, 1)
	expect(t, fmt.Sprint(session.Totals.EffortDistance, session.Totals.RecoveryDistance), "1609.344 m 1300 m")
}

func TestLeftoversAreHandedBack(t *testing.T) {
	expect(t, complete(t, "400", "67 68", DefaultOptions()).Leftovers, []Report{{0, 1, "68"}})
}

func TestOptionsSetTheAllowedRange(t *testing.T) {
	options := DefaultOptions()
	options.TolerancePercent = 50
	options.EffortPace = Range{160 * second, 180 * second}
	options.RecoveryPace = Range{300 * second, 400 * second}
	splits := complete(t, "400, jog 200, 200 @30", "", options).Sets[0].Splits
	expect(t, splits[0].Allowed, Range{64 * second, 72 * second})
	expect(t, splits[1].Allowed, Range{60 * second, 80 * second})
	expect(t, splits[2].Allowed, Range{15 * second, 45 * second})
}

func TestBadOptionsAreNobodysMessage(t *testing.T) {
	var problem *Problem
	if _, err := Complete("400", "67", Options{}); err == nil || errors.As(err, &problem) {
		t.Errorf("got %v", err)
	}
}

// The proofs take the options' limits for granted, so each one has to be checked on the way in.
func TestEachOptionIsChecked(t *testing.T) {
	for name, spoil := range map[string]func(*Options){
		"a negative tolerance": func(o *Options) { o.TolerancePercent = -1 },
		"too much tolerance":   func(o *Options) { o.TolerancePercent = 101 },
		"no steps":             func(o *Options) { o.MaxSteps = 0 },
		"too many steps":       func(o *Options) { o.MaxSteps = 5001 },
		"a backward pace":      func(o *Options) { o.EffortPace = Range{200 * second, 199 * second} },
		"a pace of zero":       func(o *Options) { o.RecoveryPace.Fastest = 0 },
		"too slow a pace":      func(o *Options) { o.RecoveryPace.Slowest = 1_000_001 * second },
	} {
		options := DefaultOptions()
		spoil(&options)
		var problem *Problem
		if _, err := Complete("400 @68", "67", options); err == nil || errors.As(err, &problem) {
			t.Errorf("with %s, got %v", name, err)
		}
	}
}

func TestAProblemSaysWhoseMessageItIs(t *testing.T) {
	for _, each := range []struct {
		plan, reply string
		want        error
	}{
		{"", "", &Problem{FromShorthand, "line 1, column 1: expected a distance, a repeat or a recovery", 0}},
		{"400", "67, tired", &Problem{FromReply, `line 1, column 5: expected a time, or "missed"`, 0}},
		{"400\xff", "", &Problem{FromShorthand, "the text isn't UTF-8", 0}},
		{"400", "\xff", &Problem{FromReply, "the text isn't UTF-8", 0}},
		{"999x999x400", "", &Problem{FromShorthand, "more than 1000 steps, which is the max_steps option", 0}},
		{strings.Repeat("(", 1<<20), "", &Problem{FromShorthand, "line 1, column 65: repeats are nested too deeply", 0}},
	} {
		_, err := Complete(each.plan, each.reply, DefaultOptions())
		expect(t, err, each.want)
	}
}

func TestManyAthletesAtOnce(t *testing.T) {
	var group sync.WaitGroup
	for athlete := range 32 {
		group.Add(1)
		go func() {
			defer group.Done()
			for range 200 {
				session, err := Complete("4x400", fmt.Sprint(60+athlete), DefaultOptions())
				if err != nil || session.Totals.Timed.Time != time.Duration(60+athlete)*second {
					t.Errorf("athlete %d got %+v, %v", athlete, session, err)
				}
			}
		}()
	}
	group.Wait()
}

func BenchmarkTheSpecsExample(b *testing.B) {
	for range b.N {
		Complete("3x(4x400 @68, jog 200)", "67, 8, 9, missed, 1:10", DefaultOptions())
	}
}
