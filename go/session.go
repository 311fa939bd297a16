package shorthand

import (
	"fmt"
	"strings"
	"time"
)

// Distance is an exact distance. It counts millimeters, so that miles add up without rounding.
type Distance int64

// Meter is the unit to compare and scale a Distance by, as in 400 * Meter.
const Meter Distance = 1000

func (d Distance) String() string {
	meters := fmt.Sprintf("%d.%03d", d/Meter, d%Meter)
	return strings.TrimSuffix(strings.TrimRight(meters, "0"), ".") + " m"
}

// Range is the times from Fastest to Slowest, including both.
type Range struct{ Fastest, Slowest time.Duration }

// Kind says whether a step is an effort, or which sort of recovery it is.
type Kind string

const (
	Effort   Kind = "effort"
	Jog      Kind = "jog"
	Walk     Kind = "walk"
	Rest     Kind = "rest"
	Warmup   Kind = "warmup"
	Cooldown Kind = "cooldown"
)

// Outcome is what's known of a step's time.
type Outcome string

const (
	Unreported Outcome = "unreported" // The runner has no entry on this step.
	Missed     Outcome = "missed"     // The runner said that they have no time.
	Stopped    Outcome = "stopped"    // The runner said that they stopped before it.
	Written    Outcome = "written"    // It's taken just as the runner wrote it.
	Restored   Outcome = "restored"   // Its leading digits or its colon were filled in.
	Ambiguous  Outcome = "ambiguous"  // More than one reading fits the allowed range.
	Unfit      Outcome = "unfit"      // No reading does, or it's a time that nobody could run.
)

// Report is an entry as the runner wrote it, which of their messages it came from, and its position
// among that message's entries. Both count from 0.
type Report struct {
	MessageIndex int
	Position     int
	Text         string
}

// Split is a step of the plan, with what the runner's messages say about it.
type Split struct {
	Kind        Kind
	Distance    *Distance // It's nil for a recovery that goes by the clock.
	Target      *Range
	Report      *Report
	Outcome     Outcome
	WasRun      bool           // It's before the first stop, has a time, or lies between two times with no stop between them.
	Time        *time.Duration // It's nil unless the outcome is Written or Restored.
	Allowed     Range          // The range in which omitted digits were looked for.
	IsOffPace   bool
	IsGuess     bool // The report could as well belong to another step.
	IsConfirmed bool // The runner was asked whether the report is a typo, and said that it's right.
}

// Totals adds up a set or a session.
type Totals struct {
	// The distances of the plan, whether or not they were run or timed.
	EffortDistance, RecoveryDistance Distance

	// The distances of just the steps that were run.
	EffortDistanceRun, RecoveryDistanceRun Distance

	Unmeasured int // Recoveries such as "jog 2min", whose distance nobody knows.
	Efforts    int
	Timed      *Timed // It's nil if no effort has a time.
}

// Timed has the figures for just the efforts that have a time.
type Timed struct {
	Efforts      int
	Distance     Distance
	Time         time.Duration
	Mean         *time.Duration // It's nil if the efforts are of different distances.
	PerKilometer time.Duration
}

// Set is one set of a session.
type Set struct {
	Splits  []Split
	Totals  Totals
	Summary string
}

// Session is a plan that's been completed with a runner's times.
type Session struct {
	Sets      []Set
	Totals    Totals
	Leftovers []Report // The entries that no step was found for, in the order sent.
	Replaced  []Report // The entries that a later one took the place of, in the order sent.
	Summary   string   // A line for each set, one for the total, and then the questions.
	Questions []string // About anything that's guessed, unreadable, a likely typo or left over, until it's confirmed.
}

// Source says whose message has to be sent again.
type Source string

const (
	FromShorthand Source = "shorthand"
	FromReply     Source = "reply"
)

// Problem is the error for a message that's refused, because it can't be read, doesn't fit the
// session or is over a limit. Its Message is for whoever wrote it.
type Problem struct {
	Source       Source
	Message      string
	MessageIndex int // Which of the runner's messages it is, counting from 0.
}

func (p *Problem) Error() string { return string(p.Source) + ": " + p.Message }
