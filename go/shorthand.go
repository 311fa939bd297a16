// Package shorthand completes a track session from a coach's shorthand and a runner's messages.
// It keeps no state, so any number of goroutines may call it at once.
package shorthand

// #cgo LDFLAGS: ${SRCDIR}/lib/libshorthand.a
// #include <stdlib.h>
// #include "lib/shorthand.h"
import "C"

import (
	_ "embed"
	"fmt"
	"runtime"
	"time"
	"unicode/utf8"
	"unsafe"
)

// Go's cache doesn't look at an archive in LDFLAGS, and this makes it notice a new build.
//
//go:embed lib/libshorthand.a
var _ string

// Options says how times are judged. Start from DefaultOptions.
type Options struct {
	// How far a time may be from the coach's target, or from the runner's last time: 0 to 100.
	TolerancePercent int

	// Times for a kilometer, which apply to steps that have no target. They count to the hundredth.
	EffortPace, RecoveryPace Range

	// The most steps that a session may expand to, and the most entries in all of a runner's
	// messages together: 1 to 5,000.
	MaxSteps int
}

// DefaultOptions suits most runners.
func DefaultOptions() Options {
	options := C.shorthand_default_options()
	return Options{
		TolerancePercent: int(options.paces.tolerance),
		EffortPace:       goRange(&options.paces.efforts),
		RecoveryPace:     goRange(&options.paces.recoveries),
		MaxSteps:         int(options.max_steps),
	}
}

// Complete aligns a reply with a plan. With an empty reply, it just checks and expands the plan.
// The error is a *Problem if either message is refused. Any other error means bad options, or a
// failure in the library.
func Complete(plan, reply string, options Options) (*Session, error) {
	if err := checkUTF8(plan, reply); err != nil {
		return nil, err
	}
	return call(func(heap *C.shorthand_Heap, result *C.shorthand_SessionOrProblem) bool {
		return C.shorthand_try_complete(heap, cStr(plan), cStr(reply), cOptions(options), result) == C.shorthand_RETURNED
	})
}

// CompleteConversation completes a session from all of a runner's messages about it, oldest first.
// Its errors are those of Complete. A message that's refused would be refused in every later call
// too, so drop it.
func CompleteConversation(plan string, messages []string, options Options) (*Session, error) {
	if err := checkUTF8(plan, messages...); err != nil {
		return nil, err
	}

	// C can only be given a list of Go's pointers if they're pinned.
	var pinner runtime.Pinner
	defer pinner.Unpin()
	texts := make([]C.shorthand_Text, len(messages))
	for at, message := range messages {
		text := cStr(message)
		pinner.Pin(text.data)
		texts[at] = C.shorthand_Text{data: text.data, size: text.size}
	}

	list := C.shorthand_TextSlice{data: unsafe.SliceData(texts), size: C.size_t(len(texts))}
	return call(func(heap *C.shorthand_Heap, result *C.shorthand_SessionOrProblem) bool {
		return C.shorthand_try_complete_conversation(heap, cStr(plan), list, cOptions(options), result) == C.shorthand_RETURNED
	})
}

func checkUTF8(plan string, messages ...string) error {
	const advice = "the text isn't UTF-8"
	if !utf8.ValidString(plan) {
		return &Problem{FromShorthand, advice, 0}
	}
	for at, message := range messages {
		if utf8.ValidString(message) {
			continue
		}
		if len(messages) == 1 {
			return &Problem{FromReply, advice, at}
		}
		return &Problem{FromReply, fmt.Sprintf("message %d: %s", at+1, advice), at}
	}
	return nil
}

// call runs one of the library's exports, which reports whether it returned.
func call(export func(*C.shorthand_Heap, *C.shorthand_SessionOrProblem) bool) (*Session, error) {
	// The reason that a call stopped is kept by its thread.
	runtime.LockOSThread()
	defer runtime.UnlockOSThread()

	// Freeing the heap frees the whole result, so nothing that's returned may point into it.
	heap := (*C.shorthand_Heap)(C.calloc(1, C.sizeof_shorthand_Heap))
	defer C.free(unsafe.Pointer(heap))
	defer C.shorthand_free_heap(heap)

	var result C.shorthand_SessionOrProblem
	if !export(heap, &result) {
		return nil, fmt.Errorf("completing a session: %s", C.GoString(C.shorthand_stopped()))
	}
	if result.kind == C.shorthand_SessionOrProblem_failed {
		problem := (*C.shorthand_Problem)(unsafe.Pointer(&result.anon0))
		return nil, &Problem{sources[problem.source], goString(&problem.message), int(problem.message_index)}
	}
	return goSession((*C.shorthand_Session)(unsafe.Pointer(&result.anon0))), nil
}

const hundredth = 10 * time.Millisecond

var sources = [...]Source{
	C.shorthand_Source_shorthand: FromShorthand,
	C.shorthand_Source_reply:     FromReply,
}

var kinds = [...]Kind{
	C.shorthand_Kind_effort:   Effort,
	C.shorthand_Kind_jog:      Jog,
	C.shorthand_Kind_walk:     Walk,
	C.shorthand_Kind_rest:     Rest,
	C.shorthand_Kind_warmup:   Warmup,
	C.shorthand_Kind_cooldown: Cooldown,
}

var outcomes = [...]Outcome{
	C.shorthand_Outcome_unreported: Unreported,
	C.shorthand_Outcome_missed:     Missed,
	C.shorthand_Outcome_stopped:    Stopped,
	C.shorthand_Outcome_written:    Written,
	C.shorthand_Outcome_restored:   Restored,
	C.shorthand_Outcome_ambiguous:  Ambiguous,
	C.shorthand_Outcome_unfit:      Unfit,
}

func cStr(text string) C.shorthand_Str {
	return C.shorthand_Str{data: (*C.char)(unsafe.Pointer(unsafe.StringData(text))), size: C.size_t(len(text))}
}

func cOptions(options Options) *C.shorthand_Options {
	return &C.shorthand_Options{
		paces: C.shorthand_Paces{
			tolerance:  C.int64_t(options.TolerancePercent),
			efforts:    cRange(options.EffortPace),
			recoveries: cRange(options.RecoveryPace),
		},
		max_steps: C.int64_t(options.MaxSteps),
	}
}

func cRange(times Range) C.shorthand_Range {
	return C.shorthand_Range{
		fastest: C.shorthand_Decimal2(times.Fastest / hundredth),
		slowest: C.shorthand_Decimal2(times.Slowest / hundredth),
	}
}

// The functions below read C's values where they lie. An absent value's bytes may be anything, and
// if a copy of them were in Go's memory, the collector could follow them and kill the process.

func goSession(session *C.shorthand_Session) *Session {
	splits := convert(session.splits.data, session.splits.size, goSplit)
	return &Session{
		Sets: convert(session.sets.data, session.sets.size, func(set *C.shorthand_SessionSet) Set {
			return Set{splits[set.start:set.end:set.end], goTotals(&set.totals), goString(&set.summary)}
		}),
		Totals:    goTotals(&session.totals),
		Leftovers: convert(session.leftovers.data, session.leftovers.size, goReport),
		Replaced:  convert(session.replaced.data, session.replaced.size, goReport),
		Summary:   goString(&session.summary),
		Questions: convert(session.questions.data, session.questions.size, goString),
	}
}

func goSplit(split *C.shorthand_Split) Split {
	step, outcome := &split.step, outcomes[split.outcome.kind]
	hundredths := (*C.shorthand_Decimal2)(unsafe.Pointer(&split.outcome.anon0))
	return Split{
		Kind:        kinds[step.kind],
		Distance:    optional(step.distance.is_some, &step.distance.value, goDistance),
		Target:      optional(step.target.is_some, &step.target.value, goRange),
		Report:      optional(split.report.is_some, &split.report.value, goReport),
		Outcome:     outcome,
		WasRun:      bool(split.was_run),
		Time:        optional(outcome == Written || outcome == Restored, hundredths, goDuration),
		Allowed:     goRange(&split.allowed),
		IsOffPace:   bool(split.is_off_pace),
		IsGuess:     bool(split.is_guess),
		IsConfirmed: bool(split.is_confirmed),
	}
}

func goTotals(totals *C.shorthand_Totals) Totals {
	return Totals{
		EffortDistance:      goDistance(&totals.effort_meters),
		RecoveryDistance:    goDistance(&totals.recovery_meters),
		EffortDistanceRun:   goDistance(&totals.effort_meters_run),
		RecoveryDistanceRun: goDistance(&totals.recovery_meters_run),
		Unmeasured:          int(totals.unmeasured),
		Efforts:             int(totals.efforts),
		Timed:               optional(totals.timed.is_some, &totals.timed.value, goTimed),
	}
}

func goTimed(timed *C.shorthand_Timed) Timed {
	return Timed{
		Efforts:      int(timed.efforts),
		Distance:     goDistance(&timed.meters),
		Time:         goDuration(&timed.time),
		Mean:         optional(timed.mean.is_some, &timed.mean.value, goDuration),
		PerKilometer: goDuration(&timed.per_kilometer),
	}
}

func goReport(report *C.shorthand_Report) Report {
	return Report{int(report.message_index), int(report.position), goString(&report.text)}
}

func goRange(times *C.shorthand_Range) Range {
	return Range{goDuration(&times.fastest), goDuration(&times.slowest)}
}

func goDuration(seconds *C.shorthand_Decimal2) time.Duration {
	return time.Duration(*seconds) * hundredth
}

func goDistance(meters *C.shorthand_Decimal3) Distance { return Distance(*meters) }

func goString(text *C.shorthand_Text) string {
	return string(unsafe.Slice((*byte)(unsafe.Pointer(text.data)), text.size))
}

func convert[From, To any](data *From, size C.size_t, each func(*From) To) []To {
	var items []To
	originals := unsafe.Slice(data, size)
	for at := range originals {
		items = append(items, each(&originals[at]))
	}
	return items
}

func optional[From, To any](isSome C.bool, value *From, each func(*From) To) *To {
	if !isSome {
		return nil
	}
	converted := each(value)
	return &converted
}
