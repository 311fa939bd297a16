package shorthand

import (
	"fmt"
	"runtime/debug"
	"strings"
	"sync"
	"testing"
	"time"
)

func converse(t *testing.T, plan string, messages []string, options Options) *Session {
	t.Helper()
	session, err := CompleteConversation(plan, messages, options)
	if err != nil {
		t.Fatal(err)
	}
	return session
}

func TestEachEntrySaysWhereItCameFrom(t *testing.T) {
	messages := []string{"", "67 68 69 70", "effort 3: 680 effort 2: 0:08", "ok", "missed"}
	session := converse(t, "3x400 @68", messages, DefaultOptions())
	splits := session.Sets[0].Splits
	expect(t, splits[1].Report, &Report{4, 0, "missed"})
	expect(t, splits[2].Report, &Report{2, 0, "680"})
	expect(t, []bool{splits[0].IsConfirmed, splits[2].IsConfirmed}, []bool{false, true})
	expect(t, session.Leftovers, []Report{{1, 3, "70"}})
	expect(t, session.Replaced, []Report{{1, 1, "68"}, {1, 2, "69"}, {2, 1, "0:08"}})
	expect(t, session.Questions, nil)
}

func TestNoMessagesGiveThePlan(t *testing.T) {
	expect(t, converse(t, "4x400", nil, DefaultOptions()), complete(t, "4x400", "", DefaultOptions()))
}

func TestAProblemSaysWhichMessageItIs(t *testing.T) {
	for wrong, want := range map[string]string{
		"set 2: 68": "message 2: there's no set 2; write set 1",
		"\xff":      "message 2: the text isn't UTF-8",
	} {
		_, err := CompleteConversation("400", []string{"67", wrong, "ok"}, DefaultOptions())
		expect(t, err, error(&Problem{FromReply, want, 1}))
	}
}

func TestManyConversationsSurviveGarbageCollection(t *testing.T) {
	defer debug.SetGCPercent(debug.SetGCPercent(1))

	var group sync.WaitGroup
	for athlete := range 16 {
		group.Add(1)
		go func() {
			defer group.Done()
			for range 500 {
				// The first message fills its 16 bytes, so its end is where another object begins.
				messages := []string{strings.Clone("0:08, missed, x "), fmt.Sprint(60 + athlete), "ok"}
				session, err := CompleteConversation("4x400", messages, DefaultOptions())
				if err != nil || session.Totals.Timed.Time != time.Duration(60+athlete)*second {
					t.Errorf("athlete %d got %+v, %v", athlete, session, err)
					return
				}
			}
		}()
	}
	group.Wait()
}
