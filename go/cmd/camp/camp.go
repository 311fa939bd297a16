// Camp is a small stand-in for the messaging service. It keeps the athletes' diaries in memory,
// reads messages such as "Faith: 67, 8, 9" from standard input, and prints its answers.
package main

import (
	"bufio"
	"fmt"
	"io"
	"log"
	"maps"
	"math"
	"os"
	"slices"
	"strings"

	"shorthand"
)

const howToAnswer = `To answer, send one time for each "in full?" or "right?", in order, or "ok" to confirm.
To correct, write a heading first, as in "set 1 effort 2: 68", "set 1: 67 8 9" or "all: 67 8 9".`

type camp struct {
	// The sessions that the coach has set, oldest first. Replies are to the last.
	plans []string

	// Each athlete's messages about the last session, oldest first, without any that were refused.
	messages map[string][]string

	// Each athlete's completed sessions, by their position in plans.
	diaries map[string]map[int]*shorthand.Session
}

func newCamp() *camp {
	return &camp{diaries: map[string]map[int]*shorthand.Session{}}
}

func main() {
	if err := serve(os.Stdin, os.Stdout); err != nil {
		log.Fatal(err)
	}
}

func serve(in io.Reader, out io.Writer) error {
	state := newCamp()
	lines := bufio.NewScanner(in)
	lines.Buffer(nil, math.MaxInt) // A line over the limit would end the scan, and lose the diaries.
	for lines.Scan() {
		if _, err := fmt.Fprintln(out, state.answer(lines.Text())); err != nil {
			return err
		}
	}
	return lines.Err()
}

func (c *camp) answer(message string) string {
	sender, text, _ := strings.Cut(message, ": ")
	text = strings.TrimSpace(text)
	switch {
	case text == "":
		return `Write "coach: SESSION", "NAME: TIMES" or "NAME: diary".`
	case sender == "coach":
		return c.setPlan(text)
	case text == "diary":
		return c.diary(sender)
	default:
		return c.record(sender, text)
	}
}

func (c *camp) setPlan(plan string) string {
	session, err := shorthand.Complete(plan, "", shorthand.DefaultOptions())
	if err != nil {
		return fmt.Sprintf("Not sent. %v", err)
	}
	c.plans = append(c.plans, plan)
	c.messages = map[string][]string{}
	return fmt.Sprintf("Sent, with %v of efforts.", session.Totals.EffortDistance)
}

func (c *camp) record(athlete, message string) string {
	if len(c.plans) == 0 {
		return "The coach hasn't set a session yet."
	}
	latest := len(c.plans) - 1
	messages := append(c.messages[athlete], message)
	session, err := shorthand.CompleteConversation(c.plans[latest], messages, shorthand.DefaultOptions())
	if err != nil {
		return fmt.Sprintf("Not saved. %v", err)
	}
	if !hasEntry(session) {
		return "Not saved. Send your times first."
	}
	c.messages[athlete] = messages
	if c.diaries[athlete] == nil {
		c.diaries[athlete] = map[int]*shorthand.Session{}
	}
	c.diaries[athlete][latest] = session
	if len(session.Questions) > 0 {
		return session.Summary + "\n" + howToAnswer
	}
	return session.Summary
}

// A session with no entry is just the plan, which counts every step as run.
func hasEntry(session *shorthand.Session) bool {
	for _, set := range session.Sets {
		for _, split := range set.Splits {
			if split.Report != nil {
				return true
			}
		}
	}
	return len(session.Leftovers) > 0
}

func (c *camp) diary(athlete string) string {
	var pages strings.Builder
	var distance shorthand.Distance
	for _, plan := range slices.Sorted(maps.Keys(c.diaries[athlete])) {
		session := c.diaries[athlete][plan]
		fmt.Fprintln(&pages, c.plans[plan])
		for _, set := range session.Sets {
			fmt.Fprintln(&pages, "  "+set.Summary)
		}
		distance += session.Totals.EffortDistanceRun
	}
	return fmt.Sprintf("%s%s has %v of efforts.", &pages, athlete, distance)
}
