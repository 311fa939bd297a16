package main

import (
	"strings"
	"testing"
)

// Lines that begin with "> " are messages, and the rest are the answers.
const conversation = `> Faith: 67
The coach hasn't set a session yet.
> coach: 2x(400 @68
Not sent. shorthand: line 1, column 11: expected a comma or )
> coach: 2x400 @68
Sent, with 800 m of efforts.
> Faith: 74, 5
Set 1: 2x400 @68: 74! ?; avg 74, 1 of 2 timed; 800 m
Total: 800 m, with 800 m of efforts; avg 74, 1 of 2 timed
Set 1, effort 2: what is "5" in full? More than one reading fits 63.24-79.18.
` + howToAnswer + `
> Kip: effort 2: 66
Set 1: 2x400 @68: - 66; avg 66, 1 of 2 timed; 800 m
Total: 800 m, with 800 m of efforts; avg 66, 1 of 2 timed
> Faith: set 2: 75
Not saved. reply: message 2: there's no set 2; write set 1
> Faith: 75
Set 1: 2x400 @68: 74! 75!; avg 74.5; 800 m
Total: 800 m, with 800 m of efforts; avg 74.5
> Faith: so tired
Not saved. reply: message 3: line 1, column 1: expected a time, or "missed"
> coach: 1mi
Sent, with 1609.344 m of efforts.
> Faith: 4:40
Set 1: 1609.344: 4:40; avg 4:40; 1609.344 m
Total: 1609.344 m, with 1609.344 m of efforts; avg 4:40
> Faith: diary
2x400 @68
  Set 1: 2x400 @68: 74! 75!; avg 74.5; 800 m
1mi
  Set 1: 1609.344: 4:40; avg 4:40; 1609.344 m
Faith has 2409.344 m of efforts.
> Ruth: diary
Ruth has 0 m of efforts.
> hello
Write "coach: SESSION", "NAME: TIMES" or "NAME: diary".
`

func TestAConversation(t *testing.T) {
	replay(t, conversation)
}

func TestOkIsNotSavedBeforeAnEntry(t *testing.T) {
	replay(t, `> coach: 4x1000 @3:00
Sent, with 4000 m of efforts.
> Ben: ok
Not saved. Send your times first.
> Ben: diary
Ben has 0 m of efforts.
> Ben: 3:01 3:02 3:03 3:04
Set 1: 4x1000 @3:00: 3:01 3:02 3:03 3:04; avg 3:02.5; 4000 m
Total: 4000 m, with 4000 m of efforts; avg 3:02.5
> Ben: ok
Set 1: 4x1000 @3:00: 3:01 3:02 3:03 3:04; avg 3:02.5; 4000 m
Total: 4000 m, with 4000 m of efforts; avg 3:02.5
> coach: 4x400 @68
Sent, with 1600 m of efforts.
> Ben: yes
Not saved. Send your times first.
> Ben: diary
4x1000 @3:00
  Set 1: 4x1000 @3:00: 3:01 3:02 3:03 3:04; avg 3:02.5; 4000 m
Ben has 4000 m of efforts.
`)
}

func TestAPlanThatIsSentAgainIsAnotherSession(t *testing.T) {
	const session = `> coach: 4x400 @68
Sent, with 1600 m of efforts.
> Faith: 67 8 9 8
Set 1: 4x400 @68: 67 68 69 68; avg 68; 1600 m
Total: 1600 m, with 1600 m of efforts; avg 68
`
	replay(t, session+session+`> Faith: diary
4x400 @68
  Set 1: 4x400 @68: 67 68 69 68; avg 68; 1600 m
4x400 @68
  Set 1: 4x400 @68: 67 68 69 68; avg 68; 1600 m
Faith has 3200 m of efforts.
`)
}

func TestANameNeedsASpaceAfterItsColon(t *testing.T) {
	replay(t, `> coach: 4x400 @68
Sent, with 1600 m of efforts.
> Faith:67
Write "coach: SESSION", "NAME: TIMES" or "NAME: diary".
`)
}

func replay(t *testing.T, transcript string) {
	t.Helper()
	var messages, want, got strings.Builder
	for _, line := range strings.SplitAfter(transcript, "\n") {
		if message, isMessage := strings.CutPrefix(line, "> "); isMessage {
			messages.WriteString(message)
		} else {
			want.WriteString(line)
		}
	}
	if err := serve(strings.NewReader(messages.String()), &got); err != nil {
		t.Fatal(err)
	}
	if got.String() != want.String() {
		t.Errorf("got:\n%s\nwant:\n%s", &got, &want)
	}
}

func TestADiaryAddsUpTheEffortsThatWereRun(t *testing.T) {
	state := newCamp()
	for _, turn := range []struct{ message, meters string }{
		{"coach: 10x(400 @68, jog 200)", "0"},
		{"Faith: 67 8 9 stop", "1200"},
		{"Faith: ok", "1200"},
		{"coach: 2x1mi", "1200"},
		{"Faith: 5:00 dnf", "2809.344"},
		{"Faith: effort 2: missed", "4418.688"},
	} {
		state.answer(turn.message)
		diary := state.answer("Faith: diary")
		if !strings.HasSuffix(diary, "Faith has "+turn.meters+" m of efforts.") {
			t.Errorf("after %q, got:\n%s", turn.message, diary)
		}
	}
}

// Tries every run of four messages, each from the coach or from one of two athletes.
func TestASessionIsKeptJustWhenItsAthleteHasSentAnEntry(t *testing.T) {
	turns := []struct {
		sender, text string
		hasEntry     bool
	}{
		{"coach", "2x400", false},
		{"Ben", "ok", false},
		{"Ben", "\tYES ", false},
		{"Ben", "", false},
		{"Ben", "thanks", false},
		{"Ben", "diary", false},
		{"Ben", "missed", true},
		{"Ben", "jog 90", true}, // It's left over.
		{"Ben", "effort 1: stop", true},
		{"Faith", "ok", false},
		{"Faith", "67", true},
	}
	n := len(turns)
	for run := range n * n * n * n {
		state := newCamp()
		state.setPlan("2x400")
		hasSentEntry := map[string]bool{}
		var history []string
		for _, at := range []int{run % n, run / n % n, run / n / n % n, run / n / n / n} {
			turn := turns[at]
			history = append(history, turn.sender+": "+turn.text)
			state.answer(history[len(history)-1])
			if turn.sender == "coach" {
				clear(hasSentEntry)
			} else if turn.hasEntry {
				hasSentEntry[turn.sender] = true
			}

			for _, athlete := range []string{"Ben", "Faith"} {
				hasPage := state.diaries[athlete][len(state.plans)-1] != nil
				hasMessages := len(state.messages[athlete]) > 0
				if hasPage != hasSentEntry[athlete] || hasMessages != hasSentEntry[athlete] {
					t.Fatalf("after %q, %s has a page: %v, messages: %v", history, athlete, hasPage, hasMessages)
				}
			}
		}
	}
}

func TestALongMessageIsOnlyRefused(t *testing.T) {
	messages := "coach: 400\nFaith: 67\nKip: " + strings.Repeat("67 ", 30_000) + "\nFaith: diary\n"
	var got strings.Builder
	if err := serve(strings.NewReader(messages), &got); err != nil {
		t.Fatal(err)
	}
	for _, want := range []string{"Not saved. reply: more than 1000 entries", "Faith has 400 m of efforts."} {
		if !strings.Contains(got.String(), want) {
			t.Errorf("no %q in:\n%s", want, &got)
		}
	}
}

func TestEveryQuestionSaysHowToAnswer(t *testing.T) {
	const plan = "3x(400 @68, jog 200)"
	words := []string{"", "67", "5", "20", "1:45", "missed", "jog 90"}
	state := newCamp()
	for _, first := range words {
		for _, second := range words {
			for _, third := range words {
				state.setPlan(plan)
				answer := state.answer("Faith: 74 " + first + " " + second + " " + third)
				isAsked := len(state.diaries["Faith"][len(state.plans)-1].Questions) > 0
				if strings.HasSuffix(answer, howToAnswer) != isAsked {
					t.Fatal(answer)
				}
			}
		}
	}
}
