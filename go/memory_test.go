package shorthand

import (
	"runtime/debug"
	"strings"
	"sync"
	"testing"
)

// A service's messages are on Go's heap, and are collected while other calls go on.
func TestABusyServiceSurvivesGarbageCollection(t *testing.T) {
	defer debug.SetGCPercent(debug.SetGCPercent(1))

	var group sync.WaitGroup
	for range 8 {
		group.Add(1)
		go func() {
			defer group.Done()
			for range 3000 {
				// The reply fills its 16 bytes, so its end is where another object begins.
				reply := strings.Clone("67, 8, 9, missed")
				if _, err := Complete("wu 2k, 20x(400, rest 60)", reply, DefaultOptions()); err != nil {
					t.Error(err)
					return
				}
			}
		}()
	}
	group.Wait()
}
