package legacy

import (
	"fmt"
	"testing"
)

// countTesters returns how many of 10,000 made-up testers match.
func countTesters(matches func(id string) bool) int {
	count := 0
	for n := range 10_000 {
		if matches(fmt.Sprintf("tester-%d", n)) {
			count++
		}
	}
	return count
}

func TestChecksum(t *testing.T) {
	for id, want := range map[string]int32{
		"":                   0,
		"ab":                 97*31 + 98,
		"é":                  0xc3*31 + 0xa9,
		"polygenelubricants": -1 << 31,
	} {
		if got := Checksum(id); got != want {
			t.Errorf("Checksum(%q) = %d, want %d", id, got, want)
		}
	}
}

func TestNobodyAndEverybody(t *testing.T) {
	for percent, want := range map[int]int{0: 0, 100: 10_000} {
		got := countTesters(func(id string) bool { return HasFeature(id, "dark-mode", percent) })
		if got != want {
			t.Errorf("%d testers have it at %d%%, want %d", got, percent, want)
		}
	}
}

func TestNegativeRemaindersInflateAGroup(t *testing.T) {
	got := countTesters(func(id string) bool { return HasFeature(id, "dark-mode", 20) })
	if got != 5_979 {
		t.Errorf("%d testers have it at 20%%, want 5,979", got)
	}
}

func TestRaisingThePercentageReshuffles(t *testing.T) {
	lost := countTesters(func(id string) bool {
		return HasFeature(id, "dark-mode", 20) && !HasFeature(id, "dark-mode", 30)
	})
	if lost != 789 {
		t.Errorf("%d testers lost it between 20%% and 30%%, want 789", lost)
	}
}
