// Package legacy is the developer tool's old assignment of testers to beta features.
//
// HasFeature has two faults. Don't mend them: the command calls it to learn which groups testers
// are in today.
package legacy

import "strconv"

// Checksum turns an ID into a number. The sum wraps around, so it's often negative.
func Checksum(id string) int32 {
	var sum int32
	for _, b := range []byte(id) {
		sum = sum*31 + int32(b)
	}
	return sum
}

// HasFeature reports whether a tester gets a feature that's meant for percent of all testers.
func HasFeature(testerID, feature string, percent int) bool {
	if percent <= 0 {
		return false
	}

	// First fault: the percentage goes into the number, so changing it reshuffles the testers.
	number := Checksum(testerID) * Checksum(feature+"@"+strconv.Itoa(percent))

	// Second fault: a negative number has a remainder from -99 to 0, which is below any percentage.
	return int(number%100) < percent
}
