// The Go side of legacy.stet. Its types and a main function are added when the command is built.
package main

import "betagroups/legacy"

func Checksums(ids []string) []int32 {
	checksums := make([]int32, len(ids))
	for i, id := range ids {
		checksums[i] = legacy.Checksum(id)
	}
	return checksums
}

func HaveFeature(ids []string, feature string, percent Int) []bool {
	answers := make([]bool, len(ids))
	for i, id := range ids {
		answers[i] = legacy.HasFeature(id, feature, int(percent))
	}
	return answers
}
