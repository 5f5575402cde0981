// These tests call the real Go module.

test "checksums cross from Go whole, with their signs" {
  expect Legacy.checksums(["ann", "é", "polygenelubricants"]) == [96_737, 6_214, -2_147_483_648]
  expect Legacy.checksums([]) == []
}

// Ann's number is -72,284,636 and Bob's is 1,904,665,076, so neither belongs in the first 20%.
test "the old arithmetic lets in a negative remainder" {
  expect Legacy.have_feature(["ann", "bob"], "dark-mode", 20) == [true, false]
}

test "nobody had a feature at 0%, and everybody did at 100%" (id: Text, feature: Text) {
  expect Legacy.have_feature([id], feature, 0) == [false]
  expect Legacy.have_feature([id], feature, 100) == [true]
}
