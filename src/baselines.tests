test "a check stands if excuses are added, but not if anything else has changed" {
  checked = Grounds { build: 2, baseline: 1, excuses: Set.of([7]) }
  expect checked.follow_from(checked) and not checked.follow_from(none)
  expect Grounds { ..checked, excuses: Set.of([7, 8]) }.follow_from(checked)
  expect not Grounds { ..checked, excuses: Set.of([8]) }.follow_from(checked)
  expect not Grounds { ..checked, build: 3 }.follow_from(checked)
  expect not Grounds { ..checked, baseline: 3 }.follow_from(checked)
}
