fn revision(id: Int, platforms: List<Text> = ["linux"]) -> Revision { Revision { id, platforms } }

test "a check stands if excuses are added, but not if anything else has changed" {
  checked = Grounds { build: revision(2), baseline: revision(1), excuses: Set.of([7]) }
  expect checked.follow_from(checked) and not checked.follow_from(none)
  expect Grounds { ..checked, excuses: Set.of([7, 8]) }.follow_from(checked)
  expect not Grounds { ..checked, excuses: Set.of([8]) }.follow_from(checked)
  expect not Grounds { ..checked, build: revision(3) }.follow_from(checked)
  expect not Grounds { ..checked, baseline: revision(3) }.follow_from(checked)
  expect not Grounds { ..checked, build: revision(2, ["linux", "macos"]) }.follow_from(checked)
}
