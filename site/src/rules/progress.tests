test "a language isn't at 100% while one cell of a thousand is left" {
  expect Tally { current: 999, stale: 1, missing: 0, needing_work: 1 }.percent() == 99
  expect Tally { current: 999, stale: 0, missing: 1, needing_work: 1 }.percent() == 99
}
