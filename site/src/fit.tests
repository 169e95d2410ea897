fn exactly(lengths: [Length]) -> List<Gap?> {
  lengths.map(length => some(Gap { least: length, most: length }))
}

test "the same proportions fit perfectly at another tempo" {
  expect best_fit(exactly([900, 600, 300]), [300, 200, 100]).score() == 100
}

test "a little wobble is free" {
  expect best_fit(exactly([500, 530, 495, 510]), [400, 400, 400, 400]).score() == 100
}

test "a call in pairs differs from a steady one in spacing, and not in acceleration" {
  // Neighbors balance at 250 or 750 against 500, which is 230 beyond the wobble.
  found = best_fit(exactly([100, 300, 100, 300]), [200, 200, 200, 200])
  expect (found.spacing, found.acceleration, found.score()) == (0, 100, 50)
}

test "a call that speeds up differs from a steady one mostly in acceleration" {
  // Neighbors balance at 545, 555 and 571, so the mean error is 37. The halves balance at 600 and
  // 625, so theirs is 92.5.
  found = best_fit(exactly([600, 500, 400, 300]), [200, 200, 200, 200])
  expect (found.spacing, found.acceleration, found.score()) == (71, 26, 48)
}

test "stopping early costs only the notes that were left out" {
  found = best_fit(exactly([100, 300, 100]), [100, 300, 100, 300, 100])
  expect found == Fit { spacing: 100, acceleration: 100, count: 70, alignment: :from_start }
}

test "a whole call in fewer notes is stretched over the pattern" {
  found = best_fit(exactly([800, 400, 200]), [800, 800, 400, 400, 200, 200])
  expect found == Fit { spacing: 100, acceleration: 100, count: 63, alignment: :stretched }
}

test "a gap in doubt counts against a pattern only as far as it must" {
  known: List<Known> = [100, 300]
  sure = Gap { least: 100, most: 100 }
  expect best_fit([some(sure), none], known).score() == 100
  expect best_fit([some(sure), some(Gap { least: 50, most: 400 })], known).score() == 100
  expect best_fit([some(sure), some(Gap { least: 50, most: 200 })], known).score() == 50
}
