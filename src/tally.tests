test "a person is reached once, however many exposures they get" {
  weights: List<Weight> = [10, 200, 3000]
  var tally = Tally(weights, 2)
  tally.count([0, 1], 1)
  expect (tally.reach, tally.useful) == (0, 210)
  tally.count([1, 2], 1)
  expect (tally.reach, tally.useful) == (200, 3410)
  tally.count([1], 1)
  expect (tally.reach, tally.useful) == (200, 3410)
  tally.count([0, 1], -1)
  expect (tally.reach, tally.useful) == (200, 3400)
  tally.count([1], -1)
  expect (tally.reach, tally.useful) == (0, 3200)
}
