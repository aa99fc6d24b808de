expect Levels([4, 0, 1, 4, 2]).top() == 4
expect Levels([]) fails :no_positive_speed
expect Levels([0]) fails :no_positive_speed
expect Levels([3, -1]) fails :negative_speed(-1)
expect "{BadLevels.negative_speed(-2)}" == "the speed -2 is negative"
expect "{BadLevels.no_positive_speed}" == "the worker needs a speed above 0"

test "a speed that's given twice is one level" {
  expect Levels([4, 0, 1, 4]).speeds == [0, 1, 4]
  expect Levels([2, 2]) == Levels([2])
}

test "the neighbors are the closest levels on each side" {
  levels = Levels([4, 2, 1, 2])
  expect neighbors(levels, 1, 10) == (0, 1)
  expect neighbors(levels, 20, 10) == (1, 2)
  expect neighbors(levels, 21, 10) == (2, 4)
  expect neighbors(levels, 40, 10) == (2, 4)
}
