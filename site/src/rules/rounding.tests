test "the odd gram goes to the share that was nearest to it" {
  // These are 574.71, 413.79 and 11.49, which would make 1,000 only by luck.
  expect divide_up(1000, [100, 72, 2]) == [575, 414, 11]
  expect divide_up(10, [1, 5, 1]) == [2, 7, 1]
}

test "equal shares that all round the same way still add up" {
  expect divide_up(100, [1, 1, 1]) == [34, 33, 33]
  expect divide_up(2, [1, 1, 1]) == [1, 1, 0]
  expect divide_up(0, [3, 4]) == [0, 0]
}
