test "the seconds go to the last clip first, and round again" {
  expect deal(0, [9, 9, 9]) == [0, 0, 0] and deal(1, [9, 9, 9]) == [0, 0, 1]
  expect deal(5, [9, 9, 9]) == [1, 2, 2] and deal(6, [9, 9, 9]) == [2, 2, 2]
}

test "a clip that has no room left gives its turns to the others" {
  expect deal(8, [9, 0, 9, 1]) == [3, 0, 4, 1]
}

test "the seconds that no clip has room for are left over" {
  expect deal(60, [2, 0, 3]) == [2, 0, 3] and deal(60, []).is_empty()
}
