test "a lone exit comes from the larger group, whichever boarded first" {
  expect draw([9, 1], 1, [8.1, 0.9]) == [1, 0] and draw([1, 9], 1, [0.9, 8.1]) == [0, 1]
}

test "a group that has been spared for too long gives up a rider" {
  expect draw([1, 9], 1, [0.3, 8.7]) == [1, 0]
}
