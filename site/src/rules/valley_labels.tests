test "close labels move apart evenly, and the others stay where they are" {
  expect spread([]) == []
  expect spread([0, 50, 316, 702, 782]) == [-15, 65, 316, 702, 782]
  expect spread([500, 525, 550]) == [445, 525, 605]
}

test "labels at the ends move inward" {
  expect spread([-200, -175, 1575, 1600]) == [-160, -80, 1480, 1560]
}
