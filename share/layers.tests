import ./sample_towers { millions }

test "layers may touch or leave room, but not overlap or be out of order" {
  expect are_stacked([]) and are_stacked([millions(0, 5), millions(5, 10), millions(20, 30)])
  expect find_overlap([millions(0, 5), millions(5, 10), millions(9, 30)]) == 2
  expect find_overlap([millions(5, 10), millions(0, 5)]) == 1
  expect find_overlap([millions(0, 5), millions(0, 5)]) == 1
}

expect millions(10, 25).label(:usd) == "$15m xs $10m"
