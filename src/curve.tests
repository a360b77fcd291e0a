import ./fixtures { through }

test "the seat is the first sample that reaches the seating torque" {
  samples = through([(0, 1), (100, 1), (110, 11), (120, 2), (130, 40)])
  expect find_seat(samples, 8) == 107
  expect find_seat(samples, 40.01) is none
  expect find_seat([], 8) is none
}

test "a reversal is measured from the furthest angle, however slowly it happens" {
  expect longest_reversal(through([(0, 1), (50, 1)])) == 0
  expect longest_reversal(through([(0, 1), (50, 1), (43, 1), (90, 1), (88, 0)])) == 7
}

test "only steps forward count as gaps" {
  expect widest_step(through([(0, 1)]) + through([(12, 1)]) + through([(-90, 1)])) == 12
}

test "drag leaves out what comes after the angle" {
  expect drag_up_to(through([(0, 1), (10, 3), (20, 1), (30, 11)]), 22) == 3
}

test "letting go isn't a fall, but turning on with less torque is" {
  expect deepest_fall(through([(0, 8), (60, 45), (62, 0)]), 2) == 0
  expect deepest_fall(through([(0, 8), (60, 45), (63, 0)]), 2) == 45
  expect deepest_fall(through([(0, 8), (20, 30), (30, 21), (60, 45)]), 2) == 9
}

test "a rise is measured to its furthest angle before the torque drops" {
  expect rise_angle(through([(0, 8), (60, 47), (62, 0)]), 4) == 60
  expect rise_angle(through([(0, 8), (60, 47), (59, 46), (58, 0)]), 4) == 60
  expect rise_angle(through([(0, 8), (30, 27), (32, 0), (33, 28), (60, 47)]), 4) == 60
}

test "the final slope covers the last quarter of the rise" {
  expect final_slope(through([(0, 8), (80, 48)]), 4) == 0.5
  expect final_slope(through([(0, 8), (60, 44), (80, 45), (80, 0)]), 4) == 0.05
  expect final_slope(through([(5, 8), (5, 45)]), 4) is none
}

test "a pause before the last quarter doesn't pass for a climb" {
  expect final_slope(through([(0, 8), (60, 44), (60, 0), (61, 44), (80, 45)]), 4) == 0.05
}

test "springing back out of the last quarter doesn't hide the climb" {
  expect final_slope(through([(0, 8), (8, 48), (6, 0)]), 4) == 5
  expect final_slope(through([(0, 8), (62, 39), (60, 0), (62, 39), (80, 48)]), 4) == 0.5
}
