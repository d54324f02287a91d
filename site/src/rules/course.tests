test "the first dose waits for the minimum age" {
  expect six_ten_fourteen().due_day(100, [], 0) == 142
}

test "a later dose waits for the age or the gap, whichever ends last" {
  course = Course { doses: [Dose { min_age: 42 }, Dose { min_age: 90, min_gap: 28 }] }
  expect course.due_day(0, [42], 1) == 90
  expect course.due_day(0, [62], 1) == 90
  expect course.due_day(0, [63], 1) == 91
}

test "the day that a dose came due doesn't depend on it or on later ones" {
  expect six_ten_fourteen().due_day(0, [50, 90, 130], 0) == 42
  expect six_ten_fourteen().due_day(0, [50, 90, 130], 1) == 78
}

test "nothing is due after the last dose" {
  expect six_ten_fourteen().due_day(0, [42, 70, 98], 3) is none
}

test "the gaps can make a course longer than its ages do" {
  expect six_ten_fourteen().shortest_length() == 98
  course = Course { doses: [Dose { min_age: 42 }, Dose { min_age: 0, min_gap: 60 }] }
  expect course.shortest_length() == 102
}
