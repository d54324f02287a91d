test "the first dose waits for the minimum age" {
  expect six_ten_fourteen().next_due(100, []) == 142
}

test "a later dose waits for the age or the gap, whichever ends last" {
  course = Course { doses: [Dose { min_age: 42 }, Dose { min_age: 90, min_gap: 28 }] }
  expect course.next_due(0, [42]) == 90
  expect course.next_due(0, [62]) == 90
  expect course.next_due(0, [63]) == 91
}

test "nothing is due after the last dose" {
  expect six_ten_fourteen().next_due(0, [42, 70, 98]) is none
}

test "the gaps can make a course longer than its ages do" {
  expect six_ten_fourteen().shortest_length() == 98
  course = Course { doses: [Dose { min_age: 42 }, Dose { min_age: 0, min_gap: 60 }] }
  expect course.shortest_length() == 102
}
