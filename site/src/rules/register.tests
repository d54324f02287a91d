import ./course { six_ten_fourteen }

fn born_on_day_zero(size: Headcount) -> Register {
  var register = Register(six_ten_fourteen())
  register.add_births(0, size)
  register
}

test "a visit one day before the minimum age gives nothing" {
  var register = born_on_day_zero(5)
  expect register.hold_visit(41, 100) == 0
  expect register.hold_visit(42, 100) == 5
}

test "a visit one day before the gap has passed gives nothing" {
  var register = born_on_day_zero(5)
  expect register.hold_visit(60, 100) == 5
  expect register.hold_visit(87, 100) == 0
  expect register.hold_visit(88, 100) == 5
  expect register.groups == [Group { born: 0, size: 5, doses: [60, 88] }]
}

test "children who are far behind still have only one dose in a day" {
  var register = born_on_day_zero(5)
  expect register.hold_visit(900, 100) == 5
  expect register.hold_visit(900, 100) == 0
}

test "children who stay at home are due for the same dose at the next visit" {
  var register = born_on_day_zero(10)
  expect register.hold_visit(50, 70) == 7
  expect register.due_by_dose(50) == [3, 0, 0]
  expect register.due_by_dose(78) == [3, 7, 0]
  expect register.hold_visit(78, 100) == 10
  expect register.due_by_dose(106) == [0, 3, 7]
}

test "turnout applies to groups of one child too" {
  var register = Register(six_ten_fourteen())
  for born in 0..20 { register.add_births(born, 1) }
  expect register.hold_visit(100, 75) == 15
}

test "only the children who have finished are dropped" {
  var register = born_on_day_zero(4)
  register.add_births(20, 3)
  for day in [42, 70, 98] { _ = register.hold_visit(day, 100) }
  register.drop_finished()
  expect register.groups == [Group { born: 20, size: 3, doses: [70, 98] }]
}

test "half turnout is half of those due for each dose, however they stand in line" {
  // By birthday, the children who have had dose 1 alternate with those who stayed at home.
  var register = Register(course.six_ten_fourteen())
  for born in 0..20 { register.add_births(born, 1) }
  _ = register.hold_visit(100, 50)
  expect register.due_by_dose(128) == [10, 10, 0]
  _ = register.hold_visit(128, 50)
  expect register.due_by_dose(128) == [5, 5, 0]
}
