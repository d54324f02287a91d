import ./samples { on, plan_of, village }

fn pulled(grip: Grip, distance: Int) -> Plan {
  closure = Closure { id: 1, village: 1, first: on(2, 10), last: on(2, 20) }
  var plan = plan_of([village(1, :every_4_weeks, on(1, 12))], closures: [closure])
  pull(edit plan, grip, distance)
  plan
}

fn closures_after(grip: Grip, distance: Int) -> Text {
  pulled(grip, distance).closures.map(closure => closure.span().label()).join(", ")
}

test "a visit stops at the ends of the year" {
  expect pulled(:visit(1, 0, :single), -90).villages[0].schedule.day_of(0) == on(1, 1)
  expect pulled(:visit(1, 0, :single), 900).villages[0].schedule.day_of(0) == on(12, 31)
}

test "a closure's ends can meet, but can't cross" {
  expect closures_after(:closure(1, :first_day), -3) == "7 Feb to 20 Feb"
  expect closures_after(:closure(1, :first_day), 40) == "20 Feb"
  expect closures_after(:closure(1, :last_day), -40) == "10 Feb"
}

test "a closure that's moved keeps its length, and a day in the year" {
  expect closures_after(:closure(1, :whole), 10) == "20 Feb to 2 Mar"
  expect closures_after(:closure(1, :whole), -900) == "22 Dec to 1 Jan"
}

test "a closure can be drawn backward" {
  expect closures_after(:road(none, on(6, 10)), -5) == "10 Feb to 20 Feb, 5 Jun to 10 Jun"
}

test "pulling something that has gone does nothing" {
  grip = each(Grip.visit(9, 0, :single), Grip.closure(9, :whole))
  expect pulled(grip, 5) == pulled(:closure(1, :whole), 0)
}
