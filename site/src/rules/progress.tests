import ./census { Census }
import ./plan { Closure, Plan }
import ./samples { on, plan_of, village }

// Thirty children are born in each month, so in April it's one a day.
fn four_weekly(closures: List<Closure> = []) -> Progress {
  plan = plan_of([village(1, :every_4_weeks, on(6, 11), births: 30)], closures: closures)
  course = plan.vaccines[0].course
  span = Span {
    first: lead_in_start(plan.villages[0], course, plan.year()),
    last: plan.year().last,
  }

  of_village(plan.villages[0], course, trips.attempts_in(plan, span), plan.year())
}

fn Progress.tally_on(self, day: Int) -> Tally {
  @tallies.first_where(tally => tally.attempt.visit.day == day) else panic("no visit that day")
}

test "a visit finds the children who came of age since the one before" {
  // On 11 June, those born from 3 to 30 April have newly turned six weeks old.
  progress = four_weekly()
  expect progress.tally_on(on(6, 11)).due[0] == 28
  expect progress.tally_on(on(7, 9)).due[1] == 28
  expect progress.tally_on(on(8, 6)).due[2] == 28
}

test "the year's first visit finds children who are already partway" {
  expect four_weekly().tallies[0].due.all(count => 27 <= count <= 28)
}

test "the children of a visit that's rained off are all due at the next" {
  open = four_weekly()
  closed = four_weekly(closures: [Closure { id: 1, village: 1, first: on(6, 1), last: on(6, 20) }])
  missed = closed.tally_on(on(6, 11))
  newly_of_age = open.tally_on(on(7, 9)).due[0]
  expect missed.given == 0
  expect closed.tally_on(on(7, 9)).due == [28 + newly_of_age, missed.due[1], missed.due[2]]
}

test "a census counts the doses of its own day" {
  var register = Register(course.six_ten_fourteen())
  for (born, size) in [(0, 2), (30, 3), (90, 5), (99, 7)] { register.add_births(born, size) }
  for day in [42, 70, 98] { _ = register.hold_visit(day, 100) }
  expect census.on_day(register, 97) == Census { waiting: 8, partway: 2, finished: 0 }
  expect census.on_day(register, 98) == Census { waiting: 5, partway: 3, finished: 2 }
}
