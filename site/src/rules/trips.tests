import ./clinics { Scenario }
import ./model
import ./samples { on, plan_of, village }

fn outcomes_in_january(plan: Plan) -> List<Outcome> {
  attempts_in(plan, Span { first: on(1, 1), last: on(1, 31) }).map(attempt => attempt.outcome)
}

test "a closure includes its first and last days" {
  closure = Closure { id: 1, village: 1, first: on(1, 12), last: on(1, 19) }
  plan = plan_of([village(1, :every_week, on(1, 5))], closures: [closure])
  expect outcomes_in_january(plan) == [:made, :road_closed, :road_closed, :made]
}

test "closing every road stops every village's visit" {
  villages = [village(1, :monthly_date, on(1, 5)), village(2, :monthly_date, on(1, 6))]
  closure = Closure { id: 1, village: none, first: on(1, 1), last: on(1, 9) }
  expect outcomes_in_january(plan_of(villages, closures: [closure])) == [:road_closed, :road_closed]
}

test "the first village has the motorbike, unless its road is closed" {
  var plan = plan_of([village(1, :monthly_date, on(1, 5)), village(2, :monthly_date, on(1, 5))])
  expect outcomes_in_january(plan) == [:made, :bike_taken]
  plan.put_closure(Closure { id: 1, village: 1, first: on(1, 5), last: on(1, 5) })
  expect outcomes_in_january(plan) == [:road_closed, :made]
}

test "a clash before the year counts too" {
  plan = plan_of([village(1, :monthly_date, on(1, 5)), village(2, :monthly_date, on(1, 5))])
  december = Span { first: on(1, 1) - 31, last: on(1, 1) - 1 }
  expect attempts_in(plan, december).map(attempt => attempt.outcome) == [:made, :bike_taken]
}

type Offset = Int where -400 <= it < 365
type Length = Int where 1 <= it <= 800

test "any closure's label gives its own last day, and all the visits in it are counted" (
  offset: Offset,
  length: Length,
  is_one_road: Bool,
) {
  first = on(1, 1) + offset
  last = first + length - 1
  closure = Closure { id: 1, village: if is_one_road { 1 } else { none }, first, last }

  // A reader takes a date that has no year for the next such date.
  said = closure.span().label().split_text(" to ").list().last() else ""
  var day: Int = first
  while not "{days.short_label(day)} {days.date(day).year} ".starts_with("{said} ") { day += 1 }
  expect day == last

  var stopped = 0
  for closed in first..=last {
    if (closed - on(1, 12)) % 28 == 0 { stopped += 1 }
    if (closed - on(1, 6)) % 14 == 0 and not is_one_road { stopped += 1 }
  }

  villages = [village(1, :every_4_weeks, on(1, 12)), village(2, :every_2_weeks, on(1, 6))]
  expect count_stopped_by(closure, villages) == stopped
}

test "a clash follows another, even after more than a year with no visit" {
  var plan = plan_of([village(1, :every_week, on(1, 5)), village(2, :every_4_weeks, on(1, 5))])
  plan.move_visit(2, -20, on(1, 5), :onward)
  expect follows_a_clash(VillageVisit { village: 2, number: -20, day: on(1, 5) }, plan)
}

test "each village's first visits follow a clash just if they do in the model" (
  scenario: Scenario,
) {
  set_time_limit(120s)
  plan = scenario.plan()
  var busy_days = Set<Int>()
  for place in plan.villages {
    calls = model.calls_to(plan, place, edit busy_days)
    first = calls.partition_point(call => call.day < plan.year().first)
    for at in first..first + 3 {
      visit = VillageVisit { village: place.id, number: calls[at].number, day: calls[at].day }
      expect follows_a_clash(visit, plan) == (calls[at - 1].outcome == :bike_taken)
    }
  }
}
