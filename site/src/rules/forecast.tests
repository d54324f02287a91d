import ./births
import ./census { Census }
import ./course { Course, Dose }
import ./plan { Closure }
import ./register { Turnout }
import ./samples { on, plan_of, village }
import ./schedule { Rhythm }

fn average_delay(rhythm: Rhythm) -> Int {
  average = of_plan(plan_of([village(1, rhythm, on(1, 5), births: 300)])).delay.average()
  average.round().to_int_clamped(0, 999)
}

test "visiting every three weeks is slower than every four" {
  // The first dose waits half an interval. At three weeks, each later one waits 14 days more.
  expect average_delay(:every_week) == 3
  expect average_delay(:every_3_weeks) == 10 + 14 + 14
  expect 13 <= average_delay(:every_4_weeks) <= 14
}

test "putting one visit off by three days makes the next one too soon" {
  var plan = plan_of([village(1, :every_4_weeks, on(6, 8), births: 30)])
  plan.move_visit(1, 0, on(6, 11), :single)
  forecast = of_plan(plan)
  [stop] = forecast.stops().filter(stop => stop.problem() is not none) else panic("not just one")

  // Those who had dose 1 on 11 June were born from 31 March to 30 April, and those who had dose 2
  // from 3 to 30 March. March has 30 births in its 31 days.
  expect stop.visit.day == on(7, 6) and stop.next_trip == on(8, 3)
  expect stop.turned_away == TurnedAway { children: 31 + 27, days_short: 3 }
  expect forecast.delay.child_days[Int(Cause.too_soon)] == 58 * 25
}

test "nothing is packed for a trip that isn't made" {
  closure = Closure { id: 1, village: none, first: on(1, 1), last: on(1, 31) }
  stops = of_plan(plan_of([village(1, :monthly_date, on(1, 5))], closures: [closure])).stops()
  expect stops[0].due.sum() > 0 and stops[0].pack.doses == 0
}

// The rest of this file checks the forecast against a slow model, which takes one child and one day
// at a time, and has its own idea of who is due.

data Child { born: Int, doses: List<Int> = [] }

fn Child.is_due(self, course: Course, day: Int) -> Bool {
  dose = course.doses.get(@doses.size) else return false
  day - @born >= dose.min_age and @doses.all(given => day - given >= dose.min_gap)
}

data Model { due_at_trips: List<Int> = [], overdue: List<Int> = [], censuses: List<Census> = [] }

fn model_of(plan: Plan) -> Model {
  (village, course, year) = (plan.villages[0], plan.vaccine.course, plan.year())
  span = Span { first: progress.lead_in_start(course, year), last: year.last }
  visit_days = village.schedule.visits_in(span).map(visit => visit.day)
  var children = List<Child>(), model = Model {}
  var unborn = births.during(span, village.monthly_births).reversed()
  for day in span.first..=span.last {
    if day == year.first {
      children.retain(child => child.doses.size < course.doses.size)
    }

    if unborn.last()?.day == day and unborn.pop() is some(born) {
      children.grow_by(born.count, Child { born: day })
    }

    if visit_days.has(day) and plan.closures.all(it => day < it.first or day > it.last) {
      due = children.count(child => child.is_due(course, day))
      if day >= year.first { model.due_at_trips.push(due) }
      for edit child in children {
        if child.is_due(course, day) { child.doses.push(day) }
      }
    }

    if day < year.first { continue }
    model.overdue.push(children.count(child => child.is_due(course, day)))
    model.censuses.push(Census {
      waiting: children.count(child => child.doses.is_empty()),
      partway: children.count(child => 0 < child.doses.size < course.doses.size),
      finished: children.count(child => child.doses.size == course.doses.size),
    })
  }

  model
}

type Few = Int where 0 <= it <= 8
type DayOfYear = Int where 0 <= it < 365
type Interval = Int where 1 <= it <= 90

data Scenario {
  rhythm: Rhythm,
  births: Few,
  first_age: DayOfYear,
  later_doses: List<(DayOfYear, Interval)>,
  moves: List<(Few, DayOfYear)>,
  closures: List<(DayOfYear, Interval)>,
}

fn Scenario.plan(self) -> Plan {
  var plan = plan_of([village(1, @rhythm, on(1, 31), births: @births)])
  later = @later_doses[..min(@later_doses.size, 3)]
  plan.vaccine.course = Course {
    doses: [Dose { min_age: @first_age }]
      + later.map(((min_age, min_gap)) => Dose { min_age, min_gap }),
  }

  for (number, day) in @moves { plan.move_visit(1, number, on(1, 1) + day, :single) }
  for id, (day, length) in @closures[..min(@closures.size, 3)] {
    first = on(1, 1) - 30 + day
    plan.put_closure(Closure { id, village: 1, first, last: first + length })
  }

  plan
}

test "the forecast matches a model that follows each child through each day" (scenario: Scenario) {
  set_time_limit(120s)
  plan = scenario.plan()
  (year, model, outlook) = (plan.year(), model_of(plan), of_plan(plan).outlooks[0])
  made = outlook.stops.filter(stop => stop.outcome == :made)
  expect made.map(stop => stop.due.sum()) == model.due_at_trips
  expect made.map(stop => stop.given) == model.due_at_trips
  expect outlook.delay.total() == model.overdue.sum()

  overdue = delay.overdue_by_day(outlook.waits, year)
  for offset in 0..year.length() {
    expect overdue.sum(counts => counts[offset]) == model.overdue[offset]
    expect census.on_day(outlook.register, year.first + offset) == model.censuses[offset]
  }
}

test "at any turnout, each child is accounted for and each overdue day is counted once" (
  scenario: Scenario,
  turnout: Turnout,
  offset: DayOfYear,
) {
  var plan = scenario.plan()
  plan.villages[0].turnout = turnout
  (year, outlook) = (plan.year(), of_plan(plan).outlooks[0])
  day = year.first + offset
  born = births.during(Span { ..year, last: day }, scenario.births).sum(births => births.count)
  carried_over = census.on_day(outlook.register, year.first - 1)
  expect carried_over.finished == 0
  expect census.on_day(outlook.register, day).total() == carried_over.total() + born

  overdue = outlook.register.groups.sum(group => {
    child = Child { born: group.born, doses: group.doses.filter(given => given <= day) }
    if child.is_due(plan.vaccine.course, day) { group.size } else { 0 }
  })

  expect delay.overdue_by_day(outlook.waits, year).sum(counts => counts[offset]) == overdue
}
