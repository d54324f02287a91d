import ./births
import ./census
import ./clinics { DayOfYear, Few, OtherVaccine, Scenario }
import ./course { Course, Dose, max_doses }
import ./example
import ./joint
import ./model { Call, Child, Evening }
import ./patterns { Rhythm }
import ./plan { Closure, max_villages }
import ./register { Turnout }
import ./samples { on, plan_of, sole_forecast, village }

fn average_delay(rhythm: Rhythm) -> Int {
  average = sole_forecast(plan_of([village(1, rhythm, on(1, 5), births: 300)])).delay.average()
  average.round().to_int_clamped(0, 999)
}

test "visiting every three weeks is slower than every four" {
  // The first dose waits half an interval. At three weeks, each later one waits 14 days more.
  expect average_delay(:every_week) == 3
  expect average_delay(:every_3_weeks) == 10 + 14 + 14
  expect 13 <= average_delay(:every_4_weeks) <= 14
}

test "putting one visit off by three days makes the next one too soon" {
  var plan = plan_of([village(1, :every_4_weeks, on(6, 8), births: 30)])
  plan.move_visit(1, 0, on(6, 11), :single)
  forecast = sole_forecast(plan)
  [report] =
    forecast.reports().filter(report => report.problem() is not none) else panic("not just one")

  // Those who had dose 1 on 11 June were born from 31 March to 30 April, and those who had dose 2
  // from 3 to 30 March. March has 30 births in its 31 days.
  expect report.visit.day == on(7, 6) and report.next_trip == on(8, 3)
  expect report.turned_away == TurnedAway { children: 31 + 27, days_short: 3 }
  expect forecast.delay.child_days[Int(Cause.too_soon)] == 58 * 25
}

test "a visit on the year's last day is too soon, unless one follows within a week of the gap" {
  // The 28 days from the visit of 10 December are up on 7 January.
  var plan = plan_of([village(1, :monthly_date, on(12, 10), births: 30)])
  (following, days_short) = each((14, none), (15, some(7)))
  plan.move_visit(1, 1, on(12, 31), :single)
  plan.move_visit(1, 2, days.of(2028, 1, following), :single)
  expect sole_forecast(plan).reports()[12].turned_away?.days_short == days_short
}

test "a trip is only just too early for children whom the next one can dose" {
  // One child a day was born in April, so one a day turns six weeks old from 13 May. The trip on
  // 17 May is the next chance for those who are due on the 15th and 16th, but not after the 17th.
  var plan = plan_of([village(1, :every_4_weeks, on(5, 14), births: 30)])
  plan.vaccines[0].course.doses.truncate(1)
  plan.move_visit(1, 1, on(5, 17), :single)
  outlook = sole_forecast(plan).outlooks[0]
  expect outlook.report(0)?.next_trip == on(5, 17) and outlook.report(0)?.nearly_due == 2
  expect outlook.report(1)?.nearly_due == 7
}

test "nothing is packed for a trip that isn't made" {
  closure = Closure { id: 1, village: none, first: on(1, 1), last: on(1, 31) }
  reports =
    sole_forecast(plan_of([village(1, :monthly_date, on(1, 5))], closures: [closure])).reports()
  expect reports[0].due.sum() > 0 and reports[0].pack.doses == 0
}

test "a late visit's next chance is found, however long its road is closed" {
  (reopens, next_trip) = each(
    (days.of(2028, 1, 5), days.of(2028, 1, 5)),
    (days.of(2028, 1, 6), days.of(2028, 2, 5)),
    (days.of(2028, 4, 30), days.of(2028, 5, 5)),
    (days.of(2028, 8, 1), days.of(2028, 8, 5)),
    (days.of(2100, 1, 1), days.of(2100, 1, 5)),
  )
  closure = Closure { id: 1, village: 1, first: on(12, 1), last: reopens - 1 }
  reports =
    sole_forecast(plan_of([village(1, :monthly_date, on(1, 5))], closures: [closure])).reports()
  expect reports[10].next_trip == next_trip and reports[11].next_trip == next_trip
}

test "a late visit's next chance is found when next year's visits have been put off" {
  var plan = plan_of([village(1, :monthly_date, on(1, 5))])
  plan.move_visit(1, 12, days.of(2028, 12, 5), :onward)
  expect sole_forecast(plan).reports()[11].next_trip == days.of(2028, 12, 5)
}

test "children who stayed at home before the year are carried over, and packed for in January" {
  // There's one dose, at birth, and a visit on the 30th. Each month adds 40 children and half of
  // those due come, so it settles at 80 due and 40 left over. One more is born on 31 December.
  var plan = plan_of([village(1, :monthly_date, on(1, 30), births: 40)])
  plan.vaccines[0].course = Course { doses: [Dose { min_age: 0 }] }
  (turnout, carried_over, due, doses) = each((100, 1, 40, 50), (50, 41, 80, 90))
  plan.villages[0].turnout = turnout
  outlook = sole_forecast(plan).outlooks[0]
  expect census.on_day(outlook.register, on(1, 1) - 1).total() == carried_over
  expect outlook.reports[0].due == [due] and outlook.reports[0].pack.doses == doses
}

test "at a low turnout, January finds the whole backlog that the same visits have left" {
  // Each month has to give 3 doses for each of its 100 births. If a fifth of those due come, it
  // settles at 1,500 due. A few in a thousand would be from before the days that are played.
  plan = plan_of([Village { ..village(1, :monthly_date, on(1, 5), births: 100), turnout: 20 }])
  expect 1_485 <= sole_forecast(plan).reports()[0].due.sum() <= 1_515
}

test "a visit isn't too early for children who aren't born yet, in June or in December" {
  var plan = plan_of([village(1, :monthly_date, on(1, 28), births: 60)])
  plan.vaccines[0].course = Course { doses: [Dose { min_age: 3 }] }

  // Two a day were born on the 26th, 27th and 28th, and come due in the three days after.
  reports = sole_forecast(plan).reports()
  expect [reports[5].nearly_due, reports[11].nearly_due] == [6, 6]
}

// Village 1 has the motorbike on 14 December 2027, and their next visits are on different days.
fn with_a_december_clash() -> Plan {
  plan_of([
    village(1, :monthly_date, on(12, 14)),
    village(2, :every_4_weeks, on(12, 14), births: 30),
  ])
}

test "children who miss the year's last visit to a clash are packed for in the next year" {
  // Dose 1 is due for the 55 born from 6 October to 30 November. The 28 and the 27 before them
  // are still due for doses 2 and 3.
  plan = Plan { ..with_a_december_clash(), start: each(on(7, 1), days.of(2028, 1, 1)) }
  report = sole_forecast(plan).outlooks[1].report(1) else panic("there's no such visit")
  expect report.visit.day == days.of(2028, 1, 11)
    and report.due.sum() == 110
    and report.pack.doses == 130
}

test "a visit after the year isn't a next chance if another village has the motorbike" {
  plan = Plan { ..with_a_december_clash(), start: days.of(2026, 12, 1) }
  expect sole_forecast(plan).outlooks[1].report(-1)?.next_trip == days.of(2028, 1, 11)
}

// The rest of this file checks the forecast against the slow model, in model.tests.

fn expect_same_as_model(plan: Plan) {
  forecasts = joint.of_plan(plan).forecasts
  expect forecasts.map(forecast => forecast.vaccine) == plan.vaccines
  for forecast in forecasts { expect_modeled(forecast, plan) }
}

fn expect_modeled(forecast: Forecast, plan: Plan) {
  (year, stories) = (plan.year(), model.of_clinic(plan, forecast.vaccine))
  expect (year.first, year.last) == model.first_and_last_day(plan)
  expect forecast.outlooks.map(outlook => outlook.village) == plan.villages
  for at, story in stories {
    outlook = forecast.outlooks[at]
    expect outlook.reports.map(as_call) == story.calls
    expect census.on_day(outlook.register, year.first - 1).total() == story.carried_over
    expect outlook.delay.child_days == child_days_by_cause(story.evenings)

    overdue = delay.overdue_by_day(outlook.waits, year)
    for offset, evening in story.evenings {
      expect overdue.map(counts => counts[offset]) == evening.overdue
      expect census.on_day(outlook.register, year.first + offset) == evening.census
    }
  }

  expect forecast.delay.child_days == child_days_by_cause(stories.flat_map(story => story.evenings))
  expect forecast.delay.births
    == stories.sum(story => story.evenings[year.length() - 1].census.total() - story.carried_over)
}

fn child_days_by_cause(evenings: [Evening]) -> List<Int> {
  Cause.all.map(cause => evenings.sum(evening => evening.overdue[Int(cause)]))
}

fn as_call(report: Report) -> Call {
  Call {
    number: report.visit.number,
    day: report.visit.day,
    outcome: report.outcome,
    due: report.due,
    given: report.given,
    vials: report.pack.vials,
    previous_trip: report.previous_trip,
    next_trip: report.next_trip,
    turned_away: report.turned_away?.children else 0,
    days_short: report.turned_away?.days_short else 0,
    nearly_due: report.nearly_due,
  }
}

test "the forecast matches a model that follows each child through each day" (scenario: Scenario) {
  set_time_limit(120s)
  expect_same_as_model(scenario.plan())
}

test "each of several vaccines matches the model, which knows of no other" (
  scenario: Scenario,
  others: List<OtherVaccine>,
) {
  set_time_limit(120s)
  expect_same_as_model(scenario.plan_with(others))
}

test "a new pattern changes nothing that any village's earlier visits found or packed" (
  scenario: Scenario,
  place: Few,
  offset: DayOfYear,
  rhythm: Rhythm,
) {
  set_time_limit(120s)
  var plan = scenario.plan()
  today = plan.year().first + offset
  past = reports_before(today, plan)
  edit schedule = plan.villages[place % plan.villages.size].schedule
  schedule = schedule.changed_from(today, rhythm, on(1, 5)) else panic("refused")
  expect reports_before(today, plan) == past
}

fn reports_before(day: Int, plan: Plan) -> List<(VillageVisit, Outcome, List<Int>, Int, Pack)> {
  reports = sole_forecast(plan).reports().filter(report => report.visit.day < day)
  reports.map(report => (report.visit, report.outcome, report.due, report.given, report.pack))
}

type Later = Int where 1 <= it <= 11

test "a visit has the same figures whichever twelve months are shown" (
  scenario: Scenario,
  months: Later,
) {
  // A turnout is rounded to whole children, and a village that's cut off for a year before the
  // calendar begins has a backlog from further back than is played. So neither is drawn here.
  var unshifted = copy scenario
  unshifted.first_place.moves.retain(move => move.2 == :every_visit)
  var plan = Plan { ..unshifted.plan(), closures: [] }
  plan.villages = [Village { ..plan.villages[0], turnout: 100 }]
  shifted = sole_forecast(Plan { ..plan, start: days.plus_months(plan.start, months) }).outlooks[0]
  for report in sole_forecast(plan).reports() {
    again = shifted.report(report.visit.number) else continue
    expect Call { ..as_call(again), previous_trip: report.previous_trip } == as_call(report)
  }
}

type FairTurnout = Int where 30 <= it <= 100
type DoseCount = Int where 1 <= it <= max_doses

test "the year's first visit finds much the same backlog if the calendar begins earlier" (
  rhythm: Rhythm,
  turnout: FairTurnout,
  dose_count: DoseCount,
) {
  // At a lower turnout, some would still be unfinished at five, which is as far back as is played.
  set_time_limit(120s)
  var plan = plan_of([Village { ..village(1, rhythm, on(1, 5), births: 200), turnout }])
  plan.vaccines[0].course.doses = List.filled(dose_count, Dose { min_age: 42 })
  due = sole_forecast(plan).reports().first_where(report => report.visit.number == 0)?.due.sum()
    else 0
  earlier = sole_forecast(Plan { ..plan, start: days.of(2026, 2, 1) }).outlooks[0].report(0)
  settled = earlier?.due.sum() else panic("that calendar ends with January")

  // Turnout is rounded to whole children at each visit, which leaves a few either way.
  expect (due - settled).abs() <= settled / 50 + 2 * dose_count
}

test "the example matches the model" { expect_same_as_model(example.clinic(on(1, 1))) }

test "the most villages, with up to the most births, match the model" {
  set_time_limit(120s)
  var plan =
    plan_of([], closures: [Closure { id: 1, village: none, first: on(2, 1), last: on(3, 9) }])
  for id in 0..max_villages {
    rhythm = Rhythm.all[Rhythm.all.size - 1 - id % Rhythm.all.size]
    added = village(id, rhythm, on(1, 1) + id, births: 500 * id / (max_villages - 1))
    plan.put_village(Village { ..added, turnout: 100 - id % 4 * 33 })
  }

  expect_same_as_model(plan)
}

test "the longest course matches the model" {
  set_time_limit(120s)
  var plan = plan_of([Village { ..village(1, :every_8_weeks, on(1, 5), births: 40), turnout: 60 }])
  plan.vaccines[0].course.doses = List.filled(max_doses, Dose { min_age: 0, min_gap: 52 * 7 })
  expect plan.vaccines[0].course.shortest_length() == course.longest_course
  expect_same_as_model(plan)
}

test "the longest course, with weekly visits that few come to, takes little memory" {
  set_time_limit(120s)
  var plan = plan_of([Village { ..village(1, :every_week, on(1, 5), births: 500), turnout: 1 }])
  plan.vaccines[0].course.doses = List.filled(max_doses, Dose { min_age: 0, min_gap: 52 * 7 })
  expect sole_forecast(plan).outlooks[0].waits.size < 50_000
}

test "the waits grow with the children and their doses, and not with the visits that they miss" (
  scenario: Scenario,
) {
  // With one village and no rain, a dose is waited for between visits, and then at home.
  var plan = Plan { ..scenario.plan(), closures: [] }
  plan.villages.truncate(1)
  outlook = sole_forecast(plan).outlooks[0]
  expect outlook.waits.size <= 2 * outlook.register.groups.sum(group => group.doses.size + 1)
}

test "at any turnout, each child is accounted for and each overdue day is counted once" (
  scenario: Scenario,
  turnout: Turnout,
  offset: DayOfYear,
) {
  var plan = scenario.plan()
  plan.villages[0].turnout = turnout
  (year, outlook) = (plan.year(), sole_forecast(plan).outlooks[0])
  day = year.first + offset
  born = births.during(Span { ..year, last: day }, scenario.first_place.births)
  carried_over = census.on_day(outlook.register, year.first - 1)
  expect carried_over.finished == 0
  expect census.on_day(outlook.register, day).total()
    == carried_over.total() + born.sum(births => births.count)

  overdue = outlook.register.groups.sum(group => {
    child = Child { born: group.born, doses: group.doses.filter(given => given <= day) }
    if child.is_due(plan.vaccines[0].course, day) { group.size } else { 0 }
  })

  expect delay.overdue_by_day(outlook.waits, year).sum(counts => counts[offset]) == overdue
}
