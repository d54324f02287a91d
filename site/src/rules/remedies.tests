import ./clinics { DayOfYear, Few, OtherVaccine, Scenario }
import ./course { Dose }
import ./days { Day }
import ./example
import ./grips
import ./model
import ./plan { Closure, Village }
import ./samples { bcg, on, pentavalent, plan_of, trial, village }
import ./savings { Cost }
import ./schedule { Schedule }

// Every village's visits, earliest first.
fn all_reports(plan: Plan, now: Joint) -> List<JointReport> {
  plan.villages
    .flat_map(village => now.reports_in(village.id))
    .sorted_by(report => report.visit.day)
}

fn changes_for(plan: Plan, village: Int, day: Int) -> List<Change> {
  now = joint.of_plan(plan)
  report = all_reports(plan, now)
    .first_where(report => report.visit.village == village and report.visit.day == day)
  for_visit(plan, now, report else panic("no visit that day"), on(1, 1))
    .map(remedy => remedy.change)
}

fn child_days_waited(plan: Plan) -> Int {
  plan.vaccines.sum(vaccine => model.child_days_waited(plan, vaccine))
}

// A visit that's moved keeps its number, and one that a new rhythm begins with keeps its day.
fn is_made_after(remedy: Remedy, plan: Plan) -> Bool {
  day = remedy.change.day_for(remedy.visit)
  trips.attempts_in(applied(plan, remedy.visit, remedy.change), Span { first: day, last: day })
    .any(attempt => {
      attempt.outcome == :made
        and attempt.visit.village == remedy.visit.village
        and (attempt.visit.number == remedy.visit.number or remedy.change is :repeat(_))
    })
}

test "a visit that's too soon is put off with the later ones, or the next would be too soon" {
  var plan = plan_of([village(1, :every_4_weeks, on(6, 1))])
  plan.move_visit(1, 0, on(6, 4), :single)
  expect changes_for(plan, 1, on(6, 29)) == [Change.move(on(7, 2), with_later: true)]
}

test "three-weekly visits are best made four-weekly" {
  plan = plan_of([village(1, :every_3_weeks, on(6, 1))])
  expect changes_for(plan, 1, on(6, 1))[0] == :repeat(:every_4_weeks)
}

test "a remedy avoids closed roads, weekends and the motorbike's other trips" {
  // The road is closed until Friday 4 June, and village 2 has the motorbike on the Monday.
  closure = Closure { id: 1, village: 1, first: on(5, 5), last: on(6, 4) }
  villages = [village(1, :every_4_weeks, on(6, 1)), village(2, :every_4_weeks, on(6, 7))]
  expect changes_for(plan_of(villages, closures: [closure]), 1, on(6, 1))[0]
    == :move(on(6, 8), with_later: true)
}

test "a village that shares each of its days with another is best given a new one" {
  plan = plan_of([village(1, :every_4_weeks, on(1, 12)), village(2, :every_4_weeks, on(1, 12))])
  expect changes_for(plan, 2, on(1, 12))[0] is :move(_, true)
}

test "a visit that was dropped on its own village's last isn't offered a move that takes both" {
  var plan = plan_of([village(1, :every_5_weeks, on(1, 12), births: 30)])
  plan.move_visit(1, 2, on(2, 16), :single)
  now = joint.of_plan(plan)
  report = now.report(1, 2) else panic("it's in February")
  offered = for_visit(plan, now, report, on(1, 1))
  expect not offered.is_empty() and offered.all(remedy => is_made_after(remedy, plan))
}

test "nothing is offered for a visit that's fine, or when the road never opens" {
  var plan = plan_of([village(1, :every_4_weeks, on(6, 1))])
  expect changes_for(plan, 1, on(6, 1)).is_empty()
  plan.put_closure(Closure { id: 1, village: none, first: on(1, 1), last: on(12, 31) })
  expect changes_for(plan, 1, on(6, 1)).is_empty()
}

test "each remedy in the example saves what it says, and has its visit made" {
  set_time_limit(120s)
  plan = example.clinic(on(1, 1))
  (now, waited) = (joint.of_plan(plan), child_days_waited(plan))
  for remedy in all_reports(plan, now)
      .flat_map(report => for_visit(plan, now, report, plan.year().first)) {
    expect waited - child_days_waited(applied(plan, remedy.visit, remedy.change))
      == remedy.saving.child_days
    expect is_made_after(remedy, plan)
  }
}

test "later visits aren't brought back past an earlier one" {
  changes = changes_for(example.clinic(on(1, 1)), 2, on(3, 10))
  expect not changes.is_empty() and not changes.has(:move(on(1, 27), with_later: true))
}

test "a day is tried with the later visits just if it's after all those that would stay" (
  first_day: DayOfYear,
  moves: List<(Few, DayOfYear)>,
  closed_days: Few,
) {
  set_time_limit(120s)
  var plan = plan_of([village(1, :every_4_weeks, on(1, 12))])
  for (number, offset) in moves + [(4, first_day)] {
    plan.move_visit(1, number, on(1, 1) + offset, :single)
  }

  lost_day = on(1, 1) + first_day
  plan.put_closure(Closure { id: 1, village: 1, first: lost_day - closed_days, last: lost_day })
  report = joint.of_plan(plan).report(1, 4) else panic("it's in the year")
  staying = plan.villages[0].schedule.visits_in(Span { first: on(1, 1) - 60, last: lost_day })
    .filter(visit => visit.number != 4)
  tried = ideas(plan, report, on(1, 1))
  for change in tried {
    :move(day, false) = change else continue
    expect tried.has(:move(day, with_later: true)) == staying.all(visit => visit.day < day)
  }
}

test "a visit whose number is beyond what a plan can hold has no remedy" {
  var plan = plan_of([village(1, :every_3_weeks, on(6, 1))])
  plan.villages[0].schedule.latest.value.anchor_visit = 20_000
  expect changes_for(plan, 1, on(6, 22)).is_empty()
}

test "whatever schedule a file has, each remedy has its visit made" (
  schedule: Schedule,
  start: Day,
  is_closed: Bool,
) {
  set_time_limit(120s)
  var plan = Plan { ..plan_of([Village { ..village(1, :every_week, start), schedule }]), start }
  if not plan.is_sound() { return }
  if is_closed { grips.pull(edit plan, :road(1, start), 60) }
  now = joint.of_plan(plan)
  report = all_reports(plan, now).last_where(report => report.problem() is not none) else return
  for remedy in for_visit(plan, now, report, plan.year().first) {
    expect is_made_after(remedy, plan)
  }
}

test "a lost visit doesn't take along a later one that has been made since" {
  // Village 2 loses every other Monday, such as 15 February, and has its trip on the 22nd.
  plan = plan_of([village(1, :every_2_weeks, on(2, 15)), village(2, :every_week, on(2, 15))])
  now = joint.of_plan(plan)
  lost = now.report(2, 0) else panic("it's in February")
  expect for_visit(plan, now, lost, on(2, 19))[0].change == :move(on(2, 19), with_later: true)
  expect for_visit(plan, now, lost, on(2, 23)).all(remedy => remedy.change is :move(_, false))
}

// One of the visits that have gone wrong, counting back from the year's last.
fn troubled_report(plan: Plan, now: Joint, count: Int) -> JointReport? {
  troubled = all_reports(plan, now).filter(report => report.problem() is not none).reversed()
  if troubled.is_empty() { none } else { troubled[count % troubled.size] }
}

test "in any clinic, a remedy saves the year's children what the model says that it does" (
  scenario: Scenario,
  others: List<OtherVaccine>,
  count: Few,
) {
  set_time_limit(120s)
  plan = scenario.plan_with(others)
  now = joint.of_plan(plan)
  report = troubled_report(plan, now, count) else return
  for remedy in for_visit(plan, now, report, plan.year().first) {
    added = plan.vaccines.map(vaccine => Cost {
      vaccine: vaccine.name,
      child_days: model.child_days_waited(applied(plan, remedy.visit, remedy.change), vaccine)
        - model.child_days_waited(plan, vaccine),
    })

    expect remedy.saving.child_days == -added.sum(cost => cost.child_days)
    expect remedy.saving.costs == added.filter(cost => cost.child_days > 0)
  }
}

test "the changes that are tried are those for each vaccine alone, once each" (
  scenario: Scenario,
  others: List<OtherVaccine>,
  count: Few,
) {
  set_time_limit(120s)
  plan = scenario.plan_with(others)
  report = troubled_report(plan, joint.of_plan(plan), count) else return
  alone = plan.vaccines.flat_map(vaccine => {
    single = plan.with_only(vaccine)
    own = joint.of_plan(single).report(report.visit.village, report.visit.number)
      else panic("it's gone")
    if own.problem() is none { List<Change>() } else { ideas(single, own, plan.year().first) }
  })

  tried = ideas(plan, report, plan.year().first)
  expect Set.of(tried) == Set.of(alone) and tried.size == Set.of(alone).size
}

test "a visit that's too soon by different days for two vaccines is tried on the day for each" {
  // Three weeks after the last, it's 7 days short for Pentavalent and 2 for the other.
  var plan = plan_of([village(1, :every_3_weeks, on(6, 1))])
  plan.vaccines = [pentavalent, bcg, trial]
  plan.vaccines[2].course.doses[1] = Dose { min_age: 0, min_gap: 23 }
  report = joint.of_plan(plan).report(1, 0) else panic("it's in June")
  expect ideas(plan, report, on(1, 1)) == [
    Change.move(on(6, 8), with_later: false),
    Change.move(on(6, 8), with_later: true),
    Change.repeat(:every_4_weeks),
    Change.move(on(6, 3), with_later: false),
    Change.move(on(6, 3), with_later: true),
  ]
}

test "on any day in any clinic, no remedy names a past day or changes a past trip" (
  scenario: Scenario,
  others: List<OtherVaccine>,
  count: Few,
  offset: DayOfYear,
) {
  set_time_limit(120s)
  plan = scenario.plan_with(others)
  now = joint.of_plan(plan)
  report = troubled_report(plan, now, count) else return

  // Today is up to three months to either side of the visit.
  today = report.visit.day + (offset / 4) * (if offset % 2 == 0 { 1 } else { -1 })
  for remedy in for_visit(plan, now, report, today) {
    expect model.past_trips(applied(plan, remedy.visit, remedy.change), today)
      == model.past_trips(plan, today)
    expect is_made_after(remedy, plan)
    if remedy.change is :move(day, _) { expect day >= today }
    if report.visit.day < today { expect report.outcome != :made }
  }
}

test "in any clinic, a remedy counts the trips that each other village loses, in the list's order" (
  scenario: Scenario,
  neighbors: List<(Rhythm, Few)>,
  count: Few,
) {
  set_time_limit(120s)

  // Nobody waits in these villages, so no remedy is put off by taking their trips.
  var plan = scenario.plan()
  for at, (rhythm, offset) in neighbors[..min(neighbors.size, 3)] {
    plan.put_village(village(3 - at, rhythm, plan.year().first + 25 + offset, births: 0))
  }

  now = joint.of_plan(plan)
  report = troubled_report(plan, now, count) else return
  for remedy in for_visit(plan, now, report, plan.year().first) {
    var expected = List<LostTrips>()
    for at, lost in model.trips_lost(plan, applied(plan, remedy.visit, remedy.change)) {
      other = plan.villages[at]
      if lost > 0 and other.id != report.visit.village {
        expected.push(LostTrips { village: other.name, count: lost })
      }
    }

    expect remedy.lost_trips == expected
  }
}
