import ./clinics { DayOfYear, Few, Scenario }
import ./days { Day }
import ./example
import ./grips
import ./model
import ./plan { Closure, Village }
import ./samples { on, plan_of, village }
import ./schedule { Schedule }

fn changes_for(plan: Plan, village: Int, day: Int) -> List<Change> {
  now = forecast.of_plan(plan)
  stop = now.stops().first_where(stop => stop.visit.village == village and stop.visit.day == day)
  for_stop(plan, now, stop else panic("no visit that day")).map(remedy => remedy.change)
}

test "a visit that's too soon is put off with the later ones, or the next would be too soon" {
  var plan = plan_of([village(1, :every_4_weeks, on(6, 1))])
  plan.move_visit(1, 0, on(6, 4), :single)
  expect changes_for(plan, 1, on(6, 29)) == [Change.move(on(7, 2), :onward)]
}

test "three-weekly visits are best made four-weekly" {
  plan = plan_of([village(1, :every_3_weeks, on(6, 1))])
  expect changes_for(plan, 1, on(6, 1))[0] == :repeat(:every_4_weeks)
}

test "a remedy avoids closed roads, weekends and the motorbike's other trips" {
  // The road is closed until Friday 4 June, and village 2 has the motorbike on the Monday.
  closure = Closure { id: 1, village: 1, first: on(5, 5), last: on(6, 4) }
  villages = [village(1, :every_4_weeks, on(6, 1)), village(2, :every_4_weeks, on(6, 7))]
  expect changes_for(plan_of(villages, closures: [closure]), 1, on(6, 1))[0]
    == :move(on(6, 8), :onward)
}

test "a village that shares each of its days with another is best given a new one" {
  plan = plan_of([village(1, :every_4_weeks, on(1, 12)), village(2, :every_4_weeks, on(1, 12))])
  expect changes_for(plan, 2, on(1, 12))[0] is :move(_, :every_visit)
}

test "a visit that was dropped on its own village's last isn't offered a move that takes both" {
  var plan = plan_of([village(1, :every_5_weeks, on(1, 12), births: 30)])
  plan.move_visit(1, 2, on(2, 16), :single)
  now = forecast.of_plan(plan)
  offered = for_stop(plan, now, now.outlooks[0].stop(2) else panic("it's in February"))
  expect not offered.is_empty()
    and offered.all(remedy => remedy.change is not :move(_, :every_visit))
}

test "nothing is offered for a visit that's fine, or when the road never opens" {
  var plan = plan_of([village(1, :every_4_weeks, on(6, 1))])
  expect changes_for(plan, 1, on(6, 1)).is_empty()
  plan.put_closure(Closure { id: 1, village: none, first: on(1, 1), last: on(12, 31) })
  expect changes_for(plan, 1, on(6, 1)).is_empty()
}

test "each remedy in the example saves what it says, and has its visit made" {
  set_time_limit(120s)
  plan = example.clinic(on(1, 1))
  (now, waited) = (forecast.of_plan(plan), model.child_days_waited(plan))
  for remedy in now.stops().flat_map(stop => for_stop(plan, now, stop)) {
    var changed = copy plan
    apply(edit changed, remedy.visit, remedy.change)
    after = forecast.of_plan(changed)
    expect waited - model.child_days_waited(changed) == remedy.child_days_saved
    expect after.outlook(remedy.visit.village)?.stop(remedy.visit.number)?.outcome == :made
  }
}

test "later visits aren't brought back past an earlier one" {
  changes = changes_for(example.clinic(on(1, 1)), 2, on(3, 10))
  expect not changes.is_empty() and not changes.has(:move(on(1, 27), :onward))
}

test "a visit whose number is beyond what a plan can hold has no remedy" {
  var plan = plan_of([village(1, :every_3_weeks, on(6, 1))])
  plan.villages[0].schedule.anchor_visit = 20_000
  expect changes_for(plan, 1, on(6, 22)).is_empty()
}

test "whatever schedule a file has, each remedy has its visit made" (
  schedule: Schedule,
  start: Day,
  is_closed: Bool,
) {
  set_time_limit(120s)
  var plan = Plan { ..plan_of([Village { ..village(1, :every_week, start), schedule }]), start }
  if is_closed { grips.pull(edit plan, :road(1, start), 60) }
  now = forecast.of_plan(plan)
  stop = now.stops().last_where(stop => stop.problem() is not none) else return
  for remedy in for_stop(plan, now, stop) {
    var changed = copy plan
    apply(edit changed, remedy.visit, remedy.change)
    expect forecast.of_plan(changed).outlooks[0].stop(stop.visit.number)?.outcome == :made
  }
}

test "a clash is offered a smaller move as well as one of every visit" {
  changes = changes_for(example.clinic(on(1, 1)), 5, on(4, 14))
  expect changes.map(change => change is :move(_, :every_visit)) == [true, false]
}

// One of the visits that have gone wrong, counting back from the year's last.
fn troubled_stop(now: Forecast, count: Int) -> Stop? {
  troubled = now.stops().filter(stop => stop.problem() is not none).reversed()
  if troubled.is_empty() { none } else { troubled[count % troubled.size] }
}

test "in any clinic, a remedy saves the year's children what the model says that it does" (
  scenario: Scenario,
  count: Few,
) {
  set_time_limit(120s)
  plan = scenario.plan()
  now = forecast.of_plan(plan)
  stop = troubled_stop(now, count) else return
  for remedy in for_stop(plan, now, stop) {
    var changed = copy plan
    apply(edit changed, remedy.visit, remedy.change)
    expect model.child_days_waited(plan) - model.child_days_waited(changed)
      == remedy.child_days_saved
  }
}

test "on any day in any clinic, no remedy names a past day or changes a past trip" (
  scenario: Scenario,
  count: Few,
  offset: DayOfYear,
) {
  set_time_limit(120s)
  plan = scenario.plan()
  now = forecast.of_plan(plan)
  stop = troubled_stop(now, count) else return

  // Today is up to three months to either side of the visit.
  today = stop.visit.day + (offset / 4) * (if offset % 2 == 0 { 1 } else { -1 })
  for remedy in for_stop(plan, now, stop) {
    var changed = copy plan
    apply(edit changed, remedy.visit, remedy.change)
    expect model.past_trips(changed, today) == model.past_trips(plan, today)
    if remedy.change is :move(day, _) { expect day >= today }
    if stop.visit.day < today { expect stop.outcome != :made }
  }
}
