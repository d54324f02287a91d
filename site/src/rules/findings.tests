import ./clinics { OtherVaccine, Scenario }
import ./course { Course, Dose }
import ./plan { Closure, Plan, Village }
import ./samples { bcg, on, pentavalent, plan_of, sole_forecast, trial, village }

fn costs_in(plan: Plan) -> List<(Cause, Int)> {
  in_plan(plan, joint.of_plan(plan), on(1, 1)).map(found => (found.cause, found.child_days))
}

test "a late closure only costs the days that are left in the year" {
  // The 29 children born from 21 November to 20 December wait for the year's last 12 days.
  closure = Closure { id: 1, village: 1, first: on(12, 20), last: on(12, 20) }
  var plan = plan_of([village(1, :monthly_date, on(1, 20), births: 30)], closures: [closure])
  plan.vaccines[0].course = Course { doses: [Dose { min_age: 0 }] }
  expect costs_in(plan) == [(Cause.closure, 29 * 12)]
}

test "a visit that's too soon isn't charged for the children who stay at home" {
  // Those whom it turns away on 6 July wait from the 9th until 3 August, which is 25 days.
  var plan = plan_of([Village { ..village(1, :every_4_weeks, on(6, 8), births: 30), turnout: 50 }])
  plan.move_visit(1, 0, on(6, 11), :single)
  report = sole_forecast(plan).outlooks[0].report(1) else panic("there's no visit in July")
  turned_away = report.turned_away else panic("it isn't too soon")
  expect report.given < report.due.sum()
  expect costs_in(plan) == [(Cause.too_soon, turned_away.children * 25)]
}

test "each of a run of closed visits is charged for its own days" {
  // April's visit keeps the 30 born since 1 March waiting for 30 days. May's keeps those and 30
  // more waiting for 31.
  closure = Closure { id: 1, village: 1, first: on(4, 1), last: on(5, 1) }
  var plan = plan_of([village(1, :monthly_date, on(1, 1), births: 30)], closures: [closure])
  plan.vaccines[0].course = Course { doses: [Dose { min_age: 0 }] }
  [found] = in_plan(plan, joint.of_plan(plan), on(1, 1)) else panic("not just one")
  expect found.child_days == 30 * 30 + 60 * 31 and found.worst.day == on(5, 1)
}

test "a line's worst visit is one that isn't past, if it has one, and its cost is the same" {
  // May's visit is the second of two that are lost, so it costs more than September's.
  var plan = plan_of([village(1, :monthly_date, on(1, 1), births: 30)], closures: [
    Closure { id: 1, village: 1, first: on(4, 1), last: on(5, 1) },
    Closure { id: 2, village: 1, first: on(9, 1), last: on(9, 1) },
  ])
  plan.vaccines[0].course = Course { doses: [Dose { min_age: 0 }] }
  (today, worst) = each((on(5, 1), on(5, 1)), (on(5, 2), on(9, 1)), (on(9, 2), on(5, 1)))
  [found] = in_plan(plan, joint.of_plan(plan), today) else panic("not just one")
  expect found.worst.day == worst and found.child_days == costs_in(plan)[0].1
}

test "a line names each vaccine that any of its visits is too soon for, in the plan's order" {
  // Every visit is too soon for Trial, but for 29 June, which is for Pentavalent alone.
  var plan = plan_of([village(1, :every_4_weeks, on(1, 12), births: 30)])
  plan.vaccines = [pentavalent, bcg, trial]
  plan.move_visit(1, 5, on(6, 4), :single)
  [found] = in_plan(plan, joint.of_plan(plan), on(1, 1)) else panic("not just one")
  expect found.vaccines == ["Pentavalent", "Trial"] and found.visits == 13
}

test "the lines add up the child-days that each vaccine has alone, and count a visit once" (
  scenario: Scenario,
  others: List<OtherVaccine>,
) {
  set_time_limit(120s)
  plan = scenario.plan_with(others)
  singles = plan.vaccines.map(vaccine => plan.with_only(vaccine))
  alone = singles.map(single => in_plan(single, joint.of_plan(single), on(1, 1)))
  all_reports = singles.flat_map(single => sole_forecast(single).reports())
  lines = in_plan(plan, joint.of_plan(plan), on(1, 1))
  expect lines.size == Set.of(alone.flat_map(own => own.map(subject))).size
  for line in lines {
    parts = alone.flat_map(own => own.filter(part => subject(part) == subject(line)))
    expect line.child_days == parts.sum(part => part.child_days)
    expect line.vaccines == parts.flat_map(part => part.vaccines)

    marked = all_reports.filter(report => {
      report.visit.village == line.worst.village and report.problem() == line.cause
    })

    expect line.visits == Set.of(marked.map(report => report.visit)).size
  }
}

fn subject(finding: Finding) -> (Int, Cause) { (finding.worst.village, finding.cause) }
