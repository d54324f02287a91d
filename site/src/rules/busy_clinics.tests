// The plans that the page is timed on. These tests check their figures, and time nothing.
import ./course { Course, Dose, six_ten_fourteen }
import ./joint
import ./plan { Closure, MonthlyBirths, Plan, Vaccine, Village, max_vaccines, max_villages }
import ./register { Turnout }
import ./remedies { Change }
import ./samples { on, pentavalent, plan_of, sole_forecast, village }

// Village 1 is visited on the 1st of each month, village 2 on the 2nd, and so on.
fn monthly_clinic(villages: Int, births: MonthlyBirths, turnout: Turnout, course: Course) -> Plan {
  var plan = Plan { ..plan_of([]), vaccines: [Vaccine { ..pentavalent, course }] }
  for id in 1..=villages {
    plan.put_village(Village { ..village(id, :monthly_date, on(1, id), births: births), turnout })
  }

  plan
}

fn largest_clinic(turnout: Turnout) -> Plan {
  yearly = Course { doses: List.filled(6, Dose { min_age: 0, min_gap: 52 * 7 }) }
  monthly_clinic(max_villages, 500, turnout, yearly)
}

fn busy_clinic() -> Plan { monthly_clinic(20, 40, 80, six_ten_fourteen()) }

const visit_of_1_march = 2

fn put_off_by_a_day(take plan: Plan) -> Plan {
  plan.move_visit(1, visit_of_1_march, on(3, 2), :onward)
  plan
}

fn average_wait(plan: Plan) -> Text { sole_forecast(plan).delay.average().to_fixed(1) }

test "village 1's visits are put off by a day in the largest clinic" {
  set_time_limit(120s)
  expect average_wait(largest_clinic(100)) == "20.3"
  expect average_wait(put_off_by_a_day(largest_clinic(100))) == "47.4"
  expect average_wait(put_off_by_a_day(largest_clinic(80))) == "94.3"
}

test "village 1's visits are put off by a day in a busy clinic" {
  expect average_wait(put_off_by_a_day(busy_clinic())) == "51.7"
}

test "a busy clinic's lost visit is offered the Friday before, for all twelve vaccines" {
  set_time_limit(120s)
  var plan = busy_clinic()
  plan.put_closure(Closure { id: 1, village: 1, first: on(3, 1), last: on(3, 5) })
  expect average_wait(plan) == "42.8"

  for id in 2..=max_vaccines {
    plan.put_vaccine(Vaccine { ..pentavalent, id, name: "Vaccine {id}" })
  }

  now = joint.of_plan(plan)
  lost = now.report(1, visit_of_1_march) else panic("the visit is in the year")
  offered = remedies.for_visit(plan, now, lost, on(1, 9))
  expect offered.map(remedy => (remedy.change, remedy.saving.child_days)) == [
    (Change.move(on(2, 26), with_later: true), 28_020),
    (Change.move(on(2, 26), with_later: false), 23_052),
  ]
}
