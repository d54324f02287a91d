import ./clinics { Few, OtherVaccine, Scenario }
import ./findings
import ./forecast { TurnedAway }
import ./remedies

// A report's children, and what it's marked for.
fn counts_of(report: Report) -> (VillageVisit, Outcome, List<Int>, Int, TurnedAway?, Int) {
  (report.visit, report.outcome, report.due, report.given, report.turned_away, report.nearly_due)
}

test "rounding to the nearest vial changes only that vaccine's packs" (
  scenario: Scenario,
  others: List<OtherVaccine>,
  place: Few,
) {
  set_time_limit(120s)
  plan = scenario.plan_with(others)
  chosen = place % plan.vaccines.size
  var changed = copy plan
  changed.vaccines[chosen].rounds_to_nearest = not plan.vaccines[chosen].rounds_to_nearest
  (earlier, later) = (of_plan(plan), of_plan(changed))
  for at, own in later.forecasts {
    if at != chosen { expect own == earlier.forecasts[at] }
    expect own.reports().map(counts_of) == earlier.forecasts[at].reports().map(counts_of)
    expect own.delay == earlier.forecasts[at].delay
  }

  today = plan.year().first
  lines = findings.in_plan(plan, earlier, today)
  expect findings.in_plan(changed, later, today) == lines

  worst = lines.first()?.worst else return
  report_before = earlier.report(worst.village, worst.number) else panic("it's in the year")
  report_after = later.report(worst.village, worst.number) else panic("it's in the year")
  expect remedies.for_visit(changed, later, report_after, today)
    == remedies.for_visit(plan, earlier, report_before, today)
}
