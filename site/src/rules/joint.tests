import ./clinics { Few, OtherVaccine, Scenario }
import ./findings
import ./forecast { TurnedAway }
import ./remedies

// A stop's children, and what it's marked for.
fn counts_of(stop: Stop) -> (VillageVisit, Outcome, List<Int>, Int, TurnedAway?, Int) {
  (stop.visit, stop.outcome, stop.due, stop.given, stop.turned_away, stop.nearly_due)
}

test "rounding to the nearest vial changes only that vaccine's packs" (
  scenario: Scenario,
  others: List<OtherVaccine>,
  place: Few,
) {
  set_time_limit(120s)
  plan = scenario.plan_with(others)
  chosen = place % plan.vaccines.size
  var changed = copy plan
  changed.vaccines[chosen].rounds_to_nearest = not plan.vaccines[chosen].rounds_to_nearest
  (earlier, later) = (of_plan(plan), of_plan(changed))
  for at, own in later.forecasts {
    if at != chosen { expect own == earlier.forecasts[at] }
    expect own.stops().map(counts_of) == earlier.forecasts[at].stops().map(counts_of)
    expect own.delay == earlier.forecasts[at].delay
  }

  today = plan.year().first
  lines = findings.in_plan(plan, earlier, today)
  expect findings.in_plan(changed, later, today) == lines

  worst = lines.first()?.worst else return
  stop_before = earlier.stop(worst.village, worst.number) else panic("it's in the year")
  stop_after = later.stop(worst.village, worst.number) else panic("it's in the year")
  expect remedies.for_stop(changed, later, stop_after, today)
    == remedies.for_stop(plan, earlier, stop_before, today)
}
