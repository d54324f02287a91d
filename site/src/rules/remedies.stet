// Changes that would help with a visit that has gone wrong. Each one is tried on the whole plan,
// so what it saves is after anything that it costs later on or in another village.
import ./days
import ./forecast { Forecast, Stop }
import ./plan { Plan }
import ./savings
import ./schedule { Reach, Rhythm }
import ./trips { PlannedVisit }

pub type Change = move(day: Int, reach: Reach) | repeat(Rhythm)

pub data Remedy { visit: PlannedVisit, change: Change, child_days_saved: Int }

const most_offered = 2

// The best remedies for a visit, best first. `now` is the plan's own forecast.
pub fn for_stop(plan: Plan, now: Forecast, stop: Stop) -> List<Remedy> {
  var remedies = List<Remedy>()
  for change in ideas(plan, now, stop) {
    var changed = copy plan
    apply(edit changed, stop.visit, change)
    after = forecast.of_plan(changed)
    outcome = after.outlook(stop.visit.village)?.stop(stop.visit.number)?.outcome
    child_days_saved = savings.of_change(plan, now, changed)
    if outcome == :made and child_days_saved > 0 {
      remedies.push(Remedy { visit: stop.visit, change, child_days_saved })
    }
  }

  remedies.sort_by(remedy => -remedy.child_days_saved)

  // Moving every visit either way saves much the same, and the two would crowd out a smaller move.
  best_for_every_visit = remedies.first_where(remedy => remedy.change is :move(_, :every_visit))
  remedies.retain(
    remedy => remedy.change is not :move(_, :every_visit) or remedy == best_for_every_visit
  )
  remedies.truncate(most_offered)

  // A change that saves far less than the best one has only moved the trouble somewhere else.
  most_saved = remedies.first()?.child_days_saved else 0
  remedies.retain(remedy => remedy.child_days_saved * 4 >= most_saved)
  remedies
}

pub fn apply(edit plan: Plan, visit: PlannedVisit, change: Change) {
  match change {
    :move(day, reach) => plan.move_visit(visit.village, visit.number, day, reach)
    :repeat(rhythm) => {
      var village = plan.village(visit.village) else return
      village.schedule = schedule.through(visit.number, visit.day, rhythm) else return
      plan.put_village(village)
    }
  }
}

fn ideas(plan: Plan, now: Forecast, stop: Stop) -> List<Change> {
  if stop.problem() is none { return [] }
  day = stop.visit.day
  starts: List<(Int, Int)> = match stop.turned_away {
    some(turned_away) => [(day + turned_away.days_short, 1)]
    none => [(day + 1, 1), (day - 1, -1)]
  }

  var changes = List<Change>()
  for (from, step) in starts {
    free = free_day(plan, now, stop.visit.village, from, step) else continue
    changes.push(:move(free, :single))

    // Bringing the later visits back past an earlier one would slip an extra trip into the year.
    earlier = plan.village(stop.visit.village)?.schedule.day_of(stop.visit.number - 1)
    if free > (earlier else free) { changes.push(:move(free, :onward)) }

    // Two villages that share a day have always shared it, so the earlier visits clash too.
    if stop.outcome == :bike_taken { changes.push(:move(free, :every_visit)) }
  }

  if stop.turned_away is not none and better_rhythm(plan, stop.visit) is some(rhythm) {
    changes.push(:repeat(rhythm))
  }

  changes
}

// The nearest weekday in one direction on which the road is open and the motorbike is free.
fn free_day(plan: Plan, now: Forecast, village: Int, from: Int, step: Int) -> Int? {
  taken = Set.of(now.stops().filter(stop => stop.outcome == :made).map(stop => stop.visit.day))
  year = plan.year()
  var day = from
  while year.has(day) {
    is_open = not trips.is_road_closed(plan.closures, village, day)
    if is_open and not days.is_weekend(day) and not taken.has(day) { return day }
    day += step
  }

  none
}

// The quickest rhythm that leaves room for the course's shortest gap, unless the village has it.
fn better_rhythm(plan: Plan, visit: PlannedVisit) -> Rhythm? {
  gap = try plan.vaccine.course.doses[1..].map(dose => dose.min_gap).min()
  rhythm = try Rhythm.all.first_where(rhythm => rhythm.weeks * 7 >= gap)
  if plan.village(visit.village)?.schedule.rhythm == rhythm { none } else { rhythm }
}
