// The plan's troubles, ranked by the waiting that they cause.
import ./days { Span }
import ./forecast { Outlook, Stop }
import ./joint { Joint, JointStop }
import ./plan { Name, Plan, Village }
import ./trips { VillageVisit }
import ./waits { Cause }

// All of one village's visits that have one kind of problem, and the vaccines that they have it
// for. `child_days` adds up those vaccines'. `worst` costs the most of the visits that aren't past,
// or of them all if they all are.
pub data Finding {
  village_name: Text,
  cause: Cause,
  visits: Int,
  vaccines: List<Name>,
  child_days: Int,
  worst: VillageVisit,
}

// `now` is what the plan leads to.
pub fn in_plan(plan: Plan, now: Joint, today: Int) -> List<Finding> {
  plan.villages
    .flat_map(village => in_village(village, now, plan.year(), today))
    .sorted_by(finding => -finding.child_days)
}

fn in_village(village: Village, now: Joint, year: Span, today: Int) -> List<Finding> {
  (all, outlooks) = (now.stops_in(village.id), now.outlooks(village.id))
  names = now.forecasts.map(own => own.vaccine.name)
  Cause.all.filter_map(cause => {
    stops = all.filter(stop => stop.problem() == cause)
    costs = stops.map(stop => (stop.visit, cost_to_all(stop, outlooks, year)))
    (worst, _) = try costs.max_by(((visit, cost)) => (visit.day >= today, cost))
    Finding {
      village_name: village.name,
      cause,
      visits: stops.size,
      vaccines: names.filter(name => stops.any(stop => stop.troubled().has(name))),
      child_days: costs.sum(((_, cost)) => cost),
      worst,
    }
  })
}

// `outlooks` has the village's for each vaccine.
fn cost_to_all(joint: JointStop, outlooks: [Outlook], year: Span) -> Int {
  var child_days = 0
  for at, stop in joint.stops { child_days += cost_of(stop, outlooks[at], year) }
  child_days
}

// A visit that isn't made is charged for the days until the next one that's planned.
fn cost_of(stop: Stop, outlook: Outlook, year: Span) -> Int {
  cause = stop.problem() else return 0
  if cause == :too_soon {
    caused = outlook.waits.filter(wait => wait.visit == stop.visit.number)
    return caused.sum(wait => wait.child_days_in(year))
  }

  at = outlook.stops.find(stop) else panic("the stop is this village's")
  until = outlook.stops.get(at + 1)?.visit.day else year.last + 1
  charged = Span { first: stop.visit.day, last: until - 1 }
  outlook.waits.sum(wait => if wait.cause == cause { wait.child_days_in(charged) } else { 0 })
}
