// The plan's troubles, ranked by the waiting that they cause.
import ./days { Span }
import ./forecast { Outlook, Report }
import ./joint { Joint, JointReport }
import ./plan { Name, Plan, Village }
import ./trips { VillageVisit }
import ./waits { Cause }

// All of one village's visits that have one kind of problem, and the vaccines that they have it
// for. `child_days` adds up those vaccines'. `worst` costs the most of the visits that aren't past,
// or of them all if they all are.
pub data Finding {
  village_name: Text,
  cause: Cause,
  visits: Int,
  vaccines: List<Name>,
  child_days: Int,
  worst: VillageVisit,
}

// `now` is what the plan leads to.
pub fn in_plan(plan: Plan, now: Joint, today: Int) -> List<Finding> {
  plan.villages
    .flat_map(village => in_village(village, now, plan.year(), today))
    .sorted_by(finding => -finding.child_days)
}

fn in_village(village: Village, now: Joint, year: Span, today: Int) -> List<Finding> {
  (all, outlooks) = (now.reports_in(village.id), now.outlooks(village.id))
  names = now.forecasts.map(own => own.vaccine.name)
  Cause.all.filter_map(cause => {
    reports = all.filter(report => report.problem() == cause)
    costs = reports.map(report => (report.visit, cost_to_all(report, outlooks, year)))
    (worst, _) = try costs.max_by(((visit, cost)) => (visit.day >= today, cost))
    Finding {
      village_name: village.name,
      cause,
      visits: reports.size,
      vaccines: names.filter(name => reports.any(report => report.troubled().has(name))),
      child_days: costs.sum(((_, cost)) => cost),
      worst,
    }
  })
}

// `outlooks` has the village's for each vaccine.
fn cost_to_all(joint: JointReport, outlooks: [Outlook], year: Span) -> Int {
  var child_days = 0
  for at, report in joint.reports { child_days += cost_of(report, outlooks[at], year) }
  child_days
}

// A visit that isn't made is charged for the days until the next one that's planned.
fn cost_of(report: Report, outlook: Outlook, year: Span) -> Int {
  cause = report.problem() else return 0
  if cause == :too_soon {
    caused = outlook.waits.filter(wait => wait.visit == report.visit.number)
    return caused.sum(wait => wait.child_days_in(year))
  }

  at = outlook.reports.find(report) else panic("the report is this village's")
  until = outlook.reports.get(at + 1)?.visit.day else year.last + 1
  charged = Span { first: report.visit.day, last: until - 1 }
  outlook.waits.sum(wait => if wait.cause == cause { wait.child_days_in(charged) } else { 0 })
}
