// The plan's troubles, ranked by the waiting that they cause.
import ./days { Span }
import ./forecast { Forecast, Outlook, Stop }
import ./waits { Cause }

// All of one village's visits that have one kind of problem. `worst` costs the most of those that
// aren't past, or of them all if they all are.
pub data Finding { village_name: Text, cause: Cause, visits: Int, child_days: Int, worst: Stop }

pub fn in_forecast(forecast: Forecast, year: Span, today: Int) -> List<Finding> {
  forecast.outlooks
    .flat_map(outlook => Cause.all.filter_map(cause => finding_for(outlook, cause, year, today)))
    .sorted_by(finding => -finding.child_days)
}

fn finding_for(outlook: Outlook, cause: Cause, year: Span, today: Int) -> Finding? {
  stops = outlook.stops.filter(stop => stop.problem() == cause)
  Finding {
    village_name: outlook.village.name,
    cause,
    visits: stops.size,
    child_days: stops.sum(stop => cost_of(stop, outlook, year)),
    worst: try stops.max_by(stop => (stop.visit.day >= today, cost_of(stop, outlook, year))),
  }
}

// A visit that isn't made is charged for the days until the next one that's planned.
fn cost_of(stop: Stop, outlook: Outlook, year: Span) -> Int {
  cause = stop.problem()
  if cause == :too_soon {
    caused = outlook.waits.filter(wait => wait.visit == stop.visit.number)
    return caused.sum(wait => wait.child_days_in(year))
  }

  at = outlook.stops.find(stop) else panic("the stop is this village's")
  until = outlook.stops.get(at + 1)?.visit.day else year.last + 1
  charged = Span { first: stop.visit.day, last: until - 1 }
  outlook.waits.sum(wait => if wait.cause == cause { wait.child_days_in(charged) } else { 0 })
}
