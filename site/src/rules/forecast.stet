// Puts the rules together, to say what a plan leads to for each village and each visit.
import ./days { Span }
import ./delay { Delay }
import ./packing { Pack }
import ./plan { Plan, Village }
import ./progress { Session }
import ./register { Register }
import ./trips { Outcome, PlannedVisit, Trip }
import ./waits { Cause, Wait, near_miss_days }

// To judge the year's last visit, it takes a week for children to come due, and another to see
// whether they're then left waiting.
const look_ahead_days = 2 * near_miss_days

pub data TurnedAway { children: Int, days_short: Int }

// A planned visit in the year, and what comes of it. `due` has a count for each dose. The trips
// before and after it are the nearest that are really made. `nearly_due` counts the children who
// come due in the week after it, and are left to wait.
pub type Stop {
  pub readonly visit: PlannedVisit,
  pub readonly outcome: Outcome,
  pub readonly due: List<Int>,
  pub readonly given: Int,
  pub readonly pack: Pack,
  pub readonly previous_trip: Int?,
  pub readonly next_trip: Int,
  pub readonly turned_away: TurnedAway?,
  pub readonly nearly_due: Int,
}
  // No trip sets out with fewer doses than there are children due.
  claim @outcome != :made or @pack.doses >= @due.sum()

pub data Outlook {
  village: Village,
  register: Register,
  stops: List<Stop>,
  waits: List<Wait>,
  delay: Delay,
}

pub data Forecast { outlooks: List<Outlook>, delay: Delay }

pub fn of_plan(plan: Plan) -> Forecast {
  // A register keeps to the ages and gaps of its course, so this ties those to what was entered.
  claim every outlook in result.outlooks { outlook.register.course == plan.vaccine.course }

  all_trips = trips_of(plan)
  outlooks = plan.villages.map(village => outlook_with(all_trips, plan, village))
  Forecast { delay: delay.combined(outlooks.map(outlook => outlook.delay)), outlooks }
}

fn trips_of(plan: Plan) -> List<Trip> {
  year = plan.year()
  first = progress.lead_in_start(plan.vaccine.course, year)
  trips.for_plan(plan, Span { first, last: year.last + look_ahead_days })
}

fn outlook_with(all_trips: [Trip], plan: Plan, village: Village) -> Outlook {
  year = plan.year()
  own_trips = all_trips.filter(trip => trip.visit.village == village.id)
  followed = progress.of_village(village, plan.vaccine.course, own_trips, year)
  all_waits = waits.in_register(followed.register, own_trips, year.last + look_ahead_days)
  next_year = trips.first_open_after(year.last, village, plan.closures)
  stops = followed.sessions.map(session => stop_of(session, plan, own_trips, all_waits, next_year))
  Outlook {
    village,
    stops,
    delay: delay.of_waits(all_waits, year, 12 * village.monthly_births),
    waits: all_waits,
    register: followed.register,
  }
}

// `next_year` is the day of the village's first trip after the year.
fn stop_of(session: Session, plan: Plan, trips: [Trip], waits: [Wait], next_year: Int) -> Stop {
  Trip { visit, outcome } = session.trip
  made_days = trips.filter(trip => trip.outcome == :made).map(trip => trip.visit.day)
  Stop {
    visit,
    outcome,
    due: session.due,
    given: session.given,
    pack: packing.for_children(if outcome == :made { session.due.sum() } else { 0 }, plan.vaccine),
    previous_trip: made_days.last_where(day => day < visit.day),
    next_trip: made_days.first_where(day => day > visit.day) else next_year,
    turned_away: turned_away_at(visit, waits),
    nearly_due: nearly_due_at(visit, waits),
  }
}

fn turned_away_at(visit: PlannedVisit, waits: [Wait]) -> TurnedAway? {
  caused = waits.filter(wait => wait.cause == :too_soon and wait.visit == visit.number)
  all_due = try caused.map(wait => wait.span.first).max()
  TurnedAway { children: caused.sum(wait => wait.children), days_short: all_due - visit.day }
}

fn nearly_due_at(visit: PlannedVisit, waits: [Wait]) -> Int {
  week_after = Span { first: visit.day + 1, last: visit.day + near_miss_days }
  waits.sum(wait => if wait.cause == :spacing and week_after.has(wait.span.first) {
    wait.children
  } else {
    0
  })
}

// What has gone wrong with a visit, if anything has.
pub fn Stop.problem(self) -> Cause? {
  match @outcome {
    :road_closed => :closure
    :bike_taken => :clash
    :made => if @turned_away is none { none } else { :too_soon }
  }
}

pub fn Outlook.stop(self, number: Int) -> Stop? {
  @stops.first_where(stop => stop.visit.number == number)
}

pub fn Forecast.outlook(self, village: Int) -> read Outlook? {
  @outlooks.first_where(outlook => outlook.village.id == village)
}

// Every village's visits, earliest first.
pub fn Forecast.stops(self) -> List<Stop> {
  @outlooks.flat_map(outlook => outlook.stops).sorted_by(stop => stop.visit.day)
}
