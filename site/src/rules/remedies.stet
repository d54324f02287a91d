// Changes that would help with a visit that has gone wrong. Each one is tried on the whole plan,
// so what it saves is after anything that it costs later on, in another village or for another
// vaccine.
import ./course { Course }
import ./days { Day, Span }
import ./forecast { Report }
import ./joint { Joint, JointReport }
import ./patterns { Rhythm }
import ./plan { Name, Plan, Village }
import ./savings
import ./trips { Trip, VillageVisit }

pub type Change = move(day: Int, with_later: Bool) | repeat(Rhythm)

// A vaccine that's left worse off, and by how much.
pub data Loss { vaccine: Name, child_days: Int }

// Another village, and how many of its trips would no longer be made.
pub data TripsTaken { village: Name, count: Int }

// `child_days_saved` is for all the vaccines, with the `losses` taken off.
pub data Remedy {
  visit: VillageVisit,
  change: Change,
  child_days_saved: Int,
  losses: List<Loss>,
  trips_taken: List<TripsTaken>,
}

const most_offered = 2

// The best remedies for a visit, best first. `now` is what the plan leads to.
pub fn for_visit(plan: Plan, now: Joint, report: JointReport, today: Int) -> List<Remedy> {
  claim if report.outcome == :made and report.visit.day < today { result.is_empty() }
  claim every remedy in result { remedy.change.day_for(remedy.visit) >= today }

  // No other village loses a trip in the two years without being named.
  claim every remedy in result {
    remedy.names_all_who_lose(
      plan.villages,
      trips.made_in(plan, savings.both_years(plan.year())),
      trips.made_in(applied(plan, remedy.visit, remedy.change), savings.both_years(plan.year())),
    )
  }

  if report.problem() is none or report.has_been_made(today) { return [] }
  past_trips = trips.made_in(plan, days.past(today))
  span = savings.both_years(plan.year())
  made = trips.made_in(plan, span)
  var remedies = List<Remedy>()
  for change in all_ideas(plan, report, today) {
    invariant every remedy in remedies { remedy.change.day_for(remedy.visit) >= today }
    invariant every remedy in remedies {
      remedy.names_all_who_lose(
        plan.villages,
        made,
        trips.made_in(applied(plan, remedy.visit, remedy.change), span),
      )
    }

    changed = applied(plan, report.visit, change)

    // A lost visit's later ones can be past too, and have been made.
    if trips.made_in(changed, days.past(today)) != past_trips { continue }
    saved = now.forecasts.map(own => (own.vaccine.name, savings.of_change(plan, own, changed)))
    child_days_saved = saved.sum(((_, child_days)) => child_days)
    losses = saved.filter_map(((vaccine, child_days)) => {
      if child_days < 0 { Loss { vaccine, child_days: -child_days } } else { none }
    })

    if child_days_saved > 0 {
      trips_taken =
        taken_by(report.visit.village, plan.villages, made, trips.made_in(changed, span))
      remedies.push(Remedy { visit: report.visit, change, child_days_saved, losses, trips_taken })
    }
  }

  remedies.sort_by(remedy => -remedy.child_days_saved)
  remedies.truncate(most_offered)

  // A change that saves far less than the best one has only moved the trouble somewhere else.
  most_saved = remedies.first()?.child_days_saved else 0
  remedies.retain(remedy => remedy.child_days_saved * 4 >= most_saved)
  remedies
}

// The other villages that lose trips, in the list's order. Trips that they gain aren't taken off.
fn taken_by(taker: Int, villages: [Village], before: [Trip], after: [Trip]) -> List<TripsTaken> {
  kept = Set.of(after)
  lost = before.filter(trip => trip.village != taker and not kept.has(trip))
  villages
    .map(village => TripsTaken {
      village: village.name,
      count: lost.count(trip => trip.village == village.id),
    })
    .filter(taken => taken.count > 0)
}

// The day that the visit is on, once the change has been made.
pub fn Change.day_for(self, visit: VillageVisit) -> Int {
  if self is :move(day, _) { day } else { visit.day }
}

pub fn apply(edit plan: Plan, visit: VillageVisit, change: Change) {
  match change {
    :move(day, with_later) =>
      plan.move_visit(visit.village, visit.number, day, if with_later { :onward } else { :single })
    :repeat(rhythm) => {
      village = plan.village(visit.village) else return
      day = Day.of(visit.day) else return
      schedule = village.schedule.changed_from(day, rhythm, day) else return
      plan.put_village(Village { ..village, schedule })
    }
  }
}

fn applied(plan: Plan, visit: VillageVisit, change: Change) -> Plan {
  var changed = copy plan
  apply(edit changed, visit, change)
  changed
}

// Each change that would be tried for any of the vaccines alone, once.
fn all_ideas(plan: Plan, joint: JointReport, today: Int) -> List<Change> {
  proved require not joint.has_been_made(today)
  claim every change in result { change.day_for(joint.visit) >= today }

  var changes = List<Change>()
  for at, report in joint.reports {
    if report.problem() is none { continue }
    for change in ideas(plan, plan.vaccines[at].course, report, today) {
      if not changes.has(change) { changes.push(change) }
    }
  }

  changes
}

fn ideas(plan: Plan, course: Course, report: Report, today: Int) -> List<Change> {
  proved require not report.has_been_made(today)
  claim every change in result { change.day_for(report.visit) >= today }

  day = report.visit.day
  starts: List<(Int, Int)> = match report.turned_away {
    some(turned_away) => [(day + turned_away.days_short, 1)]
    none => [(max(day + 1, today), 1), (day - 1, -1)]
  }

  // A coming visit stays in the year. A past one can't always, and is worth moving for as long as a
  // saving counts.
  year = plan.year()
  last = if day < today { savings.year_after(year).last } else { year.last }
  still_to_come = Span { first: max(year.first, today), last }
  earlier = plan.village(report.visit.village)?.schedule.day_before(report.visit.number)
  var changes = List<Change>()
  for (from, step) in starts {
    free = free_day(plan, report.visit.village, still_to_come, from, step) else continue
    changes.push(:move(free, with_later: false))

    // Bringing the later visits back past an earlier one would slip an extra trip into the year.
    if free > (earlier else free) { changes.push(:move(free, with_later: true)) }
  }

  if report.problem() == :too_soon and better_rhythm(plan, course, report.visit) is some(rhythm) {
    changes.push(:repeat(rhythm))
  }

  changes
}

// The span's nearest weekday, in one direction, on which the road is open and the motorbike is
// free.
fn free_day(plan: Plan, village: Int, span: Span, from: Int, step: Int) -> Int? {
  taken = Set.of(trips.made_in(plan, span).map(trip => trip.day))
  var day = from
  while span.has(day) {
    is_open = not trips.is_road_closed(plan.closures, village, day)
    if is_open and not days.is_weekend(day) and not taken.has(day) { return day }
    day += step
  }

  none
}

// The quickest rhythm that leaves room for the course's shortest gap, unless the visit is on it.
fn better_rhythm(plan: Plan, course: Course, visit: VillageVisit) -> Rhythm? {
  gap = try course.doses[1..].map(dose => dose.min_gap).min()
  rhythm = try Rhythm.all.first_where(rhythm => rhythm.weeks * 7 >= gap)
  current = plan.village(visit.village)?.schedule.pattern_of(visit.number).rhythm
  if current == rhythm { none } else { rhythm }
}

spec fn Remedy.names_all_who_lose(
  self,
  villages: [Village],
  before: [Trip],
  after: [Trip],
) -> Bool {
  every village in villages {
    every trip in before {
      if trip.village == village.id and village.id != @visit.village and not after.has(trip) {
        any taken in @trips_taken { taken.village == village.name and taken.count > 0 }
      }
    }
  }
}
