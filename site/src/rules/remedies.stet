// Changes that would help with a visit that has gone wrong. Each one is tried on the whole plan,
// so what it saves is after anything that it costs later on, in another village or for another
// vaccine.
import ./course { Course }
import ./days { Day, Span }
import ./forecast { Report }
import ./joint { Joint, JointReport }
import ./patterns { Rhythm }
import ./plan { Name, Plan, Village }
import ./savings { Saving }
import ./trips { Trip, VillageVisit }

pub type Change = move(day: Int, with_later: Bool) | repeat(Rhythm)

// Another village, and how many of its trips would no longer be made.
pub data LostTrips { village: Name, count: Int }

pub data Remedy { visit: VillageVisit, change: Change, saving: Saving, lost_trips: List<LostTrips> }

const most_offered = 2

// A change that saves far less than the best one has only moved the trouble somewhere else.
const least_percent_of_best = 25

// The best remedies for a visit, best first. `now` is what the plan leads to.
pub fn for_visit(plan: Plan, now: Joint, report: JointReport, today: Int) -> List<Remedy> {
  claim if report.outcome == :made and report.visit.day < today { result.is_empty() }
  claim every remedy in result { remedy.change.day_for(remedy.visit) >= today }

  // No other village loses a trip in the two years without being named.
  claim every remedy in result {
    names_all_who_lose(
      remedy.lost_trips,
      plan.villages,
      remedy.visit,
      trips.made_in(plan, savings.both_years(plan.year())),
      trips.made_in(applied(plan, remedy.visit, remedy.change), savings.both_years(plan.year())),
    )
  }

  if report.problem() is none or report.has_been_made(today) { return [] }
  (past, counted) = (days.past(today), savings.both_years(plan.year()))
  (past_trips, counted_trips) = (trips.made_in(plan, past), trips.made_in(plan, counted))
  helpful = ideas(plan, report, today).filter_map(change => {
    changed = applied(plan, report.visit, change)

    // A lost visit's later ones can be past too, and have been made.
    if trips.made_in(changed, past) != past_trips { return none }
    saving = savings.of_change(plan, now, changed)
    if saving.child_days <= 0 { return none }
    lost_trips = lost_by_others(plan, report.visit, counted_trips, trips.made_in(changed, counted))
    Remedy { visit: report.visit, change, saving, lost_trips }
  })

  best_of(helpful)
}

fn best_of(remedies: [Remedy]) -> List<Remedy> {
  claim every remedy in result { remedies.has(remedy) }

  var best = remedies.sorted_by(remedy => -remedy.saving.child_days)
  best.truncate(most_offered)
  most_saved = best.first()?.saving.child_days else 0
  best.filter(remedy => remedy.saving.child_days * 100 >= most_saved * least_percent_of_best)
}

// The villages besides the visit's own that lose trips, in the list's order. Trips that they gain
// aren't set against those.
fn lost_by_others(
  plan: Plan,
  visit: VillageVisit,
  before: [Trip],
  after: [Trip],
) -> List<LostTrips> {
  claim names_all_who_lose(result, plan.villages, visit, before, after)

  kept = Set.of(after)
  gone = before.filter(trip => trip.village != visit.village and not kept.has(trip))
  plan.villages
    .map(village => LostTrips {
      village: village.name,
      count: gone.count(trip => trip.village == village.id),
    })
    .filter(lost => lost.count > 0)
}

// The day that the visit is on, once the change has been made.
pub fn Change.day_for(self, visit: VillageVisit) -> Int {
  if self is :move(day, _) { day } else { visit.day }
}

pub fn apply(edit plan: Plan, visit: VillageVisit, change: Change) {
  match change {
    :move(day, with_later) =>
      plan.move_visit(visit.village, visit.number, day, if with_later { :onward } else { :single })
    :repeat(rhythm) => {
      village = plan.village(visit.village) else return
      day = Day.of(visit.day) else return
      schedule = village.schedule.changed_from(day, rhythm, day) else return
      plan.put_village(Village { ..village, schedule })
    }
  }
}

fn applied(plan: Plan, visit: VillageVisit, change: Change) -> Plan {
  var changed = copy plan
  apply(edit changed, visit, change)
  changed
}

// Each change that would be tried for any of the vaccines alone, once.
fn ideas(plan: Plan, joint: JointReport, today: Int) -> List<Change> {
  proved require not joint.has_been_made(today)
  claim every change in result { change.day_for(joint.visit) >= today }

  var changes = List<Change>()
  for at, report in joint.reports {
    if report.problem() is none { continue }
    var own = moves_for(plan, report, today)
    if report.problem() == :too_soon
        and better_rhythm(plan, plan.vaccines[at].course, report.visit) is some(rhythm) {
      own.push(:repeat(rhythm))
    }

    for change in own {
      if not changes.has(change) { changes.push(change) }
    }
  }

  changes
}

// Moves to the nearest free days, each alone and with the later visits.
fn moves_for(plan: Plan, report: Report, today: Int) -> List<Change> {
  claim every change in result { change.day_for(report.visit) >= today }

  // A coming visit stays in the year. A past one can't always, and is worth moving for as long as a
  // saving counts.
  (visit, year) = (report.visit, plan.year())
  last = if visit.day < today { savings.year_after(year).last } else { year.last }
  still_to_come = Span { first: max(year.first, today), last }
  earlier = plan.village(visit.village)?.schedule.day_before(visit.number)
  var changes = List<Change>()
  for search in searches_for(report, today) {
    free = free_day(plan, visit.village, still_to_come, search) else continue
    changes.push(:move(free, with_later: false))

    // Bringing the later visits back past an earlier one would slip an extra trip into the year.
    if free > (earlier else free) { changes.push(:move(free, with_later: true)) }
  }

  changes
}

table Direction | step: Int {
  later         | 1
  earlier       | -1
}

// Where to look for a free day.
data Search { from: Int, direction: Direction }

// A visit that's too soon waits until the gap has passed. One that's lost can go either way.
fn searches_for(report: Report, today: Int) -> List<Search> {
  day = report.visit.day
  match report.turned_away {
    some(turned_away) => [Search { from: day + turned_away.days_short, direction: :later }]
    none => [
      Search { from: max(day + 1, today), direction: :later },
      Search { from: day - 1, direction: :earlier },
    ]
  }
}

// The first weekday that the search finds in the span, with the road open and the motorbike free.
fn free_day(plan: Plan, village: Int, span: Span, search: Search) -> Int? {
  busy_days = Set.of(trips.made_in(plan, span).map(trip => trip.day))
  var day = search.from
  while span.has(day) {
    is_open = not trips.is_road_closed(plan.closures, village, day)
    if is_open and not days.is_weekend(day) and not busy_days.has(day) { return day }
    day += search.direction.step
  }

  none
}

// The quickest rhythm that leaves room for the course's shortest gap, unless the visit is on it.
fn better_rhythm(plan: Plan, course: Course, visit: VillageVisit) -> Rhythm? {
  gap = try course.doses[1..].map(dose => dose.min_gap).min()
  rhythm = try Rhythm.all.first_where(rhythm => rhythm.weeks * 7 >= gap)
  current = plan.village(visit.village)?.schedule.pattern_of(visit.number).rhythm
  if current == rhythm { none } else { rhythm }
}

spec fn names_all_who_lose(
  named: [LostTrips],
  villages: [Village],
  visit: VillageVisit,
  before: [Trip],
  after: [Trip],
) -> Bool {
  every village in villages {
    every trip in before {
      if trip.village == village.id and village.id != visit.village and not after.has(trip) {
        any lost in named { lost.village == village.name and lost.count > 0 }
      }
    }
  }
}
