// Which of the planned visits are really made, given the roads and the one motorbike.
import ./days { Span }
import ./plan { Closure, Plan, Village }

part proofs/trips

pub type Outcome = made | road_closed | bike_taken

pub data PlannedVisit { village: Int, number: Int, day: Int }
pub data Trip { visit: PlannedVisit, outcome: Outcome }

// Every village's visits in a span. They're listed village by village, and then by day.
pub fn for_plan(plan: Plan, span: Span) -> List<Trip> {
  require plan.has_distinct_villages()
  claim lists_each_visit(result.map(trip => trip.visit), plan.villages, span)
  claim are_well_decided(result, plan.closures)

  decide(planned_in(plan, span), plan.closures)
}

// The village and the day of each trip in a span that's made.
pub fn made_in(plan: Plan, span: Span) -> List<(Int, Int)> {
  made = for_plan(plan, span).filter(trip => trip.outcome == :made)
  made.map(trip => (trip.visit.village, trip.visit.day))
}

// Whether the village's visit before this one lost the motorbike, however long ago that was.
pub fn follows_a_clash(visit: PlannedVisit, plan: Plan) -> Bool {
  so_far = for_plan(plan, Span { ..days.all_time, last: visit.day })
  own = so_far.filter(trip => trip.visit.village == visit.village)
  at = own.find_where(trip => trip.visit == visit) else panic("the visit is in the plan")
  own[..at].last()?.outcome == :bike_taken
}

fn planned_in(plan: Plan, span: Span) -> List<PlannedVisit> {
  proved require plan.has_distinct_villages()
  claim lists_each_visit(result, plan.villages, span)

  var visits = List<PlannedVisit>()
  for at, village in plan.villages {
    invariant lists_each_visit(visits, plan.villages[..at], span)

    own = village.schedule.visits_in(span)
    visits.append(own.map(visit => PlannedVisit {
      village: village.id,
      number: visit.number,
      day: visit.day,
    }))
  }

  visits
}

// The first later day on which a trip to the village is made. `higher` has the villages above it in
// the list. They could have the motorbike every time, so this gives up after a year of that.
pub fn first_made_after(
  day: Int,
  village: Village,
  higher: [Village],
  closures: [Closure],
) -> Int? {
  claim if result is some(made) { made > day and gets_through(village, higher, closures, made) }
  claim every earlier in day + 1..(result else day + 366) {
    not gets_through(village, higher, closures, earlier)
  }

  first = first_open_after(day, village, closures)
  for visit in village.schedule.visits_in(Span { first, last: first + 365 }) {
    if not is_road_closed(closures, village.id, visit.day)
        and not higher.any(rival => wants_the_motorbike(rival, closures, visit.day)) {
      return visit.day
    }
  }

  none
}

fn wants_the_motorbike(village: Village, closures: [Closure], day: Int) -> Bool {
  claim result == can_reach(village, closures, day)

  not is_road_closed(closures, village.id, day)
    and not village.schedule.visits_in(Span { first: day, last: day }).is_empty()
}

// The first later day on which the village has a visit and its road is open. There always is one,
// since visits repeat for ever and closures end, but it can be years away.
fn first_open_after(day: Int, village: Village, closures: [Closure]) -> Int {
  claim result > day and can_reach(village, closures, result)
  claim every earlier in day + 1..result { not can_reach(village, closures, earlier) }

  var span = Span { first: day + 1, last: day + 8 * 7 }
  loop {
    invariant day < span.first <= span.last
    invariant every earlier in day + 1..span.first { not can_reach(village, closures, earlier) }

    for visit in village.schedule.visits_in(span) {
      if not is_road_closed(closures, village.id, visit.day) { return visit.day }
    }

    span = Span { first: span.last + 1, last: span.last + 2 * span.length() }
  }
}

pub fn is_road_closed(closures: [Closure], village: Int, day: Int) -> Bool {
  claim result == any closure in closures {
    closure.first <= day <= closure.last and (closure.village is none or closure.village == village)
  }

  closures.any(closure => closure.span().has(day) and (closure.village else village) == village)
}

// How many visits fall in a closure, including any outside the plan's year.
pub fn count_stopped_by(closure: Closure, villages: [Village]) -> Int {
  cut_off = villages.filter(village => is_road_closed([closure], village.id, closure.first))
  cut_off.sum(village => village.schedule.visits_in(closure.span()).size)
}

// When two visits want the motorbike on one day, the first in the list has it.
fn decide(visits: [PlannedVisit], closures: [Closure]) -> List<Trip> {
  claim result.map(trip => trip.visit) == visits
  claim are_well_decided(result, closures)

  // Nobody rides down a closed road, and no open one is taken for closed.
  claim every trip in result {
    (trip.outcome == :road_closed) == is_road_closed(closures, trip.visit.village, trip.visit.day)
  }

  // The motorbike is never in two places on one day.
  claim every day: Int { count_made_on(result, day) <= 1 }

  // A visit is only refused the motorbike if another really has it.
  claim every trip in result {
    trip.outcome != :bike_taken or count_made_on(result, trip.visit.day) == 1
  }

  var trips = List<Trip>(), days_taken = Set<Int>()
  for visit in visits {
    // The set has just the days on which a trip is made.
    invariant every day: Int {
      days_taken.has(day) == trips.any(trip => trip.is_made_on(day))
    }

    var outcome = Outcome.made
    if is_road_closed(closures, visit.village, visit.day) {
      outcome = :road_closed
    } else if days_taken.has(visit.day) {
      outcome = :bike_taken
    } else {
      days_taken.add(visit.day)
    }

    trips.push(Trip { visit, outcome })
  }

  trips
}

// The rest of this file spells out what's claimed of the trips.

// Each village's visits in the span are there, once each and earliest first, and there are no
// others.
pub spec fn lists_each_visit(visits: [PlannedVisit], villages: [Village], span: Span) -> Bool {
  (every visit in visits {
    span.has(visit.day) and any village in villages { is_visit_to(village, visit) }
  })
    and (every village in villages {
      every visit: PlannedVisit {
        if span.has(visit.day) and is_visit_to(village, visit) { visits.has(visit) }
      }
    })
    and (every later in 0..visits.size {
      every earlier in 0..later {
        visits[earlier].village != visits[later].village
          or visits[earlier].comes_before(visits[later])
      }
    })
}

// These are all of one village's trips in the span, in order, and stopped just by its own closures.
pub spec fn are_trips_to(village: Village, trips: [Trip], plan: Plan, span: Span) -> Bool {
  (every trip in trips {
    is_visit_to(village, trip.visit)
      and (trip.outcome == :road_closed)
        == is_road_closed(plan.closures, village.id, trip.visit.day)
  })
    and (every visit: PlannedVisit {
      if span.has(visit.day) and is_visit_to(village, visit) {
        any trip in trips { trip.visit == visit }
      }
    })
    and every later in 0..trips.size {
      every earlier in 0..later {
        trips[earlier].visit.comes_before(trips[later].visit)
          and trips[earlier].comes_before(trips[later])
      }
    }
}

pub spec fn PlannedVisit.comes_before(self, later: PlannedVisit) -> Bool {
  @day <= later.day and @number != later.number
}

pub spec fn is_visit_to(village: Village, visit: PlannedVisit) -> Bool {
  visit.village == village.id and village.schedule.has_visit(visit.number, visit.day)
}

// The village has a visit planned for this day, and its road is open.
pub spec fn can_reach(village: Village, closures: [Closure], day: Int) -> Bool {
  not is_road_closed(closures, village.id, day)
    and any number: Int { village.schedule.has_visit(number, day) }
}

spec fn gets_through(village: Village, higher: [Village], closures: [Closure], day: Int) -> Bool {
  can_reach(village, closures, day)
    and every rival in higher { not can_reach(rival, closures, day) }
}

// A trip is made unless its road is closed, or one before it in the list has the motorbike.
pub spec fn are_well_decided(trips: [Trip], closures: [Closure]) -> Bool {
  every at, trip in trips {
    day = trip.visit.day
    is_closed = is_road_closed(closures, trip.visit.village, day)
    is_taken = any earlier in 0..at { trips[earlier].is_made_on(day) }
    (trip.outcome == :road_closed) == is_closed
      and (trip.outcome == :made) == not (is_closed or is_taken)
  }
}

pub spec fn Trip.is_made_on(self, day: Int) -> Bool { @outcome == :made and @visit.day == day }

spec fn count_made_on(trips: [Trip], day: Int) -> Int {
  trips.count(trip => trip.outcome == :made and trip.visit.day == day)
}

// One village's trips are earliest first, and of those on one day, only the first can be made.
pub spec fn are_in_order(trips: [Trip]) -> Bool {
  every later in 0..trips.size {
    every earlier in 0..later { trips[earlier].comes_before(trips[later]) }
  }
}

pub spec fn Trip.comes_before(self, later: Trip) -> Bool {
  @visit.day < later.visit.day or (@visit.day == later.visit.day and later.outcome != :made)
}
