// Which of the planned visits are really made, given the roads and the one motorbike.
import ./days { Span }
import ./plan { Closure, Plan, Village }

part proofs/trips

pub type Outcome = made | road_closed | bike_taken

// One of a schedule's visits, with the id of its village.
pub data VillageVisit { village: Int, number: Int, day: Int }

// A visit, and whether it's made.
pub data Attempt { visit: VillageVisit, outcome: Outcome }

// A visit that's made. Nothing else is called a trip.
pub data Trip { village: Int, day: Int }

// Every village's visits in a span. They're listed village by village, and then by day.
pub fn attempts_in(plan: Plan, span: Span) -> List<Attempt> {
  require plan.has_distinct_villages()
  claim lists_each_visit(result.map(attempt => attempt.visit), plan.villages, span)
  claim are_well_decided(result, plan.closures)

  decide(planned_in(plan, span), plan.closures)
}

pub fn made_in(plan: Plan, span: Span) -> List<Trip> {
  made = attempts_in(plan, span).filter(attempt => attempt.outcome == :made)
  made.map(attempt => Trip { village: attempt.visit.village, day: attempt.visit.day })
}

// Whether the village's visit before this one lost the motorbike, however long ago that was.
pub fn follows_a_clash(visit: VillageVisit, plan: Plan) -> Bool {
  so_far = attempts_in(plan, Span { ..days.all_time, last: visit.day })
  own = so_far.filter(attempt => attempt.visit.village == visit.village)
  at = own.find_where(attempt => attempt.visit == visit) else panic("the visit is in the plan")
  own[..at].last()?.outcome == :bike_taken
}

fn planned_in(plan: Plan, span: Span) -> List<VillageVisit> {
  proved require plan.has_distinct_villages()
  claim lists_each_visit(result, plan.villages, span)

  var visits = List<VillageVisit>()
  for at, village in plan.villages {
    invariant lists_each_visit(visits, plan.villages[..at], span)

    own = village.schedule.visits_in(span)
    visits.append(own.map(visit => VillageVisit {
      village: village.id,
      number: visit.number,
      day: visit.day,
    }))
  }

  visits
}

// The first later day on which a trip to the village is made. `higher` has the villages above it in
// the list. They could have the motorbike every time, so this gives up after a year of that.
pub fn first_made_after(
  day: Int,
  village: Village,
  higher: [Village],
  closures: [Closure],
) -> Int? {
  claim if result is some(made) { made > day and gets_through(village, higher, closures, made) }
  claim every earlier in day + 1..(result else day + 366) {
    not gets_through(village, higher, closures, earlier)
  }

  first = first_open_after(day, village, closures)
  for visit in village.schedule.visits_in(Span { first, last: first + 365 }) {
    if not is_road_closed(closures, village.id, visit.day)
        and not higher.any(rival => wants_the_motorbike(rival, closures, visit.day)) {
      return visit.day
    }
  }

  none
}

fn wants_the_motorbike(village: Village, closures: [Closure], day: Int) -> Bool {
  claim result == can_reach(village, closures, day)

  not is_road_closed(closures, village.id, day)
    and not village.schedule.visits_in(Span { first: day, last: day }).is_empty()
}

// The first later day on which the village has a visit and its road is open. There always is one,
// since visits repeat for ever and closures end, but it can be years away.
fn first_open_after(day: Int, village: Village, closures: [Closure]) -> Int {
  claim result > day and can_reach(village, closures, result)
  claim every earlier in day + 1..result { not can_reach(village, closures, earlier) }

  var span = Span { first: day + 1, last: day + 8 * 7 }
  loop {
    invariant day < span.first <= span.last
    invariant every earlier in day + 1..span.first { not can_reach(village, closures, earlier) }

    for visit in village.schedule.visits_in(span) {
      if not is_road_closed(closures, village.id, visit.day) { return visit.day }
    }

    span = Span { first: span.last + 1, last: span.last + 2 * span.length() }
  }
}

pub fn is_road_closed(closures: [Closure], village: Int, day: Int) -> Bool {
  claim result == any closure in closures {
    closure.first <= day <= closure.last and (closure.village is none or closure.village == village)
  }

  closures.any(closure => closure.span().has(day) and (closure.village else village) == village)
}

// How many visits fall in a closure, including any outside the plan's year.
pub fn count_stopped_by(closure: Closure, villages: [Village]) -> Int {
  cut_off = villages.filter(village => is_road_closed([closure], village.id, closure.first))
  cut_off.sum(village => village.schedule.visits_in(closure.span()).size)
}

// When two visits want the motorbike on one day, the first in the list has it.
fn decide(visits: [VillageVisit], closures: [Closure]) -> List<Attempt> {
  claim result.map(attempt => attempt.visit) == visits
  claim are_well_decided(result, closures)

  var attempts = List<Attempt>(), busy_days = Set<Int>()
  for visit in visits {
    // The set has just the days on which a trip is made.
    invariant every day: Int {
      busy_days.has(day) == attempts.any(attempt => attempt.is_made_on(day))
    }

    var outcome = Outcome.made
    if is_road_closed(closures, visit.village, visit.day) {
      outcome = :road_closed
    } else if busy_days.has(visit.day) {
      outcome = :bike_taken
    } else {
      busy_days.add(visit.day)
    }

    attempts.push(Attempt { visit, outcome })
  }

  attempts
}

// The rest of this file spells out what's claimed of the attempts.

// Each village's visits in the span are there, once each and earliest first, and there are no
// others.
pub spec fn lists_each_visit(visits: [VillageVisit], villages: [Village], span: Span) -> Bool {
  (every visit in visits {
    span.has(visit.day) and any village in villages { is_visit_to(village, visit) }
  })
    and (every village in villages {
      every visit: VillageVisit {
        if span.has(visit.day) and is_visit_to(village, visit) { visits.has(visit) }
      }
    })
    and (every later in 0..visits.size {
      every earlier in 0..later {
        visits[earlier].village != visits[later].village
          or visits[earlier].comes_before(visits[later])
      }
    })
}

// These are all of one village's attempts in the span, in order, and stopped just by its own
// closures.
pub spec fn are_attempts_at(village: Village, attempts: [Attempt], plan: Plan, span: Span) -> Bool {
  (every attempt in attempts {
    is_visit_to(village, attempt.visit)
      and (attempt.outcome == :road_closed)
        == is_road_closed(plan.closures, village.id, attempt.visit.day)
  })
    and (every visit: VillageVisit {
      if span.has(visit.day) and is_visit_to(village, visit) {
        any attempt in attempts { attempt.visit == visit }
      }
    })
    and every later in 0..attempts.size {
      every earlier in 0..later {
        attempts[earlier].visit.comes_before(attempts[later].visit)
          and attempts[earlier].comes_before(attempts[later])
      }
    }
}

pub spec fn VillageVisit.comes_before(self, later: VillageVisit) -> Bool {
  @day <= later.day and @number != later.number
}

pub spec fn is_visit_to(village: Village, visit: VillageVisit) -> Bool {
  visit.village == village.id and village.schedule.has_visit(visit.number, visit.day)
}

// The village has a visit planned for this day, and its road is open.
pub spec fn can_reach(village: Village, closures: [Closure], day: Int) -> Bool {
  not is_road_closed(closures, village.id, day)
    and any number: Int { village.schedule.has_visit(number, day) }
}

spec fn gets_through(village: Village, higher: [Village], closures: [Closure], day: Int) -> Bool {
  can_reach(village, closures, day)
    and every rival in higher { not can_reach(rival, closures, day) }
}

// A visit is made unless its road is closed, or one before it in the list has the motorbike.
pub spec fn are_well_decided(attempts: [Attempt], closures: [Closure]) -> Bool {
  every at, attempt in attempts {
    day = attempt.visit.day
    is_closed = is_road_closed(closures, attempt.visit.village, day)
    is_busy = any earlier in 0..at { attempts[earlier].is_made_on(day) }
    (attempt.outcome == :road_closed) == is_closed
      and (attempt.outcome == :made) == not (is_closed or is_busy)
  }
}

pub spec fn Attempt.is_made_on(self, day: Int) -> Bool { @outcome == :made and @visit.day == day }

// One village's attempts are earliest first, and of those on one day, only the first can be made.
pub spec fn are_in_order(attempts: [Attempt]) -> Bool {
  every later in 0..attempts.size {
    every earlier in 0..later { attempts[earlier].comes_before(attempts[later]) }
  }
}

pub spec fn Attempt.comes_before(self, later: Attempt) -> Bool {
  @visit.day < later.visit.day or (@visit.day == later.visit.day and later.outcome != :made)
}
