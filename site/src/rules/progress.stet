// Follows one village's children through the plan's year.
import ./births { Births }
import ./course { Course, longest_course }
import ./days { Span }
import ./plan { Village }
import ./register { Register, Turnout, count_born_by, count_due, count_due_for, count_given_on }
import ./trips { Outcome, Trip, are_in_order }

// What a planned visit found. `due` has a count for each dose of the course, even if the trip
// wasn't made.
pub data Session { trip: Trip, due: List<Int>, given: Int }

pub data Progress { register: Register, sessions: List<Session> }

// A year doesn't open on an empty village: some children are already waiting or partway. To
// estimate them, the visits are played from this day, a year and a whole course earlier. Children
// who stay at home take longer, so that goes back further, until the oldest would be five.
pub fn lead_in_start(village: Village, course: Course, year: Span) -> Int {
  claim result < year.first

  usual = course.shortest_length() + 365

  // For each dose, the average child misses (100 - turnout) / turnout visits. Allowing for four
  // more doses than the course has leaves time for all but a few children in a thousand.
  // A rhythm that begins later has no say, or it would change what the past trips found.
  five_years = Span { first: year.first - longest_course, last: year.first - 1 }
  days_apart = village.schedule.longest_step_in(five_years)
  missed = (course.doses.size + 4) * days_apart * (100 - village.turnout) / village.turnout
  year.first - max(usual, min(usual + missed, longest_course))
}

// `trips` are the village's own, earliest first.
pub fn of_village(village: Village, course: Course, trips: [Trip], year: Span) -> Progress {
  spec in_year = trips.filter(trip => year.has(trip.visit.day))
  proved require year.first <= year.last and are_in_order(trips)
  claim result.register.course == course

  // The year's births are added to the children who are carried over, and nobody is lost after.
  claim every day in year.first..=year.last {
    count_born_by(result.register.groups, day)
      == count_born_by(result.register.groups, year.first - 1)
        + births.count_by(births.during(year, village.monthly_births), day)
  }

  // Each trip in the year has a session, and no visit is held but on a trip that's made.
  claim result.sessions.map(session => session.trip) == in_year
  claim every day in result.register.visit_days {
    day <= year.last and trips.any(trip => trip.is_made_on(day))
  }

  claim result.matches_register() and result.keeps_turnout(village.turnout)
  claim result.keeps_the_missed_due()

  // The village's turnout holds before the year too.
  claim before follow(_, _, _, turnout) { turnout == village.turnout }

  lead_in = Span { first: lead_in_start(village, course, year), last: year.first - 1 }
  var carried_over = follow_during(lead_in, Register(course), village, trips).register
  carried_over.drop_finished()
  prove every day in carried_over.visit_days {
    day < year.first and trips.any(trip => trip.is_made_on(day))
  }

  prove every group in carried_over.groups { group.born < year.first }
  prove every day in year.first..=year.last {
    count_born_by(carried_over.groups, day) == count_born_by(carried_over.groups, year.first - 1)
  }

  follow_during(year, carried_over, village, trips)
}

fn follow_during(span: Span, take register: Register, village: Village, trips: [Trip]) -> Progress {
  proved require are_in_order(trips) and every day in register.visit_days { day < span.first }

  newborns = births.during(span, village.monthly_births)
  follow(register, newborns, trips.filter(trip => span.has(trip.visit.day)), village.turnout)
}

fn follow(start: Register, newborns: [Births], trips: [Trip], turnout: Turnout) -> Progress {
  proved require are_in_order(trips)
  proved require every day in start.visit_days {
    every trip in trips { day < trip.visit.day }
  }

  // On any day, the register has the children that it began with and those who were born since.
  claim every day: Int {
    count_born_by(result.register.groups, day)
      == count_born_by(start.groups, day) + births.count_by(newborns, day)
  }

  claim every group in result.register.groups {
    start.groups.any(earlier => earlier.born == group.born)
      or newborns.any(born => born.day == group.born)
  }

  // Each trip has a session, and a visit is held on just those that are made.
  claim result.sessions.map(session => session.trip) == trips
  claim every day: Int {
    result.register.visit_days.has(day)
      == (start.visit_days.has(day) or trips.any(trip => trip.is_made_on(day)))
  }

  claim result.keeps_turnout(turnout)
  claim result.register.course == start.course
  claim result.matches_register() and result.keeps_the_missed_due()

  var register = start
  for born in newborns { register.add_births(born.day, born.count) }

  var sessions = List<Session>()
  for at, trip in trips {
    invariant sessions.map(session => session.trip) == trips[..at]

    // A later visit doesn't change who was due at an earlier one.
    invariant every session in sessions { session.matches(register) }

    invariant if sessions.last() is some(last) {
      every later: Int {
        later < last.trip.visit.day
          or count_due(register.groups, register.course, later) >= last.due.sum() - last.given
      }
    }

    // No visit has yet been held on a later day, nor on this one if this trip is made.
    prove every day in register.visit_days { day <= trip.visit.day }
    prove if trip.outcome == :made { not register.visit_days.has(trip.visit.day) }
    prove every session in sessions { session.trip.comes_before(trip) }

    due = register.due_by_dose(trip.visit.day)
    given = if trip.outcome == :made { register.hold_visit(trip.visit.day, turnout) } else { 0 }
    sessions.push(Session { trip, due, given })
  }

  Progress { register, sessions }
}

// A trip that's made gives doses to the turnout's share of those due, to within one child, and
// never to more than are due. No other gives any.
pub spec fn Progress.keeps_turnout(self, turnout: Turnout) -> Bool {
  every session in @sessions {
    session.given <= session.due.sum()
      and if session.trip.outcome == :made {
        -100 < session.given * 100 - session.due.sum() * turnout < 100
      } else {
        session.given == 0
      }
  }
}

pub spec fn Progress.keeps_the_missed_due(self) -> Bool {
  every at in 1..@sessions.size {
    @sessions[at].due.sum() >= @sessions[at - 1].due.sum() - @sessions[at - 1].given
  }
}

pub spec fn Progress.matches_register(self) -> Bool {
  every session in @sessions { session.matches(@register) }
}

spec fn Session.matches(self, register: Register) -> Bool {
  matches(register, @trip.visit.day, @trip.outcome, @due, @given)
}

// A visit's figures are those of the children in the register. A village's second visit on one day
// only finds those whom the first left, so it's let off.
pub spec fn matches(
  register: Register,
  day: Int,
  outcome: Outcome,
  due: [Int],
  given: Int,
) -> Bool {
  if outcome != :made and register.visit_days.has(day) { return true }
  given == count_given_on(register.groups, day)
    and due.size == register.course.doses.size
    and every number, count in due {
      count == count_due_for(register.groups, register.course, number, day)
    }
}
