// Follows one village's children through the plan's year.
import ./births { Births }
import ./course { Course }
import ./days { Span }
import ./plan { Village }
import ./register { Register, Turnout, count_born_by, count_due, count_due_for, count_given_on }
import ./trips { Trip, are_in_order }

// What a planned visit found. `due` has a count for each dose of the course, even if the trip
// wasn't made.
pub data Session { trip: Trip, due: List<Int>, given: Int }

pub data Progress { register: Register, sessions: List<Session> }

// A year doesn't open on an empty village: some children are already waiting or partway. To
// estimate them, the visits are played from this day, a year and a whole course earlier.
pub fn lead_in_start(course: Course, year: Span) -> Int {
  year.first - course.shortest_length() - 365
}

// `trips` are the village's own, earliest first.
pub fn of_village(village: Village, course: Course, trips: [Trip], year: Span) -> Progress {
  claim result.register.course == course

  lead_in = Span { first: lead_in_start(course, year), last: year.first - 1 }
  var carried_over = follow_during(lead_in, Register(course), village, trips).register
  carried_over.drop_finished()
  follow_during(year, carried_over, village, trips)
}

fn follow_during(span: Span, take register: Register, village: Village, trips: [Trip]) -> Progress {
  newborns = births.during(span, village.monthly_births)
  follow(register, newborns, trips.filter(trip => span.has(trip.visit.day)), village.turnout)
}

fn follow(start: Register, newborns: [Births], trips: [Trip], turnout: Turnout) -> Progress {
  // On any day, the register has the children that it began with and those who were born since.
  claim every day: Int {
    count_born_by(result.register.groups, day)
      == count_born_by(start.groups, day) + births.count_by(newborns, day)
  }

  // Each trip has a session, and a visit is held on just those that are made.
  claim result.sessions.map(session => session.trip) == trips
  claim every day: Int {
    result.register.visit_days.has(day)
      == (start.visit_days.has(day)
        or trips.any(trip => trip.outcome == :made and trip.visit.day == day))
  }

  // A trip that's made gives doses to the turnout's share of those due, to within one child.
  claim every session in result.sessions {
    session.trip.outcome != :made or -100 < session.given * 100 - session.due.sum() * turnout < 100
  }

  // The sessions' figures are those of the children in the register.
  spec is_in_order = are_in_order(trips) and every day in start.visit_days {
    every trip in trips { day < trip.visit.day }
  }

  claim if is_in_order {
    every session in result.sessions { session.agrees_with(result.register) }
  }

  // Whoever is left without a dose is still due at the next visit.
  claim if is_in_order {
    every at in 1..result.sessions.size {
      result.sessions[at].due.sum()
        >= result.sessions[at - 1].due.sum() - result.sessions[at - 1].given
    }
  }

  // No other trip gives any, and none gives more than there are children due.
  claim every session in result.sessions {
    session.given <= session.due.sum() and (session.trip.outcome == :made or session.given == 0)
  }

  claim result.register.course == start.course

  var register = start
  for born in newborns { register.add_births(born.day, born.count) }

  var sessions = List<Session>()
  for at, trip in trips {
    invariant sessions.map(session => session.trip) == trips[..at]
    invariant every day: Int {
      register.visit_days.has(day)
        == (start.visit_days.has(day)
          or trips[..at].any(trip => trip.outcome == :made and trip.visit.day == day))
    }

    invariant if is_in_order {
      every session in sessions { session.agrees_with(register) }
    }

    invariant if sessions.last() is some(last) {
      every later: Int {
        later < last.trip.visit.day
          or count_due(register.groups, register.course, later) >= last.due.sum() - last.given
      }
    }

    prove if is_in_order {
      every day in register.visit_days { day <= trip.visit.day }
    }

    prove if is_in_order and trip.outcome == :made { not register.visit_days.has(trip.visit.day) }
    prove if is_in_order {
      every session in sessions { session.trip.comes_before(trip) }
    }

    due = register.due_by_dose(trip.visit.day)
    given = if trip.outcome == :made { register.hold_visit(trip.visit.day, turnout) } else { 0 }
    prove if is_in_order {
      every session in sessions { session.agrees_with(register) }
    }

    prove if is_in_order { Session { trip, due, given }.agrees_with(register) }
    sessions.push(Session { trip, due, given })
  }

  Progress { register, sessions }
}

// A village's second visit on one day only finds those whom the first left, so it's let off.
spec fn Session.agrees_with(self, register: Register) -> Bool {
  day = @trip.visit.day
  if @trip.outcome != :made and register.visit_days.has(day) { return true }
  @given == count_given_on(register.groups, day)
    and @due.size == register.course.doses.size
    and every number, due in @due {
      due == count_due_for(register.groups, register.course, number, day)
    }
}
