// Follows one village's children through the plan's year.
import ./births { Births }
import ./course { Course }
import ./days { Span }
import ./plan { Village }
import ./register { Register, Turnout, count_born_by }
import ./trips { Trip }

// What a planned visit found. `due` has a count for each dose of the course, even if the trip
// wasn't made.
pub data Session { trip: Trip, due: List<Int>, given: Int }

pub data Progress { register: Register, sessions: List<Session> }

// A year doesn't open on an empty village: some children are already waiting or partway. To
// estimate them, the visits are played from this day, a year and a whole course earlier.
pub fn lead_in_start(course: Course, year: Span) -> Int {
  year.first - course.shortest_length() - 365
}

// `trips` are the village's own, earliest first.
pub fn of_village(village: Village, course: Course, trips: [Trip], year: Span) -> Progress {
  claim result.register.course == course

  lead_in = Span { first: lead_in_start(course, year), last: year.first - 1 }
  var carried_over = follow_during(lead_in, Register(course), village, trips).register
  carried_over.drop_finished()
  follow_during(year, carried_over, village, trips)
}

fn follow_during(span: Span, take register: Register, village: Village, trips: [Trip]) -> Progress {
  newborns = births.during(span, village.monthly_births)
  follow(register, newborns, trips.filter(trip => span.has(trip.visit.day)), village.turnout)
}

fn follow(start: Register, newborns: [Births], trips: [Trip], turnout: Turnout) -> Progress {
  // On any day, the register has the children that it began with and those who were born since.
  claim every day: Int {
    count_born_by(result.register.groups, day)
      == count_born_by(start.groups, day) + count_births_by(newborns, day)
  }

  // Doses are only given on trips that are made, and never to more children than are due.
  claim every day in result.register.visit_days {
    start.visit_days.has(day) or trips.any(trip => trip.outcome == :made and trip.visit.day == day)
  }

  claim every session in result.sessions {
    session.given <= session.due.sum() and (session.trip.outcome == :made or session.given == 0)
  }

  claim result.register.course == start.course

  var register = start
  for born in newborns { register.add_births(born.day, born.count) }

  var sessions = List<Session>()
  for trip in trips {
    due = register.due_by_dose(trip.visit.day)
    given = if trip.outcome == :made { register.hold_visit(trip.visit.day, turnout) } else { 0 }
    sessions.push(Session { trip, due, given })
  }

  Progress { register, sessions }
}

spec fn count_births_by(newborns: [Births], day: Int) -> Int {
  newborns.sum(born => if born.day <= day { born.count } else { 0 })
}
