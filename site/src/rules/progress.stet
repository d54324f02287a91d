// Follows one village's children through the plan's year.
import ./births { Births }
import ./course { Course, longest_course }
import ./days { Span }
import ./plan { Village }
import ./register { Register, Turnout, count_born_by, count_due, count_due_for, count_given_on }
import ./trips { Attempt, Outcome, are_in_order }

// The children at an attempt. `due` has a count for each dose of the course, even if the visit
// isn't made.
pub data Tally { attempt: Attempt, due: List<Int>, given: Int }

pub data Progress { register: Register, tallies: List<Tally> }

// A year doesn't open on an empty village: some children are already waiting or partway. To
// estimate them, the visits are played from this day, a year and a whole course earlier. Children
// who stay at home take longer, so that goes back further, until the oldest would be five.
pub fn lead_in_start(village: Village, course: Course, year: Span) -> Int {
  claim result < year.first

  usual = course.shortest_length() + 365

  // For each dose, the average child misses (100 - turnout) / turnout visits. Allowing for four
  // more doses than the course has leaves time for all but a few children in a thousand.
  // A rhythm that begins later has no say, or it would change what the past trips found.
  five_years = Span { first: year.first - longest_course, last: year.first - 1 }
  days_apart = village.schedule.longest_step_in(five_years)
  missed = (course.doses.size + 4) * days_apart * (100 - village.turnout) / village.turnout
  year.first - max(usual, min(usual + missed, longest_course))
}

// `attempts` are the village's own, earliest first.
pub fn of_village(village: Village, course: Course, attempts: [Attempt], year: Span) -> Progress {
  spec in_year = attempts.filter(attempt => year.has(attempt.visit.day))
  proved require year.first <= year.last and are_in_order(attempts)
  claim result.register.course == course

  // The year's births are added to the children who are carried over, and nobody is lost after.
  claim every day in year.first..=year.last {
    count_born_by(result.register.groups, day)
      == count_born_by(result.register.groups, year.first - 1)
        + births.count_by(births.during(year, village.monthly_births), day)
  }

  // Each attempt in the year has a tally, and no visit is held but on a trip.
  claim result.tallies.map(tally => tally.attempt) == in_year
  claim every day in result.register.visit_days {
    day <= year.last and attempts.any(attempt => attempt.is_made_on(day))
  }

  claim result.matches_register() and result.keeps_turnout(village.turnout)
  claim result.keeps_the_missed_due()

  // The village's turnout holds before the year too.
  claim before follow(_, _, _, turnout) { turnout == village.turnout }

  lead_in = Span { first: lead_in_start(village, course, year), last: year.first - 1 }
  var carried_over = follow_during(lead_in, Register(course), village, attempts).register
  carried_over.drop_finished()
  prove every day in carried_over.visit_days {
    day < year.first and attempts.any(attempt => attempt.is_made_on(day))
  }

  prove every group in carried_over.groups { group.born < year.first }
  prove every day in year.first..=year.last {
    count_born_by(carried_over.groups, day) == count_born_by(carried_over.groups, year.first - 1)
  }

  follow_during(year, carried_over, village, attempts)
}

fn follow_during(
  span: Span,
  take register: Register,
  village: Village,
  attempts: [Attempt],
) -> Progress {
  proved require are_in_order(attempts) and every day in register.visit_days { day < span.first }

  newborns = births.during(span, village.monthly_births)
  follow(
    register,
    newborns,
    attempts.filter(attempt => span.has(attempt.visit.day)),
    village.turnout,
  )
}

fn follow(start: Register, newborns: [Births], attempts: [Attempt], turnout: Turnout) -> Progress {
  proved require are_in_order(attempts)
  proved require every day in start.visit_days {
    every attempt in attempts { day < attempt.visit.day }
  }

  // On any day, the register has the children that it began with and those who were born since.
  claim every day: Int {
    count_born_by(result.register.groups, day)
      == count_born_by(start.groups, day) + births.count_by(newborns, day)
  }

  claim every group in result.register.groups {
    start.groups.any(earlier => earlier.born == group.born)
      or newborns.any(born => born.day == group.born)
  }

  // Each attempt has a tally, and a visit is held on just those that are made.
  claim result.tallies.map(tally => tally.attempt) == attempts
  claim every day: Int {
    result.register.visit_days.has(day)
      == (start.visit_days.has(day) or attempts.any(attempt => attempt.is_made_on(day)))
  }

  claim result.keeps_turnout(turnout)
  claim result.register.course == start.course
  claim result.matches_register() and result.keeps_the_missed_due()

  var register = start
  for born in newborns { register.add_births(born.day, born.count) }

  var tallies = List<Tally>()
  for at, attempt in attempts {
    invariant tallies.map(tally => tally.attempt) == attempts[..at]

    // A later visit doesn't change who was due at an earlier one.
    invariant every tally in tallies { tally.matches(register) }

    invariant if tallies.last() is some(last) {
      every later: Int {
        later < last.attempt.visit.day
          or count_due(register.groups, register.course, later) >= last.due.sum() - last.given
      }
    }

    // No visit has yet been held on a later day, nor on this one if this attempt is made.
    prove every day in register.visit_days { day <= attempt.visit.day }
    prove if attempt.outcome == :made { not register.visit_days.has(attempt.visit.day) }
    prove every tally in tallies { tally.attempt.comes_before(attempt) }

    due = register.due_by_dose(attempt.visit.day)
    given = if attempt.outcome == :made {
      register.hold_visit(attempt.visit.day, turnout)
    } else {
      0
    }

    tallies.push(Tally { attempt, due, given })
  }

  Progress { register, tallies }
}

// A visit that's made gives doses to the turnout's share of those due, to within one child, and
// never to more than are due. No other gives any.
pub spec fn Progress.keeps_turnout(self, turnout: Turnout) -> Bool {
  every tally in @tallies {
    tally.given <= tally.due.sum()
      and if tally.attempt.outcome == :made {
        -100 < tally.given * 100 - tally.due.sum() * turnout < 100
      } else {
        tally.given == 0
      }
  }
}

pub spec fn Progress.keeps_the_missed_due(self) -> Bool {
  every at in 1..@tallies.size {
    @tallies[at].due.sum() >= @tallies[at - 1].due.sum() - @tallies[at - 1].given
  }
}

pub spec fn Progress.matches_register(self) -> Bool {
  every tally in @tallies { tally.matches(@register) }
}

spec fn Tally.matches(self, register: Register) -> Bool {
  matches(register, @attempt.visit.day, @attempt.outcome, @due, @given)
}

// A visit's figures are those of the children in the register. A village's second visit on one day
// only finds those whom the first left, so it's let off.
pub spec fn matches(
  register: Register,
  day: Int,
  outcome: Outcome,
  due: [Int],
  given: Int,
) -> Bool {
  if outcome != :made and register.visit_days.has(day) { return true }
  given == count_given_on(register.groups, day)
    and due.size == register.course.doses.size
    and every number, count in due {
      count == count_due_for(register.groups, register.course, number, day)
    }
}
