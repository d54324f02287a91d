// The days that children spend due for a dose without getting it, and what each day is down to.
import ./days { Span }
import ./register { Group, Register }
import ./trips { Attempt, Outcome }

pub table Cause | label: Str {
  spacing       | "Between visits"
  absence       | "Stayed at home"
  too_soon      | "Visit too soon"
  closure       | "Road closed"
  clash         | "Motorbike elsewhere"
}

// A visit is slightly too soon if a gap has up to this many days left to run. It's only worth
// pointing out if the children then wait for longer than this, which spares weekly visits.
pub const near_miss_days = 7

// `group` is a position in the register. `visit` is the number of the visit that came too soon, if
// that's the cause.
pub data Wait { group: Int, born: Int, children: Int, span: Span, cause: Cause, visit: Int? }

pub fn Wait.child_days_in(self, span: Span) -> Int { @children * @span.overlap(span) }

// The waits that reach into a period, up to its end. `attempts` are the village's own, earliest
// first.
pub fn in_register(register: Register, attempts: [Attempt], period: Span) -> List<Wait> {
  var waits = List<Wait>()
  for position, group in register.groups {
    for number in 0..=group.doses.size {
      due = register.course.due_day(group.born, group.doses, number) else break
      span = Span { first: due, last: (group.doses.get(number) else period.last + 1) - 1 }
      if span.overlap(period) == 0 { continue }

      gap = gap_before(register, group, number)
      visit = visit_too_soon(attempts, due, gap)
      cause = if visit is none { Cause.spacing } else { Cause.too_soon }
      whole = Wait { group: position, born: group.born, children: group.size, span, cause, visit }
      split_at_visits(whole, attempts, period.first, edit waits)
    }
  }

  waits
}

// The days after the dose before, on which the gap hasn't yet passed. A first dose has none.
fn gap_before(register: Register, group: Group, number: Int) -> Span? {
  if number == 0 { return none }
  previous = group.doses[number - 1]
  Span { first: previous + 1, last: previous + register.course.doses[number].min_gap - 1 }
}

// The number of the visit that turned children away just before they were `due`, if there is one.
fn visit_too_soon(attempts: [Attempt], due: Int, gap: Span?) -> Int? {
  unfinished_gap = try gap
  next = attempts.partition_point(attempt => attempt.visit.day < due)
  if attempts.get(next) is some(attempt) and attempt.visit.day - due <= near_miss_days {
    return none
  }

  latest = try attempts[..next].last_where(attempt => attempt.outcome == :made)
  if due - latest.visit.day > near_miss_days or not unfinished_gap.has(latest.visit.day) {
    return none
  }

  latest.visit.number
}

// Each planned visit that passes without a dose gives the cause from that day on. A run of visits
// with one cause makes one wait, since a group can miss hundreds.
fn split_at_visits(whole: Wait, attempts: [Attempt], first_day: Int, edit waits: List<Wait>) {
  var rest = whole
  for at in attempts.partition_point(
    attempt => attempt.visit.day < whole.span.first
  )..attempts.size {
    (day, cause) = (attempts[at].visit.day, cause_of_missing(attempts[at].outcome))
    if day > whole.span.last { break }

    // Of two visits on one day, only the first could have been made.
    if cause == rest.cause or (at > 0 and attempts[at - 1].visit.day == day) { continue }
    if day > max(rest.span.first, first_day) {
      waits.push(Wait { ..rest, span: Span { first: rest.span.first, last: day - 1 } })
    }

    rest = Wait { ..rest, span: Span { ..rest.span, first: day }, cause, visit: none }
  }

  waits.push(rest)
}

table cause_of_missing(outcome: Outcome) -> Cause {
  :made        => :absence
  :road_closed => :closure
  :bike_taken  => :clash
}
