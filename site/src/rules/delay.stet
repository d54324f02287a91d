// How long children wait in a year. A child who is due for a dose, and goes a day without it, adds
// one child-day.
import ./days { Span }
import ./waits { Cause, Wait }

// `child_days` has a total for each cause, and `births` is a year's.
pub data Delay { child_days: List<Int> = List.filled(Cause.all.size, 0), births: Int = 0 }

pub fn of_waits(waits: [Wait], year: Span, births: Int) -> Delay {
  var delay = Delay { births }
  for wait in waits {
    delay.child_days[Int(wait.cause)] += wait.child_days_in(year)
  }

  delay
}

pub fn combined(delays: [Delay]) -> Delay {
  Delay {
    child_days: Cause.all.map(cause => delays.sum(delay => delay.child_days[Int(cause)])),
    births: delays.sum(delay => delay.births),
  }
}

pub fn Delay.total(self) -> Int { @child_days.sum() }

// As many children go through the course in a year as are born in one, so the year's waiting
// over its births is what the average child waits in a whole course.
pub fn Delay.per_child(self, child_days: Int) -> F64 {
  if @births == 0 { 0.0 } else { F64(child_days) / F64(@births) }
}

pub fn Delay.average(self) -> F64 { @per_child(@total()) }

pub fn Delay.average_for(self, cause: Cause) -> F64 { @per_child(@child_days[Int(cause)]) }

// How many children are overdue at the end of each day of the year, for each cause.
pub fn overdue_by_day(waits: [Wait], year: Span) -> List<List<Int>> {
  var counts = List.filled(Cause.all.size, List.filled(year.length(), 0))
  for wait in waits {
    edit of_cause = counts[Int(wait.cause)]
    for day in max(wait.span.first, year.first)..=min(wait.span.last, year.last) {
      of_cause[day - year.first] += wait.children
    }
  }

  counts
}
