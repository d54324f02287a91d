// Turns a village's estimate of births in a month into whole children with birthdays.
import ./days { Span, is_first_of_month, month_number }
import ./register { Headcount }

pub data Births { day: Int, count: Headcount }

// The births on the days of a span. A day on which nobody is born is left out.
pub fn during(span: Span, monthly: Size) -> List<Births> {
  claim every births in result { span.has(births.day) }

  // From the start of one month to the start of another, each month has the estimate.
  claim every day in span.first..=span.last + 1 {
    if is_first_of_month(span.first) and is_first_of_month(day) {
      count_by(result, day - 1) == (month_number(day) - month_number(span.first)) * monthly
    }
  }

  var all = List<Births>()
  for at, month in span.months() {
    invariant every day in span.first..=span.last + 1 {
      if is_first_of_month(day) {
        count_by(all, day - 1) == min(month_number(day) - month_number(span.first), at) * monthly
      }
    }

    all.append(in_month(month, monthly))
  }

  all.filter(births => span.has(births.day))
}

// How many have been born by the end of a day.
pub spec fn count_by(all: [Births], day: Int) -> Int {
  all.sum(births => if births.day <= day { births.count } else { 0 })
}

// Spreads a month's births evenly over its days.
fn in_month(month: Span, monthly: Size) -> List<Births> {
  require month.first <= month.last
  claim result.sum(births => births.count) == monthly
  claim every births in result { month.has(births.day) }

  length = month.length()
  var all = List<Births>(), born = 0
  for days_gone in 1..=length {
    invariant all.sum(births => births.count) == born
    invariant born == (monthly * (days_gone - 1) + length / 2) / length

    born_by_now = (monthly * days_gone + length / 2) / length
    if born_by_now > born {
      all.push(Births { day: month.first + days_gone - 1, count: born_by_now - born })
      born = born_by_now
    }
  }

  all
}

test "births are spread through the month" {
  april = days.month_of(days.of(2027, 4, 1))
  expect during(april, 3).map(births => days.date(births.day).day) == [5, 15, 25]
  expect during(april, 60).all(births => births.count == 2)
  expect during(april, 0).is_empty()
}

test "a year has twelve months' births" {
  monthly = each(1, 7, 31, 500)
  year = Span { first: days.of(2028, 1, 1), last: days.of(2028, 12, 31) }
  expect during(year, monthly).sum(births => births.count) == 12 * monthly
}
