// Turns a village's estimate of births in a month into whole children with birthdays.
import ./days { Span }
import ./register { Headcount }

pub data Births { day: Int, count: Headcount }

// The births on the days of a span. A day on which nobody is born is left out.
pub fn during(span: Span, monthly: Size) -> List<Births> {
  span.months().flat_map(month => in_month(month, monthly)).filter(births => span.has(births.day))
}

// Spreads a month's births evenly over its days.
fn in_month(month: Span, monthly: Size) -> List<Births> {
  require month.first <= month.last
  claim result.sum(births => births.count) == monthly
  claim every births in result { month.has(births.day) }

  length = month.length()
  var all = List<Births>(), born = 0
  for days_gone in 1..=length {
    invariant all.sum(births => births.count) == born
    invariant born == (monthly * (days_gone - 1) + length / 2) / length

    born_by_now = (monthly * days_gone + length / 2) / length
    if born_by_now > born {
      all.push(Births { day: month.first + days_gone - 1, count: born_by_now - born })
      born = born_by_now
    }
  }

  all
}

test "births are spread through the month" {
  april = days.month_of(days.of(2027, 4, 1))
  expect during(april, 3).map(births => days.date(births.day).day) == [5, 15, 25]
  expect during(april, 60).all(births => births.count == 2)
  expect during(april, 0).is_empty()
}

test "a year has twelve months' births" {
  monthly = each(1, 7, 31, 500)
  year = Span { first: days.of(2028, 1, 1), last: days.of(2028, 12, 31) }
  expect during(year, monthly).sum(births => births.count) == 12 * monthly
}
