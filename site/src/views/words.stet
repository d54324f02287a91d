// Phrases that several views share.
import ../rules/course { Course }
import ../rules/days { Span }
import ../rules/joint { JointReport }
import ../rules/lengths
import ../rules/plan { Closure, Plan, max_vaccines }

pub fn children(count: Int) -> Text { count.with_noun("child", "children") }

pub fn day_count(count: Int) -> Text { count.with_noun("day", "days") }

pub fn child_days(count: Int) -> Text { count.with_noun("child-day", "child-days") }

pub const what_a_saving_counts =
  "A saving counts the waiting of the year's children, carried over or born in it, through the "
    + "year and the twelve months after. Children born after the year don't count."

pub const what_a_sum_counts =
  "Child-days are added up over all the vaccines, so a child who waits for two counts twice."

pub const no_more_vaccines = "A plan can't have more than {max_vaccines} vaccines."

// As in "Chisale, Tue 29 Jun, too soon".
pub fn visit_name(report: JointReport, village_name: Str) -> Text {
  problem = match report.problem() {
    some(:too_soon) => ", too soon"
    some(:closure) => ", road closed"
    some(:clash) => ", motorbike elsewhere"
    else => ""
  }

  "{village_name}, {days.label(report.visit.day)}{problem}"
}

pub fn closed_road(plan: Plan, closure: Closure) -> Text {
  id = closure.village else return "All roads closed"
  "Road to {plan.village(id)?.name else "a removed village"} closed"
}

// As in "from 6, 10 and 14 weeks, at least 4 weeks apart".
pub fn course(course: Course) -> Text {
  ages = "from {list_of_lengths(course.doses.map(dose => dose.min_age))}"
  gaps: List<Int> = course.doses[1..].map(dose => dose.min_gap)
  first_gap = gaps.first() else return ages
  are_alike = gaps.all(gap => gap == first_gap)
  "{ages}, at least {if are_alike { lengths.label(first_gap) } else { list_of_lengths(gaps) }} apart"
}

// As in "6, 10 and 14 weeks". They're all in days, unless they're all whole weeks.
fn list_of_lengths(in_days: [Int]) -> Text {
  if in_days is [only] { return lengths.label(only) }
  unit = if in_days.all(length => length % 7 == 0) { lengths.Unit.weeks } else { lengths.Unit.days }
  counts = in_days.map(length => "{length / unit.day_count}")
  "{list(counts)} {unit.name}"
}

// As in "BCG, PCV and Rotavirus".
pub fn list(items: [Text]) -> Text {
  if items.size < 2 { return items.join("") }
  "{items[..items.size - 1].join(", ")} and {items[items.size - 1]}"
}

// As in "2027" or "Jul 2027 to Jun 2028".
pub fn year(span: Span) -> Text {
  (first, last) = (days.date(span.first).year, days.date(span.last).year)
  if first == last { return "{first}" }
  "{days.short_month_name(span.first)} {first} to {days.short_month_name(span.last)} {last}"
}
