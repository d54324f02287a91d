import time
import ./schedule { Reach }
import ./schedules {
  DayOfYear, Distance, Edit, Small, after_edits, fits, from_january, from_march, pick, some_years,
  spring,
}

test "monthly visits are named by their week and their weekday" {
  expect in_full(from_january(:monthly_weekday, 14)) == "Second Thursday of the month"
  expect in_full(from_january(:monthly_weekday, 29)) == "Last Friday of the month"
}

test "a schedule's words name each pattern, and a span's words its last one" {
  june = days.of(2027, 6, 1)
  schedule = from_march(from_january(:every_3_weeks, 7), :every_4_weeks, 11)
      ?.changed_from(june, :monthly_date, june + 4)
    else panic("refused")
  expect in_full(schedule)
    == "Every 3 weeks, Thursdays, until 18 Feb 2027. Every 4 weeks, Thursdays, until 6 May 2027. "
      + "Day 5 of the month, from 5 Jun 2027"
  expect heading(schedule, days.month_of(spring.first)) == "Every 3 weeks, Thursdays"
  expect heading(schedule, spring) == "Every 4 weeks, Thursdays, from 11 Mar"
  expect heading(schedule, days.month_of(june)) == "Day 5 of the month"
  expect schedule.moved(0, spring.first, :single).map(moved => heading(moved, spring))
    == "Every 4 weeks, from 11 Mar, 1 moved"
}

test "a monthly rhythm that was moved with another keeps just the words that are still true" {
  (rhythm, day_of_month, distance, expected) = each(
    (Rhythm.monthly_date, 5, 1, "Day 6 of the month, from 6 Mar 2027"),
    (Rhythm.monthly_date, 28, 1, "Monthly, from 29 Mar 2027"),
    (Rhythm.monthly_date, 31, -3, "Monthly, from 28 Mar 2027"),
    (Rhythm.monthly_date, 2, -2, "Monthly, from 28 Feb 2027"),
    (Rhythm.monthly_weekday, 11, 1, "Monthly, Fridays, from 12 Mar 2027"),
  )
  schedule =
    from_march(from_january(:every_4_weeks, 12), rhythm, day_of_month) else panic("refused")
  moved = schedule.moved(0, schedule.day_of(0) + distance, :every_visit) else panic("refused")
  expect in_full(moved).ends_with(". {expected}")
  expect moved.moved(0, schedule.day_of(0), :every_visit) == schedule
}

test "after any moves, a label names a day only if each visit is on it" (
  rhythm: Rhythm,
  moves: List<(Small, DayOfYear, Reach)>,
) {
  var schedule = from_january(rhythm, 12)
  for (number, offset, reach) in moves[..min(moves.size, 3)] {
    schedule = schedule.moved(number, spring.first + offset, reach) else panic("refused")
  }

  if heading(schedule, spring) == in_full(schedule) {
    expect schedule.visits_in(spring)
      .all(visit => fits(rhythm, schedule.latest.value.anchor, visit.day))
  } else {
    expect not schedule.shifts.is_empty() and not heading(schedule, spring).contains("day")
  }
}

// Whether the day is on each weekday, week or date that the words name, by the calendar alone.
fn is_as_named(label: Str, day: Int) -> Bool {
  date = time.Date.from_day_number(day)
  days_left = time.days_in_month(date.year, date.month) - date.day
  words = label.words().list()
  if words[0] == "Day" and words[1].to_int() is some(named) {
    return date.day == named or (date.day < named and days_left == 0)
  }

  week = ["First", "Second", "Third", "Fourth"].find_where(name => name == words[0])
  (week is none or week == (Int(date.day) - 1) / 7)
    and (words[0] != "Last" or days_left < 7)
    and (not label.contains("day") or label.contains(days.weekday_name(day)))
}

test "however often every visit is moved, the heading and the form name only days that they're on" (
  first_rhythm: Rhythm,
  changes: List<(DayOfYear, Rhythm, DayOfYear)>,
  moves: List<(Small, Distance)>,
) {
  set_time_limit(120s)
  edits = changes.map(((from, rhythm, anchor)) => Edit.change(from, rhythm, anchor))
  var schedule = after_edits(first_rhythm, edits)
  for (count, distance) in moves[..min(moves.size, 4)] {
    picked = pick(schedule, count)
    schedule =
      schedule.moved(picked.number, picked.day + distance / 10, :every_visit) else panic("refused")
  }

  (in_the_form, visits) = (in_full(schedule), schedule.visits_in(some_years))
  for visit in visits {
    // Two rhythms can meet on one day, and the heading then names the later.
    if visits.count(other => other.day == visit.day) > 1 { continue }
    in_the_heading = heading(schedule, Span { first: visit.day, last: visit.day })
    expect is_as_named(in_the_heading, visit.day) and in_the_form.contains(in_the_heading)
  }

  expect schedule.visits_in(days.all_time).any(visit => visit.day == schedule.sample_day())
}
