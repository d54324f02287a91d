import time

const spring = Span { first: days.of(2027, 1, 1), last: days.of(2027, 4, 30) }

fn from_january(rhythm: Rhythm, day_of_month: Int) -> Schedule {
  Schedule(rhythm, days.of(2027, 1, day_of_month))
}

fn dates(schedule: Schedule?) -> Text {
  visits = (schedule else panic("the move was refused")).visits_in(spring)
  visits.map(visit => days.short_label(visit.day)).join(", ")
}

test "visits repeat before their anchor as well as after it" {
  expect dates(from_january(:every_4_weeks, 30)) == "2 Jan, 30 Jan, 27 Feb, 27 Mar, 24 Apr"
}

test "a date that a month hasn't got becomes its last" {
  expect dates(from_january(:monthly_date, 31)) == "31 Jan, 28 Feb, 31 Mar, 30 Apr"
}

test "monthly visits keep their weekday and their week" {
  expect dates(from_january(:monthly_weekday, 14)) == "14 Jan, 11 Feb, 11 Mar, 8 Apr"
  expect from_january(:monthly_weekday, 14).label() == "Second Thursday of the month"
  expect dates(from_january(:monthly_weekday, 29)) == "29 Jan, 26 Feb, 26 Mar, 30 Apr"
  expect from_january(:monthly_weekday, 29).label() == "Last Friday of the month"
}

test "a move takes along every visit, the later ones or none" {
  schedule = from_january(:every_4_weeks, 12)
  to = days.of(2027, 2, 11)
  expect dates(schedule) == "12 Jan, 9 Feb, 9 Mar, 6 Apr"
  expect dates(schedule.moved(1, to, :every_visit)) == "14 Jan, 11 Feb, 11 Mar, 8 Apr"
  expect dates(schedule.moved(1, to, :onward)) == "12 Jan, 11 Feb, 11 Mar, 8 Apr"
  expect dates(schedule.moved(1, to, :single)) == "12 Jan, 11 Feb, 9 Mar, 6 Apr"
}

test "moving a visit back leaves no trace" {
  schedule = from_january(:every_4_weeks, 12)
  reach = each(Reach.single, Reach.onward)
  away = schedule.moved(1, days.of(2027, 3, 20), reach) else panic("refused")
  expect away.moved(1, days.of(2027, 2, 9), reach) == schedule
}

type Small = Int where 0 <= it <= 12
type DayOfYear = Int where 0 <= it < 365

test "after any moves, a visit is where it was put and none goes missing" (
  rhythm: Rhythm,
  moves: List<(Small, DayOfYear, Reach)>,
) {
  var schedule = from_january(rhythm, 31)
  for (number, offset, reach) in moves[..min(moves.size, 6)] {
    schedule = schedule.moved(number, spring.first + offset, reach) else panic("refused")
    expect schedule.day_of(number) == spring.first + offset
  }

  var expected = List<Int>()
  for number in -700..700 {
    if spring.has(schedule.day_of(number)) { expected.push(schedule.day_of(number)) }
  }

  expect schedule.visits_in(spring).map(visit => visit.day) == expected.sorted()
}

test "after any moves, a label names a day only if each visit is on it" (
  rhythm: Rhythm,
  moves: List<(Small, DayOfYear, Reach)>,
) {
  var schedule = from_january(rhythm, 12)
  for (number, offset, reach) in moves[..min(moves.size, 3)] {
    schedule = schedule.moved(number, spring.first + offset, reach) else panic("refused")
  }

  if schedule.label_in(spring) == schedule.label() {
    expect schedule.visits_in(spring)
      .all(visit => fits(rhythm, schedule.latest.value.anchor, visit.day))
  } else {
    expect not schedule.shifts.is_empty() and not schedule.label_in(spring).contains("day")
  }
}

// Whether a day fits the rhythm, going by the calendar alone.
fn fits(rhythm: Rhythm, anchor: Int, day: Int) -> Bool {
  (wanted, date) = (time.Date.from_day_number(anchor), time.Date.from_day_number(day))
  days_left = time.days_in_month(date.year, date.month) - date.day
  match rhythm {
    :monthly_date => date.day == wanted.day or (date.day < wanted.day and days_left == 0)
    :monthly_weekday => date.weekday() == wanted.weekday()
      and if wanted.day > 28 {
        days_left < 7
      } else {
        date.day.ceil_div(7) == wanted.day.ceil_div(7)
      }
    else => (day - anchor) % (7 * weeks_between(rhythm)) == 0
  }
}

// This goes by the words that the nurse chooses from.
fn weeks_between(rhythm: Rhythm) -> Int {
  rhythm.label.words().list().filter_map(word => word.to_int()).first() else 1
}

test "in any year, visits fall on just the days that fit their rhythm" (anchor: Day, first: Day) {
  rhythm = Rhythm.all[each(0..Rhythm.all.size)]
  span = Span { first, last: first + 400 }
  found = Schedule(rhythm, anchor).visits_in(span).map(visit => visit.day)
  var expected = List<Int>()
  for day in span.first..=span.last {
    if fits(rhythm, anchor, day) { expected.push(day) }
  }

  expect found == expected
}

fn from_march(schedule: Schedule?, rhythm: Rhythm, day_of_month: Int) -> Schedule? {
  (try schedule).changed_from(days.of(2027, 3, 1), rhythm, days.of(2027, 3, day_of_month))
}

test "a new pattern gives every visit from its day on, even those before its date" {
  expect dates(from_march(from_january(:every_3_weeks, 7), :every_2_weeks, 29))
    == "7 Jan, 28 Jan, 18 Feb, 1 Mar, 15 Mar, 29 Mar, 12 Apr, 26 Apr"
}

test "a visit is kept for the day that it was moved to, and its move doesn't carry on" {
  schedule = from_january(:every_4_weeks, 12)
  (number, to, reach, kept) = each(
    (1, days.of(2027, 2, 11), Reach.onward, "12 Jan, 11 Feb"),
    (1, days.of(2027, 3, 1), Reach.single, "12 Jan"),
    (0, days.of(2027, 3, 5), Reach.single, "9 Feb"),
    (4, days.of(2027, 2, 28), Reach.single, "12 Jan, 9 Feb, 28 Feb"),
  )
  expect dates(from_march(schedule.moved(number, to, reach), :monthly_date, 20))
    == "{kept}, 20 Mar, 20 Apr"
}

test "a move reaches across a change of rhythm" {
  schedule = from_march(from_january(:every_3_weeks, 7), :every_4_weeks, 11) else panic("refused")
  expect dates(schedule.moved(3, days.of(2027, 3, 10), :every_visit))
    == "6 Jan, 27 Jan, 17 Feb, 10 Mar, 7 Apr"
  expect dates(schedule.moved(1, days.of(2027, 1, 29), :every_visit))
    == "8 Jan, 29 Jan, 19 Feb, 12 Mar, 9 Apr"
  expect dates(schedule.moved(2, days.of(2027, 3, 2), :onward))
    == "7 Jan, 28 Jan, 2 Mar, 23 Mar, 20 Apr"
}

type Edit = move(Small, DayOfYear, Reach) | change(from: DayOfYear, Rhythm, anchor: DayOfYear)

const some_years = Span { first: days.of(2024, 1, 1), last: days.of(2030, 12, 31) }

test "through any moves and new patterns, the past stays and no visit is lost or doubled" (
  first_rhythm: Rhythm,
  edits: List<Edit>,
) {
  var schedule = from_january(first_rhythm, 31)
  for step in edits[..min(edits.size, 8)] {
    visits = schedule.visits_in(some_years)
    match step {
      :move(number, offset, reach) => {
        if not visits.any(visit => visit.number == number) { continue }
        schedule = schedule.moved(number, spring.first + offset, reach) else panic("refused")
        after = schedule.visits_in(days.all_time)
        expect after.has(Visit { number, day: spring.first + offset })
        expect visits.all(visit => after.count(other => other.number == visit.number) == 1)
      }
      :change(offset, rhythm, anchor_offset) => {
        (from, anchor) = (spring.first + offset, spring.first + anchor_offset)
        schedule = schedule.changed_from(from, rhythm, anchor) else panic("refused")
        expect schedule.visits_in(Span { ..some_years, last: from - 1 })
          == visits.filter(visit => visit.day < from)

        var expected = List<Int>()
        for day in from..=some_years.last {
          if fits(rhythm, anchor, day) { expected.push(day) }
        }

        expect schedule.visits_in(Span { ..some_years, first: from }).map(visit => visit.day)
          == expected
      }
    }
  }
}

fn after_edits(first_rhythm: Rhythm, edits: [Edit]) -> Schedule {
  var schedule = from_january(first_rhythm, 31)
  for step in edits[..min(edits.size, 8)] {
    schedule = match step {
      :move(number, offset, reach) => {
        if schedule.dropped.has(number) { continue }
        schedule.moved(number, spring.first + offset, reach) else panic("refused")
      }
      :change(from, rhythm, anchor) => schedule.changed_from(
        spring.first + from,
        rhythm,
        spring.first + anchor,
      ) else panic("refused")
    }
  }

  schedule
}

type Distance = Int where -365 <= it <= 365

// One of the visits that are on the calendar, or soon after it.
fn pick(schedule: Schedule, count: Small) -> Visit {
  schedule.visits_in(Span { ..some_years, first: spring.first })[count]
}

test "whatever came before, a move takes along the visits on later days, or none" (
  first_rhythm: Rhythm,
  edits: List<Edit>,
  count: Small,
  distance: Distance,
  with_later: Bool,
) {
  set_time_limit(120s)
  schedule = after_edits(first_rhythm, edits)
  picked = pick(schedule, count)
  reach = if with_later { Reach.onward } else { Reach.single }
  moved = schedule.moved(picked.number, picked.day + distance, reach) else panic("refused")
  for visit in schedule.visits_in(some_years) {
    comes_along = visit == picked or (with_later and visit.day > picked.day)
    expect moved.day_of(visit.number) - visit.day == if comes_along { distance } else { 0 }
  }
}

test "with every visit, the picked one's rhythm follows it, and the others move just as far" (
  first_rhythm: Rhythm,
  edits: List<Edit>,
  count: Small,
  distance: Distance,
) {
  set_time_limit(120s)
  schedule = after_edits(first_rhythm, edits)
  picked = pick(schedule, count)
  moved = schedule.moved(picked.number, picked.day + distance, :every_visit) else panic("refused")
  expect moved.day_of(picked.number) == picked.day + distance
  if distance == 0 { return }

  // Moves by hand stay on top of the rhythm.
  model_day = picked.day + distance - schedule.shift_of(picked.number)
  for visit in schedule.visits_in(some_years) {
    day = moved.day_of(visit.number)
    if schedule.source_of(visit.number) == schedule.source_of(picked.number) {
      rhythm = schedule.pattern_of(visit.number).rhythm
      expect fits(rhythm, model_day, day - schedule.shift_of(visit.number))
    } else {
      expect day == visit.day + distance
    }
  }
}

// Whether the day is on each weekday, week or date that the words name, by the calendar alone.
fn is_as_named(label: Str, day: Int) -> Bool {
  date = time.Date.from_day_number(day)
  days_left = time.days_in_month(date.year, date.month) - date.day
  words = label.words().list()
  if words[0] == "Day" and words[1].to_int() is some(named) {
    return date.day == named or (date.day < named and days_left == 0)
  }

  week = ["First", "Second", "Third", "Fourth"].find_where(name => name == words[0])
  (week is none or week == (Int(date.day) - 1) / 7)
    and (words[0] != "Last" or days_left < 7)
    and (not label.contains("day") or label.contains(days.weekday_name(day)))
}

test "however often every visit is moved, the heading and the form name only days that they're on" (
  first_rhythm: Rhythm,
  changes: List<(DayOfYear, Rhythm, DayOfYear)>,
  moves: List<(Small, Distance)>,
) {
  set_time_limit(120s)
  edits = changes.map(((from, rhythm, anchor)) => Edit.change(from, rhythm, anchor))
  var schedule = after_edits(first_rhythm, edits)
  for (count, distance) in moves[..min(moves.size, 4)] {
    picked = pick(schedule, count)
    schedule =
      schedule.moved(picked.number, picked.day + distance / 10, :every_visit) else panic("refused")
  }

  (in_the_form, visits) = (schedule.label(), schedule.visits_in(some_years))
  for visit in visits {
    // Two rhythms can meet on one day, and the heading then names the later.
    if visits.count(other => other.day == visit.day) > 1 { continue }
    heading = schedule.label_in(Span { first: visit.day, last: visit.day })
    expect is_as_named(heading, visit.day) and in_the_form.contains(heading)
  }

  expect schedule.visits_in(days.all_time).any(visit => visit.day == schedule.sample_day())
}

test "a schedule's words name each pattern, and a span's words its last one" {
  june = days.of(2027, 6, 1)
  schedule = from_march(from_january(:every_3_weeks, 7), :every_4_weeks, 11)
      ?.changed_from(june, :monthly_date, june + 4)
    else panic("refused")
  expect schedule.label()
    == "Every 3 weeks, Thursdays, until 18 Feb 2027. Every 4 weeks, Thursdays, until 6 May 2027. "
      + "Day 5 of the month, from 5 Jun 2027"
  expect schedule.label_in(days.month_of(spring.first)) == "Every 3 weeks, Thursdays"
  expect schedule.label_in(spring) == "Every 4 weeks, Thursdays, from 11 Mar"
  expect schedule.label_in(days.month_of(june)) == "Day 5 of the month"
  expect schedule.moved(0, spring.first, :single)?.label_in(spring)
    == "Every 4 weeks, from 11 Mar, 1 moved"
}

test "a monthly rhythm that was moved with another keeps just the words that are still true" {
  (rhythm, day_of_month, distance, expected) = each(
    (Rhythm.monthly_date, 5, 1, "Day 6 of the month, from 6 Mar 2027"),
    (Rhythm.monthly_date, 28, 1, "Monthly, from 29 Mar 2027"),
    (Rhythm.monthly_date, 31, -3, "Monthly, from 28 Mar 2027"),
    (Rhythm.monthly_date, 2, -2, "Monthly, from 28 Feb 2027"),
    (Rhythm.monthly_weekday, 11, 1, "Monthly, Fridays, from 12 Mar 2027"),
  )
  schedule =
    from_march(from_january(:every_4_weeks, 12), rhythm, day_of_month) else panic("refused")
  moved = schedule.moved(0, schedule.day_of(0) + distance, :every_visit) else panic("refused")
  expect moved.label().ends_with(". {expected}")
  expect moved.moved(0, schedule.day_of(0), :every_visit) == schedule
}

test "a new pattern's sample day is one of its visits, and gives the same pattern again" (
  rhythm: Rhythm,
  anchor: DayOfYear,
  offset: DayOfYear,
) {
  from = spring.first + offset
  schedule = from_january(:every_3_weeks, 7).changed_from(from, rhythm, spring.first + anchor)
    else panic("refused")
  coming = Span { ..some_years, first: from }
  visit_days = schedule.visits_in(coming).map(visit => visit.day)
  expect visit_days.has(schedule.sample_day())
  expect Schedule(rhythm, schedule.sample_day()).visits_in(coming).map(it => it.day) == visit_days
}

test "any schedule that a file can hold can be described, and is sound with a new pattern" (
  schedule: Schedule,
  rhythm: Rhythm,
  today: Day,
) {
  set_time_limit(120s)
  if not schedule.is_sound() { return }
  expect Day.of(schedule.sample_day()) is not none
  _ = (schedule.label(), schedule.label_in(spring))
  if schedule.changed_from(today, rhythm, today) is some(changed) {
    expect changed.is_sound()
    expect changed.visits_in(days.past(today)) == schedule.visits_in(days.past(today))
  }
}

test "a visit that a file shifts twice over is still moved to the day that's asked" {
  var schedule = from_january(:monthly_date, 1)
  schedule.shifts = [8, 12].map(count => Shift { visit: 1, days: count, is_onward: true })
  expect dates(schedule.moved(1, days.of(2027, 3, 3), :onward)) == "1 Jan, 3 Mar, 31 Mar"
}
