import ./schedules {
  DayOfYear, Distance, Edit, Small, after_edits, fits, from_january, from_march, pick, some_years,
  spring,
}
import ./schedule_words

fn dates(schedule: Schedule?) -> Text {
  visits = (schedule else panic("the move was refused")).visits_in(spring)
  visits.map(visit => days.short_label(visit.day)).join(", ")
}

test "visits repeat before their anchor as well as after it" {
  expect dates(from_january(:every_4_weeks, 30)) == "2 Jan, 30 Jan, 27 Feb, 27 Mar, 24 Apr"
}

test "a date that a month hasn't got becomes its last" {
  expect dates(from_january(:monthly_date, 31)) == "31 Jan, 28 Feb, 31 Mar, 30 Apr"
}

test "monthly visits keep their weekday and their week" {
  expect dates(from_january(:monthly_weekday, 14)) == "14 Jan, 11 Feb, 11 Mar, 8 Apr"
  expect dates(from_january(:monthly_weekday, 29)) == "29 Jan, 26 Feb, 26 Mar, 30 Apr"
}

test "a move takes along every visit, the later ones or none" {
  schedule = from_january(:every_4_weeks, 12)
  to = days.of(2027, 2, 11)
  expect dates(schedule) == "12 Jan, 9 Feb, 9 Mar, 6 Apr"
  expect dates(schedule.moved(1, to, :every_visit)) == "14 Jan, 11 Feb, 11 Mar, 8 Apr"
  expect dates(schedule.moved(1, to, :onward)) == "12 Jan, 11 Feb, 11 Mar, 8 Apr"
  expect dates(schedule.moved(1, to, :single)) == "12 Jan, 11 Feb, 9 Mar, 6 Apr"
}

test "moving a visit back leaves no trace" {
  schedule = from_january(:every_4_weeks, 12)
  reach = each(Reach.single, Reach.onward)
  away = schedule.moved(1, days.of(2027, 3, 20), reach) else panic("refused")
  expect away.moved(1, days.of(2027, 2, 9), reach) == schedule
}

test "after any moves, a visit is where it was put and none goes missing" (
  rhythm: Rhythm,
  moves: List<(Small, DayOfYear, Reach)>,
) {
  var schedule = from_january(rhythm, 31)
  for (number, offset, reach) in moves[..min(moves.size, 6)] {
    schedule = schedule.moved(number, spring.first + offset, reach) else panic("refused")
    expect schedule.day_of(number) == spring.first + offset
  }

  var expected = List<Int>()
  for number in -700..700 {
    if spring.has(schedule.day_of(number)) { expected.push(schedule.day_of(number)) }
  }

  expect schedule.visits_in(spring).map(visit => visit.day) == expected.sorted()
}

test "in any year, visits fall on just the days that fit their rhythm" (anchor: Day, first: Day) {
  rhythm = Rhythm.all[each(0..Rhythm.all.size)]
  span = Span { first, last: first + 400 }
  found = Schedule(rhythm, anchor).visits_in(span).map(visit => visit.day)
  var expected = List<Int>()
  for day in span.first..=span.last {
    if fits(rhythm, anchor, day) { expected.push(day) }
  }

  expect found == expected
}

test "a new pattern gives every visit from its day on, even those before its date" {
  expect dates(from_march(from_january(:every_3_weeks, 7), :every_2_weeks, 29))
    == "7 Jan, 28 Jan, 18 Feb, 1 Mar, 15 Mar, 29 Mar, 12 Apr, 26 Apr"
}

test "a visit is kept for the day that it was moved to, and its move doesn't carry on" {
  schedule = from_january(:every_4_weeks, 12)
  (number, to, reach, kept) = each(
    (1, days.of(2027, 2, 11), Reach.onward, "12 Jan, 11 Feb"),
    (1, days.of(2027, 3, 1), Reach.single, "12 Jan"),
    (0, days.of(2027, 3, 5), Reach.single, "9 Feb"),
    (4, days.of(2027, 2, 28), Reach.single, "12 Jan, 9 Feb, 28 Feb"),
  )
  expect dates(from_march(schedule.moved(number, to, reach), :monthly_date, 20))
    == "{kept}, 20 Mar, 20 Apr"
}

test "a move reaches across a change of rhythm" {
  schedule = from_march(from_january(:every_3_weeks, 7), :every_4_weeks, 11) else panic("refused")
  expect dates(schedule.moved(3, days.of(2027, 3, 10), :every_visit))
    == "6 Jan, 27 Jan, 17 Feb, 10 Mar, 7 Apr"
  expect dates(schedule.moved(1, days.of(2027, 1, 29), :every_visit))
    == "8 Jan, 29 Jan, 19 Feb, 12 Mar, 9 Apr"
  expect dates(schedule.moved(2, days.of(2027, 3, 2), :onward))
    == "7 Jan, 28 Jan, 2 Mar, 23 Mar, 20 Apr"
}

test "through any moves and new patterns, the past stays and no visit is lost or doubled" (
  first_rhythm: Rhythm,
  edits: List<Edit>,
) {
  var schedule = from_january(first_rhythm, 31)
  for step in edits[..min(edits.size, 8)] {
    visits = schedule.visits_in(some_years)
    match step {
      :move(number, offset, reach) => {
        if not visits.any(visit => visit.number == number) { continue }
        schedule = schedule.moved(number, spring.first + offset, reach) else panic("refused")
        after = schedule.visits_in(days.all_time)
        expect after.has(Visit { number, day: spring.first + offset })
        expect visits.all(visit => after.count(other => other.number == visit.number) == 1)
      }
      :change(offset, rhythm, anchor_offset) => {
        (from, anchor) = (spring.first + offset, spring.first + anchor_offset)
        schedule = schedule.changed_from(from, rhythm, anchor) else panic("refused")
        expect schedule.visits_in(Span { ..some_years, last: from - 1 })
          == visits.filter(visit => visit.day < from)

        var expected = List<Int>()
        for day in from..=some_years.last {
          if fits(rhythm, anchor, day) { expected.push(day) }
        }

        expect schedule.visits_in(Span { ..some_years, first: from }).map(visit => visit.day)
          == expected
      }
    }
  }
}

test "whatever came before, a move takes along the visits on later days, or none" (
  first_rhythm: Rhythm,
  edits: List<Edit>,
  count: Small,
  distance: Distance,
  with_later: Bool,
) {
  set_time_limit(120s)
  schedule = after_edits(first_rhythm, edits)
  picked = pick(schedule, count)
  reach = if with_later { Reach.onward } else { Reach.single }
  moved = schedule.moved(picked.number, picked.day + distance, reach) else panic("refused")
  for visit in schedule.visits_in(some_years) {
    comes_along = visit == picked or (with_later and visit.day > picked.day)
    expect moved.day_of(visit.number) - visit.day == if comes_along { distance } else { 0 }
  }
}

test "with every visit, the picked one's rhythm follows it, and the others move just as far" (
  first_rhythm: Rhythm,
  edits: List<Edit>,
  count: Small,
  distance: Distance,
) {
  set_time_limit(120s)
  schedule = after_edits(first_rhythm, edits)
  picked = pick(schedule, count)
  moved = schedule.moved(picked.number, picked.day + distance, :every_visit) else panic("refused")
  expect moved.day_of(picked.number) == picked.day + distance
  if distance == 0 { return }

  // Moves by hand stay on top of the rhythm.
  model_day = picked.day + distance - schedule.shift_of(picked.number)
  for visit in schedule.visits_in(some_years) {
    day = moved.day_of(visit.number)
    if schedule.source_of(visit.number) == schedule.source_of(picked.number) {
      rhythm = schedule.pattern_of(visit.number).rhythm
      expect fits(rhythm, model_day, day - schedule.shift_of(visit.number))
    } else {
      expect day == visit.day + distance
    }
  }
}

test "a new pattern's sample day is one of its visits, and gives the same pattern again" (
  rhythm: Rhythm,
  anchor: DayOfYear,
  offset: DayOfYear,
) {
  from = spring.first + offset
  schedule = from_january(:every_3_weeks, 7).changed_from(from, rhythm, spring.first + anchor)
    else panic("refused")
  coming = Span { ..some_years, first: from }
  visit_days = schedule.visits_in(coming).map(visit => visit.day)
  expect visit_days.has(schedule.sample_day())
  expect Schedule(rhythm, schedule.sample_day()).visits_in(coming).map(it => it.day) == visit_days
}

test "any schedule that a file can hold can be described, and is sound with a new pattern" (
  schedule: Schedule,
  rhythm: Rhythm,
  today: Day,
) {
  set_time_limit(120s)
  if not schedule.is_sound() { return }
  expect Day.of(schedule.sample_day()) is not none
  _ = (schedule_words.in_full(schedule), schedule_words.heading(schedule, spring))
  if schedule.changed_from(today, rhythm, today) is some(changed) {
    expect changed.is_sound()
    expect changed.visits_in(days.past(today)) == schedule.visits_in(days.past(today))
  }
}

test "a visit that a file shifts twice over is still moved to the day that's asked" {
  var schedule = from_january(:monthly_date, 1)
  schedule.shifts = [8, 12].map(count => Shift { visit: 1, days: count, is_onward: true })
  expect dates(schedule.moved(1, days.of(2027, 3, 3), :onward)) == "1 Jan, 3 Mar, 31 Mar"
}
