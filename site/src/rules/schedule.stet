// A village's repeating visits. They go on for ever in both directions, and each has a number that
// it keeps however it's moved. This file says which days they fall on, and its parts change that.
import format { Flat }
import ./days { Day, Span }
import ./patterns { Pattern, Rhythm, ShiftDays, VisitNumber, max_total_shift, starting }

part schedule/changes, schedule/moves

// A move by hand, of one visit, or of that one and all those with higher numbers.
pub data Shift { visit: VisitNumber, days: ShiftDays, is_onward: Bool }

// A pattern that gave the visits up to one, until another took over.
pub data Ended { pattern: Pattern, last_visit: VisitNumber }

// `earlier` has the patterns before the latest, oldest first. The first release had just the one,
// so its fields are saved as the schedule's own, which is what `Flat` does. A visit that had been
// moved past later ones can be replaced while they're kept, and then its number is `dropped`.
pub data Schedule {
  latest: Flat<Pattern>,
  shifts: List<Shift> = [],
  earlier: List<Ended> = [],
  dropped: List<Int> = [],
} where total_shift(shifts) <= max_total_shift

pub data Visit { number: Int, day: Int }

// One of the patterns, and the days from its first visit to its last.
pub data Run { pattern: Pattern, is_latest: Bool, days: Span }

// One pattern, with a visit on `anchor` and none moved.
pub fn Schedule.new(rhythm: Rhythm, anchor: Day) -> Schedule {
  Schedule { latest: Flat(Pattern { rhythm, anchor }) }
}

fn total_shift(shifts: [Shift]) -> Int { shifts.sum(shift => shift.days.abs()) }

// The patterns are counted from the oldest, so the latest is at `earlier.size`.
fn Schedule.pattern(self, at: Int) -> Pattern { @earlier.get(at)?.pattern else @latest.value }

// Which of the patterns gives a visit.
fn Schedule.source_of(self, number: Int) -> Int {
  @earlier.find_where(ended => number <= ended.last_visit) else @earlier.size
}

// A damaged file could put off the latest pattern's visits for thousands of years, and the search
// for a next trip would then run off the calendar.
pub fn Schedule.is_sound(self) -> Bool {
  limit = @latest.value.number_near(days.all_time.last)
  @earlier.all(ended => ended.last_visit < limit) and @dropped.all(number => number < limit)
}

pub fn Schedule.pattern_of(self, number: Int) -> Pattern { @pattern(@source_of(number)) }

pub fn Schedule.day_of(self, number: Int) -> Int {
  @pattern_of(number).day_of(number) + @shift_of(number)
}

// How many days a visit has been moved by hand.
pub fn Schedule.shift_of(self, number: Int) -> Int {
  claim -total_shift(@shifts) <= result <= total_shift(@shifts)

  @shifts.sum(shift => {
    applies = shift.visit == number or (shift.is_onward and shift.visit < number)
    if applies { shift.days } else { 0 }
  })
}

// The visits that fall in a span, earliest first.
pub fn Schedule.visits_in(self, span: Span) -> List<Visit> {
  claim every visit in result { span.has(visit.day) and @has_visit(visit.number, visit.day) }
  claim every later in 0..result.size {
    every earlier in 0..later {
      result[earlier].day <= result[later].day and result[earlier].number != result[later].number
    }
  }

  // None is missed, however far it has been moved.
  claim every visit: Visit {
    if span.has(visit.day) and @has_visit(visit.number, visit.day) { result.has(visit) }
  }

  var visits = List<Visit>()
  for source in 0..=@earlier.size {
    invariant every visit in visits { @source_of(visit.number) < source }
    invariant have_distinct_numbers(visits)
    invariant every visit: Visit {
      if @source_of(visit.number) < source and @has_visit_in(span, visit) { visits.has(visit) }
    }

    visits.append(@visits_from(source, span))
  }

  visits.sort_by(visit => visit.day)
  visits
}

// Those of them that one pattern gives, in the order of their numbers.
fn Schedule.visits_from(self, source: Int, span: Span) -> List<Visit> {
  claim every visit in result {
    @source_of(visit.number) == source and @has_visit_in(span, visit)
  }

  claim have_distinct_numbers(result)
  claim every visit: Visit {
    if @source_of(visit.number) == source and @has_visit_in(span, visit) { result.has(visit) }
  }

  (pattern, margin) = (@pattern(source), total_shift(@shifts))
  var visits = List<Visit>()
  for number in pattern.number_near(span.first - margin)..=pattern.number_near(span.last + margin) {
    invariant every visit in visits { visit.number < number }
    invariant every visit: Visit {
      if visit.number < number
          and @source_of(visit.number) == source
          and @has_visit_in(span, visit) {
        visits.has(visit)
      }
    }

    if @source_of(number) != source or @dropped.has(number) { continue }
    day = @day_of(number)
    if span.has(day) { visits.push(Visit { number, day }) }
  }

  visits
}

// The longest step of any rhythm that gives a visit in the span, or else of the oldest.
pub fn Schedule.longest_step_in(self, span: Span) -> Int {
  steps = @visits_in(span).map(visit => @pattern_of(visit.number).rhythm.longest_step())
  steps.max() else @pattern(0).rhythm.longest_step()
}

// The patterns that have a visit in the span, oldest first. Only those visits count.
pub fn Schedule.runs_in(self, span: Span) -> List<Run> {
  var runs = List<Run>()
  for source in 0..=@earlier.size {
    own = @visits_from(source, span).map(visit => visit.day)
    (some(first), some(last)) = (own.min(), own.max()) else continue
    is_latest = source == @earlier.size
    runs.push(Run { pattern: @pattern(source), is_latest, days: Span { first, last } })
  }

  runs
}

// The date of one visit, by which the latest pattern could be entered again. That's its anchor,
// unless the pattern took over after that day, or has been moved off it.
pub fn Schedule.sample_day(self) -> Int {
  latest = @latest.value
  is_anchor_a_visit = latest.offset == 0 and @source_of(latest.anchor_visit) == @earlier.size
  if is_anchor_a_visit { return latest.anchor }
  for visit in @visits_from(@earlier.size, days.all_time) {
    if Day.of(latest.day_of(visit.number)) is some(day) and latest.is_typical(day) { return day }
  }

  latest.anchor
}

// How many of a span's visits have been moved off their pattern by hand.
pub fn Schedule.count_moved_in(self, span: Span) -> Int {
  @visits_in(span).count(visit => @shift_of(visit.number) != 0)
}

// The rest of this file spells out what's claimed of the visits.

// `day_of` panics for a number that's beyond the calendar, and there's no such visit.
pub spec fn Schedule.has_visit(self, number: Int, day: Int) -> Bool {
  not @dropped.has(number) and @day_of(number) returns _ and @day_of(number) == day
}

spec fn Schedule.has_visit_in(self, span: Span, visit: Visit) -> Bool {
  span.has(visit.day) and @has_visit(visit.number, visit.day)
}

spec fn have_distinct_numbers(visits: [Visit]) -> Bool {
  every later in 0..visits.size {
    every earlier in 0..later { visits[earlier].number != visits[later].number }
  }
}
