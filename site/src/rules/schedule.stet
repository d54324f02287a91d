// A village's repeating visits. They go on for ever in both directions, and each has a number that
// it keeps however it's moved.
import format { Flat }
import ./days { Day, Span }
import ./patterns { Pattern, Rhythm, ShiftDays, VisitNumber, max_total_shift, starting }

// Which visits come along when one is moved.
pub table Reach | label: Str {
  every_visit   | "Every visit"
  onward        | "This and later"
  single        | "Only this one"
}

// A move by hand, of one visit, or of that one and all those with higher numbers.
pub data Shift { visit: VisitNumber, days: ShiftDays, is_onward: Bool }

// A pattern that gave the visits up to one, until another took over.
pub data Ended { pattern: Pattern, last_visit: VisitNumber }

// `earlier` has the patterns before the latest, oldest first. The first release had just the one,
// so its fields are saved as the schedule's own, which is what `Flat` does. A visit that had been
// moved past later ones can be replaced while they're kept, and then its number is `dropped`.
pub data Schedule {
  latest: Flat<Pattern>,
  shifts: List<Shift> = [],
  earlier: List<Ended> = [],
  dropped: List<Int> = [],
} where total_shift(shifts) <= max_total_shift

pub data Visit { number: Int, day: Int }

// One of the patterns, and the days from its first visit to its last.
pub data Run { pattern: Pattern, is_latest: Bool, days: Span }

// One pattern, with a visit on `anchor` and none moved.
pub fn Schedule.new(rhythm: Rhythm, anchor: Day) -> Schedule {
  Schedule { latest: Flat(Pattern { rhythm, anchor }) }
}

fn total_shift(shifts: [Shift]) -> Int { shifts.sum(shift => shift.days.abs()) }

// The patterns are counted from the oldest, so the latest is at `earlier.size`.
fn Schedule.pattern(self, at: Int) -> Pattern { @earlier.get(at)?.pattern else @latest.value }

// Which of the patterns gives a visit.
fn Schedule.source_of(self, number: Int) -> Int {
  @earlier.find_where(ended => number <= ended.last_visit) else @earlier.size
}

// A damaged file could put off the latest pattern's visits for thousands of years, and the search
// for a next trip would then run off the calendar.
pub fn Schedule.is_sound(self) -> Bool {
  limit = @latest.value.number_near(days.all_time.last)
  @earlier.all(ended => ended.last_visit < limit) and @dropped.all(number => number < limit)
}

pub fn Schedule.pattern_of(self, number: Int) -> Pattern { @pattern(@source_of(number)) }

pub fn Schedule.day_of(self, number: Int) -> Int {
  @pattern_of(number).day_of(number) + @shift_of(number)
}

// `day_of` panics for a number that's beyond the calendar, and there's no such visit.
pub spec fn Schedule.has_visit(self, number: Int, day: Int) -> Bool {
  not @dropped.has(number) and @day_of(number) returns _ and @day_of(number) == day
}

spec fn Schedule.has_visit_in(self, span: Span, visit: Visit) -> Bool {
  span.has(visit.day) and @has_visit(visit.number, visit.day)
}

spec fn have_distinct_numbers(visits: [Visit]) -> Bool {
  every later in 0..visits.size {
    every earlier in 0..later { visits[earlier].number != visits[later].number }
  }
}

// How many days a visit has been moved by hand.
pub fn Schedule.shift_of(self, number: Int) -> Int {
  claim -total_shift(@shifts) <= result <= total_shift(@shifts)

  @shifts.sum(shift => {
    applies = shift.visit == number or (shift.is_onward and shift.visit < number)
    if applies { shift.days } else { 0 }
  })
}

// The visits that fall in a span, earliest first.
pub fn Schedule.visits_in(self, span: Span) -> List<Visit> {
  claim every visit in result { span.has(visit.day) and @has_visit(visit.number, visit.day) }
  claim every later in 0..result.size {
    every earlier in 0..later {
      result[earlier].day <= result[later].day and result[earlier].number != result[later].number
    }
  }

  // None is missed, however far it has been moved.
  claim every visit: Visit {
    if span.has(visit.day) and @has_visit(visit.number, visit.day) { result.has(visit) }
  }

  var visits = List<Visit>()
  for source in 0..=@earlier.size {
    invariant every visit in visits { @source_of(visit.number) < source }
    invariant have_distinct_numbers(visits)
    invariant every visit: Visit {
      if @source_of(visit.number) < source and @has_visit_in(span, visit) { visits.has(visit) }
    }

    visits.append(@visits_from(source, span))
  }

  visits.sort_by(visit => visit.day)
  visits
}

// Those of them that one pattern gives, in the order of their numbers.
fn Schedule.visits_from(self, source: Int, span: Span) -> List<Visit> {
  claim every visit in result {
    @source_of(visit.number) == source and @has_visit_in(span, visit)
  }

  claim have_distinct_numbers(result)
  claim every visit: Visit {
    if @source_of(visit.number) == source and @has_visit_in(span, visit) { result.has(visit) }
  }

  (pattern, margin) = (@pattern(source), total_shift(@shifts))
  var visits = List<Visit>()
  for number in pattern.number_near(span.first - margin)..=pattern.number_near(span.last + margin) {
    invariant every visit in visits { visit.number < number }
    invariant every visit: Visit {
      if visit.number < number
          and @source_of(visit.number) == source
          and @has_visit_in(span, visit) {
        visits.has(visit)
      }
    }

    if @source_of(number) != source or @dropped.has(number) { continue }
    day = @day_of(number)
    if span.has(day) { visits.push(Visit { number, day }) }
  }

  visits
}

// The day of the last visit that would stay if this one were moved with the later ones.
pub fn Schedule.day_before(self, number: Int) -> Int? {
  so_far = @visits_in(Span { ..days.all_time, last: @day_of(number) })
  so_far.last_where(visit => visit.number != number)?.day
}

// The longest step of any rhythm that gives a visit in the span, or else of the oldest.
pub fn Schedule.longest_step_in(self, span: Span) -> Int {
  steps = @visits_in(span).map(visit => @pattern_of(visit.number).rhythm.longest_step())
  steps.max() else @pattern(0).rhythm.longest_step()
}

// The visits before `day` stay, with their moves, and a new pattern gives all those from then on.
// It's none if that's beyond what a plan can hold.
pub fn Schedule.changed_from(self, day: Int, rhythm: Rhythm, anchor: Day) -> Schedule? {
  // No earlier visit is added, moved or removed.
  claim if result is some(changed) {
    every visit: Visit {
      if days.all_time.has(visit.day) and visit.day < day {
        changed.has_visit(visit.number, visit.day) == @has_visit(visit.number, visit.day)
      }
    }
  }

  // From then on it has just the new pattern's visits, whatever the old ones' moves were.
  claim if result is some(changed) {
    changed.latest.value.rhythm == rhythm
      and changed.latest.value.anchor == anchor
      and every visit: Visit {
        if days.all_time.has(visit.day) and visit.day >= day {
          changed.has_visit(visit.number, visit.day)
            == changed.latest.value.has_visit(visit.number, visit.day)
        }
      }
  }

  visits = @visits_in(days.all_time)
  last_kept = try visits.filter(visit => visit.day < day).map(visit => visit.number).max()
  replaced = visits.filter(visit => visit.day >= day).map(visit => visit.number)
  first_new = try VisitNumber.of(last_kept + 1)
  var changed = try @followed_by(try starting(rhythm, anchor, first_new, day), first_new)
  changed.dropped.extend(replaced)
  changed.dropped.retain(number => number < first_new)

  // Below `first_new`, the visits that aren't replaced are those before the day. From it on,
  // they're the new pattern's, and none is before the day.
  prove every visit in visits {
    (visit.day < day) == (visit.number < first_new and not replaced.has(visit.number))
  }

  prove every number: Int {
    changed.dropped.has(number)
      == (number < first_new and (@dropped.has(number) or replaced.has(number)))
  }

  prove every visit: Visit {
    if visit.number < first_new {
      changed.has_visit(visit.number, visit.day)
        == (@has_visit(visit.number, visit.day) and not replaced.has(visit.number))
    } else {
      changed.has_visit(visit.number, visit.day)
        == changed.latest.value.has_visit(visit.number, visit.day)
    }
  }

  prove every visit: Visit {
    if changed.latest.value.has_visit(visit.number, visit.day) {
      (visit.number >= first_new) == (visit.day >= day)
    }
  }

  changed
}

// The same visits up to `first_new`, and from that number on, just those of the pattern.
fn Schedule.followed_by(self, pattern: Pattern, first_new: VisitNumber) -> Schedule? {
  claim if result is some(changed) {
    changed.dropped == @dropped and changed.latest.value == pattern and every number: Int {
      changed.pattern_of(number) == (if number < first_new { @pattern_of(number) } else { pattern })
        and changed.shift_of(number) == (if number < first_new { @shift_of(number) } else { 0 })
    }
  }

  // One more shift cancels those that would carry on into the new pattern.
  var shifts = @shifts.filter(shift => shift.visit < first_new)
  carried = shifts.sum(shift => if shift.is_onward { shift.days } else { 0 })
  if carried != 0 {
    shifts.push(Shift { visit: first_new, days: try ShiftDays.of(-carried), is_onward: true })
  }

  if total_shift(shifts) > max_total_shift { return none }
  last_visit = try VisitNumber.of(first_new - 1)
  var earlier: List<Ended> = copy @earlier[..@source_of(last_visit)]
  earlier.push(Ended { pattern: @pattern_of(last_visit), last_visit })
  Schedule { ..self, latest: Flat(pattern), shifts, earlier }
}

// The schedule with one visit moved to `day`. It's none if the visit has been dropped, or if that's
// beyond what a plan can hold.
pub fn Schedule.moved(self, number: Int, day: Int, reach: Reach) -> Schedule? {
  // "This and later" moves the visit and each one on a later day, all as far, and no other.
  claim if reach == :onward and result is some(moved) {
    moved.dropped == @dropped and every other: Visit {
      if @has_visit_in(days.all_time, other) {
        comes_along = other.number == number or other.day > @day_of(number)
        moved.day_of(other.number)
          == other.day + if comes_along { day - @day_of(number) } else { 0 }
      }
    }
  }

  // "Every visit" moves each visit of the other rhythms exactly as far as this one.
  claim if reach == :every_visit and result is some(moved) {
    moved.dropped == @dropped and every other: Visit {
      if @has_visit(other.number, other.day) and @source_of(other.number) != @source_of(number) {
        if moved.day_of(other.number) returns after { after == other.day + day - @day_of(number) }
      }
    }
  }

  if @dropped.has(number) { return none }
  distance = day - @day_of(number)
  if distance == 0 { return self }
  visit = try VisitNumber.of(number)
  match reach {
    :every_visit => @all_moved(visit, distance)
    :onward => @later_moved(visit, distance)
    :single => @shifted(visit, distance, is_onward: false)
  }
}

// Shifts go by numbers, which needn't be in the calendar's order. So one begins at each run of
// numbers that comes along, and another cancels it where that run ends.
fn Schedule.later_moved(self, number: Int, distance: Int) -> Schedule? {
  claim if result is some(moved) {
    moved == Schedule { ..self, shifts: moved.shifts } and every other: Visit {
      if @has_visit_in(days.all_time, other) {
        moved.shift_of(other.number) - @shift_of(other.number)
          == if other.number == number or other.day > @day_of(number) { distance } else { 0 }
      }
    }
  }

  from = @day_of(number)
  visits = @visits_in(days.all_time).sorted_by(visit => visit.number)
  var moved = self, is_in_run = false
  for at, visit in visits {
    invariant every done in visits[..at] {
      moved.shift_of(done.number) - @shift_of(done.number)
        == if done.number == number or done.day > from { distance } else { 0 }
    }

    invariant every rest in visits[at..] {
      moved.shift_of(rest.number) - @shift_of(rest.number) == if is_in_run { distance } else { 0 }
    }

    comes_along = visit.number == number or visit.day > from
    if comes_along == is_in_run { continue }
    step = if comes_along { distance } else { -distance }
    moved = try moved.shifted(try VisitNumber.of(visit.number), step, is_onward: true)
    is_in_run = comes_along
  }

  moved
}

// Adds to the visit's shift of this kind, if it has one already.
fn Schedule.shifted(take self, visit: VisitNumber, distance: Int, is_onward: Bool) -> Schedule? {
  claim if result is some(moved) {
    moved == Schedule { ..self, shifts: moved.shifts } and every number: Int {
      moved.shift_of(number) - @shift_of(number)
        == if number == visit or (is_onward and number > visit) { distance } else { 0 }
    }
  }

  var shifts = @shifts.filter(shift => shift.visit != visit or shift.is_onward != is_onward)
  earlier = @shifts.filter(shift => shift.visit == visit and shift.is_onward == is_onward)
  total = try ShiftDays.of(distance + earlier.sum(shift => shift.days))
  if total != 0 { shifts.push(Shift { visit, days: total, is_onward }) }
  if total_shift(shifts) > max_total_shift { return none }
  Schedule { ..self, shifts }
}

// The visit's own pattern is set by its new day, and each other is moved as far.
fn Schedule.all_moved(self, visit: VisitNumber, distance: Int) -> Schedule? {
  claim if result is some(moved) {
    moved.dropped == @dropped and moved.shifts == @shifts and every number: Int {
      if @source_of(number) != @source_of(visit) {
        moved.pattern_of(number) == @pattern_of(number).moved_by(distance)
      }
    }
  }

  var patterns = List<Pattern>()
  for source in 0..=@earlier.size {
    invariant every at, done in patterns {
      at == @source_of(visit) or done == @pattern(at).moved_by(distance)
    }

    pattern = @pattern(source)
    if source == @source_of(visit) {
      patterns.push(try pattern.led_by(visit, distance))
    } else {
      patterns.push(try pattern.moved_by(distance))
    }
  }

  earlier = List.filled_by(@earlier.size, at => Ended { ..@earlier[at], pattern: patterns[at] })
  Schedule { ..self, latest: Flat(patterns[@earlier.size]), earlier }
}

// The patterns that have a visit in the span, oldest first. Only those visits count.
pub fn Schedule.runs_in(self, span: Span) -> List<Run> {
  var runs = List<Run>()
  for source in 0..=@earlier.size {
    own = @visits_from(source, span).map(visit => visit.day)
    (some(first), some(last)) = (own.min(), own.max()) else continue
    is_latest = source == @earlier.size
    runs.push(Run { pattern: @pattern(source), is_latest, days: Span { first, last } })
  }

  runs
}

// The date of one visit, by which the latest pattern could be entered again. That's its anchor,
// unless the pattern took over after that day, or has been moved off it.
pub fn Schedule.sample_day(self) -> Int {
  latest = @latest.value
  is_anchor_a_visit = latest.offset == 0 and @source_of(latest.anchor_visit) == @earlier.size
  if is_anchor_a_visit { return latest.anchor }
  for visit in @visits_from(@earlier.size, days.all_time) {
    if Day.of(latest.day_of(visit.number)) is some(day) and latest.is_typical(day) { return day }
  }

  latest.anchor
}

// How many of a span's visits have been moved off their pattern by hand.
pub fn Schedule.count_moved_in(self, span: Span) -> Int {
  @visits_in(span).count(visit => @shift_of(visit.number) != 0)
}
