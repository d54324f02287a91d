// Moving a visit by hand, and the others that come along with it.
part of schedule

// Which visits come along when one is moved.
pub table Reach | label: Str {
  every_visit   | "Every visit"
  onward        | "This and later"
  single        | "Only this one"
}

// The schedule with one visit moved to `day`. It's none if the visit has been dropped, or if that's
// beyond what a plan can hold.
pub fn Schedule.moved(self, number: Int, day: Int, reach: Reach) -> Schedule? {
  // "This and later" moves the visit and each one on a later day, all as far, and no other.
  claim if reach == :onward and result is some(moved) {
    moved.dropped == @dropped and every other: Visit {
      if @has_visit_in(days.all_time, other) {
        comes_along = other.number == number or other.day > @day_of(number)
        moved.day_of(other.number)
          == other.day + if comes_along { day - @day_of(number) } else { 0 }
      }
    }
  }

  // "Every visit" moves each visit of the other rhythms exactly as far as this one.
  claim if reach == :every_visit and result is some(moved) {
    moved.dropped == @dropped and every other: Visit {
      if @has_visit(other.number, other.day) and @source_of(other.number) != @source_of(number) {
        if moved.day_of(other.number) returns after { after == other.day + day - @day_of(number) }
      }
    }
  }

  if @dropped.has(number) { return none }
  distance = day - @day_of(number)
  if distance == 0 { return self }
  visit = try VisitNumber.of(number)
  match reach {
    :every_visit => @all_moved(visit, distance)
    :onward => @later_moved(visit, distance)
    :single => @shifted(visit, distance, is_onward: false)
  }
}

// Shifts go by numbers, which needn't be in the calendar's order. So one begins at each run of
// numbers that comes along, and another cancels it where that run ends.
fn Schedule.later_moved(self, number: Int, distance: Int) -> Schedule? {
  claim if result is some(moved) {
    moved == Schedule { ..self, shifts: moved.shifts } and every other: Visit {
      if @has_visit_in(days.all_time, other) {
        moved.shift_of(other.number) - @shift_of(other.number)
          == if other.number == number or other.day > @day_of(number) { distance } else { 0 }
      }
    }
  }

  from = @day_of(number)
  visits = @visits_in(days.all_time).sorted_by(visit => visit.number)
  var moved = self, is_in_run = false
  for at, visit in visits {
    invariant every done in visits[..at] {
      moved.shift_of(done.number) - @shift_of(done.number)
        == if done.number == number or done.day > from { distance } else { 0 }
    }

    invariant every rest in visits[at..] {
      moved.shift_of(rest.number) - @shift_of(rest.number) == if is_in_run { distance } else { 0 }
    }

    comes_along = visit.number == number or visit.day > from
    if comes_along == is_in_run { continue }
    step = if comes_along { distance } else { -distance }
    moved = try moved.shifted(try VisitNumber.of(visit.number), step, is_onward: true)
    is_in_run = comes_along
  }

  moved
}

// Adds to the visit's shift of this kind, if it has one already.
fn Schedule.shifted(take self, visit: VisitNumber, distance: Int, is_onward: Bool) -> Schedule? {
  claim if result is some(moved) {
    moved == Schedule { ..self, shifts: moved.shifts } and every number: Int {
      moved.shift_of(number) - @shift_of(number)
        == if number == visit or (is_onward and number > visit) { distance } else { 0 }
    }
  }

  var shifts = @shifts.filter(shift => shift.visit != visit or shift.is_onward != is_onward)
  earlier = @shifts.filter(shift => shift.visit == visit and shift.is_onward == is_onward)
  total = try ShiftDays.of(distance + earlier.sum(shift => shift.days))
  if total != 0 { shifts.push(Shift { visit, days: total, is_onward }) }
  if total_shift(shifts) > max_total_shift { return none }
  Schedule { ..self, shifts }
}

// The visit's own pattern is set by its new day, and each other is moved as far.
fn Schedule.all_moved(self, visit: VisitNumber, distance: Int) -> Schedule? {
  claim if result is some(moved) {
    moved.dropped == @dropped and moved.shifts == @shifts and every number: Int {
      if @source_of(number) != @source_of(visit) {
        moved.pattern_of(number) == @pattern_of(number).moved_by(distance)
      }
    }
  }

  var patterns = List<Pattern>()
  for source in 0..=@earlier.size {
    // Without the first of these, the second takes a long search to prove.
    invariant patterns.size == source
    invariant every at, done in patterns {
      at == @source_of(visit) or done == @pattern(at).moved_by(distance)
    }

    pattern = @pattern(source)
    if source == @source_of(visit) {
      patterns.push(try pattern.led_by(visit, distance))
    } else {
      patterns.push(try pattern.moved_by(distance))
    }
  }

  earlier = List.filled_by(@earlier.size, at => Ended { ..@earlier[at], pattern: patterns[at] })
  Schedule { ..self, latest: Flat(patterns[@earlier.size]), earlier }
}

// The day of the last visit that would stay if this one were moved with the later ones.
pub fn Schedule.day_before(self, number: Int) -> Int? {
  so_far = @visits_in(Span { ..days.all_time, last: @day_of(number) })
  so_far.last_where(visit => visit.number != number)?.day
}
