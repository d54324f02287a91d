// Changing the rhythm from some day on, while the earlier visits stay as they were.
part of schedule

// The visits before `day` stay, with their moves, and a new pattern gives all those from then on.
// It's none if that's beyond what a plan can hold.
pub fn Schedule.changed_from(self, day: Int, rhythm: Rhythm, anchor: Day) -> Schedule? {
  // No earlier visit is added, moved or removed.
  claim if result is some(changed) {
    every visit: Visit {
      if days.all_time.has(visit.day) and visit.day < day {
        changed.has_visit(visit.number, visit.day) == @has_visit(visit.number, visit.day)
      }
    }
  }

  // From then on it has just the new pattern's visits, whatever the old ones' moves were.
  claim if result is some(changed) {
    pattern = changed.latest.value
    pattern.rhythm == rhythm and pattern.anchor == anchor and every visit: Visit {
      if days.all_time.has(visit.day) and visit.day >= day {
        changed.has_visit(visit.number, visit.day) == pattern.has_visit(visit.number, visit.day)
      }
    }
  }

  visits = @visits_in(days.all_time)
  last_kept = try visits.filter(visit => visit.day < day).map(visit => visit.number).max()
  replaced = visits.filter(visit => visit.day >= day).map(visit => visit.number)
  first_new = try VisitNumber.of(last_kept + 1)
  var changed = try @followed_by(try starting(rhythm, anchor, first_new, day), first_new)
  changed.dropped.extend(replaced)
  changed.dropped.retain(number => number < first_new)

  // Below `first_new`, the visits that aren't replaced are those before the day. From it on,
  // they're the new pattern's, and none is before the day.
  prove every visit in visits {
    (visit.day < day) == (visit.number < first_new and not replaced.has(visit.number))
  }

  prove every number: Int {
    changed.dropped.has(number)
      == (number < first_new and (@dropped.has(number) or replaced.has(number)))
  }

  prove every visit: Visit {
    if visit.number < first_new {
      changed.has_visit(visit.number, visit.day)
        == (@has_visit(visit.number, visit.day) and not replaced.has(visit.number))
    } else {
      changed.has_visit(visit.number, visit.day)
        == changed.latest.value.has_visit(visit.number, visit.day)
    }
  }

  prove every visit: Visit {
    if changed.latest.value.has_visit(visit.number, visit.day) {
      (visit.number >= first_new) == (visit.day >= day)
    }
  }

  changed
}

// The same visits up to `first_new`, and from that number on, just those of the pattern.
fn Schedule.followed_by(self, pattern: Pattern, first_new: VisitNumber) -> Schedule? {
  claim if result is some(changed) {
    changed.dropped == @dropped and changed.latest.value == pattern and every number: Int {
      changed.pattern_of(number) == (if number < first_new { @pattern_of(number) } else { pattern })
        and changed.shift_of(number) == (if number < first_new { @shift_of(number) } else { 0 })
    }
  }

  // One more shift cancels those that would carry on into the new pattern.
  var shifts = @shifts.filter(shift => shift.visit < first_new)
  carried = shifts.sum(shift => if shift.is_onward { shift.days } else { 0 })
  if carried != 0 {
    shifts.push(Shift { visit: first_new, days: try ShiftDays.of(-carried), is_onward: true })
  }

  if total_shift(shifts) > max_total_shift { return none }
  last_visit = try VisitNumber.of(first_new - 1)
  var earlier: List<Ended> = copy @earlier[..@source_of(last_visit)]
  earlier.push(Ended { pattern: @pattern_of(last_visit), last_visit })
  Schedule { ..self, latest: Flat(pattern), shifts, earlier }
}
