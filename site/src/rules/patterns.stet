// A pattern gives a village's visits their days, before any is moved by hand. It goes on for ever
// in both directions, and numbers its visits in order.
import ./days { Day, Span, month_number }

// `weeks` is 0 for the rhythms that follow the months.
pub table Rhythm  | label: Str                     | weeks: Int {
  every_week      | "Every week"                   | 1
  every_2_weeks   | "Every 2 weeks"                | 2
  every_3_weeks   | "Every 3 weeks"                | 3
  every_4_weeks   | "Every 4 weeks"                | 4
  every_5_weeks   | "Every 5 weeks"                | 5
  every_6_weeks   | "Every 6 weeks"                | 6
  every_8_weeks   | "Every 8 weeks"                | 8
  monthly_weekday | "Monthly, on the same weekday" | 0
  monthly_date    | "Monthly, on the same date"    | 0
}

pub fn Rhythm.is_monthly(self) -> Bool { @weeks == 0 }

// How many days apart its visits can be.
pub fn Rhythm.longest_step(self) -> Int {
  if @is_monthly() { 35 } else { @weeks * 7 }
}

// These limits are far beyond any real plan, and keep a damaged file's dates inside the calendar.
pub const max_total_shift = 20_000
pub type VisitNumber = Int where -20_000 <= it <= 20_000
pub type ShiftDays = Int where -max_total_shift <= it <= max_total_shift

// By the rhythm, visit number `anchor_visit` falls on `anchor`. Each visit is then `offset` days
// later, which only `moved_by` calls for.
pub data Pattern {
  rhythm: Rhythm,
  anchor: Day,
  anchor_visit: VisitNumber = 0,
  offset: ShiftDays = 0,
}

pub fn Pattern.day_of(self, number: Int) -> Int { @day_by_rhythm(number) + @offset }

fn Pattern.day_by_rhythm(self, number: Int) -> Int {
  claim if @rhythm.weeks > 0 {
    result == @anchor + (number - @anchor_visit) * @rhythm.weeks * 7
  } else {
    month_number(result) == month_number(@anchor) + number - @anchor_visit
  }

  steps = number - @anchor_visit
  match @rhythm {
    :monthly_date => days.plus_months(@anchor, steps)
    :monthly_weekday => same_weekday_in(days.month_of(days.plus_months(@anchor, steps)), @anchor)
    else => @anchor + steps * @rhythm.weeks * 7
  }
}

// If `model` is its month's second Tuesday, this is `month`'s. A fifth one stands for the last.
fn same_weekday_in(month: Span, model: Int) -> Int {
  earliest = month.first + (model - month.first).floor_mod(7)
  day = earliest + week_of_month(model) * 7
  if day > month.last { day - 7 } else { day }
}

fn week_of_month(day: Int) -> Int { (days.date(day).day - 1) / 7 }

// The number of a visit that's less than one step of the rhythm from `day`.
pub fn Pattern.number_near(self, day: Int) -> Int {
  claim every number: Int {
    if @day_of(number) returns usual {
      (number >= result or usual < day) and (number <= result or usual > day)
    }
  }

  if not @rhythm.is_monthly() {
    return @anchor_visit + (day - @offset - @anchor).floor_div(@rhythm.weeks * 7)
  }

  (from, to) = (days.date(@anchor), days.date(day - @offset))
  @anchor_visit + (Int(to.year) - from.year) * 12 + to.month - from.month
}

// A pattern that's numbered so that visit `first` is its first on or after `day`.
pub fn starting(rhythm: Rhythm, anchor: Day, first: VisitNumber, day: Int) -> Pattern? {
  claim if result is some(pattern) {
    pattern.rhythm == rhythm and pattern.anchor == anchor and every number: Int {
      if pattern.day_of(number) returns usual { (number >= first) == (usual >= day) }
    }
  }

  from_zero = Pattern { rhythm, anchor }
  near = from_zero.number_near(day)
  steps = if from_zero.day_of(near) < day { near + 1 } else { near }
  Pattern { rhythm, anchor, anchor_visit: try VisitNumber.of(first - steps) }
}

// The same visits, each of them that many days later. A rhythm of weeks gives just those from a
// later anchor, and is saved that way. A monthly one wouldn't, since the day after a second
// Thursday isn't always a second Friday, so it keeps its anchor and counts the days in `offset`.
pub fn Pattern.moved_by(self, distance: Int) -> Pattern? {
  if @rhythm.is_monthly() {
    return Pattern { ..self, offset: try ShiftDays.of(@offset + distance) }
  }

  Pattern { ..self, anchor: try Day.of(@anchor + distance) }
}

// The same rhythm, as though one visit's date had been entered as that many days later.
pub fn Pattern.led_by(self, visit: VisitNumber, distance: Int) -> Pattern? {
  Pattern { rhythm: @rhythm, anchor: try Day.of(@day_of(visit) + distance), anchor_visit: visit }
}

// What all of a pattern's visits have in common. Weekdays and weeks are counted from 0.
pub type UsualDay = weekday(Int) | weekday_in_week(weekday: Int, week: Int) | date(Int) | varies

// An offset can carry a monthly visit into another week, or over a month's end.
pub fn Pattern.usual_day(self) -> UsualDay {
  (weekday, date) = (days.weekday(@anchor + @offset), Int(days.date(@anchor).day))
  match @rhythm {
    :monthly_weekday if @offset == 0 => :weekday_in_week(weekday, week_of_month(@anchor))
    :monthly_date if @offset == 0 => :date(date)
    :monthly_date if is_in_every_month(date) and is_in_every_month(date + @offset) =>
      :date(date + @offset)
    :monthly_date => :varies
    else => :weekday(weekday)
  }
}

fn is_in_every_month(date: Int) -> Bool { 1 <= date <= 28 }

// Whether entering this visit's day would give the same pattern, which a last Friday that's also
// the fourth wouldn't. No day gives an offset, so then one is as good as another.
pub fn Pattern.is_typical(self, day: Day) -> Bool {
  @offset != 0 or Pattern { ..self, anchor: day }.usual_day() == @usual_day()
}

// `day_of` panics for a number that's beyond the calendar, and there's no such visit.
pub spec fn Pattern.has_visit(self, number: Int, day: Int) -> Bool {
  @day_of(number) returns _ and @day_of(number) == day
}
