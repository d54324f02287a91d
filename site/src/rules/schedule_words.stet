// A schedule in words. They name only the days that its visits are really on.
import ./days { Span, weekday_names }
import ./patterns { Pattern, Rhythm }
import ./schedule { Run, Schedule }

// For a village's heading: the span's last pattern, and when it takes over if there's another
// before it. It names no days if visits have been moved off them, as in "Monthly, 2 moved".
pub fn heading(schedule: Schedule, span: Span) -> Text {
  runs = schedule.runs_in(span)
  pattern = runs.last()?.pattern else schedule.latest.value
  since = if runs is [_, .., last] { ", from {days.short_label(last.days.first)}" } else { "" }
  moved = schedule.count_moved_in(span)
  if moved == 0 { return "{of_pattern(pattern)}{since}" }
  "{how_often(pattern.rhythm)}{since}, {moved} moved"
}

// For a village's form: each of the patterns in turn, and when it ends or begins.
pub fn in_full(schedule: Schedule) -> Text {
  if schedule.earlier.is_empty() { return of_pattern(schedule.latest.value) }
  schedule.runs_in(days.all_time).map(run => "{of_pattern(run.pattern)}, {when(run)}").join(". ")
}

fn when(run: Run) -> Text {
  if run.is_latest {
    "from {days.label_with_year(run.days.first)}"
  } else {
    "until {days.label_with_year(run.days.last)}"
  }
}

// As in "Every 4 weeks, Tuesdays" or "Second Tuesday of the month".
fn of_pattern(pattern: Pattern) -> Text {
  match pattern.usual_day() {
    :weekday(weekday) => "{how_often(pattern.rhythm)}, {weekday_names[weekday]}s"
    :weekday_in_week(weekday, week) => "{week_name(week)} {weekday_names[weekday]} of the month"
    :date(date) => "Day {date} of the month"
    :varies => how_often(pattern.rhythm)
  }
}

fn how_often(rhythm: Rhythm) -> Text {
  if rhythm.is_monthly() { "Monthly" } else { rhythm.label }
}

table week_name(week: Int) -> Str {
  0    => "First"
  1    => "Second"
  2    => "Third"
  3    => "Fourth"
  else => "Last"
}
