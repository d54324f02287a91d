// Small schedules for the tests, and ways to generate them.
import time
import ./days { Span }
import ./patterns { Rhythm }
import ./schedule { Reach, Schedule, Visit }

pub const spring = Span { first: days.of(2027, 1, 1), last: days.of(2027, 4, 30) }
pub const some_years = Span { first: days.of(2024, 1, 1), last: days.of(2030, 12, 31) }

pub type Small = Int where 0 <= it <= 12
pub type DayOfYear = Int where 0 <= it < 365
pub type Distance = Int where -365 <= it <= 365
pub type Edit = move(Small, DayOfYear, Reach) | change(from: DayOfYear, Rhythm, anchor: DayOfYear)

pub fn from_january(rhythm: Rhythm, day_of_month: Int) -> Schedule {
  Schedule(rhythm, days.of(2027, 1, day_of_month))
}

pub fn from_march(schedule: Schedule?, rhythm: Rhythm, day_of_month: Int) -> Schedule? {
  (try schedule).changed_from(days.of(2027, 3, 1), rhythm, days.of(2027, 3, day_of_month))
}

pub fn after_edits(first_rhythm: Rhythm, edits: [Edit]) -> Schedule {
  var schedule = from_january(first_rhythm, 31)
  for step in edits[..min(edits.size, 8)] {
    schedule = match step {
      :move(number, offset, reach) => {
        if schedule.dropped.has(number) { continue }
        schedule.moved(number, spring.first + offset, reach) else panic("refused")
      }
      :change(from, rhythm, anchor) => schedule.changed_from(
        spring.first + from,
        rhythm,
        spring.first + anchor,
      ) else panic("refused")
    }
  }

  schedule
}

// One of the visits that are on the calendar, or soon after it.
pub fn pick(schedule: Schedule, count: Small) -> Visit {
  schedule.visits_in(Span { ..some_years, first: spring.first })[count]
}

// Whether a day fits the rhythm, going by the calendar alone.
pub fn fits(rhythm: Rhythm, anchor: Int, day: Int) -> Bool {
  (wanted, date) = (time.Date.from_day_number(anchor), time.Date.from_day_number(day))
  days_left = time.days_in_month(date.year, date.month) - date.day
  match rhythm {
    :monthly_date => date.day == wanted.day or (date.day < wanted.day and days_left == 0)
    :monthly_weekday => date.weekday() == wanted.weekday()
      and if wanted.day > 28 {
        days_left < 7
      } else {
        date.day.ceil_div(7) == wanted.day.ceil_div(7)
      }
    else => (day - anchor) % (7 * weeks_between(rhythm)) == 0
  }
}

// This goes by the words that the nurse chooses from.
fn weeks_between(rhythm: Rhythm) -> Int {
  rhythm.label.words().list().filter_map(word => word.to_int()).first() else 1
}
