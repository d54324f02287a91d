// Days as whole numbers, counted from 1 January 1970, which makes ages and gaps plain sums. This
// file turns them into dates and words.
import time

// A day that a plan can hold, from 2000 to 2099.
pub type Day = Int where 10_957 <= it <= 47_481, "Choose a date from 2000 to 2099."

// The days from `first` to `last`, including both.
pub data Span { first: Int, last: Int }

pub fn Span.has(self, day: Int) -> Bool { @first <= day <= @last }

pub fn Span.length(self) -> Int { @last - @first + 1 }

// The day of the span that's closest to this one.
pub fn Span.nearest(self, day: Int) -> Int { day.clamp(@first, @last) }

// How many days are in both spans.
pub fn Span.overlap(self, other: Span) -> Int {
  max(0, min(@last, other.last) - max(@first, other.first) + 1)
}

// Every day that can matter to a plan: those that it can hold, and the years that are played to
// either side of them. It's from 1990 to 2109.
pub const all_time = Span { first: 7_305, last: 51_133 }

// A visit is past if its day is before today.
pub fn past(today: Int) -> Span { Span { ..all_time, last: today - 1 } }

// 1 January of the year 0, where Stet's calendar begins.
const earliest_day = -719_528

pub const weekday_names: List<Text> = [
  "Monday", "Tuesday", "Wednesday", "Thursday", "Friday", "Saturday", "Sunday",
]

const month_names: List<Text> = [
  "January", "February", "March", "April", "May", "June", "July", "August", "September",
  "October", "November", "December",
]

pub fn date(day: Int) -> time.Date { time.Date.from_day_number(day) }

// It's none for a date that's blank, or that a plan can't hold.
pub fn from_date(entered: time.Date?) -> Day? { Day.of((try entered).day_number()) }

pub fn of(year: Int, month: Int, day_of_month: Int) -> Int {
  (time.Date.of(year, month, day_of_month) else panic("there's no such date")).day_number()
}

// The month that a day is in, by Stet's own calendar, as a count from January of the year 0.
pub spec fn month_number(day: Int) -> Int {
  opaque

  on_calendar = time.date_of_epoch_day(day)
  if day < earliest_day { 0 } else { on_calendar.year * 12 + on_calendar.month }
}

pub spec fn is_first_of_month(day: Int) -> Bool { month_number(day) == month_number(day - 1) + 1 }

// The span is `count` whole months, from the one that has this number.
pub spec fn Span.is_months(self, number: Int, count: Int) -> Bool {
  is_first_of_month(@first)
    and month_number(@first) == number
    and is_first_of_month(@last + 1)
    and month_number(@last + 1) == number + count
}

pub proof fn months_are_in_order(earlier: Int, later: Int) {
  about month_number(earlier), month_number(later)
  claim if earlier <= later { month_number(earlier) <= month_number(later) }
}

proof fn months_begin_on_the_first(day: time.DayNumber) {
  about is_first_of_month(day)
  claim is_first_of_month(day) == (time.date_of_epoch_day(day).day == 1)

  time.date_round_trip_from_day(day)
  time.date_round_trip_from_day(day - 1)
}

// The same date some months later, or the last of that month if it's too short.
pub fn plus_months(day: Int, months: Int) -> Int {
  claim month_number(result) == month_number(day) + months
  claim if is_first_of_month(day) { is_first_of_month(result) }

  (date(day).plus_months(months) else panic("plans stay well inside the calendar")).day_number()
}

// The whole month that a day is in.
pub fn month_of(day: Int) -> Span {
  claim result.has(day) and result.is_months(month_number(day), 1)

  first = day - date(day).day + 1
  prove time.date_of_epoch_day(first) == date(day).with_day(1)
  Span { first, last: plus_months(first, 1) - 1 }
}

// Each whole month that has a day of the span in it.
pub fn Span.months(self) -> List<Span> {
  claim if @first <= @last {
    result.size == month_number(@last) - month_number(@first) + 1
  }

  claim every at, month in result { month.is_months(month_number(@first) + at, 1) }

  var months = List<Span>(), day = @first
  while day <= @last {
    invariant month_number(day) == month_number(@first) + months.size

    month = month_of(day)
    months.push(month)
    day = month.last + 1
  }

  months
}

// Monday is 0, and Sunday is 6.
pub fn weekday(day: Int) -> Int { (day + 3).floor_mod(7) }

pub fn is_weekend(day: Int) -> Bool { weekday(day) >= 5 }

// Malawi's rains usually last from November to April.
pub fn is_rainy_season(day: Int) -> Bool { date(day).month is not 5..=10 }

pub fn weekday_name(day: Int) -> Text { weekday_names[weekday(day)] }

pub fn month_name(day: Int) -> Text { month_names[date(day).month - 1] }

pub fn short_month_name(day: Int) -> Text { month_name(day).first_bytes(3) }

// As in "March 2027".
pub fn month_label(day: Int) -> Text { "{month_name(day)} {date(day).year}" }

// As in "16 Mar".
pub fn short_label(day: Int) -> Text { "{date(day).day} {short_month_name(day)}" }

// As in "Tue 16 Mar".
pub fn label(day: Int) -> Text { "{weekday_name(day).first_bytes(3)} {short_label(day)}" }

// As in "Tue 16 Mar 2027".
pub fn full_label(day: Int) -> Text { "{label(day)} {date(day).year}" }

// As in "16 Mar 2027".
pub fn label_with_year(day: Int) -> Text { "{short_label(day)} {date(day).year}" }

// Without its years, a span of over a year would be taken for a shorter one.
pub fn Span.label(self) -> Text {
  if @first == @last { return short_label(@first) }
  if @length() > 365 {
    return "{label_with_year(@first)} to {label_with_year(@last)}"
  }

  "{short_label(@first)} to {short_label(@last)}"
}

expect Day.of(of(2000, 1, 1)) is not none and Day.of(of(1999, 12, 31)) is none
expect Day.of(of(2099, 12, 31)) is not none and Day.of(of(2100, 1, 1)) is none
expect all_time == Span { first: of(1990, 1, 1), last: of(2109, 12, 31) }
expect full_label(of(2027, 3, 16)) == "Tue 16 Mar 2027"
expect month_of(of(2028, 2, 10)).label() == "1 Feb to 29 Feb"
expect is_weekend(of(2027, 1, 9)) and not is_weekend(of(2027, 1, 8))
