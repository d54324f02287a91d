// Ages and gaps as the nurse types them. There are no months, since a month isn't a fixed number
// of days, and the difference is just what this page is about.

pub table Unit | day_count: Int {
  weeks        | 7
  days         | 1
}

pub type Count = Int where 0 <= it <= 9999, "Give a whole number."

// `count` is none while its field is blank.
pub data Length { count: Count?, unit: Unit }

pub fn of_days(days: Count) -> Length {
  claim result.in_days() == days

  if days % 7 == 0 {
    Length { count: days / 7, unit: :weeks }
  } else {
    Length { count: days, unit: :days }
  }
}

pub fn Length.in_days(self) -> Int? { (try @count) * @unit.day_count }

// As in "6 weeks" or "30 days".
pub fn label(days: Int) -> Text {
  if days % 7 == 0 { (days / 7).with_noun("week", "weeks") } else { days.with_noun("day", "days") }
}

expect [label(7), label(30), label(42)] == ["1 week", "30 days", "6 weeks"]
