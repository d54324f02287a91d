// Says what comes of a visit, in the past tense once its day has gone.
import ../rules/days
import ../rules/forecast { Stop }
import ./words

pub fn verdict(stop: Stop, today: Int) -> Text {
  if stop.turned_away is some(turned_away) {
    return "{words.day_count(turned_away.days_short)} too soon."
  }

  is_past = stop.visit.day < today
  match stop.outcome {
    :made => "This trip {tense(is_past, "goes", "went")} ahead."
    :road_closed => "The road {tense(is_past, "is", "was")} closed."
    :bike_taken => "The motorbike {tense(is_past, "has", "had")} another trip that day."
  }
}

pub fn consequence(stop: Stop, today: Int) -> Text {
  (due, is_past) = (stop.due.sum(), stop.visit.day < today)
  if stop.turned_away is some(turned_away) {
    "{gap_not_passed(is_past)} for {words.children(turned_away.children)}. {next_chance(stop, today)}"
  } else if due == 0 {
    "Nobody {tense(is_past, "is", "was")} due."
  } else if stop.outcome != :made {
    "{words.children(due)} {tense(is_past, "will stay", "stayed")} due. {next_chance(stop, today)}"
  } else if stop.given < due {
    "Of {words.children(due)} due, about {stop.given} {tense(is_past, "will come", "came")}. "
      + "The rest {tense(is_past, "stay", "stayed")} due for the next trip."
  } else {
    "{words.children(due)} {tense(is_past, "will be", if due == 1 { "was" } else { "were" })} due."
  }
}

fn gap_not_passed(is_past: Bool) -> Text {
  "The gap since the last dose {tense(is_past, "hasn't", "hadn't")} passed"
}

// Some child is nearly always a little too young, so this is mentioned but isn't marked as a
// problem.
pub fn near_miss(stop: Stop, today: Int) -> Text {
  if stop.problem() is not none or stop.nearly_due == 0 { return "" }
  it_is = tense(stop.visit.day < today, "It's", "It was")
  too_early = " {it_is} up to a week too early for {words.children(stop.nearly_due)}"
  next = stop.next_trip else return "{too_early}. {next_chance(stop, today)}"
  "{too_early}, whose next chance {tense(next < today, "is", "was")} {later_date(next, stop)}."
}

// A past visit's next chance may be still to come.
fn next_chance(stop: Stop, today: Int) -> Text {
  next = stop.next_trip else return "No trip gets through for over a year."
  later = "{words.day_count(next - stop.visit.day)} later, on {later_date(next, stop)}"
  "The next chance {tense(next < today, "is", "was")} {later}."
}

// Without its year, a date that's a year or more away would be taken for a nearer one.
fn later_date(next: Int, stop: Stop) -> Text {
  if next - stop.visit.day < 365 { days.label(next) } else { days.full_label(next) }
}

fn tense(is_past: Bool, coming: Text, past: Text) -> Text { if is_past { past } else { coming } }
