// Says what comes of a visit, in the past tense once its day has gone.
import ../rules/days
import ../rules/forecast { Stop, TurnedAway }
import ../rules/joint { JointStop }
import ./words

pub fn verdict(joint: JointStop, today: Int) -> Text {
  if joint.stops is [only] and only.turned_away is some(turned_away) {
    return "{words.day_count(turned_away.days_short)} too soon."
  }

  if joint.problem() == :too_soon { return "Too soon for {words.list(joint.troubled())}." }
  is_past = joint.visit.day < today
  match joint.outcome {
    :made => "This trip {tense(is_past, "goes", "went")} ahead."
    :road_closed => "The road {tense(is_past, "is", "was")} closed."
    :bike_taken => "The motorbike {tense(is_past, "has", "had")} another trip that day."
  }
}

// With several vaccines it counts no children, since each vaccine has its own `remarks`.
pub fn explanation(joint: JointStop, today: Int) -> Text {
  if joint.stops is [only] { return "{consequence(only, today)}{near_miss(only, today)}" }

  is_past = joint.visit.day < today
  chance = next_chance(joint.stops[0], today)
  if joint.problem() == :too_soon {
    "{gap_not_passed(is_past)}. {chance}"
  } else if joint.stops.all(stop => stop.due.sum() == 0) {
    "Nobody {tense(is_past, "is", "was")} due."
  } else if joint.outcome != :made {
    "The children {tense(is_past, "will stay", "stayed")} due. {chance}"
  } else if joint.stops.any(stop => stop.given < stop.due.sum()) {
    "Those who {tense(is_past, "don't come stay", "didn't come stayed")} due. {chance}"
  } else {
    chance
  }
}

// What there is to say of one vaccine among several, besides its counts.
pub fn remarks(stop: Stop, today: Int) -> Text {
  if stop.turned_away is some(TurnedAway { children, days_short }) {
    return "{words.day_count(days_short)} too soon for {words.children(children)}."
  }

  if stop.outcome != :made { return "" }
  var sentences = List<Text>()
  if stop.given < stop.due.sum() {
    sentences.push("About {stop.given} {tense(stop.visit.day < today, "will come", "came")}.")
  }

  if stop.nearly_due > 0 {
    sentences.push("Up to a week too early for {stop.nearly_due}.")
  }

  sentences.join(" ")
}

fn consequence(stop: Stop, today: Int) -> Text {
  (due, is_past) = (stop.due.sum(), stop.visit.day < today)
  if stop.turned_away is some(turned_away) {
    "{gap_not_passed(is_past)} for {words.children(turned_away.children)}. {next_chance(stop, today)}"
  } else if due == 0 {
    "Nobody {tense(is_past, "is", "was")} due."
  } else if stop.outcome != :made {
    "{words.children(due)} {tense(is_past, "will stay", "stayed")} due. {next_chance(stop, today)}"
  } else if stop.given < due {
    "Of {words.children(due)} due, about {stop.given} {tense(is_past, "will come", "came")}. "
      + "The rest {tense(is_past, "stay", "stayed")} due for the next trip."
  } else {
    "{words.children(due)} {tense(is_past, "will be", if due == 1 { "was" } else { "were" })} due."
  }
}

fn gap_not_passed(is_past: Bool) -> Text {
  "The gap since the last dose {tense(is_past, "hasn't", "hadn't")} passed"
}

// Some child is nearly always a little too young, so this is mentioned but isn't marked as a
// problem.
fn near_miss(stop: Stop, today: Int) -> Text {
  if stop.problem() is not none or stop.nearly_due == 0 { return "" }
  it_is = tense(stop.visit.day < today, "It's", "It was")
  too_early = " {it_is} up to a week too early for {words.children(stop.nearly_due)}"
  next = stop.next_trip else return "{too_early}. {next_chance(stop, today)}"
  "{too_early}, whose next chance {tense(next < today, "is", "was")} {later_date(next, stop)}."
}

// A past visit's next chance may be still to come.
fn next_chance(stop: Stop, today: Int) -> Text {
  next = stop.next_trip else return "No trip gets through for over a year."
  later = "{words.day_count(next - stop.visit.day)} later, on {later_date(next, stop)}"
  "The next chance {tense(next < today, "is", "was")} {later}."
}

// Without its year, a date that's a year or more away would be taken for a nearer one.
fn later_date(next: Int, stop: Stop) -> Text {
  if next - stop.visit.day < 365 { days.label(next) } else { days.full_label(next) }
}

fn tense(is_past: Bool, coming: Text, past: Text) -> Text {
  if is_past { past } else { coming }
}
