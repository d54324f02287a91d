// Says what comes of a visit, in the past tense once its day has gone.
import ../rules/days
import ../rules/forecast { Report, TurnedAway }
import ../rules/joint { JointReport }
import ./words

pub fn verdict(joint: JointReport, today: Int) -> Text {
  if joint.reports is [only] and only.turned_away is some(turned_away) {
    return "{words.day_count(turned_away.days_short)} too soon."
  }

  if joint.problem() == :too_soon { return "Too soon for {words.list(joint.troubled())}." }
  is_past = joint.visit.day < today
  match joint.outcome {
    :made => "This trip {tense(is_past, "goes", "went")} ahead."
    :road_closed => "The road {tense(is_past, "is", "was")} closed."
    :bike_taken => "The motorbike {tense(is_past, "has", "had")} another trip that day."
  }
}

// With several vaccines it counts no children, since each vaccine has its own `remarks`.
pub fn explanation(joint: JointReport, today: Int) -> Text {
  if joint.reports is [only] { return "{consequence(only, today)}{near_miss(only, today)}" }

  is_past = joint.visit.day < today
  chance = next_chance(joint.reports[0], today)
  if joint.problem() == :too_soon {
    "{gap_not_passed(is_past)}. {chance}"
  } else if joint.reports.all(report => report.due.sum() == 0) {
    "Nobody {tense(is_past, "is", "was")} due."
  } else if joint.outcome != :made {
    "The children {tense(is_past, "will stay", "stayed")} due. {chance}"
  } else if joint.reports.any(report => report.given < report.due.sum()) {
    "Those who {tense(is_past, "don't come stay", "didn't come stayed")} due. {chance}"
  } else {
    chance
  }
}

// What there is to say of one vaccine among several, besides its counts.
pub fn remarks(report: Report, today: Int) -> Text {
  if report.turned_away is some(TurnedAway { children, days_short }) {
    return "{words.day_count(days_short)} too soon for {words.children(children)}."
  }

  if report.outcome != :made { return "" }
  var sentences = List<Text>()
  if report.given < report.due.sum() {
    sentences.push("About {report.given} {tense(report.visit.day < today, "will come", "came")}.")
  }

  if report.nearly_due > 0 {
    sentences.push("Up to a week too early for {report.nearly_due}.")
  }

  sentences.join(" ")
}

fn consequence(report: Report, today: Int) -> Text {
  (due, is_past) = (report.due.sum(), report.visit.day < today)
  if report.turned_away is some(turned_away) {
    "{gap_not_passed(is_past)} for {words.children(turned_away.children)}. {next_chance(report, today)}"
  } else if due == 0 {
    "Nobody {tense(is_past, "is", "was")} due."
  } else if report.outcome != :made {
    "{words.children(due)} {tense(is_past, "will stay", "stayed")} due. {next_chance(report, today)}"
  } else if report.given < due {
    "Of {words.children(due)} due, about {report.given} {tense(is_past, "will come", "came")}. "
      + "The rest {tense(is_past, "stay", "stayed")} due for the next trip."
  } else {
    "{words.children(due)} {tense(is_past, "will be", if due == 1 { "was" } else { "were" })} due."
  }
}

fn gap_not_passed(is_past: Bool) -> Text {
  "The gap since the last dose {tense(is_past, "hasn't", "hadn't")} passed"
}

// Some child is nearly always a little too young, so this is mentioned but isn't marked as a
// problem.
fn near_miss(report: Report, today: Int) -> Text {
  if report.problem() is not none or report.nearly_due == 0 { return "" }
  it_is = tense(report.visit.day < today, "It's", "It was")
  too_early = " {it_is} up to a week too early for {words.children(report.nearly_due)}"
  next = report.next_trip else return "{too_early}. {next_chance(report, today)}"
  "{too_early}, whose next chance {tense(next < today, "is", "was")} {later_date(next, report)}."
}

// A past visit's next chance may be still to come.
fn next_chance(report: Report, today: Int) -> Text {
  next = report.next_trip else return "No trip gets through for over a year."
  later = "{words.day_count(next - report.visit.day)} later, on {later_date(next, report)}"
  "The next chance {tense(next < today, "is", "was")} {later}."
}

// Without its year, a date that's a year or more away would be taken for a nearer one.
fn later_date(next: Int, report: Report) -> Text {
  if next - report.visit.day < 365 { days.label(next) } else { days.full_label(next) }
}

fn tense(is_past: Bool, coming: Text, past: Text) -> Text {
  if is_past { past } else { coming }
}
