// Puts the rules together, to say what a plan leads to for one vaccine, in each village and at each
// visit.
//
// A visit gathers facts on its way here, and has a name at each stage:
//
//   schedule.Visit       Its number and its day.
//   trips.VillageVisit   That, and its village.
//   trips.Attempt        That, and whether it's made, or is lost to a closure or a clash.
//   progress.Tally       That, and how many children are due for one vaccine and have it.
//   Report               That, and what to pack, who just misses it, and their next chance.
//   joint.JointReport    A Report for each of the plan's vaccines.
//
// A trip, as in `trips.Trip`, is always a visit that's made.
import ./births
import ./days { Span, is_first_of_month, month_number }
import ./delay { Delay }
import ./packing { Pack }
import ./plan { Closure, Name, Plan, Vaccine, Village }
import ./progress { Tally, matches }
import ./register { Register, count_born_by }
import ./trips { Attempt, Outcome, VillageVisit, can_reach, is_road_closed, is_visit_to }
import ./waits { Cause, Wait, near_miss_days }

part proofs/forecast

// To judge the year's last visit, it takes a week for children to come due, and another to see
// whether they're then left waiting.
const look_ahead_days = 2 * near_miss_days

pub data TurnedAway { children: Int, days_short: Int }

// What comes of a visit in the year, for one vaccine. `due` has a count for each dose.
// `previous_trip` is in the year, and `next_trip` is none only if there's none for over a year.
// `nearly_due` counts the children, born by then, who come due in the week after it, and are left
// to wait for the next trip.
pub type Report {
  pub readonly vaccine: Name,
  pub readonly visit: VillageVisit,
  pub readonly outcome: Outcome,
  pub readonly due: List<Int>,
  pub readonly given: Int,
  pub readonly pack: Pack,
  pub readonly previous_trip: Int?,
  pub readonly next_trip: Int?,
  pub readonly turned_away: TurnedAway?,
  pub readonly nearly_due: Int,
}
  // No trip sets out with fewer doses than there are children due.
  claim @outcome != :made or @pack.doses >= @due.sum()

// What the year holds for one village.
pub type Outlook {
  pub readonly village: Village,
  pub readonly register: Register,
  pub readonly reports: List<Report>,
  pub readonly waits: List<Wait>,
  pub readonly delay: Delay,
}
  // The reports are of the village's own visits, once each and earliest first.
  claim every report in @reports { is_visit_to(@village, report.visit) }
  claim every later in 0..@reports.size {
    every earlier in 0..later { @reports[earlier].visit.comes_before(@reports[later].visit) }
  }
  // A report's children due, dose by dose, and its doses given, are those of the register.
  claim every report in @reports {
    matches(@register, report.visit.day, report.outcome, report.due, report.given)
  }
  // A visit that's made gives doses to the turnout's share of those due, to within one child.
  claim every report in @reports {
    if report.outcome == :made {
      -100 < report.given * 100 - report.due.sum() * @village.turnout < 100
    } else {
      report.given == 0
    }
  }
  // Whoever is left without a dose is still due at the next visit.
  claim every at in 1..@reports.size {
    @reports[at].due.sum() >= @reports[at - 1].due.sum() - @reports[at - 1].given
  }

pub data Forecast { vaccine: Vaccine, outlooks: List<Outlook>, delay: Delay }

pub fn of_vaccine(plan: Plan, vaccine: Vaccine) -> Forecast {
  require plan.has_distinct_villages()

  claim result.vaccine == vaccine

  // Each village has an outlook, in the plan's order.
  claim result.outlooks.map(outlook => outlook.village) == plan.villages

  // A register keeps to the ages and gaps of its course, so this ties those to what was entered.
  claim every outlook in result.outlooks { outlook.register.course == vaccine.course }

  claim every outlook in result.outlooks { outlook.has_its_births(plan.year()) }
  claim every outlook in result.outlooks { outlook.has_each_visit_in(plan.year()) }
  claim every outlook in result.outlooks { outlook.keeps_off_closed_roads(plan.closures) }
  claim every outlook in result.outlooks { outlook.has_doses_only_on_trips(plan.year()) }
  claim every outlook in result.outlooks {
    every report in outlook.reports { report.is_packed_for(vaccine) }
  }

  claim have_one_trip_a_day(result.outlooks)
  claim lose_the_motorbike_only_to_a_trip(result.outlooks)
  claim are_dosed_on_different_days(result.outlooks)

  span = span_to_play(plan, vaccine)
  all_attempts = trips.attempts_in(plan, span)
  outlooks = plan.villages.map(village => {
    proof trips.each_village_has_its_own(all_attempts, plan, span, village)
    outlook_of(
      village,
      all_attempts.filter(attempt => attempt.visit.village == village.id),
      plan,
      vaccine,
    )
  })

  proof one_motorbike_is_shared(outlooks, all_attempts, plan, span)
  Forecast { vaccine, delay: delay.combined(outlooks.map(outlook => outlook.delay)), outlooks }
}

pub fn span_to_play(plan: Plan, vaccine: Vaccine) -> Span {
  claim result.first <= plan.year().first and plan.year().last <= result.last

  year = plan.year()
  starts = plan.villages.map(village => progress.lead_in_start(village, vaccine.course, year))
  Span { first: starts.min() else year.first, last: year.last + look_ahead_days }
}

fn outlook_of(village: Village, own_attempts: [Attempt], plan: Plan, vaccine: Vaccine) -> Outlook {
  proved require trips.are_attempts_at(village, own_attempts, plan, plan.year())
  claim result.village == village and result.register.course == vaccine.course
  claim result.has_its_births(plan.year())
  claim result.has_each_visit_in(plan.year())
  claim result.keeps_off_closed_roads(plan.closures)
  claim result.has_doses_only_on_trips(plan.year())
  claim every report in result.reports { report.is_packed_for(vaccine) }
  claim result.has_reports_for(own_attempts, plan.year())
  claim result.is_visited_only_by(own_attempts)

  year = plan.year()
  followed = progress.of_village(village, vaccine.course, own_attempts, year)
  period = Span { ..year, last: year.last + look_ahead_days }
  all_waits = waits.in_register(followed.register, own_attempts, period)
  higher = plan.villages[..plan.villages.find(village) else panic("the village is in the plan")]
  next_year = trips.first_made_after(year.last, village, higher, plan.closures)
  reports = followed.tallies.map(tally => {
    report_of(tally, year, vaccine, own_attempts, all_waits, next_year)
  })

  proof reports_follow_the_attempts(reports, own_attempts, village, plan)
  Outlook {
    village,
    reports,
    delay: delay.of_waits(all_waits, year, 12 * village.monthly_births),
    waits: all_waits,
    register: followed.register,
  }
}

// `next_year` is the day of the village's first trip after the year.
fn report_of(
  tally: Tally,
  year: Span,
  vaccine: Vaccine,
  attempts: [Attempt],
  waits: [Wait],
  next_year: Int?,
) -> Report {
  claim result.visit == tally.attempt.visit and result.outcome == tally.attempt.outcome
  claim result.due == tally.due and result.given == tally.given
  claim result.is_packed_for(vaccine)

  Attempt { visit, outcome } = tally.attempt
  made_days = attempts.filter(attempt => attempt.outcome == :made).map(attempt => attempt.visit.day)
  next_trip = made_days.first_where(day => day > visit.day) else next_year
  Report {
    vaccine: vaccine.name,
    visit,
    outcome,
    due: tally.due,
    given: tally.given,
    pack: packing.for_children(if outcome == :made { tally.due.sum() } else { 0 }, vaccine),
    previous_trip: made_days.last_where(day => year.first <= day < visit.day),
    next_trip,
    turned_away: turned_away_at(visit, waits),
    nearly_due: nearly_due_at(visit, next_trip, waits),
  }
}

fn turned_away_at(visit: VillageVisit, waits: [Wait]) -> TurnedAway? {
  caused = waits.filter(wait => wait.cause == :too_soon and wait.visit == visit.number)
  all_due = try caused.map(wait => wait.span.first).max()
  TurnedAway { children: caused.sum(wait => wait.children), days_short: all_due - visit.day }
}

fn nearly_due_at(visit: VillageVisit, next_trip: Int?, waits: [Wait]) -> Int {
  week_later = visit.day + near_miss_days
  week_after = Span { first: visit.day + 1, last: min(week_later, next_trip else week_later) }
  waits.sum(wait => {
    is_near = wait.cause == :spacing and week_after.has(wait.span.first)
    if is_near and wait.born <= visit.day { wait.children } else { 0 }
  })
}

// What has gone wrong with a visit, if anything has.
pub fn Report.problem(self) -> Cause? {
  match @outcome {
    :road_closed => :closure
    :bike_taken => :clash
    :made => if @turned_away is none { none } else { :too_soon }
  }
}

pub fn Outlook.report(self, number: Int) -> Report? {
  @reports.first_where(report => report.visit.number == number)
}

pub fn Forecast.outlook(self, village: Int) -> read Outlook? {
  @outlooks.first_where(outlook => outlook.village.id == village)
}

// Every village's visits, earliest first.
pub fn Forecast.reports(self) -> List<Report> {
  @outlooks.flat_map(outlook => outlook.reports).sorted_by(report => report.visit.day)
}

// The rest of this file spells out what `of_vaccine` claims.

// The children who are born in the year are added to those carried over, and all stay counted.
pub spec fn Outlook.has_its_births(self, year: Span) -> Bool {
  every day in year.first..=year.last {
    born = count_born_by(@register.groups, day) - count_born_by(@register.groups, year.first - 1)
    months = month_number(day + 1) - month_number(year.first)
    born == births.count_by(births.during(year, @village.monthly_births), day)
      and (not is_first_of_month(day + 1) or born == months * @village.monthly_births)
  }
}

// Each of the village's visits in the year has a report, and no other does.
pub spec fn Outlook.has_each_visit_in(self, year: Span) -> Bool {
  (every report in @reports { year.has(report.visit.day) }) and every visit: VillageVisit {
    if is_visit_to(@village, visit) and year.has(visit.day) {
      any report in @reports { report.visit == visit }
    }
  }
}

// A visit is lost to a closure just if its road is closed. Even before the year, no dose is counted
// but on a day when the village has a visit and its road is open.
pub spec fn Outlook.keeps_off_closed_roads(self, closures: [Closure]) -> Bool {
  (every report in @reports {
    (report.outcome == :road_closed) == is_road_closed(closures, @village.id, report.visit.day)
  })
    and every group in @register.groups {
      every day in group.doses { can_reach(@village, closures, day) }
    }
}

pub spec fn Outlook.has_doses_only_on_trips(self, year: Span) -> Bool {
  every group in @register.groups {
    every day in group.doses {
      day < year.first or any report in @reports { report.is_made_on(day) }
    }
  }
}

// A trip has whole vials for the children due and the spare, rounded as the vaccine says.
pub spec fn Report.is_packed_for(self, vaccine: Vaccine) -> Bool {
  children = if @outcome == :made { @due.sum() } else { 0 }
  @vaccine == vaccine.name and @pack.is_right_for(children, vaccine)
}

// The motorbike is never in two places on one day.
pub spec fn have_one_trip_a_day(outlooks: [Outlook]) -> Bool {
  every outlook in outlooks {
    every other in outlooks {
      every report in outlook.reports {
        every rival in other.reports {
          if report.outcome == :made and rival.is_made_on(report.visit.day) {
            rival.visit == report.visit
          }
        }
      }
    }
  }
}

// Even before the year, no two villages have doses counted on one day.
pub spec fn are_dosed_on_different_days(outlooks: [Outlook]) -> Bool {
  every outlook in outlooks {
    every other in outlooks {
      every day in outlook.register.visit_days {
        other.village.id == outlook.village.id or not other.register.visit_days.has(day)
      }
    }
  }
}

// A visit is only refused the motorbike if another really has it.
pub spec fn lose_the_motorbike_only_to_a_trip(outlooks: [Outlook]) -> Bool {
  every outlook in outlooks {
    every report in outlook.reports {
      report.outcome != :bike_taken or have_trip_on(outlooks, report.visit.day)
    }
  }
}

spec fn have_trip_on(outlooks: [Outlook], day: Int) -> Bool {
  any outlook in outlooks {
    any report in outlook.reports { report.is_made_on(day) }
  }
}

spec fn Report.is_made_on(self, day: Int) -> Bool { @outcome == :made and @visit.day == day }

spec fn Report.attempt(self) -> Attempt { Attempt { visit: @visit, outcome: @outcome } }

spec fn Outlook.is_visited_only_by(self, attempts: [Attempt]) -> Bool {
  every day in @register.visit_days {
    any attempt in attempts {
      attempt.visit.village == @village.id and attempt.is_made_on(day)
    }
  }
}

// The reports are just those of the attempts at this village in the year.
spec fn Outlook.has_reports_for(self, attempts: [Attempt], year: Span) -> Bool {
  (every report in @reports {
    attempts.has(report.attempt()) and year.has(report.visit.day)
  })
    and every attempt in attempts {
      if attempt.visit.village == @village.id and year.has(attempt.visit.day) {
        any report in @reports { report.attempt() == attempt }
      }
    }
}
