// All of a plan's vaccines together. They go on the same trips, and each follows its own course.
import ./forecast { Forecast, Outlook, Report }
import ./plan { Name, Plan }
import ./trips { Outcome, VillageVisit }
import ./waits { Cause }

// There's a forecast for each vaccine, in the plan's order.
pub data Joint { forecasts: List<Forecast> }

// What comes of a visit in the year. `reports` has one for each vaccine, in the plan's order. They
// count the same children, so their counts mustn't be added up.
pub type JointReport {
  pub readonly visit: VillageVisit,
  pub readonly outcome: Outcome,
  pub readonly previous_trip: Int?,
  pub readonly next_trip: Int?,
  pub readonly reports: List<Report>,
}
  claim every report in @reports { report.visit == @visit and report.outcome == @outcome }

pub fn of_plan(plan: Plan) -> Joint {
  require plan.has_distinct_villages()
  claim result.forecasts.map(own => own.vaccine) == plan.vaccines

  // Each is what the vaccine would have alone, so all that `of_vaccine` claims holds of it.
  claim every at, vaccine in plan.vaccines {
    result.forecasts[at] == forecast.of_vaccine(plan.with_only(vaccine), vaccine)
  }

  Joint {
    forecasts: plan.vaccines.map(vaccine => forecast.of_vaccine(plan.with_only(vaccine), vaccine)),
  }
}

// Whatever other vaccines are added, changed or removed, one that stays has the same forecast.
pub proof fn no_vaccine_alters_another(plan: Plan, changed: Plan, from: Int, to: Int) {
  require plan.has_distinct_villages() and changed == Plan { ..plan, vaccines: changed.vaccines }
  require plan.vaccines.get(from) is some(kept) and changed.vaccines.get(to) == kept
  claim if of_plan(plan) returns earlier {
    if of_plan(changed) returns later { later.forecasts[to] == earlier.forecasts[from] }
  }
}

// A village's outlook for each vaccine. There are none if it isn't in the plan.
pub fn Joint.outlooks(self, village: Int) -> List<Outlook> {
  @forecasts.filter_map(own => own.outlook(village))
}

// A village's visits, earliest first.
pub fn Joint.reports_in(self, village: Int) -> List<JointReport> {
  outlook = @forecasts.first()?.outlook(village) else return []
  outlook.reports.map(report => @joined_with(report))
}

pub fn Joint.report(self, village: Int, number: Int) -> JointReport? {
  @joined_with(try @forecasts.first()?.outlook(village)?.report(number))
}

fn Joint.joined_with(self, first: Report) -> JointReport {
  // No vaccine is left out, and each has its own forecast's figures for this very visit.
  claim result.reports.size == @forecasts.size and every at, report in result.reports {
    any outlook in @forecasts[at].outlooks { outlook.reports.has(report) }
  }

  (visit, outcome) = (first.visit, first.outcome)
  reports = @forecasts.map(own => {
    own.outlook(visit.village)?.reports
        .first_where(it => it.visit == visit and it.outcome == outcome)
      else panic("the vaccines go on the same trips")
  })

  JointReport {
    visit,
    outcome,
    previous_trip: first.previous_trip,
    next_trip: first.next_trip,
    reports,
  }
}

// What has gone wrong with a visit, if anything has for any vaccine.
pub fn JointReport.problem(self) -> Cause? {
  claim (result is none) == every report in @reports { report.problem() is none }
  claim if @outcome == :made {
    (result == :too_soon) == any report in @reports { report.turned_away is not none }
  }

  @reports.first_where(report => report.problem() is not none)?.problem()
}

// The vaccines that it has gone wrong for.
pub fn JointReport.troubled(self) -> List<Name> {
  @reports.filter(report => report.problem() is not none).map(report => report.vaccine)
}

pub fn JointReport.has_been_made(self, today: Int) -> Bool {
  @outcome == :made and @visit.day < today
}
