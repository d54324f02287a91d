// All of a plan's vaccines together. They go on the same trips, and each follows its own course.
import ./forecast { Forecast, Outlook, Stop }
import ./plan { Name, Plan }
import ./trips { Outcome, VillageVisit }
import ./waits { Cause }

// There's a forecast for each vaccine, in the plan's order.
pub data Joint { forecasts: List<Forecast> }

// A planned visit in the year. `stops` has what it comes to for each vaccine, in the plan's order.
// They count the same children, so their counts mustn't be added up.
pub type JointStop {
  pub readonly visit: VillageVisit,
  pub readonly outcome: Outcome,
  pub readonly previous_trip: Int?,
  pub readonly next_trip: Int?,
  pub readonly stops: List<Stop>,
}
  claim every stop in @stops { stop.visit == @visit and stop.outcome == @outcome }

pub fn of_plan(plan: Plan) -> Joint {
  require plan.has_distinct_villages()
  claim result.forecasts.map(own => own.vaccine) == plan.vaccines

  // Each is what the vaccine would have alone, so all that `of_vaccine` claims holds of it.
  claim every at, vaccine in plan.vaccines {
    result.forecasts[at] == forecast.of_vaccine(plan.with_only(vaccine), vaccine)
  }

  Joint {
    forecasts: plan.vaccines.map(vaccine => forecast.of_vaccine(plan.with_only(vaccine), vaccine)),
  }
}

// Whatever other vaccines are added, changed or removed, one that stays has the same forecast.
pub proof fn no_vaccine_alters_another(plan: Plan, changed: Plan, from: Int, to: Int) {
  require plan.has_distinct_villages() and changed == Plan { ..plan, vaccines: changed.vaccines }
  require plan.vaccines.get(from) is some(kept) and changed.vaccines.get(to) == kept
  claim if of_plan(plan) returns earlier {
    if of_plan(changed) returns later { later.forecasts[to] == earlier.forecasts[from] }
  }
}

// A village's outlook for each vaccine. There are none if it isn't in the plan.
pub fn Joint.outlooks(self, village: Int) -> List<Outlook> {
  @forecasts.filter_map(own => own.outlook(village))
}

// A village's visits, earliest first.
pub fn Joint.stops_in(self, village: Int) -> List<JointStop> {
  outlook = @forecasts.first()?.outlook(village) else return []
  outlook.stops.map(stop => @joined_with(stop))
}

pub fn Joint.stop(self, village: Int, number: Int) -> JointStop? {
  @joined_with(try @forecasts.first()?.outlook(village)?.stop(number))
}

fn Joint.joined_with(self, first: Stop) -> JointStop {
  // No vaccine is left out, and each has its own forecast's figures for this very visit.
  claim result.stops.size == @forecasts.size and every at, stop in result.stops {
    any outlook in @forecasts[at].outlooks { outlook.stops.has(stop) }
  }

  (visit, outcome) = (first.visit, first.outcome)
  stops = @forecasts.map(own => {
    own.outlook(visit.village)?.stops.first_where(it => it.visit == visit and it.outcome == outcome)
      else panic("the vaccines go on the same trips")
  })

  JointStop {
    visit,
    outcome,
    previous_trip: first.previous_trip,
    next_trip: first.next_trip,
    stops,
  }
}

// What has gone wrong with a visit, if anything has for any vaccine.
pub fn JointStop.problem(self) -> Cause? {
  claim (result is none) == every stop in @stops { stop.problem() is none }
  claim if @outcome == :made {
    (result == :too_soon) == any stop in @stops { stop.turned_away is not none }
  }

  @stops.first_where(stop => stop.problem() is not none)?.problem()
}

// The vaccines that it has gone wrong for.
pub fn JointStop.troubled(self) -> List<Name> {
  @stops.filter(stop => stop.problem() is not none).map(stop => stop.vaccine)
}

pub fn JointStop.has_been_made(self, today: Int) -> Bool {
  @outcome == :made and @visit.day < today
}
