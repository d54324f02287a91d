// All of a plan's vaccines together. They go on the same trips, and each follows its own course.
import ./forecast { Forecast }
import ./plan { Plan, Vaccine }

// There's a forecast for each vaccine, in the plan's order.
pub data Joint { forecasts: List<Forecast> }

pub fn of_plan(plan: Plan) -> Joint {
  require plan.has_distinct_villages()
  claim result.forecasts.map(own => own.vaccine) == plan.vaccines

  // Each is what the vaccine would have alone, so all that `of_vaccine` claims holds of it.
  claim every at, vaccine in plan.vaccines {
    result.forecasts[at] == forecast.of_vaccine(plan.with_only(vaccine), vaccine)
  }

  Joint {
    forecasts: plan.vaccines.map(vaccine => forecast.of_vaccine(plan.with_only(vaccine), vaccine)),
  }
}

// Whatever other vaccines are added, changed or removed, one that stays has the same forecast.
pub proof fn no_vaccine_alters_another(plan: Plan, changed: Plan, from: Int, to: Int) {
  require plan.has_distinct_villages() and changed == Plan { ..plan, vaccines: changed.vaccines }
  require plan.vaccines.get(from) is some(kept) and changed.vaccines.get(to) == kept
  claim of_plan(changed).forecasts[to] == of_plan(plan).forecasts[from]
}
