// Small plans for the tests. They start on Friday 1 January 2027.
import ./course { Course, Dose }
import ./days { Day }
import ./forecast { Forecast }
import ./patterns { Rhythm }
import ./plan { Closure, MonthlyBirths, Plan, Vaccine, Village }
import ./schedule { Schedule }

pub fn on(month: Int, day_of_month: Int) -> Day { days.of(2027, month, day_of_month) }

pub fn village(id: Int, rhythm: Rhythm, anchor: Day, births: MonthlyBirths = 10) -> Village {
  Village { id, name: "Village {id}", monthly_births: births, schedule: Schedule(rhythm, anchor) }
}

pub fn plan_of(villages: List<Village>, closures: List<Closure> = []) -> Plan {
  vaccine = Vaccine {
    id: 1,
    name: "Penta",
    course: course.six_ten_fourteen(),
    vial_size: 10,
    spare_percent: 10,
  }

  Plan { start: on(1, 1), vaccines: [vaccine], villages, closures }
}

// The forecast of a plan that has one vaccine.
pub fn sole_forecast(plan: Plan) -> Forecast {
  [vaccine] = plan.vaccines else panic("it has several")
  forecast.of_vaccine(plan, vaccine)
}

fn course_of(ages_in_weeks: [Int], gap_in_weeks: Int = 4) -> Course {
  Course { doses: ages_in_weeks.map(age => Dose { min_age: 7 * age, min_gap: 7 * gap_in_weeks }) }
}

pub const pentavalent = Vaccine {
  id: 1,
  name: "Pentavalent",
  course: course_of([6, 10, 14]),
  vial_size: 10,
  spare_percent: 10,
}

pub const measles = Vaccine {
  id: 2,
  name: "Measles-rubella",
  course: course_of([39, 65]),
  vial_size: 10,
  spare_percent: 25,
}

pub const bcg = Vaccine {
  id: 3,
  name: "BCG",
  course: course_of([0]),
  vial_size: 20,
  spare_percent: 50,
}

pub const pcv = Vaccine { ..pentavalent, id: 4, name: "PCV", vial_size: 4, spare_percent: 5 }

pub const trial = Vaccine {
  id: 5,
  name: "Trial",
  course: course_of([14, 19], gap_in_weeks: 5),
  vial_size: 5,
  spare_percent: 10,
}
