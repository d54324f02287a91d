// Small plans for the tests. They start on Friday 1 January 2027.
import ./course
import ./days { Day }
import ./plan { Closure, MonthlyBirths, Plan, Vaccine, Village }
import ./schedule { Rhythm, Schedule }

pub fn on(month: Int, day_of_month: Int) -> Day { days.of(2027, month, day_of_month) }

pub fn village(id: Int, rhythm: Rhythm, anchor: Day, births: MonthlyBirths = 10) -> Village {
  Village {
    id,
    name: "Village {id}",
    monthly_births: births,
    schedule: Schedule { rhythm, anchor },
  }
}

pub fn plan_of(villages: List<Village>, closures: List<Closure> = []) -> Plan {
  vaccine = Vaccine {
    id: 1,
    name: "Penta",
    course: course.six_ten_fourteen(),
    vial_size: 10,
    spare_percent: 10,
  }

  Plan { start: on(1, 1), vaccines: [vaccine], villages, closures }
}
