// The plans that the page can start from.
import ./course
import ./days { Day }
import ./patterns { Rhythm }
import ./plan { Closure, Plan, Vaccine, Village }
import ./schedule { Schedule, Shift }

// A plan with no villages, for the calendar year that `today` is in.
pub fn blank(today: Day) -> Plan {
  vaccine = Vaccine {
    id: 1,
    name: "Pentavalent",
    course: course.six_ten_fourteen(),
    vial_size: 10,
    spare_percent: 10,
  }

  Plan { start: days.of(days.date(today).year, 1, 1), vaccines: [vaccine] }
}

// The example's visit that comes three days too soon, as its village and its number.
pub const visit_to_see_first = (1, 6)

// A made-up clinic with one of each kind of trouble. Its days are counted from the year's first
// Monday, so that it tells much the same story in any year.
pub fn clinic(today: Day) -> Plan {
  var plan = Plan { ..blank(today), is_example: true }
  monday = plan.start + (7 - days.weekday(plan.start)) % 7

  var chisale = Schedule(:every_4_weeks, monday + 8)
  chisale.shifts.push(Shift { visit: 5, days: 3, is_onward: false })
  mpando = Schedule(:monthly_weekday, monday + 9)
  nkhwazi = Schedule(:every_3_weeks, monday + 3)
  kalimba = Schedule(:every_4_weeks, monday + 14)
  thondo = Schedule(:every_6_weeks, monday + 16)

  plan.villages = [
    Village { id: 1, name: "Chisale", monthly_births: 16, schedule: chisale },
    Village { id: 2, name: "Mpando", monthly_births: 18, schedule: mpando },
    Village { id: 3, name: "Nkhwazi", monthly_births: 9, schedule: nkhwazi },
    Village { id: 4, name: "Kalimba", monthly_births: 12, turnout: 85, schedule: kalimba },
    Village { id: 5, name: "Thondo", monthly_births: 6, schedule: thondo },
  ]
  plan.closures = [
    Closure { id: 1, village: 2, first: monday + 24, last: monday + 78 },
    Closure { id: 2, village: none, first: monday + 40, last: monday + 44 },
    Closure { id: 3, village: 4, first: monday + 326, last: monday + 353 },
  ]
  plan
}
