// Small clinics for the tests to generate.
import ./course { Course, Dose, max_doses }
import ./patterns { Rhythm }
import ./plan { Closure, Plan, SparePercent, Vaccine, VialSize, Village }
import ./register { Turnout }
import ./samples { on, plan_of, village }
import ./schedule { Reach }

pub type Few = Int where 0 <= it <= 8
pub type DayOfYear = Int where 0 <= it < 365
pub type Interval = Int where 1 <= it <= 90

// With over 31 births in a month, children share birthdays, and a visit can split their group.
pub type SomeBirths = Int where 0 <= it <= 70

// The villages' anchors are close together, so that their visits often clash.
pub data Place {
  rhythm: Rhythm,
  anchor: Few,
  births: SomeBirths,
  turnout: Turnout?,
  moves: List<(Few, DayOfYear, Reach)>,
  new_patterns: List<(DayOfYear, Rhythm, Few)>,
}

// A closure of one village's road, by its place in the list, or of every road.
pub data Rain { place: Few?, start: DayOfYear, length: Interval, is_long: Bool }

pub data Scenario {
  start: DayOfYear,
  first_place: Place,
  other_places: List<Place>,
  first_age: DayOfYear,
  later_doses: List<(DayOfYear, Interval)>,
  vial_size: VialSize,
  spare_percent: SparePercent,
  rounds_to_nearest: Bool,
  rains: List<Rain>,
}

fn at_most<T: Copy>(count: Size, items: [T]) -> [T] { items[..min(items.size, count)] }

pub fn Scenario.plan(self) -> Plan {
  var plan = Plan { ..plan_of([]), start: on(1, 1) + @start }
  first_day = plan.year().first
  later =
    at_most(max_doses - 1, @later_doses).map(((min_age, min_gap)) => Dose { min_age, min_gap })
  plan.vaccines[0].course = Course { doses: [Dose { min_age: @first_age }] + later }
  (plan.vaccines[0].vial_size, plan.vaccines[0].spare_percent) = (@vial_size, @spare_percent)
  plan.vaccines[0].rounds_to_nearest = @rounds_to_nearest

  // The ids go down, so that one can't be mistaken for a place in the list.
  for at, place in [@first_place] + at_most(3, @other_places) {
    added = village(9 - at, place.rhythm, first_day + 30 - place.anchor, births: place.births)
    plan.put_village(Village { ..added, turnout: place.turnout else 100 })
    for (number, offset, reach) in at_most(8, place.moves) {
      plan.move_visit(added.id, number, first_day + offset, reach)
    }

    // A pattern can take over before the year, in it, or after it.
    for (offset, rhythm, anchor) in at_most(3, place.new_patterns) {
      edit schedule = plan.villages[at].schedule
      from = first_day - 200 + 2 * offset
      schedule = schedule.changed_from(from, rhythm, first_day + 30 - anchor) else panic("refused")
    }
  }

  // A closure can begin before the year, or end after it.
  for id, rain in at_most(4, @rains) {
    road = rain.place.map(place => plan.villages[place % plan.villages.size].id)
    first = first_day - 60 + rain.start * 5 / 4
    last = first + rain.length * (if rain.is_long { 8 } else { 1 }) - 1
    plan.put_closure(Closure { id, village: road, first, last })
  }

  plan
}

// The gaps are near the rhythms' steps, so that a visit is often too soon for some and not others.
pub data OtherVaccine {
  first_age: DayOfYear,
  gaps: List<(Few, Few)>,
  vial_size: VialSize,
  spare_percent: SparePercent,
  rounds_to_nearest: Bool,
}

// The same clinic, with up to two more vaccines. Their ids go down too.
pub fn Scenario.plan_with(self, others: [OtherVaccine]) -> Plan {
  var plan = @plan()
  for at, other in at_most(2, others) {
    later = at_most(2, other.gaps).map(((weeks, days)) => {
      Dose { min_age: other.first_age, min_gap: 7 * (weeks % 4 + 2) + days }
    })

    plan.vaccines.push(Vaccine {
      id: 9 - at,
      name: "Other {at + 1}",
      course: Course { doses: [Dose { min_age: other.first_age }] + later },
      vial_size: other.vial_size,
      spare_percent: other.spare_percent,
      rounds_to_nearest: other.rounds_to_nearest,
    })
  }

  plan
}
