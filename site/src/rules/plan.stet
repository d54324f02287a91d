// Everything that the nurse enters. All that the page shows is worked out from this.
import json { Json }
import unicode
import ./course { Course }
import ./days { Day, Span, month_number }
import ./register { Turnout }
import ./schedule { Reach, Schedule }

// One motorbike can't reach more villages than a month has days.
pub const max_villages = 31
pub const max_vaccines = 12

pub type Name = Text where not it.is_blank() and it.size <= 60, "Give a short name."
pub type MonthlyBirths = Int where 0 <= it <= 500, "Give a whole number from 0 to 500."
pub type VialSize = Int where 1 <= it <= 50, "Give a whole number from 1 to 50."
pub type SparePercent = Int where 0 <= it <= 100, "Give a percentage from 0 to 100."

pub data Village {
  key id: Int,
  name: Name,
  monthly_births: MonthlyBirths,
  turnout: Turnout = 100,
  schedule: Schedule,
}

// Days on which the road to a village is closed, or every road if `village` is none.
pub data Closure { key id: Int, village: Int?, first: Day, last: Day } where first <= last

// The one vaccine of an earlier release's plan was saved without an id.
pub data Vaccine {
  key id: Int = 1,
  name: Name,
  course: Course,
  vial_size: VialSize,
  spare_percent: SparePercent,
  rounds_to_nearest: Bool = false,
}

// The plan covers twelve whole months, from the one that `start` is in.
pub data Plan {
  start: Day,
  vaccines: List<Vaccine>,
  villages: List<Village> = [],
  closures: List<Closure> = [],
  is_example: Bool = false,
} where 1 <= vaccines.size <= max_vaccines and villages.size <= max_villages

pub Plan is Json {
  is_saved = true
  version = 2
  fn upgrade(take old: PlanV1) -> Plan {
    Plan {
      start: old.start,
      vaccines: [old.vaccine],
      villages: old.villages,
      closures: old.closures,
      is_example: old.is_example,
    }
  }
}

// A plan as it was saved when it had just one vaccine.
data PlanV1 {
  start: Day,
  vaccine: Vaccine,
  villages: List<Village> = [],
  closures: List<Closure> = [],
  is_example: Bool = false,
} where villages.size <= max_villages

pub PlanV1 is Json

// Reads a saved plan, or gives none if the text isn't one.
pub fn from_json(text: Str) -> Plan? {
  claim if result is some(plan) { plan.has_distinct_villages() and plan.has_known_roads() }

  plan = try json.try_decode<Plan>(text)
  if plan.is_sound() { plan } else { none }
}

// A plan has to be like this to be read, so no other may be saved.
pub fn Plan.is_sound(self) -> Bool {
  @has_distinct_villages()
    and are_distinct(@closures.map(closure => closure.id))
    and @has_known_roads()
    and @villages.all(village => village.schedule.is_sound())
    and are_distinct(@vaccines.map(vaccine => vaccine.id))
    and @vaccines.all(
      vaccine => not vaccine.course.is_too_long() and not @has_vaccine_named_like(vaccine)
    )
}

pub fn Plan.has_known_roads(self) -> Bool { @closures.all(closure => @has_road(closure.village)) }

// A closure's road is a village's, or none for every road.
fn Plan.has_road(self, road: Int?) -> Bool {
  road is none or @villages.any(village => village.id == road)
}

// Trips and closures name a village by its id, so two that shared one would get each other's.
pub fn Plan.has_distinct_villages(self) -> Bool {
  claim result == every later in 0..@villages.size {
    every earlier in 0..later { @villages[earlier].id != @villages[later].id }
  }

  are_distinct(@villages.map(village => village.id))
}

fn are_distinct(ids: [Int]) -> Bool { Set.of(ids).size == ids.size }

fn unused_id(used: [Int]) -> Int {
  var id = 1
  while used.has(id) { id += 1 }
  id
}

pub fn Plan.year(self) -> Span {
  claim result.is_months(month_number(@start), 12)

  first = days.month_of(@start).first
  Span { first, last: days.plus_months(first, 12) - 1 }
}

pub fn Plan.vaccine(self, id: Int) -> Vaccine? { @vaccines.first_where(it => it.id == id) }

pub fn Plan.has_several_vaccines(self) -> Bool { @vaccines.size > 1 }

// The same clinic, if it gave just this vaccine.
pub fn Plan.with_only(self, vaccine: Vaccine) -> Plan {
  claim result.vaccines == [vaccine]
  claim result.start == @start and result.villages == @villages and result.closures == @closures

  Plan { ..self, vaccines: [vaccine] }
}

pub fn Plan.village(self, id: Int) -> Village? { @villages.first_where(it => it.id == id) }

pub fn Plan.closure(self, id: Int) -> Closure? { @closures.first_where(it => it.id == id) }

pub fn Plan.new_village_id(self) -> Int {
  claim every village in @villages { village.id != result }

  unused_id(@villages.map(village => village.id))
}

pub fn Plan.new_closure_id(self) -> Int { unused_id(@closures.map(closure => closure.id)) }

pub fn Plan.new_vaccine_id(self) -> Int {
  claim every vaccine in @vaccines { vaccine.id != result }

  unused_id(@vaccines.map(vaccine => vaccine.id))
}

pub fn Plan.has_room_for_vaccine(self, vaccine: Vaccine) -> Bool {
  @vaccines.size < max_vaccines or @vaccines.any(other => other.id == vaccine.id)
}

pub fn Plan.has_room_for_village(self, village: Village) -> Bool {
  @villages.size < max_villages or @villages.any(other => other.id == village.id)
}

// Whether another of the plan's vaccines has this one's name.
pub fn Plan.has_vaccine_named_like(self, vaccine: Vaccine) -> Bool {
  name = unicode.name_key(vaccine.name)
  @vaccines.any(other => other.id != vaccine.id and unicode.name_key(other.name) == name)
}

// The same for a village. This is no part of `is_sound`, so a file with two of one name opens.
pub fn Plan.has_village_named_like(self, village: Village) -> Bool {
  name = unicode.name_key(village.name)
  @villages.any(other => other.id != village.id and unicode.name_key(other.name) == name)
}

// Adds the vaccine at the end, or replaces the one that has its id.
pub fn Plan.put_vaccine(edit self, vaccine: Vaccine) {
  require @has_room_for_vaccine(vaccine)
  claim @vaccines.has(vaccine) and self == Plan { ..old self, vaccines: @vaccines }
  claim every at, other in old @vaccines { other.id == vaccine.id or @vaccines.get(at) == other }

  match @vaccines.find_where(other => other.id == vaccine.id) {
    some(at) => @vaccines[at] = vaccine
    none => @vaccines.push(vaccine)
  }
}

// Does nothing if it's the only one.
pub fn Plan.remove_vaccine(edit self, id: Int) {
  spec others = (old @vaccines).filter(vaccine => vaccine.id != id)
  claim @vaccines == (if others.is_empty() { old @vaccines } else { others })
  claim self == Plan { ..old self, vaccines: @vaccines }

  kept = @vaccines.filter(vaccine => vaccine.id != id)
  if not kept.is_empty() { @vaccines = kept }
}

// Adds the village, or replaces the one that has its id.
pub fn Plan.put_village(edit self, village: Village) {
  claim @villages.has(village)
  claim every other in old @villages { other.id == village.id or @villages.has(other) }
  claim if (old self).has_distinct_villages() { @has_distinct_villages() }
  claim if (old self).has_known_roads() { @has_known_roads() }

  match @villages.find_where(other => other.id == village.id) {
    some(at) => @villages[at] = village
    none => @villages.push(village)
  }
}

// The closures of the village's own road go with it.
pub fn Plan.remove_village(edit self, id: Int) {
  claim if (old self).has_known_roads() { @has_known_roads() }

  @villages.retain(village => village.id != id)
  @closures.retain(closure => closure.village != id)
}

// Adds the closure, or replaces the one that has its id. Does nothing if its village has gone.
pub fn Plan.put_closure(edit self, closure: Closure) {
  claim if (old self).has_known_roads() { @has_known_roads() }
  claim if @has_road(closure.village) { @closures.has(closure) }

  if not @has_road(closure.village) { return }
  match @closures.find_where(other => other.id == closure.id) {
    some(at) => @closures[at] = closure
    none => @closures.push(closure)
  }
}

pub fn Plan.remove_closure(edit self, id: Int) { @closures.retain(closure => closure.id != id) }

// Does nothing if the village has gone, or the move is beyond what a plan can hold.
pub fn Plan.move_visit(edit self, village_id: Int, number: Int, day: Int, reach: Reach) {
  at = @villages.find_where(village => village.id == village_id) else return
  schedule = @villages[at].schedule.moved(number, day, reach) else return
  @villages[at].schedule = schedule
}

pub fn Closure.span(self) -> Span { Span { first: @first, last: @last } }

// The same closure on other days, or none if a plan can't hold those.
pub fn Closure.during(self, span: Span) -> Closure? {
  (first, last) = (try Day.of(span.first), try Day.of(span.last))
  if first > last { return none }
  Closure { ..self, first, last }
}
