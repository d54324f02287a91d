// A slow model of a whole clinic, which takes one child and one day at a time. It's written from
// README.md, and all that it asks of the real code is the date and rhythm of a numbered visit. Keep
// it that way, or one slip would change both.
import time
import ./census { Census }
import ./course { Course }
import ./plan { Plan, Vaccine, Village }
import ./trips { Outcome }
import ./waits { Cause }

// `stayed_home` has an entry for each visit at which the child was due. `blame` is what's keeping
// them from a dose, while one is due.
pub data Child {
  born: Int,
  doses: List<Int> = [],
  stayed_home: List<Bool> = [],
  blame: Cause? = none,
}

pub data Call {
  number: Int,
  day: Int,
  outcome: Outcome,
  due: List<Int> = [],
  given: Int = 0,
  vials: Int = 0,
  previous_trip: Int? = none,
  next_trip: Int? = none,
  turned_away: Int = 0,
  days_short: Int = 0,
  nearly_due: Int = 0,
}

// How things stand at the end of a day. `overdue` has a count for each cause.
pub data Evening { census: Census, overdue: List<Int> }

// A village's year. It has a call for each planned visit, and an evening for each day.
pub data Story { carried_over: Int = 0, calls: List<Call> = [], evenings: List<Evening> = [] }

// Each vaccine follows its own course, so the model takes one at a time.
pub fn of_clinic(plan: Plan, vaccine: Vaccine) -> List<Story> {
  var stories = List<Story>(), days_taken = Set<Int>()
  for village in plan.villages {
    stories.push(story_of(plan, vaccine, village, calls_to(plan, village, edit days_taken)))
  }

  stories
}

// The days that the year's children, carried over or born in it, spend due for a dose in the year
// and the twelve months after.
pub fn child_days_waited(plan: Plan, vaccine: Vaccine) -> Int {
  (first, last) = first_and_last_day(plan)
  (_, end) = first_and_last_day(Plan { ..plan, start: last + 1 })
  course = vaccine.course
  var waited = 0, days_taken = Set<Int>()
  for village in plan.villages {
    calls = calls_to(plan, village, edit days_taken)
    trip_days = Set.of(calls.filter(call => call.outcome == :made).map(call => call.day))
    var children = List<Child>(), absence = 0
    for day in first - days_played_before(first, village, course, calls)..=end {
      if day <= last {
        children.grow_by(births_on(day, village.monthly_births), Child { born: day })
      }

      if trip_days.has(day) {
        _ = vaccinate(edit children, edit absence, course, village.turnout, day)
        children.retain(child => child.doses.size < course.doses.size)
      }

      if day >= first { waited += children.count(child => child.is_due(course, day)) }
    }
  }

  waited
}

// The days of each village's trips that are made before `today`, from five years before the year.
pub fn past_trips(plan: Plan, today: Int) -> List<List<Int>> {
  (first, _) = first_and_last_day(plan)
  var past = List<List<Int>>(), days_taken = Set<Int>()
  for village in plan.villages {
    made = calls_to(plan, village, edit days_taken).filter(call => call.outcome == :made)
    past.push(made.map(call => call.day).filter(day => first - 260 * 7 <= day < today))
  }

  past
}

// For each village, how many of the trips that it has in the year and the twelve months after
// aren't made in the changed plan.
pub fn trips_lost(plan: Plan, changed: Plan) -> List<Int> {
  (first, last) = first_and_last_day(plan)
  (_, end) = first_and_last_day(Plan { ..plan, start: last + 1 })
  var lost = List<Int>(), taken_before = Set<Int>(), taken_after = Set<Int>()
  for at, village in plan.villages {
    before = calls_to(plan, village, edit taken_before)
    after = calls_to(changed, changed.villages[at], edit taken_after)
    lost.push(before.count(call => {
      call.outcome == :made and first <= call.day <= end and not after.has(call)
    }))
  }

  lost
}

pub fn first_and_last_day(plan: Plan) -> (Int, Int) {
  start = time.Date.from_day_number(plan.start)
  next = time.Date.of(start.year + 1, start.month, 1) else panic("there's no such month")
  (start.with_day(1).day_number(), next.day_number() - 1)
}

// The visits of at least eight years to each side of the village's anchor, earliest first.
pub fn calls_to(plan: Plan, village: Village, edit days_taken: Set<Int>) -> List<Call> {
  var calls = List<Call>()
  middle = village.schedule.latest.value.anchor_visit
  for number in middle - 450..middle + 450 {
    if village.schedule.dropped.has(number) { continue }
    day = village.schedule.day_of(number)
    is_closed = plan.closures.any(closure => {
      (closure.village is none or closure.village == village.id)
        and closure.first <= day <= closure.last
    })

    outcome: Outcome = if is_closed {
      :road_closed
    } else if days_taken.has(day) {
      :bike_taken
    } else {
      :made
    }

    if outcome == :made { days_taken.add(day) }
    calls.push(Call { number, day, outcome })
  }

  calls.sorted_by(call => call.day)
}

fn story_of(plan: Plan, vaccine: Vaccine, village: Village, calls: [Call]) -> Story {
  (first, last) = first_and_last_day(plan)
  course = vaccine.course
  start = first - days_played_before(first, village, course, calls)

  // A next trip is looked for until a year after the first later visit whose road is open.
  reopens = calls.first_where(call => call.day > last and call.outcome != :road_closed)?.day
  horizon = (reopens else panic("the model has too few visits")) + 365
  trip_days = calls
    .filter(call => call.outcome == :made and first <= call.day <= horizon)
    .map(call => call.day)

  var story = Story {}, children = List<Child>(), absence = 0
  for day in start..=last {
    if day == first {
      children.retain(child => child.doses.size < course.doses.size)
      story.carried_over = children.size
    }

    children.grow_by(births_on(day, village.monthly_births), Child { born: day })
    come_due(edit children, edit story.calls, course, calls, day)
    for at, planned in calls.filter(call => call.day == day) {
      var call = Call { ..planned, due: due_by_dose(children, course, day) }
      call.previous_trip = trip_days.filter(other => other < day).max()
      call.next_trip = trip_days.filter(other => other > day).min()
      if call.outcome == :made {
        call.given = vaccinate(edit children, edit absence, course, village.turnout, day)
        call.vials = vials_for(call.due.sum(), vaccine)
      }

      if at == 0 { blame_those_left(edit children, call.outcome) }
      if day >= first { story.calls.push(call) }
    }

    if day >= first { story.evenings.push(evening_of(children, course)) }
  }

  // The year's last visits are judged by the children who come due in the week after it.
  for day in last + 1..=last + 7 {
    come_due(edit children, edit story.calls, course, calls, day)
  }

  story
}

// With the tick, the last vial is put back if that's nearer the aim and every child still has a
// dose.
pub fn vials_for(children: Int, vaccine: Vaccine) -> Int {
  aim = children * (100 + vaccine.spare_percent)
  var vials = 0
  while vials * vaccine.vial_size * 100 < aim { vials += 1 }
  (above, below) = (vials * vaccine.vial_size, (vials - 1) * vaccine.vial_size)
  is_below_nearer = aim - below * 100 < above * 100 - aim
  if vaccine.rounds_to_nearest and is_below_nearer and below >= children {
    vials - 1
  } else {
    vials
  }
}

// Begins the wait of each child who is due from today, and notes it on the past week's visits.
fn come_due(
  edit children: List<Child>,
  edit past: List<Call>,
  course: Course,
  calls: [Call],
  day: Int,
) {
  latest_trip = calls.last_where(call => call.outcome == :made and day - 7 <= call.day < day)?.day
  visit_days = calls.map(call => call.day).filter(other => day <= other <= day + 7)
  for edit child in children {
    if child.blame is not none or not child.is_due(course, day) { continue }
    is_too_soon = visit_days.is_empty()
      and latest_trip is some(trip)
      and child.doses.last() is some(dose)
      and 0 < trip - dose < course.doses[child.doses.size].min_gap
    child.blame = if is_too_soon { Cause.too_soon } else { Cause.spacing }

    for edit call in past {
      if is_too_soon and call.outcome == :made and call.day == latest_trip {
        call.turned_away += 1
        call.days_short = day - call.day
      } else if not is_too_soon and not visit_days.has(day) and day - call.day <= 7 {
        if call.day >= max(child.born, latest_trip else call.day) { call.nearly_due += 1 }
      }
    }
  }
}

fn blame_those_left(edit children: List<Child>, outcome: Outcome) {
  for edit child in children {
    if child.blame is none { continue }
    child.blame = match outcome {
      :made => Cause.absence
      :road_closed => Cause.closure
      :bike_taken => Cause.clash
    }
  }
}

fn days_played_before(first: Int, village: Village, course: Course, calls: [Call]) -> Int {
  var weeks = 0
  for call in calls.filter(call => first - 260 * 7 <= call.day < first) {
    rhythm = village.schedule.pattern_of(call.number).rhythm
    weeks = max(weeks, if rhythm.label.starts_with("Monthly") { 5 } else { rhythm.weeks })
  }

  at_home = 7 * weeks * (course.doses.size + 4) * (100 - village.turnout) / village.turnout
  at_least = 365 + youngest_finish(course)
  if at_least >= 260 * 7 { at_least } else { min(at_least + at_home, 260 * 7) }
}

fn youngest_finish(course: Course) -> Int {
  var child = Child { born: 0 }, day = -1
  while child.doses.size < course.doses.size {
    day += 1
    if child.is_due(course, day) { child.doses.push(day) }
  }

  day
}

// A month's children are born at the middles of equal parts of it.
fn births_on(day: Int, monthly: Int) -> Int {
  date = time.Date.from_day_number(day)
  length = Int(date.with_day(31).day)
  var count = 0
  for child in 0..monthly {
    if ((2 * child + 1) * length).ceil_div(2 * monthly) == date.day { count += 1 }
  }

  count
}

pub fn Child.is_due(self, course: Course, day: Int) -> Bool {
  dose = course.doses.get(@doses.size) else return false
  day - @born >= dose.min_age and @doses.all(given => day - given >= dose.min_gap)
}

fn due_by_dose(children: [Child], course: Course, day: Int) -> List<Int> {
  List.filled_by(course.doses.size, had => {
    children.count(child => child.doses.size == had and child.is_due(course, day))
  })
}

// Going down the line, a child stays at home whenever the shortfall in turnout adds up to a whole
// one. Those who want dose 1 go first, and so on. For each dose, the oldest are first in line, and
// of those born on one day, the ones who came soonest.
fn vaccinate(
  edit children: List<Child>,
  edit absence: Int,
  course: Course,
  turnout: Int,
  day: Int,
) -> Int {
  var given = 0
  var line = List<Int>()
  for at, child in children {
    if child.is_due(course, day) { line.push(at) }
  }

  for at in line.sorted_by(at => children[at].doses.size) {
    edit child = children[at]
    absence += 100 - turnout
    child.stayed_home.push(absence >= 100)
    if absence >= 100 {
      absence -= 100
    } else {
      child.doses.push(day)
      child.blame = none
      given += 1
    }
  }

  children.sort_by(child => (child.born, child.stayed_home[..]))
  given
}

fn evening_of(children: [Child], course: Course) -> Evening {
  census = Census {
    waiting: children.count(child => child.doses.is_empty()),
    partway: children.count(child => 0 < child.doses.size < course.doses.size),
    finished: children.count(child => child.doses.size == course.doses.size),
  }

  Evening { census, overdue: Cause.all.map(cause => children.count(child => child.blame == cause)) }
}
