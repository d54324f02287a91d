// What a change of visits saves the year's children, who were carried over or born in it. They're
// followed for twelve months more, so waiting that's only pushed past the year's end isn't saved.
import ./days { Span }
import ./forecast { Forecast }
import ./joint { Joint }
import ./plan { Name, Plan }
import ./progress
import ./register { Register, Turnout }
import ./trips { Attempt }
import ./waits

// A vaccine that's left worse off, and by how much.
pub data Cost { vaccine: Name, child_days: Int }

// `child_days` is for all the vaccines, with the `costs` taken off.
pub data Saving { child_days: Int, costs: List<Cost> }

// What's saved if `plan` has the visits of `changed`. `now` is what the plan leads to.
pub fn of_change(plan: Plan, now: Joint, changed: Plan) -> Saving {
  var saving = Saving { child_days: 0, costs: [] }
  for own in now.forecasts {
    saved = saved_for_one_vaccine(plan, own, changed)
    saving.child_days += saved
    if saved < 0 {
      saving.costs.push(Cost { vaccine: own.vaccine.name, child_days: -saved })
    }
  }

  saving
}

fn saved_for_one_vaccine(plan: Plan, now: Forecast, changed: Plan) -> Int {
  require plan.has_distinct_villages() and changed.has_distinct_villages()

  year = plan.year()
  span = Span { ..forecast.span_to_play(changed, now.vaccine), last: year_after(year).last }
  (old_attempts, new_attempts) = (trips.attempts_in(plan, span), trips.attempts_in(changed, span))
  changed.villages.sum(village => {
    old_own = old_attempts.filter(attempt => attempt.visit.village == village.id)
    new_own = new_attempts.filter(attempt => attempt.visit.village == village.id)
    if new_own == old_own { return 0 }

    proof trips.each_village_has_its_own(new_attempts, changed, span, village)
    before = now.outlook(village.id) else panic("a change of visits adds no village")
    after = progress.of_village(village, now.vaccine.course, new_own, year)
    child_days_waited(before.register, village.turnout, old_own, year)
      - child_days_waited(after.register, village.turnout, new_own, year)
  })
}

// `at_years_end` has been followed through the year. Nobody who is born after it is added.
fn child_days_waited(at_years_end: Register, turnout: Turnout, own: [Attempt], year: Span) -> Int {
  next_year = year_after(year)
  var register = at_years_end
  for attempt in own {
    if attempt.outcome == :made and next_year.has(attempt.visit.day) {
      _ = register.hold_visit(attempt.visit.day, turnout)
    }
  }

  span = both_years(year)
  waits.in_register(register, own, span).sum(wait => wait.child_days_in(span))
}

// The year and the twelve months after.
pub fn both_years(year: Span) -> Span { Span { ..year, last: year_after(year).last } }

pub fn year_after(year: Span) -> Span {
  Span { first: year.last + 1, last: days.plus_months(year.last + 1, 12) - 1 }
}
