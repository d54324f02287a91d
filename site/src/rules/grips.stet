// What can be taken hold of on the calendar, and what pulling it does to the plan. The pointer and
// the arrow keys both come here.
import ./days { Span }
import ./plan { Closure, Plan }
import ./schedule { Reach, Visit }

pub type Part = whole | first_day | last_day

// Pulling on an empty `road` draws a new closure, from that day.
pub type Grip =
  | visit(village: Int, number: Int, reach: Reach)
  | closure(id: Int, part: Part)
  | road(village: Int?, day: Int)

// Pulls a grip by some days. What's held stays in the plan's year, where it can be seen.
pub fn pull(edit plan: Plan, grip: Grip, distance: Int) {
  year = plan.year()
  match grip {
    :visit(village, number, reach) => {
      day = plan.village(village)?.schedule.day_of(number) else return
      plan.move_visit(village, number, year.nearest(day + distance), reach)
    }
    :closure(id, part) => {
      closure = plan.closure(id) else return
      plan.put_closure(
        closure.during(pulled_span(closure.span(), part, distance, year)) else return
      )
    }
    :road(village, day) => {
      (from, to) = (year.nearest(day), year.nearest(day + distance))
      blank = Closure { id: plan.new_closure_id(), village, first: plan.start, last: plan.start }
      plan.put_closure(blank.during(Span { first: min(from, to), last: max(from, to) }) else return)
    }
  }
}

// The past visits that pulling a grip could take along with the one that's held.
pub fn other_past_visits(plan: Plan, grip: Grip, today: Int) -> List<Visit> {
  :visit(id, number, _) = grip else return []
  village = plan.village(id) else return []
  village.schedule.visits_in(days.past(today)).filter(visit => visit.number != number)
}

fn pulled_span(span: Span, part: Part, distance: Int, year: Span) -> Span {
  match part {
    :first_day => Span { ..span, first: min(year.nearest(span.first + distance), span.last) }
    :last_day => Span { ..span, last: max(year.nearest(span.last + distance), span.first) }
    :whole => {
      shift = distance.clamp(year.first - span.last, year.last - span.first)
      Span { first: span.first + shift, last: span.last + shift }
    }
  }
}
