// Phrases that several views share.
import ../rules/days
import ../rules/forecast { Stop }
import ../rules/plan { Closure, Plan }

pub fn children(count: Int) -> Text { count.with_noun("child", "children") }

pub fn day_count(count: Int) -> Text { count.with_noun("day", "days") }

pub fn child_days(count: Int) -> Text { count.with_noun("child-day", "child-days") }

// As in "Chisale, Tue 29 Jun, too soon".
pub fn visit_name(stop: Stop, village_name: Str) -> Text {
  problem = match stop.problem() {
    some(:too_soon) => ", too soon"
    some(:closure) => ", road closed"
    some(:clash) => ", motorbike elsewhere"
    else => ""
  }

  "{village_name}, {days.label(stop.visit.day)}{problem}"
}

pub fn closed_road(plan: Plan, closure: Closure) -> Text {
  id = closure.village else return "All roads closed"
  "Road to {plan.village(id)?.name else "a removed village"} closed"
}
