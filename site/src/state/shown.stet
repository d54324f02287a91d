// The plan that's on the screen, and what it leads to.
import ../rules/forecast { of_plan }
import ./planner

pub live plan = planner.saved
pub live year = @plan.year()
pub live forecast = of_plan(@plan)
