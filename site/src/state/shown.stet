// The plan that's on the screen, and what it leads to.
import ../rules/forecast { of_vaccine }
import ../rules/joint { of_plan }
import ./dragging
import ./planner

pub live plan = dragging.preview else planner.saved
pub live year = @plan.year()
pub live joint = of_plan(@plan)
pub live forecast = @joint.forecasts[0]

pub live is_dragging = dragging.preview is not none

// The average delay before this drag, or else before the latest change.
live earlier_plan = if @is_dragging { some(planner.saved) } else { planner.before }

pub live earlier_delay =
  @earlier_plan.map(earlier => of_vaccine(earlier, earlier.vaccines[0]).delay)
