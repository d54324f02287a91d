// The plan that's on the screen, and what it leads to.
import ../rules/delay { Delay }
import ../rules/forecast { Forecast, of_vaccine }
import ../rules/joint { of_plan }
import ../rules/plan { Plan }
import ./dragging
import ./planner
import ./selection

pub live plan = dragging.preview else planner.saved
pub live year = @plan.year()
pub live joint = of_plan(@plan)
pub live has_several_vaccines = @plan.has_several_vaccines()

// The vaccine that's shown.
live position = @plan.vaccines.find_where(vaccine => vaccine.id == selection.vaccine) else 0
pub live vaccine = @plan.vaccines[@position]

// As a live value, this would be gone through and copied at each change.
pub fn forecast() -> Forecast { @joint.forecasts[@position] }

pub live is_dragging = dragging.preview is not none

// That vaccine's delay before this drag, or else before the latest change.
live earlier_plan = if @is_dragging { some(planner.saved) } else { planner.before }
pub live earlier_delay = delay_in(@earlier_plan, @vaccine.id)

fn delay_in(earlier: Plan?, vaccine_id: Int) -> Delay? {
  clinic = try earlier
  of_vaccine(clinic, try clinic.vaccine(vaccine_id)).delay
}
