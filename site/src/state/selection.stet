// What the nurse has picked out on the calendar.
import ../rules/example
import ./planner

pub type Selection = visit(village: Int, number: Int) | closure(id: Int)

pub var selected: Selection? = opening_selection()

// The village whose children are followed.
pub var village: Int? = none

// The vaccine that was chosen to be shown. While there's none, the first is.
pub var vaccine: Int? = none

// Otherwise the next vaccine to be given its id would be shown, unasked.
task forget_a_removed_vaccine {
  restart on planner.saved.vaccines

  if @vaccine is some(id) and planner.saved.vaccine(id) is none { @vaccine = none }
}

pub fn select(selection: Selection) {
  @selected = selection
  if selection is :visit(id, _) { follow(id) }
}

pub fn follow(id: Int) { @village = id }

// "Days better" is about the latest change, and would be taken to be about this choice.
pub fn show_vaccine(id: Int?) {
  @vaccine = id
  planner.stop_comparing()
}

pub fn clear() { @selected = none }

// The example opens on a visit that shows what the page is for.
fn opening_selection() -> Selection? {
  (village_id, number) = example.visit_to_see_first
  if planner.saved.is_example { :visit(village_id, number) } else { none }
}
