// What the nurse has picked out on the calendar.
import ../rules/example
import ./planner

pub type Selection = visit(village: Int, number: Int) | closure(id: Int)

pub var selected: Selection? = opening_selection()

// The village whose children are followed.
pub var village: Int? = none

pub fn select(selection: Selection) {
  @selected = selection
  if selection is :visit(id, _) { follow(id) }
}

pub fn follow(id: Int) { @village = id }

pub fn clear() { @selected = none }

// The example opens on a visit that shows what the page is for.
fn opening_selection() -> Selection? {
  (village_id, number) = example.visit_to_see_first
  if planner.saved.is_example { :visit(village_id, number) } else { none }
}
