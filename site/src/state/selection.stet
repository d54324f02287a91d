// What the nurse has picked out on the calendar.

pub type Selection = visit(village: Int, number: Int) | closure(id: Int)

pub var selected: Selection? = none

// The village whose children are followed.
pub var village: Int? = none

pub fn select(selection: Selection) {
  @selected = selection
  if selection is :visit(id, _) { follow(id) }
}

pub fn follow(id: Int) { @village = id }

pub fn clear() { @selected = none }
