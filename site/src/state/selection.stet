// What the nurse has picked out on the calendar.

pub type Selection = visit(village: Int, number: Int) | closure(id: Int)

pub var selected: Selection? = none

pub fn select(selection: Selection) { @selected = selection }

pub fn clear() { @selected = none }
