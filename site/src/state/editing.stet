// The form that's open, if any. A form changes the plan only when it's saved.
import ../rules/plan { Closure, Village }

// A form holds what it began with, or none if it's adding one.
pub type Form = village(Village?) | closure(Closure?)

pub var form: Form? = none

pub fn open(chosen: Form) { @form = chosen }

pub fn close() { @form = none }
