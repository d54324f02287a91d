// The form that's open, if any. A form changes the plan only when it's saved.
import ../rules/plan { Closure, Village }

// A village's or a closure's form holds what it began with, or none if it's adding one.
pub type Form = village(Village?) | closure(Closure?) | vaccine | year

pub var form: Form? = none

pub fn open(chosen: Form) { @form = chosen }

pub fn close() { @form = none }
