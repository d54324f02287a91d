// The form that's open, if any. A form changes the plan only when it's saved.
import ../rules/days { Span }
import ../rules/plan { Closure, Vaccine, Village }
import ./planner

// A form holds what it began with, or none if it's adding something.
pub type Form = village(Village?) | closure(Closure?) | vaccine(Vaccine?) | year(Span)

pub var form: Form? = none

// Why a form can't be saved as it's filled in, in words for the nurse.
pub data Refusal { message: Text }

// What the open form was told when it was last submitted.
pub var refusal: Refusal? = none

// Another tab has changed what the form began with, so saving it would wipe out that change.
pub live is_outdated = match @form {
  some(:village(some(village))) => not planner.saved.villages.has(village)
  some(:closure(some(closure))) => not planner.saved.closures.has(closure)
  some(:vaccine(some(vaccine))) => not planner.saved.vaccines.has(vaccine)
  some(:year(months)) => planner.saved.year() != months
  some(:village(none) | :closure(none) | :vaccine(none)) | none => false
}

pub fn open(chosen: Form) { (@form, @refusal) = (chosen, none) }

// `save` changes the plan, or fails with the first thing that's wrong, and the form then stays
// open.
pub fn submit(save: fn() fails Refusal) {
  save() catch Refusal(found) {
    @refusal = found
    return
  }

  close()
}

pub fn close() { @form = none }
