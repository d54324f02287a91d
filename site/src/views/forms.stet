import ../state/editing
import ./closure_form { ClosureForm }
import ./vaccine_form { VaccineForm }
import ./village_form { VillageForm }
import ./year_form { YearForm }

// Draws whichever form is open.
pub view Forms() {
  form = editing.form else return

  match form {
    :village(existing) => <VillageForm key={existing?.id else 0} existing={existing}/>
    :closure(existing) => <ClosureForm key={existing?.id else 0} existing={existing}/>
    :vaccine(existing) => <VaccineForm key={existing?.id else 0} existing={existing}/>
    :year(_) => <YearForm/>
  }
}
