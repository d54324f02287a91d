import time
import ../rules/days { Day }
import ../rules/plan { Closure }
import ../state/editing
import ../state/planner
import ../state/selection
import ./form_dialog { FormDialog }

// Adds a closure, or changes `existing`.
pub view ClosureForm(existing: Closure?) {
  var village: Int? = existing?.village
  var first: time.Date? = existing.map(closure => days.date(closure.first))
  var last: time.Date? = existing.map(closure => days.date(closure.last))
  var problem: Text? = none

  fn refuse(message: Text) { @problem = message }

  fn save() {
    from = day_of(@first) else return refuse("Give the first day, from 2000 to 2099.")
    to = day_of(@last) else return refuse("Give the last day, from 2000 to 2099.")
    if from > to { return refuse("The last day can't be before the first.") }

    id = existing?.id else planner.saved.new_closure_id()
    closure = Closure { id, village: @village, first: from, last: to }
    year = planner.saved.year()
    if year.overlap(closure.span()) == 0 {
      return refuse(
        "The calendar only shows {days.month_label(year.first)} to {days.month_label(year.last)}."
      )
    }

    if @village is some(chosen) and planner.saved.village(chosen) is none {
      return refuse("That village has been removed.")
    }

    planner.change(plan => plan.put_closure(closure))
    selection.select(:closure(id))
    editing.close()
  }

  <FormDialog
    title={if existing is none { "Close a road" } else { "Change the closure" }}
    problem={@problem}
    on.save={save()}
  >
    <label>
      "Road"
      <select value={edit @village}>
        <option value="">"All roads"</option>
        for choice in planner.saved.villages {
          <option value={choice.id}>"To {choice.name}"</option>
        }
      </select>
    </label>
    <div class="pair">
      <label>"First day closed" <input type="date" value={edit @first}/></label>
      <label>"Last day closed" <input type="date" value={edit @last}/></label>
    </div>
  </FormDialog>
}

fn day_of(date: time.Date?) -> Day? { Day.of((try date).day_number()) }
