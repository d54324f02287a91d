import time
import ../rules/days
import ../rules/plan { Closure }
import ../state/editing { Refusal }
import ../state/planner
import ../state/selection
import ./form_dialog { FormDialog }

// Adds a closure, or changes `existing`.
pub view ClosureForm(existing: Closure?) {
  var village: Int? = existing?.village
  var first: time.Date? = existing.map(closure => days.date(closure.first))
  var last: time.Date? = existing.map(closure => days.date(closure.last))

  fn save() {
    from = days.from_date(@first)
      else fail Refusal { message: "Give the first day, from 2000 to 2099." }
    to = days.from_date(@last)
      else fail Refusal { message: "Give the last day, from 2000 to 2099." }
    if from > to {
      fail Refusal { message: "The last day can't be before the first." }
    }

    id = existing?.id else planner.saved.new_closure_id()
    closure = Closure { id, village: @village, first: from, last: to }
    year = planner.saved.year()
    if year.overlap(closure.span()) == 0 {
      fail Refusal {
        message: "The calendar only shows {days.month_label(year.first)} to {days.month_label(year.last)}.",
      }
    }

    if @village is some(chosen) and planner.saved.village(chosen) is none {
      fail Refusal { message: "That village has been removed." }
    }

    planner.change(plan => plan.put_closure(closure))
    selection.select(:closure(id))
  }

  <FormDialog
    title={if existing is none { "Close a road" } else { "Change the closure" }}
    on.save={editing.submit(() => save())}
  >
    <label>
      "Road"
      <select value={edit @village}>
        <option value="">"All roads"</option>
        for choice in planner.saved.villages {
          <option value={choice.id}>"To {choice.name}"</option>
        }
      </select>
    </label>
    <div class="pair">
      <label>"First day closed" <input type="date" value={edit @first}/></label>
      <label>"Last day closed" <input type="date" value={edit @last}/></label>
    </div>
  </FormDialog>
}
