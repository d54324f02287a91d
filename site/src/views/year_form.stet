import ../rules/days
import ../state/editing { Refusal }
import ../state/planner
import ./form_dialog { FormDialog }

type Year = Int where 2000 <= it <= 2098, "Give a year from 2000 to 2098."

pub view YearForm() {
  var month: Int = days.date(planner.saved.start).month
  var year: Year? = Year.of(days.date(planner.saved.start).year)

  fn save() {
    chosen_year = @year else fail Refusal { message: "Give the year." }
    start = days.of(chosen_year, @month, 1)
    planner.change(plan => plan.start = start)
  }

  <FormDialog title="The twelve months to plan" on.save={editing.submit(() => save())}>
    <div class="pair">
      <label>
        "First month"
        <select value={edit @month}>
          for number in 1..=12 {
            <option value={number}>{days.month_name(days.of(2000, number, 1))}</option>
          }
        </select>
      </label>
      <label>"Year" <input inputmode="numeric" value={edit @year}/></label>
    </div>
    <p class="muted">"Visits keep repeating into any year. Closures stay on their own dates."</p>
  </FormDialog>
}
