import time
import unicode
import widgets/toasts
import ../rules/days { Day }
import ../rules/plan { MonthlyBirths, Name, Village, max_villages }
import ../rules/register { Turnout }
import ../rules/schedule { Rhythm, Schedule }
import ../state/editing
import ../state/planner
import ../state/selection
import ./form_dialog { FormDialog }

// Adds a village, or changes `existing`.
pub view VillageForm(existing: Village?) {
  var name: Text = existing?.name else ""
  var births: MonthlyBirths? = existing?.monthly_births
  var turnout: Turnout? = existing?.turnout else 100
  var rhythm = existing?.schedule.rhythm else Rhythm.every_4_weeks
  var visit_date: time.Date? = days.date(suggested_day(existing))
  var problem: Text? = none

  live chosen_schedule = schedule_for(existing, @rhythm, @visit_date)

  fn refuse(message: Text) { @problem = message }

  fn save() {
    valid_name = Name.of(unicode.trim(@name)) else return refuse("Give the village a short name.")
    monthly_births = @births else return refuse("Give the number of births in a month.")
    valid_turnout = @turnout else return refuse("Give the turnout.")
    schedule = @chosen_schedule else return refuse("Give a date from 2000 to 2099 for one visit.")
    id = existing?.id else planner.saved.new_village_id()
    if is_name_taken(valid_name, id) { return refuse("Another village has that name.") }
    if planner.saved.village(id) is none and planner.saved.villages.size >= max_villages {
      return refuse("One motorbike can't reach more than {max_villages} villages.")
    }

    village = Village { id, name: valid_name, monthly_births, turnout: valid_turnout, schedule }
    planner.change(plan => plan.put_village(village))
    editing.close()
  }

  <FormDialog
    title={if existing is none { "Add a village" } else { "Change the village" }}
    problem={@problem}
    on.save={save()}
  >
    <label>"Name" <input autofocus autocomplete="off" value={edit @name}/></label>
    <div class="pair">
      <label>
        "Births a month"
        <input aria-label="Births a month" inputmode="numeric" value={edit @births}/>
        <small>"An estimate is enough."</small>
      </label>
      <label>
        "Turnout, %"
        <input aria-label="Turnout, %" inputmode="numeric" value={edit @turnout}/>
        <small>"Of the children who are due."</small>
      </label>
    </div>
    <div class="pair">
      <label>
        "Visits repeat"
        <select value={edit @rhythm}>
          for choice in Rhythm.all { <option value={choice.name}>{choice.label}</option> }
        </select>
      </label>
      <label>"Date of one visit" <input type="date" value={edit @visit_date}/></label>
    </div>
    if @chosen_schedule is some(schedule) {
      <p class="muted rhythm">
        "{schedule.label()}."
        if not schedule.shifts.is_empty() {
          " Some visits have been moved from this pattern by hand."
        } else if existing is some(village) and not village.schedule.shifts.is_empty() {
          " Visits that were moved by hand will go back to this pattern."
        }
      </p>
    }
    view extra() {
      if existing is some(village) {
        <button
          type="button"
          class="ghost danger remove"
          disabled={editing.is_outdated}
          on.click={remove(village)}
        >
          "Remove village"
        </button>
      }
    }
  </FormDialog>
}

fn is_name_taken(name: Str, id: Int) -> Bool {
  planner.saved.villages.any(other => {
    other.id != id and unicode.name_key(other.name) == unicode.name_key(name)
  })
}

// For a new village, it's the year's first weekday on which the motorbike is free.
fn suggested_day(existing: Village?) -> Int {
  if existing is some(village) { return village.schedule.anchor }
  year = planner.saved.year()
  visits = planner.saved.villages.flat_map(village => village.schedule.visits_in(year))
  for day in year.first..=year.last {
    if not days.is_weekend(day) and visits.all(visit => visit.day != day) { return day }
  }

  year.first
}

// A village keeps its moves by hand, unless its pattern is changed.
fn schedule_for(existing: Village?, rhythm: Rhythm, date: time.Date?) -> Schedule? {
  anchor = try Day.of((try date).day_number())
  if existing?.schedule is some(kept) and kept.rhythm == rhythm and kept.anchor == anchor {
    return kept
  }

  Schedule { rhythm, anchor }
}

fn remove(village: Village) {
  planner.change(plan => plan.remove_village(village.id))
  selection.clear()
  editing.close()
  toasts.show("{village.name} was removed. Undo brings it back.")
}
