import time
import unicode
import widgets/toasts
import ../rules/days { Span }
import ../rules/patterns { Rhythm }
import ../rules/plan { MonthlyBirths, Name, Village, max_villages }
import ../rules/register { Turnout }
import ../rules/schedule { Schedule }
import ../rules/schedule_words
import ../state/editing { Refusal }
import ../state/planner
import ../state/selection
import ./form_dialog { FormDialog }

// Adds a village, or changes `existing`.
pub view VillageForm(existing: Village?) {
  var name: Text = existing?.name else ""
  var births: MonthlyBirths? = existing?.monthly_births
  var turnout: Turnout? = existing?.turnout else 100
  var rhythm = existing?.schedule.latest.value.rhythm else Rhythm.every_4_weeks
  var visit_date: time.Date? = days.date(suggested_day(existing))
  var keeps_past = true

  live anchor = days.from_date(@visit_date)
  live is_changed = existing is some(village)
    and (@rhythm != village.schedule.latest.value.rhythm
      or @anchor != village.schedule.sample_day())

  // The whole schedule stays, unless its pattern is changed.
  live chosen_schedule: Schedule? = match (existing?.schedule, @anchor) {
    (_, none) => none
    (some(kept), _) if not @is_changed => kept
    (some(kept), some(anchor)) if @keeps_past => kept.changed_from(planner.today, @rhythm, anchor)
    (_, some(anchor)) => Schedule(@rhythm, anchor)
  }

  fn save() {
    village = Village {
      id: existing?.id else planner.saved.new_village_id(),
      name: Name.of(unicode.trim(@name))
        else fail Refusal { message: "Give the village a short name." },
      monthly_births: @births
        else fail Refusal { message: "Give the number of births in a month." },
      turnout: @turnout else fail Refusal { message: "Give the turnout." },
      schedule: entered_schedule(),
    }

    if planner.saved.has_village_named_like(village) {
      fail Refusal { message: "Another village has that name." }
    }

    if not planner.saved.has_room_for_village(village) {
      fail Refusal { message: "One motorbike can't reach more than {max_villages} villages." }
    }

    planner.change(plan => plan.put_village(village))
  }

  fn entered_schedule() -> Schedule {
    if @anchor is none {
      fail Refusal { message: "Give a date from 2000 to 2099 for one visit." }
    }

    @chosen_schedule
      else fail Refusal { message: "The past visits have been moved too far to keep." }
  }

  <FormDialog
    title={if existing is none { "Add a village" } else { "Change the village" }}
    on.save={editing.submit(() => save())}
  >
    <label>"Name" <input autofocus autocomplete="off" value={edit @name}/></label>
    <div class="pair">
      <label>
        "Births a month"
        <input aria-label="Births a month" inputmode="numeric" value={edit @births}/>
        <small>"An estimate is enough."</small>
      </label>
      <label>
        "Turnout, %"
        <input aria-label="Turnout, %" inputmode="numeric" value={edit @turnout}/>
        <small>"Of the children who are due."</small>
      </label>
    </div>
    <div class="pair">
      <label>
        "Visits repeat"
        <select value={edit @rhythm}>
          for choice in Rhythm.all { <option value={choice.name}>{choice.label}</option> }
        </select>
      </label>
      <label>"Date of one visit" <input type="date" value={edit @visit_date}/></label>
    </div>
    if @is_changed {
      <label><input type="checkbox" checked={edit @keeps_past}/>"Keep past visits"</label>
    }
    if @chosen_schedule is some(schedule) {
      <p class="muted rhythm">
        "{schedule_words.in_full(schedule)}."
        if schedule.count_moved_in(days.all_time) > 0 {
          " Some visits have been moved from this pattern by hand."
        }
        if @is_changed and existing is some(village) {
          {what_is_replaced(village.schedule, @keeps_past)}
        }
      </p>
    }
    view extra() {
      if existing is some(village) {
        <button
          type="button"
          class="ghost danger remove"
          disabled={editing.is_outdated}
          on.click={remove(village)}
        >
          "Remove village"
        </button>
      }
    }
  </FormDialog>
}

// For a new village, it's the year's first weekday on which the motorbike is free.
fn suggested_day(existing: Village?) -> Int {
  if existing is some(village) { return village.schedule.sample_day() }
  year = planner.saved.year()
  visits = planner.saved.villages.flat_map(village => village.schedule.visits_in(year))
  for day in year.first..=year.last {
    if not days.is_weekend(day) and visits.all(visit => visit.day != day) { return day }
  }

  year.first
}

// Warns of what a new pattern will take the place of.
fn what_is_replaced(schedule: Schedule, keeps_past: Bool) -> Text {
  replaced = if keeps_past { Span { ..days.all_time, first: planner.today } } else { days.all_time }
  past = if keeps_past { "" } else { " This replaces the past visits too." }
  if schedule.count_moved_in(replaced) == 0 { return past }
  visits = if keeps_past { "Coming visits" } else { "Visits" }
  "{past} {visits} that were moved by hand will go back to this pattern."
}

fn remove(village: Village) {
  planner.change(plan => plan.remove_village(village.id))
  selection.clear()
  editing.close()
  toasts.show("{village.name} was removed. Undo brings it back.")
}
