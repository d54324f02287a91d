// The plan, which is saved in this browser. Other files change it only through the functions here.
import locale
import storage
import extra/undo { History }
import ../rules/days { Day }
import ../rules/example
import ../rules/plan { Plan, from_json }

pub var today = local_day()

// The page can be left open for days, and asleep for some of them. So it looks on each minute.
task follow_the_clock {
  loop {
    await sleep(1m - Duration.from_ms(Clock.now().ms().floor_mod(60_000)))
    @today = local_day()
  }
}

var history = History<Plan>.new(max_steps: 200)

// The plan as it was before the latest change, to compare with.
pub var before: Plan? = none

// Earlier releases kept the plan here. It stands in until the first change is saved.
var earlier_text = Storage.get(:local, "plan")
live earlier_plan = from_json(@earlier_text else "")

// `:unsent` is the one area that outlasts a power cut.
live store = storage.slot(
  "plan",
  @earlier_plan else example.clinic(@today),
  from_text: from_json,
  area: :unsent,
  on.outside_change: forget_history(),
)

pub live saved = @store.value

pub live is_unreadable = @store.is_unreadable
  or (@store.found is none and @earlier_text is not none and @earlier_plan is none)

pub live can_undo = @history.can_undo()
pub live can_redo = @history.can_redo()

// Makes a change as one step to undo, and saves it.
pub fn change(make_change: pure fn(edit Plan)) {
  earlier = @store.change(plan => {
    unchanged = copy plan
    make_change(edit plan)
    if not plan.is_sound() { panic("the changed plan couldn't be read back") }
    unchanged
  })

  if earlier == @saved { return }
  @before = earlier
  @history.record(earlier)
}

pub fn undo() {
  var plan = copy @saved
  if @history.undo(edit plan) { restore(plan) }
}

pub fn redo() {
  var plan = copy @saved
  if @history.redo(edit plan) { restore(plan) }
}

fn restore(plan: Plan) {
  @before = @saved
  @store.set(plan)
}

pub fn stop_comparing() { @before = none }

// Once another tab has changed the plan, Undo here would erase that tab's work.
fn forget_history() {
  @history.clear()
  stop_comparing()
}

// A device whose clock has been reset still gets a calendar.
fn local_day() -> Day {
  date = locale.local_date(Clock.now()) else return fallback_day
  day = date.day_number()
  if date.year < 2099 { Day.of(day) else fallback_day } else { fallback_day }
}

const fallback_day: Day = days.of(2027, 1, 1)
