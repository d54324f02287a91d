// A drag on the calendar. The saved plan isn't touched until the pointer is let go, so a drag
// that's interrupted leaves nothing behind, and one that's finished is one step to undo.
import widgets/toasts
import ../rules/grips { Grip }
import ../rules/plan { Plan }
import ../rules/schedule { Reach }
import ./planner
import ./selection

// A day is only about three pixels wide, so a shaky click mustn't count as a drag.
const slack_pixels = 4.0

const time_to_read = 8s

// `distance` is in days, and is none until the pointer has really moved.
data Drag { grip: Grip, pointer: Int, start_x: F64, distance: Int? = none }

var drag: Drag? = none

// Which visits come along with the one that's moved.
pub var reach = Reach.onward

// A finger on an empty road scrolls the calendar, unless this is on.
pub var finger_draws = false

pub live is_held = @drag is not none

// The plan as it would be if the pointer were let go now.
pub live preview: Plan? = previewed(planner.saved, @drag)

fn previewed(saved: Plan, held: Drag?) -> Plan? {
  Drag { grip, distance, .. } = try held
  var plan = saved
  grips.pull(edit plan, grip, try distance)
  plan
}

pub fn set_reach(chosen: Reach) { @reach = chosen }

pub fn toggle_finger_draws() { @finger_draws = not @finger_draws }

// A press bubbles from a visit or a closure to its road, and the first to hear of it has it.
pub fn begin(grip: Grip, event: PointerEvent) {
  if event.button != 0 or @drag is not none { return }
  match grip {
    :visit(village, number, _) => selection.select(:visit(village, number))
    :closure(id, _) => selection.select(:closure(id))
    :road(_, _) => if event.touch and not @finger_draws { return }
  }

  @drag = Drag { grip, pointer: event.id, start_x: event.client_x }
}

pub fn follow(event: PointerEvent, pixels_per_day: F64) {
  held = @drag else return
  pixels = event.client_x - held.start_x
  if event.id != held.pointer or (held.distance is none and pixels.abs() < slack_pixels) { return }

  distance = (pixels / pixels_per_day).round().to_int_clamped(-366, 366)
  if distance == held.distance { return }
  if held.grip is :road(_, _) { selection.select(:closure(planner.saved.new_closure_id())) }
  @drag = Drag { ..held, distance }
}

pub fn finish(event: PointerEvent) {
  if @drag?.pointer != event.id { return }
  Drag { grip, distance, .. } = @drag.take() else return
  if distance is some(days) {
    pull(grip, days)
    @finger_draws = false
  }
}

pub fn cancel() { @drag = none }

// Moves a grip at once, as an arrow key does.
pub fn pull(grip: Grip, days: Int) {
  cancel()
  past = grips.other_past_visits(planner.saved, grip, planner.today)
  planner.change(plan => grips.pull(edit plan, grip, days))
  if grips.other_past_visits(planner.saved, grip, planner.today) != past { tell_of_the_past() }
}

// While the notice is up, a run of key presses doesn't pile more on top of it.
action tell_of_the_past() {
  skip if running

  toasts.show("Past visits have moved too. Undo puts them back.", duration: time_to_read)
  await sleep(time_to_read)
}
