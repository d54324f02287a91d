// A drag on the calendar. The saved plan isn't touched until the pointer is let go, so a drag
// that's interrupted leaves nothing behind, and one that's finished is one step to undo.
import widgets/toasts
import ../rules/grips { Grip }
import ../rules/plan { Plan }
import ../rules/schedule { Reach }
import ./planner
import ./selection

// A day is only about three pixels wide, so a shaky click mustn't count as a drag.
const slack_pixels = 4.0

// By the time that a finger has gone this far, it has shown which way it's setting off.
const set_off_pixels = 8.0

const time_to_read = 8s

// A finger on a visit or a closure is `unclear` until it has set off. All else is a drag at once.
type Intent = unclear | drag | scroll

data Drag {
  grip: Grip,
  pointer: Int,
  start_x: F64,
  start_y: F64,
  intent: Intent,
  // A long closure can fill a phone, so a finger scrolls sideways too from one that wasn't picked.
  may_scroll_sideways: Bool,
  // This is in days, and is none until the pointer has really moved.
  distance: Int? = none,
}

var drag: Drag? = none

// Which visits come along with the one that's moved.
pub var reach = Reach.onward

// A finger on an empty road scrolls the calendar, unless this is on.
pub var finger_draws = false

pub live is_held = @drag is not none

// Whichever way the finger goes from now on, the browser mustn't take it to scroll.
pub live keeps_the_finger =
  @drag is some(held) and held.intent == :drag and not held.may_scroll_sideways

// If the finger scrolls at all, it's to be the page, and not the calendar.
pub live only_page_scrolls = @drag is some(held)
  and (held.intent == :scroll or (held.intent == :unclear and not held.may_scroll_sideways))

// The plan as it would be if the pointer were let go now.
pub live preview: Plan? = previewed(planner.saved, @drag)

fn previewed(saved: Plan, held: Drag?) -> Plan? {
  Drag { grip, distance, .. } = try held
  var plan = saved
  grips.pull(edit plan, grip, try distance)
  plan
}

pub fn set_reach(chosen: Reach) { @reach = chosen }

pub fn toggle_finger_draws() { @finger_draws = not @finger_draws }

// A press bubbles from a visit or a closure to its road, and the first to hear of it has it.
pub fn begin(grip: Grip, event: PointerEvent) {
  if event.button != 0 or @drag is not none { return }
  may_scroll_sideways =
    grip is :closure(id, _) and selection.selected != :closure(id) and not @finger_draws
  match grip {
    :visit(village, number, _) => selection.select(:visit(village, number))
    :closure(id, _) => selection.select(:closure(id))
    :road(_, _) => if event.touch and not @finger_draws { return }
  }

  @drag = Drag {
    grip,
    pointer: event.id,
    start_x: event.client_x,
    start_y: event.client_y,
    intent: if event.touch and grip is not :road(_, _) { :unclear } else { :drag },
    may_scroll_sideways,
  }
}

pub fn follow(event: PointerEvent, pixels_per_day: F64) {
  var held = @drag else return
  if event.id != held.pointer or held.intent == :scroll { return }

  (right, down) = (event.client_x - held.start_x, event.client_y - held.start_y)
  is_upright = held.intent == :unclear and down.abs() > right.abs()
  if max(right.abs(), down.abs()) >= set_off_pixels {
    held.intent = if is_upright { :scroll } else { :drag }
  }

  if is_upright {
    held.distance = none
  } else if held.distance is not none or right.abs() >= slack_pixels {
    held.distance = (right / pixels_per_day).round().to_int_clamped(-366, 366)
    if held.grip is :road(_, _) { selection.select(:closure(planner.saved.new_closure_id())) }
  }

  if @drag != held { @drag = held }
}

pub fn finish(event: PointerEvent) {
  if @drag?.pointer != event.id { return }
  Drag { grip, distance, .. } = @drag.take() else return
  if distance is some(days) {
    pull(grip, days)
    @finger_draws = false
  }
}

pub fn cancel() { @drag = none }

// Moves a grip at once, as an arrow key does.
pub fn pull(grip: Grip, days: Int) {
  cancel()
  past = grips.other_past_visits(planner.saved, grip, planner.today)
  planner.change(plan => grips.pull(edit plan, grip, days))
  if grips.other_past_visits(planner.saved, grip, planner.today) != past { tell_of_the_past() }
}

// While the notice is up, a run of key presses doesn't pile more on top of it.
action tell_of_the_past() {
  skip if running

  toasts.show("Past visits have moved too. Undo puts them back.", duration: time_to_read)
  await sleep(time_to_read)
}
