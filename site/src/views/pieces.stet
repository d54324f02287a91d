// The things on a road that can be picked and dragged.
import page { Rect }
import ../rules/days
import ../rules/grips { Grip }
import ../rules/joint { JointReport }
import ../rules/plan { Closure }
import ../state/dragging
import ../state/planner
import ../state/selection
import ../state/shown
import ./scale
import ./words

pub view Marker(report: JointReport, village_name: Str) {
  live picked = selection.Selection.visit(report.visit.village, report.visit.number)
  live grip = Grip.visit(report.visit.village, report.visit.number, dragging.reach)

  <button
    id="visit-{report.visit.village}-{report.visit.number}"
    class="plain visit"
    data-cause={report.problem()?.name}
    aria-label={words.visit_name(report, village_name)}
    aria-pressed={selection.selected == @picked}
    style.left="{scale.middle(shown.year, report.visit.day)}%"
    on.pointerdown={dragging.begin(@grip, event)}
    on.click={selection.select(@picked)}
    on.keydown={nudge(@grip, @picked, event)}
  >
    <span class="dot">
      match report.problem() {
        some(:too_soon) => "!"
        some(_) => "×"
        none => ""
      }
    </span>
    <span class="tag">{days.label(report.visit.day)}</span>
  </button>
}

// The id of the picked visit's marker, and where it is in the window.
pub fn picked_marker() -> (Text, Rect)? {
  some(:visit(village, number)) = selection.selected else return none
  id = "visit-{village}-{number}"
  (id, try page.rect("#{id}"))
}

pub view ClosureBand(closure: Closure) {
  live picked = selection.Selection.closure(closure.id)

  <button
    class="plain closure"
    aria-label="{words.closed_road(shown.plan, closure)}, {closure.span().label()}"
    aria-pressed={selection.selected == @picked}
    style.left="{scale.left(shown.year, closure.span())}%"
    style.width="{scale.width(shown.year, closure.span())}%"
    on.pointerdown={dragging.begin(:closure(closure.id, :whole), event)}
    on.click={selection.select(@picked)}
    on.keydown={
      if event.key is "Delete" | "Backspace" {
        remove_closure(closure.id)
      } else {
        nudge(:closure(closure.id, :whole), @picked, event)
      }
    }
  >
    if shown.year.has(closure.first) {
      <span
        class="edge first"
        on.pointerdown={dragging.begin(:closure(closure.id, :first_day), event)}
      ></span>
    }
    if shown.year.has(closure.last) {
      <span
        class="edge last"
        on.pointerdown={dragging.begin(:closure(closure.id, :last_day), event)}
      ></span>
    }
    <span class="tag">{closure.span().label()}</span>
  </button>
}

// A closure of every road, as it falls across one village's.
pub view ClosureEcho(closure: Closure) {
  <div
    class="closure echo"
    style.left="{scale.left(shown.year, closure.span())}%"
    style.width="{scale.width(shown.year, closure.span())}%"
  ></div>
}

pub fn remove_closure(id: Int) {
  dragging.cancel()
  selection.clear()
  planner.change(plan => plan.remove_closure(id))
}

// The arrow keys move a piece by a day, or by a week with Shift.
fn nudge(grip: Grip, picked: selection.Selection, event: KeyEvent) {
  if event.alt or event.ctrl or event.meta { return }
  direction = match event.key {
    "ArrowLeft" => -1
    "ArrowRight" => 1
    else => return
  }

  event.prevent_default()
  selection.select(picked)
  dragging.pull(grip, direction * if event.shift { 7 } else { 1 })
}
