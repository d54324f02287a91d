// The strip under the calendar, which explains whatever is picked.
import icons { Icon }
import page
import ../rules/plan { Closure }
import ../rules/trips
import ../state/dragging
import ../state/editing
import ../state/selection
import ../state/shown
import ./pieces
import ./visit_details { VisitDetails }
import ./words

// Several vaccines' details are tall. They keep this height while a visit is held, or they could
// cover it as it's dragged.
var height_at_press = 0.0

pub fn note_height() {
  @height_at_press = page.rect(".inspector")?.height else return
}

pub view Inspector() {
  live picked_day = if selection.selected is some(:visit(id, number)) {
    shown.plan.village(id)?.schedule.day_of(number)
  } else {
    none
  }

  task uncover_the_picked_visit {
    run while shown.has_several_vaccines
    restart on selection.selected, @picked_day

    await until not dragging.is_held
    await next_draw()
    (some((id, visit)), some(own)) = (pieces.picked_marker(), page.rect(".inspector")) else return
    if own.y < visit.y + visit.height and visit.y < own.y + own.height {
      Window.scroll_into_view(id)
    }
  }

  <section
    class="inspector"
    class.held={dragging.is_held}
    style.--height-at-press="{@height_at_press}px"
    aria-label="Details"
  >
    if selection.selected is some(:visit(id, number))
        and shown.plan.village(id) is some(village)
        and shown.joint.report(id, number) is some(report) {
      <VisitDetails report={report} village_name={village.name}/>
    } else if selection.selected is some(:closure(id)) and shown.plan.closure(id) is some(closure) {
      <ClosureDetails closure={closure}/>
    } else {
      <div class="story">
        <h2>"Pick a visit to see who is due"</h2>
        <p>
          "Each dot is a visit, and the numbers are the days between trips. "
          "The hills above a road are the children who are due for a dose and haven't had it."
        </p>
      </div>
    }
  </section>
}

view ClosureDetails(closure: Closure) {
  live stopped = trips.count_stopped_by(closure, shown.plan.villages)

  <div class="story" data-cause="closure">
    <h2>"{words.closed_road(shown.plan, closure)}, {closure.span().label()}"</h2>
    <p>
      "It lasts {words.day_count(closure.span().length())}, and "
      if @stopped == 0 {
        "no visit falls in it."
      } else {
        "stops {@stopped.with_noun("visit", "visits")}. The children stay due for the next."
      }
    </p>
  </div>
  <div class="row">
    <button class="small" on.click={editing.open(:closure(closure))}>
      <Icon name={icons.pencil}/>
      "Change dates"
    </button>
    <button class="small" on.click={pieces.remove_closure(closure.id)}>
      <Icon name={icons.trash_2}/>
      "Remove closure"
    </button>
  </div>
}
