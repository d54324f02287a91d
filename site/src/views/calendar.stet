// The year across the page, with a lane for each village's road.
import icons { Icon }
import page
import ../rules/days
import ../rules/forecast { Outlook }
import ../rules/schedule_words
import ../state/dragging
import ../state/editing
import ../state/planner
import ../state/selection
import ../state/shown
import ./inspector
import ./lane { AllRoadsLane, VillageLane }
import ./pieces
import ./scale

pub view Calendar() {
  task scroll_to_start {
    await next_draw()
    scroll_to_what_matters()

    // Turning a phone changes its width. Its height changes whenever the address bar slides away.
    loop {
      (width, _) = Window.size()
      while Window.size().0 == width { await Window.wait_for(["resize"]) }
      if selection.selected is some(:visit(_, _)) { scroll_to_what_matters() }
    }
  }

  <div
    id="calendar"
    class="scroller"
    class.still={dragging.only_page_scrolls}
    on.pointerdown={inspector.note_height()}
  >
    <div class="calendar">
      <div class="line months">
        <div class="heading">
          <span>"Village"</span>
          if shown.has_several_vaccines {
            <span class="whose"><strong>{shown.vaccine.name}</strong>" delay"</span>
          } else {
            <span>"Delay"</span>
          }
        </div>
        <Months/>
      </div>
      <div class="line">
        <div class="heading all-roads">"All roads"</div>
        <AllRoadsLane/>
      </div>
      for outlook in shown.forecast().outlooks key outlook.village.id {
        <div class="line" role="group" aria-label={outlook.village.name}>
          <VillageHeading outlook={outlook}/>
          <VillageLane outlook={outlook}/>
        </div>
      }
    </div>
  </div>
  if shown.plan.villages.is_empty() {
    <div class="empty">
      <p>"Add the first village that the motorbike goes to."</p>
      <button class="primary" on.click={editing.open(:village(none))}>"Add a village"</button>
    </div>
  }
}

// A narrow screen shows only a few months, so it starts at those that matter.
fn scroll_to_what_matters() {
  lanes = page.rect("#calendar .month-names") else return
  left = lanes.width * scale.middle(shown.year, day_to_start_at()) / 100.0 - 120.0
  Window.scroll("calendar", left.to_int_clamped(0, 10_000), 0)

  // On a phone, the picked visit can be below the window too.
  (id, visit) = pieces.picked_marker() else return
  if visit.y + visit.height > F64(Window.size().1) { Window.scroll_into_view(id) }
}

fn day_to_start_at() -> Int {
  if selection.selected is some(:visit(id, number)) and shown.plan.village(id) is some(village) {
    return village.schedule.day_of(number)
  }

  if shown.year.has(planner.today) { planner.today } else { shown.year.first }
}

pub view Months() {
  <div class="month-names">
    for month in shown.year.months() key month.first {
      <span
        class.rainy={days.is_rainy_season(month.first)}
        style.width="{scale.width(shown.year, month)}%"
      >
        {days.short_month_name(month.first)}
      </span>
    }
    if shown.year.has(planner.today) {
      <i class="today" title="Today" style.left="{scale.middle(shown.year, planner.today)}%"></i>
    }
  </div>
}

view VillageHeading(outlook: Outlook) {
  village = outlook.village

  <div class="heading">
    <button
      class="plain village"
      aria-label="Change {village.name}"
      on.click={editing.open(:village(village))}
    >
      <span class="name"><strong>{village.name}</strong><Icon name={icons.pencil}/></span>
      <small>{schedule_words.heading(village.schedule, shown.year)}</small>
      <small>"{village.monthly_births.with_noun("birth", "births")} a month"</small>
    </button>
    <div class="village-delay">
      <strong>{outlook.delay.average().to_fixed(1)}</strong>
      " "
      <small>"days"</small>
    </div>
  </div>
}
