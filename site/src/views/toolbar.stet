// The controls above the calendar.
import icons { Icon }
import ../rules/schedule { Reach }
import ../state/dragging
import ../state/editing

pub view Toolbar() {
  <div class="toolbar">
    <span id="reach" class="muted">"Dragging a visit moves"</span>
    <div class="segmented" role="group" aria-labelledby="reach">
      for reach in Reach.all {
        <button
          class="small"
          aria-pressed={dragging.reach == reach}
          on.click={dragging.set_reach(reach)}
        >
          {reach.label}
        </button>
      }
    </div>
    <span class="muted hint">"Drag along a road to close it."</span>
    <button
      class="small by-finger"
      aria-pressed={dragging.finger_draws}
      on.click={dragging.toggle_finger_draws()}
    >
      <Icon name={icons.pencil_line}/>
      "Draw a closure"
    </button>
    <button class="small" on.click={editing.open(:closure(none))}>
      <Icon name={icons.cloud_rain}/>
      "Add closure"
    </button>
    <button class="small" on.click={editing.open(:village(none))}>
      <Icon name={icons.plus}/>
      "Add village"
    </button>
  </div>
}
