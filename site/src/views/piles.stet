// One village's children on one day, moving from pile to pile as they have their doses.
import ../rules/forecast { Outlook }
import ./crowd
import ./words

pub view Piles(outlook: Outlook, day: Int) {
  live arranged = crowd.on_day(outlook, day)

  <figure>
    <figcaption>
      <strong>"Where the children have got to."</strong>
      " A dot is {words.children(@arranged.children_per_dot)}, and takes the color of a delay while a dose is overdue."
    </figcaption>
    <svg viewBox="0 0 {crowd.width} {crowd.height}" aria-hidden="true">
      for dot in @arranged.dots {
        <circle
          r="4"
          class.finished={dot.is_finished}
          data-cause={dot.overdue?.name}
          style.translate="{dot.x}px {dot.y}px"
        />
      }
    </svg>
    <dl class="piles">
      for doses, pile in @arranged.piles key doses {
        <div>
          <dt>{stage_name(doses, @arranged.piles.size - 1)}</dt>
          <dd>
            <strong>"{pile.children}"</strong>
            if pile.overdue > 0 { " " <small>"{pile.overdue} overdue"</small> }
          </dd>
        </div>
      }
    </dl>
  </figure>
}

fn stage_name(doses: Int, whole_course: Int) -> Text {
  if doses == 0 {
    "Waiting"
  } else if doses == whole_course {
    "Finished"
  } else {
    "Had dose {doses}"
  }
}
