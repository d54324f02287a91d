// The figure that the whole plan is judged by, and what it's made of.
import ../rules/waits { Cause }
import ../state/shown

pub view Summary() {
  live delay = shown.forecast().delay

  <section class="summary" aria-label="Summary">
    <div class="headline">
      <p class="figure"><strong>{@delay.average().to_fixed(1)}</strong>" days"</p>
      <p class="muted">
        "is how long the average child waits for "
        if shown.has_several_vaccines { <strong>{shown.vaccine.name}</strong>" " }
        "doses that are already due"
      </p>
      <Change/>
    </div>
    <div class="causes">
      <div class="bar" aria-hidden="true">
        for cause in Cause.all if @delay.average_for(cause) > 0.0 {
          <span data-cause={cause.name} style.flex-grow={@delay.average_for(cause)}></span>
        }
      </div>
      <ul>
        for cause in Cause.all {
          <li data-cause={cause.name}>
            "{cause.label} "
            <strong>{@delay.average_for(cause).to_fixed(1)}</strong>
          </li>
        }
      </ul>
    </div>
  </section>
}

// Says whether a drag, or the latest change, has helped.
view Change() {
  <p class="change" role="status">
    if shown.earlier_delay is some(earlier)
        and earlier.births > 0
        and shown.forecast().delay.births > 0 {
      // Both are rounded first, so that this is the difference between the figures that were shown.
      change = to_a_tenth(shown.forecast().delay.average()) - to_a_tenth(earlier.average())
      if change <= -0.05 {
        <span class="badge success">"{change.abs().to_fixed(1)} days better"</span>
      } else if change >= 0.05 {
        <span class="badge danger">"{change.to_fixed(1)} days worse"</span>
      }
    }
  </p>
}

fn to_a_tenth(days: F64) -> F64 { days.to_fixed(1).to_float() else days }
