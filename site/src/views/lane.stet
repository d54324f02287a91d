// One road through the year: its closures, its visits, and the children who are left waiting.
import ../rules/days
import ../rules/delay
import ../rules/forecast { Outlook }
import ../rules/joint { JointReport }
import ../rules/waits { Cause }
import ../state/dragging
import ../state/shown
import ./pieces { ClosureBand, ClosureEcho, Marker }
import ./scale
import ./shapes
import ./words

pub view AllRoadsLane() {
  <Lane village={none}/>
}

pub view VillageLane(outlook: Outlook) {
  live reports = shown.joint.reports_in(outlook.village.id)

  <Lane village={outlook.village.id}>
    <Backlog outlook={outlook}/>
    <div class="road"></div>
    // In this order, a visit that's dragged past another isn't taken out of the page.
    for report in @reports.sorted_by(report => report.visit.number) key report.visit.number {
      <Gap report={report}/>
      <Marker report={report} village_name={outlook.village.name}/>
    }
  </Lane>
}

view Lane(village: Int?, children: view()) {
  fn pixels_per_day(event: PointerEvent) -> F64 { event.width / F64(shown.year.length()) }

  fn press(event: PointerEvent) {
    day = shown.year.first + (event.x / pixels_per_day(event)).floor().to_int_clamped(0, 366)
    dragging.begin(:road(village, day), event)
  }

  <div
    class="lane"
    class.thin={village is none}
    class.finger-draws={dragging.finger_draws}
    data-road={village else 0}
    on.pointerdown={press(event)}
    on.pointermove={dragging.follow(event, pixels_per_day(event))}
    on.touchmove={if dragging.keeps_the_finger { event.prevent_default() }}
    on.pointerup={dragging.finish(event)}
    on.pointercancel={dragging.cancel()}
    on.lostpointercapture={if event.target_is_self { dragging.cancel() }}
  >
    for month in shown.year.months() key month.first {
      <div class="month" style.width="{scale.width(shown.year, month)}%"></div>
    }
    for closure in shown.plan.closures if shown.year.overlap(closure.span()) > 0 {
      if closure.village == village {
        <ClosureBand closure={closure}/>
      } else if closure.village is none {
        <ClosureEcho closure={closure}/>
      }
    }
    children()
  </div>
}

// The children who are overdue on each day. Villages differ in size, so the lane's height stands
// for at least five months of this one's births.
view Backlog(outlook: Outlook) {
  live layers = shapes.stacked(delay.overdue_by_day(outlook.waits, shown.year))
  live peak = @layers.last()?.max() else 0
  live height = max(max(@peak, 5 * outlook.village.monthly_births), 1)
  live for_what = if shown.has_several_vaccines { " for {shown.vaccine.name}" } else { "" }

  <svg
    class="backlog"
    viewBox="0 {-@height} {shown.year.length()} {@height}"
    preserveAspectRatio="none"
    role="img"
    aria-label="At worst, {words.children(@peak)} overdue{@for_what} in {outlook.village.name}"
  >
    for cause in Cause.all.reversed() {
      <path data-cause={cause.name} d={shapes.area(@layers[Int(cause)])}/>
    }
  </svg>
}

// The days since the trip before, written under the road between the two.
view Gap(report: JointReport) {
  previous = report.previous_trip else return

  if report.outcome != :made { return }

  between = days.Span { first: previous, last: report.visit.day }

  <span
    class="gap"
    class.short={report.problem() == :too_soon}
    aria-hidden="true"
    style.left="{scale.left(shown.year, between)}%"
    style.width="{scale.width(shown.year, between)}%"
  >
    "{report.visit.day - previous}"
  </span>
}
