// One road through the year: its closures, its visits, and the children who are left waiting.
import ../rules/days
import ../rules/delay
import ../rules/forecast { Outlook, Stop }
import ../rules/plan { Closure }
import ../rules/waits { Cause }
import ../state/shown
import ./scale
import ./shapes
import ./words

pub view AllRoadsLane() {
  <Lane village={none}/>
}

pub view VillageLane(outlook: Outlook) {
  <Lane village={outlook.village.id}>
    <Backlog outlook={outlook}/>
    <div class="road"></div>
    for stop in outlook.stops key stop.visit.number {
      <Gap stop={stop}/>
      <Marker stop={stop} village_name={outlook.village.name}/>
    }
  </Lane>
}

view Lane(village: Int?, children: view()) {
  <div class="lane" class.thin={village is none} data-road={village else 0}>
    for month in shown.year.months() key month.first {
      <div class="month" style.width="{scale.width(shown.year, month)}%"></div>
    }
    for closure in shown.plan.closures if shown.year.overlap(closure.span()) > 0 {
      if closure.village == village {
        <ClosureBand closure={closure}/>
      } else if closure.village is none {
        <div
          class="closure echo"
          style.left="{scale.left(shown.year, closure.span())}%"
          style.width="{scale.width(shown.year, closure.span())}%"
        ></div>
      }
    }
    children()
  </div>
}

// The children who are overdue on each day. Villages differ in size, so the lane's height stands
// for at least five months of this one's births.
view Backlog(outlook: Outlook) {
  live layers = shapes.stacked(delay.overdue_by_day(outlook.waits, shown.year))
  live peak = @layers.last()?.max() else 0
  live height = max(max(@peak, 5 * outlook.village.monthly_births), 1)

  <svg
    class="backlog"
    viewBox="0 {-@height} {shown.year.length()} {@height}"
    preserveAspectRatio="none"
    role="img"
    aria-label="At worst, {words.children(@peak)} overdue in {outlook.village.name}"
  >
    for cause in Cause.all.reversed() {
      <path data-cause={cause.name} d={shapes.area(@layers[Int(cause)])}/>
    }
  </svg>
}

// The days since the trip before, written under the road between the two.
view Gap(stop: Stop) {
  previous = stop.previous_trip else return

  if stop.outcome != :made or not shown.year.has(previous) { return }

  between = days.Span { first: previous, last: stop.visit.day }

  <span
    class="gap"
    class.short={stop.turned_away is not none}
    aria-hidden="true"
    style.left="{scale.left(shown.year, between)}%"
    style.width="{scale.width(shown.year, between)}%"
  >
    "{stop.visit.day - previous}"
  </span>
}

view Marker(stop: Stop, village_name: Str) {
  <button
    class="plain visit"
    data-cause={stop.problem()?.name}
    aria-label={words.visit_name(stop, village_name)}
    style.left="{scale.middle(shown.year, stop.visit.day)}%"
  >
    <span class="dot" aria-hidden="true">
      match stop.problem() {
        some(:too_soon) => "!"
        some(_) => "×"
        none => ""
      }
    </span>
  </button>
}

view ClosureBand(closure: Closure) {
  <button
    class="plain closure"
    aria-label="{words.closed_road(shown.plan, closure)}, {closure.span().label()}"
    style.left="{scale.left(shown.year, closure.span())}%"
    style.width="{scale.width(shown.year, closure.span())}%"
  ></button>
}
