// The year across the page, with a lane for each village's road.
import ../rules/days
import ../rules/forecast { Outlook }
import ../state/planner
import ../state/shown
import ./lane { AllRoadsLane, VillageLane }
import ./scale

pub view Calendar() {
  <div class="scroller">
    <div class="calendar">
      <div class="line months">
        <div class="heading"><span>"Village"</span><span>"Delay"</span></div>
        <Months/>
      </div>
      <div class="line">
        <div class="heading all-roads">"All roads"</div>
        <AllRoadsLane/>
      </div>
      for outlook in shown.forecast.outlooks key outlook.village.id {
        <div class="line" role="group" aria-label={outlook.village.name}>
          <VillageHeading outlook={outlook}/>
          <VillageLane outlook={outlook}/>
        </div>
      }
    </div>
  </div>
}

pub view Months() {
  <div class="month-names">
    for month in shown.year.months() key month.first {
      <span
        class.rainy={days.is_rainy_season(month.first)}
        style.width="{scale.width(shown.year, month)}%"
      >
        {days.short_month_name(month.first)}
      </span>
    }
    if shown.year.has(planner.today) {
      <i class="today" title="Today" style.left="{scale.middle(shown.year, planner.today)}%"></i>
    }
  </div>
}

view VillageHeading(outlook: Outlook) {
  village = outlook.village

  <div class="heading">
    <div class="village">
      <strong>{village.name}</strong>
      <small>{village.schedule.label()}</small>
    </div>
    <div class="village-delay">
      <strong>{outlook.delay.average().to_fixed(1)}</strong>
      " "
      <small>"days"</small>
    </div>
  </div>
}
