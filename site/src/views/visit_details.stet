// What a visit finds, what has gone wrong with it, and what would help.
import icons { Icon }
import ../rules/days { Span }
import ../rules/forecast { Report }
import ../rules/joint { JointReport }
import ../rules/remedies { Change, LostTrips, Remedy }
import ../rules/savings { Cost }
import ../rules/trips
import ../state/dragging
import ../state/planner
import ../state/selection
import ../state/shown
import ./story
import ./vaccine_counts { VaccineCounts }
import ./words

pub view VisitDetails(report: JointReport, village_name: Str) {
  fn move_by(distance: Int) {
    dragging.pull(:visit(report.visit.village, report.visit.number, dragging.reach), distance)
  }

  <div class="story" data-cause={report.problem()?.name}>
    <div class="row">
      <h2>"{village_name}, {days.label(report.visit.day)}"</h2>
      <button
        class="ghost icon small"
        aria-label="A day earlier"
        data-tip="A day earlier"
        on.click={move_by(-1)}
      >
        <Icon name={icons.chevron_left}/>
      </button>
      <button
        class="ghost icon small"
        aria-label="A day later"
        data-tip="A day later"
        on.click={move_by(1)}
      >
        <Icon name={icons.chevron_right}/>
      </button>
    </div>
    <p>
      <strong>{story.verdict(report, planner.today)}</strong>
      " {story.explanation(report, planner.today)}"
    </p>
  </div>
  if report.reports is [only] { <Counts report={only}/> }
  if report.has_been_made(planner.today) {
    <div class="remedies"><p class="muted">"This visit has passed."</p></div>
  } else if report.problem() is not none and not shown.is_dragging {
    <Remedies report={report}/>
  }
  if report.reports.size > 1 { <VaccineCounts reports={report.reports}/> }
}

view Counts(report: Report) {
  <dl class="counts">
    for number, due in report.due key number {
      <div><dt>"Dose {number + 1} due"</dt><dd>"{due}"</dd></div>
    }
    <div class="pack"><dt>"Doses to pack"</dt><dd>"{report.pack.doses}"</dd></div>
  </dl>
}

view Remedies(report: JointReport) {
  live offered = remedies.for_visit(shown.plan, shown.joint, report, planner.today)
  live clashes_again =
    report.outcome == :bike_taken and trips.follows_a_clash(report.visit, shown.plan)

  <div class="remedies">
    for position, remedy in @offered key position {
      <button
        class="remedy"
        class.primary={position == 0}
        on.click={
          // A remedy can bring up another in its place, which a double click mustn't take too.
          if event.click_count > 1 { return }
          take_remedy(remedy)
        }
      >
        <span>{describe(remedy.change)}</span>
        " "
        <small>"saves {words.child_days(remedy.saving.child_days)}"</small>
        if not remedy.saving.costs.is_empty() {
          " " <span class="losses">{describe_costs(remedy.saving.costs)}</span>
        }
        if not remedy.lost_trips.is_empty() {
          " " <span class="losses">{describe_lost_trips(remedy.lost_trips)}</span>
        }
      </button>
    }
    if @offered.is_empty() {
      <p class="muted">"None of the usual moves would help here."</p>
    } else {
      <p class="muted small-print">
        "{words.what_a_saving_counts}"
        if shown.has_several_vaccines { " {words.what_a_sum_counts}" }
      </p>
    }
    if @clashes_again {
      <p class="muted">
        `The visit before clashed too. "Every visit" corrects a day that was entered wrongly.`
      </p>
    }
  </div>
}

fn take_remedy(remedy: Remedy) {
  planner.change(plan => remedies.apply(edit plan, remedy.visit, remedy.change))
  if remedy.change is not :repeat(_) { return }

  // If visits had been moved past each other, a new rhythm gives this one another number.
  village = planner.saved.village(remedy.visit.village) else return
  that_day = Span { first: remedy.visit.day, last: remedy.visit.day }
  visit = village.schedule.visits_in(that_day).first() else return
  selection.select(:visit(village.id, visit.number))
}

fn describe(change: Change) -> Text {
  match change {
    :move(day, false) => "Move it to {date_of(day)}"
    :move(day, true) => "Move it to {date_of(day)}, with later visits"
    :repeat(rhythm) => "Visit {rhythm.label.lower_ascii()} from this visit on"
  }
}

// As in "It costs BCG 12 and PCV 26 child-days."
fn describe_costs(costs: [Cost]) -> Text {
  if costs is [only] {
    return "It costs {only.vaccine} {words.child_days(only.child_days)}."
  }

  each_one = costs.map(cost => "{cost.vaccine} {cost.child_days.with_commas()}")
  "It costs {words.list(each_one)} child-days."
}

// As in "From Jan 2027 to Dec 2028, it takes 14 trips from Mpando and 1 trip from Thondo."
fn describe_lost_trips(lost_trips: [LostTrips]) -> Text {
  each_one = lost_trips.map(lost => "{lost.count.with_noun("trip", "trips")} from {lost.village}")
  "From {words.year(savings.both_years(shown.year))}, it takes {words.list(each_one)}."
}

fn date_of(day: Int) -> Text {
  if shown.year.has(day) { days.label(day) } else { days.full_label(day) }
}
