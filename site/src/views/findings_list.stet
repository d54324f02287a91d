import icons { Icon }
import ../rules/findings { Finding }
import ../state/planner
import ../state/selection
import ../state/shown
import ./words

pub view FindingsList() {
  live all = findings.in_plan(shown.plan, shown.joint, planner.today)

  if shown.plan.villages.is_empty() {
    <p class="empty">"Once there are visits, any that go wrong are listed here."</p>
  } else if @all.is_empty() {
    <p class="empty">
      <Icon name={icons.circle_check}/>
      "Every trip this year goes ahead, and none is slightly too soon."
    </p>
  } else {
    <ul class="findings">
      for finding in @all key "{finding.worst.village} {finding.cause.name}" {
        <li data-cause={finding.cause.name}>
          <button class="plain finding" on.click={show(finding)}>
            <strong>{finding.village_name}</strong>
            " "
            <span class="trouble">{trouble(finding)}</span>
            " "
            <span class="cost">{words.child_days(finding.child_days)}</span>
          </button>
        </li>
      }
    </ul>
    <p class="muted note">
      "A child-day is one child going one day without a dose that's due. Pick a line to see its worst visit, and a coming one if it has any."
      if shown.has_several_vaccines { " {words.what_a_sum_counts}" }
    </p>
  }
}

fn trouble(finding: Finding) -> Text {
  visits = finding.visits.with_noun("visit", "visits")
  match finding.cause {
    :too_soon if shown.has_several_vaccines =>
      "{visits} slightly too soon for {words.list(finding.vaccines)}"
    :too_soon => "{visits} slightly too soon"
    :closure => "{visits} lost to closed roads"
    else => "{visits} without the motorbike"
  }
}

fn show(finding: Finding) {
  visit = finding.worst
  selection.select(:visit(visit.village, visit.number))
  Window.focus("visit-{visit.village}-{visit.number}")
}
