// The claims stop at the forecast, so these read a whole clinic's figures back from the page, and
// compare them with the slow model's.
import test_tabs { css }
import time
import ./pages { open_with, show, text }
import ./rules/course { Course, Dose }
import ./rules/days
import ./rules/model
import ./rules/plan { Closure, Plan, Village }
import ./rules/samples { bcg, measles, on, plan_of, village }

with test_tabs

// It has the most and the fewest births, a low turnout, clashes, closures and a leap day.
fn varied_clinic() -> Plan {
  var plan = plan_of([
    village(7, :every_4_weeks, on(7, 1), births: 500),
    Village { ..village(2, :every_3_weeks, on(7, 8), births: 45), turnout: 60 },
    village(5, :monthly_date, on(7, 31), births: 0),
  ])
  plan.start = on(7, 20)
  plan.vaccines[0].course = Course {
    doses: [Dose { min_age: 0 }, Dose { min_age: 42, min_gap: 30 }],
  }

  plan.put_closure(Closure { id: 1, village: 2, first: on(6, 1), last: on(7, 10) })
  plan.put_closure(Closure { id: 2, village: none, first: on(12, 1), last: days.of(2028, 1, 20) })
  plan
}

fn without_commas(texts: [Text]) -> List<Text> { texts.map(text => text.replace(",", "")) }

test "the packing list, on the page and in its file, is the model's" {
  plan = varied_clinic()
  var rows = List<(Int, Text, List<Int>)>()
  for at, story in model.of_clinic(plan, plan.vaccines[0]) {
    for call in story.calls.filter(call => call.outcome == :made) {
      counts = call.due + [call.due.sum(), call.vials * 10, call.vials]
      rows.push((call.day, plan.villages[at].name, counts))
    }
  }

  rows.sort_by(row => row.0)
  tab = open_with(plan)
  tab.click("Packing list")
  expect without_commas(tab.texts(css("tbody tr")))
    == rows.map(((day, name, counts)) => "{days.full_label(day)} {name} {joined(counts, " ")}")
  tab.click("Download CSV")
  lines = rows.map(
    ((day, name, counts)) => "{time.Date.from_day_number(day)},{name},{joined(counts, ",")}"
  )
  expect tab.downloads()[0].text().lines()[1..].join("\n") == lines.join("\n")
}

test "with several vaccines, the file and the shown vaccine's delays are the model's" {
  set_time_limit(120s)
  var plan = varied_clinic()
  plan.vaccines = [bcg, plan.vaccines[0], measles]
  plan.vaccines[1].rounds_to_nearest = each(false, true)
  var rows = List<(Int, Text)>()
  for vaccine in plan.vaccines {
    for at, story in model.of_clinic(plan, vaccine) {
      for call in story.calls.filter(call => call.outcome == :made) {
        names = "{time.Date.from_day_number(call.day)},{plan.villages[at].name},{vaccine.name}"
        by_dose = joined(call.due, ",") + ",".repeat(2 - call.due.size)
        pack = [call.due.sum(), call.vials * vaccine.vial_size, call.vials]
        rows.push((call.day, "{names},{by_dose},{joined(pack, ",")}"))
      }
    }
  }

  tab = open_with(plan)
  show(tab, "Measles-rubella")
  tab.click("Packing list")
  tab.click("Download CSV")
  expect tab.downloads()[0].text().lines()[1..].join("\n")
    == rows.sorted_by(row => row.0).map(row => row.1).join("\n")

  child_days = model.of_clinic(plan, measles)[1].evenings.sum(evening => evening.overdue.sum())
  expect tab.texts(css(".village-delay strong"))[1] == (F64(child_days) / (12.0 * 45.0)).to_fixed(1)
}

fn joined(counts: [Int], separator: Str) -> Text { counts.map(count => "{count}").join(separator) }

test "each village's census and piles are the model's, on the first, leap and last days" {
  plan = varied_clinic()
  stories = model.of_clinic(plan, plan.vaccines[0])
  tab = open_with(plan)
  tab.click("Follow the children")
  for day in [1, 244, 366] {
    tab.type("Day of the year", "{day}")
    rows = without_commas(tab.texts(css("tbody tr")))
    expect rows.size == stories.size
    for at, story in stories {
      (name, evening) = (plan.villages[at].name, story.evenings[day - 1])
      stages = [evening.census.waiting, evening.census.partway, evening.census.finished]
      born = stages.sum() - story.carried_over
      expect rows[at] == "{name} {story.carried_over} {born} {joined(stages, " ")}"

      tab.type("Village to follow", name)
      expect text(tab, ".piles strong") == joined(stages, " | ")
      overdue = tab.texts(css(".piles small")).filter_map(words => words.cut(' ').0.to_int())
      expect overdue.sum() == evening.overdue.sum()
    }
  }
}

test "the turnout that's entered is the one that's played" {
  var plan = varied_clinic()
  tab = open_with(plan)
  tab.click("Change Village 2")
  expect tab.value("Turnout, %") == "60"
  tab.type("Turnout, %", "35")
  tab.click("Save")

  plan.villages[1].turnout = 35
  child_days =
    model.of_clinic(plan, plan.vaccines[0])[1].evenings.sum(evening => evening.overdue.sum())
  expect tab.texts(css(".village-delay strong"))[1] == (F64(child_days) / (12.0 * 45.0)).to_fixed(1)
}
