// Which visits come along with the one that's moved. Today is Monday 1 March 2027.
import test_tabs { BrowserTab, css }
import ./pages { children_due, due_and_packed, one_village, open_with, text, three_vaccines }
import ./rules/days { Day }
import ./rules/plan { Closure, Plan }
import ./rules/samples { on }
import ./rules/schedule { Schedule }

with test_tabs

test "putting off a visit that a remedy moved past February's leaves February's trip alone" {
  set_time_limit(120s)
  var plan = three_vaccines()
  plan.put_closure(Closure { id: 1, village: 1, first: on(1, 10), last: on(1, 20) })
  tab = open_with(plan)
  tab.click("Chisale, Tue 12 Jan, road closed")
  tab.click(css(".remedy", showing: "Move it to Mon 1 Mar"))
  tab.reload()
  tab.click(css("#visit-1-0"))
  tab.click("A day later")
  for _ in 0..2 {
    expect tab.count(css(".toast")) == 0
    rows = due_and_packed(tab)
    expect rows[..3] == ["9 Feb 110 130", "9 Feb 111 140", "9 Feb 55 100"]
    expect rows[3..6] == ["2 Mar 20 30", "2 Mar 41 60", "2 Mar 22 40"]
    expect rows[6].starts_with("10 Mar") and rows[9].starts_with("7 Apr")
    tab.reload()
  }
}

// The visit of 1 June is number 5, and that of 29 June is number 6.
fn with_1_june_on(day: Int) -> Plan {
  var plan = one_village()
  plan.move_visit(1, 5, day, :single)
  plan
}

type Way = button | key | drag

fn put_off_by_two_days(tab: BrowserTab, number: Int, way: Way) {
  (visit, road) = (css("#visit-1-{number}"), css("[data-road='1']"))
  tab.press_in(visit, "enter")
  match way {
    :button => for _ in 0..2 { tab.click("A day later") }
    :key => for _ in 0..2 { tab.press_in(visit, "right") }
    :drag => {
      (lane, dot) = (tab.bounding_box(road), tab.bounding_box(visit))
      (x, y) = (dot.x + dot.width / 2.0 - lane.x, dot.y + dot.height / 2.0 - lane.y)
      tab.point_at(road, x, y)
      tab.pointer_down()

      // On its way, it passes other visits in both directions.
      for distance in [40.0, -40.0, 2.0] {
        tab.point_at(road, x + distance * lane.width / 365.0, y)
      }

      tab.pointer_up()
    }
  }
}

test "once two visits have crossed, the later ones are those on later days" {
  set_time_limit(120s)
  way = Way.all[each(0..Way.all.size)]
  (number, expected) =
    each((5, "29 Jun 112, 8 Jul 9, 29 Jul 103"), (6, "1 Jul 114, 8 Jul 7, 29 Jul 105"))
  tab = open_with(with_1_june_on(on(7, 6)))
  planned = due_and_packed(tab)
  put_off_by_two_days(tab, number, way)
  expect children_due(tab, 5, 3) == expected
  if way == :drag {
    tab.click("Undo")
    expect due_and_packed(tab) == planned and tab.is_disabled("Undo")
  }
}

test "another visit on the same day stays, whichever of the two is moved" {
  set_time_limit(120s)
  tab = open_with(with_1_june_on(on(6, 29)))
  put_off_by_two_days(tab, each(5, 6), Way.all[each(0..Way.all.size)])
  expect children_due(tab, 4, 4) == "4 May 84, 29 Jun 112, 1 Jul 2, 29 Jul 112"
}

// Chisale is visited on second Thursdays, which were entered by this one of them.
fn open_monthly(anchor: Day) -> BrowserTab {
  var plan = one_village()
  plan.villages[0].schedule = Schedule { rhythm: :monthly_weekday, anchor }
  open_with(plan)
}

fn change_to_four_weekly(tab: BrowserTab) {
  tab.click("Change Chisale")
  tab.type("Visits repeat", "Every 4 weeks")
  tab.type("Date of one visit", "2027-03-11")
  tab.click("Save")
}

fn put_off_every_visit(tab: BrowserTab, visit: Str) {
  tab.click("Every visit")
  tab.click(visit)
  tab.click("A day later")
}

test "with every visit, an earlier monthly rhythm moves as far, however it was entered" {
  set_time_limit(120s)
  tab = open_monthly(each(on(1, 14), on(2, 11)))
  change_to_four_weekly(tab)
  put_off_every_visit(tab, "Chisale, Thu 11 Mar")
  for _ in 0..2 {
    expect due_and_packed(tab)[..4]
      == ["15 Jan 97 110", "12 Feb 89 100", "12 Mar 89 100", "9 Apr 84 100"]
    tab.reload()
  }

  expect text(tab, ".village small").starts_with("Every 4 weeks, Fridays, from 12 Mar")
  tab.click("Change Chisale")
  expect text(tab, ".rhythm")
    == "Monthly, Fridays, until 12 Feb 2027. Every 4 weeks, Fridays, from 12 Mar 2027."
}

test "a later monthly rhythm moves as far too, and keeps its days when its form is saved" {
  var plan = one_village()
  edit schedule = plan.villages[0].schedule
  schedule = schedule.changed_from(on(3, 1), :monthly_weekday, on(4, 8)) else panic("refused")
  tab = open_with(plan)
  put_off_every_visit(tab, "Chisale, Tue 9 Feb")
  expect text(tab, ".village small").starts_with("Monthly, Fridays, from 12 Mar")
  tab.click("Change Chisale")
  expect tab.value("Date of one visit") == "2027-03-12"
  tab.type("Births a month", "12")
  tab.click("Save")

  // The second Friday of October would be the 8th.
  expect tab.is_visible("12 births a month") and tab.is_visible("Chisale, Fri 15 Oct")
}

test "with every visit, the picked visit's own monthly rhythm follows it" {
  tab = open_monthly(on(1, 14))
  put_off_every_visit(tab, "Chisale, Thu 11 Mar")
  expect text(tab, ".village small").starts_with("Second Friday of the month")
  expect due_and_packed(tab)[..3].map(trip => trip.first_bytes(6).trim())
    == ["8 Jan", "12 Feb", "12 Mar"]
}
