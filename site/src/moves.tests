// Moving a visit: which others come along, and what the page says if past ones do. Today is Monday
// 1 March 2027.
import test_tabs { BrowserTab, css, wait }
import ./pages {
  children_due, choose_pattern, drag, due_and_packed, gaps, on_visits, one_village, open_with,
  past_trips, road, text, three_vaccines, trips,
}
import ./rules/days { Day }
import ./rules/plan { Closure, Plan }
import ./rules/samples { on }
import ./rules/schedule { Reach, Schedule }

with test_tabs

type Way = button | key | drag

// Picks one of Chisale's visits, and moves it some days later.
fn put_off(tab: BrowserTab, visit: Str, distance: Int, way: Way) {
  tab.press_in(visit, "enter")
  match way {
    :button => for _ in 0..distance { tab.click("A day later") }
    :key => for _ in 0..distance { tab.press_in(visit, "right") }
    :drag => {
      // On its way, it passes other visits in both directions.
      day = day_under(tab, visit)
      drag(tab, day, day + distance, on_visits, via: [day + 40, day - 40])
    }
  }
}

fn day_under(tab: BrowserTab, visit: Str) -> Int {
  (lane, dot) = (tab.bounding_box(road), tab.bounding_box(visit))
  share = (dot.x + dot.width / 2.0 - lane.x) / lane.width
  on(1, 1) + (share * 365.0).floor().to_int_clamped(0, 364)
}

test "the buttons beside a visit move it by a day" {
  tab = open_with(one_village())
  tab.click("Chisale, Tue 27 Jul")
  for button in ["A day later", "A day later", "A day earlier"] { tab.click(button) }
  expect text(tab, ".story h2") == "Chisale, Wed 28 Jul"
}

test "the arrow keys move a visit by a day, or a week with Shift" {
  tab = open_with(one_village())
  tab.click("This and later")
  tab.press_in("Chisale, Tue 9 Mar", "right")
  tab.press("shift+right")
  expect tab.is_focused("Chisale, Wed 17 Mar")
  expect gaps(tab) == "28 36 28 28 28 28 28 28 28 28 28 28"
}

test "a village whose visits have all been moved isn't said to be visited on its old weekday" {
  tab = open_with(one_village())
  tab.click("This and later")
  tab.press_in("Chisale, Tue 12 Jan", "right")
  expect text(tab, ".village small") == "Every 4 weeks, 13 moved | 30 births a month"
  tab.click("Change Chisale")
  expect text(tab, ".rhythm")
    == "Every 4 weeks, Tuesdays. Some visits have been moved from this pattern by hand."
}

// "This and later"

test "putting off a visit that a remedy moved past February's leaves February's trip alone" {
  set_time_limit(120s)
  var plan = three_vaccines()
  plan.put_closure(Closure { id: 1, village: 1, first: on(1, 10), last: on(1, 20) })
  tab = open_with(plan)
  tab.click("Chisale, Tue 12 Jan, road closed")
  tab.click(css(".remedy", showing: "Move it to Mon 1 Mar"))
  tab.reload()
  tab.click(css("#visit-1-0"))
  tab.click("A day later")
  for _ in 0..2 {
    expect tab.count(css(".toast")) == 0
    rows = due_and_packed(tab)
    expect rows[..3] == ["9 Feb 110 130", "9 Feb 111 140", "9 Feb 55 100"]
    expect rows[3..6] == ["2 Mar 20 30", "2 Mar 41 60", "2 Mar 22 40"]
    expect rows[6].starts_with("10 Mar") and rows[9].starts_with("7 Apr")
    tab.reload()
  }
}

// The visit of 1 June is number 5, and that of 29 June is number 6.
fn with_1_june_on(day: Int) -> Plan {
  var plan = one_village()
  plan.move_visit(1, 5, day, :single)
  plan
}

test "once two visits have crossed, the later ones are those on later days" {
  set_time_limit(120s)
  way = Way.all[each(0..Way.all.size)]
  (number, expected) =
    each((5, "29 Jun 112, 8 Jul 9, 29 Jul 103"), (6, "1 Jul 114, 8 Jul 7, 29 Jul 105"))
  tab = open_with(with_1_june_on(on(7, 6)))
  planned = due_and_packed(tab)
  put_off(tab, css("#visit-1-{number}"), 2, way)
  expect children_due(tab, 5, 3) == expected
  if way == :drag {
    tab.click("Undo")
    expect due_and_packed(tab) == planned and tab.is_disabled("Undo")
  }
}

test "another visit on the same day stays, whichever of the two is moved" {
  set_time_limit(120s)
  tab = open_with(with_1_june_on(on(6, 29)))
  put_off(tab, css("#visit-1-{each(5, 6)}"), 2, Way.all[each(0..Way.all.size)])
  expect children_due(tab, 4, 4) == "4 May 84, 29 Jun 112, 1 Jul 2, 29 Jul 112"
}

// "Every visit"

// Chisale is visited monthly, on this day's weekday and in its week.
fn open_monthly(anchor: Day) -> BrowserTab {
  var plan = one_village()
  plan.villages[0].schedule = Schedule(:monthly_weekday, anchor)
  open_with(plan)
}

fn put_off_every_visit(tab: BrowserTab, visit: Str) {
  tab.click("Every visit")
  put_off(tab, visit, 1, :button)
}

test "with every visit, an earlier monthly rhythm moves as far, however it was entered" {
  set_time_limit(120s)
  tab = open_monthly(each(on(1, 14), on(2, 11)))
  choose_pattern(tab, "Every 4 weeks", "2027-03-11")
  tab.click("Save")
  put_off_every_visit(tab, "Chisale, Thu 11 Mar")
  for _ in 0..2 {
    expect due_and_packed(tab)[..4]
      == ["15 Jan 97 110", "12 Feb 89 100", "12 Mar 89 100", "9 Apr 84 100"]
    tab.reload()
  }

  expect text(tab, ".village small").starts_with("Every 4 weeks, Fridays, from 12 Mar")
  tab.click("Change Chisale")
  expect text(tab, ".rhythm")
    == "Monthly, Fridays, until 12 Feb 2027. Every 4 weeks, Fridays, from 12 Mar 2027."
}

test "a later monthly rhythm moves as far too, and keeps its days when its form is saved" {
  var plan = one_village()
  edit schedule = plan.villages[0].schedule
  schedule = schedule.changed_from(on(3, 1), :monthly_weekday, on(4, 8)) else panic("refused")
  tab = open_with(plan)
  put_off_every_visit(tab, "Chisale, Tue 9 Feb")
  expect text(tab, ".village small").starts_with("Monthly, Fridays, from 12 Mar")
  tab.click("Change Chisale")
  expect tab.value("Date of one visit") == "2027-03-12"
  tab.type("Births a month", "12")
  tab.click("Save")

  // The second Friday of October would be the 8th.
  expect tab.is_visible("12 births a month") and tab.is_visible("Chisale, Fri 15 Oct")
}

test "with every visit, the picked visit's own monthly rhythm follows it" {
  tab = open_monthly(on(1, 14))
  put_off_every_visit(tab, "Chisale, Thu 11 Mar")
  expect text(tab, ".village small").starts_with("Second Friday of the month")
  expect due_and_packed(tab)[..3].map(trip => trip.first_bytes(6).trim())
    == ["8 Jan", "12 Feb", "12 Mar"]
}

test "with every visit, a day earlier and back turns a month's last Friday into its fourth" {
  tab = open_monthly(on(1, 29))
  tab.click("Every visit")
  tab.click("Chisale, Fri 26 Mar")
  for button in ["A day earlier", "A day later"] { tab.click(button) }
  expect tab.texts(css(".village small"))[0] == "Fourth Friday of the month"
  expect children_due(tab, 0, 4) == "22 Jan 90, 26 Feb 90, 26 Mar 90, 23 Apr 91"
}

// Past visits

const past_has_moved = "Past visits have moved too. Undo puts them back."

test "bringing a coming visit forward leaves February's trip, and so is a day too soon" {
  tab = open_with(one_village())
  tab.click("Chisale, Tue 9 Mar")
  tab.click("A day earlier")
  expect tab.is_visible("Chisale, Tue 9 Feb") and not tab.is_visible(past_has_moved)
  expect text(tab, ".story p")
    .starts_with("1 day too soon. The gap since the last dose hasn't passed for 55 children.")
  expect text(tab, ".counts dd") == "26 | 0 | 0 | 30"
  tab.click("Chisale, Mon 5 Apr")
  expect text(tab, ".counts dd") == "30 | 53 | 28 | 130"
}

test "moving every visit corrects the past ones too, says so, and is one step to undo" {
  tab = open_with(one_village())
  planned = trips(tab)
  tab.click("Every visit")
  tab.click("Chisale, Tue 9 Mar")
  tab.click("A day earlier")
  expect tab.is_visible("Chisale, Mon 8 Feb") and tab.is_visible(past_has_moved)
  expect text(tab, ".counts dd") == "27 | 27 | 28 | 100"
  tab.click("Undo")
  expect planned.size == 13 and trips(tab) == planned and tab.is_disabled("Undo")
}

test "however a visit is moved, the page speaks up just if another past trip has moved" {
  set_time_limit(120s)
  way = Way.all[each(0..Way.all.size)]
  tab = open_with(one_village())
  for reach in [Reach.onward, Reach.single, Reach.every_visit] {
    for day in ["Tue 12 Jan", "Tue 9 Feb", "Tue 9 Mar"] {
      tab.reload()
      tab.click(reach.label)
      others = past_trips(tab).map(row => row.cut_text(" 2027").0).filter(other => other != day)
      put_off(tab, "Chisale, {day}", 1, way)
      is_told = tab.is_visible(past_has_moved)
      now = past_trips(tab)
      expect is_told == others.any(other => not now.any(row => row.starts_with(other)))
      tab.click("Undo")
    }
  }
}

test "on a page that's just been opened, no way of moving a coming visit changes a past trip" {
  tab = open_with(one_village())
  made = past_trips(tab)
  put_off(tab, "Chisale, Tue 9 Mar", 1, Way.all[each(0..Way.all.size)])
  expect not tab.is_disabled("Undo") and made.size == 2 and past_trips(tab) == made
}

test "a run of key presses says once that past visits have moved" {
  tab = open_with(one_village())
  tab.press_in("Chisale, Tue 12 Jan", "right")
  for _ in 0..2 { tab.press("right") }
  expect tab.count(css(".toast")) == 1
  wait(10s)
  expect not tab.is_visible(past_has_moved)
  tab.press("right")
  expect tab.is_visible(past_has_moved)
}
