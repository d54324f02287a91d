import test_tabs { BrowserTab, css, open_tab }
import ./pages { gaps, one_village, open_with, text }
import ./rules/samples { on }

with test_tabs

const road = css("[data-road='1']")

// The heights in a lane, in pixels, of its visits and of the empty space above them.
const on_visits = 48.0
const above_visits = 12.0

fn x_of(tab: BrowserTab, day: Int) -> F64 {
  (F64(day - on(1, 1)) + 0.5) * tab.bounding_box(road).width / 365.0
}

fn hold_and_move(tab: BrowserTab, from: Int, to: Int, y: F64) {
  tab.point_at(road, x_of(tab, from), y)
  tab.pointer_down()
  tab.point_at(road, x_of(tab, (from + to) / 2), y)
  tab.point_at(road, x_of(tab, to), y)
}

fn drag(tab: BrowserTab, from: Int, to: Int, y: F64) {
  hold_and_move(tab, from, to, y)
  tab.pointer_up()
}

test "dragging a visit can move every visit, and is one step to undo" {
  tab = open_with(one_village())
  tab.click("Every visit")
  drag(tab, on(6, 1), on(6, 10), on_visits)
  expect tab.is_visible("Chisale, Thu 10 Jun") and tab.is_visible("Chisale, Thu 21 Jan")
  expect tab.is_visible("Every 4 weeks, Thursdays")
  tab.click("Undo")
  expect tab.is_visible("Chisale, Tue 1 Jun") and tab.is_disabled("Undo")
  tab.press("ctrl+shift+z")
  tab.reload()
  expect tab.is_visible("Chisale, Thu 10 Jun")
}

test "the cost of a drag shows before it's let go, and Escape takes it back" {
  tab = open_with(one_village())
  tab.click("Only this one")
  hold_and_move(tab, on(6, 1), on(6, 4), on_visits)
  expect tab.is_visible("Chisale, Tue 29 Jun, too soon")
  expect text(tab, ".figure") == "18.0 days" and text(tab, ".change") == "4.5 days worse"
  tab.press("escape")
  tab.pointer_up()
  expect tab.is_visible("Chisale, Tue 1 Jun") and tab.is_disabled("Undo")
  expect text(tab, ".figure") == "13.5 days"
}

test "one visit can be dragged past the next" {
  tab = open_with(one_village())
  tab.click("Only this one")
  drag(tab, on(1, 12), on(3, 19), on_visits)
  expect tab.is_visible("Chisale, Fri 19 Mar") and tab.count(css(".visit")) == 13
}

test "a shaky click picks a visit without moving it, and doesn't close a road" {
  tab = open_with(one_village())
  drag(tab, on(6, 1), on(6, 2), on_visits)
  drag(tab, on(8, 5), on(8, 6), above_visits)
  expect tab.attribute("Chisale, Tue 1 Jun", "aria-pressed") == "true"
  expect tab.is_disabled("Undo")
}

test "a closure is drawn, moved, stretched and deleted" {
  tab = open_with(one_village())
  drag(tab, on(2, 25), on(2, 1), above_visits)
  expect tab.is_visible("Road to Chisale closed, 1 Feb to 25 Feb")
  expect tab.is_visible("Chisale, Tue 9 Feb, road closed")
  drag(tab, on(2, 15), on(2, 25), above_visits)
  expect tab.is_visible("Chisale, Tue 9 Feb")
  drag(tab, on(3, 8), on(3, 18), above_visits)
  expect tab.is_visible("Chisale, Tue 9 Mar, road closed")
  tab.press_in("Road to Chisale closed, 11 Feb to 17 Mar", "delete")
  expect tab.count(css(".closure")) == 0 and tab.is_visible("Chisale, Tue 9 Mar")
}

test "a closure is drawn where its days are" {
  tab = open_with(one_village())
  drag(tab, on(7, 1), on(7, 31), above_visits)
  (band, july) = (tab.bounding_box(css(".closure")), tab.bounding_box(css("span", text: "Jul")))
  expect (band.x - july.x).abs() < 1.0 and (band.width - july.width).abs() < 1.0
}

test "the arrow keys move a visit by a day, or a week with Shift" {
  tab = open_with(one_village())
  tab.click("This and later")
  tab.press_in("Chisale, Tue 9 Mar", "right")
  tab.press("shift+right")
  expect tab.is_focused("Chisale, Wed 17 Mar")
  expect gaps(tab) == "28 36 28 28 28 28 28 28 28 28 28 28"
}

test "a village whose visits have all been moved isn't said to be visited on its old weekday" {
  tab = open_with(one_village())
  tab.click("This and later")
  tab.press_in("Chisale, Tue 12 Jan", "right")
  expect text(tab, ".village small") == "Every 4 weeks, 13 moved | 30 births a month"
  tab.click("Change Chisale")
  expect text(tab, ".rhythm")
    == "Every 4 weeks, Tuesdays. Some visits have been moved from this pattern by hand."
}

test "a touch that's interrupted changes nothing" {
  tab = open_with(one_village())
  tab.finger_down(road, x_of(tab, on(6, 1)), on_visits)
  tab.finger_move(road, x_of(tab, on(6, 10)), on_visits)
  expect tab.is_visible("Chisale, Thu 10 Jun")
  tab.cancel_touch()
  expect tab.is_visible("Chisale, Tue 1 Jun") and tab.is_disabled("Undo")
}

test "a finger only draws a closure when it's asked to" {
  tab = open_with(one_village(), has_touch: true)
  for closures in [0, 1] {
    tab.finger_down(road, x_of(tab, on(7, 5)), above_visits)
    tab.finger_move(road, x_of(tab, on(7, 20)), above_visits)
    tab.finger_up()
    expect tab.count(css(".closure")) == closures
    tab.click("Draw a closure")
  }
}

test "a closure that is being drawn goes with its village, and the plan can still be read" {
  tab = open_with(one_village())
  other = open_tab("/")
  hold_and_move(tab, on(2, 1), on(2, 25), above_visits)
  other.click("Change Chisale")
  other.click("Remove village")
  tab.point_at(css(".lane.thin"), 200.0, above_visits)
  tab.pointer_up()
  tab.reload()
  expect text(tab, ".course strong") == "Penta" and tab.count(css(".closure")) == 0
}

test "two tabs share the plan, and neither can undo the other's work" {
  first = open_with(one_village())
  second = open_tab("/")
  first.press_in("Chisale, Tue 1 Jun", "right")
  second.press_in("Chisale, Wed 2 Jun", "right")
  expect first.is_visible("Chisale, Thu 3 Jun") and first.is_disabled("Undo")
}
