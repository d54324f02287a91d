// Dragging with the mouse, and the keys that do the same for a closure. touch.tests has a finger's
// ways, and moves.tests says which visits come along.
import test_tabs { css }
import ./pages {
  above_visits, drag, hold_and_move, on_visits, one_village, open_with, text,
  with_late_march_closed,
}
import ./rules/samples { on }

with test_tabs

test "dragging a visit can move every visit, and is one step to undo" {
  tab = open_with(one_village())
  tab.click("Every visit")
  drag(tab, on(6, 1), on(6, 10), on_visits)
  expect tab.is_visible("Chisale, Thu 10 Jun") and tab.is_visible("Chisale, Thu 21 Jan")
  expect tab.is_visible("Every 4 weeks, Thursdays")
  tab.click("Undo")
  expect tab.is_visible("Chisale, Tue 1 Jun") and tab.is_disabled("Undo")
  tab.press("ctrl+shift+z")
  tab.reload()
  expect tab.is_visible("Chisale, Thu 10 Jun")
}

test "the cost of a drag shows before it's let go, and Escape takes it back" {
  tab = open_with(one_village())
  tab.click("Only this one")
  hold_and_move(tab, on(6, 1), on(6, 4), on_visits)
  expect tab.is_visible("Chisale, Tue 29 Jun, too soon")
  expect text(tab, ".figure") == "18.0 days" and text(tab, ".change") == "4.5 days worse"
  tab.press("escape")
  tab.pointer_up()
  expect tab.is_visible("Chisale, Tue 1 Jun") and tab.is_disabled("Undo")
  expect text(tab, ".figure") == "13.5 days"
}

test "one visit can be dragged past the next" {
  tab = open_with(one_village())
  tab.click("Only this one")
  drag(tab, on(1, 12), on(3, 19), on_visits)
  expect tab.is_visible("Chisale, Fri 19 Mar") and tab.count(css(".visit")) == 13
}

test "a shaky click picks a visit without moving it, and doesn't close a road" {
  tab = open_with(one_village())
  drag(tab, on(6, 1), on(6, 2), on_visits)
  drag(tab, on(8, 5), on(8, 6), above_visits)
  expect tab.attribute("Chisale, Tue 1 Jun", "aria-pressed") == "true"
  expect tab.is_disabled("Undo")
}

test "a closure is drawn, moved, stretched and deleted" {
  tab = open_with(one_village())
  drag(tab, on(2, 25), on(2, 1), above_visits)
  expect tab.is_visible("Road to Chisale closed, 1 Feb to 25 Feb")
  expect tab.is_visible("Chisale, Tue 9 Feb, road closed")
  drag(tab, on(2, 15), on(2, 25), above_visits)
  expect tab.is_visible("Chisale, Tue 9 Feb")
  drag(tab, on(3, 8), on(3, 18), above_visits)
  expect tab.is_visible("Chisale, Tue 9 Mar, road closed")
  tab.press_in("Road to Chisale closed, 11 Feb to 17 Mar", "delete")
  expect tab.count(css(".closure")) == 0 and tab.is_visible("Chisale, Tue 9 Mar")
}

test "a closure is drawn where its days are" {
  tab = open_with(one_village())
  drag(tab, on(7, 1), on(7, 31), above_visits)
  (band, july) = (tab.bounding_box(css(".closure")), tab.bounding_box(css("span", text: "Jul")))
  expect (band.x - july.x).abs() < 1.0 and (band.width - july.width).abs() < 1.0
}

test "the keys move a closure by a week, remove it, and undo and redo that" {
  tab = open_with(with_late_march_closed())
  tab.press_in(css("button.closure"), "shift+left")
  expect text(tab, ".story h2") == "Road to Chisale closed, 13 Mar to 23 Mar"
  expect text(tab, ".story p") == "It lasts 11 days, and no visit falls in it."
  tab.press("shift+left")
  expect text(tab, ".story h2") == "Road to Chisale closed, 6 Mar to 16 Mar"
  expect text(tab, ".story p").starts_with("It lasts 11 days, and stops 1 visit.")
  tab.press("backspace")
  expect tab.count(css(".closure")) == 0
  tab.press("ctrl+z")
  expect tab.is_visible("Road to Chisale closed, 6 Mar to 16 Mar")
  tab.press("ctrl+y")
  expect tab.count(css(".closure")) == 0
}
