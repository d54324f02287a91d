// A finger on a phone's calendar either scrolls or drags, and never does one in place of the other.
import test_tabs { BrowserTab, css }
import ./pages {
  above_visits, on_visits, one_village, open_on_a_phone, open_with, road, text,
  with_late_march_closed, x_of,
}
import ./rules/samples { on }

with test_tabs

const ninth_of_march = css("#visit-1-2")
const closure = css("button.closure")

// The calendar is 850 pixels wide, so a week is 16.3.
const week = 16.3

// Puts a finger on the middle of a piece, and slides it through points that are measured from
// there.
fn swipe(tab: BrowserTab, piece: Str, path: [(F64, F64)]) {
  (box, page) = (tab.bounding_box(piece), tab.bounding_box(css("html")))
  (x, y) = (box.x + box.width / 2.0 - page.x, box.y + box.height / 2.0 - page.y)
  tab.finger_down(css("html"), x, y)
  for at, (right, down) in path {
    // A real finger is slow enough for the page to be drawn as it goes, and this waits for that.
    if at > 0 { tab.screenshot("swipe") }
    tab.finger_move(css("html"), x + right, y + down)
  }

  tab.finger_up()
}

fn scrolled(tab: BrowserTab) -> F64 { -tab.bounding_box(css("html")).y }

test "a swipe up from a visit scrolls the page, and leaves the visit where it is" {
  set_time_limit(120s)
  tab = open_on_a_phone(plan: with_late_march_closed())
  swipe(tab, ninth_of_march, [(each(-5.0, 20.0), -200.0)])
  expect scrolled(tab) > 150.0 and tab.is_disabled("Undo")
  tab.click("Chisale, Tue 9 Mar")
  expect text(tab, ".pack dd") == "100"
}

test "so does one from a closure that's picked" {
  set_time_limit(120s)
  tab = open_on_a_phone(plan: with_late_march_closed())
  tab.tap(closure)
  swipe(tab, closure, [(each(-5.0, 20.0), -200.0)])
  expect scrolled(tab) > 150.0 and tab.is_disabled("Undo")
  expect tab.is_visible("Road to Chisale closed, 20 Mar to 30 Mar")
}

test "a finger that goes a week to the right, and a little up, moves a visit by a week" {
  tab = open_on_a_phone(plan: with_late_march_closed())
  swipe(tab, ninth_of_march, [(week, -5.0)])
  expect tab.is_visible("Chisale, Tue 16 Mar") and scrolled(tab) == 0.0
}

type Piece = visit | picked_closure | first_edge | last_edge | other_closure

// Gets a piece ready to be touched, and gives its target.
fn offer(tab: BrowserTab, piece: Piece) -> Text {
  tab.press_in(if piece is :visit | :other_closure { ninth_of_march } else { closure }, "enter")

  // This leaves room to scroll in both directions.
  tab.scroll_by(css("#calendar"), 0.0, 200.0 - scrolled(tab))
  match piece {
    :visit => ninth_of_march
    :picked_closure | :other_closure => closure
    :first_edge => css(".edge.first")
    :last_edge => css(".edge.last")
  }
}

test "from any piece, a finger that sets off up or down scrolls, and leaves the plan alone" {
  set_time_limit(120s)
  tab = open_on_a_phone(plan: with_late_march_closed())
  if each(false, true) { tab.click("Draw a closure") }
  piece = Piece.all[each(0..Piece.all.size)]
  for (right, down) in [(0.0, 90.0), (-9.0, 90.0), (-80.0, -90.0)] {
    target = offer(tab, piece)
    before = scrolled(tab)
    swipe(tab, target, [(right / 9.0, down / 9.0), (right, down)])
    expect (before - scrolled(tab)) / down > 0.5 and tab.is_disabled("Undo")
  }

  // One is too short to scroll, and the other turns sideways before it has.
  for path in [[(3.0, -4.0), (5.0, -7.0)], [(0.0, -10.0), (-3.0 * week, -10.0)]] {
    swipe(tab, offer(tab, piece), path)
    expect tab.is_disabled("Undo")
  }
}

test "a finger that sets off sideways drags, however soon it wanders" {
  set_time_limit(120s)
  tab = open_on_a_phone(plan: with_late_march_closed())
  if each(false, true) { tab.click("Draw a closure") }
  (piece, expected) = each(
    (Piece.visit, "Chisale, Tue 16 Mar"),
    (Piece.picked_closure, "Road to Chisale closed, 27 Mar to 6 Apr"),
    (Piece.first_edge, "Road to Chisale closed, 27 Mar to 30 Mar"),
    (Piece.last_edge, "Road to Chisale closed, 20 Mar to 6 Apr"),
  )
  for start in [(10.0, 0.0), (-30.0, 25.0)] {
    target = offer(tab, piece)
    before = scrolled(tab)
    swipe(tab, target, [start, (week, -120.0)])
    expect tab.is_visible(expected) and scrolled(tab) == before
    tab.click("Undo")
  }
}

test "sideways from a closure that isn't picked, a finger scrolls the calendar and picks it" {
  tab = open_on_a_phone(plan: with_late_march_closed())
  before = tab.bounding_box(closure).x
  swipe(tab, closure, [(-80.0, 0.0)])
  expect tab.bounding_box(closure).x < before - 40.0 and tab.is_disabled("Undo")
  expect tab.attribute(closure, "aria-pressed") == "true"
}

test "a finger that's asked to draw a closure does, whichever way it sets off" {
  tab = open_on_a_phone(plan: with_late_march_closed())
  tab.click("Draw a closure")
  before = scrolled(tab)

  // This is on 1 March.
  tab.finger_down(road, 138.5, 12.0)
  tab.finger_move(road, 138.5 + week, -120.0)
  tab.finger_up()
  expect tab.is_visible("Road to Chisale closed, 1 Mar to 8 Mar") and scrolled(tab) == before
}

test "the mouse drags, whichever way it sets off" {
  tab = open_on_a_phone(plan: with_late_march_closed())
  tab.point_at(ninth_of_march, 11.0, 15.0)
  tab.pointer_down()
  tab.point_at(ninth_of_march, 11.0 + week, -120.0)
  tab.pointer_up()
  expect tab.is_visible("Chisale, Tue 16 Mar")
}

test "a touch that's interrupted changes nothing" {
  tab = open_with(one_village())
  tab.finger_down(road, x_of(tab, on(6, 1)), on_visits)
  tab.finger_move(road, x_of(tab, on(6, 10)), on_visits)
  expect tab.is_visible("Chisale, Thu 10 Jun")
  tab.cancel_touch()
  expect tab.is_visible("Chisale, Tue 1 Jun") and tab.is_disabled("Undo")
}

test "a finger only draws a closure when it's asked to" {
  tab = open_with(one_village(), has_touch: true)
  for closures in [0, 1] {
    tab.finger_down(road, x_of(tab, on(7, 5)), above_visits)
    tab.finger_move(road, x_of(tab, on(7, 20)), above_visits)
    tab.finger_up()
    expect tab.count(css(".closure")) == closures
    tab.click("Draw a closure")
  }
}
