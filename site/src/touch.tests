// A finger on a phone's calendar either scrolls or drags, and never does one in place of the other.
import test_tabs { BrowserTab, css }
import ./pages { one_village, open_with, text }
import ./rules/plan { Closure }
import ./rules/samples { on }

with test_tabs

const ninth_of_march = css("#visit-1-2")
const closure = css("button.closure")

// The calendar is 850 pixels wide, so a week is 16.3.
const week = 16.3

fn open_on_a_phone() -> BrowserTab {
  var plan = one_village()
  plan.put_closure(Closure { id: 1, village: 1, first: on(3, 20), last: on(3, 30) })
  tab = open_with(plan, has_touch: true)
  tab.resize(360, 640)
  tab.reload()
  tab
}

// Puts a finger on the middle of a piece, and slides it through points that are measured from
// there.
fn swipe(tab: BrowserTab, piece: Str, path: [(F64, F64)]) {
  (box, page) = (tab.bounding_box(piece), tab.bounding_box(css("html")))
  (x, y) = (box.x + box.width / 2.0 - page.x, box.y + box.height / 2.0 - page.y)
  tab.finger_down(css("html"), x, y)
  for (right, down) in path { tab.finger_move(css("html"), x + right, y + down) }
  tab.finger_up()
}

fn scrolled(tab: BrowserTab) -> F64 { -tab.bounding_box(css("html")).y }

test "a swipe up from a visit scrolls the page, and leaves the visit where it is" {
  set_time_limit(120s)
  tab = open_on_a_phone()
  swipe(tab, ninth_of_march, [(each(-5.0, 20.0), -200.0)])
  expect scrolled(tab) > 150.0 and tab.is_disabled("Undo")
  tab.click("Chisale, Tue 9 Mar")
  expect text(tab, ".pack dd") == "100"
}

test "so does one from a closure that's picked" {
  set_time_limit(120s)
  tab = open_on_a_phone()
  tab.tap(closure)
  swipe(tab, closure, [(each(-5.0, 20.0), -200.0)])
  expect scrolled(tab) > 150.0 and tab.is_disabled("Undo")
  expect tab.is_visible("Road to Chisale closed, 20 Mar to 30 Mar")
}

test "a finger that goes a week to the right, and a little up, moves a visit by a week" {
  tab = open_on_a_phone()
  swipe(tab, ninth_of_march, [(week, -5.0)])
  expect tab.is_visible("Chisale, Tue 16 Mar") and scrolled(tab) == 0.0
}
