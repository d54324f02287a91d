// The first screen, and how the calendar is drawn. Each other subject has a file beside this one,
// and pages.tests has the helpers that they share.
import test_tabs { css, open_tab }
import ./pages { gaps, one_village, one_visit_put_off, open_with, text }
import ./rules/plan { Closure }
import ./rules/samples { on }

with test_tabs

test "the first screen has an example, with each kind of trouble" {
  tab = open_tab("/")
  expect text(tab, ".village strong") == "Chisale | Mpando | Nkhwazi | Kalimba | Thondo"
  expect tab.is_visible("Chisale, Tue 29 Jun, too soon")
  expect tab.is_visible("Mpando, Wed 10 Feb, road closed")
  expect tab.is_visible("Thondo, Wed 14 Apr, motorbike elsewhere")
}

test "the calendar shows the days between the trips that are made" {
  var plan = one_visit_put_off()
  plan.put_closure(Closure { id: 1, village: 1, first: on(2, 1), last: on(2, 20) })
  tab = open_with(plan)
  expect gaps(tab) == "56 28 28 31 25 28 28 28 28 28 28"
  expect text(tab, ".gap.short") == "25"
}

test "a visit is drawn on its own day" {
  tab = open_with(one_village())
  (visit, june) =
    (tab.bounding_box("Chisale, Tue 1 Jun"), tab.bounding_box(css("span", text: "Jun")))
  expect june.x <= visit.x + visit.width / 2.0 <= june.x + june.width / 30.0
}
