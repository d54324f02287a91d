// The first screen, how the calendar is drawn, and a first plan. Each other subject has a file
// beside this one, and pages.tests has the helpers that they share.
import test_tabs { css, open_tab }
import ./pages { gaps, one_village, one_visit_put_off, open_with, packing_rows, text }
import ./rules/plan { Closure }
import ./rules/samples { on }

with test_tabs

test "the first screen has an example, with each kind of trouble" {
  tab = open_tab("/")
  expect text(tab, ".village strong") == "Chisale | Mpando | Nkhwazi | Kalimba | Thondo"
  expect tab.is_visible("Chisale, Tue 29 Jun, too soon")
  expect tab.is_visible("Mpando, Wed 10 Feb, road closed")
  expect tab.is_visible("Thondo, Wed 14 Apr, motorbike elsewhere")
}

test "the calendar shows the days between the trips that are made" {
  var plan = one_visit_put_off()
  plan.put_closure(Closure { id: 1, village: 1, first: on(2, 1), last: on(2, 20) })
  tab = open_with(plan)
  expect gaps(tab) == "56 28 28 31 25 28 28 28 28 28 28"
  expect text(tab, ".gap.short") == "25"
}

test "a visit is drawn on its own day" {
  tab = open_with(one_village())
  (visit, june) =
    (tab.bounding_box("Chisale, Tue 1 Jun"), tab.bounding_box(css("span", text: "Jun")))
  expect june.x <= visit.x + visit.width / 2.0 <= june.x + june.width / 30.0
}

test "the worked example in README.md runs as it's shown" {
  set_time_limit(120s)
  tab = open_tab("/")
  tab.click("Start your own plan")
  expect text(tab, ".course") == "Pentavalent from 6, 10 and 14 weeks, at least 4 weeks apart"
  tab.click(css(".year"))
  tab.type("First month", "January")
  tab.type("Year", "2027")
  tab.click("Save")

  tab.click("Add village")
  tab.type("Name", "Chisale")
  tab.type("Births a month", "30")
  tab.type("Date of one visit", "2027-01-12")
  tab.click("Save")
  expect tab.count(css(".visit")) == 13 and text(tab, ".figure") == "13.5 days"
  tab.click("Packing list")
  tab.type("Trips in", "March 2027")
  expect packing_rows(tab) == ["Tue 9 Mar 2027 Chisale 27 27 28 82 100 10"]

  tab.click("Add closure")
  tab.type("First day closed", "2027-03-01")
  tab.type("Last day closed", "2027-03-31")
  tab.click("Save")
  expect tab.is_visible("Chisale, Tue 9 Mar, road closed") and tab.is_visible("No trips go ahead.")
  tab.type("Trips in", "April 2027")
  expect packing_rows(tab) == ["Tue 6 Apr 2027 Chisale 57 27 28 112 130 13"]
}
