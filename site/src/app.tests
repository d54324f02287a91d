import test_tabs { css, open_tab }
import ./pages { gaps, one_village, one_visit_put_off, open_with, text }
import ./rules/plan { Closure }
import ./rules/samples { on, village }

with test_tabs

test "the first screen has an example, with each kind of trouble" {
  tab = open_tab("/")
  expect text(tab, ".village strong") == "Chisale | Mpando | Nkhwazi | Kalimba | Thondo"
  expect tab.is_visible("Chisale, Tue 29 Jun, too soon")
  expect tab.is_visible("Mpando, Wed 10 Feb, road closed")
  expect tab.is_visible("Thondo, Wed 14 Apr, motorbike elsewhere")
}

test "the calendar shows the days between the trips that are made" {
  var plan = one_visit_put_off()
  plan.put_closure(Closure { id: 1, village: 1, first: on(2, 1), last: on(2, 20) })
  tab = open_with(plan)
  expect gaps(tab) == "56 28 28 31 25 28 28 28 28 28 28"
  expect text(tab, ".gap.short") == "25"
}

test "the delay is split by its causes" {
  // With one dose at birth and visits on the 1st, the children of a month of n days wait (n - 1) /
  // 2 days on average, which is 14.7 over the year.
  // Closing April's visit keeps March's 30 waiting for April's 30 days: 900 days over 360 births.
  var plan = one_village()
  plan.vaccines[0].course.doses = [plan.vaccines[0].course.doses[0]]
  plan.vaccines[0].course.doses[0].min_age = 0
  plan.villages[0].schedule.rhythm = :monthly_date
  plan.villages[0].schedule.anchor = on(1, 1)
  plan.put_closure(Closure { id: 1, village: 1, first: on(4, 1), last: on(4, 1) })
  tab = open_with(plan)
  expect tab.texts(css(".causes li")) == [
    "Between visits 14.7",
    "Stayed at home 0.0",
    "Visit too soon 0.0",
    "Road closed 2.5",
    "Motorbike elsewhere 0.0",
  ]
  expect text(tab, ".figure") == "17.2 days" and text(tab, ".village-delay") == "17.2 days"

  // By 30 April, the 29 born after 1 March and all 30 of April's are waiting.
  expect tab.name_of(css(".backlog")) == "At worst, 59 children overdue in Chisale"
}

test "each village has its own delay, and the clinic's is weighted by their births" {
  // Children wait (28 - 1) / 2 days for a four-weekly visit, and (7 - 1) / 2 for a weekly one.
  var plan = one_village()
  plan.put_village(village(2, :every_week, on(1, 4), births: 60))
  tab = open_with(plan)
  expect text(tab, ".village-delay strong") == "13.5 | 3.0"
  expect text(tab, ".figure") == "6.5 days"
}

test "a visit is drawn on its own day" {
  tab = open_with(one_village())
  (visit, june) =
    (tab.bounding_box("Chisale, Tue 1 Jun"), tab.bounding_box(css("span", text: "Jun")))
  expect june.x <= visit.x + visit.width / 2.0 <= june.x + june.width / 30.0
}

test "nothing but the calendar and the tables scrolls sideways on a phone" {
  tab = open_tab("/")
  tab.resize(360, 740)
  for name in ["Biggest delays", "Follow the children", "Packing list", "How it works"] {
    tab.click(name)
    expect not tab.overflows_horizontally(css("html"))
  }

  tab.click(css(".course"))
  expect not tab.overflows_horizontally(css("dialog"))
}

test "the printed packing list has every trip, and not the calendar" {
  tab = open_tab("/")
  tab.click("Packing list")
  expect text(tab, ".totals").ends_with("for 59 trips") and tab.is_visible(css(".calendar"))
  tab.set_printing(true)
  expect tab.texts(css("tbody tr")).size == 59 and not tab.is_visible(css(".calendar"))
}
