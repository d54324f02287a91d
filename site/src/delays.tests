// The delay figures, and the lines of "Biggest delays". Today is Monday 1 March 2027.
import test_tabs { css }
import ./pages {
  counts_twice, one_village, one_visit_put_off, open_with, text, with_a_trial,
  with_a_visit_a_day_early, with_march_closed,
}
import ./rules/plan { Closure }
import ./rules/samples { on, village }
import ./rules/schedule { Schedule }

with test_tabs

test "the delay is split by its causes" {
  // With one dose at birth and visits on the 1st, the children of a month of n days wait (n - 1) /
  // 2 days on average, which is 14.7 over the year.
  // Closing April's visit keeps March's 30 waiting for April's 30 days: 900 days over 360 births.
  var plan = one_village()
  plan.vaccines[0].course.doses = [plan.vaccines[0].course.doses[0]]
  plan.vaccines[0].course.doses[0].min_age = 0
  plan.villages[0].schedule = Schedule(:monthly_date, on(1, 1))
  plan.put_closure(Closure { id: 1, village: 1, first: on(4, 1), last: on(4, 1) })
  tab = open_with(plan)
  expect tab.texts(css(".causes li")) == [
    "Between visits 14.7",
    "Stayed at home 0.0",
    "Visit too soon 0.0",
    "Road closed 2.5",
    "Motorbike elsewhere 0.0",
  ]
  expect text(tab, ".figure") == "17.2 days" and text(tab, ".village-delay") == "17.2 days"

  // By 30 April, the 29 born after 1 March and all 30 of April's are waiting.
  expect tab.name_of(css(".backlog")) == "At worst, 59 children overdue in Chisale"
}

test "each village has its own delay, and the clinic's is weighted by their births" {
  // Children wait (28 - 1) / 2 days for a four-weekly visit, and (7 - 1) / 2 for a weekly one.
  var plan = one_village()
  plan.put_village(village(2, :every_week, on(1, 4), births: 60))
  tab = open_with(plan)
  expect text(tab, ".village-delay strong") == "13.5 | 3.0"
  expect text(tab, ".figure") == "6.5 days"
}

// "Biggest delays"

test "the delays are ranked by their cost, and each leads to its worst visit" {
  // The 58 children who are turned away on 29 June wait from 2 to 26 July, which is 25 days.
  // On 19 October, 28 + 27 + 27 are due, and they wait 28 days.
  var plan = one_visit_put_off()
  plan.put_closure(Closure { id: 1, village: 1, first: on(10, 19), last: on(10, 19) })
  tab = open_with(plan)
  expect tab.texts(css(".finding")) == [
    "Chisale 1 visit lost to closed roads 2,296 child-days",
    "Chisale 1 visit slightly too soon 1,450 child-days",
  ]
  tab.click(css(".finding", showing: "too soon"))
  expect tab.is_focused("Chisale, Tue 29 Jun, too soon")
  expect text(tab, ".story h2") == "Chisale, Tue 29 Jun"
}

test "the second of two visits that are rained off is the worse, since more are due by then" {
  var plan = one_village()
  plan.put_closure(Closure { id: 1, village: 1, first: on(10, 1), last: on(11, 30) })
  tab = open_with(plan)
  tab.click(css(".finding", showing: "2 visits lost to closed roads"))
  expect text(tab, ".story h2") == "Chisale, Tue 16 Nov"
}

test "a plan with no troubles says so" {
  tab = open_with(one_village())
  expect tab.is_visible("Every trip this year goes ahead, and none is slightly too soon.")
}

test "a line of the biggest delays opens a coming visit, though a past one cost more" {
  var plan = one_village()
  plan.put_closure(Closure { id: 1, village: 1, first: on(1, 1), last: on(2, 20) })
  plan.put_closure(Closure { id: 2, village: 1, first: on(6, 1), last: on(6, 1) })
  tab = open_with(plan)
  tab.click(css(".finding", showing: "3 visits lost"))
  expect text(tab, ".story h2") == "Chisale, Tue 1 Jun"
}

test "a visit that's too soon for vaccines that aren't shown is marked, and has one line" {
  set_time_limit(120s)
  tab = with_a_visit_a_day_early()
  expect tab.is_visible("Chisale, Mon 8 Mar, too soon") and text(tab, ".gap.short") == "27"
  expect text(tab, ".finding")
    == "Chisale 1 visit slightly too soon for Pentavalent and PCV 2,970 child-days"
  expect tab.has_text(css(".results"), counts_twice)
}

test "a lost visit is counted once, with all the vaccines' child-days" {
  tab = open_with(with_march_closed())
  expect text(tab, ".finding") == "Chisale 1 visit lost to closed roads 4,648 child-days"
}

test "a line that's too soon for one vaccine of two names just that one" {
  tab = open_with(with_a_trial())
  expect tab.is_visible("Chisale, Tue 9 Mar, too soon")
  expect text(tab, ".finding .trouble") == "13 visits slightly too soon for Trial"
}
