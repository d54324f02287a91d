// Visits, delays and remedies cover every vaccine, whichever is shown. Today is 1 March 2027.
import test_tabs { BrowserTab, css }
import ./pages { add_vaccine, one_village, open_with, show, text, three_vaccines }
import ./rules/plan { Closure, Plan }
import ./rules/samples { on, pcv, pentavalent, trial }

with test_tabs

const counts_twice = "a child who waits for two counts twice"

// PCV is added, BCG is shown, and 9 March is brought forward by a day with the later visits.
fn with_a_visit_a_day_early() -> BrowserTab {
  tab = open_with(three_vaccines())
  add_vaccine(tab, pcv)
  show(tab, "BCG")
  tab.click("Chisale, Tue 9 Mar")
  tab.click("A day earlier")
  tab
}

fn with_march_closed() -> Plan {
  var plan = three_vaccines()
  plan.put_closure(Closure { id: 1, village: 1, first: on(2, 27), last: on(3, 31) })
  plan
}

fn with_a_trial() -> Plan { Plan { ..one_village(), vaccines: [pentavalent, trial] } }

test "a visit that's too soon for vaccines that aren't shown is marked, and has one line" {
  set_time_limit(120s)
  tab = with_a_visit_a_day_early()
  expect tab.is_visible("Chisale, Mon 8 Mar, too soon") and text(tab, ".gap.short") == "27"
  expect text(tab, ".finding")
    == "Chisale 1 visit slightly too soon for Pentavalent and PCV 2,970 child-days"
  expect tab.has_text(css(".results"), counts_twice)
}

test "a lost visit is counted once, with all the vaccines' child-days" {
  tab = open_with(with_march_closed())
  expect text(tab, ".finding") == "Chisale 1 visit lost to closed roads 4,648 child-days"
}

test "a line that's too soon for one vaccine of two names just that one" {
  tab = open_with(with_a_trial())
  expect tab.is_visible("Chisale, Tue 9 Mar, too soon")
  expect text(tab, ".finding .trouble") == "13 visits slightly too soon for Trial"
}
