// Visits, delays and remedies cover every vaccine, whichever is shown. Today is 1 March 2027.
import test_tabs { BrowserTab, css, open_tab }
import ./pages {
  add_vaccine, delays, one_village, open_with, remove_vaccine, show, text, three_vaccines,
}
import ./rules/plan { Closure, Plan }
import ./rules/samples { bcg, measles, on, pcv, pentavalent, trial }

with test_tabs

const counts_twice = "a child who waits for two counts twice"

// PCV is added, BCG is shown, and 9 March is brought forward by a day with the later visits.
fn with_a_visit_a_day_early() -> BrowserTab {
  tab = open_with(three_vaccines())
  add_vaccine(tab, pcv)
  show(tab, "BCG")
  tab.click("Chisale, Tue 9 Mar")
  tab.click("A day earlier")
  tab
}

fn with_march_closed() -> Plan {
  var plan = three_vaccines()
  plan.put_closure(Closure { id: 1, village: 1, first: on(2, 27), last: on(3, 31) })
  plan
}

fn with_a_trial() -> Plan { Plan { ..one_village(), vaccines: [pentavalent, trial] } }

test "a visit that's too soon for vaccines that aren't shown is marked, and has one line" {
  set_time_limit(120s)
  tab = with_a_visit_a_day_early()
  expect tab.is_visible("Chisale, Mon 8 Mar, too soon") and text(tab, ".gap.short") == "27"
  expect text(tab, ".finding")
    == "Chisale 1 visit slightly too soon for Pentavalent and PCV 2,970 child-days"
  expect tab.has_text(css(".results"), counts_twice)
}

test "a lost visit is counted once, with all the vaccines' child-days" {
  tab = open_with(with_march_closed())
  expect text(tab, ".finding") == "Chisale 1 visit lost to closed roads 4,648 child-days"
}

test "a line that's too soon for one vaccine of two names just that one" {
  tab = open_with(with_a_trial())
  expect tab.is_visible("Chisale, Tue 9 Mar, too soon")
  expect text(tab, ".finding .trouble") == "13 visits slightly too soon for Trial"
}

test "a remedy's saving is for all the vaccines, and it names those that it costs" {
  set_time_limit(120s)
  tab = with_a_visit_a_day_early()
  expect text(tab, ".remedy")
    == "Move it to Tue 9 Mar, with later visits saves 2,936 child-days "
      + "It costs Measles-rubella 26 and BCG 12 child-days."
  expect tab.has_text(css(".remedies"), counts_twice)
}

test "a lost visit's remedies are offered once each, and cost no vaccine" {
  tab = open_with(with_march_closed())
  tab.click("Chisale, Tue 9 Mar, road closed")
  expect tab.texts(css(".remedy")) == [
    "Move it to Thu 1 Apr, with later visits saves 1,023 child-days",
    "Move it to Thu 1 Apr saves 895 child-days",
  ]
}

test "a rhythm is offered for a vaccine that isn't shown, with its cost to the one that is" {
  tab = open_with(with_a_trial())
  tab.click("Chisale, Tue 9 Mar, too soon")
  expect text(tab, ".remedy")
    == "Visit every 5 weeks from this visit on saves 581 child-days "
      + "It costs Pentavalent 6,531 child-days."
}

test "the example's best remedy is another once it has more vaccines" {
  set_time_limit(120s)
  tab = open_tab("/")
  for vaccine in [measles, bcg] { add_vaccine(tab, vaccine) }
  expect delays(tab) == "Pentavalent 37.3 days | Measles-rubella 38.2 days | BCG 19.1 days"
  tab.click("Mpando, Wed 10 Mar, road closed")
  expect text(tab, ".remedy > :not(.losses)")
    == "Move it to Wed 24 Mar | saves 2,940 child-days | "
      + "Move it to Wed 24 Mar, with later visits | saves 2,625 child-days"
  for vaccine in [measles, bcg] { remove_vaccine(tab, vaccine.name) }
  expect tab.texts(css(".remedy")) == [
    "Move it to Wed 24 Mar, with later visits saves 693 child-days",
    "Move it to Wed 24 Mar saves 336 child-days",
  ]
  expect not tab.has_text(css("main"), counts_twice)
}
