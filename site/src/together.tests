// Visits, delays and remedies cover every vaccine, whichever is shown. Today is 1 March 2027.
import test_tabs { css }
import ./pages {
  counts_twice, open_with, remove_vaccine, show, text, three_vaccines, with_a_trial,
  with_a_visit_a_day_early, with_march_closed,
}

with test_tabs

test "a visit that's too soon for vaccines that aren't shown is marked, and has one line" {
  set_time_limit(120s)
  tab = with_a_visit_a_day_early()
  expect tab.is_visible("Chisale, Mon 8 Mar, too soon") and text(tab, ".gap.short") == "27"
  expect text(tab, ".finding")
    == "Chisale 1 visit slightly too soon for Pentavalent and PCV 2,970 child-days"
  expect tab.has_text(css(".results"), counts_twice)
}

test "a lost visit is counted once, with all the vaccines' child-days" {
  tab = open_with(with_march_closed())
  expect text(tab, ".finding") == "Chisale 1 visit lost to closed roads 4,648 child-days"
}

test "a line that's too soon for one vaccine of two names just that one" {
  tab = open_with(with_a_trial())
  expect tab.is_visible("Chisale, Tue 9 Mar, too soon")
  expect text(tab, ".finding .trouble") == "13 visits slightly too soon for Trial"
}

test "a visit's details give each vaccine's children and doses, and never their sum" {
  tab = open_with(three_vaccines())
  tab.click("Chisale, Tue 9 Mar")
  for _ in 0..2 {
    expect text(tab, ".by-vaccine td:not(:last-child)")
      == "Pentavalent | 27 | 27 | 28 | 100 | Measles-rubella | 27 | 28 |  | 70 | BCG | 29 |  |  | 60"
    expect text(tab, ".story p")
      == "This trip goes ahead. The next chance is 28 days later, on Tue 6 Apr."
    show(tab, "BCG")
  }

  remove_vaccine(tab, "Pentavalent")
  expect text(tab, ".vaccine, .to-pack") == "Measles-rubella | 70 | BCG | 60"
}

test "the details name each vaccine that a visit is too soon for, with its days and children" {
  set_time_limit(120s)
  tab = with_a_visit_a_day_early()
  expect text(tab, ".story p")
    == "Too soon for Pentavalent and PCV. The gap since the last dose hasn't passed. "
      + "The next chance is 28 days later, on Mon 5 Apr."
  expect text(tab, ".too-soon")
    == "Pentavalent | 1 day too soon for 55 children. | PCV | 1 day too soon for 55 children."
  expect text(tab, ".to-pack") == "30 | 70 | 60 | 28"
}

test "the details don't call a visit too soon for a vaccine whose gap has passed" {
  tab = open_with(with_a_trial())
  tab.click("Chisale, Tue 9 Mar, too soon")
  expect text(tab, ".too-soon") == "Trial | 7 days too soon for 27 children."
}

test "a lost visit packs none of any vaccine, and the next packs for those who stayed due" {
  tab = open_with(with_march_closed())
  tab.click("Chisale, Tue 9 Mar, road closed")
  expect text(tab, ".to-pack") == "0 | 0 | 0"
  expect text(tab, ".story p")
    == "The road is closed. The children will stay due. "
      + "The next chance is 28 days later, on Tue 6 Apr."
  tab.click("Chisale, Tue 6 Apr")
  expect text(tab, ".to-pack") == "130 | 140 | 100"
}

test "each vaccine says how many will come and just miss it, as it does alone" {
  // inspector.tests has the same figures for this dose alone.
  var plan = three_vaccines()
  plan.vaccines[0].course.doses.truncate(1)
  plan.villages[0].turnout = 50
  tab = open_with(plan)
  tab.click("Chisale, Tue 27 Jul")
  expect tab.texts(css(".remarks"))[0] == "About 27 will come. Up to a week too early for 7."
  tab.click("Chisale, Tue 9 Feb")
  expect text(tab, ".story p")
    .starts_with("This trip went ahead. Those who didn't come stayed due.")
  expect tab.texts(css(".remarks")).all(remarks => remarks.contains(" came."))
}
