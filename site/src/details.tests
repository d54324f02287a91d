// What the strip under the calendar says of a visit or a closure, but for its remedies. Today is
// Monday 1 March 2027.
import test_tabs { BrowserTab, css, wait }
import ./pages {
  choose_pattern, first_days, has_passed, one_village, open_with, remove_vaccine, show, text,
  three_vaccines, three_weekly, with_a_trial, with_a_visit_a_day_early, with_march_closed,
}
import ./rules/days
import ./rules/plan { Closure, Village }
import ./rules/samples { on, village }
import ./rules/schedule { Schedule }

with test_tabs

// Thirty children are born a month: one a day in April and June, and on every day but the 16th in
// March and May.

test "a visit says who is due, and what to pack" {
  tab = open_with(one_village())
  tab.click("Chisale, Tue 27 Jul")

  // Dose 1 is for those born from 19 May to 15 June, and dose 2 from 21 April to 18 May.
  expect text(tab, ".counts dd") == "28 | 27 | 28 | 100"

  // Those born from 16 to 22 June turn six weeks old in the week after.
  expect text(tab, ".story p")
    == "This trip goes ahead. 83 children will be due. "
      + "It's up to a week too early for 7 children, whose next chance is Tue 24 Aug."
}

test "with a low turnout, some are expected to stay due" {
  var plan = one_village()
  plan.vaccines[0].course.doses.truncate(1)
  plan.villages[0].turnout = 50
  tab = open_with(plan)
  tab.click("Chisale, Tue 27 Jul")

  // At half turnout, it's the 28 who are new, half of the 27 before them, a quarter of the 28
  // before those, and so on.
  expect text(tab, ".story p")
    == "This trip goes ahead. Of 55 children due, about 27 will come. The rest stay due for the next trip. "
      + "It's up to a week too early for 7 children, whose next chance is Tue 24 Aug."
}

test "a closure says what it stops, and its visit says who stays due" {
  var plan = one_village()
  plan.put_closure(Closure { id: 1, village: none, first: on(7, 20), last: on(8, 24) })
  tab = open_with(plan)
  tab.click("Chisale, Tue 27 Jul, road closed")
  expect text(tab, ".story p")
    == "The road is closed. 83 children will stay due. The next chance is 56 days later, on Tue 21 Sep."
  expect text(tab, ".pack dd") == "0"
  tab.click("All roads closed, 20 Jul to 24 Aug")
  expect text(tab, ".story p")
    == "It lasts 36 days, and stops 2 visits. The children stay due for the next."
  tab.click("Remove closure")
  expect tab.is_visible("Chisale, Tue 27 Jul") and tab.is_visible("Pick a visit to see who is due")
}

test "a road that's closed far into later years still has a next chance" {
  // Visits come every 28 days from 14 December, so the 14th is on 9 January 2029.
  var plan = one_village()
  plan.put_closure(Closure { id: 1, village: 1, first: on(12, 1), last: days.of(2028, 12, 31) })
  tab = open_with(plan)
  tab.click("Chisale, Tue 14 Dec, road closed")
  expect text(tab, ".story p").ends_with("The next chance is 392 days later, on Tue 9 Jan 2029.")
}

test "a closure that runs into later years says so, and counts the visits that it stops there" {
  // Visits come every 28 days from 14 December, so there are 13 from 11 January to 12 December.
  var plan = one_village()
  plan.put_closure(Closure { id: 1, village: 1, first: on(12, 20), last: days.of(2028, 12, 23) })
  tab = open_with(plan)
  tab.click(css("button.closure"))
  expect text(tab, ".story p")
    == "It lasts 370 days, and stops 13 visits. The children stay due for the next."
  expect text(tab, ".story h2") == "Road to Chisale closed, 20 Dec 2027 to 23 Dec 2028"
}

test "a village that never has the motorbike isn't promised a next chance" {
  var plan = one_village()
  plan.put_village(village(2, :every_8_weeks, on(1, 12)))
  tab = open_with(plan)
  tab.click("Village 2, Tue 14 Dec, motorbike elsewhere")
  expect text(tab, ".story p").ends_with("will stay due. No trip gets through for over a year.")
  tab.click("Every visit")
  tab.click("A day later")
  expect text(tab, "li[data-cause='clash']") == "Motorbike elsewhere 0.0"
}

// Tenses

fn story_of(tab: BrowserTab, visit: Str) -> Text {
  tab.click(visit)
  text(tab, ".story p")
}

test "a past trip is told in the past tense, and so is a next chance that has gone" {
  tab = open_with(one_village())
  expect story_of(tab, "Chisale, Tue 12 Jan")
    == "This trip went ahead. 83 children were due. "
      + "It was up to a week too early for 7 children, whose next chance was Tue 9 Feb."
  expect story_of(tab, "Chisale, Tue 9 Feb")
    == "This trip went ahead. 82 children were due. "
      + "It was up to a week too early for 7 children, whose next chance is Tue 9 Mar."
}

test "whatever came of a past visit is in the past tense, and today's isn't" {
  var plan = three_weekly()
  plan.put_village(village(2, :every_3_weeks, on(1, 7), births: 0))
  plan.put_village(Village { ..village(3, :every_4_weeks, on(3, 1)), turnout: 50 })
  plan.put_closure(Closure { id: 1, village: 3, first: on(1, 4), last: on(1, 4) })
  tab = open_with(plan)
  expect without_figures(story_of(tab, "Chisale, Thu 28 Jan, too soon"))
    == "days too soon. The gap since the last dose hadn't passed for children. "
      + "The next chance was days later, on Thu Feb."
  expect story_of(tab, "Village 2, Thu 28 Jan, motorbike elsewhere")
    == "The motorbike had another trip that day. Nobody was due."
  expect without_figures(story_of(tab, "Village 3, Mon 4 Jan, road closed"))
    == "The road was closed. children stayed due. The next chance was days later, on Mon Feb."
  expect without_figures(story_of(tab, "Village 3, Mon 1 Feb")).starts_with(
    "This trip went ahead. Of children due, about came. The rest stayed due for the next trip."
  )
  expect story_of(tab, "Village 3, Mon 1 Mar").starts_with("This trip goes ahead.")
}

fn without_figures(story: Str) -> Text {
  story.split(' ').list().filter(word => word.to_int() is none).join(" ")
}

test "a page that's left open overnight knows that yesterday's visit has passed" {
  var plan = one_village()
  plan.villages[0].schedule = Schedule(:every_4_weeks, on(3, 1))
  plan.put_closure(Closure { id: 1, village: 1, first: on(3, 2), last: on(3, 31) })
  tab = open_with(plan)
  tab.click("Chisale, Mon 1 Mar")
  wait(14h)
  expect not tab.is_visible(has_passed)
  wait(1h)
  expect tab.is_visible(has_passed)
  choose_pattern(tab, "Every 3 weeks", "2027-04-01")
  tab.click("Save")
  expect first_days(tab, 4) == "4 Jan, 1 Feb, 1 Mar, 1 Apr"
}

// Several vaccines

test "a visit's details give each vaccine's children and doses, and never their sum" {
  tab = open_with(three_vaccines())
  tab.click("Chisale, Tue 9 Mar")
  for _ in 0..2 {
    expect text(tab, ".by-vaccine td:not(:last-child)")
      == "Pentavalent | 27 | 27 | 28 | 100 | Measles-rubella | 27 | 28 |  | 70 | BCG | 29 |  |  | 60"
    expect text(tab, ".story p")
      == "This trip goes ahead. The next chance is 28 days later, on Tue 6 Apr."
    show(tab, "BCG")
  }

  remove_vaccine(tab, "Pentavalent")
  expect text(tab, ".vaccine, .to-pack") == "Measles-rubella | 70 | BCG | 60"
}

test "the details name each vaccine that a visit is too soon for, with its days and children" {
  set_time_limit(120s)
  tab = with_a_visit_a_day_early()
  expect text(tab, ".story p")
    == "Too soon for Pentavalent and PCV. The gap since the last dose hasn't passed. "
      + "The next chance is 28 days later, on Mon 5 Apr."
  expect text(tab, ".too-soon")
    == "Pentavalent | 1 day too soon for 55 children. | PCV | 1 day too soon for 55 children."
  expect text(tab, ".to-pack") == "30 | 70 | 60 | 28"
}

test "the details don't call a visit too soon for a vaccine whose gap has passed" {
  tab = open_with(with_a_trial())
  tab.click("Chisale, Tue 9 Mar, too soon")
  expect text(tab, ".too-soon") == "Trial | 7 days too soon for 27 children."
}

test "a lost visit packs none of any vaccine, and the next packs for those who stayed due" {
  tab = open_with(with_march_closed())
  tab.click("Chisale, Tue 9 Mar, road closed")
  expect text(tab, ".to-pack") == "0 | 0 | 0"
  expect text(tab, ".story p")
    == "The road is closed. The children will stay due. "
      + "The next chance is 28 days later, on Tue 6 Apr."
  tab.click("Chisale, Tue 6 Apr")
  expect text(tab, ".to-pack") == "130 | 140 | 100"
}

test "each vaccine says how many will come and just miss it, as it does alone" {
  // The test of a low turnout above has the same figures for this dose alone.
  var plan = three_vaccines()
  plan.vaccines[0].course.doses.truncate(1)
  plan.villages[0].turnout = 50
  tab = open_with(plan)
  tab.click("Chisale, Tue 27 Jul")
  expect tab.texts(css(".remarks"))[0] == "About 27 will come. Up to a week too early for 7."
  tab.click("Chisale, Tue 9 Feb")
  expect text(tab, ".story p")
    .starts_with("This trip went ahead. Those who didn't come stayed due.")
  expect tab.texts(css(".remarks")).all(remarks => remarks.contains(" came."))
}
