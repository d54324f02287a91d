// Changing a village's rhythm in its form, which keeps the past unless the nurse sets out to
// replace it. Today is Monday 1 March 2027.
import test_tabs { css }
import ./pages {
  choose_pattern, expect_four_weekly_from_11_march, first_days, gaps, one_visit_put_off, open_with,
  past_trips, road, text, three_weekly, trips,
}
import ./rules/patterns { Rhythm }
import ./rules/samples { on, village }

with test_tabs

test "a new rhythm in the village's form begins today" {
  tab = open_with(three_weekly())
  choose_pattern(tab, "Every 4 weeks", "2027-03-11")
  expect tab.is_checked("Keep past visits")
  tab.click("Save")
  expect_four_weekly_from_11_march(tab)
}

test "unless past visits are kept, a new rhythm replaces the whole schedule" {
  tab = open_with(three_weekly())
  choose_pattern(tab, "Every 4 weeks", "2027-03-11")
  tab.click("Keep past visits")
  expect text(tab, ".rhythm") == "Every 4 weeks, Thursdays. This replaces the past visits too."
  tab.click("Save")
  expect first_days(tab, 4) == "14 Jan, 11 Feb, 11 Mar, 8 Apr"
  expect trips(tab)[3] == "Thu 8 Apr 2027 Chisale 30 27 27 84 100 10"
}

test "the heading and the form tell of a change of rhythm, and other edits keep it" {
  tab = open_with(three_weekly())
  choose_pattern(tab, "Every 4 weeks", "2027-01-14")
  tab.click("Save")
  expect text(tab, ".village small") == "Every 4 weeks, Thursdays, from 11 Mar | 30 births a month"
  tab.click("Change Chisale")
  expect tab.value("Date of one visit") == "2027-03-11" and not tab.is_visible("Keep past visits")
  expect text(tab, ".rhythm")
    == "Every 3 weeks, Thursdays, until 18 Feb 2027. Every 4 weeks, Thursdays, from 11 Mar 2027."
  tab.type("Name", "Mpando")
  tab.type("Births a month", "12")
  tab.type("Turnout, %", "80")
  tab.click("Save")
  expect first_days(tab, 6) == "7 Jan, 28 Jan, 18 Feb, 11 Mar, 8 Apr, 6 May"
  expect text(tab, ".village > *")
    == "Mpando | Every 4 weeks, Thursdays, from 11 Mar | 12 births a month"
}

test "no run of new patterns changes a past trip, or what it found and packed" {
  set_time_limit(120s)

  // The turnout is low, one visit was made early and another is overdue, and the two villages
  // have often clashed.
  var plan = three_weekly()
  plan.villages[0].turnout = 40
  plan.move_visit(1, 1, on(3, 19), :single)
  plan.move_visit(1, 4, on(2, 23), :single)
  plan.put_village(village(2, :every_week, on(1, 7)))
  tab = open_with(plan)
  made = past_trips(tab)
  for at, rhythm in Rhythm.all {
    choose_pattern(tab, rhythm.label, "2027-0{at + 1}-11")
    tab.click("Save")
    expect made.size == 9 and past_trips(tab) == made
  }
}

test "a heading that tells of a change of rhythm stays off the road" {
  tab = open_with(three_weekly())
  choose_pattern(tab, "Monthly, on the same weekday", "2027-03-10")
  tab.click("Save")
  (delay, lane) = (tab.bounding_box(css(".village-delay")), tab.bounding_box(road))
  expect text(tab, ".village small").starts_with("Second Wednesday of the month, from 10 Mar")
  expect delay.x + delay.width <= lane.x and not tab.overflows_horizontally(css(".village"))
}

test "a village keeps its moved visits, unless its pattern is changed" {
  tab = open_with(one_visit_put_off())
  tab.click("Change Chisale")
  tab.type("Births a month", "0")
  tab.click("Save")
  expect tab.is_visible("Chisale, Fri 4 Jun") and text(tab, ".figure") == "0.0 days"
  tab.click("Change Chisale")
  tab.type("Visits repeat", "Every 8 weeks")
  expect tab.has_text(css(".rhythm"), "moved by hand will go back")
  tab.click("Keep past visits")
  expect tab.has_text(css(".rhythm"), "moved by hand will go back")
  tab.click("Save")
  expect gaps(tab) == "56 56 56 56 56 56"
}
