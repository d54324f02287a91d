// Plans that earlier releases saved still open as they did. The texts are just as those releases
// wrote them, so don't edit them.
import json
import test_tabs { BrowserTab, css, open_blank_tab, open_tab }
import ./pages {
  children_due, due_and_packed, nearest_vial, one_visit_put_off, open_file, packs_on, reload_with,
  save_a_copy, show, text, toggle_nearest_vial,
}

with test_tabs

// Opens the text as a file, or finds it saved in the browser.
fn open_saved(saved: Str, is_a_file: Bool) -> BrowserTab {
  tab = open_tab("/")
  if is_a_file { open_file(tab, saved) } else { reload_with(tab, saved) }
  tab
}

// A release wrote this, and showed these figures for it, before a village's rhythm could change.
const plan_with_fixed_rhythms = `{"start":20819,"vaccine":{"name":"Penta","course":{"doses":[`
  + `{"min_age":42,"min_gap":28},{"min_age":70,"min_gap":28},{"min_age":98,"min_gap":28}]},`
  + `"vial_size":10,"spare_percent":10},"villages":[`
  + `{"id":1,"name":"Village 1","monthly_births":30,"turnout":100,"schedule":`
  + `{"rhythm":"every_8_weeks","anchor":20830,"anchor_visit":0,"shifts":[`
  + `{"visit":1,"days":3,"is_onward":false},{"visit":3,"days":-4,"is_onward":true}]}},`
  + `{"id":2,"name":"Village 2","monthly_births":20,"turnout":60,"schedule":`
  + `{"rhythm":"monthly_weekday","anchor":20847,"anchor_visit":0,"shifts":[`
  + `{"visit":8,"days":4,"is_onward":true}]}}],`
  + `"closures":[{"id":1,"village":2,"first":20850,"last":20918}],"is_example":false}`

test "a plan or a file from an earlier release has the same visits, delays and packing list" {
  tab = open_saved(plan_with_fixed_rhythms, is_a_file: each(true, false))
  expect text(tab, ".figure") == "98.9 days"
    and text(tab, ".village-delay strong") == "79.9 | 127.3"
  expect text(tab, ".village small")
    == "Every 8 weeks, 5 moved | 30 births a month | Monthly, 3 moved | 20 births a month"
  expect text(tab, ".course") == "Penta from 6, 10 and 14 weeks, at least 4 weeks apart"
  tab.click("Packing list")
  expect tab.texts(css("tbody tr"))[..11] == [
    "Tue 12 Jan 2027 Village 1 55 55 55 165 190 19",
    "Fri 29 Jan 2027 Village 2 36 32 32 100 110 11",
    "Fri 12 Mar 2027 Village 1 57 55 55 167 190 19",
    "Fri 30 Apr 2027 Village 2 75 33 33 141 160 16",
    "Tue 4 May 2027 Village 1 54 57 55 166 190 19",
    "Fri 28 May 2027 Village 2 49 58 34 141 160 16",
    "Fri 25 Jun 2027 Village 1 52 54 57 163 180 18",
    "Fri 30 Jul 2027 Village 2 60 53 49 162 180 18",
    "Fri 20 Aug 2027 Village 1 55 52 54 161 180 18",
    "Fri 27 Aug 2027 Village 2 42 57 52 151 170 17",
    "Tue 28 Sep 2027 Village 2 38 47 56 141 160 16",
  ]
}

// The last release before "Round to the nearest vial" wrote this.
const plan_before_the_tick = `{"stet_version":2,"start":20819,"vaccines":[`
  + `{"id":1,"name":"Pentavalent","course":{"doses":[{"min_age":42,"min_gap":28},`
  + `{"min_age":70,"min_gap":28},{"min_age":98,"min_gap":28}]},"vial_size":10,"spare_percent":10},`
  + `{"id":2,"name":"Measles-rubella","course":{"doses":[{"min_age":273,"min_gap":28},`
  + `{"min_age":455,"min_gap":28}]},"vial_size":10,"spare_percent":25},`
  + `{"id":3,"name":"BCG","course":{"doses":[{"min_age":0,"min_gap":28}]},`
  + `"vial_size":20,"spare_percent":50}],"villages":[`
  + `{"id":1,"name":"Chisale","monthly_births":30,"turnout":100,"schedule":`
  + `{"rhythm":"every_4_weeks","anchor":20830,"anchor_visit":0,"shifts":[],"earlier":[],`
  + `"dropped":[]}}],"closures":[],"is_example":false}`

test "an earlier plan or file opens unticked, and a new vaccine starts so beside a ticked one" {
  set_time_limit(120s)
  tab = open_saved(plan_before_the_tick, is_a_file: each(true, false))
  expect packs_on(tab, "Tue 9 Mar") == "100 | 70 | 60"
  for vaccine in ["Pentavalent", "Measles-rubella", "BCG"] {
    show(tab, vaccine)
    tab.click(css(".course"))
    expect not tab.is_checked(nearest_vial)
    tab.click("Cancel")
  }

  toggle_nearest_vial(tab, "BCG")
  tab.click("3 vaccines")
  tab.click("Add a vaccine…")
  expect text(tab, ".course strong") == "BCG" and not tab.is_checked(nearest_vial)
}

// A release whose "This and later" went by the visits' numbers wrote this.
const plan_with_crossed_visits =
  `{"stet_version":2,"start":20819,"vaccines":[{"id":1,"name":"Pentavalent",`
    + `"course":{"doses":[{"min_age":42,"min_gap":28},{"min_age":70,"min_gap":28},`
    + `{"min_age":98,"min_gap":28}]},"vial_size":10,"spare_percent":10,"rounds_to_nearest":false}],`
    + `"villages":[{"id":1,"name":"Chisale","monthly_births":30,"turnout":100,"schedule":`
    + `{"rhythm":"every_4_weeks","anchor":20830,"anchor_visit":0,"shifts":[`
    + `{"visit":5,"days":35,"is_onward":false},{"visit":6,"days":2,"is_onward":true}],`
    + `"earlier":[],"dropped":[]}}],"closures":[],"is_example":false}`

test "visits that had crossed in an earlier release open on the days that they had" {
  tab = open_saved(plan_with_crossed_visits, is_a_file: each(true, false))
  expect children_due(tab, 4, 4) == "4 May 84, 1 Jul 114, 6 Jul 5, 29 Jul 107"
}

test "so do monthly visits that an earlier release moved along with another rhythm" {
  (opening, _) = plan_with_crossed_visits.cut_text(`{"rhythm"`)
  plan = opening
    + `{"rhythm":"every_4_weeks","anchor":20889,"anchor_visit":2,"shifts":[],"earlier":[{"pattern":`
    + `{"rhythm":"monthly_weekday","anchor":20833,"anchor_visit":0},"last_visit":1}],`
    + `"dropped":[]}}],"closures":[],"is_example":false}`
  tab = open_saved(plan, is_a_file: each(true, false))
  expect due_and_packed(tab)[..3].map(trip => trip.first_bytes(6)) == ["15 Jan", "19 Feb", "12 Mar"]
}

// A release wrote this after moves of all three kinds and a change of rhythm.
const plan_with_every_field = `{"stet_version":2,"start":20819,"vaccines":[{"id":1,`
  + `"name":"Pentavalent","course":{"doses":[{"min_age":42,"min_gap":28},{"min_age":70,`
  + `"min_gap":28},{"min_age":98,"min_gap":28}]},"vial_size":10,"spare_percent":10,`
  + `"rounds_to_nearest":false}],"villages":[{"id":1,"name":"Chisale","monthly_births":30,`
  + `"turnout":100,"schedule":{"rhythm":"every_4_weeks","anchor":20889,"anchor_visit":2,`
  + `"offset":0,"shifts":[{"visit":0,"days":49,"is_onward":false},{"visit":5,"days":3,`
  + `"is_onward":true}],"earlier":[{"pattern":{"rhythm":"monthly_weekday","anchor":20832,`
  + `"anchor_visit":0,"offset":1},"last_visit":1}],"dropped":[0]}}],"closures":[],`
  + `"is_example":false}`

test "a schedule that uses every field opens as it was, and is saved as the same text" {
  set_time_limit(120s)
  tab = open_saved(plan_with_every_field, is_a_file: each(true, false))
  expect due_and_packed(tab)[..5]
    == ["12 Feb 124 140", "12 Mar 116 130", "9 Apr 119 140", "7 May 84 100", "7 Jun 88 100"]
  expect tab.texts(css(".village small"))[0] == "Every 4 weeks, from 12 Mar, 8 moved"
  expect save_a_copy(tab) == plan_with_every_field
  tab.click("Change Chisale")
  expect text(tab, ".rhythm")
    == "Monthly, Fridays, until 12 Feb 2027. Every 4 weeks, Fridays, from 12 Mar 2027. "
      + "Some visits have been moved from this pattern by hand."
}

test "a plan that an earlier release saved is opened, and its changes are kept" {
  tab = open_blank_tab()
  tab.store(:local, "plan", json.encode(one_visit_put_off()))
  tab.visit("/")
  tab.press_in("Chisale, Fri 4 Jun", "left")
  tab.reload()
  expect tab.is_visible("Chisale, Thu 3 Jun") and text(tab, ".course strong") == "Penta"
}
