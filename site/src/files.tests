import json
import test_tabs { BrowserTab, TabStorageArea, css, open_blank_tab, open_tab, role }
import ./pages { choose, one_village, one_visit_put_off, open_file, open_with, text }

with test_tabs

test "the example says that it is one, and gives way to a plan of one's own" {
  tab = open_tab("/")
  expect text(tab, ".story h2") == "Chisale, Tue 29 Jun" and tab.is_visible(css(".example"))
  tab.click("Start your own plan")
  tab.reload()
  expect tab.is_visible("Add a village") and not tab.is_visible(css(".example"))
  choose(tab, "Load the example")
  tab.click("Keep this one")
  expect tab.count(css(".village")) == 5 and not tab.is_visible(css(".example"))
}

test "a plan of one's own is only replaced after a question, and that can be undone" {
  tab = open_with(one_visit_put_off())
  choose(tab, "Load the example")
  tab.click("Cancel")
  expect text(tab, ".village strong") == "Chisale"
  choose(tab, "Start a new plan")
  tab.click("Replace")
  expect tab.count(css(".village")) == 0
  tab.click("Undo")
  expect tab.is_visible("Chisale, Fri 4 Jun")
}

test "a course that was entered before any village isn't thrown away without a question" {
  tab = open_tab("/")
  tab.click("Start your own plan")
  tab.click(css(".course"))
  tab.type("Vaccine", "Rota")
  tab.click("Save")
  choose(tab, "Load the example")
  expect text(tab, ".course strong") == "Rota" and tab.is_visible("Replace your plan?")
}

type Work = village | closure | course | months

fn do_some(tab: BrowserTab, work: Work) {
  match work {
    :village => {
      tab.click("Add village")
      tab.type("Name", "Mbalame")
      tab.type("Births a month", "7")
    }
    :closure => {
      tab.click("Add closure")
      tab.type("First day closed", "2027-03-01")
      tab.type("Last day closed", "2027-03-02")
    }
    :course => {
      tab.click(css(".course"))
      tab.type("Doses in a vial", "5")
    }
    :months => {
      tab.click(css(".year"))
      tab.type("First month", "July")
    }
  }

  tab.click("Save")
}

test "any work on any plan is kept until the nurse agrees to replace it" {
  set_time_limit(120s)
  tab = open_tab("/")
  if each(true, false) { tab.click("Start your own plan") }
  do_some(tab, Work.all[each(0..Work.all.size)])
  tab.reload()
  saved = tab.stored(:unsent, "plan")
  expect saved is not none

  for way in ["Start a new plan", "Load the example", "Open a file…"] {
    if way == "Open a file…" {
      open_file(tab, json.encode(one_visit_put_off()))
    } else {
      choose(tab, way)
    }

    expect tab.stored(:unsent, "plan") == saved
    tab.click("Cancel")
    expect tab.stored(:unsent, "plan") == saved
  }
}

test "a plan is carried to another device in a file" {
  laptop = open_with(one_visit_put_off())
  choose(laptop, "Save a copy to a file")
  phone = open_tab("/", browser: "phone")
  open_file(phone, laptop.downloads()[0].text())
  expect text(phone, ".village strong") == "Chisale"
  expect phone.is_visible("Chisale, Tue 29 Jun, too soon") and text(phone, ".change") == ""
}

test "a file that isn't a plan changes nothing" {
  tab = open_with(one_visit_put_off())
  open_file(tab, each("", "Date,Village", `{"start":1}`))
  expect tab.has_text(css(".toast"), "That file isn't a plan")
  expect tab.is_visible("Chisale, Fri 4 Jun") and tab.is_disabled("Undo")
}

// A page test can't kill the browser, so this looks in the one area that outlasts that.
test "a change is kept where a power cut can't take it back" {
  tab = open_with(one_village())
  tab.click("Only this one")
  for day in ["Tue 1", "Wed 2", "Thu 3"] { tab.press_in("Chisale, {day} Jun", "right") }
  expect tab.stored(:unsent, "plan") == json.encode(one_visit_put_off())
}

test "a plan that an earlier release saved is opened, and its changes are kept" {
  tab = open_blank_tab()
  tab.store(:local, "plan", json.encode(one_visit_put_off()))
  tab.visit("/")
  tab.press_in("Chisale, Fri 4 Jun", "left")
  tab.reload()
  expect tab.is_visible("Chisale, Thu 3 Jun") and text(tab, ".course strong") == "Penta"
}

test "a saved plan that's damaged is reported" {
  tab = open_tab("/")
  tab.store(each(TabStorageArea.unsent, TabStorageArea.local), "plan", `{"start":`)
  tab.reload()
  expect tab.has_text(role(:alert), "couldn't be read")
}

test "when the browser can't save, the page says so" {
  tab = open_with(one_visit_put_off())
  tab.set_storage_full(true)
  tab.press_in("Chisale, Fri 4 Jun", "left")
  expect tab.screen().contains("couldn't be saved")
}

test "the page opens again with no network" {
  tab = open_with(one_visit_put_off())
  tab.set_network(:offline)
  tab.reload()
  expect tab.is_visible("Chisale, Fri 4 Jun")
}

// A release wrote this, and showed these figures for it, before a village's rhythm could change.
const earlier_plan = `{"start":20819,"vaccine":{"name":"Penta","course":{"doses":[`
  + `{"min_age":42,"min_gap":28},{"min_age":70,"min_gap":28},{"min_age":98,"min_gap":28}]},`
  + `"vial_size":10,"spare_percent":10},"villages":[`
  + `{"id":1,"name":"Village 1","monthly_births":30,"turnout":100,"schedule":`
  + `{"rhythm":"every_8_weeks","anchor":20830,"anchor_visit":0,"shifts":[`
  + `{"visit":1,"days":3,"is_onward":false},{"visit":3,"days":-4,"is_onward":true}]}},`
  + `{"id":2,"name":"Village 2","monthly_births":20,"turnout":60,"schedule":`
  + `{"rhythm":"monthly_weekday","anchor":20847,"anchor_visit":0,"shifts":[`
  + `{"visit":8,"days":4,"is_onward":true}]}}],`
  + `"closures":[{"id":1,"village":2,"first":20850,"last":20918}],"is_example":false}`

test "a plan or a file from an earlier release has the same visits, delays and packing list" {
  tab = open_tab("/")
  if each(true, false) {
    open_file(tab, earlier_plan)
  } else {
    tab.store(:unsent, "plan", earlier_plan)
    tab.reload()
  }

  expect text(tab, ".figure") == "98.9 days"
    and text(tab, ".village-delay strong") == "79.9 | 127.3"
  expect text(tab, ".village small")
    == "Every 8 weeks, 5 moved | 30 births a month | Monthly, 3 moved | 20 births a month"
  expect text(tab, ".course") == "Penta from 6, 10 and 14 weeks, at least 4 weeks apart"
  tab.click("Packing list")
  expect tab.texts(css("tbody tr"))[..11] == [
    "Tue 12 Jan 2027 Village 1 55 55 55 165 190 19",
    "Fri 29 Jan 2027 Village 2 36 32 32 100 110 11",
    "Fri 12 Mar 2027 Village 1 57 55 55 167 190 19",
    "Fri 30 Apr 2027 Village 2 75 33 33 141 160 16",
    "Tue 4 May 2027 Village 1 54 57 55 166 190 19",
    "Fri 28 May 2027 Village 2 49 58 34 141 160 16",
    "Fri 25 Jun 2027 Village 1 52 54 57 163 180 18",
    "Fri 30 Jul 2027 Village 2 60 53 49 162 180 18",
    "Fri 20 Aug 2027 Village 1 55 52 54 161 180 18",
    "Fri 27 Aug 2027 Village 2 42 57 52 151 170 17",
    "Tue 28 Sep 2027 Village 2 38 47 56 141 160 16",
  ]
}
