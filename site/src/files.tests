// Keeping the plan, replacing it, and carrying it in a file. releases.tests has older plans.
import json
import test_tabs { BrowserTab, TabStorageArea, css, open_tab, role }
import ./pages {
  Form, carry_to_a_phone, choose, one_village, one_visit_put_off, open_file, open_with, text,
}
import ./rules/plan { Village }
import ./rules/samples { on, village }

with test_tabs

test "the example says that it is one, and gives way to a plan of one's own" {
  tab = open_tab("/")
  expect text(tab, ".story h2") == "Chisale, Tue 29 Jun" and tab.is_visible(css(".example"))
  tab.click("Start your own plan")
  tab.reload()
  expect tab.is_visible("Add a village") and not tab.is_visible(css(".example"))
  choose(tab, "Load the example")
  tab.click("Keep this one")
  expect tab.count(css(".village")) == 5 and not tab.is_visible(css(".example"))
}

test "a plan of one's own is only replaced after a question, and that can be undone" {
  tab = open_with(one_visit_put_off())
  choose(tab, "Load the example")
  tab.click("Cancel")
  expect text(tab, ".village strong") == "Chisale"
  choose(tab, "Start a new plan")
  tab.click("Replace")
  expect tab.count(css(".village")) == 0
  tab.click("Undo")
  expect tab.is_visible("Chisale, Fri 4 Jun")
}

test "a course that was entered before any village isn't thrown away without a question" {
  tab = open_tab("/")
  tab.click("Start your own plan")
  tab.click(css(".course"))
  tab.type("Vaccine", "Rota")
  tab.click("Save")
  choose(tab, "Load the example")
  expect text(tab, ".course strong") == "Rota" and tab.is_visible("Replace your plan?")
}

fn do_some_work(tab: BrowserTab, form: Form) {
  match form {
    :village => {
      tab.click("Add village")
      tab.type("Name", "Mbalame")
      tab.type("Births a month", "7")
    }
    :closure => {
      tab.click("Add closure")
      tab.type("First day closed", "2027-03-01")
      tab.type("Last day closed", "2027-03-02")
    }
    :vaccine => {
      tab.click(css(".course"))
      tab.type("Doses in a vial", "5")
    }
    :months => {
      tab.click(css(".year"))
      tab.type("First month", "July")
    }
  }

  tab.click("Save")
}

test "any work on any plan is kept until the nurse agrees to replace it" {
  set_time_limit(120s)
  tab = open_tab("/")
  if each(true, false) { tab.click("Start your own plan") }
  do_some_work(tab, Form.all[each(0..Form.all.size)])
  tab.reload()
  saved = tab.stored(:unsent, "plan")
  expect saved is not none

  for way in ["Start a new plan", "Load the example", "Open a file…"] {
    if way == "Open a file…" {
      open_file(tab, json.encode(one_visit_put_off()))
    } else {
      choose(tab, way)
    }

    expect tab.stored(:unsent, "plan") == saved
    tab.click("Cancel")
    expect tab.stored(:unsent, "plan") == saved
  }
}

test "a plan is carried to another device in a file" {
  phone = carry_to_a_phone(open_with(one_visit_put_off()))
  expect text(phone, ".village strong") == "Chisale"
  expect phone.is_visible("Chisale, Tue 29 Jun, too soon") and text(phone, ".change") == ""
}

test "a file opens though two of its villages have one name" {
  var plan = one_village()
  plan.put_village(Village { ..village(2, :every_4_weeks, on(1, 13), births: 30), name: "Chisale" })
  tab = open_tab("/")
  open_file(tab, json.encode(plan))
  tab.click("Packing list")
  expect text(tab, ".totals") == "2,600 doses in 260 vials for 26 trips"
}

test "a file that isn't a plan changes nothing" {
  tab = open_with(one_visit_put_off())
  open_file(tab, each("", "Date,Village", `{"start":1}`))
  expect tab.has_text(css(".toast"), "That file isn't a plan")
  expect tab.is_visible("Chisale, Fri 4 Jun") and tab.is_disabled("Undo")
}

// A page test can't kill the browser, so this looks in the one area that outlasts that.
test "a change is kept where a power cut can't take it back" {
  tab = open_with(one_village())
  tab.click("Only this one")
  for day in ["Tue 1", "Wed 2", "Thu 3"] { tab.press_in("Chisale, {day} Jun", "right") }
  expect tab.stored(:unsent, "plan") == json.encode(one_visit_put_off())
}

test "a saved plan that's damaged is reported" {
  tab = open_tab("/")
  tab.store(each(TabStorageArea.unsent, TabStorageArea.local), "plan", `{"start":`)
  tab.reload()
  expect tab.has_text(role(:alert), "couldn't be read")
}

test "when the browser can't save, the page says so" {
  tab = open_with(one_visit_put_off())
  tab.set_storage_full(true)
  tab.press_in("Chisale, Fri 4 Jun", "left")
  expect tab.screen().contains("couldn't be saved")
}

test "the page opens again with no network" {
  tab = open_with(one_visit_put_off())
  tab.set_network(:offline)
  tab.reload()
  expect tab.is_visible("Chisale, Fri 4 Jun")
}
