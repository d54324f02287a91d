// Helpers for the page tests. Their clock says Monday 1 March 2027.
import json
import test_tabs { BrowserTab, css, open_blank_tab }
import ./rules/plan { Plan, Vaccine, max_vaccines }
import ./rules/samples { bcg, measles, on, pentavalent, plan_of, village }

// One village, visited every fourth Tuesday from 12 January, where 30 children are born a month.
pub fn one_village() -> Plan {
  var plan = plan_of([village(1, :every_4_weeks, on(1, 12), births: 30)])
  plan.villages[0].name = "Chisale"
  plan
}

pub fn open_with(plan: Plan, has_touch: Bool = false) -> BrowserTab {
  tab = open_blank_tab()
  if has_touch { tab.add_touch_screen() }
  tab.visit("/")
  tab.store(:unsent, "plan", json.encode(plan))
  tab.reload()
  tab
}

pub fn text(tab: BrowserTab, selector: Str) -> Text { tab.texts(css(selector)).join(" | ") }

pub fn gaps(tab: BrowserTab) -> Text { tab.texts(css(".gap")).join(" ") }

// The same village, with the visit of 1 June put off by three days.
pub fn one_visit_put_off() -> Plan {
  var plan = one_village()
  plan.move_visit(1, 5, on(6, 4), :single)
  plan
}

pub fn choose(tab: BrowserTab, item: Str) {
  tab.click("Plan")
  tab.click(item)
}

pub fn open_file(tab: BrowserTab, contents: Str) {
  tab.add_file("plan.json", "application/json", contents.bytes)
  choose(tab, "Open a file…")
  tab.type(css("input[type=file]"), "plan.json")
}

// The same village, with Pentavalent, Measles-rubella and BCG.
pub fn three_vaccines() -> Plan {
  Plan { ..one_village(), vaccines: [pentavalent, measles, bcg] }
}

pub fn twelve_vaccines() -> Plan {
  var plan = three_vaccines()
  for id in 4..=max_vaccines {
    plan.put_vaccine(Vaccine { ..pentavalent, id, name: "Vaccine {id}" })
  }

  plan
}

pub fn show(tab: BrowserTab, vaccine: Str) {
  tab.click(css(".top .vaccines"))
  tab.click(css("[role=menuitemradio]", showing: vaccine))
}

// The menu's lines, as in "BCG 13.4 days".
pub fn delays(tab: BrowserTab) -> Text {
  tab.click(css(".top .vaccines"))
  lines = text(tab, "[role=menuitemradio]")
  tab.press("escape")
  lines
}

// Fills in the form for a vaccine whose ages are whole weeks and whose gaps are four, and saves it.
pub fn add_vaccine(tab: BrowserTab, vaccine: Vaccine) {
  tab.click(css(".top .vaccines"))
  tab.click("Add a vaccine…")
  tab.type("Vaccine", vaccine.name)
  for at, dose in vaccine.course.doses {
    if at > 0 { tab.click("Add a dose") }
    tab.type("Dose {at + 1} age", "{dose.min_age / 7}")
  }

  tab.type("Doses in a vial", "{vaccine.vial_size}")
  tab.type("Spare to pack, %", "{vaccine.spare_percent}")
  tab.click("Save")
}

pub fn remove_vaccine(tab: BrowserTab, name: Str) {
  show(tab, name)
  tab.click(css(".course"))
  tab.click("Remove vaccine")
}
