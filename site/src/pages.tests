// Helpers for the page tests. Their clock says Monday 1 March 2027.
import json
import test_tabs { BrowserTab, css, open_blank_tab }
import ./rules/plan { Plan }
import ./rules/samples { on, plan_of, village }

// One village, visited every fourth Tuesday from 12 January, where 30 children are born a month.
pub fn one_village() -> Plan {
  var plan = plan_of([village(1, :every_4_weeks, on(1, 12), births: 30)])
  plan.villages[0].name = "Chisale"
  plan
}

pub fn open_with(plan: Plan, has_touch: Bool = false) -> BrowserTab {
  tab = open_blank_tab()
  if has_touch { tab.add_touch_screen() }
  tab.visit("/")
  tab.store(:unsent, "plan", json.encode(plan))
  tab.reload()
  tab
}

pub fn text(tab: BrowserTab, selector: Str) -> Text { tab.texts(css(selector)).join(" | ") }

pub fn gaps(tab: BrowserTab) -> Text { tab.texts(css(".gap")).join(" ") }

// The same village, with the visit of 1 June put off by three days.
pub fn one_visit_put_off() -> Plan {
  var plan = one_village()
  plan.move_visit(1, 5, on(6, 4), :single)
  plan
}

pub fn choose(tab: BrowserTab, item: Str) {
  tab.click("Plan")
  tab.click(item)
}

pub fn open_file(tab: BrowserTab, contents: Str) {
  tab.add_file("plan.json", "application/json", contents.bytes)
  choose(tab, "Open a file…")
  tab.type(css("input[type=file]"), "plan.json")
}
