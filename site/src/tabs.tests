// The plan is the same in every tab, and what's done in one mustn't wipe out another's work.
import json
import test_tabs { BrowserTab, css, open_tab, role }
import ./pages {
  Form, above_visits, add_vaccine, delays, hold_and_move, one_village, open_with, reload_with, text,
  three_delays, toggle_nearest_vial,
}
import ./rules/plan { Closure, Plan, from_json }
import ./rules/samples { bcg, measles, on, pentavalent }

with test_tabs

test "a village's form that was left open doesn't take back another tab's moves" {
  first = open_with(one_village())
  second = open_tab("/")
  first.click("Change Chisale")
  second.press_in("Chisale, Tue 1 Jun", "right")
  first.type("Births a month", "12")
  first.press_in("Births a month", "enter")
  expect second.is_visible("Chisale, Wed 2 Jun")
}

fn with_a_closure() -> Plan {
  var plan = one_village()
  plan.put_closure(Closure { id: 1, village: 1, first: on(2, 1), last: on(2, 20) })
  plan
}

fn open_form(tab: BrowserTab, form: Form) {
  match form {
    :village => tab.click("Change Chisale")
    :vaccine => tab.click(css(".course"))
    :months => tab.click(css(".year"))
    :closure => {
      tab.press_in(css("button.closure"), "enter")
      tab.click("Change dates")
    }
  }
}

// Each of these buttons writes back something that the form read when it was opened.
fn buttons_of(form: Form) -> List<Text> {
  match form {
    :village => ["Save", "Remove village"]
    :vaccine => ["Save", "Remove vaccine"]
    :closure | :months => ["Save"]
  }
}

test "no form writes over what has changed since it was opened" {
  set_time_limit(120s)
  var other = with_a_closure()
  other.put_vaccine(bcg)
  tab = open_with(other)
  form = Form.all[each(0..Form.all.size)]
  open_form(tab, form)

  // Another tab opens a different clinic's plan, which has the same ids.
  (other.villages[0].name, other.closures[0].last, other.vaccines[0].vial_size) =
    ("Mpando", on(3, 9), 5)
  other.start = on(2, 1)
  tab.store(:unsent, "plan", json.encode(other))
  for button in buttons_of(form) {
    if not tab.is_disabled(button) { tab.click(button) }
    expect tab.stored(:unsent, "plan") == json.encode(other)
    expect tab.has_text(role(:alert), "changed in another tab")
  }
}

test "a form is still saved if another tab changes something else, and both changes are kept" {
  first = open_with(with_a_closure())
  second = open_tab("/")
  first.click("Change Chisale")
  first.type("Births a month", "12")
  second.press_in(css("button.closure"), "right")
  first.click("Save")
  expect second.is_visible("12 births a month")
  expect second.is_visible("Road to Chisale closed, 2 Feb to 21 Feb")
}

test "the months form is refused once another tab has chosen other months" {
  first = open_with(one_village())
  second = open_tab("/")
  for tab in [first, second] { tab.click(css(".year")) }
  second.type("First month", "July")
  second.click("Save")
  expect first.is_disabled("Save")
  first.press_in("Year", "enter")
  expect first.has_text(role(:alert), "This has been changed in another tab")
  for tab in [first, second] { expect text(tab, ".year") == "Jul 2027 to Jun 2028" }
}

test "the months form is saved if another tab has only moved a visit, and the move is kept" {
  first = open_with(one_village())
  second = open_tab("/")
  first.click(css(".year"))
  first.type("First month", "March")
  second.press_in("Chisale, Tue 1 Jun", "right")
  first.click("Save")
  expect text(second, ".year") == "Mar 2027 to Feb 2028" and second.is_visible("Chisale, Wed 2 Jun")
}

// The plan, with a change to the part that a form is about.
fn changed(plan: Plan, part: Form) -> Plan {
  var other = copy plan
  match part {
    :months => other.start = on(7, 1)
    :vaccine => other.vaccines[0].vial_size = 5
    :village => other.villages[0].monthly_births = 12
    :closure => other.closures[0].last = on(3, 9)
  }

  other
}

test "whichever part another tab changes, it's kept, and just that part's form is refused" {
  set_time_limit(120s)
  form = Form.all[each(0..Form.all.size)]
  tab = open_with(with_a_closure())
  for part in Form.all {
    reload_with(tab, json.encode(with_a_closure()))
    open_form(tab, form)
    other = changed(with_a_closure(), part)
    tab.store(:unsent, "plan", json.encode(other))
    is_refused = tab.is_disabled("Save")
    if not is_refused { tab.click("Save") }
    expect from_json(tab.stored(:unsent, "plan") else "") == other
    expect is_refused == (part == form)
  }
}

test "a closure that is being drawn goes with its village, and the plan can still be read" {
  tab = open_with(one_village())
  other = open_tab("/")
  hold_and_move(tab, on(2, 1), on(2, 25), above_visits)
  other.click("Change Chisale")
  other.click("Remove village")
  tab.point_at(css(".lane.thin"), 200.0, above_visits)
  tab.pointer_up()
  tab.reload()
  expect text(tab, ".course strong") == "Penta" and tab.count(css(".closure")) == 0
}

test "two tabs share the plan, and neither can undo the other's work" {
  first = open_with(one_village())
  second = open_tab("/")
  first.press_in("Chisale, Tue 1 Jun", "right")
  second.press_in("Chisale, Wed 2 Jun", "right")
  expect first.is_visible("Chisale, Thu 3 Jun") and first.is_disabled("Undo")
}

test "a form that's open in another tab can't take a new tick off" {
  first = open_with(one_village())
  second = open_tab("/")
  first.click(css(".course"))
  toggle_nearest_vial(second, "Penta")
  expect first.is_disabled("Save")
}

test "two tabs that each add a vaccine at the same time keep both" {
  set_time_limit(120s)
  first = open_with(Plan { ..one_village(), vaccines: [pentavalent] })
  second = open_tab("/")
  first.click("1 vaccine")
  first.click("Add a vaccine…")
  first.type("Vaccine", "BCG")
  first.type("Dose 1 age", "0")
  first.type("Doses in a vial", "20")
  first.type("Spare to pack, %", "50")
  add_vaccine(second, measles)
  first.click("Save")
  expect delays(first) == three_delays and delays(second) == three_delays
}
