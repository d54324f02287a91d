// The plan is the same in every tab, and what's done in one mustn't wipe out another's work.
import json
import test_tabs { BrowserTab, css, open_tab, role }
import ./pages { above_visits, hold_and_move, one_village, open_with, reload_with, text }
import ./rules/plan { Closure, Plan, from_json }
import ./rules/samples { bcg, on }

with test_tabs

test "a village's form that was left open doesn't take back another tab's moves" {
  first = open_with(one_village())
  second = open_tab("/")
  first.click("Change Chisale")
  second.press_in("Chisale, Tue 1 Jun", "right")
  first.type("Births a month", "12")
  first.press_in("Births a month", "enter")
  expect second.is_visible("Chisale, Wed 2 Jun")
}

fn with_a_closure() -> Plan {
  var plan = one_village()
  plan.put_closure(Closure { id: 1, village: 1, first: on(2, 1), last: on(2, 20) })
  plan
}

// Each of these buttons writes back something that its form read when it was opened.
type Button =
  | save_village
  | remove_village
  | save_closure
  | save_course
  | remove_vaccine
  | save_months

fn open_form_with(tab: BrowserTab, button: Button) -> Text {
  match button {
    :save_village | :remove_village => tab.click("Change Chisale")
    :save_course | :remove_vaccine => tab.click(css(".course"))
    :save_months => tab.click(css(".year"))
    :save_closure => {
      tab.press_in(css("button.closure"), "enter")
      tab.click("Change dates")
    }
  }

  match button {
    :remove_village => "Remove village"
    :remove_vaccine => "Remove vaccine"
    else => "Save"
  }
}

test "no form writes over what has changed since it was opened" {
  set_time_limit(120s)
  var other = with_a_closure()
  other.put_vaccine(bcg)
  tab = open_with(other)
  button = open_form_with(tab, Button.all[each(0..Button.all.size)])

  // Another tab opens a different clinic's plan, which has the same ids.
  (other.villages[0].name, other.closures[0].last, other.vaccines[0].vial_size) =
    ("Mpando", on(3, 9), 5)
  other.start = on(2, 1)
  tab.store(:unsent, "plan", json.encode(other))
  if not tab.is_disabled(button) { tab.click(button) }
  expect tab.stored(:unsent, "plan") == json.encode(other)
  expect tab.has_text(role(:alert), "changed in another tab")
}

test "a form is still saved if another tab changes something else, and both changes are kept" {
  first = open_with(with_a_closure())
  second = open_tab("/")
  first.click("Change Chisale")
  first.type("Births a month", "12")
  second.press_in(css("button.closure"), "right")
  first.click("Save")
  expect second.is_visible("12 births a month")
  expect second.is_visible("Road to Chisale closed, 2 Feb to 21 Feb")
}

test "the months form is refused once another tab has chosen other months" {
  first = open_with(one_village())
  second = open_tab("/")
  for tab in [first, second] { tab.click(css(".year")) }
  second.type("First month", "July")
  second.click("Save")
  expect first.is_disabled("Save")
  first.press_in("Year", "enter")
  expect first.has_text(role(:alert), "This has been changed in another tab")
  for tab in [first, second] { expect text(tab, ".year") == "Jul 2027 to Jun 2028" }
}

test "the months form is saved if another tab has only moved a visit, and the move is kept" {
  first = open_with(one_village())
  second = open_tab("/")
  first.click(css(".year"))
  first.type("First month", "March")
  second.press_in("Chisale, Tue 1 Jun", "right")
  first.click("Save")
  expect text(second, ".year") == "Mar 2027 to Feb 2028" and second.is_visible("Chisale, Wed 2 Jun")
}

type Part = months | vaccines | villages | closures

fn changed(plan: Plan, part: Part) -> Plan {
  var other = copy plan
  match part {
    :months => other.start = on(7, 1)
    :vaccines => other.vaccines[0].vial_size = 5
    :villages => other.villages[0].monthly_births = 12
    :closures => other.closures[0].last = on(3, 9)
  }

  other
}

test "whichever part another tab changes, it's kept, and just that part's form is refused" {
  set_time_limit(120s)
  form = Part.all[each(0..Part.all.size)]
  tab = open_with(with_a_closure())
  for part in Part.all {
    reload_with(tab, json.encode(with_a_closure()))
    _ = open_form_with(tab, match form {
      :months => :save_months
      :vaccines => :save_course
      :villages => :save_village
      :closures => :save_closure
    })

    other = changed(with_a_closure(), part)
    tab.store(:unsent, "plan", json.encode(other))
    is_refused = tab.is_disabled("Save")
    if not is_refused { tab.click("Save") }
    expect from_json(tab.stored(:unsent, "plan") else "") == other
    expect is_refused == (part == form)
  }
}

test "a closure that is being drawn goes with its village, and the plan can still be read" {
  tab = open_with(one_village())
  other = open_tab("/")
  hold_and_move(tab, on(2, 1), on(2, 25), above_visits)
  other.click("Change Chisale")
  other.click("Remove village")
  tab.point_at(css(".lane.thin"), 200.0, above_visits)
  tab.pointer_up()
  tab.reload()
  expect text(tab, ".course strong") == "Penta" and tab.count(css(".closure")) == 0
}

test "two tabs share the plan, and neither can undo the other's work" {
  first = open_with(one_village())
  second = open_tab("/")
  first.press_in("Chisale, Tue 1 Jun", "right")
  second.press_in("Chisale, Wed 2 Jun", "right")
  expect first.is_visible("Chisale, Thu 3 Jun") and first.is_disabled("Undo")
}
