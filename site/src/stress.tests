// Busy clinics, and random use.
import test_tabs { css, open_tab }
import ./pages { open_with, three_vaccines, twelve_vaccines }
import ./rules/plan { Plan, Village }
import ./rules/samples { on, plan_of, village }

with test_tabs

// Twenty villages fill every weekday of the motorbike's four weeks.
fn busy_clinic() -> Plan {
  var plan = plan_of([])
  for number in 0..20 {
    day = on(1, 4) + number / 5 * 7 + number % 5
    plan.put_village(Village {
      ..village(number + 1, :every_4_weeks, day, births: 40),
      turnout: 80,
    })
  }

  plan
}

test "a clinic with a trip on every weekday can still be planned" {
  set_time_limit(120s)
  tab = open_with(busy_clinic())
  expect tab.count(css(".visit")) == 261
  tab.click("Every visit")
  tab.press_in("Village 5, Fri 8 Jan", "right")
  tab.press("right")
  tab.press("right")
  expect tab.is_visible("Village 6, Mon 11 Jan, motorbike elsewhere")
  tab.click("Village 6, Mon 8 Feb, motorbike elsewhere")
}

test "so can one with nine vaccines" {
  set_time_limit(120s)
  tab = open_with(Plan { ..busy_clinic(), vaccines: twelve_vaccines().vaccines[..9] })
  tab.press_in("Village 1, Mon 29 Mar", "left")
  expect tab.is_visible("Village 1, Sun 28 Mar, too soon") and tab.count(css(".vaccine")) == 9
  tab.click(css(".remedy", showing: "Move it to Mon 29 Mar, with later visits"))
  expect tab.is_visible("Village 1, Mon 29 Mar")
}

test "random use doesn't break the page" {
  set_time_limit(120s)
  open_tab("/").run_random_steps(60)
}

test "random use doesn't break a plan of several vaccines" {
  set_time_limit(120s)
  open_with(three_vaccines()).run_random_steps(60)
}
