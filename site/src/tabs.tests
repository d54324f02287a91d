// The plan is the same in every tab, and what's done in one mustn't wipe out another's work.
import test_tabs { open_tab }
import ./pages { one_village, open_with }

with test_tabs

test "a village's form that was left open doesn't take back another tab's moves" {
  first = open_with(one_village())
  second = open_tab("/")
  first.click("Change Chisale")
  second.press_in("Chisale, Tue 1 Jun", "right")
  first.type("Births a month", "12")
  first.press_in("Births a month", "enter")
  expect second.is_visible("Chisale, Wed 2 Jun")
}
