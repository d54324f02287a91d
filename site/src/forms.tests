// What the four forms save, and what they refuse. rhythms.tests has a change of rhythm.
import test_tabs { css, open_tab, role }
import ./pages { one_village, open_with, text }
import ./rules/samples { plan_of }

with test_tabs

test "a first village is added to an empty plan" {
  tab = open_with(plan_of([]))
  tab.click("Add a village")
  tab.type("Name", " Mpando ")
  tab.type("Births a month", "12")
  tab.type("Visits repeat", "Monthly, on the same weekday")
  tab.type("Date of one visit", "2027-03-17")
  tab.click("Save")
  expect text(tab, ".village > *") == "Mpando | Third Wednesday of the month | 12 births a month"
  expect tab.is_visible("Mpando, Wed 20 Jan") and tab.count(css(".visit")) == 12
}

test "a village that's half filled in is refused, and Cancel leaves the plan alone" {
  tab = open_with(one_village())
  tab.click("Add village")
  tab.click("Save")
  expect tab.texts(role(:alert)) == ["Give the village a short name."]
  tab.type("Name", "chisale")
  tab.click("Save")
  expect tab.texts(role(:alert)) == ["Give the number of births in a month."]
  tab.type("Births a month", "5")
  tab.click("Save")
  expect tab.texts(role(:alert)) == ["Another village has that name."]
  tab.click("Cancel")
  expect text(tab, ".village strong") == "Chisale" and tab.is_disabled("Undo")
}

test "births that aren't a whole number in range aren't saved" {
  tab = open_with(one_village())
  tab.click("Change Chisale")
  tab.type("Births a month", each("-1", "501", "2.5", "many"))
  tab.click("Save")
  expect tab.is_visible(role(:dialog))
  tab.press("escape")
  expect tab.is_visible("30 births a month")
}

test "a village that's removed comes back with its closures" {
  tab = open_tab("/")
  tab.click("Change Mpando")
  tab.click("Remove village")
  expect text(tab, ".village strong") == "Chisale | Nkhwazi | Kalimba | Thondo"

  // Mpando no longer has the motorbike on that day.
  expect tab.is_visible("Thondo, Wed 14 Apr")
  tab.click("Undo")
  expect tab.is_visible("Road to Mpando closed, 28 Jan to 23 Mar")
}

test "a closure is added and changed by its dates" {
  tab = open_with(one_village())
  tab.click("Add closure")
  tab.type("Road", "To Chisale")
  tab.type("First day closed", "2027-02-09")
  tab.type("Last day closed", "2027-02-08")
  tab.click("Save")
  expect tab.texts(role(:alert)) == ["The last day can't be before the first."]
  tab.type("Last day closed", "2027-02-09")
  tab.click("Save")
  expect text(tab, ".story h2") == "Road to Chisale closed, 9 Feb"
  tab.click("Change dates")
  tab.type("Road", "All roads")
  tab.type("Last day closed", "2027-03-09")
  tab.click("Save")
  expect tab.is_visible("Chisale, Tue 9 Mar, road closed") and tab.count(css("button.closure")) == 1
}

test "a closure that the calendar couldn't show is refused" {
  tab = open_with(one_village())
  tab.click("Add closure")
  tab.type("First day closed", "2028-02-01")
  tab.type("Last day closed", "2028-02-08")
  tab.click("Save")
  expect tab.texts(role(:alert)) == ["The calendar only shows January 2027 to December 2027."]
}

test "a gap of 30 days makes every four-weekly visit too soon" {
  tab = open_with(one_village())
  expect text(tab, ".course") == "Penta from 6, 10 and 14 weeks, at least 4 weeks apart"
  tab.click(css(".course"))
  tab.type("Dose 2 gap", "30")
  tab.type("Dose 2 gap unit", "days")
  tab.click("Save")
  expect text(tab, ".course") == "Penta from 6, 10 and 14 weeks, at least 30 and 28 days apart"
  expect tab.count(css(".visit[data-cause='too_soon']")) == 13
  tab.click(css(".course"))
  expect tab.value("Dose 2 gap") == "30" and tab.value("Dose 3 gap") == "4"
}

test "a new dose needs an age and a gap" {
  tab = open_with(one_village())
  tab.click(css(".course"))
  tab.click("Add a dose")
  tab.click("Save")
  expect tab.texts(role(:alert)) == ["Dose 4 needs a minimum age, of up to 260 weeks."]
  tab.type("Dose 4 age", "39")
  tab.type("Dose 4 gap", "0")
  tab.click("Save")
  expect tab.texts(role(:alert)) == ["Dose 4 needs a gap, from 1 day to 260 weeks."]
  tab.type("Dose 4 gap", "250")
  tab.click("Save")
  expect tab.texts(role(:alert)) == ["The course has to end by the age of 260 weeks."]
  tab.type("Dose 4 gap", "4")
  tab.click("Save")
  expect text(tab, ".course") == "Penta from 6, 10, 14 and 39 weeks, at least 4 weeks apart"
}

test "a course can be cut to one dose, in vials of one with no spare" {
  tab = open_with(one_village())
  tab.click(css(".course"))
  for _ in 0..2 { tab.click("Remove the last") }
  expect tab.is_disabled("Remove the last")
  tab.type("Doses in a vial", "1")
  tab.type("Spare to pack, %", "0")
  tab.click("Save")
  tab.click("Chisale, Tue 27 Jul")
  expect text(tab, ".course") == "Penta from 6 weeks" and text(tab, ".counts dd") == "28 | 28"
}

test "the year can start in any month, and the visits carry on into it" {
  tab = open_with(one_village())
  tab.click("2027")
  tab.type("First month", "July")
  tab.click("Save")
  expect tab.is_visible("Jul 2027 to Jun 2028") and tab.is_visible("Chisale, Tue 27 Jun")
  expect tab.texts(css(".month-names span"))[0] == "Jul"
}
