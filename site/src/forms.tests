// What the four forms save, and what they refuse. rhythms.tests has a change of rhythm.
import test_tabs { BrowserTab, css, open_tab, role }
import ./pages { one_village, open_with, text }
import ./rules/plan { Plan, Village }
import ./rules/samples { on, pentavalent, plan_of, village }

with test_tabs

// Presses Save, and gives what the form then says is wrong.
fn refusal(tab: BrowserTab) -> Text {
  tab.click("Save")
  tab.texts(role(:alert)).join(" | ")
}

test "a first village is added to an empty plan" {
  tab = open_with(plan_of([]))
  tab.click("Add a village")
  tab.type("Name", " Mpando ")
  tab.type("Births a month", "12")
  tab.type("Visits repeat", "Monthly, on the same weekday")
  tab.type("Date of one visit", "2027-03-17")
  tab.click("Save")
  expect text(tab, ".village > *") == "Mpando | Third Wednesday of the month | 12 births a month"
  expect tab.is_visible("Mpando, Wed 20 Jan") and tab.count(css(".visit")) == 12
}

test "a village that's half filled in is refused, and Cancel leaves the plan alone" {
  tab = open_with(one_village())
  tab.click("Add village")
  expect refusal(tab) == "Give the village a short name."
  tab.type("Name", "chisale")
  expect refusal(tab) == "Give the number of births in a month."
  tab.type("Births a month", "5")
  expect refusal(tab) == "Another village has that name."
  tab.click("Cancel")
  expect text(tab, ".village strong") == "Chisale" and tab.is_disabled("Undo")
}

test "a form doesn't open with what the last one was told" {
  tab = open_with(one_village())
  for button in ["Add village", "Add village", "Add closure"] {
    tab.click(button)
    expect tab.count(role(:alert)) == 0
    expect refusal(tab).starts_with("Give the")
    tab.click("Cancel")
  }
}

test "a new village is given the first free weekday, and told of one problem at a time" {
  tab = open_with(plan_of([Village { ..village(1, :every_4_weeks, on(1, 1)), name: "Chisale" }]))
  tab.click("Add village")
  expect tab.value("Date of one visit") == "2027-01-04"
  tab.type("Name", "chisale")
  tab.type("Births a month", "5")
  tab.type("Turnout, %", "")
  tab.type("Date of one visit", "1999-12-31")
  expect refusal(tab) == "Give the turnout."
  tab.type("Turnout, %", "100")
  expect refusal(tab) == "Give a date from 2000 to 2099 for one visit."
  tab.type("Date of one visit", "2027-01-04")
  expect refusal(tab) == "Another village has that name."
}

test "a plan of 31 villages has no room for another, though one of them can be changed" {
  set_time_limit(120s)
  villages = List.filled_by(31, at => village(at + 1, :monthly_date, on(1, at + 1), births: 0))
  tab = open_with(plan_of(villages))
  tab.click("Add village")
  tab.type("Name", "Mpando")
  tab.type("Births a month", "5")
  expect refusal(tab) == "One motorbike can't reach more than 31 villages."
  tab.click("Cancel")
  tab.click("Change Village 31")
  expect tab.count(role(:alert)) == 0
  tab.type("Name", "Mpando")
  expect refusal(tab) == "" and tab.is_visible("Change Mpando")
}

test "births that aren't a whole number in range aren't saved" {
  tab = open_with(one_village())
  tab.click("Change Chisale")
  tab.type("Births a month", each("-1", "501", "2.5", "many"))
  tab.click("Save")
  expect tab.is_visible(role(:dialog))
  tab.press("escape")
  expect tab.is_visible("30 births a month")
}

test "a village that's removed comes back with its closures" {
  tab = open_tab("/")
  tab.click("Change Mpando")
  tab.click("Remove village")
  expect text(tab, ".village strong") == "Chisale | Nkhwazi | Kalimba | Thondo"

  // Mpando no longer has the motorbike on that day.
  expect tab.is_visible("Thondo, Wed 14 Apr")
  tab.click("Undo")
  expect tab.is_visible("Road to Mpando closed, 28 Jan to 23 Mar")
}

test "a closure is added and changed by its dates" {
  tab = open_with(one_village())
  tab.click("Add closure")
  tab.type("Road", "To Chisale")
  tab.type("First day closed", "2027-02-09")
  tab.type("Last day closed", "2027-02-08")
  expect refusal(tab) == "The last day can't be before the first."
  tab.type("Last day closed", "2027-02-09")
  tab.click("Save")
  expect text(tab, ".story h2") == "Road to Chisale closed, 9 Feb"
  tab.click("Change dates")
  tab.type("Road", "All roads")
  tab.type("Last day closed", "2027-03-09")
  tab.click("Save")
  expect tab.is_visible("Chisale, Tue 9 Mar, road closed") and tab.count(css("button.closure")) == 1
}

test "an empty closure is asked for its first day, and then its last" {
  tab = open_with(one_village())
  tab.click("Add closure")
  expect refusal(tab) == "Give the first day, from 2000 to 2099."
  tab.type("First day closed", "2027-02-09")
  expect refusal(tab) == "Give the last day, from 2000 to 2099."
}

test "a closure that the calendar couldn't show is refused" {
  tab = open_with(one_village())
  tab.click("Add closure")
  tab.type("First day closed", "2028-02-01")
  tab.type("Last day closed", "2028-02-08")
  expect refusal(tab) == "The calendar only shows January 2027 to December 2027."
}

test "a gap of 30 days makes every four-weekly visit too soon" {
  tab = open_with(one_village())
  expect text(tab, ".course") == "Penta from 6, 10 and 14 weeks, at least 4 weeks apart"
  tab.click(css(".course"))
  tab.type("Dose 2 gap", "30")
  tab.type("Dose 2 gap unit", "days")
  tab.click("Save")
  expect text(tab, ".course") == "Penta from 6, 10 and 14 weeks, at least 30 and 28 days apart"
  expect tab.count(css(".visit[data-cause='too_soon']")) == 13
  tab.click(css(".course"))
  expect tab.value("Dose 2 gap") == "30" and tab.value("Dose 3 gap") == "4"
}

test "an empty vaccine is told of one problem at a time" {
  tab = open_with(Plan { ..one_village(), vaccines: [pentavalent] })
  tab.click("1 vaccine")
  tab.click("Add a vaccine…")
  expect refusal(tab) == "Give the vaccine a short name."
  tab.type("Vaccine", "pentavalent")
  expect refusal(tab) == "Dose 1 needs a minimum age, of up to 260 weeks."
  tab.type("Dose 1 age", "6")
  expect refusal(tab) == "Give the number of doses in a vial."
  tab.type("Doses in a vial", "10")
  expect refusal(tab) == "Give the spare, or 0 for none."
  tab.type("Spare to pack, %", "0")
  expect refusal(tab) == "Another vaccine has that name."
}

test "a new dose needs an age and a gap" {
  tab = open_with(one_village())
  tab.click(css(".course"))
  tab.click("Add a dose")
  expect refusal(tab) == "Dose 4 needs a minimum age, of up to 260 weeks."
  tab.type("Dose 4 age", "39")
  tab.type("Dose 4 gap", "0")
  expect refusal(tab) == "Dose 4 needs a gap, from 1 day to 260 weeks."
  tab.type("Dose 4 gap", "250")
  expect refusal(tab) == "The course has to end by the age of 260 weeks."
  tab.type("Dose 4 gap", "4")
  tab.click("Save")
  expect text(tab, ".course") == "Penta from 6, 10, 14 and 39 weeks, at least 4 weeks apart"
}

test "a course can be cut to one dose, in vials of one with no spare" {
  tab = open_with(one_village())
  tab.click(css(".course"))
  for _ in 0..2 { tab.click("Remove the last") }
  expect tab.is_disabled("Remove the last")
  tab.type("Doses in a vial", "1")
  tab.type("Spare to pack, %", "0")
  tab.click("Save")
  tab.click("Chisale, Tue 27 Jul")
  expect text(tab, ".course") == "Penta from 6 weeks" and text(tab, ".counts dd") == "28 | 28"
}

test "the year can start in any month, and the visits carry on into it" {
  tab = open_with(one_village())
  tab.click("2027")
  tab.type("First month", "July")
  tab.click("Save")
  expect tab.is_visible("Jul 2027 to Jun 2028") and tab.is_visible("Chisale, Tue 27 Jun")
  expect tab.texts(css(".month-names span"))[0] == "Jul"
}

test "the months need a year" {
  tab = open_with(one_village())
  tab.click("2027")
  tab.type("Year", "")
  expect refusal(tab) == "Give the year."
}
