// The packing list, on screen, on paper and in its file. rounding.tests has the nearest vial.
import test_tabs { BrowserTab, css, open_tab }
import time
import ./pages {
  add_vaccine, carry_to_a_phone, children_due, delays, one_village, one_visit_put_off, open_with,
  packing_rows, show, text, three_delays, three_vaccines, twelve_vaccines,
}
import ./rules/course { Dose, max_doses }
import ./rules/days
import ./rules/plan { Plan }
import ./rules/samples { bcg, on, pentavalent, plan_of, village }

with test_tabs

test "the packing list has the trips that go ahead, and adds them up" {
  var plan = one_village()
  plan.put_village(village(2, :monthly_date, on(7, 27)))
  plan.put_village(village(3, :monthly_date, on(7, 2), births: 1))
  tab = open_with(plan)
  tab.click("Packing list")
  tab.type("Trips in", "July 2027")

  // Village 2 doesn't get the motorbike on the 27th.
  expect tab.texts(css("tbody tr"))
    == ["Fri 2 Jul 2027 Village 3 1 1 1 3 10 1", "Tue 27 Jul 2027 Chisale 28 27 28 83 100 10"]
  expect text(tab, ".totals") == "110 doses in 11 vials for 2 trips"
  tab.click("Download CSV")
  expect tab.downloads()[0].text().lines()[0]
    == "Date,Village,Dose 1,Dose 2,Dose 3,Children due,Doses to pack,Vials"
  expect tab.downloads()[0].text().lines()[1..]
    == ["2027-07-02,Village 3,1,1,1,3,10,1", "2027-07-27,Chisale,28,27,28,83,100,10"]
}

test "nothing is packed for the children whom a visit turns away" {
  tab = open_with(one_visit_put_off())
  tab.click("Packing list")
  tab.type("Trips in", "June 2027")
  expect tab.texts(css("tbody tr"))[1] == "Tue 29 Jun 2027 Chisale 24 0 0 24 30 3"
}

test "an empty plan has an empty packing list" {
  tab = open_with(plan_of([]))
  tab.click("Packing list")
  expect tab.is_visible("No trips go ahead.")
  expect text(tab, ".totals") == "0 doses in 0 vials for 0 trips"
}

test "the printed packing list has every trip, and not the calendar" {
  tab = open_tab("/")
  tab.click("Packing list")
  expect text(tab, ".totals").ends_with("for 59 trips") and tab.is_visible(css(".calendar"))
  tab.set_printing(true)
  expect tab.texts(css("tbody tr")).size == 59 and not tab.is_visible(css(".calendar"))
}

test "sorted by the children due, the list has one order on screen, in its file and on paper" {
  set_time_limit(120s)
  tab = open_with(one_village())
  tab.click("Packing list")
  tab.click(css(".packing th button", showing: "Children due"))
  expect children_due(tab, 0, 3) == "9 Feb 82, 9 Mar 82, 29 Jun 82"
  expect children_due(tab, 12, 1) == "1 Jun 85"
  on_screen = packing_rows(tab)

  tab.click("Download CSV")
  dates = tab.downloads()[0].text().lines()[1..].filter_map(line => time.Date.parse(line[..10]))
  expect dates.map(date => days.full_label(date.day_number()))
    == on_screen.map(row => copy row.cut_text(" Chisale").0)
  tab.set_printing(true)
  expect tab.is_visible(css(".on-paper")) and packing_rows(tab) == on_screen
}

// Several vaccines

fn totals(tab: BrowserTab) -> Text { text(tab, ".totals, .vaccine-totals :is(dt, strong)") }

fn expect_the_years_figures(tab: BrowserTab) {
  expect delays(tab) == three_delays
  tab.click("Packing list")
  expect totals(tab)
    == "13 trips | Pentavalent | 1,300 doses in 130 vials | "
      + "Measles-rubella | 920 doses in 92 vials | BCG | 780 doses in 39 vials"
  expect packing_rows(tab)[6..9] == [
    "Tue 9 Mar 2027 Chisale Pentavalent 27 27 28 82 100 10",
    "Tue 9 Mar 2027 Chisale Measles-rubella 27 28 55 70 7",
    "Tue 9 Mar 2027 Chisale BCG 29 29 60 3",
  ]
}

test "each vaccine has its own rows and total, after a reload and from a file too" {
  set_time_limit(120s)
  tab = open_with(three_vaccines())
  show(tab, "BCG")
  expect_the_years_figures(tab)
  tab.reload()
  expect_the_years_figures(tab)
  phone = carry_to_a_phone(tab)
  expect_the_years_figures(phone)
}

test "a month has its own totals, and its file has a row for each trip and vaccine" {
  tab = open_with(three_vaccines())
  tab.click("Packing list")
  tab.type("Trips in", "March 2027")
  expect totals(tab)
    == "1 trip | Pentavalent | 100 doses in 10 vials | "
      + "Measles-rubella | 70 doses in 7 vials | BCG | 60 doses in 3 vials"
  tab.click("Download CSV")
  expect tab.downloads()[0].text().lines() == [
    "Date,Village,Vaccine,Dose 1,Dose 2,Dose 3,Children due,Doses to pack,Vials",
    "2027-03-09,Chisale,Pentavalent,27,27,28,82,100,10",
    "2027-03-09,Chisale,Measles-rubella,27,28,,55,70,7",
    "2027-03-09,Chisale,BCG,29,,,29,60,3",
  ]
}

test "however the list is sorted, a trip's vaccines are together and in the plan's order" {
  set_time_limit(120s)

  // The longest course isn't the first, and nobody is due in village 2.
  var plan = three_vaccines()
  plan.vaccines.reverse()
  plan.put_village(village(2, :every_4_weeks, on(6, 2), births: 0))
  tab = open_with(plan)
  tab.click("Packing list")
  tab.type("Trips in", "June 2027")
  expect packing_rows(tab)[3..6] == [
    "Wed 2 Jun 2027 Village 2 BCG 0 0 0 0",
    "Wed 2 Jun 2027 Village 2 Measles-rubella 0 0 0 0 0",
    "Wed 2 Jun 2027 Village 2 Pentavalent 0 0 0 0 0 0",
  ]
  expect text(tab, ".packing th button") == "Date | Village"
  for heading in ["Date", "Village", "Village"] {
    tab.click(css(".packing th button", showing: heading))
    dates = tab.texts(css(".packing td:first-child"))
    expect dates.size == 12 and dates.chunks(3).all(trip => Set.of(trip).size == 1)
    expect tab.texts(css(".packing td:nth-child(3)"))
      .chunks(3)
      .all(trip => trip == ["BCG", "Measles-rubella", "Pentavalent"])
  }
}

test "a list that was sorted by its counts isn't once there's a second vaccine" {
  tab = open_with(one_village())
  tab.click("Packing list")
  tab.click(css(".packing th button", showing: "Children due"))
  add_vaccine(tab, bcg)
  expect tab.texts(css(".packing td:nth-child(3)"))[..4] == ["Penta", "BCG", "Penta", "BCG"]
}

test "in the file, a name with a comma is quoted, and a dose that a course hasn't got is blank" {
  set_time_limit(120s)
  tab = open_with(Plan { ..one_village(), vaccines: [pentavalent] })
  tab.click("Packing list")
  tab.click(css(".packing th button", showing: "Children due"))
  add_vaccine(tab, bcg)
  tab.click("Change Chisale")
  tab.type("Name", "Chisale, east")
  tab.click("Save")
  tab.type("Trips in", "March 2027")
  tab.click("Download CSV")
  expect tab.downloads()[0].text().lines()[1..] == [
    `2027-03-09,"Chisale, east",Pentavalent,27,27,28,82,100,10`,
    `2027-03-09,"Chisale, east",BCG,29,,,29,60,3`,
  ]
}

test "every column fits a laptop, and every trip and vaccine is printed within A4" {
  set_time_limit(120s)
  var plan = twelve_vaccines()
  plan.villages[0].name = "W".repeat(60)
  plan.vaccines[11].name = "M".repeat(60)
  plan.vaccines[11].course.doses = List.filled(max_doses, Dose { min_age: 0 })
  tab = open_with(plan)
  tab.resize(1280, 720)
  tab.click("Packing list")
  expect not tab.overflows_horizontally(css("html, .packing, .packing td"))

  // That's the width of A4, inside margins of 12 mm.
  tab.resize(703, 1030)
  tab.set_printing(true)
  expect packing_rows(tab).size == 13 * 12 and tab.count(css(".vaccine-totals dt")) == 12
  expect tab.count(css(".packing tbody")) == 13
  expect packing_rows(tab)[2 * 12 + 1]
    == "Tue 9 Mar 2027 {"W".repeat(60)} Measles-rubella 27 28 55 70 7"
  expect tab.texts(css(".packing th")).size == 12 and not tab.is_visible(css(".course"))
  expect not tab.overflows_horizontally(css("html, .packing, .packing td"))
  tab.set_printing(false)
  expect tab.count(css(".packing tbody")) == 1
}

test "the Print button lays out every row before the browser is asked to print" {
  var plan = three_vaccines()
  plan.vaccines.truncate(each(1, 3))
  tab = open_with(plan)
  tab.click("Packing list")
  tab.click("Print")
  expect tab.count(css(".on-paper tbody tr")) == 13 * plan.vaccines.size
}
