// Adding, changing, removing and showing a plan's vaccines.
import json
import test_tabs { css, open_tab, role }
import ./pages {
  add_vaccine, delays, one_village, open_file, open_with, remove_vaccine, save_a_copy, show, text,
  three_delays, three_vaccines, twelve_vaccines,
}
import ./rules/plan { Plan, Vaccine }
import ./rules/samples { bcg, measles, pcv, pentavalent }

with test_tabs

test "vaccines are added in order, each as one step to undo, and the first stays shown" {
  set_time_limit(120s)
  tab = open_with(Plan { ..one_village(), vaccines: [pentavalent] })
  for vaccine in [measles, bcg] { add_vaccine(tab, vaccine) }
  expect tab.stored(:unsent, "plan") == json.encode(three_vaccines())
  expect delays(tab) == three_delays
  expect text(tab, ".course strong") == "Pentavalent" and text(tab, ".change") == ""
  tab.click("Undo")
  expect delays(tab) == "Pentavalent 13.5 days | Measles-rubella 27.1 days"
}

test "the figures, the calendar and the children are the shown vaccine's, and say so" {
  tab = open_with(three_vaccines())
  tab.click("Follow the children")
  show(tab, "Measles-rubella")
  expect text(tab, ".figure") == "27.1 days" and text(tab, ".village-delay") == "27.1 days"
  expect text(tab, ".headline .muted strong, .whose, .followed")
    == "Measles-rubella | Measles-rubella delay | Measles-rubella"
  expect tab.name_of(css(".backlog")).ends_with("overdue for Measles-rubella in Chisale")
  expect text(tab, ".day") == "Mon 1 Mar 2027"
  expect text(tab, "tbody tr") == "Chisale 464 61 289 181 55"

  tab.click(css(".followed"))
  tab.click(css("[role=menuitemradio]", showing: "BCG"))
  expect text(tab, ".figure") == "13.4 days" and text(tab, "tbody tr") == "Chisale 15 61 21 0 55"
  expect text(tab, ".piles dt") == "Waiting | Finished"
  expect text(tab, ".change") == "" and tab.is_disabled("Undo")
}

test "days better or worse compares the shown vaccine with itself, and a choice clears it" {
  tab = open_with(three_vaccines())
  show(tab, "BCG")
  tab.click("Change Chisale")
  tab.type("Visits repeat", "Every week")
  tab.click("Keep past visits")
  tab.click("Save")
  expect text(tab, ".figure") == "3.0 days" and text(tab, ".change") == "10.4 days better"
  show(tab, "Measles-rubella")
  expect text(tab, ".change") == ""
}

test "a vaccine that's changed keeps its place and stays shown, and the others keep their delays" {
  tab = open_with(three_vaccines())
  show(tab, "Measles-rubella")
  tab.click(css(".course"))
  tab.type("Vaccine", "MR")
  tab.click("Remove the last")
  tab.type("Dose 1 age", "0")
  tab.click("Save")
  expect text(tab, ".course") == "MR from 0 weeks" and text(tab, ".change") == "13.7 days better"
  expect delays(tab) == "Pentavalent 13.5 days | MR 13.4 days | BCG 13.4 days"
  tab.click("Undo")
  expect delays(tab) == three_delays and tab.is_disabled("Undo")
}

test "a vaccine can't be given another's name" {
  tab = open_with(three_vaccines())
  if each(true, false) {
    add_vaccine(tab, Vaccine { ..bcg, name: "bcg" })
  } else {
    tab.click(css(".course"))
    tab.type("Vaccine", " bcg ")
    tab.click("Save")
  }

  expect tab.texts(role(:alert)) == ["Another vaccine has that name."]
  expect tab.stored(:unsent, "plan") == json.encode(three_vaccines())
}

test "a thirteenth vaccine is refused, even if another tab adds the twelfth meanwhile" {
  set_time_limit(120s)
  refusal = "A plan can't have more than 12 vaccines."
  tab = open_with(three_vaccines())
  tab.click("3 vaccines")
  tab.click("Add a vaccine…")
  for label in ["Vaccine", "Dose 1 age", "Doses in a vial", "Spare to pack, %"] {
    tab.type(label, "5")
  }

  tab.store(:unsent, "plan", json.encode(twelve_vaccines()))
  tab.click("Save")
  expect tab.texts(role(:alert)) == [refusal]
  tab.click("Cancel")
  tab.click("12 vaccines")
  expect tab.is_disabled(refusal) and not tab.is_visible("Add a vaccine…")
  tab.press("escape")

  // One of the twelve can still be changed.
  tab.click(css(".course"))
  tab.type("Vaccine", "Penta")
  tab.click("Save")
  expect text(tab, ".course strong") == "Penta"
}

test "when the shown vaccine is removed the first is shown, and Undo puts it back in its place" {
  tab = open_with(three_vaccines())
  remove_vaccine(tab, "Pentavalent")
  expect text(tab, ".course strong") == "Measles-rubella" and text(tab, ".figure") == "27.1 days"
  expect text(tab, ".change") == ""
  tab.click("Undo")
  expect delays(tab) == three_delays and text(tab, ".change") == "" and tab.is_disabled("Undo")
}

test "a new vaccine isn't shown in place of one that has gone" {
  set_time_limit(120s)
  tab = open_with(Plan { ..one_village(), vaccines: [pentavalent, measles] })
  add_vaccine(tab, bcg)
  show(tab, "BCG")
  if each(true, false) { tab.click("Undo") } else { remove_vaccine(tab, "BCG") }
  add_vaccine(tab, pcv)
  expect text(tab, ".course strong") == "Pentavalent"
}

test "a plan's only vaccine can't be removed" {
  tab = open_with(Plan { ..one_village(), vaccines: [pentavalent, measles] })
  remove_vaccine(tab, "Measles-rubella")
  tab.click(css(".course"))
  expect tab.is_disabled("Remove vaccine")
}

test "a file has every vaccine, and opens on the first" {
  set_time_limit(120s)
  tab = open_with(three_vaccines())
  phone = open_tab("/", browser: "phone")
  add_vaccine(phone, bcg)
  show(phone, "BCG")
  open_file(phone, save_a_copy(tab))
  phone.click("Replace")
  expect delays(phone) == three_delays and text(phone, ".course strong") == "Pentavalent"
}
