// "Round to the nearest vial", from the vaccine's form to the packing list.
import json
import test_tabs { BrowserTab, css, open_tab }
import ./pages {
  carry_to_a_phone, delays, nearest_vial, one_village, open_with, packs_on, text, three_delays,
  three_vaccines, toggle_nearest_vial,
}
import ./rules/plan { Closure, Plan, SparePercent, Vaccine }
import ./rules/samples { bcg, on, pentavalent }

with test_tabs

const never_short = "but never to fewer doses than there are children due."
const dont_add_up = "A child can be due for several, so the children on a trip's rows don't add up."

fn totals(tab: BrowserTab) -> Text { text(tab, ".vaccine-totals strong") }

fn all_ticked() -> Plan {
  var plan = three_vaccines()
  for edit vaccine in plan.vaccines { vaccine.rounds_to_nearest = true }
  plan
}

fn only_pentavalent(spare_percent: SparePercent) -> Plan {
  vaccine = Vaccine { ..pentavalent, spare_percent, rounds_to_nearest: true }
  Plan { ..one_village(), vaccines: [vaccine] }
}

test "a tick changes only that vaccine's packs, and is one step to undo" {
  set_time_limit(120s)
  tab = open_with(three_vaccines())
  tab.click("Packing list")
  expect packs_on(tab, "Tue 9 Mar") == "100 | 70 | 60"
  toggle_nearest_vial(tab, "BCG")
  expect text(tab, ".to-pack") == "100 | 70 | 40" and text(tab, ".change") == ""
  expect totals(tab) == "1,300 doses in 130 vials | 920 doses in 92 vials | 520 doses in 26 vials"
  expect delays(tab) == three_delays

  tab.click("Undo")
  expect text(tab, ".to-pack") == "100 | 70 | 60" and tab.is_disabled("Undo")
  expect totals(tab) == "1,300 doses in 130 vials | 920 doses in 92 vials | 780 doses in 39 vials"
  expect text(tab, ".note")
    == "Each vaccine is for every child who is due, plus its spare, rounded up to its own vials. "
      + dont_add_up
}

test "the packing list says which vaccines are ticked, on screen and on paper" {
  set_time_limit(120s)
  var plan = three_vaccines()
  plan.vaccines[2].rounds_to_nearest = true
  tab = open_with(plan)
  tab.click("Packing list")
  tab.set_printing(each(false, true))
  expect text(tab, ".note")
    == "Each vaccine is for every child who is due, plus its spare. BCG goes to the nearest vial, "
      + "{never_short} Any other is rounded up to its own vials. {dont_add_up}"
  expect text(tab, ".vaccine-totals small")
    == "of 10, with 10% spare | of 10, with 25% spare | of 20, with 50% spare, to the nearest vial"
  expect tab.texts(css(".packing tbody tr"))[8] == "Tue 9 Mar 2027 Chisale BCG 29 29 40 2"
}

fn expect_all_are_ticked(tab: BrowserTab) {
  tab.click("Packing list")
  expect totals(tab) == "1,170 doses in 117 vials | 910 doses in 91 vials | 520 doses in 26 vials"
  expect text(tab, ".note")
    == "Each vaccine is for every child who is due, plus its spare. "
      + "Pentavalent, Measles-rubella and BCG go to the nearest vial, {never_short} {dont_add_up}"
  tab.type("Trips in", "March 2027")
  tab.click("Download CSV")
  expect tab.downloads().last()?.text().lines() == [
    "Date,Village,Vaccine,Dose 1,Dose 2,Dose 3,Children due,Doses to pack,Vials",
    "2027-03-09,Chisale,Pentavalent,27,27,28,82,90,9",
    "2027-03-09,Chisale,Measles-rubella,27,28,,55,70,7",
    "2027-03-09,Chisale,BCG,29,,,29,40,2",
  ]
}

test "the ticks are kept after a reload, and in a file" {
  set_time_limit(120s)
  tab = open_with(three_vaccines())
  for vaccine in ["Pentavalent", "Measles-rubella", "BCG"] { toggle_nearest_vial(tab, vaccine) }
  phone = carry_to_a_phone(tab)
  expect_all_are_ticked(phone)
  expect_all_are_ticked(tab)
  tab.reload()
  expect_all_are_ticked(tab)
}

test "a tick outlasts other changes to its vaccine, until it's taken off" {
  tab = open_with(only_pentavalent(10))
  tab.click(css(".course"))
  expect tab.is_checked(nearest_vial)
  tab.type("Spare to pack, %", "25")
  tab.click("Save")
  expect tab.stored(:unsent, "plan") == json.encode(only_pentavalent(25))
  toggle_nearest_vial(tab, "Pentavalent")
  tab.click("Packing list")
  expect packs_on(tab, "Tue 9 Mar") == "110"
  expect text(tab, ".note")
    == "Pentavalent for every child who is due, plus 25% spare, rounded up to whole vials of 10."
}

test "exactly half a vial goes up, and the spare isn't rounded first" {
  (spare, in_march, in_april) = each((25, "100", "110"), (15, "90", "100"))
  tab = open_with(only_pentavalent(spare))
  expect packs_on(tab, "Tue 9 Mar") == in_march and packs_on(tab, "Tue 6 Apr") == in_april
  tab.click("Packing list")
  expect text(tab, ".note")
    == "Pentavalent for every child who is due, plus {spare}% spare, "
      + "rounded to the nearest vial of 10, {never_short}"
}

test "a lost visit packs nothing and keeps its remedies, and the next goes to the nearest vial" {
  var plan = all_ticked()
  plan.put_closure(Closure { id: 1, village: 1, first: on(2, 27), last: on(3, 31) })
  tab = open_with(plan)
  expect packs_on(tab, "Tue 9 Mar, road closed") == "0 | 0 | 0"
  expect text(tab, ".remedy small") == "saves 1,023 child-days | saves 895 child-days"
  expect packs_on(tab, "Tue 6 Apr") == "120 | 140 | 80"
  tab.click("Packing list")
  tab.type("Trips in", "April 2027")
  expect text(tab, ".packing td:nth-last-child(3)") == "112 | 110 | 56"
}

test "a trip still has a dose for every child, where the nearest vial wouldn't" {
  // With 2% spare, the 29 children come to 29.58 doses, and one vial of 20 is nearer than two.
  vaccine = Vaccine { ..bcg, spare_percent: 2, rounds_to_nearest: true }
  tab = open_with(Plan { ..one_village(), vaccines: [vaccine] })
  expect packs_on(tab, "Tue 9 Mar") == "40" and text(tab, ".counts dd") == "29 | 40"
}

test "the made-up clinic starts unticked, and a tick that's canceled isn't kept" {
  tab = open_tab("/")
  for _ in 0..2 {
    tab.click(css(".course"))
    expect not tab.is_checked(nearest_vial)
    tab.click(nearest_vial)
    tab.click("Cancel")
  }

  expect tab.is_disabled("Undo")
}
