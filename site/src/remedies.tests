// The remedies that a visit is offered, and what taking one does. Today is Monday 1 March 2027.
import json
import test_tabs { BrowserTab, css, open_blank_tab, open_tab, wait }
import ./pages {
  add_vaccine, carry_to_a_phone, counts_twice, delays, due_and_packed,
  expect_four_weekly_from_11_march, first_days, gaps, has_passed, one_village, one_visit_put_off,
  open_with, reload_with, remove_vaccine, text, three_weekly, with_a_trial,
  with_a_visit_a_day_early, with_march_closed,
}
import ./rules/days
import ./rules/plan { Closure, Plan, Village }
import ./rules/samples { bcg, measles, on, plan_of, village }
import ./rules/schedule { Schedule }

with test_tabs

fn remedies_for(tab: BrowserTab, visit: Str) -> List<Text> {
  tab.click(visit)
  tab.texts(css(".remedy"))
}

// What a remedy does and saves

test "a visit that's too soon says what that costs, and a click mends it" {
  tab = open_with(one_visit_put_off())
  tab.click("Chisale, Tue 29 Jun, too soon")

  // On 4 June, dose 1 went to the 31 born from 24 March to 23 April, and dose 2 to the 27 born
  // from 24 February to 23 March.
  expect text(tab, ".story p")
    == "3 days too soon. The gap since the last dose hasn't passed for "
      + "58 children. The next chance is 28 days later, on Tue 27 Jul."
  expect text(tab, ".counts dd") == "24 | 0 | 0 | 30"
  tab.double_click(css(".remedy.primary", showing: "Move it to Fri 2 Jul, with later visits"))
  expect gaps(tab) == "28 28 28 28 31 28 28 28 28 28 28 28"
  expect text(tab, ".story h2") == "Chisale, Fri 2 Jul" and tab.count(css(".remedy")) == 0
  expect text(tab, ".change").ends_with("days better")
}

test "a remedy saves what its button says" {
  tab = open_with(one_visit_put_off())
  tab.click("Chisale, Tue 29 Jun, too soon")
  promised = number_in(text(tab, ".remedy.primary small"))
  tab.click(css(".remedy.primary"))

  // The change is for one child of the year's 360, and is rounded.
  expect (promised / 360.0 - number_in(text(tab, ".change"))).abs() <= 0.1
}

fn number_in(words: Str) -> F64 {
  numbers = words.replace(",", "").split(' ').list().filter_map(word => word.to_float())
  numbers.first() else panic("there's no number")
}

test "a lost December visit's remedies are judged by what they do to next year too" {
  // Moving it alone to the 17th would make January's too soon, which leaves a saving of only 675.
  var plan = one_village()
  plan.put_closure(Closure { id: 1, village: 1, first: on(12, 13), last: on(12, 16) })
  tab = open_with(plan)
  tab.click("Chisale, Tue 14 Dec, road closed")
  expect tab.texts(css(".remedy")) == [
    "Move it to Fri 17 Dec, with later visits saves 2,128 child-days",
    "Move it to Fri 10 Dec, with later visits saves 980 child-days",
  ]
}

test "a run of clashes points to \"Every visit\", even from the year's first, and one alone doesn't" {
  hint = `The visit before clashed too. "Every visit" corrects a day that was entered wrongly.`
  var plan = one_village()
  plan.put_village(village(2, :every_8_weeks, on(1, 12)))
  plan.put_village(village(3, :every_3_weeks, on(4, 6)))
  tab = open_with(plan)
  for visit in ["Village 2, Tue 12 Jan", "Village 2, Tue 4 May"] {
    tab.click("{visit}, motorbike elsewhere")
    expect tab.is_visible(hint)
  }

  tab.click("Village 3, Tue 6 Apr, motorbike elsewhere")
  expect not tab.is_visible(hint)
}

test "the rhythm remedy begins with its visit, and outlasts a reload and a file" {
  tab = open_with(three_weekly())
  tab.click("Chisale, Thu 11 Mar, too soon")
  expect text(tab, ".remedy.primary")
    == "Visit every 4 weeks from this visit on saves 8,995 child-days"
  tab.click(css(".remedy.primary"))
  expect_four_weekly_from_11_march(tab)
  tab.reload()
  expect_four_weekly_from_11_march(tab)

  phone = carry_to_a_phone(tab)
  expect_four_weekly_from_11_march(phone)
}

test "a visit that was put off past the next stays picked when a new rhythm begins with it" {
  var plan = three_weekly()
  plan.move_visit(1, 1, on(3, 12), :single)
  plan.move_visit(1, 3, on(3, 29), :single)
  tab = open_with(plan)
  tab.click("Chisale, Fri 12 Mar, too soon")
  tab.click(css(".remedy", showing: "from this visit on"))
  expect first_days(tab, 4) == "7 Jan, 18 Feb, 12 Mar, 9 Apr"
  expect text(tab, ".story h2") == "Chisale, Fri 12 Mar"
}

test "the rhythm remedy drops a later move that was made by hand" {
  var plan = three_weekly()
  plan.put_closure(Closure { id: 1, village: 1, first: on(11, 15), last: on(11, 19) })
  plan.move_visit(1, 15, on(11, 22), :single)
  tab = open_with(plan)
  expect tab.is_visible("Chisale, Mon 22 Nov, too soon")
  expect remedies_for(tab, "Chisale, Thu 11 Mar, too soon")
    == ["Visit every 4 weeks from this visit on saves 6,699 child-days"]
  tab.click(css(".remedy"))
  expect tab.is_visible("Chisale, Thu 18 Nov, road closed")
  expect due_and_packed(tab).last() == "16 Dec 109 120"
}

test "a coming visit's remedies stay in the months that are shown" {
  (first_month, day, with_later, alone) =
    each((1, "Wed 31 Mar", 870, 784), (4, "Mon 26 Apr", 304, 81))
  var plan = Plan { ..one_village(), start: on(first_month, 1) }
  plan.villages[0].schedule = Schedule(:every_4_weeks, on(4, 1))
  plan.put_closure(Closure { id: 1, village: 1, first: on(4, 1), last: on(4, 25) })
  expect remedies_for(open_with(plan), "Chisale, Thu 1 Apr, road closed") == [
    "Move it to {day}, with later visits saves {with_later} child-days",
    "Move it to {day} saves {alone} child-days",
  ]
}

// The past

test "a coming visit isn't offered a day that has gone" {
  var plan = one_village()
  plan.put_closure(Closure { id: 1, village: 1, first: on(2, 27), last: on(3, 31) })
  tab = open_with(plan)
  tab.click("Chisale, Tue 9 Mar, road closed")
  expect tab.texts(css(".remedy")) == [
    "Move it to Thu 1 Apr, with later visits saves 405 child-days",
    "Move it to Thu 1 Apr saves 140 child-days",
  ]
}

test "a past visit that wasn't made can be made today" {
  var plan = one_village()
  plan.villages[0].schedule = Schedule(:every_4_weeks, on(1, 26))
  plan.put_closure(Closure { id: 1, village: 1, first: on(2, 22), last: on(2, 24) })
  tab = open_with(plan)
  tab.click("Chisale, Tue 23 Feb, road closed")
  expect not tab.is_visible(has_passed)
  expect tab.texts(css(".remedy")) == [
    "Move it to Mon 1 Mar, with later visits saves 1,866 child-days",
    "Move it to Mon 1 Mar saves 616 child-days",
  ]
}

test "a past trip that was made has no remedies, and says that it has passed" {
  tab = open_with(three_weekly())
  tab.click("Chisale, Thu 18 Feb, too soon")
  expect tab.is_visible(has_passed) and tab.count(css(".remedy")) == 0
}

test "the example's remedies are those that leave its past alone" {
  tab = open_tab("/")
  expect text(tab, ".figure") == "37.3 days"
  expect text(tab, ".remedy") == "Move it to Fri 2 Jul, with later visits saves 799 child-days"
  tab.click("Thondo, Wed 14 Apr, motorbike elsewhere")
  expect tab.texts(css(".remedy")) == [
    "Move it to Tue 13 Apr, with later visits saves 2,529 child-days",
    "Move it to Thu 15 Apr, with later visits saves 2,469 child-days",
  ]
}

test "a visit that was lost as the year ended is offered the first free day after it" {
  // The calendar ends with February, and village 2 has the motorbike today.
  var plan = Plan { ..one_village(), start: days.of(2026, 3, 1) }
  plan.villages[0].schedule = Schedule(:every_4_weeks, on(1, 26))
  plan.put_village(village(2, :every_4_weeks, on(3, 1)))
  plan.put_closure(Closure { id: 1, village: 1, first: on(2, 22), last: on(2, 24) })
  tab = open_with(plan)
  tab.click("Chisale, Tue 23 Feb, road closed")
  expect text(tab, ".remedy.primary span") == "Move it to Tue 2 Mar 2027, with later visits"
}

test "however long the page has been open, it offers what it would if it were opened afresh" {
  set_time_limit(120s)
  var plan = one_village()
  plan.put_closure(Closure { id: 1, village: 1, first: on(2, 9), last: on(2, 9) })
  tab = open_blank_tab()
  tab.set_time_zone(each("Africa/Blantyre", "Pacific/Honolulu"))
  tab.visit("/")
  reload_with(tab, json.encode(plan))
  for time in [1h, 12h, 30h] {
    tab.click("Chisale, Tue 9 Feb, road closed")
    wait(time)
    offered = text(tab, ".remedy")
    tab.reload()
    tab.click("Chisale, Tue 9 Feb, road closed")
    expect offered.starts_with("Move it to") and text(tab, ".remedy") == offered
  }
}

// Several vaccines

test "a remedy's saving is for all the vaccines, and it names those that it costs" {
  set_time_limit(120s)
  tab = with_a_visit_a_day_early()
  expect text(tab, ".remedy")
    == "Move it to Tue 9 Mar, with later visits saves 2,936 child-days "
      + "It costs Measles-rubella 26 and BCG 12 child-days."
  expect tab.has_text(css(".remedies"), counts_twice)
}

test "a lost visit's remedies are offered once each, and cost no vaccine" {
  tab = open_with(with_march_closed())
  tab.click("Chisale, Tue 9 Mar, road closed")
  expect tab.texts(css(".remedy")) == [
    "Move it to Thu 1 Apr, with later visits saves 1,023 child-days",
    "Move it to Thu 1 Apr saves 895 child-days",
  ]
}

test "a rhythm is offered for a vaccine that isn't shown, with its cost to the one that is" {
  tab = open_with(with_a_trial())
  tab.click("Chisale, Tue 9 Mar, too soon")
  expect text(tab, ".remedy")
    == "Visit every 5 weeks from this visit on saves 581 child-days "
      + "It costs Pentavalent 6,531 child-days."
}

test "the example's best remedy is another once it has more vaccines" {
  set_time_limit(120s)
  tab = open_tab("/")
  for vaccine in [measles, bcg] { add_vaccine(tab, vaccine) }
  expect delays(tab) == "Pentavalent 37.3 days | Measles-rubella 38.2 days | BCG 19.1 days"
  tab.click("Mpando, Wed 10 Mar, road closed")
  expect text(tab, ".remedy > :not(.losses)")
    == "Move it to Wed 24 Mar | saves 2,940 child-days | "
      + "Move it to Wed 24 Mar, with later visits | saves 2,625 child-days"
  for vaccine in [measles, bcg] { remove_vaccine(tab, vaccine.name) }
  expect tab.texts(css(".remedy")) == [
    "Move it to Wed 24 Mar, with later visits saves 693 child-days "
      + "From Jan 2027 to Dec 2028, it takes 4 trips from Thondo.",
    "Move it to Wed 24 Mar saves 336 child-days",
  ]
  expect not tab.has_text(css("main"), counts_twice)
}

// Other villages' trips

// Mpando is visited on the day after Chisale, and both roads are closed on 16 November.
fn a_day_apart() -> Plan {
  villages: List<Village> = [
    Village { ..village(1, :every_4_weeks, on(1, 12), births: 100), name: "Chisale" },
    Village { ..village(2, :every_4_weeks, on(1, 13), births: 2), name: "Mpando" },
  ]
  plan_of(villages, closures: [
    Closure { id: 1, village: 1, first: on(11, 16), last: on(11, 16) },
    Closure { id: 2, village: 2, first: on(11, 15), last: on(11, 19) },
  ])
}

test "a move onto another village's days says how many trips it takes, and one beside them doesn't" {
  expect remedies_for(open_with(a_day_apart()), "Chisale, Tue 16 Nov, road closed") == [
    "Move it to Wed 17 Nov, with later visits saves 3,433 child-days "
      + "From Jan 2027 to Dec 2028, it takes 14 trips from Mpando.",
    "Move it to Mon 15 Nov, with later visits saves 2,798 child-days",
  ]
}

test "a new rhythm says how many trips it takes from another village" {
  tab = open_with(plan_of([
    Village { ..village(1, :every_3_weeks, on(1, 7), births: 60), name: "Chisale" },
    Village { ..village(2, :every_6_weeks, on(1, 14), births: 3), name: "Mpando" },
  ]))
  expect remedies_for(tab, "Chisale, Thu 11 Mar, too soon") == [
    "Visit every 4 weeks from this visit on saves 13,832 child-days "
      + "From Jan 2027 to Dec 2028, it takes 8 trips from Mpando.",
  ]
}

test "each village that loses trips is named in the list's order, for the months that are shown" {
  // Thondo and Kalimba take turns on Wednesdays. Kalimba's road doesn't open until May 2029.
  var plan = Plan { ..a_day_apart(), start: on(7, 1) }
  plan.villages[1] = Village { ..village(9, :every_8_weeks, on(12, 15), births: 0), name: "Thondo" }
  plan.put_village(Village { ..village(2, :every_8_weeks, on(11, 17), births: 0), name: "Kalimba" })
  plan.put_closure(Closure { id: 2, village: 2, first: on(11, 15), last: days.of(2029, 4, 30) })
  plan.put_closure(Closure { id: 1, village: 1, first: on(11, 1), last: on(11, 16) })
  expect remedies_for(open_with(plan), "Chisale, Tue 16 Nov, road closed")[0]
    .ends_with("From Jul 2027 to Jun 2029, it takes 11 trips from Thondo and 1 trip from Kalimba.")
}
