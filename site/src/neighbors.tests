// A remedy says which other villages it would take trips from. Today is Monday 1 March 2027.
import test_tabs { BrowserTab, css }
import ./pages { open_with }
import ./rules/days
import ./rules/plan { Closure, Plan, Village }
import ./rules/samples { on, plan_of, village }

with test_tabs

// Mpando is visited on the day after Chisale, and both roads are closed on 16 November.
fn a_day_apart() -> Plan {
  villages: List<Village> = [
    Village { ..village(1, :every_4_weeks, on(1, 12), births: 100), name: "Chisale" },
    Village { ..village(2, :every_4_weeks, on(1, 13), births: 2), name: "Mpando" },
  ]
  plan_of(villages, closures: [
    Closure { id: 1, village: 1, first: on(11, 16), last: on(11, 16) },
    Closure { id: 2, village: 2, first: on(11, 15), last: on(11, 19) },
  ])
}

fn remedies_for(tab: BrowserTab, visit: Str) -> List<Text> {
  tab.click(visit)
  tab.texts(css(".remedy"))
}

test "a move onto another village's days says how many trips it takes, and one beside them doesn't" {
  expect remedies_for(open_with(a_day_apart()), "Chisale, Tue 16 Nov, road closed") == [
    "Move it to Wed 17 Nov, with later visits saves 3,433 child-days "
      + "From Jan 2027 to Dec 2028, it takes 14 trips from Mpando.",
    "Move it to Mon 15 Nov, with later visits saves 2,798 child-days",
  ]
}

test "a new rhythm says how many trips it takes from another village" {
  tab = open_with(plan_of([
    Village { ..village(1, :every_3_weeks, on(1, 7), births: 60), name: "Chisale" },
    Village { ..village(2, :every_6_weeks, on(1, 14), births: 3), name: "Mpando" },
  ]))
  expect remedies_for(tab, "Chisale, Thu 11 Mar, too soon") == [
    "Visit every 4 weeks from this visit on saves 13,832 child-days "
      + "From Jan 2027 to Dec 2028, it takes 8 trips from Mpando.",
  ]
}

test "each village that loses trips is named in the list's order, for the months that are shown" {
  // Thondo and Kalimba take turns on Wednesdays. Kalimba's road doesn't open until May 2029.
  var plan = Plan { ..a_day_apart(), start: on(7, 1) }
  plan.villages[1] = Village { ..village(9, :every_8_weeks, on(12, 15), births: 0), name: "Thondo" }
  plan.put_village(Village { ..village(2, :every_8_weeks, on(11, 17), births: 0), name: "Kalimba" })
  plan.put_closure(Closure { id: 2, village: 2, first: on(11, 15), last: days.of(2029, 4, 30) })
  plan.put_closure(Closure { id: 1, village: 1, first: on(11, 1), last: on(11, 16) })
  expect remedies_for(open_with(plan), "Chisale, Tue 16 Nov, road closed")[0]
    .ends_with("From Jul 2027 to Jun 2029, it takes 11 trips from Thondo and 1 trip from Kalimba.")
}
