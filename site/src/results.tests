import test_tabs { css }
import ./pages { one_village, one_visit_put_off, open_with, text }
import ./rules/plan { Closure }
import ./rules/samples { on, plan_of, village }

with test_tabs

test "the delays are ranked by their cost, and each leads to its worst visit" {
  // The 58 children who are turned away on 29 June wait from 2 to 26 July, which is 25 days.
  // On 19 October, 28 + 27 + 27 are due, and they wait 28 days.
  var plan = one_visit_put_off()
  plan.put_closure(Closure { id: 1, village: 1, first: on(10, 19), last: on(10, 19) })
  tab = open_with(plan)
  expect tab.texts(css(".finding")) == [
    "Chisale 1 visit lost to closed roads 2,296 child-days",
    "Chisale 1 visit slightly too soon 1,450 child-days",
  ]
  tab.click(css(".finding", showing: "too soon"))
  expect tab.is_focused("Chisale, Tue 29 Jun, too soon")
  expect text(tab, ".story h2") == "Chisale, Tue 29 Jun"
}

test "the second of two visits that are rained off is the worse, since more are due by then" {
  var plan = one_village()
  plan.put_closure(Closure { id: 1, village: 1, first: on(10, 1), last: on(11, 30) })
  tab = open_with(plan)
  tab.click(css(".finding", showing: "2 visits lost to closed roads"))
  expect text(tab, ".story h2") == "Chisale, Tue 16 Nov"
}

test "nothing is packed for the children whom a visit turns away" {
  tab = open_with(one_visit_put_off())
  tab.click("Packing list")
  tab.type("Trips in", "June 2027")
  expect tab.texts(css("tbody tr"))[1] == "Tue 29 Jun 2027 Chisale 24 0 0 24 30 3"
}

test "a plan with no troubles says so" {
  tab = open_with(one_village())
  expect tab.is_visible("Every trip this year goes ahead, and none is slightly too soon.")
}

test "the packing list has the trips that go ahead, and adds them up" {
  var plan = one_village()
  plan.put_village(village(2, :monthly_date, on(7, 27)))
  plan.put_village(village(3, :monthly_date, on(7, 2), births: 1))
  tab = open_with(plan)
  tab.click("Packing list")
  tab.type("Trips in", "July 2027")

  // Village 2 doesn't get the motorbike on the 27th.
  expect tab.texts(css("tbody tr"))
    == ["Fri 2 Jul 2027 Village 3 1 1 1 3 10 1", "Tue 27 Jul 2027 Chisale 28 27 28 83 100 10"]
  expect text(tab, ".totals") == "110 doses in 11 vials for 2 trips"
  tab.click("Download CSV")
  expect tab.downloads()[0].text().lines()[0]
    == "Date,Village,Dose 1,Dose 2,Dose 3,Children due,Doses to pack,Vials"
  expect tab.downloads()[0].text().lines()[1..]
    == ["2027-07-02,Village 3,1,1,1,3,10,1", "2027-07-27,Chisale,28,27,28,83,100,10"]
}

test "an empty plan has an empty packing list" {
  tab = open_with(plan_of([]))
  tab.click("Packing list")
  expect tab.is_visible("No trips go ahead.")
  expect text(tab, ".totals") == "0 doses in 0 vials for 0 trips"
}

test "a line of the biggest delays opens a coming visit, though a past one cost more" {
  var plan = one_village()
  plan.put_closure(Closure { id: 1, village: 1, first: on(1, 1), last: on(2, 20) })
  plan.put_closure(Closure { id: 2, village: 1, first: on(6, 1), last: on(6, 1) })
  tab = open_with(plan)
  tab.click(css(".finding", showing: "3 visits lost"))
  expect text(tab, ".story h2") == "Chisale, Tue 1 Jun"
}
