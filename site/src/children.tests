// "Follow the children", which plays a village through the year.
import test_tabs { BrowserTab, css, open_tab, wait }
import ./pages { one_visit_put_off, open_with, text }
import ./rules/samples { on, plan_of }

with test_tabs

test "the children are counted at each stage, on the day that's chosen" {
  tab = open_with(one_visit_put_off())
  tab.click("Follow the children")
  tab.type("Day of the year", "{on(7, 10) - on(1, 1) + 1}")
  expect text(tab, ".day") == "Sat 10 Jul 2027"

  // Those born from 19 May to 10 July have had nothing, and the 11 up to 29 May are old enough.
  // The visit of 29 June gave 24 first doses, and turned away 31 with one dose and 27 with two.
  expect tab.texts(css(".piles > div"))[..3]
    == ["Waiting 53 11 overdue", "Had dose 1 55 31 overdue", "Had dose 2 27 27 overdue"]

  // The visit of 15 December finished those born up to 8 September, so 22 + 3 × 30 are carried
  // over. Those born from then to 23 February have finished since: 112 + 30 + 25.
  expect tab.texts(css("tbody tr")) == ["Chisale 112 190 53 82 167"]
  expect tab.texts(css(".piles > div"))[3] == "Finished 167"

  // There are too many for a dot each.
  expect tab.has_text(css("figcaption"), "A dot is 2 children")
  expect tab.count(css("figure circle")) == (112 + 190) / 2
  expect tab.count(css("circle[data-cause='too_soon']")) == (31 + 27) / 2
}

test "every village's children add up, all through the year" {
  tab = open_tab("/")
  tab.click("Follow the children")
  for day in ["1", "70", "200", "365"] {
    tab.type("Day of the year", day)
    rows = tab.texts(css("tbody tr"))
    expect rows.size == 5
    for row in rows {
      counts = row.split(' ').list().filter_map(word => word.to_int())
      expect counts.size == 5 and counts[..2].sum() == counts[2..].sum()
    }
  }
}

test "the dots of those who have finished stand over that pile's name" {
  tab = open_tab("/")
  tab.click("Follow the children")
  pile = tab.bounding_box(css(".piles > div", showing: "Finished"))
  dots = tab.bounding_boxes(css("circle.finished"))
  expect text(tab, ".piles > div:last-child") == "Finished {dots.size}"
  expect dots.all(dot => pile.x <= dot.x + dot.width / 2.0 <= pile.x + pile.width)
}

test "playing stops at the year's end, and then starts from its beginning" {
  tab = open_with(one_visit_put_off())
  tab.click("Follow the children")
  expect text(tab, ".day") == "Mon 1 Mar 2027"
  tab.type("Day of the year", "360")
  tab.click("Play")
  wait(2s)
  expect text(tab, ".day") == "Fri 31 Dec 2027"
  tab.click("Play")
  wait(500ms)
  tab.click("Pause")
  paused_on = text(tab, ".day")
  wait(1s)
  expect paused_on.ends_with("Jan 2027") and text(tab, ".day") == paused_on
}

test "the village that's followed is the one last picked, or the first if that has gone" {
  tab = open_tab("/")
  tab.click("Follow the children")
  tab.click("Mpando, Wed 13 Jan")
  expect tab.value("Village to follow") == "2"
  tab.click("Change Mpando")
  tab.click("Remove village")
  expect tab.value("Village to follow") == "1"
}

test "with no villages, there's nobody to follow" {
  tab = open_with(plan_of([]))
  tab.click("Follow the children")
  expect tab.is_visible("Add a village to follow its children.")
}

test "a journey runs from birth to the last dose, with its waits in their causes' colors" {
  var plan = one_visit_put_off()
  plan.villages[0].monthly_births = 1
  tab = open_with(plan)
  tab.click("Follow the children")

  // Four are carried over, so the child born on 15 April, day 104, is in row 7. They're due on 27
  // May, have dose 1 on 4 June, are turned away on 29 June, and finish on 24 August, day 235.
  expect tab.name_of(css(".journeys svg")) == "The year of 16 children in Chisale"
  expect path_of(tab, ".courses").contains("M104 7h132v1h-132z")
  expect path_of(tab, ".doses").contains("M154 7v1M207 7v1M235 7v1")
  expect path_of(tab, "[data-cause='spacing']").contains("M146 7h8v1h-8z")
  expect path_of(tab, "[data-cause='too_soon']") == "M182 6h25v1h-25zM182 7h25v1h-25z"

  // The calendar shows the same two children, and nobody else is overdue then.
  expect tab.attribute(css(".backlog [data-cause='too_soon']"), "d")?.contains("H182V-2H207V0")
    == true
}

fn path_of(tab: BrowserTab, selector: Str) -> Text {
  tab.attribute(css(".journeys {selector}"), "d") else panic("there's no such path")
}
