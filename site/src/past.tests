// What has already happened stays as it was, unless the nurse sets out to correct it. Today is
// Monday 1 March 2027.
import test_tabs { BrowserTab, css, wait }
import ./pages {
  expect_four_weekly_from_11_march, first_days, has_passed, one_village, open_with, text,
  three_weekly, trips,
}
import ./rules/plan { Closure, Village }
import ./rules/samples { on, village }
import ./rules/schedule { Reach, Rhythm }

with test_tabs

const past_has_moved = "Past visits have moved too. Undo puts them back."

fn past_trips(tab: BrowserTab) -> List<Text> {
  trips(tab).filter(row => row.contains(" Jan ") or row.contains(" Feb "))
}

test "bringing a coming visit forward leaves February's trip, and so is a day too soon" {
  tab = open_with(one_village())
  tab.click("Chisale, Tue 9 Mar")
  tab.click("A day earlier")
  expect tab.is_visible("Chisale, Tue 9 Feb") and not tab.is_visible(past_has_moved)
  expect text(tab, ".story p")
    .starts_with("1 day too soon. The gap since the last dose hasn't passed for 55 children.")
  expect text(tab, ".counts dd") == "26 | 0 | 0 | 30"
  tab.click("Chisale, Mon 5 Apr")
  expect text(tab, ".counts dd") == "30 | 53 | 28 | 130"
}

test "moving every visit corrects the past ones too, says so, and is one step to undo" {
  tab = open_with(one_village())
  planned = trips(tab)
  tab.click("Every visit")
  tab.click("Chisale, Tue 9 Mar")
  tab.click("A day earlier")
  expect tab.is_visible("Chisale, Mon 8 Feb") and tab.is_visible(past_has_moved)
  expect text(tab, ".counts dd") == "27 | 27 | 28 | 100"
  tab.click("Undo")
  expect planned.size == 13 and trips(tab) == planned and tab.is_disabled("Undo")
}

type Way = button | key | drag

fn put_off(tab: BrowserTab, visit: Str, way: Way) {
  tab.click(visit)
  match way {
    :button => tab.click("A day later")
    :key => tab.press_in(visit, "right")
    :drag => {
      (lane, dot) = (tab.bounding_box(css("[data-road='1']")), tab.bounding_box(visit))
      (x, y) = (dot.x + dot.width / 2.0 - lane.x, dot.y + dot.height / 2.0 - lane.y)
      tab.point_at(css("[data-road='1']"), x, y)
      tab.pointer_down()
      tab.point_at(css("[data-road='1']"), x + 10.0, y)
      tab.pointer_up()
    }
  }
}

test "however a visit is moved, the page speaks up just if another past trip has moved" {
  set_time_limit(120s)
  way = Way.all[each(0..Way.all.size)]
  tab = open_with(one_village())
  for reach in [Reach.onward, Reach.single, Reach.every_visit] {
    for day in ["Tue 12 Jan", "Tue 9 Feb", "Tue 9 Mar"] {
      tab.reload()
      tab.click(reach.label)
      others = past_trips(tab).map(row => row.cut_text(" 2027").0).filter(other => other != day)
      put_off(tab, "Chisale, {day}", way)
      is_told = tab.is_visible(past_has_moved)
      now = past_trips(tab)
      expect is_told == others.any(other => not now.any(row => row.starts_with(other)))
      tab.click("Undo")
    }
  }
}

test "on a page that's just been opened, no way of moving a coming visit changes a past trip" {
  tab = open_with(one_village())
  made = past_trips(tab)
  put_off(tab, "Chisale, Tue 9 Mar", Way.all[each(0..Way.all.size)])
  expect not tab.is_disabled("Undo") and made.size == 2 and past_trips(tab) == made
}

test "a run of key presses says once that past visits have moved" {
  tab = open_with(one_village())
  tab.press_in("Chisale, Tue 12 Jan", "right")
  for _ in 0..2 { tab.press("right") }
  expect tab.count(css(".toast")) == 1
  wait(10s)
  expect not tab.is_visible(past_has_moved)
  tab.press("right")
  expect tab.is_visible(past_has_moved)
}

fn choose_pattern(tab: BrowserTab, rhythm: Str, date: Str) {
  tab.click("Change Chisale")
  tab.type("Visits repeat", rhythm)
  tab.type("Date of one visit", date)
}

test "a new rhythm in the village's form begins today" {
  tab = open_with(three_weekly())
  choose_pattern(tab, "Every 4 weeks", "2027-03-11")
  expect tab.is_checked("Keep past visits")
  tab.click("Save")
  expect_four_weekly_from_11_march(tab)
}

test "unless past visits are kept, a new rhythm replaces the whole schedule" {
  tab = open_with(three_weekly())
  choose_pattern(tab, "Every 4 weeks", "2027-03-11")
  tab.click("Keep past visits")
  expect text(tab, ".rhythm") == "Every 4 weeks, Thursdays. This replaces the past visits too."
  tab.click("Save")
  expect first_days(tab, 4) == "14 Jan, 11 Feb, 11 Mar, 8 Apr"
  expect trips(tab)[3] == "Thu 8 Apr 2027 Chisale 30 27 27 84 100 10"
}

test "the heading and the form tell of a change of rhythm, and other edits keep it" {
  tab = open_with(three_weekly())
  choose_pattern(tab, "Every 4 weeks", "2027-01-14")
  tab.click("Save")
  expect text(tab, ".village small") == "Every 4 weeks, Thursdays, from 11 Mar | 30 births a month"
  tab.click("Change Chisale")
  expect tab.value("Date of one visit") == "2027-03-11" and not tab.is_visible("Keep past visits")
  expect text(tab, ".rhythm")
    == "Every 3 weeks, Thursdays, until 18 Feb 2027. Every 4 weeks, Thursdays, from 11 Mar 2027."
  tab.type("Name", "Mpando")
  tab.type("Births a month", "12")
  tab.type("Turnout, %", "80")
  tab.click("Save")
  expect first_days(tab, 6) == "7 Jan, 28 Jan, 18 Feb, 11 Mar, 8 Apr, 6 May"
  expect text(tab, ".village > *")
    == "Mpando | Every 4 weeks, Thursdays, from 11 Mar | 12 births a month"
}

test "no run of new patterns changes a past trip, or what it found and packed" {
  set_time_limit(120s)

  // The turnout is low, one visit was made early and another is overdue, and the two villages
  // have often clashed.
  var plan = three_weekly()
  plan.villages[0].turnout = 40
  plan.move_visit(1, 1, on(3, 19), :single)
  plan.move_visit(1, 4, on(2, 23), :single)
  plan.put_village(village(2, :every_week, on(1, 7)))
  tab = open_with(plan)
  made = past_trips(tab)
  for at, rhythm in Rhythm.all {
    choose_pattern(tab, rhythm.label, "2027-0{at + 1}-11")
    tab.click("Save")
    expect made.size == 9 and past_trips(tab) == made
  }
}

test "a line of the biggest delays opens a coming visit, though a past one cost more" {
  var plan = one_village()
  plan.put_closure(Closure { id: 1, village: 1, first: on(1, 1), last: on(2, 20) })
  plan.put_closure(Closure { id: 2, village: 1, first: on(6, 1), last: on(6, 1) })
  tab = open_with(plan)
  tab.click(css(".finding", showing: "3 visits lost"))
  expect text(tab, ".story h2") == "Chisale, Tue 1 Jun"
}

test "a page that's left open overnight knows that yesterday's visit has passed" {
  var plan = one_village()
  plan.villages[0].schedule.anchor = on(3, 1)
  plan.put_closure(Closure { id: 1, village: 1, first: on(3, 2), last: on(3, 31) })
  tab = open_with(plan)
  tab.click("Chisale, Mon 1 Mar")
  wait(14h)
  expect not tab.is_visible(has_passed)
  wait(1h)
  expect tab.is_visible(has_passed)
  choose_pattern(tab, "Every 3 weeks", "2027-04-01")
  tab.click("Save")
  expect first_days(tab, 4) == "4 Jan, 1 Feb, 1 Mar, 1 Apr"
}

test "a heading that tells of a change of rhythm stays off the road" {
  tab = open_with(three_weekly())
  choose_pattern(tab, "Monthly, on the same weekday", "2027-03-10")
  tab.click("Save")
  (delay, road) =
    (tab.bounding_box(css(".village-delay")), tab.bounding_box(css("[data-road='1']")))
  expect text(tab, ".village small").starts_with("Second Wednesday of the month, from 10 Mar")
  expect delay.x + delay.width <= road.x and not tab.overflows_horizontally(css(".village"))
}

fn story_of(tab: BrowserTab, visit: Str) -> Text {
  tab.click(visit)
  text(tab, ".story p")
}

test "a past trip is told in the past tense, and so is a next chance that has gone" {
  tab = open_with(one_village())
  expect story_of(tab, "Chisale, Tue 12 Jan")
    == "This trip went ahead. 83 children were due. "
      + "It was up to a week too early for 7 children, whose next chance was Tue 9 Feb."
  expect story_of(tab, "Chisale, Tue 9 Feb")
    == "This trip went ahead. 82 children were due. "
      + "It was up to a week too early for 7 children, whose next chance is Tue 9 Mar."
}

test "whatever came of a past visit is in the past tense, and today's isn't" {
  var plan = three_weekly()
  plan.put_village(village(2, :every_3_weeks, on(1, 7), births: 0))
  plan.put_village(Village { ..village(3, :every_4_weeks, on(3, 1)), turnout: 50 })
  plan.put_closure(Closure { id: 1, village: 3, first: on(1, 4), last: on(1, 4) })
  tab = open_with(plan)
  expect without_figures(story_of(tab, "Chisale, Thu 28 Jan, too soon"))
    == "days too soon. The gap since the last dose hadn't passed for children. "
      + "The next chance was days later, on Thu Feb."
  expect story_of(tab, "Village 2, Thu 28 Jan, motorbike elsewhere")
    == "The motorbike had another trip that day. Nobody was due."
  expect without_figures(story_of(tab, "Village 3, Mon 4 Jan, road closed"))
    == "The road was closed. children stayed due. The next chance was days later, on Mon Feb."
  expect without_figures(story_of(tab, "Village 3, Mon 1 Feb")).starts_with(
    "This trip went ahead. Of children due, about came. The rest stayed due for the next trip."
  )
  expect story_of(tab, "Village 3, Mon 1 Mar").starts_with("This trip goes ahead.")
}

fn without_figures(story: Str) -> Text {
  story.split(' ').list().filter(word => word.to_int() is none).join(" ")
}
