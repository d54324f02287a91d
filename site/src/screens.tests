// The page fits a laptop and a phone, and the calendar and its picked visit stay in sight.
import test_tabs { BrowserTab, css, open_tab }
import ./pages { open_on_a_phone, open_with, twelve_vaccines }
import ./rules/course { Dose, max_doses }
import ./rules/plan { Plan }
import ./rules/samples { on, village }

with test_tabs

const picked = ".visit[aria-pressed='true']"

fn expect_pick_in_sight(tab: BrowserTab, width: Int, height: Int) {
  (visit, heading) = (tab.bounding_box(css(picked)), tab.bounding_box(css(".all-roads")))
  bottom = min(F64(height), tab.bounding_box(css(".inspector")).y)
  expect heading.x + heading.width <= visit.x and visit.x + visit.width <= F64(width)
  expect 0.0 <= visit.y and visit.y + visit.height <= bottom
}

test "on a phone, the example opens with its picked visit in sight" {
  set_time_limit(120s)
  (width, height) = each((390, 844), (360, 560), (740, 360))
  tab = open_on_a_phone(width: width, height: height)
  expect_pick_in_sight(tab, width, height)
}

test "the picked visit stays in sight when the window narrows, and isn't chased when it shortens" {
  tab = open_tab("/")
  tab.resize(360, 560)
  expect_pick_in_sight(tab, 360, 560)
  tab.scroll_by(css(picked), 200.0, 0.0)
  scrolled_to = tab.bounding_box(css(picked)).x
  tab.resize(360, 520)
  expect tab.bounding_box(css(picked)).x == scrolled_to
}

// Every visit is too soon for ten of the vaccines, which have the longest names and courses.
fn crowded() -> Plan {
  var plan = twelve_vaccines()
  for edit vaccine in plan.vaccines[2..] {
    vaccine.name = "{vaccine.id}".pad_start(60, fill: 'W')
    vaccine.course.doses = List.filled(max_doses, Dose { min_age: 0, min_gap: 30 })
  }

  for id in 2..=9 {
    plan.put_village(village(id, :every_4_weeks, on(1, 12) + id, births: 3))
  }

  plan
}

test "with twelve vaccines, a laptop keeps most of its window for the calendar" {
  set_time_limit(120s)
  tab = open_with(crowded())
  tab.resize(1366, 768)

  // This one is where the details will be.
  visit = tab.bounding_box(css("#visit-5-5"))
  tab.click(css("#visit-5-5"))
  details = tab.bounding_box(css(".inspector"))
  expect tab.count(css(".vaccine")) == 12 and details.y < visit.y
  expect details.y >= 0.6 * 768.0
  expect_pick_in_sight(tab, 1366, 768)
  expect not tab.overflows_horizontally(css("html, .inspector"))
}

test "with twelve vaccines, a phone's details leave the calendar alone and fit its width" {
  set_time_limit(120s)
  tab = open_with(crowded())
  tab.resize(360, 640)
  tab.click(css("#visit-1-5"))
  expect tab.count(css(".vaccine")) == 12
  expect not tab.bounding_box(css(".inspector")).overlaps(tab.bounding_box(css("#calendar")))
  expect_pick_in_sight(tab, 360, 640)
  expect not tab.overflows_horizontally(css("html, .inspector, .by-vaccine"))
}

test "on a small phone, the vaccine form's units are as wide as on a laptop" {
  set_time_limit(120s)
  tab = open_on_a_phone(width: 1280, has_touch: each(false, true))
  tab.click(css(".course"))
  in_full = tab.bounding_box("Dose 1 age unit").width
  for width in [480, 412, 360, 320] {
    tab.resize(width, 640)
    for field in ["Dose 1 age", "Dose 2 age", "Dose 2 gap", "Dose 3 age", "Dose 3 gap"] {
      expect tab.bounding_box("{field} unit").width >= in_full
      expect tab.bounding_box(field).width >= 40.0
    }

    expect not tab.overflows_horizontally(css("dialog, .doses, .length"))
  }
}

test "on a small phone, the example is no wider than the screen, whichever tab is open" {
  set_time_limit(120s)
  tab = open_on_a_phone(width: 320, has_touch: each(false, true))
  for name in ["Biggest delays", "Follow the children", "Packing list", "How it works"] {
    tab.click(name)
    for width in [360, 320] {
      tab.resize(width, 640)
      expect not tab.overflows_horizontally(css("html, .summary, .toolbar"))
    }
  }
}

test "nothing but the calendar and the tables scrolls sideways on a phone" {
  tab = open_tab("/")
  tab.resize(360, 740)
  for name in ["Biggest delays", "Follow the children", "Packing list", "How it works"] {
    tab.click(name)
    expect not tab.overflows_horizontally(css("html"))
  }

  tab.click(css(".course"))
  expect not tab.overflows_horizontally(css("dialog"))
}
