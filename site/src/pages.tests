// Helpers for the page tests. Their clock says Monday 1 March 2027.
import json
import test_tabs { BrowserTab, css, open_blank_tab, open_tab }
import ./rules/plan { Closure, Plan, Vaccine, max_vaccines }
import ./rules/samples { bcg, measles, on, pcv, pentavalent, plan_of, trial, village }
import ./rules/schedule { Schedule }

// Plans

// One village, visited every fourth Tuesday from 12 January, where 30 children are born a month.
pub fn one_village() -> Plan {
  var plan = plan_of([village(1, :every_4_weeks, on(1, 12), births: 30)])
  plan.villages[0].name = "Chisale"
  plan
}

// The same village, with the visit of 1 June put off by three days.
pub fn one_visit_put_off() -> Plan {
  var plan = one_village()
  plan.move_visit(1, 5, on(6, 4), :single)
  plan
}

// Chisale is visited every third Thursday from 7 January.
pub fn three_weekly() -> Plan {
  var plan = one_village()
  plan.villages[0].schedule = Schedule(:every_3_weeks, on(1, 7))
  plan
}

pub fn with_late_march_closed() -> Plan {
  var plan = one_village()
  plan.put_closure(Closure { id: 1, village: 1, first: on(3, 20), last: on(3, 30) })
  plan
}

// Chisale, with Pentavalent, Measles-rubella and BCG.
pub fn three_vaccines() -> Plan {
  Plan { ..one_village(), vaccines: [pentavalent, measles, bcg] }
}

pub fn twelve_vaccines() -> Plan {
  var plan = three_vaccines()
  for id in 4..=max_vaccines {
    plan.put_vaccine(Vaccine { ..pentavalent, id, name: "Vaccine {id}" })
  }

  plan
}

// The three vaccines, with the visit of 9 March behind a closed road.
pub fn with_march_closed() -> Plan {
  var plan = three_vaccines()
  plan.put_closure(Closure { id: 1, village: 1, first: on(2, 27), last: on(3, 31) })
  plan
}

// The second vaccine's gap is five weeks, so every visit is too soon for it.
pub fn with_a_trial() -> Plan { Plan { ..one_village(), vaccines: [pentavalent, trial] } }

// Opening the page

pub fn open_with(plan: Plan, has_touch: Bool = false) -> BrowserTab {
  tab = open_blank_tab()
  if has_touch { tab.add_touch_screen() }
  tab.visit("/")
  reload_with(tab, json.encode(plan))
  tab
}

// Loads the page again, as though the browser had this text as its saved plan.
pub fn reload_with(tab: BrowserTab, saved: Str) {
  tab.store(:unsent, "plan", saved)
  tab.reload()
}

// The window has its size from the start. With no plan, the page opens on the example.
pub fn open_on_a_phone(
  plan: Plan? = none,
  width: Int = 360,
  height: Int = 640,
  has_touch: Bool = true,
) -> BrowserTab {
  tab = open_blank_tab()
  if has_touch { tab.add_touch_screen() }
  tab.resize(width, height)
  tab.visit("/")
  if plan is some(saved) { reload_with(tab, json.encode(saved)) }
  tab
}

// PCV is added, BCG is shown, and 9 March is brought forward by a day with the later visits.
pub fn with_a_visit_a_day_early() -> BrowserTab {
  tab = open_with(three_vaccines())
  add_vaccine(tab, pcv)
  show(tab, "BCG")
  tab.click("Chisale, Tue 9 Mar")
  tab.click("A day earlier")
  tab
}

// Reading the page

pub fn text(tab: BrowserTab, selector: Str) -> Text { tab.texts(css(selector)).join(" | ") }

pub fn gaps(tab: BrowserTab) -> Text { tab.texts(css(".gap")).join(" ") }

// The doses that Chisale's visit packs, as in "100 | 70 | 60".
pub fn packs_on(tab: BrowserTab, date: Str) -> Text {
  tab.click("Chisale, {date}")
  text(tab, ".to-pack, .pack dd")
}

// The menu's lines, as in "BCG 13.4 days".
pub fn delays(tab: BrowserTab) -> Text {
  tab.click(css(".top .vaccines"))
  lines = text(tab, "[role=menuitemradio]")
  tab.press("escape")
  lines
}

// What `delays` gives for `three_vaccines`.
pub const three_delays = "Pentavalent 13.5 days | Measles-rubella 27.1 days | BCG 13.4 days"

pub const has_passed = "This visit has passed."

pub const counts_twice = "a child who waits for two counts twice"

// Reading the packing list

// As in "Tue 27 Jul 2027 Chisale 28 27 28 83 100 10". The list has to be open, or being printed.
pub fn packing_rows(tab: BrowserTab) -> List<Text> { tab.texts(css(".packing tbody tr")) }

// Opens the packing list, and gives its rows.
pub fn trips(tab: BrowserTab) -> List<Text> {
  tab.click("Packing list")
  packing_rows(tab)
}

pub fn past_trips(tab: BrowserTab) -> List<Text> {
  trips(tab).filter(row => row.contains(" Jan ") or row.contains(" Feb "))
}

// The same in short, as in "27 Jul 83 100", with the children due and the doses to pack.
pub fn due_and_packed(tab: BrowserTab) -> List<Text> {
  trips(tab).map(row => {
    words = row.words().list()
    "{words[1]} {words[2]} {words[words.size - 3]} {words[words.size - 2]}"
  })
}

// Some of them without the doses, as in "27 Jul 83, 24 Aug 85".
pub fn children_due(tab: BrowserTab, first: Int, count: Int) -> Text {
  due_and_packed(tab)[first..first + count].map(trip => trip.cut_last(' ').0).join(", ")
}

// The days of the first trips, as in "7 Jan, 28 Jan".
pub fn first_days(tab: BrowserTab, count: Int) -> Text {
  trips(tab)[..count].map(row => row.cut_text(" 2027").0[4..]).join(", ")
}

// The trips of `three_weekly`, once its rhythm has been changed.
pub fn expect_four_weekly_from_11_march(tab: BrowserTab) {
  expect first_days(tab, 6) == "7 Jan, 28 Jan, 18 Feb, 11 Mar, 8 Apr, 6 May"
  expect trips(tab)[4] == "Thu 8 Apr 2027 Chisale 30 41 41 112 130 13"
}

// The Plan menu

pub fn choose(tab: BrowserTab, item: Str) {
  tab.click("Plan")
  tab.click(item)
}

pub fn open_file(tab: BrowserTab, contents: Str) {
  tab.add_file("plan.json", "application/json", contents.bytes)
  choose(tab, "Open a file…")
  tab.type(css("input[type=file]"), "plan.json")
}

// Gives the text of the file.
pub fn save_a_copy(tab: BrowserTab) -> Text {
  choose(tab, "Save a copy to a file")
  tab.downloads().last()?.text() else panic("nothing was downloaded")
}

// Opens a copy of the tab's plan in another browser, whose tab it gives.
pub fn carry_to_a_phone(tab: BrowserTab) -> BrowserTab {
  phone = open_tab("/", browser: "phone")
  open_file(phone, save_a_copy(tab))
  phone
}

// Vaccines and forms

// Each form is about one part of the plan.
pub type Form = village | closure | vaccine | months

pub fn show(tab: BrowserTab, vaccine: Str) {
  tab.click(css(".top .vaccines"))
  tab.click(css("[role=menuitemradio]", showing: vaccine))
}

// Fills in the form for a vaccine whose ages are whole weeks and whose gaps are four, and saves it.
pub fn add_vaccine(tab: BrowserTab, vaccine: Vaccine) {
  tab.click(css(".top .vaccines"))
  tab.click("Add a vaccine…")
  tab.type("Vaccine", vaccine.name)
  for at, dose in vaccine.course.doses {
    if at > 0 { tab.click("Add a dose") }
    tab.type("Dose {at + 1} age", "{dose.min_age / 7}")
  }

  tab.type("Doses in a vial", "{vaccine.vial_size}")
  tab.type("Spare to pack, %", "{vaccine.spare_percent}")
  tab.click("Save")
}

pub fn remove_vaccine(tab: BrowserTab, name: Str) {
  show(tab, name)
  tab.click(css(".course"))
  tab.click("Remove vaccine")
}

pub const nearest_vial = "Round to the nearest vial"

pub fn toggle_nearest_vial(tab: BrowserTab, vaccine: Str) {
  show(tab, vaccine)
  tab.click(css(".course"))
  tab.click(nearest_vial)
  tab.click("Save")
}

// Fills in Chisale's form, and leaves it open.
pub fn choose_pattern(tab: BrowserTab, rhythm: Str, date: Str) {
  tab.click("Change Chisale")
  tab.type("Visits repeat", rhythm)
  tab.type("Date of one visit", date)
}

// The pointer

// Chisale's lane.
pub const road = css("[data-road='1']")

// The heights in a lane, in pixels, of its visits and of the empty space above them.
pub const on_visits = 48.0
pub const above_visits = 12.0

// How far along the lane the middle of a day of 2027 is.
pub fn x_of(tab: BrowserTab, day: Int) -> F64 {
  (F64(day - on(1, 1)) + 0.5) * tab.bounding_box(road).width / 365.0
}

// Presses the mouse on one day, and takes it to another by way of the days in `via`.
pub fn hold_and_move(tab: BrowserTab, from: Int, to: Int, y: F64, via: List<Int> = []) {
  tab.point_at(road, x_of(tab, from), y)
  tab.pointer_down()
  for day in via + [(from + to) / 2, to] { tab.point_at(road, x_of(tab, day), y) }
}

pub fn drag(tab: BrowserTab, from: Int, to: Int, y: F64, via: List<Int> = []) {
  hold_and_move(tab, from, to, y, via: via)
  tab.pointer_up()
}
