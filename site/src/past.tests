// What has already happened stays as it was, unless the nurse sets out to correct it. Today is
// Monday 1 March 2027.
import test_tabs { BrowserTab, css }
import ./pages { one_village, open_with, text }

with test_tabs

const past_has_moved = "Past visits have moved too. Undo puts them back."

// The packing list's rows, as in "Tue 27 Jul 2027 Chisale 28 27 28 83 100 10".
fn trips(tab: BrowserTab) -> List<Text> {
  tab.click("Packing list")
  tab.texts(css("tbody tr"))
}

test "bringing a coming visit forward leaves February's trip, and so is a day too soon" {
  tab = open_with(one_village())
  tab.click("Chisale, Tue 9 Mar")
  tab.click("A day earlier")
  expect tab.is_visible("Chisale, Tue 9 Feb") and not tab.is_visible(past_has_moved)
  expect text(tab, ".story p")
    .starts_with("1 day too soon. The gap since the last dose hasn't passed for 55 children.")
  expect text(tab, ".counts dd") == "26 | 0 | 0 | 30"
  tab.click("Chisale, Mon 5 Apr")
  expect text(tab, ".counts dd") == "30 | 53 | 28 | 130"
}

test "moving every visit corrects the past ones too, says so, and is one step to undo" {
  tab = open_with(one_village())
  planned = trips(tab)
  tab.click("Every visit")
  tab.click("Chisale, Tue 9 Mar")
  tab.click("A day earlier")
  expect tab.is_visible("Chisale, Mon 8 Feb") and tab.is_visible(past_has_moved)
  expect text(tab, ".counts dd") == "27 | 27 | 28 | 100"
  tab.click("Undo")
  expect planned.size == 13 and trips(tab) == planned and tab.is_disabled("Undo")
}
