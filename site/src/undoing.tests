import test_tabs { BrowserTab, css, role }
import ./app
import ./driver { open_page, place, start_over, text_of }

with test_tabs

fn pistons(tab: BrowserTab) -> Int { tab.count(css(".overview button", showing: "Piston")) }

test "Start over asks first, and can be undone after a visit to another cave" {
  tab = open_page()
  tab.click("Ore Pit")
  tab.click("Start over")
  expect not tab.is_visible(role(:dialog)) and tab.is_disabled("Undo")

  for column in [-3, -1] { place(tab, "Piston", column, 1) }
  tab.press("escape")
  tab.click("Start over")
  expect tab.is_visible(role(:dialog))
  tab.click("Cancel")
  expect pistons(tab) == 3
  start_over(tab)
  expect pistons(tab) == 1

  tab.click("First Light")
  expect tab.is_disabled("Undo")
  tab.click("Ore Pit")
  tab.click("Undo")
  expect pistons(tab) == 3
  tab.click("Redo")
  expect pistons(tab) == 1
}
