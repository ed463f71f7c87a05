import test_tabs { BrowserTab, css, role }
import ./app
import ./state/commands { commands }
import ./driver { click_peg, height, open_page, point_at_peg, shows_piston, text_of }

with test_tabs

fn press_all(tab: BrowserTab, keys: Str) {
  for key in keys.words() { tab.press(key) }
}

test "the first cave can be solved from the keyboard" {
  tab = open_page()
  tab.focus(css("canvas"))
  press_all(tab, "1 right right enter")
  expect text_of(tab, ".cursor-status") == "Floor, 1 right: Piston 2"
  press_all(tab, "2 down enter l enter up enter r")
  tab.press_in("Skip to the end", "enter")
  expect height(tab) == "3.6 m of 3.6 m 36 teeth gained"
}

test "a drag is dropped when a key lets go of its part, removes it or starts the week" {
  tab = open_page()
  key = each("escape", "delete", "r")
  point_at_peg(tab, -2, 1)
  tab.pointer_down()
  point_at_peg(tab, 3, 1)
  tab.press(key)
  tab.pointer_up()
  expect not shows_piston(tab, 3, 1)
  expect shows_piston(tab, -2, 1) == (key != "delete")
}

test "a loose cable goes when its part is undone" {
  tab = open_page()
  tab.press("1")
  click_peg(tab, 3, 1)
  tab.press("l")
  click_peg(tab, 3, 1)
  press_all(tab, "ctrl+z ctrl+shift+z")
  click_peg(tab, -3, 0)
  expect not tab.is_checked("Piston 2")
}

test "the shortcuts rest while the notes are open" {
  tab = open_page()
  tab.click("How it works")
  expect tab.is_visible(role(:dialog))
  press_all(tab, "r escape")
  expect not tab.is_visible(role(:dialog)) and tab.is_visible("Run the week")
}

test "the key for a part that the kit lacks says so, and doesn't end the week" {
  tab = open_page()
  press_all(tab, "r 3")
  expect tab.is_visible("This cave's kit has none of those to spare.") and tab.is_visible("Pause")
}

test "holding R down runs the week, and doesn't pause it again" {
  tab = open_page()
  tab.key_down("r")
  tab.key_repeat("r")
  tab.key_up("r")
  expect tab.is_visible("Pause")
}

// What the page shows after a key is pressed, with the one spare piston placed and selected.
fn screen_after(key: Str, repeats: Int, browser: Str) -> Text {
  tab = open_page(browser: browser)
  tab.focus(css("canvas"))
  press_all(tab, "1 right right enter")
  tab.key_down(key)
  for _ in 0..repeats { tab.key_repeat(key) }
  tab.key_up(key)
  tab.screen()
}

test "holding a key does what one press does, for every key but the arrows, Undo and Redo" {
  set_time_limit(300s)
  shortcuts = commands().filter(it => it.id is not (:undo | :redo)).map(it => Text(it.keys))
  key = each(shortcuts + ["enter", "space"])
  expect screen_after(key, 3, "held") == screen_after(key, 0, "pressed")
}

test "holding the keys for Undo or Redo goes on through the changes" {
  tab = open_page()
  tab.focus(css("canvas"))
  press_all(tab, "1 right right enter 2 down enter")
  tab.key_down("ctrl")
  for (is_redo, spares) in [(false, "1 | 1"), (true, "0 | 0")] {
    if is_redo { tab.key_down("shift") }
    tab.key_down("z")
    tab.key_repeat("z")
    tab.key_up("z")
    expect text_of(tab, ".spares") == spares
  }
}
