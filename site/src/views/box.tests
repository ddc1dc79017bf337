// These are in a real browser, which has its own idea of what Ctrl+Z does to a box.
import test_tabs { BrowserTab, css }
import ./baker { fill, open_real_tab }

with test_tabs

const sale = "Starter feed: Starter to sell"
const water = "Baguette: Water, actual"

fn press_each(tab: BrowserTab, keys: [Str]) {
  for key in keys { tab.press(key) }
}

test "Ctrl+Z after an entry undoes it, though the page rewrote what was typed" {
  set_time_limit(120s)
  tab = open_real_tab()
  tab.focus(sale)
  press_each(tab, ["end", "backspace", "6", "0", "0", "space", "g", "enter"])
  expect tab.value(sale) == "600"
  press_each(tab, ["ctrl+z", "tab"])
  expect tab.value(sale) == "0" and tab.is_visible("Starter feed: Amount to make, 1,725 g")
}

test "Ctrl+Z empties a box that was just filled, and Ctrl+Shift+Z fills it again" {
  set_time_limit(120s)
  tab = open_real_tab()
  fill(tab, water, "9900")
  tab.press("ctrl+z")
  expect tab.value(water) == "" and tab.count(css(".note")) == 0
  tab.press("ctrl+shift+z")
  expect tab.value(water) == "9,900" and tab.is_focused(water)
}
