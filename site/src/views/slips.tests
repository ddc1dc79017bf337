// Overpours in the first load of Country loaf, for the tests of rescues, undoing and the queue.
import test_tabs { BrowserTab }
import ./baker { fill }

pub const flour = "Country loaf, load 1: White flour, actual"
pub const water = "Country loaf, load 1: Water, actual"
pub const salt = "Country loaf, load 1: Salt, actual"

pub fn make_first_rescue(tab: BrowserTab) {
  fill(tab, water, "10,000")
  tab.click("I’ve added these")
}

// What a bowl is told to add of the white levain, and how short of it the bowl goes.
pub fn expect_levain(tab: BrowserTab, bowl: Str, to_add: Int, short: Int) {
  expect tab.is_visible("{bowl}: White levain to add, {to_add} g") == (to_add > 0)
  expect tab.is_visible("{bowl}: White levain short, {short} g") == (short > 0)
}

pub fn boxes(tab: BrowserTab) -> List<Text> {
  ["White flour", "Whole wheat flour", "Water", "White levain", "Salt"].map(
    name => tab.value("Country loaf, load 1: {name}, actual")
  )
}
