// What a baker does at the page, for the page tests to share.
import test_tabs { BrowserTab, css, open_tab }

pub fn fill(tab: BrowserTab, label: Str, text: Str) {
  tab.type(label, text)
  tab.press("enter")
}

pub fn open_real_tab() -> BrowserTab {
  tab = open_tab("/")

  // Asking about layout moves the test to a real browser.
  expect not tab.overflows_horizontally(css("html"))
  tab
}

// Unlike a click, this doesn't follow a button that changes between the press and the release.
pub fn press_in_place(tab: BrowserTab, label: Str) {
  tab.hover(label)
  tab.pointer_down()
  tab.pointer_up()
}

// `bowl` is its formula's id and its load, as in "1-2".
pub fn weights(tab: BrowserTab, bowl: Str) -> Text {
  tab.texts(css("#bowl-{bowl} tbody .weight")).join(" ").replace(" g", "")
}

pub fn shortage(tab: BrowserTab, bowl: Str) -> List<Text> {
  tab.texts(css("#bowl-{bowl} .shortage strong"))
}

// What each line of a bowl is told to add. There are no lines if it has nothing to add.
pub fn additions(tab: BrowserTab, bowl: Str) -> List<Text> { tab.texts(css("#bowl-{bowl} .add")) }

pub fn jar_on_a_new_day(tab: BrowserTab) -> Text {
  tab.click("Start a new day")
  tab.click("Start it")
  tab.value("Starter feed: In the jar now")
}
