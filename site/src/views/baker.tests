// What a baker does at the page, for the page tests to share.
import test_tabs { BrowserTab }

pub fn fill(tab: BrowserTab, label: Str, text: Str) {
  tab.type(label, text)
  tab.press("enter")
}
