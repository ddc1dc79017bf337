import test_tabs { css, open_tab }
import ./baker { fill }

with test_tabs

const salt = "Baguette: Salt in the formula"

test "a copy of the book brings her formulas back" {
  tab = open_tab("/")
  tab.click("Formulas")
  fill(tab, salt, "1.8")
  tab.click("Download a copy")
  tab.click("Go back to the sample bakery")
  tab.click("Replace")
  expect tab.value(salt) == "2.2"
  tab.add_file("bakery.json", "application/json", tab.downloads()[0].body)
  tab.type("Open a copy", "bakery.json")
  tab.click("Replace")
  expect tab.value(salt) == "1.8"
}

test "a file that isn't a book changes nothing" {
  tab = open_tab("/")
  tab.click("Formulas")
  tab.add_file("other.json", "application/json", `{"book": 1}`.bytes)
  tab.type("Open a copy", "other.json")
  expect tab.has_text(css(".toast"), "isn’t a copy") and tab.is_disabled("Undo")
}

test "each way of replacing the book says first that it wipes the actual weights" {
  tab = open_tab("/")
  fill(tab, "Baguette: Salt, actual", "400")
  tab.click("Formulas")
  if each(true, false) {
    tab.click("Download a copy")
    tab.add_file("bakery.json", "application/json", tab.downloads()[0].body)
    tab.type("Open a copy", "bakery.json")
  } else {
    tab.click("Go back to the sample bakery")
  }

  expect tab.has_text(css("dialog"), "Any actual weights on the sheet are wiped too.")
  tab.click("Replace")
  tab.click("Production sheet")
  expect tab.value("Baguette: Salt, actual") == ""
}
