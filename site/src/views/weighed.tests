import test_tabs { css, open_tab }
import ./baker { fill }

with test_tabs

test "a new day wipes the actual weights and puts the kept starter in the jar, once she agrees" {
  tab = open_tab("/")
  fill(tab, "Starter feed: Kept back for tomorrow", "300")
  fill(tab, "Baguette: Salt, actual", "400")
  fill(tab, "Baguette: Malt, actual", "73")
  fill(tab, "Rye sour: Water, actual", "2400")
  tab.click("Start a new day")
  tab.press("escape")
  expect tab.texts(css(".weighed a")) == ["Baguette", "Rye sour"]
  tab.click("Start a new day")
  tab.click("Start it")
  expect tab.count(css(".weighed a")) == 0 and tab.value("Baguette: Salt, actual") == ""
  expect tab.value("Starter feed: In the jar now") == "300"
}

test "a weighed load that leaves the sheet is pointed out, and comes back as it was" {
  tab = open_tab("/")
  fill(tab, "Country loaf, load 2: Salt, actual", "300")
  fill(tab, "Country loaf: Loaves ordered", "4")
  expect tab.has_text(css(".stranded"), "Load 2 of Country loaf has actual weights")
  fill(tab, "Country loaf: Loaves ordered", "47")
  expect tab.count(css(".stranded")) == 0
    and tab.value("Country loaf, load 2: Salt, actual") == "300"
}
