import test_tabs { css, open_tab }
import ./baker { fill }

with test_tabs

test "touching a weight shows its arithmetic, and how it was rounded" {
  tab = open_tab("/")
  tab.click("Country loaf, load 1: Water, 9,195 g")
  expect tab.texts(css(".sum .line")) == [
    "Dough to mix 24,802 g",
    "× Water in the formula Country loaf 72%",
    "÷ Whole formula Country loaf 194.2%",
    "= 9,195.38… g",
    "rounded down, so that the shares add up 9,195 g",
  ]
  expect tab.texts(css(".figure.open")) == ["9,195 g"]
  tab.click("Close the working")
  expect tab.count(css(".sum")) == 0
}

test "each line unfolds in its turn, and folds at a second touch" {
  tab = open_tab("/")
  tab.click("Country loaf, load 2: Dough to mix, 23,779 g")
  tab.click("× Dough per loaf Country loaf 1,023 g")
  expect tab.texts(css("#sum-1 .line"))
    == ["Baked weight 900 g", "÷ Left after baking 88%", "= 1,022.72… g", "rounded up 1,023 g"]
  tab.click("Baked weight 900 g")
  expect tab.has_text(css("#sum-2"), "You typed this")
  tab.click("× Dough per loaf Country loaf 1,023 g")
  expect tab.texts(css(".sum h3")) == ["Dough to mix"]
}

test "tonight's feed leads all the way back to an order, with the upper sums folded" {
  tab = open_tab("/")
  tab.click(css("#feed .figure", text: "157 g"))
  tab.click("Follow it down to what I typed")
  expect tab.texts(css(".folded .amount"))
    == ["157 g", "1,725 g", "1,393 g", "1,138 g", "12,522 g", "12,118 g", "2,554 g"]
  expect tab.texts(css(".sum h3")) == ["Dough to mix", "Loaves in the load", "Loaves ordered"]
  tab.click(css("#sum-1 .folded"))
  expect tab.texts(css(".sum h3")) == ["Starter from the jar", "Amount to make"]
}

test "a figure can be followed forward to what's made of it" {
  tab = open_tab("/")
  tab.click(css("#levains .figure", text: "255 g"))
  tab.click("→ Needed by the levains Starter feed 1,393 g")
  expect tab.texts(css(".sum .amount")) == ["1,138 g", "255 g", "1,393 g"]
}

test "Enter takes the focus to the working, and Escape brings it back" {
  tab = open_tab("/")
  tab.press_in("Baguette: Salt, 321 g", "enter")
  expect tab.is_focused(css("#working"))
  tab.press("escape")
  expect tab.is_focused("Baguette: Salt, 321 g") and tab.count(css(".sum")) == 0
}

test "tonight's feed leads back to the order that calls for it, past those that are empty" {
  tab = open_tab("/")
  tab.resize(1440, 900)
  for bread in ["Country loaf", "Baguette", "Seeded tin", "Honey oat"] {
    fill(tab, "{bread}: Loaves ordered", "0")
  }

  tab.click("Trace tonight’s feed back")
  expect tab.texts(css(".sum h3")).last() == "Loaves ordered"
    and tab.value("What you typed") == "16"
}

test "a bread with no dough leads down to its empty order" {
  tab = open_tab("/")
  fill(tab, "Baguette: Loaves ordered", "0")
  tab.click("Baguette: Dough in all, 0 g")
  tab.click("Follow it down to what I typed")
  expect tab.texts(css(".sum h3")).last() == "Loaves ordered" and tab.value("What you typed") == "0"
}
