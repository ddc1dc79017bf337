import test_tabs { css, open_tab }
import ./baker { fill }

with test_tabs

const baguettes = "Baguette: Loaves ordered"

test "ten extra baguettes are penciled over the sheet, and listed beside it" {
  tab = open_tab("/")
  tab.click("Try ten more of Baguette")
  expect tab.texts(css(".group[open] li")) == [
    "Baguette: Loaves ordered 90 +10",
    "Loaves 197 +10",
    "Dough 137,711 g +3,750 g",
    "Mixer loads 7 +1",
    "Levains 18,125 g +499 g",
    "White flour 61,378 g +2,185 g",
    "Water 57,863 g +1,525 g",
    "Salt 1,535 g +43 g",
    "Malt 82 g +9 g",
  ]
  expect tab.texts(css("#feed .weight .penciled"))
    == ["157 g 162 g", "784 g 806 g", "784 g 805 g", "1,725 g 1,773 g"]
  expect tab.count(css("#soakers .penciled")) == 0
}

test "pencil that's rubbed out, or left at a reload, changes nothing" {
  tab = open_tab("/")
  before = tab.texts(css("main section"))
  tab.click("Try ten more of Baguette")
  if each(true, false) { tab.click("Rub it out") } else { tab.reload() }
  expect tab.texts(css("main section")) == before and tab.value(baguettes) == "80"
}

test "several pencil marks are undone one by one, and inked in as one step" {
  tab = open_tab("/")
  tab.click("What if…")
  expect tab.is_disabled("Undo")
  fill(tab, "Starter feed: Kept back for tomorrow", "300")
  for _ in 0..3 { tab.click("Try ten more of Baguette") }

  tab.click("Undo")
  tab.click("Ink it in")
  expect tab.value(baguettes) == "100" and tab.count(css(".penciled")) == 0
  tab.click("Undo")
  expect tab.value(baguettes) == "80" and tab.value("Starter feed: Kept back for tomorrow") == "250"
}

test "the slip counts just the figures that change" {
  tab = open_tab("/")
  tab.click("What if…")
  fill(tab, "Starter feed: In the jar now", "200")
  expect tab.texts(css(".what-if summary"))
    == ["3 figures would change", "You penciled (1)", "Starter feed (2)"]
  tab.click(css("summary", text: "Starter feed (2)"))
  expect tab.texts(css(".group strong")) == ["−50 g", "−50 g", "−50 g"]
}

test "an actual weight can't be written in pencil, and one from another tab outlasts the ink" {
  (office, bench) = (open_tab("/"), open_tab("/"))
  office.click("Try ten more of Baguette")
  expect office.is_disabled("Honey oat: Salt, actual")
  fill(bench, "Honey oat: Salt, actual", "200")
  office.click("Ink it in")
  expect office.value("Honey oat: Salt, actual") == "200" and bench.value(baguettes) == "90"
}

test "an order can't be tried past its limit" {
  tab = open_tab("/")
  fill(tab, baguettes, "990")
  tab.click("Try ten more of Baguette")
  expect tab.value(baguettes) == "990" and tab.has_text(css(".toast"), "more than one order")
}

test "a bread that's added in pencil doesn't write over one that another tab adds" {
  (office, bench) = (open_tab("/"), open_tab("/"))
  office.click("What if…")
  for (tab, name, water) in [(office, "Ciabatta", "85"), (bench, "Miche", "78")] {
    tab.click("Formulas")
    tab.click("Add a bread")
    fill(tab, "Name of New bread", name)
    fill(tab, "{name}: Water in the formula", water)
  }

  fill(office, "Ciabatta: Salt in the formula", "2")
  office.click("Ink it in")
  expect bench.is_visible("Name of Miche")
  for (name, water, salt) in [("Miche", "78", "2.2"), ("Ciabatta", "85", "2")] {
    expect bench.value("{name}: Water in the formula") == water
    expect bench.value("{name}: Salt in the formula") == salt
  }
}

test "she comes back from a change's working to her place in the list" {
  tab = open_tab("/")
  tab.click("What if…")
  fill(tab, "Starter feed: In the jar now", "200")
  tab.click(css("summary", text: "Starter feed (2)"))
  tab.press_in("Starter feed: Spare in the jar, 43 g", "enter")
  expect not tab.is_visible("3 figures would change")
  tab.press("escape")
  expect tab.is_visible("3 figures would change")
  expect tab.is_focused("Starter feed: Spare in the jar, 43 g")
}
