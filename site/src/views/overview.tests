import test_tabs { css, open_tab }
import ./baker { fill }

with test_tabs

test "the map has each bread and tub that's wanted, and tonight's feed" {
  tab = open_tab("/")
  expect tab.texts(css(".tonight p")) == ["157 g Starter", "784 g White flour", "784 g Water"]
  expect tab.texts(css(".tonight small")) == ["and keep 250 g of it back"]
  expect tab.count(css(".strands path")) == 7 + 2
  fill(tab, "Caraway rye: Loaves ordered", "0")
  expect tab.texts(css(".loaves")) == ["Tomorrow’s loaves: 171"]
  expect tab.texts(css(".breads li"))
    == ["Country loaf 47", "Baguette 80", "Seeded tin 24", "Honey oat 20"]
  expect tab.texts(css(".tubs li"))
    == ["White levain 12,522 g", "Seed soaker 3,604 g", "Oat porridge 3,315 g"]
  expect tab.count(css(".strands path")) == 6 + 1
}

test "a working lights the strands that it passes along, which are as thick as they're heavy" {
  tab = open_tab("/")
  tab.click(css(".tonight .figure", text: "157 g"))
  tab.click("Follow it down to what I typed")

  // The first of five breads takes 5,003 g from the first of four tubs, which takes 1,138 g.
  (levain, starter) = (css(".breads + .strands .lit"), css(".tubs + .strands .lit"))
  expect tab.attribute(levain, "d") == "M0 10 C50 10 50 12 100 12"
  expect tab.attribute(starter, "d") == "M0 12 C50 12 50 50 100 50"
  expect tab.attribute(levain, "stroke-width") == "12"
  expect tab.attribute(starter, "stroke-width") == "4"
}

test "the map and the jar follow a rescue" {
  tab = open_tab("/")
  fill(tab, "White levain: White flour, actual", "7000")
  expect tab.texts(css(".tubs li"))[0] == "White levain 15,180 g"
  fill(tab, "Starter feed: White flour, actual", "1000")
  expect tab.texts(css(".tonight strong")) == ["200 g", "1,000 g", "1,000 g"]
}

test "the map shows what's made, even when it's no longer wanted" {
  set_time_limit(120s)
  tab = open_tab("/")
  tab.click("Mark as made: Country loaf, load 2")
  tab.click("Mark as made: Seed soaker")
  expect tab.texts(css(".breads li"))[..2] == ["Country loaf 23 made 47", "Baguette 80"]
  expect tab.texts(css(".tonight h2")) == ["The feed Made"]
  fill(tab, "Country loaf: Loaves ordered", "0")
  fill(tab, "Seeded tin: Loaves ordered", "0")
  expect tab.texts(css(".breads li"))[0] == "Country loaf 23 made 0"
  expect tab.attribute(css(".breads a", text: "Country loaf"), "href") == "#bowl-1-2"
  expect tab.texts(css(".tubs li")) == [
    "White levain Made 12,522 g",
    "Rye sour 5,104 g",
    "Oat porridge 3,315 g",
    "Seed soaker Made 3,604 g",
  ]
}
