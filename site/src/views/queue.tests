// Which overpour gets what's spare of a levain, when there isn't enough for them all.
import test_tabs { BrowserTab, css, open_tab }
import ./baker { fill }
import ./slips { expect_levain, make_first_rescue, salt, water }

with test_tabs

const baguette_water = "Baguette: Water, actual"
const tub_water = "White levain: Water, actual"

test "a second rescue doesn't take the levain that another bowl was told to add before it" {
  tab = open_tab("/")
  make_first_rescue(tab)
  fill(tab, "Baguette: Water, actual", "10,560")
  expect tab.is_visible("Baguette: White levain to add, 141 g")
  fill(tab, salt, "330")
  expect tab.is_visible("Baguette: White levain to add, 141 g")

  // 330 g of salt at 2.2% takes 3,000 g of levain, and the bowl holds 2,777 g.
  expect tab.has_text(css("#bowl-1-1"), "White levain won’t stretch: this bowl goes 223 g short.")
}

fn slip_on_both_sides_of_the_baguettes(tab: BrowserTab) {
  fill(tab, water, "10,000")
  fill(tab, baguette_water, "10,560")
  fill(tab, salt, "330")
}

test "a second slip in one rescue doesn't take the levain that another bowl was told to add" {
  tab = open_tab("/")
  slip_on_both_sides_of_the_baguettes(tab)
  expect_levain(tab, "Baguette", 141, 213)
  expect_levain(tab, "Country loaf, load 1", 223, 223)
  expect tab.texts(css("#bowl-1-1 .made")) == ["in the end 28,907 g"]
}

test "a levain that grows serves each overpour in its turn, even after a reload" {
  tab = open_tab("/")
  slip_on_both_sides_of_the_baguettes(tab)
  tab.reload()
  fill(tab, tub_water, "5,810")
  expect tab.texts(css("#bowl-6-1 .made")) == ["in the end 12,782 g"]
  expect_levain(tab, "Baguette", 354, 0)
  expect_levain(tab, "Country loaf, load 1", 270, 176)
}

test "a corrected overpour holds no place for a later slip" {
  (tab, other) = (open_tab("/"), open_tab("/", browser: "another"))
  fill(tab, water, "12,000")
  fill(tab, baguette_water, "10,560")
  fill(tab, water, "10,000")
  fill(tab, salt, "330")
  expect_levain(tab, "Baguette", 141, 213)
  slip_on_both_sides_of_the_baguettes(other)
  expect tab.texts(css("main section")) == other.texts(css("main section"))
}

test "what a first rescue is still owed keeps its place when a second begins" {
  tab = open_tab("/")
  fill(tab, water, "12,000")
  tab.click("I’ve added these")
  expect_levain(tab, "Country loaf, load 1", 0, 415)
  fill(tab, baguette_water, "10,560")
  fill(tab, salt, "400")
  fill(tab, tub_water, "5,810")
  expect_levain(tab, "Country loaf, load 1", 260, 458)
  expect_levain(tab, "Baguette", 0, 354)
}

fn unfold(tab: BrowserTab, depth: Int, line: Str) -> List<Text> {
  tab.click(css("#sum-{depth} button", text: line))
  tab.texts(css("#sum-{depth + 1} .sum > .line"))
}

test "the working shows each of a bowl's turns, and a weight that has been written over" {
  tab = open_tab("/")
  slip_on_both_sides_of_the_baguettes(tab)
  fill(tab, water, "10,800")
  fill(tab, tub_water, "5,810")
  tab.click("Country loaf, load 1: White levain in the end, 2,824 g")
  expect unfold(tab, 0, "White levain for the rescue 270 g")
    == ["White levain given at turn 1 223 g", "+ White levain given at turn 3 47 g"]
  expect unfold(tab, 1, "+ White levain given at turn 3 47 g") == [
    "White levain to match 3,000 g",
    "− White levain to match before turn 3 2,777 g",
    "at most White levain to be had at turn 3 47 g",
  ]
  expect unfold(tab, 2, "at most White levain to be had at turn 3 47 g") == [
    "Spare White levain 624 g",
    "− White levain given at turn 1 223 g",
    "− White levain given at turn 2 Baguette 354 g",
    "at least Nothing 0 g",
  ]
  expect unfold(tab, 2, "− White levain to match before turn 3 2,777 g") == [
    "Water, as you had written it 10,000 g",
    "× White levain in the formula Country loaf 20%",
    "÷ Water in the formula Country loaf 72%",
  ]
}
