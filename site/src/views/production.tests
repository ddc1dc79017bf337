import json
import test_tabs { css, open_tab }
import ../rules/day { Day }
import ../rules/formulas { Ingredient }
import ../rules/sample { bakery, country }
import ./baker { fill }

with test_tabs

test "every gram of the feed is accounted for, before and after a levain's rescue" {
  tab = open_tab("/")
  expect tab.texts(css(".accounts > div")) == [
    "Set aside first, and never spent 250 g", "To White levain 1,138 g", "To Rye sour 255 g",
    "Spare, for a rescue 42 g", "Left on the tub 40 g", "The whole feed 1,725 g",
  ]
  expect tab.texts(css("#bowl-6-1 header p")) == ["12,118 g needed, 364 g spare"]
  fill(tab, "White levain: White flour, actual", "7000")
  expect tab.texts(css(".accounts dd")) == ["250 g", "1,180 g", "255 g", "0 g", "40 g", "1,725 g"]
  expect tab.texts(css("#bowl-6-1 header p")) == ["12,118 g needed, 3,022 g spare"]
}

test "the stores add up each ingredient, and count a rescue" {
  tab = open_tab("/")
  expect tab.texts(css("#stores tbody td"))[..15] == [
    "White flour", "59,193 g", "59,193 g", "Water", "56,338 g", "56,338 g", "Whole wheat flour",
    "7,635 g", "7,635 g", "Rye flour", "6,712 g", "6,712 g", "Salt", "1,492 g", "1,492 g",
  ]
  expect tab.count(css("#stores tbody tr")) == 12
  fill(tab, "Country loaf, load 1: Water, actual", "10000")
  expect tab.is_visible("Stores: Salt, 1,516 g")
  tab.click(css("#stores th button", text: "Ingredient"))
  expect tab.texts(css("#stores tbody td"))[0] == "Caraway"
}

test "a low jar is pointed out" {
  tab = open_tab("/")
  expect tab.texts(css("#bowl-0-1 header p")) == ["leaves 93 g of the old"]
  fill(tab, "Starter feed: In the jar now", "157")
  expect tab.count(css("#feed .alert")) == 0
  fill(tab, "Starter feed: In the jar now", "156")
  expect tab.has_text(css("#feed .alert"), "The jar has less")
}

test "a levain that nothing needs leaves the sheet, unless it has been weighed" {
  tab = open_tab("/")
  fill(tab, "Rye sour: Rye flour, actual", "2552")
  fill(tab, "Caraway rye: Loaves ordered", "0")
  expect tab.texts(css("#levains h3")) == ["White levain", "Rye sour"]
  tab.click("Undo this rescue")
  expect tab.texts(css("#levains h3")) == ["White levain"]
}

test "a small mixer's many loads come a dozen at a time, and a loaf that won't fit is pointed out" {
  set_time_limit(120s)
  tab = open_tab("/")
  fill(tab, "Bakehouse: Mixer holds", "4000")
  expect tab.count(css(`[id^="bowl-1-"]`)) == 12 and tab.count(css("#loads .alert")) == 0
  tab.click("Show more of the 16 loads of Country loaf")
  expect tab.count(css(`[id^="bowl-1-"]`)) == 16
  fill(tab, "Honey oat: Baked weight", "4000")
  expect tab.has_text(css("#loads .alert"), "One Honey oat is more than the mixer holds")
}

test "the printed sheet has every load" {
  set_time_limit(120s)
  tab = open_tab("/")
  fill(tab, "Country loaf: Loaves ordered", "400")
  tab.set_printing(true)
  expect tab.count(css(`[id^="bowl-1-"]`)) == 14
  tab.set_printing(false)
  expect tab.count(css(`[id^="bowl-1-"]`)) == 12
}

test "the printed orders leave out the What if column" {
  set_time_limit(120s)
  tab = open_tab("/")
  on_screen = tab.texts(css("#orders thead th"))
  tab.set_printing(true)
  expect tab.texts(css("#orders thead th")) == on_screen[..2] + on_screen[3..]
  expect tab.texts(css("#orders tbody tr:first-child > *")).size == 7
  tab.set_printing(false)
  expect tab.is_visible("Try ten more of Baguette")
}

test "on paper, no list of a large bakery is cut short" {
  set_time_limit(120s)
  var day = Day { book: bakery() }.after([:set(:ordered(country), 400)])
  for number in 0..25 {
    spice = Ingredient { name: "Spice {number}", kind: :other }
    day = day.after([:add_formula(:bread), :add_line(day.book.next_id, spice)])
  }

  tab = open_tab("/")
  tab.store(:unsent, "day", json.encode(day))
  tab.set_printing(true)
  lists = ["#orders .bread", "#loads article", "#stores .figure"]
  expect lists.map(list => tab.count(css(list))) == [5 + 25, 18 + 25, 2 * (12 + 25)]
}
