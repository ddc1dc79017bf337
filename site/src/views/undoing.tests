// What "Undo this rescue" and "Clear these boxes" take back.
import json
import test_tabs { BrowserTab, css, open_tab }
import ../rules/sample { bakery, country }
import ../rules/sample_days { line_in }
import ./baker { fill, open_real_tab, press_in_place }
import ./slips { boxes, expect_levain, flour, make_first_rescue, salt, water }

with test_tabs

fn expect_first_rescue(tab: BrowserTab) {
  expect boxes(tab) == ["11,805", "2,083", "10,000", "2,777", "305"]
  expect tab.texts(css("#bowl-1-1 .made")) == ["in the end 26,970 g"]
  expect tab.texts(css("#bowl-1-1 .note p")) == [
    "Water went 805 g over. There’s nothing more to add.",
    "That makes 2,168 g of spare dough, enough for 2 more loaves.",
    "White levain will stretch, with 141 g to spare.",
  ]
}

test "each way of undoing a rescue restores every figure" {
  tab = open_tab("/")
  before = tab.texts(css("main section"))
  fill(tab, water, "14400")
  expect tab.texts(css("main section")) != before
  match each(0..4) {
    0 => tab.click("Undo this rescue")
    1 => tab.click("Undo")
    2 => fill(tab, water, "")
    else => {
      tab.click("I’ve added these")
      tab.reload()
      tab.click("Undo this rescue")
    }
  }

  expect tab.texts(css("main section")) == before and tab.value(water) == ""
}

test "undoing a second rescue keeps the first, and doesn't offer its levain again" {
  tab = open_tab("/")
  make_first_rescue(tab)
  fill(tab, salt, "330")
  tab.click("Undo this rescue")
  expect_first_rescue(tab)
  expect tab.texts(css("#stores .figure"))[0] == "60,142 g"
  fill(tab, "Baguette: Water, actual", "10,560")
  expect tab.is_visible("Baguette: White levain to add, 141 g")
  expect tab.has_text(css("#bowl-2-1"), "White levain won’t stretch: this bowl goes 213 g short.")
}

test "undoing again takes back the rescue before" {
  tab = open_tab("/")
  before = tab.texts(css("main section"))
  make_first_rescue(tab)
  fill(tab, salt, "330")
  tab.click("Undo this rescue")
  tab.click("Undo this rescue")
  expect boxes(tab) == ["", "", "", "", ""] and tab.texts(css("main section")) == before
}

test "undoing a rescue after a reload takes its additions with it, and no others" {
  tab = open_tab("/")
  make_first_rescue(tab)
  fill(tab, salt, "330")
  tab.click("I’ve added these")
  expect tab.texts(css("#bowl-1-1 .made")) == ["in the end 29,048 g"]
  tab.reload()
  tab.click("Undo this rescue")
  expect_first_rescue(tab)
  expect tab.texts(css("#stores .figure"))[0] == "60,142 g"
}

test "undoing a rescue keeps a short pour from before it" {
  tab = open_tab("/")
  fill(tab, flour, "10,000")
  fill(tab, water, "10,000")
  tab.click("Undo this rescue")
  expect boxes(tab) == ["10,000", "", "", "", ""]
  expect tab.texts(css(".add")) == ["+856 g to 10,856 g", "", "", "", ""]
}

test "undoing takes back two overpours at once if nothing was added between them" {
  tab = open_tab("/")
  fill(tab, water, "10,000")
  fill(tab, salt, "330")
  tab.click("Undo this rescue")
  expect boxes(tab) == ["", "", "", "", ""]
}

test "undoing a rescue leaves a later one in another bowl" {
  tab = open_tab("/")
  make_first_rescue(tab)
  fill(tab, salt, "330")
  fill(tab, "Caraway rye: Water, actual", "5,544")
  tab.click(css("#bowl-1-1 button", text: "Undo this rescue"))
  expect_first_rescue(tab)
  expect tab.value("Caraway rye: Water, actual") == "5,544"
  expect tab.is_visible("Caraway rye: Rye sour to add, 89 g")
  expect tab.has_text(css("#bowl-4-1"), "Rye sour will stretch, with 59 g to spare.")
}

test "undoing a rescue fills a box that was emptied during it" {
  tab = open_tab("/")
  make_first_rescue(tab)
  fill(tab, salt, "330")
  for box in [salt, "Country loaf, load 1: White levain, actual"] { fill(tab, box, "") }

  tab.click("Undo this rescue")
  expect_first_rescue(tab)
}

test "with nothing over, the button clears every box" {
  tab = open_tab("/")
  fill(tab, flour, "10,000")
  fill(tab, water, "10,000")
  fill(tab, water, "9,195")
  tab.click("Clear these boxes")
  expect boxes(tab) == ["", "", "", "", ""]
}

test "a sheet that was saved without its rescues opens, and they're undone one at a time" {
  written = [
    ("Water", 10_000), ("White flour", 11_805), ("Whole wheat flour", 2_083),
    ("White levain", 2_777), ("Salt", 305), ("Salt", 330),
  ]
  weighings = written.map(((name, grams)) => {
    json.fill(`{"bowl":{"formula":1,"load":1},"line":?,"grams":?}`, line_in(country, name), grams)
  })

  tab = open_tab("/")
  tab.store(
    :local,
    "day",
    "\{\"book\":{json.encode(bakery())},\"weighings\":[{weighings.join(",")}]}",
  )
  tab.reload()
  expect boxes(tab) == ["11,805", "2,083", "10,000", "2,777", "330"]
  tab.click("Undo this rescue")
  expect_first_rescue(tab)
  fill(tab, flour, "12,000")
  tab.click("Undo this rescue")
  expect_first_rescue(tab)
  tab.click("Undo this rescue")
  expect boxes(tab) == ["", "", "", "", ""]
}

test "undoing a rescue keeps what was written after an overpour that came to nothing" {
  tab = open_tab("/")
  fill(tab, water, "9,500")
  if each(true, false) {
    fill(tab, water, "9,195")
  } else {
    fill(tab, "Country loaf: Loaves ordered", "50")
  }

  fill(tab, flour, "10,000")
  (held, figures) = (boxes(tab), tab.texts(css("main section")))
  fill(tab, salt, "330")
  tab.click("Undo this rescue")
  expect boxes(tab) == held and tab.texts(css("main section")) == figures
}

test "a press on “Undo this rescue” doesn't become one on “Clear these boxes”" {
  set_time_limit(120s)
  tab = open_real_tab()
  fill(tab, flour, "10,000")
  fill(tab, water, "10,000")
  tab.type(water, "9,195")
  press_in_place(tab, "Undo this rescue")
  expect boxes(tab) == ["10,000", "", "9,195", "", ""]
}

test "undoing a slip keeps the additions that she typed by hand before it" {
  tab = open_tab("/")
  fill(tab, water, "10,000")
  fill(tab, flour, "11,805")
  fill(tab, "Country loaf, load 1: Whole wheat flour, actual", "2,083")
  fill(tab, "Country loaf, load 1: White levain, actual", "2,777")
  fill(tab, salt, "305")
  fill(tab, salt, "330")
  tab.reload()
  tab.click("Undo this rescue")
  expect_first_rescue(tab)
  tab.click("Undo this rescue")
  expect boxes(tab) == ["", "", "", "", ""]
  expect tab.is_visible("White levain: Spare after any rescues, 364 g")
}

test "typing the additions finishes a rescue that goes short of levain" {
  tab = open_tab("/")
  labels =
    ["White flour", "Water", "White levain", "Salt", "Malt"].map(it => "Baguette: {it}, actual")
  weights: List<Text> = ["16,000", "10,560", "3,787", "352", "80"]
  fill(tab, water, "10,000")
  for at in [1, 0, 2, 3, 4] { fill(tab, labels[at], weights[at]) }

  fill(tab, "Baguette: Salt, actual", "380")
  tab.click(css("#bowl-2-1 button", text: "Undo this rescue"))
  expect labels.map(it => tab.value(it)) == weights and tab.count(css("#bowl-2-1 .add")) == 0
  expect_levain(tab, "Baguette", 0, 213)
  expect tab.is_visible("White levain: Spare after any rescues, 0 g")
}
