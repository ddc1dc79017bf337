import json
import test_tabs { BrowserTab, css, open_tab }
import ../rules/sample { bakery }
import ./baker { fill, open_real_tab, press_in_place }

with test_tabs

const flour = "Country loaf, load 1: White flour, actual"
const water = "Country loaf, load 1: Water, actual"
const salt = "Country loaf, load 1: Salt, actual"

test "an overpour says what to add, what's spare and that the levain will stretch" {
  tab = open_tab("/")
  fill(tab, water, "10,000")
  expect tab.texts(css(".add"))
    == ["+949 g to 11,805 g", "+167 g to 2,083 g", "", "+223 g to 2,777 g", "+24 g to 305 g"]
  expect tab.texts(css("#bowl-1-1 .made")) == ["in the end 26,970 g"]
  expect tab.texts(css(".note p")) == [
    "Water went 805 g over. Take nothing out, and add what’s in red.",
    "That makes 2,168 g of spare dough, enough for 2 more loaves.",
    "White levain will stretch, with 141 g to spare.",
  ]
}

test "a bad overpour outruns the levain and the mixer" {
  tab = open_tab("/")
  fill(tab, water, "14400")
  expect tab.texts(css(".trouble")) == [
    "It’s now more than the mixer holds, so mix it in parts.",
    "White levain won’t stretch: this bowl goes 1,082 g short. Give it longer to rise.",
  ]
}

test "each way of undoing a rescue restores every figure" {
  tab = open_tab("/")
  before = tab.texts(css("main section"))
  fill(tab, water, "14400")
  expect tab.texts(css("main section")) != before
  match each(0..4) {
    0 => tab.click("Undo this rescue")
    1 => tab.click("Undo")
    2 => fill(tab, water, "")
    else => {
      tab.click("I’ve added these")
      tab.reload()
      tab.click("Undo this rescue")
    }
  }

  expect tab.texts(css("main section")) == before and tab.value(water) == ""
}

test "a second slip starts from what the first rescue put in the bowl" {
  tab = open_tab("/")
  fill(tab, water, "10000")
  tab.click("I’ve added these")
  expect tab.count(css(".add")) == 0 and tab.value("Country loaf, load 1: Salt, actual") == "305"
  fill(tab, "Country loaf, load 1: Salt, actual", "308")
  expect tab.texts(css(".add > .figure")) == ["95 g", "17 g", "80 g", "23 g"]
}

test "a short pour is topped up, and an exact one needs nothing" {
  tab = open_tab("/")
  fill(tab, water, "9000")
  expect tab.texts(css(".add > .figure")) == ["195 g"]
  fill(tab, water, "9195")
  expect tab.texts(css(".note p")) == ["What’s written is just as planned."]
}

test "a levain's rescue leaves the kept-back starter alone" {
  tab = open_tab("/")
  fill(tab, "White levain: White flour, actual", "7000")
  expect tab.texts(css(".add > .figure")) == ["1,308 g", "42 g"]
  expect tab.has_text(css(".trouble"), "Starter won’t stretch: this bowl goes 220 g short.")
}

test "overpoured starter is flagged on every levain that shares it" {
  tab = open_tab("/")
  fill(tab, "Rye sour: Starter, actual", "297")
  expect tab.count(css(".overdrawn")) == 0
  fill(tab, "Rye sour: Starter, actual", "400")
  expect tab.texts(css(".overdrawn .figure")) == ["−103 g", "−103 g"]
  expect tab.count(css(".fine")) == 0
  expect tab.texts(css(".accounts .short")) == ["Overpoured, so the last levain goes short −103 g"]
}

test "a weight that's in the bowl stays there when the order shrinks" {
  tab = open_tab("/")
  fill(tab, "Baguette: White flour, actual", "14584")
  fill(tab, "Baguette: Loaves ordered", "70")

  // The formula asks for 3,497 g more in all, and the levain runs 102 g short of its part.
  expect tab.is_visible("Baguette: More than planned, 3,395 g")
}

test "words in a box are turned down" {
  tab = open_tab("/")
  fill(tab, water, "lots")
  expect tab.value(water) == "" and tab.has_text(css(".toast"), "Write whole grams")
}

test "a press on “I’ve added these” doesn't vouch for weights that changed under it" {
  set_time_limit(120s)
  tab = open_real_tab()
  fill(tab, water, "10000")
  tab.type("Country loaf, load 1: Salt, actual", "400")
  press_in_place(tab, "I’ve added these")
  expect tab.value(water) == "10,000" and tab.count(css(".add > .figure")) == 4
}

test "the working of an addition leads down to the overpour" {
  tab = open_tab("/")
  fill(tab, water, "10000")
  tab.click("Country loaf, load 1: White levain to add, 223 g")
  tab.click("Follow it down to what I typed")
  expect tab.value("What you typed") == "10,000"
}

test "spare dough only counts as whole loaves" {
  tab = open_tab("/")
  fill(tab, water, "9800")
  expect tab.texts(css(".note p"))[1]
    == "That makes 1,629 g of spare dough, enough for 1 more loaf."
}

test "emptying a box leaves its neighbors, and the same box of another load" {
  tab = open_tab("/")
  others = ["Country loaf, load 1: Salt, actual", "Country loaf, load 2: Water, actual"]
  for box in others { fill(tab, box, "300") }

  fill(tab, water, "10000")
  fill(tab, water, "")
  for box in others { expect tab.value(box) == "300" }
}

fn boxes(tab: BrowserTab) -> List<Text> {
  ["White flour", "Whole wheat flour", "Water", "White levain", "Salt"].map(
    name => tab.value("Country loaf, load 1: {name}, actual")
  )
}

fn make_first_rescue(tab: BrowserTab) {
  fill(tab, water, "10,000")
  tab.click("I’ve added these")
}

fn expect_first_rescue(tab: BrowserTab) {
  expect boxes(tab) == ["11,805", "2,083", "10,000", "2,777", "305"]
  expect tab.texts(css("#bowl-1-1 .made")) == ["in the end 26,970 g"]
  expect tab.texts(css("#bowl-1-1 .note p")) == [
    "Water went 805 g over. There’s nothing more to add.",
    "That makes 2,168 g of spare dough, enough for 2 more loaves.",
    "White levain will stretch, with 141 g to spare.",
  ]
}

test "undoing a second rescue keeps the first, and doesn't offer its levain again" {
  tab = open_tab("/")
  make_first_rescue(tab)
  fill(tab, salt, "330")
  tab.click("Undo this rescue")
  expect_first_rescue(tab)
  expect tab.texts(css("#stores .figure"))[0] == "60,142 g"
  fill(tab, "Baguette: Water, actual", "10,560")
  expect tab.is_visible("Baguette: White levain to add, 141 g")
  expect tab.has_text(css("#bowl-2-1"), "White levain won’t stretch: this bowl goes 213 g short.")
}

test "undoing again takes back the rescue before" {
  tab = open_tab("/")
  before = tab.texts(css("main section"))
  make_first_rescue(tab)
  fill(tab, salt, "330")
  tab.click("Undo this rescue")
  tab.click("Undo this rescue")
  expect boxes(tab) == ["", "", "", "", ""] and tab.texts(css("main section")) == before
}

test "undoing a rescue after a reload takes its additions with it, and no others" {
  tab = open_tab("/")
  make_first_rescue(tab)
  fill(tab, salt, "330")
  tab.click("I’ve added these")
  expect tab.texts(css("#bowl-1-1 .made")) == ["in the end 29,048 g"]
  tab.reload()
  tab.click("Undo this rescue")
  expect_first_rescue(tab)
  expect tab.texts(css("#stores .figure"))[0] == "60,142 g"
}

test "undoing a rescue keeps a short pour from before it" {
  tab = open_tab("/")
  fill(tab, flour, "10,000")
  fill(tab, water, "10,000")
  tab.click("Undo this rescue")
  expect boxes(tab) == ["10,000", "", "", "", ""]
  expect tab.texts(css(".add")) == ["+856 g to 10,856 g", "", "", "", ""]
}

test "undoing takes back two overpours at once if nothing was added between them" {
  tab = open_tab("/")
  fill(tab, water, "10,000")
  fill(tab, salt, "330")
  tab.click("Undo this rescue")
  expect boxes(tab) == ["", "", "", "", ""]
}

test "undoing a rescue leaves a later one in another bowl" {
  tab = open_tab("/")
  make_first_rescue(tab)
  fill(tab, salt, "330")
  fill(tab, "Caraway rye: Water, actual", "5,544")
  tab.click(css("#bowl-1-1 button", text: "Undo this rescue"))
  expect_first_rescue(tab)
  expect tab.value("Caraway rye: Water, actual") == "5,544"
  expect tab.is_visible("Caraway rye: Rye sour to add, 89 g")
  expect tab.has_text(css("#bowl-4-1"), "Rye sour will stretch, with 59 g to spare.")
}

test "undoing a rescue fills a box that was emptied during it" {
  tab = open_tab("/")
  make_first_rescue(tab)
  fill(tab, salt, "330")
  for box in [salt, "Country loaf, load 1: White levain, actual"] { fill(tab, box, "") }

  tab.click("Undo this rescue")
  expect_first_rescue(tab)
}

test "with nothing over, the button clears every box" {
  tab = open_tab("/")
  fill(tab, flour, "10,000")
  fill(tab, water, "10,000")
  fill(tab, water, "9,195")
  tab.click("Clear these boxes")
  expect boxes(tab) == ["", "", "", "", ""]
}

test "a sheet that was saved without its rescues opens, and they're undone one at a time" {
  weighings = [(22, 10_000), (20, 11_805), (21, 2_083), (23, 2_777), (24, 305), (24, 330)].map(
    it => json.fill(`{"bowl":{"formula":1,"load":1},"line":?,"grams":?}`, it.0, it.1)
  )
  tab = open_tab("/")
  tab.store(
    :local,
    "day",
    "\{\"book\":{json.encode(bakery())},\"weighings\":[{weighings.join(",")}]}",
  )
  tab.reload()
  expect boxes(tab) == ["11,805", "2,083", "10,000", "2,777", "330"]
  tab.click("Undo this rescue")
  expect_first_rescue(tab)
  fill(tab, flour, "12,000")
  tab.click("Undo this rescue")
  expect_first_rescue(tab)
  tab.click("Undo this rescue")
  expect boxes(tab) == ["", "", "", "", ""]
}

test "a second rescue doesn't take the levain that another bowl was told to add before it" {
  tab = open_tab("/")
  make_first_rescue(tab)
  fill(tab, "Baguette: Water, actual", "10,560")
  expect tab.is_visible("Baguette: White levain to add, 141 g")
  fill(tab, salt, "330")
  expect tab.is_visible("Baguette: White levain to add, 141 g")

  // 330 g of salt at 2.2% takes 3,000 g of levain, and the bowl holds 2,777 g.
  expect tab.has_text(css("#bowl-1-1"), "White levain won’t stretch: this bowl goes 223 g short.")
}

test "undoing a rescue keeps what was written after an overpour that came to nothing" {
  tab = open_tab("/")
  fill(tab, water, "9,500")
  if each(true, false) {
    fill(tab, water, "9,195")
  } else {
    fill(tab, "Country loaf: Loaves ordered", "50")
  }

  fill(tab, flour, "10,000")
  (held, figures) = (boxes(tab), tab.texts(css("main section")))
  fill(tab, salt, "330")
  tab.click("Undo this rescue")
  expect boxes(tab) == held and tab.texts(css("main section")) == figures
}

test "a press on “Undo this rescue” doesn't become one on “Clear these boxes”" {
  set_time_limit(120s)
  tab = open_real_tab()
  fill(tab, flour, "10,000")
  fill(tab, water, "10,000")
  tab.type(water, "9,195")
  press_in_place(tab, "Undo this rescue")
  expect boxes(tab) == ["10,000", "", "9,195", "", ""]
}

test "a press on “I’ve added these” doesn't vouch for a top-up that she hasn't been shown" {
  set_time_limit(120s)
  tab = open_real_tab()
  fill(tab, water, "10,000")
  tab.type(flour, "9,000")
  press_in_place(tab, "I’ve added these")
  expect boxes(tab) == ["9,000", "", "10,000", "", ""]
  expect tab.is_visible("Country loaf, load 1: White flour to add, 2,805 g")
}

test "the flour that she added isn't taken for the overpour" {
  tab = open_tab("/")

  // At 66%, this takes exactly 15,000 g of flour, so the two are equally far ahead.
  fill(tab, "Baguette: Water, actual", "9,900")
  tab.click("I’ve added these")
  expect tab.texts(css(".note p"))[0] == "Water went 274 g over. There’s nothing more to add."
  tab.click("Baguette: More than planned, 805 g")
  tab.click("Follow it down to what I typed")
  expect tab.value("What you typed") == "9,900"
}

const baguette_water = "Baguette: Water, actual"
const tub_water = "White levain: Water, actual"

// What a bowl is told to add of the white levain, and how short of it the bowl goes.
fn expect_levain(tab: BrowserTab, bowl: Str, to_add: Int, short: Int) {
  expect tab.is_visible("{bowl}: White levain to add, {to_add} g") == (to_add > 0)
  expect tab.is_visible("{bowl}: White levain short, {short} g") == (short > 0)
}

fn slip_on_both_sides_of_the_baguettes(tab: BrowserTab) {
  fill(tab, water, "10,000")
  fill(tab, baguette_water, "10,560")
  fill(tab, salt, "330")
}

test "a second slip in one rescue doesn't take the levain that another bowl was told to add" {
  tab = open_tab("/")
  slip_on_both_sides_of_the_baguettes(tab)
  expect_levain(tab, "Baguette", 141, 213)
  expect_levain(tab, "Country loaf, load 1", 223, 223)
  expect tab.texts(css("#bowl-1-1 .made")) == ["in the end 28,907 g"]
}

test "a levain that grows serves each overpour in its turn, even after a reload" {
  tab = open_tab("/")
  slip_on_both_sides_of_the_baguettes(tab)
  tab.reload()
  fill(tab, tub_water, "5,810")
  expect tab.texts(css("#bowl-6-1 .made")) == ["in the end 12,782 g"]
  expect_levain(tab, "Baguette", 354, 0)
  expect_levain(tab, "Country loaf, load 1", 270, 176)
}

test "a corrected overpour holds no place for a later slip" {
  (tab, other) = (open_tab("/"), open_tab("/", browser: "another"))
  fill(tab, water, "12,000")
  fill(tab, baguette_water, "10,560")
  fill(tab, water, "10,000")
  fill(tab, salt, "330")
  expect_levain(tab, "Baguette", 141, 213)
  slip_on_both_sides_of_the_baguettes(other)
  expect tab.texts(css("main section")) == other.texts(css("main section"))
}

test "what a first rescue is still owed keeps its place when a second begins" {
  tab = open_tab("/")
  fill(tab, water, "12,000")
  tab.click("I’ve added these")
  expect_levain(tab, "Country loaf, load 1", 0, 415)
  fill(tab, baguette_water, "10,560")
  fill(tab, salt, "400")
  fill(tab, tub_water, "5,810")
  expect_levain(tab, "Country loaf, load 1", 260, 458)
  expect_levain(tab, "Baguette", 0, 354)
}

fn unfold(tab: BrowserTab, depth: Int, line: Str) -> List<Text> {
  tab.click(css("#sum-{depth} button", text: line))
  tab.texts(css("#sum-{depth + 1} .sum > .line"))
}

test "the working shows each of a bowl's turns, and a weight that has been written over" {
  tab = open_tab("/")
  slip_on_both_sides_of_the_baguettes(tab)
  fill(tab, water, "10,800")
  fill(tab, tub_water, "5,810")
  tab.click("Country loaf, load 1: White levain in the end, 2,824 g")
  expect unfold(tab, 0, "White levain for the rescue 270 g")
    == ["White levain given at turn 1 223 g", "+ White levain given at turn 3 47 g"]
  expect unfold(tab, 1, "+ White levain given at turn 3 47 g") == [
    "White levain to match 3,000 g",
    "− White levain to match before turn 3 2,777 g",
    "at most White levain to be had at turn 3 47 g",
  ]
  expect unfold(tab, 2, "at most White levain to be had at turn 3 47 g") == [
    "Spare White levain 624 g",
    "− White levain given at turn 1 223 g",
    "− White levain given at turn 2 Baguette 354 g",
    "at least Nothing 0 g",
  ]
  expect unfold(tab, 2, "− White levain to match before turn 3 2,777 g") == [
    "Water, as you had written it 10,000 g",
    "× White levain in the formula Country loaf 20%",
    "÷ Water in the formula Country loaf 72%",
  ]
}

test "undoing a slip keeps the additions that she typed by hand before it" {
  tab = open_tab("/")
  fill(tab, water, "10,000")
  fill(tab, flour, "11,805")
  fill(tab, "Country loaf, load 1: Whole wheat flour, actual", "2,083")
  fill(tab, "Country loaf, load 1: White levain, actual", "2,777")
  fill(tab, salt, "305")
  fill(tab, salt, "330")
  tab.reload()
  tab.click("Undo this rescue")
  expect_first_rescue(tab)
  tab.click("Undo this rescue")
  expect boxes(tab) == ["", "", "", "", ""]
  expect tab.is_visible("White levain: Spare after any rescues, 364 g")
}

test "typing the additions finishes a rescue that goes short of levain" {
  tab = open_tab("/")
  labels =
    ["White flour", "Water", "White levain", "Salt", "Malt"].map(it => "Baguette: {it}, actual")
  weights: List<Text> = ["16,000", "10,560", "3,787", "352", "80"]
  fill(tab, water, "10,000")
  for at in [1, 0, 2, 3, 4] { fill(tab, labels[at], weights[at]) }

  fill(tab, "Baguette: Salt, actual", "380")
  tab.click(css("#bowl-2-1 button", text: "Undo this rescue"))
  expect labels.map(it => tab.value(it)) == weights and tab.count(css("#bowl-2-1 .add")) == 0
  expect_levain(tab, "Baguette", 0, 213)
  expect tab.is_visible("White levain: Spare after any rescues, 0 g")
}
