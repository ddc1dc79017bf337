// The numbered tests are the ticket's cases.
import test_tabs { BrowserTab, css, open_tab }
import ./baker { fill, open_real_tab, press_in_place }

with test_tabs

const load_1 = "Country loaf, load 1"

fn mark(tab: BrowserTab, place: Str) { tab.click("Mark as made: {place}") }

fn unmark(tab: BrowserTab, place: Str) { tab.click("Not made after all: {place}") }

fn made(tab: BrowserTab) -> List<Text> { tab.texts(css(".done h3")) }

// `bowl` is its formula's id and its load, as in "1-2".
fn weights(tab: BrowserTab, bowl: Str) -> Text {
  tab.texts(css("#bowl-{bowl} tbody .weight")).join(" ").replace(" g", "")
}

fn heading(tab: BrowserTab, bowl: Str) -> Text { tab.texts(css("#bowl-{bowl} header p"))[0] }

fn rescue_and_mark_load_1(tab: BrowserTab) {
  fill(tab, "{load_1}: Water, actual", "12,000")
  mark(tab, load_1)
  expect made(tab) == [] and tab.has_text(css(".toast"), "something to add to {load_1}.")
  tab.click("I’ve added these")
  mark(tab, load_1)
}

test "3. a rescued load is marked once its additions are in, and counts with its spare dough" {
  tab = open_tab("/")
  rescue_and_mark_load_1(tab)
  expect made(tab) == [load_1, "White levain", "Starter feed"]
  expect weights(tab, "1-1") == "14,166 2,500 12,000 2,918 366"
  expect heading(tab, "1-1") == "divide 30 × 1,023 g"
    and heading(tab, "1-2") == "divide 17 × 1,023 g"
  expect weights(tab, "1-2") == "7,721 1,363 6,540 1,817 200"
  expect tab.count(css("#bowl-1-1 input")) == 0 and tab.count(css(".note")) == 0
  fill(tab, "Baguette: Water, actual", "10,560")
  expect tab.is_visible("Baguette: White levain to add, 354 g")
  expect tab.texts(css(".fine")) == ["White levain will stretch, with 278 g to spare."]
}

test "4. a load that's not made after all has its boxes, its rescue and its turn back" {
  tab = open_tab("/")
  rescue_and_mark_load_1(tab)
  fill(tab, "Baguette: Water, actual", "10,560")
  unmark(tab, "White levain")
  expect tab.texts(css(".toast"))
    .any(it => it.contains("stays made, since some of it is in {load_1}."))
  unmark(tab, load_1)
  expect made(tab) == ["White levain", "Starter feed"]
  expect heading(tab, "1-1") == "divide 24 × 1,023 g"
    and heading(tab, "1-2") == "divide 23 × 1,023 g"
  expect tab.has_text(css("#bowl-1-1 .note"), "this bowl goes 415 g short")
  expect tab.has_text(css("#bowl-2-1 .note"), "this bowl goes 354 g short")
  expect not tab.is_visible("Baguette: White levain to add, 354 g")
  tab.click(css("#bowl-1-1 button", text: "Undo this rescue"))
  for name in ["White flour", "Whole wheat flour", "Water", "White levain", "Salt"] {
    expect tab.value("{load_1}: {name}, actual") == ""
  }

  expect tab.is_visible("Baguette: White levain to add, 354 g")
}

test "6. a made load keeps its number and its levain, whatever the order" {
  tab = open_tab("/")
  mark(tab, "Country loaf, load 2")
  fill(tab, "Country loaf: Loaves ordered", "70")
  expect tab.texts(css(`[id^="bowl-1-"] header p`))
    == [24, 23, 23].map(it => "divide {it} × 1,023 g")
  expect ["1-1", "1-2", "1-3"].map(it => tab.texts(css("#bowl-{it} .weight"))[3])
    == ["2,114 g", "2,449 g", "2,028 g"]
  fill(tab, "Country loaf: Loaves ordered", "20")
  expect tab.texts(css(`[id^="bowl-1-"] h3`)) == ["Country loaf, load 2"]
  expect tab.texts(css(".over-order"))
    == ["What’s made of Country loaf is 3 loaves over the order."]
  expect heading(tab, "6-1").ends_with(", 2,918 g spare")
}

test "7. a made load keeps its ingredients and hydration when its formula changes" {
  tab = open_tab("/")
  mark(tab, load_1)
  tab.click("Formulas")
  tab.click("Take Whole wheat flour out of Country loaf")
  fill(tab, "Country loaf: White flour in the formula", "100")
  fill(tab, "Country loaf: Water in the formula", "75")
  expect not tab.is_visible("Remove Country loaf") and tab.is_visible("Remove Baguette")
  tab.click("Production sheet")
  fill(tab, "Country loaf: Baked weight", "800")
  expect weights(tab, "1-1") == "10,856 1,916 9,195 2,554 281"
  expect tab.is_visible("{load_1}: Whole wheat flour, 1,916 g")
  expect tab.is_visible("{load_1}: True hydration, 74.5%")
  expect heading(tab, "1-1") == "divide 26 × 910 g" and heading(tab, "1-2") == "divide 21 × 910 g"
  expect weights(tab, "1-2") == "9,817 7,363 1,964 216"
}

test "a made bowl's figures open down to what it held, which can't be typed over" {
  tab = open_tab("/")
  mark(tab, load_1)
  tab.click("{load_1}: Loaves in the load, 24")
  tab.click("Follow it down to what I typed")
  expect tab.texts(css(".sum .typed")) == ["It held this when you marked it 10,856 g"]
  expect tab.count(css("#working input")) == 0
}

test "marks outlast a reload, and Undo and Redo cover them" {
  tab = open_tab("/")
  mark(tab, "White levain")
  tab.click("Undo")
  expect made(tab) == []
  tab.click("Redo")
  unmark(tab, "White levain")
  expect made(tab) == ["Starter feed"]
  tab.click("Undo")
  tab.reload()
  expect made(tab) == ["White levain", "Starter feed"]
}

test "pencil can't change a mark, and plans around one that another tab makes" {
  (office, bench) = (open_tab("/"), open_tab("/"))
  office.click("Try ten more of Baguette")
  mark(bench, "Baguette")
  expect heading(office, "2-2") == "divide 10 × 350 g"
  expect office.is_disabled("Not made after all: Baguette, load 1")
  expect office.is_disabled("Mark as made: Baguette, load 2")
}

test "a downloaded copy has no marks, and opening one wipes them" {
  tab = open_tab("/")
  mark(tab, "Baguette")
  tab.click("Formulas")
  tab.click("Download a copy")
  saved = tab.stored(:unsent, "day") else panic("the mark was saved")
  file = tab.downloads()[0].body
  expect saved.contains(`"weights"`) and not file.contains(`"weights"`)
  tab.add_file(
    "bakery.json",
    "application/json",
    if each(true, false) { file } else { saved.bytes },
  )
  tab.type("Open a copy", "bakery.json")
  expect tab.has_text(css("dialog"), "So are the marks")
  tab.click("Replace")
  tab.click("Production sheet")
  expect made(tab) == []
}

test "a tub that's planned at nothing has no mark to offer" {
  tab = open_tab("/")
  fill(tab, "Rye sour: Water, actual", "0")
  expect tab.is_visible("Mark as made: Rye sour")
  fill(tab, "Caraway rye: Loaves ordered", "0")
  expect tab.is_visible("Rye sour: Water, actual") and not tab.is_visible("Mark as made: Rye sour")
}

test "a weight that's typed just before the press is counted" {
  set_time_limit(120s)
  tab = open_real_tab()
  tab.type("{load_1}: Water, actual", "12,000")
  press_in_place(tab, "Mark as made: {load_1}")
  expect made(tab) == [] and tab.value("{load_1}: Water, actual") == "12,000"
  expect tab.has_text(css(".toast"), "something to add to {load_1}.")
}
