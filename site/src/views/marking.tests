import test_tabs { BrowserTab, css, open_tab }
import ./baker { fill, open_real_tab, press_in_place, shortage, weights }

with test_tabs

const load_1 = "Country loaf, load 1"

fn mark(tab: BrowserTab, place: Str) { tab.click("Mark as made: {place}") }

fn unmark(tab: BrowserTab, place: Str) { tab.click("Not made after all: {place}") }

fn made(tab: BrowserTab) -> List<Text> { tab.texts(css(".done h3")) }

fn heading(tab: BrowserTab, bowl: Str) -> Text { tab.texts(css("#bowl-{bowl} header p"))[0] }

test "a made levain doesn't grow for ten more baguettes, so the doughs share it" {
  set_time_limit(120s)
  tab = open_tab("/")
  before = tab.texts(css(".weight"))
  mark(tab, "White levain")
  expect made(tab) == ["White levain", "Starter feed"] and tab.texts(css(".weight")) == before
  expect tab.count(css(".shortage")) == 0
  tab.click("Try ten more of Baguette")
  expect shortage(tab, "6-1") == ["It’s 120 g short"]
  expect tab.texts(css(".group[open] summary"))[2].starts_with("White levain")
  tab.click("Ink it in")
  expect weights(tab, "6-1") == "5,692 5,692 1,138" and shortage(tab, "6-1") == ["It’s 120 g short"]
  expect heading(tab, "6-1") == "12,482 g left, 0 g spare"
  for load in ["2-1", "2-2"] {
    expect heading(tab, load) == "divide 45 × 350 g"
      and weights(tab, load) == "8,272 5,460 2,045 182 41"
    expect shortage(tab, load) == ["Planned 20 g short of White levain."]
  }

  expect weights(tab, "1-1") == "10,868 1,918 9,205 2,530 281"
  expect tab.is_visible("{load_1}: Dough to mix, 24,802 g")
}

test "made baguettes count toward a larger order, and stay as they are for a smaller" {
  set_time_limit(120s)
  tab = open_tab("/")
  mark(tab, "Baguette")
  expect made(tab) == ["Baguette", "White levain", "Starter feed"]
  expect tab.texts(css("#stores tbody td"))[..3] == ["White flour", "59,193 g", "38,133 g"]
  expect tab.is_visible("Still to weigh: Malt, 0 g")
  fill(tab, "Baguette: Loaves ordered", "90")
  expect heading(tab, "2-1") == "divide 80 × 350 g" and heading(tab, "2-2") == "divide 10 × 350 g"
  expect weights(tab, "2-1") == "14,584 9,626 3,646 321 73"
  expect weights(tab, "2-2") == "1,940 1,280 477 43 10"
  expect shortage(tab, "2-2") == ["Planned 7 g short of White levain."]
  fill(tab, "Baguette: Loaves ordered", "70")
  tab.reload()
  expect tab.texts(css(`[id^="bowl-2-"] h3`)) == ["Baguette"]
  expect weights(tab, "2-1") == "14,584 9,626 3,646 321 73" and tab.count(css(".note, .add")) == 0
  expect tab.texts(css(".over-order")) == ["What’s made of Baguette is 10 loaves over the order."]
  expect heading(tab, "6-1") == "8,836 g left, 364 g spare"
}

fn rescue_and_mark_load_1(tab: BrowserTab) {
  fill(tab, "{load_1}: Water, actual", "12,000")
  mark(tab, load_1)
  expect made(tab) == [] and tab.has_text(css(".toast"), "something to add to {load_1}.")
  tab.click("I’ve added these")
  mark(tab, load_1)
}

test "a rescued load is marked once its additions are in, and counts with its spare dough" {
  set_time_limit(120s)
  tab = open_tab("/")
  rescue_and_mark_load_1(tab)
  expect made(tab) == [load_1, "White levain", "Starter feed"]
  expect weights(tab, "1-1") == "14,166 2,500 12,000 2,918 366"
  expect heading(tab, "1-1") == "divide 30 × 1,023 g"
    and heading(tab, "1-2") == "divide 17 × 1,023 g"
  expect weights(tab, "1-2") == "7,721 1,363 6,540 1,817 200"
  expect tab.count(css("#bowl-1-1 input")) == 0 and tab.count(css(".note")) == 0
  fill(tab, "Baguette: Water, actual", "10,560")
  expect tab.is_visible("Baguette: White levain to add, 354 g")
  expect tab.texts(css(".fine")) == ["White levain will stretch, with 278 g to spare."]
}

test "a load that's not made after all has its boxes, its rescue and its turn back" {
  set_time_limit(120s)
  tab = open_tab("/")
  rescue_and_mark_load_1(tab)
  fill(tab, "Baguette: Water, actual", "10,560")
  unmark(tab, "White levain")
  expect tab.texts(css(".toast"))
    .any(it => it.contains("stays made, since some of it is in {load_1}."))
  unmark(tab, load_1)
  expect made(tab) == ["White levain", "Starter feed"]
  expect heading(tab, "1-1") == "divide 24 × 1,023 g"
    and heading(tab, "1-2") == "divide 23 × 1,023 g"
  expect tab.has_text(css("#bowl-1-1 .note"), "this bowl goes 415 g short")
  expect tab.has_text(css("#bowl-2-1 .note"), "this bowl goes 354 g short")
  expect not tab.is_visible("Baguette: White levain to add, 354 g")
  tab.click(css("#bowl-1-1 button", text: "Undo this rescue"))
  for name in ["White flour", "Whole wheat flour", "Water", "White levain", "Salt"] {
    expect tab.value("{load_1}: {name}, actual") == ""
  }

  expect tab.is_visible("Baguette: White levain to add, 354 g")
}

test "a late order doesn't spend the starter that's kept back from a made feed" {
  set_time_limit(120s)
  tab = open_tab("/")
  mark(tab, "Starter feed")
  fill(tab, "Caraway rye: Loaves ordered", "32")
  expect made(tab) == ["Starter feed"] and weights(tab, "0-1") == "157 784 784"
  expect shortage(tab, "0-1") == ["It’s 211 g short"]
  expect tab.texts(css(".accounts dd")) == ["250 g", "992 g", "443 g", "0 g", "40 g", "1,725 g"]
  expect weights(tab, "6-1") == "5,765 5,765 992" and weights(tab, "7-1") == "5,118 4,606 443"
  expect shortage(tab, "6-1") == ["Planned 146 g short of Starter."]
  expect shortage(tab, "7-1") == ["Planned 65 g short of Starter."]
  tab.click("Start a new day")
  tab.click("Start it")
  expect made(tab) == [] and tab.count(css(".shortage")) == 0
  expect tab.value("Starter feed: In the jar now") == "250"
}

test "a made load keeps its number and its levain, whatever the order" {
  set_time_limit(120s)
  tab = open_tab("/")
  mark(tab, "Country loaf, load 2")
  fill(tab, "Country loaf: Loaves ordered", "70")
  expect tab.texts(css(`[id^="bowl-1-"] header p`))
    == [24, 23, 23].map(it => "divide {it} × 1,023 g")
  expect ["1-1", "1-2", "1-3"].map(it => tab.texts(css("#bowl-{it} .weight"))[3])
    == ["2,114 g", "2,449 g", "2,028 g"]
  fill(tab, "Country loaf: Loaves ordered", "20")
  expect tab.texts(css(`[id^="bowl-1-"] h3`)) == ["Country loaf, load 2"]
  expect tab.texts(css(".over-order"))
    == ["What’s made of Country loaf is 3 loaves over the order."]
  expect heading(tab, "6-1").ends_with(", 2,918 g spare")
}

test "a made load keeps its ingredients and hydration when its formula changes" {
  set_time_limit(120s)
  tab = open_tab("/")
  mark(tab, load_1)
  tab.click("Formulas")
  tab.click("Take Whole wheat flour out of Country loaf")
  fill(tab, "Country loaf: White flour in the formula", "100")
  fill(tab, "Country loaf: Water in the formula", "75")
  expect not tab.is_visible("Remove Country loaf") and tab.is_visible("Remove Baguette")
  tab.click("Production sheet")
  fill(tab, "Country loaf: Baked weight", "800")
  expect weights(tab, "1-1") == "10,856 1,916 9,195 2,554 281"
  expect tab.is_visible("{load_1}: Whole wheat flour, 1,916 g")
  expect tab.is_visible("{load_1}: True hydration, 74.5%")
  expect heading(tab, "1-1") == "divide 26 × 910 g" and heading(tab, "1-2") == "divide 21 × 910 g"
  expect weights(tab, "1-2") == "9,817 7,363 1,964 216"
}

test "a dough goes short of a made levain and a made soaker at once" {
  set_time_limit(120s)
  tab = open_tab("/")
  mark(tab, "White levain")
  mark(tab, "Seed soaker")
  fill(tab, "Seeded tin: Loaves ordered", "30")
  expect weights(tab, "3-1") == "7,557 5,038 8,060 2,399 3,564 302"
  expect tab.is_visible("Seeded tin: Dough to mix, 26,920 g")
  expect shortage(tab, "3-1")
    == ["Planned 22 g short of White levain.", "Planned 793 g short of Seed soaker."]
}

test "keeping back starter that a made levain took is warned of, and the other gets none" {
  tab = open_tab("/")
  mark(tab, "White levain")
  fill(tab, "Starter feed: Kept back for tomorrow", "600")
  expect shortage(tab, "0-1") == ["It’s overdrawn, at −53 g.", "It’s 255 g short"]
  expect weights(tab, "6-1") == "5,692 5,692 1,138" and weights(tab, "7-1") == "2,686 2,418 0"
  expect tab.texts(css(".accounts .short")) == ["More than the feed can give −53 g"]
  expect tab.count(css(".overdrawn")) == 0
  fill(tab, "Rye sour: Starter, actual", "100")
  expect shortage(tab, "0-1") == ["It’s overdrawn, at −153 g.", "It’s 155 g short"]
  expect weights(tab, "7-1") == "2,634 2,370 100" and tab.count(css(".overdrawn")) == 0
}

test "a loaf that won't fit the mixer isn't warned of once its loads are all made" {
  set_time_limit(120s)
  tab = open_tab("/")
  fill(tab, "Honey oat: Loaves ordered", "1")
  fill(tab, "Honey oat: Baked weight", "5000")
  fill(tab, "Bakehouse: Mixer holds", "5000")
  expect tab.has_text(css("#loads .alert"), "One Honey oat is more than the mixer holds")
  mark(tab, "Honey oat")
  expect tab.count(css("#loads .alert")) == 0
}

test "a made feed has nothing to say about the jar" {
  tab = open_tab("/")
  mark(tab, "Starter feed")
  fill(tab, "Starter feed: In the jar now", "93")
  expect weights(tab, "0-1") == "157 784 784" and tab.count(css(".alert, .note")) == 0
  unmark(tab, "Starter feed")
  expect tab.has_text(css("#feed .alert"), "The jar has less")
}

test "a made bowl's figures open down to what it held, which can't be typed over" {
  tab = open_tab("/")
  mark(tab, load_1)
  tab.click("{load_1}: Loaves in the load, 24")
  tab.click("Follow it down to what I typed")
  expect tab.texts(css(".sum .typed")) == ["It held this when you marked it 10,856 g"]
  expect tab.count(css("#working input")) == 0
}

test "marks outlast a reload, and Undo and Redo cover them" {
  set_time_limit(120s)
  tab = open_tab("/")
  mark(tab, "White levain")
  tab.click("Undo")
  expect made(tab) == []
  tab.click("Redo")
  unmark(tab, "White levain")
  expect made(tab) == ["Starter feed"]
  tab.click("Undo")
  tab.reload()
  expect made(tab) == ["White levain", "Starter feed"]
}

test "pencil can't change a mark, and plans around one that another tab makes" {
  set_time_limit(120s)
  (office, bench) = (open_tab("/"), open_tab("/"))
  office.click("Try ten more of Baguette")
  mark(bench, "Baguette")
  expect heading(office, "2-2") == "divide 10 × 350 g"
  expect office.is_disabled("Not made after all: Baguette, load 1")
  expect office.is_disabled("Mark as made: Baguette, load 2")
}

test "a downloaded copy has no marks, and opening one wipes them" {
  set_time_limit(120s)
  tab = open_tab("/")
  mark(tab, "Baguette")
  tab.click("Formulas")
  tab.click("Download a copy")
  saved = tab.stored(:unsent, "day") else panic("the mark was saved")
  file = tab.downloads()[0].body
  expect saved.contains(`"weights"`) and not file.contains(`"weights"`)
  tab.add_file(
    "bakery.json",
    "application/json",
    if each(true, false) { file } else { saved.bytes },
  )
  tab.type("Open a copy", "bakery.json")
  expect tab.has_text(css("dialog"), "So are the marks")
  tab.click("Replace")
  tab.click("Production sheet")
  expect made(tab) == []
}

test "a tub that's planned at nothing has no mark to offer" {
  tab = open_tab("/")
  fill(tab, "Rye sour: Water, actual", "0")
  expect tab.is_visible("Mark as made: Rye sour")
  fill(tab, "Caraway rye: Loaves ordered", "0")
  expect tab.is_visible("Rye sour: Water, actual") and not tab.is_visible("Mark as made: Rye sour")
}

test "a weight that's typed just before the press is counted" {
  set_time_limit(120s)
  tab = open_real_tab()
  tab.type("{load_1}: Water, actual", "12,000")
  press_in_place(tab, "Mark as made: {load_1}")
  expect made(tab) == [] and tab.value("{load_1}: Water, actual") == "12,000"
  expect tab.has_text(css(".toast"), "something to add to {load_1}.")
}

test "a tub that stays made names each bowl that it's in, and one loaf over is one loaf" {
  set_time_limit(120s)
  tab = open_tab("/")
  for bread in ["Baguette", "Honey oat"] { mark(tab, bread) }

  unmark(tab, "White levain")
  expect tab.has_text(
    css(".toast"),
    "White levain stays made, since some of it is in Baguette and Honey oat. Take back those marks first.",
  )
  fill(tab, "Baguette: Loaves ordered", "79")
  expect tab.texts(css(".over-order")) == ["What’s made of Baguette is 1 loaf over the order."]
}
