import json
import test_tabs { TabStorageArea, css, open_tab }
import ./rules/day { Day }
import ./rules/sample { baguette, bakery }
import ./views/baker { fill }

with test_tabs

test "the sheet runs from the orders back to tonight's feed" {
  tab = open_tab("/")
  expect tab.texts(css("#loads h3")) == [
    "Country loaf, load 1",
    "Country loaf, load 2",
    "Baguette",
    "Seeded tin",
    "Caraway rye",
    "Honey oat",
  ]
  expect tab.texts(css(".totals > span"))
    == ["Dough 133,961 g", "Mixer loads 6", "Soakers 6,919 g", "Levains 17,626 g"]
  expect tab.texts(css("#bowl-1-2 header p")) == ["divide 23 × 1,023 g"]
  expect tab.texts(css("#bowl-1-2 .weight"))
    == ["10,408 g", "1,837 g", "8,816 g", "2,449 g", "269 g", "23,779 g"]
  expect tab.texts(css("#bowl-1-2 .percent")) == ["85%", "15%", "72%", "20%", "2.2%", "194.2%"]
  expect tab.texts(css("#soakers tfoot .weight")) == ["3,604 g", "3,315 g"]
  expect tab.texts(css("#levains tfoot .weight")) == ["12,522 g", "5,104 g"]
  expect tab.texts(css("#feed .weight")) == ["157 g", "784 g", "784 g", "1,725 g"]
}

test "a change can be undone and redone, by button or by key" {
  tab = open_tab("/")
  fill(tab, "Baguette: Loaves ordered", "90")
  tab.click("Undo")
  expect tab.value("Baguette: Loaves ordered") == "80" and tab.is_disabled("Undo")
  tab.click("Redo")
  expect tab.value("Baguette: Loaves ordered") == "90"
  tab.press("control+z")
  expect tab.value("Baguette: Loaves ordered") == "80"
}

test "two tabs keep each other's changes, and neither can undo the other's" {
  (office, bench) = (open_tab("/"), open_tab("/"))
  office.type("Baguette: Loaves ordered", "90")
  fill(bench, "Seeded tin: Loaves ordered", "30")
  office.press("enter")
  expect office.value("Seeded tin: Loaves ordered") == "30"
  expect bench.value("Baguette: Loaves ordered") == "90" and bench.is_disabled("Undo")
}

fn ninety_baguettes() -> Text {
  json.encode(Day { book: bakery() }.after([:set(:ordered(baguette), 90)]))
}

test "a day that an earlier version saved is carried on from, and left where it was" {
  tab = open_tab("/")
  tab.store(:local, "day", ninety_baguettes())
  if each(true, false) { tab.reload() }
  fill(tab, "Seeded tin: Loaves ordered", "30")
  tab.reload()
  expect tab.value("Baguette: Loaves ordered") == "90"
  expect tab.value("Seeded tin: Loaves ordered") == "30"
  expect tab.stored(:local, "day") == ninety_baguettes() and tab.count(css(".alert")) == 0
}

test "a saved book whose dough names a missing levain isn't used" {
  tab = open_tab("/")
  tab.store(
    each(TabStorageArea.unsent, TabStorageArea.local),
    "day",
    ninety_baguettes().replace(`"prep":7`, `"prep":77`),
  )
  tab.reload()
  expect tab.has_text(css(".alert"), "couldn’t be read")
  expect tab.value("Baguette: Loaves ordered") == "80"
}

test "the sheet still works when the browser can't save" {
  tab = open_tab("/")
  tab.set_storage_full(true)
  fill(tab, "Baguette: Loaves ordered", "90")
  fill(tab, "Baguette: Baked weight", "200")
  expect tab.is_visible("Baguette: Dough in all, 22,750 g")
}

test "the guide's buttons do what they say" {
  tab = open_tab("/")
  tab.resize(1440, 900)
  tab.click("Trace tonight’s feed back")
  expect tab.value("What you typed") == "47"
  tab.press("escape")
  tab.click("Baguette: what about ten more?")
  expect tab.value("Baguette: Loaves ordered") == "90" and tab.is_visible("In pencil")
}

test "a rescue and its working fit a phone" {
  set_time_limit(120s)
  tab = open_tab("/")
  tab.resize(360, 740)
  fill(tab, "Country loaf, load 1: Water, actual", "14400")
  tab.click("Country loaf, load 1: Salt to add, 159 g")
  expect not tab.overflows_horizontally(css("html"))
    and not tab.overflows_horizontally(css("#bowl-1-1"))
  tab.press("escape")
  tab.click("Formulas")
  expect not tab.overflows_horizontally(css("html"))
}

test "clicking and typing at random breaks nothing" {
  set_time_limit(120s)
  open_tab("/").run_random_steps(60)
}

// No test can kill the browser, so this asks for the storage that's documented to outlast that.
test "what she writes is saved where a killed browser doesn't lose it" {
  tab = open_tab("/")
  fill(tab, "Baguette: Water, actual", "9,900")
  expect tab.stored(:unsent, "day")?.contains(`"grams":9900`) == true
}

test "the example in README.md runs as shown" {
  set_time_limit(120s)
  tab = open_tab("/")
  fill(tab, "Baguette: Loaves ordered", "90")
  for load in ["2-1", "2-2"] {
    expect tab.texts(css("#bowl-{load} header p")) == ["divide 45 × 350 g"]
    expect tab.texts(css("#bowl-{load} tfoot .weight")) == ["16,000 g"]
  }

  expect tab.texts(css(".tubs li"))[0] == "White levain 13,021 g"
  expect tab.texts(css(".tonight p, .tonight small"))
    == ["162 g Starter", "806 g White flour", "805 g Water", "and keep 250 g of it back"]
  tab.click("Baguette, load 1: Dough to mix, 16,000 g")
  expect tab.texts(css("#sum-0 .amount")) == ["45", "350 g", "250 g", "16,000 g"]
  before = tab.texts(css("main section"))
  expect tab.is_visible("Baguette, load 1: Water, 5,452 g")
  fill(tab, "Baguette, load 1: Water, actual", "5,800")
  expect tab.texts(css(".add > .figure")) == ["527 g", "131 g", "11 g", "2 g"]
  expect tab.texts(css(".note p"))[1..] == [
    "That makes 1,019 g of spare dough, enough for 2 more loaves.",
    "White levain will stretch, with 248 g to spare.",
  ]
  tab.click("I’ve added these")
  expect tab.value("Baguette, load 1: White flour, actual") == "8,787"
  tab.click("Undo this rescue")
  expect tab.texts(css("main section")) == before
}
