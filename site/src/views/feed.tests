// The numbered tests are the cases of the ticket "Starter for the shop".
import json
import test_tabs { BrowserTab, css, open_tab }
import ../rules/day { Day }
import ../rules/sample { baguette, bakery }
import ./baker { fill, shortage, weights }

with test_tabs

const sale_box = "Starter feed: Starter to sell"

fn selling(grams: Str) -> BrowserTab {
  tab = open_tab("/")
  fill(tab, sale_box, grams)
  tab
}

fn feed_makes(tab: BrowserTab) -> Text { tab.texts(css("#bowl-0-1 tfoot .weight"))[0] }

test "1. the feed makes just that much more, and no levain or dough changes" {
  set_time_limit(120s)
  tab = open_tab("/")
  others = css("#loads, #soakers, #levains")
  before = tab.texts(others)
  expect tab.value(sale_box) == "0"
  fill(tab, sale_box, "600")
  expect weights(tab, "0-1") == "212 1,057 1,056" and feed_makes(tab) == "2,325 g"
  expect tab.is_visible("Stores: White flour, 59,466 g") and tab.texts(others) == before
  fill(tab, sale_box, "0")
  expect weights(tab, "0-1") == "157 784 784"
}

test "2. a sale can be typed in kilograms, and can leave the jar low" {
  tab = selling("1.5 kg")
  expect weights(tab, "0-1") == "250 1,488 1,487" and feed_makes(tab) == "3,225 g"
  expect tab.has_text(css("#feed .alert"), "The jar has less")
}

test "3. starter is made for the shop even if no loaves are ordered" {
  set_time_limit(120s)
  tab = selling("600")
  for bread in bakery().breads { fill(tab, "{bread.name}: Loaves ordered", "0") }

  expect weights(tab, "0-1") == "81 405 404" and feed_makes(tab) == "890 g"
}

test "4. a rescue gets none of what's to sell" {
  tab = selling("600")
  fill(tab, "White levain: Water, actual", "6,000")
  expect tab.texts(css(".add > .figure")) == ["308 g", "42 g"]
  expect tab.has_text(css(".trouble"), "Starter won’t stretch: this bowl goes 20 g short.")
}

test "5. a made feed serves the shop ahead of the levains" {
  set_time_limit(120s)
  tab = selling("600")
  tab.click("Mark as made: Starter feed")
  fill(tab, "Caraway rye: Loaves ordered", "32")
  expect shortage(tab, "0-1") == ["It’s 211 g short"]
  expect weights(tab, "6-1") == "5,765 5,765 992" and weights(tab, "7-1") == "5,118 4,606 443"
  fill(tab, "Caraway rye: Loaves ordered", "16")
  fill(tab, sale_box, "400")
  expect weights(tab, "0-1") == "212 1,057 1,056"
  expect tab.texts(css("#bowl-0-1 header p")) == ["1,635 g left, 242 g spare"]
}

test "6. a sale can be penciled, and outlasts a reload, a new day and a copy" {
  set_time_limit(120s)
  tab = open_tab("/")
  tab.click("What if…")
  fill(tab, sale_box, "600")
  expect tab.texts(css(".group summary span")).map(it => it.cut_text(" (").0.text())
    == ["You penciled", "Stores", "Starter feed"]
  tab.click(css(".group summary", text: tab.texts(css(".group summary"))[2]))
  expect tab.texts(css(".group li")).has("Amount to make 2,325 g +600 g")
  tab.click("Ink it in")
  tab.reload()
  tab.click("Start a new day")
  tab.click("Start it")
  expect tab.value("Starter feed: In the jar now") == "250" and tab.value(sale_box) == "600"
  tab.click("Formulas")
  tab.click("Download a copy")
  other = open_tab("/", browser: "phone")
  open_copy(other, tab.downloads()[0].body)
  expect other.value(sale_box) == "600"
}

fn open_copy(tab: BrowserTab, file: [u8]) {
  tab.click("Formulas")
  tab.add_file("bakery.json", "application/json", file)
  tab.type("Open a copy", "bakery.json")
  tab.click("Replace")
  tab.click("Production sheet")
}

test "7. the box takes whole grams up to 20,000" {
  set_time_limit(120s)
  tab = selling(each("20,001", "-5", "12.5"))
  expect tab.has_text(css(".toast"), "Write whole grams from 0 g to 20,000 g.")
  expect feed_makes(tab) == "1,725 g" and tab.value(sale_box) == "0"
  fill(tab, sale_box, "20,000")
  expect feed_makes(tab) == "21,725 g"
}

test "Undo and Redo cover a sale" {
  tab = selling("600")
  tab.click("Undo")
  expect tab.value(sale_box) == "0" and feed_makes(tab) == "1,725 g"
  tab.click("Redo")
  expect tab.value(sale_box) == "600" and feed_makes(tab) == "2,325 g"
}

test "an earlier sheet or copy has nothing to sell" {
  set_time_limit(120s)
  day = Day { book: bakery() }.after([:set(:ordered(baguette), 90)])
  earlier = json.encode(day).replace(`"to_sell":0,`, "")
  expect not earlier.contains("to_sell")
  tab = selling("600")
  if each(true, false) {
    tab.store(:unsent, "day", earlier)
    tab.reload()
  } else {
    open_copy(tab, earlier.bytes)
  }

  expect tab.value(sale_box) == "0" and feed_makes(tab) == "1,773 g"
}

test "the feed's working counts a sale, if there is one" {
  tab = selling("600")
  tab.click(css("#bowl-0-1 tfoot .weight .figure"))
  expect tab.texts(css("#sum-0 .line")) == [
    "Needed by the levains 1,393 g",
    "+ Margin 42 g",
    "+ Tub scrapings Bakehouse 40 g",
    "+ Kept back for tomorrow 250 g",
    "+ Starter to sell 600 g",
    "= 2,325 g",
  ]
  fill(tab, sale_box, "0")
  expect tab.texts(css("#sum-0 .line"))[3..] == ["+ Kept back for tomorrow 250 g", "= 1,725 g"]
}
