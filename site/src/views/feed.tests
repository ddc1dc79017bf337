import json
import test_tabs { BrowserTab, css, open_tab }
import ../rules/day { Day }
import ../rules/sample { baguette, bakery }
import ./baker { fill, jar_on_a_new_day, shortage, weights }

with test_tabs

const sale_box = "Starter feed: Starter to sell"

fn selling(grams: Str) -> BrowserTab {
  tab = open_tab("/")
  fill(tab, sale_box, grams)
  tab
}

fn feed_makes(tab: BrowserTab) -> Text { tab.texts(css("#bowl-0-1 tfoot .weight"))[0] }

fn accounts(tab: BrowserTab) -> List<Text> { tab.texts(css(".accounts > div")) }

// What the summary's jar says under the feed's weights.
fn on_the_jar(tab: BrowserTab) -> List<Text> { tab.texts(css(".tonight small")) }

const keep_250 = "and keep 250 g of it back"

fn expect_to_pot(tab: BrowserTab, weight: Str) {
  expect accounts(tab)[1] == "To sell {weight}"
  expect on_the_jar(tab) == [keep_250, "Pot up {weight} to sell"]
}

test "the feed makes just that much more, and no levain or dough changes" {
  set_time_limit(120s)
  tab = open_tab("/")
  others = css("#loads, #soakers, #levains")
  before = tab.texts(others)
  expect tab.value(sale_box) == "0"
  fill(tab, sale_box, "600")
  expect weights(tab, "0-1") == "212 1,057 1,056" and feed_makes(tab) == "2,325 g"
  expect tab.is_visible("Stores: White flour, 59,466 g") and tab.texts(others) == before
  expect accounts(tab) == [
    "Set aside first, and never spent 250 g",
    "To sell 600 g",
    "To White levain 1,138 g",
    "To Rye sour 255 g",
    "Spare, for a rescue 42 g",
    "Left on the tub 40 g",
    "The whole feed 2,325 g",
  ]
  expect_to_pot(tab, "600 g")
  fill(tab, sale_box, "0")
  expect weights(tab, "0-1") == "157 784 784" and on_the_jar(tab) == [keep_250]
  expect not tab.has_text(css(".accounts"), "sell")
}

test "a sale can be typed in kilograms, and can leave the jar low" {
  tab = selling("1.5 kg")
  expect weights(tab, "0-1") == "250 1,488 1,487" and feed_makes(tab) == "3,225 g"
  expect tab.has_text(css("#feed .alert"), "The jar has less")
}

test "starter is made for the shop even if no loaves are ordered" {
  set_time_limit(120s)
  tab = selling("600")
  for bread in bakery().breads { fill(tab, "{bread.name}: Loaves ordered", "0") }

  expect weights(tab, "0-1") == "81 405 404" and feed_makes(tab) == "890 g"
}

test "a rescue gets none of what's to sell" {
  tab = selling("600")
  fill(tab, "White levain: Water, actual", "6,000")
  expect tab.texts(css(".add > .figure")) == ["308 g", "42 g"]
  expect tab.has_text(css(".trouble"), "Starter won’t stretch: this bowl goes 20 g short.")
  expect_to_pot(tab, "600 g")
}

test "a made feed serves the shop ahead of the levains" {
  set_time_limit(120s)
  tab = selling("600")
  tab.click("Mark as made: Starter feed")
  fill(tab, "Caraway rye: Loaves ordered", "32")
  expect shortage(tab, "0-1") == ["It’s 211 g short"]
  expect weights(tab, "6-1") == "5,765 5,765 992" and weights(tab, "7-1") == "5,118 4,606 443"
  expect tab.has_text(css("#bowl-0-1 .shortage"), "They get none of what’s kept back or to sell.")
  expect_to_pot(tab, "600 g")
  fill(tab, "Caraway rye: Loaves ordered", "16")
  fill(tab, sale_box, "400")
  expect weights(tab, "0-1") == "212 1,057 1,056"
  expect tab.texts(css("#bowl-0-1 header p")) == ["1,635 g left, 242 g spare"]
  expect_to_pot(tab, "400 g")
}

test "a sale can be penciled, and outlasts a reload, a new day and a copy" {
  set_time_limit(120s)
  tab = open_tab("/")
  tab.click("What if…")
  fill(tab, sale_box, "600")
  expect tab.texts(css(".group summary span")).map(it => it.cut_text(" (").0.text())
    == ["You penciled", "Stores", "Starter feed"]
  tab.click(css(".group summary", text: tab.texts(css(".group summary"))[2]))
  expect tab.texts(css(".group li")).has("Amount to make 2,325 g +600 g")
  tab.click("Ink it in")
  tab.reload()
  tab.click("Start a new day")
  tab.click("Start it")
  expect tab.value("Starter feed: In the jar now") == "250" and tab.value(sale_box) == "600"
  expect_to_pot(tab, "600 g")
  tab.click("Formulas")
  tab.click("Download a copy")
  other = open_tab("/", browser: "phone")
  open_copy(other, tab.downloads()[0].body)
  expect other.value(sale_box) == "600"
}

fn open_copy(tab: BrowserTab, file: [u8]) {
  tab.click("Formulas")
  tab.add_file("bakery.json", "application/json", file)
  tab.type("Open a copy", "bakery.json")
  tab.click("Replace")
  tab.click("Production sheet")
}

test "the box takes whole grams up to 20,000" {
  set_time_limit(120s)
  tab = selling(each("20,001", "-5", "12.5"))
  expect tab.has_text(css(".toast"), "Write whole grams from 0 g to 20,000 g.")
  expect feed_makes(tab) == "1,725 g" and tab.value(sale_box) == "0"
  fill(tab, sale_box, "20,000")
  expect feed_makes(tab) == "21,725 g"
}

test "Undo and Redo cover a sale" {
  tab = selling("600")
  tab.click("Undo")
  expect tab.value(sale_box) == "0" and feed_makes(tab) == "1,725 g"
  tab.click("Redo")
  expect tab.value(sale_box) == "600" and feed_makes(tab) == "2,325 g"
}

test "an earlier sheet or copy has nothing to sell" {
  set_time_limit(120s)
  day = Day { book: bakery() }.after([:set(:ordered(baguette), 90)])
  earlier = json.encode(day).replace(`"to_sell":0,`, "")
  expect not earlier.contains("to_sell")
  tab = selling("600")
  if each(true, false) {
    tab.store(:unsent, "day", earlier)
    tab.reload()
  } else {
    open_copy(tab, earlier.bytes)
  }

  expect tab.value(sale_box) == "0" and feed_makes(tab) == "1,773 g"
}

test "the feed's working counts a sale, if there is one" {
  tab = selling("600")
  tab.click(css("#bowl-0-1 tfoot .weight .figure"))
  expect tab.texts(css("#sum-0 .line")) == [
    "Needed by the levains 1,393 g",
    "+ Margin 42 g",
    "+ Tub scrapings Bakehouse 40 g",
    "+ Kept back for tomorrow 250 g",
    "+ Starter to sell 600 g",
    "= 2,325 g",
  ]
  fill(tab, sale_box, "0")
  expect tab.texts(css("#sum-0 .line"))[3..] == ["+ Kept back for tomorrow 250 g", "= 1,725 g"]
}

fn expect_shop_short(tab: BrowserTab, potted: Str, short: Str) {
  expect accounts(tab)[1..3] == ["To sell {potted}", "Ordered, but not there to sell {short}"]
  expect on_the_jar(tab)
    == [keep_250, "Pot up {potted} to sell", "That’s {short} short of the order"]
}

test "a late sale doesn't spend the starter that's kept back from a made feed" {
  set_time_limit(120s)
  tab = open_tab("/")
  tab.click("Mark as made: Starter feed")

  // The feed gives 1,685 g, of which 250 g is kept back.
  fill(tab, sale_box, "1,435")
  expect_to_pot(tab, "1,435 g")
  fill(tab, sale_box, "2,000")
  expect_shop_short(tab, "1,435 g", "565 g")
  expect accounts(tab)[3..6]
    == ["To White levain 0 g", "To Rye sour 0 g", "More than the feed can give −565 g"]
  expect tab.texts(css("#bowl-0-1 .shortage"))[0].contains("kept back or to sell")
  expect jar_on_a_new_day(tab) == "250" and tab.value(sale_box) == "2,000"
}

test "starter that a made levain holds can't be sold, and pencil says so near the top" {
  set_time_limit(120s)
  tab = open_tab("/")
  tab.click("Mark as made: White levain")
  tab.click("What if…")
  fill(tab, sale_box, "600")
  expect tab.texts(css(".group[open] li")).has("Short for the shop 303 g new")
  tab.click("Ink it in")
  expect_shop_short(tab, "297 g", "303 g")
  expect weights(tab, "6-1") == "5,692 5,692 1,138" and weights(tab, "7-1") == "2,686 2,418 0"
  tab.click(css(".tonight .figure", text: "297 g"))
  expect tab.texts(css("#sum-0 .amount"))
    == ["1,725 g", "40 g", "0 g", "250 g", "1,138 g", "0 g", "600 g", "297 g"]
  tab.click(css(".tonight .figure", text: "303 g"))
  expect tab.texts(css("#sum-0 .line")) == ["Starter to sell 600 g", "− To pot up 297 g", "= 303 g"]
}

test "overpoured starter is warned of as ever, and the last levain goes short before the shop" {
  set_time_limit(120s)
  tab = selling("600")
  fill(tab, "Rye sour: Starter, actual", "400")
  expect tab.texts(css(".overdrawn .figure")) == ["−103 g", "−103 g"]
  expect tab.texts(css(".overdrawn"))[0].contains("aside first, then what’s to sell, and let")
  expect tab.texts(css(".accounts .short")) == ["Overpoured, so the last levain goes short −103 g"]
  expect_to_pot(tab, "600 g")
  fill(tab, "White levain: Starter, actual", "1,035")
  expect_to_pot(tab, "600 g")
}

test "once too much starter is in the levains, the shop goes short and the jar doesn't" {
  set_time_limit(120s)
  tab = selling("600")

  // The feed gives 2,285 g, so 685 g is left even if the rye sour gets none.
  fill(tab, "White levain: Starter, actual", "1,600")
  expect_shop_short(tab, "435 g", "165 g")
  expect tab.texts(css(".overdrawn .figure")) == ["−420 g", "−420 g"]
  expect jar_on_a_new_day(tab) == "250"
}

test "with nothing kept back, a new day puts none of the sale in the jar" {
  tab = selling("600")
  fill(tab, "Starter feed: Kept back for tomorrow", "0")
  fill(tab, "Starter feed: In the jar now", "190")
  expect jar_on_a_new_day(tab) == "190"
}

test "a feed that takes more than the jar held is rescued, and says that the jar is overdrawn" {
  tab = open_tab("/")
  fill(tab, "Starter feed: Starter from the jar, actual", "300")
  expect tab.texts(css(".tonight strong")) == ["300 g", "1,500 g", "1,500 g"]
  expect tab.texts(css(".overdrawn"))
    == ["Starter from the jar is overdrawn, at −50 g. That’s more than you said the jar held."]
}
