import test_tabs { BrowserTab, css, open_blank_tab, open_tab }
import ./baker { fill, open_real_tab, press_in_place }

with test_tabs

test "a new order changes every stage, and is there after a reload" {
  tab = open_tab("/")
  fill(tab, "Baguette: Loaves ordered", "90")
  tab.reload()
  expect tab.value("Baguette: Loaves ordered") == "90"
  expect tab.texts(css("#orders tbody tr:nth-child(2) .figure")) == ["350 g", "2", "32,000 g"]
  expect tab.texts(css("#bowl-6-1 .weight")) == ["5,919 g", "5,918 g", "1,184 g", "13,021 g"]
  expect tab.texts(css("#feed .weight")) == ["162 g", "806 g", "805 g", "1,773 g"]
}

test "each of the other boxes changes the figure that it should" {
  tab = open_tab("/")
  for (label, typed, shown) in [
    ("Starter feed: Kept back for tomorrow", "300", "Starter feed: Amount to make, 1,775 g"),
    ("Starter feed: In the jar now", "75", "Starter feed: Water, 850 g"),
    ("Bakehouse: Tub scrapings", "100", "Rye sour: Amount to make, 5,164 g"),
    ("Baguette: Baked weight", "300", "Baguette: Dough per loaf, 375 g"),
    ("Baguette: Baking loss", "25", "Baguette: Dough per loaf, 400 g"),
    ("Bakehouse: Mixer holds", "10 kg", "Baguette: Mixer loads, 4"),
    ("Bakehouse: Bowl scrapings", "100", "Baguette: Dough in all, 32,400 g"),
  ] {
    fill(tab, label, typed)
    expect tab.is_visible(shown)
  }
}

test "a box turns down what it can't take, says why, and keeps its number" {
  tab = open_tab("/")
  fill(tab, "Baguette: Loaves ordered", each("", "ten", "1000", "-1", "2.5"))
  expect tab.has_text(css(".toast"), "Write a whole number from 0 to 999.")
  expect tab.value("Baguette: Loaves ordered") == "80" and tab.is_disabled("Undo")
}

test "what she typed can be changed at the foot of a working" {
  tab = open_tab("/")
  tab.click(css("#orders .figure", text: "350 g"))
  tab.click("Follow it down to what I typed")
  fill(tab, "What you typed", "240")
  expect tab.value("Baguette: Baked weight") == "240"
  expect tab.texts(css("#sum-0 .answer .amount")) == ["300 g"]
}

test "a working closes when its load is gone" {
  tab = open_tab("/")
  tab.click("Country loaf, load 2: Salt, 269 g")
  expect tab.count(css(".sum")) == 1
  fill(tab, "Country loaf: Loaves ordered", "10")
  expect tab.count(css(".sum")) == 0
}

test "a box that's left by a press takes effect before that press, and doesn't make it miss" {
  set_time_limit(120s)
  tab = open_blank_tab()
  by_touch = each(false, true)
  if by_touch { tab.add_touch_screen() }
  tab.visit("/")

  // Asking about layout moves the test to a real browser.
  expect not tab.overflows_horizontally(css("html"))

  tab.type("Seeded tin: White flour, actual", "6000")
  press(tab, "Seeded tin: Salt, 233 g", by_touch)
  expect tab.texts(css(".sum h3")) == ["Salt"] and tab.count(css(".note")) == 1
  tab.type("Baguette: Loaves ordered", "50")
  press(tab, "Try ten more of Baguette", by_touch)
  expect tab.value("Baguette: Loaves ordered") == "60"
  tab.type("Baguette: Loaves ordered", "70")
  press(tab, "Rub it out", by_touch)
  expect tab.value("Baguette: Loaves ordered") == "50"
  press(tab, "What if…", by_touch)
  tab.type("Baguette: Loaves ordered", "40")
  press(tab, "Ink it in", by_touch)
  tab.reload()
  expect tab.value("Baguette: Loaves ordered") == "40"
}

fn press(tab: BrowserTab, label: Str, by_touch: Bool) {
  if by_touch { tab.tap(label) } else { tab.click(label) }
}

// What she goes by in pressing a button: that it's there, and for additions, which weights they
// are.
fn offer(tab: BrowserTab, button: Str) -> (Bool, List<Text>) {
  weights: List<Text> = if button == added { tab.texts(css(".add > .figure")) } else { [] }
  (tab.is_visible(button), weights)
}

const added = "I’ve added these"

test "a press that ends an entry does what the button offered, or nothing if that has changed" {
  set_time_limit(120s)
  button = each(added, "Undo this rescue", "Baguette: what about ten more?")
  (box, typed) = if button.starts_with("Baguette") {
    ("Baguette: Loaves ordered", each("40", "70"))
  } else {
    each(
      ("Seeded tin: White flour, actual", "5,100"),
      ("Seeded tin: Water, actual", ""),
      ("Seeded tin: Salt, actual", "300"),
    )
  }

  tab = open_real_tab()
  tab.resize(1440, 900)
  fill(tab, "Seeded tin: White flour, actual", "5,000")
  fill(tab, "Seeded tin: Water, actual", "6,500")
  (start, offered) = (tab.stored(:unsent, "day"), offer(tab, button))

  fill(tab, box, typed)
  if offer(tab, button) == offered { tab.click(button) }
  expected = (tab.stored(:unsent, "day"), tab.is_visible("In pencil"))

  tab.store(:unsent, "day", start else panic("nothing was saved"))
  tab.reload()
  tab.type(box, typed)
  press_in_place(tab, button)
  expect (tab.stored(:unsent, "day"), tab.is_visible("In pencil")) == expected
}

test "an order's box can't be emptied" {
  tab = open_tab("/")
  fill(tab, "Baguette: Loaves ordered", "")
  expect tab.has_text(css(".toast"), "That box can’t be empty. Write a whole number from 0 to 999.")
}
