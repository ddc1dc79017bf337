// These are in a real browser, which has its own idea of what Ctrl+Z does to a box.
import random
import test_tabs { BrowserTab, css }
import ./baker { fill, open_real_tab }

with test_tabs

const sale = "Starter feed: Starter to sell"
const water = "Baguette: Water, actual"

fn press_each(tab: BrowserTab, keys: [Str]) {
  for key in keys { tab.press(key) }
}

test "Ctrl+Z after an entry undoes it, though the page rewrote what was typed" {
  set_time_limit(120s)
  tab = open_real_tab()
  tab.focus(sale)
  press_each(tab, ["end", "backspace", "6", "0", "0", "space", "g", "enter"])
  expect tab.value(sale) == "600"
  press_each(tab, ["ctrl+z", "tab"])
  expect tab.value(sale) == "0" and tab.is_visible("Starter feed: Amount to make, 1,725 g")
}

test "Ctrl+Z empties a box that was just filled, and Ctrl+Shift+Z fills it again" {
  set_time_limit(120s)
  tab = open_real_tab()
  fill(tab, water, "9900")
  tab.press("ctrl+z")
  expect tab.value(water) == "" and tab.count(css(".note")) == 0
  tab.press("ctrl+shift+z")
  expect tab.value(water) == "9,900" and tab.is_focused(water)
}

const boxes: List<Text> = [sale, "Starter feed: Kept back for tomorrow", water]

// What she would expect: the numbers after each entry so far, which of those the sheet is at, and
// any entry that she's still typing.
data Expected {
  past: List<List<Text>> = [["0", "250", ""]],
  at: Int = 0,
  box: Int = 0,
  typing: (Text, Int?)? = none,
}

fn Expected.take_entry(edit self) {
  (_, some(grams)) = @typing.take() else return
  var numbers = @past[@at]
  numbers[@box] = grams.with_commas()
  @past = @past[..@at + 1] + [numbers]
  @at += 1
}

fn Expected.texts(self) -> List<Text> {
  var texts = @past[@at]
  if @typing is some((typed, _)) { texts[@box] = typed }
  texts
}

// Each is a way to write that weight, but for the last, which is turned down.
fn spellings(grams: Int) -> List<(Text, Int?)> {
  kilos = "{grams / 1_000}.{(grams % 1_000).zero_pad(3)} kg"
  [("{grams}", grams), ("{grams} g", grams), (kilos, grams), (" {grams}", grams), ("lots", none)]
}

test "whatever keys she presses, a box holds only what she typed or an earlier entry" {
  set_time_limit(240s)
  var rng = random.new(each(1, 2)), expected = Expected {}
  tab = open_real_tab()
  tab.focus(sale)
  for step in 1..=50 {
    match rng.below(10) {
      0..=2 => {
        (typed, grams) = spellings(step * 37)[rng.below(5)]
        tab.type(boxes[expected.box], typed)
        expected.typing = (typed, grams)
      }
      3 => {
        tab.press("enter")
        expected.take_entry()
      }
      4..=5 => {
        expected.take_entry()
        expected.box = (expected.box + 1 + rng.below(2)) % boxes.size
        tab.focus(boxes[expected.box])
      }
      6..=7 => {
        tab.press("ctrl+z")
        if expected.typing.take() is none { expected.at = max(0, expected.at - 1) }
      }
      8 => {
        tab.press("ctrl+shift+z")
        if expected.typing is none { expected.at = min(expected.past.size - 1, expected.at + 1) }
      }
      else => tab.press("ctrl+y")
    }

    expect boxes.map(box => tab.value(box)) == expected.texts()
  }
}

test "Ctrl+Z takes back just the typing, and then the entry before it, in every kind of box" {
  set_time_limit(120s)
  tab = open_real_tab()
  tab.click("Formulas")
  name = css("#name-2")
  fill(tab, name, "Ficelle ")
  box = each(name, "Ficelle: Water in the formula", "Add to Ficelle")
  held = tab.value(box)
  tab.type(box, "75")
  tab.press("ctrl+z")
  expect tab.value(box) == held and tab.value(name) == "Ficelle"
  tab.press("ctrl+z")
  expect tab.value(name) == "Baguette"
  press_each(tab, ["ctrl+shift+z", "tab"])
  expect tab.value(name) == "Ficelle" and tab.value(box) == held
}
