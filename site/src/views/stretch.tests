// What an overpoured bowl's card says of a tub that other bowls go short of.
import test_tabs { BrowserTab, css, open_tab }
import ./baker { fill, shortage }

with test_tabs

const scoop = "Baguette: White levain, actual"

// The lines on a card that say whether a tub will stretch.
fn verdicts(tab: BrowserTab, bowl: Str, tub: Str = "White levain") -> List<Text> {
  tab.texts(css("#bowl-{bowl} .note p"))
    .filter(it => it.starts_with("{tub} w") and it.contains("stretch"))
}

fn with_the_levain_made() -> BrowserTab {
  tab = open_tab("/")
  tab.click("Mark as made: White levain")
  tab
}

test "a scoop that leaves other doughs short won't stretch, until it's undone" {
  set_time_limit(120s)
  tab = with_the_levain_made()
  fill(tab, scoop, "4,500")
  expect verdicts(tab, "2-1") == ["White levain won’t stretch: other bowls go 490 g short."]
  expect tab.count(css("#bowl-2-1 .fine")) == 0
  expect not tab.has_text(css("main"), "will stretch")
  tab.click(css("#bowl-2-1 .trouble .figure", text: "490 g"))
  tab.click("Follow it down to what I typed")
  expect tab.has_text(css(".sum .typed"), "You typed this")
  tab.click("Undo this rescue")
  expect not tab.has_text(css("main"), "stretch")
}

test "a made levain stretches to its last gram, and the warning outlasts its being overdrawn" {
  set_time_limit(120s)
  tab = with_the_levain_made()
  fill(tab, scoop, "4,010")
  expect verdicts(tab, "2-1") == ["White levain will stretch, with 0 g to spare."]
  fill(tab, scoop, "4,011")
  expect verdicts(tab, "2-1") == ["White levain won’t stretch: other bowls go 1 g short."]
  fill(tab, scoop, "13,000")
  expect verdicts(tab, "2-1") == ["White levain won’t stretch: other bowls go 8,472 g short."]
  expect shortage(tab, "6-1")[0] == "It’s overdrawn, at −518 g."
}

test "a bowl that goes short says only that, and its rescue doesn't count against the others" {
  set_time_limit(120s)
  tab = with_the_levain_made()
  fill(tab, "Seeded tin: Water, actual", "6,300")
  fill(tab, scoop, "4,500")
  expect verdicts(tab, "3-1")
    == ["White levain won’t stretch: this bowl goes 139 g short. Give it longer to rise."]
  expect verdicts(tab, "2-1") == ["White levain won’t stretch: other bowls go 490 g short."]
}

test "a made feed won't stretch if the other levain is planned short" {
  set_time_limit(120s)
  tab = open_tab("/")
  tab.click("Mark as made: Starter feed")
  fill(tab, "Rye sour: Starter, actual", "400")
  expect verdicts(tab, "7-1", tub: "Starter")
    == ["Starter won’t stretch: other bowls go 103 g short."]
}

test "with nothing marked, the starter won't stretch if the other levain can't be topped up" {
  set_time_limit(120s)
  tab = open_tab("/")
  fill(tab, "Rye sour: Starter, actual", "400")
  fill(tab, "White levain: Starter, actual", "1,035")
  expect verdicts(tab, "7-1", tub: "Starter")
    == ["Starter won’t stretch: other bowls go 103 g short."]
  expect verdicts(tab, "6-1", tub: "Starter") == [
    "Starter won’t stretch: this bowl goes 103 g short. The starter that’s kept back isn’t touched, so give it longer.",
  ]
}

test "all that the top-ups go short is added up" {
  set_time_limit(120s)
  tab = open_tab("/")
  fill(tab, scoop, "4,300")
  fill(tab, "Honey oat: White levain, actual", "1,300")
  fill(tab, "Seeded tin: White levain, actual", "1,700")
  expect ["2-1", "3-1", "5-1"].flat_map(bowl => verdicts(tab, bowl)) == [
    "White levain won’t stretch: other bowls go 290 g short.",
    "White levain won’t stretch: this bowl goes 62 g short. Give it longer to rise.",
    "White levain won’t stretch: this bowl goes 228 g short. Give it longer to rise.",
  ]
}

test "an overdrawn levain gets no verdict until a bowl goes short of it" {
  set_time_limit(120s)
  tab = open_tab("/")
  fill(tab, scoop, "4,500")
  expect tab.texts(css("#bowl-2-1 .overdrawn .figure")) == ["−490 g"]
  expect not tab.has_text(css("main"), "stretch")
  fill(tab, "Honey oat: White levain, actual", "1,200")
  expect tab.texts(css("#bowl-2-1 .overdrawn .figure")) == ["−162 g"]
  expect verdicts(tab, "2-1") == ["White levain won’t stretch: other bowls go 328 g short."]
}

test "a levain still stretches if it's only another rescue that goes short" {
  set_time_limit(120s)
  tab = open_tab("/")
  fill(tab, "Country loaf, load 1: Water, actual", "10,000")
  fill(tab, "Baguette: Water, actual", "10,560")
  expect verdicts(tab, "1-1") == ["White levain will stretch, with 0 g to spare."]
  expect verdicts(tab, "2-1")
    == ["White levain won’t stretch: this bowl goes 213 g short. Give it longer to rise."]
}

test "the working has a line for each bowl that's planned short, or can't be topped up" {
  set_time_limit(120s)
  tab = with_the_levain_made()
  fill(tab, scoop, "4,500")
  tab.click("White levain: Short in plans and top-ups, 490 g")
  expect tab.texts(css("#sum-0 .line")) == [
    "White levain short in the plan Country loaf, load 1 148 g",
    "+ White levain short in the plan Country loaf, load 2 142 g",
    "+ White levain short in the plan Seeded tin 112 g",
    "+ White levain short in the plan Honey oat 88 g",
    "= 490 g",
  ]
  tab.click("Not made after all: White levain")
  fill(tab, "Honey oat: White levain, actual", "1,200")
  expect tab.texts(css("#sum-0 .line"))
    == ["White levain short in the top-up Honey oat 328 g", "= 328 g"]
  tab.click(css("#sum-0 button.line"))
  expect tab.texts(css("#sum-1 .line"))
    == ["White levain 1,528 g", "− White levain in the end 1,200 g", "= 328 g"]
}

test "a bowl with nothing over gets no line, and one that's a gram over is warned" {
  set_time_limit(120s)
  tab = open_tab("/")
  fill(tab, "Country loaf, load 1: White flour, actual", "10,857")
  fill(tab, "Country loaf, load 2: White levain, actual", "2,449")
  expect not tab.has_text(css("main"), "White levain w")
  fill(tab, scoop, "4,300")
  fill(tab, "Honey oat: White levain, actual", "1,200")
  expect verdicts(tab, "1-1") == ["White levain won’t stretch: other bowls go 290 g short."]
  expect verdicts(tab, "1-2") == []
}

test "what the shop goes short isn't counted" {
  set_time_limit(120s)
  tab = open_tab("/")
  tab.click("Mark as made: Starter feed")
  fill(tab, "Rye sour: Starter, actual", "400")
  fill(tab, "Starter feed: Starter to sell", "1,200")
  expect tab.is_visible("Starter feed: Short for the shop, 165 g")
  expect verdicts(tab, "7-1", tub: "Starter")
    == ["Starter won’t stretch: other bowls go 1,138 g short."]
}

test "a bowl that goes short of its levain still says that others go short of its soaker" {
  set_time_limit(120s)
  tab = open_tab("/")
  fill(tab, "Seeded tin: Loaves ordered", "48")
  tab.click("Mark as made: Seed soaker")
  fill(tab, "Seeded tin, load 1: Seed soaker, actual", "5,000")
  expect verdicts(tab, "3-1")[0].starts_with("White levain won’t stretch: this bowl goes")
  expect verdicts(tab, "3-1", tub: "Seed soaker")
    == ["Seed soaker won’t stretch: other bowls go 1,366 g short."]
}

test "a soaker stretches once its own rescue has made more of it" {
  set_time_limit(120s)
  tab = open_tab("/")
  fill(tab, "Seeded tin: Water, actual", "6,500")
  expect verdicts(tab, "3-1", tub: "Seed soaker")
    == ["Seed soaker won’t stretch: this bowl goes 92 g short. The dough will be a little plainer."]
  fill(tab, "Seed soaker: Water, actual", "1,800")
  expect tab.texts(css("#bowl-8-1 .note p"))[1]
    == "That makes 196 g more than planned, which joins the spare."
  expect verdicts(tab, "3-1", tub: "Seed soaker")
    == ["Seed soaker will stretch, with 104 g to spare."]
}

test "a dough that draws on two tubs is told of each" {
  tab = open_tab("/")
  fill(tab, "Honey oat: Water, actual", "4,500")
  expect tab.texts(css("#bowl-5-1 .note p"))[1..] == [
    "That makes 260 g of spare dough, which is less than a loaf.",
    "White levain will stretch, with 341 g to spare.",
    "Oat porridge will stretch, with 17 g to spare.",
  ]
}
