// What a bowl is told to add when its tub can't give all that's planned.
import test_tabs { BrowserTab, css, open_tab }
import ./baker { additions, fill, jar_on_a_new_day }

with test_tabs

const starter = "White levain: Starter, actual"

// The feed has 1,035 g left for the white levain, which is planned at 1,138 g.
fn after_overpouring_the_rye_sour(to_sell: Str) -> BrowserTab {
  tab = open_tab("/")
  fill(tab, "Starter feed: Starter to sell", to_sell)
  fill(tab, "Rye sour: Starter, actual", "400")
  tab
}

test "a top-up gets none of the shop's starter, and a levain that goes short can be marked" {
  set_time_limit(120s)
  tab = after_overpouring_the_rye_sour("600")
  fill(tab, starter, "1,000")
  expect additions(tab, "6-1") == ["", "", "+35 g to 1,035 g"]
  expect tab.is_visible("White levain: Starter short, 103 g")
  fill(tab, starter, "1,035")
  expect additions(tab, "6-1") == []
    and tab.texts(css("#bowl-6-1 .note p")) == [
      "Nothing is over, and there’s nothing more to add.",
      "Starter won’t stretch: this bowl goes 103 g short. The starter that’s kept back isn’t touched, so give it longer.",
    ]
  expect tab.texts(css("#bowl-6-1 .made")) == ["in the end 12,419 g"]
  expect tab.texts(css(".accounts > div"))[1..5]
    == ["To sell 600 g", "To White levain 1,035 g", "To Rye sour 400 g", "Spare, for a rescue 0 g"]
  expect tab.count(css(".overdrawn")) == 0
  tab.click("Mark as made: White levain")
  expect tab.texts(css(".done h3")) == ["White levain", "Starter feed"]
  expect tab.is_visible("White levain: Amount made, 12,419 g")
}

test "a rescue's top-up gets none of the starter that's kept back" {
  set_time_limit(120s)
  tab = after_overpouring_the_rye_sour("0")
  fill(tab, starter, "1,035")
  fill(tab, "White levain: Water, actual", "6,000")
  expect additions(tab, "6-1") == ["+308 g to 6,000 g", "", ""]
  expect tab.is_visible("White levain: Starter short, 165 g")
  tab.click(css("#bowl-6-1 button", text: "I’ve added these"))
  expect jar_on_a_new_day(tab) == "250"
}

test "doughs are topped up in the sheet's order, and what they go short isn't overdrawn" {
  set_time_limit(120s)
  tab = open_tab("/")
  planned = tab.texts(css(".weight"))
  fill(tab, "Baguette: White levain, actual", "4,500")
  fill(tab, "Honey oat: White levain, actual", "1,200")
  expect additions(tab, "5-1") == [] and tab.is_visible("Honey oat: White levain short, 328 g")
  expect tab.texts(css("#bowl-5-1 .overdrawn .figure")) == ["−162 g"]
  expect tab.texts(css(".weight")) == planned
  fill(tab, "Baguette: White levain, actual", "4,300")
  fill(tab, "Honey oat: White levain, actual", "1,300")
  fill(tab, "Seeded tin: White levain, actual", "1,700")
  expect additions(tab, "3-1") == ["", "", "", "+179 g to 1,879 g", "", ""]
  expect tab.is_visible("Seeded tin: White levain short, 62 g")
  expect additions(tab, "5-1") == [] and tab.is_visible("Honey oat: White levain short, 228 g")
}

test "the working of a top-up shows what the bowls hold, and the top-ups before it" {
  set_time_limit(120s)
  tab = open_tab("/")
  for (bread, grams) in [("Baguette", "4,100"), ("Honey oat", "1,300"), ("Seeded tin", "1,900")] {
    fill(tab, "{bread}: White levain, actual", grams)
  }

  tab.click("Honey oat: White levain in the end, 1,438 g")
  tab.click(css("#sum-0 button", text: "White levain for the top-up 138 g"))
  expect tab.texts(css("#sum-1 .sum > .line")) == [
    "Left for top-ups White levain 179 g",
    "− White levain for the top-up Seeded tin 41 g",
    "at least Nothing 0 g",
    "at most White levain under the plan 228 g",
  ]
  tab.click(css("#sum-1 button", text: "Left for top-ups White levain 179 g"))
  expect tab.texts(css("#sum-2 .amount")).join(" ").replace(" g", "")
    == "12,522 40 0 2,554 2,449 4,100 1,900 1,300 179"
}

test "a bowl that's over in one box can still end below its plan" {
  set_time_limit(120s)
  tab = open_tab("/")
  fill(tab, "Baguette: White levain, actual", "4,500")
  fill(tab, "Honey oat: White levain, actual", "1,200")
  fill(tab, "Honey oat: Water, actual", "4,440")
  expect tab.texts(css("#bowl-5-1 .note p"))[1].ends_with("g, which is still less than planned.")
}

test "a levain that goes short of starter is overdrawn for its doughs, and no plan moves" {
  set_time_limit(120s)
  tab = open_tab("/")
  planned = tab.texts(css(".weight"))
  fill(tab, "Rye sour: Starter, actual", "900")
  fill(tab, starter, "535")
  expect tab.has_text(css("#bowl-7-1"), "Starter won’t stretch: other bowls go 603 g short.")
  expect tab.has_text(css("#bowl-6-1"), "Starter won’t stretch: this bowl goes 603 g short.")
  expect tab.is_visible("White levain: Makes in the end, 11,919 g")
  for dough in ["1-1", "1-2", "2-1", "3-1", "5-1"] {
    expect tab.texts(css("#bowl-{dough} .overdrawn"))
      == ["White levain is overdrawn, at −239 g. The last dough that’s weighed will go short."]
  }

  expect tab.texts(css(".weight")) == planned
}
