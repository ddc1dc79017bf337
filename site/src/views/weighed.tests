import test_tabs { css, open_tab }
import ./baker { fill }

with test_tabs

test "a new day wipes the actual weights and puts the kept starter in the jar, once she agrees" {
  tab = open_tab("/")
  fill(tab, "Starter feed: Kept back for tomorrow", "300")
  fill(tab, "Baguette: Salt, actual", "400")
  fill(tab, "Baguette: Malt, actual", "73")
  fill(tab, "Rye sour: Water, actual", "2400")
  tab.click("Start a new day")
  tab.press("escape")
  expect tab.texts(css(".weighed a")) == ["Baguette", "Rye sour"]
  tab.click("Start a new day")
  tab.click("Start it")
  expect tab.count(css(".weighed a")) == 0 and tab.value("Baguette: Salt, actual") == ""
  expect tab.value("Starter feed: In the jar now") == "300"
}

test "a weighed load that leaves the sheet is pointed out, and comes back as it was" {
  tab = open_tab("/")
  fill(tab, "Country loaf, load 2: Salt, actual", "300")
  fill(tab, "Country loaf: Loaves ordered", "4")
  expect tab.has_text(css(".stranded"), "Load 2 of Country loaf has actual weights")
  fill(tab, "Country loaf: Loaves ordered", "47")
  expect tab.count(css(".stranded")) == 0
    and tab.value("Country loaf, load 2: Salt, actual") == "300"
}

test "kept starter that has gone into a levain isn't in tomorrow's jar" {
  tab = open_tab("/")

  // The feed gives 1,685 g, so 85 g is left even if the rye sour gets none.
  fill(tab, "White levain: Starter, actual", "1,600")
  tab.click("Start a new day")
  question = tab.texts(css("dialog"))[0]
  tab.click("Start it")
  expect tab.value("Starter feed: In the jar now") == "85" and question.contains("just 85 g")
}

test "with nothing kept back, a new day asks her to check the jar" {
  tab = open_tab("/")
  fill(tab, "Starter feed: Kept back for tomorrow", "0")
  tab.click("Start a new day")
  expect tab.has_text(css("dialog"), "write in what the jar holds")
  tab.click("Start it")
  expect tab.value("Starter feed: In the jar now") == "250"
}

test "a weight whose ingredient is taken out of the formula is pointed out" {
  tab = open_tab("/")
  fill(tab, "Baguette: White levain, actual", "4,000")
  tab.click("Formulas")
  tab.click("Take White levain out of Baguette")
  tab.click("Production sheet")
  expect tab.texts(css(".stranded")) == [
    "Baguette has an actual weight for something that’s no longer in its formula. It isn’t counted.",
  ]
}

test "however the book changes, a written weight is either in its box or pointed out" {
  set_time_limit(120s)
  box = each("Caraway rye: Caraway, actual", "Rye sour: Water, actual")
  tab = open_tab("/")
  fill(tab, box, "100")
  tab.click("Formulas")
  presses: List<Text> = each(
    ["Take Caraway out of Caraway rye"],
    ["Take Water out of Rye sour"],
    ["Remove Caraway rye"],
    ["Remove Caraway rye", "Remove Rye sour"],
  )
  for button in presses {
    tab.click(button)
    if button.starts_with("Remove") { tab.click(css("dialog .danger")) }
  }

  tab.click("Production sheet")
  expect (tab.count(css(".weighed a")), tab.count(css(".stranded")))
    == if tab.is_visible(box) { (1, 0) } else { (0, 1) }
}
