// How a made tub is shared once some of it is written in a box.
import test_tabs { BrowserTab, css, open_tab }
import ./baker { additions, fill, jar_on_a_new_day, shortage, weights }

with test_tabs

fn with_starter_in_the_white_levain() -> BrowserTab {
  tab = open_tab("/")
  tab.click("Mark as made: Starter feed")
  fill(tab, "White levain: Starter, actual", "1,138")
  tab
}

test "a late sale doesn't give out starter that's in a levain, or blame an overpour" {
  set_time_limit(120s)
  tab = with_starter_in_the_white_levain()
  fill(tab, "Starter feed: Starter to sell", "600")
  expect weights(tab, "6-1") == "5,692 5,692 1,138" and shortage(tab, "6-1") == []
  expect tab.texts(css("#bowl-6-1 .note p")) == ["What’s written is just as planned."]
  expect weights(tab, "7-1") == "2,686 2,418 0" and tab.count(css(".overdrawn")) == 0
  expect tab.texts(css(".accounts > div"))[1..6] == [
    "To sell 297 g",
    "Ordered, but not there to sell 303 g",
    "To White levain 1,138 g",
    "To Rye sour 0 g",
    "More than the feed can give −303 g",
  ]
}

test "a late order of bread doesn't spend the starter that's kept back" {
  set_time_limit(120s)
  tab = with_starter_in_the_white_levain()
  for grams in ["600", "0"] { fill(tab, "Starter feed: Starter to sell", grams) }

  fill(tab, "Caraway rye: Loaves ordered", "32")
  expect weights(tab, "7-1") == "5,195 4,675 297"
  tab.click("Mark as made: Rye sour")
  expect tab.texts(css(".done h3")) == ["Rye sour", "Starter feed"]
  expect jar_on_a_new_day(tab) == "250"
}

test "the other doughs share what an overpour leaves of a made levain, until it's undone" {
  set_time_limit(120s)
  tab = open_tab("/")
  tab.click("Mark as made: White levain")
  before = tab.texts(css("main section"))
  fill(tab, "Baguette: White levain, actual", "4,500")
  expect tab.is_visible("Baguette: White levain over the plan, 854 g")
  expect tab.texts(css("#bowl-2-1 .made")) == ["in the end 34,866 g"]
  expect ["1-1", "1-2", "3-1"].map(it => tab.texts(css("#bowl-{it} .weight"))[3])
    == ["2,406 g", "2,307 g", "1,829 g"]
  expect weights(tab, "5-1") == "7,696 4,464 1,440 3,210 308 192"
  expect not tab.has_text(css("main"), "overdrawn")
  tab.click("Undo this rescue")
  expect tab.texts(css("main section")) == before
}

// Each load of baguettes needs 2,065 g of levain, and has a share of 2,045 g.
fn short_of_levain() -> BrowserTab {
  tab = open_tab("/")
  tab.click("Mark as made: White levain")
  fill(tab, "Baguette: Loaves ordered", "90")
  tab
}

const levain = "Baguette, load 1: White levain, actual"

test "a box that's over its share but within its need is planned at what it holds" {
  set_time_limit(120s)
  tab = short_of_levain()
  fill(tab, levain, "2,060")
  expect weights(tab, "2-1") == "8,263 5,454 2,060 182 41"
  expect shortage(tab, "2-1") == ["Planned 5 g short of White levain."]
  expect tab.texts(css("#bowl-2-1 .note p")) == ["What’s written is just as planned."]
  expect tab.texts(css("#bowl-6-1 header p")) == ["10,422 g left, 0 g spare"]
  expect tab.texts(css("#bowl-6-1 .shortage"))
    == ["It’s 120 g short of what unmade bowls need, after what’s in their boxes."]
  tab.click("Baguette, load 1: White levain, 2,060 g")
  expect tab.texts(css("#sum-0 .line")) == ["White levain, actual 2,060 g", "= 2,060 g"]
}

test "a scoop that puts the bowl's flour over is undone by itself" {
  set_time_limit(120s)
  tab = short_of_levain()
  fill(tab, "Baguette, load 1: White flour, actual", "8,272")
  before = tab.texts(css("main section"))
  fill(tab, levain, "2,060")
  expect tab.is_visible("Baguette, load 1: White flour over the plan, 9 g")
  tab.click("Undo this rescue")
  expect tab.texts(css("main section")) == before and tab.value(levain) == ""
  expect tab.value("Baguette, load 1: White flour, actual") == "8,272"
}

test "a large scoop leaves the boxes before it over their shares, with nothing to add" {
  set_time_limit(120s)
  tab = open_tab("/")
  tab.click("Mark as made: White levain")
  fill(tab, "Honey oat: White levain, actual", "1,500")
  expect tab.is_visible("Honey oat: White levain to add, 28 g")
  fill(tab, "Seeded tin: White levain, actual", "1,850")
  fill(tab, "Baguette: White levain, actual", "4,500")
  expect tab.is_visible("Honey oat: White levain, 1,500 g") and additions(tab, "5-1") == []
  expect tab.is_visible("Seeded tin: White levain, 1,850 g")
  expect tab.is_visible("Country loaf, load 1: White levain, 2,365 g")
  expect tab.is_visible("Country loaf, load 2: White levain, 2,267 g")
  expect tab.texts(css("#bowl-6-1 header p")) == ["4,632 g left, 0 g spare"]
  expect shortage(tab, "6-1") == ["It’s 490 g short"]
}

test "a made soaker that a dough has overdrawn says so itself" {
  set_time_limit(120s)
  tab = open_tab("/")
  tab.click("Mark as made: Seed soaker")
  fill(tab, "Seeded tin: Seed soaker, actual", "3,700")
  expect tab.is_visible("Seeded tin: Seed soaker over the plan, 206 g")
  expect tab.is_visible("Seeded tin: Makes in the end, 22,855 g")
  expect tab.texts(css("#bowl-8-1 .shortage"))
    == ["It’s overdrawn, at −136 g. Doughs hold more than it can give, so the others get none."]
  expect tab.count(css(".overdrawn")) == 0
}
