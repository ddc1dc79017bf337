import test_tabs { BrowserTab, css, open_tab }
import ./baker { fill }

with test_tabs

fn open_formulas() -> BrowserTab {
  tab = open_tab("/")
  tab.click("Formulas")
  tab
}

test "a wetter formula shows its hydration at once, and changes the sheet" {
  tab = open_formulas()
  fill(tab, "Baguette: Water in the formula", "72.3")

  // That's 72.3 + 12.5 parts of water, in 100 + 12.5 of flour.
  expect tab.texts(css("#formula-2 .hydration p .figure")) == ["72.3%", "75.4%"]
  fill(tab, "Rye sour: Margin to make", "10")
  fill(tab, "Starter feed: Margin to make", "0")
  tab.click("Production sheet")
  expect tab.is_visible("Baguette: White flour, 14,125 g")
  expect tab.is_visible("Rye sour: Amount to make, 5,448 g")
  expect tab.is_visible("Starter feed: Spare after any rescues, 0 g")
}

test "a new flour joins the other flours, and the stores" {
  tab = open_formulas()
  tab.type("Add to Baguette", "Spelt")
  tab.click("Spelt counts as flour")
  expect tab.texts(css("#formula-2 .ingredient"))[..3] == ["White flour", "Spelt", "Water"]
  expect tab.has_text(css(".flours"), "The flours come to 110%")
    and tab.value("Add to Baguette") == ""
  fill(tab, "Baguette: White flour in the formula", "90")
  expect tab.count(css(".flours")) == 0
  tab.click("Take Malt out of Baguette")
  tab.click("Production sheet")
  expect tab.is_visible("Stores: Spelt, 1,462 g") and not tab.has_text(css("#stores"), "Malt")
}

test "a new bread on a new levain reaches the feed" {
  tab = open_formulas()
  tab.click("Add a bread")
  expect tab.is_focused("Name of New bread")
  fill(tab, "Name of New bread", "Miche")
  tab.click("Add a levain")
  tab.click("Take White levain out of Miche")
  fill(tab, "Add to Miche", "new lev")
  fill(tab, "Name of New levain", "Stiff levain")
  tab.click("Production sheet")

  // Twelve loaves of 910 g and the scrapings are 11,170 g, of which 20 in 192.2 is levain.
  expect tab.is_visible("Miche: Stiff levain, 1,162 g")
  expect tab.texts(css(".accounts > div"))[3] == "To Stiff levain 138 g"
}

test "a name that's blank or taken is turned down" {
  tab = open_formulas()
  fill(tab, "Name of Baguette", each(" ", "rye SOUR"))
  expect tab.value("Name of Baguette") == "Baguette" and tab.count(css(".toast")) == 1
}

test "with every bread removed, the sheet says so and still feeds the starter" {
  tab = open_formulas()
  expect not tab.is_visible("Remove Rye sour")
  for bread in ["Country loaf", "Baguette", "Seeded tin", "Caraway rye", "Honey oat"] {
    tab.click("Remove {bread}")
    tab.click(css("dialog .danger"))
  }

  expect tab.is_visible("Remove Rye sour")
  tab.click("Production sheet")
  expect tab.has_text(css("#orders"), "There are no breads yet.")
    and tab.count(css(".nothing")) == 3
  expect tab.texts(css("#feed .weight")) == ["27 g", "132 g", "131 g", "290 g"]
}

test "a bread takes another shape" {
  tab = open_formulas()
  tab.type("Shape of Honey oat", "tin")
  expect tab.attribute(css("#formula-5 .crust"), "d")
    == tab.attribute(css("#formula-3 .crust"), "d")
}

test "names that differ in their accents are different things" {
  tab = open_formulas()

  // These are Vietnamese for coconut and pineapple.
  for (bread, fruit) in [("Baguette", "dừa"), ("Honey oat", "dứa")] {
    tab.type("Add to {bread}", fruit)
    tab.click("{fruit} counts as water")
    fill(tab, "Name of {bread}", "Bánh {fruit}")
    expect tab.is_visible("Take {fruit} out of Bánh {fruit}")
  }

  tab.click("Production sheet")
  expect tab.is_visible("Stores: dừa, 1,387 g") and tab.is_visible("Stores: dứa, 732 g")
}

test "a wide or unbreakable space is no part of a name" {
  tab = open_formulas()
  space = each("\u{3000}", "\u{a0}")
  fill(tab, "Name of Baguette", space)
  fill(tab, "Add to Honey oat", "Malt{space}")
  expect tab.value(css("#name-2")) == "Baguette" and tab.count(css(".flours")) == 0
}

test "starter and levains can't be added from the stores, and the box says why" {
  set_time_limit(120s)
  tab = open_formulas()
  (formula, name) = each(("Baguette", "starter"), ("Rye sour", "White levain"))
  lines = tab.texts(css(".ingredient"))
  fill(tab, "Add to {formula}", name)
  expect tab.texts(css(".ingredient")) == lines and tab.is_disabled("Undo")
  expect tab.is_visible(
    "“{name}” is made here, so it can’t come from the stores. A bread gets its starter through a levain."
  )
}

test "a soaker's name still adds the soaker that's made here" {
  tab = open_formulas()
  tab.type("Add to Baguette", "Seed soaker")
  expect not tab.has_text(css("#formula-2"), "come from the stores")
  tab.press("enter")
  expect tab.texts(css("#formula-2 .homemade")) == ["White levain", "Seed soaker"]
}

test "an ingredient that the formula has isn't offered again, in any capitals" {
  tab = open_formulas()
  tab.type("Add to Baguette", "salt")
  expect tab.is_visible("That’s here already, or can’t go in this.")
}
