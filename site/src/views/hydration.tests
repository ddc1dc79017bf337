import json
import random
import test_tabs { BrowserTab, css, open_tab }
import ../rules/drawn_days { Act, Choice, bowl_for, counting, edits_for }
import ../rules/formulas { Template }
import ../rules/sample { country, rye, rye_sour }
import ../rules/sample_days { sample_after }
import ../working/audit { hydrations_of }
import ./baker { fill }

with test_tabs

test "a levain of half flour and half water makes a dough wetter than it's poured" {
  tab = open_tab("/")
  expect tab.texts(css("#bowl-1-1 .tucked")) == ["holds 1,277 g flour and 1,277 g water"]

  // That's 9,195 + 1,277 g of water, in 10,856 + 1,916 + 1,277 g of flour.
  expect tab.texts(css("#bowl-1-1 .hydration .figure"))
    == ["14,049 g", "10,472 g", "72.0%", "74.5%"]
}

test "the starter inside a levain is traced too, and the bars are to scale" {
  tab = open_tab("/")

  // The 5,104 g of sour has 2,552 + 128 g of flour and 2,297 + 127 g of water.
  expect tab.texts(css("#bowl-4-1 .tucked")) == ["holds 2,581 g flour and 2,335 g water"]
  expect tab.is_visible("Caraway rye: True hydration, 76.7%")
  expect tab.attribute(css("#bowl-4-1 .bar-flour .hatched"), "style") == "width: 25%;"
  expect tab.attribute(css("#bowl-4-1 .bar-water :first-child"), "style") == "width: 53%;"
}

test "an odd weight of levain isn't said to hold more than it weighs" {
  tab = open_tab("/")
  expect tab.is_visible("Country loaf, load 2: White levain, 2,449 g")
  expect tab.texts(css("#bowl-1-2 .tucked")) == ["holds 1,225 g flour and 1,224 g water"]
}

test "a soaker brings water but no flour, and has no hydration of its own" {
  tab = open_tab("/")
  expect tab.texts(css("#bowl-5-1 .tucked"))[1] == "holds 2,064 g water"
  expect tab.texts(css("#bowl-5-1 .hydration p .figure")) == ["58.0%", "86.4%"]
  expect tab.count(css("#soakers .hydration")) == 0
}

test "a rescue that goes short of levain changes the true hydration" {
  tab = open_tab("/")
  fill(tab, "Country loaf, load 1: Water, actual", "14400")

  // That's 14,400 + 1,459 g of water, in 20,000 + 1,459 g of flour.
  expect tab.texts(css("#bowl-1-1 .hydration p .figure")) == ["72.0%", "73.9%"]
}

test "a scoop of a levain that grew in a rescue holds what it did before" {
  tab = open_tab("/")
  fill(tab, "White levain: White flour, actual", "7000")
  expect tab.texts(css("#bowl-1-1 .tucked")) == ["holds 1,277 g flour and 1,277 g water"]
}

fn on_card(tab: BrowserTab, formula: Int) -> List<Text> {
  tab.texts(css("#formula-{formula} .hydration p .figure"))
}

test "a rescue that goes short changes its bowl's hydration, and not its formula's" {
  tab = open_tab("/")
  fill(tab, "Baguette: Water, actual", "10,560")
  fill(tab, "Country loaf, load 1: Water, actual", "12,000")
  expect tab.is_visible("Country loaf, load 1: True hydration, 74.0%")
  tab.click("Formulas")
  expect on_card(tab, country) == ["72.0%", "74.5%"]
}

test "a bread and its levain show their hydration whatever is ordered" {
  tab = open_tab("/")
  fill(tab, "Caraway rye: Loaves ordered", each("0", "1", "16"))
  tab.click("Formulas")
  expect on_card(tab, rye) == ["72.0%", "76.7%"] and on_card(tab, rye_sour) == ["90.0%", "90.5%"]
}

test "on any day, each card's hydration is what its percentages come to" {
  set_time_limit(120s)
  var rng = random.new(each(0..6))
  var today = sample_after([])
  acts: List<Act> = [
    :add_line, :remove_line, :remove_formula, :set_any, :set_any_to_most,
    :write(:all, counting(0, 255)), :write_any_weight,
  ]
  for template in Template.all {
    today.apply(:add_formula(template))
    for act in acts {
      picks = List.filled_by(4, _ => u8(rng.below(256)))
      number: u32 = if act == :write_any_weight { 9_000 } else { picks[3] }
      choice = Choice { bowl: picks[0], row: picks[1], size: picks[2], number }
      today = today.after(edits_for(today, bowl_for(today, :all, choice), act, choice))
    }
  }

  tab = open_tab("/")
  tab.click("Formulas")
  tab.store(:unsent, "day", json.encode(today))
  book = today.book
  for (id, lines) in book.breads.map(it => (it.id, it.lines))
      + book.preps.map(it => (it.id, it.lines)) {
    expected = hydrations_of(book, lines).map(it => "{(it / 10).with_commas()}.{it % 10}%")
    expect on_card(tab, id) == expected
  }
}

test "both figures on a card open down to percentages that she typed" {
  tab = open_tab("/")
  fill(tab, "Caraway rye: Loaves ordered", "0")
  tab.click("Formulas")
  tab.click("Caraway rye, formula: True hydration, 76.7%")

  // Its 65% of sour is 105 parts of flour and 95 of water, in 200.
  expect tab.texts(css(".sum > .line")) == ["Water in all 102.875%", "÷ Flour in all 134.125%"]
  tab.click(css(".sum button", text: "÷ Flour in all 134.125%"))
  tab.click(css(".sum button", text: "+ Flour inside Rye sour 34.125%"))
  expect tab.texts(css("#sum-2 .sum > .line .amount")) == ["65%", "105%", "200%"]
  tab.click("Follow it down to what I typed")
  expect tab.value("What you typed") == "65"
  tab.click("Caraway rye, formula: Hydration as poured, 72.0%")
  tab.click("Follow it down to what I typed")
  expect tab.value("What you typed") == "72"
}
