import test_tabs { css, open_tab }
import ./baker { fill, open_real_tab, press_in_place }
import ./slips { boxes, flour, salt, water }

with test_tabs

test "an overpour says what to add, what's spare and that the levain will stretch" {
  tab = open_tab("/")
  fill(tab, water, "10,000")
  expect tab.texts(css(".add"))
    == ["+949 g to 11,805 g", "+167 g to 2,083 g", "", "+223 g to 2,777 g", "+24 g to 305 g"]
  expect tab.texts(css("#bowl-1-1 .made")) == ["in the end 26,970 g"]
  expect tab.texts(css(".note p")) == [
    "Water went 805 g over. Take nothing out, and add what’s in red.",
    "That makes 2,168 g of spare dough, enough for 2 more loaves.",
    "White levain will stretch, with 141 g to spare.",
  ]
}

test "a bad overpour outruns the levain and the mixer" {
  tab = open_tab("/")
  fill(tab, water, "14400")
  expect tab.texts(css(".trouble")) == [
    "It’s now more than the mixer holds, so mix it in parts.",
    "White levain won’t stretch: this bowl goes 1,082 g short. Give it longer to rise.",
  ]
}

test "a second slip starts from what the first rescue put in the bowl" {
  tab = open_tab("/")
  fill(tab, water, "10000")
  tab.click("I’ve added these")
  expect tab.count(css(".add")) == 0 and tab.value(salt) == "305"
  fill(tab, salt, "308")
  expect tab.texts(css(".add > .figure")) == ["95 g", "17 g", "80 g", "23 g"]
}

test "a short pour is topped up, and an exact one needs nothing" {
  tab = open_tab("/")
  fill(tab, water, "9000")
  expect tab.texts(css(".add > .figure")) == ["195 g"]
  fill(tab, water, "9195")
  expect tab.texts(css(".note p")) == ["What’s written is just as planned."]
}

test "a levain's rescue leaves the kept-back starter alone" {
  tab = open_tab("/")
  fill(tab, "White levain: White flour, actual", "7000")
  expect tab.texts(css(".add > .figure")) == ["1,308 g", "42 g"]
  expect tab.has_text(css(".trouble"), "Starter won’t stretch: this bowl goes 220 g short.")
}

test "overpoured starter is flagged on every levain that shares it" {
  tab = open_tab("/")
  fill(tab, "Rye sour: Starter, actual", "297")
  expect tab.count(css(".overdrawn")) == 0
  fill(tab, "Rye sour: Starter, actual", "400")
  expect tab.texts(css(".overdrawn .figure")) == ["−103 g", "−103 g"]
  expect tab.count(css(".fine")) == 0
  expect tab.texts(css(".accounts .short")) == ["Overpoured, so the last levain goes short −103 g"]
}

test "a weight that's in the bowl stays there when the order shrinks" {
  tab = open_tab("/")
  fill(tab, "Baguette: White flour, actual", "14584")
  fill(tab, "Baguette: Loaves ordered", "70")

  // The formula asks for 3,497 g more in all, and the levain runs 102 g short of its part.
  expect tab.is_visible("Baguette: More than planned, 3,395 g")
}

test "words in a box are turned down" {
  tab = open_tab("/")
  fill(tab, water, "lots")
  expect tab.value(water) == "" and tab.has_text(css(".toast"), "Write whole grams")
}

test "a press on “I’ve added these” doesn't vouch for weights that changed under it" {
  set_time_limit(120s)
  tab = open_real_tab()
  fill(tab, water, "10000")
  tab.type(salt, "400")
  press_in_place(tab, "I’ve added these")
  expect tab.value(water) == "10,000" and tab.count(css(".add > .figure")) == 4
}

test "the working of an addition leads down to the overpour" {
  tab = open_tab("/")
  fill(tab, water, "10000")
  tab.click("Country loaf, load 1: White levain to add, 223 g")
  tab.click("Follow it down to what I typed")
  expect tab.value("What you typed") == "10,000"
}

test "spare dough only counts as whole loaves" {
  tab = open_tab("/")
  fill(tab, water, "9800")
  expect tab.texts(css(".note p"))[1]
    == "That makes 1,629 g of spare dough, enough for 1 more loaf."
}

test "emptying a box leaves its neighbors, and the same box of another load" {
  tab = open_tab("/")
  others = [salt, "Country loaf, load 2: Water, actual"]
  for box in others { fill(tab, box, "300") }

  fill(tab, water, "10000")
  fill(tab, water, "")
  for box in others { expect tab.value(box) == "300" }
}

test "a press on “I’ve added these” doesn't vouch for a top-up that she hasn't been shown" {
  set_time_limit(120s)
  tab = open_real_tab()
  fill(tab, water, "10,000")
  tab.type(flour, "9,000")
  press_in_place(tab, "I’ve added these")
  expect boxes(tab) == ["9,000", "", "10,000", "", ""]
  expect tab.is_visible("Country loaf, load 1: White flour to add, 2,805 g")
}

test "the flour that she added isn't taken for the overpour" {
  tab = open_tab("/")

  // At 66%, this takes exactly 15,000 g of flour, so the two are equally far ahead.
  fill(tab, "Baguette: Water, actual", "9,900")
  tab.click("I’ve added these")
  expect tab.texts(css(".note p"))[0] == "Water went 274 g over. There’s nothing more to add."
  tab.click("Baguette: More than planned, 805 g")
  tab.click("Follow it down to what I typed")
  expect tab.value("What you typed") == "9,900"
}
