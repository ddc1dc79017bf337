import test_tabs { css, open_tab }

with test_tabs

test "the sheet runs from the orders back to tonight's feed" {
  tab = open_tab("/")
  expect tab.texts(css("#loads h3")) == [
    "Country loaf, load 1",
    "Country loaf, load 2",
    "Baguette",
    "Seeded tin",
    "Caraway rye",
    "Honey oat",
  ]
  expect tab.texts(css("#bowl-1-2 header p")) == ["divide 23 × 1,023 g"]
  expect tab.texts(css("#bowl-1-2 .weight"))
    == ["10,408 g", "1,837 g", "8,816 g", "2,449 g", "269 g", "23,779 g"]
  expect tab.texts(css("#bowl-1-2 .percent")) == ["85%", "15%", "72%", "20%", "2.2%", "194.2%"]
  expect tab.texts(css("#soakers tfoot .weight")) == ["3,604 g", "3,315 g"]
  expect tab.texts(css("#levains tfoot .weight")) == ["12,522 g", "5,104 g"]
  expect tab.texts(css("#feed .weight")) == ["157 g", "784 g", "784 g", "1,725 g"]
}
