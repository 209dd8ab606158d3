import test_tabs { css, open_tab }

with test_tabs

test "each square shows its own stalls, with bunting over every avenue between two" {
  tab = open_tab("/")
  expect tab.texts(css(".booth"))
    == ["Ama", "Bisi", "Coco", "Dede", "Efua", "Fatou", "Gifty", "Hawa"]
  expect tab.count(css(".bunting")) == 14
  tab.click("Noon")
  expect tab.count(css(".booth")) == 12 and tab.count(css(".bunting")) == 17
  tab.click("Dusk")
  expect tab.count(css(".booth")) == 13 and tab.count(css(".bunting")) == 26
}

test "the cloth in hand decides which bolts she's said to cry at" {
  tab = open_tab("/")
  expect tab.texts(css(".goal strong")) == ["violet swallows", "90,000 francs"]
  expect tab.texts(css(".feared li")) == ["the twin", "violet cowries"]
  expect tab.count(css(".harmless .swatch")) == 6
  tab.click("Pick up turquoise swallows")
  expect tab.texts(css(".feared li")) == ["the twin"]
  expect tab.count(css(".harmless .swatch")) == 7
}
