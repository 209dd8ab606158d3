import test_tabs { BrowserTab, css, open_tab }
import ../steps {
  click_all, crosses, open_noon, open_saved, past_fatou, rehearse, stride_to, traced,
}

with test_tabs

fn worked_on(tab: BrowserTab) -> List<Text> { tab.texts(css(".bolts [aria-pressed=true]")) }

fn draw_four_crosses(tab: BrowserTab) {
  click_all(tab, [
    "Chalk out Ama",
    "Work on emerald fans",
    "Chalk out emerald fans at Ama",
    "Chalk out emerald fans at Bisi",
    "Work on scarlet cowries",
    "Chalk out scarlet cowries at Lami",
  ])
}

const lookalike_crosses: List<Text> = [
  "Ama: emerald fans",
  "Bisi: emerald fans",
  "Lami: scarlet cowries",
]

const four_crosses: List<Text> = ["Ama: the twin"] + lookalike_crosses

test "the telling bolts are those that the panel lists for her finest" {
  (market, bolts) = each(("morning-1", 2), ("noon-1", 3), ("dusk-7", 3))
  tab = open_tab("/#{market}")
  expect tab.texts(css(".bolts button")) == tab.texts(css(".feared li"))
  expect tab.count(css(".bolts button")) == bolts and worked_on(tab) == ["the twin"]
}

test "every bolt's chalk is shown, shared and saved, but the chosen bolt is one tab's" {
  (one, other) = (open_noon(), open_noon())
  other.click("Work on emerald fans")
  draw_four_crosses(one)
  expect crosses(one) == four_crosses and crosses(other) == four_crosses
  expect worked_on(one) == ["scarlet cowries"] and worked_on(other) == ["emerald fans"]
  one.reload()
  expect crosses(one) == four_crosses and worked_on(one) == ["the twin"]
  one.click("Ask your niece")
  expect crosses(one) == lookalike_crosses and crosses(other) == lookalike_crosses
}

test "two tabs that take turns to chalk one stall keep each other's crosses" {
  (one, other) = (open_noon(), open_noon())
  other.click("Work on emerald fans")
  one.click("Chalk out Ama")
  expect other.attribute("Chalk out emerald fans at Ama", "aria-pressed") == "false"
  other.click("Chalk out emerald fans at Ama")
  one.click("Chalk out Ama")
  expect crosses(one) == ["Ama: emerald fans"] and crosses(other) == ["Ama: emerald fans"]
  expect other.attribute("Chalk out emerald fans at Ama", "aria-pressed") == "true"
  other.click("Chalk out emerald fans at Ama")
  expect crosses(one).is_empty()
}

test "the chosen bolt and the cloth in hand leave each other alone" {
  tab = open_noon()
  click_all(tab, ["Pick up violet fans", "Pass between Bisi and Coco", "Work on scarlet cowries"])
  expect tab.attribute("Pick up violet fans", "aria-pressed") == "true"
  expect traced(tab) == [(2, 0), (2, 1)]
  rehearse(tab, "emerald fish", ["Leave by Kola Gate"])
  expect worked_on(tab) == ["scarlet cowries"]
  expect tab.has_text(css(".notebook p"), "it hasn’t got scarlet cowries.")
}

test "a market with only a look-alike's chalk is remembered, and opens with the twin chosen" {
  tab = open_noon()
  click_all(tab, ["Work on scarlet cowries", "Chalk out scarlet cowries at Lami", "Morning"])
  expect worked_on(tab) == ["the twin"] and crosses(tab).is_empty()
  for address in ["/#noon-2", "/#noon-1"] { tab.visit(address) }
  expect crosses(tab) == ["Lami: scarlet cowries"]
}

test "all chalk goes at the unveiling, and is washed with the square" {
  tab = open_noon()
  draw_four_crosses(tab)
  rehearse(tab, "violet fans", past_fatou)
  expect crosses(tab) == four_crosses
  stride_to(tab, "Fatou")
  expect crosses(tab).is_empty() and worked_on(tab) == ["scarlet cowries"]
  tab.click("Wash the square and replay")
  expect crosses(tab).is_empty() and worked_on(tab) == ["the twin"]
  tab.reload()
  expect crosses(tab).is_empty()
}

test "an old save's chalk is all the twin's" {
  expect crosses(open_saved("/#morning-2027")) == ["Ama: the twin", "Gifty: the twin"]
}
