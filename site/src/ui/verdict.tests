import test_tabs { css, wait }
import ../steps { open_dusk_seven, open_noon, past_fatou, rehearse, stalls_with, stride_to }

with test_tabs

test "deducing the twin halves the price, and every bolt is shown" {
  tab = open_noon()
  for cloth in ["scarlet suns", "violet fans"] { rehearse(tab, cloth, past_fatou) }
  stride_to(tab, "Fatou")
  expect tab.texts(css(".verdict p")) == [
    "86,000 43,000 francs",
    "The twin was under Fatou’s counter.",
    "You left nothing to luck, and used 2 of your 5 exits.",
  ]
  expect tab.is_visible("Half price!") and tab.count(css(".saluting")) == 1
  expect stalls_with(tab, ".radiance") == [5] and tab.count(css(".bolt")) == 12
  expect tab.attribute(css("#stall-10 .bolt"), "data-print") == "scarlet cowries"

  // The look-alikes are drawn larger than the harmless bolts.
  expect stalls_with(tab, ".bolt > [transform*='scale(1.8)']") == [9, 10]
}

test "a lucky guess halves the price too, and is called what it is" {
  tab = open_noon()
  stride_to(tab, "Fatou")
  expect tab.is_visible("43,000 francs")
  expect tab.is_visible("It was a lucky guess, since 12 stalls could still have had it.")
}

test "a wrong stride costs the full price, and ends the game" {
  tab = open_noon()
  rehearse(tab, "scarlet suns", past_fatou)
  stride_to(tab, "Bisi")
  expect tab.texts(css(".verdict p")) == [
    "86,000 francs",
    "Bisi had only turquoise ripples. The twin was under Fatou’s counter.",
    "What you’d heard had already ruled Bisi out.",
    "Zuzu says: The twin can’t be at Bisi, by exit 1. Suppose that Bisi had the twin. Then in exit 1, with scarlet suns, she’d have cried out as you passed Bisi. But she was silent there.",
    "Ama, Dede, Efua, Fatou, Gifty, Hawa, Ife, Jojo, Kemi or Lami could still have had the twin.",
  ]
  expect tab.count(css(".scene button, .saluting")) == 0
}

test "after a guess, the verdict names the stalls that were still possible" {
  tab = open_noon()
  rehearse(tab, "violet fans", past_fatou)
  stride_to(tab, "Fatou")
  expect tab.texts(css(".reasoning, .evidence, .suspects")) == [
    "It was a lucky guess, since 10 stalls could still have had it.",
    "Ama, Dede, Efua, Fatou, Gifty, Hawa, Ife, Jojo, Kemi or Lami could still have had the twin.",
  ]
}

test "a fair guess needs no evidence" {
  tab = open_dusk_seven()
  stride_to(tab, "Bisi")
  expect tab.texts(css(".reasoning, .evidence, .suspects")) == [
    "It was a fair guess, since 3 stalls could still have had it.",
    "Bisi, Coco or Hawa could still have had the twin.",
  ]
}

test "a stall that was ruled out gets her reasons about the twin, whichever bolt is chosen" {
  tab = open_dusk_seven()
  tab.click("Work on indigo suns")
  stride_to(tab, "Mansa")
  wait(5s)
  expect tab.texts(css(".price, .evidence")) == [
    "132,000 francs",
    "Zuzu says: The twin can’t be at Mansa, by exits 1 and 2. Suppose that Mansa had the twin. Exit 1’s cry would need indigo suns at Bisi or Coco. Exit 2’s cry would need indigo suns at Hawa, since she’d been silent at Lami. So indigo suns would have to be at Bisi or Coco, and also at Hawa. But no bolt can be in two places.",
  ]
}

test "a finished market can be shared, left for the next, or played again" {
  tab = open_noon()
  stride_to(tab, "Fatou")
  tab.click("Dare a friend")
  expect tab.copied()?.ends_with("/#noon-1") == true
  for (button, expected) in [
    ("On to the dusk market", "/#dusk-1"),
    ("Another noon market", "/#noon-2"),
  ] {
    tab.click(button)
    expect tab.address() == expected and tab.count(css(".bolt")) == 0
    tab.back()
  }

  tab.click("Wash the square and replay")
  tab.reload()
  expect tab.is_visible("5 exits left") and tab.count(css(".bolt")) == 0
}

test "a loss doesn't lead on to a harder square, and nor does a win at dusk" {
  always_offered: List<Text> = ["Wash the square and replay", "Dare a friend"]
  tab = open_noon()
  stride_to(tab, "Ama")
  expect tab.texts(css(".whereabouts"))
    == ["Ama had only turquoise keys. The twin was under Fatou’s counter."]
  expect tab.texts(css(".verdict button")) == ["Another noon market"] + always_offered

  tab.visit("/#dusk-7")
  stride_to(tab, "Hawa")
  wait(5s)
  expect tab.texts(css(".price strong")) == ["66,000 francs"]
  expect tab.texts(css(".verdict button")) == ["Another dusk market"] + always_offered
  tab.click("Dare a friend")
  expect tab.is_visible("The link to this market is copied. It doesn’t show your answer.")
}

test "a win leads on to the harder square's last market, or to the next if that's finished" {
  (is_finished, address, left) =
    each((false, "/#dusk-7", "3 exits left"), (true, "/#dusk-8", "5 exits left"))
  tab = open_dusk_seven()
  if is_finished { stride_to(tab, "Bisi") }
  tab.click("Noon")
  stride_to(tab, "Fatou")
  tab.click("On to the dusk market")
  expect tab.address() == address and tab.is_visible(left)
}
