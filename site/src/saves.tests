// saves.json has games as they were first saved, and here is what they meant, worked out by hand.
// If one of these fails, people's links and saved games have changed their meaning, so mend the
// code and not the text.
import test_tabs { BrowserTab, css, open_blank_tab }
import ./steps {
  click_all, crosses, open_noon, open_saved, open_with_save, past_fatou, rehearse, stalls_with,
  stride_to, unveiled_bolts,
}

with test_tabs

test "a saved morning has its exits and its chalk, and can still be won" {
  tab = open_saved("/#morning-2027")
  expect tab.texts(css(".goal strong")) == ["pink fans", "108,000 francs"]
  expect tab.texts(css(".heard")) == [
    "Silent at Ama, Gifty. Then cried between Gifty and Hawa.",
    "Cried between Ama and Bisi.",
    "Let you go.",
  ]
  expect tab.is_visible("0 exits left") and stalls_with(tab, ".chalk") == [0, 6]
  stride_to(tab, "Hawa")
  expect tab.texts(css(".price")) == ["108,000 54,000 francs"]
  expect unveiled_bolts(tab) == [
    "pink cowries", "gold fish", "emerald swallows", "indigo suns", "turquoise suns", "indigo fish",
    "emerald ripples", "pink fans",
  ]
}

test "a noon that was saved as won is still won" {
  tab = open_saved("/#noon-2027")
  expect tab.texts(css(".heard")) == [
    "Silent at Bisi, Coco. Then cried between Fatou and Gifty.",
    "Silent at Coco, Dede, Gifty, Hawa. Then cried between Gifty and Kemi.",
    "Let you go. Silent at Ama, Bisi, Coco, Dede, Fatou, Gifty, Hawa.",
  ]
  expect tab.texts(css(".price, .whereabouts"))
    == ["66,000 33,000 francs", "The twin was under Efua’s counter."]
  expect unveiled_bolts(tab) == [
    "pink keys", "gold swallows", "indigo fish", "gold keys", "scarlet ripples", "violet ripples",
    "pink swallows", "pink fish", "indigo swallows", "indigo keys", "scarlet fans", "gold fish",
  ]
}

test "a dusk that was saved last, and as lost, opens by itself and is still lost" {
  tab = open_saved("/")
  expect tab.address() == "/#dusk-2027"
  expect tab.texts(css(".heard")) == [
    "Silent at Bisi, Coco. Then cried between Bisi and Gifty.",
    "Silent at Coco, Dede, Gifty, Hawa. Then cried between Hawa and Lami.",
    "Silent at Ama, Efua. Then cried between Efua and Fatou.",
    "Let you go. Silent at Dede, Hawa, Ife, Mansa.",
    "Silent at Jojo, Kemi. Then cried between Fatou and Kemi.",
  ]
  expect tab.texts(css(".price, .whereabouts"))
    == ["98,000 francs", "Fatou had only indigo cowries. The twin was under Gifty’s counter."]
  expect unveiled_bolts(tab) == [
    "emerald suns", "violet swallows", "turquoise ripples", "turquoise swallows", "turquoise suns",
    "indigo cowries", "indigo keys", "gold ripples", "gold fish", "violet fish", "gold swallows",
    "pink keys", "gold suns",
  ]
}

// Noon once allowed only four exits. `ending` is the rest of the saved entry.
fn open_four_exits(ending: Str) -> BrowserTab {
  move = `{"cloth":{"dye":"violet","motif":"fans"},"steps":[5,3,4,20]}`
  moves = List.filled(4, move).join(",")
  open_with_save(`[{"square":"noon","seed":1,"moves":[` + "{moves}],{ending}}]", "/#noon-1")
}

test "a noon that was saved with four exits and no stride has a fifth" {
  tab = open_four_exits(`"chalked":[]`)
  expect tab.is_visible("1 exit left")
  rehearse(tab, "gold cowries", past_fatou)
  tab.reload()
  expect tab.texts(css(".heard"))[4] == "Let you go. Silent at Ama, Bisi, Coco, Efua, Fatou."
  expect tab.is_visible("0 exits left")
}

test "a noon that was saved with four exits and a stride keeps its verdict, and has no fifth" {
  (stall, verdict, price) = each(
    (5, "She salutes you as an equal", "86,000 43,000 francs"),
    (1, "She keeps her crown", "86,000 francs"),
  )
  tab = open_four_exits(`"chalked":[],"accused":` + "{stall}")
  expect tab.texts(css(".verdict h2, .price")) == [verdict, price] and tab.count(css(".heard")) == 4
  expect tab.count(css(".waymark, #storm-off")) == 0
}

test "an old save's market that was only opened, or dropped, is still its square's, and is empty" {
  flag = each("false", "true")
  entry = `{"square":"noon","seed":9,"moves":[],"chalked":[],"is_forgotten":` + "{flag}}"
  tab = open_with_save("[{entry}," + `{"square":"dusk","seed":4,"chalked":[2]}]`, "/")
  tab.click("Chalk out Ama")
  tab.reload()
  expect tab.address() == "/#dusk-4" and stalls_with(tab, ".chalk") == [0, 2]
  tab.click("Noon")
  expect tab.address() == "/#noon-9" and tab.is_visible("5 exits left")
}

test "a save with an opened market, a washed one and a played one leads to each" {
  washed = `{"square":"morning","seed":1,"is_washed":true}`
  played = `{"square":"noon","seed":1,`
    + `"moves":[{"cloth":{"dye":"violet","motif":"fans"},"steps":[5,3,4,20]}],`
    + `"chalked":[1],"lookalike_chalk":[{"bolt":1,"stall":0}]}`
  tab = open_blank_tab()
  tab.store(:local, "opened", `[{"square":"dusk","seed":3}]`)
  tab.store(:local, "visits", "[{washed},{played}]")
  tab.visit("/")
  expect tab.address() == "/#dusk-3"
  tab.click("Morning")
  expect tab.address() == "/#morning-1" and tab.is_visible("3 exits left")
  tab.click("Noon")
  expect tab.address() == "/#noon-1"
  expect tab.texts(css(".heard")) == ["Silent at Bisi, Coco. Then cried between Bisi and Fatou."]
  expect crosses(tab) == ["Ama: emerald fans", "Bisi: the twin"]
}

// A tab that still runs an earlier build reads what this one writes.
test "a wash, an opened market and a game are written in the form that they've always had" {
  tab = open_noon()
  click_all(tab, ["Chalk out Ama", "Chalk out Ama", "Dusk", "Morning", "Chalk out Bisi", "Noon"])
  expect tab.stored(:local, "opened") == `[{"square":"noon","seed":1}]`
  expect tab.stored(:local, "visits")
    == "["
      + [
        `{"square":"noon","seed":1,"moves":[],"chalked":[],"lookalike_chalk":[],"is_washed":true}`,
        `{"square":"dusk","seed":1,"moves":[],"chalked":[],"lookalike_chalk":[],"is_washed":false}`,
        `{"square":"morning","seed":1,"moves":[],"chalked":[1],"lookalike_chalk":[],"is_washed":false}`,
      ].join(",")
      + "]"
}
