// Which markets are remembered. damage.tests, tabs.tests and lagging.tests have the rest of saving.
import json
import test_tabs { BrowserTab, css, open_tab }
import ./steps {
  click_all, crosses, finished_noon, open_noon, open_with_entries, past_fatou, rehearse,
  saved_games, set_off, stalls_with, stored, stride_to,
}

with test_tabs

// It's as if another tab had played 200 other markets.
fn push_out_noon_one(tab: BrowserTab) {
  tab.store(:local, "visits", "[{List.filled_by(200, i => finished_noon(i + 2)).join(",")}]")
}

test "a reload in the middle of a walk keeps the exit spent, and keeps the chalk" {
  tab = open_noon()
  tab.click("Chalk out Ife")
  set_off(tab, "violet fans", past_fatou)
  tab.visit("/")
  expect tab.address() == "/#noon-1"
  expect tab.texts(css(".heard")) == ["Silent at Bisi, Coco. Then cried between Bisi and Fatou."]
  expect tab.is_visible("4 exits left") and stalls_with(tab, ".chalk") == [8]
}

test "the game goes on when nothing can be saved" {
  tab = open_noon()
  tab.set_storage_full(true)
  rehearse(tab, "violet fans", past_fatou)
  stride_to(tab, "Fatou")
  tab.click("Another noon market")
  expect tab.address() == "/#noon-2"
}

test "an exit that couldn't be saved stays when the tab returns, and is saved by the next move" {
  tab = open_noon()
  rehearse(tab, "violet fans", past_fatou)
  tab.set_storage_full(true)
  rehearse(tab, "gold cowries", past_fatou)
  tab.hide()
  tab.show()
  expect tab.is_visible("3 exits left")
  tab.set_storage_full(false)
  tab.click("Chalk out Ama")
  tab.reload()
  expect tab.is_visible("3 exits left") and crosses(tab) == ["Ama: the twin"]
}

test "200 played markets are remembered, and one more forgets the one that was left longest ago" {
  tab = open_with_entries(List.filled_by(200, i => finished_noon(i + 1)), "/#noon-1")
  tab.visit("/#noon-201")
  click_all(tab, ["Leave by Kola Gate", "An outrage! Storm off"])
  for (seed, is_finished) in [(201, false), (1, true), (3, true), (200, true), (2, false)] {
    tab.visit("/#noon-{seed}")
    expect tab.is_visible(css(".verdict")) == is_finished
  }
}

test "markets that are only opened push none out, and are still where you come back to" {
  tab = open_with_entries(
    [finished_noon(2027)] + List.filled_by(199, i => finished_noon(i + 1)),
    "/",
  )
  games = stored(tab)
  for address in ["/#morning-1", "/#morning-2", "/#dusk-9", "/"] { tab.visit(address) }
  expect games.size == 200 and stored(tab)[..200] == games and tab.address() == "/#dusk-9"
  tab.click("Morning")
  expect tab.address() == "/#morning-2"
  tab.click("Chalk out Ama")
  expect stored(tab)
    == games[1..]
      + [Visit { square: :dusk, seed: 9 }, Visit { square: :morning, seed: 2, chalked: [0] }]
}

test "a square's last market, once forgotten, is still its button's and stays in its own tab" {
  games: List<Text> = [saved_games()[0]] + List.filled_by(199, i => finished_noon(i + 1))
  one = open_with_entries(games, "/#morning-2027")

  // It's as if the others had all been opened since.
  one.store(:local, "opened", none)
  other = open_tab("/#dusk-1")
  click_all(other, ["Chalk out Ama", "Chalk out Ama"])
  expect one.count(css(".heard")) == 3
  other.click("Morning")
  expect other.address() == "/#morning-2027" and other.count(css(".heard")) == 0
}

test "a finished market outlasts 200 that were only opened" {
  only_opened = List.filled_by(199, i => json.encode(Visit { square: :dusk, seed: i + 1 }))
  tab = open_with_entries([finished_noon(2027)] + only_opened, "/#dusk-200")
  tab.visit("/#noon-2027")
  expect tab.is_visible(css(".verdict"))
}

test "a game stays on the screen when another tab pushes it out of the 200, and is saved again" {
  tab = open_noon()
  rehearse(tab, "violet fans", past_fatou)
  push_out_noon_one(tab)
  expect tab.is_visible("4 exits left")
  tab.click("Chalk out Ama")
  tab.reload()
  expect tab.is_visible("4 exits left")
}

test "a game that was dropped from the 200 stays on the screen, though another tab opens its market" {
  tab = open_noon()
  rehearse(tab, "violet fans", past_fatou)
  push_out_noon_one(tab)
  other = open_noon()
  for step in ["Ask your niece", "Dusk", "Chalk out Ama"] {
    other.click(step)
    expect tab.is_visible("4 exits left")
  }
}
