import test_tabs { BrowserTab, css, open_tab, wait }
import ./steps { finished_noon, open_noon, open_with_entries, past_fatou, rehearse }

with test_tabs

fn messages(tab: BrowserTab) -> Int {
  wait(1s)
  tab.count(css("[data-kind]"), showing: "That link names no market.")
}

const links: List<(Text, Text, Int)> = [
  ("/#dusk-1000000", "/#noon-1", 1),
  ("/#midnight-3", "/#noon-1", 1),
  ("/#", "/#noon-1", 0),
  ("/#noon", "/#noon-1", 1),
  ("/", "/#noon-1", 0),
  ("/#noon-0", "/#noon-1", 1),
  ("/#dusk-999999", "/#dusk-999999", 0),
]

test "a link that names no market leads to the last one and says so, and no other link does" {
  open_noon().close()
  (link, address, expected) = links[each(0..links.size)]
  tab = open_tab(link)
  expect tab.address() == address and messages(tab) == expected
}

test "in a tab that's already open, the message is only ever about the latest link" {
  tab = open_noon()
  for (link, address, expected) in links {
    tab.visit(link)
    expect tab.address() == address and messages(tab) == expected
  }
}

test "a market is reached by its number, and Back returns to the game that was left" {
  tab = open_noon()
  rehearse(tab, "violet fans", past_fatou)
  for (typed, expected) in [("0", "/#noon-1"), ("", "/#noon-1"), ("77", "/#noon-77")] {
    tab.type("Market number", typed)
    tab.press("enter")
    expect tab.address() == expected
  }

  expect tab.is_visible("5 exits left")
  tab.back()
  expect tab.is_visible("4 exits left") and tab.value("Market number") == "1"
}

test "a number that was typed but not entered doesn't follow you to another square" {
  tab = open_noon()
  tab.type("Market number", "77")
  tab.click("Dusk")
  expect tab.address() == "/#dusk-1" and tab.value("Market number") == "1"
}

test "however you come to a market, the masthead names its square and its number" {
  tab = open_noon()
  for address in ["/#noon-2", "/#dusk-2", "/#morning-3", "/#morning-2"] { tab.visit(address) }
  for (way, square, seed) in [
    ("Noon", "Noon", "2"), ("Dusk", "Dusk", "2"), ("Back", "Noon", "2"), ("Back", "Morning", "2"),
    ("Back", "Morning", "3"), ("Dusk", "Dusk", "2"),
  ] {
    tab.type("Market number", "77")
    if way == "Back" { tab.back() } else { tab.click(way) }
    expect tab.address() == "/#{square.lower_ascii()}-{seed}"
    expect tab.texts(css("nav [aria-pressed=true]")) == [square]
    expect tab.value("Market number") == seed
  }
}

test "another market is the next that isn't finished, going round after the last" {
  tab = open_with_entries([1, 2, 4, 999_999].map(finished_noon), "/#noon-999999")
  tab.click("Another noon market")
  expect tab.address() == "/#noon-3"
}
