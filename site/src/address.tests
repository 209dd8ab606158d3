import test_tabs { BrowserTab, css, open_tab, wait }
import ./steps { open_noon }

with test_tabs

fn messages(tab: BrowserTab) -> Int {
  wait(1s)
  tab.count(css("[data-kind]"), showing: "That link names no market.")
}

const links: List<(Text, Text, Int)> = [
  ("/#dusk-1000000", "/#noon-1", 1),
  ("/#midnight-3", "/#noon-1", 1),
  ("/#", "/#noon-1", 0),
  ("/#noon", "/#noon-1", 1),
  ("/", "/#noon-1", 0),
  ("/#noon-0", "/#noon-1", 1),
  ("/#dusk-999999", "/#dusk-999999", 0),
]

test "a link that names no market leads to the last one and says so, and no other link does" {
  open_noon().close()
  (link, address, expected) = links[each(0..links.size)]
  tab = open_tab(link)
  expect tab.address() == address and messages(tab) == expected
}

test "in a tab that's already open, the message is only ever about the latest link" {
  tab = open_noon()
  for (link, address, expected) in links {
    tab.visit(link)
    expect tab.address() == address and messages(tab) == expected
  }
}
