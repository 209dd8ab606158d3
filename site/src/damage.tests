// A save that can't be read, in whole or in part.
import json
import test_tabs { css, open_blank_tab, wait }
import ./rules/visit { Visit }
import ./steps {
  open_noon, open_with_entries, open_with_save, past_fatou, rehearse, saved, saved_games, stored,
}

with test_tabs

// The places in an entry where any JSON at all may be found.
table Damage | entry: Str {
  whole      | "?"
  square     | `{"square":?,"seed":7}`
  seed       | `{"square":"noon","seed":?}`
  moves      | `{"square":"noon","seed":7,"moves":?}`
  cloth      | `{"square":"noon","seed":7,"moves":[{"cloth":?,"steps":[]}]}`
  accused    | `{"square":"noon","seed":7,"accused":?}`
  chalked    | `{"square":"noon","seed":7,"chalked":?}`
  lookalikes | `{"square":"noon","seed":7,"lookalike_chalk":?}`
  cross      | `{"square":"noon","seed":7,"lookalike_chalk":[{"bolt":?,"stall":0}]}`
  repeated   | `{"square":"noon","seed":7,"seed":?}`
}

test "a bad link and a damaged save lead to the first market" {
  tab = open_blank_tab()
  tab.store(:local, "visits", "[oops")
  tab.visit("/#midnight-3")
  expect tab.address() == "/#morning-1" and tab.is_visible("3 exits left")
}

test "a save that isn't a list starts afresh" {
  tab = open_with_save(each("", "7", `"noon"`, `{"square":"noon","seed":3}`), "/")
  expect tab.address() == "/#morning-1"
  tab.click("Chalk out Ama")
  expect stored(tab) == [Visit { square: :morning, seed: 1, chalked: [0] }]
}

test "entries that can't be read don't cost the games that are saved between them" {
  entries = [`{"square":"midnight","seed":3}`] + saved_games() + [`{"square":"noon","seed":0}`]
  tab = open_with_entries(entries, "/#noon-2027")
  expect tab.count(css(".heard")) == 3 and tab.texts(css(".price")) == ["66,000 33,000 francs"]
  tab.reload()
  for (address, exits) in [("/#morning-2027", 3), ("/#dusk-2027", 5)] {
    tab.visit(address)
    expect tab.count(css(".heard")) == exits
  }
}

test "whatever else is in the list, and wherever, each game that can be read is kept" (
  damages: [(u8, Damage, json.Sample); 3],
) {
  var entries = saved_games()
  for (place, damage, sample) in damages {
    entries.insert(Int(place) % (entries.size + 1), damage.entry.replace("?", sample.tree().json()))
  }

  tab = open_with_entries(entries, "/#morning-1")
  tab.click("Chalk out Ama")
  kept = stored(tab)
  expect json.decode<List<Visit>>(saved).all(game => kept.has(game))
}

test "if the opened markets can't be read, the bare address leads quietly to the last one played" {
  tab = open_noon()
  rehearse(tab, "violet fans", past_fatou)
  tab.visit("/#dusk-3")
  tab.store(:local, "opened", "[oops")
  tab.visit("/")
  wait(1s)
  expect tab.address() == "/#noon-1" and tab.is_visible("4 exits left")
  expect tab.texts(css("[data-kind], [role=alert]")).all(message => message.is_blank())
}
