import json
import test_tabs { BrowserTab, becomes_true, css, open_blank_tab, open_tab, role, wait }
import ./steps {
  click_all, open_noon, past_fatou, rehearse, round_by_the_east, set_off, stalls_with, stride_to,
  traced,
}

with test_tabs

test "a reload in the middle of a walk keeps the exit spent, and keeps the chalk" {
  tab = open_noon()
  tab.click("Chalk out Ife")
  set_off(tab, "violet fans", past_fatou)
  tab.visit("/")
  expect tab.address() == "/#noon-1"
  expect tab.texts(css(".heard")) == ["Silent at Bisi, Coco. Then cried between Bisi and Fatou."]
  expect tab.is_visible("4 exits left") and stalls_with(tab, ".chalk") == [8]
}

test "a market is reached by its number, and Back returns to the game that was left" {
  tab = open_noon()
  rehearse(tab, "violet fans", past_fatou)
  for (typed, expected) in [("0", "/#noon-1"), ("", "/#noon-1"), ("77", "/#noon-77")] {
    tab.type("Market number", typed)
    tab.press("enter")
    expect tab.address() == expected
  }

  expect tab.is_visible("5 exits left")
  tab.back()
  expect tab.is_visible("4 exits left") and tab.value("Market number") == "1"
}

test "a number that was typed but not entered doesn't follow you to another square" {
  tab = open_noon()
  tab.type("Market number", "77")
  tab.click("Dusk")
  expect tab.address() == "/#dusk-1" and tab.value("Market number") == "1"
}

test "however you come to a market, the masthead names its square and its number" {
  tab = open_noon()
  for address in ["/#noon-2", "/#dusk-2", "/#morning-3", "/#morning-2"] { tab.visit(address) }
  for (way, square, seed) in [
    ("Noon", "Noon", "2"), ("Dusk", "Dusk", "2"), ("Back", "Noon", "2"), ("Back", "Morning", "2"),
    ("Back", "Morning", "3"), ("Dusk", "Dusk", "2"),
  ] {
    tab.type("Market number", "77")
    if way == "Back" { tab.back() } else { tab.click(way) }
    expect tab.address() == "/#{square.lower_ascii()}-{seed}"
    expect tab.texts(css("nav [aria-pressed=true]")) == [square]
    expect tab.value("Market number") == seed
  }
}

test "a bad link and a damaged save lead to the first market" {
  tab = open_blank_tab()
  tab.store(:local, "visits", "[oops")
  tab.visit("/#midnight-3")
  expect tab.address() == "/#morning-1" and tab.is_visible("3 exits left")
}

test "two tabs on one market share its exits" {
  (one, other) = (open_noon(), open_noon())
  set_off(one, "violet fans", round_by_the_east)
  set_off(other, "scarlet suns", past_fatou)
  wait(5s)
  expect one.is_visible("3 exits left") and other.is_visible("3 exits left")
  expect one.texts(css(".heard")) == other.texts(css(".heard"))
}

test "chalk in another tab leaves your route and your cloth alone" {
  (one, other) = (open_noon(), open_noon())
  click_all(one, ["Pick up violet fans", "Pass between Bisi and Coco"])
  other.click("Chalk out Ama")
  expect stalls_with(one, ".chalk") == [0]
  expect traced(one) == [(2, 0), (2, 1)]
  expect one.attribute("Pick up violet fans", "aria-pressed") == "true"
}

test "a game stays on the screen when another tab pushes it out of the 200, and is saved again" {
  tab = open_noon()
  rehearse(tab, "violet fans", past_fatou)
  tab.store(:local, "visits", "[{List.filled_by(200, i => finished_noon(i + 2)).join(",")}]")
  expect tab.is_visible("4 exits left")
  tab.click("Chalk out Ama")
  tab.reload()
  expect tab.is_visible("4 exits left")
}

test "the button of the square that you're in doesn't lead to another tab's market" {
  (one, other) = (open_noon(), open_noon())
  one.click("Pass between Bisi and Coco")
  other.visit("/#noon-3")
  one.click("Noon")
  expect one.address() == "/#noon-1" and traced(one) == [(2, 0), (2, 1)]
}

test "the game goes on when nothing can be saved" {
  tab = open_noon()
  tab.set_storage_full(true)
  rehearse(tab, "violet fans", past_fatou)
  stride_to(tab, "Fatou")
  tab.click("Another noon market")
  expect tab.address() == "/#noon-2"
}

fn open_with(visits: [Text], address: Str) -> BrowserTab {
  steps.open_with_save("[{visits.join(",")}]", address)
}

fn saved_games() -> List<Text> {
  json.decode<List<json.RawJson>>(steps.saved).map(it => it.json())
}

test "entries that can't be read don't cost the games that are saved between them" {
  entries = [`{"square":"midnight","seed":3}`] + saved_games() + [`{"square":"noon","seed":0}`]
  tab = open_with(entries, "/#noon-2027")
  expect tab.count(css(".heard")) == 3 and tab.texts(css(".price")) == ["66,000 33,000 francs"]
  tab.reload()
  for (address, exits) in [("/#morning-2027", 3), ("/#dusk-2027", 5)] {
    tab.visit(address)
    expect tab.count(css(".heard")) == exits
  }
}

// The entries that are in the browser's storage.
fn stored(tab: BrowserTab) -> List<Visit> {
  json.decode<List<Visit>>(tab.stored(:local, "visits") else panic("nothing is saved"))
}

// The places in an entry where any JSON at all may be found.
table Damage | entry: Str {
  whole      | "?"
  square     | `{"square":?,"seed":7}`
  seed       | `{"square":"noon","seed":?}`
  moves      | `{"square":"noon","seed":7,"moves":?}`
  cloth      | `{"square":"noon","seed":7,"moves":[{"cloth":?,"steps":[]}]}`
  accused    | `{"square":"noon","seed":7,"accused":?}`
  chalked    | `{"square":"noon","seed":7,"chalked":?}`
  lookalikes | `{"square":"noon","seed":7,"lookalike_chalk":?}`
  cross      | `{"square":"noon","seed":7,"lookalike_chalk":[{"bolt":?,"stall":0}]}`
  repeated   | `{"square":"noon","seed":7,"seed":?}`
}

test "whatever else is in the list, and wherever, each game that can be read is kept" (
  damages: [(u8, Damage, json.Sample); 3],
) {
  var entries = saved_games()
  for (place, damage, sample) in damages {
    entries.insert(Int(place) % (entries.size + 1), damage.entry.replace("?", sample.tree().json()))
  }

  tab = open_with(entries, "/#morning-1")
  tab.click("Chalk out Ama")
  kept = stored(tab)
  expect json.decode<List<Visit>>(steps.saved).all(game => kept.has(game))
}

test "a save that isn't a list starts afresh" {
  tab = steps.open_with_save(each("", "7", `"noon"`, `{"square":"noon","seed":3}`), "/")
  expect tab.address() == "/#morning-1"
  tab.click("Chalk out Ama")
  expect stored(tab) == [Visit { square: :morning, seed: 1, chalked: [0] }]
}

fn finished_noon(seed: Int) -> Text { `{"square": "noon", "accused": 0, "seed": ` + "{seed}}" }

test "200 played markets are remembered, and one more forgets the one that was left longest ago" {
  tab = open_with(List.filled_by(200, i => finished_noon(i + 1)), "/#noon-1")
  tab.visit("/#noon-201")
  click_all(tab, ["Leave by Kola Gate", "An outrage! Storm off"])
  for (seed, is_finished) in [(201, false), (1, true), (3, true), (200, true), (2, false)] {
    tab.visit("/#noon-{seed}")
    expect tab.is_visible(css(".verdict")) == is_finished
  }
}

test "markets that are only opened push none out, and are still where you come back to" {
  tab = open_with([finished_noon(2027)] + List.filled_by(199, i => finished_noon(i + 1)), "/")
  games = stored(tab)
  for address in ["/#morning-1", "/#morning-2", "/#dusk-9", "/"] { tab.visit(address) }
  expect games.size == 200 and stored(tab)[..200] == games and tab.address() == "/#dusk-9"
  tab.click("Morning")
  expect tab.address() == "/#morning-2"
  tab.click("Chalk out Ama")
  expect stored(tab)
    == games[1..]
      + [Visit { square: :dusk, seed: 9 }, Visit { square: :morning, seed: 2, chalked: [0] }]
}

test "a square's last market, once forgotten, is still its button's and stays in its own tab" {
  games: List<Text> = [saved_games()[0]] + List.filled_by(199, i => finished_noon(i + 1))
  one = open_with(games, "/#morning-2027")

  // It's as if the others had all been opened since.
  one.store(:local, "opened", none)
  other = open_tab("/#dusk-1")
  click_all(other, ["Chalk out Ama", "Chalk out Ama"])
  expect one.count(css(".heard")) == 3
  other.click("Morning")
  expect other.address() == "/#morning-2027" and other.count(css(".heard")) == 0
}

test "a finished market outlasts 200 that were only opened" {
  opened = List.filled_by(199, i => json.encode(Visit { square: :dusk, seed: i + 1 }))
  tab = open_with([finished_noon(2027)] + opened, "/#dusk-200")
  tab.visit("/#noon-2027")
  expect tab.is_visible(css(".verdict"))
}

test "another market is the next that isn't finished, going round after the last" {
  tab = open_with([1, 2, 4, 999_999].map(finished_noon), "/#noon-999999")
  tab.click("Another noon market")
  expect tab.address() == "/#noon-3"
}

type Elsewhere = chalk | ask_niece | storm_off | finish_and_wash | open_another | forget_all

const chosen: List<Text> = ["Pick up violet fans", "Suspect Dede"]

// One tab has a cloth, a route and a suspect, while a second is busy with the same market.
fn expect_only_progress_to_be_shared(doings: [Elsewhere]) {
  (one, other) = (open_noon(), open_noon())
  click_all(one, ["Pass between Bisi and Coco", "I know who has the twin"] + chosen)
  var exits = 0, keeps_route = true, keeps_choices = true
  for doing in doings {
    match doing {
      :chalk => other.click("Chalk out Ama")
      :ask_niece => other.click("Ask your niece")
      :storm_off => if exits < 5 {
        rehearse(other, "scarlet suns", ["Leave by Kola Gate"])
        exits += 1
      }
      :finish_and_wash => {
        stride_to(other, "Fatou")
        expect one.texts(css(".verdict")) == other.texts(css(".verdict"))
        expect one.count(css(".figure.dye-scarlet")) == 1
        other.click("Wash the square and replay")
        (exits, keeps_route, keeps_choices) = (0, false, false)
      }
      :open_another => open_tab("/#noon-3").close()
      :forget_all => one.store(:local, "visits", none)
    }

    if exits == 5 { keeps_route = false }
    one.click("Noon")
    expect one.address() == "/#noon-1" and one.count(css(".heard")) == exits
    expect one.texts(css(".heard")) == other.texts(css(".heard"))
    expect stalls_with(one, ".chalk") == stalls_with(other, ".chalk")
    for choice in chosen {
      expect one.is_visible(css("[aria-label='{choice}'][aria-pressed=true]")) == keeps_choices
    }
  }

  if keeps_choices { one.click("Not yet") }
  expect one.is_enabled("Step back") == keeps_route
  if keeps_route { expect traced(one) == [(2, 0), (2, 1)] }
}

test "whatever another tab does, you keep what you've chosen for as long as it can be used" {
  set_time_limit(120s)
  doings = Elsewhere.all
  expect_only_progress_to_be_shared([doings[each(0..doings.size)], doings[each(0..doings.size)]])
}

test "a route goes with the last exit, and a cloth and a suspect with the stride" {
  set_time_limit(120s)
  expect_only_progress_to_be_shared(
    each(
      List.filled(4, Elsewhere.storm_off),
      List.filled(5, Elsewhere.storm_off),
      List.filled(1, Elsewhere.finish_and_wash),
    )
  )
}

// A browser has no lock on its storage, so a tab may go by what was saved a moment ago. This opens
// one in a browser of its own, with a copy of what's saved now.
fn open_lagging(tab: BrowserTab) -> BrowserTab {
  lagging = open_blank_tab(browser: "lagging")
  for key, text in storage_of(tab) { lagging.store(:local, key, text) }
  lagging
}

fn storage_of(tab: BrowserTab) -> Map<Text, Text?> {
  Map.of(tab.stored_keys(:local), key => (key, tab.stored(:local, key)))
}

// Whatever the lagging tab saves in these steps arrives after all that the other has saved.
fn save_late(lagging: BrowserTab, tab: BrowserTab, steps: fn()) {
  before = storage_of(lagging)
  steps()
  for key in before.keys() + lagging.stored_keys(:local) {
    text = lagging.stored(:local, key)
    if text != (before.get(key) else none) { tab.store(:local, key, text) }
  }
}

test "an exit and a cross that are made while another tab loads are kept" {
  tab = open_tab("/#noon-6")
  open_tab("/#dusk-1").close()
  lagging = open_lagging(tab)
  tab.click("Chalk out Ama")
  click_all(tab, [
    "Pass between Bisi and Coco", "Pass between Fatou and Gifty", "Pass between Fatou and Jojo",
    "Pass between Ife and Jojo", "Leave by Drum Gate", "An outrage! Storm off", "Hurry",
  ])

  address = each("/#morning-1", "/#noon-6")
  save_late(lagging, tab, () => lagging.visit(address))
  wait(2s)
  for _ in 0..2 {
    expect tab.texts(css(".heard")) == ["Cried between Bisi and Coco."]
    expect tab.is_visible("4 exits left") and stalls_with(tab, ".chalk") == [0]
    tab.reload()
  }
}

table Progress | steps: List<Text> {
  exit         | ["Leave by Kola Gate", "An outrage! Storm off", "Hurry"]
  stride       | ["I know who has the twin", "Suspect Ama", "Stride to Ama"]
  cross        | ["Chalk out Bisi"]
  wash         | ["Wash the square and replay"]
}

// These are the ways to use a tab without making a move.
type Browsing = open(Square, is_played: Bool) | bare_address | reload | look_away | look_around

fn browse(tab: BrowserTab, way: Browsing) {
  match way {
    :open(square, is_played) => tab.visit("/#{square.name}-{if is_played { 2027 } else { 1 }}")
    :bare_address => tab.visit("/")
    :reload => tab.reload()
    :look_away => {
      tab.hide()
      tab.show()
    }
    :look_around => {
      steps.ask_about(tab, "Ama")
      click_all(tab, ["Dusk", "Morning"])
    }
  }
}

fn game_on(tab: BrowserTab) -> List<Text> {
  tab.texts(css(".heard, .verdict h2")) + steps.crosses(tab)
}

test "no move is undone by a tab that makes none, however late it is to hear of it" {
  set_time_limit(120s)
  progress = Progress.all[each(0..Progress.all.size)]
  tab = steps.open_saved(if progress == :wash { "/#noon-2027" } else { "/#noon-1" })
  lagging = open_lagging(tab)
  before = game_on(tab)
  click_all(tab, progress.steps)
  if progress == :stride { wait(5s) }
  played = game_on(tab)
  expect played != before
  var ways: List<Browsing> = [:bare_address, :reload, :look_away, :look_around]
  for square in Square.all { ways += [:open(square, true), :open(square, false)] }
  for way in ways {
    save_late(lagging, tab, () => browse(lagging, way))
    expect game_on(tab) == played
  }

  tab.reload()
  expect game_on(tab) == played
}

// The tab hears nothing of these steps, which are taken in another, and then comes back.
fn while_away(tab: BrowserTab, steps: fn(BrowserTab)) {
  other = open_lagging(tab)
  other.set_frame_rate(10)
  tab.hide()
  steps(other)
  for key, text in storage_of(other) { tab.store(:local, key, text, is_heard: false) }
  other.close()
  tab.show()
}

test "a tab that was away shows a wash, and doesn't bring the washed game back" {
  tab = steps.open_after_three_exits()
  click_all(tab, ["Chalk out Fatou", "Check my chalk"])
  expect tab.count(css(".ring")) == 1
  while_away(tab, other => {
    other.visit("/#noon-1")
    stride_to(other, "Fatou")
    other.click("Wash the square and replay")
    other.visit("/#noon-2")
    other.click("Chalk out Ama")
  })

  expect tab.is_visible("5 exits left") and tab.count(css(".heard, .chalk, .ring")) == 0
  tab.click("Chalk out Ama")
  other = open_noon()
  expect other.is_visible("5 exits left") and game_on(other) == ["Ama: the twin"]
}

// What's done to noon-1, which has just a cross at Fatou, and what that leaves.
table Sequel | steps: List<Text>                     | game: List<Text> {
  nothing    | []                                    | ["Fatou: the twin"]
  rubbed_out | ["Chalk out Fatou"]                   | []
  advised    | ["Ask your niece"]                    | []
  moved      | ["Chalk out Fatou", "Chalk out Bisi"] | ["Bisi: the twin"]
  washed     | stride_and_wash                       | []
  replayed   | stride_and_wash + ["Chalk out Bisi"]  | ["Bisi: the twin"]
}

const stride_and_wash: List<Text> = [
  "I know who has the twin",
  "Suspect Ama",
  "Stride to Ama",
  "Wash the square and replay",
]

test "a tab that returns shows its market as it was last left, wherever the other has gone since" {
  set_time_limit(120s)
  sequel = Sequel.all[each(0..Sequel.all.size)]
  next_market = each("noon-1", "noon-2", "dusk-1")
  tab = open_noon()
  tab.click("Chalk out Fatou")
  while_away(tab, other => {
    other.visit("/#noon-1")
    for step in sequel.steps {
      expect becomes_true(5s, () => other.is_enabled(step))
      other.click(step)
    }

    other.visit("/#{next_market}")
    other.visit("/#morning-1")
    other.click("Chalk out Ama")
  })

  expect game_on(tab) == sequel.game
}

test "a game that was dropped from the 200 stays on the screen, though another tab opens its market" {
  tab = open_noon()
  rehearse(tab, "violet fans", past_fatou)
  tab.store(:local, "visits", "[{List.filled_by(200, i => finished_noon(i + 2)).join(",")}]")
  other = open_noon()
  for step in ["Ask your niece", "Dusk", "Chalk out Ama"] {
    other.click(step)
    expect tab.is_visible("4 exits left")
  }
}

test "a game that can't be saved stays on the screen, in a market that was washed before" {
  tab = open_noon()
  stride_to(tab, "Ama")
  tab.click("Wash the square and replay")
  tab.set_storage_full(true)
  rehearse(tab, "violet fans", past_fatou)
  tab.set_storage_full(false)
  browse(tab, :look_away)
  expect tab.is_visible("4 exits left")
  while_away(tab, other => {
    other.visit("/#noon-1")
    click_all(other, ["Dusk", "Chalk out Ama"])
  })

  expect tab.is_visible("4 exits left") and tab.has_text(role(:alert), "saved")
}
