// A tab that's late to hear of another's move, since it was loading or away.
import test_tabs { BrowserTab, becomes_true, css, open_blank_tab, open_tab, role, wait }
import ./rules/squares { Square }
import ./steps {
  ask_about, click_all, crosses, open_after_three_exits, open_noon, open_saved, past_fatou,
  rehearse, stalls_with, stride_to,
}

with test_tabs

// A browser has no lock on its storage, so a tab may go by what was saved a moment ago. This opens
// one in a browser of its own, with a copy of what's saved now.
fn open_lagging(tab: BrowserTab) -> BrowserTab {
  lagging = open_blank_tab(browser: "lagging")
  for key, text in storage_of(tab) { lagging.store(:local, key, text) }
  lagging
}

fn storage_of(tab: BrowserTab) -> Map<Text, Text?> {
  Map.of(tab.stored_keys(:local), key => (key, tab.stored(:local, key)))
}

// Whatever the lagging tab saves in these steps arrives after all that the other has saved.
fn save_late(lagging: BrowserTab, tab: BrowserTab, steps: fn()) {
  before = storage_of(lagging)
  steps()
  for key in before.keys() + lagging.stored_keys(:local) {
    text = lagging.stored(:local, key)
    if text != (before.get(key) else none) { tab.store(:local, key, text) }
  }
}

// The tab hears nothing of these steps, which are taken in another, and then comes back.
fn while_away(tab: BrowserTab, steps: fn(BrowserTab)) {
  other = open_lagging(tab)
  other.set_frame_rate(10)
  tab.hide()
  steps(other)
  for key, text in storage_of(other) { tab.store(:local, key, text, is_heard: false) }
  other.close()
  tab.show()
}

fn game_on(tab: BrowserTab) -> List<Text> { tab.texts(css(".heard, .verdict h2")) + crosses(tab) }

table Progress | steps: List<Text> {
  exit         | ["Leave by Kola Gate", "An outrage! Storm off", "Hurry"]
  stride       | ["I know who has the twin", "Suspect Ama", "Stride to Ama"]
  cross        | ["Chalk out Bisi"]
  wash         | ["Wash the square and replay"]
}

// These are the ways to use a tab without making a move.
type Browsing = open(Square, is_played: Bool) | bare_address | reload | look_away | look_around

fn browse(tab: BrowserTab, way: Browsing) {
  match way {
    :open(square, is_played) => tab.visit("/#{square.name}-{if is_played { 2027 } else { 1 }}")
    :bare_address => tab.visit("/")
    :reload => tab.reload()
    :look_away => {
      tab.hide()
      tab.show()
    }
    :look_around => {
      ask_about(tab, "Ama")
      click_all(tab, ["Dusk", "Morning"])
    }
  }
}

// What's done to noon-1, which has just a cross at Fatou, and what that leaves.
table Sequel | steps: List<Text>                     | game: List<Text> {
  nothing    | []                                    | ["Fatou: the twin"]
  rubbed_out | ["Chalk out Fatou"]                   | []
  advised    | ["Ask your niece"]                    | []
  moved      | ["Chalk out Fatou", "Chalk out Bisi"] | ["Bisi: the twin"]
  washed     | stride_and_wash                       | []
  replayed   | stride_and_wash + ["Chalk out Bisi"]  | ["Bisi: the twin"]
}

const stride_and_wash: List<Text> = [
  "I know who has the twin",
  "Suspect Ama",
  "Stride to Ama",
  "Wash the square and replay",
]

test "an exit and a cross that are made while another tab loads are kept" {
  tab = open_tab("/#noon-6")
  open_tab("/#dusk-1").close()
  lagging = open_lagging(tab)
  tab.click("Chalk out Ama")
  click_all(tab, [
    "Pass between Bisi and Coco", "Pass between Fatou and Gifty", "Pass between Fatou and Jojo",
    "Pass between Ife and Jojo", "Leave by Drum Gate", "An outrage! Storm off", "Hurry",
  ])

  address = each("/#morning-1", "/#noon-6")
  save_late(lagging, tab, () => lagging.visit(address))
  wait(2s)
  for _ in 0..2 {
    expect tab.texts(css(".heard")) == ["Cried between Bisi and Coco."]
    expect tab.is_visible("4 exits left") and stalls_with(tab, ".chalk") == [0]
    tab.reload()
  }
}

test "no move is undone by a tab that makes none, however late it is to hear of it" {
  set_time_limit(120s)
  progress = Progress.all[each(0..Progress.all.size)]
  tab = open_saved(if progress == :wash { "/#noon-2027" } else { "/#noon-1" })
  lagging = open_lagging(tab)
  before = game_on(tab)
  click_all(tab, progress.steps)
  if progress == :stride { wait(5s) }
  played = game_on(tab)
  expect played != before
  var ways: List<Browsing> = [:bare_address, :reload, :look_away, :look_around]
  for square in Square.all { ways += [:open(square, true), :open(square, false)] }
  for way in ways {
    save_late(lagging, tab, () => browse(lagging, way))
    expect game_on(tab) == played
  }

  tab.reload()
  expect game_on(tab) == played
}

test "a tab that was away shows a wash, and doesn't bring the washed game back" {
  tab = open_after_three_exits()
  click_all(tab, ["Chalk out Fatou", "Check my chalk"])
  expect tab.count(css(".ring")) == 1
  while_away(tab, other => {
    other.visit("/#noon-1")
    stride_to(other, "Fatou")
    other.click("Wash the square and replay")
    other.visit("/#noon-2")
    other.click("Chalk out Ama")
  })

  expect tab.is_visible("5 exits left") and tab.count(css(".heard, .chalk, .ring")) == 0
  tab.click("Chalk out Ama")
  other = open_noon()
  expect other.is_visible("5 exits left") and game_on(other) == ["Ama: the twin"]
}

test "a tab that returns shows its market as it was last left, wherever the other has gone since" {
  set_time_limit(120s)
  sequel = Sequel.all[each(0..Sequel.all.size)]
  next_market = each("noon-1", "noon-2", "dusk-1")
  tab = open_noon()
  tab.click("Chalk out Fatou")
  while_away(tab, other => {
    other.visit("/#noon-1")
    for step in sequel.steps {
      expect becomes_true(5s, () => other.is_enabled(step))
      other.click(step)
    }

    other.visit("/#{next_market}")
    other.visit("/#morning-1")
    other.click("Chalk out Ama")
  })

  expect game_on(tab) == sequel.game
}

test "a game that can't be saved stays on the screen, in a market that was washed before" {
  tab = open_noon()
  stride_to(tab, "Ama")
  tab.click("Wash the square and replay")
  tab.set_storage_full(true)
  rehearse(tab, "violet fans", past_fatou)
  tab.set_storage_full(false)
  browse(tab, :look_away)
  expect tab.is_visible("4 exits left")
  while_away(tab, other => {
    other.visit("/#noon-1")
    click_all(other, ["Dusk", "Chalk out Ama"])
  })

  expect tab.is_visible("4 exits left") and tab.has_text(role(:alert), "saved")
}
