// The page mustn't give the hidden bolts away, except by her calls and silences. So two markets
// that look and sound alike are played side by side, and have to be drawn alike until they're
// unveiled.
import json { Json }
import test_tabs { BrowserTab, css, open_tab, wait }
import ./rules/squares { Square }
import ./steps { ask_about, zuzu_says }

with test_tabs

// Each pair of markets was found by a search. They have the same cloths, telling bolts, price and
// dialogue, but each telling bolt is at a different stall. Of the two exits, she lets the first go
// and cries at the second. `rival` has the twin in the first market.
type MarketPair { markets: (Text, Text), rival: Text, exits: List<(Text, List<Int>)> }
MarketPair is Json

// There's a pair for each square, and test/secrecy.mjs plays them too.
const pairs_json: [u8] = embed "secrecy.json"

// All the words, labels and states of buttons, but for the market's number and the harmless bolts,
// which are public and do differ between those seeds.
fn words(tab: BrowserTab) -> List<Text> {
  var screen = tab.screen().replace(tab.value("Market number"), "")
  for i in 1..=tab.count(css(".harmless .swatch")) {
    screen = screen.replace("({tab.name_of(css(".harmless .swatch:nth-of-type({i})"))})", "")
  }

  screen.lines().map(line => "{line}") + tab.texts(css(".page"))
}

// How the queen, you and each stall are drawn. The counts include elements that can't be seen.
fn drawing(tab: BrowserTab) -> List<Text> {
  var parts: List<Text> = [".queen", ".figure"]
  for i in 1..=tab.count(css(".booth")) {
    parts += [
      ".block:nth-child({i})",
      "g:nth-of-type({tab.count(css(".gate")) + i}) > .booth",
      "#stall-{i - 1}",
      ".stall-buttons > :nth-child({i})",
    ]
  }

  elements = tab.count(css(".page *")) - tab.count(css("[class^=town-] *"))
  ["{elements} elements outside the skyline"] + parts.map(part => described(tab, part))
}

fn described(tab: BrowserTab, part: Str) -> Text {
  size = tab.count(css("{part}, {part} *"))
  if size == 0 { return "{part} isn't there" }
  looks = ["class", "transform"].map(name => tab.attribute(css(part), name) else "")
  "{part} has {size} elements: {looks.join(" ")}"
}

fn expect_same_page(one: BrowserTab, other: BrowserTab) {
  expect words(one) == words(other)
  expect drawing(one) == drawing(other)
}

fn click_both(one: BrowserTab, other: BrowserTab, targets: [Text]) {
  for target in targets {
    one.click(target)
    other.click(target)
    expect one.texts(css(".page")) == other.texts(css(".page"))
  }
}

test "two markets that sound alike are drawn alike, until the stride has been walked" {
  set_time_limit(180s)
  pair = json.decode<List<MarketPair>>(pairs_json)[each(0..Square.all.size)]
  one = open_tab("/#{pair.markets.0}")
  other = open_tab("/#{pair.markets.1}", browser: "other")
  for tab in [one, other] { tab.set_frame_rate(10) }
  expect not drawing(one).any(part => part.ends_with("isn't there"))
  expect_same_page(one, other)
  for (cloth, steps) in pair.exits {
    click_both(one, other, ["Pick up {cloth}"])
    click_both(one, other, steps.map(step => css("#junction-{step}")))
    click_both(one, other, ["An outrage! Storm off"])
    wait(1500ms)
    expect_same_page(one, other)
    click_both(one, other, ["Hurry"])
    expect_same_page(one, other)
  }

  expect one.texts(css(".heard")).map(line => line.starts_with("Let you go")) == [true, false]
  click_both(one, other, ["Ask about a stall", "Ask about {pair.rival}"])
  expect_same_page(one, other)
  click_both(one, other, ["Ask your niece"])
  expect_same_page(one, other)
  click_both(one, other, ["I know who has the twin", "Suspect {pair.rival}"])
  expect_same_page(one, other)
  click_both(one, other, ["Stride to {pair.rival}"])
  expect_same_page(one, other)

  wait(10s)
  expect one.is_visible("She salutes you as an equal") and other.is_visible("She keeps her crown")

  // The bolts now show, but your niece still goes only by what was heard.
  for tab in [one, other] { ask_about(tab, pair.rival) }
  expect zuzu_says(one) == zuzu_says(other) and zuzu_says(one).starts_with("The twin could be")
}
