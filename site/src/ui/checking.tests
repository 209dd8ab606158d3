import test_tabs { BrowserTab, css, open_blank_tab, role, wait }
import ../names
import ../steps {
  ask_about, click_all, crosses, middle, open_after_three_exits, open_noon, picture_scale, rehearse,
  ring_reach, set_off, stalls_with, three_exits, traced, zuzu_says,
}

with test_tabs

const check = "Check my chalk"
const none_ringed = "No cross is ringed. Zuzu knows only what you’ve heard."
const twin_at_fatou = "Look again at the twin at Fatou."

fn line(tab: BrowserTab) -> List<Text> { tab.texts(css("[role=status] > .check-line")) }

// The crosses that are drawn with a ring, such as "the twin at Ama".
fn rings(tab: BrowserTab) -> List<Text> {
  stalls_with(tab, ".ring").map(stall => {
    cross = css("#stall-{stall} :is(.chalk, .lookalike):has(.ring)")
    "{tab.attribute(cross, "data-print") else "the twin"} at {names.rival(stall)}"
  })
}

// The line says this, and just the crosses that it names are ringed.
fn expect_on(tab: BrowserTab, said: Str) {
  expect tab.is_checked(check) and line(tab) == [said]
  listed = said.strip_prefix("Look again at ")?.strip_suffix(".")?.replace(" and ", ", ")
  named = if listed is some(all) { all.split_text(", ").list().map(it => "{it}") } else { [] }
  expect rings(tab).sorted() == named.sorted()
}

fn expect_off(tab: BrowserTab) {
  expect not tab.is_checked(check) and line(tab).is_empty() and rings(tab).is_empty()
}

fn expect_gone(tab: BrowserTab) {
  expect not tab.is_visible(check) and line(tab).is_empty() and rings(tab).is_empty()
}

test "only the wrong cross is ringed, until it's rubbed away" {
  tab = open_after_three_exits()
  click_all(tab, ["Chalk out Bisi", "Chalk out Fatou", "Chalk out Lami"])
  expect_off(tab)
  tab.click(role(:switch, check))
  expect_on(tab, twin_at_fatou)
  tab.click("Chalk out Fatou")
  expect_on(tab, none_ringed)
  expect crosses(tab) == ["Bisi: the twin", "Lami: the twin"] and tab.is_visible("2 exits left")
}

test "every bolt's chalk is checked whichever is chosen, and the twin's is named first" {
  tab = open_after_three_exits()
  click_all(tab, [
    check, "Work on emerald fans", "Chalk out emerald fans at Jojo",
    "Chalk out emerald fans at Fatou", "Work on the twin", "Chalk out Jojo", "Chalk out Fatou",
    "Work on scarlet cowries",
  ])
  expect_on(tab, "Look again at the twin at Fatou and emerald fans at Jojo.")
  tab.click("Ask your niece")
  expect_on(tab, "Look again at emerald fans at Jojo.")
  expect not crosses(tab).has("Fatou: the twin")
}

fn hear_of_kemi(tab: BrowserTab) {
  rehearse(tab, "gold cowries", [
    "Pass between Bisi and Coco", "Pass between Coco and Gifty", "Pass between Gifty and Hawa",
    "Pass between Gifty and Kemi", "Pass between Fatou and Jojo", "Pass between Ife and Jojo",
    "Leave by Drum Gate",
  ])
  expect tab.has_text(css(".notebook"), "cried between Gifty and Kemi.")
  click_all(tab, [
    "Work on scarlet cowries",
    "Chalk out scarlet cowries at Gifty",
    "Chalk out scarlet cowries at Kemi",
  ])
}

test "of the two stalls that she cried between, only the one to blame is ringed" {
  tab = open_noon()
  hear_of_kemi(tab)
  tab.click(check)
  expect_on(tab, "Look again at scarlet cowries at Kemi.")
}

test "three crosses are named in the order of their bolts, not of their drawing" {
  tab = open_after_three_exits()
  hear_of_kemi(tab)
  click_all(tab, [
    "Work on emerald fans",
    "Chalk out emerald fans at Jojo",
    "Work on the twin",
    "Chalk out Fatou",
    check,
  ])
  expect_on(
    tab,
    "Look again at the twin at Fatou, emerald fans at Jojo and scarlet cowries at Kemi.",
  )
}

test "the switch is one tab's and isn't saved, but it checks another tab's chalk" {
  one = open_after_three_exits()
  one.click(check)
  other = open_noon()
  expect_off(other)
  other.click("Chalk out Fatou")
  expect_on(one, twin_at_fatou)
  expect_off(other)
  expect crosses(other) == ["Fatou: the twin"]
  one.reload()
  expect_off(one)
  expect crosses(one) == ["Fatou: the twin"]
}

test "checking leaves her answer, the picked-out exits, the cloth, the route and the chalk" {
  tab = open_after_three_exits()
  click_all(tab, ["Chalk out Fatou", "Pick up gold cowries", "Leave by Salt Gate"])
  ask_about(tab, "Lami")
  (said, route, saved) = (zuzu_says(tab), traced(tab), tab.stored(:local, "visits"))
  expect said.starts_with("The twin can’t be at Lami, by exits 1 and 3.") and route.size > 1
  for is_on in [true, false] {
    tab.click(check)
    if is_on { expect_on(tab, twin_at_fatou) } else { expect_off(tab) }
    expect zuzu_says(tab) == said and traced(tab) == route and tab.stored(:local, "visits") == saved
    expect tab.texts(css(".notebook [aria-pressed=true] .ordinal")) == ["1", "3"]
    expect tab.attribute("Pick up gold cowries", "aria-pressed") == "true"
    expect crosses(tab) == ["Fatou: the twin"] and tab.is_visible("2 exits left")
  }
}

test "checking ends with the stride in every tab, costs nothing, and is off after a wash" {
  (one, other) = (open_after_three_exits(), open_noon())
  other.click(check)
  click_all(one, ["Chalk out Fatou", check, "I know who has the twin", "Suspect Fatou"])
  for tab in [one, other] { expect_on(tab, twin_at_fatou) }
  one.click("Stride to Fatou")
  for tab in [one, other] { expect_gone(tab) }
  wait(5s)
  expect one.texts(css(".price strong")) == ["43,000 francs"]
  expect one.has_text(css(".reasoning"), "You left nothing to luck")
  expect_gone(one)
  one.click("Wash the square and replay")
  for tab in [one, other] { expect_off(tab) }
}

test "a wrong cross isn't ringed until the exit that shows it has been walked to its end" {
  (one, other) = (open_noon(), open_noon())
  other.click(check)
  click_all(one, ["Chalk out Fatou", check])
  for (cloth, steps) in three_exits {
    for tab in [one, other] { expect_on(tab, none_ringed) }
    set_off(one, cloth, steps)
    wait(1s)
    expect_on(one, none_ringed)
    one.click("Hurry")
  }

  for tab in [one, other] { expect_on(tab, twin_at_fatou) }
}

test "checking doesn't make a market played, and is off in each market that opens" {
  tab = open_noon()
  saved = tab.stored(:local, "visits")
  tab.click(check)
  expect tab.stored(:local, "visits") == saved
  for square in ["Morning", "Noon"] {
    expect_on(tab, none_ringed)
    tab.click(square)
    expect_off(tab)
    tab.click(check)
  }
}

test "the switch follows the asking button, takes Space or Enter, and leaves a question waiting" {
  tab = open_noon()
  tab.press_in("Ask about a stall", "tab")
  expect tab.is_focused(check)
  tab.press("space")
  expect_on(tab, none_ringed)
  tab.press("enter")
  expect_off(tab)
  click_all(tab, ["Ask about a stall", check, "Ask about Ama"])
  expect_on(tab, none_ringed)
  expect zuzu_says(tab).starts_with("The twin could be at Ama.")
}

test "on a phone, the switch is beside the asking button, and a tap turns it on" {
  set_time_limit(120s)
  tab = open_blank_tab()
  tab.add_touch_screen()
  tab.resize(each(320, 390), 700)
  tab.visit("/#noon-1")
  tab.tap(check)
  expect_on(tab, none_ringed)
  (button, label) =
    (tab.bounding_box("Ask about a stall"), tab.bounding_box(css("label:has([role=switch])")))
  expect label.x >= button.x + button.width and label.y < button.y + button.height
  expect tab.bounding_box(css(".check-line")).y >= label.y + label.height
  expect not tab.overflows_horizontally(css("html"))
}

test "on a phone, a ring is drawn about its own cross, in the room that's left for it" {
  set_time_limit(120s)
  tab = open_after_three_exits()
  hear_of_kemi(tab)
  click_all(tab, ["Work on the twin", "Chalk out Fatou", check])
  tab.resize(390, 800)
  unit = picture_scale(tab)
  for cross in ["#stall-5 .chalk > path", "#stall-10 .lookalike > circle"] {
    at = middle(tab.bounding_box(css(cross)))
    ring = tab.bounding_box(css("{cross.cut(' ').0} .ring"))
    expect middle(ring).distance_to(at) < 0.1

    // A box leaves out the width of a stroke, which is 5 units on each side of a ring.
    expect (ring.width / 2.0 / unit + 5.0 - ring_reach).abs() < 0.1
  }
}
