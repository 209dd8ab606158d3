import test_tabs { BrowserTab, becomes_true, css, open_blank_tab, open_tab, wait }
import ../rules/vector { Vector }
import ../steps {
  ask_about, begin_stride, click_all, crosses, open_after_three_exits, open_dusk_seven, open_noon,
  open_saved, past_fatou, press_twice, rehearse, set_off, stalls_with, stride_to, three_exits,
  traced, zuzu_says,
}

with test_tabs

fn finding(tab: BrowserTab) -> List<Text> { tab.texts(css(".answer strong")) }

fn expect_placing(tab: BrowserTab, said: Str, placing: Str) {
  expect zuzu_says(tab) == "{said} This fits all that we’ve heard: {placing}."
}

// Just these exits have their entries, their numbers and their dye picked out.
fn expect_picked_out(tab: BrowserTab, numbers: List<Text>) {
  exits = tab.texts(css(".ordinal"))
  shown = if numbers.is_empty() { exits } else { numbers }
  expect tab.texts(css(".notebook [aria-pressed=true] .ordinal")) == numbers
  expect tab.texts(css(".ending")) == shown
  for i, number in exits {
    expect (tab.count(css(".dried:nth-of-type({i + 1}).faded")) == 0) == shown.has(number)
  }
}

test "she goes by what's been heard and not by your chalk, and asking costs nothing" {
  tab = open_tab("/#morning-1")
  tab.click("Chalk out Hawa")
  saved = tab.stored(:local, "visits")
  ask_about(tab, "Hawa")
  expect_placing(tab, "The twin could be at Hawa.", "the twin at Hawa and violet cowries at Ama")
  expect stalls_with(tab, ".asked") == [7]
  ask_about(tab, "Ama")
  expect_placing(tab, "The twin could be at Ama.", "the twin at Ama and violet cowries at Bisi")
  expect stalls_with(tab, ".asked") == [0] and crosses(tab) == ["Hawa: the twin"]
  expect tab.is_visible("3 exits left") and tab.stored(:local, "visits") == saved
}

test "she answers about the bolt that you're working on" {
  tab = open_noon()
  rehearse(tab, "violet fans", past_fatou)
  placing = "the twin at Ama, emerald fans at Fatou and scarlet cowries at Bisi"
  ask_about(tab, "Bisi")
  expect finding(tab) == ["The twin can’t be at Bisi, by exit 1."]
  expect zuzu_says(tab).ends_with("But she was silent there.")
  ask_about(tab, "Ama")
  expect_placing(tab, "The twin could be at Ama.", placing)
  tab.click("Work on scarlet cowries")
  ask_about(tab, "Bisi")
  expect_placing(tab, "Scarlet cowries could be at Bisi.", placing)
  ask_about(tab, "Fatou")
  expect finding(tab) == ["Scarlet cowries can’t be at Fatou, by exit 1."]
  expect zuzu_says(tab).contains("would need the twin or emerald fans at Fatou")
}

test "just her evidence is picked out, in place of an entry of your own" {
  tab = open_noon()
  for cloth in ["scarlet fans", "scarlet fans", "emerald fish", "gold cowries"] {
    rehearse(tab, cloth, past_fatou)
  }

  tab.click(css(".notebook li:nth-child(2) button"))
  expect_picked_out(tab, ["2"])
  ask_about(tab, "Fatou")
  expect_placing(
    tab,
    "The twin must be at Fatou.",
    "the twin at Fatou, emerald fans at Dede and scarlet cowries at Gifty",
  )
  expect_picked_out(tab, [])
  ask_about(tab, "Lami")
  expect finding(tab) == ["The twin can’t be at Lami, by exits 1, 3 and 4."]
  expect_picked_out(tab, ["1", "3", "4"])
  tab.click(css(".notebook li:nth-child(3) button"))
  expect finding(tab).is_empty()
  expect_picked_out(tab, ["3"])
  tab.click("Work on emerald fans")
  ask_about(tab, "Bisi")
  expect finding(tab) == ["Emerald fans can’t be at Bisi, by exit 1."]
  expect_picked_out(tab, ["1"])
  tab.click("Dismiss her answer")
  expect_picked_out(tab, [])
}

test "two exits in silence can leave a look-alike just one stall" {
  tab = open_noon()
  for (cloth, steps) in three_exits[..2] { rehearse(tab, cloth, steps) }
  expect tab.texts(css(".heard strong")) == ["Let you go.", "Let you go."]
  ask_about(tab, "Jojo")
  expect finding(tab) == ["The twin can’t be at Jojo, by exits 1 and 2."]
  expect zuzu_says(tab).contains("nowhere left for emerald fans")
  tab.click("Work on emerald fans")
  ask_about(tab, "Jojo")
  expect_placing(
    tab,
    "Emerald fans must be at Jojo.",
    "the twin at Ama, emerald fans at Jojo and scarlet cowries at Bisi",
  )
}

fn answers_at_dusk(tab: BrowserTab) -> List<Text> {
  var said = List<Text>()
  for (bolt, rival) in [("the twin", "Mansa"), ("the twin", "Coco"), ("turquoise fish", "Hawa")] {
    tab.click("Work on {bolt}")
    ask_about(tab, rival)
    said.push(zuzu_says(tab))
  }

  said
}

test "she says why Mansa is ruled out, and her answers are the same after the stride" {
  tab = open_dusk_seven()
  before = answers_at_dusk(tab)
  expect before[0].starts_with("The twin can’t be at Mansa, by exits 1 and 2.")
  expect before[0].contains("indigo suns would have to be at Bisi or Coco, and also at Hawa")
  expect before[1].ends_with(": the twin at Coco, indigo suns at Hawa and turquoise fish at Ama.")
  expect before[2].starts_with("Turquoise fish can’t be at Hawa, by exit 2.")
  begin_stride(tab, "Mansa")
  expect finding(tab).is_empty() and tab.is_disabled("Ask about a stall")
  wait(10s)
  expect stalls_with(tab, ".radiance") == [7] and answers_at_dusk(tab) == before
  expect stalls_with(tab, ".asked") == [7] and tab.count(css(".scene button")) == 0
  expect_picked_out(tab, ["2"])
}

test "asking keeps your cloth and route, can't be done on a walk, and ends at another tab's exit" {
  tab = open_noon()
  click_all(tab, ["Pick up violet fans"] + past_fatou + ["Work on scarlet cowries"])
  route = traced(tab)
  ask_about(tab, "Ama")
  expect_placing(
    tab,
    "Scarlet cowries could be at Ama.",
    "the twin at Bisi, emerald fans at Coco and scarlet cowries at Ama",
  )
  expect tab.attribute("Pick up violet fans", "aria-pressed") == "true" and traced(tab) == route
  click_all(tab, ["Ask about a stall", "An outrage! Storm off"])
  expect finding(tab).is_empty() and tab.is_disabled("Ask about a stall")
  expect not tab.is_visible("Ask about Ama")
  expect becomes_true(10s, () => tab.is_enabled("Ask about a stall"))
    and tab.count(css(".heard")) == 1
  tab.click("Work on the twin")
  ask_about(tab, "Ama")
  expect finding(tab) == ["The twin could be at Ama."]
  set_off(open_noon(), "gold cowries", past_fatou)
  expect finding(tab).is_empty() and stalls_with(tab, ".asked").is_empty()
}

table Doing      | steps: List<Text>                            | is_kept: Bool {
  dismiss        | ["Dismiss her answer"]                       | false
  another_bolt   | ["Work on emerald fans", "Work on the twin"] | false
  ask_for_advice | ["Ask your niece"]                           | false
  leave          | ["Dusk", "Noon"]                             | false
  the_same_bolt  | ["Work on the twin"]                         | true
  back_out       | ["Ask about a stall", "Never mind"]          | true
  chalk          | ["Chalk out Bisi"]                           | true
  plan_an_exit   | ["Pick up gold cowries", "Leave by Kola Gate", "Step back"] | true
  suspect        | ["I know who has the twin", "Suspect Ama"]   | true
}

test "her answer stands until something that's meant to end it" {
  doing = Doing.all[each(0..Doing.all.size)]
  tab = open_noon()
  rehearse(tab, "violet fans", past_fatou)
  ask_about(tab, "Bisi")
  click_all(tab, doing.steps)
  for part in [".answer", "#stall-1 .asked", ".notebook [aria-pressed=true]"] {
    expect tab.is_visible(css(part)) == doing.is_kept
  }
}

test "another tab's chalk, advice and questions leave her answer, but not its stride or its wash" {
  (one, other) = (open_noon(), open_noon())
  ask_about(one, "Ama")
  click_all(other, ["Chalk out Ama", "Ask your niece", "Work on emerald fans"])
  ask_about(other, "Bisi")
  expect finding(one) == ["The twin could be at Ama."]
  stride_to(other, "Fatou")
  expect finding(one).is_empty()
  ask_about(one, "Ama")
  expect finding(one) == ["The twin could be at Ama."]
  other.click("Wash the square and replay")
  expect finding(one).is_empty()
}

test "an answer and a verdict about dusk's last stall don't follow you to a smaller square" {
  tab = open_saved("/#morning-2027")
  stride_to(tab, "Ama")
  tab.visit("/#dusk-2027")
  tab.click(css(".bolts button:nth-child(3)"))
  ask_about(tab, "Mansa")
  tab.click("Ask about a stall")
  tab.click("Morning")
  expect finding(tab).is_empty() and tab.is_enabled("Ask about a stall")
  expect tab.texts(css(".evidence strong")) == ["The twin can’t be at Ama, by exit 1."]
}

test "a question leaves your suspect alone" {
  tab = open_noon()
  click_all(tab, ["I know who has the twin", "Suspect Dede"])
  ask_about(tab, "Ama")
  expect finding(tab) == ["The twin could be at Ama."] and tab.is_enabled("Stride to Dede")
}

test "the keyboard is enough to ask, to dismiss her answer and to back out" {
  tab = open_noon()
  tab.press_in("Ask about a stall", "enter")
  expect tab.is_focused("Ask about Ama")
  for key in ["tab", "enter"] { tab.press(key) }
  expect finding(tab) == ["The twin could be at Bisi."] and tab.is_focused(css(".answer"))
  for key in ["tab", "enter"] { tab.press(key) }
  expect finding(tab).is_empty() and tab.is_focused("Ask about a stall")
  for key in ["enter", "escape"] { tab.press(key) }
  expect tab.is_focused("Ask about a stall") and tab.is_visible("Chalk out Ama")
  expect crosses(tab).is_empty()
}

test "on a phone, a tap asks, the dots are out of its way, and her answer comes into sight" {
  set_time_limit(120s)
  (width, height) = each((320, 570), (390, 700))
  tab = open_blank_tab()
  tab.add_touch_screen()
  tab.resize(width, height)
  tab.visit("/#noon-1")
  rehearse(tab, "violet fans", past_fatou)
  expect tab.is_visible("Leave by Kola Gate")
  tab.tap("Ask about a stall")
  expect not tab.is_visible("Leave by Kola Gate") and tab.bounding_box("Ask about Ama").y >= 0.0
  tab.tap("Ask about Bisi")
  box = tab.bounding_box(css(".answer strong"))
  expect not box.overlaps(tab.bounding_box(css(".stage")))
    and 0.0 < box.y < F64(height) - box.height
  expect not tab.overflows_horizontally(css("html"))
}

test "a double click or tap asks once and chalks nothing, and a later one chalks as ever" {
  set_time_limit(120s)
  is_by_touch = each(false, true)
  tab = open_after_three_exits()
  if is_by_touch { tab.resize(390, 800) }
  fatou = css("#stall-button-5")
  tab.click("Ask about a stall")
  press_twice(tab, fatou, is_by_touch)
  expect finding(tab) == ["The twin must be at Fatou."] and crosses(tab).is_empty()
  wait(1s)
  if is_by_touch { tab.tap(fatou) } else { tab.click(fatou) }
  expect crosses(tab) == ["Fatou: the twin"]
  click_all(tab, ["Dismiss her answer", "Ask about a stall"])
  press_twice(tab, fatou, is_by_touch)
  expect finding(tab) == ["The twin must be at Fatou."] and crosses(tab) == ["Fatou: the twin"]
}

test "a double click on the stall that you ask about leaves your suspect alone" {
  tab = open_after_three_exits()
  click_all(tab, ["I know who has the twin", "Suspect Ama", "Ask about a stall"])
  tab.double_click("Ask about Lami")
  expect finding(tab) == ["The twin can’t be at Lami, by exits 1 and 3."]
  expect tab.is_enabled("Stride to Ama")
}

// Her answer can scroll a button under the pointer, and brings the dots back, which overlap a
// stall.
test "wherever its second press lands, a double press leaves the page as a single one does" {
  set_time_limit(180s)
  (width, height, is_by_touch) = each((320, 570, true), (375, 553, true), (700, 720, false))
  is_choosing = each(false, true)
  tab = open_noon()
  tab.resize(width, height)
  tab.set_frame_rate(4)
  click_all(tab, ["Chalk out Bisi", "Leave by Salt Gate"])
  if is_choosing { click_all(tab, ["I know who has the twin", "Suspect Coco"]) }

  for (rival, inset) in [("Ama", 0.5), ("Fatou", 0.12), ("Lami", 0.88)] {
    ask_about(tab, rival)
    once = (tab.screen(), tab.stored(:local, "visits"))
    click_all(tab, ["Dismiss her answer", "Ask about a stall"])
    press_twice(tab, "Ask about {rival}", is_by_touch, inset: inset)
    expect (tab.screen(), tab.stored(:local, "visits")) == once
    wait(1s)
  }
}

test "a double press where a dot overlaps a stall changes no route, and a drag from a dot then does" {
  set_time_limit(120s)
  tab = open_tab("/#morning-1")
  tab.resize(390, 800)
  tab.set_frame_rate(4)
  route = steps.points_of(tab, ".traced")
  (ama, dot) = (tab.bounding_box("Chalk out Ama"), tab.bounding_box(css("#junction-2")))
  (x, y) = (0.8 * ama.width, 0.1 * ama.height)
  expect steps.middle(dot).distance_to(Vector(ama.x + x, ama.y + y)) < dot.width / 2.0
  tab.click("Ask about a stall")
  tab.point_at("Ask about Ama", x, y)
  tab.double_click("Ask about Ama")
  expect finding(tab) == ["The twin could be at Ama."] and steps.points_of(tab, ".traced") == route
  wait(1s)
  tab.drag(css("#junction-4"), css("#junction-7"))
  expect ["#junction-4.taken", "#junction-7.taken"].all(it => tab.is_visible(css(it)))
}

test "a quick tap on another stall, after a question, chalks it" {
  set_time_limit(120s)
  tab = open_noon()
  tab.resize(390, 800)
  for step in ["Ask about a stall", "Ask about Fatou", "Chalk out Gifty", "Chalk out Fatou"] {
    tab.tap(step)
  }

  expect crosses(tab) == ["Fatou: the twin", "Gifty: the twin"]
}
