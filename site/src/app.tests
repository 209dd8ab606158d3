import test_tabs { BrowserTab, css, open_blank_tab, open_tab, wait }

with test_tabs

test "each square shows its own stalls, with bunting over every avenue between two" {
  tab = open_tab("/")
  expect tab.texts(css(".booth"))
    == ["Ama", "Bisi", "Coco", "Dede", "Efua", "Fatou", "Gifty", "Hawa"]
  expect tab.count(css(".bunting")) == 14
  tab.click("Noon")
  expect tab.count(css(".booth")) == 12 and tab.count(css(".bunting")) == 17
  tab.click("Dusk")
  expect tab.count(css(".booth")) == 13 and tab.count(css(".bunting")) == 26
}

test "the cloth in hand decides which bolts she's said to cry at" {
  tab = open_tab("/")
  expect tab.texts(css(".goal strong")) == ["violet swallows", "90,000 francs"]
  expect tab.texts(css(".feared li")) == ["the twin", "violet cowries"]
  expect tab.count(css(".harmless .swatch")) == 6
  tab.click("Pick up turquoise swallows")
  expect tab.texts(css(".feared li")) == ["the twin"]
  expect tab.count(css(".harmless .swatch")) == 7
}

fn open_noon() -> BrowserTab {
  tab = open_tab("/#noon-1")
  tab.set_frame_rate(10)
  tab
}

// The route that's drawn, as corners of the noon square's grid. rules/helpers.tests has its map.
fn traced(tab: BrowserTab) -> List<(Int, Int)> {
  points_of(tab, ".traced").map(((x, y)) => ((x - 140).floor_div(205), (y - 280).ceil_div(183)))
}

fn points_of(tab: BrowserTab, selector: Str) -> List<(Int, Int)> {
  path = tab.attribute(css(selector), "d") else panic("it isn't a path")
  numbers = path
    .replace("M", "")
    .replace("Z", "")
    .replace("L", " ")
    .words()
    .list()
    .filter_map(word => (try word.to_float()).round().to_int())
  List.filled_by(numbers.size / 2, i => (numbers[2 * i], numbers[2 * i + 1]))
}

// A corner of the noon square, in pixels from the top left of the picture.
fn pixel(tab: BrowserTab, x: Int, y: Int) -> (F64, F64) {
  scale = tab.bounding_box(css(".scene")).width / 1100.0
  (F64(140 + 205 * x) * scale, F64(280 + 183 * y) * scale)
}

fn point_at_corner(tab: BrowserTab, x: Int, y: Int) {
  (left, top) = pixel(tab, x, y)
  tab.point_at(css(".scene"), left, top)
}

test "a route is traced by clicks, taken back and rubbed out" {
  tab = open_noon()
  tab.click("Pass between Bisi and Coco")
  tab.click("Leave by Kola Gate")
  expect traced(tab) == [(2, 0), (2, 1), (1, 1), (0, 1), (-1, 1)]
  expect tab.is_visible("This way to Kola Gate passes between 3 pairs of stalls.")
  tab.click("Step back")
  expect tab.is_visible("Keep going until you reach one of the four gates.")
  tab.click("Rub out the route")
  expect traced(tab) == [(2, 0)] and tab.is_disabled("Step back")
}

test "a dead end is refused, with a reason" {
  tab = open_noon()
  for step in [
    "Go round the outside of Bisi",
    "Pass between Ama and Bisi",
    "Pass between Ama and Efua",
  ] {
    tab.click(step)
  }

  tab.click("Head for corner 2")
  expect tab.has_text(css(".prompt"), "Not that way.")
  expect traced(tab) == [(2, 0), (1, 0), (1, 1), (0, 1)]
}

test "a drag traces and retraces, and ends when the button is let go" {
  tab = open_noon()
  point_at_corner(tab, 2, 0)
  tab.pointer_down()
  for (x, y) in [(2, 1), (2, 2), (2, 1), (3, 1), (3, 0), (2, 0)] { point_at_corner(tab, x, y) }
  tab.pointer_up()
  point_at_corner(tab, 4, 0)
  expect traced(tab) == [(2, 0), (2, 1), (3, 1), (3, 0)]
}

test "a click on a gate holds, though the pointer slips toward the corner beside it" {
  tab = open_noon()
  (left, top) = pixel(tab, 1, 3)
  tab.point_at(css(".scene"), left, top + 35.0)
  tab.pointer_down()
  tab.point_at(css(".scene"), left, top + 33.0)
  tab.pointer_up()
  expect tab.is_enabled("An outrage! Storm off")
}

test "a finger's drag that's interrupted keeps what it had traced" {
  tab = open_noon()
  tab.resize(390, 800)
  (start, end) = (pixel(tab, 2, 0), pixel(tab, 2, 2))
  tab.finger_down(css(".scene"), start.0, start.1)
  tab.finger_move(css(".scene"), end.0, end.1)
  tab.cancel_touch()
  point_at_corner(tab, 2, 3)
  expect traced(tab) == [(2, 0), (2, 1), (2, 2)]
  expect not tab.overflows_horizontally(css("html"))
}

test "Enter takes a step, and moves the focus to the next choice" {
  tab = open_noon()
  tab.press_in("Pass between Bisi and Coco", "enter")
  expect tab.is_focused("Pass between Bisi and Fatou")
  tab.press("enter")
  expect traced(tab) == [(2, 0), (2, 1), (1, 1)]
}

// In noon's first market, Fatou has the twin, which is scarlet fans. Jojo has emerald fans, and
// Kemi has scarlet cowries.
const round_by_the_east: List<Text> = [
  "Pass between Bisi and Coco", "Pass between Coco and Gifty", "Pass between Gifty and Hawa",
  "Pass between Gifty and Kemi", "Pass between Fatou and Jojo", "Leave by Drum Gate",
]

fn set_off(tab: BrowserTab, cloth: Str, steps: [Text]) {
  tab.click("Pick up {cloth}")
  for step in steps { tab.click(step) }
  tab.click("An outrage! Storm off")
}

fn rehearse(tab: BrowserTab, cloth: Str, steps: [Text]) {
  set_off(tab, cloth, steps)
  tab.click("Hurry")
}

fn stalls_with(tab: BrowserTab, mark: Str) -> List<Int> {
  List.filled_by(13, i => i).filter(i => tab.count(css("#stall-{i} {mark}")) > 0)
}

test "one route gets a different call for each cloth, and the notebook has them all" {
  tab = open_noon()
  for cloth in ["scarlet suns", "violet fans", "gold cowries"] {
    rehearse(tab, cloth, round_by_the_east)
  }

  rehearse(tab, "emerald fish", ["Pass between Bisi and Coco", "Leave by Salt Gate"])
  expect tab.texts(css(".heard")) == [
    "Cried between Gifty and Kemi. Silent at Bisi, Coco, Gifty, Hawa.",
    "Cried between Fatou and Jojo. Silent at Bisi, Coco, Gifty, Hawa, Kemi.",
    "Cried between Gifty and Kemi. Silent at Bisi, Coco, Gifty, Hawa.",
    "Let you go. Silent at Bisi, Coco, Dede, Gifty, Hawa.",
  ]
  expect stalls_with(tab, ".cry") == [5, 9, 10]
  expect stalls_with(tab, ".silence .dye-violet") == [1, 2, 6, 7, 10]
  expect tab.is_visible("0 exits left") and tab.count(css(".waymark")) == 0
}

test "the dye is the cloth's color, and stops under the bunting where she cried" {
  tab = open_noon()
  expect tab.is_disabled("An outrage! Storm off") and tab.is_visible("4 exits left")
  rehearse(tab, "violet fans", round_by_the_east)
  edge = points_of(tab, ".wash.dye-violet path.pigment")

  // The outline goes out along one side and back along the other, so its middle is the trail's end.
  (x, y) = edge[edge.size / 2]
  expect (x - 447).abs() < 30 and (y - 646).abs() < 30
  expect edge.any(point => point.0 > 730) and edge.all(point => point.0 > 417 and point.1 < 676)
}

test "a notebook entry picks out its own dye" {
  tab = open_noon()
  for cloth in ["scarlet suns", "violet fans"] { rehearse(tab, cloth, round_by_the_east) }
  tab.click(css(".notebook li:first-child button"))
  expect tab.count(css(".faded")) == 1 and tab.count(css(".faded .wash.dye-violet")) == 1
  tab.click(css(".notebook li:first-child button"))
  expect tab.count(css(".faded")) == 0
}

test "nothing gives the call away until you've walked that far" {
  tab = open_noon()
  set_off(tab, "violet fans", round_by_the_east)
  wait(2s)
  expect tab.count(css(".heard, .wash, .finding, .ending, .crying")) == 0
  expect tab.is_disabled("Pick up scarlet suns") and tab.count(css(".waymark")) == 0
  wait(2s)
  expect tab.count(css(".heard")) == 1 and tab.count(css(".crying")) == 1
  wait(3s)
  expect tab.count(css(".serene")) == 1 and tab.count(css(".billows")) == 0
}

test "a double click spends one exit" {
  tab = open_noon()
  tab.click("Leave by Drum Gate")
  tab.double_click("An outrage! Storm off")
  wait(10s)
  expect tab.is_visible("3 exits left")
}

test "leaving for another square in the middle of a walk ends the walk" {
  tab = open_noon()
  set_off(tab, "violet fans", round_by_the_east)
  wait(1500ms)
  tab.click("Morning")
  wait(5s)
  expect tab.is_visible("3 exits left") and tab.count(css(".wash, .billows")) == 0
}

test "with reduced motion, the result comes at once" {
  tab = open_noon()
  tab.set_reduced_motion(true)
  set_off(tab, "violet fans", round_by_the_east)
  expect tab.count(css(".heard")) == 1
}

test "her protest names both stalls, and she says nothing if she lets you go" {
  tab = open_noon()
  expect tab.has_text(css(".hers"), "scarlet fans")
  set_off(tab, "violet fans", round_by_the_east)
  expect tab.count(css(".yours")) == 1 and tab.count(css(".hers")) == 0
  tab.click("Hurry")
  expect tab.has_text(css(".hers"), "Fatou and Jojo")
  rehearse(tab, "emerald fish", ["Leave by Salt Gate"])
  expect tab.count(css(".aside")) == 1 and tab.count(css(".hers")) == 0
}

fn stride_to(tab: BrowserTab, rival: Str) {
  tab.click("I know who has the twin")
  tab.click("Suspect {rival}")
  tab.click("Stride to {rival}")
  expect tab.count(css(".bolt, .verdict")) == 0
  wait(5s)
}

const past_fatou: List<Text> = ["Pass between Bisi and Coco", "Leave by Kola Gate"]

test "deducing the twin halves the price, and every bolt is shown" {
  tab = open_noon()
  for cloth in ["scarlet suns", "violet fans"] { rehearse(tab, cloth, past_fatou) }
  stride_to(tab, "Fatou")
  expect tab.texts(css(".verdict p")) == [
    "86,000 43,000 francs",
    "The twin was under Fatou’s counter.",
    "You left nothing to luck, and used 2 of your 4 exits.",
  ]
  expect tab.is_visible("Half price!") and tab.count(css(".saluting")) == 1
  expect stalls_with(tab, ".radiance") == [5] and tab.count(css(".bolt")) == 12
  expect tab.attribute(css("#stall-10 .bolt"), "data-print") == "scarlet cowries"
}

test "a lucky guess halves the price too, and is called what it is" {
  tab = open_noon()
  stride_to(tab, "Fatou")
  expect tab.is_visible("43,000 francs")
  expect tab.is_visible("It was a lucky guess, since 12 stalls could still have had it.")
}

test "a wrong stride costs the full price, and ends the game" {
  tab = open_noon()
  rehearse(tab, "scarlet suns", past_fatou)
  stride_to(tab, "Bisi")
  expect tab.texts(css(".verdict p")) == [
    "86,000 francs",
    "Bisi had only turquoise ripples. The twin was under Fatou’s counter.",
    "What you’d heard had already ruled Bisi out.",
  ]
  expect tab.count(css(".scene button, .saluting")) == 0
}

test "second thoughts keep the route and the chalk, but not the suspect" {
  tab = open_noon()
  for step in ["Chalk out Ama", "Chalk out Ife", "Chalk out Ama", "Pass between Bisi and Coco"] {
    tab.click(step)
  }

  for step in ["I know who has the twin", "Suspect Dede", "Not yet"] { tab.click(step) }
  expect stalls_with(tab, ".chalk") == [8] and traced(tab) == [(2, 0), (2, 1)]
  tab.click("I know who has the twin")
  expect tab.is_disabled("Stride to …")
}

test "a reload in the middle of a walk keeps the exit spent, and keeps the chalk" {
  tab = open_noon()
  tab.click("Chalk out Ife")
  set_off(tab, "violet fans", past_fatou)
  tab.visit("/")
  expect tab.address() == "/#noon-1"
  expect tab.texts(css(".heard")) == ["Cried between Bisi and Fatou. Silent at Bisi, Coco."]
  expect tab.is_visible("3 exits left") and stalls_with(tab, ".chalk") == [8]
}

test "a market is reached by its number, and Back returns to the game that was left" {
  tab = open_noon()
  rehearse(tab, "violet fans", past_fatou)
  for (typed, expected) in [("0", "/#noon-1"), ("", "/#noon-1"), ("77", "/#noon-77")] {
    tab.type("Market number", typed)
    tab.press("enter")
    expect tab.address() == expected
  }

  expect tab.is_visible("4 exits left")
  tab.back()
  expect tab.is_visible("3 exits left") and tab.value("Market number") == "1"
}

test "a bad link and a damaged save lead to the first market" {
  tab = open_blank_tab()
  tab.store(:local, "visits", "[oops")
  tab.visit("/#midnight-3")
  expect tab.address() == "/#morning-1" and tab.is_visible("3 exits left")
}

test "two tabs on one market share its exits" {
  (one, other) = (open_noon(), open_noon())
  set_off(one, "violet fans", round_by_the_east)
  set_off(other, "scarlet suns", past_fatou)
  wait(5s)
  expect one.is_visible("2 exits left") and other.is_visible("2 exits left")
  expect one.texts(css(".heard")) == other.texts(css(".heard"))
}

test "a finished market can be shared, left for the next, or played again" {
  tab = open_noon()
  stride_to(tab, "Fatou")
  tab.click("Dare a friend")
  expect tab.copied()?.ends_with("/#noon-1") == true
  for (button, expected) in [
    ("On to the dusk market", "/#dusk-1"),
    ("Another noon market", "/#noon-2"),
  ] {
    tab.click(button)
    expect tab.address() == expected and tab.count(css(".bolt")) == 0
    tab.back()
  }

  tab.click("Wash the square and replay")
  tab.reload()
  expect tab.is_visible("4 exits left") and tab.count(css(".bolt")) == 0
}

test "the game goes on when nothing can be saved" {
  tab = open_noon()
  tab.set_storage_full(true)
  rehearse(tab, "violet fans", past_fatou)
  stride_to(tab, "Fatou")
  tab.click("Another noon market")
  expect tab.address() == "/#noon-2"
}

test "doing just what your niece says wins without luck" {
  (square, rival) = each(("morning", "Hawa"), ("noon", "Fatou"), ("dusk", "Coco"))
  tab = open_tab("/#{square}-1")
  tab.click("Ask your niece")
  while tab.is_enabled("An outrage! Storm off") {
    for button in ["An outrage! Storm off", "Hurry", "Ask your niece"] { tab.click(button) }
  }

  expect tab.is_visible("Auntie, you’ve heard enough. It can only be {rival}!")
  stride_to(tab, rival)
  expect tab.has_text(css(".reasoning"), "You left nothing to luck")
}

test "your niece corrects your chalk, and her advice goes when you ignore it" {
  tab = open_noon()
  tab.click("Chalk out Fatou")
  rehearse(tab, "violet fans", ["Pass between Bisi and Coco", "Leave by Salt Gate"])
  tab.click("Ask your niece")
  expect stalls_with(tab, ".chalk") == [1, 2, 3, 6, 7]
  expect tab.has_text(css(".whisper"), ": 7 stalls could have it")
  tab.click("Step back")
  expect tab.count(css(".whisper")) == 0
}

test "your niece can't make up for wasted exits" {
  tab = open_noon()
  for _ in 0..4 {
    rehearse(tab, "violet fans", ["Pass between Bisi and Coco", "Leave by Salt Gate"])
  }

  tab.click("Ask your niece")
  expect tab.has_text(css(".whisper"), "You’ll have to guess")
  stride_to(tab, "Ama")
  expect tab.is_visible("It was a fair guess, since 7 stalls could still have had it.")
}

test "reading the rules leaves a half-traced route alone" {
  tab = open_noon()
  tab.click("Pass between Bisi and Coco")
  tab.click("How to play")
  expect tab.count(css("dialog")) == 1
  tab.click("To market")
  expect tab.count(css("dialog")) == 0 and traced(tab) == [(2, 0), (2, 1)]
}

test "sound is off until it's asked for, and then stays on" {
  tab = open_noon()
  expect tab.attribute("Sound", "aria-pressed") == "false"
  tab.click("Sound")
  set_off(tab, "violet fans", past_fatou)
  wait(2s)
  tab.reload()
  expect tab.attribute("Sound", "aria-pressed") == "true"
}

test "on a phone, the walk and the verdict are both in sight" {
  tab = open_noon()
  tab.resize(390, 700)
  rehearse(tab, "violet fans", past_fatou)
  expect tab.bounding_box(css(".scene")).y >= 0.0
  stride_to(tab, "Fatou")
  heading = tab.bounding_box(css(".verdict h2"))
  expect not heading.overlaps(tab.bounding_box(css(".stage"))) and 0.0 < heading.y < 670.0
}
