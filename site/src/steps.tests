// Steps and questions that the page tests share.
import json
import test_tabs { BoundingBox, BrowserTab, css, open_blank_tab, open_tab, wait }
import ./names
import ./rules/vector { Vector }
import ./rules/visit { Visit }

pub fn open_noon() -> BrowserTab {
  tab = open_tab("/#noon-1")
  tab.set_frame_rate(10)
  tab
}

pub const saved: [u8] = embed "saves.json"

// Opens a browser in which market 2027 has been played in each square.
pub fn open_saved(address: Str) -> BrowserTab { open_with_save(saved.utf8_lossy(), address) }

pub fn open_with_save(save: Str, address: Str) -> BrowserTab {
  tab = open_blank_tab()
  tab.store(:local, "visits", save)
  tab.visit(address)
  tab.set_frame_rate(10)
  tab
}

pub fn open_with_entries(entries: [Text], address: Str) -> BrowserTab {
  open_with_save("[{entries.join(",")}]", address)
}

// The entries of saves.json.
pub fn saved_games() -> List<Text> { json.decode<List<json.RawJson>>(saved).map(it => it.json()) }

pub fn finished_noon(seed: Int) -> Text { `{"square": "noon", "accused": 0, "seed": ` + "{seed}}" }

// The entries that are in the browser's storage.
pub fn stored(tab: BrowserTab) -> List<Visit> {
  json.decode<List<Visit>>(tab.stored(:local, "visits") else panic("nothing is saved"))
}

// The route that's drawn, as corners of the noon square's grid. rules/helpers.tests has its map.
pub fn traced(tab: BrowserTab) -> List<(Int, Int)> {
  points_of(tab, ".traced").map(((x, y)) => ((x - 140).floor_div(205), (y - 280).ceil_div(183)))
}

pub fn points_of(tab: BrowserTab, selector: Str) -> List<(Int, Int)> {
  path = tab.attribute(css(selector), "d") else panic("it isn't a path")
  numbers = path
    .replace("M", "")
    .replace("Z", "")
    .replace("L", " ")
    .words()
    .list()
    .filter_map(word => (try word.to_float()).round().to_int())
  List.filled_by(numbers.size / 2, i => (numbers[2 * i], numbers[2 * i + 1]))
}

// Where an element's transform moves it to.
pub fn place_of(tab: BrowserTab, target: Str) -> (Int, Int) {
  transform = tab.attribute(target, "transform") else panic("it isn't moved")
  numbers = transform.cut(')').0
    .replace("translate(", "")
    .words()
    .list()
    .filter_map(word => (try word.to_float()).floor().to_int())
  (numbers[0], numbers[1])
}

pub fn middle(box: BoundingBox) -> Vector {
  Vector(box.x + box.width / 2.0, box.y + box.height / 2.0)
}

// How far a ring's stroke reaches from its middle, in the picture's units.
pub const ring_reach = 30.0

// How many pixels one of the picture's units takes.
pub fn picture_scale(tab: BrowserTab) -> F64 { tab.bounding_box(css(".scene")).width / 1100.0 }

// A corner of the noon square, in pixels from the top left of the picture.
pub fn pixel(tab: BrowserTab, x: Int, y: Int) -> (F64, F64) {
  scale = picture_scale(tab)
  (F64(140 + 205 * x) * scale, F64(280 + 183 * y) * scale)
}

pub fn point_at_corner(tab: BrowserTab, x: Int, y: Int) {
  (left, top) = pixel(tab, x, y)
  tab.point_at(css(".scene"), left, top)
}

// In noon's first market, Fatou has the twin, which is scarlet fans. Jojo has emerald fans, and
// Kemi has scarlet cowries.
pub const round_by_the_east: List<Text> = [
  "Pass between Bisi and Coco", "Pass between Coco and Gifty", "Pass between Gifty and Hawa",
  "Pass between Gifty and Kemi", "Pass between Fatou and Jojo", "Leave by Drum Gate",
]

pub fn click_all(tab: BrowserTab, targets: [Text]) {
  for target in targets { tab.click(target) }
}

pub fn set_off(tab: BrowserTab, cloth: Str, steps: [Text]) {
  tab.click("Pick up {cloth}")
  click_all(tab, steps)
  tab.click("An outrage! Storm off")
}

pub fn rehearse(tab: BrowserTab, cloth: Str, steps: [Text]) {
  set_off(tab, cloth, steps)
  tab.click("Hurry")
}

pub fn stalls_with(tab: BrowserTab, mark: Str) -> List<Int> {
  List.filled_by(13, i => i).filter(i => tab.count(css("#stall-{i} {mark}")) > 0)
}

// All the chalk that's drawn, such as "Ama: the twin".
pub fn crosses(tab: BrowserTab) -> List<Text> {
  stalls_with(tab, ":is(.chalk, .lookalike)").flat_map(stall => {
    drawn = "#stall-{stall} > :is(.chalk, :has(.lookalike))"
    List.filled_by(tab.count(css(drawn)), i => {
      lookalike = css("{drawn}:nth-child({i + 1}) > .lookalike")
      bolt = if tab.count(lookalike) > 0 { tab.attribute(lookalike, "data-print") } else { none }
      "{names.rival(stall)}: {bolt else "the twin"}"
    })
  })
}

// The names of the bolts that have been brought out, stall by stall.
pub fn unveiled_bolts(tab: BrowserTab) -> List<Text?> {
  List.filled_by(tab.count(css(".bolt")), i => tab.attribute(css("#stall-{i} .bolt"), "data-print"))
}

pub fn begin_stride(tab: BrowserTab, rival: Str) {
  click_all(tab, ["I know who has the twin", "Suspect {rival}", "Stride to {rival}"])
}

pub fn stride_to(tab: BrowserTab, rival: Str) {
  begin_stride(tab, rival)
  expect tab.count(css(".bolt, .verdict")) == 0
  wait(5s)
}

pub const past_fatou: List<Text> = ["Pass between Bisi and Coco", "Leave by Kola Gate"]

pub fn ask_about(tab: BrowserTab, rival: Str) {
  tab.click("Ask about a stall")
  tab.click("Ask about {rival}")
}

pub fn zuzu_says(tab: BrowserTab) -> Text { tab.texts(css(".answer :is(strong, span)")).join(" ") }

// Dusk's seventh market, after the niece's first two exits.
pub fn open_dusk_seven() -> BrowserTab {
  tab = open_tab("/#dusk-7")
  tab.set_frame_rate(10)
  for _ in 0..2 {
    click_all(tab, ["Ask your niece", "An outrage! Storm off", "Hurry"])
  }

  tab
}

// After these, the twin must be at Fatou, and emerald fans at Jojo.
pub fn open_after_three_exits() -> BrowserTab {
  tab = open_noon()
  for (cloth, steps) in three_exits { rehearse(tab, cloth, steps) }
  tab
}

pub const three_exits: List<(Text, List<Text>)> = [
  (
    "emerald fish",
    [
      "Go round the outside of Bisi", "Pass between Ama and Bisi", "Pass between Efua and Fatou",
      "Pass between Efua and Ife", "Leave by Kola Gate",
    ],
  ),
  (
    "emerald fish",
    [
      "Go round the outside of Coco", "Pass between Coco and Dede", "Pass between Gifty and Hawa",
      "Pass between Kemi and Lami", "Leave by River Gate",
    ],
  ),
  ("violet fans", past_fatou),
]

// Both presses are at one place in the window, whatever has come there after the first. `inset` is
// how far across and down the target that is.
pub fn press_twice(tab: BrowserTab, target: Str, is_by_touch: Bool, inset: F64 = 0.5) {
  tab.hover(target)
  box = tab.bounding_box(target)
  (x, y) = (inset * box.width, inset * box.height)
  if is_by_touch {
    for _ in 0..2 {
      page = tab.bounding_box(css("html"))
      tab.finger_down(css("html"), box.x + x - page.x, box.y + y - page.y)
      tab.finger_up()
      wait(100ms)
    }
  } else {
    tab.point_at(target, x, y)
    tab.double_click(target)
  }
}
