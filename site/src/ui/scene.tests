import test_tabs { BoundingBox, BrowserTab, css, open_tab, wait }
import ../steps { open_noon, past_fatou, rehearse, stride_to }

with test_tabs

// A dot is drawn in the middle of its button, and is under half as wide.
fn dots(tab: BrowserTab) -> List<BoundingBox> {
  if tab.count(css(".waymark")) == 0 { return [] }
  tab.bounding_boxes(css(".waymark")).map(box => {
    (width, height) = (box.width / 2.0, box.height / 2.0)
    BoundingBox { x: box.x + width / 2.0, y: box.y + height / 2.0, width, height }
  })
}

// Each exit's number is in the picture with nothing painted over it, and neither a mark nor you
// touch a stall's name or notes.
fn expect_readable(tab: BrowserTab, exits: Int) {
  expect tab.texts(css(".ending text")).sorted() == List.filled_by(exits, i => "{i + 1}")
  scene = tab.bounding_box(css(".scene"))
  painted =
    tab.bounding_boxes(css(".sheet :not(g)")) + dots(tab) + tab.bounding_boxes(css(".bubble"))
  for number in tab.bounding_boxes(css(".ending text")) {
    layer = painted.find(number) else panic("it isn't painted")
    expect painted[layer + 1..].count(box => box.overlaps(number)) == 0
    expect scene.x < number.x < scene.x + scene.width - number.width
  }

  covers = tab.bounding_boxes(css(".sheet:has(.ending) :not(g), .figure"))
  for writing in tab.bounding_boxes(css(".booth .name, .scene .finding")) {
    expect covers.count(box => box.overlaps(writing)) == 0
  }
}

test "you don't hide the cries on dusk's first avenue" {
  set_time_limit(120s)
  tab = open_tab("/#dusk-1")
  tab.set_frame_rate(4)
  for exits in 1..=5 {
    rehearse(tab, "pink fans", ["Pass between Bisi and Coco", "Leave by Drum Gate"])
    wait(3s)
    expect tab.texts(css(".heard")) == List.filled(exits, "Cried between Bisi and Coco.")
    expect_readable(tab, exits)
  }
}

test "five cries at one place can all be read, and so can their notes" {
  set_time_limit(120s)
  tab = open_noon()
  for exits in 1..=5 {
    rehearse(tab, "violet fans", past_fatou)
    wait(3s)
    expect_readable(tab, exits)
  }

  expect tab.texts(css(".heard"))
    == List.filled(5, "Silent at Bisi, Coco. Then cried between Bisi and Fatou.")
  for stall in [1, 2, 5] { expect tab.count(css("#stall-{stall} .finding")) == 5 }
  expect tab.count(css(".waymark")) == 0 and tab.is_disabled("An outrage! Storm off")
  stride_to(tab, "Fatou")
  expect tab.texts(css(".price")) == ["86,000 43,000 francs"]
}
