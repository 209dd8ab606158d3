import test_tabs { BrowserTab, css, open_tab, wait }
import ../steps { click_all, rehearse }

with test_tabs

test "in a narrow window, a long protest leaves the dot above Dede in sight" {
  tab = open_tab("/#dusk-2")
  tab.resize(901, 700)
  rehearse(tab, "pink fans", ["Pass between Bisi and Coco", "Leave by Drum Gate"])
  wait(1s)
  expect tab.has_text(css(".hers"), "Bring me water!")
  expect not tab.bounding_box(css(".hers")).overlaps(tab.bounding_box("Head for corner 15"))
}

// The picture is smallest just past each width at which the layout changes.
fn expect_nothing_covered(tab: BrowserTab) {
  wait(1s)
  for (width, height) in [(320, 600), (568, 320), (601, 700), (901, 600), (1280, 600)] {
    tab.resize(width, height)
    bubble = tab.bounding_box(css(".bubble"))
    expect tab.bounding_boxes(css("button, input")).count(box => box.overlaps(bubble)) == 0
    expect 0.0 <= bubble.x and bubble.x + bubble.width <= F64(width)
  }
}

// Nine markets in a row have all of her greetings and protests between them.
test "whatever she says, in any window, her words are in sight and cover no control" {
  set_time_limit(120s)
  tab = open_tab("/#dusk-{each(1..=9)}")
  tab.set_frame_rate(4)
  expect_nothing_covered(tab)

  // This route passes every stall.
  junctions = [7, 2, 3, 4, 18, 23, 22, 25, 24, 13, 12, 17, 26, 27, 43]
  click_all(tab, junctions.map(junction => css("#junction-{junction}")))
  click_all(tab, ["An outrage! Storm off", "Hurry"])
  expect tab.count(css(".hers strong")) == 1
  expect_nothing_covered(tab)
}
