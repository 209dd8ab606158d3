// A walk has to be seen from its start to its end, in any window, without the player's scrolling.
import test_tabs { BoundingBox, BrowserTab, css, open_blank_tab, wait }
import ./steps { begin_stride, middle, past_fatou, set_off, three_exits }

with test_tabs

// A window's width and height.
type Extent = (Int, Int)

fn open_in(window: Extent, address: Str, is_reduced: Bool) -> BrowserTab {
  tab = open_blank_tab()
  tab.resize(window.0, window.1)
  tab.set_reduced_motion(is_reduced)
  tab.visit(address)
  tab.set_frame_rate(4)
  tab
}

fn expect_in_sight(tab: BrowserTab, window: Extent, parts: [Str]) {
  for part in parts {
    box = tab.bounding_box(css(part))
    expect -1.0 < box.y and box.y + box.height < F64(window.1 + 1)
    expect -1.0 < box.x and box.x + box.width < F64(window.0 + 1)
  }
}

// You speak from the press until the walk ends.
fn watch_walk(tab: BrowserTab, window: Extent) {
  while tab.count(css(".yours")) > 0 {
    expect_in_sight(tab, window, [".figure", ".yours"])
    wait(500ms)
  }
}

test "in a short window, her cry, a silent exit, the stride and the verdict are all in sight" {
  set_time_limit(180s)
  window = each((844, 340), (667, 375), (375, 553), (800, 600))
  tab = open_in(window, "/#noon-1", each(false, true))
  set_off(tab, "violet fans", past_fatou)
  watch_walk(tab, window)
  expect tab.has_text(css(".hers"), "Bisi and Fatou")
  expect_in_sight(tab, window, [".figure", ".ending", ".hers"])
  wait(3s)
  expect_in_sight(tab, window, [".ending", ".hers"])

  set_off(tab, three_exits[0].0, three_exits[0].1)
  watch_walk(tab, window)
  expect_in_sight(tab, window, [".figure", ".aside"])

  begin_stride(tab, "Fatou")
  watch_walk(tab, window)
  expect_in_sight(tab, window, [".figure", ".hers", ".verdict h2"])
  expect tab.texts(css(".price strong")) == ["43,000 francs"]
}

// These are on either side of each size at which the layout changes.
const widths: List<Int> = [320, 540, 568, 600, 601, 900, 901, 1280]
const heights: List<Int> = [320, 496, 500, 620, 900]

test "in any window, all of the square and all that's said are in sight while you walk" {
  set_time_limit(180s)
  width = widths[each(0..widths.size)]
  tab = open_in((width, heights[0]), "/#dusk-2", false)
  for height in heights {
    tab.resize(width, height)
    set_off(tab, "pink fans", ["Pass between Bisi and Coco", "Leave by Drum Gate"])
    expect_in_sight(tab, (width, height), [".scene", ".yours"])
    tab.click("Hurry")
    wait(500ms)
    expect_in_sight(tab, (width, height), [".figure", ".ending:last-of-type", ".hers"])
  }

  begin_stride(tab, "Lami")
  tab.resize(width, heights[0])
  wait(10s)
  expect_in_sight(tab, (width, heights[0]), [".verdict h2"])
}

// The first of these cloths is called back at the second avenue, and the other is let go.
test "the page moves alike for a cry and for a silence, and is still until the walk ends" {
  set_time_limit(120s)
  window = each((844, 340), (375, 553))
  var places = List<BoundingBox>()
  for cloth in ["violet fans", "gold cowries"] {
    tab = open_in(window, "/#noon-1", false)
    set_off(tab, cloth, past_fatou)
    while tab.count(css(".yours")) > 0 {
      places.push(tab.bounding_box(css(".scene")))
      wait(250ms)
    }

    expect tab.is_visible(css(".hers")) == (cloth == "violet fans")
    tab.close()
  }

  expect places.size > 8 and places.all(place => place == places[0])
}

test "a double click on a button that scrolls the square under the pointer presses nothing there" {
  set_time_limit(120s)
  tab = open_in((375, 553), "/#noon-1", true)
  (dot, stall) = (css("#junction-12"), css("#stall-button-5"))
  for exits, target in [dot, stall] {
    tab.click("Leave by Kola Gate")

    // The button is brought to where the target will be.
    y = middle(tab.bounding_box(target)).y - tab.bounding_box(css(".stage")).y
    x = middle(tab.bounding_box(target)).x
    tab.scroll_by(css(".scene"), 0.0, middle(tab.bounding_box(css("#storm-off"))).y - y)
    wait(1s)
    button = tab.bounding_box(css("#storm-off"))
    tab.point_at(css("#storm-off"), x - button.x, y - button.y)
    tab.double_click(css("#storm-off"))
    expect tab.count(css(".heard")) == exits + 1 and tab.count(css(".chalk")) == 0
    expect tab.is_disabled("Step back")
    wait(3s)
  }
}
