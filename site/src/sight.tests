// A walk has to be seen from its start to its end, in any window, without the player's scrolling.
import test_tabs { BrowserTab, css, open_blank_tab, wait }
import ./steps { past_fatou, set_off, three_exits }

with test_tabs

// A window's width and height.
type Extent = (Int, Int)

fn open_in(window: Extent, address: Str, is_reduced: Bool) -> BrowserTab {
  tab = open_blank_tab()
  tab.resize(window.0, window.1)
  tab.set_reduced_motion(is_reduced)
  tab.visit(address)
  tab.set_frame_rate(4)
  tab
}

fn expect_in_sight(tab: BrowserTab, window: Extent, parts: [Str]) {
  for part in parts {
    box = tab.bounding_box(css(part))
    expect -1.0 < box.y and box.y + box.height < F64(window.1 + 1)
    expect -1.0 < box.x and box.x + box.width < F64(window.0 + 1)
  }
}

// You speak from the press until the walk ends.
fn watch_walk(tab: BrowserTab, window: Extent) {
  while tab.count(css(".yours")) > 0 {
    expect_in_sight(tab, window, [".figure", ".yours"])
    wait(500ms)
  }
}

test "in a short window, her cry, a silent exit, the stride and the verdict are all in sight" {
  set_time_limit(180s)
  window = each((844, 340), (667, 375), (375, 553), (800, 600))
  tab = open_in(window, "/#noon-1", each(false, true))
  set_off(tab, "violet fans", past_fatou)
  watch_walk(tab, window)
  expect tab.has_text(css(".hers"), "Bisi and Fatou")
  expect_in_sight(tab, window, [".figure", ".ending", ".hers"])
  wait(3s)
  expect_in_sight(tab, window, [".ending", ".hers"])

  set_off(tab, three_exits[0].0, three_exits[0].1)
  watch_walk(tab, window)
  expect_in_sight(tab, window, [".figure", ".aside"])

  for step in ["I know who has the twin", "Suspect Fatou", "Stride to Fatou"] { tab.click(step) }
  watch_walk(tab, window)
  expect_in_sight(tab, window, [".figure", ".hers", ".verdict h2"])
  expect tab.texts(css(".price strong")) == ["43,000 francs"]
}
