import test_tabs { css, open_tab, wait }
import ../steps { rehearse }

with test_tabs

test "in a narrow window, a long protest leaves the dot above Dede in sight" {
  tab = open_tab("/#dusk-2")
  tab.resize(901, 700)
  rehearse(tab, "pink fans", ["Pass between Bisi and Coco", "Leave by Drum Gate"])
  wait(1s)
  expect tab.has_text(css(".hers"), "Bring me water!")
  expect not tab.bounding_box(css(".hers")).overlaps(tab.bounding_box("Head for corner 15"))
}
