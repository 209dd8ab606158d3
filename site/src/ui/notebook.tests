import test_tabs { css }
import ../steps { open_noon, points_of, rehearse, round_by_the_east, stalls_with }

with test_tabs

test "one route gets a different call for each cloth, and the notebook has them all" {
  tab = open_noon()
  for cloth in ["scarlet suns", "violet fans", "gold cowries"] {
    rehearse(tab, cloth, round_by_the_east)
  }

  rehearse(tab, "emerald fish", ["Pass between Bisi and Coco", "Leave by Salt Gate"])
  expect tab.texts(css(".heard")) == [
    "Cried between Gifty and Kemi. Silent at Bisi, Coco, Gifty, Hawa.",
    "Cried between Fatou and Jojo. Silent at Bisi, Coco, Gifty, Hawa, Kemi.",
    "Cried between Gifty and Kemi. Silent at Bisi, Coco, Gifty, Hawa.",
    "Let you go. Silent at Bisi, Coco, Dede, Gifty, Hawa.",
  ]
  expect tab.texts(css(".ordinal")) == ["1", "2", "3", "4"]
  expect tab.texts(css(".ending.dye-violet, .ending.dye-emerald")) == ["2", "4"]
  expect stalls_with(tab, ".cry") == [5, 9, 10]
  expect stalls_with(tab, ".silence .dye-violet") == [1, 2, 6, 7, 10]
  expect tab.is_visible("0 exits left") and tab.count(css(".waymark")) == 0
}

test "the dye is the cloth's color, and stops under the bunting where she cried" {
  tab = open_noon()
  expect tab.is_disabled("An outrage! Storm off") and tab.is_visible("4 exits left")
  rehearse(tab, "violet fans", round_by_the_east)
  edge = points_of(tab, ".wash.dye-violet path.pigment")

  // The outline goes out along one side and back along the other, so its middle is the trail's end.
  (x, y) = edge[edge.size / 2]
  expect (x - 447).abs() < 30 and (y - 646).abs() < 30
  expect edge.any(point => point.0 > 730) and edge.all(point => point.0 > 417 and point.1 < 676)
}

test "a notebook entry picks out its own dye" {
  tab = open_noon()
  for cloth in ["scarlet suns", "violet fans"] { rehearse(tab, cloth, round_by_the_east) }
  tab.click(css(".notebook li:first-child button"))
  expect tab.count(css(".faded")) == 1 and tab.count(css(".faded .wash.dye-violet")) == 1
  tab.click(css(".notebook li:first-child button"))
  expect tab.count(css(".faded")) == 0
}
