import test_tabs { css }
import ../steps { click_all, open_noon, pixel, point_at_corner, traced }

with test_tabs

test "a route is traced by clicks, taken back and rubbed out" {
  tab = open_noon()
  tab.click("Pass between Bisi and Coco")
  tab.click("Leave by Kola Gate")
  expect traced(tab) == [(2, 0), (2, 1), (1, 1), (0, 1), (-1, 1)]
  expect tab.is_visible("This way to Kola Gate passes between 3 pairs of stalls.")
  tab.click("Step back")
  expect tab.is_visible("Keep going until you reach one of the four gates.")
  tab.click("Rub out the route")
  expect traced(tab) == [(2, 0)] and tab.is_disabled("Step back")
}

test "a dead end is refused, with a reason" {
  tab = open_noon()
  click_all(tab, [
    "Go round the outside of Bisi",
    "Pass between Ama and Bisi",
    "Pass between Ama and Efua",
  ])
  tab.click("Head for corner 2")
  expect tab.has_text(css(".prompt"), "Not that way.")
  expect traced(tab) == [(2, 0), (1, 0), (1, 1), (0, 1)]
}

test "a drag traces and retraces, and ends when the button is let go" {
  tab = open_noon()
  point_at_corner(tab, 2, 0)
  tab.pointer_down()
  for (x, y) in [(2, 1), (2, 2), (2, 1), (3, 1), (3, 0), (2, 0)] { point_at_corner(tab, x, y) }
  tab.pointer_up()
  point_at_corner(tab, 4, 0)
  expect traced(tab) == [(2, 0), (2, 1), (3, 1), (3, 0)]
}

test "a click on a gate holds, though the pointer slips toward the corner beside it" {
  tab = open_noon()
  (left, top) = pixel(tab, 1, 3)
  tab.point_at(css(".scene"), left, top + 35.0)
  tab.pointer_down()
  tab.point_at(css(".scene"), left, top + 33.0)
  tab.pointer_up()
  expect tab.is_enabled("An outrage! Storm off")
}

test "on a phone, a tap on a gate holds, though the finger slips by three pixels" {
  tab = open_noon()
  tab.resize(390, 800)
  (left, top) = pixel(tab, 1, 3)
  tab.finger_down(css(".scene"), left, top + 14.0)
  tab.finger_move(css(".scene"), left, top + 11.0)
  tab.finger_up()
  expect tab.is_enabled("An outrage! Storm off")
}

// No two dots in any square are closer than Drum Gate and its corner.
test "wherever a tap lands between two dots, a slip either way keeps the route that it gave" {
  set_time_limit(120s)
  tab = open_noon()
  tab.resize(each(320, 390), 800)
  slip = each(-5.0, 5.0)
  (left, top) = pixel(tab, 1, 3)
  for below in [2.0, 6.0, 10.0, 14.0, 18.0] {
    tab.finger_down(css(".scene"), left, top + below)
    pressed = traced(tab)
    tab.finger_move(css(".scene"), left, top + below + slip)
    tab.finger_up()
    expect pressed.has((1, 3)) and traced(tab) == pressed
  }
}

test "the shortest drag on a small phone still counts, there and back" {
  tab = open_noon()
  tab.resize(320, 800)
  (left, top) = pixel(tab, 1, 3)
  tab.finger_down(css(".scene"), left, top)
  tab.finger_move(css(".scene"), left, top + 20.0)
  expect tab.is_enabled("An outrage! Storm off")
  tab.finger_move(css(".scene"), left, top)
  tab.finger_up()
  expect traced(tab).last() == some((1, 3))
}

test "a finger's drag that's interrupted keeps what it had traced" {
  tab = open_noon()
  tab.resize(390, 800)
  (start, end) = (pixel(tab, 2, 0), pixel(tab, 2, 2))
  tab.finger_down(css(".scene"), start.0, start.1)
  tab.finger_move(css(".scene"), end.0, end.1)
  tab.cancel_touch()
  point_at_corner(tab, 2, 3)
  expect traced(tab) == [(2, 0), (2, 1), (2, 2)]
  expect not tab.overflows_horizontally(css("html"))
}

test "Enter takes a step, and moves the focus to the next choice" {
  tab = open_noon()
  tab.press_in("Pass between Bisi and Coco", "enter")
  expect tab.is_focused("Pass between Bisi and Fatou")
  tab.press("enter")
  expect traced(tab) == [(2, 0), (2, 1), (1, 1)]
}

test "you're warned of a route that would waste an exit" {
  tab = open_noon()
  click_all(tab, ["Go round the outside of Bisi", "Go round the outside of Ama"])
  tab.press_in("Leave by Kola Gate", "enter")
  expect tab.texts(css(".prompt"))
    == ["This way to Kola Gate never passes between two stalls, so you’d learn nothing."]
  expect tab.is_focused("An outrage! Storm off")
}
