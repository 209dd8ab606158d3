import test_tabs { css, wait }
import ./steps { click_all, open_noon, past_fatou, round_by_the_east, set_off }

with test_tabs

test "nothing gives the call away until you've walked that far" {
  tab = open_noon()
  set_off(tab, "violet fans", round_by_the_east)
  wait(2s)
  expect tab.count(css(".heard, .stain, .finding, .ending, .crying")) == 0
  expect tab.is_disabled("Pick up scarlet suns") and tab.count(css(".waymark")) == 0
  wait(2s)
  expect tab.count(css(".heard")) == 1 and tab.count(css(".crying")) == 1
  wait(3s)
  expect tab.count(css(".serene")) == 1 and tab.count(css(".billows")) == 0
}

test "a double click spends one exit" {
  tab = open_noon()
  tab.click("Leave by Drum Gate")
  tab.double_click("An outrage! Storm off")
  wait(10s)
  expect tab.is_visible("4 exits left")
}

test "leaving for another square in the middle of a walk ends the walk" {
  tab = open_noon()
  set_off(tab, "violet fans", round_by_the_east)
  wait(1500ms)
  tab.click("Morning")
  wait(5s)
  expect tab.is_visible("3 exits left") and tab.count(css(".stain, .billows")) == 0
}

test "with reduced motion, the result comes at once" {
  tab = open_noon()
  tab.set_reduced_motion(true)
  set_off(tab, "violet fans", round_by_the_east)
  expect tab.count(css(".heard")) == 1
}

test "with reduced motion, a cry isn't cut short by the one before it" {
  tab = open_noon()
  tab.set_reduced_motion(true)
  set_off(tab, "violet fans", past_fatou)
  wait(2s)
  click_all(tab, past_fatou + ["An outrage! Storm off"])
  wait(1s)
  expect tab.count(css(".crying")) == 1
}

test "each cry lasts as long, however its walk ended and however soon it follows another" {
  set_time_limit(120s)
  is_reduced = each(false, true)
  tab = open_noon()
  tab.set_reduced_motion(is_reduced)
  for pause in [500ms, 2s, 3s, 2s] {
    click_all(tab, past_fatou + ["An outrage! Storm off"])
    if not is_reduced { tab.click("Hurry") }
    wait(pause)
    expect (tab.count(css(".crying")) == 1) == (pause < 2400ms)
  }
}
