import test_tabs { css, open_tab }
import ../steps { click_all, crosses, open_noon, rehearse, stalls_with, stride_to }

with test_tabs

test "doing just what your niece says wins without luck" {
  set_time_limit(180s)
  (square, rival) = each(("morning", "Hawa"), ("noon", "Fatou"), ("dusk", "Coco"))
  tab = open_tab("/#{square}-1")
  tab.click("Ask your niece")
  while tab.is_enabled("An outrage! Storm off") {
    click_all(tab, ["An outrage! Storm off", "Hurry", "Ask your niece"])
  }

  expect tab.is_visible("Auntie, you’ve heard enough. It can only be {rival}!")
  stride_to(tab, rival)
  expect tab.has_text(css(".reasoning"), "You left nothing to luck")
}

test "your niece corrects your chalk, and her advice goes when you ignore it" {
  tab = open_noon()
  tab.click("Chalk out Fatou")
  rehearse(tab, "violet fans", ["Pass between Bisi and Coco", "Leave by Salt Gate"])
  tab.click("Ask your niece")
  expect stalls_with(tab, ".chalk") == [1, 2, 3, 6, 7]
  expect tab.has_text(css(".whisper"), ": 7 stalls could have it")
  tab.click("Step back")
  expect tab.count(css(".whisper")) == 0
}

test "your niece can't make up for wasted exits" {
  tab = open_noon()
  for _ in 0..5 {
    rehearse(tab, "violet fans", ["Pass between Bisi and Coco", "Leave by Salt Gate"])
  }

  tab.click("Ask your niece")
  expect tab.has_text(css(".whisper"), "You’ll have to guess")
  stride_to(tab, "Ama")
  expect tab.is_visible("It was a fair guess, since 7 stalls could still have had it.")
}

test "before any exit, she hands you a cloth, draws a route and rubs out just the twin's chalk" {
  tab = open_noon()
  click_all(tab, [
    "Work on emerald fans",
    "Chalk out emerald fans at Ama",
    "Work on the twin",
    "Chalk out Bisi",
    "Ask your niece",
  ])
  expect tab.texts(css(".whisper span"))
    == ["It could be anyone. Take the emerald fish, Auntie, and go the way I’ve drawn."]
  expect tab.attribute("Pick up emerald fish", "aria-pressed") == "true"
  expect tab.texts(css(".prompt")) == ["This way to Salt Gate passes between 9 pairs of stalls."]
  expect crosses(tab) == ["Ama: emerald fans"]
}

test "advice that changes no chalk saves no game" {
  tab = open_noon()
  tab.click("Ask your niece")
  expect tab.is_visible(css(".whisper")) and tab.stored(:local, "visits") is none
}
