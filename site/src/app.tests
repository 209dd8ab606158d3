import test_tabs { css, open_tab, wait }
import ./names
import ./rules/squares { Square }
import ./rules/vector { Vector }
import ./steps {
  click_all, open_noon, past_fatou, place_of, rehearse, round_by_the_east, set_off, stalls_with,
  stride_to, traced,
}

with test_tabs

test "the short game in README.md plays as it's shown" {
  heard: Text = "Silent at Bisi, Coco. Then cried between Bisi and Fatou."
  tab = open_tab("/")
  tab.set_frame_rate(10)
  tab.click("Noon")
  expect tab.texts(css(".goal strong")) == ["scarlet fans", "86,000 francs"]
  for i, (cloth, lookalike) in [
    ("violet fans", "emerald fans"), ("scarlet suns", "scarlet cowries"),
  ] {
    set_off(tab, cloth, ["Pass between Bisi and Coco", "Leave by Kola Gate"])
    expect tab.texts(css(".feared li")) == ["the twin", lookalike]
    wait(6s)
    expect tab.texts(css(".heard")) == List.filled(i + 1, heard)
  }

  stride_to(tab, "Fatou")
  expect tab.texts(css(".verdict h2, .price strong, .reasoning")) == [
    "She salutes you as an equal",
    "43,000 francs",
    "You left nothing to luck, and used 2 of your 5 exits.",
  ]
}

test "each square shows its own stalls, with bunting over every avenue between two" {
  tab = open_tab("/")
  expect tab.texts(css(".booth"))
    == ["Ama", "Bisi", "Coco", "Dede", "Efua", "Fatou", "Gifty", "Hawa"]
  expect tab.count(css(".bunting")) == 14
  tab.click("Noon")
  expect tab.count(css(".booth")) == 12 and tab.count(css(".bunting")) == 17
  tab.click("Dusk")
  expect tab.count(css(".booth")) == 13 and tab.count(css(".bunting")) == 26
}

fn is_at(place: (Int, Int), point: Vector) -> Bool {
  Vector(F64(place.0), F64(place.1)).distance_to(point) < 2.0
}

test "each square's stalls, notes and bunting are drawn where its plan has them" {
  square = each(Square.morning, Square.noon, Square.dusk)
  plan = square.plan()
  tab = open_tab("/#{square.name}-1")
  for stall in plan.stalls() {
    for target in [css("g:has(> .booth)", text: names.rival(stall)), css("#stall-{stall}")] {
      expect is_at(place_of(tab, target), plan.center_of(stall))
    }
  }

  // The pavilion comes after the last of the bunting.
  strung = List.filled_by(
    tab.count(css(".bunting")),
    i => place_of(tab, css(".bunting:nth-last-child({i + 2})")),
  )
  for from, neighbors in plan.neighbors {
    for to in neighbors {
      middle = (plan.junctions[from] + plan.junctions[to]) / 2.0
      expect strung.any(place => is_at(place, middle)) == (plan.gap(from, to) is not none)
    }
  }
}

test "the cloth in hand decides which bolts she's said to cry at" {
  tab = open_tab("/")
  expect tab.texts(css(".goal strong")) == ["violet swallows", "90,000 francs"]
  expect tab.texts(css(".feared li")) == ["the twin", "violet cowries"]
  expect tab.count(css(".harmless .swatch")) == 6
  tab.click("Pick up turquoise swallows")
  expect tab.texts(css(".feared li")) == ["the twin"]
  expect tab.count(css(".harmless .swatch")) == 7
}

test "her protest names both stalls, and she says nothing if she lets you go" {
  tab = open_noon()
  expect tab.has_text(css(".hers"), "scarlet fans")
  set_off(tab, "violet fans", round_by_the_east)
  expect tab.count(css(".yours")) == 1 and tab.count(css(".hers")) == 0
  tab.click("Hurry")
  expect tab.has_text(css(".hers"), "Fatou and Jojo")
  rehearse(tab, "emerald fish", ["Leave by Salt Gate"])
  expect tab.count(css(".aside")) == 1 and tab.count(css(".hers")) == 0
}

test "second thoughts keep the route and the chalk, but not the suspect" {
  tab = open_noon()
  click_all(tab, ["Chalk out Ama", "Chalk out Ife", "Chalk out Ama", "Pass between Bisi and Coco"])
  click_all(tab, ["I know who has the twin", "Suspect Dede", "Not yet"])
  expect stalls_with(tab, ".chalk") == [8] and traced(tab) == [(2, 0), (2, 1)]
  tab.click("I know who has the twin")
  expect tab.is_disabled("Stride to …")
}

test "reading the rules leaves a half-traced route alone" {
  tab = open_noon()
  tab.click("Pass between Bisi and Coco")
  tab.click("How to play")
  expect tab.count(css("dialog")) == 1
  tab.click("To market")
  expect tab.count(css("dialog")) == 0 and traced(tab) == [(2, 0), (2, 1)]
}

test "the rules explain the look-alikes' chalk, asking and checking" {
  tab = open_noon()
  tab.click("How to play")
  expect tab.attribute(css("dialog .lookalike"), "data-print") == "emerald fans"
  expect tab.has_text(css("dialog"), "Your chalk for a look-alike, such as emerald fans.")
  expect tab.has_text(css("dialog"), "Press “Ask about a stall”, and then a stall.")
  expect tab.has_text(css("dialog"), "Turn on “Check my chalk”, and Zuzu rings in red")
}

test "sound is off until it's asked for, and then stays on" {
  tab = open_noon()
  expect tab.attribute("Sound", "aria-pressed") == "false"
  tab.click("Sound")
  set_off(tab, "violet fans", past_fatou)
  wait(2s)
  tab.reload()
  expect tab.attribute("Sound", "aria-pressed") == "true"
}

test "on a phone, the walk and the verdict are both in sight" {
  tab = open_noon()
  tab.resize(390, 700)
  rehearse(tab, "violet fans", past_fatou)
  expect tab.bounding_box(css(".scene")).y >= 0.0
  stride_to(tab, each("Fatou", "Bisi"))
  heading = tab.bounding_box(css(".verdict h2"))
  expect not heading.overlaps(tab.bounding_box(css(".stage"))) and 0.0 < heading.y < 670.0
}

test "in a narrow window, Shift+Tab brings a cloth out from under the square" {
  tab = open_noon()
  tab.resize(390, 700)
  rehearse(tab, "violet fans", past_fatou)
  tab.focus(css(".notebook button"))
  for _ in 0..8 { tab.press("shift+tab") }
  expect not tab.bounding_box(css(".cloth:focus")).overlaps(tab.bounding_box(css(".stage")))
}

test "every control in the panel is in sight when Tab reaches it, from either direction" {
  set_time_limit(120s)
  (width, height) = each((320, 570), (390, 700), (500, 840), (667, 375), (1280, 500))
  tab = open_noon()
  tab.resize(width, height)
  for _ in 0..3 { rehearse(tab, "violet fans", ["Leave by Kola Gate"]) }
  tab.click("Leave by Kola Gate")
  tab.focus(css(".notebook li:last-child button"))
  for key in ["shift+tab", "tab"] {
    for _ in 1..tab.count(css(".panel :enabled")) {
      tab.press(key)
      box = tab.bounding_box(css(".panel :focus"))
      expect not box.overlaps(tab.bounding_box(css(".stage")))
      expect 0.0 < box.y + box.height / 2.0 < F64(height)
    }
  }
}

test "random play never breaks the page" {
  set_time_limit(240s)
  tab = open_noon()
  tab.run_random_steps(40)
}

test "a stall's name, chalk and button are all on its own block" {
  tab = open_noon()
  tab.click("Chalk out Fatou")
  scene = tab.bounding_box(css(".scene"))
  ((left, top), (right, bottom)) = (steps.pixel(tab, 1, 1), steps.pixel(tab, 2, 2))
  for target in [
    css(".booth .name", text: "Fatou"),
    css(".chalk"),
    css(".scene [aria-pressed=true]"),
  ] {
    box = tab.bounding_box(target)
    expect left < box.x - scene.x < right - box.width
    expect top < box.y - scene.y < bottom - box.height
  }
}
