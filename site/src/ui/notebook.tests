import test_tabs { BrowserTab, css, open_tab }
import ../names
import ../steps {
  open_noon, open_saved, past_fatou, place_of, points_of, rehearse, round_by_the_east, stalls_with,
}

with test_tabs

test "one route gets a different call for each cloth, and the notebook has them all" {
  tab = open_noon()
  for cloth in ["scarlet suns", "violet fans", "gold cowries"] {
    rehearse(tab, cloth, round_by_the_east)
  }

  rehearse(tab, "emerald fish", ["Pass between Bisi and Coco", "Leave by Salt Gate"])
  expect tab.texts(css(".heard")) == [
    "Silent at Bisi, Coco, Gifty, Hawa. Then cried between Gifty and Kemi.",
    "Silent at Bisi, Coco, Gifty, Hawa, Kemi. Then cried between Fatou and Jojo.",
    "Silent at Bisi, Coco, Gifty, Hawa. Then cried between Gifty and Kemi.",
    "Let you go. Silent at Bisi, Coco, Dede, Gifty, Hawa.",
  ]
  expect tab.texts(css(".ordinal")) == ["1", "2", "3", "4"]
  expect tab.texts(css(".ending.dye-violet, .ending.dye-emerald")) == ["2", "4"]
  expect stalls_with(tab, ".cry") == [5, 9, 10]
  expect stalls_with(tab, ".silence .dye-violet") == [1, 2, 6, 7, 10]
  expect tab.is_visible("1 exit left")
  rehearse(tab, "emerald fish", ["Leave by Kola Gate"])
  expect tab.is_visible("0 exits left") and tab.count(css(".waymark")) == 0
}

test "an entry's outcome is in bold, and its silences aren't" {
  expect open_saved("/#morning-2027").texts(css(".heard strong"))
    == ["Then cried between Gifty and Hawa.", "Cried between Ama and Bisi.", "Let you go."]
}

test "the dye is the cloth's color, and stops under the bunting where she cried" {
  tab = open_noon()
  expect tab.is_disabled("An outrage! Storm off") and tab.is_visible("5 exits left")
  rehearse(tab, "violet fans", round_by_the_east)
  edge = points_of(tab, ".stain.dye-violet path.pigment")

  // The outline goes out along one side and back along the other, so its middle is the trail's end.
  (x, y) = edge[edge.size / 2]
  expect (x - 447).abs() < 30 and (y - 646).abs() < 30
  expect edge.any(point => point.0 > 730) and edge.all(point => point.0 > 417 and point.1 < 676)
}

test "a notebook entry picks out its own dye" {
  tab = open_noon()
  for cloth in ["scarlet suns", "violet fans"] { rehearse(tab, cloth, round_by_the_east) }
  tab.click(css(".notebook li:first-child button"))
  expect tab.count(css(".faded")) == 1 and tab.count(css(".faded .stain.dye-violet")) == 1
  expect tab.texts(css(".ending")) == ["1"] and tab.count(css(".rim:not(.dye-scarlet)")) == 0
  tab.click(css(".notebook li:first-child button"))
  expect tab.count(css(".faded")) == 0
  expect tab.texts(css(".ending")) == ["1", "2"] and tab.count(css(".rim.dye-violet")) == 1
}

test "the notebook says how to chalk, just while there's no cross" {
  hint: List<Text> = [
    "Tap a stall to chalk it out, once you’re sure that it hasn’t got emerald fans.",
  ]
  tab = open_noon()
  rehearse(tab, "violet fans", past_fatou)
  tab.click("Work on emerald fans")
  expect tab.texts(css(".notebook p")) == hint
  tab.click("Chalk out emerald fans at Ama")
  expect tab.texts(css(".notebook p")).is_empty()
  tab.click("Chalk out emerald fans at Ama")
  expect tab.texts(css(".notebook p")) == hint
}

test "exits round the outside tell nothing, and after the last you're told to stride" {
  tab = open_tab("/#morning-1")
  for _ in 0..3 { rehearse(tab, "violet swallows", ["Leave by Kola Gate"]) }
  expect tab.texts(css(".heard")) == List.filled(3, "Let you go.")
  expect tab.texts(css(".prompt"))
    == ["Nobody would believe another exit. It’s time to stride to the stall that you suspect."]
}

// Each stall that has notes, with the kind and the color of each, in order.
fn notes(tab: BrowserTab) -> List<Text> {
  stalls_with(tab, ".finding").map(stall => {
    row = List.filled_by(tab.count(css("#stall-{stall} .finding")), i => {
      note = "#stall-{stall} > :nth-last-child({i + 1}) > .finding"
      classes = [note, "{note} .tile > g"].filter_map(part => tab.attribute(css(part), "class"))
      classes.join(" ").replace("finding ", "").replace("dye-", "")
    })

    "{names.rival(stall)}: {row.reversed().join(", ")}"
  })
}

// saves.tests has the notebook's words for these games.
test "in each square, the stalls have just the notes that the exits left" {
  expect notes(open_saved("/#morning-2027")) == [
    "Ama: silence scarlet, cry pink",
    "Bisi: cry pink",
    "Gifty: silence scarlet",
    "Hawa: cry scarlet",
  ]
  expect notes(open_saved("/#noon-2027")) == [
    "Ama: silence scarlet",
    "Bisi: silence violet, silence scarlet",
    "Coco: silence violet, silence turquoise, silence scarlet",
    "Dede: silence turquoise, silence scarlet",
    "Fatou: cry violet, silence scarlet",
    "Gifty: cry violet, silence turquoise, silence scarlet",
    "Hawa: silence turquoise, silence scarlet",
    "Kemi: cry turquoise",
  ]
  expect notes(open_saved("/#dusk-2027")) == [
    "Ama: silence indigo",
    "Bisi: silence scarlet",
    "Coco: silence scarlet, silence pink",
    "Dede: silence pink, silence indigo",
    "Efua: silence indigo",
    "Fatou: cry indigo, cry indigo",
    "Gifty: cry scarlet, silence pink",
    "Hawa: silence pink, silence indigo",
    "Ife: silence indigo",
    "Jojo: silence indigo",
    "Kemi: silence indigo",
    "Lami: cry pink",
    "Mansa: silence indigo",
  ]
}

// An exit's dye stops at the middle of the avenue where she cried, or else at its gate.
type Stop { dye: Text, x: Int, y: Int, is_cry: Bool }

fn cry(dye: Str, x: Int, y: Int) -> Stop { Stop { dye, x, y, is_cry: true } }
fn gate(dye: Str, x: Int, y: Int) -> Stop { Stop { dye, x, y, is_cry: false } }

fn Stop.is_within(self, distance: Int, point: (Int, Int)) -> Bool {
  (point.0 - @x).abs() < distance and (point.1 - @y).abs() < distance
}

fn expect_stops(address: Str, stops: [Stop]) {
  tab = open_saved(address)
  expect tab.count(css(".stain")) == stops.size and tab.count(css(".ending")) == stops.size
  for i, stop in stops {
    // The backdrop and the queen come before the stains.
    stain = ".dried:nth-child({i + 3}) .stain.dye-{stop.dye}"
    edge = points_of(tab, "{stain} path.pigment")
    expect stop.is_within(30, edge[edge.size / 2])
    expect (tab.count(css("{stain} circle.bleed")) == 1) == stop.is_cry

    // A number on a gate is lifted onto its arch.
    number = place_of(tab, css(".ending.dye-{stop.dye}", text: "{i + 1}"))
    expect stop.is_within(if stop.is_cry { 30 } else { 40 }, number)
  }
}

test "in each square, every exit's dye and number stop where she cried, or at the gate" {
  expect_stops("/#morning-2027", [
    cry("scarlet", 485, 494), cry("pink", 776, 455), gate("pink", 150, 830),
  ])
  expect_stops("/#noon-2027", [
    cry("violet", 550, 554), cry("turquoise", 652, 646), gate("scarlet", 1048, 463),
  ])
  expect_stops("/#dusk-2027", [
    cry("scarlet", 501, 466), cry("pink", 697, 646), cry("indigo", 256, 556),
    gate("indigo", 746, 895), cry("indigo", 403, 646),
  ])
}
