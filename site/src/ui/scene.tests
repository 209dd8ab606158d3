import json
import test_tabs { BoundingBox, BrowserTab, css, open_tab, wait }
import ../rules/chalk { Cross }
import ../rules/helpers { random_game }
import ../rules/squares { Square }
import ../rules/vector { Vector }
import ../rules/visit { Visit }
import ../steps {
  middle, open_noon, open_with_save, past_fatou, picture_scale, rehearse, ring_reach, stride_to,
}

with test_tabs

fn distance(at: Vector, box: BoundingBox) -> F64 {
  nearest = Vector(at.x.clamp(box.x, box.x + box.width), at.y.clamp(box.y, box.y + box.height))
  nearest.distance_to(at)
}

// Each exit's number is in the picture with nothing painted over it, and neither a mark nor you
// touch a stall's name or notes. Nor does a mark touch a dot.
fn expect_readable(tab: BrowserTab, exits: Int) {
  expect tab.texts(css(".ending text")).sorted() == List.filled_by(exits, i => "{i + 1}")
  scene = tab.bounding_box(css(".scene"))
  painted = tab.bounding_boxes(css(".sheet :not(g), .waymark")) + tab.bounding_boxes(css(".bubble"))
  for number in tab.bounding_boxes(css(".ending text")) {
    layer = painted.find(number) else panic("it isn't painted")
    expect painted[layer + 1..].count(box => box.overlaps(number)) == 0
    expect scene.x < number.x < scene.x + scene.width - number.width
  }

  marks = tab.bounding_boxes(css(".sheet:has(.ending) :not(g)"))
  covers = marks + tab.bounding_boxes(css(".figure"))
  for writing in tab.bounding_boxes(css(".booth .name, .scene .finding")) {
    expect covers.count(box => box.overlaps(writing)) == 0
  }

  // Marks and dots are round, and a dot is a quarter as wide as its button.
  if tab.count(css(".waymark")) == 0 { return }
  for dot in tab.bounding_boxes(css(".waymark")) {
    expect marks.all(it => middle(it).distance_to(middle(dot)) > it.width / 2.0 + dot.width / 8.0)
  }
}

test "you don't hide the cries on dusk's first avenue" {
  set_time_limit(120s)
  tab = open_tab("/#dusk-1")
  tab.set_frame_rate(4)
  for exits in 1..=5 {
    rehearse(tab, "pink fans", ["Pass between Bisi and Coco", "Leave by Drum Gate"])
    wait(3s)
    expect tab.texts(css(".heard")) == List.filled(exits, "Cried between Bisi and Coco.")
    expect_readable(tab, exits)
  }
}

test "five cries at one place can all be read, and so can their notes" {
  set_time_limit(120s)
  tab = open_noon()
  for exits in 1..=5 {
    rehearse(tab, "violet fans", past_fatou)
    wait(3s)
    expect_readable(tab, exits)
  }

  expect tab.texts(css(".heard"))
    == List.filled(5, "Silent at Bisi, Coco. Then cried between Bisi and Fatou.")
  for stall in [1, 2, 5] { expect tab.count(css("#stall-{stall} .finding")) == 5 }
  expect tab.count(css(".waymark")) == 0 and tab.is_disabled("An outrage! Storm off")
  stride_to(tab, "Fatou")
  expect tab.texts(css(".price")) == ["86,000 43,000 francs"]
}

// For each gate and each avenue with bunting, a game whose one exit ends there.
fn games_that_end_everywhere(square: Square, places: Int) -> List<Visit> {
  var games = Map<Text, Visit>()
  for seed in 1..5000 {
    game = random_game(square, seed, 1)
    exit = game.replayed().exits[0]
    games[exit.cry_gap().map(gap => "{gap.one}, {gap.other}") else "{exit.route.end()}"] = game
    if games.size == places { return games.values() }
  }

  panic("some place wasn't reached")
}

// Both look-alikes, crossed out at every stall. The morning draws just the first.
const all_crosses = List.filled_by(2 * 13, i => Cross { bolt: 1 + i % 2, stall: i / 2 })

// A box leaves out the width of a stroke, which is 6 of the picture's units on each side of a
// cross. A dot is at most 0.6 as wide as its button.
fn expect_chalk_to_cover_nothing(tab: BrowserTab) {
  stroke = 6.0 * picture_scale(tab)
  writing = tab.bounding_boxes(css(".booth .name, .scene .finding, .ending text, .lookalike"))
  dots = if tab.count(css(".waymark")) > 0 { tab.bounding_boxes(css(".waymark")) } else { [] }
  for box in tab.bounding_boxes(css(".lookalike")) {
    (width, height) = (box.width + 2.0 * stroke, box.height + 2.0 * stroke)
    cross = BoundingBox { x: box.x - stroke, y: box.y - stroke, width, height }
    expect writing.filter(it => it.overlaps(cross)) == [box]
    for dot in dots { expect distance(middle(dot), cross) > 0.3 * dot.width }
  }
}

// A game has three rings at most, so this checks that there's room for one about every cross.
// checking.tests shows that a ring is about its cross's middle, and reaches no farther than this.
fn expect_room_for_rings(tab: BrowserTab) {
  reach = ring_reach * picture_scale(tab)
  writing = tab.bounding_boxes(css(".booth .name, .scene .finding, .ending text"))
  dots = if tab.count(css(".waymark")) > 0 { tab.bounding_boxes(css(".waymark")) } else { [] }
  for at in tab.bounding_boxes(css(".chalk > path, .lookalike > circle")).map(middle) {
    expect writing.filter(box => distance(at, box) <= reach) == []
    expect dots.filter(dot => middle(dot).distance_to(at) <= reach + 0.3 * dot.width) == []
  }
}

// The picture's lettering is larger up to a width of 600. Each window is about the lowest in which
// the picture has that whole width, since a low one is quicker to paint.
fn expect_all_readable(games: List<Visit>) {
  tab = open_with_save(
    json.encode(games.map(it => Visit {
      ..it,
      chalked: it.square.plan().stalls(),
      lookalike_chalk: all_crosses,
    })),
    "/",
  )
  for game in games {
    tab.visit("/#{game.square.name}-{game.seed}")
    if game.moves.size < game.square.exits_allowed { tab.click("Leave by Drum Gate") }
    for (width, height) in [(390, 410), (601, 602)] {
      tab.resize(width, height)
      expect_readable(tab, game.moves.size)
      expect_chalk_to_cover_nothing(tab)
      expect_room_for_rings(tab)
    }
  }
}

test "wherever a game's exits all end, they can be read, before the last one and after it" {
  set_time_limit(1200s)
  (square, places) = each((Square.morning, 14 + 4), (Square.noon, 17 + 4), (Square.dusk, 26 + 4))
  exits = square.exits_allowed - each(1, 0)
  games = games_that_end_everywhere(square, places)
  expect_all_readable(games.map(game => Visit { ..game, moves: List.filled(exits, game.moves[0]) }))
}

test "exits that end in different places can all be read" {
  set_time_limit(300s)
  square = each(Square.morning, Square.noon, Square.dusk)
  expect_all_readable(
    List.filled_by(8, i => random_game(square, i + 1, square.exits_allowed - i % 2))
  )
}
