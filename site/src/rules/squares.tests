import ./plan { Gap, throne }

expect Square.all.map(square => square.plan().blocks.size) == [8, 12, 13]
expect Square.all.map(square => square.plan().junctions.size) == [21 + 4, 20 + 4, 40 + 4]

test "at noon, only the avenue straight ahead of the queen runs between two stalls" {
  gaps = grid.neighbors[throne].filter_map(next => grid.gap(throne, next))
  expect grid.neighbors[throne].size == 3
  expect gaps == [Gap { one: 1, other: 2 }]
}

test "a gap's stalls are drawn on opposite sides of its avenue" (square: Square) {
  plan = square.plan()
  for from, neighbors in plan.neighbors {
    for to in neighbors {
      expect plan.has_avenue(to, from) and plan.gap(to, from) == plan.gap(from, to)
      gap = plan.gap(from, to) else continue
      across = (plan.junctions[to] - plan.junctions[from]).across()
      sides = [gap.one, gap.other].map(stall => {
        offset = plan.center_of(stall) - plan.junctions[from]
        offset.x * across.x + offset.y * across.y
      })

      expect sides[0] * sides[1] < 0.0
    }
  }
}

test "each gate is a dead end that's joined to a stall's corner" (square: Square) {
  plan = square.plan()
  for gate, _ in plan.gates {
    expect plan.neighbors[gate].size == 1
    expect plan.blocks.any(corners => corners.has(plan.neighbors[gate][0]))
  }
}

fn places(plan: Plan) -> List<Text> {
  plan.junctions.map(at => "{at.x.to_fixed(0)},{at.y.to_fixed(0)}")
}

// A saved route is a list of these numbers, so a junction that's moved has to keep its own.
test "junctions are numbered as they were when games were first saved" {
  expect places(wheel) == [
    "550,280", "550,473", "730,310", "874,395", "679,515", "955,517", "955,653", "711,610",
    "874,775", "730,860", "622,686", "550,890", "370,860", "478,686", "226,775", "145,653",
    "389,610", "145,517", "226,395", "421,515", "370,310", "62,440", "1038,440", "150,830",
    "950,830",
  ]
  expect places(grid) == [
    "550,280", "140,280", "345,280", "345,463", "140,463", "550,463", "755,280", "755,463",
    "960,280", "960,463", "345,646", "140,646", "550,646", "755,646", "960,646", "345,829",
    "140,829", "550,829", "755,829", "960,829", "52,463", "1048,463", "345,900", "755,900",
  ]
  expect places(honeycomb) == [
    "550,316", "256,256", "354,316", "354,436", "256,496", "158,436", "158,316", "452,256",
    "550,436", "452,496", "648,256", "746,316", "746,436", "648,496", "844,256", "942,316",
    "942,436", "844,496", "256,616", "158,676", "60,616", "60,496", "452,616", "354,676", "648,616",
    "550,676", "844,616", "746,676", "1040,496", "1040,616", "942,676", "354,796", "256,856",
    "158,796", "550,796", "452,856", "746,796", "648,856", "942,796", "844,856", "56,385",
    "1044,385", "354,895", "746,895",
  ]
}
