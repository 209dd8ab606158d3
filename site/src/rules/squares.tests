import ./plan { Gap, throne }

expect Square.all.map(square => square.plan().blocks.size) == [8, 12, 13]
expect Square.all.map(square => square.plan().junctions.size) == [21 + 4, 20 + 4, 40 + 4]

test "at noon, only the avenue straight ahead of the queen runs between two stalls" {
  gaps = grid.neighbors[throne].filter_map(next => grid.gap(throne, next))
  expect grid.neighbors[throne].size == 3
  expect gaps == [Gap { one: 1, other: 2 }]
}

test "a gap's stalls are drawn on opposite sides of its avenue" (square: Square) {
  plan = square.plan()
  for from, neighbors in plan.neighbors {
    for to in neighbors {
      expect plan.has_avenue(to, from) and plan.gap(to, from) == plan.gap(from, to)
      gap = plan.gap(from, to) else continue
      across = (plan.junctions[to] - plan.junctions[from]).across()
      sides = [gap.one, gap.other].map(stall => {
        offset = plan.center_of(stall) - plan.junctions[from]
        offset.x * across.x + offset.y * across.y
      })

      expect sides[0] * sides[1] < 0.0
    }
  }
}

test "each gate is a dead end that's joined to a stall's corner" (square: Square) {
  plan = square.plan()
  for gate, _ in plan.gates {
    expect plan.neighbors[gate].size == 1
    expect plan.blocks.any(corners => corners.has(plan.neighbors[gate][0]))
  }
}
