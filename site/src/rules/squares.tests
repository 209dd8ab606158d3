import ./plan { Gap, Junction, Stall, throne }

expect Square.all.map(square => square.plan().blocks.size) == [8, 12, 13]
expect Square.all.map(square => square.plan().junctions.size) == [21 + 4, 20 + 4, 40 + 4]
expect Square.all.map(square => square.exits_allowed) == [3, 5, 5]

test "at noon, only the avenue straight ahead of the queen runs between two stalls" {
  gaps = grid.neighbors[throne].filter_map(next => grid.gap(throne, next))
  expect grid.neighbors[throne].size == 3
  expect gaps == [Gap { one: 1, other: 2 }]
}

test "a gap's stalls are drawn on opposite sides of its avenue" (square: Square) {
  plan = square.plan()
  for from, neighbors in plan.neighbors {
    for to in neighbors {
      expect plan.has_avenue(to, from) and plan.gap(to, from) == plan.gap(from, to)
      gap = plan.gap(from, to) else continue
      across = (plan.junctions[to] - plan.junctions[from]).across()
      sides = [gap.one, gap.other].map(stall => {
        offset = plan.center_of(stall) - plan.junctions[from]
        offset.x * across.x + offset.y * across.y
      })

      expect sides[0] * sides[1] < 0.0
    }
  }
}

fn avenues(plan: Plan) -> List<(Junction, Junction)> {
  var all = List<(Junction, Junction)>()
  for from, neighbors in plan.neighbors {
    for to in neighbors { all.push((from, to)) }
  }

  all
}

// Each pair of stalls that has an avenue between them, by the initials of their names.
fn facing_pairs(plan: Plan) -> Text {
  gaps =
    avenues(plan).filter(((from, to)) => from < to).filter_map(((from, to)) => plan.gap(from, to))
  gaps.map(gap => "{Char(u8(65 + gap.one))}{Char(u8(65 + gap.other))}").sorted().join(" ")
}

//      G   A        A B C D       A B C D
//    F   H   B      E F G H      E F G H I
//      E D C        I J K L       J K L M
test "there's one gap for each two stalls that face each other, and no other" {
  expect facing_pairs(wheel) == "AB AG AH BC BH CD CH DE DH EF EH FG FH GH"
  expect facing_pairs(grid) == "AB AE BC BF CD CG DH EF EI FG FJ GH GK HL IJ JK KL"
  expect facing_pairs(honeycomb)
    == "AB AE AF BC BF BG CD CG CH DH DI EF EJ FG FJ FK GH GK GL HI HL HM IM JK KL LM"
}

// The stalls whose blocks are drawn over this point. A ray from inside an outline crosses it an odd
// number of times.
fn stalls_at(plan: Plan, point: Vector) -> List<Stall> {
  plan.stalls().filter(stall => {
    corners = plan.blocks[stall].map(corner => plan.junctions[corner])
    var crossings = 0
    for i, a in corners {
      b = corners[(i + 1) % corners.size]
      if (a.y > point.y) == (b.y > point.y) { continue }
      if a.toward(b, (point.y - a.y) / (b.y - a.y)).x > point.x { crossings += 1 }
    }

    crossings % 2 == 1
  })
}

// This goes by the picture alone, and not by which corners the plan takes two blocks to share.
test "all along every avenue, its gap is the stalls to your left and your right" {
  plan = each(Square.morning, Square.noon, Square.dusk).plan()
  for (from, to) in avenues(plan) {
    (start, end) = (plan.junctions[from], plan.junctions[to])
    sideways = (end - start).across() * 3.0
    for share in [0.1, 0.5, 0.9] {
      at = start.toward(end, share)
      (left, right) = (stalls_at(plan, at - sideways), stalls_at(plan, at + sideways))
      beside = (left + right).sorted()
      expect left.size <= 1 and right.size <= 1 and plan.stalls_beside(from, to) == beside
      expect plan.gap(from, to) == if beside is [one, other] { Gap { one, other } } else { none }
    }
  }
}

test "each stall stands on its own block" {
  plan = each(Square.morning, Square.noon, Square.dusk).plan()
  for stall in plan.stalls() { expect stalls_at(plan, plan.center_of(stall)) == [stall] }
}

test "each gate is a dead end that's joined to a stall's corner" (square: Square) {
  plan = square.plan()
  for gate, _ in plan.gates {
    expect plan.neighbors[gate].size == 1
    expect plan.blocks.any(corners => corners.has(plan.neighbors[gate][0]))
  }
}

fn places(plan: Plan) -> List<Text> {
  plan.junctions.map(at => "{at.x.to_fixed(0)},{at.y.to_fixed(0)}")
}

// A saved route is a list of these numbers, so a junction that's moved has to keep its own.
test "junctions are numbered as they were when games were first saved" {
  expect places(wheel) == [
    "550,280", "550,473", "730,310", "874,395", "679,515", "955,517", "955,653", "711,610",
    "874,775", "730,860", "622,686", "550,890", "370,860", "478,686", "226,775", "145,653",
    "389,610", "145,517", "226,395", "421,515", "370,310", "62,440", "1038,440", "150,830",
    "950,830",
  ]
  expect places(grid) == [
    "550,280", "140,280", "345,280", "345,463", "140,463", "550,463", "755,280", "755,463",
    "960,280", "960,463", "345,646", "140,646", "550,646", "755,646", "960,646", "345,829",
    "140,829", "550,829", "755,829", "960,829", "52,463", "1048,463", "345,900", "755,900",
  ]
  expect places(honeycomb) == [
    "550,316", "256,256", "354,316", "354,436", "256,496", "158,436", "158,316", "452,256",
    "550,436", "452,496", "648,256", "746,316", "746,436", "648,496", "844,256", "942,316",
    "942,436", "844,496", "256,616", "158,676", "60,616", "60,496", "452,616", "354,676", "648,616",
    "550,676", "844,616", "746,676", "1040,496", "1040,616", "942,676", "354,796", "256,856",
    "158,796", "550,796", "452,856", "746,796", "648,856", "942,796", "844,856", "56,385",
    "1044,385", "354,895", "746,895",
  ]
}
