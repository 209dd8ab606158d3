import ./helpers { FewSeeds, one_short_of_the_limit }
import ./squares { Square }

type Step { square: Square, seed: FewSeeds, is_chalked: Bool }

test "near the limit, each square keeps its last market, and no other unplayed one" (
  steps: List<Step>,
) {
  var visits = one_short_of_the_limit()
  var last_seeds: List<Int?> = [none, 199, 1]
  for step in steps {
    chalked: List<Int> = if step.is_chalked { [0] } else { [] }
    visits = after(visits, Visit { square: step.square, seed: step.seed, chalked })
    last_seeds[Int(step.square)] = step.seed
    expect visits.count(it => it.chalked == [0]) <= 200
    expect visits.all(it => it.chalked == [0] or last_seeds[Int(it.square)] == it.seed)
    for square in Square.all {
      expect visits.last_where(it => it.square == square)?.seed == last_seeds[Int(square)]
    }
  }
}

test "the last 200 wipes are remembered, beside 200 played markets" {
  games = List.filled_by(200, i => Visit { square: :dusk, seed: i + 1, accused: 0 })
  wipes = List.filled_by(201, i => Visit { square: :noon, seed: i + 1, is_wiped: true })
  visits = after(games + wipes[..199], wipes[199])
  expect visits == games + wipes[..200] and after(visits, wipes[200]) == games + wipes[1..]
}
