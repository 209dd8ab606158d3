// With so few seeds, steps often come back to a market.
type FewSeeds = Int where 1 <= it <= 4
type Step { square: Square, seed: FewSeeds, is_chalked: Bool }
type OpeningOrMove { square: Square, seed: FewSeeds, is_move: Bool }

// A save of 199 played markets: dusk-1, and then noon-2 to noon-199.
fn one_short_of_the_limit() -> List<Visit> {
  List.filled_by(199, i => {
    Visit { square: if i == 0 { :dusk } else { :noon }, seed: i + 1, chalked: [0] }
  })
}

test "near the limit, each square keeps its last market, and no other unplayed one" (
  steps: List<Step>,
) {
  var visits = one_short_of_the_limit()
  var last_seeds: List<Int?> = [none, 199, 1]
  for step in steps {
    chalked: List<Int> = if step.is_chalked { [0] } else { [] }
    visits = with_latest(visits, Visit { square: step.square, seed: step.seed, chalked })
    last_seeds[Int(step.square)] = step.seed
    expect visits.count(it => it.chalked == [0]) <= 200
    expect visits.all(it => it.chalked == [0] or last_seeds[Int(it.square)] == it.seed)
    for square in Square.all {
      expect visits.last_where(it => it.square == square)?.seed == last_seeds[Int(square)]
    }
  }
}

test "the last 200 wipes are remembered, beside 200 played markets" {
  games = List.filled_by(200, i => Visit { square: :dusk, seed: i + 1, accused: 0 })
  wipes = List.filled_by(201, i => Visit { square: :noon, seed: i + 1, is_wiped: true })
  visits = with_latest(games + wipes[..199], wipes[199])
  expect visits == games + wipes[..200] and with_latest(visits, wipes[200]) == games + wipes[1..]
}

test "near the limit, an opening that's noted apart counts as if it had been saved at once" (
  steps: List<OpeningOrMove>,
) {
  var visits = one_short_of_the_limit()
  var at_once = copy visits, opened = List<MarketName>()
  for step in steps {
    (square, seed) = (step.square, step.seed)
    if step.is_move {
      latest = Visit { square, seed, chalked: [1] }
      at_once = with_latest(at_once, latest)
      visits = after_move(visits, opened, latest)
      opened = []
      expect visits == at_once
    } else {
      found = at_once.last_where(it => it.square == square and it.seed == seed)
        else Visit { square, seed }
      at_once = with_latest(at_once, found)
      opened = after_opening(visits, opened, MarketName { square, seed })
      expect opened.size <= visits.size + Square.all.size
    }
  }
}

test "of the markets that have nothing saved, only each square's last is noted" {
  visits = [Visit { square: :noon, seed: 2, accused: 0 }]
  var opened = List<MarketName>()
  for seed in 1..=5 {
    for square in [Square.noon, Square.dusk] {
      opened = after_opening(visits, opened, MarketName { square, seed })
    }
  }

  expect opened.map(it => "{it.square.name}-{it.seed}") == ["noon-2", "noon-5", "dusk-5"]
}

test "the last market is the last that was opened, or else the last that's saved, or the first" {
  (noon, dusk) = (MarketName { square: :noon, seed: 7 }, MarketName { square: :dusk, seed: 3 })
  morning = MarketName { square: :morning, seed: 1 }
  visits = [Visit { square: :dusk, seed: 9, accused: 0 }, Visit.empty(noon)]
  expect last_market(visits, [dusk]) == dusk and last_market(visits, []) == noon
  expect last_market([], []) == morning
  expect Square.all.map(square => last_market_in(visits, [dusk], square)) == [morning, noon, dusk]
}
