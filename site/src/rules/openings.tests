import ./helpers { FewSeeds, one_short_of_the_limit }
import ./history
import ./squares { Square }

type Step { square: Square, seed: FewSeeds, is_move: Bool }

test "near the limit, an opening that's noted apart counts as if it had been saved at once" (
  steps: List<Step>,
) {
  var visits = one_short_of_the_limit()
  var at_once = copy visits, opened = List<MarketName>()
  for step in steps {
    (square, seed) = (step.square, step.seed)
    if step.is_move {
      latest = Visit { square, seed, chalked: [1] }
      at_once = history.after(at_once, latest)
      visits = history.after(merged(opened, visits), latest)
      opened = []
      expect visits == at_once
    } else {
      found = at_once.last_where(it => it.square == square and it.seed == seed)
        else Visit { square, seed }
      at_once = history.after(at_once, found)
      opened = after(opened, MarketName { square, seed }, visits)
      expect opened.size <= visits.size + Square.all.size
    }
  }
}

test "of the markets that have nothing saved, only each square's last is noted" {
  var opened = List<MarketName>()
  for seed in 1..=5 {
    for square in [Square.noon, Square.dusk] {
      opened =
        after(opened, MarketName { square, seed }, [Visit { square: :noon, seed: 2, accused: 0 }])
    }
  }

  expect opened.map(it => "{it.square.name}-{it.seed}") == ["noon-2", "noon-5", "dusk-5"]
}
