import codec
import sha256

test "every stall hides a different bolt, and one is the twin" (square: Square, seed: Seed) {
  market = Market(square, seed)
  expect market.bolts.size == square.plan().blocks.size
  expect Set.of(market.bolts).size == market.bolts.size
  expect market.bolts.has(market.gossip.finest())
}

test "the twin turns up at every stall" (square: Square) {
  var stalls = Set<Int?>()
  for seed in 1..=150 {
    market = Market(square, seed)
    stalls.add(market.bolts.find(market.gossip.finest()))
  }

  expect stalls.size == square.plan().blocks.size
}

test "a bolt's place on the public list says nothing of its stall" {
  set_time_limit(120s)
  square = each(Square.morning, Square.noon, Square.dusk)
  stalls = square.plan().blocks.size
  var times = Map<(Int, Int?), Int>()
  for seed in 1..=200 * stalls {
    market = Market(square, seed)
    for place, bolt in market.gossip.stock {
      times.get_or_insert((place, market.bolts.find(bolt)), 0) += 1
    }
  }

  // Each should come up 200 times, and this allows five standard deviations.
  expect times.size == stalls * stalls and times.all((_, count) => 130 < count < 270)
}

fn resemblances(gossip: Gossip) -> List<List<Bool>> {
  gossip.cloths.map(cloth => gossip.stock.map(bolt => bolt.resembles(cloth)))
}

test "the seed never changes which bolts resemble which cloths" (square: Square, seed: Seed) {
  expect resemblances(Market(square, seed).gossip) == resemblances(Market(square, 1).gossip)
}

// A link holds only a square and a seed. saves.tests spells out three of these deals.
test "seeds are dealt as they were when links were first shared" {
  var deals = ""
  for square in Square.all {
    for seed in List.filled_by(500, i => i + 1) + [2027, 999_999] {
      market = Market(square, seed)
      prints = market.gossip.cloths + market.gossip.stock + market.bolts
      deals.add("{prints.map(print => print.name()).join(", ")}: {market.price}\n")
    }
  }

  expect codec.hex(sha256.sha256(deals))
    == "9f94d3dd9dd2022ed94dbfc53cafc66a82f7880f0f2c868bc6543180097f5b13"
}

expect [1, 999_998, 999_999].map(seed => next_seed(seed)) == [2, 999_999, 1]
