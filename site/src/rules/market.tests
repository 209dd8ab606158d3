test "every stall hides a different bolt, and one is the twin" (square: Square, seed: Seed) {
  market = Market(square, seed)
  expect market.bolts.size == square.plan().blocks.size
  expect Set.of(market.bolts).size == market.bolts.size
  expect market.bolts.has(market.gossip.finest())
}

test "the twin turns up at every stall" (square: Square) {
  var stalls = Set<Int?>()
  for seed in 1..=150 {
    market = Market(square, seed)
    stalls.add(market.bolts.find(market.gossip.finest()))
  }

  expect stalls.size == square.plan().blocks.size
}

fn resemblances(gossip: Gossip) -> List<List<Bool>> {
  gossip.cloths.map(cloth => gossip.stock.map(bolt => bolt.resembles(cloth)))
}

// This is why a test of every way to hide one seed's bolts covers all the other seeds too.
test "the seed never changes which bolts resemble which cloths" (square: Square, seed: Seed) {
  expect resemblances(Market(square, seed).gossip) == resemblances(Market(square, 1).gossip)
}
