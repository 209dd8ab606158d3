import ./game { Game }
import ./market { Market, Seed }

type Deal = List<Print>

// Every way to place the stock's first three bolts, which include all that resemble any cloth.
fn every_deal(stock: [Print], placed: Int = 0) -> List<Deal> {
  if placed == 3 { return [stock[3..]] }
  every_deal(stock, placed: placed + 1).flat_map(rest => {
    List.filled_by(rest.size + 1, at => rest[..at] + [stock[placed]] + rest[at..])
  })
}

// Plays the advice against all of these deals at once, and gives the most exits that any needed.
// It stops only when all the deals that sounded alike have the twin in the same stall, so it
// doesn't rely on the deduction that it's testing.
fn most_exits(
  routes: Map<List<Stalls>, Route>,
  gossip: Gossip,
  exits: [Exit],
  deals: [Deal],
) -> Int {
  twins = Set.of(deals.filter_map(bolts => bolts.find(gossip.finest())))
  expect Set.of(deduction.suspects(gossip, exits)) == twins
  if twins.size == 1 { return exits.size }
  expect exits.size < gossip.square.exits_allowed

  Advice { cloth, route } = best_among(routes, gossip, exits)
  expect route.leads_out() and gossip.cloths.has(cloth)
  var by_call = Map<Int?, List<Deal>>()
  for bolts in deals {
    by_call.get_or_insert(Exit(cloth, route, bolts).call, []).push(bolts)
  }

  var most = 0
  for call, alike in by_call {
    most = max(most, most_exits(routes, gossip, exits + [Exit { cloth, route, call }], alike))
  }

  most
}

test "wherever the bolts are hidden, the advice makes certain of the twin in time" {
  set_time_limit(300s)
  (square, deal_count, needed) =
    each((Square.morning, 336, 2), (Square.noon, 1320, 4), (Square.dusk, 1716, 5))
  gossip = Market(square, 1).gossip
  expect gossip.stock[3..].all(bolt => not gossip.cloths.any(cloth => cloth.resembles(bolt)))
  deals = every_deal(gossip.stock)
  expect Set.of(deals).size == deal_count
  expect most_exits(telling_routes(square), gossip, [], deals) == needed
}

test "the advice takes the same course whatever the prints are" (seed: Seed) {
  gossip = Market(:morning, seed).gossip
  first = Market(:morning, 1).gossip
  (advice, usual) = (best_exit(gossip, []), best_exit(first, []))
  expect advice.route == usual.route
  expect gossip.cloths.find(advice.cloth) == first.cloths.find(usual.cloth)
}

test "following the advice wins real games" {
  set_time_limit(300s)
  square = each(Square.morning, Square.noon, Square.dusk)
  routes = telling_routes(square)
  for seed in 1..=40 {
    var played = Game(Market(square, seed))
    gossip = copy played.market.gossip
    while deduction.suspects(gossip, played.exits).size > 1 {
      Advice { cloth, route } = best_among(routes, gossip, played.exits)
      expect played.storm_off(cloth, route)
    }

    played.stride_to(deduction.suspects(gossip, played.exits)[0])
    expect played.is_won()
  }
}
