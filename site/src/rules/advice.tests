import ./game { Game }
import ./helpers { wander }
import ./market { Market, Seed }
import ./queen { bolts_that_matter }

type Deal = List<Print>

// Every way to place the stock's first three bolts, which include all that resemble any cloth.
fn every_deal(stock: [Print], placed: Int = 0) -> List<Deal> {
  if placed == bolts_that_matter { return [stock[placed..]] }
  every_deal(stock, placed: placed + 1).flat_map(rest => {
    List.filled_by(rest.size + 1, at => rest[..at] + [stock[placed]] + rest[at..])
  })
}

// Plays the advice against all of these deals at once, and gives the most exits that any needed.
// It stops only when all the deals that sounded alike have the twin in the same stall, so it
// doesn't rely on the deduction that it's testing.
fn most_exits(
  routes: Map<List<Stalls>, Route>,
  gossip: Gossip,
  exits: [Exit],
  deals: [Deal],
) -> Int {
  twins = Set.of(deals.filter_map(bolts => bolts.find(gossip.finest())))
  expect Set.of(deduction.suspects(gossip, exits)) == twins
  if twins.size == 1 { return exits.size }
  expect exits.size < gossip.square.exits_allowed

  Advice { cloth, route } = best_among(routes, gossip, exits)
  expect route.leads_out() and gossip.cloths.has(cloth)
  var by_call = Map<Int?, List<Deal>>()
  for bolts in deals {
    by_call.get_or_insert(Exit(cloth, route, bolts).call, []).push(bolts)
  }

  var most = 0
  for call, alike in by_call {
    most = max(most, most_exits(routes, gossip, exits + [Exit { cloth, route, call }], alike))
  }

  most
}

test "wherever the bolts are hidden, the advice makes certain of the twin in time" {
  set_time_limit(300s)
  (square, deal_count, needed) =
    each((Square.morning, 336, 2), (Square.noon, 1320, 4), (Square.dusk, 1716, 5))
  gossip = Market(square, 1).gossip
  expect gossip.stock[bolts_that_matter..].all(
    bolt => not gossip.cloths.any(cloth => cloth.resembles(bolt))
  )
  deals = every_deal(gossip.stock)
  placings = deals.map(bolts => gossip.stock[..bolts_that_matter].map(bolt => bolts.find(bolt)))
  expect Set.of(deals).size == deal_count and Set.of(placings).size == deal_count
  expect deals.all(
    bolts => bolts.size == gossip.stock.size and Set.of(bolts) == Set.of(gossip.stock)
  )
  expect most_exits(distinct_routes(square), gossip, [], deals) == needed
}

test "the advice takes the same course whatever the prints are" (seed: Seed) {
  gossip = Market(:morning, seed).gossip
  first = Market(:morning, 1).gossip
  (advice, usual) = (best_exit(gossip, []), best_exit(first, []))
  expect advice.route == usual.route
  expect gossip.cloths.find(advice.cloth) == first.cloths.find(usual.cloth)
}

// The same exits, with the cloths that are in the same places on another table.
fn retold(exits: [Exit], from: Gossip, to: Gossip) -> List<Exit> {
  exits.map(exit => {
    place = from.cloths.find(exit.cloth) else panic("it isn't one of her cloths")
    Exit { ..exit, cloth: to.cloths[place] }
  })
}

test "following the advice wins real games, by the course that it takes for the first seed" {
  set_time_limit(300s)
  square = each(Square.morning, Square.noon, Square.dusk)
  routes = distinct_routes(square)
  first = Market(square, 1).gossip
  for seed in 1..=40 {
    var played = Game(Market(square, seed))
    gossip = copy played.market.gossip
    while deduction.suspects(gossip, played.exits).size > 1 {
      Advice { cloth, route } = best_among(routes, gossip, played.exits)
      usual = best_among(routes, first, retold(played.exits, gossip, first))
      expect route == usual.route and gossip.cloths.find(cloth) == first.cloths.find(usual.cloth)
      expect played.storm_off(cloth, route)
    }

    played.stride_to(deduction.suspects(gossip, played.exits)[0])
    expect played.is_won()
  }
}

// The verdict counts the suspects to tell luck from skill, whether or not the advice was followed.
test "after any exits, the suspects are just where the twin is in the deals that sound alike" (
  square: Square,
  seed: Seed,
  walks: [[u8; 10]; 3],
) {
  set_time_limit(120s)
  market = Market(square, seed)
  cloths = market.gossip.cloths
  var exits = List<Exit>(), deals = every_deal(market.gossip.stock)
  for turns in walks {
    exit = Exit(cloths[Int(turns[0]) % cloths.size], wander(square, turns[1..]), market.bolts)
    deals.retain(bolts => Exit(exit.cloth, exit.route, bolts).call == exit.call)
    exits.push(exit)
    twins = Set.of(deals.filter_map(bolts => bolts.find(cloths[0])))
    expect deduction.suspects(market.gossip, exits) == twins.keys().sorted()
  }
}
