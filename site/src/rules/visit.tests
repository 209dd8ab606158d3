import ./helpers { noon_route, wander }

expect parse_list(`[null, {"square": "dusk", "seed": 4, "later": "field"}, [], {"seed": 1e999}]`)
  == some([Visit { square: :dusk, seed: 4 }])

test "an old save's chalk is the twin's, and a look-alike's alone makes a market played" {
  before = json.decode<Visit>(`{"square": "noon", "seed": 1, "chalked": [6, 0]}`)
  expect before.chalk().crosses == [Cross { bolt: 0, stall: 6 }, Cross { bolt: 0, stall: 0 }]
  game = Game(Market(:noon, 1))
  expect Visit.of(game, Chalk([Cross { bolt: 2, stall: 11 }])).status() == :played
  expect Visit.of(game, Chalk([])).status() == :wiped
}

test "an entry that has a cross is played, even if it's marked as washed" {
  (fields, status) = each(
    (`"is_washed": false`, Status.empty),
    (`"is_washed": true`, Status.wiped),
    (`"is_washed": true, "chalked": [0]`, Status.played),
  )
  expect json.decode<Visit>(`{"square": "noon", "seed": 1, ` + "{fields}}").status() == status
}

test "a saved game comes back as it was" (
  square: Square,
  seed: Seed,
  walks: [[u8; 8]; 6],
  stall: u8,
  crosses: List<Cross>,
) {
  var played = Game(Market(square, seed))
  cloths = played.market.gossip.cloths
  for turns in walks {
    _ = played.storm_off(cloths[Int(turns[0]) % cloths.size], wander(square, turns))
  }

  played.stride_to(Int(stall) % 20)
  saved = json.decode<Visit>(json.encode(Visit.of(played, Chalk(crosses))))
  expect saved.replayed() == played and Set.of(saved.chalk().crosses) == Set.of(crosses)
}

test "any saved moves at all give a game that can be drawn" (saved: Visit) {
  played = saved.replayed()
  expect played.exits_left() >= 0
  expect 0 <= (played.accused else 0) < saved.square.plan().blocks.size
}

test "a save that's been tampered with keeps only its lawful moves" {
  gossip = Market(:noon, 1).gossip
  (cloth, out) = (gossip.finest(), noon_route("SWWW"))
  unlawful: List<Move> = [
    Move { cloth, steps: out.stops[2..] },
    Move { cloth, steps: out.stops[1..4] },
    Move { cloth, steps: out.stops[1..] + [99] },
    Move { cloth: gossip.stock[11], steps: out.stops[1..] },
  ]
  lawful = Move { cloth, steps: out.stops[1..] }
  (saved, kept) = each((1, 1), (6, 5))
  moves = unlawful + List.filled(saved, lawful)
  played = Visit { square: :noon, seed: 1, moves, accused: 12 }.replayed()
  expect played.exits.size == kept and not played.is_over()
  expect played.exits.all(exit => exit.cloth == cloth and exit.route == out)
}
