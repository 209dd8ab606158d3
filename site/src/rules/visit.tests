import ./helpers { wander }

expect parse_name("noon-12") == some((Square.noon, 12))
expect parse_name(each("", "noon", "noon-0", "noon-1000000", "night-1", "noon--1")) is none

test "a saved game comes back as it was" (
  square: Square,
  seed: Seed,
  walks: [[u8; 8]; 6],
  stall: u8,
) {
  var played = Game(Market(square, seed))
  cloths = played.market.gossip.cloths
  for turns in walks {
    _ = played.storm_off(cloths[Int(turns[0]) % cloths.size], wander(square, turns))
  }

  played.stride_to(Int(stall) % 20)
  expect json.decode<Visit>(json.encode(Visit.of(played))).replayed() == played
}

test "any saved moves at all give a game that can be drawn" (saved: Visit) {
  played = saved.replayed()
  expect played.exits_left() >= 0
  expect 0 <= (played.accused else 0) < saved.square.plan().blocks.size
}
