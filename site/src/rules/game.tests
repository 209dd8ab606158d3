import ./helpers { noon_route, wander }

const noon = Market(:noon, 1)
const finest = noon.gossip.finest()
const twin = noon.bolts.find(finest) else panic("there's no twin")

test "noon allows five exits, and you can still stride after the last" {
  var game = Game(noon)
  for _ in 0..5 { expect game.storm_off(finest, noon_route("SWWW")) }
  expect not game.storm_off(finest, noon_route("SWWW"))
  game.stride_to(twin)
  expect game.is_won() and game.price() * 2 == noon.price
}

test "an exit needs one of her cloths, and a way out of this square" {
  var game = Game(noon)
  expect not game.storm_off(finest, noon_route("SWW"))
  expect not game.storm_off(finest, wander(:dusk, []))
  expect not game.storm_off(noon.gossip.stock[11], noon_route("SWWW"))
  expect game.exits_left() == 5
}

test "a wrong stride ends the game at the full price" {
  var game = Game(noon)
  game.stride_to((twin + 1) % 12)
  game.stride_to(twin)
  expect game.is_over() and not game.is_won() and game.price() == noon.price
  expect not game.storm_off(finest, noon_route("SWWW"))
}

test "a stride keeps the exits, and one to a stall that isn't there doesn't count" {
  var game = Game(noon)
  expect game.storm_off(finest, noon_route("SWWW"))
  before = copy game
  for nowhere in [-1, 12] { game.stride_to(nowhere) }
  expect game == before
  game.stride_to(11)
  expect game.accused == 11 and game.exits == before.exits
}
