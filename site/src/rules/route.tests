import ./helpers { corner, noon_route, wander }

test "a route has a gap for each avenue between stalls, and none along the wall" {
  gaps = noon_route("WSWW").gaps()
  expect gaps == [none, Gap { one: 0, other: 1 }, Gap { one: 0, other: 4 }, none]
  expect noon_route("WSWW").gate() == "Kola Gate"
  expect not noon_route("WSW").leads_out()
}

test "a route can't jump, or meet itself" {
  var route = noon_route("WSE")
  expect not route.step(corner(4, 3)) and not route.step(corner(2, 0)) and not route.step(-1)
  expect route == noon_route("WSE")
}

test "a far junction is reached by the shortest way, and an earlier one cuts the route back" {
  expect noon_route("S").led_to(corner(2, 3)) == noon_route("SSS")
  expect noon_route("SSSW").led_to(corner(2, 1)) == noon_route("S")
}

test "a turning that would wall you in isn't offered" {
  expect noon_route("WSW").next_steps().has(corner(0, 2))
  expect not noon_route("WSW").next_steps().has(corner(0, 0))
  expect noon_route("WSW").led_to(corner(0, 0)) is none
}

// Junction 15 is Dede's top right corner. Coming up her east side would leave no way out, but going
// round by her west side leaves the way to Salt Gate.
test "a junction is reached by a longer way, if the shortest would wall you in" {
  var route = Route(:dusk)
  for junction in [8, 13, 24] { expect route.step(junction) }
  expect route.led_to(15)?.stops == [0, 8, 13, 24, 27, 26, 17, 12, 11, 14, 15]
}

test "wherever you're led, there's still a way out" (square: Square, targets: List<u8>) {
  var route = Route(square)
  for target in targets {
    route = route.led_to(Int(target) % square.plan().junctions.size) else continue
    expect route.finished() is not none
  }

  expect wander(square, targets).leads_out()
}

// Every way to carry on from these stops to a gate.
fn ways_out(square: Square, stops: [Junction]) -> List<List<Junction>> {
  end = stops[stops.size - 1]
  if square.plan().gates.has(end) { return [stops] }
  square.plan().neighbors[end]
    .filter(next => not stops.has(next))
    .flat_map(next => ways_out(square, stops + [next]))
}

fn expect_taps_to_match_the_ways_out(route: Route) {
  ways = ways_out(route.square, route.stops)
  for junction in 0..route.square.plan().junctions.size {
    soonest = ways.filter_map(way => way.find(junction)).min()
    led = route.led_to(junction)
    expect led?.stops.size == soonest.map(place => place + 1)
    expect route.next_steps().has(junction) == (soonest == route.stops.size)
    if led is some(found) {
      expect found.end() == junction
      expect ways.any(way => way.starts_with(found.stops))
    }
  }
}

test "early in a route, a tap takes the shortest way that leads on to a gate, if there's any" {
  set_time_limit(120s)
  var routes: List<Route> = [Route(each(Square.morning, Square.noon, Square.dusk))]
  for _ in 0..=6 {
    for route in routes { expect_taps_to_match_the_ways_out(route) }
    routes = routes.flat_map(route => route.next_steps().filter_map(next => route.led_to(next)))
  }
}

test "later in a route, a tap does the same" (square: Square, turns: [u8; 24]) {
  set_time_limit(120s)
  var route = wander(square, turns)
  expect_taps_to_match_the_ways_out(route)
  while route.stops.size > 8 {
    route.step_back()
    expect_taps_to_match_the_ways_out(route)
  }
}

expect Route.to_stall(:noon, 6) == noon_route("S")
expect Route.to_stall(:noon, 1) == Route(:noon)
