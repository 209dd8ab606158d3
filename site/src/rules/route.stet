// A route starts at the queen's feet, keeps to the avenues and never crosses itself.
import ./plan { Gap, Junction, Stall, throne }
import ./squares { Square }
import ./vector { Vector }

pub type Route { pub readonly square: Square, pub readonly stops: List<Junction> }
  claim @stops.first() == throne
  claim every i in 1..@stops.size { @square.plan().has_avenue(@stops[i - 1], @stops[i]) }
  claim every later in 0..@stops.size {
    every earlier in 0..later { @stops[earlier] != @stops[later] }
  }

pub fn Route.new(square: Square) -> Route { Route { square, stops: [throne] } }

pub fn Route.end(self) -> Junction { @stops[@stops.size - 1] }
pub fn Route.is_begun(self) -> Bool { @stops.size > 1 }
pub fn Route.leads_out(self) -> Bool { @square.plan().gates.has(@end()) }
pub fn Route.gate(self) -> Text? { @square.plan().gates.get(@end()) }
pub fn Route.points(self) -> List<Vector> { @stops.map(stop => @square.plan().junctions[stop]) }

// The stalls that each of its avenues runs between, in the order that they're passed.
pub fn Route.gaps(self) -> List<Gap?> {
  claim result.size == @stops.size - 1
  claim every i in 0..result.size { result[i] == @square.plan().gap(@stops[i], @stops[i + 1]) }

  List.filled_by(@stops.size - 1, i => @square.plan().gap(@stops[i], @stops[i + 1]))
}

// Adds one avenue, or returns false if the route can't go that way.
pub fn Route.step(edit self, to: Junction) -> Bool {
  spec before = old @stops
  claim result == (@square.plan().has_avenue(before[before.size - 1], to) and not before.has(to))
  claim @square == old @square and @stops == if result { before + [to] } else { before }

  if not @square.plan().has_avenue(@end(), to) or @stops.has(to) { return false }
  @stops.push(to)
  true
}

pub fn Route.step_back(edit self) {
  if @is_begun() { _ = @stops.pop() }
}

// Cuts the route back to a junction that's on it, or else carries it on there by the shortest way.
// Gives none if that can't be done, or would leave no way out.
pub fn Route.led_to(self, junction: Junction) -> Route? {
  var route = copy self
  if @stops.has(junction) {
    while route.end() != junction { route.step_back() }
    return route
  }

  var shortest: Route? = none
  route.try_ways_to(junction, edit shortest)
  shortest
}

// Whether a way out is left depends on the whole route, so no way can stand in for another that
// comes to the same junction.
fn Route.try_ways_to(edit self, junction: Junction, edit shortest: Route?) {
  if shortest is some(found) and found.stops.size <= @stops.size { return }
  if @end() == junction {
    if @finished() is not none { shortest = copy self }
    return
  }

  square = @square
  for next in square.plan().neighbors[@end()] {
    if not @step(next) { continue }
    @try_ways_to(junction, edit shortest)
    @step_back()
  }
}

// The junctions that are one avenue on, and from which a gate can still be reached.
pub fn Route.next_steps(self) -> List<Junction> {
  @square.plan().neighbors[@end()].filter(next => {
    var longer = copy self
    longer.step(next) and longer.finished() is not none
  })
}

// The route, carried on to the nearest gate.
pub fn Route.finished(self) -> Route? { @shortest_way_to(@square.plan().gates.keys()) }

// The shortest way from the queen to a corner of this stall's block.
pub fn Route.to_stall(square: Square, stall: Stall) -> Route {
  Route(square).shortest_way_to(square.plan().blocks[stall])
    else panic("every stall can be reached")
}

// This is a breadth-first search, which tries each avenue into a junction but goes on from it once.
fn Route.shortest_way_to(self, ends: [Junction]) -> Route? {
  var queue = Deque<Route>(), explored = Set<Junction>()
  queue.push_back(self)
  while queue.pop_front() is some(route) {
    if ends.has(route.end()) { return route }
    if explored.has(route.end()) { continue }
    explored.add(route.end())
    for next in @square.plan().neighbors[route.end()] {
      var longer = copy route
      if longer.step(next) { queue.push_back(longer) }
    }
  }

  none
}
