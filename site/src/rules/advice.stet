// Chooses the exit that should tell the most. It knows only what the player does, and its tests
// show that following it always finds the twin in time, wherever the bolts are.
import ./deduction { Placing }
import ./market { Gossip }
import ./plan { Stall }
import ./prints { Print }
import ./queen { Exit }
import ./route { Route }
import ./squares { Square }

pub data Advice { cloth: Print, route: Route }

// A set of stalls, with a bit for each. Millions are compared for one piece of advice.
type Stalls = u16

fn set_of(stalls: [Stall]) -> Stalls {
  var set: Stalls = 0
  for stall in stalls { set |= u16(1) << stall }
  set
}

// Placings that an exit doesn't tell apart.
type Group { count: Int = 0, twins: Stalls = 0 }

fn Group.absorb(edit self, other: Group) {
  @count += other.count
  @twins |= other.twins
}

// A group that agrees on the twin leaves no doubt. Squaring steers away from the worst outcomes.
fn Group.doubt(self) -> Int { @count * @count * (Int(@twins.count_ones()) - 1) }

pub fn best_exit(gossip: Gossip, exits: [Exit]) -> Advice {
  best_among(distinct_routes(gossip.square), gossip, exits)
}

fn best_among(routes: Map<List<Stalls>, Route>, gossip: Gossip, exits: [Exit]) -> Advice {
  placings = deduction.possible_placings(gossip, exits)
  var best: Advice? = none, least = (Int.max_value(), 0)
  for cloth in gossip.cloths {
    groups = group_by_fear(placings, deduction.telling_bolts(gossip), cloth)
    for meetings, route in routes {
      cost = (doubt_after(meetings, groups), route.stops.size)
      if cost < least { (best, least) = (Advice { cloth, route }, cost) }
    }
  }

  best else panic("every square has a way out")
}

fn group_by_fear(placings: [Placing], bolts: [Print], cloth: Print) -> List<(Stalls, Group)> {
  var groups = Map<Stalls, Group>()
  for placing in placings {
    edit group = groups.get_or_insert(set_of(placing.feared_stalls(bolts, cloth)), Group {})
    group.absorb(Group { count: 1, twins: set_of([placing.twin()]) })
  }

  groups.map((feared, group) => (feared, group))
}

// There's an outcome for each meeting at which she might call, and one more for silence.
fn doubt_after(meetings: [Stalls], groups: [(Stalls, Group)]) -> Int {
  var outcomes = List.filled(meetings.size + 1, Group {})
  for (feared, group) in groups {
    outcomes[meetings.find_where(met => (met & feared) != 0) else meetings.size].absorb(group)
  }

  outcomes.sum(outcome => outcome.doubt())
}

// Routes that meet new stalls in the same order tell the same, so only the shortest of each is
// kept.
fn distinct_routes(square: Square) -> Map<List<Stalls>, Route> {
  var routes = Map<List<Stalls>, Route>(), route = Route(square)
  explore(edit route, edit routes)
  routes
}

fn explore(edit route: Route, edit routes: Map<List<Stalls>, Route>) {
  if route.leads_out() {
    edit shortest = routes.get_or_insert(meetings_along(route), route)
    if route.stops.size < shortest.stops.size { shortest = copy route }
  }

  square = route.square
  for next in square.plan().neighbors[route.end()] {
    if not route.step(next) { continue }
    explore(edit route, edit routes)
    route.step_back()
  }
}

fn meetings_along(route: Route) -> List<Stalls> {
  var meetings = List<Stalls>(), met: Stalls = 0
  for gap in route.gaps() {
    pair = gap else continue
    strangers = set_of([pair.one, pair.other]) & ~met
    if strangers != 0 { meetings.push(strangers) }
    met |= strangers
  }

  meetings
}
