import ../rules/plan { Junction, throne }
import ../rules/prints { Print }

const cloth = Print { dye: :gold, motif: :fish }

// An avenue between two stalls, in one of its directions. Its bunting is over its middle.
type Passage { from: Junction, to: Junction, middle: Vector }

fn passages(square: Square) -> List<Passage> {
  layout = square.plan()
  var all = List<Passage>()
  for from, neighbors in layout.neighbors {
    for to in neighbors.filter(to => layout.gap(from, to) is not none) {
      all.push(Passage { from, to, middle: (layout.junctions[from] + layout.junctions[to]) / 2.0 })
    }
  }

  all
}

fn carried_through(route: Route, passage: Passage) -> Route? {
  if route.end() == passage.from {
    var longer = copy route
    return if longer.step(passage.to) { longer } else { none }
  }

  for next in route.square.plan().neighbors[route.end()] {
    var longer = copy route
    if next == passage.to or not longer.step(next) { continue }
    if carried_through(longer, passage) is some(found) { return found }
  }

  none
}

test "wherever she cries, and on whichever exit, the trail ends under that bunting and no other" {
  square = each(Square.morning, Square.noon, Square.dusk)
  all = passages(square)
  for passage in all.filter(it => it.to != throne) {
    walked = carried_through(Route(square), passage) else panic("no route comes this way")
    exit = Exit { cloth, route: walked.finished() else walked, call: walked.stops.size - 2 }
    for index in 0..square.exits_allowed {
      end = Trail.of_exit(exit, index).end()

      // The bunting reaches 30 each way from the middle.
      expect end.distance_to(passage.middle) < 30.0
      expect all.min_by(it => it.middle.distance_to(end))?.middle == passage.middle
    }
  }
}
