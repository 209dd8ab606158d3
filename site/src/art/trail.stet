// The curve that's walked along a route.
import ../rules/plan { Stall }
import ../rules/queen { Exit }
import ../rules/route { Route }
import ../rules/squares { Square }
import ../rules/vector { Vector }

// The distance from each of a trail's points to the next.
const pace = 8.0

pub type Trail { pub readonly points: List<Vector> }

fn Trail.through(corners: [Vector]) -> Trail {
  Trail { points: evenly_spaced(rounded(rounded(corners))) }
}

// An exit's trail ends where she cried out. Each exit has a lane of its own, so that several can
// share an avenue and still be told apart.
pub fn Trail.of_exit(exit: Exit, index: Int) -> Trail {
  lane = 34.0 * (F64(index) / F64(exit.route.square.exits_allowed - 1) - 0.5)
  stops = exit.route.points()
  var corners: List<Vector> = [stops[0]]
  for avenue in 0..stops.size - 1 {
    (from, to) = (stops[avenue], stops[avenue + 1])
    sideways = rightward((to - from).across())
    corners.push(from.toward(to, 0.2) + sideways * lane)
    if exit.call == avenue {
      return Trail.through(corners + [from.toward(to, 0.5) + (sideways + sideways.across()) * lane])
    }

    corners.push(from.toward(to, 0.8) + sideways * lane)
  }

  Trail.through(corners + [stops[stops.size - 1]])
}

// The last stride ends at the nearer side of the stall's counter.
pub fn Trail.to_counter(square: Square, stall: Stall) -> Trail {
  stops = Route.to_stall(square, stall).points()
  center = square.plan().center_of(stall)
  side = if stops[stops.size - 1].x > center.x { 74.0 } else { -74.0 }
  Trail.through(stops + [center + Vector(side, 44.0)])
}

// A lane is on the same side of an avenue whichever way it's walked.
fn rightward(direction: Vector) -> Vector {
  if direction.x + 0.3 * direction.y < 0.0 { direction * -1.0 } else { direction }
}

// This is Chaikin's corner cutting, with both ends kept.
fn rounded(corners: [Vector]) -> List<Vector> {
  var points: List<Vector> = [corners[0]]
  for i in 1..corners.size {
    points.push(corners[i - 1].toward(corners[i], 0.25))
    points.push(corners[i - 1].toward(corners[i], 0.75))
  }

  points + [corners[corners.size - 1]]
}

fn evenly_spaced(curve: [Vector]) -> List<Vector> {
  var at = curve[0], points: List<Vector> = [at]
  for target in curve {
    while at.distance_to(target) > pace {
      at += (target - at).unit() * pace
      points.push(at)
    }
  }

  points + [curve[curve.size - 1]]
}

pub fn Trail.paces(self) -> F64 { F64(@points.size - 1) }
pub fn Trail.end(self) -> Vector { @points[@points.size - 1] }

// Where you are after this many paces. It stays at either end of the trail.
pub fn Trail.at(self, paces: F64) -> Vector {
  index = paces.floor().to_int_clamped(0, @points.size - 2)
  @points[index].toward(@points[index + 1], (paces - F64(index)).clamp(0.0, 1.0))
}

pub fn Trail.points_within(self, paces: F64) -> List<Vector> {
  @points[..paces.ceil().to_int_clamped(1, @points.size)]
}
