// Turns points into the text of SVG attributes.
import math { tau }
import ../rules/vector { Vector }

pub const width = 1100.0
pub const height = 950.0

fn pair(point: Vector) -> Text { "{point.x.to_fixed(1)} {point.y.to_fixed(1)}" }

pub fn moved_to(point: Vector) -> Text { "translate({pair(point)})" }
pub fn line(points: [Vector]) -> Text { "M" + points.map(pair).join("L") }
pub fn outline(points: [Vector]) -> Text { line(points) + "Z" }

// The outline of a brush stroke along `spine`, given half its width at each point.
pub fn brush_stroke(spine: [Vector], half_width: fn(F64) -> F64) -> Text {
  var left = List<Vector>(), right = List<Vector>()
  for i, point in spine {
    heading = spine[min(i + 1, spine.size - 1)] - spine[max(i - 1, 0)]
    offset = heading.across() * half_width(F64(i))
    left.push(point + offset)
    right.push(point - offset)
  }

  outline(left + right.reversed())
}

// A ragged star about the origin.
pub fn burst(radius: F64) -> Text {
  outline(List.filled_by(22, i => {
    angle = tau * F64(i) / 22.0
    reach = if i % 2 == 0 { 1.0 + 0.14 * (F64(i) * 2.3).sin() } else { 0.68 }
    Vector(angle.cos(), angle.sin()) * (radius * reach)
  }))
}
