// Turns points into the text of SVG attributes.
import ../rules/vector { Vector }

pub const width = 1100.0
pub const height = 950.0

fn pair(point: Vector) -> Text { "{point.x.to_fixed(1)} {point.y.to_fixed(1)}" }

pub fn moved_to(point: Vector) -> Text { "translate({pair(point)})" }
pub fn line(points: [Vector]) -> Text { "M" + points.map(pair).join("L") }
pub fn outline(points: [Vector]) -> Text { line(points) + "Z" }
