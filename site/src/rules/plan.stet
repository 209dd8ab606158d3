// The ground plan of a square. Each stall stands on a block, and the blocks' sides are the avenues,
// so the stalls that an avenue runs between come from the same shapes that are drawn.
import ./vector { Vector }

// Junctions and stalls are known by their positions in a plan's lists.
pub type Junction = Int
pub type Stall = Int

// The two stalls that face each other across an avenue.
pub data Gap { one: Stall, other: Stall }

pub fn Gap.has(self, stall: Stall) -> Bool { stall == @one or stall == @other }

// A way out, which stands `at` the end of a short path from the corner `inside`.
pub data Gate { name: Text, inside: Vector, at: Vector }

// Every route starts here, in front of the queen.
pub const throne: Junction = 0

pub type Plan {
  pub readonly junctions: List<Vector> = [],
  pub readonly neighbors: List<List<Junction>> = [],
  // The corners of each stall's block, in order round it.
  pub readonly blocks: List<List<Junction>> = [],
  pub readonly gates: Map<Junction, Text> = Map(),
  // The stalls beside each avenue, which is listed in both directions.
  sides: Map<(Junction, Junction), List<Stall>> = Map(),
}

pub fn Plan.new(start: Vector, blocks: [List<Vector>], gates: [Gate]) -> Plan {
  var plan = Plan {}
  _ = plan.junction_at(start)
  for corners in blocks { plan.add_block(corners) }
  for gate in gates {
    inside = plan.junction_at(gate.inside)
    outside = plan.junction_at(gate.at)
    plan.join(inside, outside, [])
    plan.gates[outside] = gate.name
  }

  plan
}

// Corners that differ only by rounding are the same junction.
fn Plan.junction_at(edit self, point: Vector) -> Junction {
  if @junctions.find_where(other => other.distance_to(point) < 1.0) is some(known) { return known }
  @junctions.push(point)
  @neighbors.push([])
  @junctions.size - 1
}

fn Plan.add_block(edit self, points: [Vector]) {
  stall = @blocks.size
  var corners = List<Junction>()
  for point in points { corners.push(@junction_at(point)) }
  for i, corner in corners { @join(corner, corners[(i + 1) % corners.size], [stall]) }
  @blocks.push(corners)
}

fn Plan.join(edit self, a: Junction, b: Junction, beside: [Stall]) {
  for (from, to) in [(a, b), (b, a)] {
    if not @neighbors[from].has(to) { @neighbors[from].push(to) }
    @sides.get_or_insert((from, to), []).extend(beside)
  }
}

pub fn Plan.stalls(self) -> List<Stall> { List.filled_by(@blocks.size, stall => stall) }

pub fn Plan.has_avenue(self, from: Junction, to: Junction) -> Bool {
  0 <= from < @neighbors.size and @neighbors[from].has(to)
}

pub fn Plan.stalls_beside(self, from: Junction, to: Junction) -> List<Stall> {
  @sides.get((from, to)) else []
}

// An avenue along the wall has a stall on only one side, so it has no gap.
pub fn Plan.gap(self, from: Junction, to: Junction) -> Gap? {
  [one, other] = try @sides.get((from, to)) else return none
  Gap { one, other }
}

pub fn Plan.center_of(self, stall: Stall) -> Vector {
  var total = Vector(0.0, 0.0)
  for corner in @blocks[stall] { total += @junctions[corner] }
  total / F64(@blocks[stall].size)
}
