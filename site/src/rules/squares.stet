// The three squares in which a market is held, from the gentlest to the hardest.
import math { tau }
import ./plan { Gate, Plan }
import ./vector { Vector }

pub table Square | label: Str | title: Str            | exits_allowed: Int {
  morning        | "Morning"  | "The Baobab Round"    | 3
  noon           | "Noon"     | "The Painted Arcades" | 5
  dusk           | "Dusk"     | "The Lantern Hive"    | 5
}

pub fn Square.plan(self) -> read Plan {
  match self {
    :morning => wheel
    :noon => grid
    :dusk => honeycomb
  }
}

const wheel = wheel_plan()
const grid = grid_plan()
const honeycomb = honeycomb_plan()

// Seven stalls stand in a ring round an eighth.
fn wheel_plan() -> Plan {
  var blocks = List<List<Vector>>()
  for at in 0..14 by 2 {
    blocks.push([hub(at), rim(at), rim(at + 1), rim(at + 2), hub(at + 2)])
  }

  blocks.push(List.filled_by(7, i => hub(2 * i)))
  Plan(rim(0), blocks, [
    Gate { name: "Kola Gate", inside: rim(11), at: Vector(62.0, 440.0) },
    Gate { name: "Salt Gate", inside: rim(3), at: Vector(1038.0, 440.0) },
    Gate { name: "Drum Gate", inside: rim(9), at: Vector(150.0, 830.0) },
    Gate { name: "River Gate", inside: rim(5), at: Vector(950.0, 830.0) },
  ])
}

fn hub(fourteenths: Int) -> Vector { on_ellipse(fourteenths, 165.0, 112.0) }
fn rim(fourteenths: Int) -> Vector { on_ellipse(fourteenths, 415.0, 305.0) }

fn on_ellipse(fourteenths: Int, half_width: F64, half_height: F64) -> Vector {
  angle = tau * F64(fourteenths) / 14.0
  Vector(550.0 + half_width * angle.sin(), 585.0 - half_height * angle.cos())
}

// Twelve stalls stand in three straight rows.
fn grid_plan() -> Plan {
  blocks = List.filled_by(12, i => {
    [(0, 0), (1, 0), (1, 1), (0, 1)].map(((x, y)) => on_grid(i % 4 + x, i / 4 + y))
  })

  Plan(on_grid(2, 0), blocks, [
    Gate { name: "Kola Gate", inside: on_grid(0, 1), at: Vector(52.0, 463.0) },
    Gate { name: "Salt Gate", inside: on_grid(4, 1), at: Vector(1048.0, 463.0) },
    Gate { name: "Drum Gate", inside: on_grid(1, 3), at: Vector(345.0, 900.0) },
    Gate { name: "River Gate", inside: on_grid(3, 3), at: Vector(755.0, 900.0) },
  ])
}

fn on_grid(x: Int, y: Int) -> Vector { Vector(F64(140 + 205 * x), F64(280 + 183 * y)) }

// Thirteen stalls stand in rows of four, five and four.
fn honeycomb_plan() -> Plan {
  var blocks = List<List<Vector>>()
  for row, count in [4, 5, 4] {
    for i in 0..count { blocks.push(hexagon(6 - count + 2 * i, 2 + 3 * row)) }
  }

  Plan(on_comb(5, 1), blocks, [
    Gate { name: "Kola Gate", inside: on_comb(1, 3), at: Vector(56.0, 385.0) },
    Gate { name: "Salt Gate", inside: on_comb(9, 3), at: Vector(1044.0, 385.0) },
    Gate { name: "Drum Gate", inside: on_comb(3, 9), at: Vector(354.0, 895.0) },
    Gate { name: "River Gate", inside: on_comb(7, 9), at: Vector(746.0, 895.0) },
  ])
}

fn hexagon(x: Int, y: Int) -> List<Vector> {
  [(0, -2), (1, -1), (1, 1), (0, 2), (-1, 1), (-1, -1)].map(((dx, dy)) => on_comb(x + dx, y + dy))
}

fn on_comb(x: Int, y: Int) -> Vector { Vector(F64(60 + 98 * x), F64(256 + 60 * y)) }
