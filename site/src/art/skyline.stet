// The town behind the square. Each square has its own kind of building, and the seed arranges them.
import random
import ../rules/market { Seed }
import ../rules/squares { Square }

const horizon = 232

type Building { x: Int, width: Int, height: Int, tint: Int }

fn buildings(seed: Seed, row: Int) -> List<Building> {
  var rng = random.stream(seed, 10 + row), street = List<Building>()
  for i in 0..10 - row {
    height = rng.between(62, 122) + 36 * row
    street.push(Building {
      x: 76 + 52 * row + 105 * i,
      width: rng.between(86, 104),
      height,
      tint: (seed + i) % 4,
    })
  }

  street
}

pub view Skyline(square: Square, seed: Seed) {
  <g class="town-{square.name}">
    <g filter="url(#wet)">
      <rect class="sky" x="18" y="12" width="1064" height="226" rx="50"/>
      <path class="haze" d="M20 120Q200 70 420 110T800 90T1080 110V236H20Z"/>
    </g>
    <g filter="url(#damp)"><Heavens square={square}/></g>
    for row in [1, 0] {
      <g class.distant={row == 1} filter="url(#damp)">
        for building in buildings(seed, row) key building.x {
          <g class="tint-{building.tint}" transform="translate({building.x} {horizon})">
            match square {
              :morning => <MudTower half={building.width / 2} top={-building.height}/>
              :noon => <ArcadeHouse half={building.width / 2} top={-building.height - 14}/>
              :dusk => <DomedHall half={building.width / 2} top={-building.height + 10}/>
            }
          </g>
        }
      </g>
    }
  </g>
}

view Heavens(square: Square) {
  match square {
    :morning => <circle class="sun" cx="215" cy="86" r="48"/>
    :noon => <circle class="sun" cx="330" cy="48" r="26"/>
    :dusk => <path class="sun" d="M170 28a26 26 0 1 0 24 38a24 24 0 0 1 -24 -38Z"/>
  }
  for i in 0..12 {
    (x, y) = (60 + i * 383 % 980, 30 + i * 29 % 44)
    if square == :dusk {
      <path class="sun" d="M{x} {y}l2 5l5 2l-5 2l-2 5l-2 -5l-5 -2l5 -2Z"/>
    } else if i < 7 {
      <path class="bird" d="M{x} {y}q6 -5 10 2q4 -7 11 -4"/>
    }
  }
}

// Each building is `half` wide on either side of its door, and reaches up to `top`.
view MudTower(half: Int, top: Int) {
  <path class="wall" d="M{-half} 0L{6 - half} {top + 14}H{half - 6}L{half} 0Z"/>
  for x in [10 - half, 0, half - 10] {
    peak = if x == 0 { top - 30 } else { top - 8 }
    <path
      class="wall"
      d="M{x - 12} 0L{x - 8} {peak + 18}Q{x} {peak - 14} {x + 8} {peak + 18}L{x + 12} 0Z"
    />
    for y in peak + 24..-34 by 18 { <path class="beam" d="M{x - 15} {y}h9M{x + 6} {y}h9"/> }
  }
  <path class="opening" d="M-7 0V-18Q0 -32 7 -18V0Z"/>
}

view ArcadeHouse(half: Int, top: Int) {
  <path class="wall" d="M{-half} 0V{top}H{half}V0Z"/>
  <path class="tiles" d="M{-half - 5} {top}l14 -17H{half - 9}l14 17Z"/>
  <path class="wall" d="M-24 {top}q0 -14 11 -14q13 -26 26 0q11 0 11 14Z"/>
  <path class="trim" d="M{-half} {top + 2}H{half}M{-half} -40H{half}M0 {top - 12}h0"/>
  for x in [-28, 0, 28] {
    <path class="opening" d="M{x - 10} 0V-22a10 10 0 0 1 20 0V0Z"/>
    for y in top + 12..-62 by 32 {
      <path class="shutter" d="M{x - 7} {y}h14v20h-14ZM{x} {y}v20"/>
    }
  }
}

view DomedHall(half: Int, top: Int) {
  <path
    class="dome"
    d="M-32 {top}C-36 {top - 30} -8 {top - 32} 0 {top - 48}C8 {top - 32} 36 {top - 30} 32 {top}Z"
  />
  <path class="wall" d="M{-half} 0V{top - 20}l11 20H{half - 11}l11 -20V0Z"/>
  <path class="zigzag" d="M-36 {top + 14}l9 -7l9 7l9 -7l9 7l9 -7l9 7l9 -7l9 7"/>
  <path class="lit" d="M-9 0V-17Q0 -34 9 -17V0Z"/>
  for y in top + 26..-20 by 26 {
    <path class="lit" d="M-26 {y}l6 8l-6 8l-6 -8ZM26 {y}l6 8l-6 8l-6 -8Z"/>
  }
}

// Trees fill the corners that the avenues leave.
pub view Trees(square: Square) {
  <g class="town-{square.name}" filter="url(#damp)">
    for (x, y) in tree_spots(square) key (x, y) {
      <g transform="translate({x} {y}) scale({if x < 550 { 1 } else { -1 }} 1)">
        if square == :morning { <Baobab/> } else { <Palm/> }
      </g>
    }
  </g>
}

table tree_spots(square: Square) -> List<(Int, Int)> {
  :morning => [(120, 350), (985, 345)]
  :noon    => [(52, 365), (1048, 365), (52, 700), (1048, 700), (60, 905), (1040, 905)]
  :dusk    => [(70, 890), (1030, 890)]
}

view Baobab() {
  <path
    class="trunk"
    d="M-30 0Q-18 -30 -20 -62L-54 -92L-14 -76L-16 -108L2 -78L26 -106L16 -72L58 -88L20 -58Q18 -30 32 0Z"
  />
  for (x, y) in [(-54, -96), (-18, -114), (26, -112), (58, -92)] key x {
    <ellipse class="leaves" cx={x} cy={y} rx="29" ry="13"/>
  }
}

view Palm() {
  <path class="trunk" d="M-7 0Q-10 -50 4 -88H9Q-1 -50 5 0Z"/>
  for angle in [-200, -160, -120, -70, -25, 20] {
    <path
      class="leaves"
      transform="translate(6 -88) rotate({angle})"
      d="M0 0Q22 -15 48 2Q22 7 0 0Z"
    />
  }
}
