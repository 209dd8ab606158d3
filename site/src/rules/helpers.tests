// Tests use the noon square, since its grid is easy to follow by hand. The queen is at (2, 0), and
// there are gates beyond (0, 1), (4, 1), (1, 3) and (3, 3).
//
//        0    1    2    3    4
//     0  +----+----Q----+----+
//        |  0 |  1 |  2 |  3 |
//     1 -+----+----+----+----+-
//        |  4 |  5 |  6 |  7 |
//     2  +----+----+----+----+
//        |  8 |  9 | 10 | 11 |
//     3  +----+----+----+----+
//             |         |
import random
import ./advice
import ./market { Gossip, Market, Seed }
import ./plan { Junction }
import ./queen { Exit }
import ./route { Route }
import ./squares { Square }
import ./vector { Vector }
import ./visit { Move, Visit }

pub fn corner(x: Int, y: Int) -> Junction {
  point = Vector(F64(140 + 205 * x), F64(280 + 183 * y))
  junctions = Square.noon.plan().junctions
  is_outside = not (0 <= x <= 4 and 0 <= y <= 3)
  choices = List
    .filled_by(junctions.size, i => i)
    .filter(i => Square.noon.plan().gates.has(i) == is_outside)
  choices.min_by(i => junctions[i].distance_to(point).to_int() else 0) else panic("no junctions")
}

// Follows compass directions from the queen, such as "SWWW".
pub fn noon_route(directions: Str) -> Route {
  var route = Route(:noon), x = 2, y = 0
  for direction in directions.bytes {
    match direction {
      'N' => y -= 1
      'S' => y += 1
      'W' => x -= 1
      else => x += 1
    }

    if not route.step(corner(x, y)) { panic("there's no such route") }
  }

  route
}

// Takes each turning that `turns` picks, and then the nearest way out.
pub fn wander(square: Square, turns: [u8]) -> Route {
  var route = Route(square)
  for turn in turns {
    choices = route.next_steps()
    if choices.is_empty() { break }
    _ = route.step(choices[Int(turn) % choices.size])
  }

  route.finished() else panic("a step that was offered led to a dead end")
}

pub type Rehearsal { cloth: u8, turns: [u8; 12] }

pub fn heard_in(dealt: Market, tries: [Rehearsal]) -> List<Exit> {
  cloths = dealt.gossip.cloths
  tries.map(it => {
    Exit(cloths[Int(it.cloth) % cloths.size], wander(dealt.gossip.square, it.turns), dealt.bolts)
  })
}

// Between Bisi and Coco, Bisi and Fatou, and Ama and Efua, to Kola Gate.
pub const short_way = "SWWW"

// Exits from noon's first market, each given by its cloth's name and its directions.
pub fn noon_exits(walks: [(Text, Text)]) -> List<Exit> {
  dealt = Market(:noon, 1)
  walks.map(((name, directions)) => {
    cloth = dealt.gossip.cloths.first_where(it => it.name() == name) else panic("no such cloth")
    Exit(cloth, noon_route(directions), dealt.bolts)
  })
}

// The niece's first two exits from dusk's seventh market.
pub fn dusk_seven() -> (Gossip, List<Exit>) {
  dealt = Market(:dusk, 7)
  var exits = List<Exit>()
  for _ in 0..2 {
    best = advice.best_exit(dealt.gossip, exits)
    exits.push(Exit(best.cloth, best.route, dealt.bolts))
  }

  (dealt.gossip, exits)
}

pub fn random_game(square: Square, seed: Seed, exits: Int) -> Visit {
  cloths = Market(square, seed).gossip.cloths
  var rng = random.new(seed), game = Visit { square, seed }
  for _ in 0..exits {
    turns = List.filled_by(rng.below(16), _ => u8(rng.below(256)))
    cloth = cloths[rng.below(cloths.size)]
    game.moves.push(Move { cloth, steps: wander(square, turns).stops[1..] })
  }

  game
}
