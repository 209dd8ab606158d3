// A market is a square with its cloths dealt out. The same seed always deals the same market.
import random { Rng }
import ./prints { Dye, Motif, Print }
import ./squares { Square }

pub type Seed = Int where 1 <= it <= 999_999, "Markets are numbered from 1 to 999999."

pub fn next_seed(seed: Seed) -> Seed { Seed.of(seed + 1) else 1 }

// What everybody knows. The player is shown all of this.
pub data Gossip {
  square: Square,
  // The cloths on the queen's table, with her finest first.
  cloths: List<Print>,
  // The bolts that the rivals hide, in an order that says nothing about who has which.
  stock: List<Print>,
}

pub fn Gossip.finest(self) -> Print { @cloths[0] }

pub type Market {
  pub readonly gossip: Gossip,
  pub readonly seed: Seed,
  // The bolt under each stall's counter.
  pub readonly bolts: List<Print>,
  pub readonly price: Int,
}
  claim is_permutation(@bolts, @gossip.stock)
  claim @price > 0 and @price % 2 == 0

pub fn Market.new(square: Square, seed: Seed) -> Market {
  var rng = random.stream(seed, Int(square))
  gossip = choose_prints(square, edit rng)
  var bolts = copy gossip.stock
  rng.shuffle(edit bolts)
  Market { gossip, seed, bolts, price: 2000 * rng.between(30, 70) }
}

// A print whose color and motif are only numbered. The seed decides what the numbers stand for, so
// every market in a square is the same kind of puzzle. The finest is always (0, 0).
type Sketch = (Int, Int)

table cloth_sketches(square: Square) -> List<Sketch> {
  :morning => [(0, 0), (0, 1), (1, 0)]
  :noon    => [(0, 0), (0, 1), (1, 0), (3, 2), (2, 3)]
  :dusk    => [(0, 0), (0, 1), (1, 0), (2, 2)]
}

// These are the twin, and the bolts that could be mistaken for it.
table threat_sketches(square: Square) -> List<Sketch> {
  :morning       => [(0, 0), (0, 2)]
  :noon or :dusk => [(0, 0), (0, 2), (2, 0)]
}

fn choose_prints(square: Square, edit rng: Rng) -> Gossip {
  var palette = Palette { dyes: Dye.all, motifs: Motif.all, is_swapped: rng.chance(0.5) }
  rng.shuffle(edit palette.dyes)
  rng.shuffle(edit palette.motifs)
  cloths = cloth_sketches(square).map(sketch => palette.paint(sketch))
  threats = threat_sketches(square).map(sketch => palette.paint(sketch))
  harmless = rng.sample(prints_unlike(cloths + threats), square.plan().blocks.size - threats.size)
  Gossip { square, cloths, stock: threats + harmless }
}

// If it's swapped, a sketch's first number is its motif and its second is its color.
type Palette { dyes: List<Dye>, motifs: List<Motif>, is_swapped: Bool }

fn Palette.paint(self, sketch: Sketch) -> Print {
  (dye, motif) = if @is_swapped { (sketch.1, sketch.0) } else { sketch }
  Print { dye: @dyes[dye], motif: @motifs[motif] }
}

fn prints_unlike(others: [Print]) -> List<Print> {
  prints = Dye.all.flat_map(dye => Motif.all.map(motif => Print { dye, motif }))
  prints.filter(print => not others.any(other => other.resembles(print)))
}
