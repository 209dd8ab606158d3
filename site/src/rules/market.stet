// A market is a square with its cloths dealt out. The same seed always deals the same market.
import random { Rng }
import ./prints { Dye, Motif, Print }
import ./squares { Square }

part proofs/market

pub type Seed = Int where 1 <= it <= 999_999, "Markets are numbered from 1 to 999999."

pub fn next_seed(seed: Seed) -> Seed { Seed.of(seed + 1) else 1 }

// What everybody knows. The player is shown all of this.
pub data Gossip {
  square: Square,
  // The cloths on the queen's table, with her finest first.
  cloths: List<Print>,
  // The bolts that the rivals hide, in an order that says nothing about who has which.
  stock: List<Print>,
}

pub fn Gossip.finest(self) -> Print { @cloths[0] }

table cloth_count(square: Square) -> Int {
  :morning => 3
  :noon    => 5
  :dusk    => 4
}

// A square's puzzle is which bolts make her cry for which cloths, by their places in the gossip.
table is_feared(square: Square, cloth: Int, bolt: Int) -> Bool {
  _              | 0 or 1 or 2 | 0      => true
  _              | 0 or 1      | 1      => true
  :noon or :dusk | 0 or 2      | 2      => true
  :noon          | 3           | 1      => true
  :noon          | 4           | 2      => true
  :dusk          | 3           | 1 or 2 => true
  _              | _           | _      => false
}

// There's a different bolt for each stall, the first is the twin, and the resemblances are the
// square's own. Nothing here depends on the seed.
pub spec fn Gossip.sets_the_usual_puzzle(self) -> Bool {
  @cloths.size == cloth_count(@square)
    and @stock.size == @square.plan().blocks.size
    and @stock.all_distinct(bolt => bolt)
    and @stock[0] == @cloths[0]
    and every c, cloth in @cloths {
      every b, bolt in @stock {
        (bolt.dye == cloth.dye or bolt.motif == cloth.motif) == is_feared(@square, c, b)
      }
    }
}

pub type Market {
  pub readonly gossip: Gossip,
  pub readonly seed: Seed,
  // The bolt under each stall's counter. Only the rules can read it, and the page has to wait for
  // `Game.unveiled`.
  internal readonly bolts: List<Print>,
  pub readonly price: Int,
}
  claim is_permutation(@bolts, @gossip.stock)
  claim @gossip.sets_the_usual_puzzle()
  claim @bolts.size == @gossip.square.plan().blocks.size
  claim @bolts.count_of(@gossip.cloths[0]) == 1
  claim @price > 0 and @price % 2 == 0

pub fn Market.new(square: Square, seed: Seed) -> Market {
  claim result.gossip.square == square and result.seed == seed

  var rng = random.stream(seed, Int(square))
  gossip = choose_prints(square, edit rng)
  var bolts = copy gossip.stock
  rng.shuffle(edit bolts)
  Market { gossip, seed, bolts, price: 2000 * (30 + rng.below(41)) }
}

// A print whose color and motif are only numbered. The seed decides what the numbers stand for, so
// every market in a square is the same kind of puzzle. The finest is always (0, 0).
type Sketch = (Choice, Choice)
type Choice = Int where 0 <= it < 7

table cloth_sketches(square: Square) -> List<Sketch> {
  :morning => [(0, 0), (0, 1), (1, 0)]
  :noon    => [(0, 0), (0, 1), (1, 0), (3, 2), (2, 3)]
  :dusk    => [(0, 0), (0, 1), (1, 0), (2, 2)]
}

// The telling bolts: the twin, and then its look-alikes.
table telling_sketches(square: Square) -> List<Sketch> {
  :morning       => [(0, 0), (0, 2)]
  :noon or :dusk => [(0, 0), (0, 2), (2, 0)]
}

fn choose_prints(square: Square, edit rng: Rng) -> Gossip {
  claim result.square == square and result.sets_the_usual_puzzle()

  palette = Palette(edit rng)
  cloths = palette.paint(cloth_sketches(square))
  telling = palette.paint(telling_sketches(square))
  spares = prints_unlike(cloths + telling)
  proof there_are_enough_spares(square, palette, cloths, telling, spares)
  harmless = rng.sample(spares, square.plan().blocks.size - telling.size)
  spec painted = telling
  spec sampled = harmless
  gossip = Gossip { square, cloths, stock: telling + harmless }
  proof sketches_set_the_puzzle(gossip, palette, painted, sampled)
  gossip
}

// If it's swapped, a sketch's first number is its motif and its second is its color.
type Palette { dyes: List<Dye>, motifs: List<Motif>, is_swapped: Bool }
  claim @dyes.size == 7 and @dyes.all_distinct(dye => dye)
  claim @motifs.size == 7 and @motifs.all_distinct(motif => motif)

fn Palette.new(edit rng: Rng) -> Palette {
  is_swapped = rng.float() < 0.5
  var dyes: List<Dye> = Dye.all, motifs: List<Motif> = Motif.all
  rng.shuffle(edit dyes)
  rng.shuffle(edit motifs)
  proof permutation_distinct(dyes, Dye.all, dye => dye)
  proof permutation_distinct(motifs, Motif.all, motif => motif)
  Palette { dyes, motifs, is_swapped }
}

fn Palette.print_of(self, sketch: Sketch) -> Print {
  claim never panics

  (dye, motif) = if @is_swapped { (sketch.1, sketch.0) } else { sketch }
  Print { dye: @dyes[dye], motif: @motifs[motif] }
}

spec fn Palette.paints(self, sketches: [Sketch], prints: [Print]) -> Bool {
  prints.size == sketches.size and every i in 0..prints.size { prints[i] == @print_of(sketches[i]) }
}

fn Palette.paint(self, sketches: [Sketch]) -> List<Print> {
  claim @paints(sketches, result)

  sketches.map(sketch => @print_of(sketch))
}

spec fn is_unlike(print: Print, others: [Print]) -> Bool {
  every other in others { other.dye != print.dye and other.motif != print.motif }
}

const all_prints = Dye.all.flat_map(dye => Motif.all.map(motif => Print { dye, motif }))

fn prints_unlike(others: [Print]) -> List<Print> {
  claim every print: Print { result.has(print) == is_unlike(print, others) }
  claim result.all_distinct(print => print)

  prove every print: Print { all_prints.has(print) }
  prove all_prints.all_distinct(print => print)
  all_prints.filter(print => not others.any(other => other.resembles(print)))
}
