// When the queen calls you back.
import ./market { Gossip, Market }
import ./plan { Gap, Stall }
import ./prints { Print }
import ./route { Route }

// One storming off. `call` counts the avenues that were walked before the one on which she cried
// out, and is none if she let you go.
pub data Exit { cloth: Print, route: Route, call: Int? }
  where call is none or 0 <= (call else 0) < route.stops.size - 1

// The brief's rule: this avenue of the route runs between two stalls, and either hides a bolt that
// shares the cloth's color or motif.
pub spec fn is_threat(route: Route, avenue: Int, bolts: [Print], cloth: Print) -> Bool {
  gap = route.square.plan().gap(route.stops[avenue], route.stops[avenue + 1]) else return false
  any stall in 0..bolts.size {
    (stall == gap.one or stall == gap.other)
      and (bolts[stall].dye == cloth.dye or bolts[stall].motif == cloth.motif)
  }
}

// She never bluffs, and never lets a threat go by.
pub spec fn Exit.is_honest(self, bolts: [Print]) -> Bool {
  avenues = @route.stops.size - 1
  is_no_bluff = match @call {
    some(avenue) => 0 <= avenue < avenues and is_threat(@route, avenue, bolts, @cloth)
    none => true
  }

  is_no_bluff
    and every avenue in 0..(@call else avenues) { not is_threat(@route, avenue, bolts, @cloth) }
}

pub fn Exit.new(cloth: Print, route: Route, bolts: [Print]) -> Exit {
  claim result.cloth == cloth and result.route == route
  claim result.is_honest(bolts)

  Exit { cloth, route, call: first_call(route.gaps(), stall => bolts[stall].resembles(cloth)) }
}

pub fn first_call(gaps: [Gap?], is_feared: fn(Stall) -> Bool) -> Int? {
  gaps.find_where(gap => gap is some(pair) and (is_feared(pair.one) or is_feared(pair.other)))
}

spec fn Exit.gap_at(self, avenue: Int) -> Gap? {
  @route.square.plan().gap(@route.stops[avenue], @route.stops[avenue + 1])
}

spec fn Exit.passes(self, avenue: Int, stall: Stall) -> Bool {
  @gap_at(avenue) is some(gap) and (stall == gap.one or stall == gap.other)
}

// The stalls that you were between when she cried out.
pub fn Exit.cry_gap(self) -> Gap? {
  claim if @call is some(avenue) { result == @gap_at(avenue) } else { result is none }

  @route.gaps()[try @call]
}

// What one exit showed about one stall.
pub type Finding = silence | cry

// A stall that was passed in silence is innocent, even if she cried beside it later.
pub fn Exit.finding(self, stall: Stall) -> Finding? {
  spec was_silent = any avenue in 0..(@call else (@route.stops.size - 1)) { @passes(avenue, stall) }
  spec was_cried_at = @call is some(avenue) and @passes(avenue, stall)
  claim (result == :silence) == was_silent
  claim (result == :cry) == (was_cried_at and not was_silent)

  gaps = @route.gaps()
  quiet = gaps[..(@call else gaps.size)]
  if quiet.any(gap => gap is some(pair) and pair.has(stall)) { return :silence }
  if (try @cry_gap()).has(stall) { :cry } else { none }
}

// The harm would be a note of silence that led the player away from the very bolt that they want.
pub proof fn silence_never_misleads(exit: Exit, bolts: [Print], stall: Stall) {
  require exit.is_honest(bolts) and 0 <= stall < bolts.size
  claim if exit.finding(stall) == :silence {
    bolts[stall].dye != exit.cloth.dye and bolts[stall].motif != exit.cloth.motif
  }
}

// The notebook and her protest name two stalls whenever she cried, and one of them is to blame.
pub proof fn a_cry_names_a_threat(exit: Exit, bolts: [Print]) {
  require exit.is_honest(bolts)
  claim (exit.cry_gap() is none) == (exit.call is none)
  claim if exit.cry_gap() is some(gap) {
    any stall in 0..bolts.size {
      (stall == gap.one or stall == gap.other)
        and (bolts[stall].dye == exit.cloth.dye or bolts[stall].motif == exit.cloth.motif)
    }
  }
}

// The harm would be a note of a cry at a stall that she didn't name, or none at the one that's to
// blame.
pub proof fn a_cry_never_misleads(exit: Exit, bolts: [Print], stall: Stall) {
  require exit.is_honest(bolts) and 0 <= stall < bolts.size

  spec is_named = exit.cry_gap() is some(gap) and (stall == gap.one or stall == gap.other)
  spec is_feared = bolts[stall].dye == exit.cloth.dye or bolts[stall].motif == exit.cloth.motif
  claim if exit.finding(stall) == :cry { is_named }
  claim if is_named and is_feared { exit.finding(stall) == :cry }
}

// The tests of the advice try every way to place this many of the stock's first bolts.
pub const bolts_that_matter = 3

// This takes those tests from one seed to every seed. Place the sample's first bolts where a real
// market has its own. Then the twin is at the same stall, and the matching exit gets the same call,
// so whatever solves the sample solves the market.
pub proof fn a_market_plays_like_its_sample(
  real: Market,
  exit: Exit,
  sample: Gossip,
  sample_bolts: [Print],
  sample_exit: Exit,
  cloth: Int,
) {
  require sample.sets_the_usual_puzzle() and sample.square == real.gossip.square
  require is_permutation(sample_bolts, sample.stock)
  require every stall, bolt in real.bolts {
    every b in 0..bolts_that_matter {
      (bolt == real.gossip.stock[b]) == (sample_bolts[stall] == sample.stock[b])
    }
  }

  require 0 <= cloth < sample.cloths.size and exit.route == sample_exit.route
  require exit.cloth == real.gossip.cloths[cloth] and sample_exit.cloth == sample.cloths[cloth]
  require exit.is_honest(real.bolts) and sample_exit.is_honest(sample_bolts)
  claim exit.call == sample_exit.call
  claim every stall, bolt in real.bolts {
    (bolt == real.gossip.cloths[0]) == (sample_bolts[stall] == sample.cloths[0])
  }

  prove every stall, bolt in real.bolts {
    bolt.resembles(exit.cloth) == sample_bolts[stall].resembles(sample_exit.cloth)
  } by {
    prove real.gossip.stock.has(bolt) and sample.stock.has(sample_bolts[stall])
  }
}
