// What follows from the gossip and the exits so far. Nothing here is given the hidden bolts.
import ./market { Gossip, Market }
import ./plan { Stall }
import ./prints { Print }
import ./queen { Exit, first_call }

// A telling bolt is known by its position in `telling_bolts`.
pub type TellingBolt = Int

pub const twin: TellingBolt = 0

// One guess at where the telling bolts are, with a stall for each, in their order.
pub type Placing { pub readonly stalls: List<Stall> }

pub fn Placing.twin(self) -> Stall { @stalls[0] }

// Each bolt is at a stall of its own.
pub spec fn Placing.is_proper(self, bolt_count: Int, stall_count: Int) -> Bool {
  @stalls.size == bolt_count
    and (every stall in @stalls { 0 <= stall < stall_count })
    and every later in 0..@stalls.size {
      every earlier in 0..later { @stalls[earlier] != @stalls[later] }
    }
}

// The brief's rule, with `bolts` at these stalls.
pub spec fn Placing.is_threat(self, bolts: [Print], exit: Exit, avenue: Int) -> Bool {
  stops = exit.route.stops
  gap = exit.route.square.plan().gap(stops[avenue], stops[avenue + 1]) else return false
  any i in 0..bolts.size {
    (@stalls[i] == gap.one or @stalls[i] == gap.other)
      and (bolts[i].dye == exit.cloth.dye or bolts[i].motif == exit.cloth.motif)
  }
}

// With `bolts` at these stalls, the exit would have gone just as it did.
pub spec fn Placing.fits(self, bolts: [Print], exit: Exit) -> Bool {
  (if exit.call is some(avenue) { @is_threat(bolts, exit, avenue) })
    and every avenue in 0..(exit.call else (exit.route.stops.size - 1)) {
      not @is_threat(bolts, exit, avenue)
    }
}

// A placing of all the telling bolts that fits each of these exits.
pub spec fn Placing.is_possible(self, gossip: Gossip, exits: [Exit]) -> Bool {
  @is_proper(telling_bolts(gossip).size, gossip.stock.size)
    and every exit in exits { @fits(telling_bolts(gossip), exit) }
}

pub fn Placing.feared_stalls(self, bolts: [Print], cloth: Print) -> List<Stall> {
  require bolts.size == @stalls.size
  claim every stall: Stall {
    result.has(stall)
      == any i in 0..bolts.size { @stalls[i] == stall and bolts[i].resembles(cloth) }
  }

  var feared = List<Stall>()
  for i, bolt in bolts {
    if bolt.resembles(cloth) { feared.push(@stalls[i]) }
  }

  feared
}

// The telling bolts, which could make her cry out for one cloth or another, with the twin first. It
// never matters where the rest are.
pub fn telling_bolts(gossip: Gossip) -> List<Print> {
  gossip.stock.filter(bolt => gossip.cloths.any(cloth => cloth.resembles(bolt)))
}

// Every placing in which she would have called just when she did, in the order of the twin's stall
// and then of each look-alike's.
pub fn possible_placings(gossip: Gossip, exits: [Exit]) -> List<Placing> {
  claim every placing: Placing { result.has(placing) == placing.is_possible(gossip, exits) }

  bolts = telling_bolts(gossip)
  fitting(all_placings(bolts.size, gossip.stock.size), bolts, exits)
}

pub fn fitting(take placings: List<Placing>, bolts: [Print], exits: [Exit]) -> List<Placing> {
  require placings.all(placing => placing.stalls.size == bolts.size)
  claim every placing: Placing {
    result.has(placing)
      == ((old placings).has(placing) and every exit in exits { placing.fits(bolts, exit) })
  }

  for exit in exits {
    gaps = exit.route.gaps()
    placings.retain(placing => {
      feared = placing.feared_stalls(bolts, exit.cloth)
      first_call(gaps, stall => feared.has(stall)) == exit.call
    })
  }

  placings
}

// The stalls that could still have the twin, in order.
pub fn suspects(gossip: Gossip, exits: [Exit]) -> List<Stall> {
  twins = Set.of(possible_placings(gossip, exits).map(placing => placing.twin()))
  gossip.square.plan().stalls().filter(stall => twins.has(stall))
}

fn all_placings(bolt_count: Int, stall_count: Int) -> List<Placing> {
  require bolt_count >= 0
  claim every placing in result { placing.is_proper(bolt_count, stall_count) }
  claim every placing: Placing {
    if placing.is_proper(bolt_count, stall_count) { result.has(placing) }
  }

  if bolt_count == 0 { return [Placing { stalls: [] }] }
  partials = all_placings(bolt_count - 1, stall_count)
  var placings = List<Placing>()
  for at, partial in partials {
    // Each placing is a shorter one with a last stall added, so none is missed.
    invariant every placing: Placing {
      if placing.is_proper(bolt_count, stall_count) and partials[..at].has(placing.but_last()) {
        placings.has(placing)
      }
    }

    for stall in 0..stall_count {
      invariant every placing in placings { placing.is_proper(bolt_count, stall_count) }
      invariant every placing: Placing {
        if placing.is_proper(bolt_count, stall_count)
            and placing.but_last() == partial
            and placing.stalls[bolt_count - 1] < stall {
          placings.has(placing)
        }
      }

      if not partial.stalls.has(stall) {
        placings.push(Placing { stalls: partial.stalls + [stall] })
      }
    }
  }

  prove every placing: Placing {
    if placing.is_proper(bolt_count, stall_count) {
      placing.but_last().is_proper(bolt_count - 1, stall_count) and partials.has(placing.but_last())
    }
  }

  placings
}

spec fn Placing.but_last(self) -> Placing { Placing { stalls: @stalls[..@stalls.size - 1] } }

// Where the telling bolts really are.
pub spec fn truth(market: Market) -> Placing {
  Placing { stalls: telling_bolts(market.gossip).map(bolt => market.bolts.find(bolt) else -1) }
}

pub proof fn the_truth_is_possible(market: Market, exits: [Exit]) {
  require every exit in exits {
    exit.is_honest(market.bolts) and market.gossip.cloths.has(exit.cloth)
  }

  claim truth(market).is_possible(market.gossip, exits)
  claim every i, bolt in telling_bolts(market.gossip) {
    every stall, hidden in market.bolts { (hidden == bolt) == (truth(market).stalls[i] == stall) }
  }

  spec bolts = telling_bolts(market.gossip)
  spec stalls = truth(market).stalls
  permutation_distinct(market.bolts, market.gossip.stock, bolt => bolt)
  prove bolts.all_distinct(bolt => bolt)
  prove every i, bolt in bolts {
    0 <= stalls[i] < market.bolts.size and market.bolts[stalls[i]] == bolt
  } by {
    prove market.gossip.stock.has(bolt) and market.bolts.has(bolt)
  }

  prove every exit in exits { truth(market).fits(bolts, exit) } by {
    prove every hidden in market.bolts {
      if hidden.resembles(exit.cloth) { bolts.has(hidden) }
    } by {
      prove market.gossip.stock.has(hidden) and exit.cloth.resembles(hidden)
    }

    prove every avenue in 0..exit.route.stops.size - 1 {
      truth(market).is_threat(bolts, exit, avenue)
        == queen.is_threat(exit.route, avenue, market.bolts, exit.cloth)
    }
  }
}
