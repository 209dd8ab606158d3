// The wrong crosses that your niece can find. She isn't given the hidden bolts, or else chalking
// out every stall would show where they are.
import ./chalk { Chalk, Cross }
import ./deduction { Placing }
import ./game { Game }
import ./market { Gossip }
import ./queen { Exit }

// Some placing fits all of these exits, and each that does has the bolt at the cross's stall.
spec fn is_shown_wrong(cross: Cross, gossip: Gossip, exits: [Exit]) -> Bool {
  0 <= cross.bolt < deduction.telling_bolts(gossip).size
    and (any placing: Placing { placing.is_possible(gossip, exits) })
    and every placing: Placing {
      if placing.is_possible(gossip, exits) { placing.stalls[cross.bolt] == cross.stall }
    }
}

// The crosses at a stall where the bolt must be, with the twin's first and then each look-alike's.
pub fn found(gossip: Gossip, exits: [Exit], drawn: Chalk) -> List<Cross> {
  claim every cross: Cross {
    result.has(cross) == (drawn.crosses.has(cross) and is_shown_wrong(cross, gossip, exits))
  }

  claim every i in 1..result.size { result[i - 1].bolt < result[i].bolt }

  placings = deduction.possible_placings(gossip, exits)
  first = placings.first() else return []
  var slips = List<Cross>()
  for bolt, stall in first.stalls {
    invariant every cross: Cross {
      slips.has(cross)
        == (cross.bolt < bolt and drawn.crosses.has(cross) and is_shown_wrong(cross, gossip, exits))
    }

    if drawn.has(bolt, stall) and placings.all(it => it.stalls[bolt] == stall) {
      slips.push(Cross { bolt, stall })
    }
  }

  slips
}

// The harm would be a ring that sent the player to a stall that hasn't got the bolt. During a walk,
// she has heard only the earlier exits.
pub proof fn a_ring_never_misleads(played: Game, heard: Int, drawn: Chalk) {
  require 0 <= heard <= played.exits.size

  spec bolts = deduction.telling_bolts(played.market.gossip)
  claim if found(played.market.gossip, played.exits[..heard], drawn) returns ringed {
    every cross in ringed { played.market.bolts[cross.stall] == bolts[cross.bolt] }
  }

  deduction.the_truth_is_possible(played.market, played.exits[..heard])
}
