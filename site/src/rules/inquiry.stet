// Whether a stall could hide a telling bolt. Nothing here is given the hidden bolts, or the chalk.
import ./deduction { Placing, TellingBolt }
import ./game { Game }
import ./market { Gossip }
import ./plan { Stall }
import ./prints { Print }
import ./queen { Exit }
import ./subsets

// The evidence is a list of exits, by their positions.
pub type Answer = could(placing: Placing) | must(placing: Placing) | cannot(evidence: List<Int>)

// No placing with this bolt at this stall fits all of these exits.
spec fn is_ruled_out(gossip: Gossip, exits: [Exit], bolt: TellingBolt, stall: Stall) -> Bool {
  every placing: Placing {
    not (placing.is_possible(gossip, exits) and placing.stalls[bolt] == stall)
  }
}

pub fn answer(gossip: Gossip, exits: [Exit], bolt: TellingBolt, stall: Stall) -> Answer {
  require 0 <= bolt < deduction.telling_bolts(gossip).size
  claim (result is :cannot(_)) == is_ruled_out(gossip, exits, bolt, stall)
  claim if result is :could(placing) | :must(placing) {
    placing.is_possible(gossip, exits) and placing.stalls[bolt] == stall
  }

  claim if result is not :cannot(_) {
    (result is :must(_))
      == every other: Stall { other == stall or is_ruled_out(gossip, exits, bolt, other) }
  }

  claim if result is :cannot(evidence) { is_evidence(evidence, gossip, exits, bolt, stall) }

  placings = deduction.possible_placings(gossip, exits)
  first = placings.first_where(it => it.stalls[bolt] == stall)
    else return :cannot(evidence_against(gossip, exits, bolt, stall))
  prove every it in placings { not is_ruled_out(gossip, exits, bolt, it.stalls[bolt]) }
  if placings.all(it => it.stalls[bolt] == stall) { :must(first) } else { :could(first) }
}

// The harm would be to send the player away from where a bolt really is, or surely to the wrong
// stall.
pub proof fn an_answer_never_misleads(played: Game, bolt: TellingBolt, stall: Stall) {
  spec bolts = deduction.telling_bolts(played.market.gossip)

  require 0 <= bolt < bolts.size and 0 <= stall < played.market.bolts.size

  spec is_there = played.market.bolts[stall] == bolts[bolt]
  claim if answer(played.market.gossip, played.exits, bolt, stall) returns answered {
    if is_there { answered is not :cannot(_) } else { answered is not :must(_) }
  }

  deduction.the_truth_is_possible(played.market, played.exits)
}

// These exits rule the bolt out by themselves. If there are several, no fewer would.
spec fn is_evidence(
  picks: [Int],
  gossip: Gossip,
  exits: [Exit],
  bolt: TellingBolt,
  stall: Stall,
) -> Bool {
  subsets.is_subset(picks, 0, exits.size)
    and is_ruled_out(gossip, picks.map(i => exits[i]), bolt, stall)
    and every fewer: List<Int> {
      if subsets.is_subset(fewer, 0, exits.size) and 0 < fewer.size < picks.size {
        not is_ruled_out(gossip, fewer.map(i => exits[i]), bolt, stall)
      }
    }
}

fn evidence_against(gossip: Gossip, exits: [Exit], bolt: TellingBolt, stall: Stall) -> List<Int> {
  require 0 <= bolt < deduction.telling_bolts(gossip).size
  claim is_evidence(result, gossip, exits, bolt, stall)

  bolts = deduction.telling_bolts(gossip)
  if exits.find_where(exit => clears(exit, bolts[bolt], stall)) is some(index) { return [index] }

  supposed = deduction.possible_placings(gossip, []).filter(it => it.stalls[bolt] == stall)
  choices = subsets.smallest_first(exits.size)
  for at, picks in choices {
    invariant every tried in choices[..at] {
      not is_ruled_out(gossip, tried.map(i => exits[i]), bolt, stall)
    }

    picked = picks.map(i => exits[i])
    left = deduction.fitting(copy supposed, bolts, picked)
    prove every it: Placing {
      left.has(it) == (it.is_possible(gossip, picked) and it.stalls[bolt] == stall)
    }

    if left.is_empty() { return picks }
    prove left[0].is_possible(gossip, picked) and left[0].stalls[bolt] == stall
  }

  panic("all the exits together rule it out")
}

// Whether her silence at this stall shows that it hasn't got this bolt.
pub fn clears(exit: Exit, bolt: Print, stall: Stall) -> Bool {
  bolt.resembles(exit.cloth) and exit.finding(stall) == :silence
}
